[
  {"name": "Cut the shelves", "skills": ["marking out", "ripping"]},
  {"name": "Build a drawer", "skills": ["planing", "dovetails"]}
]
