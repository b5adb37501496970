{
  "machines": [
    {"name": "table saw", "briefing_months": 6},
    {"name": "planer", "briefing_months": 12}
  ],
  "skills": [
    {"name": "marking out",
     "watching_hours": 4, "supervised_hours": 12, "recovery_hours": 4, "exam_hours": 20},
    {"name": "ripping", "requires": ["marking out"], "machines": ["table saw"],
     "watching_hours": 4, "supervised_hours": 12, "recovery_hours": 8, "exam_hours": 30},
    {"name": "planing", "requires": ["marking out"], "machines": ["planer"],
     "watching_hours": 4, "supervised_hours": 12, "recovery_hours": 8, "exam_hours": 30},
    {"name": "dovetails", "requires": ["ripping", "planing"],
     "watching_hours": 2, "supervised_hours": 8, "recovery_hours": 4, "exam_hours": 40}
  ]
}
