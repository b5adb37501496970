import ./fixtures { learn, lena, small_plan }

fn stages(apprentice: Apprentice) -> List<Level> {
  plan = small_plan()
  mastered = apprentice.mastered_skills(plan)
  plan.skills.map(skill => apprentice.stage(skill, mastered))
}

test "a skill waits for its prerequisites, and for theirs" {
  var apprentice = lena()
  expect stages(apprentice) == [:watching, :watching, :watching, :watching]

  learn(edit apprentice, 0, "joinery")
  learn(edit apprentice, 7, "ripping")
  expect stages(apprentice) == [:watching, :supervised, :supervised, :watching]

  learn(edit apprentice, 14, "marking")
  expect stages(apprentice) == [:alone, :alone, :alone, :watching]
}
