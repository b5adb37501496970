import ./fixtures { day, learn, lena, small_plan }

fn levels(apprentice: Apprentice, number: Int) -> List<Level> {
  for_skills(small_plan(), apprentice, day(number)).map(clearance => clearance.level)
}

test "a skill needs a current briefing on each of its machines" {
  var apprentice = lena()
  for week, skill in small_plan().skills { learn(edit apprentice, 7 * week, skill.name) }

  // Joinery builds on ripping, but doesn't use the saw itself.
  expect levels(apprentice, 30) == [:alone, :watching, :alone, :watching]

  apprentice.briefings["saw"] = day(0)
  expect levels(apprentice, 30) == [:alone, :alone, :alone, :watching]

  apprentice.briefings["planer"] = day(30)
  expect levels(apprentice, 180) == [:alone, :alone, :alone, :alone]
  expect levels(apprentice, 181) == [:alone, :watching, :alone, :watching]
}

test "a clearance says what holds it back" {
  var apprentice = lena()
  learn(edit apprentice, 0, "ripping")
  expect for_skills(small_plan(), apprentice, day(7))[1] == SkillClearance {
    skill: "ripping",
    level: :watching,
    hours: Tally { watching: 2, supervised: 4 },
    practice_left: Practice {},
    open_setback: none,
    missing_skills: ["marking"],
    missing_briefings: ["saw"],
  }
}

test "a machine has the level of the best skill that uses it" {
  var apprentice = lena()
  learn(edit apprentice, 0, "marking")
  learn(edit apprentice, 7, "ripping")
  apprentice.briefings["saw"] = day(0)

  expect for_machines(small_plan(), apprentice, day(14)) == [
    MachineClearance {
      machine: "saw",
      level: :alone,
      skills: ["ripping"],
      briefing: :current(day(181)),
    },
    MachineClearance {
      machine: "planer",
      level: :watching,
      skills: ["planing"],
      briefing: :missing,
    },
  ]
}

test "a machine's level is just for the skills that have it" {
  var apprentice = lena()
  apprentice.briefings = Map.of_pairs([("saw", day(0)), ("planer", day(0))])
  expect for_machines(small_plan(), apprentice, day(7))[0].skills == ["ripping", "planing"]

  learn(edit apprentice, 0, "planing")
  expect for_machines(small_plan(), apprentice, day(7))[0].skills == ["planing"]
}
