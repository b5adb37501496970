import ./fixtures { day, learn, lena, machine, small_plan }

fn stages(apprentice: Apprentice) -> List<Level> {
  plan = small_plan()
  mastered = apprentice.mastered_skills(plan)
  plan.skills.map(skill => apprentice.stage(skill, mastered))
}

test "a skill waits for its prerequisites, and for theirs" {
  var apprentice = lena()
  expect stages(apprentice) == [:watching, :watching, :watching, :watching]

  learn(edit apprentice, 0, "joinery")
  learn(edit apprentice, 7, "ripping")
  expect stages(apprentice) == [:watching, :supervised, :supervised, :watching]

  learn(edit apprentice, 14, "marking")
  expect stages(apprentice) == [:alone, :alone, :alone, :watching]
}

test "a briefing is current from its day until the same day some months later" {
  var apprentice = lena()
  expect apprentice.briefing(machine("saw"), day(0)) == :missing

  apprentice.briefings["saw"] = day(0)
  end = Date { year: 2027, month: 3, day: 7 }
  expect apprentice.briefing(machine("saw"), day(-1)) == :missing
  expect apprentice.briefing(machine("saw"), day(0)) == :current(end)
  expect apprentice.briefing(machine("saw"), Date { ..end, day: 6 }) == :current(end)
  expect apprentice.briefing(machine("saw"), end) == :lapsed(end)
  expect apprentice.briefing(machine("planer"), day(0)) == :missing
}

test "briefings at the end of a month, and past the end of the calendar" {
  var apprentice = lena()
  apprentice.briefings["saw"] = Date { year: 2026, month: 8, day: 31 }
  expect apprentice.briefing(machine("saw"), day(0)) == :current(Date.of(2027, 2, 28))

  lifelong = Machine { name: "saw", briefing_months: Int.max_value() }
  expect apprentice.briefing(lifelong, day(0)) == :current(none)
}
