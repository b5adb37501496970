import ./fixtures { day, entry, learn, lena, machine, small_plan, work }
import ./journal { Mishap }

fn stages(apprentice: Apprentice) -> List<Level> {
  plan = small_plan()
  mastered = apprentice.mastered_skills(plan)
  plan.skills.map(skill => apprentice.stage(skill, mastered))
}

test "a skill waits for its prerequisites, and for theirs" {
  var apprentice = lena()
  expect stages(apprentice) == [:watching, :watching, :watching, :watching]

  learn(edit apprentice, 0, "joinery")
  learn(edit apprentice, 7, "ripping")
  expect stages(apprentice) == [:watching, :supervised, :supervised, :watching]

  learn(edit apprentice, 14, "marking")
  expect stages(apprentice) == [:alone, :alone, :alone, :watching]
}

test "a briefing is current from its day until the same day some months later" {
  var apprentice = lena()
  expect apprentice.briefing(machine("saw"), day(0)) == :missing

  apprentice.briefings["saw"] = day(0)
  end = Date { year: 2027, month: 3, day: 7 }
  expect apprentice.briefing(machine("saw"), day(-1)) == :missing
  expect apprentice.briefing(machine("saw"), day(0)) == :current(end)
  expect apprentice.briefing(machine("saw"), Date { ..end, day: 6 }) == :current(end)
  expect apprentice.briefing(machine("saw"), end) == :lapsed(end)
  expect apprentice.briefing(machine("planer"), day(0)) == :missing
}

test "briefings at the end of a month, and past the end of the calendar" {
  var apprentice = lena()
  apprentice.briefings["saw"] = Date { year: 2026, month: 8, day: 31 }
  expect apprentice.briefing(machine("saw"), day(0)) == :current(Date.of(2027, 2, 28))

  lifelong = Machine { name: "saw", briefing_months: Int.max_value() }
  expect apprentice.briefing(lifelong, day(0)) == :current(none)
}

fn marking() -> Skill { small_plan().skills[0] }

fn after_mishap_on_day_16() -> Apprentice {
  var apprentice = lena()
  learn(edit apprentice, 0, "marking")
  learn(edit apprentice, 7, "ripping")
  apprentice.record_mishap(small_plan(), marking(), [], day(16))
  apprentice
}

test "a mishap lowers its skill and those that build on it, and keeps the hours" {
  apprentice = after_mishap_on_day_16()
  expect stages(apprentice)[..2] == [:supervised, :supervised]
  expect apprentice.reports.tally("marking").supervised == 4
  expect apprentice.practice_left(marking()) == Practice { supervised: 3 }
  expect apprentice.open_setback(marking()) == day(16)
}

test "only supervised work after the day of a mishap makes up for it" {
  var apprentice = after_mishap_on_day_16()
  work(edit apprentice, [
    entry(15, "marking", :supervised, 8),
    entry(16, "marking", :supervised, 8),
    entry(17, "marking", :alone, 8),
    entry(18, "marking", :supervised, 2),
  ])
  expect apprentice.practice_left(marking()) == Practice { supervised: 1 }

  work(edit apprentice, [entry(21, "marking", :supervised, 1)])
  expect stages(apprentice)[..2] == [:alone, :alone]
  expect apprentice.open_setback(marking()) is none
}

test "a second mishap goes back to watching, and each stage has to be won again" {
  var apprentice = after_mishap_on_day_16()
  apprentice.record_mishap(small_plan(), marking(), [], day(17))
  expect stages(apprentice)[0] == :watching

  work(edit apprentice, [entry(21, "marking", :watching, 3)])
  expect stages(apprentice)[0] == :supervised

  work(edit apprentice, [entry(28, "marking", :supervised, 3)])
  expect stages(apprentice)[0] == :alone
}

test "a mishap on a machine cancels just that briefing" {
  var apprentice = lena()
  apprentice.briefings = Map.of_pairs([("saw", day(0)), ("planer", day(0))])
  apprentice.record_mishap(small_plan(), small_plan().skills[3], ["saw"], day(1))
  expect apprentice.briefings.keys() == ["planer"]
}

test "a mishap that names no machine cancels the briefings on just its skill's" {
  var apprentice = lena()
  apprentice.briefings = Map.of_pairs([("saw", day(0)), ("planer", day(0))])
  (at, left) = each((0, "saw planer"), (1, "planer"), (3, ""))
  skill = small_plan().skills[at]
  machines = Mishap { skill: skill.name }.machines(small_plan())
  apprentice.record_mishap(small_plan(), skill, machines, day(1))
  expect apprentice.briefings.keys().join(" ") == left
}

test "the watching that a setback asks for frees a supervised hour that stood in for it" {
  var apprentice = lena()
  work(edit apprentice, [entry(0, "marking", :supervised, 1)])
  expect apprentice.practice_left(marking()) == Practice { watching: 1, supervised: 4 }

  apprentice.record_mishap(small_plan(), marking(), [], day(0))
  expect apprentice.practice_left(marking()) == Practice { watching: 3, supervised: 3 }
}
