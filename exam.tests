import ./apprentice { SchoolBlock }
import ./fixtures { day, entry, lena, small_plan, work }

// Has done just enough of everything in her first week.
fn prepared() -> Apprentice {
  var apprentice = lena(), entries = List<reports.Entry>()
  for at, skill in small_plan().skills {
    entries.push(entry(at, skill.name, :supervised, 6))
    entries.push(entry(at, skill.name, :alone, 4))
  }

  work(edit apprentice, entries)
  apprentice.briefings = Map.of_pairs([("saw", day(0)), ("planer", day(0))])
  apprentice
}

fn outlook_on(number: Int, apprentice: Apprentice) -> Outlook {
  outlook(small_plan(), apprentice, day(number))
}

expect outlook_on(7, prepared()).is_ready()

test "supervised practice that is still to do counts toward the exam's hours, and watching doesn't" {
  var apprentice = lena()
  work(edit apprentice, [entry(0, "marking", :watching, 9), entry(1, "marking", :supervised, 1)])
  expect outlook_on(7, apprentice).missing_practice[..2] == [
    MissingPractice {
      skill: "marking",
      practice: Practice { supervised: 3 },
      hands_on: 6,
      open_setback: none,
    },
    MissingPractice {
      skill: "ripping",
      practice: Practice { watching: 2, supervised: 4 },
      hands_on: 6,
      open_setback: none,
    },
  ]
}

test "a setback blocks the exam, though the exam's hours are kept" {
  var apprentice = prepared()
  apprentice.record_mishap(small_plan(), small_plan().skills[0], [], day(7))
  expect outlook_on(7, apprentice).missing_practice == [
    MissingPractice {
      skill: "marking",
      practice: Practice { supervised: 3 },
      hands_on: 0,
      open_setback: day(7),
    },
  ]
}

test "briefings have to last until the exam, or until today if that's later" {
  expect outlook_on(7, Apprentice { ..prepared(), exam: day(180) }).is_ready()
  expect outlook_on(7, Apprentice { ..prepared(), exam: day(181) }).missing_briefings
    == ["saw", "planer"]
  expect outlook_on(181, prepared()).missing_briefings == ["saw", "planer"]
}

test "a report is due once its week is over, unless that was all spent at school" {
  var apprentice = prepared()
  expect outlook_on(13, apprentice).missing_weeks == []
  expect outlook_on(14, apprentice).missing_weeks == [day(7)]

  apprentice.school.push(SchoolBlock { from: day(14), through: day(24) })
  apprentice.reports.hand_in(day(7), [])
  expect outlook_on(28, apprentice).missing_weeks == [day(21)]
  expect outlook_on(28, apprentice).unsigned_weeks == [day(7)]
}

test "a start on a Saturday needs no report for that week" {
  expect outlook_on(7, Apprentice { ..lena(), started: day(5) }).missing_weeks == []
}

test "the days that are left leave out weekends and school, even if its blocks overlap" {
  var apprentice = lena()
  expect outlook_on(56, apprentice).workshop_days == 9

  apprentice.school = [
    SchoolBlock { from: day(59), through: day(63) },
    SchoolBlock { from: day(63), through: day(64) },
  ]
  expect outlook_on(56, apprentice).workshop_days == 5
  expect outlook_on(each(70, 71), apprentice).workshop_days == 0
}
