// What `exam` prints, and how an exam is moved.
import server/scenarios { run_command }
import ../main { failed, printed, with_inputs }
import ./inputs {
  Job, Plan, Skill, absence, briefing, enrollment, example_journal, reschedule, school,
}
import ./workshops { shelves, skilled_lena, three_skills }

const expected_exam: [u8] = embed "../../test/exam.out"

test "exam lists what is missing" with scenarios {
  with_inputs(() => {
    expect run_command("exam plan journal --as-of 2026-09-28") == printed(expected_exam)
  })
}

test "exam says so when nothing is missing" with scenarios {
  easy = Plan { skills: [Skill { name: "sweeping" }] }
  with_inputs(easy, [enrollment("2026-09-28", "Ida", "2026-09-30")], () => {
    expect run_command("exam plan journal --as-of 2026-09-28")
      == printed("Ida, exam on 2026-09-30: ready\n")
  })
}

test "absent days aren't workshop days, and need no report" with scenarios {
  lines = skilled_lena(exam: "2026-10-06") + [
    school("2026-09-14", "Lena", "2026-09-14", "2026-09-15"),
    absence("2026-09-14", "Lena", "2026-09-16", "2026-09-24"),
    absence("2026-09-14", "Lena", "2026-10-01", "2026-10-02"),
  ]

  with_inputs(three_skills(), lines, () => {
    expect run_command("exam plan journal --as-of 2026-09-28") == printed("""
      Lena, exam on 2026-10-06: not ready, 3 workshop days left
        marking out         8 h hands-on
        week of 2026-09-21  the report

      """)
  })
}

test "someone who has to resit is on the roster again, until the last date given" with scenarios {
  lines = example_journal() + [
    reschedule("2027-06-18", "Lena", "2027-12-13"),
    reschedule("2027-06-15", "Lena", "2027-11-15"),
    briefing("2027-06-18", "Lena", "table saw"),
  ]

  with_inputs(journal: lines, jobs: [Job { ..shelves, apprentice: "Lena" }], () => {
    expect run_command("roster plan journal jobs --as-of 2027-06-20") == printed("""
      Roster for 2027-06-21
        Lena  68.5 h in 125 days  alone  Cut the shelves
      Supervisors needed: 0 of 1
      Open places: none

      """)

    (as_of, exam) = each(("06-14", "06-14"), ("06-15", "11-15"), ("06-18", "12-13"))
    expect run_command("exam plan journal --as-of 2027-{as_of}").stdout
      .starts_with("Lena, exam on 2027-{exam}: ")
  })
}

test "an exam can't be moved into the past" with scenarios {
  lines = example_journal() + [reschedule("2026-09-28", "Lena", "2026-09-27")]
  reason = "the exam on 2026-09-27 is before the day on which it was rescheduled"
  with_inputs(journal: lines, () => {
    expect run_command("jobs plan journal jobs --as-of 2026-09-28")
      == failed(1, "journal: line 16: Lena, 2026-09-28: {reason}")
  })
}
