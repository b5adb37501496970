// What `exam` prints, and how an exam is moved.
import server/scenarios { run_command }
import ../main { failed, printed, with_inputs }
import ./inputs {
  Job, Line, Plan, Skill, absence, briefing, enrollment, entry, example_journal, reschedule, school,
}
import ./workshops { chain_of_skills, shelves, signed_week, skilled_lena, three_skills }

const expected_exam: [u8] = embed "../../test/exam.out"

test "exam lists what is missing" with scenarios {
  with_inputs(() => {
    expect run_command("exam plan journal --as-of 2026-09-28") == printed(expected_exam)
  })
}

test "exam says so when nothing is missing" with scenarios {
  easy = Plan { skills: [Skill { name: "sweeping" }] }
  with_inputs(easy, [enrollment("2026-09-28", "Ida", "2026-09-30")], () => {
    expect run_command("exam plan journal --as-of 2026-09-28")
      == printed("Ida, exam on 2026-09-30: ready\n")
  })
}

test "absent days aren't workshop days, and need no report" with scenarios {
  lines = skilled_lena(exam: "2026-10-06") + [
    school("2026-09-14", "Lena", "2026-09-14", "2026-09-15"),
    absence("2026-09-14", "Lena", "2026-09-16", "2026-09-24"),
    absence("2026-09-14", "Lena", "2026-10-01", "2026-10-02"),
  ]

  with_inputs(three_skills(), lines, () => {
    expect run_command("exam plan journal --as-of 2026-09-28") == printed("""
      Lena, exam on 2026-10-06: not ready, 3 workshop days left
        marking out         8 h hands-on
        week of 2026-09-21  the report

      """)
  })
}

test "someone who has to resit is on the roster again, until the last date given" with scenarios {
  lines = example_journal() + [
    reschedule("2027-06-18", "Lena", "2027-12-13"),
    reschedule("2027-06-15", "Lena", "2027-11-15"),
    briefing("2027-06-18", "Lena", "table saw"),
  ]

  with_inputs(journal: lines, jobs: [Job { ..shelves, apprentice: "Lena" }], () => {
    expect run_command("roster plan journal jobs --as-of 2027-06-20") == printed("""
      Roster for 2027-06-21
        Lena  68.5 h in 125 days  alone  Cut the shelves
      Supervisors needed: 0 of 1
      Open places: none

      """)

    (as_of, exam) = each(("06-14", "06-14"), ("06-15", "11-15"), ("06-18", "12-13"))
    expect run_command("exam plan journal --as-of 2027-{as_of}").stdout
      .starts_with("Lena, exam on 2027-{exam}: ")
  })
}

test "an exam can't be moved into the past" with scenarios {
  lines = example_journal() + [reschedule("2026-09-28", "Lena", "2026-09-27")]
  reason = "the exam on 2026-09-27 is before the day on which it was rescheduled"
  with_inputs(journal: lines, () => {
    expect run_command("jobs plan journal jobs --as-of 2026-09-28")
      == failed(1, "journal: line 16: Lena, 2026-09-28: {reason}")
  })
}

test "briefings are judged for each one's exam day, and listed in the plan's order" with scenarios {
  trained = ["Lena", "Jörg"].flat_map(name => {
    start: List<Line> = [
      enrollment("2026-09-07", name, "2027-09-13"),
      briefing("2026-09-07", name, "saw"),
      briefing("2026-09-07", name, "planer"),
    ]

    start + signed_week(name, [
      entry("2026-09-07", "marking out", "supervised", 8),
      entry("2026-09-08", "ripping", "supervised", 8),
      entry("2026-09-09", "squaring up", "supervised", 8),
    ])
  })

  lines = trained + [
    reschedule("2026-09-15", "Lena", "2027-03-05"),
    enrollment("2026-09-15", "Ali", "2026-09-17"),
  ]

  with_inputs(chain_of_skills(), lines, () => {
    expect run_command("exam plan journal --as-of 2026-09-15") == printed("""
      Lena, exam on 2027-03-05: ready

      Jörg, exam on 2027-09-13: not ready, 258 workshop days left
        saw     a briefing that is current at the exam
        planer  a briefing that is current at the exam

      Ali, exam on 2026-09-17: not ready, 1 workshop day left
        marking out  2 h watching, 4 h supervised, then 4 h hands-on
        ripping      2 h watching, 4 h supervised, then 4 h hands-on
        squaring up  2 h watching, 4 h supervised, then 4 h hands-on
        saw          a briefing that is current at the exam
        planer       a briefing that is current at the exam

      """)
  })
}
