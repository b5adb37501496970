// The roster's "Held back" lines.
import server/scenarios { run_command }
import ../main { printed, with_inputs }
import ./inputs { Job, Machine, Plan, Skill, absence, briefing, enrollment }
import ./workshops { beginner, doors, grooves, shelves }

test "a roster says whom it keeps off the planer for a job that's worth nothing" with scenarios {
  plan = Plan {
    machines: [Machine { name: "planer" }],
    skills: [
      Skill { name: "planing", machines: ["planer"], supervised_hours: 12, exam_hours: 30 },
      Skill { name: "dovetails", requires: ["planing"] },
    ],
  }

  lines =
    ["Lena", "Jörg"].flat_map(name => beginner(name) + [briefing("2026-09-07", name, "planer")])
  wanted = [
    Job { name: "Plane the boards", skills: ["planing"] },
    Job { name: "Cut dovetails", skills: ["dovetails"], places: 2 },
  ]

  with_inputs(plan, lines, wanted, () => {
    expect run_command("roster plan journal jobs --as-of 2026-09-08") == printed("""
      Roster for 2026-09-09
        Lena  30 h in 198 days  supervised  Cut dovetails
        Jörg  30 h in 198 days  supervised  Cut dovetails
      Supervisors needed: 1 of 1
      Open places: Plane the boards (1)
      Held back: Lena from Plane the boards, for lack of a supervisor
      Held back: Jörg from Plane the boards, for lack of a supervisor

      """)
  })
}

test "a roster says that a lapsed briefing keeps someone from an open place" with scenarios {
  with_inputs(jobs: [Job { ..shelves, places: 2 }], () => {
    expect run_command("roster plan journal jobs --as-of 2027-03-08 --supervisors 2") == printed("""
      Roster for 2027-03-09
        Jörg  90 h in 69 days    one to one  Cut the shelves
        Lena  68.5 h in 69 days  no job
      Supervisors needed: 1 of 2
      Open places: Cut the shelves (1)
      Held back: Lena from Cut the shelves, for lack of a briefing on table saw

      """)
  })
}

test "the lines go by row and then by job, and leave out the named and the absent" with scenarios {
  plan = Plan {
    machines: [Machine { name: "saw" }, Machine { name: "planer" }],
    skills: [
      Skill { name: "sweeping" },
      Skill { name: "sanding", watching_hours: 4 },
      Skill {
        name: "squaring up",
        machines: ["planer", "saw"],
        supervised_hours: 8,
        exam_hours: 8,
      },
      Skill { name: "grooving", machines: ["saw"] },
    ],
  }

  lines = ["Lena", "Jörg", "Ali", "Mia"].map(name => enrollment("2026-09-07", name, "2026-10-16"))
    + [absence("2026-09-08", "Mia", "2026-09-09", "2026-09-09")]
  wanted = [
    grooves,
    Job { name: "Square the legs", skills: ["squaring up"] },
    Job { name: "Sweep up", skills: ["sweeping"], places: 2, apprentice: "Ali" },
    doors,
  ]

  with_inputs(plan, lines, wanted, () => {
    expect run_command("roster plan journal jobs --as-of 2026-09-08 --supervisors 0") == printed("""
      Roster for 2026-09-09
        Mia   12 h in 26 days  absent
        Lena  12 h in 27 days  alone   Sweep up
        Jörg  12 h in 27 days  no job
        Ali   12 h in 27 days  alone   Sweep up
      Supervisors needed: 0 of 0
      Open places: Groove the sides (1), Square the legs (1), Sand the doors (1)
      Held back: Lena from Square the legs, for lack of a briefing on saw, planer
      Held back: Lena from Sand the doors, for lack of a supervisor
      Held back: Jörg from Groove the sides, for lack of a briefing on saw
      Held back: Jörg from Square the legs, for lack of a briefing on saw, planer
      Held back: Jörg from Sand the doors, for lack of a supervisor

      """)
  })
}
