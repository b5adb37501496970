// What a mishap costs, and which briefings it cancels.
import server/scenarios { run_command }
import ../main { failed, printed, with_inputs }
import ./inputs {
  Job, Line, Machine, Plan, Skill, briefing, enrollment, entry, example_journal, example_plan,
  mishap,
}
import ./workshops { doors, grooves, new_lena, one_saw, signed_week }

// Lena has the hours for both skills. On the 16th she has a mishap while ripping, and is briefed.
fn mishap_and_briefing(machine: Text?) -> List<Line> {
  week = signed_week("Lena", [
    entry("2026-09-07", "ripping", "supervised", 8),
    entry("2026-09-08", "grooving", "supervised", 8),
  ])

  new_lena()
    + week
    + [mishap("2026-09-16", "Lena", "ripping", machine), briefing("2026-09-16", "Lena", "saw")]
}

test "a briefing doesn't count on the day of a mishap at its machine" with scenarios {
  with_inputs(one_saw(), mishap_and_briefing(each(some("saw"), none)), [grooves], () => {
    expect run_command("jobs plan journal jobs --as-of 2026-09-16") == printed("""
      Jobs for 2026-09-17

      Groove the sides (grooving)
        Lena  watching  grooving needs briefing on saw

      """)
  })
}

test "a briefing on the day after a mishap counts" with scenarios {
  lines = mishap_and_briefing("saw") + [briefing("2026-09-17", "Lena", "saw")]
  with_inputs(one_saw(), lines, () => {
    expect run_command("status plan journal --as-of 2026-09-17") == printed("""
      Lena on 2026-09-17
        skill     level       watched  supervised  alone  needs
        ripping   supervised  0 h      8 h         0 h    4 h supervised (mishap on 2026-09-16)
        grooving  alone       0 h      8 h         0 h

        machine  level  for       briefing
        saw      alone  grooving  lapses on 2027-03-17

      """)
  })
}

test "nobody grooves alone the day after a kickback whose line names no machine" with scenarios {
  var plan = example_plan()
  plan.skills.push(Skill { name: "grooving", machines: ["table saw"] })
  kickback = mishap("2026-09-28", "Lena", "ripping", note: "kickback")
  with_inputs(plan, example_journal() + [kickback], [grooves], () => {
    expect run_command("jobs plan journal jobs --as-of 2026-09-28") == printed("""
      Jobs for 2026-09-29

      Groove the sides (grooving)
        Lena  watching  grooving needs briefing on table saw
        Jörg  alone

      """)
  })
}

test "a mishap cancels the briefing that it names, or else all of its skill's" with scenarios {
  plan = Plan {
    machines: [Machine { name: "saw" }, Machine { name: "planer" }],
    skills: [
      Skill { name: "sanding" },
      Skill { name: "squaring up", machines: ["saw", "planer"] },
      Skill { name: "grooving", machines: ["saw"] },
      Skill { name: "jointing", machines: ["planer"] },
    ],
  }

  briefed = ["Lena", "Jörg", "Ali"].flat_map(name => [
    enrollment("2026-09-07", name, "2027-06-14"),
    briefing("2026-09-07", name, "saw"),
    briefing("2026-09-07", name, "planer"),
  ])

  lines = briefed + [
    mishap("2026-09-14", "Lena", "squaring up"),
    briefing("2026-09-14", "Lena", "saw"),
    briefing("2026-09-15", "Lena", "planer"),
    mishap("2026-09-14", "Jörg", "squaring up", "planer"),
    mishap("2026-09-14", "Ali", "sanding", note: "through the veneer"),
    mishap("2026-09-14", "Ali", "sanding", note: "and again after lunch"),
  ]

  edges = Job { name: "Joint the edges", skills: ["jointing"] }
  with_inputs(plan, lines, [grooves, edges, doors], () => {
    expect run_command("jobs plan journal jobs --as-of 2026-09-15") == printed("""
      Jobs for 2026-09-16

      Groove the sides (grooving)
        Lena  watching  grooving needs briefing on saw
        Jörg  alone
        Ali   alone

      Joint the edges (jointing)
        Lena  alone
        Jörg  watching  jointing needs briefing on planer
        Ali   alone

      Sand the doors (sanding)
        Lena  alone
        Jörg  alone
        Ali   watching  sanding needs 4 h watching, 4 h supervised (mishap on 2026-09-14)

      """)
  })
}

test "a mishap that's typed in twice is refused, at its second line" with scenarios {
  slip = mishap("2026-09-22", "Lena", "marking out")
  lines = example_journal() + [slip, briefing("2026-09-22", "Jörg", "planer"), slip]
  with_inputs(journal: lines, () => {
    expect run_command("jobs plan journal jobs --as-of 2026-09-28")
      == failed(1, "journal: line 18: Lena, 2026-09-22: this mishap is already recorded")
  })
}
