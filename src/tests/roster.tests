// Who goes where on a roster whose jobs name nobody, and how it's printed.
import server/scenarios { run_command }
import ../main { printed, with_inputs }
import ./inputs {
  Hours, Job, Line, absence, briefing, enrollment, entry, mishap, report, school, signature,
}
import ./workshops {
  beginner, doors, hurried_joerg, rails, roster_command, shelves, signed_week, skilled_lena,
  three_skills,
}

const ripped_shelves = Job { ..shelves, skills: ["ripping"] }

test "a roster gives each their job, in order of need" with scenarios {
  ali = beginner("Ali") + [absence("2026-09-14", "Ali", "2026-09-14", "2026-09-22")]
  wanted = [Job { ..rails, places: 2 }, ripped_shelves, doors]
  with_inputs(three_skills(), skilled_lena() + hurried_joerg() + ali, wanted, () => {
    expect run_command(roster_command) == printed("""
      Roster for 2026-09-16
        Jörg  34 h in 12 days   one to one  Cut the shelves
        Lena  8 h in 22 days    alone       Mark the rails
        Ali   48 h in 188 days  absent
      Supervisors needed: 1 of 1
      Open places: Mark the rails (1), Sand the doors (1)

      """)
  })
}

test "the neediest leaves a job to someone who can do no other" with scenarios {
  lena = [enrollment("2026-09-07", "Lena", "2026-10-16")] + signed_week("Lena", [
    entry("2026-09-07", "marking out", "supervised", 4),
    entry("2026-09-08", "sanding", "watching", 4),
    entry("2026-09-09", "sanding", "supervised", 4),
  ])

  joerg =
    beginner("Jörg") + signed_week("Jörg", [entry("2026-09-07", "marking out", "supervised", 4)])
  with_inputs(three_skills(), lena + joerg, [rails, doors], () => {
    expect run_command("{roster_command} --supervisors 0") == printed("""
      Roster for 2026-09-16
        Lena  36 h in 22 days   alone  Sand the doors
        Jörg  44 h in 193 days  alone  Mark the rails
      Supervisors needed: 0 of 0
      Open places: none

      """)
  })
}

test "one to one waits for a second supervisor if three beginners need the first" with scenarios {
  lines = hurried_joerg() + beginner("Mia") + beginner("Ali") + beginner("Tom")
  wanted = [Job { ..ripped_shelves, places: 2 }, doors, Job { ..rails, places: 2 }]
  with_inputs(three_skills(), lines, wanted, () => {
    expect run_command(roster_command) == printed("""
      Roster for 2026-09-16
        Jörg  34 h in 12 days   alone       Mark the rails
        Mia   48 h in 193 days  supervised  Mark the rails
        Ali   48 h in 193 days  watching    Cut the shelves
        Tom   48 h in 193 days  watching    Cut the shelves
      Supervisors needed: 1 of 1
      Open places: Sand the doors (1)

      """)

    expect run_command("{roster_command} --supervisors 2") == printed("""
      Roster for 2026-09-16
        Jörg  34 h in 12 days   one to one  Cut the shelves
        Mia   48 h in 193 days  supervised  Mark the rails
        Ali   48 h in 193 days  supervised  Mark the rails
        Tom   48 h in 193 days  watching    Cut the shelves
      Supervisors needed: 2 of 2
      Open places: Sand the doors (1)

      """)
  })
}

// Has handed in just enough to rip alone.
fn ripper(name: Str) -> List<Line> {
  [
    enrollment("2026-09-07", name, "2026-10-16"),
    briefing("2026-09-07", name, "saw"),
    report("2026-09-11", name, "2026-09-07", [
      entry("2026-09-07", "ripping", "watching", 4),
      entry("2026-09-08", "ripping", "supervised", 8),
    ]),
  ]
}

test "a later day's roster heeds mishaps, unsigned reports, exams and school" with scenarios {
  lines = ripper("Lena") + ripper("Jörg") + ripper("Mia") + [
    signature("2026-09-14", "Lena", "2026-09-07"),
    signature("2026-09-14", "Jörg", "2026-09-07"),
    mishap("2026-09-15", "Jörg", "ripping", "saw"),
    enrollment("2026-09-07", "Ali", "2026-09-21"),
    enrollment("2026-09-07", "Tom", "2026-09-22"),
    absence("2026-09-14", "Tom", "2026-09-16", "2026-09-21"),
    school("2026-09-14", "Tom", "2026-09-21", "2026-09-21"),
  ]

  plinth = Job { name: "Fit the plinth", skills: ["marking out", "ripping"], places: 3 }
  with_inputs(three_skills(), lines, [plinth], () => {
    expect run_command("{roster_command} --on 2026-09-21") == printed("""
      Roster for 2026-09-21
        Tom   48 h in 0 days   at school
        Mia   48 h in 22 days  watching    Fit the plinth
        Lena  36 h in 22 days  supervised  Fit the plinth
        Jörg  36 h in 22 days  no job
      Supervisors needed: 1 of 1
      Open places: Fit the plinth (1)
      Held back: Jörg from Fit the plinth, for lack of a briefing on saw

      """)
  })
}

test "a roster of nobody still has its first line and its last two" with scenarios {
  with_inputs(three_skills(), [], [], () => {
    expect run_command(roster_command)
      == printed("Roster for 2026-09-16\nSupervisors needed: 0 of 1\nOpen places: none\n")
  })
}

test "a need is written with the hours as elsewhere, and 1 day in the singular" with scenarios {
  (hundredths, left) = each((1, "47.99"), (50, "47.5"), (95, "47.05"), (400, "44"))
  lines = [enrollment("2026-09-07", "Ida", "2026-09-17")]
    + signed_week("Ida", [entry("2026-09-07", "sanding", "watching", Hours.units(hundredths))])

  with_inputs(three_skills(), lines, [], () => {
    expect run_command(roster_command).stdout.contains("  Ida  {left} h in 1 day  no job\n")
  })
}
