// Jobs that say who they're for.
import server/scenarios { run_command }
import ../main { failed, printed, with_inputs }
import ./inputs { Job, Line, absence, enrollment, entry }
import ./workshops {
  beginner, chain_of_skills, doors, hurried_joerg, rails, roster_command, shelves, signed_week,
  skilled_lena, three_skills,
}

fn crew() -> List<Line> { skilled_lena() + hurried_joerg() + beginner("Ali") }

fn named(job: Job, apprentice: Str) -> Job { Job { ..job, apprentice } }

test "a name changes nothing that jobs prints" with scenarios {
  wanted = [each(shelves, named(shelves, "Lena")), each(doors, named(doors, "Lena"))]
  with_inputs(three_skills(), crew(), wanted, () => {
    expect run_command("jobs plan journal jobs --as-of 2026-09-15") == printed("""
      Jobs for 2026-09-16

      Cut the shelves (marking out, ripping)
        Lena  alone
        Jörg  supervised  ripping needs 6 h supervised
        Ali   watching    marking out needs 4 h supervised
                          ripping needs briefing on saw; 4 h watching, 8 h supervised

      Sand the doors (sanding)
        Lena  alone
        Jörg  supervised  sanding needs 4 h supervised
        Ali   watching    sanding needs 4 h watching, 4 h supervised

      """)
  })
}

test "both commands refuse a job for someone who isn't enrolled" with scenarios {
  name = each("Lina", "")
  with_inputs(three_skills(), crew(), [rails, named(shelves, name)], () => {
    expect run_command("{each("jobs", "roster")} plan journal jobs --as-of 2026-09-15")
      == failed(1, "jobs: \"Cut the shelves\" is for \"{name}\", who isn't enrolled")
  })
}

test "a job goes to the apprentice that it names, though a needier one wants it" with scenarios {
  with_inputs(three_skills(), crew(), [named(shelves, "Lena"), rails], () => {
    expect run_command(roster_command) == printed("""
      Roster for 2026-09-16
        Jörg  34 h in 12 days   alone   Mark the rails
        Lena  8 h in 22 days    alone   Cut the shelves
        Ali   48 h in 193 days  no job
      Supervisors needed: 0 of 1
      Open places: none

      """)
  })
}

test "a named job's other places are open to all" with scenarios {
  with_inputs(three_skills(), crew(), [Job { ..named(shelves, "Lena"), places: 2 }, rails], () => {
    expect run_command("{roster_command} --supervisors 2") == printed("""
      Roster for 2026-09-16
        Jörg  34 h in 12 days   one to one  Cut the shelves
        Lena  8 h in 22 days    alone       Cut the shelves
        Ali   48 h in 193 days  supervised  Mark the rails
      Supervisors needed: 2 of 2
      Open places: none

      """)
  })
}

test "the others get only the supervision that the named leave" with scenarios {
  with_inputs(three_skills(), crew(), [shelves, named(rails, "Ali")], () => {
    expect run_command(roster_command) == printed("""
      Roster for 2026-09-16
        Jörg  34 h in 12 days   no job
        Lena  8 h in 22 days    alone       Cut the shelves
        Ali   48 h in 193 days  supervised  Mark the rails
      Supervisors needed: 1 of 1
      Open places: none

      """)
  })
}

test "a name is kept even if fewer then have a job" with scenarios {
  with_inputs(three_skills(), crew(), [named(shelves, "Jörg"), rails, doors], () => {
    expect run_command(roster_command) == printed("""
      Roster for 2026-09-16
        Jörg  34 h in 12 days   one to one  Cut the shelves
        Lena  8 h in 22 days    alone       Mark the rails
        Ali   48 h in 193 days  no job
      Supervisors needed: 1 of 1
      Open places: Sand the doors (1)
      Held back: Ali from Sand the doors, for lack of a supervisor

      """)
  })
}

// Lena's briefing has lapsed by then.
test "a named watcher needs no hours left to watch" with scenarios {
  wanted = [named(shelves, "Lena"), Job { ..named(doors, "Ali"), places: 2 }]
  with_inputs(three_skills(), crew(), wanted, () => {
    expect run_command("{roster_command} --on 2026-10-08") == printed("""
      Roster for 2026-10-08
        Lena  8 h in 22 days    watching  Cut the shelves
        Ali   48 h in 193 days  watching  Sand the doors
      Supervisors needed: 1 of 1
      Open places: Sand the doors (1)

      """)
  })
}

test "a job for someone whose exam has come names nobody" with scenarios {
  with_inputs(three_skills(), crew(), [named(rails, "Jörg"), doors], () => {
    expect run_command("{roster_command} --on 2026-10-02") == printed("""
      Roster for 2026-10-02
        Lena  8 h in 22 days    alone     Mark the rails
        Ali   48 h in 193 days  watching  Sand the doors
      Supervisors needed: 1 of 1
      Open places: none

      """)
  })
}

test "roster refuses to give someone two jobs" with scenarios {
  with_inputs(three_skills(), crew(), [named(shelves, "Lena"), rails, named(doors, "Lena")], () => {
    expect run_command(roster_command)
      == failed(1, `jobs: "Cut the shelves" and "Sand the doors" are both for "Lena"`)
  })
}

test "roster refuses names that need more supervisors than there are" with scenarios {
  wanted = [named(shelves, "Jörg"), named(rails, "Lena"), named(doors, "Ali")]
  with_inputs(three_skills(), crew(), wanted, () => {
    expect run_command(roster_command)
      == failed(1, "jobs: placing Jörg, Ali as named takes 2 supervisors, and the roster has 1")
    expect run_command("{roster_command} --supervisors 2").stdout
      .contains("Supervisors needed: 2 of 2")
  })
}

// Both may only watch.
fn lena_and_ida() -> List<Line> {
  [enrollment("2026-09-07", "Lena", "2026-10-16"), enrollment("2026-09-07", "Ida", "2026-09-17")]
    + signed_week("Ida", [entry("2026-09-07", "marking out", "watching", 0.95)])
}

const lena_is_absent = absence("2026-09-14", "Lena", "2026-09-16", "2026-09-18")

fn both_for_lena() -> List<Job> {
  [named(Job { ..shelves, skills: ["ripping"] }, "Lena"), named(rails, "Lena")]
}

test "two jobs for someone who is absent are open to all" with scenarios {
  with_inputs(chain_of_skills(), lena_and_ida() + [lena_is_absent], both_for_lena(), () => {
    expect run_command(roster_command) == printed("""
      Roster for 2026-09-16
        Ida   29.05 h in 1 day  watching  Cut the shelves
        Lena  30 h in 19 days   absent
      Supervisors needed: 1 of 1
      Open places: Mark the rails (1)

      """)
  })
}

test "being named twice is refused ahead of a lack of supervisors" with scenarios {
  with_inputs(chain_of_skills(), lena_and_ida(), both_for_lena(), () => {
    expect run_command("{roster_command} --supervisors 0")
      == failed(1, `jobs: "Cut the shelves" and "Mark the rails" are both for "Lena"`)
  })
}

test "a named watcher is refused if there's no supervisor" with scenarios {
  with_inputs(chain_of_skills(), lena_and_ida() + [lena_is_absent], [named(rails, "Ida")], () => {
    expect run_command("{roster_command} --supervisors 0")
      == failed(1, "jobs: placing Ida as named takes 1 supervisor, and the roster has 0")
  })
}
