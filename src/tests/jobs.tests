// What `jobs` prints, and which jobs it and `roster` refuse.
import server/scenarios { run_command }
import ../main { failed, printed, with_inputs }
import ./inputs { Job, absence, school }
import ./workshops { beginner, rails, skilled_lena, three_skills }

const expected_jobs: [u8] = embed "../../test/jobs.out"

test "jobs are for tomorrow, or for a later day" with scenarios {
  with_inputs(() => {
    command = "jobs plan journal jobs --as-of 2026-09-28"
    expect run_command(command) == printed(expected_jobs)
    expect run_command("{command} --on 2026-10-05").stdout.contains("Jörg  at school")
    expect run_command("{command} --on 2026-09-27") == failed(1, "jobs: 2026-09-27 is in the past")
    expect run_command("jobs plan journal jobs --as-of 9999-12-31")
      == failed(1, "the calendar ends today")
  })
}

test "jobs shows an absence, or school on a day with both" with scenarios {
  lines = skilled_lena() + beginner("Ali") + beginner("Tom") + [
    absence("2026-09-14", "Ali", "2026-09-14", "2026-09-22"),
    absence("2026-09-14", "Tom", "2026-09-16", "2026-09-16"),
    school("2026-09-14", "Tom", "2026-09-14", "2026-09-18"),
  ]

  with_inputs(three_skills(), lines, [Job { ..rails, places: 2 }], () => {
    expect run_command("jobs plan journal jobs --as-of 2026-09-15") == printed("""
      Jobs for 2026-09-16

      Mark the rails (marking out)
        Lena  alone
        Ali   absent
        Tom   at school

      """)
  })
}

test "a refused job is named, and nothing is answered" with scenarios {
  with_inputs(jobs: [Job { name: "legs", skills: ["ripping", "turning"] }], () => {
    expect run_command("jobs plan journal jobs --as-of 2026-09-28")
      == failed(1, `jobs: "legs" needs the unknown skill "turning"`)
  })
}

test "roster refuses the input that jobs does, in the same words" with scenarios {
  (job, option, reason) = each(
    (Job { ..rails, places: 0 }, "", `"[0].places": must be at least 1`),
    (Job { ..rails, skills: [] }, "", `"Mark the rails" names no skill`),
    (
      Job { ..rails, skills: ["turning"] },
      "",
      `"Mark the rails" needs the unknown skill "turning"`,
    ),
    (rails, " --on 2026-09-14", "2026-09-14 is in the past"),
  )

  with_inputs(three_skills(), skilled_lena(), [job], () => {
    for command in ["jobs", "roster"] {
      expect run_command("{command} plan journal jobs --as-of 2026-09-15{option}")
        == failed(1, "jobs: {reason}")
    }
  })
}
