// What `status` prints.
import server/scenarios { run_command }
import ../main { printed, with_inputs }
import ./inputs { briefing, enrollment, entry, mishap, report, signature }
import ./workshops { chain_of_skills }

const expected_status: [u8] = embed "../../test/status.out"

test "status shows each skill and machine" with scenarios {
  with_inputs(() => {
    expect run_command("status plan journal --as-of 2026-09-28") == printed(expected_status)
    expect run_command("status plan journal --as-of 2026-09-06") == printed("Nobody is enrolled.\n")
    expect run_command("status plan journal --as-of 2027-03-07").stdout
      .contains("lapsed on 2027-03-07")
  })
}

test "a skill lists its missing briefings first, and in its own order" with scenarios {
  lines = [
    enrollment("2026-08-31", "Lena", "2027-06-14"),
    briefing("2026-08-31", "Lena", "saw"),
    report("2026-09-04", "Lena", "2026-08-31", [
      entry("2026-08-31", "marking out", "supervised", 6),
      entry("2026-09-01", "ripping", "supervised", 6),
      entry("2026-09-02", "squaring up", "watching", 1.5),
    ]),
    signature("2026-09-07", "Lena", "2026-08-31"),
    mishap("2026-09-08", "Lena", "marking out"),
  ]

  with_inputs(chain_of_skills(), lines, () => {
    expect run_command("status plan journal --as-of 2027-02-28") == printed("""
      Lena on 2027-02-28
        skill        level       watched  supervised  alone  needs
        marking out  supervised  0 h      6 h         0 h    3 h supervised (mishap on 2026-09-08)
        ripping      watching    0 h      6 h         0 h    briefing on saw; mastery of marking out
        squaring up  watching    1.5 h    0 h         0 h    briefing on planer, saw; 0.5 h watching, 4 h supervised; mastery of ripping

        machine  level     for                   briefing
        saw      watching  ripping, squaring up  lapsed on 2027-02-28
        planer   watching  squaring up           needed

      """)
  })
}
