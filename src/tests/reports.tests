// Which of a week's reports counts, and when a correction is refused.
import server/scenarios { run_command }
import ../main { failed, printed, with_inputs }
import ./inputs { Line, entry, report, signature }
import ./workshops { grooves, new_lena, one_saw }

fn first_report() -> Line {
  report("2026-09-11", "Lena", "2026-09-07", [
    entry("2026-09-07", "ripping", "supervised", 8),
    entry("2026-09-08", "grooving", "supervised", 2),
  ])
}

fn correction(date: Str = "2026-09-11", week: Str = "2026-09-09") -> Line {
  report(date, "Lena", week, [entry("2026-09-08", "grooving", "supervised", 8)])
}

const signed = signature("2026-09-14", "Lena", "2026-09-07")

test "a correction below the signature is refused, whatever its date" with scenarios {
  (command, date, week) = each(
    ("jobs plan journal jobs", "2026-09-11", "2026-09-09"),
    ("status plan journal", "2026-09-10", "2026-09-07"),
  )

  reason = "the report for the week of 2026-09-07 is already signed"
  lines = new_lena() + [first_report(), signed, correction(date, week)]
  with_inputs(one_saw(), lines, [grooves], () => {
    expect run_command("{command} --as-of 2026-09-15")
      == failed(1, "journal: line 5: Lena, {date}: {reason}")
  })
}

test "a correction above the signature counts" with scenarios {
  with_inputs(one_saw(), new_lena() + [first_report(), correction(), signed], () => {
    expect run_command("status plan journal --as-of 2026-09-15") == printed("""
      Lena on 2026-09-15
        skill     level       watched  supervised  alone  needs
        ripping   supervised  0 h      0 h         0 h    8 h supervised
        grooving  alone       0 h      8 h         0 h

        machine  level  for       briefing
        saw      alone  grooving  lapses on 2027-03-07

      """)
  })
}

test "a week's only report may be typed in below its signature" with scenarios {
  with_inputs(one_saw(), new_lena() + [signed, first_report()], () => {
    expect run_command("status plan journal --as-of 2026-09-15") == printed("""
      Lena on 2026-09-15
        skill     level       watched  supervised  alone  needs
        ripping   alone       0 h      8 h         0 h
        grooving  supervised  0 h      2 h         0 h    6 h supervised

        machine  level  for      briefing
        saw      alone  ripping  lapses on 2027-03-07

      """)
  })
}

test "a signature that --as-of leaves out refuses no report" with scenarios {
  with_inputs(one_saw(), new_lena() + [first_report(), signed, correction()], () => {
    expect run_command("exam plan journal --as-of 2026-09-13") == printed("""
      Lena, exam on 2027-06-14: not ready, 195 workshop days left
        ripping             8 h supervised
        grooving            8 h supervised
        saw                 a briefing that is current at the exam
        week of 2026-09-07  the master's signature

      """)
  })
}
