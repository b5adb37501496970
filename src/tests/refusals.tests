// How a refused journal is reported, and which of several faults is named.
import server/scenarios { run_command }
import ../main { failed, with_inputs }
import ./inputs { Entry, absence, briefing, enrollment, entry, example_journal, mishap, report }
import ./workshops { chain_of_skills, signed_week }

const enrolled = enrollment("2026-09-07", "Lena", "2026-10-16")

test "a refused event is named, and nothing is answered" with scenarios {
  with_inputs(journal: example_journal() + [mishap("2026-09-22", "Jorg", "ripping")], () => {
    expect run_command("status plan journal --as-of 2026-09-28")
      == failed(1, "journal: line 16: Jorg, 2026-09-22: nobody of that name is enrolled by then")
  })
}

test "any other refusal is named ahead of a repeated mishap" with scenarios {
  slip = mishap("2026-09-08", "Lena", "ripping")
  lines = [enrolled, slip, slip, briefing("2026-09-09", "Lena", "lathe")]
  with_inputs(chain_of_skills(), lines, () => {
    expect run_command("status plan journal --as-of 2026-09-15")
      == failed(1, `journal: line 4: Lena, 2026-09-09: the plan has no machine "lathe"`)
  })
}

test "a correction below its signature is named ahead of any other refusal" with scenarios {
  watched = entry("2026-09-07", "marking out", "watching", 2)
  lines = [enrolled, briefing("2026-09-08", "Lena", "lathe")]
    + signed_week("Lena", [watched])
    + [report("2026-09-12", "Lena", "2026-09-07", [Entry { ..watched, hours: 4 }])]

  reason = "the report for the week of 2026-09-07 is already signed"
  with_inputs(chain_of_skills(), lines, () => {
    expect run_command("status plan journal --as-of 2026-09-15")
      == failed(1, "journal: line 5: Lena, 2026-09-12: {reason}")
  })
}

test "an absence that ends before it begins is refused" with scenarios {
  lines = [enrolled, absence("2026-09-08", "Lena", "2026-09-18", "2026-09-17")]
  with_inputs(chain_of_skills(), lines, () => {
    expect run_command("exam plan journal --as-of 2026-09-15")
      == failed(1, "journal: line 2: an absence can't end before it begins")
  })
}
