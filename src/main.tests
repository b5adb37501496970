// Runs the real main on a simulated machine. The tests here are of its options and exit codes, and
// tests/ has a file for each other subject.
import json
import tasks
import server/scenarios { CommandResult, run_command, start_command, write_file }
import ./tests/inputs { example_journal_file, example_plan_file }

// The scene finds the files "plan", "journal" and "jobs". Those that aren't given are the
// example's.
pub fn with_inputs(
  plan: inputs.Plan = inputs.example_plan(),
  journal: List<inputs.Line> = inputs.example_journal(),
  jobs: List<inputs.Job> = inputs.example_jobs(),
  scene: fn(),
) {
  plan_text = json.encode(plan)
  journal_text = journal.map(line => json.encode(line)).join("\n")
  jobs_text = json.encode(jobs)
  files: List<(Str, [u8])> = [("plan", plan_text), ("journal", journal_text), ("jobs", jobs_text)]
  scenarios.run(main, autostart: false, files: files, scene)
}

pub fn printed(output: [u8]) -> CommandResult { CommandResult { stdout: output.utf8_lossy() } }

pub fn failed(exit_code: u8, message: Str) -> CommandResult {
  CommandResult { exit_code, stderr: "apprentices: {message}\n" }
}

// Jörg's report is signed on the 14th, his mishap is on the 16th, and he's briefed on the 17th.
test "--as-of counts a signature, a mishap and a briefing from their very day" with scenarios {
  with_inputs(jobs: [inputs.Job { name: "rip", skills: ["ripping"] }], () => {
    (date, level) = each(
      ("2026-09-13", "watching"),
      ("2026-09-14", "alone"),
      ("2026-09-15", "alone"),
      ("2026-09-16", "watching"),
      ("2026-09-17", "supervised"),
    )

    expect run_command("jobs plan journal jobs --as-of {date}").stdout.contains("Jörg  {level}")
  })
}

test "today is the local date, and an event after it is refused" with scenarios {
  with_inputs(journal: [inputs.mishap("9026-09-07", "Lena", "ripping")], () => {
    (zone_rule, offset) = each(("AHEAD-14", 14h), ("BEHIND+12", -12h))
    today = time.date(Clock.now() + offset)
    expect run_command("TZ={zone_rule} status plan journal")
      == failed(1, "journal: line 1: Lena, 9026-09-07: the event is dated after today, {today}")
  })
}

test "--supervisors takes only a whole number from 0" with scenarios {
  with_inputs(() => {
    refused = run_command("roster plan journal jobs --supervisors {each("-1", "1.5", "two")}")
    expect refused.exit_code == 2 and refused.stderr.contains("--supervisors")
  })
}

test "bad input exits with 1, and a missing file with 2" with scenarios {
  with_inputs(() => {
    write_file("empty", `{"skills": []}`)
    expect run_command("status empty journal") == failed(1, "plan: the plan has no skills")
    expect run_command("status plan empty") == failed(1, `journal: line 1: "event": is needed`)
    expect run_command("status plan x") == failed(2, `"x": no such file or folder`)
  })
}

// Changes one byte of a file, or cuts the file off there.
fn damaged(source: [u8], position: u16, new_byte: u8?) -> Text {
  var bytes = copy source
  index = Int(position) % bytes.size
  if new_byte is some(byte) { bytes[index] = byte } else { bytes.truncate(index) }
  bytes.utf8_lossy()
}

test "damaged input is answered or refused, with no panic or hang" (
  is_in_plan: Bool,
  position: u16,
  new_byte: u8?,
) {
  var plan_text = example_plan_file.utf8_lossy(), journal_text = example_journal_file.utf8_lossy()
  edit victim = if is_in_plan { plan_text } else { journal_text }
  victim = damaged(victim, position, new_byte)

  _ = tasks.isolated(limits: tasks.Limits { cpu: :total(5s), memory: 1 << 28 }, () => {
    training_plan = Plan.from_json(plan_text) catch _ { return 0 }
    events = journal.from_json_lines(journal_text) catch _ { return 0 }
    today = Date { year: 2026, month: 12, day: 1 }
    replayed = workshop.replay(training_plan, events, today) catch _ { return 0 }
    display.status(replayed).size + display.exam_outlooks(replayed).size
  })
}

test "a reader that goes away ends the tool with 141" with scenarios {
  with_inputs(() => {
    process = start_command("status plan journal --as-of 2026-09-28")
    process.close_output()
    expect process.wait_for_exit(1m) == 141
  })
}
