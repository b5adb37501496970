// Runs the real main on a simulated machine. The tests here are of its options, exit codes and
// refusals, and tests/ has a file for each other subject.
import json
import tasks
import server/scenarios { CommandResult, run_command, start_command, write_file }
import ./tests/inputs { example_journal_file, example_plan_file }

// The scene finds the files "plan", "journal" and "jobs". Those that aren't given are the
// example's.
pub fn with_inputs(
  plan: inputs.Plan = inputs.example_plan(),
  journal: List<inputs.Line> = inputs.example_journal(),
  jobs: List<inputs.Job> = inputs.example_jobs(),
  scene: fn(),
) {
  plan_text = json.encode(plan)
  journal_text = journal.map(line => json.encode(line)).join("\n")
  jobs_text = json.encode(jobs)
  files: List<(Str, [u8])> = [("plan", plan_text), ("journal", journal_text), ("jobs", jobs_text)]
  scenarios.run(main, autostart: false, files: files, scene)
}

pub fn printed(output: [u8]) -> CommandResult { CommandResult { stdout: output.utf8_lossy() } }

pub fn failed(exit_code: u8, message: Str) -> CommandResult {
  CommandResult { exit_code, stderr: "apprentices: {message}\n" }
}

// Jörg's report is signed on the 14th, his mishap is on the 16th, and he's briefed on the 17th.
test "--as-of counts a signature, a mishap and a briefing from their very day" with scenarios {
  with_inputs(jobs: [inputs.Job { name: "rip", skills: ["ripping"] }], () => {
    (date, level) = each(
      ("2026-09-13", "watching"),
      ("2026-09-14", "alone"),
      ("2026-09-15", "alone"),
      ("2026-09-16", "watching"),
      ("2026-09-17", "supervised"),
    )

    expect run_command("jobs plan journal jobs --as-of {date}").stdout.contains("Jörg  {level}")
  })
}

test "today is the local date, and an event after it is refused" with scenarios {
  with_inputs(journal: [inputs.mishap("9026-09-07", "Lena", "ripping")], () => {
    (zone_rule, offset) = each(("AHEAD-14", 14h), ("BEHIND+12", -12h))
    today = time.date(Clock.now() + offset)
    expect run_command("TZ={zone_rule} status plan journal")
      == failed(1, "journal: line 1: Lena, 9026-09-07: the event is dated after today, {today}")
  })
}

test "bad input exits with 1, and a missing file with 2" with scenarios {
  with_inputs(() => {
    write_file("empty", `{"skills": []}`)
    expect run_command("status empty journal") == failed(1, "plan: the plan has no skills")
    expect run_command("status plan empty") == failed(1, `journal: line 1: "event": is needed`)
    expect run_command("status plan x") == failed(2, `"x": no such file or folder`)
  })
}

test "a refused event is named, and nothing is answered" with scenarios {
  lines = inputs.example_journal() + [inputs.mishap("2026-09-22", "Jorg", "ripping")]
  with_inputs(journal: lines, () => {
    expect run_command("status plan journal --as-of 2026-09-28")
      == failed(1, "journal: line 16: Jorg, 2026-09-22: nobody of that name is enrolled by then")
  })
}

// Changes one byte of a file, or cuts the file off there.
fn damaged(source: [u8], position: u16, new_byte: u8?) -> Text {
  var bytes = copy source
  index = Int(position) % bytes.size
  if new_byte is some(byte) { bytes[index] = byte } else { bytes.truncate(index) }
  bytes.utf8_lossy()
}

test "damaged input is answered or refused, with no panic or hang" (
  is_in_plan: Bool,
  position: u16,
  new_byte: u8?,
) {
  var plan_text = example_plan_file.utf8_lossy(), journal_text = example_journal_file.utf8_lossy()
  edit victim = if is_in_plan { plan_text } else { journal_text }
  victim = damaged(victim, position, new_byte)

  _ = tasks.isolated(limits: tasks.Limits { cpu: :total(5s), memory: 1 << 28 }, () => {
    training_plan = Plan.from_json(plan_text) catch _ { return 0 }
    events = journal.from_json_lines(journal_text) catch _ { return 0 }
    today = Date { year: 2026, month: 12, day: 1 }
    replayed = workshop.replay(training_plan, events, today) catch _ { return 0 }
    display.status(replayed).size + display.exam_outlooks(replayed).size
  })
}

test "a reader that goes away ends the tool with 141" with scenarios {
  with_inputs(() => {
    process = start_command("status plan journal --as-of 2026-09-28")
    process.close_output()
    expect process.wait_for_exit(1m) == 141
  })
}

fn september(day: Int) -> Text { "\"2026-09-{day.zero_pad(2)}\"" }

fn line_for(name: Str, day: Int, event: Str, fields: Str) -> Text {
  "\{\"date\": {september(day)}, \"apprentice\": \"{name}\", \"event\": \"{event}\", {fields}}"
}

// The tests from here on share a workshop of three skills, in which everyone enrolls on the 7th.

const three_skills = """
  \{"machines": [\{"name": "saw", "briefing_months": 1}], "skills": [
    \{"name": "marking out",
     "watching_hours": 0, "supervised_hours": 4, "recovery_hours": 4, "exam_hours": 12},
    \{"name": "ripping", "machines": ["saw"],
     "watching_hours": 4, "supervised_hours": 8, "recovery_hours": 4, "exam_hours": 20},
    \{"name": "sanding",
     "watching_hours": 4, "supervised_hours": 4, "recovery_hours": 4, "exam_hours": 8}]}
  """

fn with_workshop(lines: [Text], jobs_json: Str, scene: fn()) {
  with_inputs(() => {
    write_file("plan", three_skills)
    write_file("journal", lines.join("\n"))
    write_file("jobs", jobs_json)
    scene()
  })
}

fn enrolls(name: Str, exam: Str) -> Text { line_for(name, 7, "enrollment", "\"exam\": \"{exam}\"") }

test "--supervisors takes only a whole number from 0" with scenarios {
  with_inputs(() => {
    refused = run_command("roster plan journal jobs --supervisors {each("-1", "1.5", "two")}")
    expect refused.exit_code == 2 and refused.stderr.contains("--supervisors")
  })
}

// The tests from here on have Lena, Jörg and a beginner, Ali, and jobs that may name one of them.

fn job(name: Str, skills: [Str], fields: Str) -> Text {
  "\{\"name\": \"{name}\", \"skills\": [\"{skills.join(`", "`)}\"]{fields}}"
}

fn shelves(fields: Str = "") -> Text { job("Cut the shelves", ["marking out", "ripping"], fields) }

fn doors(fields: Str = "") -> Text { job("Sand the doors", ["sanding"], fields) }

fn is_for(name: Str) -> Text { ", \"for\": \"{name}\"" }

const two_places = `, "places": 2`

// The tests from here on bring their own plan, or add to the files in example/.

fn with_files(plan_json: Str, lines: [Text], wanted: [Text], scene: fn()) {
  with_workshop(lines, "[{wanted.join(", ")}]", () => {
    write_file("plan", plan_json)
    scene()
  })
}

fn example_and(lines: [Text]) -> List<Text> {
  example_journal_file.utf8_lossy().lines().map(line => "{line}") + lines
}

fn plan_of(machines: [Str], skills: [Text]) -> Text {
  listed = machines.map(name => "\{\"name\": \"{name}\", \"briefing_months\": 6}")
  "\{\"machines\": [{listed.join(", ")}], \"skills\": [{skills.join(", ")}]}"
}

// It takes no hours unless they're given, and 4 to recover.
fn skill(name: Str, fields: Str = "", watch: Int = 0, practice: Int = 0, exam: Int = 0) -> Text {
  "\{\"name\": \"{name}\", \"watching_hours\": {watch}, \"supervised_hours\": {practice}, "
    + "\"recovery_hours\": 4, \"exam_hours\": {exam}{fields}}"
}

fn at_machines(names: [Str]) -> Text { ", \"machines\": [\"{names.join(`", "`)}\"]" }

fn grooves() -> Text { job("Groove the sides", ["grooving"], "") }

test "a roster says whom it keeps off the planer for a job that's worth nothing" with scenarios {
  plan_json = plan_of(
    ["planer"],
    [
      skill("planing", at_machines(["planer"]), practice: 12, exam: 30),
      skill("dovetails", `, "requires": ["planing"]`),
    ],
  )

  lines = ["Lena", "Jörg"].flat_map(name => [
    enrolls(name, "2027-06-14"),
    line_for(name, 7, "briefing", `"machine": "planer"`),
  ])

  wanted = [
    job("Plane the boards", ["planing"], ""),
    job("Cut dovetails", ["dovetails"], two_places),
  ]
  with_files(plan_json, lines, wanted, () => {
    expect run_command("roster plan journal jobs --as-of 2026-09-08") == printed("""
      Roster for 2026-09-09
        Lena  30 h in 198 days  supervised  Cut dovetails
        Jörg  30 h in 198 days  supervised  Cut dovetails
      Supervisors needed: 1 of 1
      Open places: Plane the boards (1)
      Held back: Lena from Plane the boards, for lack of a supervisor
      Held back: Jörg from Plane the boards, for lack of a supervisor

      """)
  })
}

test "a roster says that a lapsed briefing keeps someone from an open place" with scenarios {
  with_files(example_plan_file.utf8_lossy(), example_and([]), [shelves(two_places)], () => {
    expect run_command("roster plan journal jobs --as-of 2027-03-08 --supervisors 2") == printed("""
      Roster for 2027-03-09
        Jörg  90 h in 69 days    one to one  Cut the shelves
        Lena  68.5 h in 69 days  no job
      Supervisors needed: 1 of 2
      Open places: Cut the shelves (1)
      Held back: Lena from Cut the shelves, for lack of a briefing on table saw

      """)
  })
}

test "the lines go by row and then by job, and leave out the named and the absent" with scenarios {
  plan_json = plan_of(
    ["saw", "planer"],
    [
      skill("sweeping"),
      skill("sanding", watch: 4),
      skill("squaring up", at_machines(["planer", "saw"]), practice: 8, exam: 8),
      skill("grooving", at_machines(["saw"])),
    ],
  )

  lines = ["Lena", "Jörg", "Ali", "Mia"].map(name => enrolls(name, "2026-10-16"))
    + [line_for("Mia", 8, "absence", `"from": "2026-09-09", "through": "2026-09-09"`)]
  wanted = [
    grooves(),
    job("Square the legs", ["squaring up"], ""),
    job("Sweep up", ["sweeping"], two_places + is_for("Ali")),
    doors(),
  ]

  with_files(plan_json, lines, wanted, () => {
    expect run_command("roster plan journal jobs --as-of 2026-09-08 --supervisors 0") == printed("""
      Roster for 2026-09-09
        Mia   12 h in 26 days  absent
        Lena  12 h in 27 days  alone   Sweep up
        Jörg  12 h in 27 days  no job
        Ali   12 h in 27 days  alone   Sweep up
      Supervisors needed: 0 of 0
      Open places: Groove the sides (1), Square the legs (1), Sand the doors (1)
      Held back: Lena from Square the legs, for lack of a briefing on saw, planer
      Held back: Lena from Sand the doors, for lack of a supervisor
      Held back: Jörg from Groove the sides, for lack of a briefing on saw
      Held back: Jörg from Square the legs, for lack of a briefing on saw, planer
      Held back: Jörg from Sand the doors, for lack of a supervisor

      """)
  })
}
