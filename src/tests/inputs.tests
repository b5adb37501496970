// How the command's tests write a plan, a journal and jobs. These types are the files' layout, and
// unlike the library's they can hold what has to be refused.
import json { Json }

pub type Hours = Decimal(2)

pub data Plan is Json { machines: List<Machine> = [], skills: List<Skill> }
pub data Machine is Json { name: Text, briefing_months: Int = 6 }

pub data Skill is Json {
  name: Text,
  requires: List<Text> = [],
  machines: List<Text> = [],
  watching_hours: Hours = 0,
  supervised_hours: Hours = 0,
  recovery_hours: Hours = 4,
  exam_hours: Hours = 0,
}

// A field that is none is left out of the file, here and in a Line.
pub data Job { name: Text, skills: List<Text>, places: Int? = none, apprentice: Text? = none }

pub Job is Json { apprentice as "for" }

pub data Line is Json {
  date: Text,
  apprentice: Text,
  event: Text,
  exam: Text? = none,
  week: Text? = none,
  entries: List<Entry>? = none,
  skill: Text? = none,
  machine: Text? = none,
  note: Text? = none,
  from: Text? = none,
  through: Text? = none,
}

pub data Entry is Json { day: Text, skill: Text, mode: Text, hours: Hours }

pub fn enrollment(date: Str, apprentice: Str, exam: Str) -> Line {
  Line { date, apprentice, event: "enrollment", exam }
}

pub fn reschedule(date: Str, apprentice: Str, exam: Str) -> Line {
  Line { date, apprentice, event: "reschedule", exam }
}

pub fn report(date: Str, apprentice: Str, week: Str, entries: List<Entry>) -> Line {
  Line { date, apprentice, event: "report", week, entries }
}

pub fn entry(day: Str, skill: Str, mode: Str, hours: Hours) -> Entry {
  Entry { day, skill, mode, hours }
}

pub fn signature(date: Str, apprentice: Str, week: Str) -> Line {
  Line { date, apprentice, event: "signature", week }
}

pub fn briefing(date: Str, apprentice: Str, machine: Str) -> Line {
  Line { date, apprentice, event: "briefing", machine }
}

pub fn mishap(
  date: Str,
  apprentice: Str,
  skill: Str,
  machine: Text? = none,
  note: Text? = none,
) -> Line {
  Line { date, apprentice, event: "mishap", skill, machine, note }
}

pub fn school(date: Str, apprentice: Str, from: Str, through: Str) -> Line {
  Line { date, apprentice, event: "school", from, through }
}

pub fn absence(date: Str, apprentice: Str, from: Str, through: Str) -> Line {
  Line { date, apprentice, event: "absence", from, through }
}

// The files in example/, as they're written and as values to add to.

pub const example_plan_file: [u8] = embed "../../example/plan.json"
pub const example_journal_file: [u8] = embed "../../example/journal.jsonl"
const example_jobs_file: [u8] = embed "../../example/jobs.json"

pub fn example_plan() -> Plan { read_example<Plan>(example_plan_file) }

pub fn example_journal() -> List<Line> {
  example_journal_file.utf8_lossy().lines().map(line => read_example<Line>(line))
}

pub fn example_jobs() -> List<Job> { read_example<List<Job>>(example_jobs_file) }

fn read_example<T: Json + Owned>(source: [u8]) -> T {
  json.decode_strict<T>(source) catch e { panic("{e}") }
}
