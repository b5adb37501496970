// Puts the library's answers into words for the command.
import time { Date }
import unicode
import workshop { Workshop }
import workshop/apprentice { Briefing }
import workshop/clearance { MachineClearance, SkillClearance }
import workshop/exam { MissingPractice, Outlook }
import workshop/jobs { Candidate, Job, Staffing }
import workshop/plan { Hours, Name }
import workshop/practice { Practice }
import workshop/roster { HeldBack, Need, Roster, Row }

const never_past = "a workshop's own day isn't in the past"

// Shows each apprentice's level today in every skill and on every machine.
pub fn status(workshop: Workshop) -> Text {
  var sections = List<Text>()
  for name, apprentice in workshop.apprentices {
    skills = clearance.for_skills(workshop.plan, apprentice, workshop.today) catch _ {
      panic(never_past)
    }

    var section = "{name} on {workshop.today}\n"
    section += table_of(
      ["skill", "level", "watched", "supervised", "alone", "needs"],
      skills.map(skill_row),
    )

    machines = clearance.for_machines(workshop.plan, apprentice, workshop.today) catch _ {
      panic(never_past)
    }

    if not machines.is_empty() {
      section += "\n" + table_of(["machine", "level", "for", "briefing"], machines.map(machine_row))
    }

    sections.push(section)
  }

  joined(sections)
}

// Shows who may do each job, and under what supervision.
pub fn staffing(staffed: [Staffing], day: Date) -> Text {
  var output = if staffed.is_empty() {
    "There are no jobs for {day}.\n"
  } else {
    "Jobs for {day}\n"
  }

  for job in staffed {
    output += "\n{job.job.name} ({listed(job.job.skills)})\n"
    output += indented(job.candidates.flat_map(candidate_rows))
  }

  output
}

// Shows who goes to which of the jobs, what is left over, and who is held back from it.
pub fn day_roster(made: Roster, wanted: [Job], day: Date, supervisors: Int) -> Text {
  var open = List<Text>()
  for at, places in made.open_places {
    if places > 0 { open.push("{wanted[at].name} ({places})") }
  }

  "Roster for {day}\n"
    + indented(made.rows.map(row => roster_row(row, wanted)))
    + "Supervisors needed: {made.supervisors_needed} of {supervisors}\n"
    + "Open places: {if open.is_empty() { "none" } else { open.join(", ") }}\n"
    + made.rows.flat_map(row => row.held_back.map(held => held_line(row, held, wanted))).join("")
}

// Shows what still blocks each apprentice's exam.
pub fn exam_outlooks(workshop: Workshop) -> Text {
  joined(workshop.apprentices.map((name, apprentice) => {
    outlook = exam.outlook(workshop.plan, apprentice, workshop.today) catch _ { panic(never_past) }
    heading = "{name}, exam on {apprentice.exam}"
    if outlook.is_ready() { return "{heading}: ready\n" }
    days = outlook.workshop_days.with_noun("workshop day", "workshop days")
    "{heading}: not ready, {days} left\n" + indented(blocker_rows(outlook))
  }))
}

fn blocker_rows(outlook: Outlook) -> List<List<Text>> {
  var rows = List<List<Text>>()
  for missing in outlook.missing_practice { rows.push([missing.skill, exam_practice(missing)]) }
  for machine in outlook.missing_briefings {
    rows.push([machine, "a briefing that is current at the exam"])
  }

  for week in outlook.unsigned_weeks { rows.push(["week of {week}", "the master's signature"]) }
  for week in outlook.missing_weeks { rows.push(["week of {week}", "the report"]) }
  rows
}

fn exam_practice(missing: MissingPractice) -> Text {
  var parts = List<Text>()
  if missing.practice != Practice {} {
    parts.push(practice(missing.practice, missing.open_setback))
  }

  if missing.hands_on > 0 { parts.push("{hours(missing.hands_on)} hands-on") }
  parts.join(", then ")
}

// A row for each skill that holds the candidate back, with the name and the level on the first.
fn candidate_rows(candidate: Candidate) -> List<List<Text>> {
  (level, held_back_by) = match candidate.availability {
    :at_school => return [[candidate.apprentice, "at school"]]
    :absent => return [[candidate.apprentice, "absent"]]
    :available(level, held_back_by) => (level, held_back_by)
  }

  var rows: List<List<Text>> = [[candidate.apprentice, level.name]]
  for at, skill in held_back_by {
    if at > 0 { rows.push(["", ""]) }
    rows[at].push("{skill.skill} needs {needs(skill)}")
  }

  rows
}

fn roster_row(row: Row, wanted: [Job]) -> List<Text> {
  duty: List<Text> = match row.duty {
    :at_school => ["at school"]
    :absent => ["absent"]
    :no_job => ["no job"]
    :works(given) => [given.supervision.name.replace("_", " "), wanted[given.job].name]
  }

  [row.apprentice, hours_in_days(row.need)] + duty
}

fn held_line(row: Row, held: HeldBack, wanted: [Job]) -> Text {
  lack = match held.lack {
    :supervisor => "a supervisor"
    :briefing(machines) => "a briefing on {listed(machines)}"
  }

  "Held back: {row.apprentice} from {wanted[held.job].name}, for lack of {lack}\n"
}

fn hours_in_days(need: Need) -> Text {
  "{hours_of(need.hundredths)} in {need.workshop_days.with_noun("day", "days")}"
}

fn skill_row(skill: SkillClearance) -> List<Text> {
  [
    skill.skill,
    skill.level.name,
    hours(skill.hours.watching),
    hours(skill.hours.supervised),
    hours(skill.hours.alone),
    needs(skill),
  ]
}

fn machine_row(machine: MachineClearance) -> List<Text> {
  [machine.machine, machine.level.name, listed(machine.skills), briefing(machine.briefing)]
}

// Says what stands between the apprentice and working alone.
fn needs(skill: SkillClearance) -> Text {
  var parts = List<Text>()
  if not skill.missing_briefings.is_empty() {
    parts.push("briefing on {listed(skill.missing_briefings)}")
  }

  if skill.practice_left != Practice {} {
    parts.push(practice(skill.practice_left, skill.open_setback))
  }

  if not skill.missing_skills.is_empty() { parts.push("mastery of {listed(skill.missing_skills)}") }
  parts.join("; ")
}

fn practice(left: Practice, open_setback: Date?) -> Text {
  var parts = List<Text>()
  if left.watching > 0 { parts.push("{hours(left.watching)} watching") }
  if left.supervised > 0 { parts.push("{hours(left.supervised)} supervised") }
  cause = if open_setback is some(day) { " (mishap on {day})" } else { "" }
  parts.join(", ") + cause
}

fn briefing(state: Briefing) -> Text {
  match state {
    :missing => "needed"
    :lapsed(day) => "lapsed on {day}"
    :current(some(day)) => "lapses on {day}"
    :current(none) => "current"
  }
}

fn hours(amount: Hours) -> Text { hours_of(amount.units) }

// Takes hundredths of an hour, since a need may add up to more than `Hours` can hold.
fn hours_of(hundredths: i128) -> Text {
  require hundredths >= 0

  whole = hundredths / 100
  fraction = Int(hundredths % 100)
  if fraction == 0 { return "{whole} h" }
  if fraction % 10 == 0 { "{whole}.{fraction / 10} h" } else { "{whole}.{fraction.zero_pad(2)} h" }
}

fn listed(names: [Name]) -> Text { names.map(name => "{name}").join(", ") }

// Joins the sections, of which there is one for each apprentice.
fn joined(sections: [Text]) -> Text {
  if sections.is_empty() { "Nobody is enrolled.\n" } else { sections.join("\n") }
}

fn table_of(heading: List<Text>, rows: List<List<Text>>) -> Text { indented([heading] + rows) }

fn indented(rows: [List<Text>]) -> Text {
  unicode.format_table(rows, []).lines().map(line => "  {line.trim_end()}\n").join("")
}
