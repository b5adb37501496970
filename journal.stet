// The events that are replayed, and their form in a file, which has one JSON object on each line.

pub module

import format { Flat }
import json { Json }
import time { Date }
import ./apprentice { Absence, SchoolBlock }
import ./plan { Name, Plan }
import ./reports { Entry }

// `line` is where the event was read, for messages.
pub data Event { date: Date, apprentice: Name, kind: Kind, line: Int? = none }

pub type Kind =
  | enrollment(Enrollment)
  | reschedule(Reschedule)
  | report(Report)
  | signature(Signature)
  | briefing(Briefing)
  | mishap(Mishap)
  | school(SchoolBlock)
  | absence(Absence)

pub data Enrollment { exam: Date }
pub data Reschedule { exam: Date }

// `week` is any day of the week that is meant.
pub data Report { week: Date, entries: List<Entry> }
pub data Signature { week: Date }

pub data Briefing { machine: Name }
pub data Mishap { skill: Name, machine: Name? = none, note: Text = "" }

// The machines that the mishap is on. An unknown skill has none, and is refused when it's replayed.
internal fn Mishap.machines(self, plan: Plan) -> List<Name> {
  claim every machine: Text {
    result.any(listed => listed == machine) == @is_on(machine, plan)
  }

  if @machine is some(named) { return [named] }
  skill = plan.skills.first_where(each_skill => each_skill.name == @skill) else return []
  skill.machines
}

// A mishap is on the machine that it names, or else on each that its skill uses.
internal spec fn Mishap.is_on(self, machine: Str, plan: Plan) -> Bool {
  if @machine is some(named) { return named == machine }
  any skill in plan.skills {
    skill.name == @skill and any used in skill.machines { used == machine }
  }
}

data Line { date: Date, apprentice: Name, kind: Flat<Kind> }

Kind is Json { tag = :member("event") }
Line is Json

pub data SyntaxError { line: Int, reason: Text }

pub SyntaxError is Shown {
  fn text(self) -> Text { "line {@line}: {@reason}" }
}

// Leaves the journal as it stood at the end of `last_day`.
pub fn look_back(edit events: List<Event>, last_day: Date) {
  claim events == (old events).filter(event => event.date <= last_day)

  // No event is left out unless it was still to come.
  claim every event in old events { events.has(event) or last_day < event.date }

  events.retain(event => event.date <= last_day)
}

// Blank lines are skipped. A damaged line fails the whole journal, since it may have been a mishap.
pub fn from_json_lines(source: Str) -> List<Event> fails SyntaxError {
  var events = List<Event>()
  for index, text in source.lines() {
    if text.is_blank() { continue }
    line = json.decode_strict<Line>(text) catch e {
      // The decoder is given one line at a time, and so takes each of them for line 1.
      fail SyntaxError { line: index + 1, reason: e.public_message().replace("line 1: ", "") }
    }

    events.push(Event {
      date: line.date,
      apprentice: line.apprentice,
      kind: line.kind.value,
      line: index + 1,
    })
  }

  events
}
