// The master's training plan: the workshop's machines, and skills that build on one another.

pub module

import graph
import json { Json }

// Names are printed as they are, so they can't hold anything that would disturb a terminal.
pub type Name = Text where not it.is_blank() and is_printable(it), "must be a printable name"

pub type Hours = Decimal(2)
pub type PlannedHours = Hours where it >= 0
pub type PositiveHours = Hours where it > 0
pub type Months = Int where it >= 1

pub data Machine { name: Name, briefing_months: Months }

pub data Skill {
  name: Name,
  requires: List<Name> = [],
  machines: List<Name> = [],
  watching_hours: PlannedHours,    // before supervised work
  supervised_hours: PlannedHours,  // after that, before working alone
  recovery_hours: PositiveHours,   // to win back each stage after a mishap
  exam_hours: PlannedHours,        // hands-on in all, before the exam
}

// A plan as the master writes it, in any order. `Plan.new` checks it.
pub data Draft { machines: List<Machine> = [], skills: List<Skill> }

pub Draft is Json

pub type Plan { pub readonly machines: List<Machine>, pub readonly skills: List<Skill> }
  where is_in_teaching_order(skills)
  claim every skill in @skills { uses_only(@machines, skill) }
  claim are_distinct(@machines.map(machine => machine.name))

pub type PlanError =
  | no_skills
  | repeated_name(Text)
  | unknown_prerequisite(skill: Text, prerequisite: Text)
  | unknown_machine(skill: Text, machine: Text)
  | unused_machine(Text)
  | circle(List<Text>)

pub PlanError is Shown {
  fn text(self) -> Text {
    match self {
      :no_skills => "the plan has no skills"
      :repeated_name(name) => "\"{name}\" is listed twice"
      :unknown_prerequisite(skill, name) => "\"{skill}\" requires the unknown skill \"{name}\""
      :unknown_machine(skill, name) => "\"{skill}\" uses the unknown machine \"{name}\""
      :unused_machine(name) => "no skill uses the machine \"{name}\""
      :circle(names) => "these skills require one another in a circle: {names.join(", ")}"
    }
  }
}

// Checks a draft, and puts each skill after those that it requires.
pub fn Plan.new(draft: Draft) -> Plan fails PlanError {
  // All that the master wrote is kept, and only the order of the skills may change.
  claim if succeeds {
    result.machines == draft.machines and is_permutation(result.skills, draft.skills)
  }

  if draft.skills.is_empty() { fail PlanError.no_skills }
  check_distinct(draft.machines.map(machine => machine.name))
  check_distinct(draft.skills.map(skill => skill.name))
  for skill in draft.skills { check_references(skill, draft) }

  // Such a machine was probably left off a skill, which would then need no briefing.
  for machine in draft.machines {
    if not draft.skills.any(skill => skill.machines.has(machine.name)) {
      fail PlanError.unused_machine(machine.name)
    }
  }

  Plan { machines: draft.machines, skills: in_teaching_order(draft.skills) }
}

// Unknown fields are refused, since a misspelled "requires" would drop a prerequisite.
pub fn Plan.from_json(source: [u8]) -> Plan fails json.Error | PlanError {
  Plan.new(json.decode_strict<Draft>(source))
}

pub fn Plan.has_skill(self, name: Str) -> Bool { @skills.any(skill => skill.name == name) }

pub fn Plan.has_machine(self, name: Str) -> Bool { @machines.any(machine => machine.name == name) }

fn is_printable(text: Str) -> Bool { not text.char_list().any(c => c.is_unsafe_to_print()) }

// Each skill is listed once, and after all that it requires.
fn is_in_teaching_order(skills: [Skill]) -> Bool {
  every at, skill in skills {
    (skills[..at].all(earlier => earlier.name != skill.name))
      and skill.requires.all(name => skills[..at].any(earlier => earlier.name == name))
  }
}

fn check_distinct(names: [Name]) {
  claim succeeds == are_distinct(names)

  for at, name in names {
    if names[..at].has(name) { fail PlanError.repeated_name(name) }
  }
}

fn check_references(skill: Skill, draft: Draft) {
  claim if succeeds { uses_only(draft.machines, skill) }

  check_distinct(skill.requires)
  check_distinct(skill.machines)

  for name in skill.requires {
    if not draft.skills.any(other => other.name == name) {
      fail PlanError.unknown_prerequisite(skill.name, name)
    }
  }

  for name in skill.machines {
    if not draft.machines.any(machine => machine.name == name) {
      fail PlanError.unknown_machine(skill.name, name)
    }
  }
}

fn in_teaching_order(skills: [Skill]) -> List<Skill> {
  claim if succeeds { is_permutation(result, skills) }

  var edges = List<(Text, Text)>()
  for skill in skills {
    for prerequisite in skill.requires { edges.push((skill.name, prerequisite)) }
  }

  var places = Map<Text, Int>()
  match graph.dependency_order(skills.map(skill => "{skill.name}"), edges) {
    :sorted(names) => for place, name in names { places[name] = place }
    :cycle(names) => fail PlanError.circle(names)
  }

  // The graph only supplies the order, so a fault there can't lose or change a skill.
  skills.sorted_by(skill => places[skill.name])
}

spec fn uses_only(machines: [Machine], skill: Skill) -> Bool {
  every name in skill.machines {
    any machine in machines { machine.name == name }
  }
}

spec fn are_distinct(names: [Name]) -> Bool {
  every at, name in names {
    every earlier in 0..at { names[earlier] != name }
  }
}
