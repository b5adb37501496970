// What is on record about one apprentice, and how far that has brought them in each skill.
import time { Date }
import ./plan { Machine, Name, Plan, Skill }
import ./practice { Practice, stricter }
import ./reports { Level, ReportBook, signed_hours }

pub data Apprentice {
  name: Name,
  started: Date,
  exam: Date,
  reports: ReportBook = ReportBook.new(),
  briefings: Map<Text, Date> = Map(),  // the latest on each machine
}

// A briefing that outlasts the calendar has no day on which it lapses.
pub type Briefing = missing | lapsed(on: Date) | current(lapses_on: Date?)

pub fn Apprentice.briefing(self, machine: Machine, day: Date) -> Briefing {
  claim (result is :current(_)) == @is_briefed(machine, day)

  given = @briefings.get(machine.name) else return :missing
  if day < given { return :missing }
  lapses_on = given.plus_months(machine.briefing_months)
  if lapses_on is some(end) and end <= day { :lapsed(end) } else { :current(lapses_on) }
}

pub spec fn Apprentice.is_briefed(self, machine: Machine, day: Date) -> Bool {
  @briefings.get(machine.name) is some(given)
    and given <= day
    and if given.plus_months(machine.briefing_months) is some(end) { day < end }
}

// The practice that is left before the apprentice has the hours to work alone at a skill.
pub fn Apprentice.practice_left(self, skill: Skill) -> Practice {
  claim (result.stage() == :alone) == @has_the_hours(skill)

  needed = Practice { watching: skill.watching_hours, supervised: skill.supervised_hours }
  needed.remaining_after(@reports.tally(skill.name))
}

// A skill is mastered once its practice is done and its prerequisites are mastered.
pub fn Apprentice.mastered_skills(self, plan: Plan) -> Set<Text> {
  claim every skill in plan.skills { result.has(skill.name) == @has_mastered(skill, result) }

  var mastered = Set<Text>()
  for at, skill in plan.skills {
    invariant every later in plan.skills[at..] { not mastered.has(later.name) }
    invariant every done in plan.skills[..at] {
      mastered.has(done.name) == @has_mastered(done, mastered)
    }

    if @stage(skill, mastered) == :alone { _ = mastered.add(skill.name) }
  }

  mastered
}

pub spec fn Apprentice.has_mastered(self, skill: Skill, mastered: Set<Text>) -> Bool {
  @has_the_hours(skill) and every name in skill.requires { mastered.has(name) }
}

pub spec fn Apprentice.has_the_hours(self, skill: Skill) -> Bool {
  watched = signed_hours(@reports.signed, skill.name, :watching, none)
  supervised = signed_hours(@reports.signed, skill.name, :supervised, none)
  supervised >= skill.supervised_hours
    and watched + supervised >= skill.watching_hours + skill.supervised_hours
}

// How far the apprentice has come in a skill, given which skills they have mastered.
pub fn Apprentice.stage(self, skill: Skill, mastered: Set<Text>) -> Level {
  claim (result == :alone) == @has_mastered(skill, mastered)

  has_prerequisites = skill.requires.all(name => mastered.has(name))
  stricter(@practice_left(skill).stage(), if has_prerequisites { :alone } else { :supervised })
}
