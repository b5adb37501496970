// What is on record about one apprentice, and how far that has brought them in each skill.

pub module

import json { Json }
import time { Date }
import ./plan { Hours, Machine, Name, Plan, PlannedHours, Skill }
import ./practice { Practice, stricter }
import ./reports { Level, ReportBook, signed_hours }

pub data Apprentice {
  name: Name,
  started: Date,
  exam: Date,
  as_of: Date,  // the record has all that was known at the end of this day
  reports: ReportBook = ReportBook.new(),
  briefings: Map<Text, Date> = Map(),  // the latest on each machine
  setbacks: List<Setback> = [],
  school: List<SchoolBlock> = [],
  absences: List<Absence> = [],
}

pub data PastDay { day: Date, as_of: Date }

pub PastDay is Shown {
  fn text(self) -> Text {
    "{@day} is in the past, since the journal was replayed up to {@as_of}"
  }
}

// The record doesn't say when a report was signed, so an earlier day would get hours too soon.
pub fn Apprentice.check_not_past(self, day: Date) fails PastDay {
  if day < @as_of { fail PastDay { day, as_of: @as_of } }
}

// Whole days at vocational school, including both ends.
pub data SchoolBlock { from: Date, through: Date }
  where from <= through, "school can't end before it begins"

pub SchoolBlock is Json

pub fn Apprentice.is_at_school(self, day: Date) -> Bool {
  claim result == @has_school(day)

  @school.any(block => block.from <= day <= block.through)
}

// Whole days of holiday or sickness, including both ends.
pub data Absence { from: Date, through: Date }
  where from <= through, "an absence can't end before it begins"

pub Absence is Json

pub fn Apprentice.is_absent(self, day: Date) -> Bool {
  claim result == @has_absence(day)

  @absences.any(absence => absence.from <= day <= absence.through)
}

// Why an apprentice isn't in the workshop.
internal type Away = at_school | absent

// Returns none for someone who's in. On a day with both, school is shown ahead of absence.
internal fn Apprentice.away(self, day: Date) -> Away? {
  claim (result is none) == not @is_away(day)
  claim (result is some(:at_school)) == @has_school(day)

  if @is_at_school(day) { return :at_school }
  if @is_absent(day) { :absent } else { none }
}

// After `day`, the apprentice has to work their way up again from the stage `to`.
pub data Setback { skill: Name, day: Date, to: Level } where to != :alone

// A briefing that outlasts the calendar has no day on which it lapses.
pub type Briefing = missing | lapsed(on: Date) | current(lapses_on: Date?)

pub fn Apprentice.briefing(self, machine: Machine, day: Date) -> Briefing {
  claim (result is :current(_)) == @is_briefed(machine, day)

  given = @briefings.get(machine.name) else return :missing
  if day < given { return :missing }
  lapses_on = given.plus_months(machine.briefing_months)
  if lapses_on is some(end) and end <= day { :lapsed(end) } else { :current(lapses_on) }
}

// The machines on which the apprentice has no current briefing, in the plan's order.
internal fn Apprentice.missing_briefings(self, plan: Plan, day: Date) -> List<Name> {
  claim result
    == plan.machines.filter(machine => not @is_briefed(machine, day)).map(machine => machine.name)

  plan.machines
    .filter(machine => @briefing(machine, day) is not :current(_))
    .map(machine => machine.name)
}

pub spec fn Apprentice.is_briefed(self, machine: Machine, day: Date) -> Bool {
  @briefings.get(machine.name) is some(given)
    and given <= day
    and if given.plus_months(machine.briefing_months) is some(end) { day < end }
}

// Lowers a skill by one stage, and cancels the briefings on `machines`.
pub fn Apprentice.record_mishap(edit self, plan: Plan, skill: Skill, machines: [Name], day: Date) {
  // Later work would be taken for recovery that is already done.
  require @reports.signed.all(entry => entry.day <= day)

  claim identical(self, Apprentice { ..old self, setbacks: @setbacks, briefings: @briefings })
  claim @has_fallen_from(old self, plan, skill, day)
  claim every name: Text {
    @briefings.get(name)
      == if machines.any(listed => listed == name) { none } else { (old @briefings).get(name) }
  }

  claim every mastered: Set<Text> {
    @stage(skill, mastered) == :watching
      or Int(@stage(skill, mastered))
        < Int((old self).stage(skill, (old self).mastered_skills(plan)))
  }

  // It costs no more than one stage.
  spec had_mastered = (old self).mastered_skills(plan)
  claim if (old self).stage(skill, had_mastered) == :alone {
    @stage(skill, had_mastered) == :supervised
  }

  was_alone = @stage(skill, @mastered_skills(plan)) == :alone
  @setbacks.push(Setback {
    skill: skill.name,
    day,
    to: if was_alone { :supervised } else { :watching },
  })

  @briefings.retain((name, _) => not machines.any(listed => listed == name))
}

// The practice that is left before the apprentice has the hours to work alone at a skill.
pub fn Apprentice.practice_left(self, skill: Skill) -> Practice {
  claim (result.stage() == :alone) == @has_the_hours(skill)
  claim (result.stage() != :watching) == @has_watched_enough(skill)

  // The watching comes first, and may free supervised hours that have stood in for it so far.
  watching = @largest_need(skill, 0).watching
  Practice { watching, supervised: @largest_need(skill, watching).supervised }
}

// What is left once `more_watched` further hours have been watched. New hours count toward the plan
// and toward every open setback, so the largest need decides.
fn Apprentice.largest_need(self, skill: Skill, more_watched: PlannedHours) -> Practice {
  claim if more_watched == 0 { (result.stage() == :alone) == @has_the_hours(skill) }
  claim if more_watched == 0 { (result.stage() != :watching) == @has_watched_enough(skill) }

  needed = Practice {
    watching: max(skill.watching_hours - more_watched, 0),
    supervised: skill.supervised_hours,
  }

  var left = needed.remaining_after(@reports.tally(skill.name))
  for setback in @setbacks {
    if setback.skill == skill.name {
      left = left.covering(@recovery_left(skill, setback, more_watched))
    }
  }

  left
}

// The day of the latest mishap in a skill that hasn't been made up for.
pub fn Apprentice.open_setback(self, skill: Skill) -> Date? {
  @setbacks.last_where(setback => {
    setback.skill == skill.name and @recovery_left(skill, setback, 0).stage() != :alone
  })?.day
}

fn Apprentice.recovery_left(
  self,
  skill: Skill,
  setback: Setback,
  more_watched: PlannedHours,
) -> Practice {
  claim if more_watched == 0 { (result.stage() == :alone) == @has_recovered(skill, setback) }
  claim if more_watched == 0 {
    (result.stage() != :watching) == @has_watched_again(skill, setback)
  }

  watching: Hours = if setback.to == :watching { skill.recovery_hours } else { 0 }
  needed = Practice { watching: max(watching - more_watched, 0), supervised: skill.recovery_hours }
  needed.remaining_after(@reports.tally(skill.name, after: setback.day))
}

// A skill is mastered once its practice is done and its prerequisites are mastered.
pub fn Apprentice.mastered_skills(self, plan: Plan) -> Set<Text> {
  claim every skill in plan.skills { result.has(skill.name) == @has_mastered(skill, result) }

  var mastered = Set<Text>()
  for at, skill in plan.skills {
    invariant every later in plan.skills[at..] { not mastered.has(later.name) }
    invariant every done in plan.skills[..at] {
      mastered.has(done.name) == @has_mastered(done, mastered)
    }

    if @stage(skill, mastered) == :alone { _ = mastered.add(skill.name) }
  }

  mastered
}

// How far the apprentice has come in a skill, given which skills they have mastered.
pub fn Apprentice.stage(self, skill: Skill, mastered: Set<Text>) -> Level {
  claim (result == :alone) == @has_mastered(skill, mastered)
  claim (result != :watching) == @has_watched_enough(skill)

  has_prerequisites = skill.requires.all(name => mastered.has(name))
  stricter(@practice_left(skill).stage(), if has_prerequisites { :alone } else { :supervised })
}

// The rest states the rules for the claims, in terms of the signed entries.

pub spec fn Apprentice.is_away(self, day: Date) -> Bool { @has_school(day) or @has_absence(day) }

pub spec fn Apprentice.has_school(self, day: Date) -> Bool {
  any block in @school { block.from <= day <= block.through }
}

pub spec fn Apprentice.has_absence(self, day: Date) -> Bool {
  any absence in @absences { absence.from <= day <= absence.through }
}

pub spec fn Apprentice.has_mastered(self, skill: Skill, mastered: Set<Text>) -> Bool {
  @has_the_hours(skill) and every name in skill.requires { mastered.has(name) }
}

// One setback has been added, which goes to the stage below the one that had been reached.
pub spec fn Apprentice.has_fallen_from(
  self,
  earlier: Apprentice,
  plan: Plan,
  skill: Skill,
  day: Date,
) -> Bool {
  was_alone = earlier.has_mastered(skill, earlier.mastered_skills(plan))
  @setbacks
    == earlier.setbacks
      + [Setback { skill: skill.name, day, to: if was_alone { :supervised } else { :watching } }]
}

pub spec fn Apprentice.has_the_hours(self, skill: Skill) -> Bool {
  signed_hours(@reports.signed, skill.name, :supervised, none) >= skill.supervised_hours
    and @guided_hours(skill, none) >= skill.watching_hours + skill.supervised_hours
    and every setback in @setbacks {
      setback.skill != skill.name or @has_recovered(skill, setback)
    }
}

pub spec fn Apprentice.has_watched_enough(self, skill: Skill) -> Bool {
  @guided_hours(skill, none) >= skill.watching_hours and every setback in @setbacks {
    setback.skill != skill.name or @has_watched_again(skill, setback)
  }
}

spec fn Apprentice.has_recovered(self, skill: Skill, setback: Setback) -> Bool {
  signed_hours(@reports.signed, skill.name, :supervised, setback.day) >= skill.recovery_hours
    and if setback.to == :watching {
      @guided_hours(skill, setback.day) >= skill.recovery_hours * 2
    }
}

spec fn Apprentice.has_watched_again(self, skill: Skill, setback: Setback) -> Bool {
  setback.to != :watching or @guided_hours(skill, setback.day) >= skill.recovery_hours
}

spec fn Apprentice.guided_hours(self, skill: Skill, after: Date?) -> Hours {
  signed_hours(@reports.signed, skill.name, :watching, after)
    + signed_hours(@reports.signed, skill.name, :supervised, after)
}
