// The supervision that an apprentice needs on a given day, for each skill and machine, and why.

pub module

import time { Date }
import ./apprentice { Apprentice, Briefing, PastDay }
import ./plan { Machine, Name, Plan, Skill }
import ./practice { Practice }
import ./reports { Level, Tally, signed_hours }

pub data SkillClearance {
  skill: Name,
  level: Level,
  hours: Tally,
  practice_left: Practice,
  open_setback: Date?,
  missing_skills: List<Name>,
  missing_briefings: List<Name>,
}

// A machine has the best level of any skill that uses it, and that level is just for `skills`.
pub data MachineClearance { machine: Name, level: Level, skills: List<Name>, briefing: Briefing }

// Returns a clearance for each of the plan's skills, in the plan's order. A past day is refused.
pub fn for_skills(plan: Plan, apprentice: Apprentice, day: Date) -> List<SkillClearance>
    fails PastDay {
  claim succeeds == (day >= apprentice.as_of)
  claim if succeeds { result.size == plan.skills.size }

  // The claims below go by position, so only this one would catch a level under the wrong name.
  claim if succeeds {
    every at, skill in plan.skills { result[at].skill == skill.name }
  }

  claim if succeeds {
    every at, skill in plan.skills { result[at].level == due_level(plan, apprentice, skill, day) }
  }

  // Every signed hour is shown, whatever setbacks there have been.
  claim if succeeds {
    every at, skill in plan.skills { has_all_hours(result[at].hours, apprentice, skill) }
  }

  apprentice.check_not_past(day)
  mastered = apprentice.mastered_skills(plan)
  unbriefed = apprentice.missing_briefings(plan, day)
  plan.skills.map(skill => for_skill(apprentice, skill, mastered, unbriefed))
}

// Returns a clearance for each of the plan's machines, in the plan's order. A past day is refused.
pub fn for_machines(plan: Plan, apprentice: Apprentice, day: Date) -> List<MachineClearance>
    fails PastDay {
  claim succeeds == (day >= apprentice.as_of)
  claim if succeeds { result.size == plan.machines.size }

  // `is_best_use` doesn't look at the name, so only this would catch a wrong one.
  claim if succeeds {
    every at, machine in plan.machines { result[at].machine == machine.name }
  }

  // A machine has the best level of any skill that uses it, and lists just the skills at that
  // level.
  claim if succeeds {
    every at, machine in plan.machines { is_best_use(result[at], plan, apprentice, machine, day) }
  }

  clearances = for_skills(plan, apprentice, day)
  plan.machines.map(machine => for_machine(plan, apprentice, machine, clearances, day))
}

// Nobody touches a machine without a current briefing, even under supervision.
pub spec fn due_level(plan: Plan, apprentice: Apprentice, skill: Skill, day: Date) -> Level {
  if may_work_alone(plan, apprentice, skill, day) { return :alone }
  is_prepared = apprentice.has_watched_enough(skill) and has_briefings(plan, apprentice, skill, day)
  if is_prepared { :supervised } else { :watching }
}

spec fn has_all_hours(hours: Tally, apprentice: Apprentice, skill: Skill) -> Bool {
  signed = apprentice.reports.signed
  hours.watching == signed_hours(signed, skill.name, :watching, none)
    and hours.supervised == signed_hours(signed, skill.name, :supervised, none)
    and hours.alone == signed_hours(signed, skill.name, :alone, none)
}

spec fn is_best_use(
  cleared: MachineClearance,
  plan: Plan,
  apprentice: Apprentice,
  machine: Machine,
  day: Date,
) -> Bool {
  (every skill in plan.skills {
    if skill.machines.has(machine.name) {
      Int(due_level(plan, apprentice, skill, day)) <= Int(cleared.level)
    }
  })
    and (cleared.level == :watching or not cleared.skills.is_empty())
    and every name in cleared.skills {
      any skill in plan.skills {
        skill.name == name
          and skill.machines.has(machine.name)
          and due_level(plan, apprentice, skill, day) == cleared.level
      }
    }
}

pub spec fn may_work_alone(plan: Plan, apprentice: Apprentice, skill: Skill, day: Date) -> Bool {
  apprentice.has_mastered(skill, apprentice.mastered_skills(plan))
    and has_briefings(plan, apprentice, skill, day)
}

pub spec fn has_briefings(plan: Plan, apprentice: Apprentice, skill: Skill, day: Date) -> Bool {
  every name in skill.machines {
    any machine in plan.machines { machine.name == name and apprentice.is_briefed(machine, day) }
  }
}

fn for_skill(
  apprentice: Apprentice,
  skill: Skill,
  mastered: Set<Text>,
  unbriefed: [Name],
) -> SkillClearance {
  claim result.skill == skill.name
  claim has_all_hours(result.hours, apprentice, skill)
  claim result.level
    == if every name in skill.machines { not unbriefed.has(name) } {
      apprentice.stage(skill, mastered)
    } else {
      :watching
    }

  // These are in the skill's own order, and not the plan's.
  missing_briefings = skill.machines.filter(name => unbriefed.has(name))
  SkillClearance {
    skill: skill.name,
    level: if missing_briefings.is_empty() { apprentice.stage(skill, mastered) } else { :watching },
    hours: apprentice.reports.tally(skill.name),
    practice_left: apprentice.practice_left(skill),
    open_setback: apprentice.open_setback(skill),
    missing_skills: skill.requires.filter(name => not mastered.has(name)),
    missing_briefings,
  }
}

// `clearances` has one for each of the plan's skills.
fn for_machine(
  plan: Plan,
  apprentice: Apprentice,
  machine: Machine,
  clearances: [SkillClearance],
  day: Date,
) -> MachineClearance {
  require clearances.size == plan.skills.size

  claim result.machine == machine.name
  claim every at, skill in plan.skills {
    if skill.machines.has(machine.name) { Int(clearances[at].level) <= Int(result.level) }
  }

  claim result.level == :watching or not result.skills.is_empty()
  claim every name in result.skills {
    any at, skill in plan.skills {
      skill.name == name
        and skill.machines.has(machine.name)
        and clearances[at].level == result.level
    }
  }

  var level = Level.watching, skills = List<Name>()
  for at, skill in plan.skills {
    if not skill.machines.has(machine.name) { continue }
    if Int(clearances[at].level) > Int(level) {
      level = clearances[at].level
      skills.clear()
    }

    if clearances[at].level == level { skills.push(skill.name) }
  }

  MachineClearance {
    machine: machine.name,
    level,
    skills,
    briefing: apprentice.briefing(machine, day),
  }
}
