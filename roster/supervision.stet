// How closely an apprentice has to be supervised at a job, on a roster.
import ../apprentice { Apprentice }
import ../clearance { due_level }
import ../jobs { Availability, Job }
import ../plan { Plan, Skill }
import ../reports { Level }
import ./placement { Supervision }
import ./request { Request }

// Returns none for someone who isn't in.
internal fn supervision_for(availability: Availability, plan: Plan) -> Supervision? {
  :available(level, held_back_by) = availability else return none
  match level {
    :alone => :alone
    :watching => :watching
    :supervised => {
      is_at_a_machine = plan.skills.any(skill => {
        not skill.machines.is_empty() and held_back_by.any(held => held.skill == skill.name)
      })

      if is_at_a_machine { :one_to_one } else { :supervised }
    }
  }
}

pub spec fn due_supervision(request: Request, apprentice: Apprentice, job: Job) -> Supervision {
  opaque
  skills = request.workshop.plan.skills
  if any skill in skills { level_in(request, apprentice, job, skill) == Level.watching } {
    return :watching
  }

  if any skill in skills {
    level_in(request, apprentice, job, skill) == Level.supervised and not skill.machines.is_empty()
  } {
    return :one_to_one
  }

  if any skill in skills {
    level_in(request, apprentice, job, skill) == Level.supervised
  } {
    return :supervised
  }

  :alone
}

// Returns none for a skill that the job doesn't need.
spec fn level_in(request: Request, apprentice: Apprentice, job: Job, skill: Skill) -> Level? {
  if not job.skills.has(skill.name) { return none }
  due_level(request.workshop.plan, apprentice, skill, request.day)
}

internal proof fn supervision_is_due(
  request: Request,
  apprentice: Apprentice,
  job: Job,
  availability: Availability,
) {
  require jobs.is_allowed(availability, request.workshop.plan, apprentice, job, request.day)

  claim supervision_for(availability, request.workshop.plan)
    == if apprentice.is_away(request.day) {
      none
    } else {
      some(due_supervision(request, apprentice, job))
    }
}
