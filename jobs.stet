// Who may do a day's jobs, and under what supervision.

pub module

import json { Json }
import time { Date }
import ./apprentice { Apprentice }
import ./clearance { SkillClearance, due_level, may_work_alone }
import ./plan { Name, Plan }
import ./reports { Level }
import ./workshop { Workshop }

pub type Places = Int where it >= 1

// A job needs its skills, and through them their machines. It takes `places` apprentices, and may
// name the `apprentice` that one of them is for. That's any text, so that even a blank one is
// refused with the job's name.
pub data Job { name: Name, skills: List<Name>, places: Places = 1, apprentice: Text? = none }

pub Job is Json { apprentice as "for" }

// A day of both school and absence is `at_school`. `held_back_by` has the job's skills at which the
// apprentice can't work alone.
pub type Availability =
  | at_school
  | absent
  | available(level: Level, held_back_by: List<SkillClearance>)

pub data Candidate { apprentice: Name, availability: Availability }
pub data Staffing { job: Job, candidates: List<Candidate> }

// The last two only refuse a roster.
pub type JobError =
  | in_the_past(Date)
  | no_skills(job: Text)
  | unknown_skill(job: Text, skill: Text)
  | unknown_apprentice(job: Text, apprentice: Text)
  | named_twice(apprentice: Text, first_job: Text, second_job: Text)
  | too_few_supervisors(apprentices: List<Text>, needed: Int, there: Int)

pub JobError is Shown {
  fn text(self) -> Text {
    match self {
      :in_the_past(day) => "{day} is in the past"
      :no_skills(job) => "\"{job}\" names no skill"
      :unknown_skill(job, skill) => "\"{job}\" needs the unknown skill \"{skill}\""
      :unknown_apprentice(job, name) => "\"{job}\" is for \"{name}\", who isn't enrolled"
      :named_twice(name, first, second) => "\"{first}\" and \"{second}\" are both for \"{name}\""
      :too_few_supervisors(names, needed, there) => {
        supervisors = needed.with_noun("supervisor", "supervisors")
        "placing {names.join(", ")} as named takes {supervisors}, and the roster has {there}"
      }
    }
  }
}

pub fn from_json(source: [u8]) -> List<Job> fails json.Error {
  json.decode_strict<List<Job>>(source)
}

// Lists every apprentice for each job. The day can't be in the past, since the workshop then knows
// of signatures that hadn't been given yet.
pub fn staff(workshop: Workshop, jobs: [Job], day: Date) -> List<Staffing> fails JobError {
  claim succeeds == can_be_judged(workshop, jobs, day)
  claim if succeeds { result.size == jobs.size }
  claim if succeeds {
    every at, job in jobs {
      result[at].job == job
        and result[at].candidates.size == workshop.apprentices.size
        and every place, apprentice in workshop.apprentices.values() {
          result[at].candidates.get(place) is some(candidate)
            and candidate.apprentice == apprentice.name
            and is_allowed(candidate.availability, workshop.plan, apprentice, job, day)
        }
    }
  }

  check_request(workshop, jobs, day)

  apprentices = workshop.apprentices.values()
  by_apprentice =
    apprentices.map(apprentice => availabilities(workshop.plan, apprentice, jobs, day))
  List.filled_by(jobs.size, at => Staffing {
    job: jobs[at],
    candidates: List.filled_by(apprentices.size, place => Candidate {
      apprentice: apprentices[place].name,
      availability: by_apprentice[place][at],
    }),
  })
}

internal fn check_request(workshop: Workshop, jobs: [Job], day: Date) fails JobError {
  claim succeeds == can_be_judged(workshop, jobs, day)

  if day < workshop.today { fail JobError.in_the_past(day) }
  for job in jobs { check_job(job, workshop) }
}

fn check_job(job: Job, workshop: Workshop) {
  if job.skills.is_empty() { fail JobError.no_skills(job.name) }
  for skill in job.skills {
    if not workshop.plan.has_skill(skill) { fail JobError.unknown_skill(job.name, skill) }
  }

  if job.apprentice is some(name) and not workshop.apprentices.has(name) {
    fail JobError.unknown_apprentice(job.name, name)
  }
}

// Returns one apprentice's availability for each job.
internal fn availabilities(
  plan: Plan,
  apprentice: Apprentice,
  jobs: [Job],
  day: Date,
) -> List<Availability> {
  proved require day >= apprentice.as_of

  claim result.size == jobs.size
  claim every at, job in jobs { is_allowed(result[at], plan, apprentice, job, day) }

  match apprentice.away(day) {
    some(:at_school) => return jobs.map(_ => Availability.at_school)
    some(:absent) => return jobs.map(_ => Availability.absent)
    none => {}
  }

  clearances = clearance.for_skills(plan, apprentice, day) catch _ {
    panic("staff refuses a past day")
  }

  prove every skill in plan.skills {
    (any cleared in clearances { cleared.skill == skill.name and cleared.level != :alone })
      != may_work_alone(plan, apprentice, skill, day)
  }

  jobs.map(job => availability_for(job, clearances))
}

// A job has the level of its weakest skill.
fn availability_for(job: Job, clearances: [SkillClearance]) -> Availability {
  claim result is :available(level, _)
    and (every skill in clearances {
      if job.skills.has(skill.skill) { Int(level) <= Int(skill.level) }
    })
    and (level == :alone
      or any skill in clearances { job.skills.has(skill.skill) and skill.level == level })

  claim result is :available(_, held) and every name: Name {
    held.any(skill => skill.skill == name)
      == (job.skills.has(name)
        and any skill in clearances { skill.skill == name and skill.level != :alone })
  }

  held_back_by = clearances.filter(skill => job.skills.has(skill.skill) and skill.level != :alone)
  level = held_back_by.map(skill => skill.level).min_by(each_level => Int(each_level)) else :alone
  :available(level, held_back_by)
}

pub spec fn can_be_judged(workshop: Workshop, jobs: [Job], day: Date) -> Bool {
  day >= workshop.today and every job in jobs {
    not job.skills.is_empty()
      and (if job.apprentice is some(name) { workshop.apprentices.has(name) })
      and every name in job.skills {
        any skill in workshop.plan.skills { skill.name == name }
      }
  }
}

internal spec fn is_allowed(
  availability: Availability,
  plan: Plan,
  apprentice: Apprentice,
  job: Job,
  day: Date,
) -> Bool {
  match availability {
    :at_school => apprentice.has_school(day)
    :absent => apprentice.has_absence(day) and not apprentice.has_school(day)
    :available(level, held_back_by) => not apprentice.is_away(day)
      and is_weakest(level, plan, apprentice, job, day)
      and every skill in plan.skills {
        held_back_by.any(held => held.skill == skill.name)
          == (job.skills.has(skill.name) and not may_work_alone(plan, apprentice, skill, day))
      }
  }
}

spec fn is_weakest(level: Level, plan: Plan, apprentice: Apprentice, job: Job, day: Date) -> Bool {
  (every skill in plan.skills {
    if job.skills.has(skill.name) { Int(level) <= Int(due_level(plan, apprentice, skill, day)) }
  })
    and (level == :alone or any skill in plan.skills {
      job.skills.has(skill.name) and level == due_level(plan, apprentice, skill, day)
    })
}
