// The harm that must never happen, stated from the plan and the journal that go in to the answers
// that come out. Each lemma makes the library's real calls.
import time { Date }
import ./apprentice { Apprentice }
import ./clearance { has_briefings, may_work_alone }
import ./jobs { Job }
import ./journal { Event, Mishap }
import ./plan { Draft, Name, Plan, Skill }
import ./reports { signed_hours }
import ./roster { Supervisors }
import ./workshop { Workshop }

// Nobody works alone at a skill before they have the hours for each prerequisite that the master
// wrote down.
pub proof fn no_prerequisite_is_skipped(
  draft: Draft,
  events: [Event],
  today: Date,
  day: Date,
  name: Text,
) {
  claim if Plan.new(draft) returns plan
      and workshop.replay(plan, events, today) returns shop
      and shop.apprentices.get(name) is some(apprentice)
      and clearance.for_skills(shop.plan, apprentice, day) returns cleared {
    every skill in draft.skills {
      if cleared.any(answer => answer.skill == skill.name and answer.level == :alone) {
        apprentice.has_the_hours(skill) and every other in draft.skills {
          if skill.requires.has(other.name) { apprentice.has_the_hours(other) }
        }
      }
    }
  }
}

// Once a week is signed, no report for it gets in further down, whatever its date.
pub proof fn no_signed_report_is_replaced(
  plan: Plan,
  events: [Event],
  at: Size,
  today: Date,
  later_day: Date,
) {
  require at < events.size

  claim if events[at].kind is :report(report)
      and workshop.replay(plan, events[..at], today) returns shop
      and shop.apprentices.get(events[at].apprentice) is some(apprentice)
      and workshop.replay(plan, events, later_day) returns _ {
    not apprentice.reports.signed_weeks.has(report.week.monday())
  }
}

// After a mishap, nobody works alone at that skill until later supervised hours are signed.
pub proof fn no_mishap_is_forgotten(
  plan: Plan,
  events: [Event],
  today: Date,
  day: Date,
  event: Event,
) {
  require events.has(event)

  claim if event.kind is :mishap(mishap)
      and workshop.replay(plan, events, today) returns shop
      and shop.apprentices.get(event.apprentice) is some(apprentice)
      and clearance.for_skills(shop.plan, apprentice, day) returns cleared {
    every at, skill in plan.skills {
      if skill.name == mishap.skill and cleared[at].level == :alone {
        signed_hours(apprentice.reports.signed, skill.name, :supervised, event.date)
          >= skill.recovery_hours
      }
    }
  }
}

// After a mishap, nobody touches a machine at which it may have happened until they've been briefed
// on a later day.
pub proof fn no_briefing_outlives_a_mishap(
  plan: Plan,
  events: [Event],
  today: Date,
  day: Date,
  event: Event,
  machine: Name,
) {
  require events.has(event)

  claim if event.kind is :mishap(mishap)
      and may_have_happened_at(machine, mishap, plan)
      and workshop.replay(plan, events, today) returns shop
      and shop.apprentices.get(event.apprentice) is some(apprentice)
      and clearance.for_skills(shop.plan, apprentice, day) returns cleared {
    every at, skill in plan.skills {
      if skill.machines.has(machine) and cleared[at].level != :watching {
        is_briefed_since(event, machine, events)
      }
    }
  }

  if workshop.replay(plan, events, today) returns shop {
    briefing_is_new(shop, events, event, machine)
  }
}

spec fn may_have_happened_at(machine: Name, mishap: Mishap, plan: Plan) -> Bool {
  mishap.machine == machine
    or (mishap.machine is none
      and any skill in plan.skills { skill.name == mishap.skill and skill.machines.has(machine) })
}

proof fn briefing_is_new(shop: Workshop, events: [Event], event: Event, machine: Name) {
  require events.has(event), shop.has_on_record(event), shop.is_backed_by(events)

  claim if event.kind is :mishap(mishap)
      and may_have_happened_at(machine, mishap, shop.plan)
      and shop.apprentices.get(event.apprentice) is some(apprentice)
      and apprentice.briefings.has(machine) {
    is_briefed_since(event, machine, events)
  }
}

spec fn is_briefed_since(event: Event, machine: Str, events: [Event]) -> Bool {
  any later in events {
    later.apprentice == event.apprentice
      and later.date > event.date
      and later.kind is :briefing(briefing)
      and briefing.machine == machine
  }
}

// The replay claims that a reschedule changes only a record's `exam`. No level depends on that.
pub proof fn no_level_moves_with_the_exam(
  plan: Plan,
  apprentice: Apprentice,
  exam: Date,
  day: Date,
) {
  claim if clearance.for_skills(plan, apprentice, day) returns was
      and clearance.for_skills(plan, Apprentice { ..apprentice, exam }, day) returns now {
    every at in 0..plan.skills.size {
      now[at].level == was[at].level and now[at].hours == was[at].hours
    }
  }
}

// Nobody gets a job on a day that any of the journal's events has them at school.
pub proof fn no_school_day_is_worked(
  plan: Plan,
  events: [Event],
  today: Date,
  wanted: [Job],
  day: Date,
  event: Event,
) {
  require events.has(event)

  claim if event.kind is :school(block)
      and block.from <= day <= block.through
      and workshop.replay(plan, events, today) returns shop
      and jobs.staff(shop, wanted, day) returns staffed {
    every job in staffed {
      every candidate in job.candidates {
        if candidate.apprentice == event.apprentice { candidate.availability is :at_school }
      }
    }
  }
}

// Nor on a day that any of them has them absent.
pub proof fn no_absence_is_worked(
  plan: Plan,
  events: [Event],
  today: Date,
  wanted: [Job],
  day: Date,
  event: Event,
) {
  require events.has(event)

  claim if event.kind is :absence(absence)
      and absence.from <= day <= absence.through
      and workshop.replay(plan, events, today) returns shop
      and jobs.staff(shop, wanted, day) returns staffed {
    every job in staffed {
      every candidate in job.candidates {
        if candidate.apprentice == event.apprentice {
          candidate.availability is not :available(_, _)
        }
      }
    }
  }
}

// No roster counts on someone whom any of the journal's events has at school or absent.
pub proof fn no_one_away_is_rostered(
  plan: Plan,
  events: [Event],
  today: Date,
  wanted: [Job],
  day: Date,
  supervisors: Supervisors,
  event: Event,
) {
  require events.has(event)

  claim if keeps_away(event, day)
      and workshop.replay(plan, events, today) returns shop
      and roster.make(shop, wanted, day, supervisors) returns made {
    every row in made.rows {
      if row.apprentice == event.apprentice { row.duty is not :works(_) }
    }
  }
}

spec fn keeps_away(event: Event, day: Date) -> Bool {
  match event.kind {
    :school(block) => block.from <= day <= block.through
    :absence(absence) => absence.from <= day <= absence.through
    else => false
  }
}

// On a roster, nobody is left alone at a skill that they aren't cleared for, or touches a machine
// without a briefing, or without either that clearance or a supervisor to themselves.
pub proof fn no_one_is_rostered_unsafely(
  shop: Workshop,
  wanted: [Job],
  day: Date,
  supervisors: Supervisors,
  at: Size,
  skill: Skill,
) {
  require shop.plan.skills.has(skill)

  claim if roster.make(shop, wanted, day, supervisors) returns made
      and made.rows.get(at) is some(row)
      and row.duty is :works(given) {
    shop.apprentices.get(row.apprentice) is some(apprentice)
      and wanted.get(given.job) is some(job)
      and if job.skills.has(skill.name) {
        match given.supervision {
          :alone => may_work_alone(shop.plan, apprentice, skill, day)
          :supervised =>
            skill.machines.is_empty() or may_work_alone(shop.plan, apprentice, skill, day)
          :one_to_one => has_briefings(shop.plan, apprentice, skill, day)
          :watching => true
        }
      }
  }
}

// Whoever is in finds their row on the job that names them, whatever anyone needs or it's worth.
pub proof fn no_name_is_overruled(
  shop: Workshop,
  wanted: [Job],
  day: Date,
  supervisors: Supervisors,
  job: Size,
) {
  require job < wanted.size

  claim if roster.make(shop, wanted, day, supervisors) returns made
      and wanted[job].apprentice is some(name) {
    shop.apprentices.get(name) is some(apprentice)
      and if day < apprentice.exam and not apprentice.is_away(day) {
        any row in made.rows {
          row.apprentice == name and row.duty is :works(given) and given.job == job
        }
      }
  }
}
