// Who goes to which job on a day, given how many supervisors there are.

pub module

import time { Date }
import ./apprentice { Apprentice }
import ./exam { MissingPractice }
import ./jobs { Availability, Job, JobError }
import ./placement
import ./plan { Name, Plan }
import ./workshop { Workshop }

pub type Supervision = placement.Supervision
pub type Assignment = placement.Assignment
pub type Supervisors = Int where it >= 0

// The hours that the exam still needs, and the days that are left for them. The hours are in
// hundredths, since a plan's may add up to more than `Hours` can hold.
pub data Need { hundredths: i128, workshop_days: Size }

pub type Duty = at_school | absent | no_job | works(Assignment)

pub data Row { apprentice: Name, need: Need, duty: Duty }

// The rows are in order of need, and `open_places` has a number for each job.
pub data Roster { rows: List<Row>, supervisors_needed: Int, open_places: List<Int> }

// Gives jobs to as many apprentices as possible, and within that lets them choose in order of need.
// Anyone whose exam is on `day` or earlier is left off. It refuses what `jobs.staff` does.
pub fn make(workshop: Workshop, wanted: [Job], day: Date, supervisors: Supervisors) -> Roster
    fails JobError {
  jobs.check_request(workshop, wanted, day)

  var applicants = workshop.apprentices.values()
    .filter(apprentice => day < apprentice.exam)
    .map(apprentice => applicant_for(workshop.plan, apprentice, wanted, day))
  applicants.sort_with((a, b) => a.row.need.is_above(b.row.need))

  wishes = applicants.map(applicant => applicant.wishes)
  choices = placement.choose(wishes, wanted.map(job => Int(job.places)), supervisors)
  Roster {
    rows: List.filled_by(applicants.size, at => {
      row = applicants[at].row
      if choices[at] is some(granted) { Row { ..row, duty: :works(granted) } } else { row }
    }),
    supervisors_needed: placement.supervisors_needed(choices),
    open_places: List.filled_by(wanted.size, job => {
      wanted[job].places - choices.count(choice => choice?.job == job)
    }),
  }
}

// Compares the hours per day exactly. With no days left, they're all due on one.
fn Need.is_above(self, other: Need) -> Bool {
  @hundredths * max(other.workshop_days, 1) > other.hundredths * max(@workshop_days, 1)
}

// `row` is the one that stands if no wish is granted. The dearest wish comes first.
data Applicant { row: Row, wishes: List<Assignment> }

data Offer { assignment: Assignment, worth: i128 }

fn applicant_for(plan: Plan, apprentice: Apprentice, wanted: [Job], day: Date) -> Applicant {
  outlook = exam.outlook(plan, apprentice, apprentice.as_of) catch _ {
    panic("a record's own day isn't in the past")
  }

  missing = outlook.missing_practice
  var offers = List<Offer>()
  for job, availability in jobs.availabilities(plan, apprentice, wanted, day) {
    supervision = supervision_for(availability, plan) else continue
    worth = worth_of(wanted[job], supervision, missing)
    if supervision != :watching or worth > 0 {
      offers.push(Offer { assignment: Assignment { job, supervision }, worth })
    }
  }

  offers.sort_by(offer => (-offer.worth, offer.assignment.supervision != :alone))
  need = Need { hundredths: missing.sum(all_hundredths), workshop_days: outlook.workshop_days }
  Applicant {
    row: Row { apprentice: apprentice.name, need, duty: duty_without_job(apprentice, day) },
    wishes: offers.map(offer => offer.assignment),
  }
}

fn duty_without_job(apprentice: Apprentice, day: Date) -> Duty {
  if apprentice.is_at_school(day) { return :at_school }
  if apprentice.is_absent(day) { :absent } else { :no_job }
}

// Returns none for someone who isn't in.
fn supervision_for(availability: Availability, plan: Plan) -> Supervision? {
  :available(level, held_back_by) = availability else return none
  match level {
    :alone => :alone
    :watching => :watching
    :supervised => {
      is_at_a_machine = plan.skills.any(skill => {
        not skill.machines.is_empty() and held_back_by.any(held => held.skill == skill.name)
      })

      if is_at_a_machine { :one_to_one } else { :supervised }
    }
  }
}

// In hundredths of an hour. Only the watching hours count for someone who would only watch.
fn worth_of(job: Job, supervision: Supervision, missing: [MissingPractice]) -> i128 {
  missing.filter(left => job.skills.has(left.skill)).sum(left => {
    if supervision == :watching { i128(left.practice.watching.units) } else { all_hundredths(left) }
  })
}

fn all_hundredths(left: MissingPractice) -> i128 {
  i128(left.practice.watching.units) + left.practice.supervised.units + left.hands_on.units
}
