// Who goes to which job on a day, given how many supervisors there are. This module puts the
// roster together, and roster/ has a module for each step, with that step's rules.

pub module

import time { Date }
import ./apprentice { Apprentice, Away }
import ./jobs { Job, JobError }
import ./plan { Name }
import ./roster/applicants { Applicant, in_order_of_need, lists_everyone_once }
import ./roster/held_back { are_open, explains }
import ./roster/named_jobs { due_reservations, names_fit, reserved_for }
import ./roster/need
import ./roster/placement { are_named_or_wished, keeps_limits, placed, supervisors_for, taken }
import ./roster/request { Request }
import ./roster/supervision { due_supervision }
import ./roster/wishes { may_wish_for }
import ./workshop { Workshop }

pub type Supervision = placement.Supervision
pub type Assignment = placement.Assignment
pub type Need = need.Need
pub type HeldBack = held_back.HeldBack
pub type Lack = held_back.Lack
pub type Supervisors = Int where it >= 0

pub type Duty = at_school | absent | no_job | works(Assignment)

// `held_back` is in the jobs' order. For someone with no job, it has each job with an open place.
// For someone whose job is worth no hours and doesn't name them, it has those of them in whose
// skills the exam needs hours. For anyone else it's empty.
pub data Row { apprentice: Name, need: Need, duty: Duty, held_back: List<HeldBack> = [] }

// The rows are in order of need, and `open_places` has a number for each job.
pub data Roster { rows: List<Row>, supervisors_needed: Int, open_places: List<Int> }

// Gives each job to the apprentice that it names, if they're in. Then it gives jobs to as many of
// the others as possible, and within that lets them choose in order of need. Anyone whose exam is
// on `day` or earlier is left off. It refuses what `jobs.staff` does, and names that would give
// someone two jobs or need too many supervisors.
pub fn make(workshop: Workshop, wanted: [Job], day: Date, supervisors: Supervisors) -> Roster
    fails JobError {
  spec asked = Request { workshop, wanted, day, supervisors }

  claim succeeds == (jobs.can_be_judged(workshop, wanted, day) and names_fit(asked))
  claim if succeeds {
    lists_everyone_once(asked, result.rows.map(row => row.apprentice))
  }

  claim if succeeds { keeps_rules(asked, result.rows, result.choices()) }

  // No other way to hand out the jobs within the rules gives them to more apprentices.
  claim if succeeds {
    every other: List<Assignment?> {
      if keeps_rules(asked, result.rows, other) { placed(other) <= placed(result.choices()) }
    }
  }

  claim if succeeds {
    result.supervisors_needed == supervisors_for(result.choices())
      and result.open_places.size == wanted.size
      and every at, job in wanted {
        result.open_places[at] == job.places - taken(result.choices(), at)
      }
  }

  // Nobody is kept from an open place without a word, and they lack what it says.
  claim if succeeds {
    every at, row in result.rows {
      workshop.apprentices.get(row.apprentice) is some(apprentice)
        and explains(asked, apprentice, at, result.choices(), row.held_back)
    }
  }

  jobs.check_request(workshop, wanted, day)
  request = Request { workshop, wanted, day, supervisors }
  reserved = named_jobs.reserve(request)

  applicants = in_order_of_need(request)
  wishes = applicants.map(applicant => applicant.wishes)
  places = wanted.map(job => Int(job.places))
  named = applicants.map(applicant => reserved_for(applicant.name, reserved, wanted))
  choices = placement.choose(named, wishes, places, supervisors)
  open_places = placement.places_left(choices, places)
  made = Roster {
    rows: rows_for(request, applicants, choices, open_places),
    supervisors_needed: placement.supervisors_needed(choices),
    open_places,
  }

  prove made.choices() == choices
  prove every at, row in made.rows {
    workshop.apprentices.get(row.apprentice) is some(apprentice)
      and placement_agrees_with_rules(request, apprentice, named[at], wishes[at])
  } by {
    name_or_wishes_decide(request, applicants[at], named[at], reserved)
  }

  // So the rosters within the rules are just those among which `choose` found the fullest.
  prove every other: List<Assignment?> {
    keeps_rules(request, made.rows, other)
      == (are_named_or_wished(other, named, wishes) and keeps_limits(other, places, supervisors))
  }

  made
}

pub spec fn Roster.choices(self) -> [Assignment?] {
  @rows.map(row => if row.duty is :works(given) { some(given) } else { none })
}

// `choices` has a job, or none, for the apprentice of each row.
spec fn keeps_rules(request: Request, rows: [Row], choices: [Assignment?]) -> Bool {
  choices.size == rows.size
    and keeps_limits(choices, request.wanted.map(job => Int(job.places)), request.supervisors)
    and every at, choice in choices {
      request.workshop.apprentices.get(rows[at].apprentice) is some(apprentice)
        and follows_name_or_wish(request, apprentice, choice)
    }
}

// Whoever is in and is named gets that job, whatever it's worth. Anyone else may go without.
spec fn follows_name_or_wish(
  request: Request,
  apprentice: Apprentice,
  choice: Assignment?,
) -> Bool {
  opaque

  // A name changes neither who's in nor the supervision that they need.
  claim if result and choice is some(given) {
    not apprentice.is_away(request.day)
      and request.wanted.get(given.job) is some(job)
      and given.supervision == due_supervision(request, apprentice, job)
  }

  is_named = any job in request.wanted { job.apprentice == apprentice.name }
  if is_named and not apprentice.is_away(request.day) {
    every at, job in request.wanted {
      if job.apprentice == apprentice.name {
        choice == Assignment { job: at, supervision: due_supervision(request, apprentice, job) }
      }
    }
  } else {
    if choice is some(given) { may_wish_for(request, apprentice, given) }
  }
}

// Given `named` and `wishes`, `placement.choose` may give the apprentice just what the rules allow.
spec fn placement_agrees_with_rules(
  request: Request,
  apprentice: Apprentice,
  named: Assignment?,
  wishes: [Assignment],
) -> Bool {
  every choice: Assignment? {
    follows_name_or_wish(request, apprentice, choice)
      == placement.is_named_or_wished(choice, named, wishes)
  }
}

proof fn name_or_wishes_decide(
  request: Request,
  applicant: Applicant,
  named: Assignment?,
  reserved: [Assignment?],
) {
  require applicant.matches_record(request), names_fit(request)
  require reserved == due_reservations(request)
  require named == reserved_for(applicant.name, reserved, request.wanted)

  claim request.workshop.apprentices.get(applicant.name) is some(apprentice)
    and placement_agrees_with_rules(request, apprentice, named, applicant.wishes)
}

fn rows_for(
  request: Request,
  applicants: [Applicant],
  choices: [Assignment?],
  open_places: [Int],
) -> List<Row> {
  proved require choices.size == applicants.size, are_open(open_places, choices, request.wanted)
  proved require every at, choice in choices {
    if choice is not none { applicants[at].away is none }
  }

  proved require every applicant in applicants { applicant.matches_record(request) }

  claim result.size == applicants.size
  claim every at, row in result {
    row.apprentice == applicants[at].name
      and choices[at] == if row.duty is :works(given) { some(given) } else { none }
  }

  claim every at, row in result {
    request.workshop.apprentices.get(row.apprentice) is some(apprentice)
      and explains(request, apprentice, at, choices, row.held_back)
  }

  List.filled_by(applicants.size, at => {
    applicant = applicants[at]
    Row {
      apprentice: applicant.name,
      need: applicant.need,
      duty: duty_for(choices[at], applicant.away),
      held_back: held_back.lines_for(request, applicant, at, choices, open_places),
    }
  })
}

table duty_for(choice: Assignment?, away: Away?) -> Duty {
  some(given) | _                => :works(given)
  none        | some(:at_school) => :at_school
  none        | some(:absent)    => :absent
  none        | none             => :no_job
}
