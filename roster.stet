// Who goes to which job on a day, given how many supervisors there are.

pub module

import time { Date }
import ./apprentice { Apprentice, Away }
import ./jobs { Job, JobError }
import ./plan { Name, Plan }
import ./roster/applicants { Applicant, has_more_to_do, in_order_of_need, lists_everyone_once }
import ./roster/named_jobs { due_reservations, names_fit, reserved_for }
import ./roster/need
import ./roster/placement { are_named_or_wished, keeps_limits, placed, supervisors_for, taken }
import ./roster/request { Request }
import ./roster/supervision { due_supervision }
import ./roster/wishes { are_the_possible_wishes, has_more_to_watch, may_wish_for }
import ./workshop { Workshop }

pub type Supervision = placement.Supervision
pub type Assignment = placement.Assignment
pub type Need = need.Need
pub type Supervisors = Int where it >= 0

pub type Duty = at_school | absent | no_job | works(Assignment)

// The `machines` are in the plan's order.
pub type Lack = supervisor | briefing(machines: List<Name>)

// What keeps an apprentice from an open place. `job` is a position in the list of jobs.
pub data HeldBack { job: Size, lack: Lack }

// `held_back` is in the jobs' order. For someone with no job, it has each job with an open place.
// For someone whose job is worth no hours and doesn't name them, it has those of them in whose
// skills the exam needs hours. For anyone else it's empty.
pub data Row { apprentice: Name, need: Need, duty: Duty, held_back: List<HeldBack> = [] }

// The rows are in order of need, and `open_places` has a number for each job.
pub data Roster { rows: List<Row>, supervisors_needed: Int, open_places: List<Int> }

// Gives each job to the apprentice that it names, if they're in. Then it gives jobs to as many of
// the others as possible, and within that lets them choose in order of need. Anyone whose exam is
// on `day` or earlier is left off. It refuses what `jobs.staff` does, and names that would give
// someone two jobs or need too many supervisors.
pub fn make(workshop: Workshop, wanted: [Job], day: Date, supervisors: Supervisors) -> Roster
    fails JobError {
  spec asked = Request { workshop, wanted, day, supervisors }

  claim succeeds == (jobs.can_be_judged(workshop, wanted, day) and names_fit(asked))
  claim if succeeds {
    lists_everyone_once(asked, result.rows.map(row => row.apprentice))
  }

  claim if succeeds { keeps_rules(asked, result.rows, result.choices()) }

  // No other way to hand out the jobs within the rules gives them to more apprentices.
  claim if succeeds {
    every other: List<Assignment?> {
      if keeps_rules(asked, result.rows, other) { placed(other) <= placed(result.choices()) }
    }
  }

  claim if succeeds {
    result.supervisors_needed == supervisors_for(result.choices())
      and result.open_places.size == wanted.size
      and every at, job in wanted {
        result.open_places[at] == job.places - taken(result.choices(), at)
      }
  }

  // Nobody is kept from an open place without a word, and they lack what it says.
  claim if succeeds {
    every at, row in result.rows {
      workshop.apprentices.get(row.apprentice) is some(apprentice)
        and explains(asked, apprentice, at, result.choices(), row.held_back)
    }
  }

  jobs.check_request(workshop, wanted, day)
  request = Request { workshop, wanted, day, supervisors }
  reserved = named_jobs.reserve(request)

  applicants = in_order_of_need(request)
  wishes = applicants.map(applicant => applicant.wishes)
  places = wanted.map(job => Int(job.places))
  named = applicants.map(applicant => reserved_for(applicant.name, reserved, wanted))
  choices = placement.choose(named, wishes, places, supervisors)
  open_places = placement.places_left(choices, places)
  made = Roster {
    rows: rows_for(request, applicants, choices, open_places),
    supervisors_needed: placement.supervisors_needed(choices),
    open_places,
  }

  prove made.choices() == choices
  prove every at, row in made.rows {
    workshop.apprentices.get(row.apprentice) is some(apprentice)
      and placement_agrees_with_rules(request, apprentice, named[at], wishes[at])
  } by {
    name_or_wishes_decide(request, applicants[at], named[at], reserved)
  }

  // So the rosters within the rules are just those among which `choose` found the fullest.
  prove every other: List<Assignment?> {
    keeps_rules(request, made.rows, other)
      == (are_named_or_wished(other, named, wishes) and keeps_limits(other, places, supervisors))
  }

  made
}

fn rows_for(
  request: Request,
  applicants: [Applicant],
  choices: [Assignment?],
  open_places: [Int],
) -> List<Row> {
  proved require choices.size == applicants.size, are_open(open_places, choices, request.wanted)
  proved require every at, choice in choices {
    if choice is not none { applicants[at].away is none }
  }

  proved require every applicant in applicants { applicant.matches_record(request) }

  claim result.size == applicants.size
  claim every at, row in result {
    row.apprentice == applicants[at].name
      and choices[at] == if row.duty is :works(given) { some(given) } else { none }
  }

  claim every at, row in result {
    request.workshop.apprentices.get(row.apprentice) is some(apprentice)
      and explains(request, apprentice, at, choices, row.held_back)
  }

  List.filled_by(applicants.size, at => {
    applicant = applicants[at]
    Row {
      apprentice: applicant.name,
      need: applicant.need,
      duty: duty_for(choices[at], applicant.away),
      held_back: held_back_lines(request, applicant, at, choices, open_places),
    }
  })
}

table duty_for(choice: Assignment?, away: Away?) -> Duty {
  some(given) | _                => :works(given)
  none        | some(:at_school) => :at_school
  none        | some(:absent)    => :absent
  none        | none             => :no_job
}

// Says what keeps the applicant, who has `choices[at]`, from each open place that they miss out on.
fn held_back_lines(
  request: Request,
  applicant: Applicant,
  at: Size,
  choices: [Assignment?],
  open_places: [Int],
) -> List<HeldBack> {
  proved require at < choices.size, are_open(open_places, choices, request.wanted)
  proved require applicant.matches_record(request)
  proved require choices[at] is none or applicant.away is none

  claim request.workshop.apprentices.get(applicant.name) is some(apprentice)
    and explains(request, apprentice, at, choices, result)

  plan = request.workshop.plan
  wanted = request.wanted
  apprentice = request.workshop.apprentices[applicant.name]
  unbriefed = apprentice.missing_briefings(plan, request.day)
  var lines = List<HeldBack>()
  for position, job in wanted {
    invariant every line in lines {
      line.job < position and really_lacks(request, apprentice, at, choices, line)
    }

    invariant every done in 0..position {
      lines.any(line => line.job == done)
        == (open_places[done] > 0 and misses_out(request, apprentice, choices[at], wanted[done]))
    }

    if open_places[position] <= 0 or not misses(applicant, choices[at], job, wanted) { continue }
    lack: Lack = if applicant.wishes.first_where(own => own.job == position) is some(wish) {
      check_supervisor_is_lacking(choices, at, wish, request.supervisors)
      :supervisor
    } else {
      proof lacks_a_briefing(request, apprentice, applicant.wishes, position)
      :briefing(used_by(job, unbriefed, plan))
    }

    lines.push(HeldBack { job: position, lack })
  }

  lines
}

// Someone with no job misses any, and someone with one that's worth nothing misses those that the
// exam needs. A job that doesn't name them is only watched if that's worth something.
fn misses(applicant: Applicant, choice: Assignment?, job: Job, wanted: [Job]) -> Bool {
  given = choice else return applicant.away is none
  own = wanted[given.job]
  own.apprentice != applicant.name
    and not applicant.has_hours_in(own)
    and applicant.has_hours_in(job)
}

// It isn't proved that the search grants the best wish that there's room for.
fn check_supervisor_is_lacking(
  choices: [Assignment?],
  at: Size,
  wish: Assignment,
  supervisors: Int,
) {
  proved require at < choices.size

  claim supervisors_for(choices[..at] + [some(wish)] + choices[at + 1..]) > supervisors

  var moved = copy choices
  moved[at] = wish
  if placement.supervisors_needed(moved) <= supervisors {
    panic("a better job with an open place is only passed over for lack of a supervisor")
  }
}

// Keeps those of the machines that one of the job's skills uses.
fn used_by(job: Job, machines: [Name], plan: Plan) -> List<Name> {
  claim result == machines.filter(name => is_used_by(job, name, plan))

  skills = plan.skills.filter(skill => job.skills.has(skill.name))
  machines.filter(name => skills.any(skill => skill.machines.has(name)))
}

// The rest states the rules for the claims.

pub spec fn Roster.choices(self) -> [Assignment?] {
  @rows.map(row => if row.duty is :works(given) { some(given) } else { none })
}

// `choices` has a job, or none, for the apprentice of each row.
spec fn keeps_rules(request: Request, rows: [Row], choices: [Assignment?]) -> Bool {
  choices.size == rows.size
    and keeps_limits(choices, request.wanted.map(job => Int(job.places)), request.supervisors)
    and every at, choice in choices {
      request.workshop.apprentices.get(rows[at].apprentice) is some(apprentice)
        and follows_name_or_wish(request, apprentice, choice)
    }
}

// Whoever is in and is named gets that job, whatever it's worth. Anyone else may go without.
spec fn follows_name_or_wish(
  request: Request,
  apprentice: Apprentice,
  choice: Assignment?,
) -> Bool {
  opaque

  // A name changes neither who's in nor the supervision that they need.
  claim if result and choice is some(given) {
    not apprentice.is_away(request.day)
      and request.wanted.get(given.job) is some(job)
      and given.supervision == due_supervision(request, apprentice, job)
  }

  is_named = any job in request.wanted { job.apprentice == apprentice.name }
  if is_named and not apprentice.is_away(request.day) {
    every at, job in request.wanted {
      if job.apprentice == apprentice.name {
        choice == Assignment { job: at, supervision: due_supervision(request, apprentice, job) }
      }
    }
  } else {
    if choice is some(given) { may_wish_for(request, apprentice, given) }
  }
}

// Given `named` and `wishes`, `placement.choose` may give the apprentice just what the rules allow.
spec fn placement_agrees_with_rules(
  request: Request,
  apprentice: Apprentice,
  named: Assignment?,
  wishes: [Assignment],
) -> Bool {
  every choice: Assignment? {
    follows_name_or_wish(request, apprentice, choice)
      == placement.is_named_or_wished(choice, named, wishes)
  }
}

// `lines` are right for the apprentice who has `choices[at]`.
spec fn explains(
  request: Request,
  apprentice: Apprentice,
  at: Int,
  choices: [Assignment?],
  lines: [HeldBack],
) -> Bool {
  opaque
  choices.get(at) is some(choice)
    and (every position, job in request.wanted {
      lines.any(line => line.job == position)
        == (taken(choices, position) < job.places and misses_out(request, apprentice, choice, job))
    })
    and every line in lines { really_lacks(request, apprentice, at, choices, line) }
}

// Either they may have the job, but moving them there would take more supervisors than there are.
// Or they have nothing left to watch in it, and no current briefing on just the listed machines.
spec fn really_lacks(
  request: Request,
  apprentice: Apprentice,
  at: Int,
  choices: [Assignment?],
  line: HeldBack,
) -> Bool {
  opaque
  0 <= at < choices.size and request.wanted.get(line.job) is some(job) and match line.lack {
    :supervisor => {
      wish = Assignment { job: line.job, supervision: due_supervision(request, apprentice, job) }
      may_wish_for(request, apprentice, wish)
        and supervisors_for(choices[..at] + [some(wish)] + choices[at + 1..]) > request.supervisors
    }
    :briefing(machines) => not machines.is_empty()
      and machines == lacking_briefings(request, apprentice, job)
      and not has_more_to_watch(request.workshop.plan, apprentice, job)
  }
}

spec fn are_open(open_places: [Int], choices: [Assignment?], wanted: [Job]) -> Bool {
  open_places.size == wanted.size
    and every at, job in wanted { open_places[at] == job.places - taken(choices, at) }
}

// Whether someone who was given `choice` is to be told why they don't have `job`.
spec fn misses_out(
  request: Request,
  apprentice: Apprentice,
  choice: Assignment?,
  job: Job,
) -> Bool {
  given = choice else return not apprentice.is_away(request.day)
  request.wanted.get(given.job) is some(own)
    and own.apprentice != apprentice.name
    and not has_more_to_do(request.workshop.plan, apprentice, own)
    and has_more_to_do(request.workshop.plan, apprentice, job)
}

spec fn lacking_briefings(request: Request, apprentice: Apprentice, job: Job) -> [Name] {
  plan = request.workshop.plan
  plan.machines
    .filter(machine => not apprentice.is_briefed(machine, request.day))
    .map(machine => machine.name)
    .filter(name => is_used_by(job, name, plan))
}

spec fn is_used_by(job: Job, machine: Name, plan: Plan) -> Bool {
  any skill in plan.skills { job.skills.has(skill.name) and skill.machines.has(machine) }
}

proof fn name_or_wishes_decide(
  request: Request,
  applicant: Applicant,
  named: Assignment?,
  reserved: [Assignment?],
) {
  require applicant.matches_record(request), names_fit(request)
  require reserved == due_reservations(request)
  require named == reserved_for(applicant.name, reserved, request.wanted)

  claim request.workshop.apprentices.get(applicant.name) is some(apprentice)
    and placement_agrees_with_rules(request, apprentice, named, applicant.wishes)
}

// Whoever is in and can't have a job has watched enough of it, so it's a briefing that they lack.
proof fn lacks_a_briefing(
  request: Request,
  apprentice: Apprentice,
  wishes: [Assignment],
  at: Size,
) {
  require at < request.wanted.size, not apprentice.is_away(request.day)
  require are_the_possible_wishes(request, apprentice, wishes),
    every wish in wishes { wish.job != at }

  claim not has_more_to_watch(request.workshop.plan, apprentice, request.wanted[at])
  claim not lacking_briefings(request, apprentice, request.wanted[at]).is_empty()

  due = Assignment {
    job: at,
    supervision: due_supervision(request, apprentice, request.wanted[at]),
  }

  prove not wishes.has(due)
}
