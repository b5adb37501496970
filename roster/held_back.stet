// Who is kept from an open place, and what they lack.
import ../apprentice { Apprentice }
import ../jobs { Job }
import ../plan { Name, Plan }
import ./applicants { Applicant, has_more_to_do }
import ./placement { Assignment, supervisors_for, taken }
import ./request { Request }
import ./supervision { due_supervision }
import ./wishes { are_the_possible_wishes, has_more_to_watch, may_wish_for }

// The `machines` are in the plan's order.
pub type Lack = supervisor | briefing(machines: List<Name>)

// What keeps an apprentice from an open place. `job` is a position in the list of jobs.
pub data HeldBack { job: Size, lack: Lack }

// Says what keeps the applicant, who has `choices[at]`, from each open place that they miss out on.
pub fn lines_for(
  request: Request,
  applicant: Applicant,
  at: Size,
  choices: [Assignment?],
  open_places: [Int],
) -> List<HeldBack> {
  proved require at < choices.size, are_open(open_places, choices, request.wanted)
  proved require applicant.matches_record(request)
  proved require choices[at] is none or applicant.away is none

  claim request.workshop.apprentices.get(applicant.name) is some(apprentice)
    and explains(request, apprentice, at, choices, result)

  plan = request.workshop.plan
  wanted = request.wanted
  apprentice = request.workshop.apprentices[applicant.name]
  unbriefed = apprentice.missing_briefings(plan, request.day)
  var lines = List<HeldBack>()
  for position, job in wanted {
    invariant every line in lines {
      line.job < position and really_lacks(request, apprentice, at, choices, line)
    }

    invariant every done in 0..position {
      lines.any(line => line.job == done)
        == (open_places[done] > 0 and misses_out(request, apprentice, choices[at], wanted[done]))
    }

    if open_places[position] <= 0 or not misses(applicant, choices[at], job, wanted) { continue }
    lack: Lack = if applicant.wishes.first_where(own => own.job == position) is some(wish) {
      check_supervisor_is_lacking(choices, at, wish, request.supervisors)
      :supervisor
    } else {
      proof lacks_a_briefing(request, apprentice, applicant.wishes, position)
      :briefing(used_by(job, unbriefed, plan))
    }

    lines.push(HeldBack { job: position, lack })
  }

  lines
}

pub spec fn are_open(open_places: [Int], choices: [Assignment?], wanted: [Job]) -> Bool {
  open_places.size == wanted.size
    and every at, job in wanted { open_places[at] == job.places - taken(choices, at) }
}

// `lines` are right for the apprentice who has `choices[at]`.
pub spec fn explains(
  request: Request,
  apprentice: Apprentice,
  at: Int,
  choices: [Assignment?],
  lines: [HeldBack],
) -> Bool {
  opaque
  choices.get(at) is some(choice)
    and (every position, job in request.wanted {
      lines.any(line => line.job == position)
        == (taken(choices, position) < job.places and misses_out(request, apprentice, choice, job))
    })
    and every line in lines { really_lacks(request, apprentice, at, choices, line) }
}

// Someone with no job misses any, and someone with one that's worth nothing misses those that the
// exam needs. A job that doesn't name them is only watched if that's worth something.
fn misses(applicant: Applicant, choice: Assignment?, job: Job, wanted: [Job]) -> Bool {
  given = choice else return applicant.away is none
  own = wanted[given.job]
  own.apprentice != applicant.name
    and not applicant.has_hours_in(own)
    and applicant.has_hours_in(job)
}

// Whether someone who was given `choice` is to be told why they don't have `job`.
spec fn misses_out(
  request: Request,
  apprentice: Apprentice,
  choice: Assignment?,
  job: Job,
) -> Bool {
  given = choice else return not apprentice.is_away(request.day)
  request.wanted.get(given.job) is some(own)
    and own.apprentice != apprentice.name
    and not has_more_to_do(request.workshop.plan, apprentice, own)
    and has_more_to_do(request.workshop.plan, apprentice, job)
}

// Either they may have the job, but moving them there would take more supervisors than there are.
// Or they have nothing left to watch in it, and no current briefing on just the listed machines.
spec fn really_lacks(
  request: Request,
  apprentice: Apprentice,
  at: Int,
  choices: [Assignment?],
  line: HeldBack,
) -> Bool {
  opaque
  0 <= at < choices.size and request.wanted.get(line.job) is some(job) and match line.lack {
    :supervisor => {
      wish = Assignment { job: line.job, supervision: due_supervision(request, apprentice, job) }
      may_wish_for(request, apprentice, wish)
        and supervisors_for(choices[..at] + [some(wish)] + choices[at + 1..]) > request.supervisors
    }
    :briefing(machines) => not machines.is_empty()
      and machines == lacking_briefings(request, apprentice, job)
      and not has_more_to_watch(request.workshop.plan, apprentice, job)
  }
}

// It isn't proved that the search grants the best wish that there's room for.
fn check_supervisor_is_lacking(
  choices: [Assignment?],
  at: Size,
  wish: Assignment,
  supervisors: Int,
) {
  proved require at < choices.size

  claim supervisors_for(choices[..at] + [some(wish)] + choices[at + 1..]) > supervisors

  var moved = copy choices
  moved[at] = wish
  if placement.supervisors_needed(moved) <= supervisors {
    panic("a better job with an open place is only passed over for lack of a supervisor")
  }
}

// Whoever is in and can't have a job has watched enough of it, so it's a briefing that they lack.
proof fn lacks_a_briefing(
  request: Request,
  apprentice: Apprentice,
  wishes: [Assignment],
  at: Size,
) {
  require at < request.wanted.size, not apprentice.is_away(request.day)
  require are_the_possible_wishes(request, apprentice, wishes),
    every wish in wishes { wish.job != at }

  claim not has_more_to_watch(request.workshop.plan, apprentice, request.wanted[at])
  claim not lacking_briefings(request, apprentice, request.wanted[at]).is_empty()

  due = Assignment {
    job: at,
    supervision: due_supervision(request, apprentice, request.wanted[at]),
  }

  prove not wishes.has(due)
}

spec fn lacking_briefings(request: Request, apprentice: Apprentice, job: Job) -> [Name] {
  plan = request.workshop.plan
  plan.machines
    .filter(machine => not apprentice.is_briefed(machine, request.day))
    .map(machine => machine.name)
    .filter(name => is_used_by(job, name, plan))
}

// Keeps those of the machines that one of the job's skills uses.
fn used_by(job: Job, machines: [Name], plan: Plan) -> List<Name> {
  claim result == machines.filter(name => is_used_by(job, name, plan))

  skills = plan.skills.filter(skill => job.skills.has(skill.name))
  machines.filter(name => skills.any(skill => skill.machines.has(name)))
}

spec fn is_used_by(job: Job, machine: Name, plan: Plan) -> Bool {
  any skill in plan.skills { job.skills.has(skill.name) and skill.machines.has(machine) }
}
