// The jobs that an apprentice may wish for, and what each is worth to them.
import ../apprentice { Apprentice }
import ../exam { MissingPractice }
import ../jobs { Job }
import ../plan { Plan }
import ./need { all_hundredths }
import ./placement { Assignment, Supervision }
import ./request { Request }
import ./supervision { due_supervision, supervision_for, supervision_is_due }

data Offer { assignment: Assignment, worth: i128 }

// Lists the jobs that the apprentice may wish for, by their worth. Ties go to working alone, and
// then stay in the jobs' order.
internal fn wishes_of(
  request: Request,
  apprentice: Apprentice,
  missing: [MissingPractice],
) -> List<Assignment> {
  proved require request.day >= apprentice.as_of
  proved require exam.lists_all_watching(missing, request.workshop.plan, apprentice)

  claim are_the_possible_wishes(request, apprentice, result)

  plan = request.workshop.plan
  wanted = request.wanted
  var offers = List<Offer>()
  for job, availability in jobs.availabilities(plan, apprentice, wanted, request.day) {
    invariant every wish: Assignment {
      offers.any(offer => offer.assignment == wish)
        == (wish.job < job and may_wish_for(request, apprentice, wish))
    }

    due = supervision_for(availability, plan)
    proof supervision_is_due(request, apprentice, wanted[job], availability)
    supervision = due else continue
    worth = worth_of(wanted[job], supervision, missing)

    // This is why the test below is the one that `may_wish_for` makes.
    prove if supervision == :watching {
      (worth > 0) == has_more_to_watch(plan, apprentice, wanted[job])
    }

    if supervision != :watching or worth > 0 {
      offers.push(Offer { assignment: Assignment { job, supervision }, worth })
    }
  }

  offers.sort_by(offer => (-offer.worth, offer.assignment.supervision != :alone))
  offers.map(offer => offer.assignment)
}

// The list has all that the apprentice may wish for, and nothing else.
internal spec fn are_the_possible_wishes(
  request: Request,
  apprentice: Apprentice,
  wishes: [Assignment],
) -> Bool {
  opaque
  every wish: Assignment { wishes.has(wish) == may_wish_for(request, apprentice, wish) }
}

// Someone who's in may wish for any job, unless they'd only watch it with no hours left to watch.
pub spec fn may_wish_for(request: Request, apprentice: Apprentice, wish: Assignment) -> Bool {
  request.wanted.get(wish.job) is some(job)
    and not apprentice.is_away(request.day)
    and wish.supervision == due_supervision(request, apprentice, job)
    and if wish.supervision == :watching {
      has_more_to_watch(request.workshop.plan, apprentice, job)
    }
}

internal spec fn has_more_to_watch(plan: Plan, apprentice: Apprentice, job: Job) -> Bool {
  opaque
  any skill in plan.skills {
    job.skills.has(skill.name) and not apprentice.has_watched_enough(skill)
  }
}

// In hundredths of an hour. Only the watching hours count for someone who would only watch.
fn worth_of(job: Job, supervision: Supervision, missing: [MissingPractice]) -> i128 {
  claim if supervision == :watching {
    (result > 0)
      == any left in missing { job.skills.has(left.skill) and left.practice.watching > 0 }
  }

  missing.filter(left => job.skills.has(left.skill)).sum(left => {
    if supervision == :watching { i128(left.practice.watching.units) } else { all_hundredths(left) }
  })
}
