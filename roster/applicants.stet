// Who gets a row on the roster, in which order, and what is known of them before they choose.
import ../apprentice { Apprentice, Away }
import ../exam { MissingPractice }
import ../jobs { Job }
import ../plan { Name, Plan }
import ./need { Need }
import ./placement { Assignment }
import ./request { Request }
import ./wishes { are_the_possible_wishes, wishes_of }

// Someone who gets a row, before any job is given out.
pub data Applicant {
  name: Name,
  need: Need,
  away: Away?,                     // none if they're in
  wishes: List<Assignment>,        // in order of preference
  missing: List<MissingPractice>,  // what the exam lists today
}

// Lists everyone whose exam is still to come. Those of equal need stay in the order of enrollment.
pub fn in_order_of_need(request: Request) -> List<Applicant> {
  proved require request.day >= request.workshop.today

  claim lists_everyone_once(request, result.map(applicant => applicant.name))
  claim every applicant in result { applicant.matches_record(request) }

  var applicants = List<Applicant>()
  for _, apprentice in request.workshop.apprentices {
    invariant every applicant in applicants { not _rest.has(applicant.name) }

    if request.day < apprentice.exam { applicants.push(applicant_for(request, apprentice)) }
  }

  applicants.sort_with((a, b) => need.is_above(a.need, b.need))
  prove every applicant in applicants { applicant.matches_record(request) }
  prove every name, other in request.workshop.apprentices {
    if request.day < other.exam {
      any applicant in applicants { applicant.name == name }
    }
  }

  prove every at, applicant in applicants {
    every earlier in 0..at { applicants[earlier].name != applicant.name }
  }

  applicants
}

// There's one row for each apprentice whose exam is still to come, and no other.
pub spec fn lists_everyone_once(request: Request, names: [Name]) -> Bool {
  apprentices = request.workshop.apprentices
  (every name in names {
    apprentices.get(name) is some(apprentice) and request.day < apprentice.exam
  })
    and (every name, apprentice in apprentices {
      if request.day < apprentice.exam {
        any listed in names { listed == name }
      }
    })
    and every at, name in names {
      every earlier in 0..at { names[earlier] != name }
    }
}

fn applicant_for(request: Request, apprentice: Apprentice) -> Applicant {
  proved require request.day >= apprentice.as_of

  claim result.name == apprentice.name and (result.away is none) != apprentice.is_away(request.day)
  claim are_the_possible_wishes(request, apprentice, result.wishes)
  claim shows_what_is_left_to_do(request, apprentice, result.missing)

  outlook = exam.outlook(request.workshop.plan, apprentice, apprentice.as_of) catch _ {
    panic("a record's own day isn't in the past")
  }

  missing = outlook.missing_practice
  Applicant {
    name: apprentice.name,
    need: need.of(outlook),
    away: apprentice.away(request.day),
    wishes: wishes_of(request, apprentice, missing),
    missing,
  }
}

// The applicant is someone whose exam is still to come, and says what their record does.
pub spec fn Applicant.matches_record(self, request: Request) -> Bool {
  request.workshop.apprentices.get(@name) is some(apprentice)
    and request.day < apprentice.exam
    and (@away is none) != apprentice.is_away(request.day)
    and are_the_possible_wishes(request, apprentice, @wishes)
    and shows_what_is_left_to_do(request, apprentice, @missing)
}

internal fn Applicant.has_hours_in(self, job: Job) -> Bool {
  @missing.any(left => job.skills.has(left.skill))
}

// `missing` has a skill of just those jobs in which the apprentice has more to do for the exam.
spec fn shows_what_is_left_to_do(
  request: Request,
  apprentice: Apprentice,
  missing: [MissingPractice],
) -> Bool {
  opaque
  every job in request.wanted {
    has_more_to_do(request.workshop.plan, apprentice, job)
      == any left in missing { job.skills.has(left.skill) }
  }
}

internal spec fn has_more_to_do(plan: Plan, apprentice: Apprentice, job: Job) -> Bool {
  any skill in plan.skills {
    job.skills.has(skill.name) and not exam.is_practiced(apprentice, skill)
  }
}
