// The places that go to the apprentices whom jobs name, before anyone chooses.
import ../jobs { Job, JobError }
import ./placement { Assignment, supervisors_for }
import ./request { Request }
import ./supervision { due_supervision, supervision_for }

// Returns, for each job, the place that goes to the apprentice that it names. Where the names can't
// all be kept, it's for the master to say which gives way, since a roster wouldn't show a guess.
pub fn reserve(request: Request) -> List<Assignment?> fails JobError {
  proved require request.day >= request.workshop.today

  claim succeeds == names_fit(request)
  claim if succeeds { result == due_reservations(request) }

  wanted = request.wanted
  reserved = List.filled_by(wanted.size, at => reservation(request, at))
  var supervised = List<Text>()
  for at, job in wanted {
    given = reserved[at] else continue
    name = job.apprentice else panic("only a name reserves a place")
    if wanted[..at].first_where(other => other.apprentice == name) is some(earlier) {
      fail JobError.named_twice(name, earlier.name, job.name)
    }

    if given.supervision != :alone { supervised.push(name) }
  }

  needed = placement.supervisors_needed(reserved)
  if needed > request.supervisors {
    fail JobError.too_few_supervisors(supervised, needed, request.supervisors)
  }

  reserved
}

// Nobody who's in is named twice, and there are enough supervisors for all who are named and in.
pub spec fn names_fit(request: Request) -> Bool {
  supervisors_for(due_reservations(request)) <= request.supervisors
    and every at, job in request.wanted {
      if due_reservation(request, at) is not none {
        every earlier in 0..at { request.wanted[earlier].apprentice != job.apprentice }
      }
    }
}

pub spec fn due_reservations(request: Request) -> [Assignment?] {
  range_list(0, request.wanted.size).map(at => due_reservation(request, at))
}

// Returns none if the job names nobody, or someone who is away or left off the roster.
fn reservation(request: Request, at: Size) -> Assignment? {
  proved require request.day >= request.workshop.today, at < request.wanted.size

  claim result == due_reservation(request, at)

  plan = request.workshop.plan
  job = request.wanted[at]
  apprentice = try request.workshop.apprentices.get(try job.apprentice)
  if request.day >= apprentice.exam { return none }
  availability = jobs.availabilities(plan, apprentice, [job], request.day)[0]
  Assignment { job: at, supervision: try supervision_for(availability, plan) }
}

spec fn due_reservation(request: Request, at: Int) -> Assignment? {
  if request.wanted.get(at) is some(job)
      and job.apprentice is some(name)
      and request.workshop.apprentices.get(name) is some(apprentice)
      and request.day < apprentice.exam
      and not apprentice.is_away(request.day) {
    Assignment { job: at, supervision: due_supervision(request, apprentice, job) }
  } else {
    none
  }
}

pub fn reserved_for(name: Str, reserved: [Assignment?], wanted: [Job]) -> Assignment? {
  reserved[try wanted.find_where(job => job.apprentice == name)]
}
