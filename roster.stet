// Who goes to which job on a day, given how many supervisors there are.

pub module

import time { Date }
import ./apprentice { Apprentice, Away }
import ./clearance { due_level }
import ./exam { MissingPractice }
import ./jobs { Availability, Job, JobError }
import ./placement { are_named_or_wished, keeps_limits, placed, supervisors_for, taken }
import ./plan { Name, Plan, Skill }
import ./reports { Level }
import ./workshop { Workshop }

pub type Supervision = placement.Supervision
pub type Assignment = placement.Assignment
pub type Supervisors = Int where it >= 0

// The hours that the exam still needs, and the days that are left for them. The hours are in
// hundredths, since a plan's may add up to more than `Hours` can hold.
pub data Need { hundredths: i128, workshop_days: Size }

pub type Duty = at_school | absent | no_job | works(Assignment)

// The `machines` are in the plan's order.
pub type Lack = supervisor | briefing(machines: List<Name>)

// What keeps an apprentice from an open place. `job` is a position in the list of jobs.
pub data HeldBack { job: Size, lack: Lack }

// `held_back` is in the jobs' order. For someone with no job, it has each job with an open place.
// For someone whose job is worth no hours and doesn't name them, it has those of them in whose
// skills the exam needs hours. For anyone else it's empty.
pub data Row { apprentice: Name, need: Need, duty: Duty, held_back: List<HeldBack> = [] }

// The rows are in order of need, and `open_places` has a number for each job.
pub data Roster { rows: List<Row>, supervisors_needed: Int, open_places: List<Int> }

// Gives each job to the apprentice that it names, if they're in. Then it gives jobs to as many of
// the others as possible, and within that lets them choose in order of need. Anyone whose exam is
// on `day` or earlier is left off. It refuses what `jobs.staff` does, and names that would give
// someone two jobs or need too many supervisors.
pub fn make(workshop: Workshop, wanted: [Job], day: Date, supervisors: Supervisors) -> Roster
    fails JobError {
  claim succeeds
    == (jobs.can_be_judged(workshop, wanted, day) and names_fit(workshop, wanted, day, supervisors))
  claim if succeeds {
    lists_everyone_once(result.rows.map(row => row.apprentice), workshop, day)
  }

  claim if succeeds {
    keeps_rules(result.choices(), result.rows, workshop, wanted, day, supervisors)
  }

  // No other way to hand out the jobs within the rules gives them to more apprentices.
  claim if succeeds {
    every other: List<Assignment?> {
      if keeps_rules(other, result.rows, workshop, wanted, day, supervisors) {
        placed(other) <= placed(result.choices())
      }
    }
  }

  claim if succeeds {
    result.supervisors_needed == supervisors_for(result.choices())
      and result.open_places.size == wanted.size
      and every at, job in wanted {
        result.open_places[at] == job.places - taken(result.choices(), at)
      }
  }

  // Nobody is kept from an open place without a word, and they lack what it says.
  claim if succeeds {
    every at, row in result.rows {
      workshop.apprentices.get(row.apprentice) is some(apprentice)
        and explains(
          row.held_back,
          at,
          result.choices(),
          workshop.plan,
          apprentice,
          wanted,
          day,
          supervisors,
        )
    }
  }

  jobs.check_request(workshop, wanted, day)
  reserved = reserve(workshop, wanted, day, supervisors)

  applicants = in_order_of_need(workshop, wanted, day)
  wishes = applicants.map(applicant => applicant.wishes)
  places = wanted.map(job => Int(job.places))
  named = applicants.map(applicant => reserved_for(applicant.name, reserved, wanted))
  choices = placement.choose(named, wishes, places, supervisors)
  open_places = placement.places_left(choices, places)
  made = Roster {
    rows: rows_for(applicants, choices, open_places, workshop, wanted, day, supervisors),
    supervisors_needed: placement.supervisors_needed(choices),
    open_places,
  }

  prove made.choices() == choices
  prove every at, row in made.rows {
    workshop.apprentices.get(row.apprentice) is some(apprentice)
      and placement_agrees_with_rules(named[at], wishes[at], workshop.plan, apprentice, wanted, day)
  } by {
    name_or_wishes_decide(applicants[at], named[at], reserved, workshop, wanted, day, supervisors)
  }

  // So the rosters within the rules are just those among which `choose` found the fullest.
  prove every other: List<Assignment?> {
    keeps_rules(other, made.rows, workshop, wanted, day, supervisors)
      == (are_named_or_wished(other, named, wishes) and keeps_limits(other, places, supervisors))
  }

  made
}

// Returns, for each job, the place that goes to the apprentice that it names. Where the names can't
// all be kept, it's for the master to say which gives way, since a roster wouldn't show a guess.
fn reserve(workshop: Workshop, wanted: [Job], day: Date, supervisors: Int) -> List<Assignment?>
    fails JobError {
  proved require day >= workshop.today

  claim succeeds == names_fit(workshop, wanted, day, supervisors)
  claim if succeeds { result == due_reservations(workshop, wanted, day) }

  reserved = List.filled_by(wanted.size, at => reservation(workshop, wanted, at, day))
  var supervised = List<Text>()
  for at, job in wanted {
    given = reserved[at] else continue
    name = job.apprentice else panic("only a name reserves a place")
    if wanted[..at].first_where(other => other.apprentice == name) is some(earlier) {
      fail JobError.named_twice(name, earlier.name, job.name)
    }

    if given.supervision != :alone { supervised.push(name) }
  }

  needed = placement.supervisors_needed(reserved)
  if needed > supervisors {
    fail JobError.too_few_supervisors(supervised, needed, supervisors)
  }

  reserved
}

// Returns none if the job names nobody, or someone who is away or left off the roster.
fn reservation(workshop: Workshop, wanted: [Job], at: Size, day: Date) -> Assignment? {
  proved require day >= workshop.today, at < wanted.size

  claim result == due_reservation(workshop, wanted, at, day)

  apprentice = try workshop.apprentices.get(try wanted[at].apprentice)
  if day >= apprentice.exam { return none }
  availability = jobs.availabilities(workshop.plan, apprentice, [wanted[at]], day)[0]
  Assignment { job: at, supervision: try supervision_for(availability, workshop.plan) }
}

fn reserved_for(name: Str, reserved: [Assignment?], wanted: [Job]) -> Assignment? {
  reserved[try wanted.find_where(job => job.apprentice == name)]
}

// Lists everyone whose exam is after `day`. Those of equal need stay in the order of enrollment.
fn in_order_of_need(workshop: Workshop, wanted: [Job], day: Date) -> List<Applicant> {
  proved require day >= workshop.today

  claim lists_everyone_once(result.map(applicant => applicant.name), workshop, day)
  claim every applicant in result { matches_record(applicant, workshop, wanted, day) }

  var applicants = List<Applicant>()
  for _, apprentice in workshop.apprentices {
    invariant every applicant in applicants { not _rest.has(applicant.name) }

    if day < apprentice.exam {
      applicants.push(applicant_for(workshop.plan, apprentice, wanted, day))
    }
  }

  applicants.sort_with((a, b) => a.need.is_above(b.need))
  prove every applicant in applicants { matches_record(applicant, workshop, wanted, day) }
  prove every name, other in workshop.apprentices {
    if day < other.exam {
      any applicant in applicants { applicant.name == name }
    }
  }

  prove every at, applicant in applicants {
    every earlier in 0..at { applicants[earlier].name != applicant.name }
  }

  applicants
}

fn rows_for(
  applicants: [Applicant],
  choices: [Assignment?],
  open_places: [Int],
  workshop: Workshop,
  wanted: [Job],
  day: Date,
  supervisors: Int,
) -> List<Row> {
  proved require choices.size == applicants.size, are_open(open_places, choices, wanted)
  proved require every at, choice in choices {
    if choice is not none { applicants[at].away is none }
  }

  proved require every applicant in applicants { matches_record(applicant, workshop, wanted, day) }

  claim result.size == applicants.size
  claim every at, row in result {
    row.apprentice == applicants[at].name
      and choices[at] == if row.duty is :works(given) { some(given) } else { none }
  }

  claim every at, row in result {
    workshop.apprentices.get(row.apprentice) is some(apprentice)
      and explains(row.held_back, at, choices, workshop.plan, apprentice, wanted, day, supervisors)
  }

  List.filled_by(applicants.size, at => {
    applicant = applicants[at]
    Row {
      apprentice: applicant.name,
      need: applicant.need,
      duty: duty_for(choices[at], applicant.away),
      held_back: held_back(applicant, at, choices, open_places, workshop, wanted, day, supervisors),
    }
  })
}

table duty_for(choice: Assignment?, away: Away?) -> Duty {
  some(given) | _                => :works(given)
  none        | some(:at_school) => :at_school
  none        | some(:absent)    => :absent
  none        | none             => :no_job
}

// Says what keeps the applicant, who has `choices[at]`, from each open place that they miss out on.
fn held_back(
  applicant: Applicant,
  at: Size,
  choices: [Assignment?],
  open_places: [Int],
  workshop: Workshop,
  wanted: [Job],
  day: Date,
  supervisors: Int,
) -> List<HeldBack> {
  proved require at < choices.size, are_open(open_places, choices, wanted)
  proved require matches_record(applicant, workshop, wanted, day)
  proved require choices[at] is none or applicant.away is none

  claim workshop.apprentices.get(applicant.name) is some(apprentice)
    and explains(result, at, choices, workshop.plan, apprentice, wanted, day, supervisors)

  plan = workshop.plan
  apprentice = workshop.apprentices[applicant.name]
  var lines = List<HeldBack>()
  for position, job in wanted {
    invariant every line in lines {
      line.job < position
        and really_lacks(line, at, choices, plan, apprentice, wanted, day, supervisors)
    }

    invariant every done in 0..position {
      lines.any(line => line.job == done)
        == (open_places[done] > 0
          and misses_out(wanted[done], choices[at], plan, apprentice, wanted, day))
    }

    if open_places[position] <= 0 or not applicant.misses(job, choices[at], wanted) { continue }
    lack: Lack = if applicant.wishes.first_where(own => own.job == position) is some(wish) {
      check_supervisor_is_lacking(choices, at, wish, supervisors)
      :supervisor
    } else {
      proof lacks_a_briefing(applicant.wishes, position, plan, apprentice, wanted, day)
      :briefing(missing_briefings(plan, apprentice, job, day))
    }

    lines.push(HeldBack { job: position, lack })
  }

  lines
}

// Someone with no job misses any, and someone with one that's worth nothing misses those that the
// exam needs. A job that doesn't name them is only watched if that's worth something.
fn Applicant.misses(self, job: Job, choice: Assignment?, wanted: [Job]) -> Bool {
  given = choice else return @away is none
  own = wanted[given.job]
  own.apprentice != @name and not @has_hours_in(own) and @has_hours_in(job)
}

fn Applicant.has_hours_in(self, job: Job) -> Bool {
  @missing.any(left => job.skills.has(left.skill))
}

// It isn't proved that the search grants the best wish that there's room for.
fn check_supervisor_is_lacking(
  choices: [Assignment?],
  at: Size,
  wish: Assignment,
  supervisors: Int,
) {
  proved require at < choices.size

  claim supervisors_for(choices[..at] + [some(wish)] + choices[at + 1..]) > supervisors

  var moved = copy choices
  moved[at] = wish
  if placement.supervisors_needed(moved) <= supervisors {
    panic("a better job with an open place is only passed over for lack of a supervisor")
  }
}

fn missing_briefings(plan: Plan, apprentice: Apprentice, job: Job, day: Date) -> List<Name> {
  claim result == unbriefed(plan, apprentice, job, day)

  skills = plan.skills.filter(skill => job.skills.has(skill.name))
  apprentice.missing_briefings(plan, day)
    .filter(name => skills.any(skill => skill.machines.has(name)))
}

// Compares the hours per day exactly. With no days left, they're all due on one.
fn Need.is_above(self, other: Need) -> Bool {
  @hundredths * max(other.workshop_days, 1) > other.hundredths * max(@workshop_days, 1)
}

// Someone who gets a row, before any job is given out.
data Applicant {
  name: Name,
  need: Need,
  away: Away?,                     // none if they're in
  wishes: List<Assignment>,        // in order of preference
  missing: List<MissingPractice>,  // what the exam lists today
}

data Offer { assignment: Assignment, worth: i128 }

fn applicant_for(plan: Plan, apprentice: Apprentice, wanted: [Job], day: Date) -> Applicant {
  proved require day >= apprentice.as_of

  claim result.name == apprentice.name and (result.away is none) != apprentice.is_away(day)
  claim are_the_possible_wishes(result.wishes, plan, apprentice, wanted, day)
  claim shows_what_is_left_to_do(result.missing, plan, apprentice, wanted)

  outlook = exam.outlook(plan, apprentice, apprentice.as_of) catch _ {
    panic("a record's own day isn't in the past")
  }

  missing = outlook.missing_practice
  need = Need { hundredths: missing.sum(all_hundredths), workshop_days: outlook.workshop_days }
  Applicant {
    name: apprentice.name,
    need,
    away: apprentice.away(day),
    wishes: wishes_of(plan, apprentice, missing, wanted, day),
    missing,
  }
}

// Lists the jobs that the apprentice may have, by their worth. Ties go to working alone, and then
// stay in the jobs' order.
fn wishes_of(
  plan: Plan,
  apprentice: Apprentice,
  missing: [MissingPractice],
  wanted: [Job],
  day: Date,
) -> List<Assignment> {
  proved require day >= apprentice.as_of, exam.lists_all_watching(missing, plan, apprentice)

  claim are_the_possible_wishes(result, plan, apprentice, wanted, day)

  var offers = List<Offer>()
  for job, availability in jobs.availabilities(plan, apprentice, wanted, day) {
    invariant every wish: Assignment {
      offers.any(offer => offer.assignment == wish)
        == (wish.job < job and may_wish_for(wish, plan, apprentice, wanted, day))
    }

    due = supervision_for(availability, plan)
    proof supervision_is_due(availability, plan, apprentice, wanted[job], day)
    supervision = due else continue
    worth = worth_of(wanted[job], supervision, missing)
    prove if supervision == :watching {
      (worth > 0) == has_more_to_watch(plan, apprentice, wanted[job])
    }

    if supervision != :watching or worth > 0 {
      offers.push(Offer { assignment: Assignment { job, supervision }, worth })
    }
  }

  offers.sort_by(offer => (-offer.worth, offer.assignment.supervision != :alone))
  offers.map(offer => offer.assignment)
}

// Returns none for someone who isn't in.
fn supervision_for(availability: Availability, plan: Plan) -> Supervision? {
  :available(level, held_back_by) = availability else return none
  match level {
    :alone => :alone
    :watching => :watching
    :supervised => {
      is_at_a_machine = plan.skills.any(skill => {
        not skill.machines.is_empty() and held_back_by.any(held => held.skill == skill.name)
      })

      if is_at_a_machine { :one_to_one } else { :supervised }
    }
  }
}

// In hundredths of an hour. Only the watching hours count for someone who would only watch.
fn worth_of(job: Job, supervision: Supervision, missing: [MissingPractice]) -> i128 {
  claim if supervision == :watching {
    (result > 0)
      == any left in missing { job.skills.has(left.skill) and left.practice.watching > 0 }
  }

  missing.filter(left => job.skills.has(left.skill)).sum(left => {
    if supervision == :watching { i128(left.practice.watching.units) } else { all_hundredths(left) }
  })
}

fn all_hundredths(left: MissingPractice) -> i128 {
  i128(left.practice.watching.units) + left.practice.supervised.units + left.hands_on.units
}

// The rest states the rules for the claims.

pub spec fn Roster.choices(self) -> [Assignment?] {
  @rows.map(row => if row.duty is :works(given) { some(given) } else { none })
}

// There's one row for each apprentice whose exam is still to come, and no other.
pub spec fn lists_everyone_once(names: [Name], workshop: Workshop, day: Date) -> Bool {
  (every name in names {
    workshop.apprentices.get(name) is some(apprentice) and day < apprentice.exam
  })
    and (every name, apprentice in workshop.apprentices {
      if day < apprentice.exam {
        any listed in names { listed == name }
      }
    })
    and every at, name in names {
      every earlier in 0..at { names[earlier] != name }
    }
}

// `choices` has a job, or none, for the apprentice of each row.
pub spec fn keeps_rules(
  choices: [Assignment?],
  rows: [Row],
  workshop: Workshop,
  wanted: [Job],
  day: Date,
  supervisors: Int,
) -> Bool {
  choices.size == rows.size
    and keeps_limits(choices, wanted.map(job => Int(job.places)), supervisors)
    and every at, choice in choices {
      workshop.apprentices.get(rows[at].apprentice) is some(apprentice)
        and follows_name_or_wish(choice, workshop.plan, apprentice, wanted, day)
    }
}

// Whoever is in and is named gets that job, whatever it's worth. Anyone else may go without.
spec fn follows_name_or_wish(
  choice: Assignment?,
  plan: Plan,
  apprentice: Apprentice,
  wanted: [Job],
  day: Date,
) -> Bool {
  opaque

  // A name changes neither who's in nor the supervision that they need.
  claim if result and choice is some(given) {
    not apprentice.is_away(day)
      and wanted.get(given.job) is some(job)
      and given.supervision == due_supervision(plan, apprentice, job, day)
  }

  if not apprentice.is_away(day) and any job in wanted { job.apprentice == apprentice.name } {
    every at, job in wanted {
      if job.apprentice == apprentice.name {
        choice == Assignment { job: at, supervision: due_supervision(plan, apprentice, job, day) }
      }
    }
  } else {
    if choice is some(given) { may_wish_for(given, plan, apprentice, wanted, day) }
  }
}

// Nobody who's in is named twice, and there are enough supervisors for all who are named and in.
pub spec fn names_fit(workshop: Workshop, wanted: [Job], day: Date, supervisors: Int) -> Bool {
  supervisors_for(due_reservations(workshop, wanted, day)) <= supervisors
    and every at, job in wanted {
      if due_reservation(workshop, wanted, at, day) is not none {
        every earlier in 0..at { wanted[earlier].apprentice != job.apprentice }
      }
    }
}

spec fn due_reservations(workshop: Workshop, wanted: [Job], day: Date) -> [Assignment?] {
  range_list(0, wanted.size).map(at => due_reservation(workshop, wanted, at, day))
}

spec fn due_reservation(workshop: Workshop, wanted: [Job], at: Int, day: Date) -> Assignment? {
  if wanted.get(at) is some(job)
      and job.apprentice is some(name)
      and workshop.apprentices.get(name) is some(apprentice)
      and day < apprentice.exam
      and not apprentice.is_away(day) {
    Assignment { job: at, supervision: due_supervision(workshop.plan, apprentice, job, day) }
  } else {
    none
  }
}

// Someone who's in may wish for any job, unless they'd only watch it with no hours left to watch.
spec fn may_wish_for(
  given: Assignment,
  plan: Plan,
  apprentice: Apprentice,
  wanted: [Job],
  day: Date,
) -> Bool {
  wanted.get(given.job) is some(job)
    and not apprentice.is_away(day)
    and given.supervision == due_supervision(plan, apprentice, job, day)
    and if given.supervision == :watching { has_more_to_watch(plan, apprentice, job) }
}

// The applicant is someone whose exam is still to come, and says what their record does.
spec fn matches_record(applicant: Applicant, workshop: Workshop, wanted: [Job], day: Date) -> Bool {
  workshop.apprentices.get(applicant.name) is some(apprentice)
    and day < apprentice.exam
    and (applicant.away is none) != apprentice.is_away(day)
    and are_the_possible_wishes(applicant.wishes, workshop.plan, apprentice, wanted, day)
    and shows_what_is_left_to_do(applicant.missing, workshop.plan, apprentice, wanted)
}

// `missing` has a skill of just those jobs in which the apprentice has more to do for the exam.
spec fn shows_what_is_left_to_do(
  missing: [MissingPractice],
  plan: Plan,
  apprentice: Apprentice,
  wanted: [Job],
) -> Bool {
  opaque
  every job in wanted {
    has_more_to_do(plan, apprentice, job) == any left in missing { job.skills.has(left.skill) }
  }
}

// The list has all that the apprentice may wish for, and nothing else.
spec fn are_the_possible_wishes(
  wishes: [Assignment],
  plan: Plan,
  apprentice: Apprentice,
  wanted: [Job],
  day: Date,
) -> Bool {
  opaque
  every wish: Assignment {
    wishes.has(wish) == may_wish_for(wish, plan, apprentice, wanted, day)
  }
}

// Given `named` and `wishes`, `placement.choose` may give the apprentice just what the rules allow.
spec fn placement_agrees_with_rules(
  named: Assignment?,
  wishes: [Assignment],
  plan: Plan,
  apprentice: Apprentice,
  wanted: [Job],
  day: Date,
) -> Bool {
  every choice: Assignment? {
    follows_name_or_wish(choice, plan, apprentice, wanted, day)
      == placement.is_named_or_wished(choice, named, wishes)
  }
}

// `lines` are right for the apprentice who has `choices[at]`.
spec fn explains(
  lines: [HeldBack],
  at: Int,
  choices: [Assignment?],
  plan: Plan,
  apprentice: Apprentice,
  wanted: [Job],
  day: Date,
  supervisors: Int,
) -> Bool {
  opaque
  choices.get(at) is some(choice)
    and (every position, job in wanted {
      lines.any(line => line.job == position)
        == (taken(choices, position) < job.places
          and misses_out(job, choice, plan, apprentice, wanted, day))
    })
    and every line in lines {
      really_lacks(line, at, choices, plan, apprentice, wanted, day, supervisors)
    }
}

// Either they may have the job, but moving them there would take more supervisors than there are.
// Or they have nothing left to watch in it, and no current briefing on just the listed machines.
spec fn really_lacks(
  line: HeldBack,
  at: Int,
  choices: [Assignment?],
  plan: Plan,
  apprentice: Apprentice,
  wanted: [Job],
  day: Date,
  supervisors: Int,
) -> Bool {
  opaque
  0 <= at < choices.size and wanted.get(line.job) is some(job) and match line.lack {
    :supervisor => {
      wish = Assignment { job: line.job, supervision: due_supervision(plan, apprentice, job, day) }
      may_wish_for(wish, plan, apprentice, wanted, day)
        and supervisors_for(choices[..at] + [some(wish)] + choices[at + 1..]) > supervisors
    }
    :briefing(machines) => not machines.is_empty()
      and machines == unbriefed(plan, apprentice, job, day)
      and not has_more_to_watch(plan, apprentice, job)
  }
}

spec fn are_open(open_places: [Int], choices: [Assignment?], wanted: [Job]) -> Bool {
  open_places.size == wanted.size
    and every at, job in wanted { open_places[at] == job.places - taken(choices, at) }
}

// Whether someone who was given `choice` is to be told why they don't have `job`.
spec fn misses_out(
  job: Job,
  choice: Assignment?,
  plan: Plan,
  apprentice: Apprentice,
  wanted: [Job],
  day: Date,
) -> Bool {
  given = choice else return not apprentice.is_away(day)
  wanted.get(given.job) is some(own)
    and own.apprentice != apprentice.name
    and not has_more_to_do(plan, apprentice, own)
    and has_more_to_do(plan, apprentice, job)
}

spec fn unbriefed(plan: Plan, apprentice: Apprentice, job: Job, day: Date) -> [Name] {
  plan.machines
    .filter(machine => not apprentice.is_briefed(machine, day))
    .map(machine => machine.name)
    .filter(name => any skill in plan.skills {
      job.skills.has(skill.name) and skill.machines.has(name)
    })
}

spec fn has_more_to_do(plan: Plan, apprentice: Apprentice, job: Job) -> Bool {
  any skill in plan.skills {
    job.skills.has(skill.name) and not exam.is_practiced(apprentice, skill)
  }
}

spec fn has_more_to_watch(plan: Plan, apprentice: Apprentice, job: Job) -> Bool {
  opaque
  any skill in plan.skills {
    job.skills.has(skill.name) and not apprentice.has_watched_enough(skill)
  }
}

spec fn due_supervision(plan: Plan, apprentice: Apprentice, job: Job, day: Date) -> Supervision {
  opaque
  if any skill in plan.skills { holds_to(:watching, skill, plan, apprentice, job, day) } {
    return :watching
  }

  if any skill in plan.skills {
    holds_to(:supervised, skill, plan, apprentice, job, day) and not skill.machines.is_empty()
  } {
    return :one_to_one
  }

  if any skill in plan.skills { holds_to(:supervised, skill, plan, apprentice, job, day) } {
    return :supervised
  }

  :alone
}

spec fn holds_to(
  level: Level,
  skill: Skill,
  plan: Plan,
  apprentice: Apprentice,
  job: Job,
  day: Date,
) -> Bool {
  job.skills.has(skill.name) and due_level(plan, apprentice, skill, day) == level
}

proof fn supervision_is_due(
  availability: Availability,
  plan: Plan,
  apprentice: Apprentice,
  job: Job,
  day: Date,
) {
  require jobs.is_allowed(availability, plan, apprentice, job, day)

  claim supervision_for(availability, plan)
    == if apprentice.is_away(day) {
      none
    } else {
      some(due_supervision(plan, apprentice, job, day))
    }
}

proof fn name_or_wishes_decide(
  applicant: Applicant,
  named: Assignment?,
  reserved: [Assignment?],
  workshop: Workshop,
  wanted: [Job],
  day: Date,
  supervisors: Int,
) {
  require matches_record(applicant, workshop, wanted, day),
    names_fit(workshop, wanted, day, supervisors)
  require reserved == due_reservations(workshop, wanted, day)
  require named == reserved_for(applicant.name, reserved, wanted)

  claim workshop.apprentices.get(applicant.name) is some(apprentice)
    and placement_agrees_with_rules(named, applicant.wishes, workshop.plan, apprentice, wanted, day)
}

// Whoever is in and can't have a job has watched enough of it, so it's a briefing that they lack.
proof fn lacks_a_briefing(
  wishes: [Assignment],
  at: Size,
  plan: Plan,
  apprentice: Apprentice,
  wanted: [Job],
  day: Date,
) {
  require at < wanted.size, not apprentice.is_away(day)
  require are_the_possible_wishes(wishes, plan, apprentice, wanted, day),
    every wish in wishes { wish.job != at }

  claim not has_more_to_watch(plan, apprentice, wanted[at])
  claim not unbriefed(plan, apprentice, wanted[at], day).is_empty()

  due = Assignment { job: at, supervision: due_supervision(plan, apprentice, wanted[at], day) }
  prove not wishes.has(due)
}
