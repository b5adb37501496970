// Replays a journal against a plan. This is where a user of the library starts.

pub module

import time { Date }
import ./apprentice { Apprentice }
import ./journal { Event, Kind }
import ./plan { Plan }
import ./reports { Entry, ReportError }
import ./written {
  has_mishap, is_late_correction, is_repeated_mishap, is_report_for, is_signed, is_void_briefing,
}

// All that is known at the end of `today`. Apprentices are in the order of their enrollment.
pub type Workshop {
  pub readonly plan: Plan,
  pub readonly today: Date,
  pub readonly apprentices: Map<Text, Apprentice> = Map(),
}
  claim every name, apprentice in @apprentices {
    apprentice.name == name and apprentice.as_of == @today
  }

pub type Refusal =
  | after_today(Date)
  | not_enrolled
  | already_enrolled
  | exam_before_start(Date)
  | exam_in_the_past(Date)
  | unknown_skill(Text)
  | unknown_machine(Text)
  | work_before_start(Date)
  | work_not_done_yet(Date)
  | already_recorded
  | report(ReportError)

pub Refusal is Shown {
  fn text(self) -> Text {
    match self {
      :after_today(today) => "the event is dated after today, {today}"
      :not_enrolled => "nobody of that name is enrolled by then"
      :already_enrolled => "someone of that name is already enrolled"
      :exam_before_start(exam) => "the exam on {exam} is before the enrollment"
      :exam_in_the_past(exam) => "the exam on {exam} is before the day on which it was rescheduled"
      :unknown_skill(name) => "the plan has no skill \"{name}\""
      :unknown_machine(name) => "the plan has no machine \"{name}\""
      :work_before_start(day) => "work on {day} is before the enrollment"
      :work_not_done_yet(day) => "work on {day} is after the report was handed in"
      :already_recorded => "this mishap is already recorded"
      :report(error) => error.text()
    }
  }
}

pub data ReplayError { event: Event, reason: Refusal }

pub ReplayError is Shown {
  fn text(self) -> Text {
    place = if @event.line is some(line) { "line {line}: " } else { "" }
    "{place}{@event.apprentice}, {@event.date}: {@reason}"
  }
}

// Replays the events by date, and those of one date in the order given. One refused event fails the
// whole replay, since going on without it could clear someone wrongly. A week's several reports
// must all come before its signature in `events`, and a briefing doesn't count on the day of that
// apprentice's mishap on its machine. A mishap that names no machine is on all of its skill's,
// and one that's written twice is refused.
pub fn replay(take plan: Plan, events: [Event], today: Date) -> Workshop fails ReplayError {
  claim if succeeds { identical(result.plan, old plan) and result.today == today }

  // Each event leaves its mark, whatever comes after it and wherever it stands in the journal.
  claim if succeeds {
    every event in events { event.date <= today and result.has_on_record(event) }
  }

  // Nothing gets on a record without an event that names that apprentice.
  claim if succeeds { result.is_backed_by(events) }

  // An exam date only gives way to that of a reschedule which is dated no earlier.
  claim if succeeds {
    every event in events { result.heeds_exam(event, events) }
  }

  // Where a week has several reports, they all stand above its signature.
  claim if succeeds {
    every at in 0..events.size { not is_late_correction(events, at) }
  }

  // No mishap is counted twice.
  claim if succeeds {
    every at in 0..events.size { not is_repeated_mishap(events, at) }
  }

  // Only one refusal is named, so the order of these three steps shows in the message. A correction
  // below its signature goes first, then the earliest event that can't be recorded, and then a
  // repeated mishap.
  if written.first_late_correction(events) is some(late) {
    fail ReplayError { event: late.event, reason: :report(:already_signed(late.week)) }
  }

  var workshop = Workshop { plan, today }
  var by_date = written.without_void_briefings(events, workshop.plan)
  by_date.sort_by(event => event.date)
  for at, event in by_date {
    invariant every done in by_date[..at] { done.date <= today and workshop.has_on_record(done) }
    invariant workshop.is_backed_by(events)
    invariant every done in by_date[..at] { workshop.heeds_exam(done, events) }

    spec earlier = workshop
    workshop.record(event) catch reason { fail ReplayError { event, reason } }
    prove events.has(event) and not is_void_briefing(event, events, workshop.plan)
    proof if earlier.apprentices.get(event.apprentice) is some(was) {
      stays_backed(was, workshop.apprentices[event.apprentice], event, workshop.plan, events)
    }
  }

  if written.first_repeated_mishap(events) is some(event) {
    fail ReplayError { event, reason: :already_recorded }
  }

  // A briefing that was left out shares its mark with the mishap of its day.
  prove every event in events {
    if is_void_briefing(event, events, workshop.plan) {
      event.date <= today and workshop.has_on_record(event)
    }
  }

  workshop
}

fn Workshop.record(edit self, event: Event) fails Refusal {
  // An event concerns just the apprentice whom it names.
  claim every other: Text {
    other == event.apprentice or identical(@apprentices.get(other), (old @apprentices).get(other))
  }

  // No event erases a signed hour, and only a signature adds any.
  claim every name, earlier in old @apprentices {
    @apprentices.get(name) is some(now) and keeps_hours(earlier, now, event.kind)
  }

  claim every name, now in @apprentices {
    (old @apprentices).has(name) or now.reports.signed.is_empty()
  }

  // An event is refused and changes nothing, or else it's on record.
  claim identical(@plan, old @plan) and @today == old @today
  claim if fails { identical(@apprentices, old @apprentices) }
  claim if succeeds {
    event.date <= @today
      and @apprentices.get(event.apprentice) is some(now)
      and if (old @apprentices).get(event.apprentice) is some(earlier) {
        is_outcome(earlier, now, event, @plan)
      } else {
        is_newly_enrolled(now, event)
      }
  }

  // It stays on record, as long as the events come in the order of their dates.
  claim if succeeds { @has_on_record(event) }
  claim if succeeds {
    every done: Event {
      if done.date <= event.date and (old self).has_on_record(done) { @has_on_record(done) }
    }
  }

  if event.date > @today { fail :after_today(@today) }
  if edit @apprentices.get(event.apprentice) is some(apprentice) {
    return apply(edit apprentice, event, @plan)
  }

  :enrollment(enrollment) = event.kind else fail :not_enrolled
  if enrollment.exam < event.date { fail :exam_before_start(enrollment.exam) }
  @apprentices[event.apprentice] = Apprentice {
    name: event.apprentice,
    started: event.date,
    exam: enrollment.exam,
    as_of: @today,
  }
}

fn apply(edit apprentice: Apprentice, event: Event, plan: Plan) fails Refusal {
  claim keeps_hours(old apprentice, apprentice, event.kind)
  claim if fails {
    identical(apprentice, old apprentice)
  } else {
    is_outcome(old apprentice, apprentice, event, plan)
  }

  claim every done: Event {
    if done.date <= event.date and bears_mark(old apprentice, done, plan) {
      bears_mark(apprentice, done, plan)
    }
  }

  match event.kind {
    :enrollment(_) => fail :already_enrolled
    :reschedule(moved) => {
      if moved.exam < event.date { fail :exam_in_the_past(moved.exam) }
      apprentice.exam = moved.exam
    }
    :report(report) => {
      for entry in report.entries { check_entry(entry, plan, apprentice.started, event.date) }
      apprentice.reports.hand_in(report.week, report.entries) catch e { fail :report(e) }
    }
    :signature(signature) => apprentice.reports.sign(signature.week) catch e { fail :report(e) }
    :briefing(briefing) => {
      check_machine(briefing.machine, plan)
      apprentice.briefings[briefing.machine] = event.date
    }
    :mishap(mishap) => {
      skill = plan.skills.first_where(each_skill => each_skill.name == mishap.skill)
        else fail :unknown_skill(mishap.skill)
      if mishap.machine is some(machine) { check_machine(machine, plan) }

      // allow(slow-guard): mishaps are rare, and each one adds up all the signed hours anyway.
      apprentice.record_mishap(plan, skill, mishap.machines(plan), event.date)
    }
    :school(block) => apprentice.school.push(block)
    :absence(absence) => apprentice.absences.push(absence)
  }
}

fn check_entry(entry: Entry, plan: Plan, started: Date, handed_in: Date) fails Refusal {
  if not plan.has_skill(entry.skill) { fail :unknown_skill(entry.skill) }
  if entry.day < started { fail :work_before_start(entry.day) }
  if entry.day > handed_in { fail :work_not_done_yet(entry.day) }
}

fn check_machine(name: Str, plan: Plan) fails Refusal {
  if not plan.has_machine(name) { fail :unknown_machine(name) }
}

// The rest states the rules for the claims.

pub spec fn Workshop.has_on_record(self, event: Event) -> Bool {
  @apprentices.get(event.apprentice) is some(apprentice) and bears_mark(apprentice, event, @plan)
}

// The mark that an event leaves on a record for good. It's slight for a briefing, which a mishap
// may cancel, and for a report, which another may replace. `heeds_exam` covers the exam's date.
spec fn bears_mark(apprentice: Apprentice, event: Event, plan: Plan) -> Bool {
  opaque
  book = apprentice.reports
  match event.kind {
    :enrollment(_) => apprentice.started == event.date
    :reschedule(moved) => moved.exam >= event.date
    :report(report) =>
      book.unsigned.has(report.week.monday()) or book.signed_weeks.has(report.week.monday())
    :signature(signature) => book.signed_weeks.has(signature.week.monday())
    :briefing(briefing) => has_no_briefing_before(apprentice, briefing.machine, event.date)
    :mishap(mishap) => (any setback in apprentice.setbacks {
      setback.skill == mishap.skill and setback.day == event.date
    })
      and every machine: Text {
        if mishap.is_on(machine, plan) { has_no_briefing_before(apprentice, machine, event.date) }
      }
    :school(block) => apprentice.school.has(block)
    :absence(absence) => apprentice.absences.has(absence)
  }
}

spec fn has_no_briefing_before(apprentice: Apprentice, machine: Str, day: Date) -> Bool {
  if apprentice.briefings.get(machine) is some(given) { given >= day }
}

pub spec fn Workshop.heeds_exam(self, event: Event, events: [Event]) -> Bool {
  exam = match event.kind {
    :enrollment(enrollment) => enrollment.exam
    :reschedule(moved) => moved.exam
    else => return true
  }

  @apprentices.get(event.apprentice) is some(apprentice)
    and (apprentice.exam == exam or any later in events {
      later.apprentice == event.apprentice
        and later.date >= event.date
        and later.kind is :reschedule(moved)
        and moved.exam == apprentice.exam
    })
}

pub spec fn Workshop.is_backed_by(self, events: [Event]) -> Bool {
  every _, apprentice in @apprentices { has_sources(apprentice, events, @plan) }
}

// Each part of the record goes back to events for this apprentice, and a signed hour to two.
spec fn has_sources(apprentice: Apprentice, events: [Event], plan: Plan) -> Bool {
  name = apprentice.name
  book = apprentice.reports
  (every entry in book.signed {
    is_reported(entry, name, events) and is_signed(entry.day.monday(), name, events)
  })
    and (every week, entries in book.unsigned {
      is_handed_in(week, name, events)
        and every entry in entries { is_reported(entry, name, events) }
    })
    and (every week in book.signed_weeks {
      is_handed_in(week, name, events) and is_signed(week, name, events)
    })
    and (every machine, given in apprentice.briefings {
      not has_mishap(name, machine, given, events, plan) and any event in events {
        event.apprentice == name
          and event.date == given
          and event.kind is :briefing(briefing)
          and briefing.machine == machine
      }
    })
    and (every setback in apprentice.setbacks {
      any event in events {
        event.apprentice == name
          and event.date == setback.day
          and event.kind is :mishap(mishap)
          and mishap.skill == setback.skill
      }
    })
    and (every block in apprentice.school {
      any event in events { event.apprentice == name and event.kind == :school(block) }
    })
    and every absence in apprentice.absences {
      any event in events { event.apprentice == name and event.kind == :absence(absence) }
    }
}

spec fn is_reported(entry: Entry, name: Str, events: [Event]) -> Bool {
  any event in events {
    event.apprentice == name and event.kind is :report(report) and report.entries.has(entry)
  }
}

spec fn is_handed_in(week: Date, name: Str, events: [Event]) -> Bool {
  any event in events { is_report_for(week, name, event) }
}

proof fn stays_backed(
  earlier: Apprentice,
  now: Apprentice,
  event: Event,
  plan: Plan,
  events: [Event],
) {
  require events.has(event),
    not is_void_briefing(event, events, plan),
    event.apprentice == earlier.name
  require has_sources(earlier, events, plan), is_outcome(earlier, now, event, plan)

  claim has_sources(now, events, plan)
}

spec fn keeps_hours(earlier: Apprentice, now: Apprentice, kind: Kind) -> Bool {
  had = earlier.reports.signed
  has = now.reports.signed
  if kind is :signature(_) { had.size <= has.size and has[..had.size] == had } else { has == had }
}

spec fn is_newly_enrolled(apprentice: Apprentice, event: Event) -> Bool {
  event.kind is :enrollment(enrollment)
    and apprentice.started == event.date
    and apprentice.exam == enrollment.exam
    and apprentice.reports.unsigned.is_empty()
    and apprentice.reports.signed_weeks.is_empty()
    and apprentice.reports.signed.is_empty()
    and apprentice.briefings.is_empty()
    and apprentice.setbacks.is_empty()
    and apprentice.school.is_empty()
    and apprentice.absences.is_empty()
}

// What each kind of event does to a record, which is otherwise left as it was.
spec fn is_outcome(earlier: Apprentice, now: Apprentice, event: Event, plan: Plan) -> Bool {
  match event.kind {
    :enrollment(_) => false
    :reschedule(moved) =>
      moved.exam >= event.date and identical(now, Apprentice { ..earlier, exam: moved.exam })
    :report(report) => identical(now, Apprentice { ..earlier, reports: now.reports })
      and now.reports.unsigned.get(report.week.monday()) == report.entries
      and now.reports.keeps_other_drafts(earlier.reports, report.week.monday())
      and identical(now.reports.signed_weeks, earlier.reports.signed_weeks)
      and now.reports.signed == earlier.reports.signed
    :signature(signature) => identical(now, Apprentice { ..earlier, reports: now.reports })
      and earlier.reports.unsigned.get(signature.week.monday()) is some(entries)
      and now.reports.signed == earlier.reports.signed + entries
      and now.reports.keeps_other_drafts(earlier.reports, signature.week.monday())
      and every week: Date {
        now.reports.signed_weeks.has(week)
          == (week == signature.week.monday() or earlier.reports.signed_weeks.has(week))
      }
    :briefing(briefing) => identical(now, Apprentice { ..earlier, briefings: now.briefings })
      and now.briefings.get(briefing.machine) == event.date
      and every other: Text {
        other == briefing.machine or now.briefings.get(other) == earlier.briefings.get(other)
      }
    :mishap(mishap) => identical(now, Apprentice {
      ..earlier,
      setbacks: now.setbacks,
      briefings: now.briefings,
    })
      and (any skill in plan.skills {
        skill.name == mishap.skill and now.has_fallen_from(earlier, plan, skill, event.date)
      })
      and every machine: Text {
        now.briefings.get(machine)
          == if mishap.is_on(machine, plan) { none } else { earlier.briefings.get(machine) }
      }
    :school(block) => identical(now, Apprentice { ..earlier, school: now.school })
      and now.school == earlier.school + [block]
    :absence(absence) => identical(now, Apprentice { ..earlier, absences: now.absences })
      and now.absences == earlier.absences + [absence]
  }
}
