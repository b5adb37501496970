// The rules about the journal as it's written, which compare one line with others. No record could
// show these, so `workshop.replay` asks for them apart from replaying the events.
import time { Date }
import ./journal { Event, Mishap }
import ./plan { Plan }

internal data LateCorrection { event: Event, week: Date }

// A correction below a signature isn't what the master signed, even if it's dated earlier. A week's
// only report may stand there, since paper gets typed in late.
internal fn first_late_correction(events: [Event]) -> LateCorrection? {
  claim (result is none) == every at in 0..events.size { not is_late_correction(events, at) }

  var report_counts = Map<(Text, Date), Int>()
  for at, event in events {
    invariant every name: Text, week: Date {
      (report_counts.get((name, week)) else 0)
        == events[..at].count(other => is_report_for(week, name, other))
    }

    if event.kind is :report(report) {
      report_counts.increment((event.apprentice, report.week.monday()))
    }
  }

  var signed = Set<(Text, Date)>()
  for at, event in events {
    invariant every name: Text, week: Date {
      signed.has((name, week)) == is_signed(week, name, events[..at])
    }

    invariant every done in 0..at { not is_late_correction(events, done) }

    match event.kind {
      :signature(signature) => signed.add((event.apprentice, signature.week.monday()))
      :report(report) => {
        week = report.week.monday()
        key: (Text, Date) = (event.apprentice, week)
        is_late = signed.has(key) and report_counts[key] > 1

        // Without this step, the proof takes a long search.
        prove is_late == is_late_correction(events, at)
        if is_late { return LateCorrection { event, week } }
      }
      else => {}
    }
  }

  none
}

// Whether the event is one of several reports for a week, and stands below that week's signature.
internal spec fn is_late_correction(events: [Event], at: Int) -> Bool {
  name = events[at].apprentice
  events[at].kind is :report(report)
    and is_signed(report.week.monday(), name, events[..at])
    and events.count(other => is_report_for(report.week.monday(), name, other)) > 1
}

internal spec fn is_report_for(week: Date, name: Str, event: Event) -> Bool {
  event.apprentice == name and event.kind is :report(report) and report.week.monday() == week
}

internal spec fn is_signed(week: Date, name: Str, events: [Event]) -> Bool {
  any event in events {
    event.apprentice == name
      and event.kind is :signature(signature)
      and signature.week.monday() == week
  }
}

// A mishap that's typed in twice would cost two stages. It's refused, and not skipped, since two
// real ones may have been written alike.
internal fn first_repeated_mishap(events: [Event]) -> Event? {
  claim (result is none) == every at in 0..events.size { not is_repeated_mishap(events, at) }

  var recorded = Set<(Text, Date, Mishap)>()
  for at, event in events {
    invariant every name: Text, day: Date, mishap: Mishap {
      recorded.has((name, day, mishap)) == any above in events[..at] {
        above.date == day and above.apprentice == name and above.kind == :mishap(mishap)
      }
    }

    invariant every done in 0..at { not is_repeated_mishap(events, done) }

    :mishap(mishap) = event.kind else continue
    key: (Text, Date, Mishap) = (event.apprentice, event.date, mishap)
    if recorded.has(key) { return event }
    recorded.add(key)
  }

  none
}

// Whether the event is a mishap that differs from one above it in nothing but its line.
internal spec fn is_repeated_mishap(events: [Event], at: Int) -> Bool {
  event = events[at]
  event.kind is :mishap(_) and any above in events[..at] {
    above.date == event.date and above.apprentice == event.apprentice and above.kind == event.kind
  }
}

// The journal has no times of day, so a briefing on the day of a mishap on its machine may have
// come before it, and doesn't count.
internal fn without_void_briefings(events: [Event], plan: Plan) -> List<Event> {
  claim every event: Event {
    result.has(event) == (events.has(event) and not is_void_briefing(event, events, plan))
  }

  var mishaps = Set<(Text, Text, Date)>()
  for at, event in events {
    invariant every name: Text, machine: Text, day: Date {
      mishaps.has((name, machine, day)) == has_mishap(name, machine, day, events[..at], plan)
    }

    if event.kind is :mishap(mishap) {
      machines = mishap.machines(plan)
      for done, involved in machines {
        invariant every name: Text, machine: Text, day: Date {
          mishaps.has((name, machine, day))
            == (has_mishap(name, machine, day, events[..at], plan)
              or (name == event.apprentice
                and day == event.date
                and machines[..done].any(listed => listed == machine)))
        }

        mishaps.add((event.apprentice, involved, event.date))
      }
    }
  }

  events.filter(event => {
    :briefing(briefing) = event.kind else return true
    not mishaps.has((event.apprentice, briefing.machine, event.date))
  })
}

internal spec fn is_void_briefing(event: Event, events: [Event], plan: Plan) -> Bool {
  event.kind is :briefing(briefing)
    and has_mishap(event.apprentice, briefing.machine, event.date, events, plan)
}

internal spec fn has_mishap(
  name: Str,
  machine: Str,
  day: Date,
  events: [Event],
  plan: Plan,
) -> Bool {
  any event in events {
    event.apprentice == name
      and event.date == day
      and event.kind is :mishap(mishap)
      and mishap.is_on(machine, plan)
  }
}
