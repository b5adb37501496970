// What still blocks an apprentice's final exam.

pub module

import time { Date }
import ./apprentice { Apprentice, PastDay }
import ./plan { Hours, Name, Plan, Skill }
import ./practice { Practice }
import ./reports { signed_hours }

// `hands_on` is what the exam needs beyond `practice`, whether supervised or alone.
pub data MissingPractice { skill: Name, practice: Practice, hands_on: Hours, open_setback: Date? }

pub data Outlook {
  missing_practice: List<MissingPractice>,
  missing_briefings: List<Name>,  // the machines whose briefing won't be current at the exam
  unsigned_weeks: List<Date>,
  missing_weeks: List<Date>,
  workshop_days: Size,  // after today, and before the exam
}

pub fn Outlook.is_ready(self) -> Bool {
  @missing_practice.is_empty()
    and @missing_briefings.is_empty()
    and @unsigned_weeks.is_empty()
    and @missing_weeks.is_empty()
}

// A past day is refused.
pub fn outlook(plan: Plan, apprentice: Apprentice, today: Date) -> Outlook fails PastDay {
  claim succeeds == (today >= apprentice.as_of)
  claim if succeeds {
    result.is_ready()
      == ((every skill in plan.skills { is_practiced(apprentice, skill) })
        and (every machine in plan.machines {
          apprentice.is_briefed(machine, max(today, apprentice.exam))
        })
        and apprentice.reports.unsigned.is_empty()
        and every day in apprentice.started.through(today) {
          not lacks_report(apprentice, day, today)
        })
  }

  // Each skill, briefing and report that's missing is listed, and no other.
  claim if succeeds {
    every skill in plan.skills {
      result.missing_practice.any(missing => missing.skill == skill.name)
        != is_practiced(apprentice, skill)
    }
  }

  claim if succeeds {
    every missing in result.missing_practice {
      any skill in plan.skills { skill.name == missing.skill }
    }
  }

  claim if succeeds {
    lists_all_watching(result.missing_practice, plan, apprentice)
  }

  claim if succeeds {
    result.missing_briefings
      == plan.machines
        .filter(machine => not apprentice.is_briefed(machine, max(today, apprentice.exam)))
        .map(machine => machine.name)
  }

  claim if succeeds {
    every week: Date {
      result.unsigned_weeks.has(week) == apprentice.reports.unsigned.has(week)
    }
  }

  claim if succeeds { are_missing_weeks(result.missing_weeks, apprentice, today) }

  apprentice.check_not_past(today)
  Outlook {
    missing_practice: plan.skills.filter_map(skill => missing_practice(apprentice, skill)),
    missing_briefings: apprentice.missing_briefings(plan, max(today, apprentice.exam)),
    unsigned_weeks: apprentice.reports.unsigned.keys().sorted(),
    missing_weeks: missing_weeks(apprentice, today),
    workshop_days: today.through(apprentice.exam).count(day => {
      today < day < apprentice.exam and is_workshop_day(apprentice, day)
    }),
  }
}

// Prerequisites aren't listed, since the exam needs every skill and each has its own entry.
fn missing_practice(apprentice: Apprentice, skill: Skill) -> MissingPractice? {
  claim (result is none) == is_practiced(apprentice, skill)
  claim if result is some(missing) { missing.skill == skill.name }
  claim (result is some(missing) and missing.practice.watching > 0)
    != apprentice.has_watched_enough(skill)

  practice = apprentice.practice_left(skill)
  done = apprentice.reports.tally(skill.name)
  unpracticed = max(skill.exam_hours - done.supervised - done.alone, 0)
  hands_on = max(unpracticed - practice.supervised, 0)
  if practice.stage() == :alone and hands_on == 0 { return none }
  MissingPractice {
    skill: skill.name,
    practice,
    hands_on,
    open_setback: apprentice.open_setback(skill),
  }
}

// A report is due for each week that is over and had a workshop day.
fn missing_weeks(apprentice: Apprentice, today: Date) -> List<Date> {
  claim are_missing_weeks(result, apprentice, today)

  book = apprentice.reports
  var weeks = List<Date>()
  days = apprentice.started.through(today)
  for at, day in days {
    invariant every done in days[..at] {
      if lacks_report(apprentice, done, today) { weeks.has(done.monday()) }
    }

    week = day.monday()
    is_due = day < today.monday() and is_workshop_day(apprentice, day)
    is_handed_in = book.signed_weeks.has(week) or book.unsigned.has(week)
    prove (is_due and not is_handed_in) == lacks_report(apprentice, day, today)
    if is_due and not is_handed_in and weeks.last() != week { weeks.push(week) }
  }

  weeks
}

fn is_workshop_day(apprentice: Apprentice, day: Date) -> Bool {
  day.weekday() <= 5 and not apprentice.is_at_school(day) and not apprentice.is_absent(day)
}

internal spec fn is_practiced(apprentice: Apprentice, skill: Skill) -> Bool {
  signed = apprentice.reports.signed
  apprentice.has_the_hours(skill)
    and signed_hours(signed, skill.name, :supervised, none)
        + signed_hours(signed, skill.name, :alone, none)
      >= skill.exam_hours
}

// Hours of watching are listed for just the skills that haven't been watched enough.
internal spec fn lists_all_watching(
  missing: [MissingPractice],
  plan: Plan,
  apprentice: Apprentice,
) -> Bool {
  (every left in missing {
    if left.practice.watching > 0 {
      any skill in plan.skills {
        skill.name == left.skill and not apprentice.has_watched_enough(skill)
      }
    }
  })
    and every skill in plan.skills {
      apprentice.has_watched_enough(skill)
        or any left in missing { left.skill == skill.name and left.practice.watching > 0 }
    }
}

spec fn are_missing_weeks(weeks: [Date], apprentice: Apprentice, today: Date) -> Bool {
  days = apprentice.started.through(today)
  (every day in days {
    if lacks_report(apprentice, day, today) { weeks.has(day.monday()) }
  })
    and every week in weeks {
      any day in days {
        day.monday() == week and lacks_report(apprentice, day, today)
      }
    }
}

// The day was a workshop day of a week that is over, and no report for that week has been handed
// in.
spec fn lacks_report(apprentice: Apprentice, day: Date, today: Date) -> Bool {
  opaque
  day < today.monday()
    and day.weekday() <= 5
    and not apprentice.is_away(day)
    and not apprentice.reports.signed_weeks.has(day.monday())
    and not apprentice.reports.unsigned.has(day.monday())
}
