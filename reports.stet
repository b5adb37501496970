// One apprentice's book of weekly reports. Only this module can turn reported hours into signed
// ones.

pub module

import json { Json }
import time { Date }
import ./plan { Hours, Name }

// How closely work is supervised, from the least freedom to the most.
pub type Level = watching | supervised | alone

pub type DailyHours = Hours where 0 < it <= 24, "must be more than 0 and at most 24"

// A line of a report. It names one skill, so work that trains two has to be split between them.
pub data Entry { day: Date, skill: Name, mode: Level, hours: DailyHours, note: Text = "" }

pub Entry is Json

// A skill's signed hours, by how they were worked.
pub data Tally { watching: Hours = 0, supervised: Hours = 0, alone: Hours = 0 }
  where watching >= 0 and supervised >= 0 and alone >= 0

// A week is known by its Monday.
pub type ReportBook {
  pub readonly unsigned: Map<Date, List<Entry>> = Map(),
  pub readonly signed_weeks: Set<Date> = Set(),
  pub readonly signed: List<Entry> = [],
}
  // A day's work is either waiting or signed, so it can't be counted a second time.
  claim every week, entries in @unsigned {
    not @signed_weeks.has(week) and every entry in entries { entry.day.monday() == week }
  }
  claim every entry in @signed { @signed_weeks.has(entry.day.monday()) }

pub type ReportError =
  | already_signed(week: Date)
  | not_handed_in(week: Date)
  | outside_week(day: Date, week: Date)
  | day_too_long(day: Date)

pub ReportError is Shown {
  fn text(self) -> Text {
    match self {
      :already_signed(week) => "the report for the week of {week} is already signed"
      :not_handed_in(week) => "there is no report for the week of {week} to sign"
      :outside_week(day, week) => "{day} isn't in the week of {week}"
      :day_too_long(day) => "more than 24 hours are reported for {day}"
    }
  }
}

pub fn ReportBook.new() -> ReportBook { ReportBook {} }

// Files a report for signing, in place of any earlier draft for that week.
pub fn ReportBook.hand_in(edit self, day_in_week: Date, entries: [Entry]) fails ReportError {
  claim @signed == old @signed and identical(@signed_weeks, old @signed_weeks)
  claim if fails { identical(self, old self) }
  claim if succeeds {
    @unsigned.get(day_in_week.monday()) is some(filed) and filed == entries
  }

  claim @keeps_other_drafts(old self, day_in_week.monday())

  week = day_in_week.monday()
  if @signed_weeks.has(week) { fail ReportError.already_signed(week) }
  if entries.first_where(entry => entry.day.monday() != week) is some(stray) {
    fail ReportError.outside_week(stray.day, week)
  }

  if overfull_day(entries) is some(day) { fail ReportError.day_too_long(day) }
  @unsigned[week] = copy entries
}

// Makes a week's hours count. A signed report is final.
pub fn ReportBook.sign(edit self, day_in_week: Date) fails ReportError {
  claim succeeds == (old @unsigned).has(day_in_week.monday())
  claim if fails { identical(self, old self) }
  claim if succeeds {
    @signed == old @signed + (old @unsigned)[day_in_week.monday()]
  }

  claim if succeeds {
    every week: Date {
      @signed_weeks.has(week) == (week == day_in_week.monday() or (old @signed_weeks).has(week))
    }
  }

  claim @keeps_other_drafts(old self, day_in_week.monday())

  // No day that already had signed hours gets more.
  claim every added in @signed[(old @signed).size..] {
    every earlier in old @signed { earlier.day != added.day }
  }

  week = day_in_week.monday()
  if @signed_weeks.has(week) { fail ReportError.already_signed(week) }
  entries = @unsigned.swap_remove(week) else fail ReportError.not_handed_in(week)
  @signed.append(entries)
  _ = @signed_weeks.add(week)
}

// Adds up a skill's signed hours. With `after`, only work on later days counts.
pub fn ReportBook.tally(self, skill: Str, after: Date? = none) -> Tally {
  claim result.watching == signed_hours(@signed, skill, :watching, after)
  claim result.supervised == signed_hours(@signed, skill, :supervised, after)
  claim result.alone == signed_hours(@signed, skill, :alone, after)

  var tally = Tally {}
  for entry in @signed {
    if entry.skill != skill or (after is some(day) and entry.day <= day) { continue }
    match entry.mode {
      :watching => tally.watching += entry.hours
      :supervised => tally.supervised += entry.hours
      :alone => tally.alone += entry.hours
    }
  }

  tally
}

pub spec fn signed_hours(signed: [Entry], skill: Str, mode: Level, after: Date?) -> Hours {
  signed.sum(entry => {
    is_in_time = if after is some(day) { entry.day > day } else { true }
    if entry.skill == skill and entry.mode == mode and is_in_time { entry.hours } else { 0 }
  })
}

pub spec fn ReportBook.keeps_other_drafts(self, earlier: ReportBook, week: Date) -> Bool {
  every other: Date {
    other == week or @unsigned.get(other) == earlier.unsigned.get(other)
  }
}

fn overfull_day(entries: [Entry]) -> Date? {
  var totals = Map<Date, Hours>()
  for entry in entries {
    edit total = totals.get_or_insert(entry.day, 0)
    total += entry.hours
    if total > 24 { return entry.day }
  }

  none
}
