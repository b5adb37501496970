// Values that several modules' tests share.
import time { Date }
import ./plan { Machine, Name, Skill }
import ./reports { DailyHours, Entry, Level }

// Day 0 is Monday, 7 September 2026.
pub fn day(number: Int) -> Date {
  Date { year: 2026, month: 9, day: 7 }.plus_days(number) else panic("tests stay near 2026")
}

pub fn entry(number: Int, skill: Name, mode: Level, hours: DailyHours) -> Entry {
  Entry { day: day(number), skill, mode, hours }
}

pub fn machine(name: Name) -> Machine { Machine { name, briefing_months: 6 } }

// A skill that takes 2 hours of watching and 4 of supervised work.
pub fn skill(name: Name, requires: [Name] = [], machines: [Name] = []) -> Skill {
  Skill {
    name,
    requires,
    machines,
    watching_hours: 2,
    supervised_hours: 4,
    recovery_hours: 3,
    exam_hours: 10,
  }
}
