// Values that several modules' tests share.
import time { Date }
import ./apprentice { Absence, Apprentice, SchoolBlock }
import ./journal { Briefing, Enrollment, Event, Kind, Mishap, Report, Reschedule, Signature }
import ./plan { Draft, Machine, Name, Plan, Skill }
import ./reports { DailyHours, Entry, Level }

// Day 0 is Monday, 7 September 2026.
pub fn day(number: Int) -> Date {
  Date { year: 2026, month: 9, day: 7 }.plus_days(number) else panic("tests stay near 2026")
}

pub fn entry(number: Int, skill: Name, mode: Level, hours: DailyHours) -> Entry {
  Entry { day: day(number), skill, mode, hours }
}

pub fn machine(name: Name) -> Machine { Machine { name, briefing_months: 6 } }

// A skill that takes 2 hours of watching and 4 of supervised work.
pub fn skill(name: Name, requires: [Name] = [], machines: [Name] = []) -> Skill {
  Skill {
    name,
    requires,
    machines,
    watching_hours: 2,
    supervised_hours: 4,
    recovery_hours: 3,
    exam_hours: 10,
  }
}

// Marking leads to ripping, which leads to joinery. Planing stands alone.
pub fn small_plan() -> Plan {
  skills: List<Skill> = [
    skill("marking"),
    skill("ripping", ["marking"], ["saw"]),
    skill("joinery", ["ripping"]),
    skill("planing", machines: ["saw", "planer"]),
  ]

  Plan.new(Draft { machines: [machine("saw"), machine("planer")], skills }) catch e { panic("{e}") }
}

// Starts on day 0, and has her exam on day 70.
pub fn lena() -> Apprentice {
  Apprentice { name: "Lena", started: day(0), exam: day(70), as_of: day(0) }
}

// Hands in one week's entries, and has them signed.
pub fn work(edit apprentice: Apprentice, entries: [Entry]) {
  apprentice.reports.hand_in(entries[0].day, entries)
  apprentice.reports.sign(entries[0].day)
}

// Does just enough on one day to work alone at a skill.
pub fn learn(edit apprentice: Apprentice, number: Int, name: Name) {
  work(edit apprentice, [entry(number, name, :watching, 2), entry(number, name, :supervised, 4)])
}

// These make events for Lena's journal. The first argument is the day of the event.

pub fn event(number: Int, kind: Kind) -> Event {
  Event { date: day(number), apprentice: "Lena", kind }
}

pub fn enrollment(number: Int, exam: Int = 70) -> Event {
  event(number, :enrollment(Enrollment { exam: day(exam) }))
}

pub fn reschedule(number: Int, exam: Int) -> Event {
  event(number, :reschedule(Reschedule { exam: day(exam) }))
}

pub fn report(number: Int, week: Int, entries: [Entry]) -> Event {
  event(number, :report(Report { week: day(week), entries }))
}

pub fn signature(number: Int, week: Int) -> Event {
  event(number, :signature(Signature { week: day(week) }))
}

pub fn briefing(number: Int, name: Name) -> Event {
  event(number, :briefing(Briefing { machine: name }))
}

pub fn mishap(number: Int, name: Name, machine: Name? = none, note: Str = "") -> Event {
  event(number, :mishap(Mishap { skill: name, machine, note }))
}

pub fn school(number: Int, from: Int, through: Int) -> Event {
  event(number, :school(SchoolBlock { from: day(from), through: day(through) }))
}

pub fn absence(number: Int, from: Int, through: Int) -> Event {
  event(number, :absence(Absence { from: day(from), through: day(through) }))
}

// The same events, for someone other than Lena.
pub fn given_to(name: Name, events: [Event]) -> List<Event> {
  events.map(own => Event { ..own, apprentice: name })
}
