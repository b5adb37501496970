import ./apprentice { PastDay }
import ./clearance
import ./exam
import ./fixtures {
  absence, briefing, day, enrollment, entry, given_to, mishap, report, reschedule, school,
  signature, small_plan,
}
import ./plan { Hours }
import ./reports { Level }

// Lena may plane alone from day 4.
fn lena_planes() -> List<Event> {
  [
    enrollment(0),
    briefing(0, "saw"),
    briefing(0, "planer"),
    report(4, 0, [entry(0, "planing", :supervised, 6)]),
    signature(4, 0),
  ]
}

fn planing_level(events: [Event], name: Str = "Lena") -> Level {
  workshop = replay(small_plan(), events, day(100))
  clearance.for_skills(workshop.plan, workshop.apprentices[name], day(100))[3].level
}

test "a report counts from its signature, and only for its apprentice" {
  expect planing_level(lena_planes()[..4]) == :watching
  expect planing_level(lena_planes()) == :alone

  jonas = given_to("Jonas", lena_planes()[..3])
  expect planing_level(lena_planes() + jonas, "Jonas") == :watching
}

test "a mishap that's written down late takes its place by date" {
  recovery = lena_planes() + [
    briefing(10, "saw"),
    briefing(10, "planer"),
    report(11, 7, [entry(9, "planing", :supervised, 3)]),
    signature(11, 7),
  ]

  expect planing_level(recovery + [mishap(8, "planing")]) == :alone
  expect planing_level(recovery + [mishap(9, "planing")]) == :supervised
}

test "a briefing on the day of a mishap doesn't count, wherever it's listed" {
  accident = mishap(8, "planing", "planer")
  expect planing_level(lena_planes() + [accident, briefing(8, "planer")]) == :watching
  expect planing_level(lena_planes() + [briefing(8, "planer"), accident]) == :watching
  expect planing_level(lena_planes() + [accident, briefing(9, "planer")]) == :supervised
}

test "a briefing that doesn't count isn't refused, even above the enrollment" {
  events: List<Event> = [enrollment(0), mishap(0, "planing", "saw")]
  expect replayed([briefing(0, "saw")] + events) == replay(small_plan(), events, day(21))
  expect error_of([briefing(0, "planer")] + events)?.reason == :not_enrolled
}

// Until day 4 the report wasn't signed, and Lena could only watch.
test "a day before the replay's own is refused, so no hour counts before it was signed" {
  shop = replay(small_plan(), lena_planes(), day(21))
  lena = shop.apprentices["Lena"]
  asked = day(each(-1, 1, 20))
  expect clearance.for_skills(shop.plan, lena, asked) fails PastDay { .. }
  expect clearance.for_machines(shop.plan, lena, asked) fails PastDay { .. }
  expect exam.outlook(shop.plan, lena, asked) fails PastDay { .. }
}

test "the replay's own day is answered, and so are later ones" {
  shop = replay(small_plan(), lena_planes(), day(21))
  lena = shop.apprentices["Lena"]
  asked = day(each(21, 22))
  expect clearance.for_skills(shop.plan, lena, asked)[3].level == :alone
  expect clearance.for_machines(shop.plan, lena, asked)[1].level == :alone
  expect exam.outlook(shop.plan, lena, asked).missing_weeks == [day(7), day(14)]
}

fn refusal_of(event: Event) -> Refusal? {
  _ = replay(small_plan(), lena_planes() + [event], day(100)) catch e {
    expect e.event == event
    return e.reason
  }

  none
}

test "an event that can't have happened fails the replay" {
  expect refusal_of(briefing(100, "saw")) is none
  expect refusal_of(briefing(101, "saw")) == :after_today(day(100))
  expect refusal_of(briefing(-1, "saw")) == :not_enrolled
  expect refusal_of(enrollment(1)) == :already_enrolled
  expect refusal_of(given_to("Jonas", [enrollment(71)])[0]) == :exam_before_start(day(70))
  expect refusal_of(reschedule(-1, 70)) == :not_enrolled
  expect refusal_of(reschedule(9, 8)) == :exam_in_the_past(day(8))
  expect refusal_of(reschedule(9, 9)) is none
  expect refusal_of(briefing(1, "lathe")) == :unknown_machine("lathe")
  expect refusal_of(mishap(1, "planing", "lathe")) == :unknown_machine("lathe")
  expect refusal_of(mishap(1, "turning")) == :unknown_skill("turning")
  expect refusal_of(report(8, 7, [entry(7, "turning", :alone, 1)])) == :unknown_skill("turning")
  expect refusal_of(report(8, -1, [entry(-1, "planing", :alone, 1)])) == :work_before_start(day(-1))
  expect refusal_of(report(8, 7, [entry(9, "planing", :alone, 1)])) == :work_not_done_yet(day(9))
  expect refusal_of(report(8, 0, [])) == :report(:already_signed(day(0)))
  expect refusal_of(signature(3, 0)) == :report(:not_handed_in(day(0)))
}

test "of several reschedules the last by date counts, and of one date's the lowest" {
  moves: List<Event> = [reschedule(9, 90), reschedule(9, 30), reschedule(8, 80)]
  expect replay(small_plan(), lena_planes() + moves, day(21)).apprentices["Lena"].exam == day(30)
}

test "of several reports above the signature, the last by date counts" {
  enough = report(5, 0, [entry(0, "planing", :supervised, 6)])
  expect planing_level(lena_planes()[..3] + [enough, report(4, 0, []), signature(7, 0)]) == :alone
  expect planing_level(lena_planes()[..3] + [report(6, 0, []), enough, signature(7, 0)])
    == :watching
}

test "of several reports below the signature, the first in the journal is blamed" {
  above = each(0, 1)
  first = report(each(3, 4, 6), 2, [])
  events = lena_planes()[..3 + above] + [signature(4, 0), first, report(each(2, 5), 0, [])]
  expect error_of(events) == ReplayError { event: first, reason: :report(:already_signed(day(0))) }
}

// The rest draws journals from so few names, days and weeks that their lines often meet.

type Person = lena | jonas
type Week = Int where 0 <= it <= 1
type Weekday = Int where 0 <= it <= 6
type Delay = Int where 0 <= it <= 3
type Tool = saw | planer

type Deed =
  | report(Week, Weekday, hours: Weekday)
  | signature(Week, Weekday)
  | briefing(Tool)
  | mishap(Tool?)
  | school
  | absence
  | reschedule(Weekday)

data Line { person: Person, delay: Delay, deed: Deed }

// Lines are dated from day 14 on, when both weeks are over. Each mishap has a note of its own.
fn Line.event(self, number: Int) -> Event {
  date = 14 + @delay
  unnamed = match @deed {
    :report(week, weekday, 0) => report(date, week * 7 + weekday, [])
    :report(week, weekday, hours) =>
      report(date, week * 7 + weekday, [entry(week * 7, "planing", :supervised, Hours(hours))])
    :signature(week, weekday) => signature(date, week * 7 + weekday)
    :briefing(tool) => briefing(date, tool.name)
    :mishap(tool) => mishap(date, "planing", tool.map(used => Name(used.name)), "line {number}")
    :school => school(date, date, date)
    :absence => absence(date, date, date)
    :reschedule(days) => reschedule(date, date + days)
  }

  given_to(@person.name, [Event { ..unnamed, line: number }])[0]
}

fn enrollments() -> List<Event> {
  Person.all.flat_map(person => given_to(person.name, [enrollment(0)]))
}

fn replayed(events: [Event]) -> Workshop? {
  replay(small_plan(), events, day(21)) catch _ { none }
}

fn error_of(events: [Event]) -> ReplayError? {
  _ = replay(small_plan(), events, day(21)) catch e { return e }
  none
}

test "no line added to the end replaces or removes hours that were signed" (lines: List<Line>) {
  var events = enrollments(), before = replay(small_plan(), events, day(21))
  for at, line in lines {
    after = replayed(events + [line.event(at + 1)]) else continue
    for name, apprentice in before.apprentices {
      for week in apprentice.reports.signed_weeks {
        expect after.apprentices[name].reports.signed.filter(done => done.day.monday() == week)
          == apprentice.reports.signed.filter(done => done.day.monday() == week)
      }
    }

    events.push(line.event(at + 1))
    before = after
  }
}

// Whether this is one of several reports for a week, and stands below that week's signature.
fn is_misplaced(lines: [Line], at: Int) -> Bool {
  :report(week, _, _) = lines[at].deed else return false
  person = lines[at].person
  lines.count(line => line.person == person and line.deed is :report(its, _, _) and its == week) > 1
    and lines[..at].any(line => {
      line.person == person and line.deed is :signature(its, _) and its == week
    })
}

test "the first misplaced report is refused, and otherwise just the dates decide" (
  lines: List<Line>,
) {
  var written = List<Event>()
  for at, line in lines {
    written.push(line.event(at + 1))
    events = enrollments() + written
    misplaced = List.filled_by(at + 1, place => is_misplaced(lines[..at + 1], place)).find(true)
    if misplaced is some(first) and written[first].kind is :report(late) {
      expect error_of(events) == ReplayError {
        event: written[first],
        reason: :report(:already_signed(late.week.monday())),
      }
    } else {
      expect replayed(events) == replayed(events.sorted_by(event => event.date))
    }
  }
}

// The mishaps are in planing, which uses both machines.
test "a machine's briefing is the last one that's dated after each of one's mishaps on it" (
  drawn: List<Line>,
) {
  lines = drawn.filter(line => line.deed is :briefing(_) | :mishap(_))
  events = List.filled_by(lines.size, at => lines[at].event(at + 1))
  shop = replay(small_plan(), enrollments() + events, day(21))
  for person in Person.all {
    own = lines.filter(line => line.person == person)
    for tool in Tool.all {
      mishaps = own.filter(line => line.deed == :mishap(tool) or line.deed == :mishap(none))
      fresh = own.filter(line => {
        line.deed == :briefing(tool) and mishaps.all(accident => accident.delay < line.delay)
      })

      expect shop.apprentices[person.name].briefings.get(tool.name)
        == fresh.map(line => day(14 + line.delay)).max()
    }
  }
}

type Note = blank | kickback | padded

data Slip { person: Person, is_late: Bool, is_ripping: Bool, tool: Tool?, note: Note }

// Ripping uses just the saw, so some of these differ only in whether they name it.
fn Slip.event(self, line: Int) -> Event {
  skill: Name = if @is_ripping { "ripping" } else { "planing" }
  note = match @note {
    :blank => ""
    :kickback => "kickback"
    :padded => "kickback "
  }

  unnamed = mishap(14 + Int(@is_late), skill, @tool.map(tool => Name(tool.name)), note)
  given_to(@person.name, [Event { ..unnamed, line }])[0]
}

test "each mishap counts once, and the first line that repeats one is refused" (slips: List<Slip>) {
  var events = enrollments(), recorded = List<Slip>()
  for at, slip in slips {
    written = slip.event(at + 1)
    if recorded.has(slip) {
      expect error_of(events + [written, slips[0].event(at + 2)])
        == ReplayError { event: written, reason: :already_recorded }
    } else {
      events.push(written)
      recorded.push(slip)
    }
  }

  shop = replay(small_plan(), events, day(21))
  for person in Person.all {
    expect shop.apprentices[person.name].setbacks.size
      == recorded.count(slip => slip.person == person)
  }
}
