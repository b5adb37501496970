import ./apprentice { PastDay }
import ./clearance
import ./exam
import ./fixtures {
  absence, briefing, day, enrollment, entry, given_to, mishap, report, reschedule, school,
  signature, small_plan,
}
import ./plan { Hours, Name }
import ./reports { Level }

// Lena may plane alone from day 4.
fn lena_planes() -> List<Event> {
  [
    enrollment(0),
    briefing(0, "saw"),
    briefing(0, "planer"),
    report(4, 0, [entry(0, "planing", :supervised, 6)]),
    signature(4, 0),
  ]
}

fn replayed(events: [Event], today: Int = 21) -> Workshop {
  replay(small_plan(), events, day(today))
}

fn planing_level(events: [Event], name: Str = "Lena") -> Level {
  workshop = replayed(events, today: 100)
  clearance.for_skills(workshop.plan, workshop.apprentices[name], day(100))[3].level
}

test "a report counts from its signature, and only for its apprentice" {
  expect planing_level(lena_planes()[..4]) == :watching
  expect planing_level(lena_planes()) == :alone

  jonas = given_to("Jonas", lena_planes()[..3])
  expect planing_level(lena_planes() + jonas, "Jonas") == :watching
}

test "a mishap that's written down late takes its place by date" {
  recovery = lena_planes() + [
    briefing(10, "saw"),
    briefing(10, "planer"),
    report(11, 7, [entry(9, "planing", :supervised, 3)]),
    signature(11, 7),
  ]

  expect planing_level(recovery + [mishap(8, "planing")]) == :alone
  expect planing_level(recovery + [mishap(9, "planing")]) == :supervised
}

test "a briefing on the day of a mishap doesn't count, wherever it's listed" {
  accident = mishap(8, "planing", "planer")
  expect planing_level(lena_planes() + [accident, briefing(8, "planer")]) == :watching
  expect planing_level(lena_planes() + [briefing(8, "planer"), accident]) == :watching
  expect planing_level(lena_planes() + [accident, briefing(9, "planer")]) == :supervised
}

test "a briefing that doesn't count isn't refused, even above the enrollment" {
  events: List<Event> = [enrollment(0), mishap(0, "planing", "saw")]
  expect replayed([briefing(0, "saw")] + events) == replayed(events)
  expect replayed([briefing(0, "planer")] + events) fails ReplayError { reason: :not_enrolled, .. }
}

// The briefing would be refused first if it counted.
test "a mishap is on the machine that it names, even if its skill is unknown" {
  events: List<Event> = [briefing(0, "saw"), enrollment(0), mishap(0, "turning", "saw")]
  expect replayed(events) fails ReplayError { reason: :unknown_skill("turning"), .. }
}

// Until day 4 the report wasn't signed, and Lena could only watch.
test "a day before the replay's own is refused, so no hour counts before it was signed" {
  shop = replayed(lena_planes())
  lena = shop.apprentices["Lena"]
  asked = day(each(-1, 1, 20))
  expect clearance.for_skills(shop.plan, lena, asked) fails PastDay { .. }
  expect clearance.for_machines(shop.plan, lena, asked) fails PastDay { .. }
  expect exam.outlook(shop.plan, lena, asked) fails PastDay { .. }
}

test "the replay's own day is answered, and so are later ones" {
  shop = replayed(lena_planes())
  lena = shop.apprentices["Lena"]
  asked = day(each(21, 22))
  expect clearance.for_skills(shop.plan, lena, asked)[3].level == :alone
  expect clearance.for_machines(shop.plan, lena, asked)[1].level == :alone
  expect exam.outlook(shop.plan, lena, asked).missing_weeks == [day(7), day(14)]
}

test "an event that can't have happened fails the replay" {
  cases: List<(Event, Refusal)> = [
    (briefing(101, "saw"), :after_today(day(100))),
    (briefing(-1, "saw"), :not_enrolled),
    (enrollment(1), :already_enrolled),
    (given_to("Jonas", [enrollment(71)])[0], :exam_before_start(day(70))),
    (reschedule(-1, 70), :not_enrolled),
    (reschedule(9, 8), :exam_in_the_past(day(8))),
    (briefing(1, "lathe"), :unknown_machine("lathe")),
    (mishap(1, "planing", "lathe"), :unknown_machine("lathe")),
    (mishap(1, "turning"), :unknown_skill("turning")),
    (report(8, 7, [entry(7, "turning", :alone, 1)]), :unknown_skill("turning")),
    (report(8, -1, [entry(-1, "planing", :alone, 1)]), :work_before_start(day(-1))),
    (report(8, 7, [entry(9, "planing", :alone, 1)]), :work_not_done_yet(day(9))),
    (report(8, 0, []), :report(:already_signed(day(0)))),
    (signature(3, 0), :report(:not_handed_in(day(0)))),
  ]

  (event, reason) = each(cases)
  expect replayed(lena_planes() + [event], today: 100) fails ReplayError { event, reason }
}

test "an event may be dated today, and may move an exam to its own day" {
  event = each(briefing(100, "saw"), reschedule(9, 9))
  expect replayed(lena_planes() + [event], today: 100) succeeds
}

test "of several reschedules the last by date counts, and of one date's the lowest" {
  moves: List<Event> = [reschedule(9, 90), reschedule(9, 30), reschedule(8, 80)]
  expect replayed(lena_planes() + moves).apprentices["Lena"].exam == day(30)
}

test "of several reports above the signature, the last by date counts" {
  enough = report(5, 0, [entry(0, "planing", :supervised, 6)])
  expect planing_level(lena_planes()[..3] + [enough, report(4, 0, []), signature(7, 0)]) == :alone
  expect planing_level(lena_planes()[..3] + [report(6, 0, []), enough, signature(7, 0)])
    == :watching
}

test "of several reports below the signature, the first in the journal is blamed" {
  above = each(0, 1)
  first = report(each(3, 4, 6), 2, [])
  events = lena_planes()[..3 + above] + [signature(4, 0), first, report(each(2, 5), 0, [])]
  expect replayed(events) fails ReplayError {
    event: first,
    reason: :report(:already_signed(day(0))),
  }
}

// The rest draws journals from so few names, days and weeks that their lines often meet.

type Person = lena | jonas
type Week = Int where 0 <= it <= 1
type Weekday = Int where 0 <= it <= 6
type Delay = Int where 0 <= it <= 3
type Tool = saw | planer

// Ripping uses just the saw, so some mishaps differ only in whether they name it. Planing uses
// both.
type Topic = planing | ripping

type Deed =
  | report(Week, Weekday, hours: Weekday)
  | signature(Week, Weekday)
  | briefing(Tool)
  | mishap(Topic, Tool?)
  | school
  | absence
  | reschedule(Weekday)

data Line { person: Person, delay: Delay, deed: Deed }

// Lines are dated from day 14 on, when both weeks are over. With no `note`, a mishap gets one of
// its own, and so repeats no other.
fn Line.event(self, number: Int, note: Note? = none) -> Event {
  date = 14 + @delay
  unnamed = match @deed {
    :report(week, weekday, 0) => report(date, week * 7 + weekday, [])
    :report(week, weekday, hours) =>
      report(date, week * 7 + weekday, [entry(week * 7, "planing", :supervised, Hours(hours))])
    :signature(week, weekday) => signature(date, week * 7 + weekday)
    :briefing(tool) => briefing(date, tool.name)
    :mishap(topic, tool) => {
      text: Text = if note is some(shared) { shared.text } else { "line {number}" }
      mishap(date, topic.name, tool.map(used => Name(used.name)), text)
    }
    :school => school(date, date, date)
    :absence => absence(date, date, date)
    :reschedule(days) => reschedule(date, date + days)
  }

  given_to(@person.name, [Event { ..unnamed, line: number }])[0]
}

fn enrollments() -> List<Event> {
  Person.all.flat_map(person => given_to(person.name, [enrollment(0)]))
}

test "no line added to the end replaces or removes hours that were signed" (lines: List<Line>) {
  var events = enrollments(), before = replayed(events)
  for at, line in lines {
    after = replayed(events + [line.event(at + 1)]) catch _ { continue }
    for name, apprentice in before.apprentices {
      for week in apprentice.reports.signed_weeks {
        expect after.apprentices[name].reports.signed.filter(done => done.day.monday() == week)
          == apprentice.reports.signed.filter(done => done.day.monday() == week)
      }
    }

    events.push(line.event(at + 1))
    before = after
  }
}

// Whether this is one of several reports for a week, and stands below that week's signature.
fn is_misplaced(lines: [Line], at: Int) -> Bool {
  :report(week, _, _) = lines[at].deed else return false
  person = lines[at].person
  lines.count(line => line.person == person and line.deed is :report(its, _, _) and its == week) > 1
    and lines[..at].any(line => {
      line.person == person and line.deed is :signature(its, _) and its == week
    })
}

test "the first misplaced report is refused, and otherwise just the dates decide" (
  lines: List<Line>,
) {
  var written = List<Event>()
  for at, line in lines {
    written.push(line.event(at + 1))
    events = enrollments() + written
    misplaced = List.filled_by(at + 1, place => is_misplaced(lines[..at + 1], place)).find(true)
    if misplaced is some(first) and written[first].kind is :report(late) {
      blamed = written[first]
      week = late.week.monday()
      expect replayed(events) fails ReplayError {
        event: blamed,
        reason: :report(:already_signed(week)),
      }
    } else {
      as_written: Workshop? = replayed(events) catch _ { none }
      by_date: Workshop? = replayed(events.sorted_by(event => event.date)) catch _ { none }
      expect as_written == by_date
    }
  }
}

test "a machine's briefing is the last one that's dated after each of one's mishaps on it" (
  drawn: List<Line>,
) {
  lines = drawn.filter(line => line.deed is :briefing(_) | :mishap(_, _))
  events = List.filled_by(lines.size, at => lines[at].event(at + 1))
  shop = replayed(enrollments() + events)
  for person in Person.all {
    own = lines.filter(line => line.person == person)
    for tool in Tool.all {
      mishaps = own.filter(line => match line.deed {
        :mishap(_, some(named)) => named == tool
        :mishap(topic, none) => topic == :planing or tool == :saw
        else => false
      })

      fresh = own.filter(line => {
        line.deed == :briefing(tool) and mishaps.all(accident => accident.delay < line.delay)
      })

      expect shop.apprentices[person.name].briefings.get(tool.name)
        == fresh.map(line => day(14 + line.delay)).max()
    }
  }
}

// These are on two days only, so that they often repeat.
type MishapLine = Line where it.deed is :mishap(_, _) and it.delay <= 1

table Note | text: Str {
  blank    | ""
  kickback | "kickback"
  padded   | "kickback "
}

test "each mishap counts once, and the first line that repeats one is refused" (
  drawn: List<(MishapLine, Note)>,
) {
  var events = enrollments(), recorded = List<(MishapLine, Note)>()
  for at, (line, note) in drawn {
    written = line.event(at + 1, note)
    if recorded.has((line, note)) {
      second_repeat = drawn[0].0.event(at + 2, drawn[0].1)
      expect replayed(events + [written, second_repeat]) fails ReplayError {
        event: written,
        reason: :already_recorded,
      }
    } else {
      events.push(written)
      recorded.push((line, note))
    }
  }

  shop = replayed(events)
  for person in Person.all {
    expect shop.apprentices[person.name].setbacks.size
      == recorded.count(((line, _)) => line.person == person)
  }
}
