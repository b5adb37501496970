import ./apprentice { PastDay }
import ./clearance
import ./exam
import ./fixtures { briefing, day, enrollment, entry, mishap, report, signature, small_plan }
import ./reports { Level }

// Lena may plane alone from day 4.
fn trained() -> List<Event> {
  [
    enrollment(0),
    briefing(0, "saw"),
    briefing(0, "planer"),
    report(4, 0, [entry(0, "planing", :supervised, 6)]),
    signature(4, 0),
  ]
}

fn planing_level(events: [Event], name: Str = "Lena") -> Level {
  workshop = replay(small_plan(), events, day(100))
  clearance.for_skills(workshop.plan, workshop.apprentices[name], day(100))[3].level
}

test "a report counts from its signature, and only for its apprentice" {
  expect planing_level(trained()[..4]) == :watching
  expect planing_level(trained()) == :alone

  jonas = trained()[..3].map(event => Event { ..event, apprentice: "Jonas" })
  expect planing_level(trained() + jonas, "Jonas") == :watching
}

test "a mishap that's written down late takes its place by date" {
  recovery = trained() + [report(11, 7, [entry(9, "planing", :supervised, 3)]), signature(11, 7)]
  expect planing_level(recovery + [mishap(8, "planing")]) == :alone
  expect planing_level(recovery + [mishap(9, "planing")]) == :supervised
}

test "a briefing on the day of a mishap counts if it's listed after it" {
  accident = mishap(8, "planing", "planer")
  expect planing_level(trained() + [accident, briefing(8, "planer")]) == :supervised
  expect planing_level(trained() + [briefing(8, "planer"), accident]) == :watching
}

// Until day 4 the report wasn't signed, and Lena could only watch.
test "a day before the replay's own is refused, so no hour counts before it was signed" {
  shop = replay(small_plan(), trained(), day(21))
  lena = shop.apprentices["Lena"]
  asked = day(each(-1, 1, 20))
  expect clearance.for_skills(shop.plan, lena, asked) fails PastDay { .. }
  expect clearance.for_machines(shop.plan, lena, asked) fails PastDay { .. }
  expect exam.outlook(shop.plan, lena, asked) fails PastDay { .. }
}

test "the replay's own day is answered, and so are later ones" {
  shop = replay(small_plan(), trained(), day(21))
  lena = shop.apprentices["Lena"]
  asked = day(each(21, 22))
  expect clearance.for_skills(shop.plan, lena, asked)[3].level == :alone
  expect clearance.for_machines(shop.plan, lena, asked)[1].level == :alone
  expect exam.outlook(shop.plan, lena, asked).missing_weeks == [day(7), day(14)]
}

fn refusal_of(event: Event) -> Refusal? {
  _ = replay(small_plan(), trained() + [event], day(100)) catch e {
    expect e.event == event
    return e.reason
  }

  none
}

test "an event that can't have happened fails the replay" {
  expect refusal_of(briefing(100, "saw")) is none
  expect refusal_of(briefing(101, "saw")) == :after_today(day(100))
  expect refusal_of(briefing(-1, "saw")) == :not_enrolled
  expect refusal_of(enrollment(1)) == :already_enrolled
  expect refusal_of(Event { ..enrollment(71), apprentice: "Jonas" }) == :exam_before_start(day(70))
  expect refusal_of(briefing(1, "lathe")) == :unknown_machine("lathe")
  expect refusal_of(mishap(1, "planing", "lathe")) == :unknown_machine("lathe")
  expect refusal_of(mishap(1, "turning")) == :unknown_skill("turning")
  expect refusal_of(report(8, 7, [entry(7, "turning", :alone, 1)])) == :unknown_skill("turning")
  expect refusal_of(report(8, -1, [entry(-1, "planing", :alone, 1)])) == :work_before_start(day(-1))
  expect refusal_of(report(8, 7, [entry(9, "planing", :alone, 1)])) == :work_not_done_yet(day(9))
  expect refusal_of(report(8, 0, [])) == :report(:already_signed(day(0)))
  expect refusal_of(signature(3, 0)) == :report(:not_handed_in(day(0)))
}
