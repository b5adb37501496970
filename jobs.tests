import ./fixtures {
  absence, briefing, day, enrollment, entry, report, school, signature, small_plan,
}

// On day 6 Lena may mark alone, rip under supervision, and watch planing. School is days 14 to 18,
// and she's absent on days 17 to 22.
fn shop() -> Workshop {
  events = [
    enrollment(0),
    briefing(0, "saw"),
    school(0, 14, 18),
    absence(0, 17, 22),
    report(4, 0, [entry(0, "marking", :supervised, 6), entry(1, "ripping", :watching, 2)]),
    signature(4, 0),
  ]

  workshop.replay(small_plan(), events, day(6))
}

fn ask(skills: [Name], number: Int) -> Availability {
  staff(shop(), [Job { name: "shelf", skills }], day(number))[0].candidates[0].availability
}

test "a job needs the supervision of its weakest skill" {
  expect ask(["marking"], 7) == :available(:alone, [])
  expect ask(["marking", "ripping"], 7) is :available(:supervised, [_])
  expect ask(["planing", "marking", "ripping"], 7) is :available(:watching, [_, _])
}

test "nobody gets a job while at school" {
  number = each(13..=19)
  expect (ask(["marking"], number) is :at_school) == (14 <= number <= 18)
}

test "nobody gets a job while absent, and a day with school too is shown as school" {
  number = each(13..=23)
  expect (ask(["marking"], number) is :absent) == (19 <= number <= 22)
}

test "a briefing has to be current on the day of the job" {
  expect ask(["ripping"], 180) is :available(:supervised, _)
  expect ask(["ripping"], 181) is :available(:watching, _)
}

test "a job that can't be judged is refused" {
  expect ask(["marking"], 6) is :available(:alone, _)
  expect ask(["marking"], 5) fails :in_the_past(day(5))
  expect ask([], 7) fails :no_skills("shelf")
  expect ask(["marking", "riping"], 7) fails :unknown_skill("shelf", "riping")
}

test "any list of jobs is read back whole" (wanted: List<Job>) {
  expect from_json(json.encode(wanted)) == wanted
}

test "a misspelled field of a job is refused" {
  expect from_json(
    `[{"name": "shelf", "skills": ["marking"], "skill": "ripping"}]`
  ) fails json.Error { .. }
}

fn places_in(field: Str) -> Int {
  from_json(`[{"name": "shelf", "skills": ["marking"]` + field + "}]")[0].places
}

test "a job's places are a whole number from 1, and 1 if left out" {
  expect places_in("") == 1
  expect places_in(`, "places": 2`) == 2
  expect places_in(
    `, "places": ` + each("0", "-1", "1.5", `"2"`, "null", "true", "[2]")
  ) fails json.Error { .. }
}

fn name_in(field: Str) -> Text? {
  from_json(`[{"name": "shelf", "skills": ["marking"]` + field + "}]")[0].apprentice
}

test "a job is for one name, or for nobody" {
  expect name_in(`, "for": "Lena"`) == "Lena"
  expect name_in(each("", `, "for": null`)) is none
  expect name_in(
    each(`, "for": ["Lena"]`, `, "for": 1`, `, "apprentice": "Lena"`)
  ) fails json.Error { .. }
}

test "a job can only be for someone who is enrolled under exactly that name" {
  job = Job { name: "shelf", skills: ["marking"] }
  expect staff(shop(), [Job { ..job, apprentice: "Lena" }], day(7))[0].candidates
    == staff(shop(), [job], day(7))[0].candidates

  name: Text = each("Lina", "lena", "Lena ", "", "Lena\n")
  expect staff(shop(), [Job { ..job, apprentice: name }], day(7)) fails :unknown_apprentice(
    "shelf",
    name,
  )
}
