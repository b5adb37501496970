import ./fixtures {
  absence, briefing, day, enrollment, entry, given_to, report, school, signature, skill, small_plan,
}
import ./journal { Event }
import ./plan { Draft, Hours, Plan, Skill }

fn enrolled(name: Name, exam: Int, later: [Event] = []) -> List<Event> {
  given_to(name, [enrollment(0, exam)] + later)
}

// Briefed on the saw, and has had 6 supervised hours in each of `mastered`, and 2 in `begun`.
fn first_week(mastered: [Name], begun: [Name]) -> List<Event> {
  entries = mastered.map(name => entry(0, name, :supervised, 6))
    + begun.map(name => entry(1, name, :supervised, 2))
  [briefing(0, "saw"), report(4, 0, entries), signature(4, 0)]
}

// Today is Sunday, day 6, and the roster is for Monday unless it's `on` another day.
fn roster_of(
  events: [Event],
  wanted: [Job],
  supervisors: Supervisors = 1,
  on: Int = 7,
  plan: Plan = small_plan(),
) -> Roster {
  make(workshop.replay(plan, events, day(6)), wanted, day(on), supervisors)
}

fn jobs_in(skills: [List<Name>]) -> List<Job> {
  skills.map(own => Job { name: "job", skills: own })
}

// Each name has a job of marking, which a beginner may only watch.
fn jobs_for(names: [Text]) -> List<Job> {
  names.map(name => Job { name: "job", skills: ["marking"], apprentice: name })
}

fn duty_of(later: [Event], skills: [List<Name>]) -> Duty {
  roster_of(enrolled("Lena", 70, later), jobs_in(skills)).rows[0].duty
}

fn works(job: Size, supervision: Supervision) -> Duty { :works(Assignment { job, supervision }) }

fn Roster.names(self) -> List<Name> { @rows.map(row => row.apprentice) }

test "work is one to one only if a skill that holds it back uses a machine" {
  expect duty_of(first_week(["marking"], ["ripping"]), [["marking", "ripping"]])
    == works(0, :one_to_one)
  expect duty_of(first_week(["marking", "ripping"], ["joinery"]), [["ripping", "joinery"]])
    == works(0, :supervised)
}

test "a watcher gets a job only if there are hours left to watch" {
  expect duty_of([], [["planing"]]) == works(0, :watching)
  expect duty_of(first_week([], ["planing"]), [["planing"]]) == :no_job
}

test "the job that's worth most is taken, and a skill that's named twice counts once" {
  expect duty_of(first_week(["marking"], ["joinery"]), [
    ["marking", "marking", "marking"],
    ["joinery"],
  ]) == works(1, :supervised)
}

test "a tie goes to working alone, and then to the earlier job" {
  events = first_week(["marking", "joinery"], [])
  expect duty_of(events, [["joinery"], ["marking"], ["marking"]]) == works(1, :alone)
}

test "whoever is away gets no job, and is shown as such even if there are none" {
  skills: List<List<Name>> = each([], [["marking"]])
  expect duty_of([absence(0, 7, 7)], skills) == :absent
  expect duty_of([absence(0, 7, 7), school(0, 7, 7)], skills) == :at_school
}

test "anyone whose exam is on that day or earlier is left off" {
  events = enrolled("Ali", 6) + enrolled("Mia", 7) + enrolled("Tom", 8)
  expect roster_of(events, jobs_in([["marking"]])).names() == ["Tom"]
}

test "no days left count as one, and a tie goes to the earlier enrollment" {
  with_none = enrolled("Ali", 8, [absence(0, 7, 7)])
  with_one = enrolled("Mia", 8)
  with_two = enrolled("Tom", 9)
  expect roster_of(with_two + with_none + with_one, []).names() == ["Ali", "Mia", "Tom"]
  expect roster_of(with_two + with_one + with_none, []).names() == ["Mia", "Ali", "Tom"]
}

test "needs are added up and compared exactly, even with the largest hours" {
  most = Hours.units(Int.max_value())
  skills: List<Skill> = [
    Skill { ..skill("a"), exam_hours: most },
    Skill { ..skill("b"), exam_hours: most },
  ]
  a_moment: List<Event> = [report(4, 0, [entry(0, "a", :alone, 0.01)]), signature(4, 0)]
  events = enrolled("Ali", 700, a_moment) + enrolled("Mia", 700)
  made = roster_of(events, jobs_in([["a", "b"]]), plan: Plan.new(Draft { skills }))
  expect made.names() == ["Mia", "Ali"]
  expect made.rows[0].need.hundredths == i128(Int.max_value()) * 2 + 400
}

test "a roster refuses what jobs does" {
  expect roster_of([], jobs_in([[]])) fails :no_skills("job")
  expect roster_of([], jobs_in([["riping"]])) fails :unknown_skill("job", "riping")
  expect roster_of([], [], on: 5) fails :in_the_past(day(5))
}

test "a job for someone who is away or past their exam names nobody, and so clashes with nothing" {
  lena = each(
    enrolled("Lena", 70, [absence(0, 7, 7)]),
    enrolled("Lena", 70, [school(0, 7, 7)]),
    enrolled("Lena", 7),
  )

  events = lena + enrolled("Ali", 70, first_week(["marking"], []))
  made = roster_of(events, jobs_for(["Lena", "Lena"]), each(0, 1))
  expect made == roster_of(events, jobs_in([["marking"], ["marking"]]))
  expect made.open_places == [0, 1]
}

test "three who are named share a supervisor, and a fourth is refused" {
  names: List<Text> = ["Ali", "Mia", "Tom", "Ida"]
  events = names.flat_map(name => enrolled(name, 70))
  expect roster_of(events, jobs_for(["Ida", "Tom", "Mia"])).rows.map(row => row.duty)
    == [:no_job, works(2, :watching), works(1, :watching), works(0, :watching)]
  expect roster_of(events, jobs_for(names)) fails :too_few_supervisors(names, 2, 1)
  expect roster_of(events, jobs_for(["Ali"]), 0) fails :too_few_supervisors(["Ali"], 1, 0)
}

test "someone who is named twice is refused as such, however many supervisors there are" {
  lena = enrolled("Lena", 70)
  wanted = jobs_for(["Lena", "Lena"])
  expect roster_of(lena, wanted, each(0, 9)) fails :named_twice("Lena", "job", "job")
}

test "the machines that are lacked are listed once, and judged for the roster's day" {
  events = enrolled("Lena", 700, first_week([], ["ripping", "planing"]))
  wanted = jobs_in([["planing", "ripping"]])
  expect roster_of(events, wanted, on: 180).rows[0].held_back
    == [HeldBack { job: 0, lack: :briefing(["planer"]) }]
  expect roster_of(events, wanted, on: 181).rows[0].held_back
    == [HeldBack { job: 0, lack: :briefing(["saw", "planer"]) }]
}
