// Compares whole replays with a slow model, which is written from README.md's rules. It counts
// whole hours and numbered days, and knows the numbers in `small_plan` by heart.
import ./clearance
import ./exam
import ./fixtures {
  briefing, day, enrollment, entry, mishap, report, school, signature, small_plan,
}
import ./jobs { Job }
import ./journal { Event }
import ./plan { Hours }
import ./reports { Level }
import ./workshop

type Tool = saw | planer

table Topic | tools: List<Tool> {
  marking   | []
  ripping   | [:saw]
  joinery   | []
  planing   | [:saw, :planer]
}

table prerequisite(topic: Topic) -> Topic? {
  :ripping => :marking
  :joinery => :ripping
  else     => none
}

type Few = Int where 1 <= it <= 8

type Step =
  | work(Topic, Level, Few)  // adds to this week's report
  | train(Topic, Few)        // a supervised day that is signed at once, and then a week passes
  | sign_oldest
  | brief(Tool)
  | mishap(Topic, Tool?)
  | school(Few, Few)
  | wait(Few)
  | wait_long

data Work { day: Int, topic: Topic, mode: Level, hours: Few }
data Fall { day: Int, topic: Topic, is_to_watching: Bool }

type Model {
  today: Int = 0,
  events: List<Event> = [enrollment(0)],
  work: List<Work> = [],
  signed_weeks: List<Int> = [],
  briefed: Map<Tool, Int> = Map(),
  falls: List<Fall> = [],
  school_days: List<Int> = [],
}

fn Model.perform(edit self, step: Step) {
  match step {
    :work(topic, mode, hours) => @hand_in(topic, mode, hours)
    :train(topic, hours) => {
      @hand_in(topic, :supervised, hours)
      @sign(@today / 7)
      @today += 7
    }
    :sign_oldest => if @unsigned_weeks().first() is some(week) { @sign(week) }
    :brief(tool) => {
      @events.push(briefing(@today, tool.name))
      @briefed[tool] = @today
    }
    :mishap(topic, tool) => {
      @events.push(
        if tool is some(used) {
          mishap(@today, topic.name, used.name)
        } else {
          mishap(@today, topic.name)
        }
      )
      @falls.push(Fall { day: @today, topic, is_to_watching: not @has_mastered(topic) })
      if tool is some(used) { _ = @briefed.swap_remove(used) }
    }
    :school(delay, days) => {
      first = @today + delay
      @events.push(school(@today, first, first + days - 1))
      for number in first..first + days { @school_days.push(number) }
    }
    :wait(days) => @today += days
    :wait_long => @today += 85
  }
}

// Waits for a day that can take the hours, and hands in that week's report again with them.
fn Model.hand_in(edit self, topic: Topic, mode: Level, hours: Few) {
  while @signed_weeks.has(@today / 7) or @work.count(done => done.day == @today) == 3 {
    @today += 1
  }

  @work.push(Work { day: @today, topic, mode, hours })
  entries = @work
    .filter(done => done.day / 7 == @today / 7)
    .map(done => entry(done.day, done.topic.name, done.mode, Hours.units(done.hours * 100)))
  @events.push(report(@today, @today, entries))
}

fn Model.sign(edit self, week: Int) {
  @events.push(signature(@today, week * 7))
  @signed_weeks.push(week)
}

fn Model.unsigned_weeks(self) -> List<Int> {
  Set.of(@work.map(done => done.day / 7)).keys().filter(week => not @signed_weeks.has(week))
}

fn Model.hours(self, topic: Topic, mode: Level, after: Int = -1) -> Int {
  @work
    .filter(done => done.topic == topic and done.mode == mode and done.day > after)
    .filter(done => @signed_weeks.has(done.day / 7))
    .sum(done => done.hours)
}

// The level that the hours would give, with some more of them added.
fn Model.earned(self, topic: Topic, more_watched: Int = 0, more_supervised: Int = 0) -> Level {
  // Each hurdle has the day after which hours count, and the watched and supervised hours it needs.
  var hurdles: List<(Int, Int, Int)> = [(-1, 2, 4)], level = Level.alone
  for fall in @falls {
    if fall.topic == topic {
      hurdles.push((fall.day, if fall.is_to_watching { 3 } else { 0 }, 3))
    }
  }

  for (after, to_watch, to_do) in hurdles {
    supervised = @hours(topic, :supervised, after) + more_supervised
    guided = @hours(topic, :watching, after) + more_watched + supervised
    if guided < to_watch { return :watching }
    if supervised < to_do or guided < to_watch + to_do { level = :supervised }
  }

  level
}

fn Model.has_mastered(self, topic: Topic) -> Bool {
  if prerequisite(topic) is some(earlier) and not @has_mastered(earlier) { return false }
  @earned(topic) == :alone
}

fn Model.level(self, topic: Topic, number: Int) -> Level {
  for tool in topic.tools {
    given = @briefed.get(tool) else return :watching
    if day(number) >= (day(given).plus_months(6) else panic("near 2026")) { return :watching }
  }

  if @has_mastered(topic) { return :alone }
  if @earned(topic) == :watching { :watching } else { :supervised }
}

// Finds the watched, supervised and further hands-on hours for the exam, by adding one at a time.
fn Model.missing_hours(self, topic: Topic) -> List<Int> {
  var watched = 0, supervised = 0, further = 0
  while @earned(topic, watched) == :watching { watched += 1 }
  while @earned(topic, watched, supervised) != :alone { supervised += 1 }
  while @hours(topic, :supervised) + @hours(topic, :alone) + supervised + further < 10 {
    further += 1
  }

  [watched, supervised, further]
}

fn Model.missing_weeks(self) -> List<Int> {
  var weeks = List<Int>()
  for week in 0..@today / 7 {
    is_excused = [0, 1, 2, 3, 4].all(weekday => @school_days.has(week * 7 + weekday))
    if not is_excused and not @work.any(done => done.day / 7 == week) { weeks.push(week) }
  }

  weeks
}

fn model_after(steps: [Step]) -> Model {
  var model = Model {}
  for step in steps { model.perform(step) }
  model
}

// Random steps seldom get far, so some runs begin with everything learned.
fn head_start(is_wanted: Bool) -> List<Step> {
  if not is_wanted { return [] }
  Tool.all.map(tool => Step.brief(tool)) + Topic.all.map(topic => Step.train(topic, 6))
}

fn Model.replayed(self) -> workshop.Workshop { workshop.replay(small_plan(), @events, day(@today)) }

fn Model.clearances(self) -> List<clearance.SkillClearance> {
  shop = @replayed()
  clearance.for_skills(shop.plan, shop.apprentices["Lena"], shop.today)
}

fn whole(hours: [Hours]) -> List<Int> { hours.map(amount => amount.units / 100) }

test "levels and hours match the model" (is_trained: Bool, steps: List<Step>) {
  model = model_after(head_start(is_trained) + steps)
  clearances = model.clearances()
  for at, topic in Topic.all {
    expect clearances[at].level == model.level(topic, model.today)
    tally = clearances[at].hours
    expect whole([tally.watching, tally.supervised, tally.alone])
      == Level.all.map(mode => model.hours(topic, mode))
  }
}

test "jobs match the model" (is_trained: Bool, steps: List<Step>, a: Topic, b: Topic, ahead: Few) {
  model = model_after(head_start(is_trained) + steps)
  number = model.today + ahead
  job = Job { name: "job", skills: [a.name, b.name] }
  match jobs.staff(model.replayed(), [job], day(number))[0].candidates[0].availability {
    :at_school => expect model.school_days.has(number)
    :available(level, _) => {
      expect not model.school_days.has(number)
      expect Int(level) == min(Int(model.level(a, number)), Int(model.level(b, number)))
    }
  }
}

test "the exam's blockers match the model" (is_trained: Bool, steps: List<Step>) {
  model = model_after(head_start(is_trained) + steps)
  shop = model.replayed()
  outlook = exam.outlook(shop.plan, shop.apprentices["Lena"], shop.today)

  expect outlook.missing_practice.map(missing => {
    (
      "{missing.skill}",
      whole([missing.practice.watching, missing.practice.supervised, missing.hands_on]),
    )
  })
    == Topic.all
      .map(topic => ("{topic.name}", model.missing_hours(topic)))
      .filter(pair => pair.1.sum() > 0)
  expect outlook.unsigned_weeks == model.unsigned_weeks().map(week => day(week * 7))
  expect outlook.missing_weeks == model.missing_weeks().map(week => day(week * 7))
}

test "a mishap lowers its skill, raises none and keeps every hour" (
  is_trained: Bool,
  steps: List<Step>,
  topic: Topic,
  tool: Tool?,
) {
  history = head_start(is_trained) + steps
  earlier = model_after(history).clearances()
  later = model_after(history + [Step.mishap(topic, tool)]).clearances()
  for at, was in earlier {
    expect later[at].hours == was.hours
    expect Int(later[at].level) <= Int(was.level)
    if at == Int(topic) and was.level != :watching { expect later[at].level != was.level }
  }
}
