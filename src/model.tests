// Compares whole replays with a slow model, which is written from README.md's rules. It counts
// hundredths of an hour and numbered days, and follows a plan that is drawn at random.
import random { Rng }
import ./clearance
import ./exam
import ./fixtures { briefing, day, enrollment, entry, mishap, report, school, signature }
import ./jobs { Job }
import ./journal { Event }
import ./plan { Draft, Hours, Machine, Name, Plan, Skill }
import ./reports { Level }
import ./workshop

type Tool = saw | planer | router
type Topic = marking | ripping | joinery | planing | gluing

data Lesson {
  requires: List<Topic>,
  tools: List<Tool>,
  to_watch: Int,
  to_do: Int,
  to_recover: Int,
  for_exam: Int,
}

data Course { lessons: Map<Topic, Lesson>, months: Map<Tool, Int> }

// A topic builds on any of those before it. The topics are then listed in any order.
fn random_course(edit rng: Rng) -> Course {
  var lessons = Map<Topic, Lesson>(), topics = copy Topic.all
  rng.shuffle(edit topics)
  for topic in topics {
    lessons[topic] = Lesson {
      requires: rng.sample(Topic.all[..Int(topic)], rng.between(0, Int(topic))),
      tools: rng.sample(Tool.all, rng.below(3)),
      to_watch: one_of(edit rng, [0, 1, 100, 200, 225, 400]),
      to_do: one_of(edit rng, [0, 25, 199, 200, 300, 400]),
      to_recover: one_of(edit rng, [1, 100, 200, 300, 450]),
      for_exam: one_of(edit rng, [0, 200, 625, 800, 801, 1000]),
    }
  }

  var months = Map<Tool, Int>()
  for tool in Tool.all {
    months[tool] = one_of(edit rng, [1, 3, 6, 12])
    _ = lessons[topics[rng.below(topics.size)]].tools.push_unique(tool)  // None may be unused.
  }

  Course { lessons, months }
}

fn one_of(edit rng: Rng, numbers: [Int]) -> Int { numbers[rng.below(numbers.size)] }

fn Course.plan(self) -> Plan {
  Plan.new(Draft {
    machines: @months.map((tool, months) => Machine { name: tool.name, briefing_months: months }),
    skills: @lessons.map((topic, lesson) => Skill {
      name: topic.name,
      requires: lesson.requires.map(earlier => Name(earlier.name)),
      machines: lesson.tools.map(tool => Name(tool.name)),
      watching_hours: Hours.units(lesson.to_watch),
      supervised_hours: Hours.units(lesson.to_do),
      recovery_hours: Hours.units(lesson.to_recover),
      exam_hours: Hours.units(lesson.for_exam),
    }),
  })
}

// These often add up to exactly what a lesson asks for, or to just short of it.
table Shift  | hundredths: Int {
  moment     | 1
  quarter    | 25
  one        | 100
  nearly_two | 199
  two        | 200
  three      | 300
  half_day   | 450
  full_day   | 800
}

type Few = Int where 1 <= it <= 8

type Step =
  | work(Topic, Level, Shift)  // adds to this week's report
  | train(Topic, Shift)        // a supervised day that is signed at once, and then a week passes
  | sign_oldest
  | brief(Tool)
  | mishap(Topic, Tool?)
  | school(Few, Few)
  | wait(Few)
  | wait_long

data Work { day: Int, topic: Topic, mode: Level, hours: Int }
data Fall { day: Int, topic: Topic, is_to_watching: Bool }

type Model {
  course: Course,
  today: Int = 0,
  events: List<Event> = [enrollment(0)],
  work: List<Work> = [],
  signed_weeks: List<Int> = [],
  briefed: Map<Tool, Int> = Map(),
  falls: List<Fall> = [],
  school_days: List<Int> = [],
}

fn Model.perform(edit self, step: Step) {
  match step {
    :work(topic, mode, shift) => @hand_in(topic, mode, shift.hundredths)
    :train(topic, shift) => {
      @hand_in(topic, :supervised, shift.hundredths)
      @sign(@today / 7)
      @today += 7
    }
    :sign_oldest => if @unsigned_weeks().first() is some(week) { @sign(week) }
    :brief(tool) => {
      @events.push(briefing(@today, tool.name))
      @briefed[tool] = @today
    }
    :mishap(topic, tool) => {
      @events.push(
        if tool is some(used) {
          mishap(@today, topic.name, used.name)
        } else {
          mishap(@today, topic.name)
        }
      )
      @falls.push(Fall { day: @today, topic, is_to_watching: not @has_mastered(topic) })
      if tool is some(used) { _ = @briefed.swap_remove(used) }
    }
    :school(delay, days) => {
      first = @today + delay
      @events.push(school(@today, first, first + days - 1))
      for number in first..first + days { @school_days.push(number) }
    }
    :wait(days) => @today += days
    :wait_long => @today += 85
  }
}

// Waits for a day that can take the hours, and hands in that week's report again with them.
fn Model.hand_in(edit self, topic: Topic, mode: Level, hours: Int) {
  while @signed_weeks.has(@today / 7) or @work.count(done => done.day == @today) == 3 {
    @today += 1
  }

  @work.push(Work { day: @today, topic, mode, hours })
  entries = @work
    .filter(done => done.day / 7 == @today / 7)
    .map(done => entry(done.day, done.topic.name, done.mode, Hours.units(done.hours)))
  @events.push(report(@today, @today, entries))
}

fn Model.sign(edit self, week: Int) {
  @events.push(signature(@today, week * 7))
  @signed_weeks.push(week)
}

fn Model.unsigned_weeks(self) -> List<Int> {
  Set.of(@work.map(done => done.day / 7)).keys().filter(week => not @signed_weeks.has(week))
}

fn Model.hours(self, topic: Topic, mode: Level, after: Int = -1) -> Int {
  @work
    .filter(done => done.topic == topic and done.mode == mode and done.day > after)
    .filter(done => @signed_weeks.has(done.day / 7))
    .sum(done => done.hours)
}

// The level that the hours would give, with some more of them added.
fn Model.earned(self, topic: Topic, more_watched: Int = 0, more_supervised: Int = 0) -> Level {
  // Each hurdle has the day after which hours count, and the watched and supervised hours it needs.
  lesson = @course.lessons[topic]
  var hurdles: List<(Int, Int, Int)> = [(-1, lesson.to_watch, lesson.to_do)], level = Level.alone
  for fall in @falls {
    if fall.topic == topic {
      hurdles.push(
        (fall.day, if fall.is_to_watching { lesson.to_recover } else { 0 }, lesson.to_recover)
      )
    }
  }

  for (after, to_watch, to_do) in hurdles {
    supervised = @hours(topic, :supervised, after) + more_supervised
    guided = @hours(topic, :watching, after) + more_watched + supervised
    if guided < to_watch { return :watching }
    if supervised < to_do or guided < to_watch + to_do { level = :supervised }
  }

  level
}

fn Model.has_mastered(self, topic: Topic) -> Bool {
  @earned(topic) == :alone
    and @course.lessons[topic].requires.all(earlier => @has_mastered(earlier))
}

fn Model.is_briefed(self, tool: Tool, number: Int) -> Bool {
  given = @briefed.get(tool) else return false
  day(number) < (day(given).plus_months(@course.months[tool]) else panic("near 2026"))
}

fn Model.level(self, topic: Topic, number: Int) -> Level {
  if not @course.lessons[topic].tools.all(tool => @is_briefed(tool, number)) { return :watching }
  if @has_mastered(topic) { return :alone }
  if @earned(topic) == :watching { :watching } else { :supervised }
}

// Finds the fewest hours that are enough, by trying them out. No lesson asks for 20.
fn fewest(is_enough: fn(Int) -> Bool) -> Int {
  var low = 0, high = 2000
  while low < high {
    middle = (low + high) / 2
    if is_enough(middle) { high = middle } else { low = middle + 1 }
  }

  low
}

// The watched, supervised and further hands-on hours that the exam still needs.
fn Model.missing_hours(self, topic: Topic) -> List<Int> {
  watched = fewest(more => @earned(topic, more) != :watching)
  supervised = fewest(more => @earned(topic, watched, more) == :alone)
  hands_on = @hours(topic, :supervised) + @hours(topic, :alone) + supervised
  [watched, supervised, fewest(more => hands_on + more >= @course.lessons[topic].for_exam)]
}

fn Model.missing_weeks(self) -> List<Int> {
  var weeks = List<Int>()
  for week in 0..@today / 7 {
    is_excused = [0, 1, 2, 3, 4].all(weekday => @school_days.has(week * 7 + weekday))
    if not is_excused and not @work.any(done => done.day / 7 == week) { weeks.push(week) }
  }

  weeks
}

fn model_after(seed: u64, steps: [Step]) -> Model {
  var rng = random.new(seed)
  var model = Model { course: random_course(edit rng) }
  for step in steps { model.perform(step) }
  model
}

// Random steps seldom get far, so some runs begin with everything learned.
fn head_start(is_wanted: Bool) -> List<Step> {
  if not is_wanted { return [] }
  Tool.all.map(tool => Step.brief(tool)) + Topic.all.map(topic => Step.train(topic, :full_day))
}

fn Model.replayed(self) -> workshop.Workshop {
  workshop.replay(@course.plan(), @events, day(@today))
}

fn Model.clearances(self) -> List<clearance.SkillClearance> {
  shop = @replayed()
  clearance.for_skills(shop.plan, shop.apprentices["Lena"], shop.today)
}

fn hundredths(hours: [Hours]) -> List<Int> { hours.map(amount => amount.units) }

fn topic_of(name: Str) -> Topic { Topic.from_name(name) else panic("the plan has only topics") }

test "levels and hours match the model" (seed: u64, is_trained: Bool, steps: List<Step>) {
  model = model_after(seed, head_start(is_trained) + steps)
  clearances = model.clearances()
  expect clearances.size == Topic.all.size
  for cleared in clearances {
    topic = topic_of(cleared.skill)
    expect cleared.level == model.level(topic, model.today)
    tally = cleared.hours
    expect hundredths([tally.watching, tally.supervised, tally.alone])
      == Level.all.map(mode => model.hours(topic, mode))
  }
}

test "jobs match the model" (
  seed: u64,
  is_trained: Bool,
  steps: List<Step>,
  a: Topic,
  b: Topic,
  ahead: Few,
) {
  model = model_after(seed, head_start(is_trained) + steps)
  number = model.today + ahead
  job = Job { name: "job", skills: [a.name, b.name] }
  match jobs.staff(model.replayed(), [job], day(number))[0].candidates[0].availability {
    :at_school => expect model.school_days.has(number)
    :available(level, _) => {
      expect not model.school_days.has(number)
      expect Int(level) == min(Int(model.level(a, number)), Int(model.level(b, number)))
    }
  }
}

test "the exam's blockers match the model" (seed: u64, is_trained: Bool, steps: List<Step>) {
  model = model_after(seed, head_start(is_trained) + steps)
  shop = model.replayed()
  outlook = exam.outlook(shop.plan, shop.apprentices["Lena"], shop.today)

  expect outlook.missing_practice.map(missing => {
    (
      "{missing.skill}",
      hundredths([missing.practice.watching, missing.practice.supervised, missing.hands_on]),
    )
  })
    == shop.plan.skills
      .map(skill => topic_of(skill.name))
      .map(topic => ("{topic.name}", model.missing_hours(topic)))
      .filter(pair => pair.1.sum() > 0)
  expect outlook.unsigned_weeks == model.unsigned_weeks().map(week => day(week * 7))
  expect outlook.missing_weeks == model.missing_weeks().map(week => day(week * 7))
}

test "a mishap lowers its skill, raises none and keeps every hour" (
  seed: u64,
  is_trained: Bool,
  steps: List<Step>,
  topic: Topic,
  tool: Tool?,
) {
  history = head_start(is_trained) + steps
  earlier = model_after(seed, history).clearances()
  later = model_after(seed, history + [Step.mishap(topic, tool)]).clearances()
  for at, was in earlier {
    expect later[at].hours == was.hours
    expect Int(later[at].level) <= Int(was.level)
    if was.skill == topic.name and was.level != :watching { expect later[at].level != was.level }
  }
}
