// Compares whole replays with a slow model, which is written from README.md's rules. It counts
// hundredths of an hour and numbered days, and follows a plan that is drawn at random.
import random { Rng }
import time { Date }
import ./apprentice { Apprentice, Briefing }
import ./clearance { MachineClearance, SkillClearance }
import ./exam
import ./fixtures {
  absence, briefing, day, enrollment, entry, given_to, mishap, report, reschedule, school,
  signature,
}
import ./jobs { Job }
import ./journal { Event }
import ./plan { Draft, Hours, Machine, Name, Plan, Skill }
import ./reports { Level }
import ./roster { Assignment, Duty, HeldBack, Supervision }
import ./workshop { Workshop }

type Tool = saw | planer | router
type Topic = marking | ripping | joinery | planing | gluing

data Lesson {
  requires: List<Topic>,
  tools: List<Tool>,
  to_watch: Int,
  to_do: Int,
  to_recover: Int,
  for_exam: Int,
}

data Course { lessons: Map<Topic, Lesson>, months: Map<Tool, Int> }

// A topic builds on any of those before it. The topics are then listed in any order.
fn random_course(edit rng: Rng) -> Course {
  var lessons = Map<Topic, Lesson>(), topics = copy Topic.all
  rng.shuffle(edit topics)
  for topic in topics {
    lessons[topic] = Lesson {
      requires: rng.sample(Topic.all[..Int(topic)], rng.between(0, Int(topic))),
      tools: rng.sample(Tool.all, rng.below(3)),
      to_watch: one_of(edit rng, [0, 1, 100, 200, 225, 400]),
      to_do: one_of(edit rng, [0, 25, 199, 200, 300, 400]),
      to_recover: one_of(edit rng, [1, 100, 200, 300, 450]),
      for_exam: one_of(edit rng, [0, 200, 625, 800, 801, 1000]),
    }
  }

  var months = Map<Tool, Int>()
  for tool in Tool.all {
    months[tool] = one_of(edit rng, [1, 3, 6, 12])
    _ = lessons[topics[rng.below(topics.size)]].tools.push_unique(tool)  // None may be unused.
  }

  Course { lessons, months }
}

fn one_of(edit rng: Rng, numbers: [Int]) -> Int { numbers[rng.below(numbers.size)] }

fn Course.plan(self) -> Plan {
  Plan.new(Draft {
    machines: @months.map((tool, months) => Machine { name: tool.name, briefing_months: months }),
    skills: @lessons.map((topic, lesson) => Skill {
      name: topic.name,
      requires: lesson.requires.map(earlier => Name(earlier.name)),
      machines: lesson.tools.map(tool => Name(tool.name)),
      watching_hours: Hours.units(lesson.to_watch),
      supervised_hours: Hours.units(lesson.to_do),
      recovery_hours: Hours.units(lesson.to_recover),
      exam_hours: Hours.units(lesson.for_exam),
    }),
  })
}

// These often add up to exactly what a lesson asks for, or to just short of it.
table Shift  | hundredths: Int {
  moment     | 1
  quarter    | 25
  one        | 100
  nearly_two | 199
  two        | 200
  three      | 300
  half_day   | 450
  full_day   | 800
}

type Few = Int where 1 <= it <= 8

type Step =
  | work(Topic, Level, Shift)  // adds to this week's report
  | train(Topic, Shift)        // a supervised day that is signed at once, and then a week passes
  | sign_oldest
  | brief(Tool)
  | mishap(Topic, Tool?)
  | school(Few, Few)
  | absence(Few, Few)  // may have begun a few days ago
  | move_exam(u8)      // to that many days from now
  | wait(Few)
  | wait_long

data Work { day: Int, topic: Topic, mode: Level, hours: Int }
data Fall { day: Int, topic: Topic, tools: List<Tool>, is_to_watching: Bool }

// One apprentice, who knows nothing of the others.
type Model {
  course: Course,
  name: Name,
  started: Int,
  exam: Int,
  today: Int,
  events: List<Event>,
  work: List<Work> = [],
  signed_weeks: List<Int> = [],
  briefed: Map<Tool, Int> = Map(),
  falls: List<Fall> = [],
  school_days: List<Int> = [],
  absent_days: List<Int> = [],
}

fn Model.perform(edit self, step: Step) {
  match step {
    :work(topic, mode, shift) => @hand_in(topic, mode, shift.hundredths)
    :train(topic, shift) => {
      @hand_in(topic, :supervised, shift.hundredths)
      @sign(@today / 7)
      @today += 7
    }
    :sign_oldest => if @unsigned_weeks().first() is some(week) { @sign(week) }
    :brief(tool) => {
      @events.push(briefing(@today, tool.name))
      if not @falls.any(fall => fall.day == @today and fall.tools.has(tool)) {
        @briefed[tool] = @today
      }
    }
    :mishap(topic, tool) => {
      named = tool.map(used => Name(used.name))
      @events.push(mishap(@today, topic.name, named, note: "mishap {@falls.size + 1}"))
      tools: List<Tool> = if tool is some(used) { [used] } else { @course.lessons[topic].tools }
      @falls.push(Fall { day: @today, topic, tools, is_to_watching: not @has_mastered(topic) })
      for used in tools { _ = @briefed.swap_remove(used) }
    }
    :school(delay, days) => {
      first = @today + delay
      @events.push(school(@today, first, first + days - 1))
      for number in first..first + days { @school_days.push(number) }
    }
    :absence(delay, days) => {
      first = @today + delay - 4
      @events.push(absence(@today, first, first + days - 1))
      for number in first..first + days { @absent_days.push(number) }
    }
    :move_exam(days) => {
      @exam = @today + Int(days)
      @events.push(reschedule(@today, @exam))
    }
    :wait(days) => @today += days
    :wait_long => @today += 85
  }
}

// Waits for a day that can take the hours, and hands in that week's report again with them.
fn Model.hand_in(edit self, topic: Topic, mode: Level, hours: Int) {
  while @signed_weeks.has(@today / 7) or @work.count(done => done.day == @today) == 3 {
    @today += 1
  }

  @work.push(Work { day: @today, topic, mode, hours })
  entries = @work
    .filter(done => done.day / 7 == @today / 7)
    .map(done => entry(done.day, done.topic.name, done.mode, Hours.units(done.hours)))
  @events.push(report(@today, @today, entries))
}

fn Model.sign(edit self, week: Int) {
  @events.push(signature(@today, week * 7))
  @signed_weeks.push(week)
}

fn Model.unsigned_weeks(self) -> List<Int> {
  Set.of(@work.map(done => done.day / 7)).keys().filter(week => not @signed_weeks.has(week))
}

fn Model.hours(self, topic: Topic, mode: Level, after: Int = -1) -> Int {
  @work
    .filter(done => done.topic == topic and done.mode == mode and done.day > after)
    .filter(done => @signed_weeks.has(done.day / 7))
    .sum(done => done.hours)
}

// The level that the hours would give, with some more of them added.
fn Model.earned(self, topic: Topic, more_watched: Int = 0, more_supervised: Int = 0) -> Level {
  lesson = @course.lessons[topic]
  hurdles =
    [Hurdle { after: -1, to_watch: lesson.to_watch, to_do: lesson.to_do }] + @setbacks(topic)
  levels = hurdles.map(hurdle => @level_at(hurdle, topic, more_watched, more_supervised))
  levels.min_by(level => Int(level)) else panic("the lesson is a hurdle")
}

// The watched and supervised hours that are needed, and the day after which they count.
data Hurdle { after: Int, to_watch: Int, to_do: Int }

fn Model.setbacks(self, topic: Topic) -> List<Hurdle> {
  hours = @course.lessons[topic].to_recover
  @falls.filter(fall => fall.topic == topic).map(fall => Hurdle {
    after: fall.day,
    to_watch: if fall.is_to_watching { hours } else { 0 },
    to_do: hours,
  })
}

fn Model.level_at(
  self,
  hurdle: Hurdle,
  topic: Topic,
  more_watched: Int = 0,
  more_supervised: Int = 0,
) -> Level {
  supervised = @hours(topic, :supervised, hurdle.after) + more_supervised
  guided = @hours(topic, :watching, hurdle.after) + more_watched + supervised
  if guided < hurdle.to_watch { return :watching }
  if supervised < hurdle.to_do or guided < hurdle.to_watch + hurdle.to_do {
    :supervised
  } else {
    :alone
  }
}

fn Model.open_setback(self, topic: Topic) -> Date? {
  open = @setbacks(topic).filter(hurdle => @level_at(hurdle, topic) != :alone)
  open.map(hurdle => day(hurdle.after)).max()
}

fn Model.has_mastered(self, topic: Topic) -> Bool {
  @earned(topic) == :alone
    and @course.lessons[topic].requires.all(earlier => @has_mastered(earlier))
}

fn Model.briefing_on(self, tool: Tool, number: Int) -> Briefing {
  given = @briefed.get(tool) else return :missing
  end = day(given).plus_months(@course.months[tool]) else panic("near 2026")
  if day(number) < end { :current(end) } else { :lapsed(end) }
}

fn Model.is_briefed(self, tool: Tool, number: Int) -> Bool {
  @briefing_on(tool, number) is :current(_)
}

fn Model.level(self, topic: Topic, number: Int) -> Level {
  if not @course.lessons[topic].tools.all(tool => @is_briefed(tool, number)) { return :watching }
  if @has_mastered(topic) { return :alone }
  if @earned(topic) == :watching { :watching } else { :supervised }
}

// Finds the fewest hours that are enough, by trying them out. No lesson asks for 20.
fn fewest(is_enough: fn(Int) -> Bool) -> Int {
  var low = 0, high = 2000
  while low < high {
    middle = (low + high) / 2
    if is_enough(middle) { high = middle } else { low = middle + 1 }
  }

  low
}

// The watched, supervised and further hands-on hours that the exam still needs.
fn Model.missing_hours(self, topic: Topic) -> List<Int> {
  watched = fewest(more => @earned(topic, more) != :watching)
  supervised = fewest(more => @earned(topic, watched, more) == :alone)
  hands_on = @hours(topic, :supervised) + @hours(topic, :alone) + supervised
  [watched, supervised, fewest(more => hands_on + more >= @course.lessons[topic].for_exam)]
}

fn Model.is_workshop_day(self, number: Int) -> Bool {
  number >= @started and number % 7 < 5 and not (@school_days + @absent_days).has(number)
}

fn Model.workshop_days_left(self) -> Int {
  var count = 0
  for number in 0..@exam {
    if number > @today and @is_workshop_day(number) { count += 1 }
  }

  count
}

fn Model.missing_weeks(self) -> List<Int> {
  var weeks = List<Int>()
  for week in 0..@today / 7 {
    is_excused = [0, 1, 2, 3, 4].all(weekday => not @is_workshop_day(week * 7 + weekday))
    if not is_excused and not @work.any(done => done.day / 7 == week) { weeks.push(week) }
  }

  weeks
}

// Random steps seldom get far, so some runs begin with everything learned.
fn head_start(is_wanted: Bool) -> List<Step> {
  if not is_wanted { return [] }
  Topic.all.map(topic => Step.train(topic, :full_day)) + Tool.all.map(tool => Step.brief(tool))
}

data Story { is_trained: Bool, steps: List<Step> }

fn enrolled(edit rng: Rng, course: Course, name: Name) -> Model {
  started = rng.below(14)
  exam = started + one_of(edit rng, [0, 1, 40, 66, 127, 216, 400])
  Model { course, name, started, exam, today: started, events: [enrollment(started, exam)] }
}

// The models, all on the same day, and the replay of the one journal that they share.
data Run { models: List<Model>, shop: Workshop }

fn run(seed: u64, stories: [Story]) -> Run {
  var rng = random.new(seed)
  course = random_course(edit rng)
  var models = List.filled_by(stories.size, at => enrolled(edit rng, course, "apprentice {at}"))
  for at, story in stories {
    for step in head_start(story.is_trained) + story.steps { models[at].perform(step) }
  }

  today = models.map(model => model.today).max() else panic("there is a story")
  for edit model in models { model.today = today }
  events = models.flat_map(model => given_to(model.name, model.events))
  Run { shop: workshop.replay(course.plan(), jumbled(edit rng, events), day(today)), models }
}

// Shuffles the events, and moves one up only where it has to stand above another.
fn jumbled(edit rng: Rng, events: [Event]) -> List<Event> {
  var order = List.filled_by(events.size, at => at), placed = Set<Int>()
  rng.shuffle(edit order)
  for at in order { place(at, events, order, edit placed) }
  placed.map(at => events[at])
}

fn place(at: Int, events: [Event], order: [Int], edit placed: Set<Int>) {
  if placed.has(at) { return }
  for earlier in order {
    if earlier < at and must_stay_above(events[earlier], events[at], events) {
      place(earlier, events, order, edit placed)
    }
  }

  placed.add(at)
}

// Any order is the same journal, as long as each apprentice's events of one date stay in theirs,
// and a week's several reports stay above its signature.
fn must_stay_above(first: Event, second: Event, events: [Event]) -> Bool {
  if first.apprentice != second.apprentice { return false }
  if first.date == second.date { return true }
  :signature(signed) = second.kind else return false
  reports_week(first, signed.week)
    and events.count(
      other => other.apprentice == first.apprentice and reports_week(other, signed.week)
    ) > 1
}

fn reports_week(written: Event, monday: Date) -> Bool {
  written.kind is :report(handed_in) and handed_in.week.monday() == monday
}

fn Run.record_of(self, model: Model) -> Apprentice { @shop.apprentices[model.name] }

fn Run.clearances(self, model: Model) -> List<SkillClearance> {
  clearance.for_skills(@shop.plan, @record_of(model), @shop.today)
}

fn hundredths(hours: [Hours]) -> List<Int> { hours.map(amount => amount.units) }

fn topic_of(name: Str) -> Topic { Topic.from_name(name) else panic("the plan has only topics") }

test "levels and hours match the model" (seed: u64, first: Story, others: List<Story>) {
  replayed = run(seed, [first] + others.first_items(2))
  for model in replayed.models {
    clearances = replayed.clearances(model)
    expect clearances.size == Topic.all.size
    for cleared in clearances {
      topic = topic_of(cleared.skill)
      expect cleared.level == model.level(topic, model.today)
      tally = cleared.hours
      expect hundredths([tally.watching, tally.supervised, tally.alone])
        == Level.all.map(mode => model.hours(topic, mode))
    }
  }
}

test "what holds a skill back matches the model" (seed: u64, first: Story, others: List<Story>) {
  replayed = run(seed, [first] + others.first_items(2))
  for model in replayed.models {
    for cleared in replayed.clearances(model) {
      topic = topic_of(cleared.skill)
      lesson = model.course.lessons[topic]
      left = cleared.practice_left
      expect hundredths([left.watching, left.supervised]) == model.missing_hours(topic)[..2]
      expect cleared.open_setback == model.open_setback(topic)
      expect cleared.missing_skills
        == lesson.requires
          .filter(earlier => not model.has_mastered(earlier))
          .map(earlier => Name(earlier.name))
      expect cleared.missing_briefings
        == lesson.tools
          .filter(tool => not model.is_briefed(tool, model.today))
          .map(tool => Name(tool.name))
    }
  }
}

test "machines match the model" (seed: u64, first: Story, others: List<Story>, ahead: u8) {
  replayed = run(seed, [first] + others.first_items(2))
  plan = replayed.shop.plan
  topics = plan.skills.map(skill => topic_of(skill.name))
  for model in replayed.models {
    number = model.today + Int(ahead)
    expect clearance.for_machines(plan, replayed.record_of(model), day(number))
      == Tool.all.map(tool => {
        users = topics.filter(topic => model.course.lessons[topic].tools.has(tool))
        best = users.map(topic => model.level(topic, number)).max_by(level => Int(level))
          else panic("each tool is used")
        MachineClearance {
          machine: tool.name,
          level: best,
          skills: users
            .filter(topic => model.level(topic, number) == best)
            .map(topic => Name(topic.name)),
          briefing: model.briefing_on(tool, number),
        }
      })
  }
}

test "jobs match the model" (
  seed: u64,
  first: Story,
  others: List<Story>,
  a: Topic,
  b: Topic,
  ahead: Few,
) {
  replayed = run(seed, [first] + others.first_items(2))
  number = replayed.models[0].today + ahead
  wanted: List<Job> = [
    Job { name: "both", skills: [a.name, b.name] },
    Job { name: "one", skills: [b.name] },
  ]
  for staffed in jobs.staff(replayed.shop, wanted, day(number)) {
    expect staffed.candidates.size == replayed.models.size
    for model in replayed.models {
      candidate = staffed.candidates.first_where(listed => listed.apprentice == model.name)
        else panic("everyone is listed")
      match candidate.availability {
        :at_school => expect model.school_days.has(number)
        :absent => expect model.absent_days.has(number) and not model.school_days.has(number)
        :available(level, held_back_by) => {
          expect Set.of(held_back_by.map(skill => skill.skill)) == Set.of(
            staffed.job.skills.filter(name => model.level(topic_of(name), number) != :alone)
          )
          expect not model.school_days.has(number) and not model.absent_days.has(number)
          expect Int(level)
            == staffed.job.skills.map(name => Int(model.level(topic_of(name), number))).min()
        }
      }
    }
  }
}

test "the exam's blockers match the model" (seed: u64, first: Story, others: List<Story>) {
  replayed = run(seed, [first] + others.first_items(2))
  plan = replayed.shop.plan
  for model in replayed.models {
    expect replayed.record_of(model).exam == day(model.exam)
    outlook = exam.outlook(plan, replayed.record_of(model), replayed.shop.today)
    practice = plan.skills
      .map(skill => (skill.name, model.missing_hours(topic_of(skill.name))))
      .filter(pair => pair.1.sum() > 0)

    expect outlook.missing_practice.map(missing => {
      hours = [missing.practice.watching, missing.practice.supervised, missing.hands_on]
      (missing.skill, hundredths(hours))
    }) == practice

    expect outlook.unsigned_weeks == model.unsigned_weeks().map(week => day(week * 7))
    expect outlook.missing_weeks == model.missing_weeks().map(week => day(week * 7))
    for missing in outlook.missing_practice {
      expect missing.open_setback == model.open_setback(topic_of(missing.skill))
    }

    unbriefed = Tool.all.filter(tool => not model.is_briefed(tool, max(model.exam, model.today)))
    expect outlook.missing_briefings == unbriefed.map(tool => Name(tool.name))
    expect outlook.workshop_days == model.workshop_days_left()
    expect outlook.is_ready()
      == (practice.size + unbriefed.size + model.unsigned_weeks().size + model.missing_weeks().size
        == 0)
    if outlook.is_ready() { expect Topic.all.all(topic => model.has_mastered(topic)) }
  }
}

fn Model.hours_for(self, topics: [Topic]) -> Int {
  topics.sum(topic => @missing_hours(topic).sum())
}

fn topics_of(job: Job) -> List<Topic> { Topic.all.filter(topic => job.skills.has(topic.name)) }

// A job that an apprentice may have.
data Opening { job: Size, supervision: Supervision, worth: Int }

fn Model.opening(self, job: Size, topics: [Topic], number: Int, is_named: Bool) -> Opening? {
  if @school_days.has(number) or @absent_days.has(number) { return none }
  if topics.any(topic => @level(topic, number) == :watching) {
    worth = topics.sum(topic => @missing_hours(topic)[0])
    return if worth > 0 or is_named { Opening { job, supervision: :watching, worth } } else { none }
  }

  unlearned = topics.filter(topic => @level(topic, number) != :alone)
  supervision: Supervision = if unlearned.is_empty() {
    :alone
  } else if unlearned.all(topic => @course.lessons[topic].tools.is_empty()) {
    :supervised
  } else {
    :one_to_one
  }

  Opening { job, supervision, worth: @hours_for(topics) }
}

fn supervisors_for(picks: [Opening?]) -> Int {
  sharing = picks.count(pick => pick?.supervision is some(:supervised | :watching))
  picks.count(pick => pick?.supervision is some(:one_to_one)) + (sharing + 2) / 3
}

// The best roster has the highest rank.
fn rank(picks: [Opening?]) -> List<Int> {
  var marks: List<Int> = [picks.count(pick => pick is not none)]
  for pick in picks {
    marks += match pick {
      some(opening) => [opening.worth, Int(opening.supervision == :alone), -opening.job]
      none => [-1, 0, 0]
    }
  }

  marks
}

// Lists every roster that keeps the rules, for apprentices who are in order of need.
fn all_rosters(
  models: [Model],
  wanted: [Job],
  number: Int,
  supervisors: Int,
) -> List<List<Opening?>> {
  var rosters: List<List<Opening?>> = [[]]
  for model in models {
    openings = List.filled_by(wanted.size, job => {
      model.opening(job, topics_of(wanted[job]), number, wanted[job].apprentice == model.name)
    })

    // Whoever is in has to have every job that names them.
    own = openings.filter(
      opening => opening is some(it) and wanted[it.job].apprentice == model.name
    )
    options = (openings.filter(opening => opening is not none) + [none]).filter(
      option => own.all(named => option == named)
    )
    rosters = rosters.flat_map(picks => options.map(option => picks + [option]))
  }

  rosters.filter(picks => {
    supervisors_for(picks) <= supervisors and places_left(picks, wanted).all(left => left >= 0)
  })
}

fn places_left(picks: [Opening?], wanted: [Job]) -> List<Int> {
  List.filled_by(wanted.size, job => wanted[job].places - picks.count(pick => pick?.job == job))
}

fn Model.held_back(
  self,
  pick: Opening?,
  wanted: [Job],
  left: [Int],
  number: Int,
) -> List<HeldBack> {
  if @school_days.has(number) or @absent_days.has(number) { return [] }
  if pick is some(own) and (own.worth > 0 or wanted[own.job].apprentice == @name) { return [] }

  var lines = List<HeldBack>()
  for job, places in left {
    topics = topics_of(wanted[job])
    if places == 0 or (pick is not none and @hours_for(topics) == 0) { continue }
    if @opening(job, topics, number, is_named: false) is none {
      tools = Tool.all.filter(tool => {
        topics.any(topic => @course.lessons[topic].tools.has(tool))
          and not @is_briefed(tool, number)
      })

      lines.push(HeldBack { job, lack: :briefing(tools.map(tool => Name(tool.name))) })
    } else {
      lines.push(HeldBack { job, lack: :supervisor })
    }
  }

  lines
}

// Someone who is briefed on every tool, and has had a little of each topic.
fn partly_trained(edit rng: Rng) -> List<Step> {
  Topic.all.map(topic => Step.train(topic, Shift.all[rng.below(Shift.all.size)]))
    + Tool.all.map(tool => Step.brief(tool))
}

test "the roster matches the model" (seed: u64, first: Story, others: List<Story>) {
  compare_rosters(seed, first, others, has_names: false)
}

test "the roster matches the model when jobs have names" (
  seed: u64,
  first: Story,
  others: List<Story>,
) {
  compare_rosters(seed, first, others, has_names: true)
}

fn compare_rosters(seed: u64, first: Story, others: [Story], has_names: Bool) {
  var rng = random.new(seed)
  newcomers = List.filled_by(3, _ => Story { is_trained: false, steps: partly_trained(edit rng) })
  replayed = run(seed, [first] + others.first_items(2) + newcomers)
  number = replayed.models[0].today + rng.below(4)
  supervisors = rng.below(3)
  names = replayed.models.map(model => "{model.name}")
  wanted = List.filled_by(rng.between(1, 3), _ => Job {
    name: "job",
    skills: rng.sample(Topic.all, rng.between(1, 2)).map(topic => Name(topic.name)),
    places: rng.between(1, 3),
    apprentice: if has_names and rng.below(3) > 0 { rng.choice(names) } else { none },
  })

  // The numbers are small enough for a float to tell any two needs apart.
  models = replayed.models.filter(model => model.exam > number).sorted_by(model => {
    need = F64(model.hours_for(Topic.all)) / F64(max(model.workshop_days_left(), 1))
    (-need, replayed.shop.apprentices.keys().find(model.name) else panic("all are enrolled"))
  })

  best = all_rosters(models, wanted, number, supervisors).max_by(rank) else {
    expect has_names
    expect roster.make(replayed.shop, wanted, day(number), supervisors) fails :named_twice(_, _, _)
      | :too_few_supervisors(_, _, _)
    return
  }

  made = roster.make(replayed.shop, wanted, day(number), supervisors)
  expect made.rows.map(row => row.apprentice) == models.map(model => model.name)
  expect made.supervisors_needed == supervisors_for(best)
  expect made.open_places == places_left(best, wanted)
  for at, model in models {
    row = made.rows[at]
    expect row.need.hundredths == model.hours_for(Topic.all)
    expect row.need.workshop_days == model.workshop_days_left()
    expect row.duty == match best[at] {
      some(opening) => Duty.works(Assignment { job: opening.job, supervision: opening.supervision })
      none if model.school_days.has(number) => Duty.at_school
      none if model.absent_days.has(number) => Duty.absent
      none => Duty.no_job
    }

    expect row.held_back == model.held_back(best[at], wanted, made.open_places, number)
  }
}

test "a mishap lowers its skill, raises none, keeps every hour and touches nobody else" (
  seed: u64,
  story: Story,
  bystander: Story,
  topic: Topic,
  tool: Tool?,
) {
  steps = story.steps + [Step.mishap(topic, tool)]
  before = run(seed, [story, bystander])
  after = run(seed, [Story { ..story, steps }, bystander])
  expect after.clearances(after.models[1]) == before.clearances(before.models[1])

  later = after.clearances(after.models[0])
  for at, was in before.clearances(before.models[0]) {
    expect later[at].hours == was.hours
    expect Int(later[at].level) <= Int(was.level)
    if was.skill == topic.name and was.level != :watching { expect later[at].level != was.level }
  }
}

test "moving an exam changes no hours, levels or briefings, and nobody else's exam" (
  seed: u64,
  story: Story,
  bystander: Story,
) {
  steps = story.steps.filter(step => step is not :move_exam(_))
  moved = run(seed, [story, bystander])
  unmoved = run(seed, [Story { ..story, steps }, bystander])
  expect moved.record_of(moved.models[1]) == unmoved.record_of(unmoved.models[1])

  model = moved.models[0]
  expect moved.record_of(model) == Apprentice { ..unmoved.record_of(model), exam: day(model.exam) }
  expect moved.clearances(model) == unmoved.clearances(model)
}
