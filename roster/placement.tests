import random { Rng }

fn wish(job: Size, supervision: Supervision) -> Assignment { Assignment { job, supervision } }

fn jobs_of(choices: [Assignment?]) -> List<Int?> {
  choices.map(choice => choice.map(it => Int(it.job)))
}

// Nobody is named.
fn choose_freely(wishes: [List<Assignment>], places: [Int], supervisors: Int) -> List<Assignment?> {
  choose(List<Assignment?>.filled(wishes.size, none), wishes, places, supervisors)
}

expect choose_freely([], [], 1) == []
expect choose_freely([[]], [], 1) == [none]

test "the first to choose gives up a wish only if that places one more" {
  first: List<Assignment> = [wish(0, :alone), wish(1, :alone)]
  expect jobs_of(choose_freely([first, [wish(0, :alone)]], [1, 1], 0)) == [1, 0]
  expect jobs_of(choose_freely([first, [wish(0, :alone)]], [2, 1], 0)) == [0, 0]
  expect jobs_of(choose_freely([first, first, first], [1, 1], 0)) == [0, 1, none]
}

test "one to one gives way to two who can share a supervisor, but not to one" {
  first: List<Assignment> = [wish(0, :one_to_one)]
  other: List<Assignment> = [wish(0, each(Supervision.supervised, :watching))]
  expect jobs_of(choose_freely([first, other], [9], 1)) == [0, none]
  expect jobs_of(choose_freely([first, other, other], [9], 1)) == [none, 0, 0]
}

test "a supervisor looks after three, and no fourth" {
  wishes = List.filled_by(4, job => List.filled(1, wish(job, :supervised)))
  expect jobs_of(choose_freely(wishes, [1, 1, 1, 1], 1)) == [0, 1, 2, none]
  expect supervisors_needed(choose_freely(wishes, [1, 1, 1, 1], 1)) == 1
  expect supervisors_needed(choose_freely(wishes, [1, 1, 1, 1], 5)) == 2
}

test "whoever is named keeps that job, whatever they wish and however few are then placed" {
  first: List<Assignment> = [wish(0, :alone)]
  last: List<Assignment> = [wish(1, :alone)]
  expect jobs_of(choose([none, wish(0, :alone)], [first, last], [1, 1], 0)) == [none, 0]
  expect jobs_of(choose([none, wish(0, :alone)], [first, last], [2, 1], 0)) == [0, 0]
}

test "the others share what the named leave of a supervisor" {
  (kind, others) = each((Supervision.alone, 3), (:supervised, 2), (:watching, 2), (:one_to_one, 0))
  wishes = List.filled(5, List.filled(1, wish(0, :supervised)))
  choices = choose([none, none, none, none, wish(0, kind)], wishes, [9], 1)
  expect choices[4] == wish(0, kind) and placed_in(choices[..4]) == others
}

test "the largest numbers of places and supervisors are taken" {
  wishes = List.filled(2, List.filled(1, wish(0, :one_to_one)))
  expect jobs_of(choose_freely(wishes, [Int.max_value()], Int.max_value())) == [0, 0]
}

test "prices rule out one too many, and no prices rule out a number that can be placed" {
  wishes = List.filled(3, List.filled(1, wish(0, :supervised)))
  room: Room = each(Room { places: [2], load: 3 }, Room { places: [3], load: 2 })
  expect prices_for(3, wishes, room).rule_out(3, wishes, room)
  expect not Prices { reward: each(0..6), rents: [each(0..6)] }.rule_out(2, wishes, room)
}

// The model lists every roster. It counts supervisors as the master does, and knows of no loads.

fn counted_supervisors(choices: [Assignment?]) -> Int {
  one_to_one = choices.count(choice => choice?.supervision == Supervision.one_to_one)
  sharing = choices.count(choice => choice?.supervision is some(:supervised | :watching))
  one_to_one + (sharing + 2) / 3
}

// They come in order of the first apprentice's wishes, then the second's, with no job last.
fn all_rosters(
  wishes: [List<Assignment>],
  places: [Int],
  supervisors: Int,
) -> List<List<Assignment?>> {
  var rosters: List<List<Assignment?>> = [[]]
  for own in wishes {
    var longer = List<List<Assignment?>>()
    for roster in rosters {
      for wanted in own {
        with_it = roster + [some(wanted)]
        if with_it.count(choice => choice?.job == wanted.job) <= places[wanted.job]
            and counted_supervisors(with_it) <= supervisors {
          longer.push(with_it)
        }
      }

      longer.push(roster + [none])
    }

    rosters = longer
  }

  rosters
}

fn placed_in(roster: [Assignment?]) -> Int { roster.count(choice => choice is not none) }

// Each apprentice wishes for up to `most` of the jobs, in any order and under any supervision.
fn random_wishes(
  edit rng: Rng,
  apprentices: Size,
  jobs: Size,
  most: Size,
) -> List<List<Assignment>> {
  List.filled_by(apprentices, _ => {
    wanted = rng.sample(List.filled_by(jobs, job => job), rng.between(0, most))
    wanted.map(job => wish(job, Supervision.all[rng.below(4)]))
  })
}

// A day that is small enough for the model, with all of its rosters.
data SmallDay {
  wishes: List<List<Assignment>>,
  places: List<Int>,
  supervisors: Int,
  rosters: List<List<Assignment?>>,
}

fn random_day(edit rng: Rng) -> SmallDay {
  places = List.filled_by(rng.between(1, 4), _ => rng.between(1, 3))
  supervisors = rng.below(4)
  apprentices = rng.between(1, 7)
  wishes = random_wishes(edit rng, apprentices, places.size, most: places.size)
  SmallDay { rosters: all_rosters(wishes, places, supervisors), wishes, places, supervisors }
}

fn first_of_the_fullest(rosters: [List<Assignment?>]) -> List<Assignment?>? {
  most = rosters.map(placed_in).max()
  rosters.first_where(roster => placed_in(roster) == most)
}

test "the choices are the first of the fullest rosters" (seed: u64) {
  var rng = random.new(seed)
  for _ in 0..10 {
    day = random_day(edit rng)
    choices = choose_freely(day.wishes, day.places, day.supervisors)
    expect choices == first_of_the_fullest(day.rosters)
    expect supervisors_needed(choices) == counted_supervisors(choices)
  }
}

test "the choices are the first of the fullest rosters that place the named" (seed: u64) {
  var rng = random.new(seed)
  for _ in 0..10 {
    day = random_day(edit rng)

    // Any roster within the limits will do for those who are named.
    named = day.rosters[rng.below(day.rosters.size)]
    with_named = day.rosters.filter(roster => {
      every at, given in named { given is none or roster[at] == given }
    })

    expect choose(named, day.wishes, day.places, day.supervisors)
      == first_of_the_fullest(with_named)
  }
}

// These are too large for the model, but `choose` panics unless it can show that its roster is
// full.
test "thirty apprentices with thirty jobs are placed" (seed: u64) {
  var rng = random.new(seed)
  most = rng.between(1, 30)
  wishes = random_wishes(edit rng, 30, 30, most)
  supervisors = rng.below(8)
  choices = choose_freely(wishes, List.filled_by(30, _ => rng.between(1, 2)), supervisors)
  expect counted_supervisors(choices) <= supervisors
}
