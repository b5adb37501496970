// Shares out the jobs' places and the supervisors among apprentices who have listed their wishes.
import graph

// A load is in thirds of a supervisor. Since one to one takes a whole one, adding up the loads and
// rounding up gives the supervisors that are needed.
pub table Supervision | load: Size {
  alone               | 0
  supervised          | 1
  one_to_one          | 3
  watching            | 1
}

const supervisor_load = 3

// `job` is a position in the list of jobs, since their names may repeat.
pub data Assignment { job: Size, supervision: Supervision }

// What is still to be had: the places on each job, and the load that the supervisors can take.
data Room { places: List<Int>, load: Int }

fn Room.has_space_for(self, wish: Assignment) -> Bool {
  @places[wish.job] > 0 and wish.supervision.load <= @load
}

fn Room.after(self, wish: Assignment) -> Room {
  var places = copy @places
  places[wish.job] -= 1
  Room { places, load: @load - wish.supervision.load }
}

// Returns what each apprentice gets. `named` has the job, if any, that each gets before anyone
// chooses. As many as possible of the others are then placed. Within that they choose in the order
// of `wishes`, which has a list for everyone, starting with their first choice.
pub fn choose(
  named: [Assignment?],
  wishes: [List<Assignment>],
  places: [Int],
  supervisors: Int,
) -> List<Assignment?> {
  require named.size == wishes.size, supervisors_needed(named) <= supervisors
  require places_left(named, places).all(count => count >= 0)
  require wishes.all(own => own.all(wish => wish.job < places.size))

  claim are_named_or_wished(result, named, wishes) and keeps_limits(result, places, supervisors)
  claim every other: List<Assignment?> {
    if are_named_or_wished(other, named, wishes) and keeps_limits(other, places, supervisors) {
      placed(other) <= placed(result)
    }
  }

  // Nobody takes more than one supervisor.
  proof load_is_supervision(named)
  whole_load = min(supervisors, wishes.size) * supervisor_load
  room = Room { places: places_left(named, places), load: whole_load - load_of(named) }
  open_wishes = List.filled_by(wishes.size, at => {
    if named[at] is none { wishes[at] } else { List<Assignment>() }
  })

  chosen = fill(open_wishes, room)
  choices = List.filled_by(named.size, at => named[at] else chosen[at])

  proof adds_up(choices, named, chosen)
  proof load_is_supervision(choices)
  prove every other: List<Assignment?> {
    if are_named_or_wished(other, named, wishes) and keeps_limits(other, places, supervisors) {
      placed(other) <= placed(choices)
    }
  } by {
    if are_named_or_wished(other, named, wishes) and keeps_limits(other, places, supervisors) {
      rest = without(named, other)
      adds_up(other, named, rest)
      load_is_supervision(other)
      prove are_wished(rest, open_wishes) and fits(rest, room)
    }
  }

  choices
}

// Grants a wish to as many as there is room for.
fn fill(wishes: [List<Assignment>], room: Room) -> List<Assignment?> {
  proved require room.load >= 0, every places in room.places { places >= 0 }

  claim are_wished(result, wishes) and fits(result, room)
  claim every other: List<Assignment?> {
    if are_wished(other, wishes) and fits(other, room) { placed(other) <= placed(result) }
  }

  var most = 0
  while can_place(most + 1, wishes, room) { most += 1 }

  choices = take_turns(most, wishes, room)

  // The flows aren't proved, so they have to show that nobody more could be placed.
  one_more = choices.count(choice => choice is not none) + 1
  prices = prices_for(one_more, wishes, room)
  if not prices.rule_out(one_more, wishes, room) {
    panic("the search places as many as can be placed")
  }

  prove every other: List<Assignment?> {
    if are_wished(other, wishes) and fits(other, room) { placed(other) < one_more }
  } by {
    is_ruled_out(other, prices, one_more, wishes, room)
  }

  choices
}

// Each gets their first wish that still lets `count` be placed in all.
fn take_turns(count: Int, wishes: [List<Assignment>], whole: Room) -> List<Assignment?> {
  proved require whole.load >= 0, every places in whole.places { places >= 0 }

  claim are_wished(result, wishes) and fits(result, whole)

  var choices = List<Assignment?>(), room = copy whole, to_place = count
  for at, own in wishes {
    invariant 0 <= room.load == whole.load - total_load(choices)
    invariant room.places.size == whole.places.size
    invariant every job, places in whole.places {
      0 <= room.places[job] == places - taken(choices, job)
    }

    choice = own.first_where(wish => {
      room.has_space_for(wish) and can_place(to_place - 1, wishes[at + 1..], room.after(wish))
    })

    choices.push(choice)
    if choice is some(granted) {
      room = room.after(granted)
      to_place -= 1
    }
  }

  choices
}

pub fn supervisors_needed(choices: [Assignment?]) -> Int {
  claim result == supervisors_for(choices)

  load_of(choices).ceil_div(supervisor_load)
}

fn load_of(choices: [Assignment?]) -> Int { choices.sum(choice => choice?.supervision.load else 0) }

pub fn places_left(choices: [Assignment?], places: [Int]) -> List<Int> {
  claim result.size == places.size
  claim every job, count in places { result[job] == count - taken(choices, job) }

  List.filled_by(places.size, job => places[job] - choices.count(choice => choice?.job == job))
}

fn can_place(count: Int, wishes: [List<Assignment>], room: Room) -> Bool {
  least_load(count, wishes, room) <= room.load
}

// The least load at which `count` apprentices can be placed. It's the cheapest flow from a source
// through the apprentices and their jobs to a sink.
fn least_load(count: Int, wishes: [List<Assignment>], room: Room) -> Int {
  source = 0
  sink = 1
  first_job = 2
  first_apprentice = first_job + room.places.size

  // Whoever can't be placed goes straight to the sink, at more load than there is room for.
  var edges: List<Edge> = [Edge { from: source, to: sink, capacity: count, load: room.load + 1 }]
  for job, places in room.places {
    edges.push(Edge { from: first_job + job, to: sink, capacity: min(places, count) })
  }

  for at, own in wishes {
    apprentice = first_apprentice + at
    edges.push(Edge { from: source, to: apprentice })
    for wish in own {
      edges.push(Edge { from: apprentice, to: first_job + wish.job, load: wish.supervision.load })
    }
  }

  ends = edges.map(edge => (edge.from, edge.to))
  network = graph.Network.from_edges(first_apprentice + wishes.size, ends)
    else panic("each edge joins two of the nodes")
  loads = edges.map(edge => u32(edge.load))
  flow = network.min_cost_flow(source, sink, edges.map(edge => u32(edge.capacity)), loads, count)
  Int(flow.cost(loads))
}

data Edge { from: Int, to: Int, capacity: Int = 1, load: Int = 0 }

// Evidence that some number of apprentices can't be placed, which is the flow's dual. Say that each
// one who is placed earns `reward`, pays their load and their job's rent, and keeps the profit. A
// roster can't earn more than the load that there's room for, the rent of every place and
// everyone's best profit together. That holds for any prices, so wrong ones can't mislead.
data Prices { reward: Size, rents: List<Size> }

fn Prices.rule_out(self, count: Int, wishes: [List<Assignment>], room: Room) -> Bool {
  require @rents.size == room.places.size

  claim result == (count * @reward > room.load + @all_profits(wishes) + @all_rents(room.places))

  var bound = room.load
  for at, own in wishes {
    invariant bound == room.load + @all_profits(wishes[..at])

    bound += @best_profit(own)
  }

  for job, places in room.places {
    invariant bound == room.load + @all_profits(wishes) + @all_rents(room.places[..job])

    bound += places * @rents[job]
  }

  count * @reward > bound
}

fn Prices.best_profit(self, own: [Assignment]) -> Int {
  claim result == @most_profit(own)

  var best = 0
  for wish in own {
    best = max(best, @reward - wish.supervision.load - @rents[wish.job])
  }

  best
}

// The reward is the load that the last of `count` adds, and a rent is what one more place would
// save.
fn prices_for(count: Int, wishes: [List<Assignment>], room: Room) -> Prices {
  load = least_load(count, wishes, room)
  Prices {
    reward: load - least_load(count - 1, wishes, room),
    rents: List.filled_by(room.places.size, job => {
      if room.places[job] >= count { return 0 }
      var roomier = copy room
      roomier.places[job] += 1
      load - least_load(count, wishes, roomier)
    }),
  }
}

// The rest states the rules for the claims, and shows why prices rule a number out.

pub spec fn are_named_or_wished(
  choices: [Assignment?],
  named: [Assignment?],
  wishes: [List<Assignment>],
) -> Bool {
  choices.size == named.size == wishes.size
    and every at, choice in choices { is_named_or_wished(choice, named[at], wishes[at]) }
}

pub spec fn is_named_or_wished(
  choice: Assignment?,
  named: Assignment?,
  wishes: [Assignment],
) -> Bool {
  if named is not none { return choice == named }
  if choice is some(given) { wishes.has(given) }
}

spec fn are_wished(choices: [Assignment?], wishes: [List<Assignment>]) -> Bool {
  choices.size == wishes.size and every at, choice in choices {
    if choice is some(given) { wishes[at].has(given) }
  }
}

pub spec fn keeps_limits(choices: [Assignment?], places: [Int], supervisors: Int) -> Bool {
  supervisors_for(choices) <= supervisors
    and every job, count in places { taken(choices, job) <= count }
}

pub spec fn placed(choices: [Assignment?]) -> Int { choices.count(choice => choice is not none) }

pub spec fn taken(choices: [Assignment?], job: Int) -> Int {
  choices.count(choice => choice is some(given) and given.job == job)
}

// One for each who is one to one, and one for every three, or fewer, who are supervised or watch.
pub spec fn supervisors_for(choices: [Assignment?]) -> Int {
  with_kind(choices, :one_to_one)
    + (with_kind(choices, :supervised) + with_kind(choices, :watching) + 2) / 3
}

spec fn with_kind(choices: [Assignment?], kind: Supervision) -> Int {
  choices.count(choice => choice is some(given) and given.supervision == kind)
}

spec fn total_load(choices: [Assignment?]) -> Int {
  choices.sum(choice => choice?.supervision.load else 0)
}

spec fn fits(choices: [Assignment?], room: Room) -> Bool {
  total_load(choices) <= room.load
    and every job, count in room.places { taken(choices, job) <= count }
}

spec fn Prices.rent(self, job: Int) -> Int { @rents.get(job) else 0 }

spec fn Prices.most_profit(self, own: [Assignment]) -> Int {
  claim result >= 0
  claim every wish in own { result >= @reward - wish.supervision.load - @rent(wish.job) }

  last = own.last() else return 0
  max(@most_profit(own[..own.size - 1]), @reward - last.supervision.load - @rent(last.job))
}

spec fn Prices.all_profits(self, wishes: [List<Assignment>]) -> Int {
  wishes.sum(own => @most_profit(own))
}

spec fn Prices.all_rents(self, places: [Int]) -> Int {
  last = places.last() else return 0
  @all_rents(places[..places.size - 1]) + last * @rent(places.size - 1)
}

// The rent that the choices pay for the jobs before `end`.
spec fn Prices.paid(self, choices: [Assignment?], end: Int) -> Int {
  choices.sum(choice => if choice is some(given) and given.job < end {
    @rent(given.job)
  } else {
    0
  })
}

proof fn load_is_supervision(choices: [Assignment?]) {
  claim total_load(choices)
    == 3 * with_kind(choices, :one_to_one)
      + with_kind(choices, :supervised)
      + with_kind(choices, :watching)
  claim 0 <= total_load(choices) <= 3 * choices.size
}

spec fn without(named: [Assignment?], choices: [Assignment?]) -> [Assignment?] {
  claim result.size == choices.size
  claim every at, choice in choices {
    result[at] == if named.get(at) is some(some(_)) { none } else { choice }
  }

  range_list(0, choices.size)
    .map(at => if named.get(at) is some(some(_)) { none } else { choices[at] })
}

// What a roster takes is what the named take, and what the rest do.
proof fn adds_up(whole: [Assignment?], named: [Assignment?], rest: [Assignment?]) {
  require whole.size == named.size == rest.size
  require every at, choice in whole {
    if named[at] is none { choice == rest[at] } else { choice == named[at] and rest[at] is none }
  }

  claim placed(whole) == placed(named) + placed(rest)
  claim total_load(whole) == total_load(named) + total_load(rest)
  claim every job: Int { taken(whole, job) == taken(named, job) + taken(rest, job) }

  if not whole.is_empty() {
    last = whole.size - 1
    adds_up(whole[..last], named[..last], rest[..last])
  }
}

proof fn is_ruled_out(
  choices: [Assignment?],
  prices: Prices,
  count: Int,
  wishes: [List<Assignment>],
  room: Room,
) {
  require are_wished(choices, wishes), fits(choices, room), prices.rents.size == room.places.size
  require count * prices.reward
    > room.load + prices.all_profits(wishes) + prices.all_rents(room.places)

  claim placed(choices) < count

  earnings_are_spent(choices, prices, wishes)
  rents_are_bounded(choices, prices, room.places)
}

proof fn earnings_are_spent(choices: [Assignment?], prices: Prices, wishes: [List<Assignment>]) {
  require are_wished(choices, wishes)

  claim placed(choices) * prices.reward
    <= total_load(choices) + prices.paid(choices, prices.rents.size) + prices.all_profits(wishes)

  if not choices.is_empty() {
    earnings_are_spent(choices[..choices.size - 1], prices, wishes[..wishes.size - 1])
  }
}

proof fn rents_are_bounded(choices: [Assignment?], prices: Prices, places: [Int]) {
  require every job, count in places { taken(choices, job) <= count }

  claim prices.paid(choices, places.size) <= prices.all_rents(places)

  if not places.is_empty() {
    rents_are_bounded(choices, prices, places[..places.size - 1])
    rent_of_one_job(choices, prices, places.size - 1)
  }
}

proof fn rent_of_one_job(choices: [Assignment?], prices: Prices, job: Int) {
  claim prices.paid(choices, job + 1)
    == prices.paid(choices, job) + taken(choices, job) * prices.rent(job)

  if not choices.is_empty() { rent_of_one_job(choices[..choices.size - 1], prices, job) }
}
