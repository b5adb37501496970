// Shares out the jobs' places and the supervisors among apprentices who have listed their wishes.
import graph

// A load is in thirds of a supervisor. Since one to one takes a whole one, adding up the loads and
// rounding up gives the supervisors that are needed.
pub table Supervision | load: Size {
  alone               | 0
  supervised          | 1
  one_to_one          | 3
  watching            | 1
}

const supervisor_load = 3

// `job` is a position in the list of jobs, since their names may repeat.
pub data Assignment { job: Size, supervision: Supervision }

// What is still to be had: the places on each job, and the load that the supervisors can take.
data Room { places: List<Int>, load: Int }

fn Room.has_space_for(self, wish: Assignment) -> Bool {
  @places[wish.job] > 0 and wish.supervision.load <= @load
}

fn Room.after(self, wish: Assignment) -> Room {
  var places = copy @places
  places[wish.job] -= 1
  Room { places, load: @load - wish.supervision.load }
}

// Places as many apprentices as possible. Within that they choose in the order of `wishes`, which
// has a list for each, with the dearest wish first. Returns what each one gets.
pub fn choose(wishes: [List<Assignment>], places: [Int], supervisors: Int) -> List<Assignment?> {
  require supervisors >= 0, places.all(count => count >= 0)
  require wishes.all(own => own.all(wish => wish.job < places.size))

  // Nobody takes more than one supervisor.
  room = Room { places, load: min(supervisors, wishes.size) * supervisor_load }
  var most = 0
  while can_place(most + 1, wishes, room) { most += 1 }

  choices = take_turns(most, wishes, room)

  // The flows aren't proved, so they have to show that nobody more could be placed.
  one_more = choices.count(choice => choice is not none) + 1
  if not prices_for(one_more, wishes, room).rule_out(one_more, wishes, room) {
    panic("the search places as many as can be placed")
  }

  choices
}

// Each gets their first wish that still lets `count` be placed in all.
fn take_turns(count: Int, wishes: [List<Assignment>], whole: Room) -> List<Assignment?> {
  var choices = List<Assignment?>(), room = copy whole, to_place = count
  for at, own in wishes {
    choice = own.first_where(wish => {
      room.has_space_for(wish) and can_place(to_place - 1, wishes[at + 1..], room.after(wish))
    })

    choices.push(choice)
    if choice is some(granted) {
      room = room.after(granted)
      to_place -= 1
    }
  }

  choices
}

pub fn supervisors_needed(choices: [Assignment?]) -> Int {
  choices.sum(choice => choice?.supervision.load else 0).ceil_div(supervisor_load)
}

fn can_place(count: Int, wishes: [List<Assignment>], room: Room) -> Bool {
  least_load(count, wishes, room) <= room.load
}

// The least load at which `count` apprentices can be placed. It's the cheapest flow from a source
// through the apprentices and their jobs to a sink.
fn least_load(count: Int, wishes: [List<Assignment>], room: Room) -> Int {
  source = 0
  sink = 1
  first_job = 2
  first_apprentice = first_job + room.places.size

  // Whoever can't be placed goes straight to the sink, at more load than there is room for.
  var edges: List<Edge> = [Edge { from: source, to: sink, capacity: count, load: room.load + 1 }]
  for job, places in room.places {
    edges.push(Edge { from: first_job + job, to: sink, capacity: min(places, count) })
  }

  for at, own in wishes {
    apprentice = first_apprentice + at
    edges.push(Edge { from: source, to: apprentice })
    for wish in own {
      edges.push(Edge { from: apprentice, to: first_job + wish.job, load: wish.supervision.load })
    }
  }

  ends = edges.map(edge => (edge.from, edge.to))
  network = graph.Network.from_edges(first_apprentice + wishes.size, ends)
    else panic("each edge joins two of the nodes")
  loads = edges.map(edge => u32(edge.load))
  flow = network.min_cost_flow(source, sink, edges.map(edge => u32(edge.capacity)), loads, count)
  Int(flow.cost(loads))
}

data Edge { from: Int, to: Int, capacity: Int = 1, load: Int = 0 }

// Evidence that some number of apprentices can't be placed, which is the flow's dual. Say that each
// one who is placed earns `reward`, pays their load and their job's rent, and keeps the profit. A
// roster can't earn more than the load that there's room for, the rent of every place and
// everyone's best profit together. That holds for any prices, so wrong ones can't mislead.
data Prices { reward: Size, rents: List<Size> }

fn Prices.rule_out(self, count: Int, wishes: [List<Assignment>], room: Room) -> Bool {
  var bound = room.load + wishes.sum(own => @best_profit(own))
  for job, places in room.places { bound += places * @rents[job] }
  count * @reward > bound
}

fn Prices.best_profit(self, own: [Assignment]) -> Int {
  var best = 0
  for wish in own {
    best = max(best, @reward - wish.supervision.load - @rents[wish.job])
  }

  best
}

// The reward is the load that the last of `count` adds, and a rent is what one more place would
// save.
fn prices_for(count: Int, wishes: [List<Assignment>], room: Room) -> Prices {
  load = least_load(count, wishes, room)
  Prices {
    reward: load - least_load(count - 1, wishes, room),
    rents: List.filled_by(room.places.size, job => {
      if room.places[job] >= count { return 0 }
      var roomier = copy room
      roomier.places[job] += 1
      load - least_load(count, wishes, roomier)
    }),
  }
}
