// Finds journeys through a network whose links are only open at given times.
//
// A time is any Int, in a unit of the caller's choice. A node is any value that can be a Map's key.

pub module

part network, runs, rides, stopover, short_stay, rules, search
part proofs/runs, proofs/search, proofs/changes, proofs/work, proofs/stopover

import ./slot_set { SlotSet }

// One use of a link, such as a sailing. It only goes one way, and it may take no time at all.
pub data Connection<Node: Key + Copy + Owned> { from: Node, to: Node, departs: Int, arrives: Int }

// `legs` has the position of each connection in the network's list, in the order they're taken.
// A journey from a node to itself has no legs, and takes no time.
pub data Journey { departs: Int, arrives: Int, legs: List<Size> }

// It's an i128 because the difference of two Ints may not fit in one.
pub fn Journey.duration(self) -> i128 {
  claim result == @arrives - @departs

  i128(@arrives) - @departs
}

// A query named a node that isn't in the network.
pub data UnknownNode<Node: Key + Copy + Owned> { node: Node }

UnknownNode<Node: Key + Copy + Owned + Shown> is Shown {
  fn text(self) -> Text { "{@node} isn't in the network" }
}

// Returns the journey that arrives first for something that's ready to leave at `ready`, or none if
// there's no way. Of those that arrive then, it's one that leaves last.
pub fn Network.earliest_arrival(self, from: Node, to: Node, ready: Int) -> Journey?
    fails UnknownNode<Node> {
  claim succeeds == (@change_times.has(from) and @change_times.has(to))
  claim if fails UnknownNode { node } {
    node == if @change_times.has(from) { to } else { from }
  }

  claim if succeeds and result is some(journey) {
    @is_worthwhile(from, to, journey) and journey.departs >= ready
  }

  claim if succeeds and result is some(journey) { @is_most_direct(from, to, journey) }

  claim if succeeds {
    every other: Journey {
      if @is_journey(from, to, other) and other.departs >= ready {
        result is some(journey) and journey.arrives <= other.arrives
      }
    }
  }

  (origin, target) = (@stop_of(from), @stop_of(to))
  proof time_runs_forward(self, from, to)
  if origin == target { return staying_put(ready) }

  var search = Search.new(self, origin, try @first_arrival(origin, target, ready))
  search.next_journey(target, ready)
}

// Returns the journey that leaves last and still arrives by the deadline, or none if nothing does.
// Of those that leave then, it's one that arrives first.
pub fn Network.latest_departure(self, from: Node, to: Node, deadline: Int) -> Journey?
    fails UnknownNode<Node> {
  claim succeeds == (@change_times.has(from) and @change_times.has(to))
  claim if fails UnknownNode { node } {
    node == if @change_times.has(from) { to } else { from }
  }

  claim if succeeds and result is some(journey) {
    @is_worthwhile(from, to, journey) and journey.arrives <= deadline
  }

  claim if succeeds and result is some(journey) { @is_most_direct(from, to, journey) }

  claim if succeeds {
    every other: Journey {
      if @is_journey(from, to, other) and other.arrives <= deadline {
        result is some(journey) and journey.departs >= other.departs
      }
    }
  }

  (origin, target) = (@stop_of(from), @stop_of(to))
  proof time_runs_forward(self, from, to)
  if origin == target { return staying_put(deadline) }

  var search = Search.new(self, origin, deadline)
  search.next_journey(target, Int.min_value())
}

// Returns a journey for each worthwhile departure from `first` to `last` inclusive, in order. A
// journey is worthwhile unless another leaves no earlier and arrives sooner, or leaves later and
// arrives no later, even if that one leaves after `last`. No departure is worthwhile from a node to
// itself.
pub fn Network.profile(self, from: Node, to: Node, first: Int, last: Int) -> List<Journey>
    fails UnknownNode<Node> {
  claim succeeds == (@change_times.has(from) and @change_times.has(to))
  claim if fails UnknownNode { node } {
    node == if @change_times.has(from) { to } else { from }
  }

  claim if succeeds {
    every journey in result {
      @is_worthwhile(from, to, journey) and first <= journey.departs <= last
    }
  }

  claim if succeeds {
    every journey in result { @is_most_direct(from, to, journey) }
  }

  claim if succeeds and from == to { result.is_empty() }
  claim if succeeds { result.strictly_sorted((a, b) => a.departs < b.departs) }
  claim if succeeds and from != to {
    every other: Journey {
      if @is_worthwhile(from, to, other) and first <= other.departs <= last {
        any journey in result {
          journey.departs == other.departs and journey.arrives == other.arrives
        }
      }
    }
  }

  (origin, target) = (@stop_of(from), @stop_of(to))
  if origin == target or last < first { return [] }

  // The first arrival of what leaves after the period beats everything that arrives later.
  after = if last < Int.max_value() { @first_arrival(origin, target, last + 1) } else { none }
  found = @worthwhile_journeys(origin, target, first, after else Int.max_value())
  found.into_filtered(journey => journey.departs <= last)
}

// Returns the journey that takes the least time, of those that leave at `ready` or later and arrive
// by the deadline, or none if nothing fits. Of those that take as long, it's one that leaves first.
pub fn Network.quickest(
  self,
  from: Node,
  to: Node,
  ready: Int,
  deadline: Int = Int.max_value(),
) -> Journey? fails UnknownNode<Node> {
  claim succeeds == (@change_times.has(from) and @change_times.has(to))
  claim if fails UnknownNode { node } {
    node == if @change_times.has(from) { to } else { from }
  }

  claim if succeeds and result is some(journey) {
    @is_journey(from, to, journey) and journey.departs >= ready and journey.arrives <= deadline
  }

  claim if succeeds and result is some(journey) { @is_most_direct(from, to, journey) }

  claim if succeeds {
    every other: Journey {
      if @is_journey(from, to, other) and other.departs >= ready and other.arrives <= deadline {
        result is some(journey)
          and journey.arrives - journey.departs <= other.arrives - other.departs
          and (journey.arrives - journey.departs < other.arrives - other.departs
            or journey.departs <= other.departs)
      }
    }
  }

  (origin, target) = (@stop_of(from), @stop_of(to))
  proof time_runs_forward(self, from, to)
  if deadline < ready { return none }
  if origin == target { return staying_put(ready) }

  found = @worthwhile_journeys(origin, target, ready, deadline)
  found.min_by(journey => journey.duration())
}

// Returns every node that something ready at `from` can get to by the deadline, with its earliest
// arrival there. That includes `from` itself. The nodes are in the order of `change_times`.
pub fn Network.reachable(
  self,
  from: Node,
  ready: Int,
  deadline: Int = Int.max_value(),
) -> Map<Node, Int> fails UnknownNode<Node> {
  claim succeeds == @change_times.has(from)
  claim if fails UnknownNode { node } { node == from }
  claim if succeeds {
    every node, arrives in result {
      arrives <= deadline and any journey: Journey {
        @is_journey(from, node, journey) and journey.departs >= ready and journey.arrives == arrives
      }
    }
  }

  claim if succeeds {
    every node, _ in @change_times {
      every other: Journey {
        if @is_journey(from, node, other) and other.departs >= ready and other.arrives <= deadline {
          result.get(node) is some(arrives) and arrives <= other.arrives
        }
      }
    }
  }

  claim if succeeds {
    every at in 1..result.size { @lists_before(result.key_at(at - 1), result.key_at(at)) }
  }

  origin = @stop_of(from)
  proof {
    prove every node, _ in @change_times {
      every other: Journey {
        if @is_journey(from, node, other) { other.departs <= other.arrives }
      }
    } by {
      time_runs_forward(self, from, node)
    }
  }

  var arrivals = Map<Node, Int>()
  if deadline < ready { return arrivals }

  var search = Search.new(self, origin, deadline)
  search.leave_from(ready)
  for stop, best in search.best {
    invariant every node, arrives in arrivals {
      arrives <= deadline and any journey: Journey {
        @is_journey(from, node, journey) and journey.departs >= ready and journey.arrives == arrives
      }
    }

    invariant every node, _ in arrivals { @change_times.position(node) is some(at) and at < stop }
    invariant every at in 1..arrivals.size {
      @lists_before(arrivals.key_at(at - 1), arrivals.key_at(at))
    }

    invariant every done in 0..stop {
      every other: Journey {
        if @is_journey(from, @change_times.key_at(done), other)
            and other.departs >= ready
            and other.arrives <= deadline {
          arrivals.get(@change_times.key_at(done)) is some(arrives) and arrives <= other.arrives
        }
      }
    }

    proof best_is_first(search, stop)
    prove @is_journey(from, from, staying_put(ready))
    if stop == origin {
      arrivals[from] = ready
    } else if best is some(found) {
      arrivals[@change_times.key_at(stop)] = found.arrives
    }
  }

  arrivals
}

fn staying_put(time: Int) -> Journey { Journey { departs: time, arrives: time, legs: [] } }
