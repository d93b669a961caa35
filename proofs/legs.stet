// Why a search finds a journey with the fewest legs. It follows its steps in order of how many legs
// they have, so whatever a step leads to has been reached by then with at most one more.
//
// `start` is how many steps there were when the search was last resumed. The legs of those before
// it don't matter, since they can't lead to an arrival that's better than before.

part of journeys

// Whether some step gets to a stop by a time, with at most so many legs.
spec fn is_reached(steps: [Step], start: Int, stop: Int, arrives: Int, legs: Int) -> Bool {
  any at, step in steps {
    step.stop == stop and step.arrives <= arrives and (at < start or step.legs <= legs)
  }
}

// Whether that's so of where each connection goes that leaves a stop at `ready` or later.
spec fn Search.reaches_all_from(self, start: Int, stop: Int, ready: Int, legs: Int) -> Bool {
  0 <= stop < @network.boards.size and every departure in @network.boards[stop] {
    if departure.departs >= ready and departure.arrives <= @deadline {
      is_reached(@steps, start, departure.to, departure.arrives, legs)
    }
  }
}

// The same, for what can be caught after a step.
spec fn Search.reaches_all_after(self, start: Int, at: Int) -> Bool {
  step = @steps.get(at) else return false
  step.stop < @network.change_times.size
    and @reaches_all_from(
      start,
      step.stop,
      step.arrives + @network.change_times.value_at(step.stop),
      if at < start { 0 } else { step.legs + 1 },
    )
}

spec fn Search.is_breadth_first(self, start: Int) -> Bool {
  @reaches_all_from(start, @origin, @ready, 1)
    and every at in 0..@followed { @reaches_all_after(start, at) }
}

// Whether the steps from `start` on are in order of their legs, and none has more than one leg more
// than a step that's waiting to be followed.
spec fn is_in_layers(steps: [Step], start: Int, followed: Int) -> Bool {
  every at, step in steps {
    every waiting in followed..steps.size {
      if at >= start and waiting >= 0 {
        step.legs <= steps[waiting].legs + if at <= waiting { 0 } else { 1 }
      }
    }
  }
}

// Once a stop's departures are taken, the best arrivals show that each one's end is reached.
proof fn what_is_taken_is_reached<Node: Key + Copy + Owned>(
  search: Search<Node>,
  start: Int,
  stop: Int,
  ready: Int,
  legs: Int,
) {
  require search.is_sound(), 0 <= stop < search.best.size, search.taken_from[stop] <= ready
  require every at, step in search.steps { at < start or step.legs <= legs }
  claim search.reaches_all_from(start, stop, ready, legs)
}

// A settled search has reached the end of each of a journey's legs, with no more legs than it.
proof fn leg_is_reached<Node: Key + Copy + Owned>(
  search: Search<Node>,
  start: Int,
  target: Int,
  journey: Journey,
  leg: Int,
) {
  require search.is_settled(), search.is_breadth_first(start)
  require search.network.links(search.origin, target, journey)
  require journey.departs >= search.ready, 0 <= leg < journey.legs.size
  decreases leg
  claim search.network.connections.get(journey.legs[leg]) is some(connection)
    and search.network.change_times.position(connection.to) is some(stop)
    and if connection.arrives <= search.deadline {
      is_reached(search.steps, start, stop, connection.arrives, leg + 1)
    }

  network = search.network
  if leg > 0 {
    leg_is_reached(search, start, target, journey, leg - 1)
    prove network.can_change(journey.legs[leg - 1], journey.legs[leg])
  }

  connection = network.connections[journey.legs[leg]]
  prove is_on_a_board(journey.legs[leg], connection, network.change_times, network.boards)
}

// No journey does as well as a new best arrival with fewer legs.
proof fn best_has_fewest_legs<Node: Key + Copy + Owned>(
  search: Search<Node>,
  start: Int,
  target: Int,
  best: Best,
) {
  require search.is_settled(), search.is_breadth_first(start)
  require 0 <= target < search.best.size, search.best[target] == some(best), best.step >= start
  claim every journey: Journey {
    if search.network.links(search.origin, target, journey)
        and journey.departs >= search.ready
        and journey.arrives <= best.arrives {
      search.steps[best.step].legs <= journey.legs.size
    }
  } by {
    leg_is_reached(search, start, target, journey, journey.legs.size - 1)
  }
}
