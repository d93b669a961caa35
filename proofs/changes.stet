// Why a search finds a journey with the fewest changes. It follows its steps in order of how many
// rides they have, so whatever a step leads to has been reached by then with at most one more.
//
// `start` is how many steps there were when the search was last resumed. The rides of those before
// it don't matter, since they can't lead to an arrival that's better than before.

part of journeys

// Whether some step gets to a stop by a time, with at most so many rides.
spec fn is_reached(steps: [Step], start: Int, stop: Int, arrives: Int, rides: Int) -> Bool {
  any at, step in steps {
    step.stop == stop and step.arrives <= arrives and (at < start or step.rides <= rides)
  }
}

// Whether that's so of where a connection goes, if one could get off there in time.
spec fn Search.reaches_end_of(self, start: Int, last: Size, rides: Int) -> Bool {
  connection = @network.connections.get(last) else return true
  stop = @network.change_times.position(connection.to) else return true
  if connection.arrives <= @deadline and @network.can_get_off(last) {
    is_reached(@steps, start, stop, connection.arrives, rides)
  }
}

// The same, for a connection and the rest of its run.
spec fn Search.reaches_all_aboard(self, start: Int, first: Size, rides: Int) -> Bool {
  every last: Size {
    if @network.carries(first, last) { @reaches_end_of(start, last, rides) }
  }
}

// The same, for each connection that can be boarded at a stop at `ready` or later.
spec fn Search.reaches_all_from(self, start: Int, stop: Int, ready: Int, rides: Int) -> Bool {
  0 <= stop < @network.boards.size and every departure in @network.boards[stop] {
    if departure.departs >= ready and @network.can_board(departure.connection) {
      @reaches_all_aboard(start, departure.connection, rides)
    }
  }
}

// The same, for what can be caught after a step.
spec fn Search.reaches_all_after(self, start: Int, at: Int) -> Bool {
  step = @steps.get(at) else return false
  step.stop < @network.change_times.size
    and @reaches_all_from(
      start,
      step.stop,
      step.arrives + @network.change_times.value_at(step.stop),
      if at < start { 0 } else { step.rides + 1 },
    )
}

spec fn Search.is_breadth_first(self, start: Int) -> Bool {
  @reaches_all_from(start, @origin, @ready, 1)
    and every at in 0..@followed { @reaches_all_after(start, at) }
}

// Whether the steps from `start` on are in order of their rides, and none has more than one ride
// more than a step that's waiting to be followed.
spec fn is_in_layers(steps: [Step], start: Int, followed: Int) -> Bool {
  every at, step in steps {
    every waiting in followed..steps.size {
      if at >= start and waiting >= 0 {
        step.rides <= steps[waiting].rides + if at <= waiting { 0 } else { 1 }
      }
    }
  }
}

// Adding steps leaves what was reached as it was.
proof fn still_reached<Node: Key + Copy + Owned>(
  earlier: Search<Node>,
  later: Search<Node>,
  start: Int,
) {
  require later.has_same_goal(earlier), earlier.steps.is_prefix_of(later.steps)
  claim if earlier.reaches_all_from(start, earlier.origin, earlier.ready, 1) {
    later.reaches_all_from(start, earlier.origin, earlier.ready, 1)
  }

  claim every at in 0..earlier.steps.size {
    if earlier.reaches_all_after(start, at) { later.reaches_all_after(start, at) }
  }
}

// Whatever has been boarded has been ridden to the end of its run.
proof fn the_rest_is_ridden<Node: Key + Copy + Owned>(search: Search<Node>, on: Size, off: Size) {
  require search.rides_to_the_end(), search.has_ridden(on), on <= off < search.network.hops.size
  require search.network.hops[on].run == search.network.hops[off].run
  decreases off
  claim search.has_ridden(off)

  if on < off {
    slots_are_in_order(search.network, on, off - 1)
    slots_are_in_order(search.network, off - 1, off)
    the_rest_is_ridden(search, on, off - 1)
  }
}

proof fn a_ride_is_reached<Node: Key + Copy + Owned>(
  search: Search<Node>,
  start: Int,
  departure: Departure,
  last: Size,
  rides: Int,
) {
  require search.is_sound(), search.rides_to_the_end()
  require search.network.ends_at(departure.connection, departure.to, departure.arrives)
  require search.has_taken(departure.connection, departure.to, departure.arrives)
  require search.network.carries(departure.connection, last)
  require every at, step in search.steps { at < start or step.rides <= rides }
  claim search.reaches_end_of(start, last, rides)

  network = search.network
  slot_is_true(network, last)
  if network.slot_of(departure.connection) is some(on) and network.slot_of(last) is some(off) {
    the_rest_is_ridden(search, on, off)
  }
}

// Once a stop's departures are taken, the best arrivals show that each ride's end is reached.
proof fn what_is_taken_is_reached<Node: Key + Copy + Owned>(
  search: Search<Node>,
  start: Int,
  stop: Int,
  ready: Int,
  rides: Int,
) {
  require search.is_sound(), search.is_thorough()
  require 0 <= stop < search.best.size, search.taken_from[stop] <= ready
  require every at, step in search.steps { at < start or step.rides <= rides }
  claim search.reaches_all_from(start, stop, ready, rides)

  prove every departure in search.network.boards[stop] {
    if departure.departs >= ready and search.network.can_board(departure.connection) {
      search.reaches_all_aboard(start, departure.connection, rides)
    }
  } by {
    prove every last: Size {
      if search.network.carries(departure.connection, last) {
        search.reaches_end_of(start, last, rides)
      }
    } by {
      a_ride_is_reached(search, start, departure, last, rides)
    }
  }
}

// A search that was at rest, and has only made first rides since, is ready to follow them.
proof fn first_rides_are_breadth_first<Node: Key + Copy + Owned>(
  resumed: Search<Node>,
  search: Search<Node>,
) {
  require resumed.is_at_rest(), search.has_same_goal(resumed), search.only_adds_after(resumed, none)
  require search.is_sound(), search.is_thorough(), search.followed == resumed.steps.size
  require search.taken_from[search.origin] <= search.ready
  claim search.is_breadth_first(resumed.steps.size)

  start = resumed.steps.size
  prove every at in 0..start { resumed.reaches_all_after(start, at) } by {
    step = resumed.steps[at]
    onward = step.arrives + resumed.network.change_times.value_at(step.stop)
    what_is_taken_is_reached(resumed, start, step.stop, onward, 0)
  }

  still_reached(resumed, search, start)

  // Whatever can be caught at the origin has now been reached, with one ride.
  what_is_taken_is_reached(search, start, search.origin, search.ready, 1)
}

// A settled search has reached all that one could by staying aboard from each of a journey's legs,
// with no more rides than it.
proof fn leg_is_reached<Node: Key + Copy + Owned>(
  search: Search<Node>,
  start: Int,
  target: Int,
  journey: Journey,
  leg: Int,
) {
  require search.followed == search.steps.size, search.is_breadth_first(start)
  require search.network.links(search.origin, target, journey)
  require journey.departs >= search.ready, 0 <= leg < journey.legs.size
  decreases leg

  spec rides = search.network.changes_in(journey.legs[..leg + 1]) + 1
  claim search.network.connections.get(journey.legs[leg]) is some(connection)
    and if connection.arrives <= search.deadline {
      search.reaches_all_aboard(start, journey.legs[leg], rides)
    }

  (network, later) = (search.network, journey.legs[leg])
  if leg > 0 {
    earlier = journey.legs[leg - 1]
    leg_is_reached(search, start, target, journey, leg - 1)
    prove journey.legs[..leg + 1][..leg] == journey.legs[..leg]
    if network.stays_aboard(earlier, later) {
      prove rides == network.changes_in(journey.legs[..leg]) + 1
      staying_is_real(network, earlier, later)
      staying_is_the_next_slot(network, earlier, later)
      prove every last: Size {
        if network.carries(later, last) { network.carries(earlier, last) }
      }

      return
    }

    prove network.can_change(earlier, later)
    prove rides == network.changes_in(journey.legs[..leg]) + 2
    prove network.carries(earlier, earlier)
    prove if network.connections[later].arrives <= search.deadline {
      search.reaches_end_of(start, earlier, rides - 1)
    }
  }

  prove is_on_a_board(later, network.connections[later], network.change_times, network.boards)
}

// No journey does as well as a new best arrival with fewer changes.
proof fn best_has_fewest_changes<Node: Key + Copy + Owned>(
  search: Search<Node>,
  start: Int,
  target: Int,
  best: Best,
) {
  require search.is_settled(), search.is_breadth_first(start)
  require 0 <= target < search.best.size, search.best[target] == some(best), best.step >= start
  claim every journey: Journey {
    if search.network.links(search.origin, target, journey)
        and journey.departs >= search.ready
        and journey.arrives <= best.arrives {
      search.steps[best.step].rides <= search.network.changes_in(journey.legs) + 1
    }
  } by {
    leg_is_reached(search, start, target, journey, journey.legs.size - 1)
  }
}

proof fn every_step_is_a_change<Node: Key + Copy + Owned>(network: Network<Node>, legs: [Size]) {
  require network.runs.is_empty()
  decreases legs.size
  claim network.changes_in(legs) == max(legs.size - 1, 0)

  if legs.size > 1 { every_step_is_a_change(network, legs[..legs.size - 1]) }
}

// With no runs, a journey to another node that has the fewest changes has the fewest legs.
proof fn without_runs_changes_are_legs<Node: Key + Copy + Owned>(
  network: Network<Node>,
  origin: Size,
  target: Size,
) {
  require origin < network.change_times.size, target < network.change_times.size, origin != target

  spec from = network.change_times.key_at(origin)
  spec to = network.change_times.key_at(target)
  claim every journey: Journey {
    if network.has_fewest_changes(from, to, journey) { network.is_most_direct(from, to, journey) }
  } by {
    if network.runs.is_empty() { every_step_is_a_change(network, journey.legs) }
  }
}
