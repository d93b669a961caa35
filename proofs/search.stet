// What a search keeps true, and why that means that it misses no journey.

part of journeys

// Whether all that the search has found is real.
spec fn Search.is_sound(self) -> Bool {
  stops = @network.boards.size
  @origin < stops
    and @best.size == stops
    and @taken_from.size == stops
    and @taken_at.size == stops
    and @ridden.limit == @network.hops.size
    and @followed <= @steps.size <= @taken.size <= @network.connections.size
    and (every at, step in @steps { is_real(@network, @origin, @steps, at, step) })
    and (every step in @steps { step.legs <= @taken.size })
    and (every stop, best in @best { is_recorded(@steps, @deadline, stop, best) })
    and (every at, step in @steps { @watched == step.stop or is_best_or_beaten(@best, at, step) })
    and if @watched is some(stop) { stop < stops and @best[stop] is none }
}

// Whether the search has done all that it has marked as done, and none of it twice.
spec fn Search.is_thorough(self) -> Bool {
  @takes_each_once()
    and @sees_each_once()
    and @rides_to_the_end()
    and @has_boarded_all(@taken_from)
    and (every at in 0..@followed {
      at < @steps.size and is_followed(@network, @taken_from, @steps[at])
    })
    and every stop, place in @taken_at { is_bookmarked(@network.boards, @taken_from, stop, place) }
}

// Whether the search has nothing left to do for its present start.
spec fn Search.is_at_rest(self) -> Bool {
  @is_sound() and @is_thorough() and @followed == @steps.size and @taken_from[@origin] <= @ready
}

// The same, and it has found nothing that leaves before that start.
spec fn Search.is_settled(self) -> Bool {
  @is_at_rest() and every step in @steps {
    step.previous is not none or @network.leaves_from(step.boarded, @ready)
  }
}

// Whether a connection leaves at a time or later.
spec fn Network.leaves_from(self, connection: Size, time: Int) -> Bool {
  @connections.get(connection) is some(link) and link.departs >= time
}

// Whether each step from `start` on began with one connection.
spec fn Search.only_boards(self, start: Size, connection: Size) -> Bool {
  every at in start..@steps.size { @steps[at].boarded == connection }
}

// Whether each step from `start` on began at a time or later.
spec fn Search.only_boards_from(self, start: Size, time: Int) -> Bool {
  every at in start..@steps.size { @network.leaves_from(@steps[at].boarded, time) }
}

// Whether a connection begins some step's ride from the origin.
spec fn Search.sets_out_by(self, connection: Size) -> Bool {
  any step in @steps { step.previous is none and step.boarded == connection }
}

// Whether a step's ride could really be made, from the origin or after an earlier step.
spec fn is_real<Node: Key + Copy + Owned>(
  network: Network<Node>,
  origin: Int,
  steps: [Step],
  at: Int,
  step: Step,
) -> Bool {
  network.ends_at(step.connection, step.stop, step.arrives)
    and network.can_get_off(step.connection)
    and network.carries(step.boarded, step.connection)
    and is_catchable(network, origin, steps, step.boarded, step.previous)
    and 1 <= step.rides <= at + 1
    and step.legs >= 1
    and step.legs
      == legs_before(steps, step.previous)
        + network.extra_legs_between(step.boarded, step.connection)
        + 1
    and if step.previous is some(previous) {
      previous < at and step.rides == steps[previous].rides + 1
    } else {
      step.rides == 1
    }
}

// Whether a connection could be boarded after a step, or at the origin if there's none.
spec fn is_catchable<Node: Key + Copy + Owned>(
  network: Network<Node>,
  origin: Int,
  steps: [Step],
  boarded: Size,
  previous: Size?,
) -> Bool {
  connection = network.connections.get(boarded) else return false
  if previous is some(at) {
    at < steps.size and network.can_change(steps[at].connection, boarded)
  } else {
    network.is_at(connection.from, origin) and network.can_board(boarded)
  }
}

spec fn Search.can_catch(self, boarded: Size, previous: Size?) -> Bool {
  is_catchable(@network, @origin, @steps, boarded, previous)
}

spec fn Network.ends_at(self, connection: Size, stop: Int, arrives: Int) -> Bool {
  @connections.get(connection) is some(link) and @is_at(link.to, stop) and link.arrives == arrives
}

// Whether the search has done as well as getting off a connection would, if that's allowed.
spec fn Search.has_arrived(self, connection: Size, stop: Int, arrives: Int) -> Bool {
  not @network.can_get_off(connection)
    or @bound(stop) <= arrives
    or (@watched is some(watched) and watched == stop and has_step_by(@steps, connection))
}

spec fn has_step_by(steps: [Step], connection: Size) -> Bool {
  any step in steps { step.connection == connection }
}

spec fn Search.has_arrived_by(self, hop: Hop) -> Bool {
  @has_arrived(hop.connection, hop.to, hop.arrives)
}

// Whether a slot has been ridden, unless it's too late to matter.
spec fn Search.has_ridden(self, slot: Int) -> Bool {
  0 <= slot < @network.hops.size and (@ridden.has(slot) or @network.hops[slot].arrives > @deadline)
}

// Whether, from each slot that's been ridden, the search has both got off and stayed aboard.
spec fn Search.rides_to_the_end(self) -> Bool {
  every slot, hop in @network.hops {
    if @ridden.has(slot) {
      @has_arrived_by(hop) and if @network.goes_on(slot) { @has_ridden(slot + 1) }
    }
  }
}

// Whether a connection has been taken, unless it's too late to matter.
spec fn Search.has_taken(self, connection: Size, stop: Int, arrives: Int) -> Bool {
  arrives > @deadline
    or if @network.slot_of(connection) is some(slot) {
      slot < @network.hops.size and @ridden.has(slot)
    } else {
      @has_arrived(connection, stop, arrives)
    }
}

spec fn Search.has_boarded(self, departure: Departure) -> Bool {
  not @network.can_board(departure.connection)
    or @has_taken(departure.connection, departure.to, departure.arrives)
}

// Whether all that leaves each stop from its time on has been boarded.
spec fn Search.has_boarded_all(self, times: [i128]) -> Bool {
  times.size == @network.boards.size and every stop, board in @network.boards {
    every departure in board {
      if departure.departs >= times[stop] { @has_boarded(departure) }
    }
  }
}

proof fn still_boarded<Node: Key + Copy + Owned>(earlier: Search<Node>, later: Search<Node>) {
  require later.has_same_goal(earlier), later.only_adds_to(earlier)
  require earlier.has_boarded_all(earlier.taken_from)
  claim later.has_boarded_all(earlier.taken_from)
}

// Whether nothing from a place on a stop's board leaves before its `taken_from`.
spec fn is_bookmarked(
  boards: [List<Departure>],
  taken_from: [i128],
  stop: Int,
  place: Size?,
) -> Bool {
  first = place else return true
  0 <= stop < boards.size
    and stop < taken_from.size
    and first <= boards[stop].size
    and every at in first..boards[stop].size { boards[stop][at].departs >= taken_from[stop] }
}

spec fn is_recorded(steps: [Step], deadline: Int, stop: Int, best: Best?) -> Bool {
  found = best else return true
  step = steps.get(found.step) else return false
  step.stop == stop and step.arrives == found.arrives and found.arrives <= deadline
}

// Whether a step is the best at its stop, or else a strictly earlier one is.
spec fn is_best_or_beaten(best: [Best?], at: Int, step: Step) -> Bool {
  step.stop < best.size
    and best[step.stop] is some(found)
    and (found.step == at or found.arrives < step.arrives)
}

// Whether all that can be caught after a step has been taken.
spec fn is_followed<Node: Key + Copy + Owned>(
  network: Network<Node>,
  taken_from: [i128],
  step: Step,
) -> Bool {
  step.stop < taken_from.size
    and step.stop < network.change_times.size
    and taken_from[step.stop] <= step.arrives + network.change_times.value_at(step.stop)
}

// An arrival at a stop is only an improvement if it's before this.
spec fn Search.bound(self, stop: Int) -> Int {
  if 0 <= stop < @best.size and @best[stop] is some(best) { best.arrives } else { @deadline + 1 }
}

spec fn Search.has_same_goal(self, other: Search<Node>) -> Bool {
  identical(@network, other.network)
    and @origin == other.origin
    and @deadline == other.deadline
    and @watched == other.watched
}

spec fn Network.is_at(self, node: Node, stop: Int) -> Bool {
  @change_times.position(node) is some(position) and position == stop
}

// A journey with at least one leg, between two stops.
spec fn Network.links(self, origin: Int, target: Int, journey: Journey) -> Bool {
  0 <= origin < @change_times.size
    and 0 <= target < @change_times.size
    and journey.legs.size > 0
    and @is_journey(@change_times.key_at(origin), @change_times.key_at(target), journey)
}

// Whether a connection's run has been ridden from there, unless it's too late to matter.
spec fn Search.has_got_on(self, connection: Size) -> Bool {
  @network.slot_of(connection) is some(slot) and @has_ridden(slot)
}

// Whether a journey goes from the origin to a stop, and the search has had its first leg to try.
spec fn Search.could_take(self, target: Int, journey: Journey) -> Bool {
  @network.links(@origin, target, journey)
    and (journey.departs >= @ready or @has_got_on(journey.legs[0]))
}

// A search at rest has done at least as well as each of a journey's legs.
proof fn leg_is_covered<Node: Key + Copy + Owned>(
  search: Search<Node>,
  target: Int,
  journey: Journey,
  leg: Int,
) {
  require search.is_at_rest(), search.could_take(target, journey), 0 <= leg < journey.legs.size
  decreases leg
  claim search.network.connections.get(journey.legs[leg]) is some(connection)
    and search.network.change_times.position(connection.to) is some(stop)
    and search.has_taken(journey.legs[leg], stop, connection.arrives)
    and search.has_arrived(journey.legs[leg], stop, connection.arrives)

  network = search.network
  slot_is_true(network, journey.legs[leg])
  if leg > 0 {
    leg_is_covered(search, target, journey, leg - 1)
    if network.stays_aboard(journey.legs[leg - 1], journey.legs[leg]) {
      staying_is_the_next_slot(network, journey.legs[leg - 1], journey.legs[leg])
      staying_is_real(network, journey.legs[leg - 1], journey.legs[leg])
      slot_is_true(network, journey.legs[leg - 1])
      return
    }

    prove network.can_change(journey.legs[leg - 1], journey.legs[leg])
  }

  connection = network.connections[journey.legs[leg]]
  prove is_on_a_board(journey.legs[leg], connection, network.change_times, network.boards)
}

// A search at rest has done at least as well as any journey that it could have taken.
proof fn nothing_is_missed<Node: Key + Copy + Owned>(search: Search<Node>, target: Int) {
  require search.is_at_rest(), search.watched is none
  claim every journey: Journey {
    if search.could_take(target, journey) { search.bound(target) <= journey.arrives }
  } by {
    leg_is_covered(search, target, journey, journey.legs.size - 1)
  }
}

// A settled search has a step for each connection that one could come in on at its watched stop.
proof fn every_arrival_is_watched<Node: Key + Copy + Owned>(search: Search<Node>, stop: Size) {
  require search.is_settled(), search.watched == stop
  claim every journey: Journey {
    if search.network.links(search.origin, stop, journey)
        and journey.departs >= search.ready
        and journey.arrives <= search.deadline {
      has_step_by(search.steps, journey.legs[journey.legs.size - 1])
    }
  } by {
    leg_is_covered(search, stop, journey, journey.legs.size - 1)
  }
}

proof fn leg_is_after_departure<Node: Key + Copy + Owned>(
  network: Network<Node>,
  from: Node,
  to: Node,
  journey: Journey,
  leg: Int,
) {
  require network.is_journey(from, to, journey), 0 <= leg < journey.legs.size
  decreases leg
  claim network.connections.get(journey.legs[leg]) is some(connection)
    and journey.departs <= connection.arrives

  if leg > 0 { leg_is_after_departure(network, from, to, journey, leg - 1) }
}

// No journey arrives before it leaves.
proof fn time_runs_forward<Node: Key + Copy + Owned>(network: Network<Node>, from: Node, to: Node) {
  claim every journey: Journey {
    if network.is_journey(from, to, journey) { journey.departs <= journey.arrives }
  } by {
    if journey.legs.size > 0 {
      leg_is_after_departure(network, from, to, journey, journey.legs.size - 1)
    }
  }
}

// Whether `arrival` is the earliest of any journey that fits between two times, or none if none
// does.
spec fn Network.is_first_arrival(
  self,
  origin: Int,
  target: Int,
  ready: Int,
  deadline: Int,
  arrival: Int?,
) -> Bool {
  (every journey: Journey {
    if @links(origin, target, journey)
        and journey.departs >= ready
        and journey.arrives <= deadline {
      arrival is some(time) and time <= journey.arrives
    }
  })
    and if arrival is some(time) {
      time <= deadline and any journey: Journey {
        @links(origin, target, journey) and journey.departs >= ready and journey.arrives == time
      }
    }
}

// How many legs a step's ride has after its first.
spec fn Search.extra_legs_in(self, at: Int) -> Int {
  step = @steps.get(at) else return 0
  @network.extra_legs_between(step.boarded, step.connection)
}

// The legs from the origin that lead to a step's ride, then the ride's first leg, and then so many
// more of its legs.
spec fn Search.legs_through(self, at: Int, extra_legs: Int) -> [Size] {
  decreases (at, extra_legs)

  if at < 0 or at >= @steps.size { return [] }
  step = @steps[at]
  before: [Size] = if extra_legs > 0 {
    @legs_through(at, extra_legs - 1)
  } else if step.previous is some(previous) and previous < at {
    @legs_through(previous, @extra_legs_in(previous))
  } else {
    []
  }

  before + [@network.leg_after(step.boarded, extra_legs)]
}

proof fn legs_are_real<Node: Key + Copy + Owned>(search: Search<Node>, at: Int, extra_legs: Int) {
  require search.is_sound(),
    0 <= at < search.steps.size,
    0 <= extra_legs <= search.extra_legs_in(at)
  decreases (at, extra_legs)

  spec legs = search.legs_through(at, extra_legs)
  claim legs.size == legs_before(search.steps, search.steps[at].previous) + extra_legs + 1
    and legs.size > 0
  claim legs[legs.size - 1] == search.network.leg_after(search.steps[at].boarded, extra_legs)
  claim search.can_catch(legs[0], none) and search.sets_out_by(legs[0])
  claim search.network.joins_up(legs)
  claim search.network.changes_in(legs) < search.steps[at].rides

  step = search.steps[at]
  if extra_legs > 0 {
    legs_are_real(search, at, extra_legs - 1)
    a_ride_stays_aboard(search.network, step.boarded, step.connection, extra_legs)
  } else if step.previous is some(previous) {
    legs_are_real(search, previous, search.extra_legs_in(previous))
  }
}

spec fn Search.journey_to(self, at: Int) -> Journey {
  require @is_sound(), 0 <= at < @steps.size
  claim @network.links(@origin, @steps[at].stop, result) and result.arrives == @steps[at].arrives
  claim result.legs.size == @steps[at].legs and @network.changes_in(result.legs) < @steps[at].rides
  claim @sets_out_by(result.legs[0]) and result.legs[result.legs.size - 1] == @steps[at].connection

  proof legs_are_real(self, at, @extra_legs_in(at))
  proof a_ride_stays_aboard(@network, @steps[at].boarded, @steps[at].connection, 0)

  legs = @legs_through(at, @extra_legs_in(at))
  Journey { departs: @network.connections[legs[0]].departs, arrives: @steps[at].arrives, legs }
}

proof fn best_is_first<Node: Key + Copy + Owned>(search: Search<Node>, target: Int) {
  require search.is_settled(), 0 <= target < search.best.size, search.watched is none
  claim search.network.is_first_arrival(
    search.origin,
    target,
    search.ready,
    search.deadline,
    search.best[target]?.arrives,
  )

  nothing_is_missed(search, target)
  if search.best[target] is some(best) {
    prove search.network.links(search.origin, target, search.journey_to(best.step))
  }
}

spec fn has_one_as_good(journeys: [Journey], other: Journey) -> Bool {
  any journey in journeys {
    journey.departs >= other.departs and journey.arrives <= other.arrives
  }
}
