// What a search keeps true, and why that means that it misses no journey.

part of journeys

spec fn Search.is_sound(self) -> Bool {
  stops = @network.boards.size
  @origin < stops
    and @best.size == stops
    and @taken_from.size == stops
    and @followed <= @steps.size
    and (every at, step in @steps { is_real(@network, @origin, @ready, @steps, at, step) })
    and (every stop, best in @best { is_recorded(@steps, @deadline, stop, best) })
    and (every at, step in @steps { is_best_or_beaten(@best, at, step) })
    and (every at in 0..@followed { is_followed(@network, @taken_from, @steps[at]) })
    and every stop, board in @network.boards {
      every departure in board {
        if departure.departs >= @taken_from[stop] { @bound(departure.to) <= departure.arrives }
      }
    }
}

// Whether the search has nothing left to do for its present start.
spec fn Search.is_settled(self) -> Bool {
  @is_sound() and @takes_each_once() and @followed == @steps.size and @taken_from[@origin] <= @ready
}

// Whether a step's connection could really be caught, at the origin or after an earlier step.
spec fn is_real<Node: Key + Copy + Owned>(
  network: Network<Node>,
  origin: Int,
  ready: Int,
  steps: [Step],
  at: Int,
  step: Step,
) -> Bool {
  connection = network.connections.get(step.connection) else return false
  network.is_at(connection.to, step.stop)
    and connection.arrives == step.arrives
    and 1 <= step.legs <= at + 1
    and if step.previous is some(previous) {
      previous < at
        and previous < steps.size
        and network.can_change(steps[previous].connection, step.connection)
        and step.legs == steps[previous].legs + 1
    } else {
      network.is_at(connection.from, origin) and connection.departs >= ready and step.legs == 1
    }
}

spec fn is_recorded(steps: [Step], deadline: Int, stop: Int, best: Best?) -> Bool {
  found = best else return true
  step = steps.get(found.step) else return false
  step.stop == stop and step.arrives == found.arrives and found.arrives <= deadline
}

// Whether a step is the best at its stop, or else a strictly earlier one is.
spec fn is_best_or_beaten(best: [Best?], at: Int, step: Step) -> Bool {
  step.stop < best.size
    and best[step.stop] is some(found)
    and (found.step == at or found.arrives < step.arrives)
}

// Whether all that can be caught after a step has been taken.
spec fn is_followed<Node: Key + Copy + Owned>(
  network: Network<Node>,
  taken_from: [i128],
  step: Step,
) -> Bool {
  step.stop < taken_from.size
    and step.stop < network.change_times.size
    and taken_from[step.stop] <= step.arrives + network.change_times.value_at(step.stop)
}

// An arrival at a stop is only an improvement if it's before this.
spec fn Search.bound(self, stop: Int) -> Int {
  if 0 <= stop < @best.size and @best[stop] is some(best) { best.arrives } else { @deadline + 1 }
}

// Each step makes some arrival earlier, so this never grows, and it limits how many there can be.
spec fn Search.work_left(self) -> Int { @steps.size + @best.sum(best => room_to_improve(best)) }

spec fn room_to_improve(best: Best?) -> Int {
  claim result >= 0

  (if best is some(found) { found.arrives } else { Int.max_value() + 1 }) - Int.min_value()
}

spec fn Search.has_same_goal(self, other: Search<Node>) -> Bool {
  identical(@network, other.network) and @origin == other.origin and @deadline == other.deadline
}

spec fn Network.is_at(self, node: Node, stop: Int) -> Bool {
  @change_times.position(node) is some(position) and position == stop
}

// A journey with at least one leg, between two stops.
spec fn Network.links(self, origin: Int, target: Int, journey: Journey) -> Bool {
  0 <= origin < @change_times.size
    and 0 <= target < @change_times.size
    and journey.legs.size > 0
    and @is_journey(@change_times.key_at(origin), @change_times.key_at(target), journey)
}

// A settled search has done at least as well as each of a journey's legs.
proof fn leg_is_covered<Node: Key + Copy + Owned>(
  search: Search<Node>,
  target: Int,
  journey: Journey,
  leg: Int,
) {
  require search.is_settled(), search.network.links(search.origin, target, journey)
  require journey.departs >= search.ready, 0 <= leg < journey.legs.size
  decreases leg
  claim search.network.connections.get(journey.legs[leg]) is some(connection)
    and search.network.change_times.position(connection.to) is some(stop)
    and search.bound(stop) <= connection.arrives

  network = search.network
  if leg > 0 {
    leg_is_covered(search, target, journey, leg - 1)
    prove network.can_change(journey.legs[leg - 1], journey.legs[leg])
  }

  connection = network.connections[journey.legs[leg]]
  prove is_on_a_board(journey.legs[leg], connection, network.change_times, network.boards)
}

// A settled search has done at least as well as any journey that it could have taken.
proof fn nothing_is_missed<Node: Key + Copy + Owned>(search: Search<Node>, target: Int) {
  require search.is_settled()
  claim every journey: Journey {
    if search.network.links(search.origin, target, journey) and journey.departs >= search.ready {
      search.bound(target) <= journey.arrives
    }
  } by {
    leg_is_covered(search, target, journey, journey.legs.size - 1)
  }
}

proof fn leg_is_after_departure<Node: Key + Copy + Owned>(
  network: Network<Node>,
  from: Node,
  to: Node,
  journey: Journey,
  leg: Int,
) {
  require network.is_journey(from, to, journey), 0 <= leg < journey.legs.size
  decreases leg
  claim network.connections.get(journey.legs[leg]) is some(connection)
    and journey.departs <= connection.arrives

  if leg > 0 { leg_is_after_departure(network, from, to, journey, leg - 1) }
}

// No journey arrives before it leaves.
proof fn time_runs_forward<Node: Key + Copy + Owned>(network: Network<Node>, from: Node, to: Node) {
  claim every journey: Journey {
    if network.is_journey(from, to, journey) { journey.departs <= journey.arrives }
  } by {
    if journey.legs.size > 0 {
      leg_is_after_departure(network, from, to, journey, journey.legs.size - 1)
    }
  }
}

// Whether `arrival` is the earliest of any journey that fits between two times, or none if none
// does.
spec fn Network.is_first_arrival(
  self,
  origin: Int,
  target: Int,
  ready: Int,
  deadline: Int,
  arrival: Int?,
) -> Bool {
  (every journey: Journey {
    if @links(origin, target, journey)
        and journey.departs >= ready
        and journey.arrives <= deadline {
      arrival is some(time) and time <= journey.arrives
    }
  })
    and if arrival is some(time) {
      time <= deadline and any journey: Journey {
        @links(origin, target, journey) and journey.departs >= ready and journey.arrives == time
      }
    }
}

spec fn Search.journey_to(self, at: Int) -> Journey {
  require @is_sound(), 0 <= at < @steps.size
  decreases at
  claim @network.links(@origin, @steps[at].stop, result)
    and result.departs >= @ready
    and result.arrives == @steps[at].arrives
  claim result.legs.size <= at + 1 and result.legs[result.legs.size - 1] == @steps[at].connection

  step = @steps[at]
  if step.previous is some(previous) {
    before = @journey_to(previous)
    Journey {
      departs: before.departs,
      arrives: step.arrives,
      legs: before.legs + [step.connection],
    }
  } else {
    Journey {
      departs: @network.connections[step.connection].departs,
      arrives: step.arrives,
      legs: [step.connection],
    }
  }
}

proof fn best_is_first<Node: Key + Copy + Owned>(search: Search<Node>, target: Int) {
  require search.is_settled(), 0 <= target < search.best.size
  claim search.network.is_first_arrival(
    search.origin,
    target,
    search.ready,
    search.deadline,
    search.best[target]?.arrives,
  )

  nothing_is_missed(search, target)
  if search.best[target] is some(best) {
    prove search.network.links(search.origin, target, search.journey_to(best.step))
  }
}

spec fn has_one_as_good(journeys: [Journey], other: Journey) -> Bool {
  any journey in journeys {
    journey.departs >= other.departs and journey.arrives <= other.arrives
  }
}
