// What the claims mean by a journey. These definitions only read what the caller listed and marked,
// and none of them is compiled.

part of journeys

// Whether one connection is the very next after another in a run.
pub spec fn Network.stays_aboard(self, earlier: Int, later: Int) -> Bool {
  opaque

  any run in @runs {
    any place in 1..run.size { run[place - 1] == earlier and run[place] == later }
  }
}

// Whether one can change from a connection to another: it leaves from where the first arrives, not
// before the change time there is up, and neither has a mark against it.
pub spec fn Network.can_change(self, earlier: Int, later: Int) -> Bool {
  inbound = @connections.get(earlier) else return false
  onward = @connections.get(later) else return false
  change_time = @change_times.get(inbound.to) else return false
  onward.from == inbound.to
    and onward.departs >= inbound.arrives + change_time
    and @can_get_off(earlier)
    and @can_board(later)
}

// Whether each leg follows the one before it, by staying aboard or by a change.
pub spec fn Network.joins_up(self, legs: [Size]) -> Bool {
  every i in 1..legs.size {
    @stays_aboard(legs[i - 1], legs[i]) or @can_change(legs[i - 1], legs[i])
  }
}

// Whether some legs join up, and also begin and end where that's allowed.
pub spec fn Network.keeps_the_rules(self, legs: [Size]) -> Bool {
  legs.size == 0 or (@can_board(legs[0]) and @can_get_off(legs[legs.size - 1]) and @joins_up(legs))
}

// Whether a journey really goes from one node to another, at the times that it says.
pub spec fn Network.is_journey(self, from: Node, to: Node, journey: Journey) -> Bool {
  legs = journey.legs
  if legs.size == 0 { return from == to and journey.departs == journey.arrives }
  first = @connections.get(legs[0]) else return false
  last = @connections.get(legs[legs.size - 1]) else return false
  first.from == from
    and first.departs == journey.departs
    and last.to == to
    and last.arrives == journey.arrives
    and @keeps_the_rules(legs)
}

// How many of the steps from one leg to the next aren't made by staying aboard.
pub spec fn Network.changes_in(self, legs: [Size]) -> Int {
  decreases legs.size
  claim 0 <= result <= max(legs.size - 1, 0)

  last = legs.size - 1
  if last <= 0 { return 0 }
  @changes_in(legs[..last]) + if @stays_aboard(legs[last - 1], legs[last]) { 0 } else { 1 }
}

// Whether a journey is real, and no other leaves as late and arrives as early, apart from ties.
pub spec fn Network.is_worthwhile(self, from: Node, to: Node, journey: Journey) -> Bool {
  @is_journey(from, to, journey) and every other: Journey {
    if @is_journey(from, to, other)
        and other.departs >= journey.departs
        and other.arrives <= journey.arrives {
      other.departs == journey.departs and other.arrives == journey.arrives
    }
  }
}

// Whether no journey with the same times has fewer changes.
pub spec fn Network.has_fewest_changes(self, from: Node, to: Node, journey: Journey) -> Bool {
  every other: Journey {
    if @is_journey(from, to, other)
        and other.departs == journey.departs
        and other.arrives == journey.arrives {
      @changes_in(journey.legs) <= @changes_in(other.legs)
    }
  }
}

// Whether no journey with the same times has fewer legs.
pub spec fn Network.has_fewest_legs(self, from: Node, to: Node, journey: Journey) -> Bool {
  every other: Journey {
    if @is_journey(from, to, other)
        and other.departs == journey.departs
        and other.arrives == journey.arrives {
      journey.legs.size <= other.legs.size
    }
  }
}

// Whether a journey has the fewest changes for its times, and with no runs, the fewest legs too.
pub spec fn Network.is_most_direct(self, from: Node, to: Node, journey: Journey) -> Bool {
  @has_fewest_changes(from, to, journey)
    and if @runs.is_empty() { @has_fewest_legs(from, to, journey) }
}

// Whether one journey can be caught after another, by a change or by carrying on with its vehicle.
pub spec fn Network.leads_to(self, first: Journey, second: Journey) -> Bool {
  last = first.legs.last() else return false
  next = second.legs.first() else return false
  @stays_aboard(last, next) or @can_change(last, next)
}

// Whether two journeys could be taken one after the other, with a whole stay in between.
pub spec fn Network.are_halves(
  self,
  from: Node,
  via: Node,
  to: Node,
  ready: Int,
  stay: Int,
  first: Journey,
  second: Journey,
) -> Bool {
  @is_journey(from, via, first)
    and @is_journey(via, to, second)
    and first.departs >= ready
    and second.departs >= first.arrives + stay
    and @leads_to(first, second)
}

// Whether a journey with a stopover has the legs and the times of two halves.
pub spec fn StopoverJourney.is_made_of(self, first: Journey, second: Journey) -> Bool {
  @journey.legs == first.legs + second.legs
    and @journey.departs == first.departs
    and @arrives_at_stopover == first.arrives
    and @leaves_stopover == second.departs
    and @journey.arrives == second.arrives
}

// Whether an answer is two halves that arrive no later than any others, or is none because there
// are none. It says nothing about which halves are chosen from those that arrive together.
pub spec fn Network.is_earliest_stopover(
  self,
  from: Node,
  via: Node,
  to: Node,
  ready: Int,
  stay: Int,
  answer: StopoverJourney?,
) -> Bool {
  (every first: Journey {
    every second: Journey {
      if @are_halves(from, via, to, ready, stay, first, second) {
        answer is some(found) and found.journey.arrives <= second.arrives
      }
    }
  })
    and if answer is some(found) {
      any first: Journey {
        any second: Journey {
          @are_halves(from, via, to, ready, stay, first, second) and found.is_made_of(first, second)
        }
      }
    }
}

// The old name of `is_earliest_stopover`, which importers' claims may still use.
pub spec fn Network.is_best_stopover(
  self,
  from: Node,
  via: Node,
  to: Node,
  ready: Int,
  stay: Int,
  answer: StopoverJourney?,
) -> Bool {
  @is_earliest_stopover(from, via, to, ready, stay, answer)
}

// Whether a ride stays aboard throughout, and begins and ends where and when it says.
pub spec fn Network.is_ride(self, ride: Ride<Node>) -> Bool {
  legs = ride.legs
  if legs.size == 0 { return false }
  first = @connections.get(legs[0]) else return false
  last = @connections.get(legs[legs.size - 1]) else return false
  first.from == ride.from
    and first.departs == ride.departs
    and last.to == ride.to
    and last.arrives == ride.arrives
    and every i in 1..legs.size { @stays_aboard(legs[i - 1], legs[i]) }
}

// Whether a ride gets on and off where that's allowed.
pub spec fn Network.is_allowed(self, ride: Ride<Node>) -> Bool {
  ride.legs.size > 0 and @can_board(ride.legs[0]) and @can_get_off(ride.legs[ride.legs.size - 1])
}

// Whether a ride begins where another ends, once the change time there is up.
pub spec fn Network.leaves_time_between(self, earlier: Ride<Node>, later: Ride<Node>) -> Bool {
  change_time = @change_times.get(earlier.to) else return false
  later.from == earlier.to and later.departs >= earlier.arrives + change_time
}

// Whether one node comes before another in the change times.
pub spec fn Network.lists_before(self, first: Node, second: Node) -> Bool {
  @change_times.position(first) is some(a) and @change_times.position(second) is some(b) and a < b
}

// Whether a vehicle could make one connection and then another.
pub spec fn carries_on<Node: Key + Copy + Owned>(
  connections: [Connection<Node>],
  earlier: Int,
  later: Int,
) -> Bool {
  inbound = connections.get(earlier) else return false
  onward = connections.get(later) else return false
  onward.from == inbound.to and onward.departs >= inbound.arrives
}

pub spec fn runs_hold_together<Node: Key + Copy + Owned>(
  runs: [List<Int>],
  connections: [Connection<Node>],
) -> Bool {
  every run in runs {
    every place in 1..run.size { carries_on(connections, run[place - 1], run[place]) }
  }
}

// Whether the position at a place in a run is also at some other place, in any run.
pub spec fn is_repeated(runs: [List<Int>], run: Int, place: Int, connection: Int) -> Bool {
  any other_run, positions in runs {
    any other_place, other in positions {
      other == connection and (other_run != run or other_place != place)
    }
  }
}

pub spec fn are_valid_runs<Node: Key + Copy + Owned>(
  runs: [List<Int>],
  connections: [Connection<Node>],
) -> Bool {
  runs_hold_together(runs, connections) and every run, positions in runs {
    every place, connection in positions {
      0 <= connection < connections.size and not is_repeated(runs, run, place, connection)
    }
  }
}

// Whether a run has a connection, and it has that fault there.
pub spec fn is_at_fault<Node: Key + Copy + Owned>(
  runs: [List<Int>],
  connections: [Connection<Node>],
  run: Int,
  connection: Int,
  fault: RunFault,
) -> Bool {
  0 <= run < runs.size and any place, position in runs[run] {
    position == connection and match fault {
      :unlisted => not (0 <= connection < connections.size)
      :repeated => is_repeated(runs, run, place, connection)
      :leaves_from_elsewhere => place > 0
        and connections.get(runs[run][place - 1]) is some(before)
        and connections.get(connection) is some(link)
        and link.from != before.to
      :leaves_too_early => place > 0
        and connections.get(runs[run][place - 1]) is some(before)
        and connections.get(connection) is some(link)
        and link.departs < before.arrives
    }
  }
}
