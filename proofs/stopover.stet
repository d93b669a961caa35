// Why two halves make one journey, and what decides which can be caught after a short stay.

part of journeys

proof fn halves_make_a_journey<Node: Key + Copy + Owned>(
  network: Network<Node>,
  from: Node,
  via: Node,
  to: Node,
  ready: Int,
  stay: Int,
) {
  claim every found: StopoverJourney {
    every first: Journey {
      every second: Journey {
        if network.are_halves(from, via, to, ready, stay, first, second)
            and found.is_made_of(first, second) {
          network.is_journey(from, to, found.journey)
        }
      }
    }
  }
}

// Whether no journey between two stops that leaves at `ready` or later arrives before this one.
spec fn Network.is_earliest_journey(
  self,
  origin: Size,
  target: Size,
  ready: Int,
  journey: Journey,
) -> Bool {
  @links(origin, target, journey)
    and ready <= journey.departs <= journey.arrives
    and every other: Journey {
      if @links(origin, target, other) and other.departs >= ready {
        journey.arrives <= other.arrives
      }
    }
}

// The rules' `are_halves` and `is_earliest_stopover`, for what was asked.
spec fn ShortStay.are_halves(self, way_in: Journey, way_on: Journey) -> Bool {
  nodes = @network.change_times
  (from, via, to) = (nodes.key_at(@origin), nodes.key_at(@stopover), nodes.key_at(@target))
  @network.are_halves(from, via, to, @ready, @stay, way_in, way_on)
}

spec fn ShortStay.is_earliest(self, answer: StopoverJourney?) -> Bool {
  nodes = @network.change_times
  (from, via, to) = (nodes.key_at(@origin), nodes.key_at(@stopover), nodes.key_at(@target))
  @network.is_earliest_stopover(from, via, to, @ready, @stay, answer)
}

// Whether a step comes in on a vehicle that waits for the whole stay, and then makes `next`, which
// can be boarded but leaves too soon to be changed onto.
spec fn ShortStay.waits_for(self, step: Step, next: Size) -> Bool {
  step.stop == @stopover
    and @network.stays_aboard(step.connection, next)
    and @network.can_board(next)
    and @network.connections.get(next) is some(link)
    and step.arrives + @stay <= link.departs < @change_ends()
}

// Whether each vehicle waits after its own step.
spec fn ShortStay.all_wait(self, vehicles: [Vehicle], steps: [Step]) -> Bool {
  every vehicle in vehicles {
    vehicle.step < steps.size and @waits_for(steps[vehicle.step], vehicle.next)
  }
}

// Whether the vehicles include each one that waits after some step.
spec fn ShortStay.has_all_that_wait(self, vehicles: [Vehicle], steps: [Step]) -> Bool {
  every step in steps {
    every next: Size {
      if @waits_for(step, next) { has_next(vehicles, next) }
    }
  }
}

// Whether nothing leaves the origin between a time and the search's present start.
spec fn Search.has_tried_all_from(self, time: Int) -> Bool {
  every connection in @network.connections {
    if @network.is_at(connection.from, @origin) and connection.departs >= time {
      connection.departs >= @ready
    }
  }
}

spec fn has_next(vehicles: [Vehicle], next: Size) -> Bool {
  any vehicle in vehicles { vehicle.next == next }
}

// Whether each vehicle's next connection is in a run, and can be boarded at a stop.
spec fn Network.can_all_be_boarded(self, stop: Size, vehicles: [Vehicle]) -> Bool {
  every vehicle in vehicles {
    @slot_of(vehicle.next) is not none and is_catchable(self, stop, [], vehicle.next, none)
  }
}

// Whether each vehicle waits, after a step that sets out from the origin in time.
spec fn ShortStay.are_real(self, ways_in: WaysIn<Node>) -> Bool {
  search = ways_in.search
  search.is_settled()
    and identical(search.network, @network)
    and search.origin == @origin
    and search.ready >= @ready
    and @network.can_all_be_boarded(@stopover, ways_in.vehicles)
    and @all_wait(ways_in.vehicles, search.steps)
}

// Whether a journey goes on from the stopover, by a change or with one of the vehicles.
spec fn ShortStay.is_way_on(self, vehicles: [Vehicle], journey: Journey) -> Bool {
  @network.links(@stopover, @target, journey)
    and (journey.departs >= @change_ends() or has_next(vehicles, journey.legs[0]))
}

proof fn ways_on_run_forward<Node: Key + Copy + Owned>(asked: ShortStay<Node>) {
  claim every way_on: Journey {
    if asked.network.links(asked.stopover, asked.target, way_on) {
      way_on.departs <= way_on.arrives
    }
  }

  nodes = asked.network.change_times
  time_runs_forward(asked.network, nodes.key_at(asked.stopover), nodes.key_at(asked.target))
}

proof fn waiting_vehicles_can_be_boarded<Node: Key + Copy + Owned>(
  asked: ShortStay<Node>,
  search: Search<Node>,
  vehicles: [Vehicle],
) {
  require search.is_sound(), identical(search.network, asked.network)
  require asked.all_wait(vehicles, search.steps)
  claim asked.network.can_all_be_boarded(asked.stopover, vehicles)

  network = asked.network
  prove every vehicle in vehicles {
    network.slot_of(vehicle.next) is not none
      and is_catchable(network, asked.stopover, [], vehicle.next, none)
  } by {
    staying_is_real(network, search.steps[vehicle.step].connection, vehicle.next)
  }
}

// A second half that leaves too soon to be changed onto carries on with a vehicle that the search
// for ways in has watched come in.
proof fn no_way_on_is_lost<Node: Key + Copy + Owned>(
  asked: ShortStay<Node>,
  search: Search<Node>,
  vehicles: [Vehicle],
  deadline: Int,
) {
  require search.is_settled(), identical(search.network, asked.network)
  require search.origin == asked.origin, search.watched == asked.stopover
  require search.deadline == min(asked.change_ends(), deadline)
  require search.has_tried_all_from(asked.ready), asked.has_all_that_wait(vehicles, search.steps)
  claim every way_in: Journey {
    every way_on: Journey {
      if asked.are_halves(way_in, way_on) and way_on.arrives <= deadline {
        asked.is_way_on(vehicles, way_on)
      }
    }
  } by {
    network = asked.network
    (last, next) = (way_in.legs[way_in.legs.size - 1], way_on.legs[0])
    prove network.links(asked.origin, asked.stopover, way_in)
    prove asked.first.arrives <= way_in.arrives
    if way_on.departs < asked.change_ends() {
      prove network.stays_aboard(last, next)
      ways_on_run_forward(asked)
      every_arrival_is_watched(search, asked.stopover)
      prove has_step_by(search.steps, last)
      prove has_next(vehicles, next)
    }
  }
}

// Whether a search goes from the stopover, and has only set out by a change or with a vehicle.
spec fn ShortStay.only_goes_on(self, search: Search<Node>, vehicles: [Vehicle]) -> Bool {
  search.is_at_rest()
    and identical(search.network, @network)
    and search.origin == @stopover
    and search.watched is none
    and every step in search.steps {
      step.previous is not none
        or @network.leaves_from(step.boarded, @change_ends())
        or has_next(vehicles, step.boarded)
    }
}

// Such a search's best arrival at the target is by a way on.
proof fn best_is_a_way_on<Node: Key + Copy + Owned>(
  asked: ShortStay<Node>,
  search: Search<Node>,
  vehicles: [Vehicle],
) {
  require asked.only_goes_on(search, vehicles)
  claim if search.best[asked.target] is some(best) {
    asked.is_way_on(vehicles, search.journey_to(best.step))
      and search.journey_to(best.step).arrives == best.arrives
  }
}
