// Why two halves make one journey, and what decides which can be caught after a short stay.

part of journeys

// Whether a stay at a stop between two others is shorter than the change time there, and `first` is
// the earliest arrival at it.
spec fn Network.is_brief_stopover(
  self,
  origin: Size,
  stopover: Size,
  target: Size,
  ready: Int,
  stay: Int,
  first: Journey,
) -> Bool {
  origin < @boards.size
    and stopover < @boards.size
    and target < @boards.size
    and stopover != origin
    and stopover != target
    and 0 <= stay < @change_times.value_at(stopover)
    and @links(origin, stopover, first)
    and ready <= first.departs <= first.arrives
    and every other: Journey {
      if @links(origin, stopover, other) and other.departs >= ready {
        first.arrives <= other.arrives
      }
    }
}

// Whether a step comes in to a stop on a vehicle that waits for a whole stay, and then makes
// `next`.
spec fn Network.waits_at(self, stopover: Int, stay: Int, step: Step, next: Size) -> Bool {
  step.stop == stopover
    and @stays_aboard(step.connection, next)
    and @connections.get(next) is some(link)
    and link.departs >= step.arrives + stay
}

spec fn Network.leaves_between(
  self,
  connection: Size,
  stopover: Int,
  start: Int,
  end: Int,
) -> Bool {
  @connections.get(connection) is some(link)
    and @is_at(link.from, stopover)
    and start <= link.departs < end
}

proof fn halves_make_a_journey<Node: Key + Copy + Owned>(
  network: Network<Node>,
  from: Node,
  via: Node,
  to: Node,
  ready: Int,
  stay: Int,
) {
  claim every found: StopoverJourney {
    every first: Journey {
      every second: Journey {
        if network.are_halves(from, via, to, ready, stay, first, second)
            and found.is_made_of(first, second) {
          network.is_journey(from, to, found.journey)
        }
      }
    }
  }
}
