// Splits a journey into the rides that a passenger would be told about.

part of journeys

// A part of a journey, from getting on at `from` to getting off at `to`.
pub data Ride<Node: Key + Copy + Owned> {
  from: Node,
  to: Node,
  departs: Int,
  arrives: Int,
  legs: List<Size>,
}

// A journey had a leg that isn't in the network's list, so it isn't one that the network gave.
pub data UnknownLeg { leg: Size }

UnknownLeg is Shown {
  fn text(self) -> Text { "connection {@leg} isn't in the network" }
}

// Returns a journey's rides, in order.
pub fn Network.rides(self, journey: Journey) -> List<Ride<Node>> fails UnknownLeg {
  claim succeeds == every leg in journey.legs { leg < @connections.size }
  claim if fails UnknownLeg { leg } { journey.legs.has(leg) and leg >= @connections.size }
  claim if succeeds { result.flat_map(ride => ride.legs) == journey.legs }
  claim if succeeds {
    every ride in result { @is_ride(ride) }
  }

  claim if succeeds {
    result.size == if journey.legs.is_empty() { 0 } else { @changes_in(journey.legs) + 1 }
  }

  // Nobody is told to get on or off where they can't, or to make a change that they'd miss.
  claim if succeeds and @keeps_the_rules(journey.legs) {
    (every ride in result { @is_allowed(ride) })
      and every at in 1..result.size { @leaves_time_between(result[at - 1], result[at]) }
  }

  legs = journey.legs[..]
  if legs.first_where(leg => leg >= @connections.size) is some(leg) { fail UnknownLeg { leg } }

  var rides = List<Ride<Node>>(), start = 0
  for at, leg in legs {
    invariant start <= at and (at < legs.size or start == at)
    invariant rides.flat_map(ride => ride.legs) == legs[..start]
    invariant every ride in rides { @is_ride(ride) }
    invariant every i in start + 1..min(at + 1, legs.size) { @stays_aboard(legs[i - 1], legs[i]) }
    invariant rides.size
      == if at < legs.size {
        @changes_in(legs[..at + 1])
      } else if at == 0 {
        0
      } else {
        @changes_in(legs) + 1
      }

    invariant if @keeps_the_rules(legs) {
      (every ride in rides { @is_allowed(ride) })
        and (every i in 1..rides.size { @leaves_time_between(rides[i - 1], rides[i]) })
        and if start < legs.size {
          @can_board(legs[start])
            and if rides.last() is some(before) {
              start > 0
                and @can_change(legs[start - 1], legs[start])
                and before.legs.last() == legs[start - 1]
            }
        }
    }

    if at + 1 < legs.size and @is_next_in_run(leg, legs[at + 1]) { continue }
    (first, last) = (@connections[legs[start]], @connections[leg])
    rides.push(Ride {
      from: first.from,
      to: last.to,
      departs: first.departs,
      arrives: last.arrives,
      legs: copy legs[start..at + 1],
    })

    start = at + 1
  }

  rides
}

// Returns how many times a journey gets off and then on again.
pub fn Network.changes(self, journey: Journey) -> Size fails UnknownLeg {
  claim succeeds == every leg in journey.legs { leg < @connections.size }
  claim if fails UnknownLeg { leg } { journey.legs.has(leg) and leg >= @connections.size }
  claim if succeeds { result == @changes_in(journey.legs) }

  if journey.legs.is_empty() { 0 } else { @rides(journey).size - 1 }
}
