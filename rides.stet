// Splits a journey into the rides that a passenger would be told about.

part of journeys

// A part of a journey, from getting on at `from` to getting off at `to`.
pub data Ride<Node: Key + Copy + Owned> {
  from: Node,
  to: Node,
  departs: Int,
  arrives: Int,
  legs: List<Size>,
}

// A journey had a leg that isn't in the network's list, so it isn't one that the network gave.
pub data UnknownLeg { leg: Size }

UnknownLeg is Shown {
  fn text(self) -> Text { "connection {@leg} isn't in the network" }
}

// Returns a journey's rides, in order.
pub fn Network.rides(self, journey: Journey) -> List<Ride<Node>> fails UnknownLeg {
  legs = journey.legs[..]
  if legs.first_where(leg => leg >= @connections.size) is some(leg) { fail UnknownLeg { leg } }

  var rides = List<Ride<Node>>(), start = 0
  for at, leg in legs {
    if at + 1 < legs.size and @is_next_in_run(leg, legs[at + 1]) { continue }
    (first, last) = (@connections[legs[start]], @connections[leg])
    rides.push(Ride {
      from: first.from,
      to: last.to,
      departs: first.departs,
      arrives: last.arrives,
      legs: copy legs[start..at + 1],
    })

    start = at + 1
  }

  rides
}

// Returns how many times a journey gets off and then on again.
pub fn Network.changes(self, journey: Journey) -> Size fails UnknownLeg {
  if journey.legs.is_empty() { 0 } else { @rides(journey).size - 1 }
}

fn Network.is_next_in_run(self, earlier: Size, later: Size) -> Bool {
  claim result == @stays_aboard(earlier, later)

  proof staying_is_the_next_slot(self, earlier, later)
  @slot_of(earlier) is some(slot)
    and @hops.get(slot + 1) is some(next)
    and next.run == @hops[slot].run
    and next.connection == later
}
