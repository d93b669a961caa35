// How the hops and the slots stand for the caller's runs.

part of journeys

spec fn is_index_of(runs: [List<Int>], hops: [Hop], slots: [Size?]) -> Bool {
  opaque

  is_index_up_to(runs, hops, slots, runs.size, 0)
}

// Whether the hops are just the entries of the runs before a place in one of them, in order, and
// the slots say where each is.
spec fn is_index_up_to(
  runs: [List<Int>],
  hops: [Hop],
  slots: [Size?],
  run: Int,
  place: Int,
) -> Bool {
  (every slot, hop in hops {
    hop.run < runs.size
      and hop.place < runs[hop.run].size
      and runs[hop.run][hop.place] == hop.connection
      and hop.connection < slots.size
      and slots[hop.connection] == some(slot)
      and (hop.run < run
        or (hop.run == run and hop.place < place and place - hop.place == hops.size - slot))
  })
    and (every connection, entry in slots {
      if entry is some(slot) { slot < hops.size and hops[slot].connection == connection }
    })
    and (every each_run, positions in runs {
      every each_place, connection in positions {
        if each_run < run or (each_run == run and each_place < place) {
          0 <= connection < slots.size
            and slots[connection] is some(slot)
            and slot < hops.size
            and hops[slot].run == each_run
            and hops[slot].place == each_place
        }
      }
    })
    and every on in 0..hops.size {
      every off in on..hops.size { are_in_order(hops[on], hops[off], off - on) }
    }
}

spec fn are_in_order(first: Hop, last: Hop, apart: Int) -> Bool {
  first.run < last.run
    or (first.run == last.run
      and last.place - first.place == apart
      and first.arrives <= last.arrives)
}

// Whether a hop is true to the connection that it names.
spec fn describes_hop<Node: Key + Copy + Owned>(
  hop: Hop,
  change_times: Map<Node, Int>,
  connections: [Connection<Node>],
) -> Bool {
  connection = connections.get(hop.connection) else return false
  change_times.position(connection.to) is some(to)
    and to == hop.to
    and connection.arrives == hop.arrives
}

spec fn are_board_slots(
  board_slots: [List<Size?>],
  boards: [List<Departure>],
  slots: [Size?],
) -> Bool {
  opaque

  (board_slots.size == 0 and slots.size == 0)
    or (board_slots.size == boards.size and every stop, board in boards {
      board_slots[stop].size == board.size and every at, departure in board {
        departure.connection < slots.size and board_slots[stop][at] == slots[departure.connection]
      }
    })
}

// Whether the next slot is in the same run.
spec fn Network.goes_on(self, slot: Int) -> Bool {
  0 <= slot and slot + 1 < @hops.size and @hops[slot].run == @hops[slot + 1].run
}

// Whether one can get on a connection and stay aboard until the end of `last`, which may be the
// same.
spec fn Network.carries(self, first: Size, last: Size) -> Bool {
  first == last
    or (@slot_of(first) is some(on)
      and @slot_of(last) is some(off)
      and on <= off < @hops.size
      and @hops[on].run == @hops[off].run)
}

// How many legs that ride has after its first.
spec fn Network.extra_legs_between(self, first: Size, last: Size) -> Int {
  if @slot_of(first) is some(on) and @slot_of(last) is some(off) and on <= off {
    off - on
  } else {
    0
  }
}

// The connection that one is on after boarding another and staying aboard for so many more legs.
spec fn Network.leg_after(self, first: Size, extra_legs: Int) -> Size {
  if extra_legs > 0 and @slot_of(first) is some(on) and on + extra_legs < @hops.size {
    @hops[on + extra_legs].connection
  } else {
    first
  }
}

proof fn slot_is_true<Node: Key + Copy + Owned>(network: Network<Node>, connection: Size) {
  claim if network.slot_of(connection) is some(slot) {
    slot < network.hops.size
      and network.hops[slot].connection == connection
      and network.ends_at(connection, network.hops[slot].to, network.hops[slot].arrives)
  }
}

proof fn slots_are_in_order<Node: Key + Copy + Owned>(network: Network<Node>, on: Size, off: Size) {
  require on <= off < network.hops.size
  claim are_in_order(network.hops[on], network.hops[off], off - on)
  claim network.slot_of(network.hops[on].connection) == some(on)
  claim network.slot_of(network.hops[off].connection) == some(off)
}

// Staying aboard is going to the next slot, within a run.
proof fn staying_is_the_next_slot<Node: Key + Copy + Owned>(
  network: Network<Node>,
  earlier: Size,
  later: Size,
) {
  claim network.stays_aboard(earlier, later)
    == (network.slot_of(earlier) is some(slot)
      and network.goes_on(slot)
      and network.hops[slot + 1].connection == later)
  claim if network.stays_aboard(earlier, later) {
    network.slot_of(earlier) is some(on) and network.slot_of(later) is some(off) and off == on + 1
  }
}

proof fn staying_is_real<Node: Key + Copy + Owned>(
  network: Network<Node>,
  earlier: Size,
  later: Size,
) {
  claim if network.stays_aboard(earlier, later) { carries_on(network.connections, earlier, later) }
}

// Each leg of a ride is the very next after the one before, and the last is where it gets off.
proof fn a_ride_stays_aboard<Node: Key + Copy + Owned>(
  network: Network<Node>,
  first: Size,
  last: Size,
  extra_legs: Int,
) {
  require network.carries(first, last), 0 <= extra_legs <= network.extra_legs_between(first, last)
  claim network.leg_after(first, network.extra_legs_between(first, last)) == last
  claim if extra_legs > 0 {
    network.stays_aboard(
      network.leg_after(first, extra_legs - 1),
      network.leg_after(first, extra_legs),
    )
  }

  if extra_legs > 0 and network.slot_of(first) is some(on) and network.slot_of(last) is some(off) {
    slots_are_in_order(network, on + extra_legs - 1, on + extra_legs)
  }
}
