// How the hops and the slots stand for the caller's runs.

part of journeys

spec fn is_index_of(runs: [List<Int>], hops: [Hop], slots: [Size?]) -> Bool {
  opaque

  is_index_up_to(runs, hops, slots, runs.size, 0)
}

// Whether the hops are just the entries of the runs before a place in one of them, in order, and
// the slots say where each is.
spec fn is_index_up_to(
  runs: [List<Int>],
  hops: [Hop],
  slots: [Size?],
  run: Int,
  place: Int,
) -> Bool {
  (every slot, hop in hops {
    hop.run < runs.size
      and hop.place < runs[hop.run].size
      and runs[hop.run][hop.place] == hop.connection
      and hop.connection < slots.size
      and slots[hop.connection] == some(slot)
      and (hop.run < run
        or (hop.run == run and hop.place < place and place - hop.place == hops.size - slot))
  })
    and (every connection, entry in slots {
      if entry is some(slot) { slot < hops.size and hops[slot].connection == connection }
    })
    and (every each_run, positions in runs {
      every each_place, connection in positions {
        if each_run < run or (each_run == run and each_place < place) {
          0 <= connection < slots.size
            and slots[connection] is some(slot)
            and slot < hops.size
            and hops[slot].run == each_run
            and hops[slot].place == each_place
        }
      }
    })
    and every on in 0..hops.size {
      every off in on..hops.size { are_in_order(hops[on], hops[off], off - on) }
    }
}

spec fn are_in_order(first: Hop, last: Hop, apart: Int) -> Bool {
  first.run < last.run
    or (first.run == last.run
      and last.place - first.place == apart
      and first.arrives <= last.arrives)
}

// Whether a hop is true to the connection that it names.
spec fn describes_hop<Node: Key + Copy + Owned>(
  hop: Hop,
  change_times: Map<Node, Int>,
  connections: [Connection<Node>],
) -> Bool {
  connection = connections.get(hop.connection) else return false
  change_times.position(connection.to) is some(to)
    and to == hop.to
    and connection.arrives == hop.arrives
}

spec fn are_board_slots(
  board_slots: [List<Size?>],
  boards: [List<Departure>],
  slots: [Size?],
) -> Bool {
  opaque

  (board_slots.size == 0 and slots.size == 0)
    or (board_slots.size == boards.size and every stop, board in boards {
      board_slots[stop].size == board.size and every at, departure in board {
        departure.connection < slots.size and board_slots[stop][at] == slots[departure.connection]
      }
    })
}

// Staying aboard is going to the next slot, within a run.
proof fn staying_is_the_next_slot<Node: Key + Copy + Owned>(
  network: Network<Node>,
  earlier: Size,
  later: Size,
) {
  claim network.stays_aboard(earlier, later)
    == (network.slot_of(earlier) is some(slot)
      and slot + 1 < network.hops.size
      and network.hops[slot].run == network.hops[slot + 1].run
      and network.hops[slot + 1].connection == later)
}
