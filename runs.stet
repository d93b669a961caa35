// Checks the runs that vehicles make and the marks on their calls, and indexes them for searching.

part of journeys

// A connection in a run, as a search reads it. It's `runs[run][place]` in the caller's list.
data Hop { connection: Size, run: Size, place: ProofOnly<Size>, to: Size, arrives: Int }

// `run` is a position in the caller's list of runs, and `connection` is the entry of that run
// that's at fault.
pub data InvalidRun { run: Size, connection: Int, fault: RunFault }

pub type RunFault = unlisted | repeated | leaves_from_elsewhere | leaves_too_early

InvalidRun is Shown {
  fn text(self) -> Text {
    why = match @fault {
      :unlisted => "isn't in the list"
      :repeated => "is already in a run"
      :leaves_from_elsewhere => "doesn't leave from where the one before it arrives"
      :leaves_too_early => "leaves before the one before it arrives"
    }

    "run {@run} has connection {@connection}, which {why}"
  }
}

// A connection was marked "no boarding" or "no getting off" by a position that isn't in the list.
pub data InvalidMark { connection: Int }

InvalidMark is Shown {
  fn text(self) -> Text { "connection {@connection} is marked, but isn't in the list" }
}

// Builds a network as `new` does, in which one can stay aboard from a connection to the next in its
// run. A run is the connections that one vehicle makes, in order, by their positions. The last two
// lists have the positions of the connections that can't be boarded where they leave, and of those
// that can't be left where they arrive.
pub fn Network.with_runs(
  take change_times: Map<Node, Int>,
  take connections: List<Connection<Node>>,
  take runs: List<List<Int>>,
  no_boarding: [Int] = [],
  no_getting_off: [Int] = [],
) -> Network<Node> fails InvalidNetwork<Node> | InvalidRun | InvalidMark {
  spec listed = (old connections).size
  claim succeeds
    == ((every _, change_time in old change_times { change_time >= 0 })
      and (every connection in old connections { is_usable(connection, old change_times) })
      and are_valid_runs(old runs, old connections)
      and (every marked in no_boarding { 0 <= marked < listed })
      and every marked in no_getting_off { 0 <= marked < listed })
  claim if succeeds {
    identical(result.change_times, old change_times)
      and result.connections == old connections
      and result.runs == old runs
  }

  claim if succeeds {
    every at in 0..listed {
      result.can_board(at) != no_boarding.has(at)
        and result.can_get_off(at) != no_getting_off.has(at)
    }
  }

  // A refusal names something that really is wrong.
  claim if fails :negative_change_time(node) {
    (old change_times).get(node) is some(time) and time < 0
  }

  claim if fails :unlisted_node(index, node) {
    (old connections).get(index) is some(bad)
      and (bad.from == node or bad.to == node)
      and not (old change_times).has(node)
  }

  claim if fails :arrives_before_departure(index) {
    (old connections).get(index) is some(bad) and bad.arrives < bad.departs
  }

  claim if fails InvalidRun { run, connection, fault } {
    is_at_fault(old runs, old connections, run, connection, fault)
  }

  claim if fails InvalidMark { connection } {
    (no_boarding.has(connection) or no_getting_off.has(connection))
      and not (0 <= connection < listed)
  }

  network = Network.new(change_times, connections)
  (hops, slots) = network.index_runs(runs)
  board_slots = network.boards.map(board => board.map(departure => slots[departure.connection]))
  count = network.connections.size
  Network {
    ..network,
    runs,
    hops,
    slots,
    board_slots,
    no_boarding: flags_for(no_boarding, count),
    no_getting_off: flags_for(no_getting_off, count),
  }
}

// Returns false for a connection that's marked "no boarding".
pub fn Network.can_board(self, connection: Int) -> Bool { @no_boarding.get(connection) != true }

// Returns false for a connection that's marked "no getting off".
pub fn Network.can_get_off(self, connection: Int) -> Bool {
  @no_getting_off.get(connection) != true
}

// Returns whether each of `count` connections is among those that are marked, or no flags if none
// is.
fn flags_for(marked: [Int], count: Size) -> List<Bool> fails InvalidMark {
  claim succeeds == every connection in marked { 0 <= connection < count }
  claim if fails InvalidMark { connection } {
    marked.has(connection) and not (0 <= connection < count)
  }

  claim if succeeds {
    every at in 0..count { (result.get(at) == true) == marked.has(at) }
  }

  if marked.is_empty() { return [] }
  var flags = List.filled(count, false)
  for connection in marked {
    if not (0 <= connection < count) { fail InvalidMark { connection } }
    flags[connection] = true
  }

  flags
}

// Returns the hops and the slots for some runs of this network's connections.
fn Network.index_runs(self, runs: [List<Int>]) -> (List<Hop>, List<Size?>) fails InvalidRun {
  claim succeeds == are_valid_runs(runs, @connections)
  claim if fails InvalidRun { run, connection, fault } {
    is_at_fault(runs, @connections, run, connection, fault)
  }

  claim if succeeds {
    is_index_of(runs, result.0, result.1) and result.1.size == @connections.size
  }

  claim if succeeds {
    every hop in result.0 { describes_hop(hop, @change_times, @connections) }
  }

  var hops = List<Hop>(), slots = List<Size?>.filled(@connections.size, none)
  for run, positions in runs {
    invariant every done in 0..run {
      every place in 1..runs[done].size {
        carries_on(@connections, runs[done][place - 1], runs[done][place])
      }
    }

    for place, connection in positions {
      invariant slots.size == @connections.size and is_index_up_to(runs, hops, slots, run, place)
      invariant every hop in hops { describes_hop(hop, @change_times, @connections) }
      invariant every done in 1..place {
        carries_on(@connections, positions[done - 1], positions[done])
      }

      link = @connections.get(connection) else fail InvalidRun { run, connection, fault: :unlisted }
      if slots[connection] is not none { fail InvalidRun { run, connection, fault: :repeated } }
      if place > 0 {
        before = @connections[positions[place - 1]]
        if link.from != before.to {
          fail InvalidRun { run, connection, fault: :leaves_from_elsewhere }
        }

        if link.departs < before.arrives {
          fail InvalidRun { run, connection, fault: :leaves_too_early }
        }
      }

      to = @change_times.position(link.to) else panic("every node has a change time")
      slots[connection] = hops.size
      hops.push(Hop { connection, run, place: proof_only(place), to, arrives: link.arrives })
    }
  }

  (hops, slots)
}

fn Network.slot_of(self, connection: Size) -> Size? { try @slots.get(connection) }

fn Network.slot_on_board(self, stop: Size, at: Size) -> Size? {
  proved require stop < @boards.size and at < @boards[stop].size
  claim result == @slot_of(@boards[stop][at].connection)

  if @board_slots.is_empty() { none } else { @board_slots[stop][at] }
}

fn Network.is_next_in_run(self, earlier: Size, later: Size) -> Bool {
  claim result == @stays_aboard(earlier, later)

  @next_in_run(earlier) == later
}

// Returns the connection that a vehicle makes straight after another, which is in the next slot.
fn Network.next_in_run(self, earlier: Size) -> Size? {
  claim every later: Size { @stays_aboard(earlier, later) == (result == later) } by {
    staying_is_the_next_slot(self, earlier, later)
  }

  slot = try @slot_of(earlier)
  next = try @hops.get(slot + 1)
  if next.run == @hops[slot].run { next.connection } else { none }
}
