// Checks the runs that vehicles make and the marks on their calls, and indexes them for searching.

part of journeys

// A connection in a run, as a search reads it. It's `runs[run][place]` in the caller's list.
data Hop { connection: Size, run: Size, place: ProofOnly<Size>, to: Size, arrives: Int }

// `run` is a position in the caller's list of runs, and `connection` is the entry of that run
// that's at fault.
pub data InvalidRun { run: Size, connection: Int, fault: RunFault }

pub type RunFault = unlisted | repeated | leaves_from_elsewhere | leaves_too_early

InvalidRun is Shown {
  fn text(self) -> Text {
    why = match @fault {
      :unlisted => "isn't in the list"
      :repeated => "is already in a run"
      :leaves_from_elsewhere => "doesn't leave from where the one before it arrives"
      :leaves_too_early => "leaves before the one before it arrives"
    }

    "run {@run} has connection {@connection}, which {why}"
  }
}

// A connection was marked "no boarding" or "no getting off" by a position that isn't in the list.
pub data InvalidMark { connection: Int }

InvalidMark is Shown {
  fn text(self) -> Text { "connection {@connection} is marked, but isn't in the list" }
}

// Builds a network as `new` does, in which one can stay aboard from a connection to the next in its
// run. A run is the connections that one vehicle makes, in order, by their positions. The last two
// lists have the positions of the connections that can't be boarded where they leave, and of those
// that can't be left where they arrive.
pub fn Network.with_runs(
  take change_times: Map<Node, Int>,
  take connections: List<Connection<Node>>,
  take runs: List<List<Int>>,
  no_boarding: [Int] = [],
  no_getting_off: [Int] = [],
) -> Network<Node> fails InvalidNetwork<Node> | InvalidRun | InvalidMark {
  network = Network.new(change_times, connections)
  (hops, slots) = network.index_runs(runs)
  board_slots = network.boards.map(board => board.map(departure => slots[departure.connection]))
  count = network.connections.size
  Network {
    ..network,
    runs,
    hops,
    slots,
    board_slots,
    no_boarding: flags_for(no_boarding, count),
    no_getting_off: flags_for(no_getting_off, count),
  }
}

// Returns false for a connection that's marked "no boarding".
pub fn Network.can_board(self, connection: Int) -> Bool { @no_boarding.get(connection) != true }

// Returns false for a connection that's marked "no getting off".
pub fn Network.can_get_off(self, connection: Int) -> Bool {
  @no_getting_off.get(connection) != true
}

// Returns whether each of `count` connections is among those that are marked, or no flags if none
// is.
fn flags_for(marked: [Int], count: Size) -> List<Bool> fails InvalidMark {
  if marked.is_empty() { return [] }
  var flags = List.filled(count, false)
  for connection in marked {
    if not (0 <= connection < count) { fail InvalidMark { connection } }
    flags[connection] = true
  }

  flags
}

// Returns the hops and the slots for some runs of this network's connections.
fn Network.index_runs(self, runs: [List<Int>]) -> (List<Hop>, List<Size?>) fails InvalidRun {
  var hops = List<Hop>(), slots = List<Size?>.filled(@connections.size, none)
  for run, positions in runs {
    for place, connection in positions {
      link = @connections.get(connection) else fail InvalidRun { run, connection, fault: :unlisted }
      if slots[connection] is not none { fail InvalidRun { run, connection, fault: :repeated } }
      if place > 0 {
        before = @connections[positions[place - 1]]
        if link.from != before.to {
          fail InvalidRun { run, connection, fault: :leaves_from_elsewhere }
        }

        if link.departs < before.arrives {
          fail InvalidRun { run, connection, fault: :leaves_too_early }
        }
      }

      to = @change_times.position(link.to) else panic("every node has a change time")
      slots[connection] = hops.size
      hops.push(Hop { connection, run, place: proof_only(place), to, arrives: link.arrives })
    }
  }

  (hops, slots)
}

fn Network.slot_of(self, connection: Size) -> Size? { try @slots.get(connection) }

fn Network.slot_on_board(self, stop: Size, at: Size) -> Size? {
  if @board_slots.is_empty() { none } else { @board_slots[stop][at] }
}
