// Checks the runs that vehicles make, and indexes them so that a search can stay aboard.

part of journeys

// A connection in a run, as a search reads it. It's `runs[run][place]` in the caller's list.
data Hop { connection: Size, run: Size, place: ProofOnly<Size>, to: Size, arrives: Int }

// `run` is a position in the caller's list of runs, and `connection` is the entry of that run
// that's at fault.
pub data InvalidRun { run: Size, connection: Int, fault: RunFault }

pub type RunFault = unlisted | repeated | leaves_from_elsewhere | leaves_too_early

InvalidRun is Shown {
  fn text(self) -> Text {
    why = match @fault {
      :unlisted => "isn't in the list"
      :repeated => "is already in a run"
      :leaves_from_elsewhere => "doesn't leave from where the one before it arrives"
      :leaves_too_early => "leaves before the one before it arrives"
    }

    "run {@run} has connection {@connection}, which {why}"
  }
}

// Builds a network as `new` does, in which one can stay aboard from a connection to the next in its
// run. A run is the connections that one vehicle makes, in order, by their positions.
pub fn Network.with_runs(
  take change_times: Map<Node, Int>,
  take connections: List<Connection<Node>>,
  take runs: List<List<Int>>,
) -> Network<Node> fails InvalidNetwork<Node> | InvalidRun {
  network = Network.new(change_times, connections)
  (hops, slots) = network.index_runs(runs)
  Network { ..network, runs, hops, slots }
}

// Returns the hops and the slots for some runs of this network's connections.
fn Network.index_runs(self, runs: [List<Int>]) -> (List<Hop>, List<Size?>) fails InvalidRun {
  var hops = List<Hop>(), slots = List<Size?>.filled(@connections.size, none)
  for run, positions in runs {
    for place, connection in positions {
      link = @connections.get(connection) else fail InvalidRun { run, connection, fault: :unlisted }
      if slots[connection] is not none { fail InvalidRun { run, connection, fault: :repeated } }
      if place > 0 {
        before = @connections[positions[place - 1]]
        if link.from != before.to {
          fail InvalidRun { run, connection, fault: :leaves_from_elsewhere }
        }

        if link.departs < before.arrives {
          fail InvalidRun { run, connection, fault: :leaves_too_early }
        }
      }

      to = @change_times.position(link.to) else panic("every node has a change time")
      slots[connection] = hops.size
      hops.push(Hop { connection, run, place: proof_only(place), to, arrives: link.arrives })
    }
  }

  (hops, slots)
}

fn Network.slot_of(self, connection: Size) -> Size? { try @slots.get(connection) }
