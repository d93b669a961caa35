// Checks a timetable, and indexes it for searching.

part of journeys

// A timetable that's ready for queries. It never changes once it's built.
pub type Network<Node: Key + Copy + Owned> {
  // Has every node. Inside the package, a node's position here is called its stop.
  pub readonly change_times: Map<Node, Int>,
  pub readonly connections: List<Connection<Node>>,
  // The positions of each vehicle's connections, in order.
  pub readonly runs: List<List<Int>> = [],
  // For each stop, what leaves it, in order of departure.
  boards: List<List<Departure>>,
  // When each connection leaves, in order. It only decides how far ahead a search looks first.
  departure_times: List<Int>,
  // The connections of every run, one run after another. A position here is called a slot.
  hops: List<Hop> = [],
  // Each connection's slot, if it's in a run. It's empty in a network from `new`.
  slots: List<Size?> = [],
  // The same for what's on each board, which saves a search from reading `slots` all over.
  board_slots: List<List<Size?>> = [],
  // Whether each connection has these marks. A list is empty if none has.
  no_boarding: List<Bool> = [],
  no_getting_off: List<Bool> = [],
}
  claim every _, change_time in @change_times { change_time >= 0 }
  claim every connection in @connections { is_usable(connection, @change_times) }
  // The boards have every connection once, at its own stop, and nothing else.
  claim @boards.size == @change_times.size
  claim @boards.sum(board => board.size) == @connections.size
  claim every stop, board in @boards {
    every departure in board { describes(departure, stop, @change_times, @connections) }
  }
  claim every index, connection in @connections {
    is_on_a_board(index, connection, @change_times, @boards)
  }
  claim every board in @boards { board.all_distinct(departure => departure.connection) }
  claim every board in @boards { board.sorted((a, b) => a.departs < b.departs) }
  // The hops and the slots are true to the runs, and the runs to the connections.
  claim runs_hold_together(@runs, @connections)
  claim is_index_of(@runs, @hops, @slots)
  claim every hop in @hops { describes_hop(hop, @change_times, @connections) }
  claim are_board_slots(@board_slots, @boards, @slots)

// A connection as a search reads it. `connection` is its position in the caller's list.
data Departure { connection: Size, to: Size, departs: Int, arrives: Int }

// `connection` is a position in the caller's list.
pub type InvalidNetwork<Node: Key + Copy + Owned> =
  | negative_change_time(node: Node)
  | unlisted_node(connection: Size, node: Node)
  | arrives_before_departure(connection: Size)

InvalidNetwork<Node: Key + Copy + Owned + Shown> is Shown {
  fn text(self) -> Text {
    match self {
      :negative_change_time(node) => "the change time at {node} is negative"
      :unlisted_node(connection, node) =>
        "connection {connection} names {node}, which has no change time"
      :arrives_before_departure(connection) => "connection {connection} arrives before it departs"
    }
  }
}

// Builds a network from the time needed to change at each node, and connections in any order. Every
// node has to have a change time, so that neither a typo nor an omission goes unnoticed.
pub fn Network.new(
  take change_times: Map<Node, Int>,
  take connections: List<Connection<Node>>,
) -> Network<Node> fails InvalidNetwork<Node> {
  claim succeeds
    == ((every _, change_time in old change_times { change_time >= 0 })
      and every connection in old connections { is_usable(connection, old change_times) })
  claim if succeeds {
    identical(result.change_times, old change_times) and result.connections == old connections
  }

  claim if succeeds {
    result.runs.is_empty()
      and every at in 0..result.connections.size { result.can_board(at) and result.can_get_off(at) }
  }

  // A refusal names something that really is wrong.
  claim if fails :negative_change_time(node) {
    (old change_times).get(node) is some(time) and time < 0
  }

  claim if fails :unlisted_node(index, node) {
    (old connections).get(index) is some(bad)
      and (bad.from == node or bad.to == node)
      and not (old change_times).has(node)
  }

  claim if fails :arrives_before_departure(index) {
    (old connections).get(index) is some(bad) and bad.arrives < bad.departs
  }

  for node, change_time in change_times {
    if change_time < 0 { fail :negative_change_time(node) }
  }

  var boards = List.filled(change_times.size, List<Departure>())
  for index, connection in connections {
    invariant boards.sum(board => board.size) == index
    invariant every board in boards { board.all_distinct(departure => departure.connection) }
    invariant every board in boards {
      every departure in board { departure.connection < index }
    }

    invariant every done in 0..index {
      is_on_a_board(done, connections[done], change_times, boards)
    }

    from = change_times.position(connection.from) else fail :unlisted_node(index, connection.from)
    to = change_times.position(connection.to) else fail :unlisted_node(index, connection.to)
    if connection.arrives < connection.departs { fail :arrives_before_departure(index) }
    boards[from].push(Departure {
      connection: index,
      to,
      departs: connection.departs,
      arrives: connection.arrives,
    })
  }

  for stop in 0..boards.size {
    invariant every board in boards { board.all_distinct(departure => departure.connection) }

    // The boards so far are in order, which every binary search relies on.
    invariant every done in 0..stop { boards[done].sorted((a, b) => a.departs < b.departs) }

    boards[stop].sort_by_int(departure => departure.departs)
  }

  var departure_times = connections.map(connection => connection.departs)
  departure_times.sort_by_int(time => time)

  Network { change_times, connections, boards, departure_times }
}

fn Network.stop_of(self, node: Node) -> Size fails UnknownNode<Node> {
  claim succeeds == @change_times.has(node)
  claim if fails UnknownNode { node: named } { named == node }
  claim if succeeds {
    result < @change_times.size and @is_at(node, result) and @change_times.key_at(result) == node
  }

  @change_times.position(node) else fail UnknownNode { node }
}

// Whether a connection goes forward in time, between nodes that have change times.
pub spec fn is_usable<Node: Key + Copy + Owned>(
  connection: Connection<Node>,
  change_times: Map<Node, Int>,
) -> Bool {
  change_times.has(connection.from)
    and change_times.has(connection.to)
    and connection.departs <= connection.arrives
}

// Whether an entry on a stop's board is true to the connection that it names.
spec fn describes<Node: Key + Copy + Owned>(
  departure: Departure,
  stop: Int,
  change_times: Map<Node, Int>,
  connections: [Connection<Node>],
) -> Bool {
  connection = connections.get(departure.connection) else return false
  change_times.position(connection.from) is some(from)
    and from == stop
    and change_times.position(connection.to) is some(to)
    and to == departure.to
    and connection.departs == departure.departs
    and connection.arrives == departure.arrives
}

spec fn is_on_a_board<Node: Key + Copy + Owned>(
  index: Int,
  connection: Connection<Node>,
  change_times: Map<Node, Int>,
  boards: [List<Departure>],
) -> Bool {
  change_times.position(connection.from) is some(stop)
    and stop < boards.size
    and any departure in boards[stop] { departure.connection == index }
}
