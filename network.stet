// Checks a timetable, and indexes it for searching.

part of journeys

// A timetable that's ready for queries. It never changes once it's built.
pub type Network<Node: Key + Copy + Owned> {
  // Has every node. Inside the package, a node's position here is called its stop.
  pub readonly change_times: Map<Node, Int>,
  pub readonly connections: List<Connection<Node>>,
  // For each stop, what leaves it, in order of departure.
  boards: List<List<Departure>>,
  // When each connection leaves, in order. It only decides how far ahead a search looks first.
  departure_times: List<Int>,
}

// A connection as a search reads it. `connection` is its position in the caller's list.
data Departure { connection: Size, to: Size, departs: Int, arrives: Int }

// `connection` is a position in the caller's list.
pub type InvalidNetwork<Node: Key + Copy + Owned> =
  | negative_change_time(node: Node)
  | unlisted_node(connection: Size, node: Node)
  | arrives_before_departure(connection: Size)

InvalidNetwork<Node: Key + Copy + Owned + Shown> is Shown {
  fn text(self) -> Text {
    match self {
      :negative_change_time(node) => "the change time at {node} is negative"
      :unlisted_node(connection, node) =>
        "connection {connection} names {node}, which has no change time"
      :arrives_before_departure(connection) => "connection {connection} arrives before it departs"
    }
  }
}

// Builds a network from the time needed to change at each node, and connections in any order. Every
// node has to have a change time, so that neither a typo nor an omission goes unnoticed.
pub fn Network.new(
  take change_times: Map<Node, Int>,
  take connections: List<Connection<Node>>,
) -> Network<Node> fails InvalidNetwork<Node> {
  for node, change_time in change_times {
    if change_time < 0 { fail :negative_change_time(node) }
  }

  var boards = List.filled(change_times.size, List<Departure>())
  for index, connection in connections {
    from = change_times.position(connection.from) else fail :unlisted_node(index, connection.from)
    to = change_times.position(connection.to) else fail :unlisted_node(index, connection.to)
    if connection.arrives < connection.departs { fail :arrives_before_departure(index) }
    boards[from].push(Departure {
      connection: index,
      to,
      departs: connection.departs,
      arrives: connection.arrives,
    })
  }

  for edit board in boards { board.sort_by_int(departure => departure.departs) }

  var departure_times = connections.map(connection => connection.departs)
  departure_times.sort_by_int(time => time)

  Network { change_times, connections, boards, departure_times }
}

fn Network.stop_of(self, node: Node) -> Size fails UnknownNode<Node> {
  @change_times.position(node) else fail UnknownNode { node }
}
