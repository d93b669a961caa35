// Checks that the answers don't depend on what type the nodes are.
import journeys { Connection, Journey, Network, UnknownNode }
import ./model { World }
import ./worlds { make_world }

data Berth { port: Text, number: u8 }
type Station = ground(Text) | satellite(Int) | relay

// What every query says about a pair of nodes. `reached` has nodes by their numbers.
data Answers {
  earliest: Journey?,
  latest: Journey?,
  quickest: Journey?,
  profile: List<Journey>,
  reached: List<(Int?, Int)>,
}

// Builds a world's network with a name in place of each node's number.
fn named_network<Node: Key + Copy + Owned>(world: World, names: [Node]) -> Network<Node> {
  Network.new(
    Map.of_pairs(world.change_times.map((node, time) => (names[node], time))),
    world.connections.map(link => Connection {
      from: names[link.from],
      to: names[link.to],
      departs: link.departs,
      arrives: link.arrives,
    }),
  ) catch _ {
    panic("every world is valid")
  }
}

fn all_answers<Node: Key + Copy + Owned>(world: World, names: [Node]) -> List<Answers> {
  network = named_network(world, names)
  (first, last) = (world.times[0], world.times[world.times.size - 1])
  names.flat_map(from => names.map(to => Answers {
    earliest: network.earliest_arrival(from, to, first),
    latest: network.latest_departure(from, to, last),
    quickest: network.quickest(from, to, first),
    profile: network.profile(from, to, first, last),
    reached: network.reachable(from, first).map((name, time) => (names.find(name), time)),
  })) catch _ {
    panic("every name is in the network")
  }
}

// Expects the same answers as with numbers for nodes, which the model checks. `stranger` is a
// name that the network doesn't have.
fn expect_same_answers<Node: Key + Copy + Owned>(seed: u64, names: [Node], stranger: Node) {
  world = make_world(seed)
  expect all_answers(world, names) == all_answers<Int>(world, [0, 1, 2, 3])
  expect named_network(world, names).reachable(stranger, 0) fails UnknownNode { node: stranger }
}

// In each test the names share some of their parts, so that only the whole name tells them apart.
test "a node may be a record" (seed: u64) {
  names = [("Oban", 1), ("Oban", 2), ("Mull", 1), ("", 0)].map(((port, number)) => Berth {
    port,
    number: u8(number),
  })

  expect_same_answers(seed, names, Berth { port: "Mull", number: 2 })
}

test "a node may be a tuple" (seed: u64) {
  expect_same_answers<(Int, Text)>(seed, [(1, "a"), (1, "b"), (2, "a"), (0, "")], (2, "b"))
}

test "a node may be a variant" (seed: u64) {
  expect_same_answers<Station>(
    seed,
    [:ground("0"), :satellite(0), :satellite(1), :relay],
    :ground(""),
  )
}

test "a node may be a list" (seed: u64) {
  expect_same_answers<List<Int>>(seed, [[], [0], [0, 1], [1, 0]], [0, 0])
}

test "a node may be an optional, and even none" (seed: u64) {
  expect_same_answers<Int?>(seed, [some(0), none, some(-1), some(1)], some(2))
}
