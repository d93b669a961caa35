// Draws small random networks, which the tests call worlds.
import journeys { Connection, Network }
import random
import ./model { World }

pub const node_count = 4

// Few times are used, so that ties, cycles and connections that take no time are common. One world
// in four is at the very ends of Int's range.
pub fn make_world(seed: u64) -> World {
  var rng = random.new(seed)
  (low, high) = (Int.min_value(), Int.max_value())
  is_extreme = rng.below(4) == 0
  times: List<Int> = if is_extreme {
    [low, low + 1, -1, 0, high - 1, high]
  } else {
    List.filled_by(rng.between(2, 9), time => time - 2)
  }

  choices = [0, 0, 1, if is_extreme { high } else { 2 }]
  var world = World { change_times: Map(), connections: [], times }
  for node in reverse 0..node_count { world.change_times[node] = choices[rng.below(choices.size)] }
  for _ in 0..rng.below(15) {
    start = rng.below(times.size)
    world.connections.push(Connection {
      from: rng.below(node_count),
      to: rng.below(node_count),
      departs: times[start],
      arrives: times[min(start + rng.below(4), times.size - 1)],
    })
  }

  world
}

// A world like those above, but most of whose connections carry on from an earlier one in its run.
// They're listed in no order. In two worlds out of three, some of them are marked.
pub fn make_world_with_runs(seed: u64) -> World {
  var world = make_world(seed), rng = random.new(seed +% 1)
  var positions = List.filled_by(world.connections.size, at => Int(at))
  rng.shuffle(edit positions)
  for position in positions {
    while world.runs.is_empty() or rng.below(4) == 0 { world.runs.push([]) }
    edit run = world.runs[world.runs.size - 1]
    if run.last() is some(last) {
      before = world.connections[last]
      later = world.times.filter(time => time >= before.arrives)
      start = min(rng.below(2), later.size - 1)
      world.connections[position] = Connection {
        from: before.to,
        to: rng.below(node_count),
        departs: later[start],
        arrives: later[min(start + rng.below(2), later.size - 1)],
      }
    }

    run.push(position)
  }

  world.runs.retain(_ => rng.below(6) > 0)
  sixths = rng.below(3)
  world.no_boarding = positions.filter(_ => rng.below(6) < sixths)
  world.no_getting_off = positions.filter(_ => rng.below(6) < sixths)
  world
}

// A world with runs whose change times are long, so that many stays are shorter.
fn make_world_with_long_change_times(seed: u64) -> World {
  var world = make_world_with_runs(seed)
  for node in 0..node_count { world.change_times[node] = node + 2 }
  world
}

// A world in which several vehicles go from node 0 to node 2, and call at node 1 within its change
// time. They often leave it together and arrive together. Each half may go by way of node 3, and
// may need a change there.
fn make_world_with_ties(seed: u64) -> World {
  var rng = random.new(seed)
  change_times = Map.of_pairs([(0, 0), (1, rng.between(2, 9)), (2, 0), (3, rng.below(2))])
  var world = World { change_times, connections: [], times: [0, 1] }
  for _ in 0..rng.between(2, 6) {
    world.runs.push([])
    for (from, to, start) in [(0, 1, 0), (1, 2, 5)] {
      (departs, arrives) = (start + rng.below(2), start + 3 + rng.below(2))
      if rng.below(2) == 0 {
        world.add_to_last_run(Connection { from, to, departs, arrives })
      } else {
        world.add_to_last_run(Connection {
          from,
          to: 3,
          departs,
          arrives: start + rng.between(1, 3),
        })

        if rng.below(2) == 0 { world.runs.push([]) }
        world.add_to_last_run(Connection { from: 3, to, departs: start + 3, arrives })
      }
    }
  }

  positions = List.filled_by(world.connections.size, at => Int(at))
  world.no_boarding = positions.filter(_ => rng.below(12) == 0)
  world.no_getting_off = positions.filter(_ => rng.below(12) == 0)
  world
}

fn World.add_to_last_run(edit self, connection: Connection<Int>) {
  @runs[@runs.size - 1].push(@connections.size)
  @connections.push(connection)
}

// Returns the same world, with its connections and its runs listed in another order.
pub fn shuffled(given: World, seed: u64) -> World {
  var rng = random.new(seed), moved_to = List.filled_by(given.connections.size, at => Int(at))
  rng.shuffle(edit moved_to)
  var world = World {
    ..given,
    runs: given.runs.map(run => run.map(at => moved_to[at])),
    no_boarding: given.no_boarding.map(at => moved_to[at]),
    no_getting_off: given.no_getting_off.map(at => moved_to[at]),
  }

  for at, connection in given.connections { world.connections[moved_to[at]] = connection }
  rng.shuffle(edit world.runs)
  world
}

pub fn network_for(world: World) -> Network<Int> {
  Network.with_runs(
    world.change_times, world.connections, world.runs, world.no_boarding, world.no_getting_off,
  )
}

// A test draws the worlds of a kind that are numbered from `first` until just before `end`, and
// sets out from each of the first few nodes.
table Kind       | first: Int | end: Int | origins: Int {
  plain          | 0          | 4        | node_count
  with_runs      | 0          | 4        | node_count
  slow_to_change | 4          | 12       | node_count
  with_ties      | 0          | 8        | 1
}

// Generated seeds are often small and close together. Any large gap between the seeds of one test's
// worlds keeps the next seed from drawing the same ones again.
const seed_gap = 1_000_003

fn in_worlds_of<E>(kinds: [Kind], seed: u64, check: fn(World, Network<Int>, Int) fails E) {
  for kind in kinds {
    for number in kind.first..kind.end {
      world_seed = seed +% u64(number) *% seed_gap
      world = match kind {
        :plain => make_world(world_seed)
        :with_runs => make_world_with_runs(world_seed)
        :slow_to_change => make_world_with_long_change_times(world_seed)
        :with_ties => make_world_with_ties(world_seed)
      }

      network = if kind is :plain {
        Network.new(world.change_times, world.connections)
      } else {
        network_for(world)
      }

      for from in 0..kind.origins { check(world, network, from) }
    }
  }
}

// Runs a check for each origin in several worlds, with and without runs.
pub fn in_worlds<E>(seed: u64, check: fn(World, Network<Int>, Int) fails E) {
  in_worlds_of([:plain, :with_runs], seed, check)
}

// Runs a check in worlds of every kind, including those that are made for short stays.
pub fn in_stopover_worlds<E>(seed: u64, check: fn(World, Network<Int>, Int) fails E) {
  in_worlds_of(Kind.all, seed, check)
}
