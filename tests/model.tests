// Compares each query with a model that lists every journey in a small network. The model is
// written from the spec, and calls nothing in the package.
import journeys { Connection, Journey, Network, StopoverJourney }
import random

const node_count = 4

// `times` are the times that connections and queries use, in order.
pub data World {
  change_times: Map<Int, Int>,
  connections: List<Connection<Int>>,
  times: List<Int>,
  runs: List<List<Int>> = [],
  no_boarding: List<Int> = [],
  no_getting_off: List<Int> = [],
}

// Few times are used, so that ties, cycles and connections that take no time are common. One world
// in four is at the very ends of Int's range.
pub fn make_world(seed: u64) -> World {
  var rng = random.new(seed)
  (low, high) = (Int.min_value(), Int.max_value())
  is_extreme = rng.below(4) == 0
  times: List<Int> = if is_extreme {
    [low, low + 1, -1, 0, high - 1, high]
  } else {
    List.filled_by(rng.between(2, 9), time => time - 2)
  }

  changes = [0, 0, 1, if is_extreme { high } else { 2 }]
  var world = World { change_times: Map(), connections: [], times }
  for node in reverse 0..node_count { world.change_times[node] = changes[rng.below(changes.size)] }
  for _ in 0..rng.below(15) {
    start = rng.below(times.size)
    world.connections.push(Connection {
      from: rng.below(node_count),
      to: rng.below(node_count),
      departs: times[start],
      arrives: times[min(start + rng.below(4), times.size - 1)],
    })
  }

  world
}

// A world like those above, but most of whose connections carry on from an earlier one in its run.
// They're listed in no order. In two worlds out of three, some of them are marked.
pub fn make_world_with_runs(seed: u64) -> World {
  var world = make_world(seed), rng = random.new(seed +% 1)
  var positions = List.filled_by(world.connections.size, at => Int(at))
  rng.shuffle(edit positions)
  for position in positions {
    while world.runs.is_empty() or rng.below(4) == 0 { world.runs.push([]) }
    edit run = world.runs[world.runs.size - 1]
    if run.last() is some(last) {
      before = world.connections[last]
      later = world.times.filter(time => time >= before.arrives)
      start = min(rng.below(2), later.size - 1)
      world.connections[position] = Connection {
        from: before.to,
        to: rng.below(node_count),
        departs: later[start],
        arrives: later[min(start + rng.below(2), later.size - 1)],
      }
    }

    run.push(position)
  }

  world.runs.retain(_ => rng.below(6) > 0)
  sixths = rng.below(3)
  world.no_boarding = positions.filter(_ => rng.below(6) < sixths)
  world.no_getting_off = positions.filter(_ => rng.below(6) < sixths)
  world
}

// A world in which several vehicles go from node 0 to node 2, and call at node 1 within its change
// time. They often leave it together and arrive together. Each half may go by way of node 3, and
// may need a change there.
fn make_world_with_ties(seed: u64) -> World {
  var rng = random.new(seed)
  change_times = Map.of_pairs([(0, 0), (1, rng.between(2, 9)), (2, 0), (3, rng.below(2))])
  var world = World { change_times, connections: [], times: [0, 1] }
  for _ in 0..rng.between(2, 6) {
    world.runs.push([])
    for (from, to, start) in [(0, 1, 0), (1, 2, 5)] {
      (departs, arrives) = (start + rng.below(2), start + 3 + rng.below(2))
      if rng.below(2) == 0 {
        world.add_to_last_run(Connection { from, to, departs, arrives })
      } else {
        world.add_to_last_run(Connection {
          from,
          to: 3,
          departs,
          arrives: start + rng.between(1, 3),
        })

        if rng.below(2) == 0 { world.runs.push([]) }
        world.add_to_last_run(Connection { from: 3, to, departs: start + 3, arrives })
      }
    }
  }

  positions = List.filled_by(world.connections.size, at => Int(at))
  world.no_boarding = positions.filter(_ => rng.below(12) == 0)
  world.no_getting_off = positions.filter(_ => rng.below(12) == 0)
  world
}

fn World.add_to_last_run(edit self, connection: Connection<Int>) {
  @runs[@runs.size - 1].push(@connections.size)
  @connections.push(connection)
}

// Returns the same world, with its connections and its runs listed in another order.
fn World.shuffled(self, seed: u64) -> World {
  var rng = random.new(seed), moved_to = List.filled_by(@connections.size, at => Int(at))
  rng.shuffle(edit moved_to)
  var world = World {
    ..self,
    runs: @runs.map(run => run.map(at => moved_to[at])),
    no_boarding: @no_boarding.map(at => moved_to[at]),
    no_getting_off: @no_getting_off.map(at => moved_to[at]),
  }

  for at, connection in @connections { world.connections[moved_to[at]] = connection }
  rng.shuffle(edit world.runs)
  world
}

fn World.network(self) -> Network<Int> {
  Network.with_runs(@change_times, @connections, @runs, @no_boarding, @no_getting_off)
}

data Trip { to: Int, departs: Int, arrives: Int, legs: List<Size>, changes: Int = 0 }

fn Trip.last_leg(self) -> Size { @legs[@legs.size - 1] }

fn World.is_very_next(self, earlier: Int, later: Int) -> Bool {
  @runs.any(run => run.find(earlier) is some(place) and run.get(place + 1) == later)
}

// Lists every way to leave a node that uses no connection twice.
fn World.trips_from(self, from: Int) -> List<Trip> {
  var trips = List<Trip>(), done = 0
  for leg, first in @connections {
    if first.from == from and not @no_boarding.has(leg) {
      trips.push(Trip { to: first.to, departs: first.departs, arrives: first.arrives, legs: [leg] })
    }
  }

  while done < trips.size {
    trip = trips[done]
    done += 1
    for leg, next in @connections {
      if next.from != trip.to or trip.legs.has(leg) { continue }
      is_change = not @is_very_next(trip.last_leg(), leg)
      if is_change and (@no_getting_off.has(trip.last_leg()) or @no_boarding.has(leg)) { continue }
      if is_change and next.departs < i128(trip.arrives) + @change_times[trip.to] { continue }
      trips.push(Trip {
        to: next.to,
        departs: trip.departs,
        arrives: next.arrives,
        legs: trip.legs + [leg],
        changes: trip.changes + if is_change { 1 } else { 0 },
      })
    }
  }

  trips.filter(trip => not @no_getting_off.has(trip.last_leg()))
}

// Lists the trips between two nodes. To get from a node to itself, staying put is one of them.
fn World.trips_between(self, from: Int, to: Int) -> List<Trip> {
  trips = @trips_from(from).filter(trip => trip.to == to)
  if from != to { return trips }
  trips + @times.map(time => Trip { to, departs: time, arrives: time, legs: [] })
}

// Checks that an answer is one of the trips, has the expected times, and has no more changes than
// any other trip with those times.
fn expect_answer(answer: Journey?, expected: Trip?, trips: [Trip]) {
  expect (answer is none) == (expected is none)
  journey = answer else return
  best = expected else return
  expect (journey.departs, journey.arrives) == (best.departs, best.arrives)
  ties = trips.filter(trip => trip.departs == best.departs and trip.arrives == best.arrives)
  same = ties.first_where(trip => trip.legs == journey.legs)
  expect same is some(taken) and ties.all(trip => trip.changes >= taken.changes)
}

// Runs a check for each origin in several worlds, with and without runs.
fn in_worlds<E>(seed: u64, check: fn(World, Network<Int>, Int) fails E) {
  for offset in 0..4 {
    world = make_world(seed +% u64(offset) *% 1_000_003)
    network = Network.new(world.change_times, world.connections)
    for from in 0..node_count { check(world, network, from) }
  }

  for offset in 0..4 {
    world = make_world_with_runs(seed +% u64(offset) *% 1_000_003)
    network = world.network()
    for from in 0..node_count { check(world, network, from) }
  }
}

test "reachable agrees with the model" (seed: u64) {
  in_worlds(seed, (world, network, from) => {
    trips = world.trips_from(from)
    for ready in world.times {
      for deadline in world.times {
        var expected = Map<Int, Int>()
        if ready <= deadline { expected[from] = ready }
        for trip in trips {
          if trip.departs >= ready and trip.arrives <= (expected.get(trip.to) else deadline) {
            expected[trip.to] = trip.arrives
          }
        }

        reached = network.reachable(from, ready, deadline)
        expect reached == expected

        // `==` ignores a Map's order.
        expect reached.keys() == world.change_times.keys().filter(node => expected.has(node))
      }
    }
  })
}

test "latest_departure agrees with the model" (seed: u64) {
  in_worlds(seed, (world, network, from) => {
    for to in 0..node_count {
      trips = world.trips_between(from, to)
      for deadline in world.times {
        in_time = trips.filter(trip => trip.arrives <= deadline)
        expected = in_time.min_by(trip => (-i128(trip.departs), trip.arrives))
        expect_answer(network.latest_departure(from, to, deadline), expected, trips)
      }
    }
  })
}

test "earliest_arrival agrees with the model" (seed: u64) {
  in_worlds(seed, (world, network, from) => {
    for to in 0..node_count {
      trips = world.trips_between(from, to)
      for ready in world.times {
        catchable = trips.filter(trip => trip.departs >= ready)
        expected = catchable.min_by(trip => (trip.arrives, -i128(trip.departs)))
        expect_answer(network.earliest_arrival(from, to, ready), expected, trips)
      }
    }
  })
}

fn beats(a: Trip, b: Trip) -> Bool {
  (a.departs >= b.departs and a.arrives < b.arrives)
    or (a.departs > b.departs and a.arrives <= b.arrives)
}

test "profile agrees with the model" (seed: u64) {
  in_worlds(seed, (world, network, from) => {
    for to in 0..node_count {
      trips = if from == to { [] } else { world.trips_between(from, to) }
      var worthwhile = trips.filter(trip => not trips.any(other => beats(other, trip)))
      worthwhile.sort_by(trip => trip.departs)
      worthwhile.dedup_by(trip => trip.departs)
      for first in world.times {
        for last in world.times {
          expected = worthwhile.filter(trip => first <= trip.departs <= last)
          profile = network.profile(from, to, first, last)
          expect profile.size == expected.size
          for at, journey in profile { expect_answer(journey, expected[at], trips) }
        }
      }
    }
  })
}

test "quickest agrees with the model" (seed: u64) {
  in_worlds(seed, (world, network, from) => {
    for to in 0..node_count {
      trips = world.trips_between(from, to)
      for ready in world.times {
        for deadline in world.times {
          fitting = trips.filter(trip => trip.departs >= ready and trip.arrives <= deadline)
          expected = fitting.min_by(trip => (i128(trip.arrives) - trip.departs, trip.departs))
          expect_answer(network.quickest(from, to, ready, deadline), expected, trips)
        }
      }
    }
  })
}

test "rides and changes agree with the model, for every trip" (seed: u64) {
  in_worlds(seed, (world, network, from) => {
    for trip in world.trips_from(from) {
      journey = Journey { departs: trip.departs, arrives: trip.arrives, legs: trip.legs }
      rides = network.rides(journey)
      expect network.changes(journey) == trip.changes and rides.size == trip.changes + 1
      expect rides.flat_map(ride => ride.legs) == trip.legs
      for ride in rides {
        first = world.connections[ride.legs[0]]
        last = world.connections[ride.legs[ride.legs.size - 1]]
        expect (ride.from, ride.departs) == (first.from, first.departs)
        expect (ride.to, ride.arrives) == (last.to, last.arrives)
        for at in 1..ride.legs.size { expect world.is_very_next(ride.legs[at - 1], ride.legs[at]) }
      }
    }
  })
}

test "listing a run never makes an arrival later, or a node unreachable" (seed: u64) {
  world = make_world_with_runs(seed)
  network = world.network()
  for run in 0..world.runs.size {
    var without = copy world
    _ = without.runs.remove(run)
    for from in 0..node_count {
      for ready in world.times {
        reached = network.reachable(from, ready)
        for node, arrives in without.network().reachable(from, ready) {
          expect reached.get(node) is some(time) and time <= arrives
        }
      }
    }
  }
}

// Whether one trip can be taken after another, with a whole stay in between.
fn World.fits_after(self, first: Trip, second: Trip, stay: Int) -> Bool {
  wait = i128(second.departs) - first.arrives
  wait >= stay
    and (wait >= @change_times[first.to] or @is_very_next(first.last_leg(), second.legs[0]))
}

// Runs a check for each stopover and destination that may follow an origin.
fn for_stopovers<E>(from: Int, check: fn(Int, Int) fails E) {
  for via in 0..node_count {
    for to in 0..node_count {
      if via != from and via != to { check(via, to) }
    }
  }
}

// These are shorter than some change times, and longer than others.
const stays = [0, 1, 2, 3, Int.max_value() - 1, Int.max_value()]

// Returns the two trips that an answer is made of. There may be several ways to split it.
fn splits(found: StopoverJourney, firsts: [Trip], seconds: [Trip]) -> List<(Trip, Trip)> {
  Journey { departs, arrives, legs } = found.journey
  ins = firsts.filter(trip => (trip.departs, trip.arrives) == (departs, found.arrives_at_stopover))
  outs = seconds.filter(trip => (trip.departs, trip.arrives) == (found.leaves_stopover, arrives))
  ins.flat_map(a => outs.filter(b => a.legs + b.legs == legs).map(b => (a, b)))
}

// A half is better if it arrives first, then if it leaves last, and then if it has fewer changes.
fn Trip.rank(self) -> (Int, i128, Int) { (@arrives, -i128(@departs), @changes) }

// Checks that an answer is a pair of halves that can be caught, and that no such pair has a better
// second half, or one as good and a better first half.
fn World.expect_stopover(
  self,
  answer: StopoverJourney?,
  firsts: [Trip],
  seconds: [Trip],
  stay: Int,
) {
  ranks = seconds.flat_map(second => firsts.filter_map(first => {
    if @fits_after(first, second, stay) { (second.rank(), first.rank()) } else { none }
  }))

  expect (answer is none) == ranks.is_empty()
  found = answer else return
  expect splits(found, firsts, seconds).any(((first, second)) => {
    @fits_after(first, second, stay) and (second.rank(), first.rank()) == ranks.min()
  })
}

// Does as `in_worlds`, and adds worlds whose change times are long, so that many stays are shorter,
// and worlds in which several ways on tie.
fn in_stopover_worlds<E>(seed: u64, check: fn(World, Network<Int>, Int) fails E) {
  in_worlds(seed, (world, network, from) => check(world, network, from))
  for offset in 4..12 {
    var world = make_world_with_runs(seed +% u64(offset) *% 1_000_003)
    for node in 0..node_count { world.change_times[node] = node + 2 }
    network = world.network()
    for from in 0..node_count { check(world, network, from) }
  }

  for offset in 0..8 {
    world = make_world_with_ties(seed +% u64(offset) *% 1_000_003)
    check(world, world.network(), 0)
  }
}

test "stop_over agrees with the model" (seed: u64) {
  in_stopover_worlds(seed, (world, network, from) => for_stopovers(from, (via, to) => {
    (trips, seconds) = (world.trips_between(from, via), world.trips_between(via, to))
    for ready in world.times {
      firsts = trips.filter(trip => trip.departs >= ready)
      for stay in stays {
        world.expect_stopover(network.stop_over(from, via, to, ready, stay), firsts, seconds, stay)
      }
    }
  }))
}

// Returns when a journey sets out, gets to its stopover, leaves it and arrives, and how many
// changes its halves have. If its legs can be split in several ways, it goes by the best.
fn World.outline(self, answer: StopoverJourney?, via: Int) -> [Int; 6]? {
  found = try answer
  Journey { departs, arrives, legs } = found.journey
  var changes = List<(Int, Int)>()
  for at in 1..legs.size {
    (last, next) = (@connections[legs[at - 1]], @connections[legs[at]])
    if (last.to, last.arrives, next.departs)
          == (via, found.arrives_at_stopover, found.leaves_stopover)
        and not @no_getting_off.has(legs[at - 1])
        and not @no_boarding.has(legs[at]) {
      changes.push((@changes_in(legs[at..]), @changes_in(legs[..at])))
    }
  }

  (second, first) = changes.min() else panic("the journey stops over")
  [departs, found.arrives_at_stopover, found.leaves_stopover, arrives, first, second]
}

fn World.changes_in(self, legs: [Size]) -> Int {
  List
    .filled_by(legs.size - 1, at => @is_very_next(legs[at], legs[at + 1]))
    .count(is_next => not is_next)
}

test "the order of the connections and runs changes no stopover's times or changes" (seed: u64) {
  in_stopover_worlds(seed, (world, network, from) => {
    other = world.shuffled(seed)
    other_network = other.network()
    for_stopovers(from, (via, to) => {
      for ready in world.times {
        for stay in stays {
          expect world.outline(network.stop_over(from, via, to, ready, stay), via)
            == other.outline(other_network.stop_over(from, via, to, ready, stay), via)
        }
      }
    })
  })
}

test "stop_over is two earliest arrivals, whenever the second can be caught" (seed: u64) {
  in_stopover_worlds(seed, (world, network, from) => for_stopovers(from, (via, to) => {
    for ready in world.times {
      first = network.earliest_arrival(from, via, ready) else continue
      for stay in stays {
        stay_ends = first.arrives.checked_add(stay) else continue
        second = network.earliest_arrival(via, to, stay_ends) else continue
        if i128(second.departs) - first.arrives >= world.change_times[via]
            or world.is_very_next(first.legs[first.legs.size - 1], second.legs[0]) {
          expect network.stop_over(from, via, to, ready, stay)?.journey.legs
            == first.legs + second.legs
        }
      }
    }
  }))
}

test "neither a longer stay nor being ready later gets one past a stopover earlier" (seed: u64) {
  in_stopover_worlds(seed, (world, network, from) => for_stopovers(from, (via, to) => {
    // Having no way there counts as arriving after the largest time.
    arrivals = world.times.map(ready => stays[..].map(stay => {
      found = network.stop_over(from, via, to, ready, stay) else return i128.max_value()
      i128(found.journey.arrives)
    }))

    expect arrivals.all(by_stay => by_stay.is_sorted())
    for at in 0..stays.size { expect arrivals.map(by_stay => by_stay[at]).is_sorted() }
  }))
}
