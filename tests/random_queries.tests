// Checks each query but `stop_over` in random worlds, mostly against the model.
import journeys { Journey }
import ./model { Trip, beats }
import ./worlds { in_worlds, make_world_with_runs, network_for, node_count }

// Checks that an answer is one of the trips, has the expected times, and has no more changes than
// any other trip with those times.
fn expect_answer(answer: Journey?, expected: Trip?, trips: [Trip]) {
  expect (answer is none) == (expected is none)
  journey = answer else return
  best = expected else return
  expect (journey.departs, journey.arrives) == (best.departs, best.arrives)
  ties = trips.filter(trip => trip.departs == best.departs and trip.arrives == best.arrives)
  same = ties.first_where(trip => trip.legs == journey.legs)
  expect same is some(taken) and ties.all(trip => trip.changes >= taken.changes)
}

test "reachable agrees with the model" (seed: u64) {
  in_worlds(seed, (world, network, from) => {
    trips = world.trips_from(from)
    for ready in world.times {
      for deadline in world.times {
        var expected = Map<Int, Int>()
        if ready <= deadline { expected[from] = ready }
        for trip in trips {
          if trip.departs >= ready and trip.arrives <= (expected.get(trip.to) else deadline) {
            expected[trip.to] = trip.arrives
          }
        }

        reached = network.reachable(from, ready, deadline)
        expect reached == expected

        // `==` ignores a Map's order.
        expect reached.keys() == world.change_times.keys().filter(node => expected.has(node))
      }
    }
  })
}

test "latest_departure agrees with the model" (seed: u64) {
  in_worlds(seed, (world, network, from) => {
    for to in 0..node_count {
      trips = world.trips_between(from, to)
      for deadline in world.times {
        in_time = trips.filter(trip => trip.arrives <= deadline)
        expected = in_time.min_by(trip => (-i128(trip.departs), trip.arrives))
        expect_answer(network.latest_departure(from, to, deadline), expected, trips)
      }
    }
  })
}

test "earliest_arrival agrees with the model" (seed: u64) {
  in_worlds(seed, (world, network, from) => {
    for to in 0..node_count {
      trips = world.trips_between(from, to)
      for ready in world.times {
        catchable = trips.filter(trip => trip.departs >= ready)
        expected = catchable.min_by(trip => (trip.arrives, -i128(trip.departs)))
        expect_answer(network.earliest_arrival(from, to, ready), expected, trips)
      }
    }
  })
}

test "profile agrees with the model" (seed: u64) {
  in_worlds(seed, (world, network, from) => {
    for to in 0..node_count {
      trips = if from == to { [] } else { world.trips_between(from, to) }
      var worthwhile = trips.filter(trip => not trips.any(other => beats(other, trip)))
      worthwhile.sort_by(trip => trip.departs)
      worthwhile.dedup_by(trip => trip.departs)
      for first in world.times {
        for last in world.times {
          expected = worthwhile.filter(trip => first <= trip.departs <= last)
          profile = network.profile(from, to, first, last)
          expect profile.size == expected.size
          for at, journey in profile { expect_answer(journey, expected[at], trips) }
        }
      }
    }
  })
}

test "quickest agrees with the model" (seed: u64) {
  in_worlds(seed, (world, network, from) => {
    for to in 0..node_count {
      trips = world.trips_between(from, to)
      for ready in world.times {
        for deadline in world.times {
          fitting = trips.filter(trip => trip.departs >= ready and trip.arrives <= deadline)
          expected = fitting.min_by(trip => (i128(trip.arrives) - trip.departs, trip.departs))
          expect_answer(network.quickest(from, to, ready, deadline), expected, trips)
        }
      }
    }
  })
}

test "rides and changes agree with the model, for every trip" (seed: u64) {
  in_worlds(seed, (world, network, from) => {
    for trip in world.trips_from(from) {
      journey = Journey { departs: trip.departs, arrives: trip.arrives, legs: trip.legs }
      rides = network.rides(journey)
      expect network.changes(journey) == trip.changes and rides.size == trip.changes + 1
      expect rides.flat_map(ride => ride.legs) == trip.legs
      for ride in rides {
        first = world.connections[ride.legs[0]]
        last = world.connections[ride.legs[ride.legs.size - 1]]
        expect (ride.from, ride.departs) == (first.from, first.departs)
        expect (ride.to, ride.arrives) == (last.to, last.arrives)
        for at in 1..ride.legs.size { expect world.is_very_next(ride.legs[at - 1], ride.legs[at]) }
      }
    }
  })
}

test "listing a run never makes an arrival later, or a node unreachable" (seed: u64) {
  world = make_world_with_runs(seed)
  network = network_for(world)
  for run in 0..world.runs.size {
    var without = copy world
    _ = without.runs.remove(run)
    for from in 0..node_count {
      for ready in world.times {
        reached = network.reachable(from, ready)
        for node, arrives in network_for(without).reachable(from, ready) {
          expect reached.get(node) is some(time) and time <= arrives
        }
      }
    }
  }
}
