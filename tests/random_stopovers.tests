// Checks `stop_over` in random worlds, against the model and against other queries.
import journeys { Journey, Network, StopoverJourney }
import ./model { Trip, World }
import ./worlds { in_stopover_worlds, network_for, node_count, shuffled }

// Runs a check for each stopover and destination that may follow an origin.
fn for_stopovers<E>(from: Int, check: fn(Int, Int) fails E) {
  for via in 0..node_count {
    for to in 0..node_count {
      if via != from and via != to { check(via, to) }
    }
  }
}

// These are shorter than some change times, and longer than others.
const stays = [0, 1, 2, 3, Int.max_value() - 1, Int.max_value()]

// Returns each way to split an answer into the two trips that it's made of.
fn splits(found: StopoverJourney, firsts: [Trip], seconds: [Trip]) -> List<(Trip, Trip)> {
  Journey { departs, arrives, legs } = found.journey
  ins = firsts.filter(trip => (trip.departs, trip.arrives) == (departs, found.arrives_at_stopover))
  outs = seconds.filter(trip => (trip.departs, trip.arrives) == (found.leaves_stopover, arrives))
  ins.flat_map(a => outs.filter(b => a.legs + b.legs == legs).map(b => (a, b)))
}

// Checks that an answer is a pair of halves that can be caught, and that no such pair has a better
// second half, or one as good and a better first half.
fn World.expect_stopover(
  self,
  answer: StopoverJourney?,
  firsts: [Trip],
  seconds: [Trip],
  stay: Int,
) {
  ranks = seconds.flat_map(second => firsts.filter_map(first => {
    if @fits_after(first, second, stay) { (second.rank(), first.rank()) } else { none }
  }))

  expect (answer is none) == ranks.is_empty()
  found = answer else return
  expect splits(found, firsts, seconds).any(((first, second)) => {
    @fits_after(first, second, stay) and (second.rank(), first.rank()) == ranks.min()
  })
}

test "stop_over agrees with the model" (seed: u64) {
  in_stopover_worlds(seed, (world, network, from) => for_stopovers(from, (via, to) => {
    (trips, seconds) = (world.trips_between(from, via), world.trips_between(via, to))
    for ready in world.times {
      firsts = trips.filter(trip => trip.departs >= ready)
      for stay in stays {
        world.expect_stopover(network.stop_over(from, via, to, ready, stay), firsts, seconds, stay)
      }
    }
  }))
}

// Returns when a journey sets out, gets to its stopover, leaves it and arrives, and how many
// changes its halves have. If its legs can be split in several ways, it goes by the best.
fn outline(answer: StopoverJourney?, firsts: [Trip], seconds: [Trip]) -> [Int; 6]? {
  found = try answer
  changes = splits(found, firsts, seconds).map(((a, b)) => (b.changes, a.changes))
  (second, first) = changes.min() else panic("the journey stops over")
  Journey { departs, arrives, legs: _ } = found.journey
  [departs, found.arrives_at_stopover, found.leaves_stopover, arrives, first, second]
}

// Lists the outline of a stopover for each time of readiness and each stay.
fn World.outlines(self, network: Network<Int>, from: Int, via: Int, to: Int) -> List<[Int; 6]?> {
  (firsts, seconds) = (@trips_between(from, via), @trips_between(via, to))
  @times.flat_map(ready => stays[..].map(stay => {
    outline(network.stop_over(from, via, to, ready, stay), firsts, seconds)
  }))
}

test "the order of the connections and runs changes no stopover's times or changes" (seed: u64) {
  in_stopover_worlds(seed, (world, network, from) => {
    other = shuffled(world, seed)
    other_network = network_for(other)
    for_stopovers(from, (via, to) => {
      expect world.outlines(network, from, via, to) == other.outlines(other_network, from, via, to)
    })
  })
}

test "stop_over is two earliest arrivals, whenever the second can be caught" (seed: u64) {
  in_stopover_worlds(seed, (world, network, from) => for_stopovers(from, (via, to) => {
    for ready in world.times {
      first = network.earliest_arrival(from, via, ready) else continue
      for stay in stays {
        stay_ends = first.arrives.checked_add(stay) else continue
        second = network.earliest_arrival(via, to, stay_ends) else continue
        if i128(second.departs) - first.arrives >= world.change_times[via]
            or world.is_very_next(first.legs[first.legs.size - 1], second.legs[0]) {
          expect network.stop_over(from, via, to, ready, stay)?.journey.legs
            == first.legs + second.legs
        }
      }
    }
  }))
}

test "neither a longer stay nor being ready later gets one past a stopover earlier" (seed: u64) {
  in_stopover_worlds(seed, (world, network, from) => for_stopovers(from, (via, to) => {
    // Having no way there counts as arriving after the largest time.
    arrivals = world.times.map(ready => stays[..].map(stay => {
      found = network.stop_over(from, via, to, ready, stay) else return i128.max_value()
      i128(found.journey.arrives)
    }))

    expect arrivals.all(by_stay => by_stay.is_sorted())
    for at in 0..stays.size { expect arrivals.map(by_stay => by_stay[at]).is_sorted() }
  }))
}
