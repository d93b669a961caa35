// Checks that a stopover isn't slowed by the part of the timetable that lies long after it arrives.
import journeys { Connection, Journey, Network, StopoverJourney }
import random
import ./timing { Stopwatch, change_times_by, confirm, confirm_speed, line, line_end }

// A query may take this many times as long once that part is added. Bisecting the longer lists
// takes up to 4 times as long, and reading them takes thousands.
const slowdown_allowed = 10

// Returns the least time that some work takes in several tries, since other scripts run at once.
fn least_time<E>(work: fn() fails E) -> Duration fails E {
  var least = 1h
  for _ in 0..20 {
    watch = Stopwatch.start()
    work()
    least = min(least, watch.elapsed())
  }

  least
}

// Nobody may change at node 5, and the fastest way on from there is in no run.
fn line_with_no_changing(run_count: Size) -> Network<Int> {
  (in_runs, runs) = line(run_count, gap: 3)
  fastest = Connection<Int> { from: 5, to: line_end, departs: 15, arrives: 16 }
  change_times = change_times_by(line_end + 1, node => if node == 5 { Int.max_value() } else { 0 })
  Network.with_runs(change_times, in_runs + [fastest], runs)
}

fn time_first_run(run_count: Size) -> Duration {
  network = line_with_no_changing(run_count)
  expected = StopoverJourney {
    journey: Journey { departs: 0, arrives: 28, legs: List.filled_by(line_end, leg => leg) },
    arrives_at_stopover: 13,
    leaves_stopover: 15,
  }

  least_time(() => {
    for _ in 0..10 {
      confirm(network.stop_over(0, 5, line_end, 0, 1) == expected, "the first run")
    }
  })
}

const node_count = 4
const long_after = 1_000_000

// How the connections that leave long after are arranged.
type Later = spread_out | at_one_instant | on_an_early_vehicle

// Draws a few vehicles that set out near time 0, and adds `count` connections long after. Those
// come first in the list if the seed is odd.
fn draw_network(seed: u64, later: Later, count: Size) -> Network<Int> {
  var rng = random.new(seed), vehicles = List<List<Connection<Int>>>()
  choices = [0, 3, 2 * long_after, Int.max_value()]
  change_times = change_times_by(node_count, _ => choices[rng.below(choices.size)])
  for _ in 0..8 {
    start = Connection<Int> {
      from: 0,
      to: rng.below(node_count),
      departs: 0,
      arrives: rng.below(9),
    }

    var calls = List<Connection<Int>>()
    for _ in 0..4 {
      before = calls.last() else start
      calls.push(draw_next(edit rng, before.to, before.arrives + rng.below(4), 1 + rng.below(4)))
    }

    vehicles.push(calls)
  }

  for at in 0..count {
    if later is not :on_an_early_vehicle and at % 4 == 0 { vehicles.push([]) }
    edit calls = vehicles[vehicles.size - 1]
    departs = if later is :at_one_instant { long_after } else { long_after + at }
    calls.push(draw_next(edit rng, calls.last()?.to else rng.below(node_count), departs, 0))
  }

  if seed % 2 == 1 { vehicles.reverse() }
  var connections = List<Connection<Int>>(), runs = List<List<Int>>()
  for calls in vehicles {
    runs.push(List.filled_by(calls.size, at => connections.size + at))
    connections.extend(calls)
  }

  Network.with_runs(change_times, connections, runs)
}

fn draw_next(edit rng: random.Rng, from: Int, departs: Int, takes: Int) -> Connection<Int> {
  Connection { from, to: rng.below(node_count), departs, arrives: departs + takes }
}

data Query { from: Int, via: Int, to: Int, stay: Int, arrives: Int }

// Lists the stopovers that find a way, with when they arrive.
fn queries_with_a_way(network: Network<Int>) -> List<Query> {
  var queries = List<Query>()
  for via in 0..node_count {
    for from in 0..node_count {
      for to in 0..node_count {
        for stay in [0, 2, 5] {
          if via != from
              and via != to
              and network.stop_over(from, via, to, 0, stay) is some(found) {
            queries.push(Query { from, via, to, stay, arrives: found.journey.arrives })
          }
        }
      }
    }
  }

  queries
}

fn time_queries(network: Network<Int>, queries: [Query]) -> Duration {
  least_time(() => {
    for Query { from, via, to, stay, arrives } in queries {
      found = network.stop_over(from, via, to, 0, stay)
      confirm(found?.journey.arrives == arrives, "a stopover's arrival")
    }
  })
}

fn compare(label: Str, short: Duration, long: Duration) {
  Console.print("{label}: {short} on a short timetable, and {long} on a long one")
  confirm_speed(long, short * slowdown_allowed)
}

pub fn try_all() {
  compare("The first run of a line", time_first_run(20), time_first_run(200_000))
  for later in Later.all {
    for seed in 0..6 {
      queries = queries_with_a_way(draw_network(u64(seed), later, 0))
      if queries.is_empty() { panic("there's nothing to time") }
      compare(
        "{queries.size} stopovers, seed {seed}, {later}",
        time_queries(draw_network(u64(seed), later, 100), queries),
        time_queries(draw_network(u64(seed), later, 400_000), queries),
      )
    }
  }
}
