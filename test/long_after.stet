// Checks that a stopover isn't slowed by the part of the timetable that lies long after it arrives.
import journeys { Connection, Journey, Network, StopoverJourney }

// A query may take this many times as long once that part is added. Reading it takes thousands.
const slowdown_allowed = 4

// Returns the least time that ten calls take in several tries, since other scripts run at once.
fn least_time<E>(work: fn() fails E) -> Duration fails E {
  var least = 1h
  for _ in 0..20 {
    start = Clock.monotonic()
    for _ in 0..10 { work() }
    least = min(least, Clock.monotonic() - start)
  }

  least
}

// Nobody may change at node 5, and the fastest way on from there is in no run.
fn line(run_count: Size) -> Network<Int> {
  var connections = List.filled_by(run_count * 10, at => {
    (run, from) = (at / 10, at % 10)
    departs = 100 * run + 3 * from
    Connection<Int> { from, to: from + 1, departs, arrives: departs + 1 }
  })

  connections.push(Connection { from: 5, to: 10, departs: 15, arrives: 16 })
  change_times =
    List.filled_by(11, node => (Int(node), if node == 5 { Int.max_value() } else { 0 }))
  runs = List.filled_by(run_count, run => List.filled_by(10, at => run * 10 + at))
  Network.with_runs(Map.of_pairs(change_times), connections, runs)
}

fn time_first_run(network: Network<Int>) -> Duration {
  expected = StopoverJourney {
    journey: Journey { departs: 0, arrives: 28, legs: List.filled_by(10, leg => leg) },
    arrives_at_stopover: 13,
    leaves_stopover: 15,
  }

  least_time(() => {
    if network.stop_over(0, 5, 10, 0, 1) != expected { panic("wrong answer") }
  })
}

fn compare(label: Str, without: Duration, added: Duration) {
  Console.print("{label}: {without}, and {added} with what's long after")
  if added > without * slowdown_allowed { panic("that was too slow") }
}

fn main() {
  compare("A line of 200,000 runs", time_first_run(line(20)), time_first_run(line(200_000)))
}
