// Runs each query on large networks, and checks the answers and how long they took.
import journeys { Connection, Network }
import random
import ./timing { Stopwatch, change_times_by, confirm, confirm_speed, headway, line, line_end }

const day = 86_400
const side = 100

// A query may take this many times as long as building its network, which allows for the speed of
// the machine. Most take under 3 times as long. The stopovers among 200,000 vehicles have taken up
// to 10 times as long, and a query that takes connections again takes thousands.
const builds_per_query = 100

fn timed<T, E>(label: Str, limit: Duration, work: fn() -> T fails E) -> T fails E {
  watch = Stopwatch.start()
  answer = work()
  took = watch.elapsed()
  Console.print("  {label}: {took}")
  confirm_speed(took, limit)
  answer
}

// Returns a network, and how long a query on it may take. That's set by building it with no runs,
// and it's also the limit for building it with them.
fn build(
  take change_times: Map<Int, Int>,
  take connections: List<Connection<Int>>,
  take runs: List<List<Int>> = [],
) -> (Network<Int>, Duration) {
  watch = Stopwatch.start()
  network = Network.new(change_times, connections)
  took = watch.elapsed()
  Console.print("  build: {took}")
  limit = took * builds_per_query
  if runs.is_empty() { return (network, limit) }

  with_runs = timed("build with runs", limit, () => {
    Network.with_runs(network.change_times, network.connections, runs)
  })

  (with_runs, limit)
}

// A day of a square grid of stops, with a service each way between neighbors every 10 to 30
// minutes. The connections are in order of departure.
fn city() -> List<Connection<Int>> {
  var rng = random.new(1), connections = List<Connection<Int>>()
  for stop in 0..side * side {
    for neighbor in [stop + 1, stop + side] {
      if neighbor >= side * side or (neighbor == stop + 1 and neighbor % side == 0) { continue }
      for (from, to) in [(stop, neighbor), (neighbor, stop)] {
        var departs = rng.below(600)
        while departs < day {
          connections.push(Connection {
            from,
            to,
            departs,
            arrives: departs + rng.between(30, 300),
          })

          departs += rng.between(600, 1800)
        }
      }
    }
  }

  connections.sort_by_int(connection => connection.departs)
  connections
}

// The same grid, with buses that each call at up to `length` stops along a row or a column. Returns
// the connections, in order of departure, and the runs.
fn bus_city(length: Int) -> (List<Connection<Int>>, List<List<Int>>) {
  var rng = random.new(2), calls = List<(Connection<Int>, Size)>(), runs = List<List<Int>>()
  for route in 0..side {
    for (start, stride) in [
      (route * side, 1),
      (route * side + side - 1, -1),
      (route, side),
      (route + side * (side - 1), -side),
    ] {
      for first in 0..side - 1 by length {
        var leaves = rng.below(600)
        while leaves < day {
          var departs = leaves
          for at in first..min(first + length, side - 1) {
            (from, arrives) = (start + at * stride, departs + rng.between(30, 300))
            calls.push((Connection { from, to: from + stride, departs, arrives }, runs.size))
            departs = arrives + rng.below(20)
          }

          runs.push([])
          leaves += rng.between(600, 1800)
        }
      }
    }
  }

  calls.sort_by_int(((connection, _)) => connection.departs)
  for position, (_, run) in calls { runs[run].push(position) }
  (calls.map(((connection, _)) => connection), runs)
}

// The plain way to find earliest arrivals. It needs connections in order, which all take some time.
// `run_of` has each one's run.
fn scan(network: Network<Int>, run_of: [Size?], from: Int, ready: Int) -> Map<Int, Int> {
  var arrivals = Map.of_pairs([(from, ready)])
  var is_aboard = List.filled(network.runs.size, false)
  for position, connection in network.connections {
    if not (run_of[position] is some(run) and is_aboard[run]) {
      arrived = arrivals.get(connection.from) else continue
      change_time = if connection.from == from { 0 } else { network.change_times[connection.from] }
      if arrived + change_time > connection.departs { continue }
      if run_of[position] is some(boarded) { is_aboard[boarded] = true }
    }

    if connection.arrives < (arrivals.get(connection.to) else Int.max_value()) {
      arrivals[connection.to] = connection.arrives
    }
  }

  arrivals
}

// Goes out and back, with an hour's stay.
fn try_day_trip(network: Network<Int>, limit: Duration, home: Int, via: Int, ready: Int) {
  (first, second) = timed("two earliest arrivals", limit, () => {
    out = network.earliest_arrival(home, via, ready) else panic("there's a way out")
    (out, network.earliest_arrival(via, home, out.arrives + 3600) else panic("there's a way back"))
  })

  long = timed("stop_over", limit, () => network.stop_over(home, via, home, ready, 3600))
  confirm(long?.journey.legs == first.legs + second.legs, "stop_over")
}

fn try_city(take connections: List<Connection<Int>>, take runs: List<List<Int>>) {
  Console.print(
    "A city of {side * side} stops, {connections.size} connections and {runs.size} runs"
  )
  change_times = change_times_by(side * side, stop => stop % 4 * 40)
  var run_of = List<Size?>.filled(connections.size, none)
  for run, positions in runs {
    for position in positions { run_of[position] = run }
  }

  (network, limit) = build(change_times, connections, runs)

  (from, to, ready) = (30 * side + 30, 50 * side + 50, day / 4)
  plain = timed("plain scan", limit, () => scan(network, run_of, from, ready))
  confirm(timed("reachable", limit, () => network.reachable(from, ready)) == plain, "reachable")

  early = timed("earliest_arrival", limit, () => network.earliest_arrival(from, to, ready))
  confirm(early?.arrives == plain[to], "earliest_arrival")
  late = timed("latest_departure", limit, () => network.latest_departure(from, to, plain[to]))
  confirm(late == early, "latest_departure")
  try_day_trip(network, limit, from, to, ready)

  // A bus that sets out late in the day still calls at its stops after the day's end.
  profile = timed("profile", limit, () => network.profile(from, to, 0, 2 * day))
  confirm(profile.size > 5, "the profile's size")
  var since = 0
  for journey in profile {
    confirm(scan(network, run_of, from, since).get(to) == journey.arrives, "a gap in the profile")
    confirm(scan(network, run_of, from, journey.departs).get(to) == journey.arrives, "profile")
    since = journey.departs + 1
  }

  confirm(not scan(network, run_of, from, since).has(to), "the profile's end")
  quickest = timed("quickest", limit, () => network.quickest(from, to, 0))
  confirm(quickest?.duration() == profile.map(journey => journey.duration()).min(), "quickest")
}

// A scan in order of time would need a pass for each of these links.
fn try_instant_chain() {
  count = 500_000
  Console.print("A chain of {count} links at one instant, listed backward")
  connections = List.filled_by(count, i => Connection<Int> {
    from: count - i - 1,
    to: count - i,
    departs: 7,
    arrives: 7,
  })

  (network, limit) = build(change_times_by(count + 1, _ => 0), connections)
  journey = timed("earliest_arrival", limit, () => network.earliest_arrival(0, count, 0))
  confirm(journey?.legs.size == count, "the chain's legs")
  confirm(
    timed("reachable", limit, () => network.reachable(0, 7)).size == count + 1,
    "the chain's nodes",
  )
}

// A fresh search for each departure would visit every spoke each time.
fn try_busy_hub() {
  count = 250_000
  Console.print("{count} worthwhile departures to a hub with as many spokes")
  var connections = List<Connection<Int>>()
  for time in 0..count {
    connections.push(Connection { from: 0, to: 1, departs: time, arrives: time + 1 })
    connections.push(Connection { from: 1, to: time + 2, departs: count, arrives: count })
  }

  (network, limit) = build(change_times_by(count + 2, _ => 0), connections)
  profile = timed("profile", limit, () => network.profile(0, 1, 0, count))
  confirm(profile.size == count, "the hub's profile")
  quickest = timed("quickest", limit, () => network.quickest(0, 1, 0))
  confirm(quickest == profile[0], "the hub's quickest journey")

  // Every departure is tried, though only the last is worthwhile.
  to_spoke = timed("profile to a spoke", limit, () => network.profile(0, 2, 0, count))
  confirm(to_spoke.map(journey => journey.departs) == [count - 1], "the spoke's profile")
}

// One vehicle goes the whole way. With no change time, its run can also be boarded again at every
// node, and a search that then rode it to the end again would take minutes.
fn try_long_run(change_time: Int) {
  count = 200_000
  Console.print("One run of {count} connections, with a change time of {change_time}")
  connections = List.filled_by(count, i => Connection<Int> {
    from: i,
    to: i + 1,
    departs: 2 * i,
    arrives: 2 * i + 1,
  })

  watch = Stopwatch.start()
  (network, limit) = build(change_times_by(count + 1, _ => change_time), connections, [
    List.filled_by(count, i => Int(i)),
  ])
  found = timed("earliest_arrival", limit, () => network.earliest_arrival(0, count, 0))
  journey = found else panic("the run goes there")
  confirm(journey.arrives == 399_999 and journey.legs.size == count, "the run's journey")
  rides = timed("rides", limit, () => network.rides(journey))
  confirm(rides.size == 1 and rides[0].legs == journey.legs, "the run's one ride")
  confirm_speed(watch.elapsed(), 10s)
}

// Each earlier departure joins the run one node further back, so a profile that rode on to the end
// each time would take minutes.
fn try_feeders() {
  count = 200_000
  Console.print("{count} departures that each join one run at a different node")
  var connections = List.filled_by(count, i => Connection<Int> {
    from: i,
    to: i + 1,
    departs: count + i,
    arrives: count + i + 1,
  })

  origin = count + 1
  for i in 0..count {
    connections.push(Connection { from: origin, to: i, departs: i, arrives: i })
  }

  (network, limit) =
    build(change_times_by(count + 2, _ => 5), connections, [List.filled_by(count, i => Int(i))])
  profile = timed("profile", limit, () => network.profile(origin, count, 0, count))
  confirm(profile.size == 1 and profile[0].legs == [2 * count - 1, count - 1], "the last feeder")
}

// No vehicle can be changed onto, and the fastest can't be reached at all. A query that searched
// again for each vehicle, or listed the legs that lead to each, would take minutes.
fn try_crowded_stopover() {
  count = 200_000
  Console.print(
    "A run of {count} connections, then as many vehicles that call briefly at a stopover"
  )
  (hub, via, to) = (count, count + 1, count + 2)
  var connections =
    List.filled_by(count, i => Connection<Int> { from: i, to: i + 1, departs: 0, arrives: 0 })
  var runs: List<List<Int>> = [List.filled_by(count, i => Int(i))]
  for i in 0..count {
    runs.push([connections.size, connections.size + 1])
    connections.push(Connection { from: hub, to: via, departs: i, arrives: i })
    connections.push(Connection { from: via, to, departs: i + 1, arrives: 3 * count - i })
  }

  connections.push(Connection { from: via, to, departs: 1, arrives: 1 })
  change_times = change_times_by(count + 3, node => if node == via { Int.max_value() } else { 0 })
  (network, limit) = build(change_times, connections, runs)
  answer = timed("stop_over", limit, () => network.stop_over(0, via, to, 0, 1))
  found = answer else panic("each vehicle goes there")
  confirm(found.journey.arrives == 2 * count + 1, "the last vehicle")
  confirm(found.leaves_stopover == count and network.changes(found.journey) == 1, "its call")
}

// All the vehicles go on together, and the best way in is listed in the middle. A query that
// searched again for each would take minutes.
fn try_joined_vehicles() {
  count = 200_000
  Console.print("{count} vehicles that leave a stopover together and arrive together")
  var connections = List<Connection<Int>>(), runs = List<List<Int>>()
  for i in 0..count {
    runs.push([connections.size, connections.size + 1])
    connections.push(Connection { from: 0, to: 1, departs: 0, arrives: (i - count / 2).abs() })
    connections.push(Connection { from: 1, to: 2, departs: count, arrives: count })
  }

  (network, limit) = build(change_times_by(3, _ => Int.max_value()), connections, runs)
  found = timed("stop_over", limit, () => network.stop_over(0, 1, 2, 0, 1))
  confirm(found?.journey.legs == [count, count + 1], "the first vehicle to the stopover")
}

// A query about a short time would be hundreds of times slower if it read the rest of the
// timetable.
fn try_long_timetable(are_runs_listed: Bool) {
  (run_count, queries) = (200_000, 10_000)
  Console.print("{queries} short queries of each kind, on a line with {run_count} runs")
  (connections, runs) = line(run_count, gap: 1)
  change_times = change_times_by(line_end + 1, _ => 0)
  (network, limit) = build(change_times, connections, if are_runs_listed { runs } else { [] })
  watch = Stopwatch.start()
  for run in 0..run_count by run_count / queries {
    (departs, arrives) = (run * headway, run * headway + line_end)
    journey = network.earliest_arrival(0, line_end, departs) else panic("there's a run then")
    confirm(journey.departs == departs and journey.arrives == arrives, "the run's times")
    confirm(network.latest_departure(0, line_end, arrives) == journey, "the latest departure")
    confirm(network.quickest(0, line_end, departs, arrives) == journey, "the quickest journey")
    confirm(network.profile(0, line_end, departs, arrives) == [journey], "the run's profile")
    confirm(network.reachable(0, departs, arrives).size == line_end + 1, "the run's stops")
    confirm(network.stop_over(0, 1, line_end, departs, 0)?.journey == journey, "the stopover")
    confirm_speed(watch.elapsed(), limit)
  }

  Console.print("  all of them: {watch.elapsed()}")
}

pub fn try_all() {
  try_city(city(), [])
  for length in [2, side] {
    (connections, runs) = bus_city(length)
    try_city(connections, runs)
  }

  try_instant_chain()
  try_busy_hub()
  for change_time in [5, 0] { try_long_run(change_time) }
  try_feeders()
  try_crowded_stopover()
  try_joined_vehicles()
  for are_runs_listed in [false, true] { try_long_timetable(are_runs_listed) }
}
