// Runs each query on large networks, and checks the answers and how long they took.
import journeys { Connection, Network }
import random

const day = 86_400
const side = 100

// A query may take this many times as long as building its network, which allows for the speed of
// the machine. The slowest takes about 3 times as long, and one that takes connections again takes
// thousands.
const builds_per_query = 100

fn timed<T, E>(label: Str, limit: Duration, work: fn() -> T fails E) -> T fails E {
  start = Clock.monotonic()
  answer = work()
  took = Clock.monotonic() - start
  Console.print("  {label}: {took}")
  if took > limit { panic("that was too slow") }
  answer
}

// Returns a network, and how long a query on it may take.
fn build(
  take changes: Map<Int, Int>,
  take connections: List<Connection<Int>>,
) -> (Network<Int>, Duration) {
  start = Clock.monotonic()
  network = Network.new(changes, connections)
  took = Clock.monotonic() - start
  Console.print("  build: {took}")
  (network, took * builds_per_query)
}

fn confirm(holds: Bool, what: Str) {
  if not holds { panic("wrong answer: {what}") }
}

// A day of a square grid of stops, with a service each way between neighbors every 10 to 30
// minutes. The connections are in order of departure.
fn city() -> List<Connection<Int>> {
  var rng = random.new(1), connections = List<Connection<Int>>()
  for stop in 0..side * side {
    for neighbor in [stop + 1, stop + side] {
      if neighbor >= side * side or (neighbor == stop + 1 and neighbor % side == 0) { continue }
      for (from, to) in [(stop, neighbor), (neighbor, stop)] {
        var departs = rng.below(600)
        while departs < day {
          connections.push(Connection {
            from,
            to,
            departs,
            arrives: departs + rng.between(30, 300),
          })

          departs += rng.between(600, 1800)
        }
      }
    }
  }

  connections.sort_by_int(connection => connection.departs)
  connections
}

// The plain way to find earliest arrivals. It needs connections in order, which all take some time.
fn scan(network: Network<Int>, from: Int, ready: Int) -> Map<Int, Int> {
  var arrivals = Map.of_pairs([(from, ready)])
  for connection in network.connections {
    arrived = arrivals.get(connection.from) else continue
    change_time = if connection.from == from { 0 } else { network.change_times[connection.from] }
    if arrived + change_time > connection.departs { continue }
    if connection.arrives < (arrivals.get(connection.to) else Int.max_value()) {
      arrivals[connection.to] = connection.arrives
    }
  }

  arrivals
}

fn change_times(count: Size, time_at: fn(Int) -> Int) -> Map<Int, Int> {
  Map.of_pairs(List.filled_by(count, node => (Int(node), time_at(node))))
}

fn try_city() {
  connections = city()
  Console.print("A city of {side * side} stops and {connections.size} connections")
  changes = change_times(side * side, stop => stop % 4 * 40)
  (network, limit) = build(changes, connections)

  (from, to, ready) = (30 * side + 30, 50 * side + 50, day / 4)
  plain = timed("plain scan", limit, () => scan(network, from, ready))
  confirm(timed("reachable", limit, () => network.reachable(from, ready)) == plain, "reachable")

  early = timed("earliest_arrival", limit, () => network.earliest_arrival(from, to, ready))
  confirm(early?.arrives == plain[to], "earliest_arrival")
  late = timed("latest_departure", limit, () => network.latest_departure(from, to, plain[to]))
  confirm(late == early, "latest_departure")

  profile = timed("profile", limit, () => network.profile(from, to, 0, day))
  confirm(profile.size > 5, "the profile's size")
  var since = 0
  for journey in profile {
    confirm(scan(network, from, since).get(to) == journey.arrives, "a gap in the profile")
    confirm(scan(network, from, journey.departs).get(to) == journey.arrives, "profile")
    since = journey.departs + 1
  }

  confirm(not scan(network, from, since).has(to), "the profile's end")
  quickest = timed("quickest", limit, () => network.quickest(from, to, 0))
  confirm(quickest?.duration() == profile.map(journey => journey.duration()).min(), "quickest")
}

// A scan in order of time would need a pass for each of these links.
fn try_instant_chain() {
  count = 500_000
  Console.print("A chain of {count} links at one instant, listed backward")
  connections = List.filled_by(count, i => Connection<Int> {
    from: count - i - 1,
    to: count - i,
    departs: 7,
    arrives: 7,
  })

  (network, limit) = build(change_times(count + 1, _ => 0), connections)
  journey = timed("earliest_arrival", limit, () => network.earliest_arrival(0, count, 0))
  confirm(journey?.legs.size == count, "the chain's legs")
  confirm(
    timed("reachable", limit, () => network.reachable(0, 7)).size == count + 1,
    "the chain's nodes",
  )
}

// A fresh search for each departure would visit every spoke each time.
fn try_busy_hub() {
  count = 250_000
  Console.print("{count} worthwhile departures to a hub with as many spokes")
  var connections = List<Connection<Int>>()
  for time in 0..count {
    connections.push(Connection { from: 0, to: 1, departs: time, arrives: time + 1 })
    connections.push(Connection { from: 1, to: time + 2, departs: count, arrives: count })
  }

  (network, limit) = build(change_times(count + 2, _ => 0), connections)
  profile = timed("profile", limit, () => network.profile(0, 1, 0, count))
  confirm(profile.size == count, "the hub's profile")
  quickest = timed("quickest", limit, () => network.quickest(0, 1, 0))
  confirm(quickest == profile[0], "the hub's quickest journey")

  // Every departure is tried, though only the last is worthwhile.
  to_spoke = timed("profile to a spoke", limit, () => network.profile(0, 2, 0, count))
  confirm(to_spoke.map(journey => journey.departs) == [count - 1], "the spoke's profile")
}

// A query about a short time would be hundreds of times slower if it read the rest of the
// timetable.
fn try_long_timetable() {
  (stops, runs, queries) = (10, 200_000, 10_000)
  Console.print("{queries} short queries of each kind, on a line with {runs} runs")
  var connections = List<Connection<Int>>()
  for run in 0..runs {
    for from in 0..stops {
      departs = run * 100 + from
      connections.push(Connection { from, to: from + 1, departs, arrives: departs + 1 })
    }
  }

  (network, limit) = build(change_times(stops + 1, _ => 0), connections)
  start = Clock.monotonic()
  for run in 0..runs by runs / queries {
    (departs, arrives) = (run * 100, run * 100 + stops)
    journey = network.earliest_arrival(0, stops, departs) else panic("there's a run then")
    confirm(journey.departs == departs and journey.arrives == arrives, "the run's times")
    confirm(network.latest_departure(0, stops, arrives) == journey, "the run's latest departure")
    confirm(network.quickest(0, stops, departs, arrives) == journey, "the run's quickest journey")
    confirm(network.profile(0, stops, departs, arrives) == [journey], "the run's profile")
    confirm(network.reachable(0, departs, arrives).size == stops + 1, "the run's stops")
    if Clock.monotonic() - start > limit { panic("that was too slow") }
  }

  Console.print("  all of them: {Clock.monotonic() - start}")
}

fn main() {
  try_city()
  try_instant_chain()
  try_busy_hub()
  try_long_timetable()
}
