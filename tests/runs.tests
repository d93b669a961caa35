// Examples of staying aboard, worked out by hand.
import journeys { Connection, Journey, Network }
import ./ferries { sailing }

// Every change time is 5.
fn change_times() -> Map<Text, Int> { Map.of(["A", "B", "C", "D", "E"], node => (node, 5)) }

fn arrivals(network: Network<Text>, from: Text) -> Text {
  network.reachable(from, 0).map((node, arrives) => "{node} {arrives}").join(", ")
}

fn tight_change() -> List<Connection<Text>> {
  [sailing("A", "B", 0, 10), sailing("B", "C", 11, 20), sailing("B", "C", 30, 39)]
}

test "staying aboard needs no change time, however long that is" {
  var times = change_times()
  times["B"] = each(5, Int.max_value())
  network = Network.with_runs(times, tight_change(), [[0, 1]])
  expect network.earliest_arrival("A", "C", 0) == Journey { departs: 0, arrives: 20, legs: [0, 1] }
}

test "with no run, the same step is a change" {
  network = Network.with_runs(change_times(), tight_change(), [])
  expect network.earliest_arrival("A", "C", 0) == Journey { departs: 0, arrives: 39, legs: [0, 2] }
}

fn overtaken_bus() -> Network<Text> {
  Network.with_runs(
    change_times(),
    [
      sailing("A", "B", 2, 8),
      sailing("A", "B", 0, 10),
      sailing("B", "C", 11, 20),
      sailing("C", "D", 24, 28),
      sailing("C", "D", 25, 35),
    ],
    [[1, 2]],
  )
}

test "one can stay aboard through a node that something else gets to sooner" {
  network = overtaken_bus()
  expect arrivals(network, "A") == "A 0, B 8, C 20, D 35"
  expect network.earliest_arrival("A", "D", 0)?.legs == [1, 2, 4]
  expect network.latest_departure("A", "C", 20)?.departs == 0
  expect network.earliest_arrival("A", "C", 1) is none
}

test "of journeys with the same times, every query prefers fewer changes to fewer legs" {
  network = Network.with_runs(
    change_times(),
    [
      sailing("A", "E", 0, 10),
      sailing("E", "D", 15, 30),
      sailing("A", "B", 0, 4),
      sailing("B", "C", 4, 9),
      sailing("C", "D", 9, 30),
    ],
    [[2, 3, 4]],
  )

  direct = Journey { departs: 0, arrives: 30, legs: [2, 3, 4] }
  expect network.earliest_arrival("A", "D", 0) == direct
  expect network.latest_departure("A", "D", 30) == direct
  expect network.quickest("A", "D", 0, 30) == direct
  expect network.profile("A", "D", 0, 30) == [direct]
}

fn out_and_back() -> List<Connection<Text>> {
  [sailing("A", "B", 0, 5), sailing("B", "A", 5, 10), sailing("A", "C", 10, 20)]
}

test "a run that comes back to the origin is boarded the second time" {
  network = Network.with_runs(change_times(), out_and_back(), [[0, 1, 2]])
  expect network.profile("A", "C", 0, 60) == [Journey { departs: 10, arrives: 20, legs: [2] }]
}

fn instant_loop(change_time_at_a: Int) -> Network<Text> {
  var times = change_times()
  times["A"] = change_time_at_a
  connections: List<Connection<Text>> = [
    sailing("A", "B", 7, 7),
    sailing("B", "C", 7, 7),
    sailing("C", "A", 7, 7),
  ]
  Network.with_runs(times, connections, [[0, 1, 2]])
}

test "going back to the start of a run is a change" {
  expect arrivals(instant_loop(5), "C") == "A 7, C 0"
  expect arrivals(instant_loop(0), "C") == "A 7, B 7, C 0"
  expect instant_loop(0).earliest_arrival("C", "B", 0)?.legs == [2, 0]
}

test "skipping part of a run is a change" {
  connections: List<Connection<Text>> = [
    sailing("A", "B", 0, 1),
    sailing("B", "C", 1, 2),
    sailing("C", "B", 2, 3),
    sailing("B", "D", 3, 4),
  ]

  network = Network.with_runs(change_times(), connections, [[0, 1, 2, 3]])
  expect network.earliest_arrival("A", "D", 0)?.legs == [0, 1, 2, 3]
}
