// Examples of staying aboard, worked out by hand.
import journeys { Connection, Journey, Network, UnknownLeg }
import ./timetables { change_times, sailing, timetable }

fn arrivals(network: Network<Text>, from: Text) -> Text {
  network.reachable(from, 0).map((node, arrives) => "{node} {arrives}").join(", ")
}

// Describes the rides of the earliest arrival, for something that's ready at 0.
fn earliest_rides(network: Network<Text>, from: Text, to: Text) -> List<Text> {
  journey = network.earliest_arrival(from, to, 0) else return []
  network.rides(journey).map(ride => {
    "{ride.from} {ride.departs} to {ride.to} {ride.arrives} by {ride.legs}"
  })
}

fn earliest_changes(network: Network<Text>, from: Text, to: Text) -> Size? {
  network.changes(try network.earliest_arrival(from, to, 0))
}

fn tight_change() -> List<Connection<Text>> {
  [sailing("A", "B", 0, 10), sailing("B", "C", 11, 20), sailing("B", "C", 30, 39)]
}

test "staying aboard needs no change time, however long that is" {
  var times = change_times()
  times["B"] = each(5, Int.max_value())
  network = Network.with_runs(times, tight_change(), [[0, 1]])
  expect network.earliest_arrival("A", "C", 0) == Journey { departs: 0, arrives: 20, legs: [0, 1] }
  expect earliest_changes(network, "A", "C") == 0
  expect earliest_rides(network, "A", "C") == ["A 0 to C 20 by [0, 1]"]
}

test "with no run, the same step is a change" {
  network = each(Network.new(change_times(), tight_change()), timetable(tight_change()))
  expect network.earliest_arrival("A", "C", 0) == Journey { departs: 0, arrives: 39, legs: [0, 2] }
  expect earliest_changes(network, "A", "C") == 1
  expect earliest_rides(network, "A", "C") == ["A 0 to B 10 by [0]", "B 30 to C 39 by [2]"]
}

fn overtaken_bus() -> Network<Text> {
  timetable(
    [
      sailing("A", "B", 2, 8),
      sailing("A", "B", 0, 10),
      sailing("B", "C", 11, 20),
      sailing("C", "D", 24, 28),
      sailing("C", "D", 25, 35),
    ],
    [[1, 2]],
  )
}

test "one can stay aboard through a node that something else gets to sooner" {
  network = overtaken_bus()
  expect arrivals(network, "A") == "A 0, B 8, C 20, D 35"
  expect network.earliest_arrival("A", "D", 0)?.legs == [1, 2, 4]
  expect earliest_changes(network, "A", "D") == 1
  expect earliest_rides(network, "A", "D") == ["A 0 to C 20 by [1, 2]", "C 25 to D 35 by [4]"]
  expect network.latest_departure("A", "C", 20)?.departs == 0
  expect network.earliest_arrival("A", "C", 1) is none
}

test "of journeys with the same times, every query prefers fewer changes to fewer legs" {
  network = timetable(
    [
      sailing("A", "E", 0, 10),
      sailing("E", "D", 15, 30),
      sailing("A", "B", 0, 4),
      sailing("B", "C", 4, 9),
      sailing("C", "D", 9, 30),
    ],
    [[2, 3, 4]],
  )

  direct = Journey { departs: 0, arrives: 30, legs: [2, 3, 4] }
  expect network.earliest_arrival("A", "D", 0) == direct
  expect network.latest_departure("A", "D", 30) == direct
  expect network.quickest("A", "D", 0, 30) == direct
  expect network.profile("A", "D", 0, 30) == [direct]
}

test "one can stay aboard where one can't get on or off" {
  connections: List<Connection<Text>> = [
    sailing("A", "B", 0, 10),
    sailing("B", "C", 11, 20),
    sailing("C", "D", 21, 30),
    sailing("B", "E", 20, 25),
  ]

  network = timetable(connections, [[0, 1, 2]], no_boarding: [2], no_getting_off: [0])
  expect arrivals(network, "A") == "A 0, C 20, D 30"
  expect arrivals(network, "B") == "B 0, C 20, D 30, E 25"
  expect arrivals(network, "C") == "C 0"
}

test "a connection that's in no run can be marked too" {
  no_boarding = timetable(tight_change(), no_boarding: [2])
  no_getting_off = timetable(tight_change(), no_getting_off: [2])
  expect arrivals(each(no_boarding, no_getting_off), "A") == "A 0, B 10"
}

fn out_and_back() -> List<Connection<Text>> {
  [sailing("A", "B", 0, 5), sailing("B", "A", 5, 10), sailing("A", "C", 10, 20)]
}

test "a run that comes back to the origin is boarded the second time" {
  network = timetable(out_and_back(), [[0, 1, 2]])
  expect network.profile("A", "C", 0, 60) == [Journey { departs: 10, arrives: 20, legs: [2] }]
}

test "if it can't be boarded the second time, the journey goes out and back" {
  network = timetable(out_and_back(), [[0, 1, 2]], no_boarding: [2])
  long_way = Journey { departs: 0, arrives: 20, legs: [0, 1, 2] }
  expect network.profile("A", "C", 0, 60) == [long_way]
  expect network.quickest("A", "C", 0) == long_way and long_way.duration() == 20
}

fn instant_loop(change_time_at_a: Int) -> Network<Text> {
  var times = change_times()
  times["A"] = change_time_at_a
  connections: List<Connection<Text>> = [
    sailing("A", "B", 7, 7),
    sailing("B", "C", 7, 7),
    sailing("C", "A", 7, 7),
  ]
  Network.with_runs(times, connections, [[0, 1, 2]])
}

test "going back to the start of a run is a change" {
  expect arrivals(instant_loop(5), "C") == "A 7, C 0"
  expect arrivals(instant_loop(0), "C") == "A 7, B 7, C 0"
  expect instant_loop(0).earliest_arrival("C", "B", 0)?.legs == [2, 0]
  expect earliest_changes(instant_loop(0), "C", "B") == 1
  expect earliest_rides(instant_loop(0), "C", "B") == ["C 7 to A 7 by [2]", "A 7 to B 7 by [0]"]
}

test "skipping part of a run is a change" {
  connections: List<Connection<Text>> = [
    sailing("A", "B", 0, 1),
    sailing("B", "C", 1, 2),
    sailing("C", "B", 2, 3),
    sailing("B", "D", 3, 4),
  ]

  network = timetable(connections, [[0, 1, 2, 3]])
  expect network.earliest_arrival("A", "D", 0)?.legs == [0, 1, 2, 3]
}

test "a journey with no legs has no rides and no changes" {
  staying_put = Journey { departs: 3, arrives: 3, legs: [] }
  expect overtaken_bus().rides(staying_put).is_empty()
  expect overtaken_bus().changes(staying_put) == 0
}

test "a journey with a leg that isn't in the network has no rides to list" {
  stray = Journey { departs: 0, arrives: 9, legs: [1, 5] }
  expect overtaken_bus().rides(stray) fails UnknownLeg { leg: 5 }
  expect overtaken_bus().changes(stray) fails UnknownLeg { leg: 5 }
  expect "{UnknownLeg { leg: 5 }}" == "connection 5 isn't in the network"
}

test "one can stay aboard from a node to itself, to get off where that's allowed" {
  network =
    timetable([sailing("A", "B", 0, 10), sailing("B", "B", 10, 12)], [[0, 1]], no_getting_off: [0])
  expect network.earliest_arrival("A", "B", 0) == Journey { departs: 0, arrives: 12, legs: [0, 1] }
  expect earliest_changes(network, "A", "B") == 0
}

test "a journey that's made by hand has rides, even if it can't be caught" {
  network = timetable([sailing("A", "B", 0, 10), sailing("B", "C", 11, 20)])
  expect network.earliest_arrival("A", "C", 0) is none

  by_hand = Journey { departs: 0, arrives: 20, legs: [0, 1] }
  expect network.rides(by_hand).map(ride => ride.legs) == [[0], [1]]
  expect network.changes(by_hand) == 1
}
