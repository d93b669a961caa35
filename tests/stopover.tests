// Examples of stopping over, worked out by hand.
import journeys { Connection, InvalidStopover, Journey, Network, StopoverJourney, UnknownNode }
import ./timetables { sailing, timetable }

fn describe(answer: StopoverJourney?) -> Text {
  found = answer else return "none"
  Journey { departs, arrives, legs } = found.journey
  "{departs} to {arrives} by {legs}, ashore {found.arrives_at_stopover} to {found.leaves_stopover}"
}

// Describes the journey from A.
fn plan(network: Network<Text>, via: Text, to: Text, stay: Int, ready: Int = 0) -> Text {
  describe(network.stop_over("A", via, to, ready, stay))
}

// Returns the changes of the journey from A, and the legs of each ride.
fn changes_and_rides(network: Network<Text>, via: Text, to: Text, stay: Int) -> Text {
  journey = network.stop_over("A", via, to, 0, stay)?.journey else return "none"
  "{network.changes(journey)} in {network.rides(journey).map(ride => ride.legs)}"
}

fn two_onward() -> Network<Text> {
  timetable([
    sailing("A", "B", 0, 10),
    sailing("B", "C", 20, 30),
    sailing("B", "C", 70, 80),
    sailing("A", "C", 1, 9),
  ])
}

test "the stay decides which connection goes on" {
  expect plan(two_onward(), "B", "C", 60) == "0 to 80 by [0, 2], ashore 10 to 70"
  expect changes_and_rides(two_onward(), "B", "C", 60) == "1 in [[0], [2]]"
  expect plan(two_onward(), "B", "C", 10) == "0 to 30 by [0, 1], ashore 10 to 20"
  expect plan(two_onward(), "B", "C", 61) == "none"
}

test "a day trip ends where it began, and each half leaves as late as it can" {
  network = timetable([
    sailing("A", "B", 0, 20),
    sailing("A", "B", 5, 20),
    sailing("B", "A", 40, 60),
    sailing("B", "A", 100, 130),
    sailing("B", "A", 110, 130),
  ])

  expect plan(network, "B", "A", 30) == "5 to 130 by [1, 4], ashore 20 to 110"
}

test "a stopover leaves one run and joins another" {
  connections: List<Connection<Text>> = [
    sailing("A", "B", 0, 10),
    sailing("B", "C", 11, 20),
    sailing("C", "D", 21, 30),
    sailing("C", "D", 50, 60),
    sailing("D", "E", 61, 70),
  ]

  network = timetable(connections, [[0, 1, 2], [3, 4]])
  expect plan(network, "C", "E", 20) == "0 to 70 by [0, 1, 3, 4], ashore 20 to 50"
  expect changes_and_rides(network, "C", "E", 20) == "1 in [[0, 1], [3, 4]]"
}

test "a journey may pass through its destination on the way to its stopover" {
  network =
    timetable([sailing("A", "C", 0, 5), sailing("C", "B", 10, 15), sailing("B", "C", 30, 35)])
  expect plan(network, "B", "C", 10) == "0 to 35 by [0, 1, 2], ashore 15 to 30"
  expect changes_and_rides(network, "B", "C", 10) == "2 in [[0], [1], [2]]"
}

test "the first half arrives first, although a later vehicle would save a change" {
  connections: List<Connection<Text>> = [
    sailing("A", "B", 0, 8),
    sailing("A", "B", 0, 10),
    sailing("B", "C", 20, 30),
  ]

  network = timetable(connections, [[1, 2]])
  expect plan(network, "B", "C", 5) == "0 to 30 by [0, 2], ashore 8 to 20"
  expect changes_and_rides(network, "B", "C", 5) == "1 in [[0], [2]]"
}

test "the marks apply at a stopover" {
  connections: List<Connection<Text>> = [
    sailing("A", "B", 0, 10),
    sailing("A", "B", 15, 25),
    sailing("B", "C", 30, 40),
    sailing("B", "C", 45, 50),
    sailing("B", "C", 55, 65),
  ]

  network = timetable(connections, no_boarding: [3], no_getting_off: [0])
  expect plan(network, "B", "C", 15) == "15 to 65 by [1, 4], ashore 25 to 55"
}

test "a vehicle that waits out the stay is one ride" {
  network = timetable([sailing("A", "B", 0, 10), sailing("B", "C", 100, 110)], [[0, 1]])
  expect plan(network, "B", "C", 60) == "0 to 110 by [0, 1], ashore 10 to 100"
  expect changes_and_rides(network, "B", "C", 60) == "0 in [[0, 1]]"
  expect plan(network, "B", "C", Int.max_value()) == "none"
  expect plan(network, "C", "B", 60) == "none"
}

test "a query fails for a node, then for the stay, and then for the stopover" {
  network = two_onward()
  expect network.stop_over("A", "X", "Y", 0, -1) fails UnknownNode { node: "X" }
  expect network.stop_over("A", "B", "C", 0, -1) fails InvalidStopover.negative_stay
  expect network.stop_over("A", "A", "C", 0, 60) fails InvalidStopover.at_start
  expect network.stop_over("A", "C", "C", 0, 60) fails InvalidStopover.at_destination

  expect network.stop_over("Z", "X", "Y", 0, -1) fails UnknownNode { node: "Z" }
  expect network.stop_over("A", "A", "Y", 0, -1) fails UnknownNode { node: "Y" }
  expect network.stop_over("A", "A", "A", 0, -1) fails InvalidStopover.negative_stay
}

test "a refusal says what's wrong" {
  expect InvalidStopover.all.map(fault => "{fault}")
    == ["the stay is negative", "the stopover is the start", "the stopover is the destination"]
}

test "a stay may end at the largest time" {
  last = Int.max_value()
  network = timetable([sailing("A", "B", 0, 10), sailing("B", "C", last, last)])
  expect plan(network, "B", "C", last - 10) == "0 to {last} by [0, 1], ashore 10 to {last}"
  expect plan(network, "B", "C", last - 9) == "none"
}

test "a short stay doesn't shorten the change time, or add to it" {
  network =
    timetable([sailing("A", "B", 0, 10), sailing("B", "C", 14, 20), sailing("B", "C", 15, 30)])
  expect plan(network, "B", "C", each(0..=5)) == "0 to 30 by [0, 2], ashore 10 to 15"
}

test "after a short stay, the same vehicle needs no change time" {
  network = timetable([sailing("A", "B", 0, 10), sailing("B", "C", 12, 20)], [[0, 1]])
  expect plan(network, "B", "C", each(0..=2)) == "0 to 20 by [0, 1], ashore 10 to 12"
  expect plan(network, "B", "C", 3) == "none"
}

test "the same vehicle goes on, although a faster one leaves too soon" {
  connections: List<Connection<Text>> = [
    sailing("A", "B", 0, 10),
    sailing("B", "C", 12, 25),
    sailing("B", "C", 13, 20),
    sailing("B", "C", 15, 30),
  ]

  network = timetable(connections, [[0, 1]])
  expect plan(network, "B", "C", each(0..=2)) == "0 to 25 by [0, 1], ashore 10 to 12"
  expect plan(network, "B", "C", 3) == "0 to 30 by [0, 3], ashore 10 to 15"

  // A stopover gets off and on again, however short it is.
  marked = timetable(connections, [[0, 1]], no_boarding: [1])
  expect plan(marked, "B", "C", 0) == "0 to 30 by [0, 3], ashore 10 to 15"
}

test "one can stay aboard through a call at the stopover that's too soon to change onto" {
  connections: List<Connection<Text>> = [
    sailing("A", "B", 0, 10),
    sailing("B", "D", 11, 12),
    sailing("D", "B", 12, 13),
    sailing("B", "C", 14, 20),
  ]

  network = timetable(connections, [[0, 1, 2, 3]], no_getting_off: [2])
  expect plan(network, "B", "C", 1) == "0 to 20 by [0, 1, 2, 3], ashore 10 to 11"
  expect plan(network, "B", "C", 2) == "none"
}

test "being ready sooner doesn't lose a later vehicle that carries on" {
  connections: List<Connection<Text>> = [
    sailing("A", "B", 0, 10),
    sailing("A", "B", 1, 12),
    sailing("B", "C", 13, 20),
    sailing("B", "C", 15, 30),
  ]

  network = timetable(connections, [[1, 2]])
  expect plan(network, "B", "C", 1, ready: each(0, 1)) == "1 to 20 by [1, 2], ashore 12 to 13"

  // That vehicle only waits for 1, although it leaves 3 after the earliest arrival.
  expect plan(network, "B", "C", 2) == "0 to 30 by [0, 3], ashore 10 to 15"
}

// Returns one of the orders of the positions below `count`. They're numbered from 0.
fn nth_order(count: Size, number: Int) -> List<Int> {
  var unused = List.filled_by(count, at => Int(at)), order = List<Int>(), rest = number
  for choices in reverse 1..=count {
    order.push(unused.remove(rest % choices))
    rest /= choices
  }

  order
}

// Checks the journey from A to C with a stay of 1 at B, for each order of up to five connections
// and two runs. The legs that are expected are positions in the order that's given.
fn expect_in_any_order(connections: [Connection<Text>], runs: [List<Int>], expected: Str) {
  order = nth_order(connections.size, each(0..120))
  var moved = runs.map(run => run.map(leg => Int(order.find(leg) else panic("it's listed"))))
  if each(false, true) { moved.reverse() }
  network = timetable(order.map(at => connections[at]), moved)

  var found = network.stop_over("A", "B", "C", 0, 1) else panic("there's a way")
  for edit leg in found.journey.legs { leg = order[leg] }
  expect describe(found) == expected
}

test "of two vehicles that go on together, the one that needs no change to reach is taken" {
  connections: List<Connection<Text>> = [
    sailing("A", "B", 0, 10),
    sailing("A", "D", 0, 1),
    sailing("D", "B", 6, 10),
    sailing("B", "C", 13, 20),
    sailing("B", "C", 13, 20),
  ]

  expect_in_any_order(connections, [[0, 4], [2, 3]], "0 to 20 by [0, 4], ashore 10 to 13")
  expect changes_and_rides(timetable(connections, [[0, 4], [2, 3]]), "B", "C", 1) == "0 in [[0, 4]]"
}

test "of two vehicles that go on together, the one that gets to the stopover first is taken" {
  connections: List<Connection<Text>> = [
    sailing("A", "B", 0, 10),
    sailing("A", "B", 1, 12),
    sailing("B", "C", 13, 20),
    sailing("B", "C", 13, 20),
  ]

  expect_in_any_order(connections, [[0, 3], [1, 2]], "0 to 20 by [0, 3], ashore 10 to 13")
}

test "of two vehicles that come in and go on together, the one that sets out last is taken" {
  connections: List<Connection<Text>> = [
    sailing("A", "B", 9, 10),
    sailing("A", "B", 0, 10),
    sailing("B", "C", 13, 20),
    sailing("B", "C", 13, 20),
  ]

  expect_in_any_order(connections, [[0, 3], [1, 2]], "9 to 20 by [0, 3], ashore 10 to 13")
}

test "the first half still decides when the first vehicle to the stopover goes no further" {
  connections: List<Connection<Text>> = [
    sailing("A", "B", 0, 9),
    sailing("A", "B", 1, 11),
    sailing("A", "B", 2, 12),
    sailing("B", "C", 13, 20),
    sailing("B", "C", 13, 20),
  ]

  expect_in_any_order(connections, [[1, 4], [2, 3]], "1 to 20 by [1, 4], ashore 11 to 13")
}

test "the second half's changes come before the first half, and its legs don't" {
  connections: List<Connection<Text>> = [
    sailing("A", "B", 0, 10),
    sailing("A", "B", 1, 12),
    sailing("B", "C", 13, 20),
    sailing("B", "E", 13, 14),
    sailing("E", "C", 19, 20),
  ]

  if each(true, false) {
    expect_in_any_order(connections, [[1, 2], [0, 3, 4]], "0 to 20 by [0, 3, 4], ashore 10 to 13")
  } else {
    expect_in_any_order(connections, [[1, 2], [0, 3]], "1 to 20 by [1, 2], ashore 12 to 13")
  }
}

test "the second half that leaves last comes before the first half" {
  connections: List<Connection<Text>> = [
    sailing("A", "B", 0, 10),
    sailing("A", "B", 1, 12),
    sailing("B", "C", 13, 20),
    sailing("B", "C", 14, 20),
  ]

  expect_in_any_order(connections, [[0, 2], [1, 3]], "1 to 20 by [1, 3], ashore 12 to 14")
}

test "a second half that gets part of the way sooner gains nothing by it" {
  connections: List<Connection<Text>> = [
    sailing("A", "B", 0, 10),
    sailing("A", "B", 1, 12),
    sailing("B", "D", 13, 15),
    sailing("B", "D", 13, 14),
    sailing("D", "C", 20, 30),
  ]

  expect_in_any_order(connections, [[0, 2], [1, 3]], "0 to 30 by [0, 2, 4], ashore 10 to 13")
  network = timetable(connections, [[0, 2], [1, 3]])
  expect changes_and_rides(network, "B", "C", 1) == "1 in [[0, 2], [4]]"
}
