import journeys { Connection, InvalidMark, InvalidRun, Network }
import ./timetables { change_times, sailing, timetable }

fn two_ports(change_time: Int) -> Map<Text, Int> { Map.of_pairs([("a", 0), ("b", change_time)]) }

// Returns what a network is refused with, or none if it's built.
fn refusal<E: Shown>(build: fn() -> Network<Text> fails E) -> Text? {
  _ = build() catch e { return "{e}" }
  none
}

test "a network keeps its connections in the order that they were listed" {
  listed: List<Connection<Text>> = [sailing("a", "b", 9, 9), sailing("a", "a", -5, 2)]
  expect Network.new(two_ports(0), listed).connections == listed
}

test "a network may be empty" { expect refusal(() => Network.new(Map(), [])) is none }

test "a negative change time is refused" {
  expect refusal(() => Network.new(two_ports(-1), [])) == "the change time at b is negative"
}

test "a connection that goes back in time is refused" {
  listed: List<Connection<Text>> = [sailing("a", "b", 1, 2), sailing("b", "a", 5, 4)]
  expect refusal(() => Network.new(two_ports(0), listed))
    == "connection 1 arrives before it departs"
}

test "a connection from or to a node with no change time is refused" {
  stray = each(sailing("c", "a", 1, 2), sailing("a", "c", 1, 2))
  expect refusal(() => Network.new(two_ports(0), [stray]))
    == "connection 0 names c, which has no change time"
}

// Connection 1 can follow 0 in a run, and 2 leaves too early to.
fn with_runs(runs: List<List<Int>>) -> Network<Text> {
  timetable([sailing("A", "B", 0, 10), sailing("B", "C", 11, 20), sailing("B", "C", 9, 18)], runs)
}

test "a run may be empty or have one connection, and the network keeps its runs" {
  expect with_runs([[], [0, 1], [2]]).runs == [[], [0, 1], [2]]
}

test "a run with a position that isn't in the list is refused" {
  position = each(3, -1, Int.min_value(), Int.max_value())
  expect refusal(() => with_runs([[0, position]]))
    == "run 0 has connection {position}, which isn't in the list"
}

test "a position that appears twice is refused, in one run or in two" {
  expect refusal(() => with_runs([[0, 1], [1]]))
    == "run 1 has connection 1, which is already in a run"
  expect with_runs([[], [0, 0]]) fails InvalidRun { run: 1, connection: 0, fault: :repeated }
}

test "a run that jumps to another node is refused" {
  expect refusal(() => with_runs([[2, 1]]))
    == "run 0 has connection 1, which doesn't leave from where the one before it arrives"
}

test "a run that leaves before it has arrived is refused" {
  expect refusal(() => with_runs([[0, 2]]))
    == "run 0 has connection 2, which leaves before the one before it arrives"
}

test "a network with runs is refused for what any other is" {
  expect Network.with_runs(
    two_ports(0),
    [sailing("a", "b", 5, 4)],
    [[9]],
  ) fails :arrives_before_departure(0)
}

test "a mark on a position that isn't in the list is refused" {
  (connection, one) = (each(-1, 1), sailing("a", "b", 1, 2))
  expect Network.with_runs(two_ports(0), [one], [], no_boarding: [
    0,
    connection,
  ]) fails InvalidMark { connection }
  expect Network.with_runs(two_ports(0), [one], [], no_getting_off: [
    connection,
  ]) fails InvalidMark { connection }
  expect "{InvalidMark { connection: 7 }}" == "connection 7 is marked, but isn't in the list"
}

// Builds a network with one connection, which leaves A for B at 5, and one run.
fn one_sailing(change_time_at_b: Int, arrives: Int, run: Int, no_boarding: [Int]) -> Network<Text> {
  var times = change_times()
  times["B"] = change_time_at_b
  Network.with_runs(times, [sailing("A", "B", 5, arrives)], [[run]], no_boarding)
}

test "a network is refused for a change time, then a connection, then a run, and then a mark" {
  expect refusal(() => one_sailing(-1, 4, 7, [9])) == "the change time at B is negative"
  expect refusal(() => one_sailing(5, 4, 7, [9])) == "connection 0 arrives before it departs"
  expect refusal(() => one_sailing(5, 6, 7, [9]))
    == "run 0 has connection 7, which isn't in the list"
  expect refusal(() => one_sailing(5, 6, 0, [9])) == "connection 9 is marked, but isn't in the list"
  expect refusal(() => one_sailing(5, 6, 0, [])) is none
}
