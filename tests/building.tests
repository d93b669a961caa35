import journeys { Connection, Network }
import ./ferries { sailing }

fn two_ports(change_time: Int) -> Map<Text, Int> { Map.of_pairs([("a", 0), ("b", change_time)]) }

fn refusal(change_times: Map<Text, Int>, connections: List<Connection<Text>>) -> Text? {
  _ = Network.new(change_times, connections) catch e { return "{e}" }
  none
}

test "a network keeps its connections in the order that they were listed" {
  listed: List<Connection<Text>> = [sailing("a", "b", 9, 9), sailing("a", "a", -5, 2)]
  expect Network.new(two_ports(0), listed).connections == listed
}

test "a network may be empty" { expect refusal(Map(), []) is none }

test "a negative change time is refused" {
  expect refusal(two_ports(-1), []) == "the change time at b is negative"
}

test "a connection that goes back in time is refused" {
  expect refusal(two_ports(0), [sailing("a", "b", 1, 2), sailing("b", "a", 5, 4)])
    == "connection 1 arrives before it departs"
}

test "a connection from or to a node with no change time is refused" {
  stray = each(sailing("c", "a", 1, 2), sailing("a", "c", 1, 2))
  expect refusal(two_ports(0), [stray]) == "connection 0 names c, which has no change time"
}
