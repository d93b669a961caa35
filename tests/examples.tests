import journeys { Journey, Network, UnknownNode }
import ./timetables { ferries, sailing, timetable }

test "reachable gives the earliest arrival at each node, with no change time at either end" {
  expect ferries().reachable("port", 100)
    == Map.of_pairs([("port", 100), ("hub", 130), ("isle", 170)])
}

test "a connection can be caught when the change time is just up, and no sooner" {
  expect ferries().reachable("port", 101).get("isle") == 200
}

test "reachable leaves out what's beyond the deadline" {
  expect ferries().reachable("port", 100, 169).keys() == ["port", "hub"]
  expect ferries().reachable("port", 100, 170).keys() == ["port", "hub", "isle"]
  expect ferries().reachable("port", 100, 99).is_empty()
}

test "reachable lists nodes in the order of the change times, and not by arrival or by name" {
  expect ferries().reachable("rock", 0).map((node, arrives) => "{node} {arrives}")
    == ["port 50", "hub 130", "isle 170", "rock 0"]
}

test "the earliest arrival may need a change, or a wait for a faster connection" {
  expect ferries().earliest_arrival("port", "isle", 0)
    == Journey { departs: 100, arrives: 170, legs: [0, 2] }
  expect ferries().earliest_arrival("port", "isle", 101)
    == Journey { departs: 120, arrives: 200, legs: [1, 3] }
  expect ferries().earliest_arrival("port", "isle", 121)
    == Journey { departs: 300, arrives: 340, legs: [5] }
}

test "there's no journey after the last departure, or against a one-way link" {
  expect ferries().earliest_arrival("port", "isle", 301) is none
  expect ferries().earliest_arrival("port", "rock", 0) is none
}

test "a journey from a node to itself takes no time" {
  staying_put = Journey { departs: 7, arrives: 7, legs: [] }
  expect ferries().earliest_arrival("hub", "hub", 7) == staying_put
  expect ferries().latest_departure("hub", "hub", 7) == staying_put
}

test "the latest departure may arrive exactly at the deadline" {
  expect ferries().latest_departure("port", "isle", 200)
    == Journey { departs: 120, arrives: 200, legs: [1, 3] }
  expect ferries().latest_departure("port", "isle", 199)
    == Journey { departs: 100, arrives: 170, legs: [0, 2] }
  expect ferries().latest_departure("port", "isle", 169) is none
}

test "a profile omits a sailing that another journey overtakes" {
  expect ferries().profile("port", "isle", 100, 300) == [
    Journey { departs: 100, arrives: 170, legs: [0, 2] },
    Journey { departs: 120, arrives: 200, legs: [1, 3] },
    Journey { departs: 300, arrives: 340, legs: [5] },
  ]
}

test "a journey that leaves after the period can beat one inside it" {
  expect ferries().profile("port", "isle", 105, 115).is_empty()
}

test "of two journeys that arrive together, a profile has only the later" {
  network = Network<Text>.new(Map.of_pairs([("a", 0), ("b", 0)]), [
    sailing("a", "b", 2, 9),
    sailing("a", "b", 1, 9),
  ])

  expect network.profile("a", "b", 0, 9) == [Journey { departs: 2, arrives: 9, legs: [0] }]
}

test "the quickest journey needn't be the first to arrive" {
  expect ferries().quickest("port", "isle", 0) == Journey { departs: 300, arrives: 340, legs: [5] }
  expect ferries().quickest("port", "isle", 0, 339)?.duration() == 70
  expect ferries().quickest("port", "isle", 101, 199) is none
}

test "of journeys that take as long, the quickest is the one that leaves first" {
  network = Network<Text>.new(Map.of_pairs([("a", 0), ("b", 0)]), [
    sailing("a", "b", 7, 9),
    sailing("a", "b", 1, 3),
    sailing("a", "b", 4, 6),
  ])

  expect network.quickest("a", "b", 0) == Journey { departs: 1, arrives: 3, legs: [1] }
}

test "with no deadline, an arrival may be as late as there is" {
  (start, end) = (Int.min_value(), Int.max_value())
  network = Network<Text>.new(Map.of_pairs([("a", 0), ("b", 0)]), [sailing("a", "b", start, end)])
  expect network.reachable("a", start).get("b") == end
  expect network.quickest("a", "b", start)?.duration() == i128(u64.max_value())
}

test "a query about an unknown node fails" {
  expect ferries().reachable("moon", 0) fails UnknownNode { node: "moon" }
  (from, to) = each(("moon", "port"), ("port", "moon"), ("moon", "moon"))
  expect ferries().latest_departure(from, to, 0) fails UnknownNode { node: "moon" }
  expect ferries().earliest_arrival(from, to, 0) fails UnknownNode { node: "moon" }
  expect ferries().profile(from, to, 0, 9) fails UnknownNode { node: "moon" }
  expect ferries().quickest(from, to, 0) fails UnknownNode { node: "moon" }
  expect "{UnknownNode<Text> { node: "moon" }}" == "moon isn't in the network"
}

test "a round trip is in no profile, and a period that ends before it starts has nothing in it" {
  network = timetable([sailing("A", "B", 0, 10), sailing("B", "A", 15, 20)])
  expect network.profile("A", "A", 0, 30).is_empty()
  expect network.quickest("A", "A", 0, 30) == Journey { departs: 0, arrives: 0, legs: [] }
  expect network.quickest("A", "A", 1, 0) is none
  expect network.profile("A", "B", 1, 0).is_empty()
}

test "times may be negative, and a connection that's listed twice gives one journey" {
  twice = sailing("A", "B", -30, -20)
  network = timetable([twice, twice, sailing("B", "C", -15, -5)])
  only = Journey { departs: -30, arrives: -5, legs: [0, 2] }
  expect network.profile("A", "C", -100, 0) == [only]
  expect only.duration() == 25 and network.changes(only) == 1
  expect network.latest_departure("A", "C", -6) is none
}
