// Small timetables for the examples that are worked out by hand.
import journeys { Connection, Network }

pub fn sailing(from: Text, to: Text, departs: Int, arrives: Int) -> Connection<Text> {
  Connection { from, to, departs, arrives }
}

pub fn ferries() -> Network<Text> {
  Network.new(Map.of_pairs([("port", 30), ("hub", 10), ("isle", 5), ("rock", 0)]), [
    sailing("port", "hub", 100, 130),   // 0
    sailing("port", "hub", 120, 150),   // 1
    sailing("hub", "isle", 159, 170),   // 2: too soon after 1, but not after 0
    sailing("hub", "isle", 160, 200),   // 3: just late enough after 1
    sailing("port", "isle", 110, 250),  // 4: direct, but slow
    sailing("port", "isle", 300, 340),  // 5: direct and fast
    sailing("rock", "port", 0, 50),     // 6: nothing goes the other way
  ])
}

// The nodes A to E, each with a change time of 5.
pub fn change_times() -> Map<Text, Int> { Map.of(["A", "B", "C", "D", "E"], node => (node, 5)) }

// Builds a network among those nodes.
pub fn timetable(
  take connections: List<Connection<Text>>,
  take runs: List<List<Int>> = [],
  no_boarding: [Int] = [],
  no_getting_off: [Int] = [],
) -> Network<Text> {
  Network.with_runs(change_times(), connections, runs, no_boarding, no_getting_off)
}
