// Plans a morning on some island ferries. Times are minutes after midnight.
import journeys { Connection, Journey, Network }

fn at(hour: Int, minute: Int) -> Int { hour * 60 + minute }

fn clock(time: Int) -> Text { "{(time / 60).zero_pad(2)}:{(time % 60).zero_pad(2)}" }

fn ferries() -> Network<Text> {
  change_times = Map<Text, Int>.of_pairs([("Oban", 20), ("Mull", 15), ("Iona", 5), ("Coll", 10)])
  Network.new(change_times, [
    Connection { from: "Oban", to: "Mull", departs: at(7, 0), arrives: at(7, 50) },
    Connection { from: "Oban", to: "Mull", departs: at(8, 30), arrives: at(9, 20) },
    Connection { from: "Mull", to: "Iona", departs: at(8, 5), arrives: at(8, 45) },
    Connection { from: "Mull", to: "Iona", departs: at(9, 30), arrives: at(10, 10) },
    Connection { from: "Mull", to: "Iona", departs: at(10, 0), arrives: at(10, 40) },
    Connection { from: "Oban", to: "Iona", departs: at(8, 0), arrives: at(11, 0) },
    Connection { from: "Oban", to: "Iona", departs: at(11, 0), arrives: at(12, 15) },
    Connection { from: "Iona", to: "Coll", departs: at(9, 0), arrives: at(10, 30) },
  ])
}

// One bus makes the first three connections, and only picks up at Lochdon. The last is a ferry.
fn buses() -> Network<Text> {
  stops = ["Craignure", "Lochdon", "Bunessan", "Fionnphort", "Iona"]
  connections: List<Connection<Text>> = [
    Connection { from: "Craignure", to: "Lochdon", departs: at(8, 0), arrives: at(8, 5) },
    Connection { from: "Lochdon", to: "Bunessan", departs: at(8, 6), arrives: at(8, 55) },
    Connection { from: "Bunessan", to: "Fionnphort", departs: at(8, 56), arrives: at(9, 10) },
    Connection { from: "Fionnphort", to: "Iona", departs: at(9, 20), arrives: at(9, 30) },
  ]

  Network.with_runs(Map.of(stops, stop => (stop, 5)), connections, [[0, 1, 2]], no_getting_off: [0])
}

fn print_journey(network: Network<Text>, found: Journey?) {
  journey = found else return Console.print("  There's no way.")
  legs = journey.legs.map(leg => {
    sailing = network.connections.get(leg) else panic("every leg is in the list")
    "{sailing.from} {clock(sailing.departs)} to {sailing.to} {clock(sailing.arrives)}"
  })

  Console.print("  {legs.join(", then ")} ({journey.duration()} min)")
}

fn print_rides(network: Network<Text>, from: Text, to: Text) {
  journey =
    network.earliest_arrival(from, to, at(0, 0)) else return Console.print("There's no way.")
  Console.print(
    "From {from} to {to}, with {network.changes(journey).with_noun("change", "changes")}:"
  )
  for ride in network.rides(journey) {
    Console.print(
      "  On at {ride.from} {clock(ride.departs)}, off at {ride.to} {clock(ride.arrives)}"
    )
  }
}

fn main() {
  network = ferries()

  // The 09:30 from Mull leaves too soon after the 09:20 gets in.
  Console.print("Earliest to Iona, if ready at 07:30:")
  print_journey(network, network.earliest_arrival("Oban", "Iona", at(7, 30)))

  Console.print("Latest to Iona, to be there by 10:30:")
  print_journey(network, network.latest_departure("Oban", "Iona", at(10, 30)))

  Console.print("Quickest to Iona:")
  print_journey(network, network.quickest("Oban", "Iona", at(0, 0)))

  // The 08:00 is left out, since the 08:30 gets there first.
  Console.print("Worthwhile departures to Iona, from 06:00 to 12:00:")
  for journey in network.profile("Oban", "Iona", at(6, 0), at(12, 0)) {
    print_journey(network, journey)
  }

  Console.print("Reachable from Oban, if ready at 07:30:")
  for port, arrives in network.reachable("Oban", at(7, 30)) {
    Console.print("  {port} at {clock(arrives)}")
  }

  Console.print("To Iona with an hour on Mull, if ready at 06:00:")
  trip = network.stop_over("Oban", "Mull", "Iona", at(6, 0), 60)
  print_journey(network, trip?.journey)
  if trip is some(found) {
    Console.print(
      "  Ashore from {clock(found.arrives_at_stopover)} to {clock(found.leaves_stopover)}"
    )
  }

  print_rides(buses(), "Craignure", "Iona")
}
