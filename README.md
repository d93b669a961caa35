# journeys
This Stet package plans journeys through a network whose links are only open at given times, like ferry sailings or radio windows between satellites. You list the connections and the time needed to change at each node. It then finds the earliest arrival, the latest safe departure, the quickest journey, all the departures that are worth taking, a journey with a stopover, or everywhere that you can reach.

## Plan a journey
Add the package to your program with this command, where DIR is this folder and the scope is your choice.

```sh
stet add DIR scope/journeys
```

This program finds the first way to Iona for someone who is ready at Oban at 480. Its times are minutes after midnight. Each leg of a journey is a position in your list of connections.

```stet
import scope/journeys { Connection, Network }

fn main() {
  change_times = Map<Text, Int>.of_pairs([("Oban", 20), ("Mull", 15), ("Iona", 5)])
  network = Network.new(change_times, [
    Connection { from: "Oban", to: "Mull", departs: 510, arrives: 560 },
    Connection { from: "Mull", to: "Iona", departs: 570, arrives: 610 },  // Too soon to change.
    Connection { from: "Mull", to: "Iona", departs: 600, arrives: 640 },
  ])

  journey = network.earliest_arrival("Oban", "Iona", 480) else return Console.print("No way")
  for leg in journey.legs {
    sailing = network.connections.get(leg) else panic("every leg is in the list")
    Console.print("{sailing.from} at {sailing.departs}, {sailing.to} at {sailing.arrives}")
  }
}
```
```text
Oban at 510, Mull at 560
Mull at 600, Iona at 640
```

### Stay aboard
To stay aboard without the change time, list each vehicle's run.

```stet
import scope/journeys { Connection, Network }

fn main() {
  change_times = Map<Text, Int>.of_pairs([("Oban", 20), ("Mull", 15), ("Coll", 10), ("Tiree", 10)])
  sailings: List<Connection<Text>> = [
    Connection { from: "Oban", to: "Mull", departs: 510, arrives: 560 },
    Connection { from: "Mull", to: "Coll", departs: 565, arrives: 680 },
    Connection { from: "Coll", to: "Tiree", departs: 700, arrives: 755 },
  ]

  // One ferry makes sailings 0 and 1, and only picks up at Mull.
  network = Network.with_runs(change_times, sailings, [[0, 1]], no_getting_off: [0])

  journey = network.earliest_arrival("Oban", "Tiree", 480) else return Console.print("No way")
  Console.print("Changes: {network.changes(journey)}")
  for ride in network.rides(journey) {
    Console.print("{ride.from} at {ride.departs}, {ride.to} at {ride.arrives}, by {ride.legs}")
  }
}
```
```text
Changes: 1
Oban at 510, Coll at 680, by [0, 1]
Coll at 700, Tiree at 755, by [2]
```

### Stop over
To have some time ashore, stop over on the way.

```stet
import scope/journeys { Connection, Network }

fn main() {
  change_times = Map<Text, Int>.of_pairs([("Oban", 20), ("Mull", 15)])
  network = Network.new(change_times, [
    Connection { from: "Oban", to: "Mull", departs: 510, arrives: 560 },
    Connection { from: "Mull", to: "Oban", departs: 600, arrives: 650 },  // Cuts the stay short.
    Connection { from: "Mull", to: "Oban", departs: 720, arrives: 770 },
  ])

  // A day trip, with two hours on Mull.
  trip = network.stop_over("Oban", "Mull", "Oban", 480, 120) else return Console.print("No way")
  Console.print("On Mull from {trip.arrives_at_stopover} to {trip.leaves_stopover}")
  Console.print("Back at {trip.journey.arrives}, by {trip.journey.legs}")
}
```
```text
On Mull from 560 to 720
Back at 770, by [0, 2]
```

demo/main.stet is a longer program that uses every query.

## The queries
| Query | What it returns |
|-|-|
| `earliest_arrival(from, to, ready)` | It returns the journey that arrives first, or none. Of those, you get one that leaves last. |
| `latest_departure(from, to, deadline)` | It returns the journey that leaves last and arrives by the deadline, or none. Of those, you get one that arrives first. |
| `quickest(from, to, ready, deadline)` | It returns the journey between those times that takes the least time, or none. Of those, you get one that leaves first. The deadline is optional. |
| `profile(from, to, first, last)` | It returns a journey for each worthwhile departure from `first` to `last`, in order. |
| `reachable(from, ready, deadline)` | It returns a Map from each node that can be reached, including `from`, to its earliest arrival. The nodes are in the order of your change times. The deadline is optional. |
| `stop_over(from, via, to, ready, stay)` | It returns the journey that arrives first with that stay at `via`, or none. The answer has the `journey`, `arrives_at_stopover` and `leaves_stopover`. |
| `rides(journey)` | It returns the journey's rides, in order. Each goes from getting on to getting off, and has `from`, `departs`, `to`, `arrives` and `legs`. |
| `changes(journey)` | It returns how many changes the journey makes. |

## The rules
### Networks
- **A node** is a Text, an Int, or any other value that can be a Map's key and doesn't borrow, as a Str does.
- **A time** is any Int, in a unit of your choice. All bounds are inclusive.
- **A connection** goes one way, and may take no time. You can list them in any order.
- **A change time** applies to each change, but not at a journey's start or end. You can wait at a node for as long as you like.
- **A run** is the connections that one vehicle makes, in order, by their positions in your list. It may be empty, and a connection that's in no run is a run by itself.
- **Staying aboard** is going to the very next connection in a run. Any other step is a change, even within one run. So within one instant, a journey may board a vehicle at an earlier call than the one where it got off.
- **A mark** stops you from getting on or off. `with_runs` takes `no_boarding` and `no_getting_off`, which are optional lists of positions. A journey can't begin with or change onto one of the first, and can't end with or change from one of the second. You can stay aboard through either. `can_board(position)` and `can_get_off(position)` read them back.

### Journeys
- **A journey** has `departs`, `arrives`, `duration()` and `legs`. Since each leg is a position in your list of connections, you can look up your own data by it, such as the vessel.
- **Of journeys with the same times,** you get one with the fewest changes. With a stopover, that goes for each half.
- **A journey is worthwhile** unless another leaves no earlier and arrives sooner, or leaves later and arrives no later. That one may leave after the period, so a profile may be empty although something leaves in it.

### Stopovers
- **You get off and on again,** so the marks apply at a stopover, even to a stay of 0 and to the same vehicle.
- **The stay counts toward the change time,** and isn't added to it. One that's shorter is neither refused nor stretched: you wait out the change time, or carry on with the same vehicle, even one that isn't the first to get there. A stay that would end after the largest time has no journey.
- **The two halves** are chosen from all the pairs that you can catch and that give you your stay. The second half arrives first, then leaves last, and then has the fewest changes. Of the pairs that are left, the first half is chosen in the same way. If the stay is at least the change time, that's the earliest arrival at `via`, joined to the earliest from there once the stay is over.

### Failures
| Call | Fails with | When |
|-|-|-|
| `Network.new` or `Network.with_runs` | `InvalidNetwork` | A change time is negative, or a connection arrives before it departs or names a node with no change time. |
| `Network.with_runs` | `InvalidRun`, which names the run and the connection | A position in a run isn't in your list, or appears twice. Or a connection doesn't leave from where the one before it arrives, or leaves before that one arrives. |
| `Network.with_runs` | `InvalidMark` | A mark's position isn't in your list. |
| Any query that takes a node | `UnknownNode` | The node isn't in the network. |
| `stop_over` | `InvalidStopover` | Its nodes are all in the network, but the stay is negative, or `via` is `from` or `to`. |
| `rides` or `changes` | `UnknownLeg` | A leg isn't in your list. |

## How long it takes
test/large.stet measured these times on a day's timetable with 10,000 stops and 2.9 million connections.

| Job | With no runs | With runs of 2 or of 99 connections |
|-|-|-|
| Building the network | 0.2 s | 0.5 s |
| An earliest arrival | 25 ms | 20 ms |
| All that's reachable | 25 ms | 60 to 120 ms |
| A whole day's profile | 0.1 s | 0.35 s |

- A search takes each connection at most once, and one search lists a whole profile.
- `earliest_arrival`, `profile` and each half of `stop_over` first make more searches to find out how far ahead to look. They double that each time, so they make up to about 20 for a million connections.
- A stopover takes as long as its two earliest arrivals. When the second couldn't be caught, it took 2 to 4 times that. One that finds a way doesn't read the part of the timetable that lies long after it arrives, whatever the change times.
- An earliest arrival or a stopover that finds no way, or a profile with no way after its period, can read the rest of the timetable.
- Even a short query takes time in proportion to the number of nodes. One leg among a million nodes took 20 to 42 ms, and among 1,000 it took 0.01 ms.

## What's proved
These hold for every network and every time, up to the ends of Int's range. The proofs are checked for nodes that are Ints, Texts, and one type each of record, variant, tuple, list and optional.
- Every journey that's returned is made of your connections, joins the nodes that you asked for, and has the times and the duration that it says. It only gets on and off where that's allowed, and only skips a change time by staying aboard for the very next connection in a run.
- No journey with the same times has fewer changes than the one that you get, or with no runs, fewer legs. That doesn't go for a journey with a stopover as a whole.
- A journey's rides hold exactly its legs, in order. Each stays aboard throughout, and has the places and times that it says. `changes` counts the steps that aren't staying aboard, which is one less than the rides, if there are any.
- If a query gave you the journey, each ride leaves from where the last one ended, once the change time is up. `rides` doesn't check that of a journey that you put together yourself.
- The earliest arrival, the latest departure and the quickest journey keep within the times that you gave, and no journey that does so is better. They're none only if there's no such journey. Ties are broken as the table says.
- Being ready later never gives an earlier arrival. You make a deadline exactly when you're ready by the latest departure.
- A profile has only worthwhile journeys that leave in the period, in order. Between two different nodes, it has one for every worthwhile departure in the period. From a node to itself, it's empty.
- `reachable` has exactly the nodes that some journey reaches in time, each with its earliest arrival, in the order of the change times.
- A journey with a stopover is two halves that you can take one after the other, with your whole stay in between. The times that it gives for the stopover are when the first half arrives and the second leaves. No other such halves arrive sooner, and you only get none if there are none.
- Those halves are the two earliest arrivals whenever you can catch the second after the first. You always can if the stay is at least the change time.
- With a stopover, neither a longer stay nor being ready later gets you there earlier, or gives a way where there was none.
- Listing another run never makes an earliest arrival or a journey with a stopover arrive later, or a node unreachable.
- A network has the change times, connections, runs and marks that you gave it.
- Building and querying fail exactly for the reasons above. A failure that names a node, a connection or a run names one that's at fault.
- Building and querying always end, and never panic, unless memory runs out.
- One search takes each connection at most once, even for a whole profile. That isn't a limit on a query's time, since it leaves out the search's other work, and a query may make several searches.

## What's only tested
- Ties after a short stay are only tested. That's which halves you get, of those that arrive first, when the earliest way on from a stopover can't be caught. It includes the rule that the order of your connections and runs never changes a stopover's times, or the changes of either half.
- Speed is only tested. test/large.stet fails if a query on one of its large networks, or building one with runs, takes more than 100 times as long as building it with none. It also fails if 60,000 short queries on a long timetable do, all of which have a way soon after they ask. That catches a new search for each departure in a profile, a run that's ridden again from each stop, a new search for each vehicle at a stopover, and a short query that reads the whole timetable. A query that's 20 times slower would usually pass.
- It's only tested that a stopover isn't slowed by what lies long after it arrives. test/long_after.stet fails if adding 400,000 or 2 million such connections makes one take 10 times as long. It took up to 4 times as long, which is a few microseconds, mostly to bisect the longer lists.
- The wording of the failures is only tested. So is which of a network's several faults is reported, and that a deadline which is left out is no limit.
- test/importer.sh tests that a program which imports the package can be released, as can each example above, with or without `must only panic explicitly`.

Every query is also compared with a brute-force list of all the journeys in small random networks, with and without runs and marks, and checked against a plain scan on large ones.

## Releasing a program that uses it
Your code that calls the package can say `must only panic explicitly`. It can't say `must not panic` or `must terminate`, because your release doesn't manage to repeat those two proofs. Nor does your release prove that a leg is in your list, so look one up with `get`, as the first example does.

Your build keeps 35 checks and one `panic` in this package, which `stet add` lists. It's proved here that none of them can fail, for the kinds of node that the proofs cover.

## Working on the package
Run these commands in this folder. A change has to pass the last two.

```sh
stet test                        # Runs the worked examples and the random networks.
stet prove --thorough            # Proves every claim. The first run takes about five minutes.
stet test --thorough --scripts   # Also tests speed and releases, in about a minute.
```

| File | What it holds |
|-|-|
| journeys.stet | This is the module that you import. It has `Connection`, `Journey`, and the five queries that don't stop over. |
| network.stet | This checks a timetable and indexes it. |
| runs.stet | This does the same for runs and marks. |
| rides.stet | This has `rides` and `changes`. |
| stopover.stet | This has `stop_over`. |
| short_stay.stet | This plans a stopover whose earliest way on can't be caught, and explains the rule for ties. |
| search.stet | This is the search behind every query. |
| slot_set.stet | This is the set in which a search marks what it has ridden. Its test is in slot_set.tests. |
| rules.stet | This defines a journey, and the other terms that the public claims use. Each claim is on the function that it's about. |
| proved.stet | This has the laws that compare two queries, and has everything proved for each kind of node. |
| proofs/ | These are the lemmas and the private terms that the proofs need. `stet prove` saves its long searches in proofs/found/. |
| tests/examples.tests, building.tests, runs.tests and stopover.tests | These are examples that were worked out by hand, with their helpers in timetables.tests. |
| tests/model.tests and worlds.tests | These are the brute-force model, and the random networks that it's given. |
| tests/random_queries.tests, random_stopovers.tests and nodes.tests | These check the queries in those networks, and with each kind of node. |
| test/speed.stet | This script runs test/large.stet and test/long_after.stet, which share test/timing.stet. |
| test/importer.sh | This script releases programs that import the package, including the examples above. |
| demo/ | This is the longer example, with a test of what it prints. |
| SPEC.md and NOTES.md | These are the owner's brief, and the rules that must always hold, with a few smaller rules that aren't given here. |
