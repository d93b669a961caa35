# Reviews

## 2027-01-07, after stopovers: no bug found

### What was tried
- 1.35 million queries of all six kinds, on 9,000 random networks, against a new model in another language. The networks had up to 8 nodes and about 100 connections, with runs, marks, many ties, links that take no time, and times at both ends of Int's range. The times, legs, rides and changes all agreed. So did the ties at a stopover that README.md calls only tested: 58,000 answers went on before the change time was up.
- A program that imports the package was released with 18 types of node, among them Bool, Char, i128, Decimal, Duration, an array and a Frozen. It also ran 200,000 connections under `stet run` and `stet test`.
- An empty network, networks with several faults at once, and the wording of each refusal of a network.
- Chains of a million nodes, and 2 million connections among 3 to 500,000 nodes, crowded into a few instants or spread out. No query took a second.
- In a scratch copy, two panics and an endless loop were planted on paths that the arguments in proved.stet don't take. `stet prove` reported all three.

### For the owner to decide
None of these breaks SPEC.md, README.md or NOTES.md. The first two use a line of nodes 0 to 10, with 200,000 runs. Run r leaves node i at 100r + 3i, and arrives at i + 1 one later. Change times are 0 unless they're given.

1. **A stopover can take 20,000 times as long as its two earliest arrivals,** where the ticket asks for about as long. README.md names this gap. Add 5→10 at 15–16, and give node 5 the largest change time, as one might to say "no changing here". `stop_over(0, 5, 10, 0, 1)` rightly stays on the first run, which arrives at 28, but takes 235 ms. The two earliest arrivals take 0.012 ms. With a change time there of 1,000,000 it takes 10 ms, and with 1,000 it takes 0.03 ms. Will anyone use such change times?
2. **A short profile is slow if there's no way after its period,** as on a service's last day. Add a node 11, reached only by 0→11 at 5–6. `profile(0, 11, 0, 10)` takes 330 ms, where `profile(0, 10, 0, 10)` takes 0.01 ms and `quickest(0, 11, 0, 10)` 0.005 ms. An earliest arrival that finds no way takes 140 ms. That only matters to a caller who asks many such queries of a long timetable.
3. **After a short stay, the first half may not be the earliest arrival** that the ticket asks for. This is the open question in NOTES.md. Take change times of 5, 0: A→B 0–10, 1: A→B 1–12, 2: B→C 13–20, 3: B→C 15–30, and the run [1, 2]. With a stay of 1 at B, ready at 0, I get to B at 12 and not 10.
4. **`rides` doesn't check that a journey made by hand can be taken.** With change times of 5, the legs A→B 0–10, B→C 11–20 and A→C 0–1 come back as three rides, with no failure. README.md's list of what's proved could be read as ruling that out, and the next commit corrects it.
5. **Within one instant, a journey can board a vehicle at an earlier call than the one it just left.** Take change times of 0, and one run A→B→C→D→A whose four connections are all at 5–5. From C to B, the legs are 2, 3, 0. README.md's definition of a change allows that. It needs a whole loop that takes no time, which times rounded to the minute could give.

## 2027-01-07, a second look: one small bug

### Bug
**After a short stay, a tie between two ways on can give a worse first half, depending on the order of the list.** The journey can still be caught, gives the whole stay, and gets to the destination as early as it should. In each case, every change time is 5, and the query is `stop_over("A", "B", "C", 0, 1)`. Two vehicles leave B at 13 and get to C at 20, as when two trains are joined.

| Connections | Runs | Right answer | What it gave |
|-|-|-|-|
| 0: A→B 0–10, 1: A→D 0–1, 2: D→B 6–10, 3: B→C 13–20, 4: B→C 13–20 | [0, 4], [2, 3] | Legs 0, 4, with no changes | Legs 1, 2, 3, with the same times and a change at D |
| 0: A→B 0–10, 1: A→B 1–12, 2: B→C 13–20, 3: B→C 13–20 | [0, 3], [1, 2] | Legs 0, 3, at B from 10 | Legs 1, 2, at B from 12 |
| 0: A→B 9–10, 1: A→B 0–10, 2: B→C 13–20, 3: B→C 13–20 | [0, 3], [1, 2] | Legs 0, 3, leaving at 9 | Legs 1, 2, leaving at 0 |

In each row, the right answer is just what the ticket asks for: both halves are earliest arrivals that leave last, with the fewest changes, and the second can be caught by carrying on with the same vehicle. NOTES.md only departs from the ticket where the second half leaves too soon to be caught. The first row also breaks its rule 10, and README.md's promise that each half has the fewest changes for its times. Swap the positions of the two B→C connections, and each row gets its right answer.

This isn't item 3 of the last review, where the later vehicle gets to C sooner. Here it gains nothing.

### What else was tried
- 3,000 random networks of up to 200 nodes and about 20,000 connections, each against a copy with its connections, runs and nodes shuffled, and a copy that runs backward in time. There were 300,000 rounds of queries. Only stopovers with a short stay differed: of 88,000, 43 got to the stopover at another time, and 41 set out at another time. None got to the destination at another time.
- Importers other than a command: a server and a Python library, each with 8 callers at once, and a web page. All three were released, and gave the same right answer with times at both ends of Int's range. 400 tasks that shared one network agreed with the same queries made in turn.
- An importer with a claim of its own that rests on the package's, which was proved, and README.md's examples under `must only panic explicitly`.
- Change times from a Map that had had entries removed, a million nodes that differ only in their high bits, and a million departures in orders that are hard to sort. Each of the large ones built in about 0.1 s or less.

### For the owner to decide
1. **Even the shortest query takes time in proportion to the number of nodes.** Take a line in which connection i goes from i to i + 1 at i–i, with change times of 0. `earliest_arrival(i, i + 1, i)` is one leg, and takes 0.01 ms among 1,000 nodes, 2.4 ms among 100,000, and 41 ms among a million. `latest_departure` takes 2.5 ms among a million. The speed test's short queries only have 11 nodes. Will anyone ask many local queries of a network that large?
2. **README.md's first example can't be released under `must only panic explicitly`,** which README.md says that a caller may use. The release can't prove that `network.connections[leg]` is in range. `network.connections.get(leg) else panic("…")` works, and the other two examples pass as they are. Should the example be written that way, or the queries claim that each leg is in the list?
