# Reviews

## 2027-01-07, after stopovers: no bug found

### What was tried
- 1.35 million queries of all six kinds, on 9,000 random networks, against a new model in another language. The networks had up to 8 nodes and about 100 connections, with runs, marks, many ties, links that take no time, and times at both ends of Int's range. The times, legs, rides and changes all agreed. So did the ties at a stopover that README.md calls only tested: 58,000 answers went on before the change time was up.
- A program that imports the package was released with 18 types of node, among them Bool, Char, i128, Decimal, Duration, an array and a Frozen. It also ran 200,000 connections under `stet run` and `stet test`.
- An empty network, networks with several faults at once, and the wording of each refusal of a network.
- Chains of a million nodes, and 2 million connections among 3 to 500,000 nodes, crowded into a few instants or spread out. No query took a second.
- In a scratch copy, two panics and an endless loop were planted on paths that the arguments in proved.stet don't take. `stet prove` reported all three.

### For the owner to decide
None of these breaks SPEC.md, README.md or NOTES.md. The first two use a line of nodes 0 to 10, with 200,000 runs. Run r leaves node i at 100r + 3i, and arrives at i + 1 one later. Change times are 0 unless they're given.

1. **A stopover can take 20,000 times as long as its two earliest arrivals,** where the ticket asks for about as long. README.md names this gap. Add 5→10 at 15–16, and give node 5 the largest change time, as one might to say "no changing here". `stop_over(0, 5, 10, 0, 1)` rightly stays on the first run, which arrives at 28, but takes 235 ms. The two earliest arrivals take 0.012 ms. With a change time there of 1,000,000 it takes 10 ms, and with 1,000 it takes 0.03 ms. Will anyone use such change times?
2. **A short profile is slow if there's no way after its period,** as on a service's last day. Add a node 11, reached only by 0→11 at 5–6. `profile(0, 11, 0, 10)` takes 330 ms, where `profile(0, 10, 0, 10)` takes 0.01 ms and `quickest(0, 11, 0, 10)` 0.005 ms. An earliest arrival that finds no way takes 140 ms. That only matters to a caller who asks many such queries of a long timetable.
3. **After a short stay, the first half may not be the earliest arrival** that the ticket asks for. This is the open question in NOTES.md. Take change times of 5, 0: A→B 0–10, 1: A→B 1–12, 2: B→C 13–20, 3: B→C 15–30, and the run [1, 2]. With a stay of 1 at B, ready at 0, I get to B at 12 and not 10.
4. **`rides` doesn't check that a journey made by hand can be taken.** With change times of 5, the legs A→B 0–10, B→C 11–20 and A→C 0–1 come back as three rides, with no failure. README.md's list of what's proved could be read as ruling that out, and the next commit corrects it.
5. **Within one instant, a journey can board a vehicle at an earlier call than the one it just left.** Take change times of 0, and one run A→B→C→D→A whose four connections are all at 5–5. From C to B, the legs are 2, 3, 0. README.md's definition of a change allows that. It needs a whole loop that takes no time, which times rounded to the minute could give.
