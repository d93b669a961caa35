# Notes

## Open questions about the spec
None.

## Rules that must always hold
1. I'm never sent on a connection that I can't catch: each one is in my list, and leaves from where the last one arrived. It leaves no sooner than that arrival plus the change time there, unless I stay aboard for my vehicle's very next connection.
2. I only get on and off where that's allowed.
3. Nothing gets me there before the earliest arrival, and I'm only told that there's no way when there is none.
4. Being ready later never gets me there earlier.
5. If I leave at the latest departure I make my deadline, and if I leave any later I don't.
6. A profile never offers me a journey when another leaves no earlier and arrives sooner, and it misses no worthwhile departure in my period.
7. No journey that fits my window takes less time than the quickest.
8. The reachable nodes are exactly those that some journey gets me to, and lets me get off at.
9. Listing a run never makes an arrival later, or a node unreachable.
10. A journey's rides hold exactly its legs, in order, and no journey with the same times has fewer changes. With a stopover, that's only asked of each half, among those that I could catch.
11. I get the whole of my stay at a stopover.
12. Asking for a longer stay never gets me to my destination earlier.
13. The order of my connections and runs never changes when I set out, reach the stopover, leave it or arrive, or how many changes either half has.
14. A stopover that finds a way isn't slowed by the part of the timetable that lies long after it arrives, whatever the change times.

## Other rules
- A profile also omits a journey when a later one arrives at the same time.
- A journey that leaves after the period can push one out of a profile, so a profile may be empty although something leaves in the period.
- The quickest journey takes the least time from departure to arrival, among those that fit between a time of readiness and a deadline.
- A journey from a node to itself has no legs, rides or changes and takes no time, and a profile from a node to itself is empty.
- A period or a window that ends before it starts isn't an error, and just has nothing in it. So `reachable` then leaves out even the origin.
- `reachable` lists its nodes in the order of the change times that the network was built from.
- A connection may be listed twice, or go from a node to itself.
- A journey may pass through a node more than once, even its origin, as when that's the only way to be aboard a "no boarding" connection.
- A mark on a position that isn't in my list is refused, since one that's ignored could send me to a call that doesn't take me.
- A network with several faults is refused for the first: those of the change times and connections, then of the runs in order, then of the marks. A connection that leaves both from the wrong node and too early is refused for the node.
- A stay counts toward the change time at a stopover, and isn't added to it. One that's shorter is neither refused nor stretched, and the vehicle that I carry on with needn't be the first to get there.
- I get off and on at a stopover, so the marks apply there even to a stay of 0 and to the same vehicle.
- A query with a negative stay and a stopover at one of its ends fails for the stay.
