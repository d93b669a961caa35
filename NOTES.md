# Notes

## Open questions about the spec
None.

## Rules that must always hold
1. I'm never sent on a connection that I can't catch: each one is in my list, and leaves from where the last one arrived. It leaves no sooner than that arrival plus the change time there, unless I stay aboard for my vehicle's very next connection.
2. I only get on and off where that's allowed.
3. Nothing gets me there before the earliest arrival, and I'm only told that there's no way when there is none.
4. Neither being ready later nor asking for a longer stay ever gets me there earlier.
5. If I leave at the latest departure I make my deadline, and if I leave any later I don't.
6. A profile never offers me a journey when another leaves no earlier and arrives sooner, and it misses no worthwhile departure in my period.
7. No journey that fits my window takes less time than the quickest.
8. The reachable nodes are exactly those that some journey gets me to, and lets me get off at.
9. Listing a run never makes an arrival later, or a node unreachable.
10. A journey's rides hold exactly its legs, in order, and no journey with the same times has fewer changes. With a stopover, that's only asked of each half, among those that I could catch.
11. I get the whole of my stay at a stopover.
12. The order of my connections and runs never changes when I set out, reach the stopover, leave it or arrive, or how many changes either half has.
13. A stopover that finds a way isn't slowed by the part of the timetable that lies long after it arrives, whatever the change times.

## Other rules
- A journey from a node to itself has no legs, rides or changes, and takes no time.
- A period or a window that ends before it starts isn't an error, and just has nothing in it. So `reachable` then leaves out even the origin.
- A connection may be listed twice, or go from a node to itself.
- A journey may pass through a node more than once, even its origin, as when that's the only way to be aboard a "no boarding" connection.
- A call with several faults fails for the first. In a network, those of the change times and connections come first, then those of the runs in order, and then those of the marks. A connection that leaves both from the wrong node and too early is refused for the node. A negative stay comes before a stopover at one of the journey's ends.
