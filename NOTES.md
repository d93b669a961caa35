# Notes

## Open questions about the spec
1. **Does staying aboard take the change time?** The spec has connections but no vehicles, and says that no journey takes a connection before the change time is up. So it always applies. List a through service as one connection for each pair of its stops.
2. **Is a journey worthwhile if a later one arrives at the same time?** The spec only says to omit one when another arrives *sooner*. A profile omits this kind too, since it only adds waiting, and may even be a round trip back to the origin.
3. **Can a journey that leaves after the period push one out of a profile?** The spec says "another", with no limit, so it can. A period's profile is then just a slice of the whole timetable's, and may be empty although something leaves in the period.
4. **What is "quickest"?** It's taken as the least time from departure to arrival, among the journeys that fit between a time of readiness and a deadline.

## Rules that must always hold
1. I'm never sent on a connection that I can't catch: each one is in my list, leaves from where the last one arrived, and leaves no sooner than that arrival plus the change time there.
2. Nothing gets me there before the earliest arrival, and I'm only told that there's no way when there is none.
3. Being ready later never gets me there earlier.
4. If I leave at the latest departure I make my deadline, and if I leave any later I don't.
5. A profile never offers me a journey when another leaves no earlier and arrives sooner, and it misses no worthwhile departure in my period.
6. No journey that fits my window takes less time than the quickest.
7. The reachable nodes are exactly those that some journey gets me to.

## Other rules
- A journey from a node to itself has no legs and takes no time, and a profile from a node to itself is empty.
- A period or a window that ends before it starts isn't an error, and just has nothing in it. So `reachable` then leaves out even the origin.
- `reachable` lists its nodes in the order of the change times that the network was built from.
- A connection may be listed twice, or go from a node to itself.
