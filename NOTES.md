# Notes

## Open questions about the spec
- **What is hold-down?** SPEC.md names it and doesn't define it. Here it starts at every flap: for that many ticks, the router takes no new next hop for that destination. So it delays a second move, and it also leaves a lost route unreplaced for that long, as in RIP.
- **How is a path lost, if every latency stays under a ceiling?** A path is lost when the next hop withdraws it, routes back through this router, or offers more hops than a path without a loop can have. A link may also list ticks when it's down, which SPEC.md doesn't ask for.
- **What is time to converge, when latencies never stop moving?** It's measured for each destination, as the ticks until its routes are settled: from the cold start, and again after each disturbance. That says little from about 100 routers up. A 14 × 14 grid with `base=10 drift=8` gives `never` for each default margin, and its `recover-mean` is 1.0 for margin 0 and 189.2 for margin 5, though margin 0 settles least. The alternative is to time convergence with the latencies held still.
- **Should the limit on hops be a setting?** It's the number of routers, so a loop that's left when a destination is cut off lasts longer in a larger file, even if the other routers have no links. The same three-router loop lasts 2 ticks among 6 routers, and 96 among 100. The alternative is a fixed limit, such as RIP's 16.
- **Should a link that's down from tick 0 count against the summary?** It doesn't, as a route that has never existed isn't unrouted, and doesn't hold up convergence. Two routers whose link has `down=0..499` give `unrouted` 0, and with `down=1..499` they give 998.
- **Should a file with no links be refused?** It's accepted, and gives no flaps and `converge` 0, so an empty file looks like a perfect mesh.
- **What counts as a flap?** Every change of a next hop, including to none and back, apart from the first that a router learns for a destination.

## Rules that must always hold
1. A router moves a destination to a new next hop only if the new path beats the current one by more than the margin, or the current path has been lost.
2. Every link latency stays between that link's floor and ceiling at every tick.
3. A loop is reported for a tick exactly when the next hops of that tick form a cycle.
4. The same file and seed always give the same report, in later releases too.
5. Every flap is reported, once, with its tick and its true cause.
6. A next hop is always a neighbor, over a link that's up.
7. A router that's in hold-down takes no new next hop.

## Other rules that a user would notice
- A link's noise depends on the seed, its period and its two routers' names. Editing or reordering other links doesn't change it, and renaming one of its routers does.
- Of new paths that cost the same, the one whose first link comes first in the file wins.
- If a path is lost for several reasons at once, its cause is the first of them in README.md's table.
- Moves to a better path during the cold start count as flaps.
- A loop's line comes at its last tick, after that tick's flaps, and begins with the member that was declared first. A loop that's there at the last tick is marked as still open, and is counted.
- A loop is its destination and its members in order. If either changes, or it breaks and forms again, that's a new loop.
- Two routers have at most one link, and no link joins a router to itself. A router's name is any word with no `#` and no control character.
- A link's outages may come in any order, and may overlap.
- A line of the file ends at LF, CR LF or CR.
- A default floor is never below 0, and a default ceiling is never above 1000000 ms.
- A mesh needn't be connected.
- A run has at most 10^12 ticks, since the noise loses precision not far beyond that.
