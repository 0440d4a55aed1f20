# Notes

## Open questions about the spec
None.

## Rules that must always hold
1. A router moves a destination to a new next hop only if the new path beats the current one by more than the margin, or the current path has been lost.
2. Every link latency stays between that link's floor and ceiling at every tick.
3. A loop is reported for a tick exactly when the next hops of that tick form a cycle.
4. The same file, seed and options always give the same report. They do in later releases too, except where a ticket changes it.
5. Every flap is reported, once, with its tick and its true cause.
6. A next hop is always a neighbor, over a link that's up.
7. A router that's in hold-down takes no new next hop.
8. `converge` depends only on the routers, the links' bases and order, the margin, the hold-down and the run's length.
9. From the first measured tick onward, each tick at which a destination isn't settled counts in exactly one recovery.
10. With the setting that `choose` chooses, no router loses more than `--max-lost` of its probes in any run, and no run's mean extra delay is above `--max-extra`. No other setting that's `ok` has fewer flaps.
11. Every probe is exactly one of delivered, looped and dropped, and none arrives faster than the cheapest way.
12. Each run of `choose` has the flaps and loops that `run` reports for that seed, setting and `--failover`, whatever else is tried or probed. So does each row of `compare`.
13. With `--failover`, a route that loses its path, and isn't already in hold-down, takes the cheapest path on offer at that tick. That's one flap, with the cause of the loss.
14. `--failover` changes no event line and no row for a hold-down of 0.
15. Every setting is measured over the same ticks, and its figures don't depend on which others are tried. The first measured tick is the `converge` of margin 0 with hold-down 0.

## Other rules that a user would notice
- Hold-down starts at every flap, and is for one router and one destination. It delays a second move. It also leaves a lost route unreplaced for that long, as in RIP, unless the route fails over.
- A path is lost only when its link is down, or its next hop withdraws it, routes back through this router, or offers too many hops.
- A flap is every change of a next hop, including to none and back, apart from the first that a router learns for a destination.
- The limit on hops is the number of routers in the file, and isn't a setting.
- A route that has never existed isn't unrouted. Two routers whose link has `down=0..499` give `unrouted` 0, and with `down=1..499` they give 998.
- A column of `latencies` is headed by its link's two routers, with `--` between, even if names that hold `--` make two headings the same. The columns are in the file's order.
- A link's noise depends on the seed, its period and its two routers' names. Editing or reordering other links doesn't change it, and renaming one of its routers does.
- Of new paths that cost the same, the one whose first link comes first in the file wins.
- If a path is lost for several reasons at once, its cause is the first of them in README.md's table.
- Moves to a better path during the cold start count as flaps.
- The still mesh, on which `converge` and the first measured tick are timed, adds nothing to any event line or other count.
- A recovery is cut short if its destination isn't settled at the run's last tick.
- A loop's line comes at its last tick, after that tick's flaps, and begins with the member that was declared first. A loop that's there at the last tick is marked as still open, and is counted.
- A loop is its destination and its members in order. If either changes, or it breaks and forms again, that's a new loop.
- Two routers have at most one link, and no link joins a router to itself. A router's name is any word with no `#` and no control character.
- A link's outages may come in any order, and may overlap.
- A line of the file ends at LF, CR LF or CR.
- A default floor is never below 0, and a default ceiling is never above 1000000 ms.
- A mesh needn't be connected.
- A mistake on a line is reported before a lack of links.
- A run has at most 10^12 ticks, since the noise loses precision not far beyond that.
- A router that can reach a destination but hasn't yet learned a route to it still sends its probe, which is dropped.
- A probe that leads into a loop is looped, even if its sender isn't a member.
- `choose` ranks settings by their exact total of flaps, so two rows with the same `mean-flaps` needn't tie.
- Ties on `worst-lost-%` go by the rounded figure that's printed, though the worst run is found by the exact share.
- The last line of `choose` gives `--failover` if it was used, even if the chosen hold-down is 0.
- `--failover` takes no value, so it may be repeated.
- `--to` a router that has no links is allowed, and leaves every row `unprobed`.
