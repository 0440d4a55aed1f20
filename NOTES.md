# Notes

## Rules that must always hold
1. A router moves a destination to a new next hop only if the new path beats the current one by more than the margin, or the current path has been lost.
2. Every link latency stays between that link's floor and ceiling at every tick.
3. A loop is reported for a tick exactly when the next hops of that tick form a cycle.
4. The same file, seed and options always give the same report. They do in later releases too, except where a ticket changes it.
5. Every flap is reported, once, with its tick and its true cause.
6. A next hop is always a neighbor, over a link that's up.
7. A router that's in hold-down takes no new next hop.
8. `converge` depends only on the routers, the links' bases and order, the margin, the hold-down and the run's length.
9. Every setting is measured from the same first tick, which is the `converge` of margin 0 with hold-down 0. From there on, each tick at which a destination isn't settled counts in exactly one recovery.
10. With the setting that `choose` chooses, no router loses more than `--max-lost` of its probes in any run, and no run's mean extra delay is above `--max-extra`. No other setting that's `ok` has fewer flaps.
11. Every probe is exactly one of delivered, looped and dropped, and none arrives faster than the cheapest way.
12. A setting's figures don't depend on which others are tried. Each row of `compare`, and each run of `choose` whatever it probes, has the flaps and loops that `run` reports for that seed, setting and `--failover`.
13. With `--failover`, a route that loses its path, and isn't already in hold-down, takes the cheapest path on offer at that tick. That's one flap, with the cause of the loss. With a hold-down of 0, the flag changes no event line and no row.

## Other rules that a user would notice

### The file and the options
- A line of the file ends at LF, CR LF or CR.
- A router's name is any word with no `#` and no control character.
- Two routers have at most one link, and no link joins a router to itself.
- A link's outages may come in any order, and may overlap.
- A default floor is never below 0, and a default ceiling is never above 1000000 ms.
- A mistake on a line is reported before a lack of links.
- A run has at most 10^12 ticks, since the noise loses precision not far beyond that.
- `--failover` takes no value, so it may be repeated.
- `--to` may name a router that has no links, which leaves every row `unprobed`.

### The emulation
- A link's noise depends on the seed, its period and its two routers' names. Editing or reordering other links doesn't change it, and renaming one of its routers does.
- Of new paths that cost the same, the one whose first link comes first in the file wins.
- If a path is lost for several reasons at once, its cause is the first of them in README.md's table.
- A loop is its destination and its members in order. If either changes, or it breaks and forms again, that's a new loop.

### The reports
- A loop's line comes at its last tick, after that tick's flaps, and begins with the member that was declared first. A loop that's there at the last tick is marked as still open, and is counted.
- A recovery is cut short if its destination isn't settled at the run's last tick.
- A route that has never existed isn't unrouted. Two routers whose link has `down=0..499` give `unrouted` 0, and with `down=1..499` they give 998.
- `choose` ranks settings by their exact total of flaps, so two rows with the same `mean-flaps` needn't tie. Ties on `worst-lost-%` go by the rounded figure that's printed.
- A column of `latencies` is headed by its link's two routers, with `--` between, even if names that hold `--` make two headings the same.
