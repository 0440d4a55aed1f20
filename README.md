# flapmesh

flapmesh helps you choose the routing settings for a wireless or overlay mesh before you try them in the field. You describe the mesh in a file. The program drifts each link's latency with smooth noise, runs distance-vector routing over it, and tells you which setting keeps the routes calmest without losing or slowing too much traffic.

A few words are used throughout.

- A *tick* is one step of simulated time, in which every router updates its routes once.
- A *route* is one router's way to one destination, and its *next hop* is the neighbor that it goes through.
- A *flap* is a change of next hop. A *loop* is a set of next hops that lead round in a circle.
- The *margin* is how many milliseconds faster a new path has to be before a route moves to it. This is also called hysteresis.
- The *hold-down* is how many ticks a route waits after a flap before it takes another next hop.
- A *setting* is a margin and a hold-down. A *run* tries one setting with one *seed*, which is the number that picks the noise.

The page begins with an example, goes on to the [reference](#the-commands), and ends with [what's proved](#whats-proved) and [what's only tested](#whats-only-tested).

## An example

**First, describe the mesh.** This is examples/valley.mesh. Each link's latency wanders around its `base` by up to its `drift`, in milliseconds, and one link is down from tick 400 to tick 430.

    # A village mesh. The gateway reaches the valley over two long radio links, which drift the most.
    router gateway ridge mill school farm clinic

    link gateway ridge  base=20 drift=16 floor=8 period=40 down=400..430  # planned maintenance
    link gateway mill   base=24 drift=16 floor=8 period=30
    link ridge   school base=1.5 drift=1
    link mill    school base=3   drift=1.5 period=60
    link ridge   farm   base=2   drift=1
    link school  farm   base=1   drift=0.5
    link school  clinic base=2   drift=0.5
    link mill    clinic base=5   drift=4 ceiling=8 period=80

**Then ask which setting to use.** From the project's top folder, build the program, and have it try four margins with two hold-downs. It runs each setting with 10 seeds, for 1,000 ticks each, and sends test packets, called *probes*, from every router to the gateway.

    stet build -o tmp/flapmesh
    tmp/flapmesh choose examples/valley.mesh --margins 0,2,5,20 --hold-downs 0,10 --to gateway

It prints a row for each setting, and then its advice.

    margin  hold-down  mean-flaps  mean-loops  probes  looped  dropped  worst-lost-%  worst-extra-ms     verdict
         0          0       758.3        35.0   49850    1717      670         9.228           0.156       lossy
         0         10       618.6        12.4   49850     887     6538        21.766           1.340  lossy,slow
         2          0       379.5         3.8   49850     203      207         2.007           0.301       lossy
         2         10       362.9         1.5   49850     139     1305         6.821           0.843       lossy
         5          0       247.8         1.4   49850      54      118         0.602           0.655      chosen
         5         10       246.8         0.1   49850       3      526         2.608           0.895       lossy
        20          0        28.9         1.1   49850      40       99         0.602           2.594        slow
        20         10        32.6         0.0   49850       0      527         1.405           2.598  lossy,slow

    use --margin 5 --hold-down 0 (worst run: --seed 1)

By default, a setting is `lossy` if any router loses more than 1% of its probes in a run, and `slow` if a run's probes take more than 1 ms longer than they need to, on average. Of the settings that are neither, the one with the fewest flaps is `chosen`.

A margin of 20 is far calmer here, but it slows traffic to the gateway by more than 1 ms. Without `--to` it would be chosen, since the short trips within the valley lower the mean. So name the destination that matters. Before you rely on the advice, read [what the limits don't cover](#what-the-limits-dont-cover).

**Last, replay the worst run** of that setting, to see what went wrong in it.

    tmp/flapmesh run examples/valley.mesh --margin 5 --hold-down 0 --seed 1

That prints a line for each flap and each loop. These three show `school` and `farm` turning to each other just after the gateway's link goes down.

    tick 401  flap  school to gateway: lost (withdrawn): via ridge => via farm (17.480 ms)
    tick 401  flap  farm to gateway: lost (withdrawn): via ridge => via school (16.602 ms)
    tick 401  loop  to gateway: school > farm > school: lasted 1 tick from tick 401

It ends with a [summary](#the-summary) of the run.

    margin  hold-down  flaps  loops  loop-ticks  converge  recover-mean  recover-max  unrouted  mean-ms
         5          0    242      2           2         3           1.2            7        12    8.909

## The commands

| Command | What it does |
|-|-|
| `choose FILE` | It tries each of `--margins` with each of `--hold-downs` over many seeds, and says which to use. |
| `run FILE` | It runs one `--margin` and `--hold-down`, both 0 by default, and prints each flap, each loop and a summary. |
| `compare FILE` | It tries each of `--margins` with each of `--hold-downs` on the same latencies, and prints a summary of each. |
| `latencies FILE` | It prints each link's latency at each tick, with tabs between, for plotting. Its columns are in the file's order. |

Every command takes `--seed`, which is 1 by default, and `--ticks`, which is 1000. The same file and options always give the same report.

`--help` after a command lists its options. An option that takes a value is refused if it's given twice, even with the same value. The exit code is 1 if `choose` finds no setting, 2 for a wrong option or file, and 3 if output was lost.

## The topology file

Each line declares some routers or one link, and `#` starts a comment.

    router gateway ridge mill  # Routers come before their links.
    link gateway ridge base=20 drift=16 floor=8 period=40 down=400..430
    link ridge mill base=1.5

A file with no links is refused, but a mesh needn't be connected, and some of its routers may have no links. A link is the same in both directions. Latencies are in milliseconds, from 0 to 1000000, with up to three decimal places.

| Option | Meaning | Default |
|-|-|-|
| `base` | the latency that it drifts around | required |
| `drift` | the furthest that the noise can push it, either way | 0 |
| `floor`, `ceiling` | limits that it never passes | `base` less and plus `drift` |
| `period` | how slowly it drifts, in ticks, at least 10 | 100 |
| `down` | a tick, or `FIRST..LAST` inclusive, when the link is down; may be repeated | never |

The noise is irregular, with small ripples on larger swings. Over a long run, a latency rises through its base about once in 1.2 × `period` ticks, and has a peak, counting the ripples, about once in 0.6 × `period`.

## The routing

Ticks count from 0, when no router knows any route. The time that it takes them to learn their routes is the *cold start*. At each tick, every router sees its own links as they are now, and its neighbors' routes from the tick before.

- **`--margin MS`:** a route moves to the cheapest path only if that beats the current one by more than this.
- **`--hold-down TICKS`:** after a flap, a route takes no new next hop until this many ticks later. Losing a path is a flap, so with any hold-down a lost route stays empty for that long, unless it fails over.
- **`--failover`:** a route whose path is lost takes the cheapest path that's on offer at that same tick, whatever the margin. See [Failing over](#failing-over).

A flap is any change of a route's next hop but the first, including to none and back, and even during the cold start. Its cause is one of these.

| Cause | Meaning |
|-|-|
| better path | another path won by more than the margin |
| lost (link down) | the link to the next hop is down |
| lost (withdrawn) | the next hop has no route |
| lost (poisoned reverse) | the next hop routes back through this router |
| lost (too many hops) | the path has as many hops as there are routers, so it has been round a loop |
| restored | a route that was lost has a path again |

The limit on hops is the number of routers, so it never refuses a path that passes each router only once. A loop can therefore last longer in a larger file, even if the other routers have no links: the same loop of three may last 2 ticks among 6 routers, and 96 among 100.

**The limit can also take away a route whose loop has just broken,** since the offer still counts the hops that it made round the loop. So a larger file can have different flaps and drops, even if the added routers have no links. Take this file, with `--hold-down 10 --failover`.

    router gw a leaf b c
    link gw a base=1 down=23
    link gw b base=10
    link a leaf base=2
    link a b base=2
    link a c base=5
    link b c base=1

At tick 24, `leaf` loses its route to `gw` for too many hops, though the next hops from `a` lead there with no loop. Add the line `router spare`, and it keeps that route: `unrouted` goes from 10 to 0, and `flaps` from 22 to 20.

### Failing over

`run`, `compare` and `choose` take `--failover`, which is off by default, and applies to every setting that's tried. It emulates routers that switch to another neighbor as soon as a path is lost, for any of the four causes. A failover is one flap, with the cause of the loss, and it starts a hold-down as any flap does.

    tick 20  flap  a to b: lost (link down): via b => via c (4.000 ms)

The route still goes empty, and waits out a new hold-down, if no path is on offer, or **if it's still in the hold-down of an earlier flap**. An offer may be stale, so a failover can make a loop, which is reported like any other. With a hold-down of 0, a lost path is replaced at once anyway, so the flag changes no event and no row.

## The summary

`run` ends with a summary, and `compare` prints one with a row for each setting.

    tmp/flapmesh compare examples/valley.mesh --margins 0,2 --hold-downs 0,10

    margin  hold-down  flaps  loops  loop-ticks  converge  recover-mean  recover-max  unrouted  mean-ms
         0          0    832     52          61         3           1.6           13        48    8.730
         0         10    628     13          20         3          3.9+           54       744    8.515
         2          0    366      2           2         3           1.2            7        12    8.811
         2         10    350      0           0         3           2.0           15       110    8.772

A destination is *settled* at a tick when no path to it changes, and no router is waiting out a hold-down to change one.

The *first measured tick* is the `converge` (see the table) of margin 0 with hold-down 0, whether or not that setting is tried. Every setting's recoveries and probes count from that tick onward, so all are judged on the same ticks.

A *recovery* is an unbroken stretch of ticks at which one destination isn't settled. One that's already under way at the first measured tick, such as a cold start that drags past it, counts from there, that tick included. One that the end of the run cuts short counts with the ticks that it has had, even if its destination has never settled.

| Column | Meaning |
|-|-|
| flaps, loops | how many there were |
| loop-ticks | how long the loops lasted, added up |
| converge | the first tick at which every destination is settled on the *still mesh*, which starts cold, with the row's margin and hold-down, and has every link up and at its `base` throughout; `never` if that isn't among the run's ticks |
| recover-mean | the mean length of all recoveries, to the nearest tenth, with a half going up; it ends in `+` if any was cut short |
| recover-max | the longest recovery; it ends in `+` if one of that length was cut short |
| unrouted | ticks that lost routes spent with no path, added up |
| mean-ms | the mean cost that routers had for their paths; it leaves out lost routes, so read it beside `unrouted` |

`recover-mean` and `recover-max` are `-` if there's no recovery, or if the run is too short to have a first measured tick. For that, or for a `converge` of `never`, give the run more `--ticks`.

**To rank settings by how fast a drifting mesh settles, use `recover-mean`,** where lower is better, and `recover-max` for the worst case. `converge` only compares cold starts, since the seed, the drift and the outages don't affect it. A larger margin usually settles sooner by keeping slower paths, and `mean-ms` shows what that costs.

## Choosing a setting

`choose` finds the setting with the fewest flaps among those that traffic can bear. It runs each margin with each hold-down over several seeds, and sends probes along the routes. [The example](#an-example) shows what it prints.

`choose` takes `compare`'s options, and these. Both limits may have up to three decimal places.

| Option | Meaning | Default |
|-|-|-|
| `--runs N` | how many seeds to try, from 1 to 10000, counting up from `--seed` | 10 |
| `--max-lost PERCENT` | the limit on `worst-lost-%`, from 0 to 100 | 1 |
| `--max-extra MS` | the limit on `worst-extra-ms`, from 0 to 1000000 | 1 |
| `--to ROUTER` | probe only this destination; flaps, loops and the first measured tick are still the whole mesh's | every router |

At each tick from the first measured tick onward, even if the setting's own `converge` is later or `never`, each router sends a probe to each other router that it could reach over the links that are up. So a real partition counts against no setting. A probe follows that tick's next hops, and changes nothing. It's *delivered* if it arrives, *looped* if it comes to a router twice, and *dropped* if it meets a router with no route, its sender included. A delivered probe's *extra delay* is the sum of that tick's latencies along its way, less that of the cheapest way.

| Column | Meaning |
|-|-|
| mean-flaps, mean-loops | per whole run, to the nearest tenth, with a half going up |
| probes, looped, dropped | totals over all runs |
| worst-lost-% | the highest share of its own probes that any one sender lost, looped or dropped, in any one run, rounded up; a sender's probes to all probed destinations count together, and a router that sent none is left out |
| worst-extra-ms | the highest mean extra delay of one run's delivered probes, over all senders, rounded up; a run that delivers none has 0 |
| verdict | `lossy`, `slow` or `lossy,slow` if a worst figure is above its limit, `unprobed` if there were no probes, and else `ok` or `chosen` |

Of the `ok` rows, the one with the fewest flaps in all is `chosen`. Ties go to the lower `worst-lost-%`, then the lower `worst-extra-ms`, and then the earlier row. If no row is `ok`, the last line is `no setting is within the limits`. Every row is `unprobed` if the run is too short to have a first measured tick, which more `--ticks` will mend, or if nothing could be reached.

The worst run is the first in which a sender lost the chosen setting's `worst-lost-%`, before rounding, or the first run if nothing was lost. To see its flaps and loops, replay it, with the same `--ticks` if you gave any. The last line includes `--failover` if you gave that.

### What the limits don't cover

- **One router's traffic to one destination.** A sender's probes count together, so one that probes 100 destinations can lose all of its probes to one of them, and be within a limit of 1%. Use `--to` for a destination that matters, and run `choose` once for each if there are several.
- **One router's delay.** `worst-extra-ms` is a mean over all senders, so one router, or one probe, can be far slower than `--max-extra`.
- **How long a gap lasts.** Both figures are over a whole run, so 1% of 1,000 ticks may be about 10 in a row, and more `--ticks` make the same outage count for less.
- **Probes that weren't sent:** before the first measured tick, across a real partition, to other destinations than `--to`, or with seeds that weren't tried.

## Time and memory

Memory grows with the square of the number of routers, and time with routers × links × ticks.

- A grid of 49 routers runs about 5,000 ticks a second. One of 1,024 runs about 10, in about 120 MB.
- `compare` runs a setting on each core, and `choose` a run on each core. They need that memory for each.
- `choose` also keeps about 50 bytes for each router in each run of the settings that are under way. So 10,000 runs of 49 routers take about 90 MB on four cores.
- A run of `choose` takes up to about 2.5 times as long if every router is probed, and barely longer with `--to`.

## What's proved

These hold for every mesh and setting. The proofs begin after the file and the options have been read, and end before anything is printed. They don't say that a run finishes: it stops with an error if a number overflows, or an index or a setting is out of range.

**The run**
- It starts with no routes. Each tick gives every destination one round of routing, with the run's margin and hold-down, on that tick's links.
- `run` takes its settings from its options, and `choose` its seeds, run length and limits.
- No command reports on a mesh that has no links.

**Links**
- Every latency is between its link's floor and ceiling.
- A link is down just at the ticks that it lists.

**The margin and the hold-down**
- A route whose path isn't lost keeps its next hop, or moves to a path that beats it by more than the margin.
- If there's such a path, the route does move, unless it's in hold-down.
- In hold-down, a route takes no new next hop.

**Failover**
- With `--failover`, a route that loses its path, and isn't already in hold-down, takes the cheapest path on offer, if there's any. That's one flap, with the cause of the loss, and it starts a hold-down.
- Without the flag, a route that loses its path goes empty, unless the hold-down is 0.
- With a hold-down of 0, the flag changes no route.
- `run` and `choose` use the flag for every setting if it's given, and for none if it isn't. That `compare` does is only tested.

**Paths**
- A next hop is always a neighbor, over a link that's up.
- A path's cost and hops are those that its next hop had at the tick before, plus that link's.
- A path is lost only for one of the four causes above.
- One that's lost for too many hops had passed some router twice as it was offered, though that loop may have broken since.

**Flaps and loops**
- Each change of next hop but the first makes one event, with its tick, its true cause and its new path. Nothing else makes a flap.
- A tick's loops are exactly the cycles of its next hops, each once, with its members in the order of their hops.
- A loop keeps its first tick for as long as it lasts, and makes one event, when it breaks or when the run ends.

**The still mesh**
- It has every link up and at its `base`, and the margin and hold-down that it's given.
- For the first measured tick those are both 0, so that tick is the same for every setting and seed.
- That tick and `converge` are each one of the run's ticks, if there is one. That each is the right one is only tested.

**Recoveries**
- From the first measured tick onward, each tick at which a destination is found to be unsettled counts in exactly one of its recoveries, and no earlier tick does. Finding which ticks are unsettled is only tested.
- Each destination's number of recoveries and their lengths follow from those ticks.

**Probes**
- They're sent once at each tick from the first measured tick onward, after that tick's round.
- Each follows that tick's next hops, at that tick's latencies, and is counted for its own sender as exactly one of delivered, looped and dropped.
- No extra delay is negative. Its size, which routers send a probe, and adding up a router's probes over a run are only tested.

**The choice**
- `choose` runs each setting with each seed, through the same emulation as `run`, so a setting's figures don't depend on which others are tried.

The rest of the choice is proved given each router's counts in those runs, which are only tested.
- Each setting's totals, worst figures, worst run and verdict are right.
- With the chosen setting, no router loses more than `--max-lost` of its probes in any run, and no run's mean extra delay is above `--max-extra`, before any rounding.
- No other setting that's `ok` has fewer flaps, and ties go as this page says.
- A setting is chosen whenever any is `ok`.

The compiler checks that the program uses no clock, no random numbers and no environment variables, and that the emulation has no input but the mesh and the options.

## What's only tested

Many of these are compared with a slow, plain *model* of a whole run, which shares only the file's reader and the links' latencies with the program.

| What | How it's tested |
|-|-|
| All that's printed, and the summary's totals and rounding | Whole runs, with and without `--failover`, are compared line by line with the model. The tables of `compare`, `choose` and `latencies` are compared with known ones. |
| That routes end up on the shortest paths | Calm meshes are compared with their shortest paths. |
| `converge`, the first measured tick, and which ticks are settled | The model checks all three. Other tests check that the seed, the drift, the outages and `--failover` don't change `converge`, and that every setting is sent as many probes. |
| Each router's counts of probes, and their extra delay | The model sends each probe a hop at a time, finds the cheapest ways by another method, and has to reach the same counts and delays for each router over a whole run. |
| That `compare` and `choose` count the flaps and loops that `run` does | They're compared with each other, with other settings tried and other routers probed, and with and without `--failover`. |
| That the other options take effect | Examples try `choose`'s `--margins`, `--hold-downs` and `--to`, and all the options of `compare` and `latencies`. |
| The noise | Tests check that each link follows its own, and that it's smooth, stays within `drift`, and swings and peaks as often as this page says. |
| That a file and a seed give the report that earlier releases gave | Some latencies, the examples above and a large mesh's report are compared with recorded ones. |
| That long outage lists and long hold-downs stay fast | One run has 300,000 outages, and the still mesh is given a hold-down of nearly 10^12 ticks. |
| Reading the file and the options, the exit codes, and which of two equal paths wins | Each has its own examples. |
