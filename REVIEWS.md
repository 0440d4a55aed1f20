# Reviews

## 2027-01-07, at 99e920a

**No bug found.** Three gaps are listed below for the owner.

### What was tried
- A separate model, written for this review, on 2,000 random meshes of 2 to 9 routers. They had ties, links that cost 0 or 1000000 ms, overlapping outages, partitions, names such as `link` and `base=1`, runs of 0 to 90 ticks, hold-downs longer than the run, and the largest seeds, with and without `--failover` and `--to`. The model took only its latencies from the program. Every line of `run`, `compare` and `choose` matched, and so did `choose`'s exit code.
- The 24 given cases, and README.md's examples of `run`, `compare` and `choose`. All matched.
- Odd numbers, outages and Unicode names, a file that isn't UTF-8, a folder, a link, a pipe, the program's own output as its input, and repeated, empty or misplaced options. Each was read sensibly, or refused with a message.
- The noise, on 1,000 links at once and at periods from 10 to 10^12. It stays within `drift`, differs between links, and swings and peaks as often as README.md says.
- Size: a grid of 1,024 routers, a star of 1,000, a chain of 500, a full mesh of 100, 179,700 loops in one run, a million ticks and `--runs 10000`. Nothing panicked, and time and memory were near README.md's figures.

### For the owner to decide
Each of these does what README.md says, and each could still hurt a user. The worst is first.

**1. `choose` can advise a long hold-down because it never probed the harm.** Probes begin at the setting's own `converge`, and a hold-down can push that back by its whole length. So the rows are judged on different ticks.

    router a b c e d s
    link a d base=9
    link a b base=3
    link b d base=3
    link a c base=1
    link c e base=1
    link e d base=1
    link s d base=1 down=10 down=100

`choose FILE --margins 0 --hold-downs 0,10,400 --to d` advises `--hold-down 400`, with 0.235% lost, over hold-down 0, which loses nothing. Yet `run FILE --hold-down 400` shows that `s` has no route to `d` from tick 10 to tick 409, while its link is down for only 2 ticks. That would be about 8% of the run's probes, against a limit of 1%. It's missed because `converge` is 403. The only hint is the lower count in `probes`. Should every row be probed over the same ticks, or `choose` warn when they differ much?

**2. `--failover` doesn't fail over during the hold-down of an earlier flap.** This is NOTES.md's open question. The ticket's only exception is "if no path is on offer", so the program does less than its plain words ask, in order to keep rule 7.

    router a b c d
    link a d base=1 down=20..99
    link a b base=1 down=22..99
    link b d base=1
    link a c base=2
    link c d base=2

`run FILE --ticks 100 --hold-down 10 --failover` prints `tick 22  flap  a to d: lost (link down): via b => no route`. The route stays empty until tick 32, though `c` offers a sound path of 4 ms throughout. A move during the cold start is a flap too, so even a first outage can meet this. `choose` counts those drops, which is what the ticket complained of. Should a lost path be replaced even in hold-down?

**3. The limit on loss is on all probes together, so one router can be cut off in a setting that's `ok`.** Join `gw` to each of `r0` to `r149`, and `r0` to `r1`, all with `base=1`, and give `gw r0` the outage `down=100..101`. `choose FILE --margins 0 --hold-downs 900 --to gw` calls that setting `chosen`, with 0.602% lost. But `r0` loses every probe from tick 100 to the end, which is 90% of its own. Should there be a figure for the worst router?

## 2027-01-07, a second review, at 1ee63a1

**No bug found.** Three more gaps are listed below for the owner. The three above are still open.

### What was tried
- Larger and longer runs than above, against a new model that carries whole paths: 300 random meshes of 10 to 40 routers, for 150 to 400 ticks, with 880,864 flaps and 5,633 loops in all. It took only its latencies from the program. Every event line and summary of `run` matched, and so did `choose`'s figures for the same seed.
- The noise's independence. 40 links don't move together, nor do seeds 1 and 2. There's no tick at which 2,000 links return to their bases at once, and one link didn't repeat itself in 2,000,000 ticks.
- The surroundings: 1, 2 and 4 cores, an empty environment and a slow reader all give the same report. A closed output, or a limit on its size, gives exit 3. A file's name may hold a newline or a byte that isn't UTF-8.
- Damaged files: the same content twice, two lines joined, a byte order mark in the middle, and NULs or Ctrl-Z at the end. Each is refused with its line. Names with no-break spaces or Persian joiners work, and an escape code isn't echoed in an error.
- Other kinds of size: 10,000 settings, a full mesh of 250, a ring of 300 links of 1000000 ms, 3,000 routers with one link, and `latencies` on 179,400 links and on a hub of 50,000. The large meshes ran for 10 to 400 ticks, and nothing took over 22 seconds. `choose` takes no more memory for a million ticks than for 10,000. When every link of a grid of 1,024 fails at once, memory peaks at 217 MB, where README.md gives 120 for an ordinary run.

### For the owner to decide
None of these breaks a stated rule, and each could still mislead a user. The worst is first.

**4. `recover-mean` can rank the longest hold-down best, when no destination ever settles with it.** This makes a 7 × 7 grid with uneven bases:

    awk 'BEGIN { for (i = 0; i < 49; i++) print "router r" i
      for (i = 0; i < 49; i++) {
        if (i % 7 < 6) print "link r" i, "r" (i + 1), "base=" (1 + i * 7 % 30), "drift=8"
        if (i < 42) print "link r" i, "r" (i + 7), "base=" (1 + i * 11 % 30), "drift=8" } }'

`compare FILE --margins 0 --hold-downs 100,300,450` gives a `recover-mean` of `894.0+`, `694.0+` and `544.0+`. README.md says to rank by that column, and that lower is better, so 450 wins. But each figure is just the 1,000 ticks less the row's `converge`. With `--ticks 10000` the first two change places, at `8814.4+` and `9694.0+`. Hold-down 300 also came out ahead of 100 on 31 of 40 such grids with random bases. The `+` is no help, since hold-down 0 has it too, with `3.7+`. It's the same late start as in gap 1, in another column. Should every row count from the same tick, or README.md say not to rank rows whose recoveries fill the run?

**5. A second `--to` silently replaces the first.** Someone with two destinations that matter could well name both.

    choose examples/valley.mesh --margins 0,2,5,20 --to gateway --to clinic

That advises `--margin 20`, and exits with 0. Only `clinic` was probed, and the report doesn't say so. For `gateway` that margin is `slow`, at 2.594 ms against a limit of 1, and with the two options swapped the advice is `--margin 5`. A repeated `--margins` likewise drops the earlier list, though there the table shows it. Should a second `--to` be refused, or add a destination?

**6. The limit on hops can take away a route that would have worked, so a router with no links changes the drops.** README.md names this gap ("that loop may have broken since"), but otherwise warns only that loops last longer in a larger file.

    router gw a leaf b c
    link gw a base=1 down=23
    link gw b base=10
    link a leaf base=2
    link a b base=2
    link a c base=5
    link b c base=1

`run FILE --hold-down 10 --failover` prints `tick 24  flap  leaf to gw: lost (too many hops): via a => no route`, and `leaf` has no route until tick 34. Yet at tick 24 the next hops lead from `a` through `c` and `b` to `gw`, with no loop. Add the line `router spare`, and `leaf` never loses its route: `unrouted` goes from 10 to 0, and `flaps` from 22 to 20. Should the limit be fixed or a setting after all, or README.md say that the number of routers also affects flaps and drops?
