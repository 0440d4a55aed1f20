# Reviews

## 2027-01-07, at 99e920a

**No bug found.** Three gaps are listed below for the owner.

### What was tried
- A separate model, written for this review, on 2,000 random meshes of 2 to 9 routers. They had ties, links that cost 0 or 1000000 ms, overlapping outages, partitions, names such as `link` and `base=1`, runs of 0 to 90 ticks, hold-downs longer than the run, and the largest seeds, with and without `--failover` and `--to`. The model took only its latencies from the program. Every line of `run`, `compare` and `choose` matched, and so did `choose`'s exit code.
- The 24 given cases, and README.md's examples of `run`, `compare` and `choose`. All matched.
- Odd numbers, outages and Unicode names, a file that isn't UTF-8, a folder, a link, a pipe, the program's own output as its input, and repeated, empty or misplaced options. Each was read sensibly, or refused with a message.
- The noise, on 1,000 links at once and at periods from 10 to 10^12. It stays within `drift`, differs between links, and swings and peaks as often as README.md says.
- Size: a grid of 1,024 routers, a star of 1,000, a chain of 500, a full mesh of 100, 179,700 loops in one run, a million ticks and `--runs 10000`. Nothing panicked, and time and memory were near README.md's figures.

### For the owner to decide
Each of these does what README.md says, and each could still hurt a user. The worst is first.

**1. `choose` can advise a long hold-down because it never probed the harm.** Probes begin at the setting's own `converge`, and a hold-down can push that back by its whole length. So the rows are judged on different ticks.

    router a b c e d s
    link a d base=9
    link a b base=3
    link b d base=3
    link a c base=1
    link c e base=1
    link e d base=1
    link s d base=1 down=10 down=100

`choose FILE --margins 0 --hold-downs 0,10,400 --to d` advises `--hold-down 400`, with 0.235% lost, over hold-down 0, which loses nothing. Yet `run FILE --hold-down 400` shows that `s` has no route to `d` from tick 10 to tick 409, while its link is down for only 2 ticks. That would be about 8% of the run's probes, against a limit of 1%. It's missed because `converge` is 403. The only hint is the lower count in `probes`. Should every row be probed over the same ticks, or `choose` warn when they differ much?

**2. `--failover` doesn't fail over during the hold-down of an earlier flap.** This is NOTES.md's open question. The ticket's only exception is "if no path is on offer", so the program does less than its plain words ask, in order to keep rule 7.

    router a b c d
    link a d base=1 down=20..99
    link a b base=1 down=22..99
    link b d base=1
    link a c base=2
    link c d base=2

`run FILE --ticks 100 --hold-down 10 --failover` prints `tick 22  flap  a to d: lost (link down): via b => no route`. The route stays empty until tick 32, though `c` offers a sound path of 4 ms throughout. A move during the cold start is a flap too, so even a first outage can meet this. `choose` counts those drops, which is what the ticket complained of. Should a lost path be replaced even in hold-down?

**3. The limit on loss is on all probes together, so one router can be cut off in a setting that's `ok`.** Join `gw` to each of `r0` to `r149`, and `r0` to `r1`, all with `base=1`, and give `gw r0` the outage `down=100..101`. `choose FILE --margins 0 --hold-downs 900 --to gw` calls that setting `chosen`, with 0.602% lost. But `r0` loses every probe from tick 100 to the end, which is 90% of its own. Should there be a figure for the worst router?
