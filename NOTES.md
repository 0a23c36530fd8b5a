# Notes

There are no open questions about the spec.

## Rules that must always hold
1. No probe starts a timed sleep until its slack has been written and read back. The runner never changes that slack afterward. A probe whose slack couldn't be set is reported, and is never measured.
2. Overshoot is the wake time minus the intended deadline, in whole nanoseconds.
3. A wakeup is flagged exactly when its overshoot exceeds its granted slack plus the baseline delay. That delay is the largest overshoot of any measured probe that was granted no slack, at any interval, with no margin.
4. Every probe that was launched appears once in the report, as measured, failed or killed at its timeout.
5. A sleeping probe does nothing else, and the runner neither polls for it nor writes a file, since that would be measured as delay. Outside any timed span, a baseline probe may say in one line that its planned sleeps are over, and check whether to stop before an extra sleep.
6. No measured baseline probe stops sleeping while a probe with slack is still sleeping.
7. Every sweep ends. A probe that finishes its sleeps in time is never killed, however slow the other probes are, and even if the runner is slow or stalled.
8. A saved sweep reads back as it was, so without `--interval`, `report` gives byte for byte the report that the run printed, with the same verdict.
9. No part of a sweep ever passes for a whole one. A saved file appears whole or not at all, and never replaces a file.
10. With 10 MB more than a run needs without `--save`, that option never costs the report. Neither lost output nor a slow reader costs the save.
11. A report of one interval says so in its first line. It has each probe with that interval once, under the same number as in the whole report, and no other. It keeps the whole sweep's baseline delay, so a wakeup is late there exactly when the whole report lists it.
12. In `combine`, a wakeup is late exactly when its own sweep's report lists it. No sweep's baseline delay affects another's.
13. A sweep can't confirm itself: no measured probe is ever counted from two files. `combine` refuses two that share one, or that have all the same values.

## Other rules
**Plans**
- No slack means 1 ns, since Linux takes a written 0 to mean "go back to the default". So a planned slack of 0 or 1 ns is the baseline.
- A fraction of a nanosecond is dropped, and a value that's listed twice counts once.
- A plan is refused if it has an unknown name, a slack or an interval of over 10^18 ns (31 years), a timeout under 1 ms or of 2^63 ns or more, or more probes than Linux has pids.

**Running a sweep**
- No probe sleeps until all have started and been given their slack, and none reports or exits by itself until all have finished sleeping.
- Each sleep's deadline is the monotonic clock just before it, plus the interval. So one late wakeup doesn't make the next one late.
- A slack is read back when it's set, and again once all the probes have slept. If it can't be set or read, or reads back as any other value, the probe fails and is logged on standard error.
- A real-time process's slack counts as not set, whatever its entry shows, and its reason and the log name the policy. So every probe fails if the runner has a real-time scheduling policy, which they inherit unless it's set to reset on fork.
- If /proc belongs to another pid namespace than the runner's, no slack is written, and every probe fails.
- The runner sets its own slack to 50 µs before it launches any probe, so they inherit that until they're given their own.
- While the probes sleep, the runner has a nice value of -20, so that baseline probes which fill the CPUs can't keep it from stopping them. The probes keep the value that it was started with.
- Each probe takes four of the runner's descriptors. Those that don't fit are reported as failed, and the rest are still measured.
- Baseline probes sleep on while the runner holds an advisory lock on one byte of /proc/version. They're due to stop once it has heard that every probe with slack is over, so they take more extra sleeps if it's stalled then.
- Baseline probes fail if /proc/version can't be opened or locked, and are killed if another program keeps that byte locked. Either way, the reason says that another program has locked it, if that's so. For a killed probe, the runner looks one interval before its timeout and at its timeout, so a lock that only exists in between isn't named.
- If the runner is interrupted, its probes are killed and there's no report. Nor is there a saved file, unless it was already whole.

**Timeouts**

A probe is killed if it takes too long over any one stage. Time spent waiting for other probes doesn't count, and a probe that overruns but finishes before it's killed is measured.

| Stage | It has | Counting from |
|-|-|-|
| Getting ready | 10 s | When the last probe was launched |
| Its planned sleeps | Its timeout | Within 40 ms after all have been told to go |
| Stopping, for a baseline probe | Its timeout | When it has taken its planned sleeps and is due to stop |
| Reporting | Its timeout plus 10 s | When it's asked. A baseline probe has that long for each piece of its report, which extra wakeups can make any length |

A sleeping probe is killed 40 ms after the runner finds it overdue, unless its pipe holds something that the runner hasn't read. One that's getting ready or reporting is only killed once the runner has heard nothing from any probe for 40 ms.

**Reports**
- A probe is measured in full or not at all. The wakeups of one that failed or was killed aren't used.
- With no measured baseline probe, nothing is judged, and the exit code is 3. The report still shows the overshoots.
- Medians and percentiles go by nearest rank.

**Saved sweeps**
- `--save` finds out whether its file can be created by making a hidden one beside it, and removing that before any probe is launched. Any name that's taken counts as existing, even a link that leads nowhere. If the name is taken during the sweep, the save fails.
- A sweep is saved after its report is made, and before that's printed. So a run that hasn't the memory for its report saves nothing. Exit code 4 outranks the verdict's.
- A save that is interrupted, or runs out of memory as it writes, can leave a hidden temporary file beside its own.
- In a saved file, a slack is from 1 to 10^18 ns, an interval is a whole number of microseconds from 1,000 to 10^18 ns, and a time is from 0 to 2^62 ns. Every probe needs its `pid`, and nothing else may be null. An unknown or repeated name is refused. A number from 2^53 up may be in quotes, which is how JavaScript keeps it exact.
- A saved file is checked one value at a time. So sleeps that overlap, a wakeup before its deadline, any whole number as a pid, and probes that no one plan would call for are all accepted, and a probe or a sleep that someone has edited out isn't missed.
- `report --interval` checks its TIME before it reads the file, and then checks the whole file, including the probes that it won't show. If the option is given twice, the last one counts.
- Two sweeps have the same values if they have the same probes in the same order, pids included. A null pid is the same as another. `combine` reads its files in order, and stops at the first that it refuses.
