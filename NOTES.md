# Notes

## Open questions about the spec
- **Should a save work under a tight `ulimit -d` or `-v`?** There it now fails with 4 unless the limit is about three times what the run needs. Writing the file in pieces would take next to no memory. But that a saved sweep reads back would then only be tested, since the proof needs the JSON library to write the whole text. I kept the proof.

The owner has settled these:
- **No slack is 1 ns.** Linux takes a written 0 to mean "go back to the default", which is usually 50 µs.
- **With no measured baseline probe, nothing is judged,** and the exit code is 3. The report still shows the overshoots.
- **The baseline delay is the largest overshoot with no slack,** over all intervals, with no margin. So a healthy machine may still exit with 1.
- **These limits stay as README.md gives them:** a slack that's changed and put back during the sleeps isn't noticed, nor is a copy of a sweep with every measured probe edited. Stet's runtime can exit with 1 if it has too few descriptors to start, and exits with 102 if it runs out of memory.
- **A baseline probe may print one line** between its planned sleeps and its extra ones.
- **A saved file is checked one value at a time.** So sleeps that overlap, a wakeup before its deadline, any whole number as a pid, and probes that no one plan would call for are all accepted, and a probe or a sleep that someone has edited out isn't missed. The other limits on saved files, here and in README.md, stay too.

## Rules that must always hold
1. No probe starts a timed sleep until its slack has been written and read back. The runner never changes that slack afterward.
2. A probe whose slack couldn't be set is reported, and is never measured.
3. Overshoot is the wake time minus the intended deadline, in whole nanoseconds.
4. A wakeup is flagged exactly when its overshoot exceeds its granted slack plus the baseline delay.
5. The baseline delay counts every wakeup of every measured probe that was granted no slack, and no other. That holds in a report of one interval too, so a wakeup is late there exactly when the whole report lists it.
6. Every probe that was launched appears once in the report, as measured, failed or killed at its timeout. A report of one interval has each probe with that interval once, and no other.
7. A sleeping probe does nothing else, and the runner doesn't poll for it, since that would be measured as delay. Outside any timed span, a baseline probe may say that its planned sleeps are over, and check whether to stop before an extra sleep. The runner writes no file while probes sleep.
8. No measured baseline probe stops sleeping while a probe with slack is still sleeping.
9. Every sweep ends, and no probe is killed for another's slowness. A probe that finishes its sleeps in time is never killed because the runner is slow or stalled.
10. Without `--interval`, `report` gives byte for byte the report that the saved run printed, with the same verdict.
11. In `combine`, a wakeup is late exactly when its own sweep's report lists it. No sweep's baseline delay affects another's.
12. No part of a sweep ever passes for a whole one. A saved file appears whole or not at all, and never replaces a file.
13. A sweep can't confirm itself: no measured probe is ever counted from two files. `combine` refuses two that share one, or that have all the same values.
14. A probe has the same number however its sweep is shown.
15. A report of one interval always says so in its first line.
16. With 10 MB more than a run needs without `--save`, that option never costs the report. Neither lost output nor a slow reader costs the save.

## Other rules
- Each sleep's deadline is the monotonic clock just before it, plus the interval. So one late wakeup doesn't make the next one late.
- No probe sleeps until all have started and been given their slack, and none reports or exits by itself until all have finished sleeping.
- Baseline probes are due to stop once the runner has heard that every probe with slack has finished its sleeps, failed or been killed. So they take more extra sleeps if the runner is stalled then.
- A baseline probe's timeout covers its planned sleeps, and doesn't run during the extra ones. It starts again once the probe has taken its planned sleeps and is due to stop.
- Baseline probes sleep on while the runner holds an advisory lock on one byte of /proc/version. They fail if that file can't be opened or locked, and are killed if another program keeps that byte locked. Either way, the reason says that another program has locked it, if that's so. For a killed probe, the runner looks one interval before its timeout and at its timeout, so a lock that only exists in between isn't named.
- While the probes sleep, the runner has a nice value of -20, so that baseline probes which fill the CPUs can't keep it from stopping them. The probes keep the value that it was started with.
- A probe is killed if it isn't ready 10 s after the last one was launched, or takes 10 s more than its timeout to send its report. A baseline probe has that long for each piece of its report, which extra wakeups can make any length. Time spent waiting for other probes doesn't count.
- A probe's timeout starts within 40 ms after all have been told to go. A sleeping probe is killed 40 ms after the runner finds it overdue, unless its pipe holds something that the runner hasn't read. One that's starting or reporting is only killed once the runner has heard nothing from any probe for 40 ms. One that overruns but finishes before it's killed is measured.
- The runner sets its own slack to 50 µs before it launches any probe, so they inherit that until they're given their own.
- A probe is measured in full or not at all. The wakeups of one that failed or was killed aren't used.
- A slack that reads back as any other value counts as not set. So does a real-time process's, whatever its entry shows, and its reason and the log name the policy. So every probe fails if the runner has a real-time scheduling policy, which they inherit unless it's set to reset on fork.
- If /proc belongs to another pid namespace than the runner's, no slack is written, and every probe fails.
- Each slack is read back again once all the probes have slept. A probe whose slack has changed is reported as failed. A change that's undone before then isn't noticed.
- A probe whose slack couldn't be set or read back is also logged on standard error.
- Each probe takes four of the runner's descriptors. Those that don't fit are reported as failed, and the rest are still measured.
- A fraction of a nanosecond in a plan is dropped.
- A planned slack of 0 or 1 ns is the baseline, and a value that's listed twice counts once.
- A plan is refused if it has an unknown name, a slack or an interval of over 10^18 ns (31 years), a timeout under 1 ms or of 2^63 ns or more, or more probes than Linux has pids.
- Medians and percentiles go by nearest rank. A late wakeup's `excess_ns` is its overshoot minus its slack and the baseline delay.
- If the runner is interrupted, its probes are killed and there's no report. Nor is there a saved file, unless it was already whole. A save that is interrupted, or runs out of memory as it writes, can leave a hidden temporary file beside it.
- `--save` finds out whether its file can be created by making a hidden one beside it, and removing that before any probe is launched. Any name that's taken counts as existing, even a link that leads nowhere. If the name is taken during the sweep, the save fails.
- A sweep is saved after its report is made, and before that's printed. So a run that hasn't the memory for its report saves nothing. Exit code 4 outranks the verdict's.
- In a saved file, a slack is from 1 to 10^18 ns, an interval is a whole number of microseconds from 1,000 to 10^18 ns, and a time is from 0 to 2^62 ns. Every probe needs its `pid`, and nothing else may be null. An unknown or repeated name is refused. A number from 2^53 up may be in quotes, which is how JavaScript keeps it exact.
- Two sweeps have the same values if they have the same probes in the same order, pids included. A null pid is the same as another. `combine` reads its files in order, and stops at the first that it refuses.
- `report --interval` checks its TIME before it reads the file, and then checks the whole file, including the probes that it won't show. If the option is given twice, the last one counts.
