# Slack Sweep Runner

Checks whether Linux timer slack costs only the slack that you grant. It launches many sleeping probe processes at once, sets each one's slack in `/proc/PID/timerslack_ns`, and lists every wakeup that came later than its slack plus the scheduling delay of probes with no slack.

## Running it
Building it needs a C compiler. The runner is `tmp/main`, and the program `tmp/probe` and the folder `tmp/main.foreign` have to stay beside it. Run it as root, since setting another process's slack takes CAP_SYS_NICE.

    stet build
    stet build src/probe/main.stet -o tmp/probe
    echo '{"slacks": ["50us", "1ms", "10ms"], "intervals": ["1ms", "20ms"], "probes": 2, "wakeups": 50}' > tmp/plan.json
    tmp/main run tmp/plan.json

| In the plan | Meaning | Default |
|-|-|-|
| `slacks` | The slack values to try, in `ns`, `us`, `ms`, `s`, `m` or `h`. A baseline with no slack is always added | |
| `intervals` | The lengths of sleep to try, in whole microseconds | |
| `probes` | How many processes to launch for each pair of a slack and an interval | 1 |
| `wakeups` | How many times each probe sleeps. A baseline probe may sleep more often, as below | 100 |
| `timeout` | How long a probe may take over those sleeps before it's killed | 2 × wakeups × (interval + slack + 1 ms) + 10 s |

The report begins like this. A table of the late wakeups follows if there are any, and then a line for each probe.

    Probes: 16 measured, 0 failed, 0 killed
    Baseline delay: 168636 ns, the largest overshoot with no slack (1 ns)
    Late wakeups: 0

    Overshoot by slack
    slack_ns  probes  wakeups  min_ns  median_ns    p99_ns    max_ns  late
           1     4/4     2820    6237      28456     63830    168636     0
       50000     4/4      200   38408      78411    108025    114687     0
     1000000     4/4      200   22812     985252   1051039   1060946     0
    10000000     4/4      200  124627    7986839  10047440  10075020     0

`probes` is how many were measured, out of how many were planned. Probes compete for the CPUs, so thousands of them raise the baseline delay. The run's worst delay can hit any probe, so a few late wakeups are common on a healthy machine. Look at their `excess_ns`, which is the overshoot minus the slack and the baseline delay, and combine several sweeps as below, before you blame slack.

| Exit code | Meaning |
|-|-|
| 0 | Every probe was measured, and no wakeup was late |
| 1 | Every probe was measured, and some wakeup was late |
| 2 | The plan or the command line is wrong, the file for `--save` exists or can't be created, or `main.foreign` is missing |
| 3 | Some probe failed or was killed |
| 4 | The report couldn't be written, or the sweep couldn't be saved |
| 102 | It ran out of memory, other than in a save, and there's no report. This goes for `report` and `combine` too |

With too few descriptors to start, Stet's runtime exits with 1, 2 or 102, and there's no report. `ulimit -n 8` gave 1 here, so **don't take a 1 without a report for a late wakeup.**

On an idle machine, a probe that's still in its planned sleeps is killed within 250 ms after its timeout, whatever the other probes do and whatever slack the runner inherits.

## Saving a sweep
`run PLAN --save FILE` also saves the sweep as JSON, whatever its verdict. The file is written once the probes have ended. It appears whole or not at all, and never replaces a file. If the save fails, even for lack of memory, the report is still printed. Apart from spacing, it looks like this:

    {"probes": [
     {"pid": 71, "slack_ns": 1, "interval_ns": 1000, "sleeps": [[5000, 6300]]},
     {"pid": null, "slack_ns": 50, "interval_ns": 1000, "failed": "it couldn't be started"}]}

Probes are in the report's order. Each has `sleeps`, with every sleep's start and wake time in nanoseconds, or else `failed` or `killed`, with the report's words. The times can pass 2^53, so plot them with a reader that keeps whole numbers exact.

`report FILE` prints that sweep's report again, byte for byte, and exits with its verdict's code.

## Showing one interval
"Overshoot by slack" pools every interval, so the shortest one supplies most of the baseline's wakeups. `report FILE --interval TIME` shows only the probes with one interval. TIME is written as in a plan, so `20ms` and `20000us` mean the same.

    tmp/main run tmp/plan.json --save tmp/saved.json > /dev/null
    tmp/main report tmp/saved.json --interval 20ms

The report begins like this:

    Interval: 20000000 ns, 8 of 16 probes
    Probes: 8 measured, 0 failed, 0 killed
    Baseline delay: 2100501 ns, the largest overshoot with no slack (1 ns)
    Late wakeups: 0

    Overshoot by slack
    slack_ns  probes  wakeups  min_ns  median_ns    p99_ns    max_ns  late
           1     2/2      140    7993      38275    104640    443019     0
       50000     2/2      100   31548      82467    212175    301840     0
     1000000     2/2      100   62585    1035024   1123711   2258704     0
    10000000     2/2      100  261836    8421020  10070414  10083231     0

The counts and the tables cover just those probes, which keep their numbers. **The baseline delay is still the whole sweep's,** so a wakeup is late here exactly when the whole report lists it. It may come from a probe that isn't shown, as it does above.

The exit code is 3 if a probe that's shown failed or was killed, or if there's no baseline delay, else 1 if a late wakeup is shown, else 0. It's 2, with no report, if no plan could have TIME as an interval, or if no probe in the file has it. In that last case, the message lists the intervals that the file does have.

## Combining sweeps
One sweep can't tell a fault from chance, so save several and judge them together. Their plans may differ.

    for n in 1 2 3 4 5; do tmp/main run tmp/plan.json --save tmp/sweep$n.json > /dev/null; done
    tmp/main combine tmp/sweep?.json

That prints:

    Pairs: 0 late, 0 sometimes, 8 on time, 0 unknown

    Sweeps
    sweep  probes  baseline_ns  late  file
        1   16/16      2381152     0  tmp/sweep1.json
        2   16/16       402715     0  tmp/sweep2.json
        3   16/16       784677     0  tmp/sweep3.json
        4   16/16       678513     0  tmp/sweep4.json
        5   16/16       858602     0  tmp/sweep5.json

    Overshoot by pair
    slack_ns  interval_ns  wakeups  median_ns    max_ns   full  late  late_sweeps  verdict
           1      1000000    12974      33177   2381152  12974     0          0/5  on time
           1     20000000      684      47660    777166    684     0          0/5  on time
       50000      1000000      500      80157    431247    484     0          0/5  on time
       50000     20000000      500      83191    605380    493     0          0/5  on time
     1000000      1000000      500     923062   1465692    181     0          0/5  on time
     1000000     20000000      500    1038149   2268754    313     0          0/5  on time
    10000000      1000000      500    7700326  11336107     97     0          0/5  on time
    10000000     20000000      500    8325083  10243233    132     0          0/5  on time

A sweep *judges* a pair of a slack and an interval if it has a baseline delay and a measured probe of that pair. Only those sweeps count in the pair's row, each with its own baseline delay. `full` counts the wakeups that overshot by at least the slack, which shows whether it was ever used up. `late_sweeps` is how many sweeps had a late wakeup, out of how many judge the pair.

| Verdict | Meaning |
|-|-|
| `unknown` | Fewer than two sweeps judge the pair |
| `late` | All that judge it had a late wakeup |
| `sometimes` | Some did |
| `on time` | None did |

The exit code is 3 if any pair is `unknown`, else 1 if any is `late`, else 0. **Chance can still give `late`,** though less often with more sweeps.

`report` and `combine` launch nothing and need no privileges. They exit with 2 and print no report if a file can't be read or isn't a whole sweep. They exit with 4 if their output is lost.

So that a sweep can't confirm itself, `combine` also exits with 2, naming both, if two files have all the same values or share a measured probe. That's one with the same pid, slack, interval and sleeps, wherever it is in each. A failed or killed probe doesn't count, nor does one that's repeated within a file. **A copy with every measured probe edited isn't noticed.**

A wakeup takes 30 to 40 bytes in the file, so about 125 MB for a probe that sleeps for an hour at 1 ms. It takes about 65 bytes of memory while its sweep is saved and 55 while it's read, and `combine` keeps 16 of those. `--interval` can raise the 55 to 65, since it copies the probes that it shows. Five such sweeps of four probes each were combined here in 9 s and 1.7 GB.

**Under `ulimit -d` or `-v`, a save needs a far higher limit than its run,** since Stet's runtime stops it once about a third of the limit is in use. A sweep of 3 million wakeups ran here under 220 MB, and was saved under 700 MB. In between, it printed its report and exited with 4.

## The baseline's extra wakeups
After its planned wakeups, a baseline probe goes on sleeping at its own interval until every probe with slack has finished its sleeps, failed or been killed. Then it finishes the sleep that it's in. So a stall late in the sweep counts toward the baseline delay too. Extra wakeups count like any others, and never get a probe killed. Once it's due to stop, it has its timeout again to do so.

This has costs:
- **Memory grows with the extra wakeups,** by about 16 bytes each in the probe and 50 in the runner, with no limit. One baseline probe at 1 ms takes about 240 MB an hour, and one at 1 us took over 10 MB a second here.
- **They can end another probe's slack early,** since Linux fires any timer that's within its slack whenever that CPU wakes. So overshoots can be smaller than on a quiet machine.
- Baseline probes with short intervals keep the CPUs busy for the whole sweep. If they fill them, the baseline delay can reach a second, which hides any smaller lateness.
- A sweep may last one interval longer.

## What's proved
**Slack**
- A slack only counts as granted once it has been written, and then read back with the same value. The runner only tells a probe to go after that, and only counts such a probe as measured.
- A probe is only asked for its report once its slack has been read back again, with the same value.
- The only slack that's ever written to a process's entry is the one that the report shows beside its pid. So the runner never takes back a slack that it has granted.
- A probe starts no timed sleep until it has read the line "go". Each sleep is one request for exactly its interval, between two readings of the clock.

**How long probes sleep**
- A measured probe with slack has exactly its planned wakeups, and a measured baseline probe has at least that many.
- The runner holds a lock to keep the baseline probes sleeping. They take an extra sleep only after finding it held, and stop only after finding it gone. The step that gives up the lock only runs once every probe with slack that was told to go is done, has ended or has been killed. That nothing drops the lock sooner, and that each baseline probe is told to watch it, is only tested.
- The step that kills overdue probes only kills one whose own deadline has passed, and only after finding nothing unread in its pipe. Setting the deadlines, waking for the earliest, knowing which pipe is its own, and how soon the kill comes are only tested.

**Late wakeups**
- Overshoot is the reported wake time minus the deadline, which is when the sleep began plus its interval.
- The baseline delay is the largest overshoot among all the wakeups of the measured probes with no slack.
- If there's a baseline delay, the table of late wakeups has a row for exactly those that overshot by more than their slack plus that delay, however many they are. Each row has the right probe, slack, interval, wakeup, overshoot and excess, and the count at the top is the number of rows.

**Probes and exit codes**
- Each probe has a number of its own, one result, and one row in the table of probes, which says whether it was measured, failed or killed. The three counts at the top agree with those rows.
- A good `run` command line runs the sweep, and then exit codes 0, 1 and 3 mean that the whole report was written, and that any save succeeded. It's 3 exactly if a probe wasn't measured or there's no baseline delay, and otherwise 1 exactly if a wakeup was late. A sweep whose report can't be written or whose save fails exits with 4. A plan or a file for `--save` that's refused exits with 2 and launches nothing.

**Saved sweeps**
- With `--save`, the file is tried before any probe is launched, and the save is made after the sweep, even if the report is lost. The report is printed even if the save fails. That a save which runs out of memory only fails, and doesn't end the runner, is only tested.
- What's saved reads back as exactly the results that the run's report was made from. `report` makes its report and its verdict from what it reads, with the same code as the run. So without `--interval` they're the same, if the file is unchanged.
- A sweep is only ever saved by the library's call for a new file. That this call is all or nothing, and replaces no file, is only tested. So is that trying the file before the sweep creates and replaces nothing.
- `report` and `combine` launch nothing. If they refuse a file, they exit with 2 and print nothing on standard output, and if their output is lost, they exit with 4. Which files they refuse is only tested, except that `combine` never takes two that have the same values or share a measured probe.

**One interval**
- With `--interval`, the first line gives that interval, how many probes have it and how many the sweep has. Without it, the report begins with the counts of probes.
- The table of probes and the counts of probes cover exactly those with that interval, in their order and with the numbers that they have in the whole report. The table of late wakeups and its count cover exactly those probes' rows of the whole report.
- The exit code is as described above, by the whole sweep's baseline delay. So no interval of a sweep that passes is called late or incomplete, and none passes if one of its own probes was late or wasn't measured.
- A sweep that can be read is refused exactly if none of its probes has the interval. Reading TIME, and the message with its list of intervals, are only tested.

**Combined sweeps**
- Every pair in any of the sweeps has a row. Its `late` counts exactly the pair's wakeups that their own sweeps' reports list, and its `late_sweeps` counts the sweeps that list one, out of those that judge it.
- Each verdict and the exit code follow from those counts, as described above. So a pair is only `late` if at least two sweeps judge it and each lists a late wakeup of it, and only `on time` if no sweep lists one.

**Where the proofs stop**
- They begin at `main`. Stet's runtime can end the program before that, as when it has too few descriptors to start. It also ends one that runs out of memory.
- They take Linux's answers as given: the pids, the clock, and what /proc holds. If another program changes a probe's slack and puts it back before the sleeps are over, the runner doesn't notice.
- The write to /proc is a short C function, src/slack_syscalls.c. It's proved to be given the right pid and slack. Another there sets the runner's own slack. They run inside the runner, so the proofs assume that they behave.
- They cover what's in the rows of the tables of late wakeups, probes and pairs. A library function lines those up in columns. That it prints every row is only tested, with up to 12,000 rows, and so are the columns' headings.
- On a disk that has neither hard links nor a rename that refuses to replace, the library looks and then renames. There a save could replace a file that was made just then.
- They don't say that a sweep ends, or that a healthy probe gets measured.

## What's only tested
- That the files which are read and saved are the ones that the command line names.
- Reading the plan, its limits, and which probes it calls for.
- Reading a slack back from /proc, and recognizing a real-time process or another pid namespace's /proc. Such a /proc is only simulated, and so is a kernel that shows a slack for a real-time process.
- That each probe is started with its planned interval, that "go" reaches the right process, that the probes start, sleep and report in step, passing the wake times to the runner, the timeouts, the runner's raised priority, and telling a failed probe from a killed one.
- The table of overshoot by slack and the line that shows the baseline delay, for a whole sweep or one interval. Also the reasons for failures, including another program's lock on /proc/version, the log, and the exit code for a wrong command line.
- The names and the form of a saved file, refusing one that's cut short or wrong, and finding out whether a file can be created. Saves are tried with kills, power cuts, a full disk and two runs that want the same name.
- In `combine`, that each file's own sweep is shown under its name, the line of counts, the table of sweeps, the order of the pairs and that none is repeated, and the columns `wakeups`, `median_ns`, `max_ns` and `full`.
- All that depends on Linux, by the scripts in test/. They watch the real system calls, run 1,000 probes, and look up slacks from 1 ns to 31 years while the probes sleep. They check that the probes and the runner are idle during the sleeps. They kill probes, change one's slack, freeze one until its wakeup is late, freeze a baseline probe in its extra sleeps, freeze and interrupt the runner, and lose its report. They check that no file is written during the sleeps, kill the runner as it saves, read and combine sweeps of 3.6 million wakeups a probe, and show one of 100,000 intervals. They also run it under a real-time policy, with an inherited slack of up to an hour, and without CAP_SYS_NICE, enough descriptors or the probe program. Most skip themselves if they aren't allowed to set a slack.
- That baseline probes which fill every CPU get no probe killed, by slow/crowded.sh, that files of over 1 GiB are read, by slow/huge.sh, and that `--save` costs no report under a real limit on memory, by slow/low_memory.sh. Those have to be run by hand.

## What's checked at run time
The arithmetic and indexes that the compiler couldn't prove safe, and that every probe has ended before its outcome is worked out. If such a check fails, the runner exits with 101 and there's no report. One that fails during a save only fails the save.
