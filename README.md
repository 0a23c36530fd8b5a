# Slack Sweep Runner

Checks whether Linux timer slack costs only the slack that you grant. It launches many sleeping probe processes at once, sets each one's slack in `/proc/PID/timerslack_ns`, and lists every wakeup that came later than its slack plus the scheduling delay of probes with no slack.

## Running it
Building it needs a C compiler. The runner is `tmp/main`, and the program `tmp/probe` and the folder `tmp/main.foreign` have to stay beside it. Run it as root, since setting another process's slack takes CAP_SYS_NICE.

    stet build
    stet build src/probe/main.stet -o tmp/probe
    echo '{"slacks": ["50us", "1ms", "10ms"], "intervals": ["1ms", "20ms"], "probes": 2, "wakeups": 50}' > tmp/plan.json
    tmp/main run tmp/plan.json

| In the plan | Meaning | Default |
|-|-|-|
| `slacks` | The slack values to try, in `ns`, `us`, `ms`, `s`, `m` or `h`. A baseline with no slack is always added | |
| `intervals` | The lengths of sleep to try, in whole microseconds | |
| `probes` | How many processes to launch for each pair of a slack and an interval | 1 |
| `wakeups` | How many times each probe sleeps. A baseline probe may sleep more often, as below | 100 |
| `timeout` | How long a probe may take over those sleeps before it's killed | 2 × wakeups × (interval + slack + 1 ms) + 10 s |

The report begins like this. A table of the late wakeups follows if there are any, and then a line for each probe.

    Probes: 16 measured, 0 failed, 0 killed
    Baseline delay: 168636 ns, the largest overshoot with no slack (1 ns)
    Late wakeups: 0

    Overshoot by slack
    slack_ns  probes  wakeups  min_ns  median_ns    p99_ns    max_ns  late
           1     4/4     2820    6237      28456     63830    168636     0
       50000     4/4      200   38408      78411    108025    114687     0
     1000000     4/4      200   22812     985252   1051039   1060946     0
    10000000     4/4      200  124627    7986839  10047440  10075020     0

`probes` is how many were measured, out of how many were planned. Probes compete for the CPUs, so thousands of them raise the baseline delay. The run's worst delay can hit any probe, so a few late wakeups are common on a healthy machine. Look at their `excess_ns`, and run the sweep again, before you blame slack.

| Exit code | Meaning |
|-|-|
| 0 | Every probe was measured, and no wakeup was late |
| 1 | Every probe was measured, and some wakeup was late |
| 2 | The plan or the command line is wrong, or `main.foreign` is missing |
| 3 | Some probe failed or was killed |
| 4 | The report couldn't be written |

## The baseline's extra wakeups
After its planned wakeups, a baseline probe goes on sleeping at its own interval until every probe with slack has finished its sleeps, failed or been killed. Then it finishes the sleep that it's in. So a stall late in the sweep counts toward the baseline delay too. Extra wakeups count like any others, and never get a probe killed. Once it's due to stop, it has its timeout again to do so.

This has costs:
- **Memory grows with the extra wakeups,** by about 16 bytes each in the probe and 50 in the runner, with no limit. One baseline probe at 1 ms takes about 240 MB an hour, and one at 1 us took over 10 MB a second here.
- **They can end another probe's slack early,** since Linux fires any timer that's within its slack whenever that CPU wakes. So overshoots can be smaller than on a quiet machine.
- Baseline probes with short intervals keep the CPUs busy for the whole sweep. If they fill them, the baseline delay can reach a second, which hides any smaller lateness.
- A sweep may last one interval longer.

## What's proved
**Slack**
- A slack only counts as granted once it has been written, and then read back with the same value. The runner only tells a probe to go after that, and only counts such a probe as measured.
- A probe is only asked for its report once its slack has been read back again, with the same value.
- The program never writes any slack for a pid but the one that the report shows beside that pid. So it doesn't take back a slack that it has granted.
- A probe starts no timed sleep until it has read the line "go". Each sleep is one request for exactly its interval, between two readings of the clock.

**How long probes sleep**
- A measured probe with slack has exactly its planned wakeups, and a measured baseline probe has at least that many.
- A probe that's started as a baseline probe takes an extra sleep only after finding the runner's lock held, and stops only after finding it gone. The runner only gives up that lock once each probe with slack that it released has said that it's done, has ended or has been killed. Starting the baseline probes that way, and that they see the runner's lock, is only tested.
- The step that kills overdue probes only kills one whose own deadline has passed. Setting the deadlines, and waking for the earliest, is only tested.

**Late wakeups**
- Overshoot is the reported wake time minus the deadline, which is when the sleep began plus its interval.
- The baseline delay is the largest overshoot among all the wakeups of the measured probes with no slack.
- If there's a baseline delay, the table of late wakeups has a row for exactly those that overshot by more than their slack plus that delay, however many they are. Each row has the right probe, slack, interval, wakeup, overshoot and excess, and the count at the top is the number of rows.

**Probes and exit codes**
- Each probe has a number of its own, one result, and one row in the table of probes, which says whether it was measured, failed or killed. The three counts at the top agree with those rows.
- A good command line runs the sweep, and then exit codes 0, 1 and 3 mean that the whole report was written. It's 3 exactly if a probe wasn't measured or there's no baseline delay, and otherwise 1 exactly if a wakeup was late. A sweep whose report can't be written exits with 4, and a plan that's refused exits with 2 and launches nothing.

**Where the proofs stop**
- They begin at `main`. Stet's runtime can end the program before that, and uses exit code 1 if it has too few descriptors to load the C function.
- They take Linux's answers as given: the pids, the clock, and what /proc holds. If another program changes a probe's slack and puts it back before the sleeps are over, the runner doesn't notice.
- The write to /proc is a short C function, src/proc_file.c. It's proved to be given the right pid and slack. It runs inside the runner, so the proofs assume that it behaves.
- They follow each table's rows into the library function that lines up the columns, and its text into the output. That it prints every row is only tested, with up to 12,000 rows.
- They don't say that a sweep ends, or that a healthy probe gets measured.

## What's only tested
- Reading the plan, its limits, and which probes it calls for.
- Reading a slack back from /proc, and recognizing a real-time process or another pid namespace's /proc. Such a /proc is only simulated, and so is a kernel that shows a slack for a real-time process.
- That each probe is started with its planned interval, that "go" reaches the right process, that the probes start, sleep and report in step, passing the wake times to the runner, the timeouts, the runner's raised priority, and telling a failed probe from a killed one.
- The table of overshoot by slack, the line that shows the baseline delay, the reasons for failures, the log, and the exit code for a wrong command line.
- All that depends on Linux, by the scripts in test/. They watch the real system calls, run 1,000 probes, and look up slacks from 1 ns to 31 years while the probes sleep. They check that the probes and the runner are idle during the sleeps. They kill probes, change one's slack, freeze one until its wakeup is late, freeze a baseline probe in its extra sleeps, freeze and interrupt the runner, and lose its report. They also run it under a real-time policy, and without CAP_SYS_NICE, enough descriptors or the probe program. Most skip themselves if they aren't allowed to set a slack.
- That baseline probes which fill every CPU get no probe killed, by slow/crowded.sh. It has to be run by hand.

## What's checked at run time
The arithmetic and indexes that the compiler couldn't prove safe, and that every probe has ended before its outcome is worked out. If such a check fails, the runner exits with 101 and there's no report.
