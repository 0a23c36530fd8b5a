# Slack Sweep Runner

Timer slack lets Linux wake a sleeping process a little late, which saves power. This program checks whether that costs only the slack that you grant.

It launches many sleeping processes, called *probes*, and sets each one's slack in `/proc/PID/timerslack_ns`. Some get no slack, and their worst wakeup is the *baseline delay*, which the scheduler causes by itself. A wakeup is *late* if it overshoots its deadline by more than its slack plus that delay.

## Running a sweep
You need a C compiler to build it. Run it as root, since setting another process's slack takes CAP_SYS_NICE.

    stet build
    stet build src/probe/main.stet -o tmp/probe
    echo '{"slacks": ["50us", "1ms", "10ms"], "intervals": ["1ms", "20ms"], "probes": 2, "wakeups": 50}' > tmp/plan.json
    tmp/main run tmp/plan.json

That tries three slacks and the baseline at two intervals, and takes about two seconds. If you move the runner, `tmp/main`, keep the program `probe` and the folder `main.foreign` beside it.

| In the plan | Meaning | Default |
|-|-|-|
| `slacks` | The slack values to try, in `ns`, `us`, `ms`, `s`, `m` or `h`. A baseline with no slack is always added | |
| `intervals` | The lengths of sleep to try, in whole microseconds | |
| `probes` | How many processes to launch for each pair of a slack and an interval | 1 |
| `wakeups` | How many times each probe sleeps. A baseline probe sleeps on until the others are done | 100 |
| `timeout` | How long a probe may take over its planned sleeps before it's killed | 2 × wakeups × (interval + slack + 1 ms) + 10 s |

## Reading the report
Your numbers will differ, but the report begins like this, and ends with a line for each probe.

    Probes: 16 measured, 0 failed, 0 killed
    Baseline delay: 345428 ns, the largest overshoot with no slack (1 ns)
    Late wakeups: 1

    Overshoot by slack
    slack_ns  probes  wakeups  min_ns  median_ns    p99_ns    max_ns  late
           1     4/4     2843    3534      20967     67993    345428     0
       50000     4/4      200   33664      69208    124019    134530     0
     1000000     4/4      200   59383     945215   1077709   1091891     0
    10000000     4/4      200  323045    8070769  10088951  10898301     1

    Late wakeups
    probe  slack_ns  interval_ns  wakeup  overshoot_ns  excess_ns
       12  10000000      1000000      27      10898301     552873

The first table shows how far each slack's wakeups overshot, and how many of its planned probes were measured. The second lists the late wakeups, if there are any. `excess_ns` is the overshoot minus the slack and the baseline delay, so this one was about 0.55 ms late.

**A few late wakeups are common on a healthy machine,** since the run's worst delay can hit any probe. Look at their excess, and [combine several sweeps](#combining-sweeps), before you blame slack.

| Exit code | Meaning |
|-|-|
| 0 | Every probe was measured, and no wakeup was late |
| 1 | Every probe was measured, and some wakeup was late |
| 2 | The plan or the command line is wrong, the file for `--save` exists or can't be created, or `main.foreign` is missing |
| 3 | Some probe failed or was killed |
| 4 | The report couldn't be written, or the sweep couldn't be saved |
| 101 | One of the program's checks on itself failed, and there's no report |
| 102 | It ran out of memory, other than in a save, and there's no report. This goes for `report` and `combine` too |

With too few descriptors to start, Stet's runtime exits with 1, 2 or 102, and there's no report. `ulimit -n 8` gave 1 here, so **don't take a 1 without a report for a late wakeup.**

## What's proved
`stet prove` proves these for every input, and `stet prove --list-claims` gives their exact words.

- A probe starts no timed sleep until it's told to go, and is only told once its slack has been written and read back. The runner never writes it any other slack. A probe whose slack wasn't granted is never measured, and none is asked for its report until its slack has been read back again.
- A measured probe has all its planned wakeups, and only a baseline probe has more. That one sleeps on until it finds the runner's lock gone. The step that gives up the lock only runs once every probe with slack is done, has ended or has been killed.
- The step that kills overdue probes only kills one whose own deadline has passed.
- Overshoot is the wake time minus the deadline, and the baseline delay is the largest overshoot of a measured probe with no slack. If there is such a delay, the report lists and counts exactly the late wakeups.
- Each probe has one row in the report, as measured, failed or killed, and the counts at the top agree.
- After a sweep, exit codes 0, 1 and 3 are as the table says, and mean that all of it was written and that any save succeeded. A plan that's refused launches nothing.
- A saved sweep reads back as exactly the results that were saved, so it gives the same report. The report is printed even if the save fails, and the save is made even if the report is lost.
- The report of one interval has exactly that interval's probes and late wakeups, as the whole report has them.
- `combine` counts exactly the wakeups that each sweep's own report lists, and its verdicts and exit code follow from those counts. It never counts a measured probe from two files.

The proofs begin at `main`, and take Linux's pids, clock and /proc as given. They assume that the two short C functions in src/slack_syscalls.c behave. They don't say that a sweep ends, or that a healthy probe gets measured.

Some arithmetic and indexes are checked on every run instead, and so is that each probe has ended before its outcome is worked out. A check that fails gives exit code 101, or during a save, only fails the save.

## What's only tested
`stet test --scripts` runs the tests, and the scripts in test/ that try the real kernel. Most of those skip themselves if they aren't allowed to set a slack. The scripts in slow/, for full CPUs, files of over 1 GiB and low memory, have to be run by hand.

- Reading the command line, the plan and a saved file is only tested. That includes which files are used, which probes a plan calls for, and what is refused.
- All that depends on Linux is only tested, such as reading a slack back, the runner's priority, and that a sleeping probe does nothing else. Another pid namespace's /proc is only simulated, as is a kernel that shows a slack for a real-time process.
- It's only tested that each probe gets its own interval and messages, that they run in step, and that their wake times reach the runner. The same goes for each baseline probe watching the lock, and nothing dropping it early.
- Setting the deadlines is only tested, and so are how soon a kill comes, telling a failed probe from a killed one, the reasons and the log.
- In the reports, the table of overshoot by slack and the line with the baseline delay are only tested. So are the headings, and that a library's layout prints every row, which is tried with 12,000.
- In `combine`, the line of counts, the table of sweeps, and the columns `wakeups`, `median_ns`, `max_ns` and `full` are only tested. So is that each pair comes once and in order.
- It's only tested that a file is saved whole or not at all, that none is replaced, and that running out of memory only fails the save. Saves are tried with kills, power cuts and a full disk.

## Saving a sweep
`run PLAN --save FILE` also saves the sweep once the probes have ended, whatever its verdict. The file appears whole or not at all, and never replaces another. If the save fails, even for lack of memory, the report is still printed. `report FILE` prints that report again, byte for byte, and exits with its verdict's code.

    tmp/main run tmp/plan.json --save tmp/saved.json > /dev/null
    tmp/main report tmp/saved.json

The file is JSON. Apart from spacing, it looks like this:

    {"probes": [
     {"pid": 71, "slack_ns": 1, "interval_ns": 1000, "sleeps": [[5000, 6300]]},
     {"pid": null, "slack_ns": 50, "interval_ns": 1000, "failed": "it couldn't be started"}]}

Probes are in the report's order. Each has `sleeps`, with every sleep's start and wake time in nanoseconds, or else `failed` or `killed`, with the report's words. The times can pass 2^53, so plot them with a reader that keeps whole numbers exact.

`report` and `combine` launch nothing and need no privileges. They exit with 2 and print no report if a file can't be read or isn't a whole sweep, and with 4 if their output is lost.

## Showing one interval
"Overshoot by slack" pools every interval, so the shortest one supplies most of the baseline's wakeups. To see just the probes with one interval, give it as you would in a plan:

    tmp/main report tmp/saved.json --interval 20ms

The report then begins with a line such as `Interval: 20000000 ns, 8 of 16 probes`. Its counts and tables cover just those probes, which keep their numbers. **The baseline delay is still the whole sweep's,** so it may come from a probe that isn't shown.

The exit code is 3 if a probe that's shown failed or was killed, or if there's no baseline delay, else 1 if a late wakeup is shown, else 0. It's 2, with no report, if no plan could have that interval, or if no probe in the file has it. In that last case, the message lists the intervals that the file does have.

## Combining sweeps
One sweep can't tell a fault from chance, so save several and judge them together. Their plans may differ.

    for n in 1 2 3 4 5; do tmp/main run tmp/plan.json --save tmp/sweep$n.json > /dev/null; done
    tmp/main combine tmp/sweep?.json

That prints something like this:

    Pairs: 0 late, 0 sometimes, 8 on time, 0 unknown

    Sweeps
    sweep  probes  baseline_ns  late  file
        1   16/16      2381152     0  tmp/sweep1.json
        2   16/16       402715     0  tmp/sweep2.json
        3   16/16       784677     0  tmp/sweep3.json
        4   16/16       678513     0  tmp/sweep4.json
        5   16/16       858602     0  tmp/sweep5.json

    Overshoot by pair
    slack_ns  interval_ns  wakeups  median_ns    max_ns   full  late  late_sweeps  verdict
           1      1000000    12974      33177   2381152  12974     0          0/5  on time
           1     20000000      684      47660    777166    684     0          0/5  on time
       50000      1000000      500      80157    431247    484     0          0/5  on time
       50000     20000000      500      83191    605380    493     0          0/5  on time
     1000000      1000000      500     923062   1465692    181     0          0/5  on time
     1000000     20000000      500    1038149   2268754    313     0          0/5  on time
    10000000      1000000      500    7700326  11336107     97     0          0/5  on time
    10000000     20000000      500    8325083  10243233    132     0          0/5  on time

A sweep *judges* a pair of a slack and an interval if it has a baseline delay and a measured probe of that pair. Only those sweeps count in the pair's row, each with its own baseline delay. `full` counts the wakeups that overshot by at least the slack, which shows whether it was ever used up. `late_sweeps` is how many sweeps had a late wakeup, out of how many judge the pair.

| Verdict | Meaning |
|-|-|
| `unknown` | Fewer than two sweeps judge the pair |
| `late` | All that judge it had a late wakeup |
| `sometimes` | Some did |
| `on time` | None did |

The exit code is 3 if any pair is `unknown`, else 1 if any is `late`, else 0. **Chance can still give `late`,** though less often with more sweeps.

So that a sweep can't confirm itself, `combine` exits with 2, naming both, if two files have all the same values or share a measured probe. That's one with the same pid, slack, interval and sleeps, wherever it is in each. A failed or killed probe doesn't count, nor does one that's repeated within a file. **A copy with every measured probe edited isn't noticed.**

## Limits and costs
**A measurement can be disturbed.**
- Probes compete for the CPUs, so thousands of them raise the baseline delay.
- The runner wakes whenever a probe finishes its planned sleeps, which can delay the others. That has been seen with 400 probes, and not with 16.
- If another program changes a probe's slack and puts it back before the sleeps are over, the runner doesn't notice.

**The baseline takes extra sleeps.** A baseline probe goes on at its own interval until every probe with slack has finished its sleeps, failed or been killed, so that a stall late in the sweep counts toward the delay too. Extra wakeups count like any others, and never get a probe killed.
- Memory grows with them, by about 16 bytes each in the probe and 50 in the runner, with no limit. One baseline probe at 1 ms takes about 240 MB an hour, and one at 1 us took over 10 MB a second here.
- They can end another probe's slack early, since Linux fires any timer that's within its slack whenever that CPU wakes. So overshoots can be smaller than on a quiet machine.
- With short intervals, they keep the CPUs busy for the whole sweep. If they fill them, the baseline delay can reach a second, which hides any smaller lateness.
- A sweep may last one interval longer, since each baseline probe finishes the sleep that it's in. It has its timeout again to do so.

**A kill takes a moment.** On an idle machine, a probe that's still in its planned sleeps is killed within 250 ms after its timeout, whatever the other probes do and whatever slack the runner inherits.

**Saved sweeps are large.**
- A wakeup takes 30 to 40 bytes in the file, so about 125 MB for a probe that sleeps for an hour at 1 ms.
- It takes about 65 bytes of memory while its sweep is saved and 55 while it's read, and `combine` keeps 16 of those. `--interval` can raise the 55 to 65, since it copies the probes that it shows. Five such sweeps of four probes each were combined here in 9 s and 1.7 GB.
- Under `ulimit -d` or `-v`, a save needs a far higher limit than its run, since Stet's runtime stops it once about a third of the limit is in use. A sweep of 3 million wakeups ran here under 220 MB, and was saved under 700 MB. In between, it printed its report and exited with 4.

**A save relies on the disk.** On one that has neither hard links nor a rename that refuses to replace, it could replace a file that was made just then.
