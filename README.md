# Slack Sweep Runner

Checks whether Linux timer slack costs only the slack that you grant. It launches many sleeping probe processes at once, sets each one's slack in `/proc/PID/timerslack_ns`, and lists every wakeup that came later than its slack plus the scheduling delay of probes with no slack.

## Running it
Build it with `stet build`, which needs a C compiler. That writes `tmp/main`, and the folder `tmp/main.foreign` that has to stay beside it. Run it as root, since setting another process's slack takes CAP_SYS_NICE.

    echo '{"slacks": ["50us", "1ms", "10ms"], "intervals": ["1ms", "20ms"], "probes": 2, "wakeups": 50}' > tmp/plan.json
    tmp/main run tmp/plan.json

| In the plan | Meaning | Default |
|-|-|-|
| `slacks` | The slack values to try, in `ns`, `us`, `ms`, `s`, `m` or `h`. A baseline with no slack is always added | |
| `intervals` | The lengths of sleep to try, in whole microseconds | |
| `probes` | How many processes to launch for each pair of a slack and an interval | 1 |
| `wakeups` | How many times each probe sleeps | 100 |
| `timeout` | How long a probe may take over all its sleeps before it's killed | 2 × wakeups × (interval + slack + 1 ms) + 10 s |

The report begins like this. A table of the late wakeups follows if there are any, and then a line for each probe.

    Probes: 16 measured, 0 failed, 0 killed
    Baseline delay: 453617 ns, the largest overshoot with no slack (1 ns)
    Late wakeups: 0

    Overshoot by slack
    slack_ns  probes  wakeups  min_ns  median_ns    p99_ns    max_ns  late
           1     4/4      200   10187      36054    271423    453617     0
       50000     4/4      200   60387      87658    299335    319278     0
     1000000     4/4      200  104630     921706   1217565   1338883     0
    10000000     4/4      200  280653    9130048  10058203  10117625     0

`probes` is how many were measured, out of how many were planned. Probes compete for the CPUs, so thousands of them raise the baseline delay. On a noisy machine a stall can also hit a single wakeup, so run a sweep again before you blame slack.

| Exit code | Meaning |
|-|-|
| 0 | Every probe was measured, and no wakeup was late |
| 1 | Every probe was measured, and some wakeup was late |
| 2 | The plan or the command line is wrong |
| 3 | Some probe failed or was killed |
| 4 | The report couldn't be written |

## What's proved
- A slack only counts as granted once it has been written, and then read back with the same value. The runner only tells a probe to go after that, and only counts such a probe as measured.
- A sweep gives exactly one result for each probe.
- Overshoot is the reported wake time minus the deadline, which is when the sleep began plus its interval.
- The baseline delay is the largest overshoot among the measured probes with no slack.
- Of a probe's wakeups, those picked as late are exactly those that overshot by more than its slack plus that delay.

## What's only tested
- Reading the plan, that "go" reaches the right process and that a probe waits for it, reading the wake times, and telling a failed probe from a killed one.
- Printing the results and the late wakeups, the percentiles, and the exit codes.
- All that depends on Linux. Scripts watch the real system calls, run 1,000 probes, kill and freeze some, and run without CAP_SYS_NICE or enough descriptors. They skip themselves if they aren't allowed to set a slack.
- The write to /proc, which is a short C function, src/proc_file.c. It runs inside the program, so the proofs assume that it behaves.
