# Reviews

## 2027-01-07, at 48d1dd5
One small bug, in the timeouts. I saw no wrong overshoot, wrong late wakeup or lost data.

### Bug: timeouts run late if the runner inherits a large timer slack
Someone who is tuning power use may well have raised the slack of the shell or service that starts the runner.

    echo '{"slacks": ["1ms"], "intervals": ["100ms"], "wakeups": 4, "timeout": "100ms"}' > tmp/plan.json
    sh -c 'echo 50000000 > /proc/$$/timerslack_ns; exec tmp/main run tmp/plan.json'

- **Right answer:** `0 measured, 0 failed, 2 killed` and exit code 3, as with the usual slack of 50 us. Each probe needs 400 ms and is allowed 100. NOTES.md has a timeout start within 40 ms of "go", and the kill wait for 40 ms of quiet, so both are due to be killed by about 180 ms. It does excuse a slow or stalled runner, but this machine was idle.
- **What it did:** `2 measured, 0 failed, 0 killed` and exit code 0, in three runs of three.
- It grows with the slack. With 1 s inherited, probes that slept 5 × 1 s with a timeout of 200 ms were measured in three runs of four, and the fourth run took 4.9 s to kill them. With 10 ms inherited, the plan above was killed about 0.1 s late.

### For the owner to decide
- **A sweep can confirm itself through a trimmed copy.** I took a sweep with one late wakeup, and combined it with a copy that lacked its last probe. That pair came out `late`. It follows from two settled rules: only files with all the same values are refused, and a probe that's edited out isn't missed. Should `combine` also refuse files that share a measured probe?
- **Any program can spoil a sweep by locking /proc/version,** as NOTES.md says. A shared lock on the whole file only takes read access. With one held, the baseline probe was reported as `killed: at its timeout of 10.02001s`, with exit code 3. Nothing wrong is reported, but nothing points to the lock either.
- **A settled limit is out of date.** NOTES.md says that Stet's runtime exits with 1 if it has too few descriptors to start. Under `ulimit -n` of 4 to 6 it exited with 2 or 102, and never with 1. That's better, since 1 also means "late". I corrected README.md, and left NOTES.md.

### What I tried
- `report`, `report --interval` and `combine` against a model in Python, on 500 random sets of sweeps with ties at the limit, extreme times, and failed or killed probes. All 2,000 or so outputs and exit codes matched exactly.
- 37 spellings of TIME, each in a plan and in `--interval`, which always agreed. The limits of a plan. Saved files that were cut short, malformed, reformatted, piped in or given twice through a link. Lost output.
- `--save` with 27 odd names and places, and with its folder removed or its name taken during the sweep.
- Real sweeps with probes killed, frozen or made real-time, the runner signaled or suspended, two sweeps at once, odd scheduling policies and signal settings, one CPU, no CAP_SYS_NICE and few descriptors. A slack that was changed and put back gave six late wakeups and no warning, which the owner has accepted.
- Size: 6,000 probes (21 s), a saved sweep of 300 MB (1.4 s to report), 3 million late wakeups, and `combine` on 10,000 files and on 200,000 pairs (under 3 s each).

## 2027-01-07, at 24ec00e
A second look at the same code, where the review above didn't go. One small bug, which needs a memory limit. I saw no wrong overshoot or wrong late wakeup.

### Bug: a save that runs out of memory takes the report with it
So adding `--save` can lose the whole of a sweep that would have been reported without it.

    echo '{"slacks": [], "intervals": ["1us"], "probes": 2, "wakeups": 1500000}' > tmp/plan.json
    sh -c 'ulimit -d 240000; exec tmp/main run tmp/plan.json'
    sh -c 'ulimit -d 240000; exec tmp/main run tmp/plan.json --save tmp/saved.json'

- **Right answer:** the last command prints the report, as the one before it does, and either saves the sweep or says why not and exits with 4. README.md says "If the save fails, the report is still printed", and lists that as proved, with no exception for memory.
- **What it did:** without `--save`, it printed the report and exited with 0. With it, there was no report and no file, and it exited with 102, saying "The program ran out of memory", with a trace that shows it was saving. Each happened in three runs of three.
- A more ordinary plan did the same under `ulimit -d 320000`: `{"slacks": ["50us"], "intervals": ["1ms"], "probes": 50, "wakeups": 30000}`.
- The range is narrow. The first plan failed this way at limits of 230 and 260 MB, was saved at 300 MB, and at 200 MB gave no report even without `--save`. With no limit, it peaked at 154 MB without `--save` and 191 MB with it. I didn't try a container's limit.

### For the owner to decide
- **In a plan with many intervals, the timeout may kill nothing.** With `"slacks": ["50us"]`, the 200 intervals from 1 to 200 ms, `"wakeups": 20` and `"timeout": "500ms"`, all 400 probes were measured in four runs of four, though the slowest took 4 s. With just the 200 ms interval, both probes were killed within about 0.6 s. NOTES.md allows this, since a kill waits for 40 ms without news from any probe, and here some finish every 20 ms. The measurements are sound, but README.md doesn't warn that the timeout can be overrun eightfold. Should the wait for quiet have a limit?
- **Running out of memory has an exit code that README.md doesn't give.** `run` and `report` both exit with 102 and print no report. README.md only gives 102 for too few descriptors.

### What I tried
- A real sweep of 8 minutes, with 86 million wakeups at 1 us. It took 5 GB of memory and saved 2.4 GB, and `report` matched it byte for byte, in 17 s. A plan of 4,194,304 probes under a limit of 1,024 descriptors (78 s), and the largest wakeups and timeouts.
- About 300 signals to the whole process group during a sweep with `--save`, also on one CPU and under `nohup`. No interrupted run left a report or a file. In a terminal: Ctrl-Z with `fg` and `bg`, Ctrl-S, `tostop`, and a plan that was typed in.
- Closed standard streams, output to a socket or a non-blocking pipe, and a log that was full, closed or read slowly. Limits on file size and memory. Saving under each limit on descriptors from 18 to 40.
- The runner reached through a link or PATH, in oddly named folders, and with an empty environment. During a sweep: the working folder renamed or removed, the link to the save's folder changed, the plan replaced, and the programs deleted.
- Saved files with control characters in their reasons, escaped names, odd numbers, and one sweep after or inside another. Odd file names, a pipe that paused for 35 s, and `combine` on 8,000 files through links.
- That the runner stays idle after a probe is killed or stopped. It woke 3 to 6 times a second, with or without that.
