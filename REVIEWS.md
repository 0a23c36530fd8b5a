# Reviews

## 2027-01-07, at 48d1dd5
One small bug, in the timeouts. I saw no wrong overshoot, wrong late wakeup or lost data.

### Bug: timeouts run late if the runner inherits a large timer slack
Someone who is tuning power use may well have raised the slack of the shell or service that starts the runner.

    echo '{"slacks": ["1ms"], "intervals": ["100ms"], "wakeups": 4, "timeout": "100ms"}' > tmp/plan.json
    sh -c 'echo 50000000 > /proc/$$/timerslack_ns; exec tmp/main run tmp/plan.json'

- **Right answer:** `0 measured, 0 failed, 2 killed` and exit code 3, as with the usual slack of 50 us. Each probe needs 400 ms and is allowed 100. NOTES.md has a timeout start within 40 ms of "go", and the kill wait for 40 ms of quiet, so both are due to be killed by about 180 ms. It does excuse a slow or stalled runner, but this machine was idle.
- **What it did:** `2 measured, 0 failed, 0 killed` and exit code 0, in three runs of three.
- It grows with the slack. With 1 s inherited, probes that slept 5 × 1 s with a timeout of 200 ms were measured in three runs of four, and the fourth run took 4.9 s to kill them. With 10 ms inherited, the plan above was killed about 0.1 s late.

### For the owner to decide
- **A sweep can confirm itself through a trimmed copy.** I took a sweep with one late wakeup, and combined it with a copy that lacked its last probe. That pair came out `late`. It follows from two settled rules: only files with all the same values are refused, and a probe that's edited out isn't missed. Should `combine` also refuse files that share a measured probe?
- **Any program can spoil a sweep by locking /proc/version,** as NOTES.md says. A shared lock on the whole file only takes read access. With one held, the baseline probe was reported as `killed: at its timeout of 10.02001s`, with exit code 3. Nothing wrong is reported, but nothing points to the lock either.
- **A settled limit is out of date.** NOTES.md says that Stet's runtime exits with 1 if it has too few descriptors to start. Under `ulimit -n` of 4 to 6 it exited with 2 or 102, and never with 1. That's better, since 1 also means "late". I corrected README.md, and left NOTES.md.

### What I tried
- `report`, `report --interval` and `combine` against a model in Python, on 500 random sets of sweeps with ties at the limit, extreme times, and failed or killed probes. All 2,000 or so outputs and exit codes matched exactly.
- 37 spellings of TIME, each in a plan and in `--interval`, which always agreed. The limits of a plan. Saved files that were cut short, malformed, reformatted, piped in or given twice through a link. Lost output.
- `--save` with 27 odd names and places, and with its folder removed or its name taken during the sweep.
- Real sweeps with probes killed, frozen or made real-time, the runner signaled or suspended, two sweeps at once, odd scheduling policies and signal settings, one CPU, no CAP_SYS_NICE and few descriptors. A slack that was changed and put back gave six late wakeups and no warning, which the owner has accepted.
- Size: 6,000 probes (21 s), a saved sweep of 300 MB (1.4 s to report), 3 million late wakeups, and `combine` on 10,000 files and on 200,000 pairs (under 3 s each).
