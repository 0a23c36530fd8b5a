// `report`: the whole report of a saved sweep, and the files that it refuses.
import server/scenarios { CommandResult, run_command }
import /src/main { expect_refused, with_files }
import ./samples { small_sweep }

test "a saved sweep is reported to the nanosecond, with times past 2^53" with scenarios {
  sweep = `
    {"probes": [
     {"pid": 71, "slack_ns": 1, "interval_ns": 1000000,
      "sleeps": [[9007199254740993, 9007199255770993], [9007199255771193, 9007199256791193],
      [9007199256791393, 9007199257816393], [9007199257816593, 9007199258856593]]},
     {"pid": 72, "slack_ns": 50000, "interval_ns": 1000000,
      "sleeps": [[9007199254740993, 9007199255830993], [9007199255831193, 9007199256921194],
      [9007199256921394, 9007199257921389]]}]}
    `
  stdout = """
    Probes: 2 measured, 0 failed, 0 killed
    Baseline delay: 40000 ns, the largest overshoot with no slack (1 ns)
    Late wakeups: 1

    Overshoot by slack
    slack_ns  probes  wakeups  min_ns  median_ns  p99_ns  max_ns  late
           1     1/1        4   20000      25000   40000   40000     0
       50000     1/1        3      -5      90000   90001   90001     1

    Late wakeups
    probe  slack_ns  interval_ns  wakeup  overshoot_ns  excess_ns
        2     50000      1000000       2         90001          1

    Probes
    probe  pid  slack_ns  interval_ns  outcome
        1   71         1      1000000  measured
        2   72     50000      1000000  measured

    """

  with_files([("sweep.json", sweep)], () => {
    expect run_command("report sweep.json") == CommandResult { exit_code: 1, stdout }
  })
}

test "times past 2^53 may be in quotes" with scenarios {
  sweep = `
    {"probes": [
     {"pid": 71, "slack_ns": 1, "interval_ns": 1000000,
      "sleeps": [["9007199254740993", "9007199255760993"], ["9007199255761193", "9007199256792193"]]},
     {"pid": 72, "slack_ns": 50000, "interval_ns": 1000000,
      "sleeps": [["9007199254740993", "9007199255821993"], ["9007199255822193", "9007199256886193"]]}]}
    `
  stdout = """
    Probes: 2 measured, 0 failed, 0 killed
    Baseline delay: 31000 ns, the largest overshoot with no slack (1 ns)
    Late wakeups: 0

    Overshoot by slack
    slack_ns  probes  wakeups  min_ns  median_ns  p99_ns  max_ns  late
           1     1/1        2   20000      20000   31000   31000     0
       50000     1/1        2   64000      64000   81000   81000     0

    Probes
    probe  pid  slack_ns  interval_ns  outcome
        1   71         1      1000000  measured
        2   72     50000      1000000  measured

    """

  with_files([("sweep.json", sweep)], () => {
    expect run_command("report sweep.json") == CommandResult { exit_code: 0, stdout }
  })
}

test "a baseline that woke early gives a negative delay" with scenarios {
  sweep = `
    {"probes": [
     {"pid": 71, "slack_ns": 1, "interval_ns": 1000000,
      "sleeps": [[5000000000, 5000999700], [5000999900, 5001999800]]},
     {"pid": 72, "slack_ns": 50000, "interval_ns": 1000000,
      "sleeps": [[5000000000, 5001049900], [5001050100, 5002100001]]}]}
    `
  stdout = """
    Probes: 2 measured, 0 failed, 0 killed
    Baseline delay: -100 ns, the largest overshoot with no slack (1 ns)
    Late wakeups: 1

    Overshoot by slack
    slack_ns  probes  wakeups  min_ns  median_ns  p99_ns  max_ns  late
           1     1/1        2    -300       -300    -100    -100     0
       50000     1/1        2   49900      49900   49901   49901     1

    Late wakeups
    probe  slack_ns  interval_ns  wakeup  overshoot_ns  excess_ns
        2     50000      1000000       2         49901          1

    Probes
    probe  pid  slack_ns  interval_ns  outcome
        1   71         1      1000000  measured
        2   72     50000      1000000  measured

    """

  with_files([("sweep.json", sweep)], () => {
    expect run_command("report sweep.json") == CommandResult { exit_code: 1, stdout }
  })
}

test "a saved sweep with no baseline is reported as incomplete" with scenarios {
  sweep = `
    {"probes": [
     {"pid": null, "slack_ns": 1, "interval_ns": 1000000, "failed": "it couldn't be started"},
     {"pid": 72, "slack_ns": 50000, "interval_ns": 1000000, "sleeps": [[5000000000, 5001060000],
      [5001060200, 5011060200]]},
     {"pid": 73, "slack_ns": 3600000000000, "interval_ns": 1000000,
      "killed": "at its timeout of 1s"}]}
    `
  stdout = """
    Probes: 1 measured, 1 failed, 1 killed
    Baseline delay: unknown, since no probe without slack was measured
    Late wakeups: unknown

    Overshoot by slack
         slack_ns  probes  wakeups  min_ns  median_ns   p99_ns   max_ns  late
                1     0/1        0       -          -        -        -     -
            50000     1/1        2   60000      60000  9000000  9000000     -
    3600000000000     0/1        0       -          -        -        -     -

    Probes
    probe  pid       slack_ns  interval_ns  outcome
        1    -              1      1000000  failed: it couldn't be started
        2   72          50000      1000000  measured
        3   73  3600000000000      1000000  killed: at its timeout of 1s

    """

  with_files([("sweep.json", sweep)], () => {
    expect run_command("report sweep.json") == CommandResult { exit_code: 3, stdout }
  })
}

test "a sweep that's cut short or can't be read is refused by name" with scenarios {
  cut = small_sweep.cut_text(",\n").0 + "\n"
  with_files([("cut.json", cut), ("folder/a.json", small_sweep)], () => {
    name = each("cut.json", "missing.json", "folder")
    expect_refused("report {name}", [name])
  })
}

test "a saved interval is refused unless it's in whole microseconds, and says so" with scenarios {
  sweep = `{"probes": [{"pid": 71, "slack_ns": 1, "interval_ns": 1500, "sleeps": [[5000, 6800]]}]}`
  with_files([("sweep.json", sweep)], () => {
    complaint = `"probes[0].interval_ns": must be a whole number of microseconds`
    expect_refused("report sweep.json", ["sweep.json", complaint])
  })
}
