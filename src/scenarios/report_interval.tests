// `report --interval`: the report of one interval, and the times that it refuses.
import server/scenarios { CommandResult, run_command }
import /src/main { expect_refused, with_files }
import ./samples { needs_unit, small_sweep, two_intervals }

fn expect_interval(sweep: Str, time: Str, exit_code: Int, stdout: Str) {
  with_files([("sweep.json", sweep)], () => {
    ran = run_command("report sweep.json --interval {time}")
    expect ran == CommandResult { exit_code, stdout }
  })
}

test "one interval is shown under its probes' own numbers, however it's written" with scenarios {
  stdout = """
    Interval: 20000000 ns, 2 of 4 probes
    Probes: 2 measured, 0 failed, 0 killed
    Baseline delay: 40000 ns, the largest overshoot with no slack (1 ns)
    Late wakeups: 1

    Overshoot by slack
    slack_ns  probes  wakeups  min_ns  median_ns  p99_ns  max_ns  late
           1     1/1        3   35000      38000   40000   40000     0
       50000     1/1        3   88000      90000   95000   95000     1

    Late wakeups
    probe  slack_ns  interval_ns  wakeup  overshoot_ns  excess_ns
        4     50000     20000000       2         95000       5000

    Probes
    probe  pid  slack_ns  interval_ns  outcome
        3   73         1     20000000  measured
        4   74     50000     20000000  measured

    """

  expect_interval(two_intervals, each("20ms", "20000us", "0.02s", "19ms1000000.9ns"), 1, stdout)
}

test "a late wakeup at another interval isn't shown or counted" with scenarios {
  stdout = """
    Interval: 1000000 ns, 2 of 4 probes
    Probes: 2 measured, 0 failed, 0 killed
    Baseline delay: 40000 ns, the largest overshoot with no slack (1 ns)
    Late wakeups: 0

    Overshoot by slack
    slack_ns  probes  wakeups  min_ns  median_ns  p99_ns  max_ns  late
           1     1/1        6   20000      22000   40000   40000     0
       50000     1/1        3   60000      70000   90000   90000     0

    Probes
    probe  pid  slack_ns  interval_ns  outcome
        1   71         1      1000000  measured
        2   72     50000      1000000  measured

    """

  expect_interval(two_intervals, "1000us", 0, stdout)
}

test "a probe that failed at another interval doesn't make the report incomplete" with scenarios {
  sweep = `
    {"probes": [
     {"pid": 81, "slack_ns": 1, "interval_ns": 1000000,
      "sleeps": [[5000000000, 5001010000], [5001010200, 5002022200], [5002022400, 5003033400],
      [5003033600, 5004046600]]},
     {"pid": null, "slack_ns": 50000, "interval_ns": 1000000, "failed": "it couldn't be started"},
     {"pid": 83, "slack_ns": 1000000, "interval_ns": 1000000,
      "sleeps": [[5000000000, 5001500000], [5001500200, 5004500200]]},
     {"pid": 84, "slack_ns": 1, "interval_ns": 20000000,
      "sleeps": [[5000000000, 5020030000], [5020030200, 5040075200]]},
     {"pid": 85, "slack_ns": 50000, "interval_ns": 20000000,
      "sleeps": [[5000000000, 5020080000], [5020080200, 5040175200]]},
     {"pid": 86, "slack_ns": 1000000, "interval_ns": 20000000,
      "sleeps": [[5000000000, 5020900000], [5020900200, 5041930200]]}]}
    `
  stdout = """
    Interval: 20000000 ns, 3 of 6 probes
    Probes: 3 measured, 0 failed, 0 killed
    Baseline delay: 45000 ns, the largest overshoot with no slack (1 ns)
    Late wakeups: 0

    Overshoot by slack
    slack_ns  probes  wakeups  min_ns  median_ns   p99_ns   max_ns  late
           1     1/1        2   30000      30000    45000    45000     0
       50000     1/1        2   80000      80000    95000    95000     0
     1000000     1/1        2  900000     900000  1030000  1030000     0

    Probes
    probe  pid  slack_ns  interval_ns  outcome
        4   84         1     20000000  measured
        5   85     50000     20000000  measured
        6   86   1000000     20000000  measured

    """

  expect_interval(sweep, "20ms", 0, stdout)
}

test "a killed probe that's shown makes the report incomplete" with scenarios {
  sweep = `
    {"probes": [
     {"pid": 91, "slack_ns": 1, "interval_ns": 500000,
      "sleeps": [[5000000000, 5000515000], [5000515200, 5001033200]]},
     {"pid": 92, "slack_ns": 1000000, "interval_ns": 500000, "killed": "at its timeout of 10s"},
     {"pid": 93, "slack_ns": 1, "interval_ns": 2000000,
      "sleeps": [[5000000000, 5002009000], [5002009200, 5004020200]]},
     {"pid": 94, "slack_ns": 1000000, "interval_ns": 2000000,
      "sleeps": [[5000000000, 5002700000], [5002700200, 5005500200]]}]}
    `
  stdout = """
    Interval: 500000 ns, 2 of 4 probes
    Probes: 1 measured, 0 failed, 1 killed
    Baseline delay: 18000 ns, the largest overshoot with no slack (1 ns)
    Late wakeups: 0

    Overshoot by slack
    slack_ns  probes  wakeups  min_ns  median_ns  p99_ns  max_ns  late
           1     1/1        2   15000      15000   18000   18000     0
     1000000     0/1        0       -          -       -       -     -

    Probes
    probe  pid  slack_ns  interval_ns  outcome
        1   91         1       500000  measured
        2   92   1000000       500000  killed: at its timeout of 10s

    """

  expect_interval(sweep, "500us", 3, stdout)
}

test "with no measured baseline probe, one interval is shown but not judged" with scenarios {
  sweep = `
    {"probes": [
     {"pid": 71, "slack_ns": 1, "interval_ns": 1000000,
      "killed": "another program has locked /proc/version"},
     {"pid": 72, "slack_ns": 50000, "interval_ns": 1000000, "sleeps": [[5000000000, 5001070000]]},
     {"pid": 74, "slack_ns": 50000, "interval_ns": 20000000,
      "sleeps": [[5000000000, 5020090000], [5020090200, 5042090200]]}]}
    `
  stdout = """
    Interval: 20000000 ns, 1 of 3 probes
    Probes: 1 measured, 0 failed, 0 killed
    Baseline delay: unknown, since no probe without slack was measured
    Late wakeups: unknown

    Overshoot by slack
    slack_ns  probes  wakeups  min_ns  median_ns   p99_ns   max_ns  late
       50000     1/1        2   90000      90000  2000000  2000000     -

    Probes
    probe  pid  slack_ns  interval_ns  outcome
        3   74     50000     20000000  measured

    """

  expect_interval(sweep, "20ms", 3, stdout)
}

test "a sweep's only interval is named too" with scenarios {
  sweep = `
    {"probes": [
     {"pid": 61, "slack_ns": 1, "interval_ns": 1000000,
      "sleeps": [[5000000000, 5001005000], [5001005200, 5002012200]]},
     {"pid": 62, "slack_ns": 50000, "interval_ns": 1000000,
      "sleeps": [[5000000000, 5001052000], [5001052200, 5002109200]]}]}
    `
  stdout = """
    Interval: 1000000 ns, 2 of 2 probes
    Probes: 2 measured, 0 failed, 0 killed
    Baseline delay: 7000 ns, the largest overshoot with no slack (1 ns)
    Late wakeups: 0

    Overshoot by slack
    slack_ns  probes  wakeups  min_ns  median_ns  p99_ns  max_ns  late
           1     1/1        2    5000       5000    7000    7000     0
       50000     1/1        2   52000      52000   57000   57000     0

    Probes
    probe  pid  slack_ns  interval_ns  outcome
        1   61         1      1000000  measured
        2   62     50000      1000000  measured

    """

  expect_interval(sweep, "1ms", 0, stdout)
}

test "of two intervals, the last is shown, by the whole sweep's delay" with scenarios {
  sweep = `
    {"probes": [
     {"pid": 71, "slack_ns": 1, "interval_ns": 1000000,
      "sleeps": [[5000000000, 5001020000], [5001020200, 5002420200], [5002420400, 5003445400]]},
     {"pid": 72, "slack_ns": 50000, "interval_ns": 1000000,
      "sleeps": [[5000000000, 5001070000], [5001070200, 5002130200]]},
     {"pid": 73, "slack_ns": 1, "interval_ns": 20000000,
      "sleeps": [[5000000000, 5020030000], [5020030200, 5040065200]]},
     {"pid": 74, "slack_ns": 50000, "interval_ns": 20000000,
      "sleeps": [[5000000000, 5020450000], [5020450200, 5040900201]]}]}
    `
  stdout = """
    Interval: 20000000 ns, 2 of 4 probes
    Probes: 2 measured, 0 failed, 0 killed
    Baseline delay: 400000 ns, the largest overshoot with no slack (1 ns)
    Late wakeups: 1

    Overshoot by slack
    slack_ns  probes  wakeups  min_ns  median_ns  p99_ns  max_ns  late
           1     1/1        2   30000      30000   35000   35000     0
       50000     1/1        2  450000     450000  450001  450001     1

    Late wakeups
    probe  slack_ns  interval_ns  wakeup  overshoot_ns  excess_ns
        4     50000     20000000       2        450001          1

    Probes
    probe  pid  slack_ns  interval_ns  outcome
        3   73         1     20000000  measured
        4   74     50000     20000000  measured

    """

  expect_interval(sweep, "1ms --interval 20ms", 1, stdout)
}

test "the shortest and the longest interval can be shown" with scenarios {
  (time, nanos) = each(("1us", "1000"), ("1000000000s", "1000000000000000000"))
  with_files([("a.json", small_sweep.replace(": 1000000,", ": {nanos},"))], () => {
    ran = run_command("report --interval={time} a.json")
    expect ran.stdout.starts_with("Interval: {nanos} ns, 2 of 2 probes\n")
  })
}

test "an interval that no probe has is refused, with a list of those that it has" with scenarios {
  sweep = `
    {"probes": [
     {"pid": 1, "slack_ns": 1, "interval_ns": 100000, "sleeps": [[0, 100000]]},
     {"pid": 2, "slack_ns": 1, "interval_ns": 9000, "killed": "at its timeout of 1s"},
     {"pid": 3, "slack_ns": 5, "interval_ns": 100000, "sleeps": [[0, 100000]]},
     {"pid": 4, "slack_ns": 5, "interval_ns": 20000, "sleeps": [[0, 20000]]}]}
    `

  with_files([("sweep.json", two_intervals), ("mixed.json", sweep)], () => {
    (name, listed) =
      each(("sweep.json", "1000000, 20000000"), ("mixed.json", "9000, 20000, 100000"))
    stderr = "slack-sweep: no probe in {name} has an interval of 5000000 ns. It has {listed} ns\n"
    expect run_command("report {name} --interval 5ms") == CommandResult { exit_code: 2, stderr }
  })
}

test "a time that no plan could have as an interval is refused by the option's name"
    with scenarios {
  time = each("20", "soon", "0", "-20ms", "999ns", "1500ns", "1000000000000001us", "9999999h", "")
  with_files([("sweep.json", two_intervals)], () => {
    expect_refused("report sweep.json --interval {time}", ["--interval"])
  })
}

test "an interval to show that has no unit is refused with a list of them" with scenarios {
  with_files([("sweep.json", two_intervals)], () => {
    expect_refused("report sweep.json --interval 20", ["--interval", needs_unit])
  })
}

test "a file is refused even for a mistake in a probe that wouldn't be shown" with scenarios {
  with_files([("bad.json", two_intervals.replace("5001020000", "4001020000"))], () => {
    name = each("bad.json", "missing.json")
    expect_refused("report {name} --interval 20ms", [name])
    expect run_command("report {name} --interval 20ms") == run_command("report {name}")
  })
}
