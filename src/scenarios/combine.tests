// `combine`: the report of several sweeps, and the files that it can't read.
import server/scenarios { CommandResult, run_command }
import /src/fakes { FakeEntries, Meddler }
import /src/main { expect_refused, with_files, with_plan }
import /src/slack { SlackEntry }
import ./fake_kernel { FakeKernel, Kernel }
import ./samples { other_sweep, plan_text, small_sweep }

with SlackEntry, Meddler = FakeEntries {}, Kernel = FakeKernel {}

test "sweeps with different baseline delays are combined" with scenarios {
  a = `
    {"probes": [
     {"pid": 11, "slack_ns": 1, "interval_ns": 20000000, "sleeps": [[5000000000, 5020030000],
      [5020030200, 5040055200]]},
     {"pid": 12, "slack_ns": 1000000, "interval_ns": 20000000,
      "sleeps": [[5000000000, 5021500000], [5021500200, 5041900200]]},
     {"pid": 13, "slack_ns": 1, "interval_ns": 1000000, "sleeps": [[5000000000, 5001020000],
      [5001020200, 5002060200], [5002060400, 5003070400]]},
     {"pid": 14, "slack_ns": 1000000, "interval_ns": 1000000,
      "sleeps": [[5000000000, 5002040001], [5002040201, 5004040201]]}]}
    `
  b = `
    {"probes": [
     {"pid": 21, "slack_ns": 1, "interval_ns": 20000000, "sleeps": [[5000000000, 5020900000],
      [5020900200, 5040935200]]},
     {"pid": 22, "slack_ns": 1000000, "interval_ns": 20000000,
      "sleeps": [[5000000000, 5021900001], [5021900201, 5043900201]]},
     {"pid": 23, "slack_ns": 1, "interval_ns": 1000000, "sleeps": [[5000000000, 5001015000],
      [5001015200, 5002037200], [5002037400, 5003055400]]},
     {"pid": 24, "slack_ns": 1000000, "interval_ns": 1000000,
      "sleeps": [[5000000000, 5002900000], [5002900200, 5004900199]]}]}
    `
  stdout = """
    Pairs: 1 late, 1 sometimes, 2 on time, 0 unknown

    Sweeps
    sweep  probes  baseline_ns  late  file
        1     4/4        40000     2  a.json
        2     4/4       900000     2  b.json

    Overshoot by pair
    slack_ns  interval_ns  wakeups  median_ns   max_ns  full  late  late_sweeps  verdict
           1      1000000        6      18000    40000     6     0          0/2  on time
           1     20000000        4      30000   900000     4     0          0/2  on time
     1000000      1000000        4    1000000  1900000     3     1          1/2  sometimes
     1000000     20000000        4    1500000  2000000     3     3          2/2  late

    """

  with_files([("a.json", a), ("b.json", b)], () => {
    expect run_command("combine a.json b.json") == CommandResult { exit_code: 1, stdout }
  })
}

test "a sweep whose probe failed doesn't judge its pair" with scenarios {
  mon = `
    {"probes": [
     {"pid": 11, "slack_ns": 1, "interval_ns": 1000000, "sleeps": [[5000000000, 5001020000]]},
     {"pid": 12, "slack_ns": 50000, "interval_ns": 1000000, "sleeps": [[5000000000, 5001095000]]}]}
    `
  tue = `
    {"probes": [
     {"pid": 21, "slack_ns": 1, "interval_ns": 1000000, "sleeps": [[5000000000, 5001030000]]},
     {"pid": 22, "slack_ns": 50000, "interval_ns": 1000000, "failed": "it was ended by signal 9"}]}
    `
  wed = `
    {"probes": [
     {"pid": 31, "slack_ns": 1, "interval_ns": 1000000, "sleeps": [[5000000000, 5001025000]]},
     {"pid": 32, "slack_ns": 50000, "interval_ns": 1000000, "sleeps": [[5000000000, 5001070000]]},
     {"pid": 33, "slack_ns": 1, "interval_ns": 1000000, "sleeps": [[5000000000, 5001010000]]},
     {"pid": 34, "slack_ns": 50000, "interval_ns": 1000000, "sleeps": [[5000000000, 5001040000]]}]}
    `
  stdout = """
    Pairs: 0 late, 1 sometimes, 1 on time, 0 unknown

    Sweeps
    sweep  probes  baseline_ns  late  file
        1     2/2        20000     1  mon.json
        2     1/2        30000     0  tue.json
        3     4/4        25000     0  wed.json

    Overshoot by pair
    slack_ns  interval_ns  wakeups  median_ns  max_ns  full  late  late_sweeps  verdict
           1      1000000        4      20000   30000     4     0          0/3  on time
       50000      1000000        3      70000   95000     2     1          1/2  sometimes

    """

  with_files([("mon.json", mon), ("tue.json", tue), ("wed.json", wed)], () => {
    expect run_command("combine mon.json tue.json wed.json")
      == CommandResult { exit_code: 0, stdout }
  })
}

test "a pair that fewer than two sweeps judge is unknown" with scenarios {
  c = `
    {"probes": [
     {"pid": 11, "slack_ns": 1, "interval_ns": 1000000, "sleeps": [[5000000000, 5001020000]]},
     {"pid": 12, "slack_ns": 200000, "interval_ns": 1000000, "sleeps": [[5000000000, 5001300000]]},
     {"pid": 13, "slack_ns": 50000, "interval_ns": 1000000, "sleeps": [[5000000000, 5001080000]]}]}
    `
  a = `
    {"probes": [
     {"pid": 21, "slack_ns": 1, "interval_ns": 1000000, "killed": "at its timeout of 5s"},
     {"pid": 22, "slack_ns": 200000, "interval_ns": 1000000, "sleeps": [[5000000000, 5001100000]]},
     {"pid": 23, "slack_ns": 50000, "interval_ns": 1000000, "sleeps": [[5000000000, 5001500000]]},
     {"pid": 24, "slack_ns": 1000000, "interval_ns": 1000000,
      "sleeps": [[5000000000, 5001700000]]}]}
    `
  b = `
    {"probes": [
     {"pid": 31, "slack_ns": 1, "interval_ns": 1000000, "sleeps": [[5000000000, 5001030000]]},
     {"pid": 32, "slack_ns": 50000, "interval_ns": 1000000, "sleeps": [[5000000000, 5001080001]]}]}
    `
  stdout = """
    Pairs: 1 late, 0 sometimes, 1 on time, 2 unknown

    Sweeps
    sweep  probes  baseline_ns  late  file
        1     3/3        20000     2  c.json
        2     3/4            -     -  a.json
        3     2/2        30000     1  b.json

    Overshoot by pair
    slack_ns  interval_ns  wakeups  median_ns  max_ns  full  late  late_sweeps  verdict
           1      1000000        2      20000   30000     2     0          0/2  on time
       50000      1000000        2      80000   80001     2     2          2/2  late
      200000      1000000        1     300000  300000     1     1          1/1  unknown
     1000000      1000000        0          -       -     0     0          0/0  unknown

    """

  with_files([("c.json", c), ("a.json", a), ("b.json", b)], () => {
    expect run_command("combine c.json a.json b.json") == CommandResult { exit_code: 3, stdout }
  })
}

test "a faulty slack is late in every saved sweep" with scenarios {
  Kernel.faulty = 2000
  with_plan(plan_text, () => {
    for name in ["a", "b"] {
      expect run_command("run plan.json --save {name}").exit_code == 1
    }

    ran = run_command("combine a b")
    expect ran.exit_code == 1
    expect ran.stdout.starts_with("Pairs: 2 late, 0 sometimes, 4 on time, 0 unknown\n")
  })
}

test "one bad file among good ones is refused, and so is one sweep alone" with scenarios {
  with_files([("a.json", small_sweep), ("b.json", other_sweep), ("bad.json", "\{}")], () => {
    expect_refused("combine a.json b.json bad.json", ["bad.json"])
    expect_refused("combine missing.json a.json b.json", ["missing.json"])
    expect_refused(each("combine a.json", "combine", "report", "report a.json b.json"), ["--help"])
  })
}

test "one sweep alone is refused with how many it takes" with scenarios {
  sweep = `
    {"probes": [
     {"pid": 71, "slack_ns": 1, "interval_ns": 1000000, "sleeps": [[5000000000, 5001020000]]},
     {"pid": 72, "slack_ns": 50000, "interval_ns": 1000000, "sleeps": [[5000000000, 5001060000]]}]}
    `

  with_files([("a.json", sweep)], () => expect_refused("combine a.json", ["two or more sweeps"]))
}
