// Runs the real main on a simulated machine. The probes' sleeps need one of two fakes:
//
// - Use FakeKernel, through with_plan or with_sweep, to test what's measured. Each overshoot is
//   exact to the nanosecond, but no test can act during the sleeps, and there are no extra ones.
// - Use FakeMachine, through with_timed_plan or with_timed_sweep, to test what happens when, as
//   with timeouts, extra sleeps and locks. Sleeps take simulated time, and use their slack in whole
//   milliseconds.
//
// A test that only reads saved sweeps needs neither, and uses with_files.
import sim
import tasks
import server/scenarios { CommandResult, HostProcess, read_file, run_command, start_command }
import ./scenarios/fake_kernel { FakeKernel, Kernel, Meddling, probe_main, scheduling_delay }
import ./scenarios/fake_machine { FakeMachine, Freeze, Machine, Nap, for_good, timed_probe_main }
import ./fakes { FakeEntries, Meddler }
import ./scenarios/samples { other_sweep, small_sweep, two_intervals }
import ./slack { SlackEntry }

with SlackEntry, Meddler = FakeEntries {}, Kernel = FakeKernel {}, Machine = FakeMachine {}

pub const plan_text = `{"slacks": ["2us", "1ms"], "intervals": ["1ms", "5ms"], "wakeups": 2}`

// Runs the scene on a machine that has this runner, this probe program and this plan.json.
pub fn with_runner(
  runner: concurrent fn() -> u8,
  source: Str,
  probe: concurrent fn(Str) -> u8,
  scene: fn(),
) {
  env: [Str] = ["STET_EXE_DIR=/opt/sweep"]
  files: List<(Str, [u8])> = [("plan.json", source), ("/proc/version", "Linux")]
  scenarios.run(runner, false, settings: env, files: files, other_programs: probe, scene)
}

// For a test that wraps the runner in a provider of its own.
pub fn runner_main() -> u8 { main() }

pub fn with_plan(source: Str, scene: fn()) { with_runner(main, source, probe_main, scene) }

// Runs a whole sweep, with a process for each probe.
pub fn with_sweep(source: Str, check: fn(CommandResult)) {
  with_plan(source, () => check(run_command("run plan.json")))
}

test "a wrong command line launches nothing" with scenarios {
  with_plan(plan_text, () => {
    ran = run_command(each("", "run", "sweep plan.json", "run plan.json more", "probe 1000 1"))
    expect ran.exit_code == 2 and ran.stdout == ""
    expect ran.stderr.ends_with("(see --help)\n")
  })
}

// Like with_plan, but the probes sleep on the FakeMachine.
pub fn with_timed_plan(source: Str, scene: fn()) {
  sim.set_max_delay(0ms)
  with_runner(main, source, timed_probe_main, scene)
}

// Starts a sweep there, and passes on its runner.
pub fn with_timed_sweep(source: Str, command: Str = "run plan.json", scene: fn(HostProcess)) {
  with_timed_plan(source, () => scene(start_command(command)))
}

pub fn outcomes(runner: HostProcess) -> List<Text> {
  table = runner.stdout().cut_text("\nProbes\n").1 else panic("no report")
  table.lines()[1..].map(row => row.words().list()[4..].join(" "))
}

pub const uneven_plan = `{"slacks": ["20ms"], "intervals": ["1ms"]}`

// The words of the report's row for this slack.
pub fn slack_row(runner: HostProcess, slack: Str) -> List<Text> {
  rows = runner.stdout().lines().map(line => line.words().map(word => copy word))
  copy (rows.first_where(row => row.first() == slack) else panic("no row for {slack}"))
}

pub fn wakeups_with(runner: HostProcess, slack: Str) -> Text { copy slack_row(runner, slack)[2] }

// This machine has no probe program and no /proc, which reading a saved sweep doesn't need.
pub fn with_files(files: [(Str, [u8])], scene: fn()) {
  scenarios.run(main, false, files: files, scene)
}

pub fn expect_refused(command: Str, names: [Str]) {
  ran = run_command(command)
  expect ran.exit_code == 2 and ran.stdout == ""
  for name in names { expect ran.stderr.contains(name) }
}

test "sweeps with different baseline delays are combined" with scenarios {
  a = `
    {"probes": [
     {"pid": 11, "slack_ns": 1, "interval_ns": 20000000, "sleeps": [[5000000000, 5020030000],
      [5020030200, 5040055200]]},
     {"pid": 12, "slack_ns": 1000000, "interval_ns": 20000000,
      "sleeps": [[5000000000, 5021500000], [5021500200, 5041900200]]},
     {"pid": 13, "slack_ns": 1, "interval_ns": 1000000, "sleeps": [[5000000000, 5001020000],
      [5001020200, 5002060200], [5002060400, 5003070400]]},
     {"pid": 14, "slack_ns": 1000000, "interval_ns": 1000000,
      "sleeps": [[5000000000, 5002040001], [5002040201, 5004040201]]}]}
    `
  b = `
    {"probes": [
     {"pid": 21, "slack_ns": 1, "interval_ns": 20000000, "sleeps": [[5000000000, 5020900000],
      [5020900200, 5040935200]]},
     {"pid": 22, "slack_ns": 1000000, "interval_ns": 20000000,
      "sleeps": [[5000000000, 5021900001], [5021900201, 5043900201]]},
     {"pid": 23, "slack_ns": 1, "interval_ns": 1000000, "sleeps": [[5000000000, 5001015000],
      [5001015200, 5002037200], [5002037400, 5003055400]]},
     {"pid": 24, "slack_ns": 1000000, "interval_ns": 1000000,
      "sleeps": [[5000000000, 5002900000], [5002900200, 5004900199]]}]}
    `
  stdout = """
    Pairs: 1 late, 1 sometimes, 2 on time, 0 unknown

    Sweeps
    sweep  probes  baseline_ns  late  file
        1     4/4        40000     2  a.json
        2     4/4       900000     2  b.json

    Overshoot by pair
    slack_ns  interval_ns  wakeups  median_ns   max_ns  full  late  late_sweeps  verdict
           1      1000000        6      18000    40000     6     0          0/2  on time
           1     20000000        4      30000   900000     4     0          0/2  on time
     1000000      1000000        4    1000000  1900000     3     1          1/2  sometimes
     1000000     20000000        4    1500000  2000000     3     3          2/2  late

    """

  with_files([("a.json", a), ("b.json", b)], () => {
    expect run_command("combine a.json b.json") == CommandResult { exit_code: 1, stdout }
  })
}

test "a sweep whose probe failed doesn't judge its pair" with scenarios {
  mon = `
    {"probes": [
     {"pid": 11, "slack_ns": 1, "interval_ns": 1000000, "sleeps": [[5000000000, 5001020000]]},
     {"pid": 12, "slack_ns": 50000, "interval_ns": 1000000, "sleeps": [[5000000000, 5001095000]]}]}
    `
  tue = `
    {"probes": [
     {"pid": 21, "slack_ns": 1, "interval_ns": 1000000, "sleeps": [[5000000000, 5001030000]]},
     {"pid": 22, "slack_ns": 50000, "interval_ns": 1000000, "failed": "it was ended by signal 9"}]}
    `
  wed = `
    {"probes": [
     {"pid": 31, "slack_ns": 1, "interval_ns": 1000000, "sleeps": [[5000000000, 5001025000]]},
     {"pid": 32, "slack_ns": 50000, "interval_ns": 1000000, "sleeps": [[5000000000, 5001070000]]},
     {"pid": 33, "slack_ns": 1, "interval_ns": 1000000, "sleeps": [[5000000000, 5001010000]]},
     {"pid": 34, "slack_ns": 50000, "interval_ns": 1000000, "sleeps": [[5000000000, 5001040000]]}]}
    `
  stdout = """
    Pairs: 0 late, 1 sometimes, 1 on time, 0 unknown

    Sweeps
    sweep  probes  baseline_ns  late  file
        1     2/2        20000     1  mon.json
        2     1/2        30000     0  tue.json
        3     4/4        25000     0  wed.json

    Overshoot by pair
    slack_ns  interval_ns  wakeups  median_ns  max_ns  full  late  late_sweeps  verdict
           1      1000000        4      20000   30000     4     0          0/3  on time
       50000      1000000        3      70000   95000     2     1          1/2  sometimes

    """

  with_files([("mon.json", mon), ("tue.json", tue), ("wed.json", wed)], () => {
    expect run_command("combine mon.json tue.json wed.json")
      == CommandResult { exit_code: 0, stdout }
  })
}

test "a pair that fewer than two sweeps judge is unknown" with scenarios {
  c = `
    {"probes": [
     {"pid": 11, "slack_ns": 1, "interval_ns": 1000000, "sleeps": [[5000000000, 5001020000]]},
     {"pid": 12, "slack_ns": 200000, "interval_ns": 1000000, "sleeps": [[5000000000, 5001300000]]},
     {"pid": 13, "slack_ns": 50000, "interval_ns": 1000000, "sleeps": [[5000000000, 5001080000]]}]}
    `
  a = `
    {"probes": [
     {"pid": 21, "slack_ns": 1, "interval_ns": 1000000, "killed": "at its timeout of 5s"},
     {"pid": 22, "slack_ns": 200000, "interval_ns": 1000000, "sleeps": [[5000000000, 5001100000]]},
     {"pid": 23, "slack_ns": 50000, "interval_ns": 1000000, "sleeps": [[5000000000, 5001500000]]},
     {"pid": 24, "slack_ns": 1000000, "interval_ns": 1000000,
      "sleeps": [[5000000000, 5001700000]]}]}
    `
  b = `
    {"probes": [
     {"pid": 31, "slack_ns": 1, "interval_ns": 1000000, "sleeps": [[5000000000, 5001030000]]},
     {"pid": 32, "slack_ns": 50000, "interval_ns": 1000000, "sleeps": [[5000000000, 5001080001]]}]}
    `
  stdout = """
    Pairs: 1 late, 0 sometimes, 1 on time, 2 unknown

    Sweeps
    sweep  probes  baseline_ns  late  file
        1     3/3        20000     2  c.json
        2     3/4            -     -  a.json
        3     2/2        30000     1  b.json

    Overshoot by pair
    slack_ns  interval_ns  wakeups  median_ns  max_ns  full  late  late_sweeps  verdict
           1      1000000        2      20000   30000     2     0          0/2  on time
       50000      1000000        2      80000   80001     2     2          2/2  late
      200000      1000000        1     300000  300000     1     1          1/1  unknown
     1000000      1000000        0          -       -     0     0          0/0  unknown

    """

  with_files([("c.json", c), ("a.json", a), ("b.json", b)], () => {
    expect run_command("combine c.json a.json b.json") == CommandResult { exit_code: 3, stdout }
  })
}

test "two sweeps with the same values are refused, naming both" with scenarios {
  copied = `
    {"probes":[
    {"interval_ns":1000000,"pid":11,"slack_ns":1,"sleeps":[[5000000000,5001020000]]},
    {"interval_ns":1000000,"pid":12,"slack_ns":50000,"sleeps":[[5000000000,5001095000]]}]}
    `

  with_files([("a.json", small_sweep), ("b.json", other_sweep), ("copy.json", copied)], () => {
    expect_refused("combine a.json copy.json", ["a.json", "copy.json"])
    expect_refused("combine copy.json b.json a.json", ["a.json", "copy.json"])
    expect_refused("combine a.json b.json b.json", ["b.json"])

    // Each of their probes differs by one nanosecond.
    expect run_command("combine a.json b.json").exit_code == 1
  })
}

// A saved probe with an interval of 1 ms and two sleeps, which overshot by these amounts.
fn measured_probe(pid: Int, slack: Int, began: Int, first: Int, second: Int) -> Text {
  woke = began + 1_000_000 + first
  sleeps = "[[{began}, {woke}], [{woke + 500}, {woke + 500 + 1_000_000 + second}]]"
  "\{\"pid\": {pid}, \"slack_ns\": {slack}, \"interval_ns\": 1000000, \"sleeps\": {sleeps}}"
}

fn sweep_text(probes: [Text]) -> Text { "\{\"probes\": [{probes.join(", ")}]}\n" }

const baseline_71 = measured_probe(71, 1, 5_000_000_000, 20_000, 30_000)
const late_72 = measured_probe(72, 50_000, 5_000_000_000, 60_000, 95_000)

const on_time_sweep = sweep_text([
  measured_probe(81, 1, 9_000_000_000, 25_000, 21_000),
  measured_probe(82, 50_000, 9_000_000_000, 70_000, 64_000),
])

test "a sweep and a trimmed copy of it are refused, naming both" with scenarios {
  removed = measured_probe(73, 1_000_000, 5_000_000_000, 900_000, 1_010_000)
  whole = sweep_text([baseline_71, late_72, removed])
  trimmed = sweep_text([baseline_71, late_72])
  with_files([("whole.json", whole), ("trimmed.json", trimmed)], () => {
    order = each("whole.json trimmed.json", "trimmed.json whole.json")
    expect_refused("combine {order}", ["whole.json", "trimmed.json"])
  })
}

test "one shared probe is refused, wherever it is in each file" with scenarios {
  mon = sweep_text([baseline_71, late_72])
  wed = sweep_text([late_72, measured_probe(91, 1, 13_000_000_000, 22_000, 28_000)])
  with_files([("mon.json", mon), ("tue.json", on_time_sweep), ("wed.json", wed)], () => {
    stderr = "slack-sweep: mon.json and wed.json share a measured probe\n"
    expect run_command("combine mon.json tue.json wed.json")
      == CommandResult { exit_code: 2, stderr }
  })
}

test "sweeps may share their pids, and probes that failed or were killed" with scenarios {
  lost = `
    {"pid": null, "slack_ns": 50000, "interval_ns": 1000000, "failed": "it couldn't be started"},
    {"pid": 74, "slack_ns": 50000, "interval_ns": 1000000, "killed": "at its timeout of 1s"}
    `
  a = sweep_text([baseline_71, late_72, lost])
  b = sweep_text([
    measured_probe(71, 1, 9_000_000_000, 20_000, 30_000),
    measured_probe(72, 50_000, 9_000_000_000, 60_000, 95_000),
    lost,
  ])
  stdout = """
    Pairs: 1 late, 0 sometimes, 1 on time, 0 unknown

    Sweeps
    sweep  probes  baseline_ns  late  file
        1     2/4        30000     1  a.json
        2     2/4        30000     1  b.json

    Overshoot by pair
    slack_ns  interval_ns  wakeups  median_ns  max_ns  full  late  late_sweeps  verdict
           1      1000000        4      20000   30000     4     0          0/2  on time
       50000      1000000        4      60000   95000     4     2          2/2  late

    """

  with_files([("a.json", a), ("b.json", b)], () => {
    expect run_command("combine a.json b.json") == CommandResult { exit_code: 1, stdout }
  })
}

test "a probe may be repeated within one file" with scenarios {
  a = sweep_text([baseline_71, late_72, late_72])
  stdout = """
    Pairs: 0 late, 1 sometimes, 1 on time, 0 unknown

    Sweeps
    sweep  probes  baseline_ns  late  file
        1     3/3        30000     2  a.json
        2     2/2        25000     0  b.json

    Overshoot by pair
    slack_ns  interval_ns  wakeups  median_ns  max_ns  full  late  late_sweeps  verdict
           1      1000000        4      21000   30000     4     0          0/2  on time
       50000      1000000        6      64000   95000     6     2          1/2  sometimes

    """

  with_files([("a.json", a), ("b.json", on_time_sweep)], () => {
    expect run_command("combine a.json b.json") == CommandResult { exit_code: 0, stdout }
  })
}

// There are few such probes, so files often share one, or have two that differ in just one way.
type Variation =
  | plain
  | no_pid
  | pid
  | slack
  | interval
  | began
  | woke
  | more_sleeps
  | failed
  | killed

type Variations = List<Variation> where 1 <= it.size <= 3
type DrawnFiles = List<Variations> where 2 <= it.size <= 4

fn Variation.as_json(self) -> Text {
  plain = `{"pid": 7, "slack_ns": 1, "interval_ns": 1000, "sleeps": [[0, 1001], [2000, 3002]]}`
  sleeps = `"sleeps": [[0, 1001], [2000, 3002]]`
  match self {
    :plain => plain
    :no_pid => plain.replace("7", "null")
    :pid => plain.replace("7", "8")
    :slack => plain.replace("1,", "2,")
    :interval => plain.replace("1000", "2000")
    :began => plain.replace("2000", "2001")
    :woke => plain.replace("1001", "1002")
    :more_sleeps => plain.replace("]]", "], [4000, 5000]]")
    :failed => plain.replace(sleeps, `"failed": "why"`)
    :killed => plain.replace(sleeps, `"killed": "why"`)
  }
}

test "files are refused just if they're alike or share a measured probe" (files: DrawnFiles)
    with scenarios {
  with_files([], () => {
    var clashes = List<Text>()
    for later, probes in files {
      scenarios.write_file("f{later}", sweep_text(probes.map(probe => probe.as_json())))
      if not clashes.is_empty() { continue }
      for earlier, others in files[..later] {
        is_shared = probes.any(probe => probe is not :failed | :killed and others.has(probe))
        if is_shared or others == probes { clashes.push("f{earlier} and f{later}") }
      }
    }

    ran = run_command("combine " + List.filled_by(files.size, at => "f{at}").join(" "))
    if clashes.is_empty() {
      expect ran.exit_code is 0 | 1 | 3 and ran.stderr == ""
    } else {
      expect ran.exit_code == 2 and ran.stdout == ""
      expect clashes.any(names => ran.stderr.contains(names))
    }
  })
}

test "one bad file among good ones is refused, and so is one sweep alone" with scenarios {
  with_files([("a.json", small_sweep), ("b.json", other_sweep), ("bad.json", "\{}")], () => {
    expect_refused("combine a.json b.json bad.json", ["bad.json"])
    expect_refused("combine missing.json a.json b.json", ["missing.json"])
    expect_refused(each("combine a.json", "combine", "report", "report a.json b.json"), ["--help"])
  })
}

test "a faulty slack is late in every saved sweep" with scenarios {
  Kernel.faulty = 2000
  with_plan(plan_text, () => {
    for name in ["a", "b"] {
      expect run_command("run plan.json --save {name}").exit_code == 1
    }

    ran = run_command("combine a b")
    expect ran.exit_code == 1
    expect ran.stdout.starts_with("Pairs: 2 late, 0 sometimes, 4 on time, 0 unknown\n")
  })
}

pub const needs_unit = "needs a number and a unit, which is ns, us, ms, s, m or h"

test "run and combine don't take an interval" with scenarios {
  with_plan(plan_text, () => {
    scenarios.write_file("a.json", small_sweep)
    scenarios.write_file("b.json", other_sweep)
    expect_refused(each("run plan.json", "combine a.json b.json") + " --interval 1ms", [
      "--interval",
    ])
    expect SlackEntry.write never called
  })
}

test "a lost report of saved sweeps exits with 4" with scenarios {
  with_files([("a.json", small_sweep), ("b.json", other_sweep), ("c.json", two_intervals)], () => {
    command = each("report a.json", "report c.json --interval 20ms", "combine a.json b.json")
    reader = start_command(command)
    reader.close_output()
    expect reader.wait_for_exit(1m) == 4 and reader.stderr().contains("the report was lost")
  })
}
