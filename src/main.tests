// Runs the real main on a simulated machine. The probes' sleeps need one of two fakes:
//
// - Use FakeKernel, through with_plan or with_sweep, to test what's measured. Each overshoot is
//   exact to the nanosecond, but no test can act during the sleeps, and there are no extra ones.
// - Use FakeMachine, through with_timed_plan or with_timed_sweep, to test what happens when, as
//   with timeouts, extra sleeps and locks. Sleeps take simulated time, and use their slack in whole
//   milliseconds.
//
// A test that only reads saved sweeps needs neither, and uses with_files.
import sim
import system { Disk }
import tasks
import unix { Process }
import server/scenarios { CommandResult, HostProcess, read_file, run_command, start_command }
import ./scenarios/fake_kernel { FakeKernel, Kernel, Meddling, probe_main, scheduling_delay }
import ./scenarios/fake_machine { FakeMachine, Freeze, Machine, Nap, for_good, timed_probe_main }
import ./fakes { FakeEntries, Meddler }
import ./slack { SlackEntry }
import ./units { Slack }

with SlackEntry, Meddler = FakeEntries {}, Kernel = FakeKernel {}, Machine = FakeMachine {}

const plan_text = `{"slacks": ["2us", "1ms"], "intervals": ["1ms", "5ms"], "wakeups": 2}`

// Runs the scene on a machine that has this runner, this probe program and this plan.json.
fn with_runner(
  runner: concurrent fn() -> u8,
  source: Str,
  probe: concurrent fn(Str) -> u8,
  scene: fn(),
) {
  env: [Str] = ["STET_EXE_DIR=/opt/sweep"]
  files: List<(Str, [u8])> = [("plan.json", source), ("/proc/version", "Linux")]
  scenarios.run(runner, false, settings: env, files: files, other_programs: probe, scene)
}

fn with_plan(source: Str, scene: fn()) { with_runner(main, source, probe_main, scene) }

// Runs a whole sweep, with a process for each probe.
fn with_sweep(source: Str, check: fn(CommandResult)) {
  with_plan(source, () => check(run_command("run plan.json")))
}

test "each probe's slack is written and read back before it first sleeps" with scenarios {
  with_sweep(plan_text, ran => {
    expect ran.exit_code == 0 and ran.stderr == ""
    expect Kernel.sleep.calls.size == 12
    expect before Kernel.sleep(pid) {
      any SlackEntry.write(written, slack) returned :done {
        written == pid and SlackEntry.read(pid) returned :holds(slack)
      }
    }
  })
}

// The fake kernel's overshoots tell which slack was in place during each sleep.
fn check_slack_stays(planned: Slack) {
  with_sweep("\{\"slacks\": [\"{planned}ns\"], \"intervals\": [\"1ms\"], \"wakeups\": 3}", ran => {
    expect ran.exit_code == 0
    overshoots = Kernel.sleep.calls.filter_map(call => call.result).sorted()
    baseline = List.filled(3, scheduling_delay)
    others = if planned == 1 { [] } else { List.filled(3, planned + scheduling_delay) }
    expect overshoots == baseline + others
  })
}

test "a slack stays in place for every sleep" (planned: Slack) with scenarios {
  check_slack_stays(planned)
}

test "a large slack stays in place too" with scenarios {
  check_slack_stays(each(10_000_000, 3_000_000_000, units.max_nanos))
}

test "only probes that kept their slack are measured" (to: Slack) with scenarios {
  from = each(1, 2000)
  Kernel.meddling = Meddling { from, to, nth: each(1, 2) }
  with_sweep(`{"slacks": ["2us"], "intervals": ["1ms"], "wakeups": 2}`, ran => {
    rows = ran.stdout.lines().last_items(2).map(line => line.words().list())
    for row in rows {
      [_, pid, slack, _, outcome, ..] = row else panic("not a probe's row")
      held = SlackEntry.slacks.get(pid.to_int() else panic("it started"))
      expect (outcome == "measured") == (held == slack.to_int())
    }

    expect ran.exit_code == if to == from { 0 } else { 3 }
  })
}

test "a kernel that takes a nanosecond too much is caught" with scenarios {
  Kernel.faulty = 2000
  with_sweep(plan_text, ran => {
    expect ran.exit_code == 1
    expect ran.stdout.starts_with("""
      Probes: 6 measured, 0 failed, 0 killed
      Baseline delay: 300 ns, the largest overshoot with no slack (1 ns)
      Late wakeups: 4

      Overshoot by slack
      slack_ns  probes  wakeups   min_ns  median_ns   p99_ns   max_ns  late
             1     2/2        4      300        300      300      300     0
          2000     2/2        4     2301       2301     2301     2301     4
       1000000     2/2        4  1000300    1000300  1000300  1000300     0

      Late wakeups
      probe  slack_ns  interval_ns  wakeup  overshoot_ns  excess_ns
          2      2000      1000000       1          2301          1
          2      2000      1000000       2          2301          1
          5      2000      5000000       1          2301          1
          5      2000      5000000       2          2301          1

      """)
  })
}

test "one stall is listed under its own probe and wakeup, and delays no other" with scenarios {
  Kernel.stalling = 7
  source = `{"slacks": ["5ns", "7ns"], "intervals": ["1us", "1000h"], "wakeups": 4}`
  with_sweep(source, ran => {
    expect ran.exit_code == 1
    expect ran.stdout.contains("""
      probe  slack_ns       interval_ns  wakeup  overshoot_ns  excess_ns
          3         7              1000       2          1307       1000
          6         7  3600000000000000       2          1307       1000

      Probes
      """)
    expect ran.stdout.contains("Baseline delay: 300 ns")
    expect ran.stdout.contains("\nLate wakeups: 2\n")
  })
}

test "a probe whose slack is ignored is reported, and never sleeps" with scenarios {
  SlackEntry.ignored = [2000]
  with_sweep(plan_text, ran => {
    expect ran.exit_code == 3
    expect ran.stdout.count("failed: its slack read back as 50000 ns") == 2
    expect ran.stderr.count("warn: a probe won't be measured") == 2
    expect Kernel.sleep.calls.size == 8
    expect before Kernel.sleep(pid) { SlackEntry.write(pid, 2000) never called }
  })
}

test "a plan that's missing or wrong launches nothing" with scenarios {
  with_plan(`{"slacks": []}`, () => {
    expect run_command("run x")
      == CommandResult { exit_code: 2, stderr: "slack-sweep: \"x\": no such file or folder\n" }
    expect run_command("run plan.json")
      == CommandResult { exit_code: 2, stderr: "slack-sweep: bad plan: \"intervals\": is needed\n" }
  })
}

test "a plan has no names for the baseline, and its limits hold" with scenarios {
  (field, complaint) = each(
    (`"margin": "50us"`, "allowed"),
    (`"baseline_wakeups": 2000`, "allowed"),
    (`"wakeups": 0`, "wakeups"),
    (`"timeout": "999us"`, "timeout"),
  )

  with_sweep(`{"slacks": ["20ms"], "intervals": ["1ms"], ` + field + "}", ran => {
    expect ran.exit_code == 2 and ran.stdout == "" and ran.stderr.contains(complaint)
  })
}

test "a wrong command line launches nothing" with scenarios {
  with_plan(plan_text, () => {
    ran = run_command(each("", "run", "sweep plan.json", "run plan.json more", "probe 1000 1"))
    expect ran.exit_code == 2 and ran.stdout == ""
    expect ran.stderr.ends_with("(see --help)\n")
  })
}

test "a lost report exits with 4, whatever its verdict" with scenarios {
  Kernel.faulty = each(none, 2000)
  SlackEntry.denied = each([], [1])
  with_plan(plan_text, () => {
    runner = start_command("run plan.json")
    runner.close_output()
    expect runner.wait_for_exit(1m) == 4
    expect runner.stderr().ends_with("the report was lost: \"standard output\": it's closed\n")
  })
}

// Like with_plan, but the probes sleep on the FakeMachine.
fn with_timed_plan(source: Str, scene: fn()) {
  sim.set_max_delay(0ms)
  with_runner(main, source, timed_probe_main, scene)
}

// Starts a sweep there, and passes on its runner.
fn with_timed_sweep(source: Str, command: Str = "run plan.json", scene: fn(HostProcess)) {
  with_timed_plan(source, () => scene(start_command(command)))
}

fn outcomes(runner: HostProcess) -> List<Text> {
  table = runner.stdout().cut_text("\nProbes\n").1 else panic("no report")
  table.lines()[1..].map(row => row.words().list()[4..].join(" "))
}

// Lets this much more time pass, and says which of the probes that slept are still there.
fn alive_after(time: Duration) -> List<Bool> {
  _ = tasks.sleep(time)
  Set.of(Machine.naps.map(nap => nap.pid)).keys().sorted().map(pid => Process.is_alive(pid))
}

test "a frozen probe is killed at its own timeout, and no other is" with scenarios {
  Machine.freezes = [Freeze { slack: 1_000_000, interval: 1ms, at: 100ms, length: for_good }]
  with_timed_sweep(`{"slacks": ["1ms"], "intervals": ["200ms", "1ms"]}`, runner => {
    expect alive_after(10_600ms) == [true, true, true, true]
    expect alive_after(200ms) == [true, true, true, false]
    expect runner.wait_for_exit(9s) is none
    expect runner.wait_for_exit(1s) == 3
    expect outcomes(runner)
      == ["measured", "measured", "measured", "killed: at its timeout of 10.6s"]
  })
}

const uneven_plan = `{"slacks": ["20ms"], "intervals": ["1ms"]}`

test "a stall of the whole machine isn't blamed on slack" with scenarios {
  Machine.freezes = [Freeze { at: 1s, length: 300ms }]
  with_timed_sweep(uneven_plan, runner => {
    expect runner.wait_for_exit(1m) == 0
    expect runner.stdout().contains("\nBaseline delay: 300000000 ns")
  })
}

type Millis = Int where 1 <= it <= 12
type Slacks = List<Millis> where it.size <= 2
type Intervals = List<Millis> where 1 <= it.size <= 2
type Wakeups = Int where 1 <= it <= 4
data DrawnPlan { slacks: Slacks, intervals: Intervals, wakeups: Wakeups }

fn DrawnPlan.source(self) -> Text {
  slacks = @slacks.map(ms => "\"{ms}ms\"").join(", ")
  intervals = @intervals.map(ms => "\"{ms}ms\"").join(", ")
  "\{\"slacks\": [{slacks}], \"intervals\": [{intervals}], \"wakeups\": {@wakeups}}"
}

// A freeze of the probes with one of the plan's slacks, or of all if it has no such slack.
data DrawnFreeze { slack: Wakeups, at: Millis, length: Millis }

fn DrawnFreeze.of(self, drawn: DrawnPlan) -> Freeze {
  slack = drawn.slacks.get(@slack - 1).map(ms => ms * 1_000_000)
  Freeze { slack, at: 4ms * @at, length: 4ms * @length }
}

fn naps_by_probe() -> List<List<Nap>> { Machine.naps.group_by(nap => nap.pid).values() }

// The words of the report's row for this slack.
fn slack_row(runner: HostProcess, slack: Str) -> List<Text> {
  rows = runner.stdout().lines().map(line => line.words().map(word => copy word))
  copy (rows.first_where(row => row.first() == slack) else panic("no row for {slack}"))
}

test "the baseline sleeps just as long as any probe with slack" (
  drawn: DrawnPlan,
  freeze: DrawnFreeze,
) with scenarios {
  set_time_limit(120s)
  Machine.freezes = [freeze.of(drawn)]
  with_timed_sweep(drawn.source(), runner => {
    expect runner.wait_for_exit(1m) is some(0 | 1)
    over = Machine.naps.filter(nap => nap.slack > 1).map(nap => nap.ends).max() else 0s
    for naps in naps_by_probe() {
      last = naps[naps.size - 1]
      if last.slack > 1 {
        expect naps.size == drawn.wakeups
      } else {
        expect every at in 1..naps.size { naps[at].began == naps[at - 1].ends }
        expect naps[0].began == 0s and last.ends >= over
        expect naps.size == drawn.wakeups or (naps.size > drawn.wakeups and last.began <= over)
      }
    }

    // Every one of the baseline's wakeups counts.
    overshoots = Machine.naps
      .filter(nap => nap.slack == 1)
      .map(nap => (nap.ends - nap.began - nap.interval).micros() * 1000)
    delay = overshoots.max() else panic("there's always a baseline")
    row = slack_row(runner, "1")
    expect [row[2], row[6]] == ["{overshoots.size}", "{delay}"]
    expect runner.stdout().contains("\nBaseline delay: {delay} ns")
  })
}

fn wakeups_with(runner: HostProcess, slack: Str) -> Text { copy slack_row(runner, slack)[2] }

test "the baseline has as many wakeups as fill the sweep" with scenarios {
  // The other probe is done at 99 × 22 = 2178 ms, in the baseline's 436th sleep.
  with_timed_sweep(`{"slacks": ["17ms"], "intervals": ["5ms"], "wakeups": 99}`, runner => {
    expect runner.wait_for_exit(1m) == 0
    expect [wakeups_with(runner, "1"), wakeups_with(runner, "17000000")] == ["436", "99"]
  })
}

test "with no slack to try, the baseline takes just its planned wakeups" with scenarios {
  with_timed_sweep(`{"slacks": [], "intervals": ["1ms", "20ms"], "wakeups": 10}`, runner => {
    expect runner.wait_for_exit(1m) == 0 and wakeups_with(runner, "1") == "20"
  })
}

test "the baseline doesn't wait for a probe whose slack was refused" with scenarios {
  SlackEntry.denied = [20_000_000]
  with_timed_sweep(uneven_plan, runner => {
    expect runner.wait_for_exit(1m) == 3 and wakeups_with(runner, "1") == "100"
  })
}

test "two sweeps at once each stop their own baseline" with scenarios {
  with_timed_sweep(`{"slacks": ["17ms"], "intervals": ["5ms"], "wakeups": 99}`, first => {
    _ = tasks.sleep(1s)
    second = start_command("run plan.json")
    for runner in [first, second] {
      expect runner.wait_for_exit(1m) == 0 and wakeups_with(runner, "1") == "436"
    }
  })
}

test "without its lock, the baseline fails and the rest are measured" with scenarios {
  with_plan(`{"slacks": ["2us"], "intervals": ["1ms"]}`, () => {
    io.remove("/proc/version")
    runner = start_command("run plan.json")
    reason = `"/proc/version": no such file or folder`
    expect runner.wait_for_exit(1m) == 3
    expect outcomes(runner) == ["failed: it exited with code 1: probe: {reason}", "measured"]
    expect runner.stderr().starts_with("warn: the baseline won't be measured")
  })
}

// Another program's lock on all of /proc/version, which lasts until the result is dropped.
fn lock_version(mode: system.Lock) -> io.File {
  file = io.open_to_write("/proc/version")
  _ = Disk.lock(file.handle, 0, 1 << 61, mode)
  file
}

const lock_reason = "another program has locked /proc/version"

test "a probe that another program's lock costs its measurement says so" with scenarios {
  (mode, outcome) = each((system.Lock.shared, "killed"), (:exclusive, "failed"))
  with_timed_plan(`{"slacks": ["50us"], "intervals": ["20ms"], "wakeups": 5}`, () => {
    _lock = lock_version(mode)
    runner = start_command("run plan.json")
    expect runner.wait_for_exit(1m) == 3
    expect outcomes(runner) == ["{outcome}: {lock_reason}", "measured"]
  })
}

// These count from 50 ms before the runner starts, in steps of 100 ms.
type Steps = Int where 0 <= it <= 25
data DrawnLock { is_shared: Bool, from: Steps, length: Steps }

test "whenever a lock comes and goes, a baseline probe lasts the sweep or blames it" (
  lock: DrawnLock,
) with scenarios {
  set_time_limit(120s)
  source = `{"slacks": ["500ms"], "intervals": ["30ms", "410ms"], "wakeups": 1, "timeout": "1s"}`
  with_timed_plan(source, () => {
    (runner, _) = tasks.all(
      () => {
        _ = tasks.sleep(50ms)
        start_command("run plan.json")
      },
      () => {
        _ = tasks.sleep(100ms * lock.from)
        _held = lock_version(if lock.is_shared { :shared } else { :exclusive })
        _ = tasks.sleep(100ms * lock.length)
      },
    )

    expect runner.wait_for_exit(1m) is not none
    for row, outcome in outcomes(runner) {
      is_baseline = row % 2 == 0
      expect outcome == "measured" or (is_baseline and outcome.ends_with(lock_reason))
      if is_baseline and outcome == "measured" {
        interval = [30ms, 410ms][row / 2]
        expect Machine.naps.any(nap => {
          nap.slack == 1 and nap.interval == interval and nap.ends >= 910ms
        })
      }
    }
  })
}

test "a lock isn't blamed for a probe that was frozen" with scenarios {
  // The first is frozen in its planned sleeps, and the second's time runs out long after the lock.
  (frozen_at, locked_for) = each((50ms, 1m), (3s, 4s))
  Machine.freezes = [Freeze { slack: 1, at: frozen_at, length: for_good }]
  with_timed_sweep(`{"slacks": ["20ms"], "intervals": ["1ms"], "timeout": "5s"}`, runner => {
    lock = lock_version(:shared)
    _ = runner.wait_for_exit(locked_for)
    _ = take lock
    expect runner.wait_for_exit(1m) == 3
    expect outcomes(runner) == ["killed: at its timeout of 5s", "measured"]
  })
}

test "extra sleeps never get a baseline probe killed" with scenarios {
  source = `{"slacks": ["1h"], "intervals": ["1ms"], "wakeups": 10, "timeout": "1s"}`
  with_timed_sweep(source, runner => {
    expect runner.wait_for_exit(1200ms) == 3
    expect outcomes(runner) == ["measured", "killed: at its timeout of 1s"]
    expect wakeups_with(runner, "1").to_int() is some(1001..=1100)
  })
}

test "a baseline probe that's due to stop has its timeout again, and no more" with scenarios {
  Machine.freezes = [Freeze { slack: 1, at: 1s, length: for_good }]
  with_timed_sweep(`{"slacks": ["20ms"], "intervals": ["1ms"], "timeout": "5s"}`, runner => {
    expect runner.wait_for_exit(2100ms + 5s) is none
    expect runner.wait_for_exit(200ms) == 3
    expect outcomes(runner) == ["killed: at its timeout of 5s", "measured"]
    expect runner.stdout().contains("\nBaseline delay: unknown")
      and wakeups_with(runner, "1") == "0"
  })
}

test "a probe that's frozen in any sleep is killed when it's due, and no other is" with scenarios {
  (victim, nth) = (each(0..4), each(1..=4))
  (slack, interval) = ([1, 200_000_000][victim % 2], [170ms, 700ms][victim / 2])
  if slack > 1 and nth > 3 { return }

  at = (interval + slack / 1_000_000 * 1ms) * nth
  Machine.freezes = [Freeze { slack, interval, at, length: for_good }]
  source = `{"slacks": ["200ms"], "intervals": ["170ms", "700ms"], "wakeups": 3, "timeout": "5s"}`
  with_timed_sweep(source, runner => {
    // A fourth sleep is an extra one, and the probes with slack are done at 3 × 900 ms.
    due = if nth <= 3 { 5s } else { 2700ms + 5s }
    expect alive_after(due) == [true, true, true, true]
    expect not alive_after(200ms)[victim]
    expect runner.wait_for_exit(700ms) == 3
    for row, outcome in outcomes(runner) {
      expect outcome == if row == victim { "killed: at its timeout of 5s" } else { "measured" }
    }
  })
}

test "a baseline probe's planned sleeps have just one timeout, even with no slack" with scenarios {
  Machine.freezes = [Freeze { interval: 1ms, at: 50ms, length: for_good }]
  with_timed_sweep(`{"slacks": [], "intervals": ["1ms", "200ms"]}`, runner => {
    expect alive_after(10_400ms) == [true, true]
    expect alive_after(200ms) == [false, true]
    expect runner.wait_for_exit(10s) == 3
    expect outcomes(runner) == ["killed: at its timeout of 10.4002s", "measured"]
  })
}

test "a baseline probe's time to stop doesn't wait for another's planned sleeps" with scenarios {
  Machine.freezes = [
    Freeze { slack: 1, interval: 170ms, at: 1s, length: for_good },
    Freeze { slack: 1, interval: 700ms, at: 2s, length: 2s },
  ]
  source = `{"slacks": ["200ms"], "intervals": ["170ms", "700ms"], "wakeups": 3, "timeout": "5s"}`
  with_timed_sweep(source, runner => {
    expect runner.wait_for_exit(2700ms + 5s) is none and runner.wait_for_exit(200ms) == 3
    expect outcomes(runner) == ["killed: at its timeout of 5s", "measured", "measured", "measured"]
  })
}

test "a baseline probe whose planned sleeps end at once has its time to stop too" with scenarios {
  Machine.freezes = [Freeze { slack: 1, at: 1s, length: 1s }]
  source = `{"slacks": ["1h"], "intervals": ["1ms"], "wakeups": 1, "timeout": "1s"}`
  with_timed_sweep(source, runner => {
    expect runner.wait_for_exit(1m) == 3
    expect outcomes(runner) == ["measured", "killed: at its timeout of 1s"]
  })
}

// This machine has no probe program and no /proc, which reading a saved sweep doesn't need.
fn with_files(files: [(Str, [u8])], scene: fn()) { scenarios.run(main, false, files: files, scene) }

fn expect_refused(command: Str, names: [Str]) {
  ran = run_command(command)
  expect ran.exit_code == 2 and ran.stdout == ""
  for name in names { expect ran.stderr.contains(name) }
}

const small_sweep = `
  {"probes": [
   {"pid": 11, "slack_ns": 1, "interval_ns": 1000000, "sleeps": [[5000000000, 5001020000]]},
   {"pid": 12, "slack_ns": 50000, "interval_ns": 1000000, "sleeps": [[5000000000, 5001095000]]}]}
  `

test "a saved sweep is reported to the nanosecond, with times past 2^53" with scenarios {
  sweep = `
    {"probes": [
     {"pid": 71, "slack_ns": 1, "interval_ns": 1000000,
      "sleeps": [[9007199254740993, 9007199255770993], [9007199255771193, 9007199256791193],
      [9007199256791393, 9007199257816393], [9007199257816593, 9007199258856593]]},
     {"pid": 72, "slack_ns": 50000, "interval_ns": 1000000,
      "sleeps": [[9007199254740993, 9007199255830993], [9007199255831193, 9007199256921194],
      [9007199256921394, 9007199257921389]]}]}
    `
  stdout = """
    Probes: 2 measured, 0 failed, 0 killed
    Baseline delay: 40000 ns, the largest overshoot with no slack (1 ns)
    Late wakeups: 1

    Overshoot by slack
    slack_ns  probes  wakeups  min_ns  median_ns  p99_ns  max_ns  late
           1     1/1        4   20000      25000   40000   40000     0
       50000     1/1        3      -5      90000   90001   90001     1

    Late wakeups
    probe  slack_ns  interval_ns  wakeup  overshoot_ns  excess_ns
        2     50000      1000000       2         90001          1

    Probes
    probe  pid  slack_ns  interval_ns  outcome
        1   71         1      1000000  measured
        2   72     50000      1000000  measured

    """

  with_files([("sweep.json", sweep)], () => {
    expect run_command("report sweep.json") == CommandResult { exit_code: 1, stdout }
  })
}

test "a saved sweep with no baseline is reported as incomplete" with scenarios {
  sweep = `
    {"probes": [
     {"pid": null, "slack_ns": 1, "interval_ns": 1000000, "failed": "it couldn't be started"},
     {"pid": 72, "slack_ns": 50000, "interval_ns": 1000000, "sleeps": [[5000000000, 5001060000],
      [5001060200, 5011060200]]},
     {"pid": 73, "slack_ns": 3600000000000, "interval_ns": 1000000,
      "killed": "at its timeout of 1s"}]}
    `
  stdout = """
    Probes: 1 measured, 1 failed, 1 killed
    Baseline delay: unknown, since no probe without slack was measured
    Late wakeups: unknown

    Overshoot by slack
         slack_ns  probes  wakeups  min_ns  median_ns   p99_ns   max_ns  late
                1     0/1        0       -          -        -        -     -
            50000     1/1        2   60000      60000  9000000  9000000     -
    3600000000000     0/1        0       -          -        -        -     -

    Probes
    probe  pid       slack_ns  interval_ns  outcome
        1    -              1      1000000  failed: it couldn't be started
        2   72          50000      1000000  measured
        3   73  3600000000000      1000000  killed: at its timeout of 1s

    """

  with_files([("sweep.json", sweep)], () => {
    expect run_command("report sweep.json") == CommandResult { exit_code: 3, stdout }
  })
}

test "a sweep that's cut short or can't be read is refused by name" with scenarios {
  cut = small_sweep.cut_text(",\n").0 + "\n"
  with_files([("cut.json", cut), ("folder/a.json", small_sweep)], () => {
    name = each("cut.json", "missing.json", "folder")
    expect_refused("report {name}", [name])
  })
}

const saving = "run plan.json --save sweep.json"

test "a saved sweep gives the report and the verdict that its run did" with scenarios {
  (faulty, denied, code) = each((0, 0, 0), (2000, 0, 1), (0, 2000, 3), (0, 1, 3))
  (Kernel.faulty, SlackEntry.denied) = (faulty, [denied])
  with_plan(plan_text, () => {
    ran = run_command(saving)
    expect ran.exit_code == code and ran.stdout.starts_with("Probes: ")
    expect run_command("report sweep.json") == CommandResult { exit_code: code, stdout: ran.stdout }
    expect io.list_names(".").filter(name => name.contains("sweep")) == ["sweep.json"]
  })
}

test "extra wakeups and killed probes are saved too" with scenarios {
  source = `{"slacks": ["1h"], "intervals": ["100ms"], "wakeups": 2, "timeout": "1s"}`
  with_timed_sweep(source, saving, runner => {
    expect runner.wait_for_exit(1m) == 3 and wakeups_with(runner, "1") == "11"
    expect scenarios.holds(read_file("sweep.json"), `"killed":"at its timeout of 1s"`)
    expect run_command("report sweep.json").stdout == runner.stdout()
  })
}

test "a sweep is saved even if its report is lost" with scenarios {
  with_timed_sweep(plan_text, saving, runner => {
    runner.close_output()
    expect runner.wait_for_exit(1m) == 4
    expect run_command("report sweep.json").stdout.starts_with("Probes: 6 measured")
  })
}

test "a file that exists or can't be created launches nothing" with scenarios {
  with_plan(`{"slacks": ["50us"], "intervals": ["1h"]}`, () => {
    scenarios.write_file("old.json", small_sweep)
    name = each("old.json", "plan.json", "missing/new.json", "old.json/new.json", "/proc")
    expect_refused("run plan.json --save {name}", [name])
    expect SlackEntry.write never called
    expect read_file("old.json") == small_sweep
  })
}

test "a save that fails says why, and the report is still printed" with scenarios {
  with_timed_sweep(uneven_plan, saving, runner => {
    _ = tasks.sleep(1s)
    scenarios.main_host().edit_disk(disk => disk.free_bytes = 100)
    expect runner.wait_for_exit(1m) == 4 and outcomes(runner) == ["measured", "measured"]
    expect runner.stderr().contains(`the sweep couldn't be saved: "sweep.json"`)
    expect io.list_names(".").all(name => not name.contains("sweep"))
  })
}

// The runner runs out of memory as it writes a file.
data NoMemory {}

NoMemory is Disk {
  forward open, open_like, open_to_change, open_above, save_target, draft, draft_in_turn, draft_like
  forward create_to_replace, publish, copy_range, read_at, read_at_yielding, sync, sync_yielding
  forward resize, reserve, truncate_and_reopen, size, stat_file, lock, is_locked, sync_parent
  forward unlink, keep_open, free_space, close, real_path
  fn write_at(self, _f: system.OpenFile, _at: Int, _data: [u8]) -> Disk.write_at { out_of_memory() }
}

fn main_without_memory() -> u8 {
  with Disk = NoMemory {} { main() }
}

test "a save that runs out of memory says so, and the report is still printed" with scenarios {
  sim.allow_panics(1)
  with_runner(main_without_memory, plan_text, probe_main, () => {
    ran = run_command(saving)
    expect ran.exit_code == 4 and ran.stdout.starts_with("Probes: 6 measured")
    expect ran.stderr.contains("the sweep couldn't be saved") and ran.stderr.contains("memory")
    expect read_file("sweep.json") is none
  })
}

test "of two sweeps that are saved under one name, the first to end keeps it" with scenarios {
  with_timed_sweep(uneven_plan, saving, first => {
    _ = tasks.sleep(1s)
    expect read_file("sweep.json") is none
    second = start_command(saving)
    expect first.wait_for_exit(1m) == 0 and second.wait_for_exit(1m) == 4
    expect outcomes(second) == ["measured", "measured"] and second.stderr().contains("exists")
    expect run_command("report sweep.json").stdout == first.stdout()
  })
}

test "whatever befalls the runner or its disk, the file is whole or missing" with scenarios {
  set_time_limit(120s)
  with_plan(`{"slacks": [], "intervals": ["1ms"], "wakeups": 2}`, () => {
    ran = simulate(() => run_command(saving))
    if read_file("sweep.json") is some(text) {
      expect saved.decode(text).size == 1
    } else {
      expect ran.exit_code is not 0 | 1 | 3
    }
  })
}

test "sweeps with different baseline delays are combined" with scenarios {
  a = `
    {"probes": [
     {"pid": 11, "slack_ns": 1, "interval_ns": 20000000, "sleeps": [[5000000000, 5020030000],
      [5020030200, 5040055200]]},
     {"pid": 12, "slack_ns": 1000000, "interval_ns": 20000000,
      "sleeps": [[5000000000, 5021500000], [5021500200, 5041900200]]},
     {"pid": 13, "slack_ns": 1, "interval_ns": 1000000, "sleeps": [[5000000000, 5001020000],
      [5001020200, 5002060200], [5002060400, 5003070400]]},
     {"pid": 14, "slack_ns": 1000000, "interval_ns": 1000000,
      "sleeps": [[5000000000, 5002040001], [5002040201, 5004040201]]}]}
    `
  b = `
    {"probes": [
     {"pid": 21, "slack_ns": 1, "interval_ns": 20000000, "sleeps": [[5000000000, 5020900000],
      [5020900200, 5040935200]]},
     {"pid": 22, "slack_ns": 1000000, "interval_ns": 20000000,
      "sleeps": [[5000000000, 5021900001], [5021900201, 5043900201]]},
     {"pid": 23, "slack_ns": 1, "interval_ns": 1000000, "sleeps": [[5000000000, 5001015000],
      [5001015200, 5002037200], [5002037400, 5003055400]]},
     {"pid": 24, "slack_ns": 1000000, "interval_ns": 1000000,
      "sleeps": [[5000000000, 5002900000], [5002900200, 5004900199]]}]}
    `
  stdout = """
    Pairs: 1 late, 1 sometimes, 2 on time, 0 unknown

    Sweeps
    sweep  probes  baseline_ns  late  file
        1     4/4        40000     2  a.json
        2     4/4       900000     2  b.json

    Overshoot by pair
    slack_ns  interval_ns  wakeups  median_ns   max_ns  full  late  late_sweeps  verdict
           1      1000000        6      18000    40000     6     0          0/2  on time
           1     20000000        4      30000   900000     4     0          0/2  on time
     1000000      1000000        4    1000000  1900000     3     1          1/2  sometimes
     1000000     20000000        4    1500000  2000000     3     3          2/2  late

    """

  with_files([("a.json", a), ("b.json", b)], () => {
    expect run_command("combine a.json b.json") == CommandResult { exit_code: 1, stdout }
  })
}

test "a sweep whose probe failed doesn't judge its pair" with scenarios {
  mon = `
    {"probes": [
     {"pid": 11, "slack_ns": 1, "interval_ns": 1000000, "sleeps": [[5000000000, 5001020000]]},
     {"pid": 12, "slack_ns": 50000, "interval_ns": 1000000, "sleeps": [[5000000000, 5001095000]]}]}
    `
  tue = `
    {"probes": [
     {"pid": 21, "slack_ns": 1, "interval_ns": 1000000, "sleeps": [[5000000000, 5001030000]]},
     {"pid": 22, "slack_ns": 50000, "interval_ns": 1000000, "failed": "it was ended by signal 9"}]}
    `
  wed = `
    {"probes": [
     {"pid": 31, "slack_ns": 1, "interval_ns": 1000000, "sleeps": [[5000000000, 5001025000]]},
     {"pid": 32, "slack_ns": 50000, "interval_ns": 1000000, "sleeps": [[5000000000, 5001070000]]},
     {"pid": 33, "slack_ns": 1, "interval_ns": 1000000, "sleeps": [[5000000000, 5001010000]]},
     {"pid": 34, "slack_ns": 50000, "interval_ns": 1000000, "sleeps": [[5000000000, 5001040000]]}]}
    `
  stdout = """
    Pairs: 0 late, 1 sometimes, 1 on time, 0 unknown

    Sweeps
    sweep  probes  baseline_ns  late  file
        1     2/2        20000     1  mon.json
        2     1/2        30000     0  tue.json
        3     4/4        25000     0  wed.json

    Overshoot by pair
    slack_ns  interval_ns  wakeups  median_ns  max_ns  full  late  late_sweeps  verdict
           1      1000000        4      20000   30000     4     0          0/3  on time
       50000      1000000        3      70000   95000     2     1          1/2  sometimes

    """

  with_files([("mon.json", mon), ("tue.json", tue), ("wed.json", wed)], () => {
    expect run_command("combine mon.json tue.json wed.json")
      == CommandResult { exit_code: 0, stdout }
  })
}

test "a pair that fewer than two sweeps judge is unknown" with scenarios {
  c = `
    {"probes": [
     {"pid": 11, "slack_ns": 1, "interval_ns": 1000000, "sleeps": [[5000000000, 5001020000]]},
     {"pid": 12, "slack_ns": 200000, "interval_ns": 1000000, "sleeps": [[5000000000, 5001300000]]},
     {"pid": 13, "slack_ns": 50000, "interval_ns": 1000000, "sleeps": [[5000000000, 5001080000]]}]}
    `
  a = `
    {"probes": [
     {"pid": 21, "slack_ns": 1, "interval_ns": 1000000, "killed": "at its timeout of 5s"},
     {"pid": 22, "slack_ns": 200000, "interval_ns": 1000000, "sleeps": [[5000000000, 5001100000]]},
     {"pid": 23, "slack_ns": 50000, "interval_ns": 1000000, "sleeps": [[5000000000, 5001500000]]},
     {"pid": 24, "slack_ns": 1000000, "interval_ns": 1000000,
      "sleeps": [[5000000000, 5001700000]]}]}
    `
  b = `
    {"probes": [
     {"pid": 31, "slack_ns": 1, "interval_ns": 1000000, "sleeps": [[5000000000, 5001030000]]},
     {"pid": 32, "slack_ns": 50000, "interval_ns": 1000000, "sleeps": [[5000000000, 5001080001]]}]}
    `
  stdout = """
    Pairs: 1 late, 0 sometimes, 1 on time, 2 unknown

    Sweeps
    sweep  probes  baseline_ns  late  file
        1     3/3        20000     2  c.json
        2     3/4            -     -  a.json
        3     2/2        30000     1  b.json

    Overshoot by pair
    slack_ns  interval_ns  wakeups  median_ns  max_ns  full  late  late_sweeps  verdict
           1      1000000        2      20000   30000     2     0          0/2  on time
       50000      1000000        2      80000   80001     2     2          2/2  late
      200000      1000000        1     300000  300000     1     1          1/1  unknown
     1000000      1000000        0          -       -     0     0          0/0  unknown

    """

  with_files([("c.json", c), ("a.json", a), ("b.json", b)], () => {
    expect run_command("combine c.json a.json b.json") == CommandResult { exit_code: 3, stdout }
  })
}

const other_sweep =
  small_sweep.replace("5001020000", "5001020001").replace("5001095000", "5001095001")

test "two sweeps with the same values are refused, naming both" with scenarios {
  copied = `
    {"probes":[
    {"interval_ns":1000000,"pid":11,"slack_ns":1,"sleeps":[[5000000000,5001020000]]},
    {"interval_ns":1000000,"pid":12,"slack_ns":50000,"sleeps":[[5000000000,5001095000]]}]}
    `

  with_files([("a.json", small_sweep), ("b.json", other_sweep), ("copy.json", copied)], () => {
    expect_refused("combine a.json copy.json", ["a.json", "copy.json"])
    expect_refused("combine copy.json b.json a.json", ["a.json", "copy.json"])
    expect_refused("combine a.json b.json b.json", ["b.json"])

    // Each of their probes differs by one nanosecond.
    expect run_command("combine a.json b.json").exit_code == 1
  })
}

// A saved probe with an interval of 1 ms and two sleeps, which overshot by these amounts.
fn measured_probe(pid: Int, slack: Int, began: Int, first: Int, second: Int) -> Text {
  woke = began + 1_000_000 + first
  sleeps = "[[{began}, {woke}], [{woke + 500}, {woke + 500 + 1_000_000 + second}]]"
  "\{\"pid\": {pid}, \"slack_ns\": {slack}, \"interval_ns\": 1000000, \"sleeps\": {sleeps}}"
}

fn sweep_text(probes: [Text]) -> Text { "\{\"probes\": [{probes.join(", ")}]}\n" }

const baseline_71 = measured_probe(71, 1, 5_000_000_000, 20_000, 30_000)
const late_72 = measured_probe(72, 50_000, 5_000_000_000, 60_000, 95_000)

const on_time_sweep = sweep_text([
  measured_probe(81, 1, 9_000_000_000, 25_000, 21_000),
  measured_probe(82, 50_000, 9_000_000_000, 70_000, 64_000),
])

test "a sweep and a trimmed copy of it are refused, naming both" with scenarios {
  removed = measured_probe(73, 1_000_000, 5_000_000_000, 900_000, 1_010_000)
  whole = sweep_text([baseline_71, late_72, removed])
  trimmed = sweep_text([baseline_71, late_72])
  with_files([("whole.json", whole), ("trimmed.json", trimmed)], () => {
    order = each("whole.json trimmed.json", "trimmed.json whole.json")
    expect_refused("combine {order}", ["whole.json", "trimmed.json"])
  })
}

test "one shared probe is refused, wherever it is in each file" with scenarios {
  mon = sweep_text([baseline_71, late_72])
  wed = sweep_text([late_72, measured_probe(91, 1, 13_000_000_000, 22_000, 28_000)])
  with_files([("mon.json", mon), ("tue.json", on_time_sweep), ("wed.json", wed)], () => {
    stderr = "slack-sweep: mon.json and wed.json share a measured probe\n"
    expect run_command("combine mon.json tue.json wed.json")
      == CommandResult { exit_code: 2, stderr }
  })
}

test "sweeps may share their pids, and probes that failed or were killed" with scenarios {
  lost = `
    {"pid": null, "slack_ns": 50000, "interval_ns": 1000000, "failed": "it couldn't be started"},
    {"pid": 74, "slack_ns": 50000, "interval_ns": 1000000, "killed": "at its timeout of 1s"}
    `
  a = sweep_text([baseline_71, late_72, lost])
  b = sweep_text([
    measured_probe(71, 1, 9_000_000_000, 20_000, 30_000),
    measured_probe(72, 50_000, 9_000_000_000, 60_000, 95_000),
    lost,
  ])
  stdout = """
    Pairs: 1 late, 0 sometimes, 1 on time, 0 unknown

    Sweeps
    sweep  probes  baseline_ns  late  file
        1     2/4        30000     1  a.json
        2     2/4        30000     1  b.json

    Overshoot by pair
    slack_ns  interval_ns  wakeups  median_ns  max_ns  full  late  late_sweeps  verdict
           1      1000000        4      20000   30000     4     0          0/2  on time
       50000      1000000        4      60000   95000     4     2          2/2  late

    """

  with_files([("a.json", a), ("b.json", b)], () => {
    expect run_command("combine a.json b.json") == CommandResult { exit_code: 1, stdout }
  })
}

test "a probe may be repeated within one file" with scenarios {
  a = sweep_text([baseline_71, late_72, late_72])
  stdout = """
    Pairs: 0 late, 1 sometimes, 1 on time, 0 unknown

    Sweeps
    sweep  probes  baseline_ns  late  file
        1     3/3        30000     2  a.json
        2     2/2        25000     0  b.json

    Overshoot by pair
    slack_ns  interval_ns  wakeups  median_ns  max_ns  full  late  late_sweeps  verdict
           1      1000000        4      21000   30000     4     0          0/2  on time
       50000      1000000        6      64000   95000     6     2          1/2  sometimes

    """

  with_files([("a.json", a), ("b.json", on_time_sweep)], () => {
    expect run_command("combine a.json b.json") == CommandResult { exit_code: 0, stdout }
  })
}

// There are few such probes, so files often share one, or have two that differ in just one way.
type Variation =
  | plain
  | no_pid
  | pid
  | slack
  | interval
  | began
  | woke
  | more_sleeps
  | failed
  | killed

type Variations = List<Variation> where 1 <= it.size <= 3
type DrawnFiles = List<Variations> where 2 <= it.size <= 4

fn Variation.as_json(self) -> Text {
  plain = `{"pid": 7, "slack_ns": 1, "interval_ns": 1000, "sleeps": [[0, 1001], [2000, 3002]]}`
  sleeps = `"sleeps": [[0, 1001], [2000, 3002]]`
  match self {
    :plain => plain
    :no_pid => plain.replace("7", "null")
    :pid => plain.replace("7", "8")
    :slack => plain.replace("1,", "2,")
    :interval => plain.replace("1000", "2000")
    :began => plain.replace("2000", "2001")
    :woke => plain.replace("1001", "1002")
    :more_sleeps => plain.replace("]]", "], [4000, 5000]]")
    :failed => plain.replace(sleeps, `"failed": "why"`)
    :killed => plain.replace(sleeps, `"killed": "why"`)
  }
}

test "files are refused just if they're alike or share a measured probe" (files: DrawnFiles)
    with scenarios {
  with_files([], () => {
    var clashes = List<Text>()
    for later, probes in files {
      scenarios.write_file("f{later}", sweep_text(probes.map(probe => probe.as_json())))
      if not clashes.is_empty() { continue }
      for earlier, others in files[..later] {
        is_shared = probes.any(probe => probe is not :failed | :killed and others.has(probe))
        if is_shared or others == probes { clashes.push("f{earlier} and f{later}") }
      }
    }

    ran = run_command("combine " + List.filled_by(files.size, at => "f{at}").join(" "))
    if clashes.is_empty() {
      expect ran.exit_code is 0 | 1 | 3 and ran.stderr == ""
    } else {
      expect ran.exit_code == 2 and ran.stdout == ""
      expect clashes.any(names => ran.stderr.contains(names))
    }
  })
}

test "one bad file among good ones is refused, and so is one sweep alone" with scenarios {
  with_files([("a.json", small_sweep), ("b.json", other_sweep), ("bad.json", "\{}")], () => {
    expect_refused("combine a.json b.json bad.json", ["bad.json"])
    expect_refused("combine missing.json a.json b.json", ["missing.json"])
    expect_refused(each("combine a.json", "combine", "report", "report a.json b.json"), ["--help"])
  })
}

test "a faulty slack is late in every saved sweep" with scenarios {
  Kernel.faulty = 2000
  with_plan(plan_text, () => {
    for name in ["a", "b"] {
      expect run_command("run plan.json --save {name}").exit_code == 1
    }

    ran = run_command("combine a b")
    expect ran.exit_code == 1
    expect ran.stdout.starts_with("Pairs: 2 late, 0 sometimes, 4 on time, 0 unknown\n")
  })
}

const two_intervals = `
  {"probes": [
   {"pid": 71, "slack_ns": 1, "interval_ns": 1000000,
    "sleeps": [[5000000000, 5001020000], [5001020200, 5002060200], [5002060400, 5003085400],
    [5003085600, 5004106600], [5004106800, 5005128800], [5005129000, 5006152000]]},
   {"pid": 72, "slack_ns": 50000, "interval_ns": 1000000,
    "sleeps": [[5000000000, 5001070000], [5001070200, 5002130200], [5002130400, 5003220400]]},
   {"pid": 73, "slack_ns": 1, "interval_ns": 20000000,
    "sleeps": [[5000000000, 5020035000], [5020035200, 5040075200], [5040075400, 5060113400]]},
   {"pid": 74, "slack_ns": 50000, "interval_ns": 20000000,
    "sleeps": [[5000000000, 5020088000], [5020088200, 5040183200], [5040183400, 5060273400]]}]}
  `

fn expect_interval(sweep: Str, time: Str, exit_code: Int, stdout: Str) {
  with_files([("sweep.json", sweep)], () => {
    ran = run_command("report sweep.json --interval {time}")
    expect ran == CommandResult { exit_code, stdout }
  })
}

test "one interval is shown under its probes' own numbers, however it's written" with scenarios {
  stdout = """
    Interval: 20000000 ns, 2 of 4 probes
    Probes: 2 measured, 0 failed, 0 killed
    Baseline delay: 40000 ns, the largest overshoot with no slack (1 ns)
    Late wakeups: 1

    Overshoot by slack
    slack_ns  probes  wakeups  min_ns  median_ns  p99_ns  max_ns  late
           1     1/1        3   35000      38000   40000   40000     0
       50000     1/1        3   88000      90000   95000   95000     1

    Late wakeups
    probe  slack_ns  interval_ns  wakeup  overshoot_ns  excess_ns
        4     50000     20000000       2         95000       5000

    Probes
    probe  pid  slack_ns  interval_ns  outcome
        3   73         1     20000000  measured
        4   74     50000     20000000  measured

    """

  expect_interval(two_intervals, each("20ms", "20000us", "0.02s", "19ms1000000.9ns"), 1, stdout)
}

test "a late wakeup at another interval isn't shown or counted" with scenarios {
  stdout = """
    Interval: 1000000 ns, 2 of 4 probes
    Probes: 2 measured, 0 failed, 0 killed
    Baseline delay: 40000 ns, the largest overshoot with no slack (1 ns)
    Late wakeups: 0

    Overshoot by slack
    slack_ns  probes  wakeups  min_ns  median_ns  p99_ns  max_ns  late
           1     1/1        6   20000      22000   40000   40000     0
       50000     1/1        3   60000      70000   90000   90000     0

    Probes
    probe  pid  slack_ns  interval_ns  outcome
        1   71         1      1000000  measured
        2   72     50000      1000000  measured

    """

  expect_interval(two_intervals, "1000us", 0, stdout)
}

test "a probe that failed at another interval doesn't make the report incomplete" with scenarios {
  sweep = `
    {"probes": [
     {"pid": 81, "slack_ns": 1, "interval_ns": 1000000,
      "sleeps": [[5000000000, 5001010000], [5001010200, 5002022200], [5002022400, 5003033400],
      [5003033600, 5004046600]]},
     {"pid": null, "slack_ns": 50000, "interval_ns": 1000000, "failed": "it couldn't be started"},
     {"pid": 83, "slack_ns": 1000000, "interval_ns": 1000000,
      "sleeps": [[5000000000, 5001500000], [5001500200, 5004500200]]},
     {"pid": 84, "slack_ns": 1, "interval_ns": 20000000,
      "sleeps": [[5000000000, 5020030000], [5020030200, 5040075200]]},
     {"pid": 85, "slack_ns": 50000, "interval_ns": 20000000,
      "sleeps": [[5000000000, 5020080000], [5020080200, 5040175200]]},
     {"pid": 86, "slack_ns": 1000000, "interval_ns": 20000000,
      "sleeps": [[5000000000, 5020900000], [5020900200, 5041930200]]}]}
    `
  stdout = """
    Interval: 20000000 ns, 3 of 6 probes
    Probes: 3 measured, 0 failed, 0 killed
    Baseline delay: 45000 ns, the largest overshoot with no slack (1 ns)
    Late wakeups: 0

    Overshoot by slack
    slack_ns  probes  wakeups  min_ns  median_ns   p99_ns   max_ns  late
           1     1/1        2   30000      30000    45000    45000     0
       50000     1/1        2   80000      80000    95000    95000     0
     1000000     1/1        2  900000     900000  1030000  1030000     0

    Probes
    probe  pid  slack_ns  interval_ns  outcome
        4   84         1     20000000  measured
        5   85     50000     20000000  measured
        6   86   1000000     20000000  measured

    """

  expect_interval(sweep, "20ms", 0, stdout)
}

test "a killed probe that's shown makes the report incomplete" with scenarios {
  sweep = `
    {"probes": [
     {"pid": 91, "slack_ns": 1, "interval_ns": 500000,
      "sleeps": [[5000000000, 5000515000], [5000515200, 5001033200]]},
     {"pid": 92, "slack_ns": 1000000, "interval_ns": 500000, "killed": "at its timeout of 10s"},
     {"pid": 93, "slack_ns": 1, "interval_ns": 2000000,
      "sleeps": [[5000000000, 5002009000], [5002009200, 5004020200]]},
     {"pid": 94, "slack_ns": 1000000, "interval_ns": 2000000,
      "sleeps": [[5000000000, 5002700000], [5002700200, 5005500200]]}]}
    `
  stdout = """
    Interval: 500000 ns, 2 of 4 probes
    Probes: 1 measured, 0 failed, 1 killed
    Baseline delay: 18000 ns, the largest overshoot with no slack (1 ns)
    Late wakeups: 0

    Overshoot by slack
    slack_ns  probes  wakeups  min_ns  median_ns  p99_ns  max_ns  late
           1     1/1        2   15000      15000   18000   18000     0
     1000000     0/1        0       -          -       -       -     -

    Probes
    probe  pid  slack_ns  interval_ns  outcome
        1   91         1       500000  measured
        2   92   1000000       500000  killed: at its timeout of 10s

    """

  expect_interval(sweep, "500us", 3, stdout)
}

test "a sweep's only interval is named too" with scenarios {
  sweep = `
    {"probes": [
     {"pid": 61, "slack_ns": 1, "interval_ns": 1000000,
      "sleeps": [[5000000000, 5001005000], [5001005200, 5002012200]]},
     {"pid": 62, "slack_ns": 50000, "interval_ns": 1000000,
      "sleeps": [[5000000000, 5001052000], [5001052200, 5002109200]]}]}
    `
  stdout = """
    Interval: 1000000 ns, 2 of 2 probes
    Probes: 2 measured, 0 failed, 0 killed
    Baseline delay: 7000 ns, the largest overshoot with no slack (1 ns)
    Late wakeups: 0

    Overshoot by slack
    slack_ns  probes  wakeups  min_ns  median_ns  p99_ns  max_ns  late
           1     1/1        2    5000       5000    7000    7000     0
       50000     1/1        2   52000      52000   57000   57000     0

    Probes
    probe  pid  slack_ns  interval_ns  outcome
        1   61         1      1000000  measured
        2   62     50000      1000000  measured

    """

  expect_interval(sweep, "1ms", 0, stdout)
}

test "an interval that no probe has is refused, with a list of those that it has" with scenarios {
  sweep = `
    {"probes": [
     {"pid": 1, "slack_ns": 1, "interval_ns": 100000, "sleeps": [[0, 100000]]},
     {"pid": 2, "slack_ns": 1, "interval_ns": 9000, "killed": "at its timeout of 1s"},
     {"pid": 3, "slack_ns": 5, "interval_ns": 100000, "sleeps": [[0, 100000]]},
     {"pid": 4, "slack_ns": 5, "interval_ns": 20000, "sleeps": [[0, 20000]]}]}
    `

  with_files([("sweep.json", two_intervals), ("mixed.json", sweep)], () => {
    (name, listed) =
      each(("sweep.json", "1000000, 20000000"), ("mixed.json", "9000, 20000, 100000"))
    stderr = "slack-sweep: no probe in {name} has an interval of 5000000 ns. It has {listed} ns\n"
    expect run_command("report {name} --interval 5ms") == CommandResult { exit_code: 2, stderr }
  })
}

test "a time that no plan could have as an interval is refused by the option's name"
    with scenarios {
  time = each("20", "soon", "0", "-20ms", "999ns", "1500ns", "1000000000000001us", "9999999h", "")
  with_files([("sweep.json", two_intervals)], () => {
    expect_refused("report sweep.json --interval {time}", ["--interval"])
  })
}

const needs_unit = "needs a number and a unit, which is ns, us, ms, s, m or h"

test "a time in a plan that has no unit is refused with a list of them" with scenarios {
  (fields, place) = each(
    (`"slacks": ["20"], "intervals": ["1ms"]`, "slacks[0]"),
    (`"slacks": ["50us"], "intervals": ["20"]`, "intervals[0]"),
    (`"slacks": ["50us"], "intervals": ["1ms"], "timeout": "20"`, "timeout"),
  )

  with_sweep("\{{fields}}", ran => {
    stderr = "slack-sweep: bad plan: \"{place}\": {needs_unit}\n"
    expect ran == CommandResult { exit_code: 2, stderr }
  })
}

test "an interval to show that has no unit is refused with a list of them" with scenarios {
  with_files([("sweep.json", two_intervals)], () => {
    expect_refused("report sweep.json --interval 20", ["--interval", needs_unit])
  })
}

test "a saved interval is refused unless it's in whole microseconds, and says so" with scenarios {
  sweep = `{"probes": [{"pid": 71, "slack_ns": 1, "interval_ns": 1500, "sleeps": [[5000, 6800]]}]}`
  with_files([("sweep.json", sweep)], () => {
    complaint = `"probes[0].interval_ns": must be a whole number of microseconds`
    expect_refused("report sweep.json", ["sweep.json", complaint])
  })
}

test "the shortest and the longest interval can be shown" with scenarios {
  (time, nanos) = each(("1us", "1000"), ("1000000000s", "1000000000000000000"))
  with_files([("a.json", small_sweep.replace(": 1000000,", ": {nanos},"))], () => {
    ran = run_command("report --interval={time} a.json")
    expect ran.stdout.starts_with("Interval: {nanos} ns, 2 of 2 probes\n")
  })
}

test "a file is refused even for a mistake in a probe that wouldn't be shown" with scenarios {
  with_files([("bad.json", two_intervals.replace("5001020000", "4001020000"))], () => {
    name = each("bad.json", "missing.json")
    expect_refused("report {name} --interval 20ms", [name])
    expect run_command("report {name} --interval 20ms") == run_command("report {name}")
  })
}

test "run and combine don't take an interval" with scenarios {
  with_plan(plan_text, () => {
    scenarios.write_file("a.json", small_sweep)
    scenarios.write_file("b.json", other_sweep)
    expect_refused(each("run plan.json", "combine a.json b.json") + " --interval 1ms", [
      "--interval",
    ])
    expect SlackEntry.write never called
  })
}

test "a lost report of saved sweeps exits with 4" with scenarios {
  with_files([("a.json", small_sweep), ("b.json", other_sweep), ("c.json", two_intervals)], () => {
    command = each("report a.json", "report c.json --interval 20ms", "combine a.json b.json")
    reader = start_command(command)
    reader.close_output()
    expect reader.wait_for_exit(1m) == 4 and reader.stderr().contains("the report was lost")
  })
}
