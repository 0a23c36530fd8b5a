// Helpers that run the real main on a simulated machine, and the tests that span several commands.
// Each command's own tests are in scenarios/. The probes' sleeps need one of two fakes:
//
// - Use FakeKernel, through with_plan or with_sweep, to test what's measured. Each overshoot is
//   exact to the nanosecond, but no test can act during the sleeps, and there are no extra ones.
// - Use FakeMachine, through with_timed_plan or with_timed_sweep, to test what happens when, as
//   with timeouts, extra sleeps and locks. Sleeps take simulated time, and use their slack in whole
//   milliseconds.
//
// A test that only reads saved sweeps needs neither, and uses with_files.
import sim
import server/scenarios { CommandResult, HostProcess, run_command, start_command }
import ./fakes { FakeEntries, Meddler }
import ./scenarios/fake_kernel { FakeKernel, Kernel, probe_main }
import ./scenarios/fake_machine { timed_probe_main }
import ./scenarios/samples { other_sweep, plan_text, small_sweep, two_intervals }
import ./slack { SlackEntry }

with SlackEntry, Meddler = FakeEntries {}, Kernel = FakeKernel {}

// Runs the scene on a machine that has this runner, this probe program and this plan.json.
pub fn with_runner(
  runner: concurrent fn() -> u8,
  source: Str,
  probe: concurrent fn(Str) -> u8,
  scene: fn(),
) {
  env: [Str] = ["STET_EXE_DIR=/opt/sweep"]
  files: List<(Str, [u8])> = [("plan.json", source), ("/proc/version", "Linux")]
  scenarios.run(runner, false, settings: env, files: files, other_programs: probe, scene)
}

// For a test that wraps the runner in a provider of its own.
pub fn runner_main() -> u8 { main() }

pub fn with_plan(source: Str, scene: fn()) { with_runner(main, source, probe_main, scene) }

// Runs a whole sweep, with a process for each probe.
pub fn with_sweep(source: Str, check: fn(CommandResult)) {
  with_plan(source, () => check(run_command("run plan.json")))
}

// Like with_plan, but the probes sleep on the FakeMachine.
pub fn with_timed_plan(source: Str, scene: fn()) {
  sim.set_max_delay(0ms)
  with_runner(main, source, timed_probe_main, scene)
}

// Starts a sweep there, and passes on its runner.
pub fn with_timed_sweep(source: Str, command: Str = "run plan.json", scene: fn(HostProcess)) {
  with_timed_plan(source, () => scene(start_command(command)))
}

// This machine has no probe program and no /proc, which reading a saved sweep doesn't need.
pub fn with_files(files: [(Str, [u8])], scene: fn()) {
  scenarios.run(main, false, files: files, scene)
}

pub fn expect_refused(command: Str, names: [Str]) {
  ran = run_command(command)
  expect ran.exit_code == 2 and ran.stdout == ""
  for name in names { expect ran.stderr.contains(name) }
}

pub fn outcomes(runner: HostProcess) -> List<Text> {
  table = runner.stdout().cut_text("\nProbes\n").1 else panic("no report")
  table.lines()[1..].map(row => row.words().list()[4..].join(" "))
}

// The words of the report's row for this slack.
pub fn slack_row(runner: HostProcess, slack: Str) -> List<Text> {
  rows = runner.stdout().lines().map(line => line.words().map(word => copy word))
  copy (rows.first_where(row => row.first() == slack) else panic("no row for {slack}"))
}

pub fn wakeups_with(runner: HostProcess, slack: Str) -> Text { copy slack_row(runner, slack)[2] }

test "a wrong command line launches nothing" with scenarios {
  with_plan(plan_text, () => {
    ran = run_command(each("", "run", "sweep plan.json", "run plan.json more", "probe 1000 1"))
    expect ran.exit_code == 2 and ran.stdout == ""
    expect ran.stderr.ends_with("(see --help)\n")
  })
}

test "run and combine don't take an interval" with scenarios {
  with_plan(plan_text, () => {
    scenarios.write_file("a.json", small_sweep)
    scenarios.write_file("b.json", other_sweep)
    expect_refused(each("run plan.json", "combine a.json b.json") + " --interval 1ms", [
      "--interval",
    ])
    expect SlackEntry.write never called
  })
}

test "a lost report of saved sweeps exits with 4" with scenarios {
  with_files([("a.json", small_sweep), ("b.json", other_sweep), ("c.json", two_intervals)], () => {
    command = each("report a.json", "report c.json --interval 20ms", "combine a.json b.json")
    reader = start_command(command)
    reader.close_output()
    expect reader.wait_for_exit(1m) == 4 and reader.stderr().contains("the report was lost")
  })
}
