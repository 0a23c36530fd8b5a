// `run --save`: what's saved, and what happens when it can't be.
import io
import sim
import system { Disk }
import tasks
import server/scenarios { CommandResult, read_file, run_command, start_command }
import /src/fakes { FakeEntries, Meddler }
import /src/main {
  expect_refused, outcomes, runner_main, wakeups_with, with_plan, with_runner, with_timed_sweep,
}
import /src/saved
import /src/slack { SlackEntry }
import ./fake_kernel { FakeKernel, Kernel, probe_main }
import ./fake_machine { FakeMachine, Machine }
import ./samples { plan_text, small_sweep, uneven_plan }

with SlackEntry, Meddler = FakeEntries {}, Kernel = FakeKernel {}, Machine = FakeMachine {}

const saving = "run plan.json --save sweep.json"

test "a saved sweep gives the report and the verdict that its run did" with scenarios {
  (faulty, denied, code) = each((0, 0, 0), (2000, 0, 1), (0, 2000, 3), (0, 1, 3))
  (Kernel.faulty, SlackEntry.denied) = (faulty, [denied])
  with_plan(plan_text, () => {
    ran = run_command(saving)
    expect ran.exit_code == code and ran.stdout.starts_with("Probes: ")
    expect run_command("report sweep.json") == CommandResult { exit_code: code, stdout: ran.stdout }
    expect io.list_names(".").filter(name => name.contains("sweep")) == ["sweep.json"]
  })
}

test "extra wakeups and killed probes are saved too" with scenarios {
  source = `{"slacks": ["1h"], "intervals": ["100ms"], "wakeups": 2, "timeout": "1s"}`
  with_timed_sweep(source, saving, runner => {
    expect runner.wait_for_exit(1m) == 3 and wakeups_with(runner, "1") == "11"
    expect scenarios.holds(read_file("sweep.json"), `"killed":"at its timeout of 1s"`)
    expect run_command("report sweep.json").stdout == runner.stdout()
  })
}

test "a sweep is saved even if its report is lost" with scenarios {
  with_timed_sweep(plan_text, saving, runner => {
    runner.close_output()
    expect runner.wait_for_exit(1m) == 4
    expect run_command("report sweep.json").stdout.starts_with("Probes: 6 measured")
  })
}

test "a file that exists or can't be created launches nothing" with scenarios {
  with_plan(`{"slacks": ["50us"], "intervals": ["1h"]}`, () => {
    scenarios.write_file("old.json", small_sweep)
    name = each("old.json", "plan.json", "missing/new.json", "old.json/new.json", "/proc")
    expect_refused("run plan.json --save {name}", [name])
    expect SlackEntry.write never called
    expect read_file("old.json") == small_sweep
  })
}

test "a save that fails says why, and the report is still printed" with scenarios {
  with_timed_sweep(uneven_plan, saving, runner => {
    _ = tasks.sleep(1s)
    scenarios.main_host().edit_disk(disk => disk.free_bytes = 100)
    expect runner.wait_for_exit(1m) == 4 and outcomes(runner) == ["measured", "measured"]
    expect runner.stderr().contains(`the sweep couldn't be saved: "sweep.json"`)
    expect io.list_names(".").all(name => not name.contains("sweep"))
  })
}

// The runner runs out of memory as it writes a file.
data NoMemory {}

NoMemory is Disk {
  forward open, open_like, open_to_change, open_above, save_target, draft, draft_in_turn, draft_like
  forward create_to_replace, publish, copy_range, read_at, read_at_yielding, sync, sync_yielding
  forward resize, reserve, truncate_and_reopen, size, stat_file, lock, is_locked, sync_parent
  forward unlink, keep_open, free_space, close, real_path
  fn write_at(self, _f: system.OpenFile, _at: Int, _data: [u8]) -> Disk.write_at { out_of_memory() }
}

fn main_without_memory() -> u8 {
  with Disk = NoMemory {} { runner_main() }
}

test "a save that runs out of memory says so, and the report is still printed" with scenarios {
  sim.allow_panics(1)
  with_runner(main_without_memory, plan_text, probe_main, () => {
    ran = run_command(saving)
    expect ran.exit_code == 4 and ran.stdout.starts_with("Probes: 6 measured")
    expect ran.stderr.contains("the sweep couldn't be saved") and ran.stderr.contains("memory")
    expect read_file("sweep.json") is none
  })
}

test "of two sweeps that are saved under one name, the first to end keeps it" with scenarios {
  with_timed_sweep(uneven_plan, saving, first => {
    _ = tasks.sleep(1s)
    expect read_file("sweep.json") is none
    second = start_command(saving)
    expect first.wait_for_exit(1m) == 0 and second.wait_for_exit(1m) == 4
    expect outcomes(second) == ["measured", "measured"] and second.stderr().contains("exists")
    expect run_command("report sweep.json").stdout == first.stdout()
  })
}

test "whatever befalls the runner or its disk, the file is whole or missing" with scenarios {
  set_time_limit(120s)
  with_plan(`{"slacks": [], "intervals": ["1ms"], "wakeups": 2}`, () => {
    ran = simulate(() => run_command(saving))
    if read_file("sweep.json") is some(text) {
      expect saved.decode(text).size == 1
    } else {
      expect ran.exit_code is not 0 | 1 | 3
    }
  })
}
