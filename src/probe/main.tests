import clock { Timer }
import sim
import server/scenarios { CommandResult, run_command, start_command }
import /src/protocol
import /src/sweep_lock

test "a released probe sleeps for its interval, and reports each wakeup" with scenarios {
  scenarios.run(main, autostart: false, () => {
    ran = run_command("2000000 3", input: "go\n")
    expect ran.exit_code == 0
    sleeps = protocol.parse_report(ran.stdout, 3) else panic("not a report: {ran.stdout}")
    expect sleeps.all(sleep => sleep.woke - sleep.began == 2_000_000)
  })
}

test "a probe waits to be released, and then to be asked for its report" with scenarios {
  scenarios.run(main, autostart: false, () => {
    child = start_command("2000000 3")
    expect child.wait_for_exit(1h) is none and child.stdout() == "ready\n"
    expect Timer.block_core never called

    child.type_text("go\n")
    expect child.wait_for_exit(1h) is none and child.stdout() == "ready\ndone\n"

    child.close_input()
    expect child.wait_for_exit(1s) == 0
    expect protocol.parse_report(child.stdout(), 3) is not none
  })
}

test "a probe that isn't released never sleeps" with scenarios {
  scenarios.run(main, autostart: false, () => {
    expect run_command("2000000 3", input: each("", "g", "stop\n")) == CommandResult {
      exit_code: 1,
      stdout: "ready\n",
      stderr: "probe: the runner didn't release this probe\n",
    }

    expect Timer.block_core never called
  })
}

// Lets the test run while the probe sleeps.
data SharingTimer {}

SharingTimer is Timer {
  forward sleep
  fn block_core(self, time: Duration) { sim.block_core(time) }
}

fn sharing_main() -> u8 {
  with Timer = SharingTimer {} { main() }
}

fn with_proc(scene: fn()) {
  sim.set_max_delay(0ms)
  files: List<(Str, [u8])> = [("/proc/version", "Linux")]
  scenarios.run(sharing_main, autostart: false, files: files, scene)
}

test "a baseline probe sleeps until its own runner's lock is gone" with scenarios {
  (held_for, extra) = each((5ms, 0), (25ms, 0), (35ms, 1), (995ms, 97))
  with_proc(() => {
    lock = sweep_lock.hold(42)
    _other_sweeps = [sweep_lock.hold(41), sweep_lock.hold(43)]
    child = start_command("10000000 3 42")
    child.type_text("go\n")
    expect child.wait_for_exit(held_for) is none

    _ = take lock
    expect child.wait_for_exit(1h) is none and child.stdout() == "ready\ndone\nstopped {extra}\n"

    child.close_input()
    expect child.wait_for_exit(1s) == 0
    sleeps = protocol.parse_report(child.stdout(), 3, is_baseline: true) else panic("not a report")
    expect sleeps.map(sleep => sleep.woke - sleep.began) == List.filled(3 + extra, 10_000_000)
  })
}

test "a baseline probe that can't see its runner's lock is never ready" with scenarios {
  with_proc(() => {
    expect run_command("2000000 3 42", input: "go\n")
      == CommandResult { exit_code: 1, stderr: "probe: the runner doesn't hold its lock\n" }
  })
}

test "a wrong command line is refused" with scenarios {
  scenarios.run(main, autostart: false, () => {
    ran = run_command(each("", "1500 1", "1000 0", "1000 1 0"))
    expect ran.exit_code == 2 and ran.stdout == ""
    expect ran.stderr.ends_with("(see --help)\n")
  })
}
