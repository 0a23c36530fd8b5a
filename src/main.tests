// These tests run the real main on a simulated machine.
import clock { Timer }
import server/scenarios { CommandResult, run_command }

test "a released probe sleeps for its interval, and reports each wakeup" with scenarios {
  scenarios.run(main, autostart: false, () => {
    ran = run_command("probe 2000000 3", input: "go\n")
    expect ran.exit_code == 0
    sleeps = probe.parse_report(ran.stdout, 3) else panic("not a report: {ran.stdout}")
    expect sleeps.all(sleep => sleep.woke - sleep.began == 2_000_000)
  })
}

test "a probe that isn't released never sleeps" with scenarios {
  scenarios.run(main, autostart: false, () => {
    expect run_command("probe 2000000 3", input: each("", "g", "stop\n")) == CommandResult {
      exit_code: 1,
      stdout: "ready\n",
      stderr: "slack-sweep: the runner didn't release this probe\n",
    }

    expect Timer.block_core never called
  })
}
