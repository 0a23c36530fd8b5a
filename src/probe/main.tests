import clock { Timer }
import server/scenarios { CommandResult, run_command, start_command }

test "a released probe sleeps for its interval, and reports each wakeup" with scenarios {
  scenarios.run(main, autostart: false, () => {
    ran = run_command("2000000 3", input: "go\n")
    expect ran.exit_code == 0
    sleeps = probe.parse_report(ran.stdout, 3) else panic("not a report: {ran.stdout}")
    expect sleeps.all(sleep => sleep.woke - sleep.began == 2_000_000)
  })
}

test "a probe waits to be released, and then to be asked for its report" with scenarios {
  scenarios.run(main, autostart: false, () => {
    child = start_command("2000000 3")
    expect child.wait_for_exit(1h) is none and child.stdout() == "ready\n"
    expect Timer.block_core never called

    child.type_text("go\n")
    expect child.wait_for_exit(1h) is none and child.stdout() == "ready\ndone\n"

    child.close_input()
    expect child.wait_for_exit(1s) == 0
    expect probe.parse_report(child.stdout(), 3) is not none
  })
}

test "a probe that isn't released never sleeps" with scenarios {
  scenarios.run(main, autostart: false, () => {
    expect run_command("2000000 3", input: each("", "g", "stop\n")) == CommandResult {
      exit_code: 1,
      stdout: "ready\n",
      stderr: "probe: the runner didn't release this probe\n",
    }

    expect Timer.block_core never called
  })
}

test "a wrong command line is refused" with scenarios {
  scenarios.run(main, autostart: false, () => {
    ran = run_command(each("", "1500 1", "1000 0"))
    expect ran.exit_code == 2 and ran.stdout == ""
    expect ran.stderr.ends_with("(see --help)\n")
  })
}
