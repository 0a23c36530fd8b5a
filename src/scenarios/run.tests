// `run`: the slacks that it grants, the wakeups that it flags, and the plans that it refuses.
import server/scenarios { CommandResult, run_command, start_command }
import /src/fakes { FakeEntries, Meddler }
import /src/main { with_plan, with_sweep }
import /src/slack { SlackEntry }
import /src/units { Slack }
import ./fake_kernel { FakeKernel, Kernel, Meddling, scheduling_delay }
import ./samples { needs_unit, plan_text }

with SlackEntry, Meddler = FakeEntries {}, Kernel = FakeKernel {}

test "each probe's slack is written and read back before it first sleeps" with scenarios {
  with_sweep(plan_text, ran => {
    expect ran.exit_code == 0 and ran.stderr == ""
    expect Kernel.sleep.calls.size == 12
    expect before Kernel.sleep(pid) {
      any SlackEntry.write(written, slack) returned :done {
        written == pid and SlackEntry.read(pid) returned :holds(slack)
      }
    }
  })
}

// The fake kernel's overshoots tell which slack was in place during each sleep.
fn check_slack_stays(planned: Slack) {
  with_sweep("\{\"slacks\": [\"{planned}ns\"], \"intervals\": [\"1ms\"], \"wakeups\": 3}", ran => {
    expect ran.exit_code == 0
    overshoots = Kernel.sleep.calls.filter_map(call => call.result).sorted()
    baseline = List.filled(3, scheduling_delay)
    others = if planned == 1 { [] } else { List.filled(3, planned + scheduling_delay) }
    expect overshoots == baseline + others
  })
}

test "a slack stays in place for every sleep" (planned: Slack) with scenarios {
  check_slack_stays(planned)
}

test "a large slack stays in place too" with scenarios {
  check_slack_stays(each(10_000_000, 3_000_000_000, units.max_nanos))
}

test "only probes that kept their slack are measured" (to: Slack) with scenarios {
  from = each(1, 2000)
  Kernel.meddling = Meddling { from, to, nth: each(1, 2) }
  with_sweep(`{"slacks": ["2us"], "intervals": ["1ms"], "wakeups": 2}`, ran => {
    rows = ran.stdout.lines().last_items(2).map(line => line.words().list())
    for row in rows {
      [_, pid, slack, _, outcome, ..] = row else panic("not a probe's row")
      held = SlackEntry.slacks.get(pid.to_int() else panic("it started"))
      expect (outcome == "measured") == (held == slack.to_int())
    }

    expect ran.exit_code == if to == from { 0 } else { 3 }
  })
}

test "a probe whose slack is ignored is reported, and never sleeps" with scenarios {
  SlackEntry.ignored = [2000]
  with_sweep(plan_text, ran => {
    expect ran.exit_code == 3
    expect ran.stdout.count("failed: its slack read back as 50000 ns") == 2
    expect ran.stderr.count("warn: a probe won't be measured") == 2
    expect Kernel.sleep.calls.size == 8
    expect before Kernel.sleep(pid) { SlackEntry.write(pid, 2000) never called }
  })
}

test "a kernel that takes a nanosecond too much is caught" with scenarios {
  Kernel.faulty = 2000
  with_sweep(plan_text, ran => {
    expect ran.exit_code == 1
    expect ran.stdout.starts_with("""
      Probes: 6 measured, 0 failed, 0 killed
      Baseline delay: 300 ns, the largest overshoot with no slack (1 ns)
      Late wakeups: 4

      Overshoot by slack
      slack_ns  probes  wakeups   min_ns  median_ns   p99_ns   max_ns  late
             1     2/2        4      300        300      300      300     0
          2000     2/2        4     2301       2301     2301     2301     4
       1000000     2/2        4  1000300    1000300  1000300  1000300     0

      Late wakeups
      probe  slack_ns  interval_ns  wakeup  overshoot_ns  excess_ns
          2      2000      1000000       1          2301          1
          2      2000      1000000       2          2301          1
          5      2000      5000000       1          2301          1
          5      2000      5000000       2          2301          1

      """)
  })
}

test "one stall is listed under its own probe and wakeup, and delays no other" with scenarios {
  Kernel.stalling = 7
  source = `{"slacks": ["5ns", "7ns"], "intervals": ["1us", "1000h"], "wakeups": 4}`
  with_sweep(source, ran => {
    expect ran.exit_code == 1
    expect ran.stdout.contains("""
      probe  slack_ns       interval_ns  wakeup  overshoot_ns  excess_ns
          3         7              1000       2          1307       1000
          6         7  3600000000000000       2          1307       1000

      Probes
      """)
    expect ran.stdout.contains("Baseline delay: 300 ns")
    expect ran.stdout.contains("\nLate wakeups: 2\n")
  })
}

test "a lost report exits with 4, whatever its verdict" with scenarios {
  Kernel.faulty = each(none, 2000)
  SlackEntry.denied = each([], [1])
  with_plan(plan_text, () => {
    runner = start_command("run plan.json")
    runner.close_output()
    expect runner.wait_for_exit(1m) == 4
    expect runner.stderr().ends_with("the report was lost: \"standard output\": it's closed\n")
  })
}

test "a plan that's missing or wrong launches nothing" with scenarios {
  with_plan(`{"slacks": []}`, () => {
    expect run_command("run x")
      == CommandResult { exit_code: 2, stderr: "slack-sweep: \"x\": no such file or folder\n" }
    expect run_command("run plan.json")
      == CommandResult { exit_code: 2, stderr: "slack-sweep: bad plan: \"intervals\": is needed\n" }
  })
}

test "a plan has no names for the baseline, and its limits hold" with scenarios {
  (field, complaint) = each(
    (`"margin": "50us"`, "allowed"),
    (`"baseline_wakeups": 2000`, "allowed"),
    (`"wakeups": 0`, "wakeups"),
    (`"timeout": "999us"`, "timeout"),
  )

  with_sweep(`{"slacks": ["20ms"], "intervals": ["1ms"], ` + field + "}", ran => {
    expect ran.exit_code == 2 and ran.stdout == "" and ran.stderr.contains(complaint)
  })
}

test "a time in a plan that has no unit is refused with a list of them" with scenarios {
  (fields, place) = each(
    (`"slacks": ["20"], "intervals": ["1ms"]`, "slacks[0]"),
    (`"slacks": ["50us"], "intervals": ["20"]`, "intervals[0]"),
    (`"slacks": ["50us"], "intervals": ["1ms"], "timeout": "20"`, "timeout"),
  )

  with_sweep("\{{fields}}", ran => {
    stderr = "slack-sweep: bad plan: \"{place}\": {needs_unit}\n"
    expect ran == CommandResult { exit_code: 2, stderr }
  })
}

test "a time in a plan that's too large or too fine is refused with why" with scenarios {
  (fields, complaint) = each(
    (`"intervals": ["1ms"], "timeout": "99999999999999999999h"`, `"timeout": is too large`),
    (`"intervals": ["1ms", "1500ns"]`, `"intervals[1]": must be a whole number of microseconds`),
  )

  with_sweep(`{"slacks": ["50us"], ` + fields + "}", ran => {
    expect ran == CommandResult { exit_code: 2, stderr: "slack-sweep: bad plan: {complaint}\n" }
  })
}
