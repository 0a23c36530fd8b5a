// `run`: when a probe that's frozen in its sleeps is killed.
import tasks
import unix { Process }
import server/scenarios
import /src/fakes { FakeEntries, Meddler }
import /src/main { outcomes, wakeups_with, with_timed_sweep }
import /src/slack { SlackEntry }
import ./fake_machine { FakeMachine, Freeze, Machine, for_good }

with SlackEntry, Meddler = FakeEntries {}, Machine = FakeMachine {}

// Lets this much more time pass, and says which of the probes that slept are still there.
fn alive_after(time: Duration) -> List<Bool> {
  _ = tasks.sleep(time)
  Set.of(Machine.naps.map(nap => nap.pid)).keys().sorted().map(pid => Process.is_alive(pid))
}

test "a frozen probe is killed at its own timeout, and no other is" with scenarios {
  Machine.freezes = [Freeze { slack: 1_000_000, interval: 1ms, at: 100ms, length: for_good }]
  with_timed_sweep(`{"slacks": ["1ms"], "intervals": ["200ms", "1ms"]}`, runner => {
    expect alive_after(10_600ms) == [true, true, true, true]
    expect alive_after(200ms) == [true, true, true, false]
    expect runner.wait_for_exit(9s) is none
    expect runner.wait_for_exit(1s) == 3
    expect outcomes(runner)
      == ["measured", "measured", "measured", "killed: at its timeout of 10.6s"]
  })
}

test "a probe that's frozen in any sleep is killed when it's due, and no other is" with scenarios {
  (victim, nth) = (each(0..4), each(1..=4))
  (slack, interval) = ([1, 200_000_000][victim % 2], [170ms, 700ms][victim / 2])
  if slack > 1 and nth > 3 { return }

  at = (interval + slack / 1_000_000 * 1ms) * nth
  Machine.freezes = [Freeze { slack, interval, at, length: for_good }]
  source = `{"slacks": ["200ms"], "intervals": ["170ms", "700ms"], "wakeups": 3, "timeout": "5s"}`
  with_timed_sweep(source, runner => {
    // A fourth sleep is an extra one, and the probes with slack are done at 3 × 900 ms.
    due = if nth <= 3 { 5s } else { 2700ms + 5s }
    expect alive_after(due) == [true, true, true, true]
    expect not alive_after(200ms)[victim]
    expect runner.wait_for_exit(700ms) == 3
    for row, outcome in outcomes(runner) {
      expect outcome == if row == victim { "killed: at its timeout of 5s" } else { "measured" }
    }
  })
}

test "extra sleeps never get a baseline probe killed" with scenarios {
  source = `{"slacks": ["1h"], "intervals": ["1ms"], "wakeups": 10, "timeout": "1s"}`
  with_timed_sweep(source, runner => {
    expect runner.wait_for_exit(1200ms) == 3
    expect outcomes(runner) == ["measured", "killed: at its timeout of 1s"]
    expect wakeups_with(runner, "1").to_int() is some(1001..=1100)
  })
}

test "a baseline probe's planned sleeps have just one timeout, even with no slack" with scenarios {
  Machine.freezes = [Freeze { interval: 1ms, at: 50ms, length: for_good }]
  with_timed_sweep(`{"slacks": [], "intervals": ["1ms", "200ms"]}`, runner => {
    expect alive_after(10_400ms) == [true, true]
    expect alive_after(200ms) == [false, true]
    expect runner.wait_for_exit(10s) == 3
    expect outcomes(runner) == ["killed: at its timeout of 10.4002s", "measured"]
  })
}

test "a baseline probe that's due to stop has its timeout again, and no more" with scenarios {
  Machine.freezes = [Freeze { slack: 1, at: 1s, length: for_good }]
  with_timed_sweep(`{"slacks": ["20ms"], "intervals": ["1ms"], "timeout": "5s"}`, runner => {
    expect runner.wait_for_exit(2100ms + 5s) is none
    expect runner.wait_for_exit(200ms) == 3
    expect outcomes(runner) == ["killed: at its timeout of 5s", "measured"]
    expect runner.stdout().contains("\nBaseline delay: unknown")
      and wakeups_with(runner, "1") == "0"
  })
}

test "a baseline probe's time to stop doesn't wait for another's planned sleeps" with scenarios {
  Machine.freezes = [
    Freeze { slack: 1, interval: 170ms, at: 1s, length: for_good },
    Freeze { slack: 1, interval: 700ms, at: 2s, length: 2s },
  ]
  source = `{"slacks": ["200ms"], "intervals": ["170ms", "700ms"], "wakeups": 3, "timeout": "5s"}`
  with_timed_sweep(source, runner => {
    expect runner.wait_for_exit(2700ms + 5s) is none and runner.wait_for_exit(200ms) == 3
    expect outcomes(runner) == ["killed: at its timeout of 5s", "measured", "measured", "measured"]
  })
}

test "a baseline probe whose planned sleeps end at once has its time to stop too" with scenarios {
  Machine.freezes = [Freeze { slack: 1, at: 1s, length: 1s }]
  source = `{"slacks": ["1h"], "intervals": ["1ms"], "wakeups": 1, "timeout": "1s"}`
  with_timed_sweep(source, runner => {
    expect runner.wait_for_exit(1m) == 3
    expect outcomes(runner) == ["measured", "killed: at its timeout of 1s"]
  })
}
