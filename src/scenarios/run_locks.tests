// `run`: what becomes of the baseline if /proc/version is missing, or another program locks it.
import io
import system { Disk }
import tasks
import server/scenarios { start_command }
import /src/fakes { FakeEntries, Meddler }
import /src/main { outcomes, with_plan, with_timed_plan, with_timed_sweep }
import /src/slack { SlackEntry }
import ./fake_kernel { FakeKernel, Kernel }
import ./fake_machine { FakeMachine, Freeze, Machine, for_good }

with SlackEntry, Meddler = FakeEntries {}, Kernel = FakeKernel {}, Machine = FakeMachine {}

test "without its lock, the baseline fails and the rest are measured" with scenarios {
  with_plan(`{"slacks": ["2us"], "intervals": ["1ms"]}`, () => {
    io.remove("/proc/version")
    runner = start_command("run plan.json")
    reason = `"/proc/version": no such file or folder`
    expect runner.wait_for_exit(1m) == 3
    expect outcomes(runner) == ["failed: it exited with code 1: probe: {reason}", "measured"]
    expect runner.stderr().starts_with("warn: the baseline won't be measured")
  })
}

// Another program's lock on all of /proc/version, which lasts until the result is dropped.
fn lock_version(mode: system.Lock) -> io.File {
  file = io.open_to_write("/proc/version")
  _ = Disk.lock(file.handle, 0, 1 << 61, mode)
  file
}

const lock_reason = "another program has locked /proc/version"

test "a probe that another program's lock costs its measurement says so" with scenarios {
  (mode, outcome) = each((system.Lock.shared, "killed"), (:exclusive, "failed"))
  with_timed_plan(`{"slacks": ["50us"], "intervals": ["20ms"], "wakeups": 5}`, () => {
    _lock = lock_version(mode)
    runner = start_command("run plan.json")
    expect runner.wait_for_exit(1m) == 3
    expect outcomes(runner) == ["{outcome}: {lock_reason}", "measured"]
  })
}

// These count from 50 ms before the runner starts, in steps of 100 ms.
type Steps = Int where 0 <= it <= 25
data DrawnLock { is_shared: Bool, from: Steps, length: Steps }

test "whenever a lock comes and goes, a baseline probe lasts the sweep or blames it" (
  lock: DrawnLock,
) with scenarios {
  set_time_limit(120s)
  source = `{"slacks": ["500ms"], "intervals": ["30ms", "410ms"], "wakeups": 1, "timeout": "1s"}`
  with_timed_plan(source, () => {
    (runner, _) = tasks.all(
      () => {
        _ = tasks.sleep(50ms)
        start_command("run plan.json")
      },
      () => {
        _ = tasks.sleep(100ms * lock.from)
        _held = lock_version(if lock.is_shared { :shared } else { :exclusive })
        _ = tasks.sleep(100ms * lock.length)
      },
    )

    expect runner.wait_for_exit(1m) is not none
    for row, outcome in outcomes(runner) {
      is_baseline = row % 2 == 0
      expect outcome == "measured" or (is_baseline and outcome.ends_with(lock_reason))
      if is_baseline and outcome == "measured" {
        interval = [30ms, 410ms][row / 2]
        expect Machine.naps.any(nap => {
          nap.slack == 1 and nap.interval == interval and nap.ends >= 910ms
        })
      }
    }
  })
}

test "a lock isn't blamed for a probe that was frozen" with scenarios {
  // The first is frozen in its planned sleeps, and the second's time runs out long after the lock.
  (frozen_at, locked_for) = each((50ms, 1m), (3s, 4s))
  Machine.freezes = [Freeze { slack: 1, at: frozen_at, length: for_good }]
  with_timed_sweep(`{"slacks": ["20ms"], "intervals": ["1ms"], "timeout": "5s"}`, runner => {
    lock = lock_version(:shared)
    _ = runner.wait_for_exit(locked_for)
    _ = take lock
    expect runner.wait_for_exit(1m) == 3
    expect outcomes(runner) == ["killed: at its timeout of 5s", "measured"]
  })
}
