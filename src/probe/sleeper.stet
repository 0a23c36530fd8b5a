// Takes a probe's timed sleeps, and speaks its side of the protocol.
import clock { FineClock, Timer }
import error
import io
import system
import /src/protocol { done_line, go_line, ready_line, stopped_prefix }
import /src/sweep_lock { SweepLock }
import /src/units { Count, Interval, Pid, Sleep, duration_of }

fn is_released() -> Bool {
  claim if succeeds {
    result == (last io.read_stdin_line returned some(line) and line == "go")
  }

  io.read_stdin_line(system.no_limit) is some(line) and line == go_line.trim().bytes
}

fn timed_sleep(interval: Interval) -> Sleep {
  // It reads the clock, sleeps once for exactly the interval, and reads the clock again.
  claim FineClock.nanos.calls.map(call => call.result) == [some(result.began), some(result.woke)]
  claim Timer.block_core.calls.size == 1
  claim before Timer.block_core(time) {
    time.micros() * 1000 == interval and FineClock.nanos.calls.size == 1
  }

  duration = duration_of(interval)
  began = FineClock.nanos()

  // This is one nanosleep on the main thread, which is the one that /proc/PID/timerslack_ns
  // governs. Timer.sleep waits in poll calls, to which Linux adds slack of its own.
  Timer.block_core(duration)
  Sleep { began, woke: FineClock.nanos() }
}

// A probe that can't see the lock would stop too soon, so it fails before it says that it's ready.
fn find_lock(runner: Pid) -> SweepLock {
  lock = sweep_lock.open(runner)
  if not lock.is_held() { fail error.other("the runner doesn't hold its lock") }
  lock
}

// Only a baseline probe is given its runner's pid, and goes on sleeping until that lock is gone.
pub fn run(interval: Interval, wakeups: Count, runner: Pid?) {
  claim before Timer.block_core(_) { is_released returned true }
  claim before timed_sleep(length) { length == interval }
  claim never uses Timer except [timed_sleep]

  // It takes its planned sleeps. A baseline probe then takes more, just until the lock is gone.
  claim if succeeds {
    if runner is none {
      timed_sleep.calls.size == wakeups
    } else {
      timed_sleep.calls.size >= wakeups and last SweepLock.is_held returned false
    }
  }

  claim before timed_sleep(_) {
    timed_sleep.calls.size < wakeups or last SweepLock.is_held returned true
  }

  runners_lock = runner.map(pid => find_lock(pid))
  io.write_stdout(ready_line)
  if not is_released() { fail error.other("the runner didn't release this probe") }

  var sleeps = List<Sleep>()
  for _ in 0..wakeups { sleeps.push(timed_sleep(interval)) }

  io.write_stdout(done_line)
  if runners_lock is some(lock) {
    while lock.is_held() { sleeps.push(timed_sleep(interval)) }
    io.write_stdout("{stopped_prefix}{sleeps.size - wakeups}\n")
  }

  _ = io.read_stdin()
  io.with_stdout(add => {
    for sleep in sleeps { add("{sleep.began} {sleep.woke}\n") }
  })
}
