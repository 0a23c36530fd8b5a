// The child process that sleeps, and what it and the runner say to each other:
//
//   probe:   ready
//   runner:  go             once the probe's slack is in place
//   probe:   done           after its planned sleeps
//   probe:   stopped COUNT  only a baseline probe, after its extra sleeps under the runner's lock
//   runner:                 closes the probe's input, once every probe has finished sleeping
//   probe:   BEGAN WOKE     a line for each sleep
import clock { FineClock, Timer }
import error
import io
import system
import ./sweep_lock { SweepLock }
import ./units { Count, Instant, Interval, Pid, duration_of }

pub const ready_line = "ready\n"
pub const go_line = "go\n"
pub const done_line = "done\n"

pub data Sleep { began: Instant, woke: Instant }

fn is_released() -> Bool {
  claim if succeeds {
    result == (last io.read_stdin_line returned some(line) and line == "go")
  }

  io.read_stdin_line(system.no_limit) is some(line) and line == go_line.trim().bytes
}

fn timed_sleep(interval: Interval) -> Sleep {
  // It reads the clock, sleeps once for exactly the interval, and reads the clock again.
  claim FineClock.nanos.calls.map(call => call.result) == [some(result.began), some(result.woke)]
  claim Timer.block_core.calls.size == 1
  claim before Timer.block_core(time) {
    time.micros() * 1000 == interval and FineClock.nanos.calls.size == 1
  }

  duration = duration_of(interval)
  began = FineClock.nanos()

  // This is one nanosleep on the main thread, which is the one that /proc/PID/timerslack_ns
  // governs. Timer.sleep waits in poll calls, to which Linux adds slack of its own.
  Timer.block_core(duration)
  Sleep { began, woke: FineClock.nanos() }
}

// A probe that can't see the lock would stop too soon, so it fails before it says that it's ready.
fn find_lock(runner: Pid) -> SweepLock {
  lock = sweep_lock.open(runner)
  if not lock.is_held() { fail error.other("the runner doesn't hold its lock") }
  lock
}

// Only a baseline probe is given its runner's pid, and goes on sleeping until that lock is gone.
pub fn run(interval: Interval, wakeups: Count, runner: Pid?) {
  claim before Timer.block_core(_) { is_released returned true }
  claim before timed_sleep(length) { length == interval }
  claim never uses Timer except [timed_sleep]

  // It takes its planned sleeps. A baseline probe then takes more, just until the lock is gone.
  claim if succeeds {
    if runner is none {
      timed_sleep.calls.size == wakeups
    } else {
      timed_sleep.calls.size >= wakeups and last SweepLock.is_held returned false
    }
  }

  claim before timed_sleep(_) {
    timed_sleep.calls.size < wakeups or last SweepLock.is_held returned true
  }

  runners_lock = runner.map(pid => find_lock(pid))
  io.write_stdout(ready_line)
  if not is_released() { fail error.other("the runner didn't release this probe") }

  var sleeps = List<Sleep>()
  for _ in 0..wakeups { sleeps.push(timed_sleep(interval)) }

  io.write_stdout(done_line)
  if runners_lock is some(lock) {
    while lock.is_held() { sleeps.push(timed_sleep(interval)) }
    io.write_stdout("stopped {sleeps.size - wakeups}\n")
  }

  _ = io.read_stdin()
  io.with_stdout(add => {
    for sleep in sleeps { add("{sleep.began} {sleep.woke}\n") }
  })
}

fn parse_sleep(line: [u8]) -> Sleep? {
  (began, woke) = line.cut(' ')
  Sleep { began: try Instant.of(try began.to_int()), woke: try Instant.of(try (try woke).to_int()) }
}

// What a probe printed after its planned sleeps, if it has finished those.
pub fn after_planned(output: [u8]) -> [u8]? {
  (try output.strip_prefix(ready_line)).strip_prefix(done_line)
}

// How many extra sleeps a baseline probe took and what it printed next, if it has stopped.
pub fn after_extra(output: [u8]) -> (Size, [u8])? {
  (count, rest) = (try (try after_planned(output)).strip_prefix("stopped ")).cut('\n')
  (try Size.of(try count.to_int()), try rest)
}

// Reads all that a probe printed. Returns none unless it's a whole report of the planned wakeups,
// and of a baseline probe's extra ones.
pub fn parse_report(output: [u8], wakeups: Count, is_baseline: Bool = false) -> List<Sleep>? {
  (extra, lines) = if is_baseline {
    try after_extra(output)
  } else {
    (0, try after_planned(output))
  }

  var sleeps = List<Sleep>()
  for line in (try lines.strip_suffix("\n")).split('\n') { sleeps.push(try parse_sleep(line)) }

  if sleeps.size - extra == wakeups { sleeps } else { none }
}
