// The child process that sleeps, and what it and the runner say to each other:
//
//   probe:   ready
//   runner:  go             once the probe's slack is in place
//   probe:   done           after its last sleep
//   runner:                 closes the probe's input, once every probe is done
//   probe:   BEGAN WOKE     a line for each sleep
import clock { FineClock, Timer }
import error
import io
import system
import ./units { Count, Instant, Interval }

pub const ready_line = "ready\n"
pub const go_line = "go\n"
pub const done_line = "done\n"

pub data Sleep { began: Instant, woke: Instant }

fn is_released() -> Bool {
  claim if succeeds {
    result == (last io.read_stdin_line returned some(line) and line == "go")
  }

  io.read_stdin_line(system.no_limit) is some(line) and line == go_line.trim().bytes
}

fn timed_sleep(interval: Interval) -> Sleep {
  // It reads the clock, sleeps once for exactly the interval, and reads the clock again.
  claim FineClock.nanos.calls.map(call => call.result) == [some(result.began), some(result.woke)]
  claim Timer.block_core.calls.size == 1
  claim before Timer.block_core(time) {
    time.micros() * 1000 == interval and FineClock.nanos.calls.size == 1
  }

  duration = interval / 1000 * 1us
  began = FineClock.nanos()

  // This is one nanosleep on the main thread, which is the one that /proc/PID/timerslack_ns
  // governs. Timer.sleep waits in poll calls, to which Linux adds slack of its own.
  Timer.block_core(duration)
  Sleep { began, woke: FineClock.nanos() }
}

pub fn run(interval: Interval, wakeups: Count) {
  claim before Timer.block_core(_) { is_released returned true }
  claim before timed_sleep(length) { length == interval }
  claim never uses Timer except [timed_sleep]

  io.write_stdout(ready_line)
  if not is_released() { fail error.other("the runner didn't release this probe") }

  var sleeps = List<Sleep>()
  for _ in 0..wakeups { sleeps.push(timed_sleep(interval)) }

  io.write_stdout(done_line)
  _ = io.read_stdin()
  io.with_stdout(add => {
    for sleep in sleeps { add("{sleep.began} {sleep.woke}\n") }
  })
}

fn parse_sleep(line: [u8]) -> Sleep? {
  (began, woke) = line.cut(' ')
  Sleep { began: try Instant.of(try began.to_int()), woke: try Instant.of(try (try woke).to_int()) }
}

// Reads all that a probe printed. Returns none unless it's a whole report of that many wakeups.
pub fn parse_report(output: [u8], wakeups: Count) -> List<Sleep>? {
  lines = try (try output.strip_prefix(ready_line + done_line)).strip_suffix("\n")
  var sleeps = List<Sleep>()
  for line in lines.split('\n') { sleeps.push(try parse_sleep(line)) }

  if sleeps.size == wakeups { sleeps } else { none }
}
