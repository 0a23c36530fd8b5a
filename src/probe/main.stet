// A probe is a program of its own, since the runtime gives one that can start others a thread that
// wakes every 5 ms. In every probe, that would swamp the delays that are being measured.
import cli
import io
import /src/units { Count, Interval, Pid }
import ./sleeper

claim never uses programs

// Is one of the sleeping processes that slack-sweep starts.
data Arguments {
  interval_ns: Interval,
  wakeups: Count,
  runner: Pid?,  // then go on sleeping for as long as this runner holds its lock
}

Arguments is cli.Cli {
  interval_ns as "INTERVAL_NS", wakeups as "WAKEUPS", runner as "RUNNER_PID"
}

pub fn main() -> u8 {
  arguments = cli.read<Arguments>("probe") catch e { return cli.report(e) }
  sleeper.run(arguments.interval_ns, arguments.wakeups, arguments.runner) catch e {
    return io.report(1, "probe: {e}")
  }

  0
}
