import cli
import io
import ./probe
import ./units { Count, Interval }

// Checks whether timer slack costs only the slack that is granted.
type Command =
  | probe(interval_ns: Interval, wakeups: Count)  // be one of a sweep's sleeping processes

Command is cli.Cli

fn run_probe(interval: Interval, wakeups: Count) -> u8 {
  probe.run(interval, wakeups) catch e { return io.report(1, "slack-sweep: {e}") }
  0
}

fn main() -> u8 {
  command = cli.read<Command>("slack-sweep") catch e { return cli.report(e) }
  match command {
    :probe(interval, wakeups) => run_probe(interval, wakeups)
  }
}
