import cli
import io
import system
import ./plan
import ./proc_file { ProcFile }
import ./report { Verdict }
import ./slack { SlackEntry }
import ./sweep

// Checks whether timer slack costs only the slack that is granted.
type Command =
  | run(plan: cli.File)  // run the sweep that a JSON plan describes, and print its report

Command is cli.Cli

// Only a sweep writes a slack, so its claims about those writes hold for the whole program.
claim never uses SlackEntry.write except [sweep.run]
claim never uses ProcFile except [SlackEntry.write]
claim never uses sweep.run except [run_sweep]

// Nothing else launches a process, so a plan that's refused launches none.
claim never uses programs except [sweep.run]

table exit_code(verdict: Verdict) -> u8 {
  :on_time    => 0
  :late       => 1
  :incomplete => 3
}

fn run_sweep(plan_file: Path) -> u8 {
  // The probes that are run are the plan's, and they're run once.
  claim before sweep.run(probes) { plan.parse returned probes and sweep.run never called }
  claim (result == 2) == (plan.parse never returned _)
  claim result == 2 or sweep.run returned _

  // Unless the report is lost, it's all that is printed, and the exit code is its verdict's.
  claim (result == 4) == (io.write_stdout failed _)
  claim before report.render(results) { sweep.run returned results }
  claim result is 2 | 4 or any report.render(_) returned text { io.printed() == text }

  claim every sweep.run(_) returned results {
    result == 4 or match report.verdict(results) {
      :on_time => result == 0
      :late => result == 1
      :incomplete => result == 3
    }
  }

  source = io.read(plan_file) catch e { return io.report(2, "slack-sweep: {e}") }
  probes = plan.parse(source) catch e { return io.report(2, "slack-sweep: bad plan: {e}") }
  results = sweep.run(probes)
  io.write_stdout(report.render(results)) catch e {
    return io.report(4, "slack-sweep: the report was lost: {e}")
  }

  exit_code(report.verdict(results))
}

fn main() -> u8 {
  // A good command line is always swept.
  claim every run_sweep(_) returned code { result == code }
  claim (cli.read returned _) == (run_sweep returned _)

  command = cli.read<Command>("slack-sweep") catch e { return cli.report(e) }
  match command {
    :run(plan_file) => run_sweep(plan_file.path())
  }
}
