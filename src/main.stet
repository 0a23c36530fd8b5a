import cli
import error
import io
import system
import ./combine { Sweep }
import ./combined_report
import ./plan
import ./proc_file { ProcFile }
import ./report { Verdict }
import ./results { ProbeResult }
import ./saved
import ./slack { SlackEntry }
import ./sweep

// Checks whether timer slack costs only the slack that is granted.
type Command =
  // run the sweep that a JSON plan describes, and print its report
  | run(plan: cli.File, RunOptions)
  | report(file: cli.File)      // print the report of a saved sweep
  | combine(files: SweepFiles)  // judge two or more saved sweeps together

type SweepFiles = List<cli.File> where it.size >= 2, "takes two or more sweeps"

data RunOptions {
  save: cli.File?,  // also save the sweep in this new file
}

Command is cli.Cli
RunOptions is cli.Cli { save as "--save FILE" }

// Only a sweep writes a slack, so its claims about those writes hold for the whole program.
claim never uses SlackEntry.write except [sweep.run]
claim never uses ProcFile except [SlackEntry.write]
claim never uses sweep.run except [run_sweep]

// Nothing else launches a process, so a plan that's refused launches none.
claim never uses programs except [sweep.run]

table exit_code(verdict: Verdict) -> u8 {
  :on_time    => 0
  :late       => 1
  :incomplete => 3
}

// Returns the exit code, which is 4 in place of this one if the report is lost.
fn print_report(text: Str, code: u8) -> u8 {
  io.write_stdout(text) catch e { return io.report(4, "slack-sweep: the report was lost: {e}") }
  code
}

// Returns whether it was saved.
fn save_sweep(file: Path, results: [ProbeResult]) -> Bool {
  io.save_new(file, saved.encode(results)) catch e {
    Log.line("slack-sweep: the sweep couldn't be saved: {e}")
    return false
  }

  true
}

fn run_sweep(plan_file: Path, save_file: Path?) -> u8 {
  // The probes that are run are the plan's, and they're run once.
  claim before sweep.run(probes) { plan.parse returned probes and sweep.run never called }
  claim (result == 2) == (plan.parse never returned _ or saved.check_creatable failed _)
  claim result == 2 or sweep.run returned _

  // Unless the report is lost, it's all that is printed, and the exit code is its verdict's.
  claim (result == 4) == (io.write_stdout failed _ or save_sweep returned false)
  claim before report.render(results) { sweep.run returned results }
  claim result == 2
    or io.write_stdout failed _
    or any report.render(_) returned text { io.printed() == text }

  claim every sweep.run(_) returned results {
    result == 4 or match report.verdict(results) {
      :on_time => result == 0
      :late => result == 1
      :incomplete => result == 3
    }
  }

  source = io.read(plan_file) catch e { return io.report(2, "slack-sweep: {e}") }
  probes = plan.parse(source) catch e { return io.report(2, "slack-sweep: bad plan: {e}") }
  if save_file is some(file) {
    saved.check_creatable(file) catch e { return io.report(2, "slack-sweep: can't save: {e}") }
  }

  results = sweep.run(probes)

  // The save comes first, since printing waits for as long as the report's reader does.
  is_lost = save_file is some(file) and not save_sweep(file, results)
  print_report(report.render(results), if is_lost { 4 } else { exit_code(report.verdict(results)) })
}

fn read_sweep(file: Path) -> List<ProbeResult> {
  source = io.read(file) catch e { fail error.other("{e}") }
  saved.decode(source) catch e { fail error.other("bad sweep in {file}: {e}") }
}

fn report_sweep(file: Path) -> u8 {
  results = read_sweep(file) catch e { return io.report(2, "slack-sweep: {e}") }
  print_report(report.render(results), exit_code(report.verdict(results)))
}

// A sweep can't confirm itself, so one that's given twice is refused.
fn read_sweeps(files: [cli.File]) -> List<Sweep> {
  var sweeps = List<Sweep>()
  for file in files {
    results = read_sweep(file.path())
    if sweeps.find_where(earlier => earlier.results == results) is some(at) {
      fail error.other("{files[at]} and {file} hold the same sweep")
    }

    sweeps.push(Sweep(file.text(), results))
  }

  sweeps
}

fn combine_sweeps(files: [cli.File]) -> u8 {
  sweeps = read_sweeps(files) catch e { return io.report(2, "slack-sweep: {e}") }
  judgments = combine.judge(sweeps)
  text = combined_report.render(sweeps, judgments)
  print_report(text, exit_code(combined_report.verdict(judgments)))
}

fn main() -> u8 {
  // A good command line is always swept.
  claim every run_sweep(_, _) returned code { result == code }
  claim (cli.read<Command> returned :run(_, _)) == (run_sweep returned _)

  command = cli.read<Command>("slack-sweep") catch e { return cli.report(e) }
  match command {
    :run(plan_file, options) => run_sweep(plan_file.path(), options.save?.path())
    :report(file) => report_sweep(file.path())
    :combine(files) => combine_sweeps(files)
  }
}
