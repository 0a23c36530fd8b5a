import cli
import exec
import io
import ./combine
import ./combined_report
import ./distinct_sweeps
import ./plan
import ./report { Verdict }
import ./saved
import ./slack { SlackEntry }
import ./slack_syscalls { OwnThread, ProcFile }
import ./sweep
import ./sweep_lock
import ./units { Interval }
import ./written_time { WrittenInterval }

// Checks whether timer slack costs only the slack that is granted.
type Command =
  // run the sweep that a JSON plan describes, and print its report
  | run(plan: cli.File, RunOptions)
  | report(file: cli.File, ReportOptions)  // print the report of a saved sweep
  | combine(files: SweepFiles)             // judge two or more saved sweeps together

type SweepFiles = List<cli.File> where it.size >= 2, "takes two or more sweeps"

data RunOptions {
  save: cli.File?,  // also save the sweep in this new file
}

data ReportOptions {
  interval: WrittenInterval?,  // show only the probes with this interval, such as 20ms
}

Command is cli.Cli
RunOptions is cli.Cli { save as "--save FILE" }
ReportOptions is cli.Cli { interval as "--interval TIME" }

// Only a sweep writes a slack, so its claims about those writes hold for the whole program.
claim never uses SlackEntry.write except [sweep.run]
claim never uses ProcFile except [SlackEntry.write]
claim never uses sweep.run except [run_sweep]

// Nothing else launches a process, so a plan that's refused launches none.
claim never uses programs except [sweep.run]

// Outside /proc, the one file that the runner writes is a new one, which it saves in one step.
claim never uses files except [
  files.read,
  io.save_new,
  saved.check_creatable,
  sweep_lock.hold,
  exec.start,
  ProcFile,
  OwnThread,
]

claim never uses io.save_new except [saved.write]
claim never uses saved.write except [run_sweep]

table exit_code(verdict: Verdict) -> u8 {
  :on_time    => 0
  :late       => 1
  :incomplete => 3
}

spec fn is_code_of(code: Int, verdict: Verdict) -> Bool {
  match verdict {
    :on_time => code == 0
    :late => code == 1
    :incomplete => code == 3
  }
}

// Says why a command can't be carried out, and returns the exit code for that.
fn refuse(reason: LogLine) -> u8 { io.report(2, "slack-sweep: {reason}") }

// Returns the exit code, which is 4 in place of this one if the report is lost.
fn print_report(text: Str, code: u8) -> u8 {
  io.write_stdout(text) catch e { return io.report(4, "slack-sweep: the report was lost: {e}") }
  code
}

fn run_sweep(plan_file: Path, save_file: Path?) -> u8 {
  // The probes that are run are the plan's, and they're run once.
  claim before sweep.run(probes) { plan.parse returned probes and sweep.run never called }
  claim (result == 2) == (plan.parse never returned _ or saved.check_creatable failed _)
  claim result == 2 or sweep.run returned _

  // A file is tried before the sweep, and saved after it, whatever becomes of the report.
  claim before sweep.run(_) {
    save_file is none or any saved.check_creatable(file) returned _ { file == save_file }
  }

  claim before saved.write(file, results) { file == save_file and sweep.run returned results }
  claim result == 2 or save_file is none or saved.write returned _ or saved.write failed _

  // A save never takes memory that making the report needs, and never waits for its reader.
  claim before saved.write(_, _) { report.render returned _ and io.write_stdout never called }

  // Unless the report is lost, it's all that is printed, and the exit code is its verdict's.
  claim (result == 4) == (io.write_stdout failed _ or saved.write failed _)
  claim before report.render(results, only) { sweep.run returned results and only is none }
  claim result == 2
    or io.write_stdout failed _
    or any report.render(_, _) returned text { io.printed() == text }

  claim every sweep.run(_) returned results {
    result == 4 or is_code_of(result, report.verdict(results))
  }

  source = io.read(plan_file) catch e { return refuse("{e}") }
  probes = plan.parse(source) catch e { return refuse("bad plan: {e}") }
  if save_file is some(file) {
    saved.check_creatable(file) catch e { return refuse("can't save: {e}") }
  }

  results = sweep.run(probes)

  // The report is made before the save, which may not give back all the memory that it took. It's
  // printed after it, since printing waits for as long as the report's reader does.
  (text, code) = (report.render(results), exit_code(report.verdict(results)))
  if save_file is some(file) {
    saved.write(file, results) catch e {
      Log.line("slack-sweep: the sweep couldn't be saved: {e}")
      return print_report(text, 4)
    }
  }

  print_report(text, code)
}

fn report_sweep(file: Path, interval: Interval?) -> u8 {
  claim never uses programs
  claim (result == 2) == (saved.read failed _ or saved.check_has_interval failed _)
  claim result != 2 or io.write_stdout never called
  claim (result == 4) == (io.write_stdout failed _)

  // A sweep that was read is refused exactly if it has no probe to show.
  claim every saved.read(_) returned results {
    (result == 2) == (interval is some(only) and results.all(each => each.probe.interval != only))
  }

  // With no interval, it prints and exits as the run did that had these results.
  claim before saved.read(path) { path == file }
  claim before report.render(results, only) { saved.read returned results and only == interval }
  claim result is 2 | 4 or any report.render(_, _) returned text { io.printed() == text }
  claim every saved.read(_) returned results {
    result is 2 | 4 or is_code_of(result, report.verdict(results, interval))
  }

  results = saved.read(file) catch e { return refuse("{e}") }
  if interval is some(only) {
    saved.check_has_interval(file, results, only) catch e { return refuse("{e}") }
  }

  print_report(report.render(results, interval), exit_code(report.verdict(results, interval)))
}

fn combine_sweeps(files: [cli.File]) -> u8 {
  claim never uses programs
  claim (result == 2) == (distinct_sweeps.read failed _)
  claim result != 2 or io.write_stdout never called
  claim (result == 4) == (io.write_stdout failed _)

  // What's printed, and the exit code, come from the judgments of just the sweeps that were read.
  claim before combine.judge(sweeps) {
    last distinct_sweeps.read returned given and identical(given, sweeps)
  }

  claim before combined_report.render(_, judgments) { combine.judge returned judgments }
  claim result is 2 | 4 or any combined_report.render(_, _) returned text { io.printed() == text }
  claim every combine.judge(_) returned judgments {
    result == 4 or is_code_of(result, combined_report.verdict(judgments))
  }

  sweeps = distinct_sweeps.read(files) catch e { return refuse("{e}") }
  judgments = combine.judge(sweeps)
  text = combined_report.render(sweeps, judgments)
  print_report(text, exit_code(combined_report.verdict(judgments)))
}

fn main() -> u8 {
  // A good command line is always swept.
  claim every run_sweep(_, _) returned code { result == code }
  claim (cli.read<Command> returned :run(_, _)) == (run_sweep returned _)

  // It's saved exactly if the command line asks for that.
  claim before run_sweep(_, save_file) {
    last cli.read<Command> returned :run(_, options)
      and (save_file is none) == (options.save is none)
  }

  // A report is of one interval exactly if the command line asks for that, and then of that one.
  claim before report_sweep(_, interval) {
    last cli.read<Command> returned :report(_, options) and interval == options.interval?.length
  }

  // The other commands are always carried out too, and exit with their own codes.
  claim (cli.read<Command> returned :report(_, _)) == (report_sweep returned _)
  claim (cli.read<Command> returned :combine(_)) == (combine_sweeps returned _)
  claim every report_sweep(_, _) returned code { result == code }
  claim every combine_sweeps(_) returned code { result == code }

  command = cli.read<Command>("slack-sweep") catch e { return cli.report(e) }
  match command {
    :run(plan_file, options) => run_sweep(plan_file.path(), options.save?.path())
    :report(file, options) =>
      report_sweep(file.path(), options.interval.map(time => Interval(time.nanos())))
    :combine(files) => combine_sweeps(files)
  }
}
