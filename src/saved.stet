// A sweep as it's kept in a file.
import error
import io
import json { Json }
import system
import tasks
import ./lateness { sleeps_of }
import ./results { Label, Outcome, ProbeResult }
import ./units { Instant, Interval, Slack, Sleep }

type SavedSleep = (Instant, Instant) where it.0 <= it.1, "has a wake time before its start"
type SavedSleeps = List<SavedSleep> where not it.is_empty(), "can't be empty"

data SavedProbe {
  pid: Int??,  // It may be null, but not missing.
  slack_ns: Slack,
  interval_ns: Interval,
  sleeps: SavedSleeps? = none,
  failed: Text? = none,
  killed: Text? = none,
}
  where pid is not none, "needs a pid, which may be null",
    is_just_one(sleeps is not none, failed is not none, killed is not none),
    "needs exactly one of sleeps, failed and killed"

SavedProbe is Json { null_is_none = false }

type SavedProbes = List<SavedProbe> where not it.is_empty(), "can't be empty"

data SavedSweep { probes: SavedProbes }

SavedSweep is Json { is_saved = true }

fn is_just_one(a: Bool, b: Bool, c: Bool) -> Bool {
  if a { not b and not c } else { b != c }
}

// The file's probe says all that the result does, apart from its number.
spec fn stands_for(kept: SavedProbe, each: ProbeResult) -> Bool {
  kept.pid == some(each.pid)
    and kept.slack_ns == each.probe.slack
    and kept.interval_ns == each.probe.interval
    and match each.outcome {
      :measured(sleeps) => kept.sleeps is some(times)
        and times.size == sleeps.size
        and every at in 0..times.size {
          times[at].0 == sleeps[at].began and times[at].1 == sleeps[at].woke
        }
      :failed(reason) => kept.failed == reason
      :killed(reason) => kept.killed == reason
    }
}

spec fn holds(sweep: SavedSweep, results: [ProbeResult]) -> Bool {
  sweep.probes.size == results.size
    and every at in 0..results.size { stands_for(sweep.probes[at], results[at]) }
}

spec fn is_numbered(results: [ProbeResult]) -> Bool {
  every at in 0..results.size { results[at].probe.number == at + 1 }
}

spec fn is_file_of(text: [u8], results: [ProbeResult]) -> Bool {
  is_numbered(results)
    and any sweep: SavedSweep { json.spells(text, sweep) and holds(sweep, results) }
}

fn SavedProbe.outcome(self) -> Outcome {
  if @sleeps is some(sleeps) {
    return :measured(sleeps.map(sleep => Sleep { began: sleep.0, woke: sleep.1 }))
  }

  if @failed is some(reason) { return :failed(reason) }
  :killed(@killed else panic("a probe has one outcome"))
}

fn SavedProbe.result(self, number: Int) -> ProbeResult {
  claim stands_for(self, result) and result.probe.number == number

  probe = Label { number, slack: @slack_ns, interval: @interval_ns }
  ProbeResult { probe, pid: @pid else panic("a probe has a pid"), outcome: @outcome() }
}

// json reads a text of any size, but past 1 GiB it can't find a mistake, and blames the size.
pub data Damaged {}

Damaged is Shown {
  fn text(self) -> LogLine { "it's cut short, or isn't in the form of a saved sweep" }
}

fn SavedSweep.into_results(take self) -> List<ProbeResult> {
  claim holds(old self, result) and is_numbered(result)

  // Each probe's memory is freed as it's converted, since a sweep can take gigabytes.
  var results = List<ProbeResult>()
  for probe in take @probes { results.push(probe.result(results.size + 1)) }
  results
}

pub fn decode(source: [u8]) -> List<ProbeResult> {
  // A saved sweep reads back as just the results that were saved, and so gives the same report.
  claim every original: List<ProbeResult> {
    if is_file_of(source, original) { succeeds and result == original }
  }

  sweep = json.decode_strict<SavedSweep>(source) catch json.Error { cause: :too_large, .. } {
    fail Damaged {}
  }

  sweep.into_results()
}

pub fn read(file: Path) -> List<ProbeResult> {
  claim before io.read(path, _) { path == file }
  claim before decode(source) {
    any io.read(_, _) returned contents { contents == source }
  }

  claim succeeds == (decode returned _)
  claim if succeeds {
    any decode(_) returned results { results == result }
  }

  source = io.read(file) catch e { fail error.other("{e}") }
  decode(source) catch e { fail error.other("bad sweep in {file}: {e}") }
}

// Fails with a list of the intervals that the file does have.
pub fn check_has_interval(file: Path, results: [ProbeResult], interval: Interval) {
  claim succeeds == results.any(each => each.probe.interval == interval)

  intervals = Set.of(results.map(each => each.probe.interval))
  if intervals.has(interval) { return }

  listed = system.unquoted_line(intervals.keys().sorted().map(nanos => "{nanos}").join(", "))
  fail error.other("no probe in {file} has an interval of {interval} ns. It has {listed} ns")
}

// The monotonic clock never does this, but a file that `decode` would refuse mustn't be saved.
pub data ClockWentBack {}

ClockWentBack is Shown {
  fn text(self) -> LogLine { "a probe reported a wake time before its start" }
}

fn SavedProbe.of(each: ProbeResult) -> SavedProbe {
  claim fails == sleeps_of(each).any(sleep => sleep.woke < sleep.began)
  claim if succeeds { stands_for(result, each) }

  (pid, slack_ns, interval_ns) = (some(each.pid), each.probe.slack, each.probe.interval)
  match each.outcome {
    :measured(sleeps) => {
      if sleeps.any(sleep => sleep.woke < sleep.began) { fail ClockWentBack {} }
      times = sleeps.map(sleep => SavedSleep((sleep.began, sleep.woke)))
      SavedProbe { pid, slack_ns, interval_ns, sleeps: times }
    }
    :failed(reason) => SavedProbe { pid, slack_ns, interval_ns, failed: reason }
    :killed(reason) => SavedProbe { pid, slack_ns, interval_ns, killed: reason }
  }
}

fn encode(results: [ProbeResult]) -> Text {
  claim if succeeds and is_numbered(results) { is_file_of(result, results) }

  json.encode(SavedSweep { probes: results.map(each => SavedProbe.of(each)) })
}

// Saves the sweep as a new file. This can take more memory than the report does. It has a task and
// a heap of its own, so that running out ends only the save.
pub fn write(file: Path, results: [ProbeResult]) {
  proved require is_numbered(results)
  claim before io.save_new(path, text, _) { path == file and is_file_of(text, results) }
  claim fails tasks.StopReport or succeeds == (io.save_new returned _)

  tasks.isolated(() => io.save_new(file, encode(results)))
}

data Abandoned {}

// Fails if the file exists or can't be created. It begins a save and abandons it, so that the file
// never appears, not even empty.
pub fn check_creatable(file: Path) {
  if io.exists(file) { fail io.error(file, :exists) }
  io.save_with(file, _ => fail Abandoned {}) catch Abandoned {} {}
}
