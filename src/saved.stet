// A sweep as it's kept in a file.
import io
import json { Json }
import ./probe { Sleep }
import ./results { Label, Outcome, ProbeResult }
import ./units { Instant, Interval, Slack }

type SavedSleep = (Instant, Instant) where it.0 <= it.1, "has a wake time before its start"
type SavedSleeps = List<SavedSleep> where not it.is_empty(), "can't be empty"

data SavedProbe {
  pid: Int??,  // It may be null, but not missing.
  slack_ns: Slack,
  interval_ns: Interval,
  sleeps: SavedSleeps? = none,
  failed: Text? = none,
  killed: Text? = none,
}
  where pid is not none, "needs a pid, which may be null",
    is_just_one(sleeps is not none, failed is not none, killed is not none),
    "needs exactly one of sleeps, failed and killed"

SavedProbe is Json { null_is_none = false }

type SavedProbes = List<SavedProbe> where not it.is_empty(), "can't be empty"

data SavedSweep { probes: SavedProbes }

SavedSweep is Json { is_saved = true }

fn is_just_one(a: Bool, b: Bool, c: Bool) -> Bool {
  if a { not b and not c } else { b != c }
}

fn SavedProbe.outcome(self) -> Outcome {
  if @sleeps is some(sleeps) {
    return :measured(sleeps.map(sleep => Sleep { began: sleep.0, woke: sleep.1 }))
  }

  if @failed is some(reason) { return :failed(reason) }
  :killed(@killed else panic("a probe has one outcome"))
}

fn SavedProbe.result(self, number: Int) -> ProbeResult {
  probe = Label { number, slack: @slack_ns, interval: @interval_ns }
  ProbeResult { probe, pid: @pid else panic("a probe has a pid"), outcome: @outcome() }
}

// json reads a text of any size, but past 1 GiB it can't find a mistake, and blames the size.
pub data Damaged {}

Damaged is Shown {
  fn text(self) -> LogLine { "it's cut short, or isn't in the form of a saved sweep" }
}

pub fn decode(source: [u8]) -> List<ProbeResult> {
  sweep = json.decode_strict<SavedSweep>(source) catch json.Error { cause: :too_large, .. } {
    fail Damaged {}
  }

  // Each probe's memory is freed as it's converted, since a sweep can take gigabytes.
  var results = List<ProbeResult>()
  for probe in take sweep.probes { results.push(probe.result(results.size + 1)) }
  results
}

// The monotonic clock never does this, but a file that `decode` would refuse mustn't be saved.
pub data ClockWentBack {}

ClockWentBack is Shown {
  fn text(self) -> LogLine { "a probe reported a wake time before its start" }
}

fn SavedProbe.of(each: ProbeResult) -> SavedProbe {
  (pid, slack_ns, interval_ns) = (some(each.pid), each.probe.slack, each.probe.interval)
  match each.outcome {
    :measured(sleeps) => {
      if sleeps.any(sleep => sleep.woke < sleep.began) { fail ClockWentBack {} }
      times = sleeps.map(sleep => SavedSleep((sleep.began, sleep.woke)))
      SavedProbe { pid, slack_ns, interval_ns, sleeps: times }
    }
    :failed(reason) => SavedProbe { pid, slack_ns, interval_ns, failed: reason }
    :killed(reason) => SavedProbe { pid, slack_ns, interval_ns, killed: reason }
  }
}

pub fn encode(results: [ProbeResult]) -> Text {
  json.encode(SavedSweep { probes: results.map(each => SavedProbe.of(each)) }) + "\n"
}

data Abandoned {}

// Fails if the file exists or can't be created. It begins a save and abandons it, so that the file
// never appears, not even empty.
pub fn check_creatable(file: Path) {
  if io.exists(file) { fail io.error(file, :exists) }
  io.save_with(file, _ => fail Abandoned {}) catch Abandoned {} {}
}
