// Judges each pair of a slack and an interval by several sweeps.
import ./lateness
import ./results { ProbeResult }
import ./units { Interval, Overshoot, Slack }

pub type Pair = (Slack, Interval)

fn pair_of(each: ProbeResult) -> Pair { (each.probe.slack, each.probe.interval) }

// What one sweep found for a pair that it judges.
data Finding {
  positions: List<Int> = [],  // of its measured probes of that pair, among its results
  late: Int = 0,
}

// It's given just one sweep, so that no other's baseline delay can affect it.
fn findings_of(results: [ProbeResult]) -> Map<Pair, Finding> {
  var findings = Map<Pair, Finding>()
  delay = lateness.baseline_delay(results) else return findings
  for at, each in results {
    if each.outcome is :measured(_) {
      edit finding = findings.get_or_insert(pair_of(each), Finding {})
      finding.positions.push(at)
      finding.late += lateness.late_wakeups(each, delay).size
    }
  }

  findings
}

pub type Sweep {
  pub readonly file: Text,
  pub readonly results: List<ProbeResult>,
  findings: Map<Pair, Finding>,
}

pub fn Sweep.new(take file: Text, take results: List<ProbeResult>) -> Sweep {
  findings = findings_of(results)
  Sweep { file, results, findings }
}

// It has none for a pair that it doesn't judge.
fn Sweep.overshoots(self, pair: Pair) -> List<Overshoot> {
  finding = @findings.get(pair) else return []
  finding.positions.flat_map(at => lateness.overshoots(@results[at]))
}

pub table PairVerdict | words: Str {
  late                | "late"
  sometimes           | "sometimes"
  on_time             | "on time"
  unknown             | "unknown"
}

// Only the sweeps that judge the pair count here.
pub data Judgment {
  pair: Pair,
  wakeups: Int,
  median: Overshoot?,
  max: Overshoot?,
  full: Int,  // wakeups that overshot by at least the slack
  late: Int,
  sweeps: Int,
  late_sweeps: Int,
}

pub fn Judgment.verdict(self) -> PairVerdict {
  if @sweeps < 2 { return :unknown }
  if @late_sweeps == @sweeps { :late } else if @late_sweeps > 0 { :sometimes } else { :on_time }
}

fn judge_pair(sweeps: [Sweep], pair: Pair) -> Judgment {
  late_counts = sweeps.filter_map(sweep => sweep.findings.get(pair)?.late)
  var overshoots = sweeps.flat_map(sweep => sweep.overshoots(pair))
  overshoots.sort()
  Judgment {
    pair,
    wakeups: overshoots.size,
    median: if overshoots.is_empty() { none } else { lateness.percentile(overshoots, 50) },
    max: overshoots.last(),
    full: overshoots.count(nanos => nanos >= pair.0),
    late: late_counts.sum(),
    sweeps: late_counts.size,
    late_sweeps: late_counts.count(late => late > 0),
  }
}

// Returns a judgment for each pair that any sweep has a probe of, by slack and then interval.
pub fn judge(sweeps: [Sweep]) -> List<Judgment> {
  pairs = Set.of(sweeps.flat_map(sweep => sweep.results.map(pair_of))).keys().sorted()
  pairs.map(pair => judge_pair(sweeps, pair))
}
