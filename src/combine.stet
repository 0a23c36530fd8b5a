// Judges each pair of a slack and an interval by several sweeps.
import ./lateness
import ./report { rows_due }
import ./results { ProbeResult }
import ./units { Interval, Overshoot, Slack }

pub type Pair = (Slack, Interval)

fn pair_of(each: ProbeResult) -> Pair { (each.probe.slack, each.probe.interval) }

// What one sweep found for a pair that it judges.
data Finding {
  positions: List<Int> = [],  // of its measured probes of that pair, among its results
  late: Int = 0,
}

spec fn is_measured_at(each: ProbeResult, pair: Pair) -> Bool {
  each.outcome is :measured(_) and each.probe.slack == pair.0 and each.probe.interval == pair.1
}

pub spec fn judges(results: [ProbeResult], pair: Pair) -> Bool {
  lateness.baseline_delay(results) is not none and results.any(each => is_measured_at(each, pair))
}

spec fn rows_for(results: [ProbeResult], pair: Pair, delay: Int) -> Int {
  results.sum(each => if is_measured_at(each, pair) { rows_due(each, delay).size } else { 0 })
}

// How many of the pair's wakeups the sweep's own report lists as late.
pub spec fn listed(results: [ProbeResult], pair: Pair) -> Int {
  if lateness.baseline_delay(results) is some(delay) { rows_for(results, pair, delay) } else { 0 }
}

spec fn are_findings_of(findings: Map<Pair, Finding>, results: [ProbeResult]) -> Bool {
  every pair: Pair {
    findings.has(pair) == judges(results, pair)
      and (findings.get(pair)?.late else 0) == listed(results, pair)
  }
}

// It's given just one sweep, so that no other's baseline delay can affect it.
fn findings_of(results: [ProbeResult]) -> Map<Pair, Finding> {
  claim are_findings_of(result, results)

  var findings = Map<Pair, Finding>()
  delay = lateness.baseline_delay(results) else return findings
  for at, each in results {
    invariant every pair: Pair {
      findings.has(pair) == results[..at].any(done => is_measured_at(done, pair))
        and (findings.get(pair)?.late else 0) == rows_for(results[..at], pair, delay)
    }

    if each.outcome is :measured(_) {
      edit finding = findings.get_or_insert(pair_of(each), Finding {})
      finding.positions.push(at)
      finding.late += lateness.late_wakeups(each, delay).size
    }
  }

  findings
}

pub type Sweep {
  pub readonly file: Text,
  pub readonly results: List<ProbeResult>,
  findings: Map<Pair, Finding>,
}
  claim are_findings_of(@findings, @results)

pub fn Sweep.new(take file: Text, take results: List<ProbeResult>) -> Sweep {
  findings = findings_of(results)
  Sweep { file, results, findings }
}

// A sweep adds nothing to a pair that it doesn't judge, here or below.
fn Sweep.late(self, pair: Pair) -> Int {
  claim result == listed(@results, pair)

  @findings.get(pair)?.late else 0
}

fn Sweep.overshoots(self, pair: Pair) -> List<Overshoot> {
  finding = @findings.get(pair) else return []
  finding.positions.flat_map(at => lateness.overshoots(@results[at]))
}

pub table PairVerdict | words: Str {
  late                | "late"
  sometimes           | "sometimes"
  on_time             | "on time"
  unknown             | "unknown"
}

// Only the sweeps that judge the pair count here.
pub data Judgment {
  pair: Pair,
  wakeups: Int,
  median: Overshoot?,
  max: Overshoot?,
  full: Int,  // wakeups that overshot by at least the slack
  late: Int,
  sweeps: Int,
  late_sweeps: Int,
}

pub fn Judgment.verdict(self) -> PairVerdict {
  claim (result is :unknown) == (@sweeps < 2)
  claim (result is :late) == (@sweeps >= 2 and @late_sweeps == @sweeps)
  claim (result is :on_time) == (@sweeps >= 2 and @late_sweeps <= 0)

  if @sweeps < 2 { return :unknown }
  if @late_sweeps == @sweeps { :late } else if @late_sweeps > 0 { :sometimes } else { :on_time }
}

// A wakeup is late exactly when its own sweep's report lists it.
pub spec fn agrees_with_reports(judgment: Judgment, sweeps: [Sweep]) -> Bool {
  pair = judgment.pair
  judgment.late == sweeps.sum(sweep => listed(sweep.results, pair))
    and judgment.late_sweeps == sweeps.count(sweep => listed(sweep.results, pair) > 0)
    and judgment.sweeps == sweeps.count(sweep => judges(sweep.results, pair))
}

fn judge_pair(sweeps: [Sweep], pair: Pair) -> Judgment {
  claim result.pair == pair and agrees_with_reports(result, sweeps)

  var overshoots = sweeps.flat_map(sweep => sweep.overshoots(pair))
  overshoots.sort()
  Judgment {
    pair,
    wakeups: overshoots.size,
    median: if overshoots.is_empty() { none } else { lateness.percentile(overshoots, 50) },
    max: overshoots.last(),
    full: overshoots.count(nanos => nanos >= pair.0),
    late: sweeps.sum(sweep => sweep.late(pair)),
    sweeps: sweeps.count(sweep => sweep.findings.has(pair)),
    late_sweeps: sweeps.count(sweep => sweep.late(pair) > 0),
  }
}

fn sorted_pairs(sweeps: [Sweep]) -> List<Pair> {
  claim every sweep in sweeps {
    every each in sweep.results { result.has(pair_of(each)) }
  }

  var pairs = Set<Pair>()
  for at, sweep in sweeps {
    invariant every done in sweeps[..at] {
      every each in done.results { pairs.has(pair_of(each)) }
    }

    pairs.extend(sweep.results.map(pair_of))
  }

  pairs.keys().sorted()
}

// Returns a judgment for each pair that any sweep has a probe of, by slack and then interval.
pub fn judge(sweeps: [Sweep]) -> List<Judgment> {
  claim every judgment in result { agrees_with_reports(judgment, sweeps) }
  claim every sweep in sweeps {
    every each in sweep.results {
      any judgment in result { judgment.pair == (each.probe.slack, each.probe.interval) }
    }
  }

  sorted_pairs(sweeps).map(pair => judge_pair(sweeps, pair))
}

// Slack is never blamed on one sweep's word, or while any sweep that judges the pair clears it. And
// a pair never passes if any report lists one of its wakeups.
pub proof fn verdicts_are_borne_out(judgment: Judgment, sweeps: [Sweep]) {
  require agrees_with_reports(judgment, sweeps)

  claim if judgment.verdict() is :late {
    sweeps.count(sweep => listed(sweep.results, judgment.pair) > 0) >= 2 and every sweep in sweeps {
      not judges(sweep.results, judgment.pair) or listed(sweep.results, judgment.pair) > 0
    }
  }

  claim if judgment.verdict() is :on_time {
    every sweep in sweeps { listed(sweep.results, judgment.pair) == 0 }
  }
}
