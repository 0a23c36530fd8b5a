// Writes up several sweeps together.
import ./combine { Judgment, PairVerdict, Sweep }
import ./lateness
import ./report { Verdict, section }

pub fn verdict(judgments: [Judgment]) -> Verdict {
  if judgments.any(each => each.verdict() is :unknown) { return :incomplete }
  if judgments.any(each => each.verdict() is :late) { :late } else { :on_time }
}

fn summary(judgments: [Judgment]) -> Text {
  counts = PairVerdict.all.map(kind => {
    "{judgments.count(each => each.verdict() == kind)} {kind.words}"
  })

  "Pairs: {counts.join(", ")}\n"
}

fn or_dash(number: Int?) -> Text { number.map(known => "{known}") else "-" }

fn sweep_row(number: Int, sweep: Sweep) -> List<Text> {
  measured = sweep.results.count(each => each.outcome is :measured(_))
  baseline = lateness.baseline_delay(sweep.results)
  late = baseline.map(delay => report.count_late(sweep.results, delay))
  ["{number}", "{measured}/{sweep.results.size}", or_dash(baseline), or_dash(late), sweep.file]
}

fn sweep_section(sweeps: [Sweep]) -> Text {
  rows = List.filled_by(sweeps.size, at => sweep_row(at + 1, sweeps[at]))
  section("Sweeps", "sweep probes baseline_ns late", "file", rows)
}

fn pair_row(each: Judgment) -> List<Text> {
  [
    "{each.pair.0}",
    "{each.pair.1}",
    "{each.wakeups}",
    or_dash(each.median),
    or_dash(each.max),
    "{each.full}",
    "{each.late}",
    "{each.late_sweeps}/{each.sweeps}",
    each.verdict().words,
  ]
}

fn pair_section(judgments: [Judgment]) -> Text {
  numbers = "slack_ns interval_ns wakeups median_ns max_ns full late late_sweeps"
  section("Overshoot by pair", numbers, "verdict", judgments.map(pair_row))
}

pub fn render(sweeps: [Sweep], judgments: [Judgment]) -> Text {
  summary(judgments) + sweep_section(sweeps) + pair_section(judgments)
}
