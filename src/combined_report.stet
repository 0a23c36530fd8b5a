// Writes up several sweeps together.
import ./combine { Judgment, PairVerdict, Sweep }
import ./lateness
import ./report { Verdict, has_table, section }

pub fn verdict(judgments: [Judgment]) -> Verdict {
  claim (result is :incomplete) == judgments.any(each => each.sweeps < 2)
  claim (result is :on_time)
    == judgments.all(each => each.sweeps >= 2 and each.late_sweeps != each.sweeps)

  if judgments.any(each => each.verdict() is :unknown) { return :incomplete }
  if judgments.any(each => each.verdict() is :late) { :late } else { :on_time }
}

fn summary(judgments: [Judgment]) -> Text {
  counts = PairVerdict.all.map(kind => {
    "{judgments.count(each => each.verdict() == kind)} {kind.words}"
  })

  "Pairs: {counts.join(", ")}\n"
}

fn or_dash(number: Int?) -> Text { number.map(known => "{known}") else "-" }

fn sweep_row(number: Int, sweep: Sweep) -> List<Text> {
  measured = sweep.results.count(each => each.outcome is :measured(_))
  baseline = lateness.baseline_delay(sweep.results)
  late = baseline.map(delay => report.count_late(sweep.results, delay))
  ["{number}", "{measured}/{sweep.results.size}", or_dash(baseline), or_dash(late), sweep.file]
}

fn sweep_section(sweeps: [Sweep]) -> Text {
  rows = List.filled_by(sweeps.size, at => sweep_row(at + 1, sweeps[at]))
  section("Sweeps", "sweep probes baseline_ns late", "file", rows)
}

spec fn is_row_of(row: [[u8]], each: Judgment) -> Bool {
  row.size == 9
    and row[0] == signed_decimal(each.pair.0)
    and row[1] == signed_decimal(each.pair.1)
    and row[6] == signed_decimal(each.late)
    and row[7] == signed_decimal(each.late_sweeps) + "/" + signed_decimal(each.sweeps)
    and match each.verdict() {
      :late => row[8] == "late"
      :sometimes => row[8] == "sometimes"
      :on_time => row[8] == "on time"
      :unknown => row[8] == "unknown"
    }
}

fn pair_row(each: Judgment) -> List<Text> {
  claim is_row_of(result, each)

  [
    "{each.pair.0}",
    "{each.pair.1}",
    "{each.wakeups}",
    or_dash(each.median),
    or_dash(each.max),
    "{each.full}",
    "{each.late}",
    "{each.late_sweeps}/{each.sweeps}",
    each.verdict().words,
  ]
}

fn pair_section(judgments: [Judgment]) -> Text {
  numbers = "slack_ns interval_ns wakeups median_ns max_ns full late late_sweeps"
  section("Overshoot by pair", numbers, "verdict", judgments.map(pair_row))
}

pub fn render(sweeps: [Sweep], judgments: [Judgment]) -> Text {
  // Each judgment has its own row in the table of pairs.
  claim any section(title, _, _, rows) returned _ {
    title == "Overshoot by pair"
      and has_table(result, title, rows)
      and rows.size == judgments.size
      and every at in 0..rows.size { is_row_of(rows[at], judgments[at]) }
  }

  summary(judgments) + sweep_section(sweeps) + pair_section(judgments)
}
