// Writes up a sweep.
import unicode { Align }
import ./lateness { past_deadline, percentile, sleeps_of }
import ./results { ProbeResult }
import ./units { Interval, Overshoot, no_slack }

pub type Verdict = on_time | late | incomplete

// The probes that a report shows, in their order. With no interval, that's all of them.
spec fn shown(results: [ProbeResult], interval: Interval?) -> [ProbeResult] {
  if interval is some(only) { results.filter(each => each.probe.interval == only) } else { results }
}

// With an interval, it judges just those probes, but still by the whole sweep's baseline delay.
pub fn verdict(results: [ProbeResult], interval: Interval? = none) -> Verdict {
  // A report only passes if every probe in it was measured, and no wakeup in it was late.
  claim (result is :on_time)
    == (shown(results, interval).all(each => each.outcome is :measured(_))
      and lateness.baseline_delay(results) is some(delay)
      and shown(results, interval).all(each => lateness.late_wakeups(each, delay).is_empty()))

  claim (result is :incomplete)
    == (shown(results, interval).any(each => each.outcome is not :measured(_))
      or lateness.baseline_delay(results) is none)

  delay = lateness.baseline_delay(results) else return :incomplete
  only = interval else return verdict_on(results, delay)
  verdict_on(with_interval(results, only), delay)
}

fn with_interval(results: [ProbeResult], interval: Interval) -> List<ProbeResult> {
  results.filter(each => each.probe.interval == interval)
}

fn verdict_on(results: [ProbeResult], delay: Overshoot) -> Verdict {
  if results.any(each => each.outcome is not :measured(_)) { return :incomplete }
  if results.any(each => not lateness.late_wakeups(each, delay).is_empty()) {
    :late
  } else {
    :on_time
  }
}

// A probe's rows in the list of late wakeups, worded from the clock readings.
pub spec fn rows_due(each: ProbeResult, delay: Int) -> [[[u8]]] {
  sleeps = sleeps_of(each)
  limit = each.probe.slack + delay
  range_list(0, sleeps.size).filter(at => past_deadline(each, sleeps[at]) > limit).map(at => [
    signed_decimal(each.probe.number),
    signed_decimal(each.probe.slack),
    signed_decimal(each.probe.interval),
    signed_decimal(at + 1),
    signed_decimal(past_deadline(each, sleeps[at])),
    signed_decimal(past_deadline(each, sleeps[at]) - limit),
  ])
}

pub fn count_late(results: [ProbeResult], delay: Overshoot) -> Int {
  claim result == results.flat_map(each => rows_due(each, delay)).size

  results.sum(each => lateness.late_wakeups(each, delay).size)
}

// The text has a table with this title, laid out from a heading and exactly these rows.
pub spec fn has_table(text: [u8], title: [u8], rows: [[[u8]]]) -> Bool {
  any unicode.format_table(cells, _) returned table {
    cells.size > 0 and cells[1..] == rows and text.contains("\n" + title + "\n" + table)
  }
}

// The columns with numbers come first, and are aligned to the right.
pub fn section(title: Str, numbers: Str, words: Str, take rows: List<List<Text>>) -> Text {
  claim has_table(result, title, old rows)

  rows.insert(0, "{numbers} {words}".words().map(word => copy word))
  "\n{title}\n{unicode.format_table(rows, List.filled(numbers.words().count(), Align.right))}"
}

spec fn outcome_counts(results: [ProbeResult]) -> [u8] {
  measured = signed_decimal(results.count(each => each.outcome is :measured(_)))
  failed = signed_decimal(results.count(each => each.outcome is :failed(_)))
  killed = signed_decimal(results.count(each => each.outcome is :killed(_)))
  "Probes: " + measured + " measured, " + failed + " failed, " + killed + " killed\n"
}

spec fn has_late_count(text: [u8], count: Int) -> Bool {
  text.contains("\nLate wakeups: " + signed_decimal(count) + "\n")
}

fn summary(results: [ProbeResult], baseline: Overshoot?) -> Text {
  claim result.starts_with(outcome_counts(results))
  claim if baseline is some(delay) {
    has_late_count(result, results.flat_map(each => rows_due(each, delay)).size)
  }

  measured = results.count(each => each.outcome is :measured(_))
  failed = results.count(each => each.outcome is :failed(_))
  killed = results.count(each => each.outcome is :killed(_))
  probes = "Probes: {measured} measured, {failed} failed, {killed} killed\n"

  delay = baseline else return probes + """
    Baseline delay: unknown, since no probe without slack was measured
    Late wakeups: unknown

    """

  probes + """
    Baseline delay: {delay} ns, the largest overshoot with no slack ({no_slack} ns)
    Late wakeups: {count_late(results, delay)}

    """
}

fn slack_row(slack: Int, group: [ProbeResult], baseline: Overshoot?) -> List<Text> {
  overshoots = group.flat_map(each => lateness.overshoots(each)).sorted()
  measured = group.count(each => each.outcome is :measured(_))
  counts: List<Text> = ["{slack}", "{measured}/{group.size}", "{overshoots.size}"]
  if overshoots.is_empty() { return counts + List<Text>.filled(5, "-") }

  spread = [
    overshoots[0],
    percentile(overshoots, 50),
    percentile(overshoots, 99),
    percentile(overshoots, 100),
  ]
  late = baseline.map(delay => "{count_late(group, delay)}") else "-"
  counts + spread.map(nanos => "{nanos}") + [late]
}

fn slack_section(results: [ProbeResult], baseline: Overshoot?) -> Text {
  var rows = List<List<Text>>()
  by_slack = results.sorted_by(each => each.probe.slack)
  for group in by_slack.chunks_by(each => each.probe.slack) {
    rows.push(slack_row(group[0].probe.slack, group, baseline))
  }

  section(
    "Overshoot by slack",
    "slack_ns probes wakeups min_ns median_ns p99_ns max_ns late",
    "",
    rows,
  )
}

fn late_rows_of(each: ProbeResult, delay: Overshoot) -> List<List<Text>> {
  claim result == rows_due(each, delay)

  probe = each.probe
  overshoots = lateness.overshoots(each)
  lateness.late_wakeups(each, delay).map(at => {
    excess = overshoots[at] - (probe.slack + delay)
    [
      "{probe.number}",
      "{probe.slack}",
      "{probe.interval}",
      "{at + 1}",
      "{overshoots[at]}",
      "{excess}",
    ]
  })
}

fn late_rows(results: [ProbeResult], delay: Overshoot) -> List<List<Text>> {
  claim result == results.flat_map(each => rows_due(each, delay))

  results.flat_map(each => late_rows_of(each, delay))
}

fn late_section(results: [ProbeResult], delay: Overshoot) -> Text {
  rows = late_rows(results, delay)
  if rows.is_empty() { return "" }
  section("Late wakeups", "probe slack_ns interval_ns wakeup overshoot_ns excess_ns", "", rows)
}

spec fn is_row_of(row: [[u8]], each: ProbeResult) -> Bool {
  row.size == 5
    and row[0] == signed_decimal(each.probe.number)
    and (if each.pid is some(pid) { row[1] == signed_decimal(pid) } else { row[1] == "-" })
    and row[2] == signed_decimal(each.probe.slack)
    and row[3] == signed_decimal(each.probe.interval)
    and match each.outcome {
      :measured(_) => row[4] == "measured"
      :failed(_) => row[4].starts_with("failed: ")
      :killed(_) => row[4].starts_with("killed: ")
    }
}

fn probe_row(each: ProbeResult) -> List<Text> {
  claim is_row_of(result, each)

  probe = each.probe
  outcome = match each.outcome {
    :measured(_) => "measured"
    :failed(reason) => "failed: {reason}"
    :killed(reason) => "killed: {reason}"
  }

  pid = each.pid.map(pid => "{pid}") else "-"
  ["{probe.number}", pid, "{probe.slack}", "{probe.interval}", outcome]
}

fn probe_section(results: [ProbeResult]) -> Text {
  section("Probes", "probe pid slack_ns interval_ns", "outcome", results.map(probe_row))
}

fn render_probes(results: [ProbeResult], baseline: Overshoot?) -> Text {
  late = baseline.map(delay => late_section(results, delay)) else ""
  summary(results, baseline) + slack_section(results, baseline) + late + probe_section(results)
}

// What comes before the counts of probes. In the report of a whole sweep, nothing does.
spec fn heading(results: [ProbeResult], interval: Interval?) -> [u8] {
  only = interval else return []
  counts = signed_decimal(shown(results, interval).size) + " of " + signed_decimal(results.size)
  "Interval: " + signed_decimal(only) + " ns, " + counts + " probes\n"
}

// With an interval, it shows just those probes, but the baseline delay is still the whole sweep's.
pub fn render(results: [ProbeResult], interval: Interval? = none) -> Text {
  spec probes = shown(results, interval)

  // Every late wakeup of those probes is listed and counted, and no other wakeup is.
  claim if lateness.baseline_delay(results) is some(delay) {
    due = probes.flat_map(each => rows_due(each, delay))
    has_late_count(result, due.size) and (due.is_empty() or has_table(result, "Late wakeups", due))
  }

  claim every section(title, _, _, rows) returned _ {
    title != "Late wakeups"
      or (lateness.baseline_delay(results) is some(delay)
        and rows == probes.flat_map(each => rows_due(each, delay)))
  }

  // Each probe has one line, which says what became of it, and is counted under that outcome.
  claim result.starts_with(heading(results, interval) + outcome_counts(probes))
  claim any section(title, _, _, rows) returned _ {
    title == "Probes" and has_table(result, title, rows)
  }

  claim every section(title, _, _, rows) returned _ {
    title != "Probes"
      or (rows.size == probes.size and every at in 0..rows.size { is_row_of(rows[at], probes[at]) })
  }

  baseline = lateness.baseline_delay(results)
  only = interval else return render_probes(results, baseline)
  chosen = with_interval(results, only)
  "Interval: {only} ns, {chosen.size} of {results.size} probes\n" + render_probes(chosen, baseline)
}

// Looking at one interval never blames slack in a sweep that passes, and never hides a late wakeup
// or a lost probe of that interval.
pub proof fn intervals_agree_with_the_sweep(results: [ProbeResult], interval: Interval) {
  claim if verdict(results) is :on_time { verdict(results, interval) is :on_time }
  claim if verdict(results, interval) is :on_time {
    lateness.baseline_delay(results) is some(delay) and every each in results {
      each.probe.interval != interval
        or (each.outcome is :measured(_) and rows_due(each, delay).is_empty())
    }
  }
}
