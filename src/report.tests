import ./fakes { drawn_result, killed_at, measured, unmeasured }

test "a report with every kind of line" {
  results = [
    measured(1, 1, 1000, [40, 95, 70]),
    measured(2, 500, 1000, [595, 596, 20]),
    unmeasured(3, 60, killed_at(5s)),
    measured(4, 500, 2000, [9000]),
    ProbeResult { ..unmeasured(5, 500, :failed("it couldn't be started")), pid: none },
  ]

  expect verdict(results) == :incomplete
  expect render(results) == """
    Probes: 3 measured, 1 failed, 1 killed
    Baseline delay: 95 ns, the largest overshoot with no slack (1 ns)
    Late wakeups: 2

    Overshoot by slack
    slack_ns  probes  wakeups  min_ns  median_ns  p99_ns  max_ns  late
           1     1/1        3      40         70      95      95     0
          60     0/1        0       -          -       -       -     -
         500     2/3        4      20        595    9000    9000     2

    Late wakeups
    probe  slack_ns  interval_ns  wakeup  overshoot_ns  excess_ns
        2       500         1000       2           596          1
        4       500         2000       1          9000       8405

    Probes
    probe  pid  slack_ns  interval_ns  outcome
        1  101         1         1000  measured
        2  102       500         1000  measured
        3  103        60         1000  killed: at its timeout of 5s
        4  104       500         2000  measured
        5    -       500         1000  failed: it couldn't be started

    """
}

test "with no baseline, overshoots are shown and nothing is judged" {
  results = [unmeasured(1, 1, :failed("two\nlines")), measured(2, 500, 1000, [9000])]
  expect verdict(results) == :incomplete
  expect render(results) == """
    Probes: 1 measured, 1 failed, 0 killed
    Baseline delay: unknown, since no probe without slack was measured
    Late wakeups: unknown

    Overshoot by slack
    slack_ns  probes  wakeups  min_ns  median_ns  p99_ns  max_ns  late
           1     0/1        0       -          -       -       -     -
         500     1/1        1    9000       9000    9000    9000     -

    Probes
    probe  pid  slack_ns  interval_ns  outcome
        1  101         1         1000  failed: two�lines
        2  102       500         1000  measured

    """
}

test "one nanosecond decides the verdict" {
  baseline = measured(1, 1, 1000, [95])
  expect verdict([baseline, measured(2, 500, 1000, [595])]) == :on_time
  expect verdict([baseline, measured(2, 500, 1000, [596])]) == :late
}

test "a sweep with no baseline doesn't pass, even if every probe was measured" {
  expect verdict([]) == :incomplete
  expect verdict([measured(1, 500, 1000, [5])]) == :incomplete
}

test "percentiles go by nearest rank" {
  overshoots = List.filled_by(200, at => Overshoot(at + 1))
  expect [50, 99, 100].map(percent => percentile(overshoots, percent)) == [100, 198, 200]
}

// Small numbers, so that wakeups often land right at their limit.
type Small = Int where 0 <= it <= 12
type SmallSlack = Int where 1 <= it <= 3
data Drawn { slack: SmallSlack, overshoots: List<Small> }

// The first few words of each row of a section.
fn rows_under(title: Str, report: Str, columns: Int) -> List<Text> {
  body = report.cut_text("\n{title}\n").1 else return []
  body.cut_text("\n\n").0.lines()[1..].map(line => line.words().list()[..columns].join(" "))
}

// The least overshoot that at least this share of them don't exceed.
fn nearest_rank(overshoots: [Small], percent: Int) -> Int {
  var rank = 0
  while overshoots.count(nanos => nanos <= rank) * 100 < overshoots.size * percent { rank += 1 }
  rank
}

fn expected_slack_rows(drawn: [Drawn], delay: Small?) -> List<Text> {
  var rows = List<Text>()
  for slack in 1..=3 {
    group = drawn.filter(each => each.slack == slack)
    if group.is_empty() { continue }

    all = group.flat_map(each => each.overshoots)
    counts = "{slack} {group.count(each => not each.overshoots.is_empty())}/{group.size} {all.size}"
    if all.min() is some(least) and all.max() is some(most) {
      late = delay.map(known => "{all.count(nanos => nanos > slack + known)}") else "-"
      rows.push("{counts} {least} {nearest_rank(all, 50)} {nearest_rank(all, 99)} {most} {late}")
    } else {
      rows.push("{counts} - - - - -")
    }
  }

  rows
}

// Compares the printed lists with a plain reading of the spec, and returns how many were late.
fn check_lists(drawn: [Drawn]) -> Int {
  var results = List<ProbeResult>(), probes = List<Text>(), late = List<Text>()
  delay = drawn.filter(each => each.slack == 1).flat_map(each => each.overshoots).max()
  for index, each in drawn {
    number = index + 1
    results.push(drawn_result(number, each.slack, 1000 * number, each.overshoots))
    probes.push("{number}")
    for at, nanos in each.overshoots {
      if delay is some(known) and nanos > each.slack + known {
        late.push("{number} {each.slack} {1000 * number} {at + 1} {nanos}")
      }
    }
  }

  report = render(results)
  expect rows_under("Late wakeups", report, 5) == late
  expect rows_under("Probes", report, 1) == probes
  expect rows_under("Overshoot by slack", report, 8) == expected_slack_rows(drawn, delay)
  late.size
}

test "the printed lists match a plain reading of the spec" (drawn: List<Drawn>) {
  _ = check_lists(drawn)
}

test "long lists are printed in full" {
  baseline = Drawn { slack: 1, overshoots: [0] }
  often_late = Drawn { slack: 2, overshoots: List.filled(9000, Small(3)) }
  once_late = Drawn { slack: 3, overshoots: [3, 4] }
  expect check_lists([baseline, often_late] + List.filled(3000, once_late)) == 12_000
}

test "the median, the 99th percentile and the largest each have their own column" {
  report = render([measured(1, 1, 1000, List.filled_by(1000, at => 1000 - at))])
  expect rows_under("Overshoot by slack", report, 8) == ["1 1/1 1000 1 500 990 1000 0"]
}

test "one interval is judged by the whole sweep's baseline delay" {
  results = [
    measured(1, 1, 1000, [95]),
    measured(2, 500, 1000, [9000]),
    measured(3, 1, 2000, [10]),
    measured(4, 500, 2000, [595, 596]),
  ]

  expect render(results, 2000) == """
    Interval: 2000 ns, 2 of 4 probes
    Probes: 2 measured, 0 failed, 0 killed
    Baseline delay: 95 ns, the largest overshoot with no slack (1 ns)
    Late wakeups: 1

    Overshoot by slack
    slack_ns  probes  wakeups  min_ns  median_ns  p99_ns  max_ns  late
           1     1/1        1      10         10      10      10     0
         500     1/1        2     595        595     596     596     1

    Late wakeups
    probe  slack_ns  interval_ns  wakeup  overshoot_ns  excess_ns
        4       500         2000       2           596          1

    Probes
    probe  pid  slack_ns  interval_ns  outcome
        3  103         1         2000  measured
        4  104       500         2000  measured

    """
}

test "an interval with no measured baseline probe of its own is still judged" {
  others = [unmeasured(1, 1, killed_at(1s)), measured(2, 1, 3000, [95])]
  expect verdict(others + [measured(3, 500, 2000, [595])], 2000) == :on_time
  expect verdict(others + [measured(3, 500, 2000, [596])], 2000) == :late
  expect verdict(others, 1000) == :incomplete
}

test "with no baseline at any interval, one interval isn't judged" {
  results = [unmeasured(1, 1, killed_at(1s)), measured(2, 500, 2000, [9000])]
  expect verdict(results, 2000) == :incomplete
  expect render(results, 2000).starts_with("""
    Interval: 2000 ns, 1 of 2 probes
    Probes: 1 measured, 0 failed, 0 killed
    Baseline delay: unknown, since no probe without slack was measured
    Late wakeups: unknown
    """)
}

type Micros = Int where 1 <= it <= 3

test "one interval has just its own rows of the whole report" (drawn: List<(Micros, Drawn)>) {
  results = List.filled_by(drawn.size, at => {
    (micros, probe) = drawn[at]
    drawn_result(at + 1, probe.slack, 1000 * micros, probe.overshoots)
  })

  whole = render(results)
  delay = drawn.filter(each => each.1.slack == 1).flat_map(each => each.1.overshoots).max()
  for micros in 1..=3 {
    interval = Interval(1000 * micros)
    own = drawn.filter(each => each.0 == micros).map(each => each.1)
    killed = own.count(each => each.overshoots.is_empty())
    late = rows_under("Late wakeups", whole, 6).filter(row => row.words().get(2) == "{interval}")
    probes = rows_under("Probes", whole, 5).filter(row => row.words().get(3) == "{interval}")

    report = render(results, interval)
    expect report.lines()[..4] == [
      "Interval: {interval} ns, {own.size} of {drawn.size} probes",
      "Probes: {own.size - killed} measured, 0 failed, {killed} killed",
      whole.lines()[1],
      if delay is none { "Late wakeups: unknown" } else { "Late wakeups: {late.size}" },
    ]

    expect rows_under("Overshoot by slack", report, 8) == expected_slack_rows(own, delay)
    expect rows_under("Late wakeups", report, 6) == late
    expect rows_under("Probes", report, 5) == probes

    judged: Verdict = if late.is_empty() { :on_time } else { :late }
    expect verdict(results, interval)
      == if killed > 0 or delay is none { :incomplete } else { judged }
  }
}
