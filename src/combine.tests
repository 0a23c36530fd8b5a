import ./fakes { drawn_result, killed_at, measured, unmeasured }

// A sweep with this baseline delay, and one probe whose slack is 500.
fn sweep_of(delay: Int, overshoots: [Int]) -> Sweep {
  Sweep("", [measured(1, 1, 1000, [delay]), measured(2, 500, 1000, overshoots)])
}

test "each sweep is judged by its own baseline delay" {
  judgment = judge([sweep_of(10, [510, 511]), sweep_of(900, [511, 1400])])[1]
  expect judgment.late == 1 and judgment.verdict() == :sometimes
}

test "a slack is used in full by an overshoot that just reaches it" {
  expect judge([sweep_of(10, [499, 500, 501, -7])])[1].full == 2
}

test "two probes of one sweep don't confirm each other" {
  late = measured(2, 500, 1000, [9000])
  no_baseline = Sweep("", [unmeasured(1, 1, killed_at(1s)), late])
  judgment = judge([Sweep("", [measured(1, 1, 1000, [0]), late, late]), no_baseline])[1]
  expect (judgment.wakeups, judgment.late, judgment.late_sweeps, judgment.sweeps) == (2, 2, 1, 1)
  expect judgment.verdict() == :unknown
}

test "a verdict goes by how many sweeps had a late wakeup" {
  (late, on_time, verdict) = each(
    (0, 1, PairVerdict.unknown),
    (1, 0, PairVerdict.unknown),
    (2, 0, PairVerdict.late),
    (4, 1, PairVerdict.sometimes),
    (1, 4, PairVerdict.sometimes),
    (0, 2, PairVerdict.on_time),
  )

  sweeps = List.filled(late, sweep_of(0, [501, 501])) + List.filled(on_time, sweep_of(0, [500]))
  expect judge(sweeps)[1].verdict() == verdict
}

// Small numbers, so that pairs recur and wakeups often land right at a limit.
type Small = Int where -2 <= it <= 8
type OneToThree = Int where 1 <= it <= 3
type OneOrTwo = Int where 1 <= it <= 2

// One with no overshoots was killed.
data Drawn { slack: OneToThree, micros: OneOrTwo, overshoots: List<Small> }

fn results_of(drawn: [Drawn]) -> List<ProbeResult> {
  List.filled_by(drawn.size, at => {
    each = drawn[at]
    drawn_result(at + 1, each.slack, each.micros * 1000, each.overshoots)
  })
}

fn expected_judgment(sweeps: [List<Drawn>], slack: OneToThree, micros: OneOrTwo) -> Judgment {
  var all = List<Small>(), late = 0, judging = 0, late_sweeps = 0
  for sweep in sweeps {
    delay = sweep.filter(each => each.slack == 1).flat_map(each => each.overshoots).max()
    own = sweep
      .filter(each => each.slack == slack and each.micros == micros)
      .flat_map(each => each.overshoots)
    if delay is some(known) and not own.is_empty() {
      all.extend(own)
      judging += 1
      late += own.count(nanos => nanos > slack + known)
      if own.any(nanos => nanos > slack + known) { late_sweeps += 1 }
    }
  }

  median = all.filter(limit => all.count(nanos => nanos <= limit) * 2 >= all.size).min()
  Judgment {
    pair: (slack, micros * 1000),
    wakeups: all.size,
    median,
    max: all.max(),
    full: all.count(nanos => nanos >= slack),
    late,
    sweeps: judging,
    late_sweeps,
  }
}

test "the judgments match a plain reading of README.md" (sweeps: List<List<Drawn>>) {
  var expected = List<Judgment>()
  for slack in 1..=3 {
    for micros in 1..=2 {
      if sweeps.any(sweep => sweep.any(each => each.slack == slack and each.micros == micros)) {
        expected.push(expected_judgment(sweeps, slack, micros))
      }
    }
  }

  expect judge(sweeps.map(drawn => Sweep("", results_of(drawn)))) == expected
}
