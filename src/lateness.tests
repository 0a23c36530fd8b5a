import ./fakes { killed_at, measured, unmeasured }

expect overshoot(Sleep { began: 7, woke: 2010 }, 2000) == 3
expect overshoot(Sleep { began: 7, woke: 2006 }, 2000) == -1

test "the baseline is the worst wakeup with no slack, at any interval" {
  results = [
    measured(1, 1, 1000, [40, 70]),
    measured(2, 2, 1000, [900]),
    measured(3, 1, 5000, [95, 10]),
    unmeasured(4, 1, killed_at(5s)),
  ]

  expect baseline_delay(results) == 95
}

test "without a measured baseline probe, there's no baseline" {
  expect baseline_delay([]) is none
  expect baseline_delay([unmeasured(1, 1, :failed("no")), measured(2, 50, 1000, [9])]) is none
}

test "a wakeup right at the limit isn't late, and one a nanosecond after it is" {
  expect late_wakeups(measured(1, 500, 1000, [595, 596, 594, -3, 9000]), 95) == [1, 4]
}

test "the largest slack and delay don't overflow" {
  expect late_wakeups(measured(1, units.max_nanos, 1000, [1 << 61]), 1 << 62).is_empty()
}
