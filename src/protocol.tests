test "a report is read to the nanosecond" {
  expect parse_report("ready\ndone\n5 1006\n1010 2013\n", 2)
    == [Sleep { began: 5, woke: 1006 }, Sleep { began: 1010, woke: 2013 }]
}

test "a report that's cut short anywhere is refused" {
  whole = "ready\ndone\n5 1006\n1010 2013\n"
  expect parse_report(whole[..each(0..whole.size)], 2) is none
}

test "a baseline probe's report has its extra wakeups too, and all of them" {
  whole = "ready\ndone\nstopped 1\n5 1006\n1010 2013\n"
  expect parse_report(whole, 1, is_baseline: true)
    == [Sleep { began: 5, woke: 1006 }, Sleep { began: 1010, woke: 2013 }]
  expect parse_report(whole[..each(0..whole.size)], 1, is_baseline: true) is none
  expect parse_report(whole, 1) is none
}

test "a baseline probe's report is refused unless it counts its extra wakeups" {
  stopped = each("", "stopped\n", "stopped 1\n", "stopped -1\n", "stopped x\n")
  expect parse_report("ready\ndone\n{stopped}5 1006\n", each(1, 2), is_baseline: true) is none
}

test "a damaged report is refused" {
  output = each(
    "5 1006\n",
    "ready\n5 1006\n",
    "ready\ndone\n5\n",
    "ready\ndone\n5 soon\n",
    "ready\ndone\n-5 1006\n",
    "ready\ndone\n5 1006 7\n",
    "ready\ndone\n5 9223372036854775807\n",
    "ready\ndone\n5 1006\n1010 2013\n",
  )

  expect parse_report(output, 1) is none
}

test "any clock readings are read back as they were" (first: Sleep, rest: List<Sleep>) {
  sleeps = [first] + rest
  lines = sleeps.map(sleep => "{sleep.began} {sleep.woke}\n").join("")
  expect parse_report("ready\ndone\n" + lines, sleeps.size) == sleeps
}
