const example = `
  {"probes": [
   {"pid": 71, "slack_ns": 1, "interval_ns": 1000, "sleeps": [[5000, 6300]]},
   {"pid": null, "slack_ns": 50, "interval_ns": 1000, "failed": "it couldn't be started"}]}
  `

fn refusal_of(source: Str) -> Text {
  _ = decode(source) catch e { return "{e}" }
  "accepted"
}

test "a sweep is read with its probes numbered in order" {
  expect decode(example) == [
    ProbeResult {
      probe: Label { number: 1, slack: 1, interval: 1000 },
      pid: 71,
      outcome: :measured([Sleep { began: 5000, woke: 6300 }]),
    },
    ProbeResult {
      probe: Label { number: 2, slack: 50, interval: 1000 },
      pid: none,
      outcome: :failed("it couldn't be started"),
    },
  ]
}

test "spacing and the order of names don't matter" {
  reordered = example.replace(`"pid": 71, `, "").replace("]]}", "]],\r\n\t\"pid\"  :71 }")
  expect decode(reordered) == decode(example)
}

test "a sweep that's cut short anywhere is refused" {
  expect decode(example[..each(0..example.size)]) fails json.Error { .. }
}

test "a file that isn't one sweep with probes is refused" {
  source = each("[]", "null", `{}`, `{"probes": []}`, `{"probes": null}`, example + example)
  expect decode(source) fails json.Error { .. }
}

test "a probe in another form is refused, and the reason says where" {
  (good, bad, place) = each(
    (`"pid": 71, `, "", `"probes[0]": needs a pid`),
    (`"pid": 71`, `"pid": "71"`, `"probes[0].pid"`),
    (`"pid": 71`, `"pid": 71, "pid": 71`, `"probes[0].pid"`),
    (`"pid": 71`, `"pid": 71, "wakeups": 1`, `"probes[0]"`),
    (`"slack_ns": 50, `, "", `"probes[1].slack_ns"`),
    (`, "sleeps": [[5000, 6300]]`, "", `"probes[0]": needs exactly one`),
    (`"sleeps"`, `"failed": "x", "sleeps"`, `"probes[0]": needs exactly one`),
    (`"sleeps"`, `"killed": "x", "sleeps"`, `"probes[0]": needs exactly one`),
    (`"sleeps"`, `"failed": "x", "killed": "x", "sleeps"`, `"probes[0]": needs exactly one`),
    (`"failed"`, `"killed": "x", "failed"`, `"probes[1]": needs exactly one`),
    (`"sleeps"`, `"failed": null, "sleeps"`, `"probes[0].failed"`),
    (`"failed"`, `"sleeps": null, "failed"`, `"probes[1].sleeps"`),
    ("[[5000, 6300]]", "[]", `"probes[0].sleeps": can't be empty`),
    ("[5000, 6300]", "[5000]", `"probes[0].sleeps[0]`),
    ("[5000, 6300]", "[5000, 6300, 7000]", `"probes[0].sleeps[0]`),
    ("6300", "6300.0", `"probes[0].sleeps[0][1]"`),
  )

  expect refusal_of(example.replace(good, bad)).starts_with(place)
}

test "a value at its limit is accepted, and the next one isn't" {
  (form, usual, last, next) = each(
    (`"slack_ns": N`, 50, 1, 0),
    (`"slack_ns": N`, 50, units.max_nanos, units.max_nanos + 1),
    (`"interval_ns": N`, 1000, 1000, 0),
    (`"interval_ns": N`, 1000, 2000, 2001),
    (`"interval_ns": N`, 1000, units.max_nanos, units.max_nanos + 1000),
    ("[N, ", 5000, 0, -1),
    ("[N, ", 5000, 6300, 6301),
    (", N]", 6300, 1 << 62, (1 << 62) + 1),
  )

  found = form.replace("N", "{usual}")
  expect refusal_of(example.replace(found, form.replace("N", "{last}"))) == "accepted"
  expect decode(example.replace(found, form.replace("N", "{next}"))) fails json.Error { .. }
}

test "any number is either accepted, or refused with what it must be" (number: Int) {
  (form, usual) =
    each((`"slack_ns": N`, 50), (`"interval_ns": N`, 1000), ("[N, ", 5000), (", N]", 6300))
  refusal = refusal_of(example.replace(form.replace("N", "{usual}"), form.replace("N", "{number}")))
  expect refusal == "accepted"
    or refusal.contains(`": must be `)
    or refusal.ends_with(`": has a wake time before its start`)
}

test "a sweep is written in the form that it's read in" {
  expect json.equals(encode(decode(example)), example)
}

data DrawnProbe { slack: Slack, interval: Interval, pid: Int?, outcome: Outcome }

test "any sweep is read back as it was" (first: DrawnProbe, rest: List<DrawnProbe>) {
  var results = List<ProbeResult>()
  for each in [first] + rest {
    probe = Label { number: results.size + 1, slack: each.slack, interval: each.interval }
    var outcome = copy each.outcome
    if outcome is :measured(drawn) {
      sleeps = drawn.map(s => Sleep { began: min(s.began, s.woke), woke: max(s.began, s.woke) })
      outcome = :measured(sleeps + [Sleep { began: 0, woke: 1 << 62 }])
    }

    results.push(ProbeResult { probe, pid: each.pid, outcome })
  }

  expect decode(encode(results)) == results
}

test "a sweep that would be refused isn't written" {
  var results = decode(example)
  results[0].outcome = :measured([Sleep { began: 5000, woke: 4999 }])
  expect encode(results) fails ClockWentBack {}
}
