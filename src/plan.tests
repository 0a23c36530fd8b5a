fn pairs(source: Str) -> List<(Int, Int)> {
  parse(source).map(probe => (Int(probe.slack), Int(probe.interval)))
}

fn refusal(source: Str) -> Text {
  _ = parse(source) catch e { return "{e}" }
  panic("the plan was accepted")
}

test "every slack meets every interval, beside a baseline" {
  expect pairs(`{"slacks": ["50us", "1.5ms"], "intervals": ["1ms", "2s"]}`) == [
    (1, 1_000_000),
    (50_000, 1_000_000),
    (1_500_000, 1_000_000),
    (1, 2_000_000_000),
    (50_000, 2_000_000_000),
    (1_500_000, 2_000_000_000),
  ]
}

test "a slack of 0 is the baseline, and a repeated value counts once" {
  expect pairs(`{"slacks": ["7ns", "0", "1ns", "7ns"], "intervals": ["1ms", "1000us"]}`)
    == [(1, 1_000_000), (7, 1_000_000)]
}

test "repeats take turns, and are numbered in order" {
  source = `{"slacks": ["9ns"], "intervals": ["1us"], "probes": 2, "wakeups": 5, "timeout": "3s"}`
  probe = Probe { number: 1, slack: 1, interval: 1000, wakeups: 5, timeout: 3s }
  expect parse(source) == [
    probe,
    Probe { ..probe, number: 2, slack: 9 },
    Probe { ..probe, number: 3 },
    Probe { ..probe, number: 4, slack: 9 },
  ]
}

test "a large plan has as many probes of each pair, and no number twice" {
  probes = parse(`{"slacks": ["2ns", "3s"], "intervals": ["1us", "5s"], "probes": 11000}`)
  expect probes.map(probe => probe.number) == List.filled_by(66_000, at => at + 1)
  for slack in [1, 2, 3_000_000_000] {
    for interval in [1000, 5_000_000_000] {
      expect probes.count(probe => probe.slack == slack and probe.interval == interval) == 11_000
    }
  }
}

test "the default timeout leaves room for every sleep and its slack" {
  expect parse(`{"slacks": ["1s"], "intervals": ["2s"]}`)[1].timeout == 610.2s
}

test "the default timeout leaves room for delays that are far longer than the interval" {
  wakeups = 10_000_000
  probes = parse(`{"slacks": [], "intervals": ["1us"], "wakeups": 10000000}`)
  expect probes[0].timeout > 1ms * wakeups
}

test "the longest plan doesn't overflow its timeout" {
  longest = `["277777h"]`
  source = "\{\"slacks\": {longest}, \"intervals\": {longest}, \"wakeups\": {Int.max_value()}}"
  expect parse(source).all(probe => probe.timeout > 277_777h)
}

test "a slack or an interval that can't be used is refused" {
  expect refusal(`{"slacks": [` + each(`"-1ns"`, `"300000h"`) + `], "intervals": ["1ms"]}`)
    == `"slacks[0]": must be from 0 to 31 years`
  expect refusal(`{"slacks": ["50"], "intervals": ["1ms"]}`)
    == `"slacks[0]": needs a number and a unit, which is ns, us, ms, s, m or h`
  expect refusal(`{"slacks": [], "intervals": []}`) == `"intervals": can't be empty`
  expect refusal(`{"slacks": [], "intervals": ["0"]}`)
    == `"intervals[0]": must be from 1us to 31 years`
  expect refusal(`{"slacks": [], "intervals": ["1500ns"]}`)
    == `"intervals[0]": must be a whole number of microseconds`
}

fn refusal_of_field(field: Str) -> Text {
  refusal(`{"slacks": ["1ms"], "intervals": ["1ms"], ` + field + "}")
}

test "a bad count, a bad timeout or a misspelled name is refused" {
  expect refusal_of_field(`"probes": 0`) == `"probes": must be at least 1`
  expect refusal_of_field(`"probes": 2097153`) == "it calls for more processes than Linux can run"
  expect refusal_of_field(`"wakeups": 0`) == `"wakeups": must be at least 1`
  expect refusal_of_field(`"timeout": "0"`) == `"timeout": must be at least 1ms`
  expect refusal_of_field(`"wakeup": 5`).ends_with("Did you mean wakeups?")
}

test "an interval or a timeout right at its limit is accepted, and the next one isn't" {
  expect pairs(`{"slacks": [], "intervals": ["1000000000s"]}`) == [(1, 1_000_000_000_000_000_000)]
  expect refusal(`{"slacks": [], "intervals": ["1000000000000001us"]}`)
    == `"intervals[0]": must be from 1us to 31 years`
  expect parse(`{"slacks": [], "intervals": ["1us"], "timeout": "1ms"}`)[0].timeout == 1ms
  expect refusal_of_field(`"timeout": "999999ns"`) == `"timeout": must be at least 1ms`
}

test "a slack right at its limit is accepted, and the next one isn't" {
  expect pairs(`{"slacks": ["1000000000s"], "intervals": ["1us"]}`)
    == [(1, 1000), (1_000_000_000_000_000_000, 1000)]
  expect refusal(`{"slacks": ["1000000000000000001ns"], "intervals": ["1us"]}`)
    == `"slacks[0]": must be from 0 to 31 years`
}

test "a plan may have as many probes as Linux has pids, over all its slacks and intervals" {
  start = `{"slacks": ["2ns"], "intervals": ["1us", "2us"], "probes": `
  expect parse(start + "1048576}").size == 4_194_304
  expect refusal(start + "1048577}") == "it calls for more processes than Linux can run"
}

// Each piece is a number and what follows it.
table Amount | text: Str {
  nothing    | ""
  zero       | "0"
  twenty     | "20"
  fraction   | "1.5"
  negative   | "-1"
  enormous   | "99999999999999999999"
}

table Suffix | text: Str {
  nothing    | ""
  nanos      | "ns"
  millis     | "ms"
  hours      | "h"
  days       | "d"
  space      | " "
}

type Pieces = List<(Amount, Suffix)> where it.size <= 2

// What's wrong with this time in that field, by README.md and NOTES.md.
fn complaint_about(time: Str, field: Str) -> Str? {
  nanos = NanoDuration.parse(time).ns catch e {
    return match e {
      :malformed => "needs a number and a unit, which is ns, us, ms, s, m or h"
      :too_large => "is too large"
    }
  }

  match field {
    "slacks[0]" if nanos < 0 or nanos > max_nanos => "must be from 0 to 31 years"
    "intervals[0]" if nanos < 1000 or nanos > max_nanos => "must be from 1us to 31 years"
    "intervals[0]" if nanos % 1000 != 0 => "must be a whole number of microseconds"
    "timeout" if nanos < 1_000_000 => "must be at least 1ms"
    else => none
  }
}

test "any time is either accepted, or refused by name with what's wrong" (pieces: Pieces) {
  time = pieces.map(piece => "{piece.0.text}{piece.1.text}").join("")
  (field, form) = each(
    ("slacks[0]", `{"slacks": ["T"], "intervals": ["1ms"]}`),
    ("intervals[0]", `{"slacks": [], "intervals": ["T"]}`),
    ("timeout", `{"slacks": [], "intervals": ["1ms"], "timeout": "T"}`),
  )

  source = form.replace("T", time)
  if complaint_about(time, field) is some(complaint) {
    expect refusal(source) == "\"{field}\": {complaint}"
  } else {
    expect parse(source) succeeds
  }
}
