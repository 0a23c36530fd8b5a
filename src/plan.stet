// A sweep plan, and the probes that it calls for.
import json { Json }
import time { NanoDuration }
import ./results { Label }
import ./units { Count, Interval, Slack, max_nanos, max_pid, no_slack }
import ./written_time { WrittenInterval, WrittenTime }

type PlannedSlack = WrittenTime where 0 <= it.nanos() <= max_nanos, "must be from 0 to 31 years"
type PlannedTimeout = WrittenTime where it.nanos() >= 1_000_000, "must be at least 1ms"
type PlannedIntervals = List<WrittenInterval> where not it.is_empty(), "can't be empty"

data Plan is Json {
  slacks: List<PlannedSlack>,
  intervals: PlannedIntervals,
  probes: Count = 1,  // for each pair of a slack and an interval
  wakeups: Count = 100,
  timeout: PlannedTimeout? = none,
}

pub data Probe {
  number: Int,  // counts from 1, in the order of launch
  slack: Slack,
  interval: Interval,
  wakeups: Count,
  timeout: Duration,  // counts from when it's released
}

pub fn Probe.is_baseline(self) -> Bool { @slack == no_slack }

pub fn Probe.label(self) -> Label {
  Label { number: @number, slack: @slack, interval: @interval }
}

pub data TooManyProbes {}

TooManyProbes is Shown {
  fn text(self) -> LogLine { "it calls for more processes than Linux can run" }
}

// Twice as long as the probe would take if every wakeup used all of its slack and was delayed by a
// millisecond, and then some.
fn default_timeout(slack: Slack, interval: Interval, wakeups: Count) -> Duration {
  longest_sleep = (interval + slack).ceil_div(1000) * 1us + 1ms
  longest_sleep * wakeups * 2 + 10s
}

// The baseline is always among them, and a planned slack of 0 is another name for it.
fn Plan.distinct_slacks(self) -> List<Slack> {
  var slacks = Set<Slack>()
  slacks.add(no_slack)
  for slack in @slacks {
    if slack.nanos() > 0 { slacks.add(slack.nanos()) }
  }

  slacks.keys()
}

fn Plan.distinct_intervals(self) -> List<Interval> {
  var intervals = Set<Interval>()
  for interval in @intervals { intervals.add(interval.nanos()) }
  intervals.keys()
}

// The slack varies fastest, so that no value's probes all start ahead of another's.
fn Plan.expand(self) -> List<Probe> {
  slacks = @distinct_slacks()
  intervals = @distinct_intervals()
  if @probes > max_pid / slacks.size / intervals.size { fail TooManyProbes {} }

  planned_timeout = @timeout.map(time => NanoDuration { ns: time.nanos() }.duration())
  var probes = List<Probe>()
  for _ in 0..@probes {
    for interval in intervals {
      for slack in slacks {
        timeout = planned_timeout else default_timeout(slack, interval, @wakeups)
        probes.push(Probe { number: probes.size + 1, slack, interval, wakeups: @wakeups, timeout })
      }
    }
  }

  probes
}

// Reads a plan's JSON, and returns the probes to launch.
pub fn parse(source: [u8]) -> List<Probe> {
  // Each probe has a number of its own.
  claim if succeeds {
    every at in 0..result.size { result[at].number == at + 1 }
  }

  json.decode_strict<Plan>(source).expand()
}
