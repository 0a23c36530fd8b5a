import ./results { Label, Outcome, ProbeResult }
import ./slack { SlackEntry }
import ./units { Interval, Slack, Sleep }

// Every process's /proc entry. The lists say what goes wrong, by the slack that's written.
pub shared type FakeEntries {
  pub slacks: Map<Int, Int> = Map(),
  pub denied: List<Int> = [],
  pub ignored: List<Int> = [],
  pub unreadable: List<Int> = [],
}

pub const default_slack = 50_000

pub FakeEntries is SlackEntry {
  fn write(edit self, pid: Int, nanos: Slack) -> SlackEntry.write {
    if @denied.has(nanos) { return :failed("not permitted") }
    if not @ignored.has(nanos) { @slacks[pid] = nanos }
    :done
  }

  fn read(self, pid: Int) -> SlackEntry.read {
    slack = @slacks.get(pid) else default_slack
    if @unreadable.has(slack) { :failed("access is denied") } else { :holds(slack) }
  }
}

// Another program, which reads and changes slacks behind the runner's back.
pub port Meddler {
  peek(pid: Int) -> Int
  overwrite(pid: Int, nanos: Slack)
}

pub FakeEntries is Meddler {
  fn peek(self, pid: Int) -> Int { @slacks.get(pid) else default_slack }
  fn overwrite(edit self, pid: Int, nanos: Slack) { @slacks[pid] = nanos }
}

pub fn killed_at(timeout: Duration) -> Outcome { :killed("at its timeout of {timeout}") }

// The result of a probe whose wakeups overshot by these amounts.
pub fn measured(number: Int, slack: Slack, interval: Interval, overshoots: [Int]) -> ProbeResult {
  var sleeps = List<Sleep>(), now = 1_000_000_007
  for nanos in overshoots {
    sleeps.push(Sleep { began: now, woke: now + interval + nanos })
    now += interval + nanos + 90
  }

  probe = Label { number, slack, interval }
  ProbeResult { probe, pid: 100 + number, outcome: :measured(sleeps) }
}

pub fn unmeasured(number: Int, slack: Slack, take outcome: Outcome) -> ProbeResult {
  ProbeResult { ..measured(number, slack, 1000, [0]), outcome }
}

// The result of a probe whose overshoots were drawn. One that was drawn with none was killed.
pub fn drawn_result(
  number: Int,
  slack: Slack,
  interval: Interval,
  overshoots: [Int],
) -> ProbeResult {
  result = measured(number, slack, interval, overshoots)
  if overshoots.is_empty() { ProbeResult { ..result, outcome: killed_at(1s) } } else { result }
}
