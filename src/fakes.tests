import ./slack { SlackEntry }
import ./units { Slack }

// Every process's /proc entry. The lists say what goes wrong, by the slack that's written.
pub shared type FakeEntries {
  pub slacks: Map<Int, Int> = Map(),
  pub denied: List<Int> = [],
  pub ignored: List<Int> = [],
  pub unreadable: List<Int> = [],
}

pub const default_slack = 50_000

pub FakeEntries is SlackEntry {
  fn write(edit self, pid: Int, nanos: Slack) -> SlackEntry.write {
    if @denied.has(nanos) { return :failed("not permitted") }
    if not @ignored.has(nanos) { @slacks[pid] = nanos }
    :done
  }

  fn read(self, pid: Int) -> SlackEntry.read {
    slack = @slacks.get(pid) else default_slack
    if @unreadable.has(slack) { :failed("access is denied") } else { :holds(slack) }
  }
}
