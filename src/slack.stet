// Sets another process's timer slack, and makes sure that it took.
import io
import ./slack_syscalls { ProcFile }
import ./units { Slack }

// A process's entry /proc/PID/timerslack_ns.
pub port SlackEntry {
  write(pid: Int, nanos: Slack) within forever -> done | failed(Text)
  read(pid: Int) within forever -> holds(Int) | real_time | failed(Text)
}

pub data Procfs {}

default SlackEntry = Procfs {}

pub Procfs is SlackEntry {
  fn write(self, pid: Int, nanos: Slack) -> SlackEntry.write {
    claim before ProcFile.write_timer_slack(target, written) { target == pid and written == nanos }
    claim (result is :done) == (ProcFile.write_timer_slack returned _)
    claim before ProcFile.write_timer_slack(_, _) { has_own_pids returned true }

    is_ours = has_own_pids() catch e { return :failed("{e}") }
    if not is_ours { return :failed("/proc belongs to another pid namespace") }

    ProcFile.write_timer_slack(pid, nanos) catch e { return :failed(e.message) }
    :done
  }

  fn read(self, pid: Int) -> SlackEntry.read {
    text = io.read_text("/proc/{pid}/timerslack_ns") catch e { return :failed("{e.reason}") }
    nanos = text.trim().to_int() else return :failed("it isn't a number")

    // A real-time process sleeps with no slack. Newer kernels show that as 0, but older ones show
    // whatever was written.
    stat = io.read("/proc/{pid}/stat") catch e { return :failed("{e.reason}") }
    policy = scheduling_policy(stat) else return :failed("its scheduling policy is unknown")
    if real_time_policies.has(policy) { :real_time } else { :holds(nanos) }
  }
}

// Whether /proc numbers processes as this one does. If not, /proc/PID is a stranger's. NSpid has a
// pid for each namespace from that of /proc down to ours, and is missing if the kernel has none.
fn has_own_pids() -> Bool {
  status = io.read("/proc/self/status")
  pids = status.split('\n').filter_map(line => line.strip_prefix("NSpid:"))
  pids.all(listed => listed.words().count() == 1)
}

const real_time_policies = [1, 2, 6]  // SCHED_FIFO, SCHED_RR and SCHED_DEADLINE

// It's field 41 of /proc/PID/stat. Field 2 is a name in parentheses, which may hold anything.
fn scheduling_policy(stat: [u8]) -> Int? {
  from_third = try stat.cut_last(')').1
  (try from_third.words().get(41 - 3)).to_int()
}

pub type Refusal = not_written(Text) | not_read(Text) | differs(Int) | real_time

pub fn Refusal.describe(self) -> Text {
  match self {
    :not_written(reason) => "its slack couldn't be written: {reason}"
    :not_read(reason) => "its slack couldn't be read back: {reason}"
    :differs(found) => "its slack read back as {found} ns"
    :real_time => "it has a real-time scheduling policy, so Linux gives it no slack"
  }
}

// Fails unless the process has this slack now.
pub fn confirm(pid: Int, slack: Slack) {
  claim before SlackEntry.read(target) { target == pid }
  claim succeeds == (last SlackEntry.read returned :holds(found) and found == slack)

  match SlackEntry.read(pid) {
    :holds(found) => if found != slack { fail Refusal.differs(found) }
    :real_time => fail Refusal.real_time
    :failed(reason) => fail Refusal.not_read(reason)
    :timed_out | :canceled | :malformed => fail Refusal.not_read("the read didn't finish")
  }
}

// Linux may accept a write and ignore it, as it does for a real-time process. So only the value
// that is read back counts.
pub fn grant(pid: Int, slack: Slack) {
  claim before SlackEntry.write(target, nanos) { target == pid and nanos == slack }
  claim before SlackEntry.read(target) { target == pid and SlackEntry.write returned :done }
  claim succeeds == (last SlackEntry.read returned :holds(found) and found == slack)

  match SlackEntry.write(pid, slack) {
    :done => confirm(pid, slack)
    :failed(reason) => fail Refusal.not_written(reason)
    :timed_out | :canceled | :malformed => fail Refusal.not_written("the write didn't finish")
  }
}
