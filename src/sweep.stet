// Runs the probes in step: all of them start, then all sleep, and then all report. Starting and
// ending a process takes far longer than a wakeup, and would otherwise be measured as delay.
part sweep/launched, sweep/fleet, sweep/timeouts, sweep/other_lock

import children { Children }
import exec
import logging
import net { Net }
import settings
import tasks
import unix { Process, ProcessControl }
import ./plan { Probe }
import ./protocol
import ./results { Outcome, ProbeResult, as_shown }
import ./slack { SlackEntry }
import ./slack_syscalls { OwnThread }
import ./sweep_lock { SweepLock }
import ./units { duration_of }

// Linux's default. The runner's own waits could otherwise end late by whatever slack it inherited.
const own_slack = 50_000

type Priority = Int where -20 <= it <= 19

// Returns once each probe has finished its stage, ended or been killed at its timeout.
fn Fleet.finish_stage(edit self) {
  claim only_news_differs(old @launched, @launched)

  while @launched.any(each => each.is_busy()) { @watch() }
}

// The line that releases a probe is only queued here. The next wait sends them all together.
fn Fleet.release(edit self, key: Int) {
  // A probe is only told to go once its own process has been granted its own slack.
  claim before Children.send(_, _, _) {
    was_granted(old @launched[key].pid, old @launched[key].probe.slack)
  }

  claim (@launched[key].stage is :sleeping) == (slack.grant returned _)
  claim @launched[key].stage is :sleeping | :refused(_)

  pid = @launched[key].pid else panic("a probe that is ready has started")
  slack.grant(pid, @launched[key].probe.slack) catch refusal {
    return @refuse(key, pid, refusal.describe())
  }

  // If the probe has died, this goes nowhere, and its exit status tells why.
  _ = @children.send(key, protocol.go_line)
  @launched[key].begin(:sleeping)
}

fn Fleet.ask_for_report(edit self, key: Int) {
  // Another program may have changed its slack, so it only reports if that's still in place.
  claim before Children.close(_, _) {
    was_confirmed(old @launched[key].pid, old @launched[key].probe.slack)
  }

  claim @launched[key].stage is not :reporting
    or was_confirmed(old @launched[key].pid, old @launched[key].probe.slack)

  pid = @launched[key].pid else panic("a probe that has slept has started")
  slack.confirm(pid, @launched[key].probe.slack) catch refusal {
    return @refuse(key, pid, "after its sleeps, {refusal.describe()}")
  }

  @children.close(key)
  @launched[key].begin(:reporting)
}

spec fn is_released(each: Launched) -> Bool { each.stage is :sleeping | :stopping | :reporting }

// These are the same probes, and any that has been released meanwhile was granted its slack.
spec fn only_granted_advance(earlier: [Launched], later: [Launched]) -> Bool {
  earlier.size == later.size and every at in 0..later.size {
    later[at].probe == earlier[at].probe
      and later[at].pid == earlier[at].pid
      and (is_released(earlier[at])
        or not is_released(later[at])
        or was_granted(later[at].pid, later[at].probe.slack))
  }
}

spec fn only_granted_released(launched: [Launched]) -> Bool {
  every each in launched {
    not is_released(each) or was_granted(each.pid, each.probe.slack)
  }
}

spec fn was_granted(pid: Int?, nanos: Int) -> Bool {
  any slack.grant(target, granted) returned _ { target == pid and granted == nanos }
}

spec fn was_confirmed(pid: Int?, nanos: Int) -> Bool {
  any slack.confirm(target, held) returned _ { target == pid and held == nanos }
}

spec fn only_own_slacks_written(launched: [Launched]) -> Bool {
  every SlackEntry.write(pid, nanos) returned _ {
    any each in launched { each.pid == pid and each.probe.slack == nanos }
  }
}

fn launch_all(probes: [Probe]) -> Fleet {
  claim result.launched.size == probes.size
  claim every at in 0..probes.size {
    result.launched[at].probe == probes[at] and not is_released(result.launched[at])
  }

  var fleet = Fleet { children: Children<Int>.new(max_queued_bytes: protocol.go_line.size) }

  // A plan may use up every descriptor. Holding two back until this returns leaves some for /proc,
  // so that the probes that did start can still be measured.
  _spare = Exec.pipe()

  for probe in probes { fleet.launch(probe) }
  fleet.finish_stage()
  fleet
}

// Each probe with slack that was released has said that it's done, has ended or has been killed.
spec fn slack_is_over(launched: [Launched]) -> Bool {
  every each in launched {
    each.probe.slack == 1
      or each.stage is not :sleeping
      or each.output.starts_with("ready\ndone\n")
      or each.status is not none
      or each.is_killed
  }
}

fn Fleet.release_all(edit self) {
  claim slack_is_over(@launched)
  claim only_granted_advance(old @launched, @launched)
  claim only_own_slacks_written(@launched)

  // Nothing waits for a child in this loop, so no pid can be freed and given to another process.
  for key in 0..@launched.size {
    if @launched[key].is_waiting() { @release(key) }
  }

  while @launched.any(each => each.sleeps_with_slack()) { @watch() }
}

// If no probe with slack was released, "go" is still queued, so there will be no extra sleep.
fn Fleet.stop_baseline(edit self, take hold: Hold) {
  proved require slack_is_over(@launched)
  claim only_granted_advance(old @launched, @launched)

  _ = take hold

  // This keeps the deadline of one that's still in its planned sleeps, which `begin` would drop.
  for edit each in @launched {
    if each.probe.is_baseline() and each.stage is :sleeping { each.stage = :stopping }
  }

  @finish_stage()
}

fn Fleet.gather_reports(edit self) {
  claim only_granted_advance(old @launched, @launched)

  for key in 0..@launched.size {
    if @launched[key].stage is :sleeping | :stopping and @launched[key].is_waiting() {
      @ask_for_report(key)
    }
  }

  @finish_stage()
}

fn Fleet.results(self) -> List<ProbeResult> {
  claim result.size == @launched.size
  claim every at in 0..@launched.size {
    result[at].probe == @launched[at].probe.label()
      and result[at].pid == @launched[at].pid
      and (result[at].outcome is not :measured(_) or is_released(@launched[at]))
  }

  @launched.map(each => ProbeResult {
    probe: each.probe.label(),
    pid: each.pid,
    outcome: each.outcome(),
  })
}

// Baseline probes can fill every CPU until they're stopped, and would starve the runner that has to
// stop them. Returns the priority that it had. Without CAP_SYS_NICE this does nothing, but then no
// probe is released either.
fn raise_priority() -> Priority? {
  :ok(usual) = Process.priority() else return none
  _ = ProcessControl.nice(-20)
  Priority.of(usual)
}

pub fn run(probes: [Probe]) -> List<ProbeResult> {
  // Each probe has one result, in the plan's order.
  claim result.size == probes.size
  claim every at in 0..probes.size { result[at].probe == probes[at].label() }

  // A probe whose slack wasn't granted is never measured.
  claim every each in result {
    each.outcome is not :measured(_) or was_granted(each.pid, each.probe.slack)
  }

  // A slack stays in place once it's granted. All that's ever written to a process's entry is the
  // slack that its result shows.
  claim every SlackEntry.write(pid, nanos) returned _ {
    any each in result { each.pid == pid and each.probe.slack == nanos }
  }

  // Every wait for a probe comes after the runner has dropped the slack that it inherited.
  claim before launch_all(_) { OwnThread.set_timer_slack(own_slack) called }

  claim never uses Children.send except [Fleet.release]
  claim never uses Children.close except [Fleet.ask_for_report]
  claim never uses Children.set_time_limit

  OwnThread.set_timer_slack(own_slack)
  hold = hold_lock()
  var fleet = launch_all(probes)
  fleet.refuse_locked_out(hold)
  prove only_granted_released(fleet.launched)

  // This comes after the launch, so that the probes don't inherit it.
  usual_priority = raise_priority()
  fleet.release_all()
  prove only_granted_released(fleet.launched)
  fleet.stop_baseline(hold)
  prove only_granted_released(fleet.launched)
  if usual_priority is some(usual) { _ = ProcessControl.nice(usual) }

  fleet.gather_reports()
  prove only_granted_released(fleet.launched)
  fleet.results()
}
