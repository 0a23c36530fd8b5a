// A baseline probe can't tell the runner's lock from another program's on the same byte. That can
// cost it its measurement in two ways, and its reason then names the lock:
//
// - It's locked out if the runner can't take its lock, and is refused before it sleeps.
// - It's locked in if the other lock outlasts the runner's, so that it sleeps on until it's killed.
part of sweep

const other_lock_reason = "another program has locked /proc/version"

// What came of the runner's attempt to take its lock.
type Hold = held(SweepLock) | locked_out | failed

// Without the lock, each baseline probe fails, and the others are still measured.
fn hold_lock() -> Hold {
  lock = sweep_lock.hold(Process.pid()) catch e {
    if e.reason is :busy { return :locked_out }
    logging.warn("the baseline won't be measured", [("reason", "{e}")])
    return :failed
  }

  :held(lock)
}

// The baseline probes would stop whenever the other program's lock went.
fn Fleet.refuse_locked_out(edit self, hold: Hold) {
  claim only_granted_advance(old @launched, @launched)

  if hold is not :locked_out { return }
  for key in 0..@launched.size {
    if @launched[key].probe.is_baseline() and @launched[key].pid is some(pid) {
      @refuse(key, pid, other_lock_reason)
    }
  }
}

// If a baseline probe that's due to stop begins an extra sleep after this, it will run out of time.
fn Launched.last_chance(self) -> MonotonicTime? {
  if @stage is not :stopping or not @is_timed() or protocol.after_planned(@output) is none {
    return none
  }

  (try @deadline) - duration_of(@probe.interval)
}

// The runner has let go of its own lock by now. This is false if the file can't be looked at.
fn has_other_lock() -> Bool {
  sweep_lock.open(Process.pid()).is_held() catch _ { false }
}

// Looks for a lock from each probe's last chance on. Returns when the next such chance comes.
fn Fleet.look_for_other_lock(edit self, now: MonotonicTime) -> MonotonicTime {
  claim only_news_differs(old @launched, @launched)

  chances = @launched.filter_map(each => each.last_chance())
  if chances.any(chance => chance <= now) and has_other_lock() {
    for edit each in @launched {
      if each.last_chance() is some(chance) and chance <= now { each.met_other_lock = true }
    }
  }

  chances.filter(chance => chance > now).min() else MonotonicTime.distant_future()
}

// A probe that got as far as its report did stop, whatever lock it met.
fn Launched.is_locked_in(self) -> Bool { @met_other_lock and @stage is :stopping }
