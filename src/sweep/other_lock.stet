// What happens when another program has locked the byte that's meant for the runner's lock.
part of sweep

// It's taken if another program has it to itself.
type Hold = held(SweepLock) | taken | failed

// Without the lock, each baseline probe fails, and the others are still measured.
fn hold_lock() -> Hold {
  lock = sweep_lock.hold(Process.pid()) catch e {
    if e.reason is :busy { return :taken }
    logging.warn("the baseline won't be measured", [("reason", "{e}")])
    return :failed
  }

  :held(lock)
}

// They would take the other program's lock for the runner's, and stop whenever that one goes.
fn Fleet.refuse_baseline(edit self) {
  claim only_granted_advance(old @launched, @launched)

  for key in 0..@launched.size {
    if @launched[key].probe.is_baseline() and @launched[key].pid is some(pid) {
      @refuse(key, pid, sweep_lock.taken_reason)
    }
  }
}

// If a baseline probe that's due to stop begins an extra sleep after this, it will run out of time.
fn Launched.last_chance(self) -> MonotonicTime? {
  if @stage is not :stopping or not @is_timed() or protocol.after_planned(@output) is none {
    return none
  }

  (try @deadline) - @probe.interval / 1000 * 1us
}

// A baseline probe can't tell another program's lock from the runner's, and sleeps on. So the
// runner looks for one from each probe's last chance on. Returns when the next such chance comes.
fn Fleet.look_for_other_lock(edit self, now: MonotonicTime) -> MonotonicTime {
  claim only_news_differs(old @launched, @launched)

  chances = @launched.filter_map(each => each.last_chance())
  if chances.any(chance => chance <= now) and sweep_lock.is_taken(Process.pid()) {
    for edit each in @launched {
      if each.last_chance() is some(chance) and chance <= now { each.is_held_up = true }
    }
  }

  chances.filter(chance => chance > now).min() else MonotonicTime.distant_future()
}
