// Kills the probes that take too long over a stage.
part of sweep

// How long a probe has to say that it's ready, once the last one has been launched.
const handshake_timeout = 10s

// A probe that seems overdue may have finished while the runner was busy or stalled, or be waiting
// for it to read a report. So the runner listens for this long before it kills one. Children's own
// time limits would kill it first.
const lull = 40ms

// How long it may take over its stage.
fn Launched.timeout(self) -> Duration {
  match @stage {
    :starting | :refused(_) => handshake_timeout
    :sleeping | :stopping => @probe.timeout
    :reporting => @probe.timeout + handshake_timeout  // A longer run has a longer report.
  }
}

fn Launched.is_overdue(self, now: MonotonicTime) -> Bool {
  @is_timed() and @deadline is some(due) and due <= now
}

fn Launched.has_overslept(self, now: MonotonicTime) -> Bool {
  @stage is :sleeping | :stopping and @is_overdue(now)
}

// Whether it has said something that the runner hasn't read yet.
fn Launched.is_unheard(self) -> Bool {
  claim result or @pipe is none or last Net.peek returned :quiet | :broken

  @pipe is some(pipe) and Net.peek(pipe) is :has_input
}

// Cancels the wait after a lull. One time limit could run out in a stall, before the wait has even
// polled. So the lull is several sleeps, and the wait gets a turn during each.
fn until_lull(wait: fn()) {
  tasks.cancel_when(wait, () => {
    for _ in 0..4 {
      if tasks.sleep(lull / 4) is not :woke { break }
    }
  })
}

// Sends what's queued, and notes any news that has come or comes within a lull. Returns whether
// there was any.
fn Fleet.catch_up(edit self) -> Bool {
  claim only_news_differs(old @launched, @launched)

  until_lull(() => @children.wait())
  @note_news()
}

fn Fleet.start_timeouts(edit self) {
  claim only_news_differs(old @launched, @launched)

  // No probe's time runs until what was queued for them all has been sent. A wait that has no time
  // at all might not send it.
  _ = @catch_up()
  now = Clock.monotonic()
  for edit each in @launched {
    if each.deadline is none and each.is_timed() { each.deadline = now + each.timeout() }
  }
}

fn Fleet.kill_overdue(edit self, now: MonotonicTime) {
  claim only_news_differs(old @launched, @launched)

  // No probe is killed at another's deadline.
  claim before Children<Int>.stop(_, key) {
    0 <= key < (old @launched).size and (old @launched)[key].deadline is some(due) and due <= now
  }

  // Nor is one killed because the runner has yet to read that it's done.
  claim before Children<Int>.stop(_, key) {
    last Launched.is_unheard(each) returned false and each.probe == (old @launched)[key].probe
  }

  for key in 0..@launched.size {
    if @launched[key].is_overdue(now) and not @launched[key].is_unheard() {
      @launched[key].is_killed = true
      @children.stop(key)
    }
  }
}

// A sleeping probe needs nothing from the runner, so the others' news doesn't put off its kill.
fn Fleet.end_oversleeping(edit self, now: MonotonicTime) {
  claim only_news_differs(old @launched, @launched)

  while @launched.any(each => each.has_overslept(now)) {
    patience = now + lull - Clock.monotonic()
    if patience <= 0s { return @kill_overdue(now) }
    @listen(patience)
  }
}

// Waits for news or for the next deadline, or kills the probes that are past theirs.
fn Fleet.watch(edit self) {
  claim only_news_differs(old @launched, @launched)

  var next = MonotonicTime.distant_future()
  for each in @launched {
    if not each.is_timed() { continue }
    next = min(next, each.deadline else return @start_timeouts())
  }

  now = Clock.monotonic()
  next_look = @look_for_other_lock(now)
  if now < next {
    @listen(min(next, next_look) - now)
  } else if @launched.any(each => each.has_overslept(now)) {
    @end_oversleeping(now)
  } else if not @catch_up() {
    @kill_overdue(now)
  }
}
