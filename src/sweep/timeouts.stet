// Kills the probes that take too long over a stage. A probe dies when all of these are true:
//
// 1. Its deadline for the stage has passed.
// 2. The runner has then listened for a lull, and has heard nothing that excuses it.
// 3. Its own pipe holds nothing that the runner has yet to read.
part of sweep

// How long a probe has to say that it's ready, once the last one has been launched.
const handshake_timeout = 10s

// A probe that seems overdue may have finished while the runner was busy or stalled, or be waiting
// for it to read a report. So the runner listens for this long before it kills one. Children's own
// time limits would kill it first.
const lull = 40ms

// How long it may take over its stage.
fn Launched.timeout(self) -> Duration {
  match @stage {
    :starting | :refused(_) => handshake_timeout
    :sleeping | :stopping => @probe.timeout
    :reporting => @probe.timeout + handshake_timeout  // A longer run has a longer report.
  }
}

fn Launched.is_overdue(self, now: MonotonicTime) -> Bool {
  @is_timed() and @deadline is some(due) and due <= now
}

// Waits for news or for the next deadline, or kills the probes that are past theirs.
fn Fleet.watch(edit self) {
  claim only_news_differs(old @launched, @launched)

  due = @next_deadline() else return @start_timeouts()
  now = Clock.monotonic()
  next_look = @look_for_other_lock(now)
  if now < due {
    @listen(min(due, next_look) - now)
  } else if not @listen_for_excuse(now) {
    @kill_overdue(now)
  }
}

// It's none while any probe's timeout has yet to start.
fn Fleet.next_deadline(self) -> MonotonicTime? {
  var next = MonotonicTime.distant_future()
  for each in @launched {
    if each.is_timed() { next = min(next, try each.deadline) }
  }

  next
}

fn Fleet.start_timeouts(edit self) {
  claim only_news_differs(old @launched, @launched)

  // No probe's time runs until what was queued for them all has been sent. A wait that has no time
  // at all might not send it.
  _ = @catch_up()
  now = Clock.monotonic()
  for edit each in @launched {
    if each.deadline is none and each.is_timed() { each.deadline = now + each.timeout() }
  }
}

// Listens for up to a lull, and returns whether to put off killing the probes that are overdue.
fn Fleet.listen_for_excuse(edit self, now: MonotonicTime) -> Bool {
  claim only_news_differs(old @launched, @launched)

  // A probe that's starting or reporting may be held back by the others, so any news will do.
  if not @has_oversleeper(now) { return @catch_up() }

  // A sleeping probe needs nothing from the runner, so only its own news excuses it.
  while @has_oversleeper(now) {
    patience = now + lull - Clock.monotonic()
    if patience <= 0s { return false }
    @listen(patience)
  }

  true
}

fn Fleet.has_oversleeper(self, now: MonotonicTime) -> Bool {
  @launched.any(each => each.stage is :sleeping | :stopping and each.is_overdue(now))
}

fn Fleet.kill_overdue(edit self, now: MonotonicTime) {
  claim only_news_differs(old @launched, @launched)

  // No probe is killed at another's deadline.
  claim before Children<Int>.stop(_, key) {
    0 <= key < (old @launched).size and (old @launched)[key].deadline is some(due) and due <= now
  }

  // Nor is one killed because the runner has yet to read that it's done.
  claim before Children<Int>.stop(_, key) {
    last Launched.is_unheard(each) returned false and each.probe == (old @launched)[key].probe
  }

  for key in 0..@launched.size {
    if @launched[key].is_overdue(now) and not @launched[key].is_unheard() {
      @launched[key].is_killed = true
      @children.stop(key)
    }
  }
}

// Whether it has said something that the runner hasn't read yet.
fn Launched.is_unheard(self) -> Bool {
  claim result or @pipe is none or last Net.peek returned :quiet | :broken

  @pipe is some(pipe) and Net.peek(pipe) is :has_input
}

// Sends what's queued, and notes any news that has come or comes within a lull. Returns whether
// there was any.
fn Fleet.catch_up(edit self) -> Bool {
  claim only_news_differs(old @launched, @launched)

  until_lull(() => @children.wait())
  @note_news()
}

// Cancels the wait after a lull. One time limit could run out in a stall, before the wait has even
// polled. So the lull is several sleeps, and the wait gets a turn during each.
fn until_lull(wait: fn()) {
  tasks.cancel_when(wait, () => {
    for _ in 0..4 {
      if tasks.sleep(lull / 4) is not :woke { break }
    }
  })
}
