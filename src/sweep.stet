// Runs the probes in step: all of them start, then all sleep, and then all report. Starting and
// ending a process takes far longer than a wakeup, and would otherwise be measured as delay.
import children { Children }
import exec
import logging
import net { Net }
import settings
import tasks
import unix { Process, ProcessControl }
import ./plan { Probe }
import ./probe as protocol
import ./proc_file { OwnThread }
import ./results { Outcome, ProbeResult, as_shown }
import ./slack { SlackEntry }
import ./sweep_lock { SweepLock }

// How long a probe has to say that it's ready, once the last one has been launched.
const handshake_timeout = 10s

// A probe that seems overdue may have finished while the runner was busy or stalled, or be waiting
// for it to read a report. So the runner listens for this long before it kills one. Children's own
// time limits would kill it first.
const lull = 40ms

// Linux's default. The runner's own waits could otherwise end late by whatever slack it inherited.
const own_slack = 50_000

type Priority = Int where -20 <= it <= 19

type Stage =
  | starting
  | refused(reason: Text)
  | sleeping  // It's waiting once it has taken its planned sleeps, though a baseline probe goes on.
  | stopping  // This is a baseline probe, and no probe with slack is sleeping any more.
  | reporting

// A probe's process.
type Launched {
  probe: Probe,
  pid: Int?,
  pipe: net.ConnId?,  // that its output comes through
  stage: Stage = :starting,
  deadline: MonotonicTime? = none,  // for its stage, once its timeout has started
  is_killed: Bool = false,          // at that deadline
  is_held_up: Bool = false,         // by another program's lock, too long to stop by that deadline
  output: List<u8> = [],
  errors: List<u8> = [],
  status: exec.ExitStatus? = none,
}

// Whether it has finished its stage, and is waiting for the runner.
fn Launched.is_waiting(self) -> Bool {
  @status is none and not @is_killed and match @stage {
    :starting => @output == protocol.ready_line.bytes
    :sleeping => protocol.after_planned(@output) is not none
    :stopping => protocol.after_extra(@output) is not none
    :refused(_) | :reporting => false
  }
}

fn Launched.is_busy(self) -> Bool { @status is none and not @is_waiting() }

// Whether it's at work on its stage, with its timeout running or about to start.
fn Launched.is_timed(self) -> Bool { @is_busy() and not @is_killed }

// How long it may take over its stage.
fn Launched.timeout(self) -> Duration {
  match @stage {
    :starting | :refused(_) => handshake_timeout
    :sleeping | :stopping => @probe.timeout
    :reporting => @probe.timeout + handshake_timeout  // A longer run has a longer report.
  }
}

fn Launched.is_overdue(self, now: MonotonicTime) -> Bool {
  @is_timed() and @deadline is some(due) and due <= now
}

fn Launched.has_overslept(self, now: MonotonicTime) -> Bool {
  @stage is :sleeping | :stopping and @is_overdue(now)
}

// If a baseline probe that's due to stop begins an extra sleep after this, it will run out of time.
fn Launched.last_chance(self) -> MonotonicTime? {
  if @stage is not :stopping or not @is_timed() or protocol.after_planned(@output) is none {
    return none
  }

  (try @deadline) - @probe.interval / 1000 * 1us
}

// Whether it has said something that the runner hasn't read yet.
fn Launched.is_unheard(self) -> Bool {
  claim result or @pipe is none or last Net.peek returned :quiet | :broken

  @pipe is some(pipe) and Net.peek(pipe) is :has_input
}

fn Launched.sleeps_with_slack(self) -> Bool {
  not @probe.is_baseline() and @stage is :sleeping and @is_timed()
}

// Its timeout for this stage starts at the next `watch`.
fn Launched.begin(edit self, take stage: Stage) {
  @stage = stage
  @deadline = none
}

fn Launched.hear(edit self, take bytes: List<u8>) {
  @output.append(bytes)

  // Extra sleeps never use up a baseline probe's time. Its timeout starts again once its planned
  // sleeps are over, and with each piece of its report, which they can make any length.
  if @probe.is_baseline() { @deadline = none }
}

// All of a sweep's probes. Each one's position in `launched` is its key among the children.
type Fleet { children: Children<Int>, launched: List<Launched> = [] }

fn start_probe(probe: Probe) -> exec.StartResult {
  options = exec.Start { input: :pipe, output: :pipe, error: :pipe, input_permit: exec.any_input() }
  program = settings.program("STET_EXE_DIR/probe") else panic("the runtime sets STET_EXE_DIR")
  (interval, wakeups) = (Int(probe.interval), Int(probe.wakeups))
  command: Command = if probe.is_baseline() {
    "{program} {interval} {wakeups} {Process.pid()}"
  } else {
    "{program} {interval} {wakeups}"
  }

  exec.start(command, options)
}

fn Fleet.launch(edit self, probe: Probe) {
  started = start_probe(probe)
  pid = if started is :started(child) { Exec.pid(child) } else { none }
  pipe = if started is :started(child) { Exec.stream(child, :output) } else { none }
  if not @children.add(@launched.size, started) { panic("each probe has its own key") }
  @launched.push(Launched { probe, pid, pipe })

  // Children takes one more descriptor for a child at its next wait. If later probes had used
  // them up, it would poll for that child all through the sleeps.
  if pid is not none { @listen(0s) }
}

spec fn only_news_differs(earlier: [Launched], later: [Launched]) -> Bool {
  earlier.size == later.size and every at in 0..later.size {
    later[at].probe == earlier[at].probe
      and later[at].pid == earlier[at].pid
      and later[at].stage == earlier[at].stage
  }
}

// Waits up to this long for news from any probe, and notes it.
fn Fleet.listen(edit self, patience: Duration) {
  claim only_news_differs(old @launched, @launched)

  tasks.limit_waits(patience, () => @children.wait())
  _ = @note_news()
}

// Cancels the wait after a lull. One time limit could run out in a stall, before the wait has even
// polled. So the lull is several sleeps, and the wait gets a turn during each.
fn until_lull(wait: fn()) {
  tasks.cancel_when(wait, () => {
    for _ in 0..4 {
      if tasks.sleep(lull / 4) is not :woke { break }
    }
  })
}

// Sends what's queued, and notes any news that has come or comes within a lull. Returns whether
// there was any.
fn Fleet.catch_up(edit self) -> Bool {
  claim only_news_differs(old @launched, @launched)

  until_lull(() => @children.wait())
  @note_news()
}

fn Fleet.note_news(edit self) -> Bool {
  claim only_news_differs(old @launched, @launched)

  var has_news = false
  while @children.next() is some(event) {
    has_news = true
    match take event {
      :output(key, bytes) => @launched[key].hear(bytes)
      :error(key, bytes) => @launched[key].errors.append(bytes)
      :exited(key, ended) => @launched[key].status = ended.status
      :writable(_) => {}
    }
  }

  has_news
}

fn Fleet.start_timeouts(edit self) {
  claim only_news_differs(old @launched, @launched)

  // No probe's time runs until what was queued for them all has been sent. A wait that has no time
  // at all might not send it.
  _ = @catch_up()
  now = Clock.monotonic()
  for edit each in @launched {
    if each.deadline is none and each.is_timed() { each.deadline = now + each.timeout() }
  }
}

fn Fleet.kill_overdue(edit self, now: MonotonicTime) {
  claim only_news_differs(old @launched, @launched)

  // No probe is killed at another's deadline.
  claim before Children<Int>.stop(_, key) {
    0 <= key < (old @launched).size and (old @launched)[key].deadline is some(due) and due <= now
  }

  // Nor is one killed because the runner has yet to read that it's done.
  claim before Children<Int>.stop(_, key) {
    last Launched.is_unheard(each) returned false and each.probe == (old @launched)[key].probe
  }

  for key in 0..@launched.size {
    if @launched[key].is_overdue(now) and not @launched[key].is_unheard() {
      @launched[key].is_killed = true
      @children.stop(key)
    }
  }
}

// A sleeping probe needs nothing from the runner, so the others' news doesn't put off its kill.
fn Fleet.end_oversleeping(edit self, now: MonotonicTime) {
  claim only_news_differs(old @launched, @launched)

  while @launched.any(each => each.has_overslept(now)) {
    patience = now + lull - Clock.monotonic()
    if patience <= 0s { return @kill_overdue(now) }
    @listen(patience)
  }
}

// A baseline probe can't tell another program's lock from the runner's, and sleeps on. So the
// runner looks for one from each probe's last chance on. Returns when the next such chance comes.
fn Fleet.look_for_other_lock(edit self, now: MonotonicTime) -> MonotonicTime {
  claim only_news_differs(old @launched, @launched)

  chances = @launched.filter_map(each => each.last_chance())
  if chances.any(chance => chance <= now) and sweep_lock.is_taken(Process.pid()) {
    for edit each in @launched {
      if each.last_chance() is some(chance) and chance <= now { each.is_held_up = true }
    }
  }

  chances.filter(chance => chance > now).min() else MonotonicTime.distant_future()
}

// Waits for news or for the next deadline, or kills the probes that are past theirs.
fn Fleet.watch(edit self) {
  claim only_news_differs(old @launched, @launched)

  var next = MonotonicTime.distant_future()
  for each in @launched {
    if not each.is_timed() { continue }
    next = min(next, each.deadline else return @start_timeouts())
  }

  now = Clock.monotonic()
  next_look = @look_for_other_lock(now)
  if now < next {
    @listen(min(next, next_look) - now)
  } else if @launched.any(each => each.has_overslept(now)) {
    @end_oversleeping(now)
  } else if not @catch_up() {
    @kill_overdue(now)
  }
}

// Returns once each probe has finished its stage, ended or been killed at its timeout.
fn Fleet.finish_stage(edit self) {
  claim only_news_differs(old @launched, @launched)

  while @launched.any(each => each.is_busy()) { @watch() }
}

fn Fleet.refuse(edit self, key: Int, pid: Int, reason: Text) {
  claim @launched[key].stage is :refused(_)

  probe = @launched[key].probe
  logging.warn("a probe won't be measured", [
    ("probe", "{probe.number}"),
    ("pid", "{pid}"),
    ("slack_ns", "{probe.slack}"),
    ("reason", "{reason}"),
  ])
  @launched[key].begin(:refused(reason))
  @children.stop(key)
}

// The line that releases a probe is only queued here. The next wait sends them all together.
fn Fleet.release(edit self, key: Int) {
  // A probe is only told to go once its own process has been granted its own slack.
  claim before Children.send(_, _, _) {
    was_granted(old @launched[key].pid, old @launched[key].probe.slack)
  }

  claim (@launched[key].stage is :sleeping) == (slack.grant returned _)
  claim @launched[key].stage is :sleeping | :refused(_)

  pid = @launched[key].pid else panic("a probe that is ready has started")
  slack.grant(pid, @launched[key].probe.slack) catch refusal {
    return @refuse(key, pid, refusal.describe())
  }

  // If the probe has died, this goes nowhere, and its exit status tells why.
  _ = @children.send(key, protocol.go_line)
  @launched[key].begin(:sleeping)
}

fn Fleet.ask_for_report(edit self, key: Int) {
  // Another program may have changed its slack, so it only reports if that's still in place.
  claim before Children.close(_, _) {
    was_confirmed(old @launched[key].pid, old @launched[key].probe.slack)
  }

  claim @launched[key].stage is not :reporting
    or was_confirmed(old @launched[key].pid, old @launched[key].probe.slack)

  pid = @launched[key].pid else panic("a probe that has slept has started")
  slack.confirm(pid, @launched[key].probe.slack) catch refusal {
    return @refuse(key, pid, "after its sleeps, {refusal.describe()}")
  }

  @children.close(key)
  @launched[key].begin(:reporting)
}

fn describe_end(status: exec.ExitStatus) -> Text {
  match status {
    :exited(0) => "it didn't report its wakeups in full"
    :exited(code) => "it exited with code {code}"
    :killed(signal) => "it was ended by signal {signal}"
    :failed(:missing) => "it couldn't be started: there's no program named probe beside the runner"
    :failed(cause) => "it couldn't be started: {cause}"
    :not_runnable => "it couldn't be started"
    :timed_out | :needs_terminal | :too_large | :canceled => "it was stopped: {status}"
  }
}

fn Launched.outcome(self) -> Outcome {
  claim if @stage is :refused(_) { result is :failed(_) }
  claim if result is :measured(sleeps) {
    @stage is :reporting
      and if @probe.slack == 1 {
        sleeps.size >= @probe.wakeups
      } else {
        sleeps.size == @probe.wakeups
      }
  }

  if @stage is :refused(reason) { return :failed(reason) }
  if @is_killed and @is_held_up and @stage is :stopping { return :killed(sweep_lock.taken_reason) }
  if @is_killed { return :killed("at its timeout of {@timeout()}") }

  status = @status else panic("every probe has ended")
  if @stage is :reporting and status is :exited(0) {
    report = protocol.parse_report(@output, @probe.wakeups, @probe.is_baseline())
    if report is some(sleeps) { return :measured(sleeps) }
  }

  ending = describe_end(status)
  complaint = @errors.trim().utf8_lossy()
  :failed(if complaint.is_empty() { ending } else { "{ending}: {as_shown(complaint)}" })
}

spec fn is_released(each: Launched) -> Bool { each.stage is :sleeping | :stopping | :reporting }

// These are the same probes, and any that has been released meanwhile was granted its slack.
spec fn only_granted_advance(earlier: [Launched], later: [Launched]) -> Bool {
  earlier.size == later.size and every at in 0..later.size {
    later[at].probe == earlier[at].probe
      and later[at].pid == earlier[at].pid
      and (is_released(earlier[at])
        or not is_released(later[at])
        or was_granted(later[at].pid, later[at].probe.slack))
  }
}

spec fn was_granted(pid: Int?, nanos: Int) -> Bool {
  any slack.grant(target, granted) returned _ { target == pid and granted == nanos }
}

spec fn was_confirmed(pid: Int?, nanos: Int) -> Bool {
  any slack.confirm(target, held) returned _ { target == pid and held == nanos }
}

spec fn only_own_slacks_written(launched: [Launched]) -> Bool {
  every SlackEntry.write(pid, nanos) returned _ {
    any each in launched { each.pid == pid and each.probe.slack == nanos }
  }
}

fn launch_all(probes: [Probe]) -> Fleet {
  claim result.launched.size == probes.size
  claim every at in 0..probes.size {
    result.launched[at].probe == probes[at] and not is_released(result.launched[at])
  }

  var fleet = Fleet { children: Children<Int>.new(max_queued_bytes: protocol.go_line.size) }

  // A plan may use up every descriptor. Holding two back until this returns leaves some for /proc,
  // so that the probes that did start can still be measured.
  _spare = Exec.pipe()

  for probe in probes { fleet.launch(probe) }
  fleet.finish_stage()
  fleet
}

// Each probe with slack that was released has said that it's done, has ended or has been killed.
spec fn slack_is_over(launched: [Launched]) -> Bool {
  every each in launched {
    each.probe.slack == 1
      or each.stage is not :sleeping
      or each.output.starts_with("ready\ndone\n")
      or each.status is not none
      or each.is_killed
  }
}

fn Fleet.release_all(edit self) {
  claim slack_is_over(@launched)
  claim only_granted_advance(old @launched, @launched)
  claim only_own_slacks_written(@launched)

  // Nothing waits for a child in this loop, so no pid can be freed and given to another process.
  for key in 0..@launched.size {
    if @launched[key].is_waiting() { @release(key) }
  }

  while @launched.any(each => each.sleeps_with_slack()) { @watch() }
}

// If no probe with slack was released, "go" is still queued, so there will be no extra sleep.
fn Fleet.stop_baseline(edit self, take lock: Hold) {
  proved require slack_is_over(@launched)
  claim only_granted_advance(old @launched, @launched)

  _ = take lock
  for edit each in @launched {
    if each.probe.is_baseline() and each.stage is :sleeping { each.stage = :stopping }
  }

  @finish_stage()
}

fn Fleet.gather_reports(edit self) {
  claim only_granted_advance(old @launched, @launched)

  for key in 0..@launched.size {
    if @launched[key].stage is :sleeping | :stopping and @launched[key].is_waiting() {
      @ask_for_report(key)
    }
  }

  @finish_stage()
}

fn Fleet.results(self) -> List<ProbeResult> {
  claim result.size == @launched.size
  claim every at in 0..@launched.size {
    result[at].probe == @launched[at].probe.label()
      and result[at].pid == @launched[at].pid
      and (result[at].outcome is not :measured(_) or is_released(@launched[at]))
  }

  @launched.map(each => ProbeResult {
    probe: each.probe.label(),
    pid: each.pid,
    outcome: each.outcome(),
  })
}

// It's taken if another program has it to itself.
type Hold = held(SweepLock) | taken | failed

// Without the lock, each baseline probe fails, and the others are still measured.
fn hold_lock() -> Hold {
  lock = sweep_lock.hold(Process.pid()) catch e {
    if e.reason is :busy { return :taken }
    logging.warn("the baseline won't be measured", [("reason", "{e}")])
    return :failed
  }

  :held(lock)
}

// They would take the other program's lock for the runner's, and stop whenever that one goes.
fn Fleet.refuse_baseline(edit self) {
  claim only_granted_advance(old @launched, @launched)

  for key in 0..@launched.size {
    if @launched[key].probe.is_baseline() and @launched[key].pid is some(pid) {
      @refuse(key, pid, sweep_lock.taken_reason)
    }
  }
}

// Baseline probes can fill every CPU until they're stopped, and would starve the runner that has to
// stop them. Returns the priority that it had. Without CAP_SYS_NICE this does nothing, but then no
// probe is released either.
fn raise_priority() -> Priority? {
  :ok(usual) = Process.priority() else return none
  _ = ProcessControl.nice(-20)
  Priority.of(usual)
}

pub fn run(probes: [Probe]) -> List<ProbeResult> {
  // Each probe has one result, in the plan's order.
  claim result.size == probes.size
  claim every at in 0..probes.size { result[at].probe == probes[at].label() }

  // A probe whose slack wasn't granted is never measured.
  claim every each in result {
    each.outcome is not :measured(_) or was_granted(each.pid, each.probe.slack)
  }

  // A slack stays in place once it's granted. All that's ever written to a process's entry is the
  // slack that its result shows.
  claim every SlackEntry.write(pid, nanos) returned _ {
    any each in result { each.pid == pid and each.probe.slack == nanos }
  }

  // Every wait for a probe comes after the runner has dropped the slack that it inherited.
  claim before launch_all(_) { OwnThread.set_timer_slack(own_slack) called }

  claim never uses Children.send except [Fleet.release]
  claim never uses Children.close except [Fleet.ask_for_report]
  claim never uses Children.set_time_limit

  OwnThread.set_timer_slack(own_slack)
  lock = hold_lock()
  var fleet = launch_all(probes)
  if lock is :taken { fleet.refuse_baseline() }

  // This comes after the launch, so that the probes don't inherit it.
  usual_priority = raise_priority()
  fleet.release_all()
  fleet.stop_baseline(lock)
  if usual_priority is some(usual) { _ = ProcessControl.nice(usual) }

  fleet.gather_reports()
  prove every each in fleet.launched {
    not is_released(each) or was_granted(each.pid, each.probe.slack)
  }

  fleet.results()
}
