// What the runner knows of one probe's process, and the outcome that follows from it.
part of sweep

type Stage =
  | starting
  | refused(reason: Text)
  | sleeping  // It's waiting once it has taken its planned sleeps, though a baseline probe goes on.
  | stopping  // This is a baseline probe, and no probe with slack is sleeping any more.
  | reporting

// A probe's process.
type Launched {
  probe: Probe,
  pid: Int?,
  pipe: net.ConnId?,  // that its output comes through
  stage: Stage = :starting,
  deadline: MonotonicTime? = none,  // for its stage, once its timeout has started
  is_killed: Bool = false,          // at that deadline
  met_other_lock: Bool = false,     // when it had no time left for another sleep
  output: List<u8> = [],
  errors: List<u8> = [],
  status: exec.ExitStatus? = none,
}

// Whether it has finished its stage, and is waiting for the runner.
fn Launched.is_waiting(self) -> Bool {
  @status is none and not @is_killed and match @stage {
    :starting => @output == protocol.ready_line.bytes
    :sleeping => protocol.after_planned(@output) is not none
    :stopping => protocol.after_extra(@output) is not none
    :refused(_) | :reporting => false
  }
}

fn Launched.is_busy(self) -> Bool { @status is none and not @is_waiting() }

// Whether it's at work on its stage, with its timeout running or about to start.
fn Launched.is_timed(self) -> Bool { @is_busy() and not @is_killed }

fn Launched.sleeps_with_slack(self) -> Bool {
  not @probe.is_baseline() and @stage is :sleeping and @is_timed()
}

// Its timeout for this stage starts at the next `watch`.
fn Launched.begin(edit self, take stage: Stage) {
  @stage = stage
  @deadline = none
}

fn Launched.hear(edit self, take bytes: List<u8>) {
  @output.append(bytes)

  // Extra sleeps never use up a baseline probe's time. Its timeout starts again once its planned
  // sleeps are over, and with each piece of its report, which they can make any length.
  if @probe.is_baseline() { @deadline = none }
}

fn describe_end(status: exec.ExitStatus) -> Text {
  match status {
    :exited(0) => "it didn't report its wakeups in full"
    :exited(code) => "it exited with code {code}"
    :killed(signal) => "it was ended by signal {signal}"
    :failed(:missing) => "it couldn't be started: there's no program named probe beside the runner"
    :failed(cause) => "it couldn't be started: {cause}"
    :not_runnable => "it couldn't be started"
    :timed_out | :needs_terminal | :too_large | :canceled => "it was stopped: {status}"
  }
}

fn Launched.outcome(self) -> Outcome {
  claim if @stage is :refused(_) { result is :failed(_) }
  claim if result is :measured(sleeps) {
    @stage is :reporting
      and if @probe.slack == 1 {
        sleeps.size >= @probe.wakeups
      } else {
        sleeps.size == @probe.wakeups
      }
  }

  if @stage is :refused(reason) { return :failed(reason) }
  if @is_killed and @is_locked_in() { return :killed(other_lock_reason) }
  if @is_killed { return :killed("at its timeout of {@timeout()}") }

  status = @status else panic("every probe has ended")
  if @stage is :reporting and status is :exited(0) {
    report = protocol.parse_report(@output, @probe.wakeups, @probe.is_baseline())
    if report is some(sleeps) { return :measured(sleeps) }
  }

  ending = describe_end(status)
  complaint = @errors.trim().utf8_lossy()
  :failed(if complaint.is_empty() { ending } else { "{ending}: {as_shown(complaint)}" })
}
