// Runs the probes. None sleeps until all of them have started and been given their slack, so that
// the cost of starting processes isn't measured as delay.
import children { Children }
import exec
import logging
import ./plan { Probe }
import ./probe as protocol
import ./results { Outcome, ProbeResult }
import ./slack

// How long the probes have to say that they're ready, once the last has been launched.
const startup_timeout = 10s

type Stage = starting | refused(slack.Refusal) | released

// A probe's process. Its position in the sweep's list is its key among the children.
type Launched {
  probe: Probe,
  pid: Int?,
  stage: Stage = :starting,
  output: List<u8> = [],
  errors: List<u8> = [],
  status: exec.ExitStatus? = none,
}

fn Launched.is_ready(self) -> Bool {
  @stage is :starting and @status is none and @output == protocol.ready_line.bytes
}

fn Launched.is_starting(self) -> Bool {
  @status is none and @output.size < protocol.ready_line.size
}

fn launch(edit running: Children<Int>, key: Int, probe: Probe) -> Launched {
  options = exec.Start { input: :pipe, output: :pipe, error: :pipe, input_permit: exec.any_input() }
  started = exec.start("/proc/self/exe probe {Int(probe.interval)} {Int(probe.wakeups)}", options)
  pid = if started is :started(child) { Exec.pid(child) } else { none }
  if not running.add(key, started) { panic("each probe has its own key") }

  Launched { probe, pid }
}

// Waits for news from any probe, and notes it.
fn collect(edit running: Children<Int>, edit launched: [Launched]) {
  running.wait()
  while running.next() is some(event) {
    match take event {
      :output(key, bytes) => {
        launched[key].output.append(bytes)

        // The time that it spends waiting for slower probes doesn't count against it.
        if launched[key].is_ready() { running.set_time_limit(key, forever) }
      }
      :error(key, bytes) => launched[key].errors.append(bytes)
      :exited(key, ended) => launched[key].status = ended.status
      :writable(_) => {}
    }
  }
}

// The line that releases a probe is only queued here. The next wait sends them all together.
fn Launched.release(edit self, edit running: Children<Int>, key: Int) {
  pid = @pid else panic("a probe that is ready has started")
  slack.grant(pid, @probe.slack) catch refusal {
    logging.warn("a probe won't be measured", [
      ("probe", "{@probe.number}"),
      ("pid", "{pid}"),
      ("slack_ns", "{@probe.slack}"),
      ("reason", "{refusal.describe()}"),
    ])
    @stage = :refused(refusal)
    running.stop(key)
    return
  }

  // If the probe has died, this goes nowhere, and its exit status tells why.
  _ = running.send(key, protocol.go_line)
  running.close(key)
  @stage = :released
}

fn describe_end(status: exec.ExitStatus) -> Text {
  match status {
    :exited(0) => "it didn't report its wakeups in full"
    :exited(code) => "it exited with code {code}"
    :killed(signal) => "it was ended by signal {signal}"
    :failed(cause) => "it couldn't be started: {cause}"
    :not_runnable => "it couldn't be started"
    :timed_out | :needs_terminal | :too_large | :canceled => "it was stopped: {status}"
  }
}

fn Launched.outcome(self) -> Outcome {
  if @stage is :refused(refusal) { return :failed(refusal.describe()) }

  status = @status else panic("every probe has ended")
  if status is :timed_out {
    return :killed(if @stage is :released { @probe.timeout } else { startup_timeout })
  }

  if @stage is :released and status is :exited(0) {
    if protocol.parse_report(@output, @probe.wakeups) is some(sleeps) { return :measured(sleeps) }
  }

  complaint = @errors.trim().utf8_lossy()
  :failed(
    if complaint.is_empty() { describe_end(status) } else { "{describe_end(status)}: {complaint}" }
  )
}

pub fn run(probes: [Probe]) -> List<ProbeResult> {
  var running = Children<Int>.new(max_queued_bytes: protocol.go_line.size)
  var launched = List<Launched>()
  for key, probe in probes { launched.push(launch(edit running, key, probe)) }

  for key in 0..launched.size { running.set_time_limit(key, startup_timeout) }
  while launched.any(each => each.is_starting()) { collect(edit running, edit launched) }

  // Nothing waits for a child in this loop, so no pid can be freed and given to another process.
  for key in 0..launched.size {
    if launched[key].is_ready() { launched[key].release(edit running, key) }
  }

  for key, each in launched {
    if each.stage is :released { running.set_time_limit(key, each.probe.timeout) }
  }

  while not running.is_empty() { collect(edit running, edit launched) }

  launched.map(each => ProbeResult { probe: each.probe, pid: each.pid, outcome: each.outcome() })
}
