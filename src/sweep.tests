// The probes here are scripts. main.tests runs real ones.
import exec { FakeExec, FakeStreams, Script, ScriptStep, Scripts }
import sim
import system { FakeDisk, FakeEnv, FakeLog }
import tasks
import unix { FakeProcess }
import ./fakes { FakeEntries, killed_at }
import ./slack { SlackEntry }
import ./units { Sleep }

with Exec, Scripts = FakeExec.new(), Net = FakeStreams.new()
with SlackEntry = FakeEntries {}, Log = FakeLog.new()
with Env = FakeEnv { vars: Map.of_pairs([("STET_EXE_DIR", "/opt/sweep")]) }
with Process, ProcessControl = FakeProcess {}
with Fs, Disk, FileInfo, FileControl = disk_with_proc()

fn disk_with_proc() -> FakeDisk {
  var disk = FakeDisk.new()
  disk.files["/proc/version"] = []
  disk
}

table Behavior  | slack: Int {
  works         | 10
  starts_late   | 11
  denied        | 12
  ignored       | 13
  unreadable    | 14
  cannot_start  | 15
  dies_early    | 16
  never_ready   | 17
  hangs         | 18
  stops_short   | 19
  never_reports | 21
  exits_badly   | 20
}

// A probe says that it's ready, in two pieces as a pipe may deliver it, and waits to be told to go.
const handshake: List<ScriptStep> = [
  :stdout("rea"),
  :sleep(1ms),
  :stdout("dy\n"),
  :read_until("go\n"),
]

fn Behavior.script(self) -> Script {
  report: List<ScriptStep> = [:stdout("100 15"), :sleep(1ms), :stdout("00\n")]
  sleeps: List<ScriptStep> = [:sleep(1s), :stdout("done\n"), :read_to_end]
  delay: List<ScriptStep> = [:sleep(9s)]
  match self {
    :works | :denied | :ignored | :unreadable => Script { steps: handshake + sleeps + report }
    :starts_late => Script { steps: delay + handshake + sleeps + report }
    :cannot_start => Script { runnable: false }
    :dies_early => Script { steps: [:stderr("out of memory\n")], code: 102 }
    :never_ready => Script { steps: [:sleep(1h)] }
    :hangs => Script { steps: handshake + delay + sleeps + report, ignores_signals: true }
    :never_reports => Script { steps: handshake + sleeps + [:sleep(1h)] }
    :stops_short => Script { steps: handshake + sleeps }
    :exits_badly => Script { steps: handshake + sleeps + report, code: 1 }
  }
}

fn Behavior.expected(self) -> Outcome {
  match self {
    :works | :starts_late => :measured([Sleep { began: 100, woke: 1500 }])
    :denied => :failed("its slack couldn't be written: not permitted")
    :ignored => :failed("its slack read back as 50000 ns")
    :unreadable => :failed("its slack couldn't be read back: access is denied")
    :cannot_start => :failed("it couldn't be started")
    :dies_early => :failed("it exited with code 102: out of memory")
    :never_ready => killed_at(10s)
    :hangs => killed_at(2s)
    :never_reports => killed_at(12s)
    :stops_short => :failed("it didn't report its wakeups in full")
    :exits_badly => :failed("it exited with code 1")
  }
}

// Each probe has an interval of its own, by which its script is found.
fn prepare(behaviors: [Behavior]) -> List<Probe> {
  SlackEntry.denied = [Behavior.denied.slack]
  SlackEntry.ignored = [Behavior.ignored.slack]
  SlackEntry.unreadable = [Behavior.unreadable.slack]

  var probes = List<Probe>()
  for index, behavior in behaviors {
    number = index + 1
    interval = number * 1000
    Exec.register("/opt/sweep/probe", behavior.script(), ["{interval}"])
    probes.push(Probe { number, slack: behavior.slack, interval, wakeups: 1, timeout: 2s })
  }

  probes
}

test "each probe gets its own outcome, whatever the others do" (behaviors: List<Behavior>) {
  set_time_limit(480s)
  probes = prepare(behaviors)
  results = run(probes)
  expect results.map(result => result.probe) == probes.map(probe => probe.label())
  expect results.map(result => result.outcome) == behaviors.map(behavior => behavior.expected())
}

test "a probe's complaint is kept as the report shows it" {
  probes = prepare([:dies_early])
  Exec.register("/opt/sweep/probe", Script { steps: [:stderr("two\nlines\n")], code: 1 }, ["7000"])
  expect run([Probe { ..probes[0], interval: 7000 }])[0].outcome
    == :failed("it exited with code 1: two�lines")
}

test "a probe that gets stuck doesn't take down those that wait for it" {
  stuck = each(Behavior.never_ready, Behavior.hangs, Behavior.never_reports)
  expect run(prepare([:works, stuck])).map(result => result.outcome)
    == [Behavior.works.expected(), stuck.expected()]
}

// How long a sweep of one such probe takes, in whole tenths of a second.
fn tenths_taken(behavior: Behavior) -> Int {
  sim.set_max_delay(0ms)
  began = Clock.monotonic()
  _ = run(prepare([behavior]))
  (Clock.monotonic() - began).ms() / 100
}

test "a stuck probe is killed when its time is up, and no sooner" {
  // The one that never reports first sleeps for 1 s.
  (stuck, seconds) = each((Behavior.never_ready, 10), (:hangs, 2), (:never_reports, 1 + 2 + 10))
  expect tenths_taken(stuck) == seconds * 10
}

type Seconds = Int where 1 <= it <= 20
type FewTimeouts = List<Seconds> where it.size <= 6

test "each slow probe is killed at its own timeout, in any order" (timeouts: FewTimeouts) {
  sim.set_max_delay(0ms)

  // Their sleeps take 10 s, and the half second keeps any timeout from tying with that.
  var probes = prepare(List.filled(timeouts.size, Behavior.hangs))
  for at, seconds in timeouts { probes[at].timeout = 1s * seconds + 500ms }
  expect run(probes).map(result => result.outcome) == probes.map(probe => {
    if probe.timeout < 10s { killed_at(probe.timeout) } else { Behavior.works.expected() }
  })
}

// Probes with slack, whose sleeps take these times. They all have this timeout.
fn prepare_lasting(lengths: [Duration], timeout: Duration) -> List<Probe> {
  var probes = List<Probe>()
  for at, length in lengths {
    steps = handshake + [:sleep(length), :stdout("done\n"), :read_to_end, :stdout("100 1500\n")]
    interval = (at + 1) * 1000
    Exec.register("/opt/sweep/probe", Script { steps }, ["{interval}"])
    probes.push(Probe { number: at + 1, slack: 50_000, interval, wakeups: 1, timeout })
  }

  probes
}

test "probes are killed at their timeout, though others finish every 20 ms" {
  sim.set_max_delay(0ms)
  results = run(prepare_lasting(List.filled_by(200, at => 20ms * (at + 1)), 500ms))
  expect results[..20].all(result => result.outcome is :measured(_))
  expect results[39..].all(result => result.outcome == killed_at(500ms))
}

type Gap = Int where 10 <= it <= 60
type TimeoutMillis = Int where 1 <= it <= 600
type FewTimeoutMillis = List<TimeoutMillis> where 1 <= it.size <= 4

// For a second, the probes finish one after another. They take turns to have each timeout.
test "a probe is measured if it's in time, and killed within 250 ms if not" (
  gap: Gap,
  timeouts: FewTimeoutMillis,
) {
  set_time_limit(120s)
  sim.set_max_delay(0ms)
  lengths = List.filled_by(1000 / gap, at => 1ms * gap * (at + 1))
  var probes = prepare_lasting(lengths, 1s)
  for at in 0..probes.size { probes[at].timeout = 1ms * timeouts[at % timeouts.size] }

  for at, result in run(probes) {
    timeout = probes[at].timeout
    if lengths[at] <= timeout { expect result.outcome is :measured(_) }
    if lengths[at] >= timeout + 250ms { expect result.outcome == killed_at(timeout) }
  }
}

test "a probe whose slack wasn't set is stopped at once" {
  expect tenths_taken(each(Behavior.denied, Behavior.ignored, Behavior.unreadable)) == 0
}

test "no probe is asked for its report while another is still sleeping" {
  _ = run(prepare([:works, :hangs]))
  expect Scripts.shut called
  expect before Scripts.shut(_, _) { Exec.signal called }  // which kills the one that hangs
}

test "the probes sleep at the same time" {
  sim.set_max_delay(0ms)  // Otherwise each call of a fake takes time too.
  began = Clock.monotonic()
  results = run(prepare(List.filled(200, Behavior.works)))
  expect results.all(result => result.outcome is :measured(_))
  expect Clock.monotonic() - began < 2s
}

test "a probe whose slack wasn't set is logged, and is never told to go" {
  refused = each(Behavior.denied, Behavior.ignored, Behavior.unreadable)
  result = run(prepare([refused, :works]))[0]
  expect [Exec.stdin_of(0), Exec.stdin_of(1)] == ["", "go\n"]

  :failed(reason) = refused.expected() else panic("these probes fail")
  pid = result.pid else panic("it started")
  expect Log.lines == [
    "warn: a probe won't be measured probe=1 pid={pid} slack_ns={refused.slack} reason=\"{reason}\"",
  ]
}

// Scripts.put is how bytes reach a fake child.
test "no probe is told to go until every slack has been read back" {
  _ = run(prepare([:works, :starts_late, :works]))
  expect Scripts.put.calls.size == 3
  expect before Scripts.put(_, _) {
    SlackEntry.read.calls.count(call => call.result is not none) == 3
  }
}

test "the runner's priority is raised just while its probes sleep" {
  _ = ProcessControl.nice(5)
  _ = run(prepare([:works, :works]))
  expect ProcessControl.nice.calls.map(call => call.args.n) == [5, -20, 5]
  expect before Exec.spawn(_, _) { ProcessControl.nice.calls.size == 1 }
  expect before Scripts.put(_, _) { ProcessControl.nice.calls.size == 2 }
  expect before Scripts.shut(_, _) { ProcessControl.nice.calls.size == 3 }
}

// Otherwise a baseline probe with few sleeps could take an extra one, while the runner waits for
// the refused probe to end.
test "if every slack is refused, the lock is gone before the baseline is told to go" {
  Exec.register("/opt/sweep/probe", Script { steps: handshake }, ["5000"])
  baseline = Probe { number: 2, slack: 1, interval: 5000, wakeups: 1, timeout: 2s }
  probes = prepare([:denied]) + [baseline]
  _ = tasks.all(
    () => run(probes),
    () => {
      while Scripts.put.calls.is_empty() { _ = tasks.sleep(1ms) }
      expect not sweep_lock.open(Process.pid()).is_held()
    },
  )
}

// A baseline probe with one planned sleep and one extra, which takes this long over each part.
fn run_baseline(planned: Duration, extra: Duration, each_line: Duration) -> Outcome {
  steps = handshake + [
    :sleep(planned),
    :stdout("done\n"),
    :sleep(extra),
    :stdout("stopped 1\n"),
    :read_to_end,
    :sleep(each_line),
    :stdout("100 1500\n"),
    :sleep(each_line),
    :stdout("1600 2700\n"),
  ]
  Exec.register("/opt/sweep/probe", Script { steps })
  copy run([Probe { number: 1, slack: 1, interval: 1000, wakeups: 1, timeout: 2s }])[0].outcome
}

// The runner may let go of the lock before it hears of a probe that has begun an extra sleep.
test "a baseline probe has its whole timeout to stop, however late its planned sleeps end" {
  expect run_baseline(planned: 1900ms, extra: 1900ms, each_line: 0s) is :measured([_, _])
}

test "a baseline probe's report isn't cut off while it's still coming" {
  expect run_baseline(planned: 0s, extra: 0s, each_line: 11s) is :measured([_, _])
}

test "a baseline probe is killed if any one part takes too long" {
  (planned, extra, each_line, timeout) =
    each((3s, 0s, 0s, 2s), (0s, 3s, 0s, 2s), (0s, 0s, 13s, 12s))
  expect run_baseline(planned, extra, each_line) == killed_at(timeout)
}

// Runs a sweep in which the runner stalls once, while its probes carry on.
fn run_with_stall(probes: [Probe], at: Duration, stall: Duration) -> List<Outcome> {
  (results, _) = tasks.all(
    () => run(probes),
    () => {
      _ = tasks.sleep(at)
      sim.block_core(stall)
    },
  )

  results.map(result => result.outcome)
}

test "a probe that finished in time is measured, though the runner stalled past its timeout" {
  expect run_with_stall(prepare([:works, :hangs]), at: 500ms, stall: 5s)
    == [Behavior.works.expected(), killed_at(2s)]
}

type Tenths = Int where 0 <= it <= 250
type FewBehaviors = List<Behavior> where it.size <= 12
data Stall { at: Tenths, length: Tenths }

test "no probe is blamed for a stall of the runner" (behaviors: FewBehaviors, stall: Stall) {
  set_time_limit(120s)
  outcomes = run_with_stall(prepare(behaviors), 100ms * stall.at, 100ms * stall.length)
  for index, outcome in outcomes {
    // This kind is only slow, so it may finish before the runner gets to kill it.
    has_escaped = behaviors[index] is :hangs and outcome == Behavior.works.expected()
    expect outcome == behaviors[index].expected() or has_escaped
  }
}

test "a report that's longer than a pipe is waited for, after a stall of the runner" {
  wakeups = 20_000
  steps = handshake + [
    :stdout("done\n"),
    :read_to_end,
    :sleep(1s),
    :stdout("100 1500\n".repeat(wakeups - 1)),
    :sleep(1ms),
    :stdout("100 1500\n"),
  ]
  Exec.register("/opt/sweep/probe", Script { steps })
  probe = Probe { number: 1, slack: 10, interval: 1000, wakeups, timeout: 2s }
  expect run_with_stall([probe], at: 500ms, stall: 1m)[0] is :measured(_)
}

test "a stall just after the release doesn't use up a probe's time" {
  // The first three end at once, and the last holds the release back until just before the stall.
  behaviors: List<Behavior> = [:unreadable, :denied, :ignored, :works, :works, :works, :never_ready]
  outcomes = run_with_stall(prepare(behaviors), at: 10s + 2ms * each(30..80), stall: 1100ms)
  expect outcomes == behaviors.map(behavior => behavior.expected())
}

// The runtime may give other tasks a turn before a wait has polled, and a stall may come with it.
test "a stall before the pipes are polled doesn't pass for a lull" (first: Tenths, second: Tenths) {
  until_lull(() => {
    for stall in [first, second] {
      sim.block_core(100ms * stall)
      _ = tasks.yield_now()
    }

    expect not tasks.is_canceled()
  })
}
