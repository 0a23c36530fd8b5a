// A kernel whose overshoots are exact to the nanosecond, for tests of what's measured.
import clock { FineClock, Timer }
import sim
import unix { Process }
import /src/fakes { Meddler }
import /src/probe/main as probe_program
import /src/units { Slack }

// Tells the test which process is sleeping, which Timer doesn't.
pub port Kernel {
  // Returns how many nanoseconds after its deadline the process wakes.
  sleep(pid: Int) -> Int
}

pub const scheduling_delay = 300

// Another program replaces the slack `from` with `to`, just before a process's nth sleep.
pub data Meddling { from: Int, to: Slack, nth: Int }

// Each sleep uses all of its process's slack. With the `faulty` slack, it takes a nanosecond more.
// With the `stalling` slack, each process's second sleep takes a microsecond more.
pub shared type FakeKernel {
  pub faulty: Int? = none,
  pub stalling: Int? = none,
  pub meddling: Meddling? = none,
  pub sleeps: Map<Int, Int> = Map(),
}

pub FakeKernel is Kernel {
  fn sleep(edit self, pid: Int) -> Int {
    @sleeps.increment(pid)
    if @meddling is some(change) and @sleeps.get(pid) == change.nth {
      if Meddler.peek(pid) == change.from { Meddler.overwrite(pid, change.to) }
    }

    slack = Meddler.peek(pid)
    used = if slack == 1 { 0 } else { slack }
    stall = if @stalling == slack and @sleeps.get(pid) == 2 { 1000 } else { 0 }
    used + scheduling_delay + stall + if @faulty == slack { 1 } else { 0 }
  }
}

// One probe's time, which passes only while it sleeps.
type ProbeClock { now: Int = 0 }

ProbeClock is FineClock {
  fn nanos(self) -> Int { @now }
}

ProbeClock is Timer {
  forward sleep
  fn block_core(edit self, time: Duration) {
    @now += time.micros() * 1000 + Kernel.sleep(Process.pid())
  }
}

// Only a baseline probe's sleeps take any of the machine's time. So the others are over first, and
// it takes no extra ones.
data SlowBaseline {}

SlowBaseline is Timer {
  forward sleep
  fn block_core(self, time: Duration) {
    Timer.block_core(time)
    is_baseline = Env.args().size == 3  // Its slack may have been meddled with.
    if is_baseline { sim.block_core(1s) }
  }
}

pub fn probe_main(_program: Str) -> u8 {
  with FineClock, Timer = ProbeClock {} {
    with Timer = SlowBaseline {} { probe_program.main() }
  }
}
