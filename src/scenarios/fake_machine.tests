// A kernel on which sleeps take simulated time, for tests of what happens when.
// Keep its path sorting after src/fakes.tests. Otherwise, in Stet 55, killing a frozen probe hangs.
import clock { Timer }
import sim
import unix { Process }
import /src/fakes { Meddler }
import /src/probe/main as probe_program

// Holds up the sleeps of the probes with this slack and interval, or of all if those are left out.
pub data Freeze { slack: Int? = none, interval: Duration? = none, at: Duration, length: Duration }

pub const for_good = 1000h

// One sleep. Its times count from the first sleep of all.
pub data Nap { pid: Int, slack: Int, interval: Duration, began: Duration, ends: Duration }

pub port Machine {
  // Returns how long the sleep takes.
  begin_sleep(pid: Int, slack: Int, interval: Duration, now: MonotonicTime) -> Duration
}

// Each sleep uses all of its slack, in whole milliseconds, and only a freeze delays it further.
pub shared type FakeMachine {
  pub freezes: List<Freeze> = [],
  pub naps: List<Nap> = [],
  pub first: MonotonicTime? = none,
}

pub FakeMachine is Machine {
  fn begin_sleep(
    edit self,
    pid: Int,
    slack: Int,
    interval: Duration,
    now: MonotonicTime,
  ) -> Duration {
    @first = @first else now
    began = now - (@first else now)
    var ends = began + interval + slack / 1_000_000 * 1ms
    for freeze in @freezes {
      is_hit = (freeze.slack else slack) == slack and (freeze.interval else interval) == interval
      if is_hit and freeze.at <= ends < freeze.at + freeze.length {
        ends = freeze.at + freeze.length
      }
    }

    @naps.push(Nap { pid, slack, interval, began, ends })
    ends - began
  }
}

data MachineTimer {}

MachineTimer is Timer {
  forward sleep
  fn block_core(self, time: Duration) {
    pid = Process.pid()
    sim.block_core(Machine.begin_sleep(pid, Meddler.peek(pid), time, Clock.monotonic()))
  }
}

pub fn timed_probe_main(_program: Str) -> u8 {
  with Timer = MachineTimer {} { probe_program.main() }
}
