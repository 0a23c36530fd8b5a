// The lock that keeps baseline probes sleeping. The runner holds it while any probe with slack
// sleeps, and a probe can test it in one system call that never waits. A message wouldn't do: a
// signal, a read with a time limit or a C function each gives a Stet program a thread that wakes
// every 5 ms, and that would be measured as delay.
import io
import system { Disk }
import ./units { Pid }

// Any file would do that all can open. Each runner locks the byte at its own pid, so that sweeps
// can run side by side. The lock is advisory, and nothing is read or written.
const lock_file: Path = "/proc/version"

pub type SweepLock { file: io.File, runner: Pid }

pub fn open(runner: Pid) -> SweepLock { SweepLock { file: io.open(lock_file), runner } }

// The lock is held until the result is dropped.
pub fn hold(runner: Pid) -> SweepLock {
  lock = open(runner)
  if Disk.lock(lock.file.handle, runner, 1, :shared) is :failed(why) { fail lock.file.error(why) }
  lock
}

pub fn SweepLock.is_held(self) -> Bool {
  claim if succeeds { result == (last Disk.is_locked returned :locked) }

  match Disk.is_locked(@file.handle, @runner, 1) {
    :locked => true
    :unlocked => false
    :failed(why) => fail @file.error(why)
  }
}
