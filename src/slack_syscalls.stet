// Stet has no call that sets a timer slack, and its file calls don't write to /proc. So these two
// are in slack_syscalls.c.
import glue

pub port ProcFile {
  // Writes the number to /proc/PID/timerslack_ns.
  write_timer_slack(pid: Int, nanos: Int) fails glue.LibraryError
}

pub port OwnThread {
  // Sets the calling thread's slack, which takes no privilege and no /proc.
  set_timer_slack(nanos: Int)
}
