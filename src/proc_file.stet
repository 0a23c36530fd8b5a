// Stet's file calls can read /proc but don't write there, so this one write is in proc_file.c.
import glue

pub port ProcFile {
  // Writes the number to /proc/PID/timerslack_ns.
  write_timer_slack(pid: Int, nanos: Int) fails glue.LibraryError
}
