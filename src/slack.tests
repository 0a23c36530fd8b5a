import glue
import system { FakeDisk }

// The real provider runs in these tests, over a /proc that's a fake disk.
const entry = "/proc/42/timerslack_ns"

data FakeProcFile { ignores_writes: Bool = false }

FakeProcFile is ProcFile {
  fn write_timer_slack(self, pid: Int, nanos: Int) {
    if not @ignores_writes {
      Fs.files["/proc/{pid}/timerslack_ns"] = copy "{nanos}\n".bytes
    }
  }
}

fn proc_with_entry() -> FakeDisk {
  var disk = FakeDisk.new()
  disk.files[entry] = copy "50000\n".bytes
  disk
}

with Fs, Disk, FileInfo, FileControl = proc_with_entry()

test "a slack is written, and then read back" (slack: Slack)
    with ProcFile = FakeProcFile {}, SlackEntry = Procfs {} {
  grant(42, slack)
  expect io.read_text(entry) == "{slack}\n"
  expect SlackEntry.read(42) returned :holds(slack)
  expect before SlackEntry.read(pid) { SlackEntry.write(pid, slack) returned :done }
}

test "a write that fails is refused, even if the slack is already right"
    with ProcFile = FakeProcFile {}, SlackEntry = Procfs {} {
  ProcFile.write_timer_slack.answer_next(glue.LibraryError { message: "No such process" })
  expect grant(42, 50_000) fails :not_written("No such process")
}

test "a write that's ignored is refused"
    with ProcFile = FakeProcFile { ignores_writes: true }, SlackEntry = Procfs {} {
  expect grant(42, 1000) fails :differs(50_000)
}

test "an entry that can't be read back is refused"
    with ProcFile = FakeProcFile { ignores_writes: true }, SlackEntry = Procfs {} {
  expect grant(43, 1000) fails :not_read("no such file or folder")

  Fs.files[entry] = []
  expect grant(42, 1000) fails :not_read("it isn't a number")
}
