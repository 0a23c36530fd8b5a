import glue
import system { FakeDisk }
import ./units { Pid }

// The real provider runs in these tests, over a /proc that's a fake disk.
const entry = "/proc/42/timerslack_ns"
const stat_entry = "/proc/42/stat"
const own_status = "/proc/self/status"

data FakeProcFile { ignores_writes: Bool = false }

FakeProcFile is ProcFile {
  fn write_timer_slack(self, pid: Int, nanos: Int) {
    if not @ignores_writes {
      Fs.files["/proc/{pid}/timerslack_ns"] = copy "{nanos}\n".bytes
    }
  }
}

// A real /proc/PID/stat, apart from its name and its policy.
fn stat_with(policy: Int) -> List<u8> {
  concat([
    "42 (a) 1 (b) S 25436 25436 1430 0 -1 4194304 99 0 0 0 0 0 0 0 20 0 1 0 100554 3133440 358 ",
    "18446744073709551615 94451989282816 94451989302697 140728626479168 0 0 0 0 0 0 0 0 0 17 1 0 ",
    "{policy} 0 0 0 94451989318704 94451989320320 94452948480000 140728626485780 140728626485800 ",
    "140728626485800 140728626487275 0\n",
  ])
}

// Part of a real /proc/self/status. Its pids go from the namespace of /proc down to the reader's.
fn status_with(pids: [Int]) -> List<u8> {
  listed = pids.map(pid => "\t{pid}").join("")
  concat([
    "Name:\tmain\nTgid:\t{pids[0]}\nPid:\t{pids[0]}\nPPid:\t1437\nGroups:\t \n",
    "NStgid:{listed}\nNSpid:{listed}\nNSpgid:{listed}\nThreads:\t2\n",
  ])
}

fn proc_with_entry() -> FakeDisk {
  var disk = FakeDisk.new()
  disk.files[entry] = copy "50000\n".bytes
  disk.files[stat_entry] = stat_with(0)
  disk.files[own_status] = status_with([41])
  disk
}

with Fs, Disk, FileInfo, FileControl = proc_with_entry()
with ProcFile = FakeProcFile {}, SlackEntry = Procfs {}

test "a slack is written, and then read back" (slack: Slack) {
  grant(42, slack)
  expect io.read_text(entry) == "{slack}\n"
  expect SlackEntry.read(42) returned :holds(slack)
  expect before SlackEntry.read(pid) { SlackEntry.write(pid, slack) returned :done }
}

test "a write that fails is refused, even if the slack is already right" {
  ProcFile.write_timer_slack.answer_next(glue.LibraryError { message: "No such process" })
  expect grant(42, 50_000) fails :not_written("No such process")
}

test "a write that's ignored is refused" {
  ProcFile.ignores_writes = true
  expect grant(42, 1000) fails :differs(50_000)
}

test "an entry that can't be read back is refused" {
  ProcFile.ignores_writes = true
  expect grant(43, 1000) fails :not_read("no such file or folder")

  Fs.files[entry] = []
  expect grant(42, 1000) fails :not_read("it isn't a number")
}

test "a real-time process is refused, even if its entry shows the slack" {
  Fs.files[stat_entry] = stat_with(each(1, 2, 6))
  expect grant(42, 1000) fails :real_time
}

test "a refusal blames the policy just if it's real-time, whatever the entry shows" (shown: Size) {
  ProcFile.ignores_writes = true
  policy = each(0..=7)
  Fs.files[entry] = copy "{shown}\n".bytes
  Fs.files[stat_entry] = stat_with(policy)
  var reason = ""
  grant(42, 1000) catch refusal { reason = refusal.describe() }
  if policy is 1 | 2 | 6 {
    expect reason.contains("real-time scheduling policy")
  } else {
    expect reason == if shown == 1000 { "" } else { "its slack read back as {shown} ns" }
  }
}

test "a batch or idle process is granted its slack" {
  Fs.files[stat_entry] = stat_with(each(3, 5))
  expect grant(42, 1000) succeeds
}

test "a process whose policy can't be read is refused" {
  Fs.files[stat_entry] = copy "42 (exe) S 1".bytes
  expect grant(42, 1000) fails :not_read("its scheduling policy is unknown")

  io.remove(stat_entry)
  expect grant(42, 1000) fails :not_read("no such file or folder")
}

test "a write that doesn't finish is refused" {
  SlackEntry.write.answer_next(each(:timed_out, :canceled, :malformed))
  expect grant(42, 50_000) fails :not_written("the write didn't finish")
}

test "a read that doesn't finish is refused" {
  SlackEntry.read.answer_next(each(:timed_out, :canceled, :malformed))
  expect grant(42, 1000) fails :not_read("the read didn't finish")
}

test "a /proc from another pid namespace is refused, and its process 42 is left alone" {
  Fs.files[own_status] = status_with([25436, 1])
  expect grant(42, 1000) fails :not_written("/proc belongs to another pid namespace")
  expect io.read_text(entry) == "50000\n"
}

test "a slack is written exactly if /proc has the runner's own pids" (outer: List<Pid>, own: Pid) {
  // A process may happen to have the same pid in two namespaces.
  pids = (outer + each([own], [own, own])).map(pid => Int(pid))
  Fs.files[own_status] = status_with(pids)
  _ = grant(42, 1000) catch _ {}
  expect io.read_text(entry) == if pids.size == 1 { "1000\n" } else { "50000\n" }
}

test "a kernel with no pid namespaces is fine, but a status that can't be read isn't" {
  io.remove(own_status)
  expect grant(42, 1000) fails :not_written(`"/proc/self/status": no such file or folder`)

  Fs.files[own_status] = copy "Name:\tmain\nPid:\t41\n".bytes
  expect grant(42, 1000) succeeds
}
