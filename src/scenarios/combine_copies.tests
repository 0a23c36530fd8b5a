// `combine`: which files count as copies of each other.
import server/scenarios { CommandResult, run_command }
import /src/main { expect_refused, with_files }
import ./samples { other_sweep, small_sweep }

test "two sweeps with the same values are refused, naming both" with scenarios {
  copied = `
    {"probes":[
    {"interval_ns":1000000,"pid":11,"slack_ns":1,"sleeps":[[5000000000,5001020000]]},
    {"interval_ns":1000000,"pid":12,"slack_ns":50000,"sleeps":[[5000000000,5001095000]]}]}
    `

  with_files([("a.json", small_sweep), ("b.json", other_sweep), ("copy.json", copied)], () => {
    expect_refused("combine a.json copy.json", ["a.json", "copy.json"])
    expect_refused("combine copy.json b.json a.json", ["a.json", "copy.json"])
    expect_refused("combine a.json b.json b.json", ["b.json"])

    // Each of their probes differs by one nanosecond.
    expect run_command("combine a.json b.json").exit_code == 1
  })
}

test "two sweeps with the same values are refused, even if nothing was measured" with scenarios {
  sweep = `
    {"probes": [
     {"pid": 71, "slack_ns": 1, "interval_ns": 1000000,
      "killed": "another program has locked /proc/version"},
     {"pid": null, "slack_ns": 50000, "interval_ns": 1000000, "failed": "it couldn't be started"}]}
    `

  with_files([("a.json", sweep), ("b.json", sweep)], () => {
    stderr = "slack-sweep: a.json and b.json hold the same sweep\n"
    expect run_command("combine a.json b.json") == CommandResult { exit_code: 2, stderr }
  })
}

// A saved probe with an interval of 1 ms and two sleeps, which overshot by these amounts.
fn measured_probe(pid: Int, slack: Int, began: Int, first: Int, second: Int) -> Text {
  woke = began + 1_000_000 + first
  sleeps = "[[{began}, {woke}], [{woke + 500}, {woke + 500 + 1_000_000 + second}]]"
  "\{\"pid\": {pid}, \"slack_ns\": {slack}, \"interval_ns\": 1000000, \"sleeps\": {sleeps}}"
}

fn sweep_text(probes: [Text]) -> Text { "\{\"probes\": [{probes.join(", ")}]}\n" }

const baseline_71 = measured_probe(71, 1, 5_000_000_000, 20_000, 30_000)
const late_72 = measured_probe(72, 50_000, 5_000_000_000, 60_000, 95_000)

const on_time_sweep = sweep_text([
  measured_probe(81, 1, 9_000_000_000, 25_000, 21_000),
  measured_probe(82, 50_000, 9_000_000_000, 70_000, 64_000),
])

test "a sweep and a trimmed copy of it are refused, naming both" with scenarios {
  removed = measured_probe(73, 1_000_000, 5_000_000_000, 900_000, 1_010_000)
  whole = sweep_text([baseline_71, late_72, removed])
  trimmed = sweep_text([baseline_71, late_72])
  with_files([("whole.json", whole), ("trimmed.json", trimmed)], () => {
    order = each("whole.json trimmed.json", "trimmed.json whole.json")
    expect_refused("combine {order}", ["whole.json", "trimmed.json"])
  })
}

test "one shared probe is refused, wherever it is in each file" with scenarios {
  mon = sweep_text([baseline_71, late_72])
  wed = sweep_text([late_72, measured_probe(91, 1, 13_000_000_000, 22_000, 28_000)])
  with_files([("mon.json", mon), ("tue.json", on_time_sweep), ("wed.json", wed)], () => {
    stderr = "slack-sweep: mon.json and wed.json share a measured probe\n"
    expect run_command("combine mon.json tue.json wed.json")
      == CommandResult { exit_code: 2, stderr }
  })
}

test "sweeps may share their pids, and probes that failed or were killed" with scenarios {
  lost = `
    {"pid": null, "slack_ns": 50000, "interval_ns": 1000000, "failed": "it couldn't be started"},
    {"pid": 74, "slack_ns": 50000, "interval_ns": 1000000, "killed": "at its timeout of 1s"}
    `
  a = sweep_text([baseline_71, late_72, lost])
  b = sweep_text([
    measured_probe(71, 1, 9_000_000_000, 20_000, 30_000),
    measured_probe(72, 50_000, 9_000_000_000, 60_000, 95_000),
    lost,
  ])
  stdout = """
    Pairs: 1 late, 0 sometimes, 1 on time, 0 unknown

    Sweeps
    sweep  probes  baseline_ns  late  file
        1     2/4        30000     1  a.json
        2     2/4        30000     1  b.json

    Overshoot by pair
    slack_ns  interval_ns  wakeups  median_ns  max_ns  full  late  late_sweeps  verdict
           1      1000000        4      20000   30000     4     0          0/2  on time
       50000      1000000        4      60000   95000     4     2          2/2  late

    """

  with_files([("a.json", a), ("b.json", b)], () => {
    expect run_command("combine a.json b.json") == CommandResult { exit_code: 1, stdout }
  })
}

test "a probe may be repeated within one file" with scenarios {
  a = sweep_text([baseline_71, late_72, late_72])
  stdout = """
    Pairs: 0 late, 1 sometimes, 1 on time, 0 unknown

    Sweeps
    sweep  probes  baseline_ns  late  file
        1     3/3        30000     2  a.json
        2     2/2        25000     0  b.json

    Overshoot by pair
    slack_ns  interval_ns  wakeups  median_ns  max_ns  full  late  late_sweeps  verdict
           1      1000000        4      21000   30000     4     0          0/2  on time
       50000      1000000        6      64000   95000     6     2          1/2  sometimes

    """

  with_files([("a.json", a), ("b.json", on_time_sweep)], () => {
    expect run_command("combine a.json b.json") == CommandResult { exit_code: 0, stdout }
  })
}

// There are few such probes, so files often share one, or have two that differ in just one way.
type Variation =
  | plain
  | no_pid
  | pid
  | slack
  | interval
  | began
  | woke
  | more_sleeps
  | failed
  | killed

type Variations = List<Variation> where 1 <= it.size <= 3
type DrawnFiles = List<Variations> where 2 <= it.size <= 4

fn Variation.as_json(self) -> Text {
  plain = `{"pid": 7, "slack_ns": 1, "interval_ns": 1000, "sleeps": [[0, 1001], [2000, 3002]]}`
  sleeps = `"sleeps": [[0, 1001], [2000, 3002]]`
  match self {
    :plain => plain
    :no_pid => plain.replace("7", "null")
    :pid => plain.replace("7", "8")
    :slack => plain.replace("1,", "2,")
    :interval => plain.replace("1000", "2000")
    :began => plain.replace("2000", "2001")
    :woke => plain.replace("1001", "1002")
    :more_sleeps => plain.replace("]]", "], [4000, 5000]]")
    :failed => plain.replace(sleeps, `"failed": "why"`)
    :killed => plain.replace(sleeps, `"killed": "why"`)
  }
}

test "files are refused just if they're alike or share a measured probe" (files: DrawnFiles)
    with scenarios {
  with_files([], () => {
    var clashes = List<Text>()
    for later, probes in files {
      scenarios.write_file("f{later}", sweep_text(probes.map(probe => probe.as_json())))
      if not clashes.is_empty() { continue }
      for earlier, others in files[..later] {
        is_shared = probes.any(probe => probe is not :failed | :killed and others.has(probe))
        if is_shared or others == probes { clashes.push("f{earlier} and f{later}") }
      }
    }

    ran = run_command("combine " + List.filled_by(files.size, at => "f{at}").join(" "))
    if clashes.is_empty() {
      expect ran.exit_code is 0 | 1 | 3 and ran.stderr == ""
    } else {
      expect ran.exit_code == 2 and ran.stdout == ""
      expect clashes.any(names => ran.stderr.contains(names))
    }
  })
}
