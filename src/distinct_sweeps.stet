// Reads the sweeps for `combine`. A sweep can't confirm itself, so one that's given twice is
// refused, even in part.
import cli
import error
import splitmix
import ./combine { Sweep }
import ./results { ProbeResult }
import ./saved
import ./units { Sleep }

spec fn share_no_measured_probe(earlier: [ProbeResult], later: [ProbeResult]) -> Bool {
  every one in earlier {
    every other in later {
      one.outcome is not :measured(_)
        or one.outcome != other.outcome
        or one.pid != other.pid
        or one.probe.slack != other.probe.slack
        or one.probe.interval != other.probe.interval
    }
  }
}

pub fn read(files: [cli.File]) -> List<Sweep> {
  // No measured probe is counted from two files.
  claim if succeeds {
    every later in 0..result.size {
      every earlier in 0..later {
        share_no_measured_probe(result[earlier].results, result[later].results)
      }
    }
  }

  claim if succeeds {
    result.size == files.size and every later in 0..result.size {
      every earlier in 0..later { result[earlier].results != result[later].results }
    }
  }

  var sweeps = List<Sweep>(), seen = SeenProbes.new()
  for file in files {
    invariant every sweep in sweeps { seen.covers(sweep.results) }

    results = saved.read(file.path())
    if sweeps.find_where(earlier => earlier.results == results) is some(at) {
      fail error.other("{files[at]} and {file} hold the same sweep")
    }

    if seen.find_sharer(sweeps, results) is some(at) {
      fail error.other("{files[at]} and {file} share a measured probe")
    }

    seen.add(results)
    sweeps.push(Sweep(file.text(), results))
  }

  sweeps
}

fn hash_of(pid: Int?, slack: Int, interval: Int, sleeps: [Sleep]) -> u64 {
  var hash = hash_pair(slack, interval) ^ u64.wrap(pid else 0)
  for sleep in sleeps {
    hash = hash *% splitmix.increment +% hash_pair(sleep.began, sleep.woke)
  }

  hash
}

fn hash_pair(a: Int, b: Int) -> u64 {
  splitmix.mix(u64.wrap(a) *% splitmix.increment +% u64.wrap(b))
}

// Only a measured probe has one.
fn fingerprint(each: ProbeResult) -> u64? {
  :measured(sleeps) = each.outcome else return none
  hash_of(each.pid, each.probe.slack, each.probe.interval, sleeps)
}

// Their numbers don't count.
fn is_same_probe(a: ProbeResult, b: ProbeResult) -> Bool {
  a.pid == b.pid
    and a.probe.slack == b.probe.slack
    and a.probe.interval == b.probe.interval
    and a.outcome == b.outcome
}

// Finds a measured probe that's in two sweeps, without comparing each probe with every other.
type SeenProbes { fingerprints: Set<u64> }

fn SeenProbes.new() -> SeenProbes { SeenProbes { fingerprints: Set() } }

spec fn SeenProbes.covers(self, results: [ProbeResult]) -> Bool {
  every each in results {
    if fingerprint(each) is some(hash) { @fingerprints.has(hash) }
  }
}

fn SeenProbes.add(edit self, results: [ProbeResult]) {
  claim @covers(results)
  claim every hash: u64 {
    if (old @fingerprints).has(hash) { @fingerprints.has(hash) }
  }

  @fingerprints.extend(results.filter_map(fingerprint))
}

// The position of a sweep that has one of these measured probes. They've all been added.
fn SeenProbes.find_sharer(self, sweeps: [Sweep], results: [ProbeResult]) -> Int? {
  proved require every sweep in sweeps { @covers(sweep.results) }
  claim (result is none)
    == every sweep in sweeps { share_no_measured_probe(sweep.results, results) }

  for each in results {
    if fingerprint(each) is some(hash) and @fingerprints.has(hash) {
      sharer = sweeps.find_where(sweep => sweep.results.any(other => is_same_probe(other, each)))
      if sharer is not none { return sharer }
    }
  }

  none
}
