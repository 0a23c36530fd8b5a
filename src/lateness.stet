// Works out how far wakeups overshot, and which of them were late.
import ./results { ProbeResult }
import ./units { Interval, Overshoot, Sleep, no_slack }

pub fn overshoot(sleep: Sleep, interval: Interval) -> Overshoot {
  claim sleep.began + interval + result == sleep.woke

  deadline = sleep.began + interval
  sleep.woke - deadline
}

// In the order of its wakeups. A probe that wasn't measured has none.
pub fn overshoots(each: ProbeResult) -> List<Overshoot> {
  :measured(sleeps) = each.outcome else return []
  sleeps.map(sleep => overshoot(sleep, each.probe.interval))
}

// By nearest rank, so it's always an overshoot that was really measured.
pub fn percentile(sorted: [Overshoot], percent: Int) -> Overshoot {
  require not sorted.is_empty(), 1 <= percent <= 100

  sorted[(sorted.size * percent).ceil_div(100) - 1]
}

// The claims below are worded from the clock readings, so that they share nothing with the code.
pub spec fn sleeps_of(each: ProbeResult) -> [Sleep] {
  if each.outcome is :measured(sleeps) { sleeps } else { [] }
}

pub spec fn past_deadline(each: ProbeResult, sleep: Sleep) -> Int {
  sleep.woke - sleep.began - each.probe.interval
}

// The largest overshoot of the probes that were granted no slack, if any of them was measured.
pub fn baseline_delay(results: [ProbeResult]) -> Overshoot? {
  claim every each in results {
    every sleep in sleeps_of(each) {
      if each.probe.slack == 1 {
        result is some(delay) and past_deadline(each, sleep) <= delay
      }
    }
  }

  claim if result is some(delay) {
    any each in results {
      each.probe.slack == 1 and any sleep in sleeps_of(each) { past_deadline(each, sleep) == delay }
    }
  }

  results
    .filter(each => each.probe.slack == no_slack)
    .filter_map(each => overshoots(each).max())
    .max()
}

// The positions, among a probe's wakeups, of those that came later than its slack plus the delay.
pub fn late_wakeups(each: ProbeResult, delay: Overshoot) -> List<Int> {
  claim result == range_list(0, sleeps_of(each).size).filter(at => {
    past_deadline(each, sleeps_of(each)[at]) > each.probe.slack + delay
  })

  var late = List<Int>()
  for at, nanos in overshoots(each) {
    if nanos > each.probe.slack + delay { late.push(at) }
  }

  late
}

// Nobody is sent chasing a wakeup that its slack, and a delay that was seen with no slack, explain.
pub proof fn explained_wakeups_are_not_flagged(results: [ProbeResult], suspect: ProbeResult) {
  claim if baseline_delay(results) is some(delay) {
    every at in late_wakeups(suspect, delay) {
      every other in results {
        every sleep in sleeps_of(other) {
          other.probe.slack != 1
            or past_deadline(suspect, sleeps_of(suspect)[at]) - past_deadline(other, sleep)
              > suspect.probe.slack
        }
      }
    }
  }
}
