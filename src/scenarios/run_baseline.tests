// `run`: how long the baseline probes go on sleeping.
import tasks
import server/scenarios { start_command }
import /src/fakes { FakeEntries, Meddler }
import /src/main { slack_row, wakeups_with, with_timed_sweep }
import /src/slack { SlackEntry }
import ./fake_machine { FakeMachine, Freeze, Machine, Nap }
import ./samples { uneven_plan }

with SlackEntry, Meddler = FakeEntries {}, Machine = FakeMachine {}

test "a stall of the whole machine isn't blamed on slack" with scenarios {
  Machine.freezes = [Freeze { at: 1s, length: 300ms }]
  with_timed_sweep(uneven_plan, runner => {
    expect runner.wait_for_exit(1m) == 0
    expect runner.stdout().contains("\nBaseline delay: 300000000 ns")
  })
}

type Millis = Int where 1 <= it <= 12
type Slacks = List<Millis> where it.size <= 2
type Intervals = List<Millis> where 1 <= it.size <= 2
type Wakeups = Int where 1 <= it <= 4
data DrawnPlan { slacks: Slacks, intervals: Intervals, wakeups: Wakeups }

fn DrawnPlan.source(self) -> Text {
  slacks = @slacks.map(ms => "\"{ms}ms\"").join(", ")
  intervals = @intervals.map(ms => "\"{ms}ms\"").join(", ")
  "\{\"slacks\": [{slacks}], \"intervals\": [{intervals}], \"wakeups\": {@wakeups}}"
}

// A freeze of the probes with one of the plan's slacks, or of all if it has no such slack.
data DrawnFreeze { slack: Wakeups, at: Millis, length: Millis }

fn DrawnFreeze.of(self, drawn: DrawnPlan) -> Freeze {
  slack = drawn.slacks.get(@slack - 1).map(ms => ms * 1_000_000)
  Freeze { slack, at: 4ms * @at, length: 4ms * @length }
}

fn naps_by_probe() -> List<List<Nap>> { Machine.naps.group_by(nap => nap.pid).values() }

test "the baseline sleeps just as long as any probe with slack" (
  drawn: DrawnPlan,
  freeze: DrawnFreeze,
) with scenarios {
  set_time_limit(120s)
  Machine.freezes = [freeze.of(drawn)]
  with_timed_sweep(drawn.source(), runner => {
    expect runner.wait_for_exit(1m) is some(0 | 1)
    over = Machine.naps.filter(nap => nap.slack > 1).map(nap => nap.ends).max() else 0s
    for naps in naps_by_probe() {
      last = naps[naps.size - 1]
      if last.slack > 1 {
        expect naps.size == drawn.wakeups
      } else {
        expect every at in 1..naps.size { naps[at].began == naps[at - 1].ends }
        expect naps[0].began == 0s and last.ends >= over
        expect naps.size == drawn.wakeups or (naps.size > drawn.wakeups and last.began <= over)
      }
    }

    // Every one of the baseline's wakeups counts.
    overshoots = Machine.naps
      .filter(nap => nap.slack == 1)
      .map(nap => (nap.ends - nap.began - nap.interval).micros() * 1000)
    delay = overshoots.max() else panic("there's always a baseline")
    row = slack_row(runner, "1")
    expect [row[2], row[6]] == ["{overshoots.size}", "{delay}"]
    expect runner.stdout().contains("\nBaseline delay: {delay} ns")
  })
}

test "the baseline has as many wakeups as fill the sweep" with scenarios {
  // The other probe is done at 99 × 22 = 2178 ms, in the baseline's 436th sleep.
  with_timed_sweep(`{"slacks": ["17ms"], "intervals": ["5ms"], "wakeups": 99}`, runner => {
    expect runner.wait_for_exit(1m) == 0
    expect [wakeups_with(runner, "1"), wakeups_with(runner, "17000000")] == ["436", "99"]
  })
}

test "with no slack to try, the baseline takes just its planned wakeups" with scenarios {
  with_timed_sweep(`{"slacks": [], "intervals": ["1ms", "20ms"], "wakeups": 10}`, runner => {
    expect runner.wait_for_exit(1m) == 0 and wakeups_with(runner, "1") == "20"
  })
}

test "the baseline doesn't wait for a probe whose slack was refused" with scenarios {
  SlackEntry.denied = [20_000_000]
  with_timed_sweep(uneven_plan, runner => {
    expect runner.wait_for_exit(1m) == 3 and wakeups_with(runner, "1") == "100"
  })
}

test "two sweeps at once each stop their own baseline" with scenarios {
  with_timed_sweep(`{"slacks": ["17ms"], "intervals": ["5ms"], "wakeups": 99}`, first => {
    _ = tasks.sleep(1s)
    second = start_command("run plan.json")
    for runner in [first, second] {
      expect runner.wait_for_exit(1m) == 0 and wakeups_with(runner, "1") == "436"
    }
  })
}
