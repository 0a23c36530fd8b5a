// What a probe and the runner say to each other, and how the runner reads it:
//
//   probe:   ready
//   runner:  go             once the probe's slack is in place
//   probe:   done           after its planned sleeps
//   probe:   stopped COUNT  only a baseline probe, after its extra sleeps under the runner's lock
//   runner:                 closes the probe's input, once every probe has finished sleeping
//   probe:   BEGAN WOKE     a line for each sleep
import ./units { Count, Instant, Sleep }

pub const ready_line = "ready\n"
pub const go_line = "go\n"
pub const done_line = "done\n"
pub const stopped_prefix = "stopped "

fn parse_sleep(line: [u8]) -> Sleep? {
  (began, woke) = line.cut(' ')
  Sleep { began: try Instant.of(try began.to_int()), woke: try Instant.of(try (try woke).to_int()) }
}

// What a probe printed after its planned sleeps, if it has finished those.
pub fn after_planned(output: [u8]) -> [u8]? {
  (try output.strip_prefix(ready_line)).strip_prefix(done_line)
}

// How many extra sleeps a baseline probe took and what it printed next, if it has stopped.
pub fn after_extra(output: [u8]) -> (Size, [u8])? {
  (count, rest) = (try (try after_planned(output)).strip_prefix(stopped_prefix)).cut('\n')
  (try Size.of(try count.to_int()), try rest)
}

// Reads all that a probe printed. Returns none unless it's a whole report of the planned wakeups,
// and of a baseline probe's extra ones.
pub fn parse_report(output: [u8], wakeups: Count, is_baseline: Bool = false) -> List<Sleep>? {
  (extra, lines) = if is_baseline {
    try after_extra(output)
  } else {
    (0, try after_planned(output))
  }

  var sleeps = List<Sleep>()
  for line in (try lines.strip_suffix("\n")).split('\n') { sleeps.push(try parse_sleep(line)) }

  if sleeps.size - extra == wakeups { sleeps } else { none }
}
