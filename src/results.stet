// What became of each probe.
import ./plan { Probe }
import ./probe { Sleep }

pub type Outcome =
  | measured(List<Sleep>)
  | failed(Text)
  | killed(after: Duration)  // at its timeout

// A probe that couldn't be started has no pid.
pub data ProbeResult { probe: Probe, pid: Int?, outcome: Outcome }
