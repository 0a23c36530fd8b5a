// What became of each probe. It's all that a report is made from.
import unicode
import ./units { Interval, Slack, Sleep }

// The part of a probe's plan that a report shows.
pub data Label { number: Int, slack: Slack, interval: Interval }

// A text is the report's words after "failed: " or "killed: ".
pub type Outcome = measured(List<Sleep>) | failed(Text) | killed(Text)

// A probe that couldn't be started has no pid.
pub data ProbeResult { probe: Label, pid: Int?, outcome: Outcome }

// Another program's words as a report's table shows them, on one line with no control characters.
pub fn as_shown(words: Str) -> Text { unicode.format_table([[copy words]], []).trim_suffix("\n") }
