// A time as it's written in a plan or on the command line, such as 20ms.
import time { NanoDuration }
import ./units { Interval, IntervalRange }

// It has no length if that's too large for an Int. `read` can't refuse such a time itself, since
// all that it refuses gets the one message in `misfit`. So WrittenTime does, in words of its own.
pub data ParsedTime { length: Int? }

pub ParsedTime is Shown, FromText {
  misfit = "needs a number and a unit, which is ns, us, ms, s, m or h"

  fn text(self) -> Text { @length.map(nanos => "{nanos}ns") else "too large" }

  fn read(text: Str) -> ParsedTime? {
    parsed = NanoDuration.parse(text) catch e {
      return if e is :too_large { ParsedTime { length: none } } else { none }
    }

    ParsedTime { length: parsed.ns }
  }
}

pub fn ParsedTime.nanos(self) -> Int { @length else panic("a time that's too large is refused") }

pub type WrittenTime = ParsedTime where it.length is not none, "is too large"

// The limits are Interval's own, in words that suit a time with a unit.
pub type WrittenInterval = WrittenTime
  where IntervalRange.of(it.nanos()) is not none, "must be from 1us to 31 years",
    Interval.of(it.nanos()) is not none, "must be a whole number of microseconds"
