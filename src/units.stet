// The quantities that a sweep deals in. Every time is in whole nanoseconds.

// About 31 years. It leaves room to add a slack or an interval to any clock reading.
pub const max_nanos = 1_000_000_000_000_000_000

// Linux takes a slack of 0 to mean "use the default", so this is the least that can be granted.
pub const no_slack = 1

pub type Slack = Int where no_slack <= it <= max_nanos

pub type IntervalRange = Int where 1000 <= it <= max_nanos, "must be 1000 to 1000000000000000000"

// A sleep can only be asked for in whole microseconds.
pub type Interval = IntervalRange where it % 1000 == 0, "must be a whole number of microseconds"

pub fn duration_of(interval: Interval) -> Duration { interval / 1000 * 1us }

pub type Count = Int where it >= 1

// Linux can't have more processes than this (PID_MAX_LIMIT).
pub const max_pid = 1 << 22

pub type Pid = Int where 1 <= it <= max_pid

// A reading of the monotonic clock.
pub type Instant = Int where 0 <= it <= 1 << 62

pub data Sleep { began: Instant, woke: Instant }

// A wake time minus its deadline. It's negative for a wakeup that came early.
pub type Overshoot = Int where -(1 << 62) - max_nanos <= it <= 1 << 62
