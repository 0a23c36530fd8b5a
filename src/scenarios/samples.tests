// The plans, saved sweeps and messages that several files of tests share.

pub const plan_text = `{"slacks": ["2us", "1ms"], "intervals": ["1ms", "5ms"], "wakeups": 2}`

pub const uneven_plan = `{"slacks": ["20ms"], "intervals": ["1ms"]}`

pub const needs_unit = "needs a number and a unit, which is ns, us, ms, s, m or h"

pub const small_sweep = `
  {"probes": [
   {"pid": 11, "slack_ns": 1, "interval_ns": 1000000, "sleeps": [[5000000000, 5001020000]]},
   {"pid": 12, "slack_ns": 50000, "interval_ns": 1000000, "sleeps": [[5000000000, 5001095000]]}]}
  `

pub const other_sweep =
  small_sweep.replace("5001020000", "5001020001").replace("5001095000", "5001095001")

pub const two_intervals = `
  {"probes": [
   {"pid": 71, "slack_ns": 1, "interval_ns": 1000000,
    "sleeps": [[5000000000, 5001020000], [5001020200, 5002060200], [5002060400, 5003085400],
    [5003085600, 5004106600], [5004106800, 5005128800], [5005129000, 5006152000]]},
   {"pid": 72, "slack_ns": 50000, "interval_ns": 1000000,
    "sleeps": [[5000000000, 5001070000], [5001070200, 5002130200], [5002130400, 5003220400]]},
   {"pid": 73, "slack_ns": 1, "interval_ns": 20000000,
    "sleeps": [[5000000000, 5020035000], [5020035200, 5040075200], [5040075400, 5060113400]]},
   {"pid": 74, "slack_ns": 50000, "interval_ns": 20000000,
    "sleeps": [[5000000000, 5020088000], [5020088200, 5040183200], [5040183400, 5060273400]]}]}
  `
