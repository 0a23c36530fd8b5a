// Saved sweeps that the tests of several commands read.

pub const small_sweep = `
  {"probes": [
   {"pid": 11, "slack_ns": 1, "interval_ns": 1000000, "sleeps": [[5000000000, 5001020000]]},
   {"pid": 12, "slack_ns": 50000, "interval_ns": 1000000, "sleeps": [[5000000000, 5001095000]]}]}
  `

pub const other_sweep =
  small_sweep.replace("5001020000", "5001020001").replace("5001095000", "5001095001")

pub const two_intervals = `
  {"probes": [
   {"pid": 71, "slack_ns": 1, "interval_ns": 1000000,
    "sleeps": [[5000000000, 5001020000], [5001020200, 5002060200], [5002060400, 5003085400],
    [5003085600, 5004106600], [5004106800, 5005128800], [5005129000, 5006152000]]},
   {"pid": 72, "slack_ns": 50000, "interval_ns": 1000000,
    "sleeps": [[5000000000, 5001070000], [5001070200, 5002130200], [5002130400, 5003220400]]},
   {"pid": 73, "slack_ns": 1, "interval_ns": 20000000,
    "sleeps": [[5000000000, 5020035000], [5020035200, 5040075200], [5040075400, 5060113400]]},
   {"pid": 74, "slack_ns": 50000, "interval_ns": 20000000,
    "sleeps": [[5000000000, 5020088000], [5020088200, 5040183200], [5040183400, 5060273400]]}]}
  `
