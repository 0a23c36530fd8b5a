# Notes

## Open questions about the spec
- **Which number is "the baseline delay"?** The spec doesn't name a statistic. We take the largest overshoot of any measured no-slack wakeup, over all intervals. So a flag means "later than scheduling alone ever was in this run", but one stall in a baseline probe can hide late wakeups elsewhere. A percentile would flag more, including some of the baseline's own wakeups.
- **What is "no slack"?** Linux takes a written 0 to mean "go back to the default", which is usually 50 µs. So baseline probes are granted 1 ns, the least that can be set.
- **What if no baseline probe is measured?** We don't make up a delay. The report still shows the overshoots, and says that no wakeup could be judged.

## Rules that must always hold
1. No probe starts a timed sleep until its slack has been written and read back.
2. A probe whose slack couldn't be set is reported, and is never measured.
3. Overshoot is the wake time minus the intended deadline, in whole nanoseconds.
4. A wakeup is flagged exactly when its overshoot exceeds its granted slack plus the baseline delay.
5. The baseline delay comes only from probes that were granted no slack.
6. Every probe that was launched appears once in the report, as measured, failed or killed at its timeout.
