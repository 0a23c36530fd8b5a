# Slack Sweep Runner

Checks whether Linux timer slack costs only the slack that you grant. SPEC.md describes it.
