# washchart

A statechart library for washer firmware that's written in C. SPEC.md says what it's for.
