# liveness

Dense bitsets, and a liveness analysis for a small shader language. SPEC.md describes the goal.
