# Notes

## Open questions
- SPEC.md doesn't say how a group picks its variables. Here a group is a run of neighboring
  entries, and each variable has one equation, so the answer and the residual have the same size.
  A solver that interleaves its fields has to gather them first.
- SPEC.md doesn't define "stalled", "oscillating" or "blown up". README.md gives the definitions
  that were chosen, and their thresholds are options.

## Rules that must always hold
1. I'm never told that my solver has converged unless every group meets its own tolerance, and its
   answer and residual contain only finite values. When they all do, I'm told at once.
2. The worst entry and its position are exactly those that a plain scan finds.
3. A norm that can be represented never overflows along the way, and a tiny one never vanishes.
4. A NaN or an infinity anywhere is reported as a blow-up in the iteration that has it.
5. A solver whose residual keeps falling at a useful rate is never called stalled or oscillating.
6. The lagging group is one that still misses its tolerance, and none is worse off.
