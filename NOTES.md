# Notes

## Open questions
- Programs that give no scale should compile as they are, but two kinds need a one-line edit. A
  `match` that lists every `SetupError` needs an arm for `:bad_scale`, and a pattern that lists
  every field of a `Group` needs `..`. Sparing those would take a second way to make a monitor, with
  the scales kept outside `Group` and an error outside `SetupError`. Is that wanted?

## Rules that must always hold
1. I'm never told that my solver has converged unless every group meets its own tolerance, and its
   answer and residual contain only finite values. When they all do, I'm told at once.
2. The worst entry and its position are exactly those that a plain scan finds.
3. A norm that can be represented never overflows along the way, and a tiny one never vanishes.
4. A NaN or an infinity anywhere is reported as a blow-up in the iteration that has it, whatever the
   scale.
5. I'm never told that a group has stalled or is oscillating while any norm of its residual is
   falling, whichever norm its tolerance names.
6. The lagging group is one that still misses its tolerance, and none is worse off.
7. A solve that has really stopped making progress is still reported, with two exceptions that stay
   `running` until my own limit on iterations stops them. Rule 5 wins when a stuck residual's norms
   take turns to fall. And a residual may jitter, without repeating, while its answer drifts.
8. Whether a group that has a scale has blown up never depends on any other group.
9. Giving a group a scale never changes another group's report, or whether I'm told that the solve
   has converged.

## Other rules
- A group is a run of neighboring entries, and each variable has one equation, so the answer and the
  residual have the same size. A solver that interleaves its fields has to gather them first.
- The worst entry is the first NaN, or else the first entry of the largest magnitude. In a group's
  report, its position counts from the group's first variable.
- A monitor needs at least one group. Names must differ, and tolerances and scales must be finite
  and not negative. A group may have no variables, and then it has converged.
- Finite entries in an answer are enough, even if the answer's own norm is too large to represent.
  Such a norm counts as the largest float, so no drift or swing shows in it.
- A group's window only counts iterations in which it missed its tolerance, and a blow-up empties
  it. A relative tolerance keeps its first finite residual even then.
- Growth is judged by dividing the residual by `max_growth`, which rounds. So with the default, one
  below about 2e-316 hasn't grown, even from zero.
- Groups that take turns to converge only see their own turns. They're reported later, and may be
  called stalled though their answers go back and forth.
- A swing is looked for in the answer's Euclidean norm, and in the variable whose equation was worst
  when the window began. One that shows in neither is missed, and so is one that's a smaller
  fraction of the answer than the norm's drift. A window of 4 is too short to show any swing.
- A residual repeats if the lowest and the highest values in the window's two halves match, to
  within the fraction `noise` or about a 100,000th of `min_progress`, whichever is larger.
- A residual that jitters without repeating is given a quarter as long to reach a new low as it took
  to reach the last one. It's also left running while the answer's norm drifts steadily.
- A stalled or oscillating group decides the whole status, even while other groups make progress.
- The estimate is fitted to the last half window. There's none at the first iteration, if the
  tolerance's norm isn't heading down, for a limit of zero, or unless the group is running or has
  converged.
- Of groups that are equally badly off, the first is the lagging one. A NaN residual is further over
  its limit than any other. Next come an infinite one and one that misses a limit of zero, which
  tie. So do all that are within their limits, and have only blown up by their answers.
