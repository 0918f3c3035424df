# Notes

## Open questions
None.

## Rules that must always hold
1. I'm never told that my solver has converged unless every group meets its own tolerance, and its
   answer and residual contain only finite values. When they all do, I'm told at once.
2. The worst entry and its position are exactly those that a plain scan finds. The entry at a
   reported position in the whole vector is that group's worst entry.
3. A norm that can be represented never overflows along the way, and a tiny one never vanishes.
4. A NaN or an infinity anywhere is reported as a blow-up in the iteration that has it, whatever the
   scale. A solve is `blown_up` exactly when one of its groups is, whatever my limit on iterations.
5. I'm never told that a group has stalled or is oscillating while any norm of its residual is
   falling, whichever norm its tolerance names.
6. The lagging group is one that still misses its tolerance, and none is worse off.
7. A solve that has really stopped making progress is still reported, with two exceptions that stay
   `running` until `max_iterations` stops them. Rule 5 wins when a stuck residual's norms take turns
   to fall. And a residual may jitter, without repeating, while its answer drifts.
8. Whether a group that has a scale has blown up never depends on any other group. Its scale never
   changes another group's report, or whether I'm told that the solve has converged.
9. Every variable is in exactly one group, or the monitor is refused. I get the same report, to the
   last bit, as if I'd copied each group's entries together myself in order of position. Only the
   positions in the whole vector differ.
10. My limit on iterations changes only the whole solve's status, and only from that iteration on.
    The solve is then `out_of_iterations`, unless it has converged or blown up.
11. No estimate is above 2^53, or goes by a residual from before the group last met its tolerance,
    apart from the first residual's part in a relative tolerance.

## Other rules
### Groups and layouts
- A monitor needs at least one group. Names must differ, and tolerances must be finite and not
  negative. A group may have no variables, and then it has converged.
- A bad layout is only reported if nothing else is wrong with any group or option. It names the
  first group whose list isn't as long as its size, whose width is less than 1, whose stride is less
  than its width, whose size isn't a multiple of its width, or that has a position outside the
  vectors, at either end. An empty group's pattern may start anywhere, but still needs a good width
  and stride.
- A repeated position is reported last. The error has the lowest one, and the groups that gave it
  the first two times, which may be the same group.

### Norms and growth
- The worst entry is the first NaN, or else the first entry of the largest magnitude.
- Finite entries in an answer are enough, even if the answer's own norm is too large to represent.
  Such a norm counts as the largest float, so no drift or swing shows in it.
- Growth is judged by dividing the residual by `max_growth`, which rounds. So with the default, one
  below about 2e-316 hasn't grown, even from zero.

### Stalls and swings
- Groups that take turns to converge only see their own turns. They're reported later, and may be
  called stalled though their answers go back and forth.
- A swing is looked for in the answer's Euclidean norm, and in the variable whose equation was worst
  when the window began. One that shows in neither is missed, and so is one that's a smaller
  fraction of the answer than the norm's drift.
- A residual repeats if the lowest and the highest values in the window's two halves match, to
  within the fraction `noise` or about a 100,000th of `min_progress`, whichever is larger.
- A residual that jitters without repeating is given a quarter as long to reach a new low as it took
  to reach the last one. It's also left running while the answer's norm drifts steadily.

### The report
- The groups' reports keep the order in which the groups were given. Of groups that are equally
  badly off, the first is the lagging one.
- After a NaN, the residuals that are furthest over their limits are an infinite one and one that
  misses a limit of zero, which tie. So do all that are within their limits, and have only blown up
  by their answers.
- There's no estimate at the first miss after a blow-up, or for a limit of zero.
- A blow-up doesn't restart the count toward `max_iterations`, and iterations that had converged
  count too.
