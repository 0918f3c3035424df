# Reviews

## 2027-01-07, of c7efba8
Two bugs were found, one of speed and one small one in the estimate. No status, norm or worst entry
broke a rule. Unless a case says otherwise, it has one group of size 1 with an absolute tolerance of
1e-6, an answer of 1, and the default options.

### What was tried
All of it went through a separate program that added the package as README.md says.
- 6,000 vectors against exact arithmetic, from subnormals to the largest float, with ties, NaNs and
  infinities.
- 225,000 reports of drawn solves against a model written from README.md and NOTES.md, with lists,
  scales, limits on iterations and windows from 4 to 50.
- 30,000 drawn layouts for the error that they get, and scattered groups of up to three million
  entries against copies, on one core and on four.
- Jacobi, Newton's method, two momentum methods, cycles with periods from 2 to 100, four of the
  ticket's seven cases, and README.md's first example.
- Times as the window, the entries' magnitudes and the number of groups change.

### Bugs
**1. A wide window adds minutes to a slow solve.** Take Jacobi on a rod of 2,000 cells, from x = 0,
with r[i] = 1 - 2 x[i] + x[i-1] + x[i+1], x += r / 2, and a relative tolerance of 1e-6. A window of
1,000 still calls it `stalled`. README.md says to lower `min_progress` or widen the window. Each of
these then converges at iteration 11,124,630. The machine is shared, so the times are rough.

| Options | The whole solve |
|-|-:|
| `min_progress: 1e-5` | 23 s |
| `window: 2000` | 97 s |
| `window: 5000` | 184 s |
| `window: 10000` | 327 s |

They should all take about as long. README.md says that `observe` adds under 100 ns for a group
whose largest residual keeps falling, and about 400 ns for one that's studied, and doesn't say that
this depends on the window. For a short case, observe the residual 0.999^k 100,000 times, with an
absolute tolerance of 1e-200. That took 14 ms with a window of 50, 95 ms with 2,048, 0.5 s with
2,050, 2.2 s with 10,000 and 17 s with 100,000. A constant residual took 80 ms with 50, and 12 s
with 10,000.

**2. A residual that only goes back and forth can get an estimate of about 10^18.** Observe the
residuals 2, 1, 2, 1 and so on, which Newton's method on x^3 - 2x + 2 gives from 0. At
iterations 10, 14, 16, 20 and 22 there should be no estimate. The history then reads the same
backward, so its fit is exactly level, and NOTES.md gives no estimate unless the norm is heading
down. Iterations 2, 4, 6, 8 and 12 rightly have none. But at 10, `remaining` is
3593765207167505408, and at 22 it's 8265659976485263360. With `max_iterations: 10`, the first of
those is in the `out_of_iterations` report. The cycles 1, 10 and 2, 1, 1 do the same.

### For the owner to decide
README.md or NOTES.md allows each of these, but they could hurt a user.
- **Slow, healthy solves are stopped by default.** The rod above is `stalled` at iteration 4,696
  with 400 cells, and at 461 with 1,000. With 300 it converges.
- **So is a well-tuned momentum method.** Take the heavy ball with its best step and momentum, on 30
  eigenvalues spread geometrically from 1 to 10,000, with a relative tolerance of 1e-8. It's
  `oscillating` from 49 to 68, and converges at 1,295.
- **One jump can stop a solve whose residual falls at every other step.** Take r = b - 1.9 x and
  x += r from 0, where b goes from 1 to 2 at iteration 60. It's `oscillating` at 84, after falling
  by 10% for 24 steps running, and converges at 192. "Falling" only compares the window's halves,
  so this keeps rule 5, though hardly in its everyday sense.
- **A group that's waiting for its turn stops the whole solve.** One residual is 0.9^k, and another
  stays at 1 until 60 and then falls likewise. It's `stalled` from 49 to 60, and converges at 192.
- **A window outlasts convergence.** After 49 residuals of 1 and 1,000 of 0, one more 1 is `stalled`
  at once.
- **By default, some stuck solves never end.** The sawtooth 0.9^(k mod 60) was still `running` after
  20,000 iterations. The ticket's case 7 also runs until its limit.
- **At the limit, the whole status hides divergence.** With the residual 10^k and a limit of 9, the
  solve is `out_of_iterations`, and only the group is `blown_up`. NOTES.md asks about this.
- **Mixed units with no scales mislead both ways.** Beside a strain of 1e-3 × 0.5^k, a stress that
  starts at 0 and then follows 2e6 × 0.5^k, with a tolerance of 1e-3, is `blown_up` at 1. It
  converges at 31. Beside a stress that starts at 1e8, a strain that doubles from 1e-3 is only
  reported at 64, when it has grown 10^19 times.
- **A group that starts exact, with only a relative tolerance, has a limit of zero.** A residual of
  1e-17 then leaves it `stalled`, and nothing warns of that.
- **A swing can be called a stall.** The answer [1, (-1)^k] with the residual [1, 0.5] is `stalled`.

## 2027-01-07, of 5ed3789
This looked where the review above didn't, and found one more bug, in the smallest window. The code
hasn't changed since, so both bugs above are still open. Cases have the same defaults as there.

### What was tried
All of it went through separate programs that added the package. The first three used Wasm and
JavaScript builds, and the bug was confirmed in a native one.
- BiCGSTAB, CGS, restarted GCR, conjugate gradients, Chebyshev, steepest descent, coordinate
  descent, over-relaxation, power iteration and chaotic maps, both healthy and stuck.
- Cycles of every period up to the window's, in windows of 4 to 10, 50 and 51. An insulated rod with
  `min_progress` down to 0 in each norm, and in single precision, was always stopped.
- 584,000 estimates for steady rates with a known end, which were all exact. JavaScript and Wasm
  gave the same 180,000 reports.
- Solves on several threads at once, with and without AVX-512, and going back to a copy of a monitor
  after a detour. The norms, positions, statuses and estimates agreed to the last bit.
- Sixteen programs on four cores, 65,536 interleaved groups, and a window of 2^56. Memory is about
  what README.md says, and didn't grow in 30 million iterations with blow-ups.
- The demo, and README.md's other three examples in a released program. A vector of 2^32 entries
  didn't fit in memory, so that's untried.

### Bugs
**1. With a window of 4, a stuck solve is `running` for ever unless its residual is level.** That
window is allowed, and nothing warns of this. These are the first reports that aren't `running`,
in up to a million iterations.

| The solve | Window of 4 | Window of 5 |
|-|-|-|
| Newton's method on x^3 - 2x + 2 from 0, with residuals 2, 1, 2, 1, ... | None | `oscillating` at 4 |
| The same residuals, with an answer that's always 1 | None | `stalled` at 4 |
| A residual drawn evenly from 1 to 2, with an answer that's always 1 | None | `stalled` at 183 |
| Over-relaxation, once it's down to its rounding errors | None | `stalled` at 484 |

The last has 20 cells from x = 0, r[i] = 0.1 - 2 x[i] + x[i-1] + x[i+1], a weight of 1.5 and a
relative tolerance of 1e-20.

Each should be reported, or the window refused. Rule 7 in NOTES.md says that a solve that has
stopped making progress is reported, and neither of its exceptions covers the first two. Their
windows' halves are equal, so no norm ever falls, and the residual repeats exactly. README.md does
advise a cycle shorter than half the window. But the third is no cycle, and README.md says that a
residual that's only noise is reported in the end if its answer stands still. NOTES.md only says
that a window of 4 shows no swing, which suggests `stalled`, as an answer of (-1)^k with a residual
of 1 gets at iteration 3. With `max_iterations: 1000`, the first solve runs to its limit, and its
group is still `running` there.

### For the owner to decide
README.md or NOTES.md allows each of these, but they could hurt a user.
- **A solve that can never converge gets a hopeful estimate at its limit.** The ticket's case 7 ends
  `out_of_iterations` with 1,737 to go, though its residual is never below 1. Of its 1,001 reports,
  516 have an estimate. The ticket uses that number to decide whether a longer run is worth it.
- **A group that's disturbed after converging gets a wild estimate, and can be blamed for it.** The
  residual of "a" is 0.5^k, and from 1,000 on it's 1e-4 × 0.5^(k - 1000). That of "b" is 0.988^k.
  At 1,000, "a" is lagging with 1,466 to go. It really needs 7, and "b" needs 145.
- **BiCGSTAB is stopped on an ordinary flow problem.** Take a grid of 100 by 100 from x = 0, with 4
  on the diagonal, -1.5 and -0.5 to the left and right, -1 above and below, a right side of 1 and a
  relative tolerance of 1e-8. It's `oscillating` at 53, or at 99 with a window of 100, and converges
  at 161.
- **So is a front that's crossing the grid, even with a `min_progress` of 0.** Take 200 cells from
  x = 0, with r[i] = x[i-1] - x[i], a 1 flowing in, and x += r. It's `stalled` from 49 to 199, and
  exact at 200.
- **Entries whose squares are subnormal are about 45 times slower to measure.** 100,000 of about
  1e-156 take 0.6 ms and not 13 µs, even if the largest entry is 1. README.md's times don't say so.
- **The huge estimates of the earlier bug 2 can stop a JavaScript caller.** If a wrapper exports the
  report as it is, the call throws, since the number is above 2^53. An insulated rod does it too.
