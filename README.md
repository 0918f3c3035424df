# convergence
This package tells an iterative solver when to stop. At each iteration, you show a `Monitor` the
current answer and its residual, which is the amount by which each equation still misses. It says
whether the solve has converged, stalled, begun oscillating, blown up or run out of iterations. It
also names the group of variables that's lagging, and estimates how many iterations remain.

It's proved that a solve is only called converged when every group is finite and meets its own
tolerance. Stalls, oscillations and estimates are judgments, and
[can be wrong](#when-the-monitor-is-wrong). The last two sections say [what's proved](#whats-proved)
and [what's only tested](#whats-only-tested).

## Watching a solve
Add the package to your program with `stet add PATH/TO/THIS/FOLDER solvers/convergence`. This whole
program solves three equations by adding the residual to the answer until the monitor says to stop.

```stet
import solvers/convergence { Group, Monitor, Options, Tolerance }

fn main() {
  groups = [
    Group { name: "flow", size: 2, tolerance: Tolerance { relative: 1e-8 } },
    Group { name: "heat", size: 1, tolerance: Tolerance { absolute: 1e-6, norm: :max } },
  ]

  var monitor = Monitor(groups, Options { max_iterations: 1000 })
  var x = [0.0, 0.0, 0.0]
  loop {
    residual = [x[1].cos() - x[0], x[0].sin() - x[1], x[0] - 0.1 * x[2]]
    report = monitor.observe(x, residual)
    if report.status != :running {
      Console.print("{report.status} after {report.iteration} iterations")
      return
    }

    if report.iteration % 50 == 25
        and report.lagging is some(name)
        and report.remaining is some(count) {
      Console.print("{report.iteration}: waiting for {name}, about {count} iterations to go")
    }

    for i in 0..3 { x[i] += residual[i] }
  }
}
```

It prints this:

```
25: waiting for heat, about 102 iterations to go
75: waiting for heat, about 55 iterations to go
125: waiting for heat, about 5 iterations to go
converged after 130 iterations
```

Make a new monitor for each solve, and call `observe` at every iteration. The first guess is
iteration 0. Set `max_iterations`, since some stuck solves stay `running`, and there's no limit by
default.

Each variable has one equation, so the answer and the residual have the same size and layout. The
groups divide up both in order, so "flow" is the first two entries here. A group meets its tolerance
when its residual's norm (`:l1`, `:l2` by default, or `:max`) is at most `absolute`, or at most
`relative` times its first residual. Give `absolute` to a group that may start exact, since its
limit would otherwise be zero.

demo/main.stet shows a solver that converges, stalls, oscillates and blows up. Build it with
`stet build demo/main.stet -o tmp/demo`, and run `tmp/demo`.

To get the norms of any vector without a monitor, `import solvers/convergence/norms` and call
`norms.measure(xs)`. A norm that can be represented doesn't overflow along the way.

## Statuses
Each group has one of these statuses. It describes the latest iteration, so it can change if you
carry on.

| A group is | When |
|-|-|
| `blown_up` | Its answer or residual has a NaN or an infinity, or its residual's norm is too large to represent. Or it misses its tolerance, with a residual that has grown by more than `max_growth`. |
| `oscillating` | Its residual isn't falling, and its answer goes back and forth. |
| `stalled` | Its residual isn't falling. It's level, or only jitters while its answer stands still. |
| `running` | None of the others applies. The residual may be rising. |
| `converged` | It's finite and meets its tolerance. |

The whole solve has converged if every group has. Otherwise it has the status of its *lagging*
group, which is the one that's worst off. From iteration `max_iterations` on, it's
`out_of_iterations` instead, unless it has converged or any group has blown up. That limit changes
nothing else in the report.

Stalls and oscillations are judged over a group's *window*, which by default is the last 50
iterations in which it missed its tolerance. A blow-up empties the window. A residual is *falling*
if any of its three norms is, which means that the norm's lowest or highest value in the window's
newer half is below the older half's by more than `min_progress`. A norm that's too large to
represent anywhere in the window is left out. Everything else, including the estimate, goes by the
norm that the tolerance names.

## The rest of the report
`report.lagging` names the group that's highest in the table above. Ties go to the one with the
longest estimate (or none), and then to the one that's the most times over its tolerance, where a
NaN is the most of all. `report.groups` has each group's status, estimate, norms and worst entry.

`report.remaining` is the lagging group's estimate. It's fitted to the iterations since the group
last met its tolerance, and to at most the last half window of those. It takes two of them, so a
group that hovers around its tolerance often has no estimate. There's also none if the fitted rate
is a fall of less than about one part in 10^12 an iteration, so none is above 2^53.

## Options
Pass `Options` as the monitor's second argument to change these.

| Option | Default | Meaning |
|-|-|-|
| `max_iterations` | none | This is how many steps the solver may take. A call that's refused for a wrong size doesn't count. It may be 0, but a negative one is refused with `:bad_option("max_iterations")`. |
| `window` | 50 | This many iterations are studied, and it's at least 5. No stall or oscillation is reported sooner, and a cycle should be shorter than half of it. |
| `min_progress` | 0.001 | A norm has to fall by this fraction in half a window. |
| `noise` | 1e-12 | An answer that moves by no more than this fraction of its size is standing still. |
| `max_growth` | 1e8 | A residual may grow to this many times the largest first residual of any group, or its own group's `absolute` if that's larger. A group with a [scale](#groups-in-different-units) doesn't go by the others. |

## When the monitor is wrong
One group that's `stalled` or `oscillating` stops the whole solve, even while the others make
progress. If you know better, carry on past that status, up to `max_iterations`.

A healthy solve can be called `stalled`.
- **It may be very slow.** Jacobi on a rod of 400 cells gains less than 0.1% in 25 iterations, in
  all three norms. Lower `min_progress` first, since a wider `window` costs memory and can cost
  time. For long plateaus, as with conjugate gradients on a very badly conditioned matrix, widen the
  window.
- **A group may be waiting for its turn, or a front may be crossing the grid.** A lower
  `min_progress` doesn't help, but a window that's longer than the wait does.
- **A group's window outlasts its convergence,** so one new miss can be `stalled` at once.

A healthy solve can be called `oscillating` if its residual jumps about, or rises for a whole
window. That can happen to Barzilai-Borwein steps, BiCGSTAB on a convective flow and a well-tuned
heavy ball, and to a residual that's falling again after one jump. A wider window makes it rarer.

A stuck solve can stay `running`.
- **It does while any norm happens to fall.** Noise, or a cycle that never quite repeats, can take
  many windows to be reported. A cycle that's longer than half the window may never be, so widen the
  window.
- **It does while its residual jitters without repeating and its answer drifts.** Only
  `max_iterations` will stop it.

The estimate assumes a steady rate, so it's too high for Newton's method. A solve that can never
converge may still have one, so it doesn't show that a longer run will succeed.

## Groups in different units
Give every group a `scale` if their units differ. Without one, a group measures its growth from the
largest first residual of any group. So a stress in pascals that starts exact can be called
`blown_up` as soon as the strain moves, and a strain that's diverging is reported late.

A scale is the size of a residual that's ordinary for the group, in its own units and in the norm
that its tolerance names.

```stet
var monitor = Monitor([
  Group { name: "strain", size: 1, tolerance: Tolerance { absolute: 1e-9 }, scale: 1e-3 },
  Group { name: "stress", size: 1, tolerance: Tolerance { absolute: 1.0 }, scale: 1e8 },
])
```

Such a group measures growth from the largest of its scale, its own first finite residual and its
`absolute`. So a scale of zero doesn't suit a group that may start exact. A scale changes no limit
and no norm, and doesn't help any other group. A negative, infinite or NaN one is refused with
`:bad_scale(name)`.

## Groups whose variables aren't neighbors
A group's `layout` says where its variables are, so you can pass your vectors as they stand.
Positions count from 0, and each vector is still as long as all the sizes together.

A `Pattern` has `width` neighboring entries from `first`, as many again `stride` further on, and so
on until the group has its size. The width is 1 unless it's given. This solver stores three
velocities, a pressure and a temperature for each cell.

```stet
import solvers/convergence { Group, Monitor, Pattern, Tolerance }

fn flow_monitor(cells: Size, tolerance: Tolerance) -> Monitor {
  velocity = Pattern { first: 0, width: 3, stride: 5 }
  (pressure, heat) = (Pattern { first: 3, stride: 5 }, Pattern { first: 4, stride: 5 })
  Monitor([
    Group { name: "velocity", size: 3 * cells, tolerance, layout: :pattern(velocity) },
    Group { name: "pressure", size: cells, tolerance, layout: :pattern(pressure) },
    Group { name: "heat", size: cells, tolerance, layout: :pattern(heat) },
  ])
}
```

A list gives the positions in any order. Patterns and lists get their positions first, and then each
other group takes the lowest that are left. So here "inside" has 1, 3 and 4, and "outlet" has 6 and
7.

```stet
var monitor = Monitor([
  Group { name: "inside", size: 3, tolerance },
  Group { name: "wall", size: 3, tolerance, layout: :list([5, 0, 2]) },
  Group { name: "outlet", size: 2, tolerance },
])
```

A group's report is the one that you'd get by copying its entries together in order of position, so
`residual.worst` counts within the group. `answer_worst_at` and `residual_worst_at` say where the
worst entries are in the whole vectors, unless the group is empty.

A layout that doesn't fit its group's size or the vectors is refused with `:bad_layout(name)`, and
so is a width below 1 or a stride below the width. A position that's given twice is refused with
`:repeated_position(Repeat { position, first, second })`, which names the two groups.

## Speed
`measure` reads a vector once, or twice if its largest entry is outside about 1e-135 to 1e135. It's
slower if a sum overflows and has to be redone exactly. Entries of about 1e-156 are many times
slower to measure, since their squares are subnormal.

`observe` measures both vectors and keeps no copy of them. With the default window, it adds under
100 ns for a group whose largest residual keeps falling, and about 400 ns for one whose window has
to be studied. It keeps about 6 KB for each group, or 8 KB once that has been studied.

`observe` uses several cores from 131,072 variables up, and `measure` does from 524,288 entries. The
answers are the same to the last bit on any number of cores. `STET_CORES` limits how many a program
uses, and the threads take about 2 MB.

All times here are from a shared Xeon with four cores. These are the best from bench/main.stet.

| Entries | A plain loop | `measure`, AVX2 | `measure`, AVX-512 |
|-:|-:|-:|-:|
| 3 | 5 ns | 7 ns | 7 ns |
| 100 | 130 ns | 67 ns | 36 ns |
| 4,000 | 7.3 µs | 0.84 µs | 0.58 µs |
| 100,000 | 180 µs | 17 µs | 12 µs |
| 20,000,000 | 35 ms | 4 ms | 4 ms |

These are averages from bench/jobs.stet, which times the package's share of whole solves.

| Job | In all | For each call |
|-|-:|-:|
| `flow`: 3,000 iterations of 1,256,000 variables in eight groups | 1.6 s | 0.54 ms |
| The same on one core | 3.1 s | 1.0 ms |
| `small`: 20,000 solves of 265 variables in four groups | 2.3 s | 0.73 µs |

### Patterns and lists
These are typical times from bench/cells.stet, for one call of the flow solve above on 250,000
cells.

| The vectors are | Four cores | One core |
|-|-:|-:|
| Copied into field order first, which is counted | 3.4 ms | 4.8 ms |
| Passed as they stand, with patterns | 1.0 ms | 4.1 ms |
| Passed as they stand, with lists | 1.2 ms | 5.6 ms |

Three fields take three passes over the same memory, so one core gains little, and can lose with
lists or without AVX-512. A scattered group's entries are copied whole only if it has fewer than
131,072, or if the largest is a NaN, or isn't zero and is outside about 1e-135 to 1e135.

If any group has a pattern or a list, making the monitor checks every position. That takes about
10 ms for this solve, and at least a byte for each variable until it's done. The monitor then keeps
nothing for each variable of a pattern, up to 16 bytes for each of a list, and up to 8 for each of
a group that takes what's left.

### Wide windows
A wide window adds no time to a residual whose largest entry keeps falling, as long as its worst
entry stays among a few variables. That's one for each 128 of the window, up to 64, in any half
window. Other costs grow with the window. These are the best times from bench/windows.stet for a
whole call with one group, while the machine was busy.

| The residual is | Window of 50 | 500 | 2,048 | 10,000 |
|-|-:|-:|-:|-:|
| Falling | 0.24 µs | 0.23 µs | 0.22 µs | 0.24 µs |
| Falling, with a worst entry that wanders among 200 | 0.39 µs | 0.57 µs | 2.0 µs | 8.7 µs |
| Falling, with an estimate right on a whole number, which needs a full fit | 0.40 µs | 1.0 µs | 3.2 µs | 17 µs |
| Falling in its sums, while the largest of 200 entries is level | 0.62 µs | 1.7 µs | 5.9 µs | 28 µs |
| Stuck | 1.0 µs | 10 µs | 39 µs | 200 µs |

Jacobi on a rod of 1,000 cells converges after 2.8 million iterations. That takes 4.2 s with a
`min_progress` of 1e-5, 4.3 s with a window of 2,048, and 4.7 s with one of 10,000.

With a window of 10,000, a monitor keeps about 1.5 MB for each group, or up to 9 MB if its worst
entry wanders.

## What's proved
The compiler proves what this section says for every input, apart from the exceptions that it gives.

These hold of `measure`, for a vector of any length.
- The worst entry and its position are those of a plain scan, and no NaN or infinity is missed.
- A norm that can be represented doesn't overflow, and it's zero only if every entry is. That's
  proved if no entry is above 1e270 in magnitude, and only tested for larger ones.

The accuracy of the `:l1` and `:l2` norms is only tested. In the rules below, a norm is the number
that `measure` returns.

These hold of convergence and blow-ups.
- A group has `converged` exactly when its entries are finite, and its residual's norm is finite and
  meets its tolerance. The solve has converged exactly when every group has.
- A group's `miss` is its residual in the norm that its tolerance names, and its `limit` is the
  looser of its two tolerances. A relative one always refers to the group's first finite iteration.
- A group is `blown_up` exactly when the table of statuses says so, with growth measured as the
  sections on options and units say.
- Whether a group with a scale has blown up depends on no other group. If its answer is finite, a
  residual that's within its scale is never a blow-up.
- No scale changes a tolerance's limit, a norm, whether a group has converged, or whether another
  group has blown up.

These hold of layouts.
- Every variable is in exactly one group. A group with a pattern or a list has just those positions,
  and the others take the lowest that are left, in turn.
- Whatever its layout, a group's norms and worst entries are, to the last bit, those that `measure`
  gives for its own entries in order of position.
- A reported position in the whole vector is one of the group's own, and holds its worst entry.
  Only an empty group has none.

These hold of stalls.
- No group is called `stalled` or `oscillating` until it has missed its tolerance for a window's
  worth of iterations, in a row or not, since it began or last blew up.
- No group is called `stalled` or `oscillating` while any norm of its residual is falling. "Falling"
  only compares the window's two halves, so a healthy solve can still be stopped.
- A level residual is reported. If no norm is falling in a full window, and the tolerance's norm
  varies by no more than about twice `min_progress`, the group isn't left `running`. Reporting one
  that cycles or jitters more widely is only tested.
- The monitor only skips its study of a full window if the residual's largest entry has fallen by
  more than `min_progress`.

The monitor compares norms by their logarithms, so these rules on stalls rest on two facts that are
only tested. A positive, finite norm has a finite logarithm, and a clear fall in a norm shows in it.

These hold of the whole report.
- A lagging group is named unless all have converged. No group is higher in the table of statuses,
  or has the same status and a longer estimate. The report has that group's estimate, and its status
  too unless the solve is `out_of_iterations`.
- `remaining` is 0 exactly when the group, or the whole solve, has converged. It's none for a group
  that has stalled, is oscillating or has blown up. For a running group it's none or from 1 to 2^53,
  and nothing more is proved about it. That upper bound is checked on every call. It's only tested
  that the least rate keeps an estimate within it.
- A solve is `blown_up` exactly when one of its groups is, whatever `max_iterations` is.
- A solve is `out_of_iterations` exactly when it has reached `max_iterations`, and has neither
  converged nor blown up. From that iteration on, it's never `running`, `stalled` or `oscillating`.
  No group is ever `out_of_iterations`.

These hold of failures.
- `Monitor(…)` accepts good groups, scales, layouts and options, and refuses bad ones. Which error
  it gives, and what that names, is only tested.
- `observe` fails only for a vector of the wrong size, and then changes nothing.
- `measure` and `observe` always end. Neither they nor `Monitor(…)` can panic, except that a monitor
  can't count past 2^56 iterations. That doesn't cover running out of memory.

## What's only tested
- The sums match plain ones to within rounding at every scale, and are never less than the largest
  entry. They don't overflow even within a rounding of the largest float. A tolerance is compared
  with the rounded norm, and `relative` times the first residual is rounded too. Near the smallest
  float, where few digits are left, that can make a limit noticeably looser.
- A residual that always misses its tolerance and repeats in less than half a window is reported
  within one. With the default `min_progress`, it only has to repeat to eight digits. One that's
  only noise is reported in the end if its answer stands still. Both are tried on drawn histories,
  down to the narrowest window.
- A scale changes nothing else in another group's report, such as a stall or an estimate. That's
  tried on drawn groups in different units.
- A layout changes nothing else in a report, such as a stall, a swing or an estimate. Whole reports
  are compared with those for copied vectors, on drawn layouts and on millions of variables.
- A limit on iterations changes nothing before it's reached, and then only the whole status. Whole
  reports are compared with those for no limit, on drawn solves.
- The answer's units change no status, as long as its norm can be represented.
- Whether a stuck group is `stalled` or `oscillating`, a running group's estimate, and the choice
  among groups with the same status and estimate. These are tried on made-up histories and on
  Newton's method, Jacobi, Gauss-Seidel, over-relaxation and conjugate gradients.
- An estimate goes by nothing from before its group last met its tolerance, apart from the limit.
  It's compared with a new monitor's, on drawn solves that converge and are disturbed.
- The shortcuts change no answer, except that with a window of 130 or more, an estimate above
  100,000 may move by one part in 100,000. Statuses, estimates and the lagging group are compared
  with a plain history on real and drawn solves, and unscaled sums with a plain loop, to the last
  bit.
- The estimate from running sums is the full fit's, with the same exception, in drawn windows of up
  to 20,000. It's proved that those sums never drift or overflow, but not that their margin for
  error is wide enough.
- A wide window doesn't slow a residual that keeps falling. Drawn ones are timed against the default
  window, and have to take less than five times as long.
