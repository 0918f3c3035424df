// Healthy solves that are called stalled or oscillating, as README.md warns that they can be.

import convergence { Monitor, Options, Report }
import ./helpers { changes, follow, group }

fn follow_front(options: Options) -> List<Report> {
  var monitor = Monitor([group("x", 200)], options), x = List.filled(200, 0.0)
  List.filled_by(201, _ => {
    residual = List.filled_by(x.size, i => (x.get(i - 1) else 1.0) - x[i])
    report = monitor.observe(x, residual)
    for i, miss in residual { x[i] += miss }
    report
  })
}

test "a residual that's falling again after one jump can be called oscillating" {
  var monitor = Monitor([group("x")]), x = 0.0
  seen = List.filled_by(193, k => {
    load = if k < 60 { 1.0 } else { 2.0 }
    residual = load - 1.9 * x
    report = monitor.observe([x], [residual])
    x += residual
    report
  })

  expect changes(seen) == [(0, :running), (84, :oscillating), (85, :running), (192, :converged)]
}

test "a group that's waiting for its turn is called stalled, and so is the whole solve" {
  var monitor = Monitor([group("a"), group("b")])
  seen =
    List.filled_by(193, k => monitor.observe([1.0; 2], [0.9.powi(k), 0.9.powi(max(k - 60, 0))]))
  expect changes(seen) == [(0, :running), (49, :stalled), (61, :running), (192, :converged)]
  expect seen[49].lagging == "b" and seen[49].groups[0].status == :running
}

test "a front that's crossing the grid is called stalled, unless the window is long enough" {
  expect changes(follow_front(each(Options {}, Options { min_progress: 0.0 })))
    == [(0, :running), (49, :stalled), (200, :converged)]
  expect changes(follow_front(Options { window: 201 })) == [(0, :running), (200, :converged)]
}

test "a window outlasts convergence, so one new miss can be a stall, but a blow-up empties it" {
  expect changes(follow(1050, k => (1.0, if 49 <= k < 1049 { 0.0 } else { 1.0 })))
    == [(0, :running), (49, :converged), (1049, :stalled)]
  expect changes(follow(100, k => (1.0, if k == 49 { F64.nan() } else { 1.0 })))
    == [(0, :running), (49, :blown_up), (50, :running), (99, :stalled)]
}
