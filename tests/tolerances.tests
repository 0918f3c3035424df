// When a group has converged.

import convergence { Group, Monitor, Norm, Tolerance }
import ./helpers { changes, flow_monitor, group, monitor_with }

test "each group has to meet its own tolerance" {
  var monitor = flow_monitor()
  first = monitor.observe([1.0; 3], [0.0, 0.002, 5.0])
  expect (first.iteration, first.status) == (0, :running) and first.lagging == "velocity"

  second = monitor.observe([1.0; 3], [0.0, 0.0, -11.0])
  expect (second.iteration, second.status) == (1, :running) and second.lagging == "pressure"

  third = monitor.observe([1.0; 3], [0.0, 1e-3, -10.0])
  expect third.status == :converged and third.lagging is none
}

test "a tolerance chooses its norm" {
  (norm, miss) = each((Norm.l1, 7.0), (Norm.l2, 5.0), (Norm.max, 4.0))
  var monitor = monitor_with(2, Tolerance { absolute: miss, norm })
  expect monitor.observe([0.0; 2], [3.0, -4.0001]).status == :running
  expect monitor.observe([0.0; 2], [3.0, -4.0]).status == :converged
}

test "the looser of the absolute and relative tolerances applies" {
  (first, limit) = each((80.0, 20.0), (2.0, 1.0))
  var monitor = monitor_with(1, Tolerance { absolute: 1.0, relative: 0.25 })
  expect monitor.observe([0.0], [first]).status == :running
  expect monitor.observe([0.0], [limit + 0.001]).status == :running
  expect monitor.observe([0.0], [limit]).status == :converged
}

test "a group that starts exact has a limit of zero if its only tolerance is relative" {
  exact = Group { name: "x", size: 1, tolerance: Tolerance { relative: 1e-6 } }
  var alone = Monitor([exact])
  expect [0.0, 1e-17].map(miss => alone.observe([1.0], [miss]).status) == [:converged, :blown_up]

  var monitor = Monitor([exact, group("y")])
  seen = List.filled_by(51, k => monitor.observe([1.0; 2], [1e-17 * F64(min(k, 1)), 0.5.powi(k)]))
  expect changes(seen) == [(0, :running), (50, :stalled)]
  expect seen[50].lagging == "x" and seen[50].groups[0].limit == 0.0
}

test "a tiny residual isn't taken for zero" {
  var monitor = monitor_with(2, Tolerance {})
  expect monitor.observe([1.0; 2], [5e-324, 0.0]).status == :running
  expect monitor.observe([1.0; 2], [-0.0, 0.0]).status == :converged
}

test "an overflowing first residual doesn't loosen a relative tolerance" {
  var monitor = monitor_with(2, Tolerance { relative: 0.5 })
  expect monitor.observe([0.0; 2], [each(1.7e308, F64.infinity()); 2]).status == :blown_up
  expect monitor.observe([0.0; 2], [8.0, 0.0]).status == :running
  expect monitor.observe([0.0; 2], [4.0, 0.0]).status == :converged
}

test "a group with no variables has converged" {
  var monitor = Monitor([group("none", 0), group("x")])
  expect monitor.observe([1.0], [1.0]).groups.map(each => each.status) == [:converged, :running]
}
