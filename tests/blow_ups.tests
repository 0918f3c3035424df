// When a group has blown up. scales.tests has what a scale changes about that.

import convergence { Monitor, Options }
import ./helpers { changes, flow_monitor, follow, group }

test "a value that isn't finite is a blow-up, however small the residual" {
  var monitor = flow_monitor(), values = [0.0; 6]
  at = each(0..6)
  values[at] = each(F64.nan(), F64.infinity(), -F64.infinity())
  report = monitor.observe(values[..3], values[3..])
  expect report.status == :blown_up
  expect report.lagging == if at % 3 < 2 { "velocity" } else { "pressure" }
}

test "an answer may be too large for its norm" {
  var monitor = flow_monitor()
  expect monitor.observe([F64.max_value(); 3], [0.0; 3]).status == :converged
}

test "a residual that has grown too much has blown up" {
  var monitor = Monitor([group("x")], Options { max_growth: 100.0 })
  statuses = [2.0, 200.0, 201.0, 3.0].map(miss => monitor.observe([0.0], [miss]).status)
  expect statuses == [:running, :running, :blown_up, :running]
}

test "steady growth runs until it blows up" {
  expect changes(follow(210, k => (1.1.powi(k), 1.1.powi(k)))) == [(0, :running), (194, :blown_up)]
}

test "a huge first residual hasn't blown up" {
  var monitor = flow_monitor()
  expect monitor.observe([0.0; 3], [1e300; 3]).status == :running
}

test "a group that starts exact hasn't blown up when another disturbs it" {
  var monitor = Monitor([
    group("a", absolute: 1e-12),
    group("b", absolute: 1e-12),
    group("large", absolute: 1e4),
  ])
  _ = monitor.observe([0.0; 3], [each(0.0, 1e-17), 1.0, 0.0])
  expect monitor.observe([0.0; 3], [5.0, 0.5, 1e10]).status == :running
}

test "growth can be left unlimited" {
  var monitor = Monitor([group("x")], Options { max_growth: F64.infinity() })
  _ = monitor.observe([0.0], [1.0])
  expect monitor.observe([0.0], [F64.max_value()]).status == :running
}
