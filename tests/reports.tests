// The norms and positions in a report, and which group it says is lagging.

import convergence { Monitor, Options }
import convergence/norms { measure }
import ./helpers { flow_monitor, group }

test "a group's report has its own norms and positions" {
  var monitor = Monitor([group("a"), group("b", 2)])
  b = monitor.observe([9.0, 1.0, -2.0], [9.0, -4.0, 3.0]).groups[1]
  expect b.answer == measure([1.0, -2.0]) and b.residual == measure([-4.0, 3.0])
  expect b.name == "b" and b.miss == 5.0 and b.limit == 1e-6
}

test "a group's report says where its worst entries are in the whole vectors, unless it's empty" {
  var monitor = Monitor([group("a", 2), group("empty", 0), group("b", 3)])
  found = monitor.observe([1.0, 2.0, 1.0, 1.0, -3.0], [0.0, 0.0, 1.0, -2.0, 2.0]).groups
  expect found.map(each => each.answer_worst_at) == [some(1), none, some(4)]
  expect found.map(each => each.residual_worst_at) == [some(0), none, some(3)]
}

test "a blow-up outranks an oscillation, which outranks a stall" {
  var monitor = Monitor([group("stuck"), group("flipping"), group("spoiled")])
  seen = List.filled_by(51, k => {
    monitor.observe([1.0, (-1.0).powi(k), if k < 50 { 1.0 } else { F64.nan() }], [9.0, 1.0, 0.0])
  })

  expect seen[49].groups.map(each => each.status) == [:stalled, :oscillating, :converged]
  expect seen[49].lagging == "flipping" and seen[50].lagging == "spoiled"
}

test "a stalled group lags behind one that's further away but moving" {
  var monitor = Monitor([group("moving"), group("stuck")], Options { window: 5 })
  seen = [1e9, 1e8, 1e7, 1e6, 1e5].map(miss => monitor.observe([0.0; 2], [miss, 1e-5]))
  expect seen[4].status == :stalled and seen[4].lagging == "stuck"
  expect seen[4].groups[0].status == :running
}

test "the lagging group is the one that will take longest, or may never finish" {
  var monitor = Monitor([group("far"), group("slow")])
  _ = monitor.observe([0.0; 2], [1e6, 1.0])
  report = monitor.observe([0.0; 2], [1e3, 0.5])
  expect report.lagging == "slow" and report.remaining == 19

  unsure = monitor.observe([0.0; 2], [1.0, 2.0])
  expect unsure.lagging == "slow" and unsure.remaining is none
}

test "with no estimates, the lagging group is the one that's the most times too large" {
  (residual, lagging) = each(([0.1, 0.0, 900.0], "velocity"), ([0.1, 0.0, 1100.0], "pressure"))
  var monitor = flow_monitor()
  expect monitor.observe([0.0; 3], residual).lagging == lagging

  var tied = Monitor([group("a", absolute: 1e-300), group("b", absolute: 1e-300)])
  expect tied.observe([0.0; 2], [1e100, 1e101]).lagging == "b"
  expect tied.observe([0.0; 2], [1e101, 1e102]).lagging == "b"
  expect Monitor([group("a"), group("b")]).observe([0.0; 2], [1.0; 2]).lagging == "a"
}

test "of groups that have blown up, one whose residual has a NaN lags, wherever it's listed" {
  residual = each([1e9, F64.nan(), 1e20], [F64.nan(), 1e9, 1e20], [F64.infinity(), 1e9, F64.nan()])
  names = residual.map(miss => "{miss}")
  var monitor = Monitor(names.map(name => group(name)))
  _ = monitor.observe([0.0; 3], [1.0; 3])
  expect monitor.observe([0.0; 3], residual).lagging == "NaN"
}

test "a group that meets a tolerance of zero doesn't lag behind one that misses by infinity" {
  var monitor = Monitor([group("exact", absolute: 0.0), group("infinite")])
  expect monitor.observe([F64.infinity(), 0.0], [0.0, F64.infinity()]).lagging == "infinite"
}

test "of groups that are both twice their limits, the first lags" {
  limit = F64(each(1..100))
  var monitor = Monitor([group("a", absolute: 1.0), group("b", absolute: limit)])
  expect monitor.observe([0.0; 2], [2.0, 2.0 * limit]).lagging == "a"
}
