import ./norms { measure }
import ./tests/helpers { changes, flow_monitor, follow, group, monitor_with }

test "each group has to meet its own tolerance" {
  var monitor = flow_monitor()
  first = monitor.observe([1.0; 3], [0.0, 0.002, 5.0])
  expect (first.iteration, first.status) == (0, :running) and first.lagging == "velocity"

  second = monitor.observe([1.0; 3], [0.0, 0.0, -11.0])
  expect (second.iteration, second.status) == (1, :running) and second.lagging == "pressure"

  third = monitor.observe([1.0; 3], [0.0, 1e-3, -10.0])
  expect third.status == :converged and third.lagging is none
}

test "a group's report has its own norms and positions" {
  var monitor = Monitor([group("a"), group("b", 2)])
  b = monitor.observe([9.0, 1.0, -2.0], [9.0, -4.0, 3.0]).groups[1]
  expect b.answer == measure([1.0, -2.0]) and b.residual == measure([-4.0, 3.0])
  expect b.name == "b" and b.miss == 5.0 and b.limit == 1e-6
}

test "a group's report says where its worst entries are in the whole vectors, unless it's empty" {
  var monitor = Monitor([group("a", 2), group("empty", 0), group("b", 3)])
  found = monitor.observe([1.0, 2.0, 1.0, 1.0, -3.0], [0.0, 0.0, 1.0, -2.0, 2.0]).groups
  expect found.map(each => each.answer_worst_at) == [some(1), none, some(4)]
  expect found.map(each => each.residual_worst_at) == [some(0), none, some(3)]
}

test "groups that are large enough for threads get their own norms too" {
  var monitor = Monitor([group("a", 5), group("b", parallel_size)])
  answer = List.filled_by(parallel_size + 5, i => F64(i))
  residual = answer.map(x => 1.0 / (1.0 + x))
  expect monitor.observe(answer, residual).groups.map(each => (each.answer, each.residual)) == [
    (measure(answer[..5]), measure(residual[..5])),
    (measure(answer[5..]), measure(residual[5..])),
  ]
}

test "a tolerance chooses its norm" {
  (norm, miss) = each((Norm.l1, 7.0), (Norm.l2, 5.0), (Norm.max, 4.0))
  var monitor = monitor_with(2, Tolerance { absolute: miss, norm })
  expect monitor.observe([0.0; 2], [3.0, -4.0001]).status == :running
  expect monitor.observe([0.0; 2], [3.0, -4.0]).status == :converged
}

test "the looser of the absolute and relative tolerances applies" {
  (first, limit) = each((80.0, 20.0), (2.0, 1.0))
  var monitor = monitor_with(1, Tolerance { absolute: 1.0, relative: 0.25 })
  expect monitor.observe([0.0], [first]).status == :running
  expect monitor.observe([0.0], [limit + 0.001]).status == :running
  expect monitor.observe([0.0], [limit]).status == :converged
}

test "a tiny residual isn't taken for zero" {
  var monitor = monitor_with(2, Tolerance {})
  expect monitor.observe([1.0; 2], [5e-324, 0.0]).status == :running
  expect monitor.observe([1.0; 2], [-0.0, 0.0]).status == :converged
}

test "an overflowing first residual doesn't loosen a relative tolerance" {
  var monitor = monitor_with(2, Tolerance { relative: 0.5 })
  expect monitor.observe([0.0; 2], [each(1.7e308, F64.infinity()); 2]).status == :blown_up
  expect monitor.observe([0.0; 2], [8.0, 0.0]).status == :running
  expect monitor.observe([0.0; 2], [4.0, 0.0]).status == :converged
}

test "a group with no variables has converged" {
  var monitor = Monitor([group("none", 0), group("x")])
  expect monitor.observe([1.0], [1.0]).groups.map(each => each.status) == [:converged, :running]
}

test "with no estimates, the lagging group is the one that's the most times too large" {
  (residual, lagging) = each(([0.1, 0.0, 900.0], "velocity"), ([0.1, 0.0, 1100.0], "pressure"))
  var monitor = flow_monitor()
  expect monitor.observe([0.0; 3], residual).lagging == lagging

  var tied = Monitor([group("a", absolute: 1e-300), group("b", absolute: 1e-300)])
  expect tied.observe([0.0; 2], [1e100, 1e101]).lagging == "b"
  expect tied.observe([0.0; 2], [1e101, 1e102]).lagging == "b"
  expect Monitor([group("a"), group("b")]).observe([0.0; 2], [1.0; 2]).lagging == "a"
}

test "of groups that have blown up, one whose residual has a NaN lags, wherever it's listed" {
  residual = each([1e9, F64.nan(), 1e20], [F64.nan(), 1e9, 1e20], [F64.infinity(), 1e9, F64.nan()])
  names = residual.map(miss => "{miss}")
  var monitor = Monitor(names.map(name => group(name)))
  _ = monitor.observe([0.0; 3], [1.0; 3])
  expect monitor.observe([0.0; 3], residual).lagging == "NaN"
}

test "a group that meets a tolerance of zero doesn't lag behind one that misses by infinity" {
  var monitor = Monitor([group("exact", absolute: 0.0), group("infinite")])
  expect monitor.observe([F64.infinity(), 0.0], [0.0, F64.infinity()]).lagging == "infinite"
}

test "of groups that are both twice their limits, the first lags" {
  limit = F64(each(1..100))
  var monitor = Monitor([group("a", absolute: 1.0), group("b", absolute: limit)])
  expect monitor.observe([0.0; 2], [2.0, 2.0 * limit]).lagging == "a"
}

test "groups that make no sense are refused" {
  expect Monitor([]) fails :no_groups
  expect Monitor([group("a"), group("a", 2)]) fails :repeated_name("a")
  expect Monitor([group("a", 1 << 56), group("b")]) fails :too_many_variables

  bad = each(-1e-9, F64.nan(), F64.infinity())
  expect monitor_with(1, Tolerance { absolute: bad }) fails :bad_tolerance("x")
  expect monitor_with(1, Tolerance { relative: bad }) fails :bad_tolerance("x")
}

test "a vector of the wrong size is refused, and isn't counted" {
  var monitor = flow_monitor()
  expect monitor.observe([0.0; 2], [0.0; 3]) fails WrongSize { expected: 3, answer: 2, residual: 3 }
  expect monitor.observe([0.0; 3], [0.0; 4]) fails WrongSize { expected: 3, answer: 3, residual: 4 }
  expect monitor.observe([0.0; 3], [0.0; 3]).iteration == 0
}

test "options that make no sense are refused" {
  groups_of_one = [group("x")]
  expect Monitor(groups_of_one, Options { window: each(3, 4) }) fails :bad_option("window")
  expect Monitor(groups_of_one, Options { noise: each(-0.1, 1.0, F64.nan()) }) fails :bad_option(
    "noise"
  )
  expect Monitor(groups_of_one, Options {
    min_progress: each(-0.1, 1.0, F64.nan()),
  }) fails :bad_option("min_progress")

  expect Monitor(groups_of_one, Options { max_growth: each(0.5, F64.nan()) }) fails :bad_option(
    "max_growth"
  )
}

test "the lagging group is the one that will take longest, or may never finish" {
  var monitor = Monitor([group("far"), group("slow")])
  _ = monitor.observe([0.0; 2], [1e6, 1.0])
  report = monitor.observe([0.0; 2], [1e3, 0.5])
  expect report.lagging == "slow" and report.remaining == 19

  unsure = monitor.observe([0.0; 2], [1.0, 2.0])
  expect unsure.lagging == "slow" and unsure.remaining is none
}

test "a stalled group lags behind one that's further away but moving" {
  var monitor = Monitor([group("moving"), group("stuck")], Options { window: 5 })
  seen = [1e9, 1e8, 1e7, 1e6, 1e5].map(miss => monitor.observe([0.0; 2], [miss, 1e-5]))
  expect seen[4].status == :stalled and seen[4].lagging == "stuck"
  expect seen[4].groups[0].status == :running
}

test "a blow-up outranks an oscillation, which outranks a stall" {
  var monitor = Monitor([group("stuck"), group("flipping"), group("spoiled")])
  seen = List.filled_by(51, k => {
    monitor.observe([1.0, (-1.0).powi(k), if k < 50 { 1.0 } else { F64.nan() }], [9.0, 1.0, 0.0])
  })

  expect seen[49].groups.map(each => each.status) == [:stalled, :oscillating, :converged]
  expect seen[49].lagging == "flipping" and seen[50].lagging == "spoiled"
}
