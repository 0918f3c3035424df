// Groups that give a pattern or a list.

import convergence {
  Group, GroupReport, Layout, Monitor, Options, Pattern, Repeat, SetupError, Status, Tolerance,
}
import ./helpers { group }

fn pattern(first: Int, stride: Int, width: Int = 1) -> Layout {
  :pattern(Pattern { first, width, stride })
}

// The residual's worst entry, its position in the group, and its position in the whole vector.
fn worst_of(found: GroupReport) -> (F64, Int, Int) {
  worst = found.residual.worst else panic("the group is empty")
  (worst.value, worst.position, found.residual_worst_at else panic("it has no position"))
}

fn two_cells() -> List<Group> {
  [
    group("velocity", 6, pattern(0, 5, width: 3)),
    group("pressure", 2, pattern(3, 5)),
    group("heat", 2, pattern(4, 5)),
  ]
}

test "fields that are stored cell by cell are measured where they stand" {
  answer = List.filled_by(10, i => F64(i + 1))
  residual = [1.0, 2.0, 2.0, 3.0, 0.0, 0.0, -4.0, 0.0, -4.0, 0.0]
  report = Monitor(two_cells()).observe(answer, residual)
  expect report.groups.map(one => (one.residual.l1, one.residual.l2, one.status))
    == [(9.0, 5.0, :running), (7.0, 5.0, :running), (0.0, 0.0, :converged)]
  expect report.groups.map(worst_of) == [(-4.0, 4, 6), (-4.0, 1, 8), (0.0, 0, 4)]
  expect report.groups.map(one => one.answer.worst?.position) == [some(5), some(1), some(1)]
  expect report.groups.map(one => one.answer_worst_at) == [some(7), some(8), some(9)]
  expect report.status == :running and report.lagging == "velocity"

  reversed = Monitor(two_cells().reversed()).observe(answer, residual)
  expect reversed.groups == report.groups.reversed() and reversed.lagging == "pressure"
}

test "a list counts in order of position, and the other groups take what's left" {
  var monitor =
    Monitor([group("inside", 3), group("wall", 3, :list([5, 0, 2])), group("outlet", 2)])
  var residual = [-7.0, 1.0, 7.0, 2.0, 3.0, 7.0, 4.0, 5.0]
  expect monitor.observe([1.0; 8], residual).groups.map(worst_of)
    == [(3.0, 2, 4), (-7.0, 0, 0), (5.0, 1, 7)]

  (residual[2], residual[5]) = (F64.nan(), F64.nan())
  report = monitor.observe([1.0; 8], residual)
  expect report.status == :blown_up and report.lagging == "wall"
  expect report.groups.map(one => one.status) == [:running, :blown_up, :running]
  (value, in_group, in_vector) = worst_of(report.groups[1])
  expect value.is_nan() and (in_group, in_vector) == (1, 2)
}

fn even_and_odd(odd_scale: F64? = none) -> Monitor {
  Monitor([
    group("even", 2, pattern(0, 2)),
    Group { ..group("odd", 2, pattern(1, 2)), scale: odd_scale },
  ])
}

test "a swing is looked for in the group's own variables" {
  var monitor = even_and_odd()
  seen =
    List.filled_by(50, k => monitor.observe([1.0, (-1.0).powi(k), 1.0, 1.0], [0.0, 1.0, 1.0, 0.0]))
  expect seen[..49].all(report => report.groups.all(one => one.status == :running))
  expect seen[49].groups.map(one => one.status) == [:stalled, :oscillating]
  expect seen[49].lagging == "odd"
}

test "interleaved groups are each scaled for their own entries" {
  found = even_and_odd().observe([1.0; 4], [3e200, 3e-200, 4e200, 4e-200]).groups
  expect found[0].residual.l2.is_near(5e200, 5e185) and found[1].residual.l2.is_near(5e-200, 5e-215)
}

test "an interleaved group's growth goes by its scale" {
  residuals = [[1e-3, 0.0, 1e-3, 0.0], [0.0, 2e8, 0.0, 2e8], [0.0; 4]]
  var scaled = even_and_odd(1e8), unscaled = even_and_odd()
  expect residuals.map(residual => scaled.observe([1.0; 4], residual).status)
    == [:running, :running, :converged]

  second = residuals.map(residual => unscaled.observe([1.0; 4], residual))[1]
  expect second.status == :blown_up and second.lagging == "odd"
}

test "a group with no pattern or list takes the gaps in a pattern" {
  var monitor = Monitor([group("a", 2, pattern(1, 2)), group("b", 2)])
  b = monitor.observe([9.0, 1.0, 1.0, 1.0], [1.0, 2.0, 4.0, 8.0]).groups[1]
  expect b.residual.l1 == 5.0 and b.answer_worst_at == 0 and b.residual_worst_at == 2
}

test "a layout that doesn't fit its group or the vectors is refused" {
  layout = each(
    Layout.list([0]),
    Layout.list([0, 1, 2]),
    Layout.list([0, 4]),
    Layout.list([-1, 0]),
    pattern(2, 2),
    pattern(-1, 2),
    pattern(0, 2, width: 0),
    pattern(0, 2, width: -1),
    pattern(0, 1, width: 2),
    pattern(0, 3, width: 3),
  )

  expect Monitor([group("a", 2, layout), group("b", 2)]) fails :bad_layout("a")
}

test "a position past the end is refused, however far" {
  far = each(1 << 55, 1 << 56, 1 << 62, Int.max_value())
  layout =
    each(pattern(0, far), pattern(far, 1), pattern(far, far), Layout.list(List.filled(1024, far)))
  expect Monitor([group("a", 1024, layout), group("b", 2)]) fails :bad_layout("a")
}

test "a pattern with one row may have any stride" {
  var monitor = Monitor([group("a", 2, pattern(1, Int.max_value(), width: 2)), group("b", 2)])
  expect monitor.observe([1.0; 4], [1.0, 2.0, 4.0, 8.0]).groups.map(one => one.residual.l1)
    == [6.0, 9.0]
}

fn with_list(take positions: List<Int>, absolute: F64 = 1e-6) -> Monitor {
  c = group("c", absolute: absolute)
  Monitor([group("a", 3, pattern(0, 3)), group("b", 3, :list(positions)), c])
}

test "the lowest repeated position is refused, with the groups that gave it first" {
  expect with_list([6, 3, 1]) fails :repeated_position(Repeat {
    position: 3,
    first: "a",
    second: "b",
  })

  expect with_list([1, 2, 1]) fails :repeated_position(Repeat {
    position: 1,
    first: "b",
    second: "b",
  })

  expect with_list([3, 3, 3]) fails :repeated_position(Repeat {
    position: 3,
    first: "a",
    second: "b",
  })
}

test "a bad layout comes after the other errors, and a repeated position is last" {
  expect with_list([6, 3, 7]) fails :bad_layout("b")
  expect with_list([6, 3, 7], -1.0) fails :bad_tolerance("c")
}

test "the errors say what's wrong with a layout" {
  repeat = SetupError.repeated_position(Repeat { position: 3, first: "a", second: "b" })
  expect "{repeat}" == "position 3 is given by a, and again by b"
  expect "{SetupError.bad_layout("a")}"
    == "the pattern or list of a doesn't fit its size or the vectors"
}

test "an empty group has no positions, wherever its pattern starts" {
  layout = each(pattern(99, 1), pattern(Int.min_value(), Int.max_value()), Layout.list([]))
  var monitor = Monitor([group("a", 2), group("empty", 0, layout), group("b", 3)])
  found = monitor.observe([1.0; 5], [0.0, 0.0, 1.0, -2.0, 2.0]).groups
  expect worst_of(found[2]) == (-2.0, 1, 3) and found[1].status == :converged
  expect found[1].answer_worst_at is none and found[1].residual_worst_at is none
}

test "an empty group still needs a good width and stride" {
  layout = each(pattern(0, 1, width: 0), pattern(0, 0), Layout.list([0]))
  expect Monitor([group("a", 2), group("empty", 0, layout)]) fails :bad_layout("empty")
}

test "groups with no pattern or list cost nothing for each variable to lay out" {
  expect Monitor([group("a", 1 << 55), group("b", 1 << 55)]) succeeds
}
