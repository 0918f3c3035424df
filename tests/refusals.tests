// The groups, options and vectors that are refused. Bad scales, layouts and limits on iterations
// are with their own subjects.

import convergence { Monitor, Options, Tolerance, WrongSize }
import ./helpers { flow_monitor, group, monitor_with }

test "groups that make no sense are refused" {
  expect Monitor([]) fails :no_groups
  expect Monitor([group("a"), group("a", 2)]) fails :repeated_name("a")
  expect Monitor([group("a", 1 << 56), group("b")]) fails :too_many_variables

  bad = each(-1e-9, F64.nan(), F64.infinity())
  expect monitor_with(1, Tolerance { absolute: bad }) fails :bad_tolerance("x")
  expect monitor_with(1, Tolerance { relative: bad }) fails :bad_tolerance("x")
}

test "options that make no sense are refused" {
  groups_of_one = [group("x")]
  expect Monitor(groups_of_one, Options { window: each(3, 4) }) fails :bad_option("window")
  expect Monitor(groups_of_one, Options { noise: each(-0.1, 1.0, F64.nan()) }) fails :bad_option(
    "noise"
  )
  expect Monitor(groups_of_one, Options {
    min_progress: each(-0.1, 1.0, F64.nan()),
  }) fails :bad_option("min_progress")

  expect Monitor(groups_of_one, Options { max_growth: each(0.5, F64.nan()) }) fails :bad_option(
    "max_growth"
  )
}

test "a vector of the wrong size is refused, and isn't counted" {
  var monitor = flow_monitor()
  expect monitor.observe([0.0; 2], [0.0; 3]) fails WrongSize { expected: 3, answer: 2, residual: 3 }
  expect monitor.observe([0.0; 3], [0.0; 4]) fails WrongSize { expected: 3, answer: 3, residual: 4 }
  expect monitor.observe([0.0; 3], [0.0; 3]).iteration == 0
}
