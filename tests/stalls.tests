// When a group has stalled or is oscillating, on made-up histories.

import convergence { Monitor, Options, Report, Status, Tolerance }
import ./helpers { changes, follow, group, monitor_with }

// Like `follow`, for vectors whose tolerance is on the largest entry.
fn follow_largest(count: Size, point: fn(Int) -> (List<F64>, List<F64>)) -> List<Report> {
  var monitor = monitor_with(point(0).0.size, Tolerance { absolute: 1e-6, norm: :max })
  List.filled_by(count, k => {
    (answer, residual) = point(k)
    monitor.observe(answer, residual)
  })
}

test "a residual that stays level for a window has stalled" {
  seen = follow(80, k => (F64(k), 0.3))
  expect changes(seen) == [(0, :running), (49, :stalled)]
  expect seen[79].lagging == "x" and seen[79].remaining is none
}

test "the narrowest window reports a cycle of two, and noise" {
  narrow = Options { window: 5 }
  expect changes(follow(20, k => (1.0, F64(2 - k % 2)), narrow)) == [(0, :running), (4, :stalled)]
  expect changes(follow(20, k => (F64(k % 2), F64(2 - k % 2)), narrow))
    == [(0, :running), (4, :oscillating)]
  expect changes(follow(95, k => (1.0, 2.0 + F64(k * k).sin()), narrow))
    == [(0, :running), (94, :stalled)]
}

test "a stall is noticed after progress, and ends when progress resumes" {
  seen = follow(130, k => (1.0, 0.9.powi(min(k, 60) + max(k - 120, 0))))
  expect changes(seen) == [(0, :running), (109, :stalled), (121, :running)]
}

test "a crawl is a stall only if it's slower than the least progress" {
  (rate, status) = each((0.99995, Status.running), (0.99997, Status.stalled))
  last = follow(60, k => (F64(k), rate.powi(k)))[59]
  expect last.status == status and (last.remaining is none) == (status == :stalled)
}

test "a residual that rises before it falls hasn't stalled" {
  top = each(90.0, 90.5)
  seen = follow(200, k => (1.0, 0.97.pow((F64(k) - top).abs())))
  expect changes(seen) == [(0, :running)]
}

test "a long time within tolerance doesn't count toward a stall" {
  seen = follow(160, k => (1.0, if k < 100 { 1e-9 } else { 1e-3 }))
  expect changes(seen) == [(0, :converged), (100, :running), (149, :stalled)]
}

test "groups that take turns to converge only see their own turns, and so stall" {
  var monitor = Monitor([group("a"), group("b")])
  seen = List.filled_by(120, k => monitor.observe([F64(k % 2); 2], [F64(k % 2), F64(1 - k % 2)]))
  expect changes(seen) == [(0, :running), (98, :stalled)]
}

test "an answer that flips back and forth is oscillating, though no norm changes" {
  size = each(5e-324, 1e-300, 1.0, 1e300, 4e307, F64.max_value())
  seen = follow(80, k => (size * (-1.0).powi(k), (-1.0).powi(k)))
  expect changes(seen) == [(0, :running), (49, :oscillating)] and seen[79].remaining is none
}

test "an answer that swings across most floats is stopped, and one that only crosses them isn't" {
  jitter = List.filled_by(50, k => 1.0 + F64(k % 2) * F64(k))
  expect follow(50, k => (1e308 * F64(k % 2), jitter[k]))[49].status == :oscillating
  expect follow(50, k => (7e306 * F64(k - 25), jitter[k]))[49].status == :running
}

test "a cycle shorter than half the window is oscillating" {
  period = each(2..25)
  seen = follow(120, k => (F64(k % period), 1.0 + F64(k % period)))
  expect changes(seen) == [(0, :running), (49, :oscillating)]
}

test "a swing that's dying down is progress, and one that's growing isn't" {
  expect changes(follow(120, k => ((-0.99).powi(k), (-0.99).powi(k)))) == [(0, :running)]
  expect changes(follow(120, k => ((-1.05).powi(k), (-1.05).powi(k))))
    == [(0, :running), (49, :oscillating)]
}

test "an answer that only moves in its last bits has stalled" {
  expect changes(follow(80, k => (1.0 + 1e-15 * F64(k % 2), 1e-5 * F64(1 + k % 3))))
    == [(0, :running), (49, :stalled)]
}

test "a swing that's no larger than `noise` is a stall" {
  (options, status) =
    each((Options {}, Status.oscillating), (Options { noise: 1e-6 }, Status.stalled))
  expect changes(follow(120, k => (1.0 + 1e-7 * F64(k % 2), 1e-5), options))
    == [(0, :running), (49, status)]
}

test "a swing that no norm shows is only noticed in the worst equation's variable" {
  (residual, status) = each(([1.0, 0.5], Status.stalled), ([0.5, 1.0], Status.oscillating))
  var monitor = Monitor([group("x", 2)])
  seen = List.filled_by(120, k => monitor.observe([1.0, (-1.0).powi(k)], residual))
  expect changes(seen) == [(0, :running), (49, status)]
}

test "a swing is noticed when it's in another variable than the worst equation's" {
  var monitor = Monitor([group("x", 2)])
  seen = List.filled_by(60, k => monitor.observe([1.0, F64(k % 2)], [1.0, 0.0]))
  expect changes(seen) == [(0, :running), (49, :oscillating)]
}

test "a swing is noticed when it begins in a new variable" {
  var monitor = Monitor([group("x", 2)])
  seen = List.filled_by(250, k => {
    error = [0.9.powi(k), 1e-3 * (-1.0).powi(k)]
    monitor.observe(error, error)
  })

  // The absolute sum falls until the first variable's error is a thousandth of the swing.
  expect changes(seen) == [(0, :running), (180, :oscillating)]
}

test "a jittery residual has stalled only if the answer isn't going anywhere" {
  (speed, status) = each((0.0, Status.stalled), (1.0, Status.running))
  seen = follow(50, k => (1.0 + speed * F64(k), 1.0 + F64(k % 2) * F64(k)))
  expect seen[49].status == status
}

test "a residual that repeats while the answer drifts off has stalled" {
  expect changes(follow(80, k => (F64(k), 1.0 + F64(k % 2)))) == [(0, :running), (49, :stalled)]
}

test "a stall isn't reported until every norm has stopped falling" {
  seen = follow_largest(200, k => ([1.0, 1.0], [1.0, 0.9.powi(k)]))
  expect changes(seen) == [(0, :running), (114, :stalled)]

  // The estimate still follows the largest entry, which is level.
  expect seen.all(report => report.remaining is none)
}

test "sums that are too large to represent don't hide a stall" {
  seen = follow_largest(120, _ => (List.filled(4, 1.0), List.filled(4, 1e308)))
  expect changes(seen) == [(0, :running), (49, :stalled)]
}

test "a sum that overflows anywhere in the window is left out, and the other norms still count" {
  // Both sums come back into range, which isn't a fall.
  returning = follow_largest(120, k => {
    rest = if k < 10 { 1e308 } else { 0.0 }
    (List.filled(4, 1.0), [1e308, rest, rest, rest])
  })

  expect changes(returning) == [(0, :running), (49, :stalled)]

  // Only the absolute sum overflows, and the Euclidean norm falls.
  falling = follow_largest(120, k => ([1.0; 3], [1e308, 1e308, 1e308 * 0.99.powi(k)]))
  expect changes(falling) == [(0, :running)]
}

test "a flip that changes none of the three norms is oscillating" {
  seen = follow_largest(120, k => (List.filled(2, (-1.0).powi(k)), List.filled(2, (-1.0).powi(k))))
  expect changes(seen) == [(0, :running), (49, :oscillating)]
}
