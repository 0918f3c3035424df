// When a group has an estimate, and what it goes by.

import convergence { Group, Monitor, Options, Tolerance }
import random
import sim
import ./helpers { follow, group, monitor_with }
import ./rods { jacobi_step, rod_residuals }

test "the estimate counts down to the iteration that converges" {
  (rate, needed) = each((0.5, 20), (-0.5, 20), (0.9, 132))
  seen = follow(needed + 1, k => (rate.powi(k), rate.powi(k)))
  expect seen[0].remaining is none and seen[needed].status == :converged
  for k in 1..=needed { expect seen[k].remaining == needed - k }
}

test "the estimate forgets a fast start" {
  seen = follow(40, k => (0.0, 0.9.powi(k) + 1e6 * 0.1.powi(k)))
  expect seen[39].remaining == 132 - 39
}

test "the estimate sees through a zigzag" {
  seen = follow(60, k => (0.0, 0.9.powi(k) * if k % 2 == 0 { 1.0 } else { 2.0 }))
  for k in 25..60 { expect seen[k].remaining is some(n) and 132 <= k + n <= 138 }
}

test "there's no estimate unless the residual is heading for its limit" {
  rate = each(1.0, 1.01)
  expect follow(10, k => (0.0, 0.3 * rate.powi(k))).all(report => report.remaining is none)

  var exact = monitor_with(1, Tolerance {})
  expect [1.0, 0.5, 0.25].all(miss => exact.observe([0.0], [miss]).remaining is none)
}

test "a miss by the last bit needs one more iteration" {
  expect follow(2, k => (0.0, [1.0, 1e-6.nextafter(1.0)][k]))[1].remaining == 1
}

test "a blow-up restarts the history" {
  seen = follow(5, k => (0.0, [1.0, 0.01, F64.nan(), 1.0, 0.5][k]))
  expect seen[2].remaining is none and seen[3].remaining is none and seen[4].remaining == 19
}

test "a residual that goes back and forth only has an estimate while its fit falls" {
  seen = follow(100, k => (1.0, F64(2 - k % 2)))
  for k in 0..100 by 2 { expect seen[k].remaining is none }
  expect seen[1].remaining == 20 and seen[9].remaining == 658
  expect follow(100, k => (1.0, [1.0, 10.0][k % 2])).all(report => report.remaining is none)
}

test "a rod has no estimate while its largest entry is level" {
  rod = Group { name: "rod", size: 100, tolerance: Tolerance { relative: 1e-6, norm: :max } }
  var monitor = Monitor([rod]), x = List.filled(100, 0.0)
  for _ in 0..=40 {
    residual = rod_residuals(x, [0.1; 100])
    expect monitor.observe(x, residual).remaining is none
    jacobi_step(edit x, residual)
  }
}

test "a fall of less than one part in 10^12 has no estimate" {
  slow = follow(31, k => (1.0, (1.0 - 1e-11).powi(k)))[30]
  expect slow.status == :running
  expect slow.remaining is some(count) and 1_300_000_000_000 <= count <= 1_500_000_000_000

  slower = follow(31, k => (1.0, (1.0 - 1e-13).powi(k)))[30]
  expect slower.status == :running and slower.remaining is none
}

// A history that reads the same backward has a level fit, so the fitted rate is just its tilt. The
// limit is as far off as it can be, and the rate is at least a quarter away from 10^-12.
test "whatever its shape and size, a residual has an estimate if it's tilted by 10^-12" (
  seed: u32,
) {
  var rng = random.new(Int(seed))
  (level, jitter) = (sim.one_of([-700.0, 0.0, 700.0]), sim.one_of([0.0, 1e-15, 1e-9, 1.0]))
  rate = sim.one_of([-1e-9, 0.0, 0.0, 1e-15, 7e-13, 1.3e-12, 1e-9])
  half = List.filled_by(1 + rng.below(sim.one_of([12, 600])), _ => 1.0 + jitter * rng.float())
  shape = half + half.reversed()[rng.below(min(half.size, 2))..]

  far = Group { name: "x", size: 1, tolerance: Tolerance { absolute: 5e-324 } }
  var monitor = Monitor([far], Options { window: 5 + 2 * shape.size }), last: Int? = none
  for k, factor in shape {
    last = monitor.observe([1.0], [level.exp() * factor * (-rate * F64(k)).exp()]).remaining
    expect (last else 1) <= 1 << 53
  }

  expect (last is not none) == (rate > 1e-12)
}

test "a group that's disturbed after converging goes by what it has done since" {
  var monitor = Monitor([group("a"), group("b")])
  seen = List.filled_by(1008, k => {
    a = if k < 1000 { 0.5.powi(k) } else { 1e-4 * 0.5.powi(k - 1000) }
    monitor.observe([1.0; 2], [a, 0.988.powi(k)])
  })

  expect seen[1000].groups[0].remaining is none
  expect seen[1000].lagging == "a" and seen[1000].remaining is none
  expect seen[1001].groups[0].remaining == 6
  expect seen[1001].lagging == "b" and seen[1001].remaining == 144
  expect seen[1007].groups[0].status == :converged
}

test "a group that hovers around its tolerance has no estimate, and can still stall" {
  seen = follow(5, k => (1.0, [1.0, 0.0, 0.5, 0.0, 0.25][k]))
  expect [0, 2, 4].all(k => seen[k].remaining is none)

  stuck = follow(99, k => (1.0, F64(1 - k % 2)))
  for k in 0..=96 by 2 { expect stuck[k].status == :running }
  expect stuck[98].status == :stalled
}

test "once a group has met its tolerance, it gets the estimates that a new monitor would" (
  seed: u32,
) {
  var rng = random.new(Int(seed))
  window = sim.one_of([5, 6, 9, 50, 300, 3000])
  options = Options { window, max_growth: F64.infinity() }
  tolerance = sim.one_of([Tolerance { absolute: 1e-6 }, Tolerance { relative: 1e-6 }])
  var monitor = Monitor([Group { name: "x", size: 1, tolerance }], options)
  _ = monitor.observe([1.0], [1.0])
  for _ in 0..6 {
    for _ in 0..sim.one_of([1, 1, 2, 40]) { _ = monitor.observe([1.0], [1e-6 * rng.float()]) }

    var fresh = Monitor([group("x")], options)
    (start, rate) = (sim.one_of([1.0, 1e3]), sim.one_of([0.9, 0.999, 0.999999, 1.0, 1.01]))
    jitter = sim.one_of([0.0, 0.0, 0.1])
    for k in 0..1 + rng.below(min(window, 100)) {
      residual = [start * rate.powi(k) * (1.0 + jitter * rng.float())]
      (found, expected) = (monitor.observe([1.0], residual), fresh.observe([1.0], residual))

      // A stall still goes by the whole window, and has no estimate.
      if found.status == :running and expected.status == :running {
        expect found.remaining == expected.remaining
      }
    }
  }
}
