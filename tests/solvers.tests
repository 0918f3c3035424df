// Real solvers, watched through the public interface with the default options.

import convergence { Group, Options, Report, Status, Tolerance }
import math
import random
import ./plain { CheckedMonitor }
import ./rods { rod_residuals, rod_times }

fn monitor_for(size: Size, relative: F64, options: Options = Options {}) -> CheckedMonitor {
  CheckedMonitor([Group { name: "x", size, tolerance: Tolerance { relative } }], options)
}

// Fails the test unless the monitor stops the iteration.
fn newton(start: F64, f: fn(F64) -> F64, slope: fn(F64) -> F64) -> Report {
  var monitor = monitor_for(1, 1e-12), x = start
  for _ in 0..1000 {
    report = monitor.observe([x], [f(x)])
    if report.status != :running { return report }
    x -= f(x) / slope(x)
  }

  panic("the monitor never stopped Newton's method")
}

test "Newton's method finds a square root" {
  report = newton(1.0, x => x * x - 2.0, x => 2.0 * x)
  expect report.status == :converged and report.iteration == 5
}

test "Newton's method cycles between 0 and 1" {
  expect newton(0.0, x => x.powi(3) - 2.0 * x + 2.0, x => 3.0 * x * x - 2.0).status == :oscillating
}

test "Newton's method runs off to infinity while its residual stays bounded" {
  expect newton(2.0, x => x.atan(), x => 1.0 / (1.0 + x * x)).status == :blown_up
}

// The statuses of a solver that turns about its answer by `angle` at each iteration.
fn circle(angle: F64, options: Options = Options {}) -> List<Status> {
  var monitor = monitor_for(2, 1e-6, options)
  List.filled_by(5 * options.window, k => {
    point = [(angle * F64(k)).cos(), (angle * F64(k)).sin()]
    monitor.observe(point, point).status
  })
}

test "a solver that circles its answer is oscillating" {
  expect circle(math.tau / 21.0)[49..].all(status => status == :oscillating)
}

test "a circle that never quite repeats is oscillating whenever none of its norms is falling" {
  // In the other windows, the absolute sum or the largest entry happens to fall.
  for k, status in circle(0.3) {
    expect status == if k is 114..=122 | 203..=211 { :oscillating } else { :running }
  }
}

test "a slow circle, whose norms take turns to fall, needs a window of more than two turns" {
  angle = math.tau / 240.0
  expect circle(angle).all(status => status == :running)
  expect circle(angle, Options { window: 500 })[499..].all(status => status == :oscillating)
}

// Rule 7 allows this, since it looks just like conjugate gradients on a bumpy plateau.
test "a solve with no answer runs on if its residual jitters while its answer drifts" {
  var monitor = monitor_for(1, 1e-8), x = 0.0
  for _ in 0..3000 {
    residual = 2.0 + x.sin()
    expect monitor.observe([x], [residual]).status == :running
    x += residual
  }
}

fn uneven_heat(size: Size, seed: Int = 1) -> List<F64> {
  var rng = random.new(seed)
  List.filled_by(size, _ => rng.float() - 0.5)
}

// Returns every report, up to the first that says to stop.
fn relax(heat: [F64], relative: F64, weight: F64) -> List<Report> {
  var monitor = monitor_for(heat.size, relative), seen = List<Report>()
  var x = List.filled(heat.size, 0.0)
  for _ in 0..2000 {
    seen.push(monitor.observe(x, rod_residuals(x, heat)))
    if seen[seen.size - 1].status != :running { return seen }
    for i in 0..x.size {
      x[i] = (1.0 - weight) * x[i]
        + weight * (heat[i] + (x.get(i - 1) else 0.0) + (x.get(i + 1) else 0.0)) / 2.0
    }
  }

  panic("the monitor never stopped the relaxation")
}

test "over-relaxation converges, and halfway there the estimate is within a tenth" {
  seen = relax(uneven_heat(20), 1e-10, each(1.0, 1.5, 1.8, 1.95))
  last = seen[seen.size - 1]
  expect last.status == :converged

  halfway = seen[seen.size / 2]
  actual = last.iteration - halfway.iteration
  expect halfway.remaining is some(estimate) and (estimate - actual).abs() <= actual / 10
}

test "over-relaxation with a weight of 2 oscillates, and with 3 blows up" {
  expect relax(uneven_heat(8), 1e-10, 2.0).last()?.status == :oscillating
  expect relax(uneven_heat(8), 1e-10, 3.0).last()?.status == :blown_up
}

test "a tolerance below the rounding errors ends in a stall" {
  last = relax(uneven_heat(20), 1e-20, each(1.5, 1.8)).last() else panic("no reports")
  expect last.status == :stalled and last.groups[0].miss < 1e-13
}

fn conjugate_gradients(times: fn([F64]) -> List<F64>, heat: [F64]) -> Report {
  var monitor = monitor_for(heat.size, 1e-8)
  var x = List.filled(heat.size, 0.0), residual = copy heat, direction = copy heat
  for _ in 0..20_000 {
    report = monitor.observe(x, residual)
    if report.status != :running { return report }

    product = times(direction)
    before = math.dot(residual, residual)
    length = before / math.dot(direction, product)
    for i in 0..x.size {
      x[i] += length * direction[i]
      residual[i] -= length * product[i]
    }

    turn = math.dot(residual, residual) / before
    for i in 0..x.size { direction[i] = residual[i] + turn * direction[i] }
  }

  panic("the monitor never stopped conjugate gradients")
}

test "conjugate gradients isn't stopped when its residual first jumps and then falls" {
  expect conjugate_gradients(rod_times, List.filled(300, 1.0)).status == :converged
}

test "conjugate gradients isn't stopped on a bumpy plateau" {
  (size, seed) = if each(true, false) { (300, each(1..=8)) } else { (1000, each(2, 3)) }
  expect conjugate_gradients(rod_times, uneven_heat(size, seed)).status == :converged
}

test "conjugate gradients isn't stopped when a bad condition number makes its residual jump about" {
  stiffness = List.filled_by(400, i => 1e6.pow(F64(i) / 400.0))
  heat = uneven_heat(400)
  report = conjugate_gradients(x => List.filled_by(x.size, i => stiffness[i] * x[i]), heat)
  expect report.status == :converged
}
