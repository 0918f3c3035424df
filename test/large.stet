// Runs the built package on vectors as large as a real solver's.

import convergence { Group, Monitor, Options, Tolerance }
import math
import convergence/norms { Entry, measure }
import ./checks { check }

const size = 10_000_003

fn main() {
  var xs = List.filled_by(size, i => F64(i % 1009 * 7 % 1013 - 500) / 997.0)
  xs[7_654_321] = -2.0
  xs[size - 1] = 2.0
  l1 = math.exact_sum(xs.map(x => x.abs()))
  l2 = math.exact_dot(xs, xs).sqrt()

  // A power of two scales the exact norms exactly.
  for exponent in [0, -900, 1000] {
    scale = 1.0.ldexp(exponent)
    found = measure(xs.map(x => x * scale))
    check(found.worst == Entry { position: 7_654_321, value: -2.0 * scale }, "the worst entry")
    check((found.l1 / scale).is_near(l1, 1e-12 * l1), "the absolute sum")
    check((found.l2 / scale).is_near(l2, 1e-12 * l2), "the Euclidean norm")
  }

  overflowing = measure(xs.map(x => x.ldexp(1010)))
  check(overflowing.l1 == F64.infinity(), "an absolute sum that overflows")
  check(overflowing.l2.ldexp(-1010).is_near(l2, 1e-12 * l2), "the Euclidean norm beside it")

  tolerance = Tolerance { absolute: 2.0, norm: :max }
  var monitor = Monitor([
    Group { name: "front", size: 5_000_001, tolerance },
    Group { name: "back", size: size - 5_000_001, tolerance },
  ])

  check(monitor.observe(xs, xs).status == :converged, "the status of a finite answer")

  var spoiled = copy xs
  spoiled[size - 2] = F64.nan()
  report = monitor.observe(spoiled, xs)
  check(report.status == :blown_up and report.lagging == "back", "the status of a NaN")
  check(report.groups[1].answer.worst?.position == 5_000_000, "the position of a NaN")

  // Both groups start exact, and only the one with no scale is then too large.
  var scaled = Monitor([
    Group { name: "front", size: 5_000_001, tolerance, scale: 1e12 },
    Group { name: "back", size: size - 5_000_001, tolerance },
  ])

  _ = scaled.observe(xs, List.filled(size, 0.0))
  statuses = scaled.observe(xs, xs.map(x => x * 1e12)).groups.map(group => group.status)
  check(statuses == [:running, :blown_up], "growth with and without a scale")

  var limited = Monitor([Group { name: "all", size, tolerance }], Options { max_iterations: 1 })
  missing = xs.map(x => x * 2.0)
  check(limited.observe(xs, missing).status == :running, "the status before the limit")
  check(limited.observe(xs, missing).status == :out_of_iterations, "the status at the limit")
  check(limited.observe(spoiled, missing).status == :blown_up, "the status of a NaN after it")
}
