// Histories that cross in and out of the package's shortcuts, compared with the plain monitor.

import convergence { Group, Norm, Options, Tolerance }
import random
import sim
import ./plain { CheckedMonitor }

// How a group behaves for a while.
data Phase { rate: F64, jitter: F64, drift: F64, wobble: F64 }

// With no jitter, halving puts an estimate right on a whole number, and 0.5 and 0.999 put a fall
// right on the least progress.
const rates = [0.5, 0.8, 0.9, 0.99, 0.999, 0.99996, 1.0, 1.0, -1.0, -0.99, 1.01, 2.0]

fn any_phase() -> Phase {
  Phase {
    rate: sim.one_of(rates),
    jitter: sim.one_of([0.0, 0.0, 1e-15, 1e-4, 0.5]),
    drift: sim.one_of([0.0, 0.0, 0.1]),
    wobble: sim.one_of([0.0, 0.1, 0.5]),
  }
}

type Field { phase: Phase, error: F64, answer: List<F64> }

// Moves on by one iteration, and returns the residual. A wobble flips the signs of some variables,
// which no norm shows, so the status depends on which variable is followed, and from when.
fn Field.advance(edit self, edit rng: random.Rng) -> List<F64> {
  @error *= @phase.rate
  for edit x in @answer {
    x = if rng.chance(@phase.wobble) { -x } else { x + @phase.drift }
  }

  @answer.map(_ => @error * (1.0 + @phase.jitter * rng.float()))
}

fn any_options() -> Options {
  Options {
    window: sim.one_of([5, 6, 7, 8, 9, 16, 17, 33, 50, 50, 70]),
    min_progress: sim.one_of([0.001, 0.001, 0.0, 1e-15, 0.5, 1.0 - 1e-15]),
    max_growth: sim.one_of([1e8, F64.infinity()]),
  }
}

fn compare_drawn_solve(options: Options, group_count: Size, iterations: Size, seed: u32) {
  scale = 1.0.ldexp(sim.one_of([0, 0, 0, -1000, -1060, 1021]))
  groups = List.filled_by(group_count, i => {
    relative = sim.one_of([0.0, 0.7, 1.0.ldexp(-20), 1.0.ldexp(-200)])
    tolerance = Tolerance { relative, norm: sim.one_of(Norm.all) }
    Group { name: "group {i}", size: sim.one_of([1, 2, 3, 5, 9, 20]), tolerance }
  })

  var monitor = CheckedMonitor(groups, options), rng = random.new(Int(seed))
  var fields = groups.map(group => {
    Field { phase: any_phase(), error: scale, answer: List.filled(group.size, 1.0) }
  })

  for _ in 0..iterations {
    var answer = List<F64>(), residual = List<F64>()
    for edit field in fields {
      if rng.below(options.window) == 0 { field.phase = any_phase() }
      residual.append(field.advance(edit rng))
      answer.extend(field.answer)
    }

    // A blow-up empties the window, so a wide one needs longer between them.
    if rng.below(if options.window <= 70 { 200 } else { 3 * iterations }) == 0 {
      residual[rng.below(residual.size)] = F64.nan()
    }

    _ = monitor.observe(answer, residual)
  }
}

test "drawn solves get the plain monitor's answers" (seed: u32) {
  options = any_options()
  compare_drawn_solve(options, 1 + Sim.below(3), 60 + 4 * options.window, seed)
}

test "drawn solves get the plain monitor's statuses in windows that keep trails" (seed: u32) {
  set_time_limit(120s)
  window = 128 + Sim.below(150)
  compare_drawn_solve(Options { ..any_options(), window }, 1, 3 * window, seed)
}

// The plain monitor is slow here, so each solve ends soon after the fitted half window has filled.
test "drawn solves get the plain monitor's estimates in wide windows" (seed: u32) {
  set_time_limit(120s)
  window = sim.one_of([71 + Sim.below(200), 71 + Sim.below(1977), 2048 + Sim.below(3)])
  compare_drawn_solve(Options { ..any_options(), window }, 1, window / 2 + 200, seed)
}

test "a wide window follows a solve into a stall" {
  set_time_limit(120s)
  group = Group { name: "x", size: 1, tolerance: Tolerance { absolute: 1e-30 } }
  var monitor = CheckedMonitor([group], Options { window: 2049 })
  statuses = List.filled_by(2400, k => monitor.observe([1.0], [0.99.powi(min(k, 300))]).status)
  expect statuses.find(:stalled) == 300 + 2048
}

test "any floats get the plain monitor's answers" (points: List<(F64, F64, F64)>, extra: u8) {
  tolerance = Tolerance { absolute: 5e-324, norm: sim.one_of(Norm.all) }
  options = Options { window: 5 + Int(extra) % 8, max_growth: F64.infinity() }
  var monitor = CheckedMonitor([Group { name: "x", size: 2, tolerance }], options)
  for (a, b, c) in points + points { _ = monitor.observe([a, b], [b, c]) }
}

test "a very wide window gets the plain monitor's answers" {
  group = Group { name: "x", size: 1, tolerance: Tolerance { absolute: 1e-300 } }
  var monitor = CheckedMonitor([group], Options { window: each(2100, 1 << 56) })
  for k in 0..2200 {
    _ = monitor.observe([1.0], [1e300 * 0.9.powi(k) * F64(1 + k % 3)])
  }
}
