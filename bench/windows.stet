// Times a call as the window widens, and then whole solves of a long rod.

import convergence { Group, Monitor, Options, Tolerance }
import random

const calls = 100_000

// Prints the time for each call, once the window is full. Each call moves the worst equation to any
// of the first `spread` variables.
fn time_calls(name: Str, rate: F64, spread: Size) {
  times = [50, 500, 2048, 10_000, 100_000].map(window => {
    group = Group { name, size: spread, tolerance: Tolerance { absolute: 1e-200 } }
    var monitor = Monitor([group], Options { window }), rng = random.new(1), miss = 1.0
    var residual = List.filled(spread, 0.0), started = Clock.monotonic()
    answer = List.filled(spread, 1.0)
    timed = if rate == 1.0 { calls * 500 / window } else { calls }
    for k in 0..window + timed {
      if k == window { started = Clock.monotonic() }
      worst_at = rng.below(spread)
      residual[worst_at] = miss
      _ = monitor.observe(answer, residual)
      residual[worst_at] = 0.0
      miss *= rate
    }

    "{(Clock.monotonic() - started).float_seconds() * 1e9 / F64(timed)}".cut('.').0 + " ns"
  })

  Console.print("{name}: {times.join(", ")}")
}

// Jacobi on a heated rod of 1,000 cells. Its ends are held at zero.
fn time_rod(options: Options) {
  cells = 1000
  rod = Group { name: "rod", size: cells, tolerance: Tolerance { relative: 1e-6 } }
  var monitor = Monitor([rod], options)
  var x = List.filled(cells + 2, 0.0), residual = List.filled(cells, 0.0)
  started = Clock.monotonic()
  loop {
    for i in 0..cells { residual[i] = 0.1 - 2.0 * x[i + 1] + x[i] + x[i + 2] }
    report = monitor.observe(x[1..cells + 1], residual)
    if report.status != :running {
      setting = "window {options.window}, min_progress {options.min_progress}"
      spent = Clock.monotonic() - started
      Console.print("rod, {setting}: {report.status} at {report.iteration} in {spent}")
      return
    }

    for i in 0..cells { x[i + 1] += residual[i] / 2.0 }
  }
}

fn main() {
  time_calls("falling", 0.999, 1)
  time_calls("falling, with a worst entry that wanders", 0.999, 200)
  time_calls("stuck", 1.0, 1)
  time_rod(Options { min_progress: 1e-5 })
  time_rod(Options { window: 2048 })
  time_rod(Options { window: 10_000 })
}
