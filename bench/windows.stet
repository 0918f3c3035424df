// Times a call as the window widens, and then whole solves of a long rod.

import convergence { Group, Monitor, Options, Tolerance }
import random

const calls = 20_000

// Prints the time for each call, once the window is full. `advance` moves the residual on to the
// given iteration.
fn time_calls(name: Str, size: Size, advance: fn(Int, edit List<F64>)) {
  times = [50, 500, 2048, 10_000].map(window => {
    group = Group { name, size, tolerance: Tolerance { absolute: 1e-200 } }
    var monitor = Monitor([group], Options { window }), residual = List.filled(size, 0.0)
    answer = List.filled(size, 1.0)
    var started = Clock.monotonic()
    for k in 0..window + calls {
      if k == window { started = Clock.monotonic() }
      advance(k, edit residual)
      _ = monitor.observe(answer, residual)
    }

    seconds = (Clock.monotonic() - started).float_seconds()
    "{window}: {(seconds * 1e6 / F64(calls)).to_fixed(2)} us"
  })

  Console.print("{name}, with a window of {times.join(", ")}")
}

// Jacobi on a heated rod of 1,000 cells. Its ends are held at zero.
fn time_rod(options: Options) {
  cells = 1000
  rod = Group { name: "rod", size: cells, tolerance: Tolerance { relative: 1e-6 } }
  var monitor = Monitor([rod], options)
  var x = List.filled(cells + 2, 0.0), residual = List.filled(cells, 0.0)
  started = Clock.monotonic()
  loop {
    for i in 0..cells { residual[i] = 0.1 - 2.0 * x[i + 1] + x[i] + x[i + 2] }
    report = monitor.observe(x[1..cells + 1], residual)
    if report.status != :running {
      setting = "window {options.window}, min_progress {options.min_progress}"
      spent = Clock.monotonic() - started
      Console.print("rod, {setting}: {report.status} at {report.iteration} in {spent}")
      return
    }

    for i in 0..cells { x[i + 1] += residual[i] / 2.0 }
  }
}

fn main() {
  time_calls("falling", 1, (k, edit residual) => { residual[0] = (-1e-3 * F64(k)).exp() })

  var rng = random.new(1), worst_at = 0
  time_calls("falling, worst entry wanders", 200, (k, edit residual) => {
    residual[worst_at] = 0.0
    worst_at = rng.below(200)
    residual[worst_at] = (-1e-3 * F64(k)).exp()
  })

  time_calls("falling, estimate on a whole number", 1, (k, edit residual) => {
    residual[0] = 1e-200 * (1e-3 * F64(50_000 - k)).exp()
  })

  time_calls("falling, largest entry level", 200, (k, edit residual) => {
    residual.fill((-1e-4 * F64(k)).exp())
    residual[0] = 1.0
  })

  time_calls("stuck", 1, (_, edit residual) => { residual[0] = 1.0 })
  time_rod(Options { min_progress: 1e-5 })
  time_rod(Options { window: 2048 })
  time_rod(Options { window: 10_000 })
}
