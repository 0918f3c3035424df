// Times the norms against a plain loop, and a whole iteration of the monitor.

import convergence { Group, Monitor, Tolerance }
import convergence/norms { measure }
import extra/timing

// What a solver's author would write, with no protection from overflow.
fn plain_norms(xs: [F64]) -> (F64, F64, Int) {
  var magnitudes = 0.0, squares = 0.0, largest = 0.0, largest_at = 0
  for i, x in xs {
    magnitudes += x.abs()
    squares += x * x
    if x.abs() > largest { (largest, largest_at) = (x.abs(), i) }
  }

  (magnitudes, squares.sqrt(), largest_at)
}

fn vector(size: Size, scale: F64) -> timing.Inputs<List<F64>> {
  timing.inputs_with_size(
    [List.filled_by(size, i => scale * F64(i + 1).sin())],
    "B",
    xs => 8 * xs.size,
  )
}

fn time_size(size: Size) {
  ordinary = vector(size, 1.0)
  huge = vector(size, 1e200)

  // The residual never changes, so the monitor has a full window to study at every call.
  var monitor = Monitor([Group { name: "x", size, tolerance: Tolerance {} }])
  report = timing.run(timing.Options { rounds: 20 }, (edit bench) => {
    bench.time("plain loop", ordinary, xs => plain_norms(xs))
    bench.time("measure", ordinary, xs => measure(xs))
    bench.time("measure, rescaled", huge, xs => measure(xs))
    bench.time("observe", ordinary, xs => monitor.observe(xs, xs))
  })

  Console.print("{size.with_commas()} entries\n{report.comparison_text("plain loop")}\n")
}

fn main() {
  for size in [3, 100, 4000, 100_000, 20_000_000] { time_size(size) }
}
