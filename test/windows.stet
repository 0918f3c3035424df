// A wide window mustn't slow a residual that keeps falling. Each time is compared with the default
// window's on the same machine, and the best of several tries counts, since others may be using it.

import convergence { Group, Monitor, Options, Report, Tolerance }
import random
import ./checks { check }

// A call that went through a window of 10,000 would be slower by 50 times or more.
const most_slowdown = 5

// A residual's logarithm falls by `rate` in each iteration, give or take `jitter` times that. Its
// worst entry moves among `spread` variables.
data Fall { rate: F64, jitter: F64 = 0.0, spread: Size = 1, limit: F64, calls: Size }

// Returns the last report, or none if the time ran out.
fn Fall.follow(self, window: Size, allowed: Duration) -> Report? {
  group = Group { name: "x", size: @spread, tolerance: Tolerance { absolute: @limit } }
  min_progress = min(0.001, @rate * F64(window) / 10.0)
  var monitor = Monitor([group], Options { window, min_progress }), last: Report? = none
  var residual = List.filled(@spread, 0.0), rng = random.new(1)
  answer = List.filled(@spread, 1.0)
  started = Clock.monotonic()
  for k in 0..@calls {
    worst_at = rng.below(@spread)
    residual[worst_at] = (-@rate * (F64(k) + @jitter * rng.float())).exp()
    report = monitor.observe(answer, residual)
    residual[worst_at] = 0.0
    check(report.status == :running, "the status of {self} with a window of {window}")
    if k % 1000 == 999 and Clock.monotonic() - started > allowed { return none }
    last = report
  }

  last
}

fn Fall.race(self, window: Size) -> Report {
  for _ in 0..10 {
    started = Clock.monotonic()
    _ = @follow(50, 1h)
    allowed = (Clock.monotonic() - started) * most_slowdown
    if @follow(window, allowed) is some(report) { return report }
  }

  panic("a window of {window} is over {most_slowdown} times as slow as one of 50 for {self}")
}

// The solve is either near its end, where estimates have to be exact, or far from it.
fn any_fall(window: Size, edit rng: random.Rng) -> Fall {
  (rate, calls) = (10.0.pow(-3.0 - 4.0 * rng.float()), 50_000 + 2 * window)
  needed = F64(calls) * [1.01, 100.0][rng.below(2)]
  limit = max(-rate * needed, -700.0).exp()
  Fall { rate, jitter: [0.0, 3.0][rng.below(2)], spread: 1 + rng.below(8), limit, calls }
}

fn main() {
  var rng = random.new(1)
  for _ in 0..24 {
    window = [2000, 10_000, 50_000][rng.below(3)] + rng.below(2000)
    _ = any_fall(window, edit rng).race(window)
  }

  steady = Fall { rate: -(0.999.ln()), limit: 1e-200, calls: 100_000 }
  for window in [50, 2048, 2050, 10_000] {
    estimate = steady.race(window).remaining else panic("a window of {window} has no estimate")
    check((estimate - 360_288).abs() <= 3, "the estimate with a window of {window}")
  }
}
