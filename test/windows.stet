// A wide window mustn't slow a residual that keeps falling. Each time is compared with the default
// window's on the same machine, and the best of several tries counts, since others may be using it.

import convergence { Group, Monitor, Options, Report, Tolerance }

// A call that went through its window would be slower by 50 times or more.
const most_slowdown = 5

fn check(holds: Bool, what: Str) {
  if not holds { panic("{what} is wrong") }
}

// Returns the last report, or none if the time ran out.
fn follow(window: Size, allowed: Duration) -> Report? {
  group = Group { name: "x", size: 1, tolerance: Tolerance { absolute: 1e-200 } }
  var monitor = Monitor([group], Options { window }), last: Report? = none
  started = Clock.monotonic()
  for k in 0..100_000 {
    report = monitor.observe([1.0], [0.999.powi(k)])
    check(report.status == :running, "the status with a window of {window}")
    if k % 1000 == 999 and Clock.monotonic() - started > allowed { return none }
    last = report
  }

  last
}

fn race(window: Size) -> Report {
  for _ in 0..10 {
    started = Clock.monotonic()
    _ = follow(50, 1h)
    allowed = (Clock.monotonic() - started) * most_slowdown
    if follow(window, allowed) is some(report) { return report }
  }

  panic("a window of {window} is over {most_slowdown} times as slow as one of 50")
}

fn main() {
  for window in [50, 2048, 2050, 10_000] {
    estimate = race(window).remaining else panic("a window of {window} has no estimate")
    check((estimate - 360_288).abs() <= 3, "the estimate with a window of {window}")
  }
}
