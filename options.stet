// The thresholds that a caller can change.

pub data Options {
  // How many iterations of each group are studied. It's at least 5, since no swing shows in fewer.
  window: Size = 50,
  // The fraction by which any norm of a residual has to fall in half a window to count as progress.
  // It's at least 0 and less than 1.
  min_progress: F64 = 0.001,
  // An answer that moves by no more than this fraction of its size is standing still, and not
  // oscillating. It's at least 0 and less than 1. Raise it for a solver in single precision.
  noise: F64 = 1e-12,
  // A residual has blown up once it's this many times the largest first residual of any group, and
  // this many times its absolute tolerance. A group with a scale goes by that and its own first
  // residual, and not by other groups'. It's at least 1, and infinity turns the test off.
  max_growth: F64 = 1e8,
  // How many steps the solver may take. The first guess is iteration 0, and the solve is out of
  // iterations from this one on. It's at least 0, or none for no limit.
  max_iterations: Int? = none,
}

// The name of the first option that's out of range.
pub fn Options.first_invalid(self) -> Text? {
  if @window < 5 { return "window" }
  if not 0.0 <= @min_progress < 1.0 { return "min_progress" }
  if not 0.0 <= @noise < 1.0 { return "noise" }
  if not @max_growth >= 1.0 { return "max_growth" }
  if @max_iterations is some(limit) and limit < 0 { return "max_iterations" }
  none
}

// How far a residual's logarithm has to fall to count as progress.
pub fn Options.log_progress(self) -> F64 { -(-@min_progress).log1p() }

pub type Window = Size where it >= 5

// The options, with what's worked out from them just once.
pub data Thresholds {
  window: Window,
  noise: F64,
  max_growth: F64,
  log_progress: F64,  // How far a residual's logarithm has to fall to count as progress.
  // A residual that keeps less than the first of these fractions has made progress, and one that
  // keeps more than the second hasn't, however its logarithms would round.
  kept_low: F64,
  kept_high: F64,
}

pub fn Thresholds.new(options: Options) -> Thresholds {
  require options.window >= 5

  Thresholds {
    window: options.window,
    noise: options.noise,
    max_growth: options.max_growth,
    log_progress: options.log_progress(),
    kept_low: (1.0 - options.min_progress) * (1.0 - margin),
    kept_high: (1.0 - options.min_progress) * (1.0 + margin),
  }
}

pub spec fn Thresholds.follows(self, options: Options) -> Bool {
  @window == options.window
    and @noise == options.noise
    and @max_growth == options.max_growth
    and identical(@log_progress, -(-options.min_progress).log1p())
    and 0.0 <= @kept_low <= 1.0 - options.min_progress
}

// No float's logarithm is off by more than 1.2e-13.
const margin = 1e-11

pub fn Thresholds.is_clear_progress(self, from: F64, to: F64) -> Bool { to < from * @kept_low }

pub inline fn Thresholds.is_progress(self, from: F64, to: F64) -> Bool {
  @is_clear_progress(from, to) or (to <= from * @kept_high and from.ln() - to.ln() > @log_progress)
}

test "progress is judged as its logarithms would, even right at the threshold" (x: F64, nudge: i8) {
  min_progress = each(0.0, 1e-15, 0.001, 0.5, 1.0 - 1e-15)
  thresholds = Thresholds(Options { min_progress })
  from = x.abs()
  to = from * (1.0 - min_progress) * (1.0 + F64(nudge) * each(2e-16, 1e-13))
  expect thresholds.is_progress(from, to) == (from.ln() - to.ln() > thresholds.log_progress)
}
