// The thresholds that a caller can change.

pub data Options {
  // How many iterations of each group are studied. It's at least 4.
  window: Size = 50,
  // The fraction by which any norm of a residual has to fall in half a window to count as progress.
  // It's at least 0 and less than 1.
  min_progress: F64 = 0.001,
  // An answer that moves by no more than this fraction of its size is standing still, and not
  // oscillating. It's at least 0 and less than 1. Raise it for a solver in single precision.
  noise: F64 = 1e-12,
  // A residual has blown up once it's this many times the largest first residual of any group, and
  // this many times its absolute tolerance. It's at least 1, and infinity turns the test off.
  max_growth: F64 = 1e8,
}

// The name of the first option that's out of range.
pub fn Options.first_invalid(self) -> Text? {
  if @window < 4 { return "window" }
  if not 0.0 <= @min_progress < 1.0 { return "min_progress" }
  if not 0.0 <= @noise < 1.0 { return "noise" }
  if not @max_growth >= 1.0 { return "max_growth" }
  none
}

// How far a residual's logarithm has to fall to count as progress.
pub fn Options.log_progress(self) -> F64 { -(-@min_progress).log1p() }
