// Estimates the iterations that a group still needs, from a line through the logarithms of its
// latest residuals.
//
// `fit_in_full` says what the estimate is. running_fits.stet is a shortcut that usually finds it in
// constant time. That's tested against the full fit, so the two share only the constants here.

import ./groups { Norm }
import ./options { Window }
import ./running_fits { RunningFit }
import ./samples { LogSample, Samples }

// A logarithm that falls by less in each iteration is level, but for its rounding errors. At this
// rate, a fall across every float takes 1.5e15 iterations, which is within `largest_estimate`.
pub const least_rate = 1e-12
pub const largest_estimate = 1 << 53

// In a narrower window than this, the full fit is quick enough for every estimate to be exact. In
// the others, the shortcut may be off by the fraction `leeway`, rounded down to whole iterations,
// which leaves estimates up to 100,000 exact. README.md and the tests give both numbers.
const first_inexact_window = 130
pub const leeway = 9e-6

// A fit covers half a window, so one of up to this many samples is always exact.
pub const exact_size = (first_inexact_window - 1) / 2

// It goes by the last `size` samples, which are those since it was restarted, up to `span`.
pub type Estimator { span: Size, size: Size = 0, running: RunningFit }
  claim @size <= @span and @running.has_last(@size, @span)

pub fn Estimator.new(window: Window) -> Estimator {
  Estimator { span: window / 2, running: RunningFit(window / 2) }
}

pub inline fn Estimator.add(edit self, miss: F64) {
  if @size < @span { @size += 1 }
  @running.add(miss)
}

pub inline fn Estimator.restart(edit self) {
  if @size == 0 { return }
  @size = 0
  @running.clear()
}

// How many more iterations would bring the residual down to its limit, if it kept its recent rate.
// The samples end with those that were added here, and only their saved logarithms may change.
pub inline fn Estimator.remaining(self, edit samples: Samples, norm: Norm, log_limit: F64) -> Int? {
  claim identical(samples.residuals, old samples.residuals)
    and samples.window() == (old samples).window()
  claim 1 <= (result else 1) <= largest_estimate

  match @running.estimate(log_limit) {
    :iterations(count) => count
    :no_estimate => none
    :too_close_to_call => {
      samples.update_logs()
      fit_in_full(samples.logs().last_items(@size), norm, log_limit)
    }
  }
}

// The samples are of consecutive iterations. There's no estimate if the residual isn't falling, or
// would never get to its limit.
pub fn fit_in_full(recent: [LogSample], norm: Norm, log_limit: F64) -> Int? {
  claim 1 <= (result else 1) <= largest_estimate

  if recent.size < 2 { return none }
  slope = fitted_slope(recent, norm)
  if not slope < -least_rate { return none }

  iterations = (log_limit - recent[recent.size - 1].log(norm)) / slope

  // Two close numbers can have the same logarithm, but a miss always needs another iteration.
  max(try iterations.ceil().to_int(high: largest_estimate), 1)
}

// The least-squares slope, which a zigzag disturbs less than it does the slope between two samples.
fn fitted_slope(samples: [LogSample], norm: Norm) -> F64 {
  require samples.size >= 2

  // Measuring from the first sample makes the slope of a constant residual exactly zero.
  origin = samples[0]
  middle = F64(samples.size - 1) / 2.0

  var covariance = 0.0, variance = 0.0
  for at, sample in samples {
    time = F64(at) - middle
    covariance += time * (sample.log(norm) - origin.log(norm))
    variance += time * time
  }

  covariance / variance
}
