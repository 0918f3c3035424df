// Studies a whole window of residuals, for when no shortcut can tell where they're heading.

import ./groups { Norm }
import ./options { Thresholds }
import ./progress { are_finite, are_of_positives, falls, is_level }
import ./samples { LogSample, logs_of }
import ./tracks { Track }

pub type Trend = falling | level | erratic | rising

// Any norm can show progress, since one may stay level while a healthy solve spreads its residual
// out. The other trends are those of the norm that the tolerance names.
pub fn trend(samples: [LogSample], named: Norm, thresholds: Thresholds) -> Trend {
  claim every norm: Norm {
    result == :falling or not falls(logs_of(samples, norm), thresholds.log_progress)
  }

  claim if every norm: Norm {
    are_of_positives(logs_of(samples, norm))
      and not falls(logs_of(samples, norm), thresholds.log_progress)
  } {
    result != :falling
      and (result == :level or not is_level(logs_of(samples, named), thresholds.log_progress))
  }

  step = thresholds.log_progress
  if Norm.all.any(norm => is_falling(samples, norm, step)) { return :falling }

  (older, newer) = track_halves(samples, named)

  // The match has to be close, or the two halves of a jittery plateau would sometimes pass for one.
  // But `noise` alone is too close, since a residual has fewer good digits than its answer.
  gap = max(thresholds.noise, step / 1e5)
  repeats = newer.low.is_near(older.low, gap) and newer.high.is_near(older.high, gap)
  match track_of(samples, named).motion(2.0 * step) {
    :still => :level
    :swinging => if repeats { :level } else { :erratic }
    :drifting => :rising  // This includes a hump that has only just passed its top.
  }
}

// Compares the window's two halves. Many good solvers fall irregularly, so it's progress if either
// the lowest or the highest value has fallen. A norm that overflows in either half shows nothing.
fn is_falling(samples: [LogSample], norm: Norm, step: F64) -> Bool {
  spec logs = logs_of(samples, norm)
  claim if are_of_positives(logs) { result == falls(logs, step) }

  (older, newer) = track_halves(samples, norm)
  proof if are_finite(logs) { extremes_show_fall(logs, older, newer, step) }
  older.high.is_finite()
    and newer.high.is_finite()
    and (older.low - newer.low > step or older.high - newer.high > step)
}

// These two are `inline` so that a caller only pays for the parts of a Track that it reads.
inline fn track_halves(samples: [LogSample], norm: Norm) -> (Track, Track) {
  spec logs = logs_of(samples, norm)
  claim if are_of_positives(logs) {
    result.0.spans(logs[..logs.size / 2]) and result.1.spans(logs[logs.size / 2..])
  }

  (track_of(samples[..samples.size / 2], norm), track_of(samples[samples.size / 2..], norm))
}

inline fn track_of(samples: [LogSample], norm: Norm) -> Track {
  require not samples.is_empty()
  spec logs = logs_of(samples, norm)
  claim if are_of_positives(logs) { result.spans(logs) }

  var track = Track(samples[0].log(norm))
  for at in 1..samples.size {
    invariant if are_of_positives(logs) { track.spans(logs[..at]) }

    track.add(samples[at].log(norm))
  }

  track
}

// A logarithm that falls by less in each iteration is level, but for its rounding errors. At this
// rate, a fall across every float takes 1.5e15 iterations, which is within `largest_estimate`.
pub const least_rate = 1e-12
const largest_estimate = 1 << 53

// How many more iterations would bring the residual down to its limit, if it kept its recent rate.
// The samples are of consecutive iterations. There's no estimate if the residual isn't falling, or
// would never get there.
pub fn remaining(recent: [LogSample], norm: Norm, log_limit: F64) -> Int? {
  claim 1 <= (result else 1) <= largest_estimate

  if recent.size < 2 { return none }
  slope = fitted_slope(recent, norm)
  if not slope < -least_rate { return none }

  iterations = (log_limit - recent[recent.size - 1].log(norm)) / slope

  // Two close numbers can have the same logarithm, but a miss always needs another iteration.
  max(try iterations.ceil().to_int(high: largest_estimate), 1)
}

// The least-squares slope, which a zigzag disturbs less than it does the slope between two samples.
fn fitted_slope(samples: [LogSample], norm: Norm) -> F64 {
  require samples.size >= 2

  // Measuring from the first sample makes the slope of a constant residual exactly zero.
  origin = samples[0]
  middle = F64(samples.size - 1) / 2.0

  var covariance = 0.0, variance = 0.0
  for at, sample in samples {
    time = F64(at) - middle
    covariance += time * (sample.log(norm) - origin.log(norm))
    variance += time * time
  }

  covariance / variance
}

proof fn extremes_show_fall(logs: [F64], older: Track, newer: Track, step: F64) {
  require are_finite(logs)
    and older.spans(logs[..logs.size / 2])
    and newer.spans(logs[logs.size / 2..])
  claim falls(logs, step) == (older.low - newer.low > step or older.high - newer.high > step)

  (first, second) = (logs[..logs.size / 2], logs[logs.size / 2..])
  prove every log in first {
    log - newer.low >= older.low - newer.low and log - newer.high <= older.high - newer.high
  } by {
    gaps_keep_order(log, older.high, newer.high)
  }

  prove every log in second {
    older.low - log <= older.low - newer.low and older.high - log >= older.high - newer.high
  } by {
    gaps_keep_order(newer.low, log, older.low)
    gaps_keep_order(log, newer.high, older.high)
  }
}

proof fn gaps_keep_order(low: F64, high: F64, other: F64) {
  require low <= high and other.is_finite()
  claim low - other <= high - other and other - high <= other - low
}
