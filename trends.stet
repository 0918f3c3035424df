// Studies a whole window of residuals, for when no shortcut can tell whether they're falling.

import ./groups { Norm }
import ./options { Thresholds }
import ./progress { are_finite, are_of_positives, falls, is_level }
import ./samples { LogSample, logs_of }
import ./tracks { Track }

pub type Trend = falling | level | erratic | rising

// Any norm can show progress, since one may stay level while a healthy solve spreads its residual
// out. The other trends are those of the norm that the tolerance names.
pub fn trend(samples: [LogSample], named: Norm, thresholds: Thresholds) -> Trend {
  claim every norm: Norm {
    result == :falling or not falls(logs_of(samples, norm), thresholds.log_progress)
  }

  claim if every norm: Norm {
    are_of_positives(logs_of(samples, norm))
      and not falls(logs_of(samples, norm), thresholds.log_progress)
  } {
    result != :falling
      and (result == :level or not is_level(logs_of(samples, named), thresholds.log_progress))
  }

  step = thresholds.log_progress
  if Norm.all.any(norm => is_falling(samples, norm, step)) { return :falling }

  (older, newer) = track_halves(samples, named)

  // The match has to be close, or the two halves of a jittery plateau would sometimes pass for one.
  // But `noise` alone is too close, since a residual has fewer good digits than its answer.
  gap = max(thresholds.noise, step / 1e5)
  repeats = newer.low.is_near(older.low, gap) and newer.high.is_near(older.high, gap)
  match track_of(samples, named).motion(2.0 * step) {
    :still => :level
    :swinging => if repeats { :level } else { :erratic }
    :drifting => :rising  // This includes a hump that has only just passed its top.
  }
}

// Compares the window's two halves. Many good solvers fall irregularly, so it's progress if either
// the lowest or the highest value has fallen. A norm that overflows in either half shows nothing.
fn is_falling(samples: [LogSample], norm: Norm, step: F64) -> Bool {
  spec logs = logs_of(samples, norm)
  claim if are_of_positives(logs) { result == falls(logs, step) }

  (older, newer) = track_halves(samples, norm)
  proof if are_finite(logs) { extremes_show_fall(logs, older, newer, step) }
  older.high.is_finite()
    and newer.high.is_finite()
    and (older.low - newer.low > step or older.high - newer.high > step)
}

// These two are `inline` so that a caller only pays for the parts of a Track that it reads.
inline fn track_halves(samples: [LogSample], norm: Norm) -> (Track, Track) {
  spec logs = logs_of(samples, norm)
  claim if are_of_positives(logs) {
    result.0.spans(logs[..logs.size / 2]) and result.1.spans(logs[logs.size / 2..])
  }

  (track_of(samples[..samples.size / 2], norm), track_of(samples[samples.size / 2..], norm))
}

inline fn track_of(samples: [LogSample], norm: Norm) -> Track {
  require not samples.is_empty()
  spec logs = logs_of(samples, norm)
  claim if are_of_positives(logs) { result.spans(logs) }

  var track = Track(samples[0].log(norm))
  for at in 1..samples.size {
    invariant if are_of_positives(logs) { track.spans(logs[..at]) }

    track.add(samples[at].log(norm))
  }

  track
}

proof fn extremes_show_fall(logs: [F64], older: Track, newer: Track, step: F64) {
  require are_finite(logs)
    and older.spans(logs[..logs.size / 2])
    and newer.spans(logs[logs.size / 2..])
  claim falls(logs, step) == (older.low - newer.low > step or older.high - newer.high > step)

  (first, second) = (logs[..logs.size / 2], logs[logs.size / 2..])
  prove every log in first {
    log - newer.low >= older.low - newer.low and log - newer.high <= older.high - newer.high
  } by {
    gaps_keep_order(log, older.high, newer.high)
  }

  prove every log in second {
    older.low - log <= older.low - newer.low and older.high - log >= older.high - newer.high
  } by {
    gaps_keep_order(newer.low, log, older.low)
    gaps_keep_order(log, newer.high, older.high)
  }
}

proof fn gaps_keep_order(low: F64, high: F64, other: F64) {
  require low <= high and other.is_finite()
  claim low - other <= high - other and other - high <= other - low
}
