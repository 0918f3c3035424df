// Remembers a group's recent residuals, and reads a trend from them.

import ./options { Options }

// Only iterations that missed their tolerance are sampled, so each logarithm is finite.
type Sample { iteration: Int, log_miss: F64 }

pub type History { samples: List<Sample> = [] }  // The oldest is first.

pub fn History.new() -> History { History {} }

pub fn History.record(edit self, iteration: Int, miss: F64, options: Options) {
  if @samples.size >= options.window { _ = @samples.remove(0) }
  @samples.push(Sample { iteration, log_miss: miss.ln() })
}

// How many more iterations would bring the residual down to `limit`, if it kept its recent rate.
// There's no estimate if it isn't falling, or would never get there.
pub fn History.remaining(self, limit: F64, options: Options) -> Int? {
  recent = @samples.last_items(options.window / 2)
  if recent.size < 2 { return none }
  slope = fitted_slope(recent)
  if not slope < 0.0 { return none }

  iterations = (limit.ln() - recent[recent.size - 1].log_miss) / slope

  // Two close numbers can have the same logarithm, but a miss always needs another iteration.
  max(try iterations.ceil().to_int(), 1)
}

// The least-squares slope, which a zigzag disturbs less than it does the slope between two samples.
fn fitted_slope(samples: [Sample]) -> F64 {
  require samples.size >= 2

  // Measuring from the first sample makes the slope of a constant residual exactly zero.
  origin = samples[0]
  var total_time = 0.0
  for sample in samples { total_time += F64(sample.iteration) }
  mean_time = total_time / F64(samples.size)

  var covariance = 0.0, variance = 0.0
  for sample in samples {
    time = F64(sample.iteration) - mean_time
    covariance += time * (sample.log_miss - origin.log_miss)
    variance += time * time
  }

  covariance / variance
}
