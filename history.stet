// Remembers a group's recent residuals, and reads a trend from them.

import ./options { Options }
import ./reports { Status }

// Only iterations that missed their tolerance are sampled, so each logarithm is finite.
type Sample { iteration: Int, log_miss: F64 }

pub type History { samples: List<Sample> = [] }  // The oldest is first.

pub fn History.new() -> History { History {} }

pub fn History.record(edit self, iteration: Int, miss: F64, options: Options) {
  if @samples.size >= options.window { _ = @samples.remove(0) }
  @samples.push(Sample { iteration, log_miss: miss.ln() })
}

// Nothing is held against a solver until it has had a whole window.
pub fn History.diagnose(self, options: Options) -> Status {
  if @samples.size < options.window { return :running }
  if trend(@samples, options.min_progress) == :level { :stalled } else { :running }
}

type Trend = falling | level | climbing | erratic

// Compares the window's two halves. Many good solvers fall irregularly, so it's progress if either
// the lowest or the highest residual has fallen.
fn trend(samples: [Sample], min_progress: F64) -> Trend {
  older = Band.of(samples[..samples.size / 2])
  newer = Band.of(samples[samples.size / 2..])
  step = -(-min_progress).log1p()
  if older.low - newer.low > step or older.high - newer.high > step { return :falling }
  if newer.low - older.low <= step and newer.high - older.high <= step { return :level }
  if newer.low > older.high { :climbing } else { :erratic }
}

// The range of some samples' logarithms.
type Band { low: F64, high: F64 }

fn Band.of(samples: [Sample]) -> Band {
  var band = Band { low: F64.infinity(), high: -F64.infinity() }
  for sample in samples {
    band = Band { low: min(band.low, sample.log_miss), high: max(band.high, sample.log_miss) }
  }

  band
}

// How many more iterations would bring the residual down to `limit`, if it kept its recent rate.
// There's no estimate if it isn't falling, or would never get there.
pub fn History.remaining(self, limit: F64, options: Options) -> Int? {
  recent = @samples.last_items(options.window / 2)
  if recent.size < 2 { return none }
  slope = fitted_slope(recent)
  if not slope < 0.0 { return none }

  iterations = (limit.ln() - recent[recent.size - 1].log_miss) / slope

  // Two close numbers can have the same logarithm, but a miss always needs another iteration.
  max(try iterations.ceil().to_int(), 1)
}

// The least-squares slope, which a zigzag disturbs less than it does the slope between two samples.
fn fitted_slope(samples: [Sample]) -> F64 {
  require samples.size >= 2

  // Measuring from the first sample makes the slope of a constant residual exactly zero.
  origin = samples[0]
  var total_time = 0.0
  for sample in samples { total_time += F64(sample.iteration) }
  mean_time = total_time / F64(samples.size)

  var covariance = 0.0, variance = 0.0
  for sample in samples {
    time = F64(sample.iteration) - mean_time
    covariance += time * (sample.log_miss - origin.log_miss)
    variance += time * time
  }

  covariance / variance
}
