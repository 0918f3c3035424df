// How the ring, its floors and the saved logarithms follow the residuals that were given.

part of samples

spec fn are_latest(samples: [Sample], residuals: [Norms], window: Int) -> Bool {
  samples.size == min(residuals.size, window) and every i, sample in samples {
    residual = residuals[residuals.size - samples.size + i]
    identical(sample.norms[0], residual.l1)
      and identical(sample.norms[1], residual.l2)
      and identical(sample.norms[2], residual.max)
  }
}

spec fn are_logs_until(logs: [LogSample], residuals: [Norms], end: Int) -> Bool {
  logs.size <= end <= residuals.size
    and every i, sample in logs { is_log_of(sample, residuals[end - logs.size + i]) }
}

spec fn is_log_of(sample: LogSample, residual: Norms) -> Bool {
  identical(sample.log_norms[0], log_in(residual, :l1))
    and identical(sample.log_norms[1], log_in(residual, :l2))
    and identical(sample.log_norms[2], log_in(residual, :max))
}

// No residual from `start` to `end` has a lower `max` norm.
pub spec fn is_floor(floor: F64, residuals: [Norms], start: Int, end: Int) -> Bool {
  floor >= 0.0 and every i, residual in residuals {
    if start <= i < end { floor <= residual.max }
  }
}

spec fn are_floors(samples: [Sample], residuals: [Norms], window: Int) -> Bool {
  every i, sample in samples {
    end = residuals.size - samples.size + i + 1
    is_floor(sample.floor, residuals, end - window, end)
  }
}
