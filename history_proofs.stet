// How a history's ring and its saved logarithms follow the residuals that it was given.

part of history

spec fn are_latest(samples: [Sample], residuals: [Norms], window: Int) -> Bool {
  samples.size == min(residuals.size, window) and every i, sample in samples {
    residual = residuals[residuals.size - samples.size + i]
    identical(sample.norms[0], residual.l1)
      and identical(sample.norms[1], residual.l2)
      and identical(sample.norms[2], residual.max)
  }
}

spec fn are_logs_until(logs: [LogSample], residuals: [Norms], end: Int) -> Bool {
  logs.size <= end <= residuals.size
    and every i, sample in logs { is_log_of(sample, residuals[end - logs.size + i]) }
}

spec fn is_log_of(sample: LogSample, residual: Norms) -> Bool {
  identical(sample.log_norms[0], log_in(residual, :l1))
    and identical(sample.log_norms[1], log_in(residual, :l2))
    and identical(sample.log_norms[2], log_in(residual, :max))
}

proof fn logs_match(logs: [LogSample], residuals: [Norms]) {
  require are_logs_until(logs, residuals, residuals.size)

  spec window = residuals[residuals.size - logs.size..]
  claim identical(trends.logs_of(logs, :l1), logs_in(window, :l1))
  claim identical(trends.logs_of(logs, :l2), logs_in(window, :l2))
  claim identical(trends.logs_of(logs, :max), logs_in(window, :max))
}

// No residual from `start` to `end` has a lower `max` norm.
spec fn is_floor(floor: F64, residuals: [Norms], start: Int, end: Int) -> Bool {
  floor >= 0.0 and every i, residual in residuals {
    if start <= i < end { floor <= residual.max }
  }
}

spec fn are_floors(samples: [Sample], residuals: [Norms], window: Int) -> Bool {
  every i, sample in samples {
    end = residuals.size - samples.size + i + 1
    is_floor(sample.floor, residuals, end - window, end)
  }
}

proof fn floor_shows_drop(floor: F64, residuals: [Norms], start: Int, thresholds: Thresholds) {
  spec middle = start + thresholds.window / 2

  require start >= 0 and middle < residuals.size and 0.0 <= thresholds.kept_low <= 1.0
  require is_floor(floor, residuals, start, middle)
  require 0.0 <= residuals[residuals.size - 1].max < floor * thresholds.kept_low

  claim has_dropped(residuals, start, thresholds)

  prove every older in start..middle {
    floor * thresholds.kept_low <= residuals[older].max * thresholds.kept_low
  }
}

proof fn drops_remain(residuals: [Norms], next: Norms, thresholds: Thresholds) {
  claim every start in 0..residuals.size {
    if has_dropped(residuals, start, thresholds) {
      has_dropped(residuals + [next], start, thresholds)
    }
  }
}

proof fn drop_is_in_window(residuals: [Norms], thresholds: Thresholds) {
  spec start = residuals.size - thresholds.window
  claim if start >= 0 and has_dropped(residuals, start, thresholds) {
    has_dropped(residuals[start..], 0, thresholds)
  }
}
