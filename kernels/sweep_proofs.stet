// What the vector loops know partway through a vector, and why each step keeps it true.

part of sweep

// A NaN among the terms makes the sum one too.
spec fn includes(sum: F64, term: F64) -> Bool { sum.is_nan() or term <= sum }

spec fn is_row_of(row: [F64], xs: [F64], start: Int) -> Bool {
  row.size == lanes and start >= 0 and every k in 0..lanes {
    identical(row[k], if start + k < xs.size { xs[start + k] } else { 0.0 })
  }
}

// A sum is only NaN if an entry is.
spec fn is_in_range(sum: F64, xs: [F64], largest_term: F64, stage: Stage) -> Bool {
  if sum.is_nan() { has_nan(xs) } else { 0.0 <= sum <= ceiling(largest_term, stage) }
}

// The totals of one lane, or of one entry.
spec data Lane { magnitudes: F64, squares: F64, largest: F64 }

spec fn lane_of(x: F64, scale: F64?) -> Lane {
  Lane { magnitudes: x.abs(), squares: square(x.abs(), scale), largest: x.abs() }
}

spec fn LaneTotals.lane(self, k: Int) -> Lane {
  require 0 <= k < lanes

  Lane { magnitudes: @magnitudes[k], squares: @squares[k], largest: @largest[k] }
}

spec fn Lane.counts(self, x: F64, scale: F64?) -> Bool {
  includes(@magnitudes, x.abs())
    and includes(@squares, square(x.abs(), scale))
    and not x.abs() > @largest
}

spec fn Lane.fits(self, xs: [F64], scale: F64?, stage: Stage) -> Bool {
  opaque

  is_in_range(@magnitudes, xs, peak(xs), stage)
    and is_in_range(@squares, xs, square(peak(xs), scale), stage)
}

spec fn Lane.is_sum_of(self, before: Lane, part: Lane) -> Bool {
  identical(@magnitudes, before.magnitudes + part.magnitudes)
    and identical(@squares, before.squares + part.squares)
    and identical(
      @largest,
      if part.largest > before.largest { part.largest } else { before.largest },
    )
}

spec fn LaneTotals.has_added(self, before: LaneTotals, k: Int, part: Lane) -> Bool {
  require 0 <= k < lanes

  @lane(k).is_sum_of(before.lane(k), part)
}

spec fn RunningTotals.has_added(
  self,
  before: RunningTotals,
  k: Int,
  part: Lane,
  start: Int,
) -> Bool {
  require 0 <= k < lanes

  @totals.has_added(before.totals, k, part)
    and @starts[k] == if part.largest > before.totals.largest[k] { start } else { before.starts[k] }
}

// Each entry from `start` to `end` is in its lane, and no lane has what the vector doesn't.
spec fn LaneTotals.covers(
  self,
  xs: [F64],
  scale: F64?,
  start: Int,
  end: Int,
  stage: Stage,
) -> Bool {
  opaque

  (every i, x in xs {
    if start <= i < end { @lane(i % lanes).counts(x, scale) }
  })
    and every k in 0..lanes {
      0.0 <= @largest[k] <= peak(xs)
        and (@largest[k] == 0.0 or start + k < xs.size)
        and @lane(k).fits(xs, scale, stage)
    }
}

spec fn LaneTotals.is_block_of(self, xs: [F64], scale: F64?, start: Int) -> Bool {
  0 <= start < xs.size and @covers(xs, scale, start, start + block_size, :block)
}

// A lane's entries before its start are all smaller than its largest.
spec fn RunningTotals.has_swept(self, xs: [F64], scale: F64?, end: Int) -> Bool {
  opaque

  @totals.covers(xs, scale, 0, end, :lane)
    and (every k in 0..lanes { 0 <= @starts[k] < xs.size - k and @starts[k] % lanes == 0 })
    and every i, x in xs {
      if i < @starts[i % lanes] { not x.abs() >= @totals.largest[i % lanes] }
    }
}

// Each start is that of the very row that has the lane's largest entry.
spec fn RunningTotals.has_rows_of(self, xs: [F64]) -> Bool {
  every k in 0..lanes {
    at = @starts[k] + k
    @totals.largest[k] == 0.0 or (0 <= at < xs.size and xs[at].abs() == @totals.largest[k])
  }
}

spec fn RunningTotals.is_earliest_largest(self, at: Int) -> Bool {
  at >= 0 and at == @starts[at % lanes] + at % lanes and every k in 0..lanes {
    top = @totals.largest[at % lanes]
    @totals.largest[k] < top or (@totals.largest[k] == top and at <= @starts[k] + k)
  }
}

spec fn sum_of_lanes(row: Row, count: Int) -> F64 {
  require 0 <= count <= lanes
  claim if every k in 0..lanes { not row[k] < 0.0 } {
    not result < 0.0 and every k in 0..count { includes(result, row[k]) }
  }

  if count == 0 { 0.0 } else { sum_of_lanes(row, count - 1) + row[count - 1] }
}

proof fn sum_grows(
  sum: F64,
  part: F64,
  xs: [F64],
  largest_term: F64,
  stage: Stage,
  part_stage: Stage,
) {
  require (stage, part_stage) is (:block, :term) | (:lane, :term) | (:lane, :block)
  require is_in_range(sum, xs, largest_term, stage)
    and is_in_range(part, xs, largest_term, part_stage)
  claim is_in_range(sum + part, xs, largest_term, stage)
  claim includes(sum + part, sum) and includes(sum + part, part)

  if not sum.is_nan() and not part.is_nan() {
    ceilings.ceiling_holds(sum, part, largest_term, stage, part_stage)
  }
}

proof fn entry_fits(xs: [F64], scale: F64?, x: F64) {
  require is_scale(scale) and if x.is_nan() { has_nan(xs) } else { x.abs() <= peak(xs) }
  claim lane_of(x, scale).fits(xs, scale, :term) and lane_of(x, scale).counts(x, scale)

  ceilings.squares_keep_order(x.abs(), peak(xs), scale)
  ceilings.ceilings_rise(peak(xs))
  ceilings.ceilings_rise(square(peak(xs), scale))
}

proof fn lane_grows(
  before: Lane,
  part: Lane,
  now: Lane,
  xs: [F64],
  scale: F64?,
  stage: Stage,
  part_stage: Stage,
) {
  require (stage, part_stage) is (:block, :term) | (:lane, :term) | (:lane, :block)
  require before.fits(xs, scale, stage)
    and part.fits(xs, scale, part_stage)
    and now.is_sum_of(before, part)
  claim now.fits(xs, scale, stage)
  claim includes(now.magnitudes, before.magnitudes) and includes(now.magnitudes, part.magnitudes)
  claim includes(now.squares, before.squares) and includes(now.squares, part.squares)

  sum_grows(before.magnitudes, part.magnitudes, xs, peak(xs), stage, part_stage)
  sum_grows(before.squares, part.squares, xs, square(peak(xs), scale), stage, part_stage)
}

proof fn row_is_covered(
  before: LaneTotals,
  now: LaneTotals,
  row: [F64],
  xs: [F64],
  scale: F64?,
  start: Int,
  at: Int,
  stage: Stage,
) {
  require is_scale(scale) and stage is :block | :lane
  require at % lanes == 0 and 0 <= start <= at and is_row_of(row, xs, at)
  require before.covers(xs, scale, start, at, stage)
  require every k in 0..lanes { now.has_added(before, k, lane_of(row[k], scale)) }
  claim now.covers(xs, scale, start, at + lanes, stage)

  prove every k in 0..lanes {
    now.lane(k).fits(xs, scale, stage)
      and now.lane(k).counts(row[k], scale)
      and includes(now.magnitudes[k], before.magnitudes[k])
      and includes(now.squares[k], before.squares[k])
  } by {
    entry_fits(xs, scale, row[k])
    lane_grows(before.lane(k), lane_of(row[k], scale), now.lane(k), xs, scale, stage, :term)
  }

  prove every i, x in xs {
    if start <= i < at + lanes { now.lane(i % lanes).counts(x, scale) }
  }
}

proof fn row_is_swept(before: RunningTotals, now: RunningTotals, row: [F64], xs: [F64], at: Int) {
  require at % lanes == 0 and is_row_of(row, xs, at)
  require before.has_swept(xs, unscaled, at) and before.has_rows_of(xs)
  require every k in 0..lanes { now.has_added(before, k, lane_of(row[k], unscaled), at) }
  claim now.has_swept(xs, unscaled, at + lanes) and now.has_rows_of(xs)

  row_is_covered(before.totals, now.totals, row, xs, unscaled, 0, at, :lane)
}

proof fn block_is_swept(
  before: RunningTotals,
  now: RunningTotals,
  block: LaneTotals,
  xs: [F64],
  scale: F64?,
  at: Int,
) {
  require at % lanes == 0 and block.is_block_of(xs, scale, at) and before.has_swept(xs, scale, at)
  require every k in 0..lanes { now.has_added(before, k, block.lane(k), at) }
  claim now.has_swept(xs, scale, at + block_size)

  prove every k in 0..lanes { now.totals.lane(k).fits(xs, scale, :lane) } by {
    lane_grows(before.totals.lane(k), block.lane(k), now.totals.lane(k), xs, scale, :lane, :block)
  }

  prove every i, x in xs {
    if i < at + block_size { now.totals.lane(i % lanes).counts(x, scale) }
  } by {
    k = i % lanes
    prove if i < at {
      before.totals.lane(k).counts(x, scale)
    } else {
      block.lane(k).counts(x, scale)
    }

    lane_grows(before.totals.lane(k), block.lane(k), now.totals.lane(k), xs, scale, :lane, :block)
  }
}

proof fn lanes_stay_under(row: Row, count: Int, largest_term: F64) {
  require 0 <= count <= lanes
    and every k in 0..lanes { 0.0 <= row[k] <= ceiling(largest_term, :lane) }
  claim 0.0 <= sum_of_lanes(row, count) <= ceilings.lanes_ceiling(largest_term, count)
  claim count < lanes or sum_of_lanes(row, count) <= ceiling(largest_term, :whole)

  if count > 0 {
    lanes_stay_under(row, count - 1, largest_term)
    ceilings.lanes_ceiling_holds(
      sum_of_lanes(row, count - 1),
      row[count - 1],
      largest_term,
      count - 1,
    )
  }
}

proof fn lanes_are_joined(running: RunningTotals, xs: [F64], scale: F64?) {
  require is_scale(scale) and running.has_swept(xs, scale, xs.size) and xs.size > 0

  spec magnitudes = sum_of_lanes(running.totals.magnitudes, lanes)
  spec squares = sum_of_lanes(running.totals.squares, lanes)
  claim magnitudes.is_nan() == has_nan(xs)
  claim is_sum(magnitudes, xs, peak(xs)) and is_sum_of_squares(squares, xs, scale)

  prove every k in 0..lanes {
    is_in_range(running.totals.magnitudes[k], xs, peak(xs), :lane)
      and is_in_range(running.totals.squares[k], xs, square(peak(xs), scale), :lane)
  }

  prove every i, x in xs {
    includes(magnitudes, x.abs()) and includes(squares, square(x.abs(), scale))
  } by {
    prove running.totals.lane(i % lanes).counts(x, scale)
  }

  if not has_nan(xs) {
    lanes_stay_under(running.totals.magnitudes, lanes, peak(xs))
    lanes_stay_under(running.totals.squares, lanes, square(peak(xs), scale))
    prove every x in xs {
      if x.abs() == peak(xs) { square(peak(xs), scale) <= squares }
    } by {
      ceilings.squares_keep_order(peak(xs), x.abs(), scale)
    }
  }
}
