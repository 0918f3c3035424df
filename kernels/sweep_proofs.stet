// What the vector loops know partway through a vector, and why each step keeps it true.

part of sweep

// A NaN among the terms makes the sum one too.
spec fn includes(sum: F64, term: F64) -> Bool { sum.is_nan() or term <= sum }

spec fn is_row_of(row: [F64], xs: [F64], start: Int) -> Bool {
  row.size == lanes and start >= 0 and every k in 0..lanes {
    identical(row[k], if start + k < xs.size { xs[start + k] } else { 0.0 })
  }
}

spec fn LaneTotals.has_added(
  self,
  before: LaneTotals,
  k: Int,
  magnitudes: F64,
  largest: F64,
) -> Bool {
  require 0 <= k < lanes

  identical(@magnitudes[k], before.magnitudes[k] + magnitudes)
    and identical(
      @largest[k],
      if largest > before.largest[k] { largest } else { before.largest[k] },
    )
}

spec fn RunningTotals.has_added(
  self,
  before: RunningTotals,
  k: Int,
  magnitudes: F64,
  largest: F64,
  start: Int,
) -> Bool {
  require 0 <= k < lanes

  @totals.has_added(before.totals, k, magnitudes, largest)
    and @starts[k] == if largest > before.totals.largest[k] { start } else { before.starts[k] }
}

// Each entry from `start` to `end` is in its lane, and no lane has what the vector doesn't.
spec fn LaneTotals.covers(self, xs: [F64], start: Int, end: Int) -> Bool {
  opaque

  (every i, x in xs {
    if start <= i < end {
      includes(@magnitudes[i % lanes], x.abs()) and not x.abs() > @largest[i % lanes]
    }
  })
    and every k in 0..lanes {
      0.0 <= @largest[k] <= peak(xs)
        and (@largest[k] == 0.0 or start + k < xs.size)
        and if @magnitudes[k].is_nan() { has_nan(xs) } else { @magnitudes[k] >= 0.0 }
    }
}

spec fn LaneTotals.is_block_of(self, xs: [F64], start: Int) -> Bool {
  0 <= start < xs.size and @covers(xs, start, start + block_size)
}

// A lane's entries before its start are all smaller than its largest.
spec fn RunningTotals.has_swept(self, xs: [F64], end: Int) -> Bool {
  opaque

  @totals.covers(xs, 0, end)
    and (every k in 0..lanes { 0 <= @starts[k] < xs.size - k and @starts[k] % lanes == 0 })
    and every i, x in xs {
      if i < @starts[i % lanes] { not x.abs() >= @totals.largest[i % lanes] }
    }
}

// Each start is that of the very row that has the lane's largest entry.
spec fn RunningTotals.has_rows_of(self, xs: [F64]) -> Bool {
  every k in 0..lanes {
    at = @starts[k] + k
    @totals.largest[k] == 0.0 or (0 <= at < xs.size and xs[at].abs() == @totals.largest[k])
  }
}

spec fn RunningTotals.is_earliest_largest(self, at: Int) -> Bool {
  at >= 0 and at == @starts[at % lanes] + at % lanes and every k in 0..lanes {
    top = @totals.largest[at % lanes]
    @totals.largest[k] < top or (@totals.largest[k] == top and at <= @starts[k] + k)
  }
}

spec fn sum_of_lanes(row: Row, count: Int) -> F64 {
  require 0 <= count <= lanes
  claim if every k in 0..lanes { not row[k] < 0.0 } {
    not result < 0.0 and every k in 0..count { includes(result, row[k]) }
  }

  claim if every k in 0..lanes { row[k] >= 0.0 } { result >= 0.0 }

  if count == 0 { 0.0 } else { sum_of_lanes(row, count - 1) + row[count - 1] }
}

proof fn sum_includes(a: F64, b: F64, term: F64) {
  require not a < 0.0 and not b < 0.0
  claim if includes(a, term) or includes(b, term) { includes(a + b, term) }
}

proof fn row_is_covered(
  before: LaneTotals,
  now: LaneTotals,
  row: [F64],
  xs: [F64],
  start: Int,
  at: Int,
) {
  require at % lanes == 0 and 0 <= start <= at and is_row_of(row, xs, at)
  require before.covers(xs, start, at)
  require every k in 0..lanes { now.has_added(before, k, row[k].abs(), row[k].abs()) }
  claim now.covers(xs, start, at + lanes)

  prove every i, x in xs {
    if start <= i < at + lanes { includes(now.magnitudes[i % lanes], x.abs()) }
  } by {
    prove i < at or identical(x, row[i % lanes])
    sum_includes(before.magnitudes[i % lanes], row[i % lanes].abs(), x.abs())
  }
}

proof fn row_is_swept(before: RunningTotals, now: RunningTotals, row: [F64], xs: [F64], at: Int) {
  require at % lanes == 0 and is_row_of(row, xs, at)
  require before.has_swept(xs, at) and before.has_rows_of(xs)
  require every k in 0..lanes { now.has_added(before, k, row[k].abs(), row[k].abs(), at) }
  claim now.has_swept(xs, at + lanes) and now.has_rows_of(xs)

  row_is_covered(before.totals, now.totals, row, xs, 0, at)
}

proof fn block_is_swept(
  before: RunningTotals,
  now: RunningTotals,
  block: LaneTotals,
  xs: [F64],
  at: Int,
) {
  require at % lanes == 0 and block.is_block_of(xs, at) and before.has_swept(xs, at)
  require every k in 0..lanes {
    now.has_added(before, k, block.magnitudes[k], block.largest[k], at)
  }

  claim now.has_swept(xs, at + block_size)

  prove every i, x in xs {
    if i < at + block_size { includes(now.totals.magnitudes[i % lanes], x.abs()) }
  } by {
    sum_includes(before.totals.magnitudes[i % lanes], block.magnitudes[i % lanes], x.abs())
  }
}
