// The exact order of a long vector's additions. Gathered entries are added in the same order, and
// so get the same sums to the last bit.

part of sweep

spec fn no_entries() -> Lane { Lane { magnitudes: 0.0, squares: 0.0, largest: 0.0 } }

spec fn Lane.plus(self, part: Lane) -> Lane {
  Lane {
    magnitudes: @magnitudes + part.magnitudes,
    squares: @squares + part.squares,
    largest: if part.largest > @largest { part.largest } else { @largest },
  }
}

spec fn padded_entry(xs: [F64], at: Int) -> F64 {
  if 0 <= at < xs.size { xs[at] } else { 0.0 }
}

// One lane of `count` rows, whose first entry is at `first`.
spec fn rows_total(xs: [F64], scale: F64?, first: Int, count: Int) -> Lane {
  if count <= 0 { return no_entries() }
  last = padded_entry(xs, first + (count - 1) * lanes)
  rows_total(xs, scale, first, count - 1).plus(lane_of(last, scale))
}

spec fn rows_in_block(xs: [F64], start: Int) -> Int {
  (min(block_size, xs.size - start) + lanes - 1) / lanes
}

// Lane `k` of the first `count` blocks.
spec fn blocks_total(xs: [F64], scale: F64?, k: Int, count: Int) -> Lane {
  if count <= 0 { return no_entries() }
  start = (count - 1) * block_size
  blocks_total(xs, scale, k, count - 1)
    .plus(rows_total(xs, scale, start + k, rows_in_block(xs, start)))
}

spec fn blocks_until(xs: [F64], end: Int) -> Int {
  (min(end, xs.size) + block_size - 1) / block_size
}

// The first `count` lanes of the whole vector.
spec fn lanes_total(xs: [F64], count: Int) -> Lane {
  if count <= 0 { return no_entries() }
  lanes_total(xs, count - 1).plus(blocks_total(xs, unscaled, count - 1, blocks_until(xs, xs.size)))
}

spec fn LaneTotals.adds_rows(self, xs: [F64], scale: F64?, start: Int, count: Int) -> Bool {
  opaque

  every k in 0..lanes { identical(@lane(k), rows_total(xs, scale, start + k, count)) }
}

spec fn LaneTotals.adds_block(self, xs: [F64], scale: F64?, start: Int) -> Bool {
  @adds_rows(xs, scale, start, rows_in_block(xs, start))
}

spec fn LaneTotals.adds_blocks(self, xs: [F64], scale: F64?, count: Int) -> Bool {
  opaque

  every k in 0..lanes { identical(@lane(k), blocks_total(xs, scale, k, count)) }
}

spec fn RunningTotals.adds_until(self, xs: [F64], scale: F64?, end: Int) -> Bool {
  @totals.adds_blocks(xs, scale, blocks_until(xs, end))
}

pub spec fn Totals.is_added_in_blocks(self, xs: [F64]) -> Bool {
  identical(@magnitudes, lanes_total(xs, lanes).magnitudes)
    and identical(@squares, lanes_total(xs, lanes).squares)
}

proof fn row_is_added(
  before: LaneTotals,
  now: LaneTotals,
  row: [F64],
  xs: [F64],
  scale: F64?,
  start: Int,
  count: Int,
) {
  require count >= 0 and before.adds_rows(xs, scale, start, count)
  require is_row_of(row, xs, start + count * lanes)
  require every k in 0..lanes { now.has_added(before, k, lane_of(row[k], scale)) }
  claim now.adds_rows(xs, scale, start, count + 1)
}

proof fn block_is_added(
  before: RunningTotals,
  now: RunningTotals,
  block: LaneTotals,
  xs: [F64],
  scale: F64?,
  start: Int,
) {
  require start % block_size == 0 and 0 <= start < xs.size
  require before.adds_until(xs, scale, start) and block.adds_block(xs, scale, start)
  require every k in 0..lanes { now.has_added(before, k, block.lane(k), start) }
  claim now.adds_until(xs, scale, start + block_size)
}

proof fn lanes_are_added(totals: LaneTotals, xs: [F64], count: Int) {
  require 0 <= count <= lanes and totals.adds_blocks(xs, unscaled, blocks_until(xs, xs.size))
  claim identical(sum_of_lanes(totals.magnitudes, count), lanes_total(xs, count).magnitudes)
  claim identical(sum_of_lanes(totals.squares, count), lanes_total(xs, count).squares)

  if count > 0 { lanes_are_added(totals, xs, count - 1) }
}

proof fn copied_rows_match(block: [F64], xs: [F64], start: Int, k: Int, count: Int) {
  require 0 <= k < lanes and start >= 0 and count * lanes <= block.size
  require every at, x in block { identical(x, padded_entry(xs, start + at)) }
  claim identical(rows_total(block, unscaled, k, count), rows_total(xs, unscaled, start + k, count))

  if count > 0 { copied_rows_match(block, xs, start, k, count - 1) }
}

// A padded copy of a block has the totals that `block_at` would find in the whole vector.
proof fn copied_block_matches(totals: LaneTotals, block: [F64], xs: [F64], start: Size) {
  require lanes <= xs.size <= 1 << 48 and start % lanes == 0 and start < xs.size
  require block.size == rows_in_block(xs, start) * lanes and totals.adds_block(block, unscaled, 0)
  require every at, x in block { identical(x, padded_entry(xs, start + at)) }
  claim totals.adds_block(xs, unscaled, start) and totals.is_block_of(xs, unscaled, start)

  count = rows_in_block(xs, start)
  prove rows_in_block(block, 0) == count
  prove every k in 0..lanes {
    identical(totals.lane(k), rows_total(xs, unscaled, start + k, count))
  } by {
    copied_rows_match(block, xs, start, k, count)
  }

  whole = block_at(xs, start)
  prove every k in 0..lanes { identical(totals.lane(k), whole.lane(k)) }
  prove identical(totals.magnitudes, whole.magnitudes)
  prove identical(totals.squares, whole.squares)
  prove identical(totals.largest, whole.largest)
  prove identical(totals, whole)
}
