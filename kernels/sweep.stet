// The vector loops. Entry i goes to lane i % lanes on every processor, so all of them round alike.

import parallel

// Sixteen lanes hide the latency of an addition, and still fit AVX2's registers.
const lanes = 16

// Each block is summed from zero, which keeps rounding errors small.
const block_size = 64 * lanes

type Row = [F64; lanes]

pub data Totals {
  magnitudes: F64,
  squares: F64,
  // The position of the first entry of the largest magnitude, ignoring NaNs.
  largest_at: Size,
}

// The three loops add in the same order, and each is the fastest for its sizes.
pub inline fn sweep(xs: [F64]) -> Totals {
  if xs.size < lanes {
    total_short(xs, x => x * x)
  } else if xs.size <= block_size {
    sweep_one_block(xs)
  } else if xs.size < parallel_size {
    sweep_blocks(xs)
  } else {
    sweep_in_parallel(xs)
  }
}

// Multiplies each entry by `scale` before squaring it. It's separate so that `sweep` doesn't pay
// for the multiplication.
pub simd fn scaled_squares(xs: [F64], scale: F64) -> F64 {
  if xs.size < lanes {
    return total_short(xs, x => (x * scale) * (x * scale)).squares
  }

  var running = RunningTotals {}
  for start in 0..xs.size by block_size {
    running.add(total_block(xs, start, x => (x * scale) * (x * scale)), start)
  }

  running.totals.joined(0).squares
}

// Filling and folding the lanes would take longer than this, for the same answer.
inline fn total_short(xs: [F64], square: fn(F64) -> F64) -> Totals {
  var totals = Totals { magnitudes: 0.0, squares: 0.0, largest_at: 0 }, largest = 0.0
  for at, x in xs {
    totals.magnitudes += x.abs()
    totals.squares += square(x)
    if x.abs() > largest { (largest, totals.largest_at) = (x.abs(), at) }
  }

  totals
}

// With so few rows, it's cheaper to track each lane's largest entry than to look for it afterward.
simd fn sweep_one_block(xs: [F64]) -> Totals {
  require lanes <= xs.size <= block_size

  var running = RunningTotals {}, start: Size = 0
  while start + lanes <= xs.size {
    running.add(total_row(xs[start..start + lanes], x => x * x), start)
    start += lanes
  }

  running.add(total_row(partial_row(xs), x => x * x), start)
  running.totals.joined(running.earliest_largest())
}

// This only remembers which block had each lane's largest entry, and then looks at that one again.
simd fn sweep_blocks(xs: [F64]) -> Totals {
  require xs.size >= lanes

  var running = RunningTotals {}
  for start in 0..xs.size by block_size { running.add(total_block(xs, start, x => x * x), start) }
  running.finish_blocks(xs)
}

// Below this size, threads gain less here than by measuring different vectors at once.
const parallel_size = 512 * block_size
const batch_size = 1024 * block_size

// Threads total the blocks, which are then added in order, so the number of cores changes nothing.
// Going a batch at a time keeps the totals' memory small.
fn sweep_in_parallel(xs: [F64]) -> Totals {
  var running = RunningTotals {}
  for start in 0..xs.size by batch_size {
    count = min(batch_size, xs.size - start).ceil_div(block_size)
    running.add_blocks(parallel.filled_by(count, i => block_at(xs, start + i * block_size)), start)
  }

  running.finish_blocks(xs)
}

simd fn block_at(xs: [F64], start: Size) -> LaneTotals { total_block(xs, start, x => x * x) }

simd fn RunningTotals.add_blocks(edit self, blocks: [LaneTotals], start: Size) {
  for i, block in blocks { @add(block, start + i * block_size) }
}

type LaneTotals {
  magnitudes: Row = [0.0; lanes],
  squares: Row = [0.0; lanes],
  largest: Row = [0.0; lanes],
}

inline fn total_row(row: [F64], square: fn(F64) -> F64) -> LaneTotals {
  require row.size == lanes

  var totals = LaneTotals {}
  for k in 0..lanes {
    magnitude = row[k].abs()
    totals.magnitudes[k] = magnitude
    totals.squares[k] = square(magnitude)
    totals.largest[k] = magnitude
  }

  totals
}

// One page ahead, since the processor stops fetching by itself at the edge of each.
const prefetch_distance = 512

inline fn total_block(xs: [F64], start: Size, square: fn(F64) -> F64) -> LaneTotals {
  require xs.size >= lanes

  end = min(start + block_size, xs.size)
  var totals = LaneTotals {}, at = start
  while at + lanes <= end {
    xs.prefetch(at + prefetch_distance)
    xs.prefetch(at + prefetch_distance + lanes / 2)
    totals.add(total_row(xs[at..at + lanes], square))
    at += lanes
  }

  if at < end { totals.add(total_row(partial_row(xs), square)) }
  totals
}

// The entries after the last whole row, padded with zeros, which change none of the totals.
inline fn partial_row(xs: [F64]) -> Row {
  require xs.size >= lanes

  count = xs.size % lanes
  var last = [0.0; lanes], row = [0.0; lanes]
  for k in 0..lanes { last[k] = xs[xs.size - lanes + k] }
  for k in 0..lanes { row[k] = last[(k - count) & (lanes - 1)] }
  for k in 0..lanes {
    row[k] = if k < count { row[k] } else { 0.0 }
  }

  row
}

inline fn LaneTotals.add(edit self, more: LaneTotals) {
  for k in 0..lanes {
    @magnitudes[k] += more.magnitudes[k]
    @squares[k] += more.squares[k]
    @largest[k] = larger(more.largest[k], @largest[k])
  }
}

// Unlike `max`, this is one instruction. It ignores an `a` that's NaN.
inline fn larger(a: F64, b: F64) -> F64 {
  if a > b { a } else { b }
}

// Adds up the lanes in order, with the two sums side by side.
inline fn LaneTotals.joined(self, largest_at: Size) -> Totals {
  var pairs = [[0.0; 2]; lanes], sums = [0.0; 2]
  for k in 0..lanes { pairs[k] = [@magnitudes[k], @squares[k]] }
  for k in 0..lanes {
    for j in 0..2 { sums[j] += pairs[k][j] }
  }

  Totals { magnitudes: sums[0], squares: sums[1], largest_at }
}

// The totals so far, and the start of the row or block in which each lane first had its largest.
type RunningTotals { totals: LaneTotals = LaneTotals {}, starts: [Int; lanes] = [0; lanes] }

inline fn RunningTotals.add(edit self, more: LaneTotals, start: Size) {
  for k in 0..lanes {
    @starts[k] = if more.largest[k] > @totals.largest[k] { start } else { @starts[k] }
  }

  @totals.add(more)
}

// Of the lanes that tie for the largest magnitude, the lowest sum of a lane's start and its number.
inline fn RunningTotals.earliest_largest(self) -> Size {
  // Each step halves the number of different values, until every lane has the largest.
  var eight = [0.0; 8], four = [0.0; 8], two = [0.0; 8], one = [0.0; 8]
  for k in 0..8 {
    eight[k] = larger(@totals.largest[k], @totals.largest[k + 8])
  }

  for k in 0..8 { four[k] = larger(eight[k], eight[k ^ 4]) }
  for k in 0..8 { two[k] = larger(four[k], four[k ^ 2]) }
  for k in 0..8 { one[k] = larger(two[k], two[k ^ 1]) }

  var first = Int.max_value()
  for k in 0..lanes {
    is_tied = @totals.largest[k] == one[k & 7]
    first = min(first, if is_tied { @starts[k] | k } else { Int.max_value() })
  }

  first
}

inline fn RunningTotals.finish_blocks(self, xs: [F64]) -> Totals {
  start = @earliest_largest() / block_size * block_size
  block = xs[start..min(start + block_size, xs.size)]
  within = if block.size < lanes { total_short(block, x => x) } else { sweep_one_block(block) }
  @totals.joined(start + within.largest_at)
}
