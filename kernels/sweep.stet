// The vector loops. Entry i goes to lane i % lanes on every processor, so all of them round alike.

import parallel
import ../places { Place }
import ./ceilings { Stage, ceiling, is_scale, square }

part sweep_order, sweep_proofs

// Sixteen lanes hide the latency of an addition, and still fit AVX2's registers.
const lanes = 16
const half = lanes / 2

// Each block is summed from zero, which keeps rounding errors small.
const block_size = 64 * lanes

type Row = [F64; lanes]

pub data Totals {
  magnitudes: F64,
  squares: F64,
  // The position of the first entry of the largest magnitude. With a NaN, it may be any entry's.
  largest_at: Size,
}

// The sum of the magnitudes shows whether there's a NaN. If there's none, the position is right.
pub spec fn Totals.finds_worst(self, xs: [F64]) -> Bool {
  @largest_at < xs.size
    and @magnitudes.is_nan() == has_nan(xs)
    and (has_nan(xs) or is_first_largest(xs, @largest_at))
}

// Each sum is at least any one of its terms, and at most the ceiling for its largest.
pub spec fn Totals.has_sums_of(self, xs: [F64], scale: F64?) -> Bool {
  is_sum(@magnitudes, xs, peak(xs)) and is_sum_of_squares(@squares, xs, scale)
}

pub spec fn is_sum_of_squares(sum: F64, xs: [F64], scale: F64?) -> Bool {
  is_sum(sum, xs, square(peak(xs), scale))
}

spec fn is_sum(sum: F64, xs: [F64], largest_term: F64) -> Bool {
  has_nan(xs) or largest_term <= sum <= ceiling(largest_term, :whole)
}

pub spec fn has_nan(xs: [F64]) -> Bool {
  any x in xs { x.is_nan() }
}

pub spec fn is_first_largest(xs: [F64], at: Int) -> Bool {
  0 <= at < xs.size and xs[at].abs() == peak(xs) and every i in 0..at { xs[i].abs() < peak(xs) }
}

// The largest magnitude, leaving out any NaN.
pub spec fn peak(xs: [F64]) -> F64 {
  opaque

  claim result >= 0.0
  claim every x in xs { not x.abs() > result }
  claim result == 0.0 or any x in xs { x.abs() == result }

  last = xs.last() else return 0.0
  rest = peak(xs[..xs.size - 1])
  if last.abs() > rest { last.abs() } else { rest }
}

const few_rows_size = 16 * lanes

// A scale of 1 wouldn't do, since the compiler would keep the multiplication.
pub const unscaled: F64? = none

// These all add in the same order, and each is the fastest for its sizes.
pub inline fn sweep(xs: [F64]) -> Totals {
  proved require not xs.is_empty()
  claim result.finds_worst(xs) and result.has_sums_of(xs, unscaled)
  claim xs.size <= few_rows_size or result.is_added_in_blocks(xs)

  if xs.size < lanes {
    total_short(xs, unscaled)
  } else if xs.size <= few_rows_size {
    sweep_few_rows(xs)
  } else if xs.size < parallel_sweep_size {
    sweep_blocks(xs)
  } else {
    sweep_long(xs)
  }
}

// Multiplies each entry by `scale` before squaring it. It's separate so that `sweep` doesn't pay
// for the multiplication.
pub simd fn scaled_squares(xs: [F64], scale: F64) -> F64 {
  proved require is_scale(scale)
  claim is_sum_of_squares(result, xs, scale)

  if xs.size < lanes { return total_short(xs, scale).squares }

  var running = RunningTotals {}
  for start in 0..xs.size by block_size {
    running.add_block(total_block(xs, scale, start), proof_only(xs), scale, start)
  }

  proof lanes_are_joined(running, xs, scale)
  running.totals.joined(0).squares
}

// Filling and folding the lanes would take longer than this, for the same answer.
inline fn total_short(xs: [F64], scale: F64?) -> Totals {
  proved require is_scale(scale)
  claim xs.is_empty() or result.finds_worst(xs)
  claim result.has_sums_of(xs, scale)

  var totals = Totals { magnitudes: 0.0, squares: 0.0, largest_at: 0 }, largest = 0.0
  for at, x in xs {
    invariant is_in_range(totals.magnitudes, xs, peak(xs), :block)
    invariant is_in_range(totals.squares, xs, square(peak(xs), scale), :block)
    invariant every i in 0..at {
      includes(totals.magnitudes, xs[i].abs())
        and includes(totals.squares, square(xs[i].abs(), scale))
        and not xs[i].abs() > largest
    }

    invariant 0.0 <= largest <= peak(xs)
    invariant if largest == 0.0 {
      totals.largest_at == 0
    } else {
      totals.largest_at < at and xs[totals.largest_at].abs() == largest
    }

    invariant every i in 0..totals.largest_at { not xs[i].abs() >= largest }

    proof entry_fits(xs, scale, x)
    proof sum_grows(totals.magnitudes, x.abs(), xs, peak(xs), :block, :term)
    proof sum_grows(
      totals.squares,
      square(x.abs(), scale),
      xs,
      square(peak(xs), scale),
      :block,
      :term,
    )
    totals.magnitudes += x.abs()
    totals.squares += square(x.abs(), scale)
    if x.abs() > largest { (largest, totals.largest_at) = (x.abs(), at) }
  }

  totals
}

// With so few rows, it's cheaper to track each lane's largest entry than to look for it afterward.
simd fn sweep_few_rows(xs: [F64]) -> Totals {
  require lanes <= xs.size <= few_rows_size
  claim result.finds_worst(xs) and result.has_sums_of(xs, unscaled)

  var running = RunningTotals {}, start: Size = 0
  while start + lanes <= xs.size {
    invariant start % lanes == 0 and start <= xs.size
    invariant running.has_swept(xs, unscaled, start) and running.has_rows_of(xs)

    running.add_row(xs[start..start + lanes], xs, start)
    start += lanes
  }

  if start < xs.size { running.add_row(partial_row(xs), xs, start) }
  proof lanes_are_joined(running, xs, unscaled)
  running.totals.joined(running.earliest_largest())
}

// This only remembers which block had each lane's largest entry, and then looks at that one again.
simd fn sweep_blocks(xs: [F64]) -> Totals {
  require xs.size >= lanes
  claim result.finds_worst(xs) and result.has_sums_of(xs, unscaled)
  claim result.is_added_in_blocks(xs)

  var running = RunningTotals {}
  for start in 0..xs.size by block_size {
    running.add_block(total_block(xs, unscaled, start), proof_only(xs), unscaled, start)
  }

  running.finish_blocks(xs, Place.whole(xs))
}

// Below this size, threads gain less here than by measuring different vectors at once.
const parallel_sweep_size = 512 * block_size
const batch_size = 1024 * block_size

// `sweep_in_parallel` for a whole vector, with its claims in those terms.
fn sweep_long(xs: [F64]) -> Totals {
  proved require xs.size >= lanes
  claim result.finds_worst(xs) and result.has_sums_of(xs, unscaled)
  claim result.is_added_in_blocks(xs)

  sweep_in_parallel(xs, Place.whole(xs))
}

// Threads total the blocks, which are then added in order, so the number of cores changes nothing.
// Going a batch at a time keeps the totals' memory small. It's `simd` for the search at the end.
pub simd fn sweep_in_parallel(vector: [F64], place: Place) -> Totals {
  proved require vector.size == place.vector_size and place.size >= lanes

  spec xs = place.entries_of(vector)
  claim result.finds_worst(xs) and result.has_sums_of(xs, unscaled)
  claim result.is_added_in_blocks(xs)

  var running = RunningTotals {}
  for start in 0..place.size by batch_size {
    // The totals are those that one thread would have after the same blocks.
    invariant running.has_swept(xs, unscaled, start) and running.adds_until(xs, unscaled, start)

    running.add_blocks(total_batch(vector, place, start), proof_only(xs), start)
  }

  running.finish_blocks(vector, place)
}

// Neighbors are totaled where they stand, and other entries are gathered first.
inline fn total_batch(vector: [F64], place: Place, start: Size) -> List<LaneTotals> {
  proved require vector.size == place.vector_size and place.size >= lanes
  proved require start % block_size == 0 and start < place.size

  spec xs = place.entries_of(vector)
  claim result.size == min(batch_size, place.size - start).ceil_div(block_size)
  claim every i, block in result {
    block.is_block_of(xs, unscaled, start + i * block_size)
      and block.adds_block(xs, unscaled, start + i * block_size)
  }

  count = min(batch_size, place.size - start).ceil_div(block_size)
  if place.run_start() is some(first) {
    run = vector[first..first + place.size]
    parallel.filled_by(count, i => block_at(run, start + i * block_size))
  } else {
    parallel.filled_by(count, i => gathered_block(vector, place, start + i * block_size))
  }
}

simd fn block_at(xs: [F64], start: Size) -> LaneTotals {
  proved require xs.size >= lanes and start % lanes == 0 and start < xs.size
  claim never panics
  claim terminates
  claim result.is_block_of(xs, unscaled, start) and result.adds_block(xs, unscaled, start)

  total_block(xs, unscaled, start)
}

// Each thread gathers one block at a time, so the copy never leaves its cache.
fn gathered_block(vector: [F64], place: Place, start: Size) -> LaneTotals {
  proved require vector.size == place.vector_size and place.size >= lanes
  proved require start % lanes == 0 and start < place.size

  spec xs = place.entries_of(vector)
  claim result.is_block_of(xs, unscaled, start) and result.adds_block(xs, unscaled, start)

  count = min(block_size, place.size - start)
  var block = [0.0; block_size]
  place.gather(vector, start, edit block[..count])
  rows = block[..count.round_up(lanes)]
  totals = block_at(rows, 0)
  proof copied_block_matches(totals, rows, xs, start)
  totals
}

simd fn RunningTotals.add_blocks(
  edit self,
  blocks: [LaneTotals],
  xs: ProofOnly<List<F64>>,
  start: Size,
) {
  proved require start % block_size == 0
    and @has_swept(xs, unscaled, start)
    and @adds_until(xs, unscaled, start)
  proved require every i, block in blocks {
    block.is_block_of(xs, unscaled, start + i * block_size)
      and block.adds_block(xs, unscaled, start + i * block_size)
  }

  claim @has_swept(xs, unscaled, start + blocks.size * block_size)
  claim @adds_until(xs, unscaled, start + blocks.size * block_size)

  for i, block in blocks { @add_block(block, xs, unscaled, start + i * block_size) }
}

type LaneTotals {
  magnitudes: Row = [0.0; lanes],
  squares: Row = [0.0; lanes],
  largest: Row = [0.0; lanes],
}

inline fn LaneTotals.add_row(edit self, row: [F64], scale: F64?) {
  require row.size == lanes
  claim every k in 0..lanes { @has_added(old self, k, lane_of(row[k], scale)) }

  for k in 0..lanes {
    magnitude = row[k].abs()
    @magnitudes[k] += magnitude
    @squares[k] += square(magnitude, scale)
    @largest[k] = larger(magnitude, @largest[k])
  }
}

// One page ahead, since the processor stops fetching by itself at the edge of each.
const prefetch_distance = 512

inline fn total_block(xs: [F64], scale: F64?, start: Size) -> LaneTotals {
  require xs.size >= lanes
  proved require is_scale(scale) and start % lanes == 0 and start < xs.size
  claim result.is_block_of(xs, scale, start) and result.adds_block(xs, scale, start)

  end = min(start + block_size, xs.size)
  var totals = LaneTotals {}, at = start
  while at + lanes <= end {
    // Rows begin at multiples of `lanes`, which is what puts each entry in its own lane.
    invariant at % lanes == 0 and totals.covers(xs, scale, start, at, :block)
    invariant start <= at <= end and totals.adds_rows(xs, scale, start, (at - start) / lanes)

    xs.prefetch(at + prefetch_distance)
    xs.prefetch(at + prefetch_distance + lanes / 2)
    spec before = totals
    totals.add_row(xs[at..at + lanes], scale)
    proof row_is_covered(before, totals, xs[at..at + lanes], xs, scale, start, at, :block)
    at += lanes
  }

  if at < end {
    spec before = totals
    row = partial_row(xs)
    totals.add_row(row, scale)
    proof row_is_covered(before, totals, row, xs, scale, start, at, :block)
    proof row_is_added(before, totals, row, xs, scale, start, (at - start) / lanes)
  }

  totals
}

// The entries after the last whole row, padded with zeros, which change none of the totals.
inline fn partial_row(xs: [F64]) -> Row {
  require xs.size >= lanes
  claim is_row_of(result, xs, xs.size - xs.size % lanes)

  // Only half a row is shuffled, since a whole one is slow on AVX2.
  count = xs.size % lanes
  odd = count % half
  var last = [0.0; half], piece = [0.0; half], row = [0.0; lanes]
  for k in 0..half { last[k] = xs[xs.size - half + k] }
  for k in 0..half { piece[k] = last[(k - odd) & (half - 1)] }
  for k in 0..half {
    piece[k] = if k < odd { piece[k] } else { 0.0 }
  }

  if count < half {
    for k in 0..half { row[k] = piece[k] }
  } else {
    for k in 0..half { row[k] = xs[xs.size - count + k] }
    for k in 0..half { row[half + k] = piece[k] }
  }

  row
}

// Unlike `max`, this is one instruction. It ignores an `a` that's NaN.
inline fn larger(a: F64, b: F64) -> F64 {
  if a > b { a } else { b }
}

// Adds up the lanes in order, with the two sums side by side.
inline fn LaneTotals.joined(self, largest_at: Size) -> Totals {
  claim result.largest_at == largest_at
  claim identical(result.magnitudes, sum_of_lanes(@magnitudes, lanes))
  claim identical(result.squares, sum_of_lanes(@squares, lanes))

  var pairs = [[0.0; 2]; lanes], sums = [0.0; 2]
  for k in 0..lanes { pairs[k] = [@magnitudes[k], @squares[k]] }
  for k in 0..lanes {
    for j in 0..2 { sums[j] += pairs[k][j] }
  }

  Totals { magnitudes: sums[0], squares: sums[1], largest_at }
}

// The totals so far, and the start of the row or block in which each lane first had its largest.
// The methods that add to it take `xs` and `scale` only for their claims.
type RunningTotals { totals: LaneTotals = LaneTotals {}, starts: [Int; lanes] = [0; lanes] }

// It's all one loop because separate ones would need more registers than AVX2 has.
inline fn RunningTotals.add_row(edit self, row: [F64], xs: [F64], start: Size) {
  require row.size == lanes
  proved require start % lanes == 0 and is_row_of(row, xs, start)
  proved require @has_swept(xs, unscaled, start) and @has_rows_of(xs)
  claim @has_swept(xs, unscaled, start + lanes) and @has_rows_of(xs) by {
    row_is_swept(old self, self, row, xs, start)
  }

  for k in 0..lanes {
    magnitude = row[k].abs()
    @starts[k] = if magnitude > @totals.largest[k] { start } else { @starts[k] }
    @totals.largest[k] = larger(magnitude, @totals.largest[k])
    @totals.magnitudes[k] += magnitude
    @totals.squares[k] += square(magnitude, unscaled)
  }
}

inline fn RunningTotals.add_block(
  edit self,
  block: LaneTotals,
  xs: ProofOnly<List<F64>>,
  scale: F64?,
  start: Size,
) {
  proved require start % block_size == 0
    and block.is_block_of(xs, scale, start)
    and @has_swept(xs, scale, start)
  proved require block.adds_block(xs, scale, start) and @adds_until(xs, scale, start)
  claim @adds_until(xs, scale, start + block_size) by {
    block_is_added(old self, self, block, xs, scale, start)
  }

  claim @has_swept(xs, scale, start + block_size) by {
    block_is_swept(old self, self, block, xs, scale, start)
  }

  for k in 0..lanes {
    @starts[k] = if block.largest[k] > @totals.largest[k] { start } else { @starts[k] }
    @totals.largest[k] = larger(block.largest[k], @totals.largest[k])
    @totals.magnitudes[k] += block.magnitudes[k]
    @totals.squares[k] += block.squares[k]
  }
}

// Of the lanes that tie for the largest magnitude, the lowest sum of a lane's start and its number.
// With a Size for its result, the prover couldn't tell that this or `measure` always returns.
inline fn RunningTotals.earliest_largest(self) -> Int {
  proved require every k in 0..lanes {
    @totals.largest[k] >= 0.0 and 0 <= @starts[k] < 1 << 56 and @starts[k] % lanes == 0
  }

  claim never panics
  claim @is_earliest_largest(result)

  // Each step halves the number of different values, until every lane has the largest.
  var eight = [0.0; 8], four = [0.0; 8], two = [0.0; 8], one = [0.0; 8]
  for k in 0..8 {
    eight[k] = larger(@totals.largest[k], @totals.largest[k + 8])
  }

  for k in 0..8 { four[k] = larger(eight[k], eight[k ^ 4]) }
  for k in 0..8 { two[k] = larger(four[k], four[k ^ 2]) }
  for k in 0..8 { one[k] = larger(two[k], two[k ^ 1]) }

  prove every k in 0..8 { one[k] == one[0] }
  prove every k in 0..lanes { @totals.largest[k] <= one[0] }
  prove any k in 0..lanes { @totals.largest[k] == one[0] }

  var first = Int.max_value()
  for k in 0..lanes {
    invariant every j in 0..k { @totals.largest[j] != one[0] or first <= @starts[j] + j }
    invariant first == Int.max_value()
      or (first >= 0
        and first == @starts[first % lanes] + first % lanes
        and @totals.largest[first % lanes] == one[0])

    prove (@starts[k] | k) == @starts[k] + k
    is_tied = @totals.largest[k] == one[k & 7]
    first = min(first, if is_tied { @starts[k] | k } else { Int.max_value() })
  }

  first
}

inline fn RunningTotals.finish_blocks(self, vector: [F64], place: Place) -> Totals {
  proved require vector.size == place.vector_size

  spec xs = place.entries_of(vector)
  proved require @has_swept(xs, unscaled, xs.size) and @adds_until(xs, unscaled, xs.size)
  claim result.finds_worst(xs) and result.has_sums_of(xs, unscaled)
  claim result.is_added_in_blocks(xs)

  earliest = @earliest_largest()
  largest = @totals.largest[earliest % lanes]

  // It's only missing when every entry is NaN.
  at = place.find_magnitude(vector, earliest, largest) else earliest
  proof lanes_are_joined(self, xs, unscaled)
  proof lanes_are_added(@totals, xs, lanes)
  @totals.joined(at)
}
