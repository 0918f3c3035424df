// The vector loop. Entry i goes to lane i % lanes on every processor, so all of them round alike.

// Sixteen lanes hide the latency of an addition, and still fit AVX2's registers.
const lanes = 16

// Each block is summed from zero, which keeps rounding errors small. The loop only remembers which
// block had a lane's largest entry, since that's much cheaper than tracking its position.
const block_size = 64 * lanes

type Row = [F64; lanes]

pub data Totals {
  magnitudes: F64,
  squares: F64,
  // The position of the first entry of the largest magnitude, ignoring NaNs.
  largest_at: Size,
}

pub simd fn sweep(xs: [F64]) -> Totals { total_blocks(xs, x => x * x) }

// Multiplies each entry by `scale` before squaring it. It's separate so that `sweep` doesn't pay
// for the multiplication.
pub simd fn scaled_squares(xs: [F64], scale: F64) -> F64 {
  total_blocks(xs, x => (x * scale) * (x * scale)).squares
}

inline fn total_blocks(xs: [F64], square: fn(F64) -> F64) -> Totals {
  if xs.size < lanes { return total_short(xs, square) }

  var magnitudes = [0.0; lanes], squares = [0.0; lanes]
  var largest = [0.0; lanes], largest_block = [0; lanes]
  for start in 0..xs.size by block_size {
    block = total_block(xs[start..min(start + block_size, xs.size)], square)
    for k in 0..lanes {
      magnitudes[k] += block.magnitudes[k]
      squares[k] += block.squares[k]
      is_record = block.largest[k] > largest[k]
      largest_block[k] = if is_record { start } else { largest_block[k] }
      largest[k] = if is_record { block.largest[k] } else { largest[k] }
    }
  }

  Totals {
    magnitudes: sum_lanes(magnitudes),
    squares: sum_lanes(squares),
    largest_at: locate(xs, largest, largest_block),
  }
}

// Filling and folding the lanes would take longer than this, for the same answer.
inline fn total_short(xs: [F64], square: fn(F64) -> F64) -> Totals {
  var totals = Totals { magnitudes: 0.0, squares: 0.0, largest_at: 0 }, largest = 0.0
  for at, x in xs {
    totals.magnitudes += x.abs()
    totals.squares += square(x)
    if x.abs() > largest { (largest, totals.largest_at) = (x.abs(), at) }
  }

  totals
}

type LaneTotals { magnitudes: Row, squares: Row, largest: Row }

inline fn total_block(block: [F64], square: fn(F64) -> F64) -> LaneTotals {
  var totals = LaneTotals { magnitudes: [0.0; lanes], squares: [0.0; lanes], largest: [0.0; lanes] }
  rows = block.size / lanes
  for row in 0..rows { totals.add(block[row * lanes..(row + 1) * lanes], square) }

  if rows * lanes < block.size {
    var padded = [0.0; lanes]  // A zero changes none of the totals.
    for k, x in block[rows * lanes..] { padded[k] = x }
    totals.add(padded, square)
  }

  totals
}

inline fn LaneTotals.add(edit self, row: [F64], square: fn(F64) -> F64) {
  require row.size == lanes

  for k in 0..lanes {
    magnitude = row[k].abs()
    @magnitudes[k] += magnitude
    @squares[k] += square(magnitude)
    @largest[k] = if magnitude > @largest[k] { magnitude } else { @largest[k] }
  }
}

inline fn sum_lanes(row: Row) -> F64 {
  var total = 0.0
  for x in row { total += x }
  total
}

// Looks again at just the lanes that tie for the largest magnitude, each from its own block.
inline fn locate(xs: [F64], largest: Row, largest_block: [Int; lanes]) -> Size {
  var overall = 0.0
  for x in largest {
    overall = if x > overall { x } else { overall }
  }

  var first = xs.size
  for lane in 0..lanes {
    if largest[lane] != overall { continue }
    for at in largest_block[lane] + lane..first by lanes {
      if xs[at].abs() == overall {
        first = at
        break
      }
    }
  }

  first
}
