// How large a rounded sum can get, however many terms it has. Once it's 2^53 times their limit,
// adding another leaves it as it is.
//
// The prover only follows rounding errors below 1e60. So these lemmas go by the order of floats,
// one operation at a time, up to constants that it can work out.

// A sum is of one lane's terms in a block, of that lane's blocks, or of all sixteen lanes.
pub type Stage = term | block | lane | whole

// The lower limit is for squares that were scaled down, whose root has to be scaled up again.
pub spec fn ceiling(largest_term: F64, stage: Stage) -> F64 {
  opaque

  claim result > 0.0

  if largest_term <= 1e180 {
    match stage {
      :term => 1e180
      :block => 1e197
      :lane => low_lane
      :whole => 16.0 * low_lane
    }
  } else if largest_term <= 1e271 {
    match stage {
      :term => 1e271
      :block => 1e288
      :lane => high_lane
      :whole => 16.0 * high_lane
    }
  } else {
    F64.infinity()
  }
}

// These are powers of two, so that their multiples are exact.
const low_lane = 1.0.ldexp(712)
const high_lane = 1.0.ldexp(1012)

pub inline fn square(magnitude: F64, scale: F64?) -> F64 {
  entry = scaled(magnitude, scale)
  entry * entry
}

inline fn scaled(x: F64, scale: F64?) -> F64 {
  if scale is some(factor) { x * factor } else { x }
}

pub spec fn is_scale(scale: F64?) -> Bool { 0.0 < (scale else 1.0) < F64.infinity() }

pub proof fn squares_keep_order(a: F64, b: F64, scale: F64?) {
  require is_scale(scale)
  claim if 0.0 <= a <= b { 0.0 <= square(a, scale) <= square(b, scale) }

  if 0.0 <= a <= b {
    prove 0.0 <= scaled(a, scale) <= scaled(b, scale)
    products_keep_order(scaled(a, scale), scaled(b, scale))
  }
}

proof fn products_keep_order(a: F64, b: F64) {
  require 0.0 <= a <= b
  claim 0.0 <= a * a <= b * b

  if a > 0.0 and b.is_finite() {
    prove a * a <= b * a
    prove a * b <= b * b
  }
}

proof fn sums_keep_order(a: F64, b: F64, most_a: F64, most_b: F64) {
  claim if 0.0 <= a <= most_a and 0.0 <= b <= most_b { 0.0 <= a + b <= most_a + most_b } by {
    prove a + b <= most_a + b
  }
}

pub proof fn ceilings_rise(largest_term: F64) {
  claim not largest_term > ceiling(largest_term, :term)
  claim ceiling(largest_term, :term)
    <= ceiling(largest_term, :block)
    <= ceiling(largest_term, :whole)
}

pub proof fn ceiling_holds(
  sum: F64,
  part: F64,
  largest_term: F64,
  stage: Stage,
  part_stage: Stage,
) {
  require (stage, part_stage) is (:block, :term) | (:lane, :term) | (:lane, :block)
  require 0.0 <= sum <= ceiling(largest_term, stage)
    and 0.0 <= part <= ceiling(largest_term, part_stage)
  claim 0.0 <= sum + part <= ceiling(largest_term, stage)

  sums_keep_order(sum, part, 1e197, 1e180)
  sums_keep_order(sum, part, low_lane, 1e197)
  sums_keep_order(sum, part, 1e288, 1e271)
  sums_keep_order(sum, part, high_lane, 1e288)
}

// The ceiling for the sum of the first `count` lanes.
pub spec fn lanes_ceiling(largest_term: F64, count: Int) -> F64 {
  require 0 <= count <= 16

  repeated(ceiling(largest_term, :lane), count)
}

spec fn repeated(term: F64, count: Int) -> F64 {
  if count <= 0 { 0.0 } else { repeated(term, count - 1) + term }
}

pub proof fn lanes_ceiling_holds(sum: F64, lane: F64, largest_term: F64, count: Int) {
  require 0 <= count < 16
  require 0.0 <= sum <= lanes_ceiling(largest_term, count)
    and 0.0 <= lane <= ceiling(largest_term, :lane)
  claim 0.0 <= sum + lane <= lanes_ceiling(largest_term, count + 1)
  claim not lanes_ceiling(largest_term, 16) > ceiling(largest_term, :whole)

  sums_keep_order(sum, lane, lanes_ceiling(largest_term, count), ceiling(largest_term, :lane))
  prove repeated(low_lane, 16) == 16.0 * low_lane
  prove repeated(high_lane, 16) == 16.0 * high_lane
}

// Bounds on the largest entry give bounds on the Euclidean norm.
pub proof fn root_is_between(low: F64, largest: F64, high: F64, squares: F64, scale: F64?) {
  require is_scale(scale) and 0.0 <= low <= largest <= high
  require square(largest, scale) <= squares <= ceiling(square(largest, scale), :whole)

  spec least = square(low, scale)
  spec most = ceiling(square(high, scale), :whole)
  spec factor = scale else 1.0
  claim least.sqrt() / factor <= squares.sqrt() / factor <= most.sqrt() / factor

  squares_keep_order(low, largest, scale)
  squares_keep_order(largest, high, scale)
  roots_keep_order(least, squares, factor)
  roots_keep_order(squares, most, factor)
}

proof fn roots_keep_order(a: F64, b: F64, scale: F64) {
  require is_scale(scale) and 0.0 <= a <= b
  claim a.sqrt() / scale <= b.sqrt() / scale

  prove 0.0 <= a.sqrt() <= b.sqrt()
}
