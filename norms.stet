// Vector norms that don't overflow or underflow along the way.

pub module

import math
import ./kernels/ceilings
import ./kernels/sweep { Totals, scaled_squares, sweep, sweep_in_parallel, unscaled, peak }
import ./places { Place }

// An entry of a vector, with its sign.
pub data Entry { position: Size, value: F64 }

// The sizes of one vector. If it has a NaN they're all NaN, and otherwise if it has an infinity
// they're all infinite.
pub data Norms {
  l1: F64,   // The sum of the magnitudes.
  l2: F64,   // The square root of the sum of the squares.
  max: F64,  // The largest magnitude.
  // The first NaN, or else the first entry of the largest magnitude. An empty vector has none.
  worst: Entry?,
}

// Whether every entry is finite. The sums of such a vector may still be too large to represent.
pub fn Norms.has_finite_entries(self) -> Bool { @max.is_finite() }

// Measures a vector, normally in one pass over its memory.
pub fn measure(xs: [F64]) -> Norms {
  claim never panics
  claim terminates
  claim result.has_finite_entries() == xs.all(x => x.is_finite())
  claim (result.worst is none) == xs.is_empty()
  claim if result.worst is some(worst) {
    is_worst(xs, worst.position)
      and identical(worst.value, xs[worst.position])
      and identical(result.max, worst.value.abs())
  }

  // With no entry near the largest float, neither sum overflows or vanishes, at any length.
  claim if xs.all(x => x.abs() <= 1e270) {
    result.l1.is_finite()
      and result.l2.is_finite()
      and result.max <= result.l1
      and if result.max == 0.0 { result.l1 == 0.0 and result.l2 == 0.0 } else { result.l2 > 0.0 }
  }

  // Otherwise a sum of finite entries only overflows if it does so without rounding too.
  claim if xs.all(x => x.is_finite()) {
    (result.l1.is_finite() or not exact_l1(xs).is_finite())
      and (result.l2.is_finite() or not exact_l2(xs, scale_down).is_finite())
  }

  claim result.has_finite_entries()
    or (identical(result.l1, result.max) and identical(result.l2, result.max))

  // The prover can't follow an exact sum, or see that a square's root rounds back exactly.
  tested claim result.max.is_nan() or (result.max <= result.l1 and result.max <= result.l2)

  if xs.is_empty() { return Norms { l1: 0.0, l2: 0.0, max: 0.0, worst: none } }
  totals = sweep(xs)
  worst = Entry { position: totals.largest_at, value: xs[totals.largest_at] }
  proof {
    if not xs.any(x => x.is_nan()) {
      roots_are_in_range(peak(xs), totals.squares, unscaled)
      roots_are_in_range(peak(xs), scaled_squares(xs, scale_up), scale_up)
      roots_are_in_range(peak(xs), scaled_squares(xs, scale_down), scale_down)
    }
  }

  ordinary_norms(totals, worst) else measure_extreme(xs, totals)
}

// The norms, if the totals can be used as they are. `worst` is the entry at `totals.largest_at`.
inline fn ordinary_norms(totals: Totals, worst: Entry) -> Norms? {
  largest = worst.value.abs()
  if totals.magnitudes.is_nan() or not tiny <= largest <= huge { return none }
  Norms { l1: totals.magnitudes, l2: totals.squares.sqrt(), max: largest, worst }
}

// The norms, if the worst entry decides them all, by being zero, infinite or NaN.
inline fn norms_from_worst(worst: Entry) -> Norms? {
  largest = worst.value.abs()
  if largest != 0.0 and largest.is_finite() { return none }
  Norms { l1: largest, l2: largest, max: largest, worst }
}

// A copy of fewer entries stays in the cache, and isn't worth waking the threads for.
const fewest_uncopied = 1 << 17

// Measures the entries at a place, to the last bit as if they'd been copied together.
internal inline fn measure_at(vector: [F64], place: Place) -> Norms {
  proved require vector.size == place.vector_size
  claim identical(result, measure(place.entries_of(vector)))

  start = place.run_start() else return measure_scattered(vector, place)
  measure(vector[start..start + place.size])
}

// A large group's entries are only copied whole if they need a second look.
fn measure_scattered(vector: [F64], place: Place) -> Norms {
  proved require vector.size == place.vector_size
  claim identical(result, measure(place.entries_of(vector)))

  if place.size >= fewest_uncopied {
    totals = sweep_in_parallel(vector, place)
    worst = Entry { position: totals.largest_at, value: vector[place.position(totals.largest_at)] }
    found = ordinary_norms(totals, worst) else norms_from_worst(worst)

    // With a NaN, `worst` may be any entry.
    if not totals.magnitudes.is_nan() and found is some(norms) { return norms }
  }

  var entries = List.filled(place.size, 0.0)
  place.gather(vector, 0, edit entries)
  measure(entries)
}

// For a vector that has no `ordinary_norms`. It may have to be read again.
fn measure_extreme(xs: [F64], totals: Totals) -> Norms {
  // Magnitudes can't cancel, so their sum is only NaN if one of them is.
  position = if totals.magnitudes.is_nan() { first_nan(xs) } else { totals.largest_at }
  worst = Entry { position, value: xs[position] }
  if norms_from_worst(worst) is some(norms) { return norms }

  largest = worst.value.abs()
  scale = if largest > huge { scale_down } else { scale_up }
  l2 = scaled_squares(xs, scale).sqrt() / scale

  // Rounding can push a sum just past the largest float, so only an exact sum may overflow.
  Norms {
    l1: if totals.magnitudes.is_finite() { totals.magnitudes } else { exact_l1(xs) },
    l2: if l2.is_finite() { l2 } else { exact_l2(xs, scale) },
    max: largest,
    worst,
  }
}

// If the largest magnitude is between 2^-450 and 2^450, even 2^56 squares can't overflow, and those
// that underflow are too small to count. Scaling by 2^600 or 2^-600 brings any other near enough
// to that range, and a power of two adds no rounding error.
const huge = 1.0.ldexp(450)
const tiny = 1.0.ldexp(-450)
const scale_down = 1.0.ldexp(-600)
const scale_up = 1.0.ldexp(600)

fn exact_l1(xs: [F64]) -> F64 {
  var total = math.ExactSum.new()
  for x in xs { total.add(x.abs()) }
  total.value()
}

fn exact_l2(xs: [F64], scale: F64) -> F64 {
  var total = math.ExactSum.new()
  for x in xs { total.add_product(x * scale, x * scale) }
  total.value().sqrt() / scale
}

fn first_nan(xs: [F64]) -> Size {
  xs.find_where(x => x.is_nan()) else panic("a sum of magnitudes was NaN, and none of them was")
}

spec fn is_worst(xs: [F64], at: Int) -> Bool {
  0 <= at < xs.size and every i, x in xs {
    if i < at { is_worse(xs[at], x) } else { not is_worse(x, xs[at]) }
  }
}

spec fn is_worse(a: F64, b: F64) -> Bool { a.abs() > b.abs() or (a.is_nan() and not b.is_nan()) }

// Each scale suits the vectors that it's used for.
proof fn roots_are_in_range(largest: F64, squares: F64, scale: F64?) {
  require ceilings.is_scale(scale)
  require ceilings.square(largest, scale)
    <= squares
    <= ceilings.ceiling(ceilings.square(largest, scale), :whole)
  claim if scale == unscaled and tiny <= largest <= huge { 0.0 < squares.sqrt() < F64.infinity() }
  claim if (scale == scale_up and 0.0 < largest < tiny)
      or (scale == scale_down and huge < largest <= 1e270) {
    0.0 < squares.sqrt() / (scale else 1.0) < F64.infinity()
  }

  if scale == unscaled and tiny <= largest <= huge {
    ceilings.root_is_between(tiny, largest, huge, squares, unscaled)
  } else if scale == scale_up and 0.0 < largest < tiny {
    ceilings.root_is_between(5e-324, largest, tiny, squares, scale_up)
  } else if scale == scale_down and huge < largest <= 1e270 {
    ceilings.root_is_between(huge, largest, 1e270, squares, scale_down)
  }
}
