// Vector norms that don't overflow or underflow along the way.

pub module

import ./kernels/sweep { sweep }

// An entry of a vector, with its sign.
pub data Entry { position: Size, value: F64 }

// The sizes of one vector. If it has a NaN they're all NaN, and otherwise if it has an infinity
// they're all infinite.
pub data Norms {
  l1: F64,   // The sum of the magnitudes.
  max: F64,  // The largest magnitude.
  // The first NaN, or else the first entry of the largest magnitude. An empty vector has none.
  worst: Entry?,
}

// Whether every entry is finite. The sums of such a vector may still be too large to represent.
pub fn Norms.has_finite_entries(self) -> Bool { @max.is_finite() }

// Measures a vector, normally in one pass over its memory.
pub fn measure(xs: [F64]) -> Norms {
  tested claim result.has_finite_entries() == xs.all(x => x.is_finite())
  tested claim (result.worst is none) == xs.is_empty()
  tested claim if result.worst is some(worst) {
    is_worst(xs, worst.position)
      and identical(worst.value, xs[worst.position])
      and identical(result.max, worst.value.abs())
  }

  if xs.is_empty() { return Norms { l1: 0.0, max: 0.0, worst: none } }
  totals = sweep(xs)

  // Magnitudes can't cancel, so their sum is only NaN if one of them is.
  position = if totals.magnitudes.is_nan() { first_nan(xs) } else { totals.largest_at }
  worst = Entry { position, value: xs[position] }
  Norms { l1: totals.magnitudes, max: worst.value.abs(), worst }
}

fn first_nan(xs: [F64]) -> Size {
  xs.find_where(x => x.is_nan()) else panic("a sum of magnitudes was NaN, and none of them was")
}

spec fn is_worst(xs: [F64], at: Int) -> Bool {
  0 <= at < xs.size and every i, x in xs {
    if i < at { is_worse(xs[at], x) } else { not is_worse(x, xs[at]) }
  }
}

spec fn is_worse(a: F64, b: F64) -> Bool { a.abs() > b.abs() or (a.is_nan() and not b.is_nan()) }
