import random
import sim

// The plain scan that the worst entry has to match.
fn plain_worst(xs: [F64]) -> Entry? {
  var worst: Entry? = none
  for position, value in xs {
    if value.is_nan() { return Entry { position, value } }
    if worst is some(entry) and value.abs() <= entry.value.abs() { continue }
    worst = Entry { position, value }
  }

  worst
}

// `hypot` doesn't overflow or underflow, and shares nothing with the scaling that it checks.
fn plain_l2(xs: [F64]) -> F64 {
  var total = 0.0
  for x in xs { total = total.hypot(x) }
  total
}

fn plain_l1(xs: [F64]) -> F64 {
  var total = 0.0
  for x in xs { total += x.abs() }
  total
}

// Allows one rounding for each entry, which among subnormal numbers is a fixed amount.
fn is_close(actual: F64, expected: F64, count: Int) -> Bool {
  rounding = max(expected * F64.epsilon(), 5e-324)
  actual == expected or (expected.is_finite() and actual.is_near(expected, F64(count) * rounding))
}

// Bits tell the two zeros apart, and make a NaN equal to itself.
fn exactly(worst: Entry?) -> (Int, u64)? {
  worst.map(entry => (entry.position, entry.value.bits()))
}

// Sizes on each side of a row's and a block's edge.
const edge_sizes = [1, 2, 15, 16, 17, 33, 256, 257, 1023, 1024, 1025, 2048, 2100]

test "an empty vector has no worst entry" {
  expect measure([]) == Norms { l1: 0.0, l2: 0.0, max: 0.0, worst: none }
}

test "a small vector" {
  expect measure([3.0, -4.0])
    == Norms { l1: 7.0, l2: 5.0, max: 4.0, worst: Entry { position: 1, value: -4.0 } }
}

test "each entry is counted once" {
  size = each(edge_sizes)
  expect measure(List.filled_by(size, i => -F64(i + 1))).l1 == F64(size * (size + 1) / 2)
  expect measure(List.filled(size, -2.0)).l2 == F64(4 * size).sqrt()
}

test "the first of equal entries is the worst" {
  expect measure(List.filled(each(edge_sizes), each(0.0, -0.0, -2.5))).worst?.position == 0

  // The later one is in an earlier lane, of the same block or another.
  var xs = List.filled(2100, 1.0)
  xs[1031] = -9.0
  xs[each(1032, 1040, 1047, 2048, 2099)] = 9.0
  expect measure(xs).worst == Entry { position: 1031, value: -9.0 }
}

test "the worst entry is found in every lane" {
  var xs = List.filled(1024 + 37, 1.0)
  position = each(0, 1005, 1024) + each(0..37)
  xs[position] = -2.0
  expect measure(xs).worst == Entry { position, value: -2.0 }
}

test "every tie and NaN in a few rows is settled as a plain scan would" {
  var xs = List.filled(each(16, 23, 24, 47), 1.0)
  planted = each(-2.0, F64.nan())
  for i in 0..xs.size {
    for j in 0..xs.size {
      xs[i] = 2.0
      xs[j] = planted
      expect exactly(measure(xs).worst) == exactly(plain_worst(xs))
      xs.fill(1.0)
    }
  }
}

test "of nothing but NaNs, the first is the worst" {
  expect measure(List.filled(each(edge_sizes), F64.nan())).worst?.position == 0
}

test "a NaN is worse than an infinity" {
  var xs = List.filled(2100, 1.0)
  xs[3] = -F64.infinity()
  expect measure(xs).worst?.position == 3 and measure(xs).l1 == F64.infinity()

  position = each(4, 19, 1024, 2098)
  xs[position] = F64.nan()
  xs[2099] = F64.nan()
  expect measure(xs).worst?.position == position and measure(xs).l1.is_nan()
}

test "the worst entry of any short vector matches a plain scan" (xs: List<F64>) {
  expect exactly(measure(xs).worst) == exactly(plain_worst(xs))
}

test "the worst entry of a long vector with ties matches a plain scan" (planted: List<F64>) {
  var xs = List.filled(1 + Sim.below(3200), sim.one_of([0.0, -1.0, 1e-310]))
  for x in planted {
    xs[Sim.below(xs.size)] = x
    xs[Sim.below(xs.size)] = -x
  }

  expect exactly(measure(xs).worst) == exactly(plain_worst(xs))
}

test "a 3-4-5 triangle is exact at every scale" {
  for exponent in -1074..=1021 {
    unit = 1.0.ldexp(exponent)
    norms = measure([3.0 * unit, -4.0 * unit])
    expect norms.l1 == 7.0 * unit and norms.l2 == 5.0 * unit
  }
}

test "a lone entry is its own norm" (x: F64) {
  norms = measure([0.0, x, 0.0])
  expect [norms.l1, norms.l2, norms.max].all(norm => norm.bits() == x.abs().bits())
}

test "the sums match plain ones at any scale and spread" (size: u16, scale: u16, spread: u8) {
  var rng = random.new(Int(size))
  top = 1010 - Int(scale) % 2080
  xs = List.filled_by(size % 2500, _ => (rng.float() - 0.5).ldexp(top - rng.below(Int(spread) + 1)))
  norms = measure(xs)
  expect is_close(norms.l1, plain_l1(xs), xs.size)
  expect is_close(norms.l2, plain_l2(xs), xs.size)
}

// The order of the additions decides how a sum rounds. Entry i goes to lane i % 16, each block of
// 1,024 entries is summed from zero, and the lanes are added last.
fn sum_in_lanes(xs: [F64], term: fn(F64) -> F64) -> F64 {
  var totals = [0.0; 16]
  for block in xs.chunks(1024) {
    var subtotals = [0.0; 16]
    for i, x in block { subtotals[i % 16] += term(x) }
    for lane in 0..16 { totals[lane] += subtotals[lane] }
  }

  var total = 0.0
  for x in totals { total += x }
  total
}

// For entries that need no scaling.
fn plain_measure(xs: [F64]) -> Norms {
  worst = plain_worst(xs)
  Norms {
    l1: sum_in_lanes(xs, x => x.abs()),
    l2: sum_in_lanes(xs, x => x * x).sqrt(),
    max: (worst?.value else 0.0).abs(),
    worst,
  }
}

test "the sums round exactly as a plain loop over the lanes does" {
  var rng = random.new(1)
  for size in List.filled_by(300, n => n) + [1023, 1024, 1025, 1039, 2047, 2048, 2100, 9999] {
    xs = List.filled_by(size, _ => rng.float() - 0.5)
    expect measure(xs) == plain_measure(xs)
  }
}

test "a vector that's long enough for threads rounds the same way" {
  set_time_limit(120s)
  var rng = random.new(1)
  var xs = List.filled_by(each(1 << 19, (1 << 20) + 5), _ => rng.float() - 0.5)
  xs[xs.size - 1] = 2.0
  expect measure(xs) == plain_measure(xs)

  xs[300_015] = -2.0
  expect measure(xs).worst == Entry { position: 300_015, value: -2.0 }
}

test "long vectors near the edges of the unscaled range" {
  x = 1.1.ldexp(each(-540, -512, -451, -450, 449, 450, 507, 512))
  expect is_close(measure(List.filled(2500, x)).l2, 50.0 * x, 100)
}

test "a norm that's too large is infinite, and the others aren't" {
  half = F64.max_value() / 2.0
  three = measure([half, -half, half])
  expect three.l1 == F64.infinity() and is_close(three.l2, half * 3.0.sqrt(), 2)

  five = measure([half; 5])
  expect five.l2 == F64.infinity() and five.max == half and five.has_finite_entries()
}

test "rounding doesn't overflow an absolute sum that fits" {
  // Adding 3/4 of a unit rounds up to a whole one, so a running sum overflows.
  unit = 1.0.ldexp(971)
  xs = [F64.max_value() - 3.0 * unit, 0.75 * unit, 0.75 * unit, 0.75 * unit, 0.75 * unit]
  expect sweep(xs).magnitudes == F64.infinity()
  expect measure(xs).l1 == F64.max_value()
}

test "rounding doesn't overflow a Euclidean norm that fits" {
  // In last places of the largest float's square, the first is 8 short and the rest add 0.5625
  // each.
  var xs = List.filled(15, 0.75 * 1.0.ldexp(998) / 2.0.sqrt())
  xs[0] = F64.max_value() - 4.0.ldexp(971)
  expect scaled_squares(xs, scale_down).sqrt() / scale_down == F64.infinity()
  expect measure(xs).l2 == F64.max_value()
}

// The largest float is this many of its last places. Whole numbers of those add up exactly.
const most_places = (1 << 53) - 1

fn in_last_places(count: Int) -> F64 { F64(count).ldexp(971) }

test "drawn entries whose absolute sum just fits don't overflow it" (seed: u32) {
  var rng = random.new(Int(seed))
  quarters = List.filled_by(sim.one_of(edge_sizes), _ => 2 + rng.below(2))
  var xs = quarters.map(count => -in_last_places(count) / 4.0)
  xs.insert(rng.below(min(xs.size, 16)), in_last_places(most_places - quarters.sum().ceil_div(4)))
  expect is_close(measure(xs).l1, F64.max_value(), xs.size)
}

test "drawn entries whose Euclidean norm just fits don't overflow it" (seed: u32) {
  // Each square is just over half a last place of the sum, so that adding it rounds up.
  var rng = random.new(Int(seed))
  counts = List.filled_by(sim.one_of(edge_sizes), _ => (1 << 26) + rng.below(1 << 22))

  // Taking a last place off the largest entry takes over 2^54 - 2^20 off its square.
  spare = counts.sum(count => (count * count).ceil_div(1 << 20)).ceil_div((1 << 34) - 1)
  var xs = counts.map(count => -in_last_places(count))
  xs.insert(rng.below(min(xs.size, 16)), in_last_places(most_places - spare))
  expect is_close(measure(xs).l2, F64.max_value(), xs.size)
}
