import sim

// The plain scan that the worst entry has to match.
fn plain_worst(xs: [F64]) -> Entry? {
  var worst: Entry? = none
  for position, value in xs {
    if value.is_nan() { return Entry { position, value } }
    if worst is some(entry) and value.abs() <= entry.value.abs() { continue }
    worst = Entry { position, value }
  }

  worst
}

// Bits tell the two zeros apart, and make a NaN equal to itself.
fn exactly(worst: Entry?) -> (Int, u64)? {
  worst.map(entry => (entry.position, entry.value.bits()))
}

// Sizes on each side of a row's and a block's edge.
const edge_sizes = [1, 2, 15, 16, 17, 33, 1023, 1024, 1025, 2048, 2100]

test "an empty vector has no worst entry" {
  expect measure([]) == Norms { l1: 0.0, max: 0.0, worst: none }
}

test "a small vector" {
  expect measure([3.0, -4.0])
    == Norms { l1: 7.0, max: 4.0, worst: Entry { position: 1, value: -4.0 } }
}

test "each entry is counted once" {
  size = each(edge_sizes)
  expect measure(List.filled_by(size, i => -F64(i + 1))).l1 == F64(size * (size + 1) / 2)
}

test "the first of equal entries is the worst" {
  expect measure(List.filled(each(edge_sizes), each(0.0, -0.0, -2.5))).worst?.position == 0

  // The later one is in an earlier lane, of the same block or another.
  var xs = List.filled(2100, 1.0)
  xs[1031] = -9.0
  xs[each(1032, 1040, 1047, 2048, 2099)] = 9.0
  expect measure(xs).worst == Entry { position: 1031, value: -9.0 }
}

test "the worst entry is found in every lane" {
  var xs = List.filled(1024 + 37, 1.0)
  position = each(0, 1005, 1024) + each(0..37)
  xs[position] = -2.0
  expect measure(xs).worst == Entry { position, value: -2.0 }
}

test "a NaN is worse than an infinity" {
  var xs = List.filled(2100, 1.0)
  xs[3] = -F64.infinity()
  expect measure(xs).worst?.position == 3 and measure(xs).l1 == F64.infinity()

  position = each(4, 19, 1024, 2098)
  xs[position] = F64.nan()
  xs[2099] = F64.nan()
  expect measure(xs).worst?.position == position and measure(xs).l1.is_nan()
}

test "the worst entry of any short vector matches a plain scan" (xs: List<F64>) {
  expect exactly(measure(xs).worst) == exactly(plain_worst(xs))
}

test "the worst entry of a long vector with ties matches a plain scan" (planted: List<F64>) {
  var xs = List.filled(1 + Sim.below(3200), sim.one_of([0.0, -1.0, 1e-310]))
  for x in planted {
    xs[Sim.below(xs.size)] = x
    xs[Sim.below(xs.size)] = -x
  }

  expect exactly(measure(xs).worst) == exactly(plain_worst(xs))
}
