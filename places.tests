import random
import sim
import ./kernels/sweep { sweep, sweep_in_parallel }
import ./norms { measure, measure_at }

const numbers = List.filled_by(40, i => F64(i + 1).sin())

fn expect_positions(place: Place, positions: [Int]) {
  expect List.filled_by(place.size, at => Int(place.position(at))) == positions
  expect measure_at(numbers, place) == measure(positions.map(position => numbers[position]))
}

test "a pattern has `width` neighbors at every stride" {
  (width, rows) = (each(1..4), each(0..4))
  stride = width + each(0..3)
  var positions = List<Int>()
  for row in 0..rows {
    for k in 0..width { positions.push(2 + row * stride + k) }
  }

  pattern = Pattern { first: 2, width, stride }
  expect_positions(Place.of_pattern(pattern, width * rows, numbers.size), positions)
}

test "a list has its own positions, whether or not they're neighbors" {
  positions = each<List<Int>>([], [39], [3, 4, 5], [3, 4, 6], [0, 7, 39])
  expect_positions(Place.of_list(positions, numbers.size), positions)
}

test "entries that are gathered a block at a time have the totals of a whole copy" (seed: u32) {
  var rng = random.new(Int(seed))
  width = sim.one_of([1, 2, 3, 8, 11, 1030])
  size = (1024 * (1 + Sim.below(3)) + Sim.below(40) - 20).round_up(width)
  pattern = Pattern { first: Sim.below(3), width, stride: width + Sim.below(3) }
  positions = List.filled_by(size, at => pattern.position(at))

  // Few values make ties common, and thirds make the order of the additions show.
  most = sim.one_of([1, 3, 1000])
  vector = List.filled_by(positions[size - 1] + 1, _ => F64(rng.below(2 * most) - most) / 3.0)
  place = if rng.chance(0.5) {
    Place.of_pattern(pattern, size, vector.size)
  } else {
    Place.of_list(positions, vector.size)
  }

  expect sweep_in_parallel(vector, place) == sweep(positions.map(position => vector[position]))
}
