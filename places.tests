const numbers = List.filled_by(40, i => F64(i + 1).sin())

fn expect_positions(place: Place, positions: [Int]) {
  expect List.filled_by(place.size, at => Int(place.position(at))) == positions
  expect place.norms_of(numbers) == measure(positions.map(position => numbers[position]))
}

test "a pattern has `width` neighbors at every stride" {
  (width, rows) = (each(1..4), each(0..4))
  stride = width + each(0..3)
  var positions = List<Int>()
  for row in 0..rows {
    for k in 0..width { positions.push(2 + row * stride + k) }
  }

  pattern = Pattern { first: 2, width, stride }
  expect_positions(Place.of_pattern(pattern, width * rows, numbers.size), positions)
}

test "a list has its own positions, whether or not they're neighbors" {
  positions = each<List<Int>>([], [39], [3, 4, 5], [3, 4, 6], [0, 7, 39])
  expect_positions(Place.of_list(positions, numbers.size), positions)
}
