// Where one group's variables are in the whole vectors.

import ./patterns { Pattern }

type Shape = run(Size) | strided(Pattern) | listed(List<Int>)

pub type Place { pub readonly size: Size, pub readonly vector_size: Size, shape: Shape }
  claim @positions().size == @size <= @vector_size and are_in_order(@positions(), @vector_size)
  claim if @shape is :run(start) { start + @size <= @vector_size }
  claim if @shape is :strided(pattern) {
    1 <= pattern.width <= pattern.stride <= @vector_size and 0 <= pattern.first <= @vector_size
  }

pub spec fn Place.positions(self) -> [Int] {
  match @shape {
    :run(start) => range_list(start, start + @size)
    :strided(pattern) => pattern.positions(@size)
    :listed(positions) => positions
  }
}

// The group's entries, as if they'd been copied together in order of position.
pub spec fn Place.entries_of(self, vector: [F64]) -> [F64] {
  opaque

  require vector.size == @vector_size
  claim result.size == @size and every at, x in result { identical(x, vector[@positions()[at]]) }

  @positions().map(position => vector[position])
}

pub spec fn are_in_order(positions: [Int], vector_size: Int) -> Bool {
  every j, position in positions {
    0 <= position < vector_size and every i in 0..j { positions[i] < position }
  }
}

pub fn Place.run(start: Size, size: Size, vector_size: Size) -> Place {
  proved require start + size <= vector_size
  claim result.positions() == range_list(start, start + size) and result.vector_size == vector_size

  Place { size, vector_size, shape: :run(start) }
}

pub inline fn Place.whole(vector: [F64]) -> Place {
  claim result.vector_size == vector.size and identical(result.entries_of(vector), vector)

  Place.run(0, vector.size, vector.size)
}

// This and `of_list` turn neighbors into a run, which is measured where it stands.
pub fn Place.of_pattern(pattern: Pattern, size: Size, vector_size: Size) -> Place {
  proved require pattern.is_well_formed(size, vector_size)
  claim result.positions() == pattern.positions(size) and result.vector_size == vector_size

  if size == 0 { return Place.run(0, 0, vector_size) }
  prove pattern.positions(size)[0] == pattern.first
  if size == pattern.width or pattern.stride == pattern.width {
    return Place.run(pattern.first, size, vector_size)
  }

  Place { size, vector_size, shape: :strided(pattern) }
}

pub fn Place.of_list(take positions: List<Int>, vector_size: Size) -> Place {
  proved require are_in_order(positions, vector_size)
  claim result.positions() == old positions and result.vector_size == vector_size

  size = positions.size
  if size == 0 { return Place.run(0, 0, vector_size) }
  if positions[size - 1] - positions[0] == size - 1 {
    return Place.run(positions[0], size, vector_size)
  }

  proof gaps_add_up(positions, vector_size, 0, size - 1)
  Place { size, vector_size, shape: :listed(positions) }
}

// Turns a position within the group into one in the whole vector.
pub inline fn Place.position(self, at: Size) -> Size {
  proved require at < @size
  claim never panics
  claim result == @positions()[at]

  match @shape {
    :run(start) => start + at
    :strided(pattern) => pattern.position(at)
    :listed(positions) => positions[at]
  }
}

// The first position, if the rest are its neighbors.
pub inline fn Place.run_start(self) -> Size? {
  if @shape is :run(start) { start } else { none }
}

// Fills `out` with the group's entries from number `start` on.
pub fn Place.gather(self, vector: [F64], start: Size, edit out: [F64]) {
  proved require vector.size == @vector_size and start + out.size <= @size
  claim never panics
  claim identical(out, @entries_of(vector)[start..start + out.size])

  match @shape {
    :run(first) => out.copy_from(vector[first + start..][..out.size])
    :strided(pattern) => pattern.gather(vector, start, edit out)
    :listed(positions) => gather_listed(vector, positions[start..][..out.size], edit out)
  }
}

fn gather_listed(vector: [F64], positions: [Int], edit out: [F64]) {
  require positions.size == out.size

  for at in 0..out.size { out[at] = vector[positions[at]] }
}

// The number of the first of the group's entries with this magnitude, from number `start` on.
pub inline fn Place.find_magnitude(self, vector: [F64], start: Size, magnitude: F64) -> Size? {
  proved require vector.size == @vector_size and start <= @size

  spec xs = @entries_of(vector)
  claim if result is some(at) { start <= at < @size and xs[at].abs() == magnitude }
  claim every at in start..(result else @size) { xs[at].abs() != magnitude }

  // A search of neighbors can use vectors.
  if @shape is :run(first) {
    return start + try vector[first + start..first + @size].find_where(x => x.abs() == magnitude)
  }

  for at in start..@size {
    if vector[@position(at)].abs() == magnitude { return at }
  }

  none
}

proof fn gaps_add_up(positions: [Int], vector_size: Int, from: Int, to: Int) {
  require are_in_order(positions, vector_size) and 0 <= from <= to < positions.size
  claim positions[to] - positions[from] >= to - from

  if from < to { gaps_add_up(positions, vector_size, from, to - 1) }
}
