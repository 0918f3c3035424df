// Shares out the vectors' positions among the groups.

import ./groups { Group }
import ./places { Place }

// A position that's given more than once, and the groups that gave it the first two times.
pub data Repeat { position: Size, first: Text, second: Text }

// Patterns and lists get their positions first, and the other groups take the lowest that are left.
pub fn lay_out(groups: [Group], size: Size) -> List<Place> fails Repeat {
  proved require size == groups.sum(group => group.size)
  proved require every group in groups { group.fits(size) }

  if groups.all(group => group.layout is :rest) { return runs_in_order(groups, size) }

  left = positions_left(groups, size)
  var places = List<Place>(), used: Size = 0
  for group in groups {
    match group.layout {
      :pattern(pattern) => places.push(Place.of_pattern(pattern, group.size, size))
      :list(positions) => places.push(Place.of_list(positions.sorted(), size))
      :rest => {
        places.push(Place.of_list(copy left[used..used + group.size], size))
        used += group.size
      }
    }
  }

  places
}

// This takes no time or memory for each variable.
fn runs_in_order(groups: [Group], size: Size) -> List<Place> {
  var places = List<Place>(), start: Size = 0
  for group in groups {
    places.push(Place.run(start, group.size, size))
    start += group.size
  }

  places
}

// The positions that no group gives, lowest first.
fn positions_left(groups: [Group], size: Size) -> List<Int> fails Repeat {
  var is_given = List.filled(size, false), lowest_repeat = size
  for group in groups {
    for at in 0..group.given_count() {
      position = group.given_position(at)
      if is_given[position] { lowest_repeat = min(lowest_repeat, position) }
      is_given[position] = true
    }
  }

  if lowest_repeat < size { fail repeat_of(groups, lowest_repeat) }

  var left = List<Int>()
  for position in 0..size {
    if not is_given[position] { left.push(position) }
  }

  left
}

fn repeat_of(groups: [Group], position: Size) -> Repeat {
  var earlier: Text? = none
  for group in groups {
    for at in 0..group.given_count() {
      if group.given_position(at) != position { continue }
      if earlier is some(first) { return Repeat { position, first, second: group.name } }
      earlier = group.name
    }
  }

  panic("a repeated position wasn't given twice")
}

// Every layout is well formed and inside the vectors, and no position is given twice.
pub spec fn are_apart(groups: [Group]) -> Bool {
  size = groups.sum(group => group.size)
  (every group in groups { group.is_well_formed(size) })
    and every position in 0..size { times_given(groups, position) <= 1 }
}

spec fn times_given(groups: [Group], position: Int) -> Int {
  groups.sum(group => group.given().count_of(position))
}
