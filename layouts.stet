// Shares out the vectors' positions among the groups.

import ./groups { Group }
import ./places { Place, are_in_order }

part layouts_proofs

// A position that's given more than once, and the groups that gave it the first two times.
pub data Repeat { position: Size, first: Text, second: Text }

// Patterns and lists get their positions first, and the other groups take the lowest that are left.
pub fn lay_out(groups: [Group], size: Size) -> List<Place> fails Repeat {
  proved require are_well_formed(groups, size)
  claim never panics
  claim succeeds == are_apart(groups)
  claim if succeeds { are_placed(result, groups, size) and covers(result, size) }

  if groups.all(group => group.layout is :rest) { return runs_in_order(groups, size) }

  left = positions_left(groups, size)
  var places = List<Place>(), used: Size = 0
  for at, group in groups {
    invariant places.size == at and used == left_for(groups[..at])
    invariant every i in 0..at { is_placed(places[i], groups, i, size) }

    proof left_is_shared(groups, at)
    place = match group.layout {
      :pattern(pattern) => Place.of_pattern(pattern, group.size, size)
      :list(positions) => {
        sorted = positions.sorted()
        proof sorted_list_is_in_order(groups, at, size, sorted)
        Place.of_list(sorted, size)
      }
      :rest => Place.of_list(copy left[used..used + group.size], size)
    }

    places.push(place)
    if group.layout is :rest { used += group.size }
  }

  proof placed_groups_cover(places, groups, size)
  places
}

// This takes no time or memory for each variable.
fn runs_in_order(groups: [Group], size: Size) -> List<Place> {
  proved require are_well_formed(groups, size) and every group in groups { group.layout is :rest }
  claim are_apart(groups) and are_placed(result, groups, size) and covers(result, size)

  proof all_are_left(groups, size)
  var places = List<Place>(), start: Size = 0
  for at, group in groups {
    invariant places.size == at and start == left_for(groups[..at])

    places.push(Place.run(start, group.size, size))
    start += group.size
  }

  proof placed_groups_cover(places, groups, size)
  places
}

// The positions that no group gives, lowest first.
fn positions_left(groups: [Group], size: Size) -> List<Int> fails Repeat {
  proved require are_well_formed(groups, size)
  claim never panics
  claim succeeds == are_apart(groups)
  claim if succeeds {
    result == left_below(groups, size) and result.size == left_for(groups)
  }

  var is_given = List.filled(size, false), lowest_repeat = size
  spec var given = all_given(groups[..0])
  for index, group in groups {
    invariant is_given.size == size and 0 <= lowest_repeat <= size
    invariant given == all_given(groups[..index])
    invariant are_marked(is_given, lowest_repeat, given)

    for at in 0..group.given_count() {
      invariant is_given.size == size and 0 <= lowest_repeat <= size
      invariant given == all_given(groups[..index]) + group.given()[..at]
      invariant are_marked(is_given, lowest_repeat, given)

      position = group.given_position(at)
      if is_given[position] { lowest_repeat = min(lowest_repeat, position) }
      is_given[position] = true
      spec given = given + [position]
    }
  }

  if lowest_repeat < size { fail repeat_of(groups, lowest_repeat) }

  var left = List<Int>()
  for position in 0..size {
    invariant left == left_below(groups, position)

    if not is_given[position] { left.push(position) }
  }

  proof left_fills_the_rest(groups, size)
  left
}

fn repeat_of(groups: [Group], position: Size) -> Repeat {
  proved require every group in groups { group.is_well_formed(1 << 56) }
  proved require all_given(groups).count_of(position) >= 2
  claim never panics
  claim result.position == position

  var earlier: Text? = none
  for index, group in groups {
    invariant all_given(groups[..index]).count_of(position) == Int(earlier is not none)

    for at in 0..group.given_count() {
      invariant all_given(groups[..index]).count_of(position)
          + group.given()[..at].count_of(position)
        == Int(earlier is not none)

      if group.given_position(at) != position { continue }
      if earlier is some(first) { return Repeat { position, first, second: group.name } }
      earlier = group.name
    }
  }

  panic("a repeated position wasn't given twice")
}

// The terms in which layouts are promised. They share nothing with the code.

pub spec fn are_well_formed(groups: [Group], size: Int) -> Bool {
  size == groups.sum(group => group.size) and every group in groups { group.is_well_formed(size) }
}

spec fn all_given(groups: [Group]) -> [Int] {
  last = groups.last() else return []
  all_given(groups[..groups.size - 1]) + last.given()
}

// No position is given twice.
pub spec fn are_apart(groups: [Group]) -> Bool {
  every position in 0..groups.sum(group => group.size) { all_given(groups).count_of(position) <= 1 }
}

// The positions below `end` that no group gives, lowest first.
spec fn left_below(groups: [Group], end: Int) -> [Int] {
  claim are_in_order(result, end)

  if end <= 0 { return [] }
  lower = left_below(groups, end - 1)
  if all_given(groups).count_of(end - 1) == 0 { lower + [end - 1] } else { lower }
}

// How many of those these groups take.
spec fn left_for(groups: [Group]) -> Int {
  groups.sum(group => if group.layout is :rest { group.size } else { 0 })
}

// A group has the positions that it gave, or else its turn of those that are left.
spec fn is_placed(place: Place, groups: [Group], at: Int, size: Int) -> Bool {
  require 0 <= at < groups.size

  (group, left, start) = (groups[at], left_below(groups, size), left_for(groups[..at]))
  place.size == group.size
    and place.vector_size == size
    and if group.layout is :rest {
      0 <= start
        and start + group.size <= left.size
        and place.positions() == left[start..start + group.size]
    } else {
      is_permutation(place.positions(), group.given())
    }
}

pub spec fn are_placed(places: [Place], groups: [Group], size: Int) -> Bool {
  places.size == groups.size and every at, place in places { is_placed(place, groups, at, size) }
}

// Every variable is in exactly one group.
pub spec fn covers(places: [Place], size: Int) -> Bool {
  opaque

  every position in 0..size {
    places.sum(place => place.positions().count_of(position)) == 1
  }
}
