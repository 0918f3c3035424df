// Why the positions that are given and those that are left make up the whole vector.

part of layouts

// The marks are the positions given so far, and `lowest_repeat` is past the end if none is
// repeated.
spec fn are_marked(is_given: [Bool], lowest_repeat: Int, given: [Int]) -> Bool {
  (lowest_repeat == is_given.size or given.count_of(lowest_repeat) >= 2)
    and every position, is_marked in is_given {
      is_marked == (given.count_of(position) > 0)
        and (position >= lowest_repeat or given.count_of(position) <= 1)
    }
}

proof fn left_is_shared(groups: [Group], at: Int) {
  require 0 <= at < groups.size
  claim left_for(groups[..at + 1])
    == left_for(groups[..at]) + if groups[at].layout is :rest { groups[at].size } else { 0 }
  claim 0 <= left_for(groups[..at]) <= left_for(groups[..at + 1]) <= left_for(groups)
}

proof fn given_fills_the_others(groups: [Group], size: Int) {
  require every group in groups { group.is_well_formed(size) }
  claim all_given(groups).size + left_for(groups) == groups.sum(group => group.size)
  claim every position in all_given(groups) { 0 <= position < size }

  if groups.size > 0 { given_fills_the_others(groups[..groups.size - 1], size) }
}

proof fn one_more_below(given: [Int], end: Int) {
  claim given.count(position => position < end)
    == given.count(position => position < end - 1) + given.count_of(end - 1)

  if given.size > 0 { one_more_below(given[..given.size - 1], end) }
}

proof fn each_is_given_or_left(groups: [Group], end: Int) {
  require end >= 0 and every position in all_given(groups) { position >= 0 }
  require every position in 0..end { all_given(groups).count_of(position) <= 1 }
  claim left_below(groups, end).size + all_given(groups).count(position => position < end) == end

  if end > 0 {
    each_is_given_or_left(groups, end - 1)
    one_more_below(all_given(groups), end)
  }
}

proof fn left_fills_the_rest(groups: [Group], size: Int) {
  require are_well_formed(groups, size) and are_apart(groups)
  claim left_below(groups, size).size == left_for(groups)

  given_fills_the_others(groups, size)
  each_is_given_or_left(groups, size)
}

proof fn all_are_left(groups: [Group], end: Int) {
  require every group in groups { group.layout is :rest }
  claim all_given(groups).is_empty() and left_for(groups) == groups.sum(group => group.size)
  claim left_below(groups, end) == range_list(0, end)

  if end > 0 { all_are_left(groups, end - 1) }
}

proof fn given_includes(groups: [Group], at: Int, position: Int) {
  require 0 <= at < groups.size
  claim groups[at].given().count_of(position) <= all_given(groups).count_of(position)

  if at < groups.size - 1 { given_includes(groups[..groups.size - 1], at, position) }
}

proof fn sorted_list_is_in_order(groups: [Group], at: Int, size: Int, sorted: [Int]) {
  require are_well_formed(groups, size) and are_apart(groups) and 0 <= at < groups.size
  require is_permutation(sorted, groups[at].given())
  require every j in 0..sorted.size {
    every i in 0..j { sorted[i] <= sorted[j] }
  }

  claim are_in_order(sorted, size) and sorted.size == groups[at].given().size

  prove every j in 0..sorted.size {
    every i in 0..j { sorted[i] != sorted[j] }
  } by {
    given_includes(groups, at, sorted[i])
    if sorted[i] == sorted[j] { count_of_repeated(sorted, i, j) }
  }
}

proof fn left_has_each_once(groups: [Group], end: Int, position: Int) {
  claim left_below(groups, end).count_of(position)
    == Int(0 <= position < end and all_given(groups).count_of(position) == 0)

  if end > 0 { left_has_each_once(groups, end - 1, position) }
}

proof fn first_places_have(places: [Place], groups: [Group], size: Int, count: Int, position: Int) {
  require are_placed(places, groups, size) and 0 <= count <= groups.size
  require 0 <= left_for(groups[..count]) <= left_below(groups, size).size

  spec left = left_below(groups, size)
  claim places[..count].sum(place => place.positions().count_of(position))
    == all_given(groups[..count]).count_of(position)
      + left[..left_for(groups[..count])].count_of(position)

  if count > 0 {
    at = count - 1
    first_places_have(places, groups, size, at, position)
    prove is_placed(places[at], groups, at, size)
  }
}

proof fn placed_groups_cover(places: [Place], groups: [Group], size: Int) {
  require are_well_formed(groups, size) and are_apart(groups) and are_placed(places, groups, size)
  claim covers(places, size)

  left_fills_the_rest(groups, size)
  prove every position in 0..size {
    places.sum(place => place.positions().count_of(position)) == 1
  } by {
    first_places_have(places, groups, size, groups.size, position)
    left_has_each_once(groups, size, position)
  }
}
