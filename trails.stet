// In a wide window, thousands of followers usually share a few variables. Writing down each such
// variable's values is far less work than showing them to all of its followers, and a follower's
// track can be worked out later, if its window is ever studied.

import ./options { Window }
import ./rings { Ring }
import ./tracks { Track }

// One variable's latest values, and the age of its newest follower.
type Trail { position: Size, values: Ring<F64>, age: Size = 0 }

pub type Trails { window: Window, most: Size, all: List<Trail> = [] }

// Each trail takes memory for a whole window, and some time at every iteration. So there's a limit
// on both counts, and a narrow window has none.
const most_trails = 64
const followers_per_trail = 128

pub fn Trails.new(window: Window) -> Trails {
  Trails { window, most: min(window / followers_per_trail, most_trails) }
}

pub fn Trails.are_used(self) -> Bool { @most > 0 }

pub spec fn Trails.are_within(self, size: Int) -> Bool {
  every trail in @all { trail.position < size }
}

// Extends the trails of the newest `wanted` followers, and drops the others. A trail lasts as long
// as its newest follower is wanted, and so outlasts the older ones.
pub inline fn Trails.extend(edit self, answer: [F64], wanted: Size) {
  proved require wanted < 1 << 56 and @are_within(answer.size)
  claim never panics
  claim @are_within(answer.size)

  @all.retain(trail => trail.age < wanted)
  for edit trail in @all {
    trail.age += 1
    trail.values.push(answer[trail.position])
  }
}

// Gives a trail to a new follower of `position`, once the others have been extended by this answer.
// Returns false if they're all taken by other variables.
pub inline fn Trails.admit(edit self, answer: [F64], position: Size) -> Bool {
  proved require position < answer.size and @are_within(answer.size)
  claim never panics
  claim @are_within(answer.size)

  if edit @all.first_where(trail => trail.position == position) is some(shared) {
    shared.age = 0
    return true
  }

  if @all.size >= @most { return false }
  var values = Ring<F64>.new(@window)
  values.push(answer[position])
  @all.push(Trail { position, values })
  true
}

// The track of a variable from `age` samples ago, if its trail goes back that far.
pub fn Trails.track_of(self, position: Size, age: Size) -> Track? {
  claim never panics

  trail = try @all.first_where(each => each.position == position)
  if age >= trail.values.size() { return none }

  var track = Track(trail.values.aged(age))
  for later in reverse 0..age { track.add(trail.values.aged(later)) }
  track
}
