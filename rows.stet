// Keeps the latest followers' tracks side by side, so that a vector loop can update eight at once.
// The newest follower's age is 0.

import ./options { Window }
import ./rings { Ring }
import ./tracks { Track, shrunk_gap }

const lanes = 8

// Eight Tracks, and the variables that they follow.
type Row {
  position: [Size; lanes] = [0; lanes],
  low: [F64; lanes] = [0.0; lanes],
  high: [F64; lanes] = [0.0; lanes],
  last: [F64; lanes] = [0.0; lanes],
  distance: [F64; lanes] = [0.0; lanes],
  shrunk_distance: [F64; lanes] = [0.0; lanes],
}

// The newest row has `filled` followers, and the others are full.
pub type Rows { ring: Ring<Row>, filled: Int where 0 <= it <= lanes = lanes }

pub fn Rows.new(window: Window) -> Rows {
  Rows { ring: Ring.new(1 + (window - 1).ceil_div(lanes)) }
}

// How many followers it has.
pub spec fn Rows.kept(self) -> Int { (@ring.size() - 1) * lanes + @filled }

// How many it always has room for, even when a new row has just replaced a full one.
pub spec fn Rows.room(self) -> Int { (@ring.capacity - 1) * lanes + 1 }

pub spec fn Rows.are_within(self, size: Int) -> Bool {
  every row in @ring.unordered() {
    every k in 0..lanes { row.position[k] < size }
  }
}

// Lanes are counted back from the end of the newest row, so its empty ones come first.
inline fn Rows.lanes_before(self, age: Size) -> Int { age + lanes - @filled }

// Shows the answer to the followers whose ages are in `from..to`, and to any that share their rows.
pub inline fn Rows.show(edit self, answer: [F64], from: Size, to: Size) {
  proved require to <= @kept() and @are_within(answer.size)
  claim never panics
  claim @are_within(answer.size) and @kept() == (old self).kept() and @room() == (old self).room()

  // The first row is rounded down and the end is rounded up, to take in rows that are partly
  // wanted.
  (first, end) = (@lanes_before(from) / lanes, (@lanes_before(to) + lanes - 1) / lanes)
  for row_age in first..end { @ring.aged(row_age).add(answer) }
}

inline fn Row.add(edit self, answer: [F64]) {
  claim @position == old @position

  var next = [0.0; lanes]
  for k in 0..lanes { next[k] = answer[@position[k]] }
  for k in 0..lanes {
    @distance[k] += (next[k] - @last[k]).abs()
    @shrunk_distance[k] += shrunk_gap(next[k], @last[k])
    @last[k] = next[k]
    @low[k] = if next[k] < @low[k] { next[k] } else { @low[k] }
    @high[k] = if next[k] > @high[k] { next[k] } else { @high[k] }
  }
}

// Adds a follower of the variable at `position`.
pub inline fn Rows.start(edit self, answer: [F64], position: Size) {
  proved require position < answer.size and @kept() >= 0 and @are_within(answer.size)
  claim never panics
  claim @are_within(answer.size) and @room() == (old self).room()
  claim @kept() >= min((old self).kept() + 1, @room())

  if @filled == lanes {
    @ring.push(Row {})
    @filled = 0
  }

  edit row = @ring.aged(0)
  (k, first) = (@filled, answer[position])
  (row.position[k], row.distance[k], row.shrunk_distance[k]) = (position, 0.0, 0.0)
  (row.low[k], row.high[k], row.last[k]) = (first, first, first)
  @filled += 1
}

// A follower's variable, and the track of the answers that it has been shown.
pub inline fn Rows.aged(self, age: Size) -> (Size, Track) {
  from_end = @lanes_before(age)
  (row, k) = (@ring.aged(from_end / lanes), lanes - 1 - from_end % lanes)
  track = Track {
    low: row.low[k],
    high: row.high[k],
    last: row.last[k],
    distance: row.distance[k],
    shrunk_distance: row.shrunk_distance[k],
  }

  (row.position[k], track)
}
