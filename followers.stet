// Norms alone can't show an answer that flips its sign or turns in a circle, and a copy of it would
// cost more than measuring it. So each sample follows one variable from its own iteration on: the
// one where its residual was worst. The oldest sample's track then covers the whole window.

import cpu/simd
import cpu/simd512
import ./options { Window }
import ./tracks { Track, shrunk_gap }
import ./rings { Ring }
import ./trails { Trails }

const lanes = 8

// Eight Tracks side by side, and the variables that they follow.
type Row {
  position: [Size; lanes] = [0; lanes],
  low: [F64; lanes] = [0.0; lanes],
  high: [F64; lanes] = [0.0; lanes],
  last: [F64; lanes] = [0.0; lanes],
  distance: [F64; lanes] = [0.0; lanes],
  shrunk_distance: [F64; lanes] = [0.0; lanes],
}

// The newest row has `filled` followers, and the others are full. A follower that has a trail still
// has its place in a row, but the track there isn't kept up.
pub type Followers { rows: Ring<Row>, filled: Int where 0 <= it <= lanes = lanes, trails: Trails }

// It has the last `window` of `count` followers, and each one's position is below `size`.
pub spec fn Followers.are_ready(self, count: Int, window: Int, size: Int) -> Bool {
  (@rows.capacity - 1) * lanes + 1 >= window and @kept() >= min(count, window) and @are_within(size)
}

pub spec fn Followers.kept(self) -> Int { (@rows.size() - 1) * lanes + @filled }

pub spec fn Followers.are_within(self, size: Int) -> Bool {
  @trails.are_within(size) and every row in @rows.unordered() {
    every k in 0..lanes { row.position[k] < size }
  }
}

pub fn Followers.new(window: Window) -> Followers {
  Followers { rows: Ring.new(1 + (window - 1).ceil_div(lanes)), trails: Trails(window) }
}

// Shows the answer to at least the newest `wanted` followers, or to their trails, and starts
// another at `position`.
pub simd fn Followers.advance(edit self, answer: [F64], position: Size, wanted: Size) {
  proved require position < answer.size and wanted <= @kept() and @are_within(answer.size)
  proved require wanted < 1 << 56
  claim never panics
  claim @are_within(answer.size) and @rows.capacity == old @rows.capacity
  claim @kept() > min((old self).kept(), (@rows.capacity - 1) * lanes)

  simd.enable_gathers()
  simd512.enable()
  covered_rows = (@trails.covered + lanes - @filled) / lanes
  for age in covered_rows..(wanted + 2 * lanes - 1 - @filled) / lanes {
    @rows.aged(age).add(answer)
  }

  if @trails.are_used() { @trails.advance(answer, position, wanted) }

  if @filled == lanes {
    @rows.push(Row {})
    @filled = 0
  }

  edit row = @rows.aged(0)
  (k, first) = (@filled, answer[position])
  (row.position[k], row.distance[k], row.shrunk_distance[k]) = (position, 0.0, 0.0)
  (row.low[k], row.high[k], row.last[k]) = (first, first, first)
  @filled += 1
}

inline fn Row.add(edit self, answer: [F64]) {
  claim @position == old @position

  var next = [0.0; lanes]
  for k in 0..lanes { next[k] = answer[@position[k]] }
  for k in 0..lanes {
    @distance[k] += (next[k] - @last[k]).abs()
    @shrunk_distance[k] += shrunk_gap(next[k], @last[k])
    @last[k] = next[k]
    @low[k] = if next[k] < @low[k] { next[k] } else { @low[k] }
    @high[k] = if next[k] > @high[k] { next[k] } else { @high[k] }
  }
}

// The track that was started `age` samples ago. It has to have been wanted ever since.
pub fn Followers.aged(self, age: Size) -> Track {
  from_end = age + lanes - @filled
  (row, k) = (@rows.aged(from_end / lanes), lanes - 1 - from_end % lanes)
  if @trails.track_of(row.position[k], age) is some(track) { return track }

  Track {
    low: row.low[k],
    high: row.high[k],
    last: row.last[k],
    distance: row.distance[k],
    shrunk_distance: row.shrunk_distance[k],
  }
}
