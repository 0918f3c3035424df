// Norms alone can't show an answer that flips its sign or turns in a circle, and a copy of it would
// cost more than measuring it. So each sample has a *follower*, which tracks one variable from that
// iteration on: the one where its residual was worst. The oldest one's track covers the whole
// window. A follower is *wanted* for as long as its window may still be studied.
//
// There are two ways to keep a track, and each follower is given one of them for good when it
// starts.
// - In a wide window, it shares a trail of its variable's values, if there's one or room for one
//   (trails.stet). Its row then only says which variable that is, and the track there is stale.
// - Otherwise its row is shown every answer while it's wanted (rows.stet).

import cpu/simd
import cpu/simd512
import ./options { Window }
import ./rows { Rows }
import ./tracks { Track }
import ./trails { Trails }

pub type Followers {
  rows: Rows,
  trails: Trails,
  // This many of the newest followers all have trails, so their rows can be skipped. Older ones may
  // have trails too, and updating their rows does no harm.
  on_trails: Size = 0,
}

// It has the last `window` of `count` followers, and each one's position is below `size`.
pub spec fn Followers.are_ready(self, count: Int, window: Int, size: Int) -> Bool {
  @rows.room() >= window and @rows.kept() >= min(count, window) and @are_within(size)
}

spec fn Followers.are_within(self, size: Int) -> Bool {
  @rows.are_within(size) and @trails.are_within(size)
}

pub fn Followers.new(window: Window) -> Followers {
  Followers { rows: Rows(window), trails: Trails(window) }
}

// Brings the newest `wanted` followers up to date with the answer, and starts another at
// `position`.
pub simd fn Followers.advance(edit self, answer: [F64], position: Size, wanted: Size) {
  proved require position < answer.size and wanted <= @rows.kept() and @are_within(answer.size)
  proved require wanted < 1 << 56
  claim never panics
  claim @are_within(answer.size) and @rows.room() == (old @rows).room()
  claim @rows.kept() >= min((old @rows).kept() + 1, @rows.room())

  simd.enable_gathers()
  simd512.enable()
  @rows.show(answer, @on_trails, wanted)
  if @trails.are_used() { @advance_trails(answer, position, wanted) }
  @rows.start(answer, position)
}

fn Followers.advance_trails(edit self, answer: [F64], position: Size, wanted: Size) {
  proved require position < answer.size and wanted < 1 << 56 and @trails.are_within(answer.size)
  claim never panics
  claim @trails.are_within(answer.size) and identical(@rows, old @rows)

  @trails.extend(answer, wanted)

  // Followers that aren't wanted may just have lost their trails, so they no longer count. If the
  // new one gets none, the count starts again, and so never reaches it.
  @on_trails = if @trails.admit(answer, position) { min(@on_trails, wanted) + 1 } else { 0 }
}

// The track that was started `age` samples ago. It has to have been wanted ever since.
pub fn Followers.aged(self, age: Size) -> Track {
  (position, in_row) = @rows.aged(age)

  // A trail goes back this far exactly when this follower was given it.
  @trails.track_of(position, age) else in_row
}
