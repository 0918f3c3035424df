// Follows one number from iteration to iteration, in constant space.

pub data Track {
  low: F64,
  high: F64,
  last: F64,
  distance: F64,
  // The same distance, for a range so wide that it may overflow. It's no use for tiny numbers.
  shrunk_distance: F64,
}

// An eighth of the gap between two floats. Three times that can always be represented.
pub inline fn shrunk_gap(a: F64, b: F64) -> F64 { (a / 8.0 - b / 8.0).abs() }

pub fn Track.new(first: F64) -> Track {
  Track { low: first, high: first, last: first, distance: 0.0, shrunk_distance: 0.0 }
}

pub fn Track.add(edit self, next: F64) {
  @distance += (next - @last).abs()
  @shrunk_distance += shrunk_gap(next, @last)
  @last = next
  if next < @low { @low = next }
  if next > @high { @high = next }
}

pub fn Track.range(self) -> F64 { @high - @low }

// Its low and high are the least and the greatest of these values.
pub spec fn Track.spans(self, values: [F64]) -> Bool {
  (every value in values { @low <= value <= @high })
    and (any value in values { identical(value, @low) })
    and any value in values { identical(value, @high) }
}

pub type Motion = still | drifting | swinging

// A number is still if its range is no wider than `noise`.
pub fn Track.motion(self, noise: F64) -> Motion {
  if @range() <= noise { :still } else if @swings() { :swinging } else { :drifting }
}

// It has traveled its range more than three times, which a single overshoot and return can't do.
fn Track.swings(self) -> Bool {
  limit = 3.0 * @range()
  if limit.is_finite() { return @distance > limit }
  @shrunk_distance > 3.0 * shrunk_gap(@high, @low)
}
