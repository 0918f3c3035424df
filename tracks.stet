// Follows one number from iteration to iteration, in constant space.

pub data Track { low: F64, high: F64, last: F64, distance: F64 }

pub fn Track.new(first: F64) -> Track {
  Track { low: first, high: first, last: first, distance: 0.0 }
}

pub fn Track.add(edit self, next: F64) {
  @distance += (next - @last).abs()
  @last = next
  if next < @low { @low = next }
  if next > @high { @high = next }
}

pub fn Track.range(self) -> F64 { @high - @low }

// Its low and high are the least and the greatest of these values.
pub spec fn Track.spans(self, values: [F64]) -> Bool {
  (every value in values { @low <= value <= @high })
    and (any value in values { identical(value, @low) })
    and any value in values { identical(value, @high) }
}

pub type Motion = still | drifting | swinging

// A number is still if its range is no wider than `noise`. It swings if it has traveled that range
// more than three times, which a single overshoot and return can't do.
pub fn Track.motion(self, noise: F64) -> Motion {
  range = @range()
  if range <= noise { :still } else if @distance > 3.0 * range { :swinging } else { :drifting }
}
