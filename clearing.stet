// A shortcut that saves a healthy solve from having its windows studied.
//
// Samples are numbered from 0, and a window has its oldest sample's number. In a healthy solve, a
// window is seen to be falling as soon as its newer half begins. It's then *cleared*, and is never
// studied. Until it's cleared or has ended, it's *open*.

import ./norms { Norms }
import ./options { Thresholds }
import ./progress { has_dropped }
import ./samples { Samples, is_floor }

// The windows that begin at the newest `open` samples are open.
pub type Clearing { pub readonly open: Size = 0 }

pub fn Clearing.new() -> Clearing { Clearing {} }

// The largest entry has dropped in every window that's cleared and hasn't ended.
pub spec fn Clearing.is_right_for(self, residuals: [Norms], thresholds: Thresholds) -> Bool {
  @open <= min(residuals.size, thresholds.window)
    and 0.0 <= thresholds.kept_low <= 1.0
    and every start in max(residuals.size - thresholds.window, 0)..residuals.size - @open {
      has_dropped(residuals, start, thresholds)
    }
}

// Opens the newest sample's window, and clears those whose older halves are all well above its
// `largest` entry. The sums won't do, since one that overflowed later in the window would be left
// out.
pub inline fn Clearing.advance(edit self, samples: Samples, largest: F64, thresholds: Thresholds) {
  spec residuals = samples.residuals
  spec count = samples.count

  proved require count > 0 and identical(largest, residuals[count - 1].max) and largest >= 0.0
  proved require samples.window() == thresholds.window
  proved require @is_right_for(residuals[..count - 1], thresholds)
  claim never panics
  claim @is_right_for(residuals, thresholds) and @open > 0

  proof drops_remain(residuals[..count - 1], residuals[count - 1], thresholds)
  half = thresholds.window / 2
  var open = min(@open + 1, thresholds.window)
  while open > half and thresholds.is_clear_progress(samples.floor(open - half), largest) {
    // Each pass clears the oldest open window, by the floor at the end of its older half.
    invariant every start in max(count - thresholds.window, 0)..count - open {
      has_dropped(residuals, start, thresholds)
    }

    proof floor_shows_drop(samples.floor(open - half), residuals, count - open, thresholds)
    open -= 1
  }

  @open = open
}

// Whether there's a full window that ends at the newest sample, and it hasn't been cleared.
pub fn Clearing.needs_study(self, thresholds: Thresholds) -> Bool { @open >= thresholds.window }

proof fn floor_shows_drop(floor: F64, residuals: [Norms], start: Int, thresholds: Thresholds) {
  spec middle = start + thresholds.window / 2

  require start >= 0 and middle < residuals.size and 0.0 <= thresholds.kept_low <= 1.0
  require is_floor(floor, residuals, start, middle)
  require 0.0 <= residuals[residuals.size - 1].max < floor * thresholds.kept_low

  claim has_dropped(residuals, start, thresholds)

  prove every older in start..middle {
    floor * thresholds.kept_low <= residuals[older].max * thresholds.kept_low
  }
}

proof fn drops_remain(residuals: [Norms], next: Norms, thresholds: Thresholds) {
  claim every start in 0..residuals.size {
    if has_dropped(residuals, start, thresholds) {
      has_dropped(residuals + [next], start, thresholds)
    }
  }
}
