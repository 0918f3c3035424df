// The rules that give a status to a group whose window has been studied.

import ./options { Thresholds }
import ./reports { Status }
import ./tracks { Motion, Track }
import ./trends { Trend }

// The lowest miss so far, and how many samples there were once it had been reached.
pub type Lowest { miss: F64 = F64.infinity(), count: Size = 0 }

pub fn Lowest.new() -> Lowest { Lowest {} }

// The miss is that of the latest of `count` samples. It's only a new low if it's progress.
pub inline fn Lowest.update(edit self, miss: F64, count: Size, thresholds: Thresholds) {
  if thresholds.is_progress(@miss, miss) { (@miss, @count) = (miss, count) }
}

// A slow solver's jitter can hide its progress for many windows, so the time that it's given to
// reach a new low grows with the time that it took to reach the last one.
fn Lowest.is_recent(self, count: Size) -> Bool { count - @count < @count / 4 }

// Whether a group is running, whatever its answer does. There have been `count` samples.
pub fn runs_by_residual(residual: Trend, lowest: Lowest, count: Size) -> Bool {
  residual == :falling or (residual == :erratic and lowest.is_recent(count))
}

// What the answer did in the window.
pub data Movement {
  norm: Track,      // Its Euclidean norm.
  variable: Track,  // The variable whose equation was worst when the window began.
  largest: F64,     // Its largest magnitude now.
}

// The status of any other group.
pub inline fn verdict(residual: Trend, answer: Movement, noise: F64) -> Status {
  norm = answer.norm.motion(noise * answer.norm.last)

  // One variable's wobble doesn't count if the whole answer has drifted by a larger fraction.
  drift = if norm == :drifting { answer.norm.range() / answer.norm.high } else { 0.0 }
  status_for(residual, norm, answer.variable.motion(max(noise, drift) * answer.largest))
}

table status_for(residual: Trend, answer_norm: Motion, variable: Motion) -> Status {
  :falling | _         | _         => :running
  // A Krylov method's residual and single variables jitter, while its answer heads steadily on.
  :erratic | :drifting | _         => :running
  _        | :swinging | _         => :oscillating
  _        | _         | :swinging => :oscillating
  :level   | _         | _         => :stalled
  :erratic | :still    | :still    => :stalled  // The residual is down to its rounding errors.
  :erratic | :still    | :drifting => :running
  :rising  | _         | _         => :running  // It will turn, level off or blow up.
}
