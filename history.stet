// Remembers a group's recent iterations, and says where they're heading.

import ./clearing { Clearing }
import ./fits { Fit }
import ./followers { Followers }
import ./groups { Norm }
import ./norms { Norms }
import ./options { Thresholds, Window }
import ./progress { has_dropped, is_fair_verdict }
import ./reports { Status }
import ./samples { Samples, next_count }
import ./tracks { Motion }
import ./trends { Trend }

pub type History {
  pub readonly norm: Norm,  // The one that the tolerance names.
  pub readonly vector_size: ProofOnly<Size>,
  samples: Samples,
  clearing: Clearing = Clearing(),
  // The lowest miss so far, and how many samples there were once it had been reached.
  lowest_miss: F64 = F64.infinity(),
  count_at_lowest: Size = 0,
  fit: Fit,
  followers: Followers,
}

// Every residual that has been recorded, oldest first.
pub spec fn History.residuals(self) -> [Norms] { @samples.residuals }

// A history has to be given the same thresholds throughout.
pub spec fn History.goes_by(self, thresholds: Thresholds) -> Bool {
  @samples.window() == thresholds.window
    and @clearing.is_right_for(@residuals(), thresholds)
    and @followers.are_ready(@samples.count, thresholds.window, @vector_size)
}

pub fn History.new(norm: Norm, vector_size: Size, window: Window) -> History {
  History {
    norm,
    vector_size: proof_only(vector_size),
    samples: Samples(window),
    fit: Fit(window / 2),
    followers: Followers(window),
  }
}

// An iteration that missed its tolerance. Its entries and its miss are finite.
pub data Step {
  miss: F64,
  residual_norms: Norms,
  worst_at: Size,  // Where the group's worst equation is in the whole vectors.
  answer: [F64],   // It's whole, but the norms are just the group's.
  answer_norms: Norms,
}

pub inline fn History.record(edit self, step: Step, thresholds: Thresholds) {
  proved require step.residual_norms.max >= 0.0
    and step.worst_at < step.answer.size
    and step.answer.size == @vector_size
  proved require @goes_by(thresholds)
  claim never panics except [next_count]
  claim @goes_by(thresholds)
    and identical(@residuals(), (old self).residuals() + [step.residual_norms])

  residual = step.residual_norms
  @samples.add(residual, step.answer_norms)
  if thresholds.is_progress(@lowest_miss, step.miss) {
    (@lowest_miss, @count_at_lowest) = (step.miss, @samples.count)
  }

  @clearing.advance(@samples, residual.max, thresholds)
  @fit.add(step.miss)
  @followers.advance(step.answer, step.worst_at, @clearing.open - 1)
}

// An iteration that met its tolerance. The window carries on, but the estimate starts again.
pub inline fn History.restart_estimate(edit self) {
  claim identical(self, History { ..old self, fit: @fit })

  @fit.clear()
}

// Nothing is held against a solver until it has had a whole window.
pub inline fn History.diagnose(edit self, answer_max: F64, thresholds: Thresholds) -> Status {
  proved require @goes_by(thresholds)
  claim @goes_by(thresholds) and identical(@residuals(), (old self).residuals())
  claim is_fair_verdict(result, @residuals(), @norm, thresholds)
  claim result is :running | :stalled | :oscillating

  // Clearing never hides a stall. A full window is studied unless its largest entry has dropped.
  claim if @samples.count >= thresholds.window
      and not has_dropped(@residuals(), @samples.count - thresholds.window, thresholds) {
    History.study returned result
  }

  proof drop_is_in_window(@residuals(), thresholds)
  if @clearing.needs_study(thresholds) { @study(answer_max, thresholds) } else { :running }
}

fn History.study(edit self, answer_max: F64, thresholds: Thresholds) -> Status {
  proved require @goes_by(thresholds) and @samples.count >= thresholds.window
  claim never panics
  claim @goes_by(thresholds) and identical(@residuals(), (old self).residuals())
  claim is_fair_verdict(result, @residuals(), @norm, thresholds)
  claim result is :running | :stalled | :oscillating

  @samples.update_logs()
  residual = trends.trend(@samples.logs(), @norm, thresholds)
  if residual == :falling { return :running }

  // A slow solver's jitter can hide its progress for many windows, so the time that it's given to
  // reach a new low grows with the time that it took to reach the last one.
  if residual == :erratic and @samples.count - @count_at_lowest < @count_at_lowest / 4 {
    return :running
  }

  oldest = thresholds.window - 1
  whole = @samples.answer_track()
  answer_norm = whole.motion(thresholds.noise * whole.last)

  // One variable's wobble doesn't count if the whole answer has drifted by a larger fraction.
  drift = if answer_norm == :drifting { whole.range() / whole.high } else { 0.0 }
  variable = @followers.aged(oldest).motion(max(thresholds.noise, drift) * answer_max)
  verdict(residual, answer_norm, variable)
}

table verdict(residual: Trend, answer_norm: Motion, variable: Motion) -> Status {
  :falling | _         | _         => :running
  // A Krylov method's residual and single variables jitter, while its answer heads steadily on.
  :erratic | :drifting | _         => :running
  _        | :swinging | _         => :oscillating
  _        | _         | :swinging => :oscillating
  :level   | _         | _         => :stalled
  :erratic | :still    | :still    => :stalled  // The residual is down to its rounding errors.
  :erratic | :still    | :drifting => :running
  :rising  | _         | _         => :running  // It will turn, level off or blow up.
}

// How many more iterations would bring the residual down to its limit, if it kept its recent rate.
pub inline fn History.remaining(edit self, log_limit: F64, thresholds: Thresholds) -> Int? {
  proved require @goes_by(thresholds)
  claim @goes_by(thresholds) and identical(@residuals(), (old self).residuals())
  claim 1 <= (result else 1) <= 1 << 53

  match @fit.estimate(log_limit) {
    :iterations(count) => count
    :no_estimate => none
    :too_close_to_call => @fit_in_full(log_limit)
  }
}

fn History.fit_in_full(edit self, log_limit: F64) -> Int? {
  @samples.update_logs()
  trends.remaining(@samples.logs().last_items(@fit.size), @norm, log_limit)
}

proof fn drop_is_in_window(residuals: [Norms], thresholds: Thresholds) {
  spec start = residuals.size - thresholds.window
  claim if start >= 0 and has_dropped(residuals, start, thresholds) {
    has_dropped(residuals[start..], 0, thresholds)
  }
}
