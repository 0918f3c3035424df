// Remembers a group's recent iterations, and says where they're heading.

import ./clearing { Clearing }
import ./estimates { Estimator, largest_estimate }
import ./followers { Followers }
import ./groups { Norm }
import ./norms { Norms }
import ./options { Thresholds, Window }
import ./progress { has_dropped, is_fair_verdict }
import ./reports { Status }
import ./samples { Samples, next_count }
import ./trends
import ./verdicts { Lowest, Movement, runs_by_residual, verdict }

pub type History {
  pub readonly norm: Norm,  // The one that the tolerance names.
  pub readonly vector_size: ProofOnly<Size>,
  samples: Samples,
  clearing: Clearing = Clearing(),
  lowest: Lowest = Lowest(),
  estimator: Estimator,
  followers: Followers,
}

// Every residual that has been recorded, oldest first.
pub spec fn History.residuals(self) -> [Norms] { @samples.residuals }

// A history has to be given the same thresholds throughout.
pub spec fn History.goes_by(self, thresholds: Thresholds) -> Bool {
  @samples.window() == thresholds.window
    and @clearing.is_right_for(@residuals(), thresholds)
    and @followers.are_ready(@samples.count, thresholds.window, @vector_size)
}

pub fn History.new(norm: Norm, vector_size: Size, window: Window) -> History {
  History {
    norm,
    vector_size: proof_only(vector_size),
    samples: Samples(window),
    estimator: Estimator(window),
    followers: Followers(window),
  }
}

// An iteration that missed its tolerance. Its entries and its miss are finite.
pub data Step {
  miss: F64,
  residual_norms: Norms,
  worst_at: Size,  // Where the group's worst equation is in the whole vectors.
  answer: [F64],   // It's whole, but the norms are just the group's.
  answer_norms: Norms,
}

pub inline fn History.record(edit self, step: Step, thresholds: Thresholds) {
  proved require step.residual_norms.max >= 0.0
    and step.worst_at < step.answer.size
    and step.answer.size == @vector_size
  proved require @goes_by(thresholds)
  claim never panics except [next_count]
  claim @goes_by(thresholds)
    and identical(@residuals(), (old self).residuals() + [step.residual_norms])

  @samples.add(step.residual_norms, step.answer_norms)
  @clearing.advance(@samples, step.residual_norms.max, thresholds)
  @lowest.update(step.miss, @samples.count, thresholds)
  @estimator.add(step.miss)
  @followers.advance(step.answer, step.worst_at, @clearing.open - 1)
}

// An iteration that met its tolerance. The window carries on, but the estimate starts again.
pub inline fn History.restart_estimate(edit self) {
  claim identical(self, History { ..old self, estimator: @estimator })

  @estimator.restart()
}

// Nothing is held against a solver until it has had a whole window.
pub inline fn History.diagnose(edit self, answer_max: F64, thresholds: Thresholds) -> Status {
  proved require @goes_by(thresholds)
  claim @goes_by(thresholds) and identical(@residuals(), (old self).residuals())
  claim is_fair_verdict(result, @residuals(), @norm, thresholds)
  claim result is :running | :stalled | :oscillating

  // Clearing never hides a stall. A full window is studied unless its largest entry has dropped.
  claim if @samples.count >= thresholds.window
      and not has_dropped(@residuals(), @samples.count - thresholds.window, thresholds) {
    History.study returned result
  }

  proof drop_is_in_window(@residuals(), thresholds)
  if @clearing.needs_study(thresholds) { @study(answer_max, thresholds) } else { :running }
}

fn History.study(edit self, answer_max: F64, thresholds: Thresholds) -> Status {
  proved require @goes_by(thresholds) and @samples.count >= thresholds.window
  claim never panics
  claim @goes_by(thresholds) and identical(@residuals(), (old self).residuals())
  claim is_fair_verdict(result, @residuals(), @norm, thresholds)
  claim result is :running | :stalled | :oscillating

  @samples.update_logs()
  residual = trends.trend(@samples.logs(), @norm, thresholds)
  if runs_by_residual(residual, @lowest, @samples.count) { return :running }

  variable = @followers.aged(thresholds.window - 1)
  answer = Movement { norm: @samples.answer_track(), variable, largest: answer_max }
  verdict(residual, answer, thresholds.noise)
}

// About how many more iterations the group needs.
pub inline fn History.remaining(edit self, log_limit: F64, thresholds: Thresholds) -> Int? {
  proved require @goes_by(thresholds)
  claim @goes_by(thresholds) and identical(@residuals(), (old self).residuals())
  claim 1 <= (result else 1) <= largest_estimate

  @estimator.remaining(edit @samples, @norm, log_limit)
}

proof fn drop_is_in_window(residuals: [Norms], thresholds: Thresholds) {
  spec start = residuals.size - thresholds.window
  claim if start >= 0 and has_dropped(residuals, start, thresholds) {
    has_dropped(residuals[start..], 0, thresholds)
  }
}
