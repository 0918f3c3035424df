// Remembers a group's recent iterations, and says where they're heading.
//
// Samples are numbered from 0, and a window has its oldest sample's number. In a healthy solve, a
// window is seen to be falling as soon as its newer half begins. It's then *cleared*, and is never
// studied.

import ./fits { Fit }
import ./followers { Followers }
import ./groups { Norm }
import ./norms { Norms }
import ./options { Thresholds, Window }
import ./progress { has_dropped, is_fair_verdict, log_in, logs_in }
import ./reports { Status }
import ./rings { Ring }
import ./tracks { Motion, Track }
import ./trends { LogSample, Trend }

part history_proofs

// Only iterations that missed their tolerance are sampled.
type Sample {
  norms: [F64; 3],  // The residual in each Norm.
  floor: F64,       // No sample in the window that ends here has a lower `max` norm.
  answer_norm: F64,
}

pub type History {
  pub readonly norm: Norm,             // The one that the tolerance names.
  pub readonly size: ProofOnly<Size>,  // How many variables the whole answer has.
  samples: Ring<Sample>,
  // Every sample's residual, for claims to refer to.
  pub readonly residuals: ProofOnly<List<Norms>> = proof_only([]),
  count: Size = 0,
  first_open: Size = 0,  // Every window before this one is cleared, or has ended.
  // The lowest `max` norm in this lap of the ring, and in the one before.
  lap_low: F64 = F64.infinity(),
  last_lap_low: F64 = F64.infinity(),
  // The lowest miss so far, and how many samples there were once it had been reached.
  lowest_miss: F64 = F64.infinity(),
  count_at_lowest: Size = 0,
  fit: Fit,
  followers: Followers,
  // The window as it was when it was last studied, oldest first, and the count at that time.
  logs: List<LogSample> = [],
  count_at_logs: Size = 0,
}
  claim @residuals.size == @count and @first_open <= @count
  claim are_latest(@samples.in_order(), @residuals, @samples.capacity)
  claim are_floors(@samples.in_order(), @residuals, @samples.capacity)
  claim is_floor(@lap_low, @residuals, @count - @samples.next, @count)
  claim is_floor(
    @last_lap_low,
    @residuals,
    @count - @samples.next - @samples.capacity,
    @count - @samples.next,
  )
  claim are_logs_until(@logs, @residuals, @count_at_logs)
    and @logs.size == min(@count_at_logs, @samples.capacity)

// A history has to be given the same thresholds throughout.
pub spec fn History.goes_by(self, thresholds: Thresholds) -> Bool {
  @has_cleared_by(thresholds) and @followers.are_ready(@count, thresholds.window, @size)
}

// The largest entry has dropped in every window that's cleared and hasn't ended.
spec fn History.has_cleared_by(self, thresholds: Thresholds) -> Bool {
  @samples.capacity == thresholds.window
    and 0.0 <= thresholds.kept_low <= 1.0
    and every start in max(@count - thresholds.window, 0)..@first_open {
      has_dropped(@residuals, start, thresholds)
    }
}

pub fn History.new(norm: Norm, size: Size, window: Window) -> History {
  History {
    norm,
    size: proof_only(size),
    samples: Ring.new(window),
    fit: Fit(window / 2),
    followers: Followers(window),
  }
}

// An iteration that missed its tolerance. Its entries and its miss are finite.
pub data Step {
  miss: F64,
  residual_norms: Norms,
  worst_at: Size,  // Where the group's worst equation is in the whole vectors.
  answer: [F64],   // It's whole, but the norms are just the group's.
  answer_norms: Norms,
}

pub inline fn History.record(edit self, step: Step, thresholds: Thresholds) {
  proved require step.residual_norms.max >= 0.0
    and step.worst_at < step.answer.size
    and step.answer.size == @size
  proved require @goes_by(thresholds)
  claim never panics except [next_count]
  claim @goes_by(thresholds) and identical(@residuals, old @residuals + [step.residual_norms])

  residual = step.residual_norms
  if @samples.has_finished_lap() { (@last_lap_low, @lap_low) = (@lap_low, F64.infinity()) }
  @lap_low = lower(residual.max, @lap_low)
  @samples.push(Sample {
    norms: [residual.l1, residual.l2, residual.max],
    floor: lower(@lap_low, @last_lap_low),
    // An infinite norm would make every move look like noise.
    answer_norm: lower(step.answer_norms.l2, F64.max_value()),
  })

  @count = next_count(@count)
  @residuals = proof_only(@residuals + [residual])
  if thresholds.is_progress(@lowest_miss, step.miss) {
    (@lowest_miss, @count_at_lowest) = (step.miss, @count)
  }

  proof drops_remain(old @residuals, residual, thresholds)
  @clear_windows(residual.max, thresholds)
  @fit.add(step.miss)
  @followers.advance(step.answer, step.worst_at, @count - 1 - @first_open)
}

// An iteration that met its tolerance. The window carries on, but the estimate starts again.
pub inline fn History.restart_estimate(edit self) {
  claim identical(self, History { ..old self, fit: @fit })

  @fit.clear()
}

// This panics after 2^56 iterations. It has a name so that claims can allow just that panic.
pub inline fn next_count(count: Size) -> Size { count + 1 }

// Unlike `min`, this doesn't pay for a test for NaN.
fn lower(a: F64, b: F64) -> F64 {
  if a < b { a } else { b }
}

// A window is falling if a sample in its newer half is well below all of its older half. This goes
// by the largest entry, since a sum that overflowed later in the window would be left out.
inline fn History.clear_windows(edit self, largest: F64, thresholds: Thresholds) {
  proved require @has_cleared_by(thresholds)
    and @first_open < @count
    and identical(largest, @residuals[@count - 1].max)
  claim @has_cleared_by(thresholds)
    and identical(self, History { ..old self, first_open: @first_open })
  claim 0 < @count - @first_open <= thresholds.window
  claim never panics

  half = thresholds.window / 2
  var open = min(@count - @first_open, thresholds.window)
  while open > half and thresholds.is_clear_progress(@samples.aged(open - half).floor, largest) {
    // Each pass clears the oldest open window, by the floor at the end of its older half.
    invariant every start in max(@count - thresholds.window, 0)..@count - open {
      has_dropped(@residuals, start, thresholds)
    }

    proof floor_shows_drop(@samples.aged(open - half).floor, @residuals, @count - open, thresholds)
    open -= 1
  }

  @first_open = @count - open
}

// Nothing is held against a solver until it has had a whole window.
pub inline fn History.diagnose(edit self, answer_max: F64, thresholds: Thresholds) -> Status {
  proved require @goes_by(thresholds)
  claim @goes_by(thresholds) and identical(@residuals, old @residuals)
  claim is_fair_verdict(result, @residuals, @norm, thresholds)
  claim result is :running | :stalled | :oscillating

  // Clearing never hides a stall. A full window is studied unless its largest entry has dropped.
  claim if @count >= thresholds.window
      and not has_dropped(@residuals, @count - thresholds.window, thresholds) {
    History.study returned result
  }

  proof drop_is_in_window(@residuals, thresholds)
  if @count - @first_open < thresholds.window { :running } else { @study(answer_max, thresholds) }
}

fn History.study(edit self, answer_max: F64, thresholds: Thresholds) -> Status {
  proved require @goes_by(thresholds) and @count >= thresholds.window
  claim never panics
  claim @goes_by(thresholds) and identical(@residuals, old @residuals)
  claim is_fair_verdict(result, @residuals, @norm, thresholds)
  claim result is :running | :stalled | :oscillating

  @update_logs()
  proof logs_match(@logs, @residuals)
  residual = trends.trend(@logs, @norm, thresholds)
  if residual == :falling { return :running }

  // A slow solver's jitter can hide its progress for many windows, so the time that it's given to
  // reach a new low grows with the time that it took to reach the last one.
  if residual == :erratic and @count - @count_at_lowest < @count_at_lowest / 4 { return :running }

  oldest = thresholds.window - 1
  var whole = Track(@samples.aged(oldest).answer_norm)
  for age in reverse 0..oldest { whole.add(@samples.aged(age).answer_norm) }
  answer_norm = whole.motion(thresholds.noise * whole.last)

  // One variable's wobble doesn't count if the whole answer has drifted by a larger fraction.
  drift = if answer_norm == :drifting { whole.range() / whole.high } else { 0.0 }
  variable = @followers.aged(oldest).motion(max(thresholds.noise, drift) * answer_max)
  verdict(residual, answer_norm, variable)
}

table verdict(residual: Trend, answer_norm: Motion, variable: Motion) -> Status {
  :falling | _         | _         => :running
  // A Krylov method's residual and single variables jitter, while its answer heads steadily on.
  :erratic | :drifting | _         => :running
  _        | :swinging | _         => :oscillating
  _        | _         | :swinging => :oscillating
  :level   | _         | _         => :stalled
  :erratic | :still    | :still    => :stalled  // The residual is down to its rounding errors.
  :erratic | :still    | :drifting => :running
  :rising  | _         | _         => :running  // It will turn, level off or blow up.
}

// How many more iterations would bring the residual down to its limit, if it kept its recent rate.
pub inline fn History.remaining(edit self, log_limit: F64, thresholds: Thresholds) -> Int? {
  proved require @goes_by(thresholds)
  claim @goes_by(thresholds) and identical(@residuals, old @residuals)
  claim 1 <= (result else 1) <= 1 << 53

  match @fit.estimate(log_limit) {
    :iterations(count) => count
    :no_estimate => none
    :too_close_to_call => @fit_in_full(log_limit)
  }
}

fn History.fit_in_full(edit self, log_limit: F64) -> Int? {
  @update_logs()
  trends.remaining(@logs.last_items(@fit.size), @norm, log_limit)
}

// Logarithms are slow, so each is taken at most once, and only if it's needed.
fn History.update_logs(edit self) {
  claim identical(self, History { ..old self, logs: @logs, count_at_logs: @count })
  claim never panics

  size = @samples.size()
  missing = min(@count - @count_at_logs, size)
  @logs.remove_range(0, @logs.size + missing - size)
  for age in reverse 0..missing {
    invariant @logs.size == size - age and are_logs_until(@logs, @residuals, @count - age)

    norms = @samples.aged(age).norms
    @logs.push(LogSample { log_norms: [norms[0].ln(), norms[1].ln(), norms[2].ln()] })
  }

  @count_at_logs = @count
}
