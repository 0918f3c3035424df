// Judges one group at each iteration.

import ./groups { Group, Tolerance }
import ./history { History, Step }
import ./norms { Norms, measure, measure_at }
import ./options { Thresholds, Window }
import ./places { Place }
import ./progress { is_fair_verdict }
import ./reports { GroupReport, Status }
import ./samples { next_count }

// One group, where its variables are, and what's remembered about it.
pub type Watch {
  pub readonly group: Group,
  pub readonly place: Place,
  pub readonly first_miss: F64? = none,
  log_limit: F64 = 0.0,  // It's set along with `first_miss`.
  history: History,
}
  claim @group.tolerance.is_valid() and @group.has_valid_scale()
  claim @place.size == @group.size
  claim @history.norm == @group.tolerance.norm and @history.vector_size == @place.vector_size
  claim if @first_miss is some(first) { first.is_finite() }

// What all the groups share at one iteration. One with no scale measures growth from `baseline`.
pub data Context { baseline: F64, thresholds: Thresholds }

pub fn Watch.new(take group: Group, take place: Place, window: Window) -> Watch {
  proved require group.tolerance.is_valid() and group.has_valid_scale() and place.size == group.size

  history = History(group.tolerance.norm, place.vector_size, window)
  Watch { group, place, history }
}

pub data Measured { answer: Norms, residual: Norms }

pub inline fn Measured.new(answer: [F64], residual: [F64], place: Place) -> Measured {
  proved require answer.size == place.vector_size and residual.size == place.vector_size
  claim result.is_of(place.entries_of(answer), place.entries_of(residual))

  Measured { answer: measure_at(answer, place), residual: measure_at(residual, place) }
}

pub spec fn Measured.is_of(self, answer: [F64], residual: [F64]) -> Bool {
  are_norms_of(@answer, answer) and are_norms_of(@residual, residual)
}

// This repeats some of `measure`'s claims, since a proof only gets those where code has called it.
spec fn are_norms_of(found: Norms, xs: [F64]) -> Bool {
  identical(found, measure(xs))
    and found.has_finite_entries() == xs.all(x => x.is_finite())
    and not found.max < 0.0
    and if found.worst is some(worst) {
      worst.position < xs.size and identical(worst.value, xs[worst.position])
    } else {
      xs.is_empty() and found.l1 == 0.0 and found.l2 == 0.0 and found.max == 0.0
    }
}

// The vectors are whole, and `measured` has the norms of this group's entries.
pub fn Watch.observe(
  edit self,
  whole_answer: [F64],
  whole_residual: [F64],
  measured: Measured,
  context: Context,
) -> GroupReport {
  proved require whole_answer.size == @place.vector_size
    and whole_residual.size == @place.vector_size
  proved require measured.is_of(@place.entries_of(whole_answer), @place.entries_of(whole_residual))
  proved require @goes_by(context.thresholds)

  spec answer = (old @place).entries_of(whole_answer)
  spec residual = (old @place).entries_of(whole_residual)
  claim never panics except [next_count]
  claim @goes_by(context.thresholds)
  claim @tells_of_trend(old self, result, context.thresholds)
  claim @continues(old self, answer, residual)
  claim @is_reported_by(result, answer, residual)
  claim @tells_of_blow_up(old self, result, answer, residual, context)
  claim @points_to(result.answer_worst_at, result.answer, whole_answer)
  claim @points_to(result.residual_worst_at, result.residual, whole_residual)

  // The history is shown the whole answer, but only asked to follow the group's own variables.
  claim before History.record(_, step, _) {
    identical(step.answer, whole_answer)
      and (old self).points_to(step.worst_at, measured.residual, whole_residual)
  }

  // Other groups only show in the baseline, and no baseline changes a scaled group's blow-up.
  claim @group.scale is none or every baseline: F64 {
    @tells_of_blow_up(old self, result, answer, residual, Context { ..context, baseline })
  }

  // A residual that the caller has called ordinary never stops a solve as a blow-up.
  claim if @group.scale is some(scale) and context.thresholds.max_growth >= 1.0 {
    result.status != :blown_up or result.miss > scale or not @finds_finite(answer, residual)
  }

  (answer_norms, residual_norms) = (measured.answer, measured.residual)
  answer_worst_at = answer_norms.worst.map(worst => @place.position(worst.position))
  residual_worst_at = residual_norms.worst.map(worst => @place.position(worst.position))
  miss = @group.tolerance.norm.of(residual_norms)
  is_finite =
    answer_norms.has_finite_entries() and residual_norms.has_finite_entries() and miss.is_finite()

  has_grown = @has_grown_too_much(miss, context)

  // An infinite first residual would make any later one look small enough.
  if is_finite and @first_miss is none {
    @first_miss = miss
    @log_limit = @group.tolerance.limit(miss).ln()
  }

  limit = @group.tolerance.limit(@first_miss)

  var status = Status.blown_up, remaining: Int? = none
  if is_finite and miss <= limit {
    (status, remaining) = (:converged, 0)
    @history.restart_estimate()
  } else if is_finite and not has_grown {
    worst_at = residual_worst_at else panic("an empty residual missed its tolerance")
    step = Step { miss, residual_norms, worst_at, answer: whole_answer, answer_norms }
    @history.record(step, context.thresholds)
    status = @history.diagnose(answer_norms.max, context.thresholds)
    if status == :running {
      remaining = @history.remaining(@log_limit, context.thresholds)
    }
  } else {
    // A solver that carries on will have started again from somewhere else.
    @history = History(@group.tolerance.norm, @place.vector_size, context.thresholds.window)
  }

  GroupReport {
    name: @group.name,
    status,
    answer: answer_norms,
    residual: residual_norms,
    answer_worst_at,
    residual_worst_at,
    miss,
    limit,
    remaining,
  }
}

inline fn Watch.has_grown_too_much(self, miss: F64, context: Context) -> Bool {
  claim if result and @group.scale is some(scale) and context.thresholds.max_growth >= 1.0 {
    miss > scale
  }

  first = @first_miss else return false
  ordinary = if @group.scale is some(scale) { max(scale, first) } else { context.baseline }
  miss / context.thresholds.max_growth > max(ordinary, @group.tolerance.absolute)
}

// The terms in which the monitor's promises are stated. They share only `measure` with the code.

spec fn chosen_norm(tolerance: Tolerance, residual: [F64]) -> F64 {
  norms = measure(residual)
  if tolerance.norm == :l1 {
    norms.l1
  } else if tolerance.norm == :l2 {
    norms.l2
  } else {
    norms.max
  }
}

pub spec fn Watch.finds_finite(self, answer: [F64], residual: [F64]) -> Bool {
  answer.all(x => x.is_finite())
    and residual.all(x => x.is_finite())
    and chosen_norm(@group.tolerance, residual).is_finite()
}

pub spec fn Watch.is_satisfied_by(self, answer: [F64], residual: [F64]) -> Bool {
  tolerance = @group.tolerance
  miss = chosen_norm(tolerance, residual)
  @finds_finite(answer, residual)
    and (miss <= tolerance.absolute
      or (@first_miss is some(first) and miss <= tolerance.relative * first))
}

// The group stays as it was, and its first finite residual is kept for good.
pub spec fn Watch.continues(self, before: Watch, answer: [F64], residual: [F64]) -> Bool {
  identical(@group, before.group)
    and identical(@place, before.place)
    and if before.first_miss is none and @finds_finite(answer, residual) {
      @first_miss is some(first) and identical(first, chosen_norm(@group.tolerance, residual))
    } else {
      identical(@first_miss, before.first_miss)
    }
}

pub spec fn Watch.is_reported_by(
  self,
  report: GroupReport,
  answer: [F64],
  residual: [F64],
) -> Bool {
  report.name == @group.name
    and identical(report.answer, measure(answer))
    and identical(report.residual, measure(residual))
    and (report.status == :converged) == @is_satisfied_by(answer, residual)
    and (@finds_finite(answer, residual) or report.status == :blown_up)
    and identical(report.miss, chosen_norm(@group.tolerance, residual))
    and @has_limit(report.limit)
    and (report.status == :converged)
      == (@finds_finite(answer, residual) and report.miss <= report.limit)
    and report.has_fitting_estimate()
}

// The position in the whole vector is the group's own, and has its worst entry.
pub spec fn Watch.points_to(self, worst_at: Size?, norms: Norms, vector: [F64]) -> Bool {
  worst = norms.worst else return worst_at is none and @place.size == 0
  worst_at is some(position)
    and worst.position < @place.size
    and position == @place.positions()[worst.position]
    and position < vector.size
    and identical(vector[position], worst.value)
}

// The limit is the looser of the two tolerances.
spec fn Watch.has_limit(self, limit: F64) -> Bool {
  Tolerance { absolute, relative, .. } = @group.tolerance
  first = @first_miss else return limit == absolute
  limit >= absolute
    and limit >= relative * first
    and (limit == absolute or limit == relative * first)
}

// A finite group only blows up by missing its tolerance and growing too much, which it can't do at
// its first finite iteration.
pub spec fn Watch.tells_of_blow_up(
  self,
  before: Watch,
  report: GroupReport,
  answer: [F64],
  residual: [F64],
  context: Context,
) -> Bool {
  (report.status == :blown_up)
    == (not @finds_finite(answer, residual)
      or (before.first_miss is some(first)
        and report.miss > report.limit
        and @is_too_large(report.miss, first, context)))
}

spec fn Watch.is_too_large(self, miss: F64, first: F64, context: Context) -> Bool {
  (shrunk, absolute) = (miss / context.thresholds.max_growth, @group.tolerance.absolute)
  scale = @group.scale else return shrunk > max(context.baseline, absolute)
  shrunk > scale and shrunk > first and shrunk > absolute
}

pub spec fn Watch.goes_by(self, thresholds: Thresholds) -> Bool { @history.goes_by(thresholds) }

// Each residual that misses its tolerance is remembered until a blow-up, and those decide the
// trend.
pub spec fn Watch.tells_of_trend(
  self,
  before: Watch,
  report: GroupReport,
  thresholds: Thresholds,
) -> Bool {
  (earlier, residuals) = (before.history.residuals(), @history.residuals())
  match report.status {
    :converged => identical(residuals, earlier)
    :blown_up => residuals.is_empty()
    :running | :stalled | :oscillating => identical(residuals, earlier + [report.residual])
      and is_fair_verdict(report.status, residuals, @group.tolerance.norm, thresholds)
    :out_of_iterations => false
  }
}

pub spec fn Watch.is_new(self) -> Bool { @first_miss is none and @history.residuals().is_empty() }
