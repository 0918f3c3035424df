// Judges one group at each iteration.

import ./groups { Group }
import ./history { History, Step }
import ./norms { measure }
import ./options { Options }
import ./reports { GroupReport, Status }

// One group, where its variables are, and what's remembered about it.
pub type Watch {
  pub readonly group: Group,
  pub readonly start: Size,
  pub readonly end: Size,
  pub readonly first_miss: F64? = none,
  history: History = History(),
}

// What all the groups share at one iteration. Growth is measured from `baseline`.
pub data Context { iteration: Int, baseline: F64, options: Options }

pub fn Watch.new(take group: Group, start: Size, end: Size) -> Watch { Watch { group, start, end } }

// The vectors hold just this group's entries.
pub fn Watch.observe(edit self, answer: [F64], residual: [F64], context: Context) -> GroupReport {
  answer_norms = measure(answer)
  residual_norms = measure(residual)
  miss = @group.tolerance.norm.of(residual_norms)
  is_finite =
    answer_norms.has_finite_entries() and residual_norms.has_finite_entries() and miss.is_finite()

  has_grown = @has_grown_too_much(miss, context)

  // An infinite first residual would make any later one look small enough.
  if is_finite and @first_miss is none { @first_miss = miss }
  limit = @group.tolerance.limit(@first_miss)

  var status = Status.blown_up, remaining: Int? = none
  if is_finite and miss <= limit {
    (status, remaining) = (:converged, 0)
  } else if is_finite and not has_grown {
    worst = residual_norms.worst else panic("an empty residual missed its tolerance")
    step = Step {
      iteration: context.iteration,
      miss,
      worst_at: worst.position,
      answer,
      answer_norms,
    }

    @history.record(step, context.options)
    status = @history.diagnose(answer_norms, context.options)
    if status == :running { remaining = @history.remaining(limit, context.options) }
  } else {
    @history = History()  // A solver that carries on will have started again from somewhere else.
  }

  GroupReport {
    name: @group.name,
    status,
    answer: answer_norms,
    residual: residual_norms,
    miss,
    limit,
    remaining,
  }
}

fn Watch.has_grown_too_much(self, miss: F64, context: Context) -> Bool {
  @first_miss is not none
    and miss / context.options.max_growth > max(context.baseline, @group.tolerance.absolute)
}
