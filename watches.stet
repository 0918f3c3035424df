// Judges one group at each iteration.

import ./groups { Group }
import ./norms { measure }
import ./options { Options }
import ./reports { GroupReport, Status }

// One group, where its variables are, and what's remembered about it.
pub type Watch {
  pub readonly group: Group,
  pub readonly start: Size,
  pub readonly end: Size,
  pub readonly first_miss: F64? = none,
}

pub fn Watch.new(take group: Group, start: Size, end: Size) -> Watch { Watch { group, start, end } }

// The vectors hold just this group's entries. Growth is measured from `baseline`.
pub fn Watch.observe(
  edit self,
  answer: [F64],
  residual: [F64],
  baseline: F64,
  options: Options,
) -> GroupReport {
  answer_norms = measure(answer)
  residual_norms = measure(residual)
  miss = @group.tolerance.norm.of(residual_norms)
  is_finite =
    answer_norms.has_finite_entries() and residual_norms.has_finite_entries() and miss.is_finite()

  // An infinite first residual would make any later one look small enough.
  is_first = is_finite and @first_miss is none
  if is_first { @first_miss = miss }
  limit = @group.tolerance.limit(@first_miss)

  status: Status = if not is_finite {
    :blown_up
  } else if miss <= limit {
    :converged
  } else if not is_first and miss / options.max_growth > max(baseline, @group.tolerance.absolute) {
    :blown_up
  } else {
    :running
  }

  GroupReport {
    name: @group.name,
    status,
    answer: answer_norms,
    residual: residual_norms,
    miss,
    limit,
  }
}
