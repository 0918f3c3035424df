// What the monitor says about an iteration.

import ./norms { Norms }

// Up to `blown_up`, each is graver than the one before. The last is only for the whole solve.
pub type Status = converged | running | stalled | oscillating | blown_up | out_of_iterations

pub data GroupReport {
  name: Text,
  status: Status,
  answer: Norms,  // Positions here and in `residual` count from the group's first variable.
  residual: Norms,
  // Where the two worst entries are in the whole vectors. An empty group has none.
  answer_worst_at: Size?,
  residual_worst_at: Size?,
  miss: F64,   // The residual, in the norm that the group's tolerance names.
  limit: F64,  // The largest `miss` that meets that tolerance.
  // An estimate of the iterations still needed. It's 0 once converged, and none if the residual
  // isn't heading for its limit.
  remaining: Int?,
}

pub spec fn GroupReport.has_fitting_estimate(self) -> Bool {
  match @status {
    :converged => @remaining == 0
    :running => 1 <= (@remaining else 1) <= 1 << 53  // A JavaScript caller can hold it.
    :stalled | :oscillating | :blown_up => @remaining is none
    :out_of_iterations => false
  }
}

pub data Report {
  iteration: Int,   // How many iterations came before this one.
  status: Status,   // The lagging group's, `converged` if there's none, or `out_of_iterations`.
  lagging: Text?,   // The name of the group that's worst off.
  remaining: Int?,  // The lagging group's estimate, or 0 if there's none.
  groups: List<GroupReport>,
}

// The whole has converged only if every group has. Otherwise no group is worse off than the lagging
// one, whose estimate it takes, and whose status too unless it's out of iterations.
pub spec fn Report.is_consistent(self) -> Bool {
  (@status == :converged) == (every group in @groups { group.status == :converged })
    and (@status == :converged) == (@lagging is none)
    and (@status != :converged or @remaining == 0)
    and (@lagging is none or any worst in @groups {
      @lagging == worst.name
        and (@status == worst.status or @status == :out_of_iterations)
        and @remaining == worst.remaining
        and every group in @groups { group.is_no_worse_than(worst.status, worst.remaining) }
    })
}

// Its status is no graver. If that's the same, its estimate is no longer, and none is the longest.
spec fn GroupReport.is_no_worse_than(self, status: Status, remaining: Int?) -> Bool {
  if @status == status {
    most = remaining else return true
    status == :converged or (@remaining is some(count) and count <= most)
  } else {
    Int(@status) < Int(status)
  }
}

// How the whole solve's status follows from its groups' and from the limit on iterations.
pub spec fn Report.ends_rightly(self, max_iterations: Int?) -> Bool {
  is_at_limit = max_iterations is some(limit) and @iteration >= limit

  // Nothing hides a group's blow-up, whatever its reason, and nothing else is called one.
  (@status == :blown_up) == (any group in @groups { group.status == :blown_up })
    // From the limit on, a solve is out of iterations unless it has converged or blown up.
    and (@status == :out_of_iterations)
      == (is_at_limit and @status != :converged and @status != :blown_up)
    // A solver that carries on past a stall or a swing is still stopped by its limit.
    and not (is_at_limit and @status is :running | :stalled | :oscillating)
}

// This alone decides how a solve ends.
pub inline fn summarize(
  iteration: Int,
  take groups: List<GroupReport>,
  max_iterations: Int?,
) -> Report {
  proved require every group in groups { group.status != :out_of_iterations }
  claim identical(result.groups, old groups) and result.iteration == iteration
  claim result.is_consistent() and result.ends_rightly(max_iterations)
  claim result.status is :converged | :out_of_iterations
    or any group in result.groups { group.status == result.status }

  at = find_lagging(groups)
    else return Report { iteration, status: :converged, lagging: none, remaining: 0, groups }

  // The limit on iterations doesn't hide convergence or a blow-up.
  (worst, remaining) = (groups[at].status, groups[at].remaining)
  is_at_limit = max_iterations is some(limit) and iteration >= limit
  status = if is_at_limit and worst != :blown_up { Status.out_of_iterations } else { worst }
  Report { iteration, status, lagging: groups[at].name, remaining, groups }
}

// Of groups that are equally badly off, the first is chosen.
inline fn find_lagging(groups: [GroupReport]) -> Size? {
  claim (result is none) == every group in groups { group.status == :converged }
  claim if result is some(at) {
    at < groups.size and every group in groups {
      group.is_no_worse_than(groups[at].status, groups[at].remaining)
    }
  }

  var lagging: Size? = none
  for at, group in groups {
    if group.status == :converged { continue }
    if lagging is some(other) and not group.is_behind(groups[other]) { continue }
    lagging = at
  }

  lagging
}

fn GroupReport.is_behind(self, other: GroupReport) -> Bool {
  if @status != other.status { return severity(@status) > severity(other.status) }
  match (@remaining, other.remaining) {
    (some(mine), some(theirs)) if mine != theirs => mine > theirs
    (none, some(_)) => true
    (some(_), none) => false
    else => @shortfall() > other.shortfall()
  }
}

table severity(status: Status) -> Int {
  :converged         => 0
  :running           => 1
  :stalled           => 2
  :oscillating       => 3
  :blown_up          => 4
  :out_of_iterations => 5  // No group has this.
}

// How many times too large a residual is, as a power of two and a fraction. The ratio itself could
// overflow, and logarithms would round equal ratios differently. A NaN is worse than any number.
type Shortfall { is_nan: Bool = false, power: F64 = 0.0, fraction: F64 = 0.0 }

Shortfall is Ordered

fn GroupReport.shortfall(self) -> Shortfall {
  if @miss.is_nan() { return Shortfall { is_nan: true } }
  if @miss.is_finite() and @miss <= @limit { return Shortfall {} }
  if not @miss.is_finite() or @limit == 0.0 { return Shortfall { power: F64.infinity() } }

  (miss_fraction, miss_power) = @miss.frexp()
  (limit_fraction, limit_power) = @limit.frexp()
  (fraction, power) = (miss_fraction / limit_fraction).frexp()
  Shortfall { power: F64(miss_power - limit_power + power), fraction }
}
