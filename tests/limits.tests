// The limit on iterations.

import convergence { Group, Monitor, Norm, Options, Status, Tolerance, WrongSize }
import sim
import ../test/checks { check_same }
import ./helpers { changes, follow, group }
import ./plain { CheckedMonitor }

fn up_to(max_iterations: Int?) -> Options { Options { max_iterations } }

test "a solve is out of iterations from its limit on, and keeps its lagging group and estimate" {
  seen = follow(7, k => (1.0, 0.5.powi(k)), up_to(5))
  expect changes(seen) == [(0, :running), (5, :out_of_iterations)]
  expect seen[5].lagging == "x" and seen[5].remaining == 15
  expect seen[6].lagging == "x" and seen[6].remaining == 14
  expect seen.all(report => report.groups[0].status == :running)
}

test "a limit that isn't reached is as good as none" {
  limit = each(some(100), some(Int.max_value()), none)
  expect changes(follow(21, k => (1.0, 0.5.powi(k)), up_to(limit)))
    == [(0, :running), (20, :converged)]
}

test "a limit of 0 ends a solve at its first guess" {
  first = follow(1, _ => (1.0, 1.0), up_to(0))[0]
  expect first.status == :out_of_iterations and first.lagging == "x" and first.remaining is none
}

test "a negative limit is refused" {
  options = Options { max_iterations: each(-1, Int.min_value()) }
  expect Monitor([group("x")], options) fails :bad_option("max_iterations")
}

test "the limit ends a solve that has stalled or is oscillating" {
  (sign, stuck) = each((1.0, Status.stalled), (-1.0, Status.oscillating))
  seen = follow(61, k => (sign.powi(k), 1.0), up_to(60))
  expect changes(seen) == [(0, :running), (49, stuck), (60, :out_of_iterations)]
  expect seen[60].lagging == "x" and seen[60].remaining is none
  expect seen[60].groups[0].status == stuck
}

test "each group keeps its own status at the limit" {
  var monitor = Monitor([group("fast"), group("slow")], up_to(25))
  seen = List.filled_by(26, k => monitor.observe([1.0; 2], [0.5.powi(k), 0.9.powi(k)]))
  expect changes(seen) == [(0, :running), (25, :out_of_iterations)]
  expect seen[25].lagging == "slow" and seen[25].remaining == 107
  expect seen[25].groups.map(each => each.status) == [:converged, :running]
}

test "a call that's refused doesn't count toward the limit" {
  var monitor = Monitor([group("x")], up_to(2))
  first = monitor.observe([1.0], [1.0])
  expect monitor.observe([1.0], [1.0, 1.0]) fails WrongSize { expected: 1, answer: 1, residual: 2 }
  seen = [first, monitor.observe([1.0], [0.5]), monitor.observe([1.0], [0.25])]
  expect seen.map(report => (report.iteration, report.status))
    == [(0, :running), (1, :running), (2, :out_of_iterations)]
}

test "the limit ends a solve whose residual jitters while its answer drifts" {
  seen = follow(1001, k => (F64(k + 1), 2.0 + F64(k * k).sin()), up_to(1000))
  expect changes(seen) == [(0, :running), (1000, :out_of_iterations)]

  // It can never converge, but its last half window happens to fall.
  expect seen[1000].remaining == 1737
}

test "convergence is still reported at the limit, and after it" {
  expect follow(1, _ => (1.0, 0.0), up_to(0))[0].status == :converged
  expect changes(follow(21, k => (1.0, 0.5.powi(k)), up_to(20)))
    == [(0, :running), (20, :converged)]
  expect changes(follow(22, k => (1.0, 0.5.powi(k % 21)), up_to(19)))
    == [(0, :running), (19, :out_of_iterations), (20, :converged), (21, :out_of_iterations)]
}

test "a NaN or an infinity is still a blow-up at the limit, and after it" {
  bad = each(F64.nan(), F64.infinity(), -F64.infinity())
  spoiled = each((bad, 1.0), (bad, 0.0), (1.0, bad))
  expect changes(follow(4, k => if k % 2 == 1 { spoiled } else { (1.0, 1.0) }, up_to(1)))
    == [(0, :running), (1, :blown_up), (2, :out_of_iterations), (3, :blown_up)]
}

test "so is a residual whose norm is infinite, but not an answer whose norm is" {
  var monitor = Monitor([group("x", 2)], up_to(0))
  expect monitor.observe([1.0; 2], [1.7e308; 2]).status == :blown_up
  expect monitor.observe([1.7e308; 2], [1.0; 2]).status == :out_of_iterations
}

test "so is a residual that has grown too much" {
  expect changes(follow(12, k => (1.0, 10.0.powi(k)), up_to(9))) == [(0, :running), (9, :blown_up)]
  expect changes(follow(10, k => (1.0, 10.0.powi(k)), up_to(5)))
    == [(0, :running), (5, :out_of_iterations), (9, :blown_up)]
  expect follow(4, k => (1.0, [1.0, 1e9, 1.0, 0.0][k]), up_to(1)).map(report => report.status)
    == [:running, :blown_up, :out_of_iterations, :converged]
}

test "one group's growth is a blow-up at the limit, whatever the others do" {
  other = each(1.0, F64.nan())
  var monitor = Monitor([group("grown"), group("other")], up_to(1))
  _ = monitor.observe([1.0; 2], [1.0; 2])
  report = monitor.observe([1.0, other], [1e9, 1.0])
  expect report.status == :blown_up and report.lagging == "grown"
  expect report.groups[0].status == :blown_up
}

// Changes about one entry in four, so that groups converge, get stuck, grow and recover.
fn disturb(edit vector: [F64]) {
  for edit x in vector {
    if not x.is_finite() or Sim.below(4) == 0 { x = sim.one_of([0.0, 0.0, 1.0, -1.0, 3.0, 100.0]) }
    if Sim.below(60) == 0 { x = sim.one_of([F64.nan(), F64.infinity(), F64.max_value()]) }
  }
}

test "on drawn solves, a limit only changes the whole status, and only once it's reached" (
  extra: u8,
) {
  groups = List.filled_by(1 + Int(extra) % 3, i => {
    tolerance = Tolerance { absolute: sim.one_of([0.0, 0.5, 2.0]), norm: sim.one_of(Norm.all) }
    Group { name: "group {i}", size: Sim.below(3), tolerance, scale: sim.one_of([none, some(1.0)]) }
  })

  (limit, options) = (Sim.below(30), Options { window: 5 + Sim.below(4), max_growth: 16.0 })
  var limited = CheckedMonitor(groups, Options { ..options, max_iterations: limit })
  var unlimited = Monitor(groups, options)
  size = groups.sum(each => each.size)
  var answer = List.filled(size, 1.0), residual = List.filled(size, 1.0)
  for k in 0..40 {
    disturb(edit answer)
    disturb(edit residual)
    var found = limited.observe(answer, residual)
    expected = unlimited.observe(answer, residual)
    if k >= limit {
      expect found.status is :out_of_iterations | :converged | :blown_up
      if found.status == :out_of_iterations { found.status = expected.status }
    }

    check_same(found, expected)
  }
}
