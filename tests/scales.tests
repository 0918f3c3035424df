// What a group's scale does and doesn't change, in examples and then on drawn solves whose groups
// have different units.

import convergence { Group, Monitor, Norm, Options, Report, SetupError, Status, Tolerance }
import sim
import ../test/checks { check_same }
import ./helpers { changes, group }
import ./plain { CheckedMonitor }

fn steel_monitor(strain: F64? = none, stress: F64? = none) -> Monitor {
  Monitor([
    Group { ..group("strain", absolute: 1e-9), scale: strain },
    Group { ..group("stress", absolute: 1.0), scale: stress },
  ])
}

// The stress's equation starts exact, and misses by 2e8 Pa once the strain has moved.
fn stretch_steel(take monitor: Monitor) -> List<Report> {
  var strain = 0.0, stress = 0.0
  List.filled_by(3, _ => {
    residual = [1e-3 - strain, 2e11 * strain - stress]
    report = monitor.observe([strain, stress], residual)
    strain += residual[0]
    stress += residual[1]
    report
  })
}

// Powers of two make exact ties with the greatest growth common.
const sizes = [0.0, 0.0, 0.25, 1.0, 1.0, 4.0, 16.0, 64.0, 1024.0]

// A group of two variables, whose residuals are multiples of `unit`.
data Field { group: Group, unit: F64 }

fn any_field(name: Str) -> Field {
  unit = 1.0.ldexp(sim.one_of([0, 0, -40, 40, -400, 400]))
  tolerance = Tolerance {
    absolute: unit * sim.one_of([0.0, 0.25, 4.0]),
    relative: sim.one_of([0.0, 0.5, 16.0]),
    norm: sim.one_of(Norm.all),
  }

  scale = sim.one_of([none, some(unit * sim.one_of(sizes))])
  Field { group: Group { name, size: 2, tolerance, scale }, unit }
}

fn any_fields(count: Size) -> List<Field> { List.filled_by(count, i => any_field("group {i}")) }

fn any_options() -> Options {
  Options { window: 5, max_growth: sim.one_of([1.0, 4.0, 16.0, 16.0, F64.infinity()]) }
}

fn any_entry(unit: F64) -> F64 {
  if Sim.below(40) > 0 { return unit * sim.one_of(sizes) }
  sim.one_of([F64.nan(), F64.infinity(), -F64.infinity()])
}

fn any_vector(fields: [Field]) -> List<F64> {
  List.filled_by(2 * fields.size, i => any_entry(fields[i / 2].unit))
}

test "a scale has to be finite and not negative" {
  bad = each(-1.0, -5e-324, F64.infinity(), -F64.infinity(), F64.nan())
  expect steel_monitor(stress: bad) fails :bad_scale("stress")
  expect steel_monitor(stress: each(0.0, -0.0, 5e-324, F64.max_value())) succeeds
  expect "{SetupError.bad_scale("stress")}" == "the scale of stress must be finite and not negative"
}

// This is what a scale is for.
test "a group that starts exact has blown up when disturbed, if its units are far smaller" {
  (max_growth, status) = each((1e8, Status.blown_up), (1e12, Status.running))
  var monitor = Monitor([group("strain", absolute: 1e-9), group("stress", absolute: 1.0)], Options {
    max_growth,
  })

  _ = monitor.observe([0.0; 2], [1e-3, 0.0])
  expect monitor.observe([1e-3, 0.0], [0.0, 2e8]).status == status
}

test "a healthy solve in mixed units converges if the group that's disturbed has a scale" {
  expect changes(stretch_steel(steel_monitor(stress: 1e8))) == [(0, :running), (2, :converged)]
}

test "a group with no scale doesn't go by another group's scale" {
  seen = stretch_steel(steel_monitor(strain: each(none, some(1e9))))
  expect seen[1].status == :blown_up and seen[1].lagging == "stress"
}

test "a group with no scale still goes by the first residual of one that has a scale" {
  var monitor = steel_monitor(stress: 1.0)
  for residual in [[1e-3, 2e8], [1e6, 1e8]] {
    expect monitor.observe([1.0; 2], residual).groups.all(each => each.status == :running)
  }
}

test "a scale, even of zero, keeps another group's large residual from hiding growth" {
  (scale, reported) = each((some(0.0), 27), (some(1.0), 37), (none, 65))
  var monitor = steel_monitor(strain: scale)
  seen = List.filled_by(70, k => monitor.observe([1.0; 2], [1e-3 * 2.0.powi(k), 2e8 * 0.5.powi(k)]))
  expect changes(seen) == [(0, :running), (reported, :blown_up)]
  expect seen[reported].lagging == "strain"
}

test "growth is measured from the largest of a group's scale, first residual and `absolute`" {
  (absolute, misses, first) = each(
    (1e-6, [1.0, 4096.0, 4097.0], Status.running),
    (1e-6, [8.0, 8192.0, 8193.0], Status.running),
    (16.0, [1.0, 16384.0, 16385.0], Status.converged),
  )

  scaled = Group { ..group("x", absolute: absolute), scale: 4.0 }
  var monitor = Monitor([scaled], Options { max_growth: 1024.0 })
  expect misses.map(miss => monitor.observe([1.0], [miss]).status) == [first, :running, :blown_up]
}

test "a scale changes no limit, and doesn't excuse a NaN" {
  tolerance = Tolerance { relative: 1e-6 }
  var monitor = Monitor([Group { name: "x", size: 1, tolerance, scale: 1e8 }])
  seen = [0.0, 1.0, F64.nan()].map(miss => monitor.observe([1.0], [miss]))
  expect seen.map(report => report.status) == [:converged, :running, :blown_up]
  expect seen.all(report => report.groups[0].limit == 0.0)
}

test "a group with a scale can't have grown at its first finite iteration" {
  var monitor = Monitor([Group { ..group("x"), scale: 1.0 }])
  statuses = [F64.infinity(), 1e20, 1e27, 1e29].map(miss => monitor.observe([1.0], [miss]).status)
  expect statuses == [:blown_up, :running, :running, :blown_up]
}

test "groups with and without scales blow up when the plain monitor says so" (extra: u8) {
  fields = any_fields(1 + Int(extra) % 4)
  var monitor = CheckedMonitor(fields.map(field => field.group), any_options())
  for _ in 0..20 { _ = monitor.observe(any_vector(fields), any_vector(fields)) }
}

test "a group with a scale gets the report that it would get alone" (extra: u8) {
  var fields = any_fields(2 + Int(extra) % 3)
  (at, options) = (Sim.below(fields.size), any_options())
  fields[at].group.scale = fields[at].unit * sim.one_of(sizes)

  var monitor = Monitor(fields.map(field => field.group), options)
  var alone = Monitor([fields[at].group], options)
  for _ in 0..20 {
    (answer, residual) = (any_vector(fields), any_vector(fields))
    found = monitor.observe(answer, residual).groups[at]
    var expected = copy alone.observe(answer[2 * at..][..2], residual[2 * at..][..2]).groups[0]
    expected.answer_worst_at = expected.answer_worst_at.map(position => 2 * at + position)
    expected.residual_worst_at = expected.residual_worst_at.map(position => 2 * at + position)

    check_same(found, expected)
  }
}

test "a scale changes no other group's report, no limit or norm, and no convergence" (extra: u8) {
  fields = any_fields(1 + Int(extra) % 4)
  (at, options) = (Sim.below(fields.size), any_options())
  var groups = fields.map(field => field.group)
  groups[at].scale = none
  var unscaled = Monitor(groups, options)
  groups[at].scale = sim.one_of([fields[at].unit * sim.one_of(sizes), F64.max_value()])
  var scaled = Monitor(groups, options)

  for _ in 0..20 {
    (answer, residual) = (any_vector(fields), any_vector(fields))
    (found, expected) = (scaled.observe(answer, residual), unscaled.observe(answer, residual))
    expect (found.status == :converged) == (expected.status == :converged)
    if (answer + residual).any(x => not x.is_finite()) { expect found.status == :blown_up }

    // Only the group's own status and estimate may differ.
    var groups_found = copy found.groups
    groups_found[at].status = expected.groups[at].status
    groups_found[at].remaining = expected.groups[at].remaining
    check_same(groups_found, expected.groups)
  }
}
