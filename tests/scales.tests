// What a group's scale does and doesn't change, on drawn solves whose groups have different units.

import convergence { Group, Monitor, Norm, Options, Tolerance }
import sim
import ../test/checks { check_same }
import ./plain { CheckedMonitor }

// Powers of two make exact ties with the greatest growth common.
const sizes = [0.0, 0.0, 0.25, 1.0, 1.0, 4.0, 16.0, 64.0, 1024.0]

// A group of two variables, whose residuals are multiples of `unit`.
data Field { group: Group, unit: F64 }

fn any_field(name: Str) -> Field {
  unit = 1.0.ldexp(sim.one_of([0, 0, -40, 40, -400, 400]))
  tolerance = Tolerance {
    absolute: unit * sim.one_of([0.0, 0.25, 4.0]),
    relative: sim.one_of([0.0, 0.5, 16.0]),
    norm: sim.one_of(Norm.all),
  }

  scale = sim.one_of([none, some(unit * sim.one_of(sizes))])
  Field { group: Group { name, size: 2, tolerance, scale }, unit }
}

fn any_fields(count: Size) -> List<Field> { List.filled_by(count, i => any_field("group {i}")) }

fn any_options() -> Options {
  Options { window: 5, max_growth: sim.one_of([1.0, 4.0, 16.0, 16.0, F64.infinity()]) }
}

fn any_entry(unit: F64) -> F64 {
  if Sim.below(40) > 0 { return unit * sim.one_of(sizes) }
  sim.one_of([F64.nan(), F64.infinity(), -F64.infinity()])
}

fn any_vector(fields: [Field]) -> List<F64> {
  List.filled_by(2 * fields.size, i => any_entry(fields[i / 2].unit))
}

test "groups with and without scales blow up when the plain monitor says so" (extra: u8) {
  fields = any_fields(1 + Int(extra) % 4)
  var monitor = CheckedMonitor(fields.map(field => field.group), any_options())
  for _ in 0..20 { _ = monitor.observe(any_vector(fields), any_vector(fields)) }
}

test "a group with a scale gets the report that it would get alone" (extra: u8) {
  var fields = any_fields(2 + Int(extra) % 3)
  (at, options) = (Sim.below(fields.size), any_options())
  fields[at].group.scale = fields[at].unit * sim.one_of(sizes)

  var monitor = Monitor(fields.map(field => field.group), options)
  var alone = Monitor([fields[at].group], options)
  for _ in 0..20 {
    (answer, residual) = (any_vector(fields), any_vector(fields))
    found = monitor.observe(answer, residual).groups[at]
    var expected = copy alone.observe(answer[2 * at..][..2], residual[2 * at..][..2]).groups[0]
    expected.answer_worst_at = expected.answer_worst_at.map(position => 2 * at + position)
    expected.residual_worst_at = expected.residual_worst_at.map(position => 2 * at + position)

    check_same(found, expected)
  }
}

test "a scale changes no other group's report, no limit or norm, and no convergence" (extra: u8) {
  fields = any_fields(1 + Int(extra) % 4)
  (at, options) = (Sim.below(fields.size), any_options())
  var groups = fields.map(field => field.group)
  groups[at].scale = none
  var unscaled = Monitor(groups, options)
  groups[at].scale = sim.one_of([fields[at].unit * sim.one_of(sizes), F64.max_value()])
  var scaled = Monitor(groups, options)

  for _ in 0..20 {
    (answer, residual) = (any_vector(fields), any_vector(fields))
    (found, expected) = (scaled.observe(answer, residual), unscaled.observe(answer, residual))
    expect (found.status == :converged) == (expected.status == :converged)
    if (answer + residual).any(x => not x.is_finite()) { expect found.status == :blown_up }

    // Only the group's own status and estimate may differ.
    var groups_found = copy found.groups
    groups_found[at].status = expected.groups[at].status
    groups_found[at].remaining = expected.groups[at].remaining
    check_same(groups_found, expected.groups)
  }
}
