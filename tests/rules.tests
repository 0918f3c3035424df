// The rules in NOTES.md, tried on generated solves. The model shares nothing with the package.

import convergence { Group, Monitor, Norm, Options, Tolerance }
import sim

// Three-four-five triangles and zeros make exact ties with the tolerances common.
const ordinary = [0.0, 0.0, 0.0, -0.0, 0.25, -1.0, 3.0, -4.0]

fn any_value() -> F64 {
  if Sim.below(40) > 0 { return sim.one_of(ordinary) }
  sim.one_of([F64.nan(), F64.infinity(), -F64.infinity()])
}

fn any_group(name: Str) -> Group {
  absolute = sim.one_of([0.0, 1.0, 5.0, 7.0])
  tolerance = Tolerance {
    absolute,
    relative: sim.one_of([0.0, 0.5, 1.0]),
    norm: sim.one_of(Norm.all),
  }

  Group { name, size: Sim.below(4), tolerance }
}

fn plain_norm(norm: Norm, xs: [F64]) -> F64 {
  var total = 0.0
  for x in xs {
    total = match norm {
      :l1 => total + x.abs()
      :l2 => total + x * x
      :max => max(total, x.abs())
    }
  }

  if norm == :l2 { total.sqrt() } else { total }
}

test "the monitor agrees with a plain test for convergence" (group_count: u8) {
  groups = List.filled_by(1 + Int(group_count) % 3, i => any_group("group {i}"))
  size = groups.sum(group => group.size)
  var monitor = Monitor(groups, Options { window: 4 }), firsts = Map<Text, F64>()
  for _ in 0..20 {
    answer = List.filled_by(size, _ => any_value())
    residual = List.filled_by(size, _ => any_value())

    var missing = List<Text>(), end = 0
    for group in groups {
      start = end
      end += group.size
      values = answer[start..end] + residual[start..end]
      if values.all(x => x.is_finite()) {
        miss = plain_norm(group.tolerance.norm, residual[start..end])
        first = firsts.get_or_insert(group.name, miss)
        if miss <= group.tolerance.absolute or miss <= group.tolerance.relative * first { continue }
      }

      missing.push(group.name)
    }

    report = monitor.observe(answer, residual)
    expect (report.status == :converged) == missing.is_empty()
    expect if report.lagging is some(name) { missing.has(name) } else { missing.is_empty() }
    if (answer + residual).any(x => not x.is_finite()) { expect report.status == :blown_up }
  }
}

test "any floats get a report, which only says converged if they're finite" (
  points: List<(F64, F64, F64)>,
) {
  tolerance = Tolerance { absolute: 1e-300, relative: 1e-9 }
  var monitor = Monitor([Group { name: "x", size: 2, tolerance }], Options { window: 4 })
  for (a, b, c) in points {
    report = monitor.observe([a, b], [b, c])
    expect report.status == :blown_up or [a, b, c].all(x => x.is_finite())
    expect (report.remaining == 0) == (report.status == :converged)
  }
}

test "a residual that keeps falling is never stopped, whatever the answer does" (extra: u8) {
  group = Group { name: "x", size: 1, tolerance: Tolerance {} }
  var monitor = Monitor([group], Options { window: 4 + Int(extra) % 60 }), miss = 1e100
  for _ in 0..100 {
    expect monitor.observe([sim.one_of(ordinary)], [miss]).status == :running
    miss *= sim.one_of([0.999, -0.999, 0.9, -0.01])
  }
}
