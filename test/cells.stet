// Runs the built package on a flow solve that's stored cell by cell, and on the same solve in field
// order.

import convergence { Group, Layout, Monitor, Pattern, Report, Tolerance }
import random
import convergence/norms { Entry }
import ./checks { check, check_same }

const stride = 5
const fields = [("velocity", 0, 3), ("pressure", 3, 1), ("heat", 4, 1)]

fn positions_of(first: Int, width: Int, cells: Size) -> List<Int> {
  var positions = List<Int>()
  for cell in 0..cells {
    for k in 0..width { positions.push(stride * cell + first + k) }
  }

  positions
}

fn monitor_of(cells: Size, layout: fn(Int, Int) -> Layout) -> Monitor {
  tolerance = Tolerance { absolute: 1e-6 }
  Monitor(fields.map(((name, first, width)) => {
    Group { name, size: width * cells, tolerance, layout: layout(first, width) }
  }))
}

fn pattern_of(first: Int, width: Int) -> Layout { :pattern(Pattern { first, width, stride }) }

// Shows the same vectors to monitors with patterns, shuffled lists, and a group for all the rest.
type Comparison { monitors: List<Monitor>, plain: Monitor, field_order: List<Int> }

fn Comparison.new(cells: Size, edit rng: random.Rng) -> Comparison {
  listed = monitor_of(cells, (first, width) => {
    var positions = positions_of(first, width, cells)
    rng.shuffle(edit positions)
    :list(positions)
  })

  rest =
    monitor_of(cells, (first, width) => if first == 0 { :rest } else { pattern_of(first, width) })
  Comparison {
    monitors: [monitor_of(cells, pattern_of), listed, rest],
    plain: monitor_of(cells, (_, _) => :rest),
    field_order: fields.flat_map(((_, first, width)) => positions_of(first, width, cells)),
  }
}

fn Comparison.observe(edit self, answer: [F64], residual: [F64], what: Str) -> Report {
  order = @field_order[..]
  var expected = @plain.observe(order.map(at => answer[at]), order.map(at => residual[at]))
  for edit group in expected.groups {
    group.answer_worst_at = group.answer_worst_at.map(at => Size(order[at]))
    group.residual_worst_at = group.residual_worst_at.map(at => Size(order[at]))
  }

  for edit monitor in @monitors {
    check_same(monitor.observe(answer, residual), expected, what)
  }

  expected
}

fn compare_on(cells: Size) {
  var rng = random.new(1)
  var comparison = Comparison(cells, edit rng)
  var residual = List.filled_by(stride * cells, _ => 2.0 * rng.float() - 1.0)
  (residual[1_000_003], residual[1_249_998]) = (-2.0, 2.0)
  answer = List.filled(residual.size, 1.0)

  pressure = comparison.observe(answer, residual, "an ordinary report").groups[1]
  check(pressure.residual.worst == Entry { position: 200_000, value: -2.0 }, "the worst entry")
  check(pressure.residual_worst_at == 1_000_003, "its position in the whole vector")

  for scale in [0.0, 1e-200, 1e200, 1e307, F64.infinity(), F64.nan()] {
    _ = comparison.observe(residual, residual.map(x => x * scale), "the report times {scale}")
  }

  for last in [3.0, F64.nan()] {
    residual[residual.size - 3..].fill(last)
    _ = comparison.observe(answer, residual, "the report with {last} at the end")
  }
}

fn main() {
  compare_on(250_000)

  // Each group takes more than one batch, and its last block has less than a row.
  compare_on(1025 * 1024 + 1)
}
