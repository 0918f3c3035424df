// Times a flow solve that stores three velocities, a pressure and a temperature cell by cell.

import convergence { Group, Layout, Monitor, Pattern, Tolerance }
import random
import extra/timing

const cells = 250_000
const stride = 5

fn fields(layout: fn(Pattern) -> Layout) -> List<Group> {
  [("velocity", 0, 3), ("pressure", 3, 1), ("heat", 4, 1)].map(((name, first, width)) => {
    tolerance = Tolerance { absolute: 1e-6 }
    Group { name, size: width * cells, tolerance, layout: layout(Pattern { first, width, stride }) }
  })
}

fn list_of(pattern: Pattern) -> Layout {
  width = pattern.width
  :list(List.filled_by(width * cells, i => pattern.first + i / width * stride + i % width))
}

// What a solver has to do if its groups give no layouts.
fn copy_to_field_order(vector: [F64], edit out: [F64]) {
  for cell in 0..cells {
    for k in 0..3 { out[3 * cell + k] = vector[stride * cell + k] }
    out[3 * cells + cell] = vector[stride * cell + 3]
    out[4 * cells + cell] = vector[stride * cell + 4]
  }
}

fn main() {
  var rng = random.new(1)
  answer = List.filled_by(stride * cells, _ => 2.0 * rng.float() - 1.0)
  residual = List.filled_by(stride * cells, _ => 2.0 * rng.float() - 1.0)
  var answer_copy = copy answer, residual_copy = copy residual

  var plain = Monitor(fields(_ => :rest))
  var patterned = Monitor(fields(pattern => :pattern(pattern))), listed = Monitor(fields(list_of))
  vectors = timing.inputs([(answer, residual)])
  report = timing.run(timing.Options { rounds: 50 }, (edit bench) => {
    bench.time("copying first", vectors, ((xs, misses)) => {
      copy_to_field_order(xs, edit answer_copy)
      copy_to_field_order(misses, edit residual_copy)
      plain.observe(answer_copy, residual_copy)
    })

    bench.time("patterns", vectors, ((xs, misses)) => patterned.observe(xs, misses))
    bench.time("lists", vectors, ((xs, misses)) => listed.observe(xs, misses))
  })

  Console.print(report.comparison_text("copying first"))
}
