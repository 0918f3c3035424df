// Solves for the temperature and the moisture around a ring, four times over. The first run
// converges, and each of the others goes wrong in its own way.

import convergence { Group, Monitor, Report, Tolerance }

const cells = 16

// Each cell passes heat and moisture to its neighbors. Heat leaks out slowly and moisture quickly,
// and a warm cell dries out. The answer holds all the temperatures, and then all the moistures.
const heat_leak = 0.1
const moisture_leak = 0.5

fn residual_of(answer: [F64]) -> List<F64> {
  (temperature, moisture) = (answer[..cells], answer[cells..])
  heat_balance = List.filled_by(cells, i => {
    heater = if i == 0 { 100.0 } else { 0.0 }
    heater + inflow(temperature, i) - heat_leak * temperature[i]
  })

  moisture_balance = List.filled_by(cells, i => {
    1.0 - 0.001 * temperature[i] + inflow(moisture, i) - moisture_leak * moisture[i]
  })

  heat_balance + moisture_balance
}

fn inflow(field: [F64], i: Int) -> F64 {
  field[(i + 1) % cells] + field[(i + cells - 1) % cells] - 2.0 * field[i]
}

// Nudges each variable by `step` times its residual, until the monitor says to stop.
fn solve(step: F64, heat_tolerance: F64, show: fn(Report)) -> Report {
  var monitor = Monitor([
    Group { name: "temperature", size: cells, tolerance: Tolerance { absolute: heat_tolerance } },
    Group { name: "moisture", size: cells, tolerance: Tolerance { relative: 1e-6, norm: :max } },
  ])

  var answer = List.filled(2 * cells, 0.0)
  loop {
    residual = residual_of(answer)
    report = monitor.observe(answer, residual)
    if report.status != :running { return report }
    show(report)
    for i, miss in residual { answer[i] += step * miss }
  }
}

fn describe(report: Report) -> Text {
  var line = "{report.iteration}".pad_start(6) + "  " + report.status.name.pad_end(13)
  group = report.groups.first_where(each => report.lagging == each.name) else return line.trim_end()
  line.add("{group.name} is {(group.miss / group.limit).log10().to_fixed(1)} digits short")
  if group.residual.worst is some(worst) { line.add(", worst in cell {worst.position}") }
  if report.remaining is some(count) { line.add(", about {count} iterations to go") }
  line
}

data Run { title: Text, step: F64, heat_tolerance: F64 = 1e-6 }

const runs: List<Run> = [
  Run { title: "A safe step", step: 0.4 },
  Run { title: "A tolerance below the rounding errors", step: 0.4, heat_tolerance: 1e-20 },
  Run { title: "A step on the edge of stability", step: 2.0 / (4.0 + moisture_leak) },
  Run { title: "A step that's far too long", step: 0.8 },
]

fn main() {
  for run in runs {
    Console.print(run.title)
    last = solve(run.step, run.heat_tolerance, report => {
      if report.iteration % 200 == 20 { Console.print(describe(report)) }
    })

    Console.print(describe(last))
  }
}
