test "the four runs end in the four ways" {
  endings = runs.map(run => solve(run.step, run.heat_tolerance, _ => {}))
  expect endings.map(report => report.status) == [:converged, :stalled, :oscillating, :blown_up]
  expect endings[1].lagging == "temperature" and endings[2].lagging == "moisture"
}
