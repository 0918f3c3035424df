// What the tests in this folder share. They use only the public interface, and each file has one
// subject. The tests of a single module, such as norms.stet, are beside that module.

import convergence { Group, Layout, Monitor, Options, Report, Status, Tolerance }

pub fn group(
  name: Str,
  size: Size = 1,
  take layout: Layout = :rest,
  absolute: F64 = 1e-6,
) -> Group {
  Group { name, size, tolerance: Tolerance { absolute }, layout }
}

pub fn monitor_with(size: Size, tolerance: Tolerance) -> Monitor {
  Monitor([Group { name: "x", size, tolerance }])
}

pub fn flow_monitor() -> Monitor {
  Monitor([group("velocity", 2, absolute: 1e-3), group("pressure", absolute: 10.0)])
}

// Shows a monitor one variable, whose answer and residual at each iteration come from `point`.
pub fn follow(
  count: Size,
  point: fn(Int) -> (F64, F64),
  options: Options = Options {},
) -> List<Report> {
  var monitor = Monitor([group("x")], options)
  List.filled_by(count, k => {
    (answer, residual) = point(k)
    monitor.observe([answer], [residual])
  })
}

// Each run of equal statuses, as the iteration that began it.
pub fn changes(seen: [Report]) -> List<(Int, Status)> {
  var runs = seen.map(report => (report.iteration, report.status))
  runs.dedup_by(run => run.1)
  runs
}
