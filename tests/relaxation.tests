// Heat spreads slowly, so one norm of the residual can stay level for a long time while the solve
// is healthy.

import convergence { Group, Options, Status, Tolerance }
import ./plain { CheckedMonitor }
import ./rods { jacobi_step, rod_residual }

// The first iteration that isn't `running`, and its status. Every variable begins at `start`.
fn first_stop(
  groups: [Group],
  residual_at: fn([F64], Int) -> F64,
  step: fn(edit List<F64>, [F64]),
  options: Options = Options {},
  start: F64 = 0.0,
) -> (Int, Status) {
  var monitor = CheckedMonitor(groups, options)
  var x = List.filled(groups.sum(group => group.size), start)
  for _ in 0..20_000 {
    residual = List.filled_by(x.size, i => residual_at(x, i))
    report = monitor.observe(x, residual)
    if report.status != :running { return (report.iteration, report.status) }
    step(edit x, residual)
  }

  panic("the monitor never stopped the relaxation")
}

const side = 64

fn plate_residual(x: [F64], i: Int) -> F64 {
  left = if i % side > 0 { x[i - 1] } else { 0.0 }
  right = if i % side < side - 1 { x[i + 1] } else { 0.0 }
  1.0 - 4.0 * x[i] + left + right + (x.get(i - side) else 0.0) + (x.get(i + side) else 0.0)
}

test "Gauss-Seidel on a plate isn't stopped while its largest entry is level" {
  set_time_limit(120s)
  tolerance = Tolerance { relative: 1e-2, norm: :max }
  plate = Group { name: "plate", size: side * side, tolerance }
  stop = first_stop([plate], plate_residual, (edit x, _) => {
    for i in 0..x.size { x[i] += plate_residual(x, i) / 4.0 }
  })

  expect stop == (2179, :converged)
}

fn jacobi_on_rod(
  groups: [Group],
  heat: fn(Int) -> F64,
  weight: F64,
  options: Options = Options {},
) -> (Int, Status) {
  first_stop(
    groups,
    (x, i) => rod_residual(x, i, heat(i)),
    (edit x, residual) => jacobi_step(edit x, residual, weight),
    options,
  )
}

test "Jacobi on a rod isn't stopped while its largest entry is level" {
  rod = Group { name: "rod", size: 100, tolerance: Tolerance { relative: 1e-3, norm: :max } }
  expect jacobi_on_rod([rod], _ => 1.0, 1.0) == (14776, :converged)
}

test "Jacobi on a rod isn't stopped while its absolute sum is level" {
  rod = Group { name: "rod", size: 60, tolerance: Tolerance { relative: 1e-3, norm: :l1 } }
  expect jacobi_on_rod([rod], i => if i == 30 { 1.0 } else { 0.0 }, 1.0) == (5389, :converged)
}

test "a group that the heat reaches late isn't stopped while its Euclidean norm is level" {
  tolerance = Tolerance { absolute: 1e-4, norm: :l2 }
  halves = [Group { name: "near", size: 30, tolerance }, Group { name: "far", size: 30, tolerance }]
  expect jacobi_on_rod(halves, i => if i == 15 { 1.0 } else { 0.0 }, 0.9) == (5734, :converged)
}

test "a rod so long that all three norms look level needs a wider window or less progress" {
  set_time_limit(120s)
  rod = Group { name: "rod", size: 400, tolerance: Tolerance { relative: 0.55, norm: :l1 } }
  (options, status) = each(
    (Options {}, Status.stalled),
    (Options { window: 100 }, Status.converged),
    (Options { min_progress: 1e-4 }, Status.converged),
  )

  expect jacobi_on_rod([rod], _ => 1.0, 1.0, options).1 == status
}

// The heat has nowhere to go, so the answer climbs for ever, while the residual takes two values in
// turn. Their rounding errors grow with the answer.
test "Jacobi on a heated rod with insulated ends is stopped" {
  (size, conductivity) = (21, 401.0)
  rod = Group { name: "rod", size, tolerance: Tolerance { relative: 1e-8 } }
  diagonal = List.filled_by(size, i => conductivity * if 0 < i < size - 1 { 2.0 } else { 1.0 })
  (iteration, status) = first_stop(
    [rod],
    (x, i) => {
      heat = if i == 0 { 1.0 } else { 0.0 }
      (left, right) = (x.get(i - 1) else 0.0, x.get(i + 1) else 0.0)
      heat - diagonal[i] * x[i] + conductivity * left + conductivity * right
    },
    (edit x, residual) => {
      for i, miss in residual { x[i] += miss / diagonal[i] }
    },
    start: each(0.0, 300.0),
  )

  expect status == :stalled and iteration < 2000
}
