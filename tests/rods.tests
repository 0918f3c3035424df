// A heated rod whose ends are held at zero, for the tests that run a real solver.

// How far the heat in cell `i` is from balancing what it passes to its neighbors.
pub fn rod_residual(x: [F64], i: Int, heat: F64) -> F64 {
  heat - 2.0 * x[i] + (x.get(i - 1) else 0.0) + (x.get(i + 1) else 0.0)
}

pub fn rod_residuals(x: [F64], heat: [F64]) -> List<F64> {
  List.filled_by(x.size, i => rod_residual(x, i, heat[i]))
}

// The rod's matrix has 2 on its diagonal and -1 on each side.
pub fn rod_times(x: [F64]) -> List<F64> { List.filled_by(x.size, i => -rod_residual(x, i, 0.0)) }

pub fn jacobi_step(edit x: [F64], residual: [F64], weight: F64 = 1.0) {
  for i, miss in residual { x[i] += weight * miss / 2.0 }
}
