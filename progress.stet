// The terms in which claims say that a window of residuals shows progress. None of this is built,
// and it shares only `ln` with the code that it judges.

import ./groups { Norm }
import ./norms { Norms }
import ./options { Thresholds }
import ./reports { Status }

// `residuals` are those that have missed their tolerance since the last blow-up, oldest first.
pub spec fn is_fair_verdict(status: Status, residuals: [Norms], thresholds: Thresholds) -> Bool {
  opaque

  if residuals.size < thresholds.window { return status == :running }
  window = residuals[residuals.size - thresholds.window..]
  status == :running or not has_falling_norm(window, thresholds.log_progress)
}

spec fn has_falling_norm(window: [Norms], step: F64) -> Bool {
  falls(logs_in(window, :l1), step)
    or falls(logs_in(window, :l2), step)
    or falls(logs_in(window, :max), step)
}

// Some newer value is well below all the older ones, or some older one is well above all the newer.
pub spec fn falls(logs: [F64], step: F64) -> Bool {
  opaque

  (older, newer) = (logs[..logs.size / 2], logs[logs.size / 2..])
  are_finite(logs)
    and ((any low in newer {
      every log in older { log - low > step }
    })
      or any high in older {
        every log in newer { high - log > step }
      })
}

pub spec fn are_finite(logs: [F64]) -> Bool {
  every log in logs { log.is_finite() }
}

pub spec fn logs_in(window: [Norms], norm: Norm) -> [F64] {
  window.map(residual => log_in(residual, norm))
}

pub spec fn log_in(residual: Norms, norm: Norm) -> F64 {
  opaque

  match norm {
    :l1 => residual.l1.ln()
    :l2 => residual.l2.ln()
    :max => residual.max.ln()
  }
}
