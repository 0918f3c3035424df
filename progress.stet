// The terms in which claims say that a window of residuals shows progress. None of this is built,
// and it shares only `ln` with the code that it judges.

import ./groups { Norm }
import ./norms { Norms }
import ./options { Thresholds }
import ./reports { Status }

// `residuals` are those that have missed their tolerance since the last blow-up, oldest first.
pub spec fn is_fair_verdict(
  status: Status,
  residuals: [Norms],
  named: Norm,
  thresholds: Thresholds,
) -> Bool {
  opaque

  if residuals.size < thresholds.window { return status == :running }
  window = residuals[residuals.size - thresholds.window..]
  if status == :running {
    not is_stuck(window, named, thresholds)
  } else {
    not has_falling_norm(window, thresholds.log_progress)
  }
}

// The named norm is level, and none has fallen, whether by its logarithms or by a ratio. The
// prover knows nothing about `ln`, so it can't see that those two agree.
spec fn is_stuck(window: [Norms], named: Norm, thresholds: Thresholds) -> Bool {
  (every norm: Norm { are_of_positives(logs_in(window, norm)) })
    and is_level(logs_in(window, named), thresholds.log_progress)
    and not has_falling_norm(window, thresholds.log_progress)
    and not has_dropped(window, 0, thresholds)
}

pub spec fn is_level(logs: [F64], step: F64) -> Bool {
  every a in logs {
    every b in logs { a - b <= 2.0 * step }
  }
}

// In the window that begins at `start`, some newer largest entry is well below all the older ones.
pub spec fn has_dropped(residuals: [Norms], start: Int, thresholds: Thresholds) -> Bool {
  opaque

  middle = start + thresholds.window / 2
  start >= 0 and any newer in middle..residuals.size {
    every older in start..middle {
      residuals[newer].max < residuals[older].max * thresholds.kept_low
    }
  }
}

spec fn has_falling_norm(window: [Norms], step: F64) -> Bool {
  falls(logs_in(window, :l1), step)
    or falls(logs_in(window, :l2), step)
    or falls(logs_in(window, :max), step)
}

// Some newer value is well below all the older ones, or some older one is well above all the newer.
pub spec fn falls(logs: [F64], step: F64) -> Bool {
  opaque

  (older, newer) = (logs[..logs.size / 2], logs[logs.size / 2..])
  are_finite(logs)
    and ((any low in newer {
      every log in older { log - low > step }
    })
      or any high in older {
        every log in newer { high - log > step }
      })
}

pub spec fn are_finite(logs: [F64]) -> Bool {
  every log in logs { log.is_finite() }
}

// The numbers may be infinite, but not zero or NaN.
pub spec fn are_of_positives(logs: [F64]) -> Bool {
  every log in logs { log > -F64.infinity() }
}

pub spec fn logs_in(window: [Norms], norm: Norm) -> [F64] {
  window.map(residual => log_in(residual, norm))
}

pub spec fn log_in(residual: Norms, norm: Norm) -> F64 {
  opaque

  match norm {
    :l1 => residual.l1.ln()
    :l2 => residual.l2.ln()
    :max => residual.max.ln()
  }
}
