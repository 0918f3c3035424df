fn is_within_a_unit(x: F64) -> Bool { (F64(rough_log(x)) * unit).is_near(x.ln(), unit) }

test "a rough logarithm is within a unit of the true one" (x: F64) {
  if x != 0.0 and x.is_finite() { expect is_within_a_unit(x.abs()) }
}

test "that holds farthest from each anchor, at every scale" {
  for exponent in [-1067, -1023, -1022, -1, 0, 1, 1023] {
    for i in 0..128 {
      expect is_within_a_unit((1.0 + F64(i) / 128.0).ldexp(exponent))
      expect is_within_a_unit((1.0 + F64(i + 1) / 128.0).nextafter(0.0).ldexp(exponent))
    }
  }
}

fn estimate_after(misses: [F64], limit: F64) -> Estimate {
  var fit = Fit(3)
  for iteration, miss in misses { fit.add(iteration, miss) }
  fit.estimate(limit.ln())
}

test estimate_after {
  [8.0, 4.0, 2.0], 0.3      => :iterations(3)
  [1.0, 8.0, 4.0, 2.0], 0.3 => :iterations(3)
  [8.0, 4.0, 2.0], 0.25     => :too_close_to_call
  [2.0, 2.0, 2.0], 0.3      => :too_close_to_call
  [2.0, 4.0, 8.0], 0.3      => :no_estimate
}
