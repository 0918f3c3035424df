import random
import sim
import ./estimates { fit_in_full }
import ./samples { LogSample }

fn is_within_a_unit(x: F64) -> Bool { (F64(rough_log(x)) * unit).is_near(x.ln(), unit) }

test "a rough logarithm is within a unit of the true one" (x: F64) {
  if x != 0.0 and x.is_finite() { expect is_within_a_unit(x.abs()) }
}

test "that holds farthest from each anchor, at every scale" {
  for exponent in [-1067, -1023, -1022, -1, 0, 1, 1023] {
    for i in 0..128 {
      expect is_within_a_unit((1.0 + F64(i) / 128.0).ldexp(exponent))
      expect is_within_a_unit((1.0 + F64(i + 1) / 128.0).nextafter(0.0).ldexp(exponent))
    }
  }
}

fn estimate_after(misses: [F64], limit: F64) -> Estimate {
  var fit = RunningFit(3)
  for miss in misses { fit.add(miss) }
  fit.estimate(limit.ln())
}

test estimate_after {
  [8.0, 4.0, 2.0], 0.3      => :iterations(3)
  [1.0, 8.0, 4.0, 2.0], 0.3 => :iterations(3)
  [8.0, 4.0, 2.0], 0.25     => :too_close_to_call
  [2.0, 2.0, 2.0], 0.3      => :too_close_to_call
  [2.0, 4.0, 8.0], 0.3      => :no_estimate
}

// The running sums, beside the samples that a full fit needs.
type BothFits { span: Size, fit: RunningFit, samples: List<LogSample> = [] }

fn BothFits.new(span: Size) -> BothFits { BothFits { span, fit: RunningFit(span) } }

fn BothFits.fitted(self) -> [LogSample] { @samples.last_items(@span) }

fn BothFits.add(edit self, miss: F64) {
  @fit.add(miss)
  @samples.push(LogSample { log_norms: [miss.ln(); 3] })
}

fn BothFits.clear(edit self) {
  @fit.clear()
  @samples.clear()
}

// Returns whether the running sums gave an answer. It only has leeway in a fit of half a window of
// 130, or more.
fn BothFits.compare(self, log_limit: F64) -> Bool {
  estimate = @fit.estimate(log_limit)
  if estimate == :too_close_to_call { return false }
  match (estimate, @in_full(log_limit)) {
    (:iterations(found), some(count)) if count > 100_000 and @fitted().size >= 130 / 2 =>
      expect (found - count).abs() <= count / 100_000
    (_, some(count)) => expect estimate == :iterations(count)
    (_, none) => expect estimate == :no_estimate
  }

  true
}

fn BothFits.in_full(self, log_limit: F64) -> Int? { fit_in_full(@fitted(), :l2, log_limit) }

// An error only shows where the estimate is about to change, so this closes in on such a limit.
fn BothFits.compare_near_step(self, count: Int) {
  latest = @samples[@samples.size - 1].log_norms[0]
  _ = @compare(latest - 1.0)
  roughly = @in_full(latest - 1e3) else return
  far = 1e18 / F64(roughly)
  rate = far / F64(@in_full(latest - far) else panic("a falling line has no estimate"))
  distance = rate * F64(count)
  for digits in 1..50 by 2 {
    for sign in [-1.0, 1.0] {
      _ = @compare(latest - distance * (1.0 + sign.ldexp(-digits)))
    }
  }
}

test "at any span, the running sums agree with the full fit right up to each step" (seed: u32) {
  set_time_limit(120s)
  var rng = random.new(Int(seed))
  span =
    sim.one_of([2 + rng.below(40), 2 + rng.below(40), 2 + rng.below(1023), 1024 + rng.below(9000)])
  rate = sim.one_of([0.0, 1e-12, 1e-11, 1e-8, 1e-5, 0.01, 0.3, -0.01])
  jitter = sim.one_of([0.0, 1e-9, 0.5, 1500.0])
  top = sim.one_of([709.0, 0.0, -700.0])
  var both = BothFits(span)
  for k in 0..3 * span {
    if rng.below(4 * span) == 0 { both.clear() }
    miss = (top - rate * F64(k) + jitter * (rng.float() - 0.5)).exp()
    both.add(miss.clamp(5e-324, F64.max_value()))
    if rng.below(span) < 3 {
      both.compare_near_step(sim.one_of([1, 30, 1000, 100_000, 111_112, 1_000_000]))
    }
  }
}

test "the running sums answer for a fall across every float" {
  span = each(1024, 100_000)
  var both = BothFits(span)
  for k in 0..2 * span {
    both.add(if k < 3 * span / 2 { F64.max_value() } else { 1e-323 })
  }

  expect both.compare(5e-324.ln()) and both.compare(-2000.0)
}
