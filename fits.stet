// Estimates the iterations that remain in constant time, from running sums of rough logarithms.
// It only answers when its error is too small to change the answer of a full least-squares fit.

import ./rings { Ring }
import ./trends { least_rate }

// A logarithm in units of 2^-32. Whole numbers can be taken out of a sum without leaving an error.
type RoughLog = Int where -largest_log <= it <= largest_log

// No float has a logarithm beyond 745 either way.
const largest_log = 1024 << 32

const unit = 1.0.ldexp(-32)

// In units. A rough logarithm is off by less than 2, and the full fit's rounding is worth less than
// 1 in each of its samples. The rest covers the rounding here.
const log_error = 4.0

// Within this limit the sums fit in an Int, and the full fit rounds as little as was just said.
const most_samples = 1024

// A line through the residuals of the last `size` iterations, which is at most `span`.
pub type Fit {
  span: Size,
  pub readonly size: Size = 0,
  logs: Ring<RoughLog>,
  total: Int = 0,
  moment: Int = 0,  // Each logarithm is weighted by twice its distance from the middle.
}
  claim @logs.capacity == @span and (@span > most_samples or @logs.size() == @size)
  // However long a solve runs, the sums are exactly those of the logarithms in the span.
  claim @total == @logs.in_order().sum() and @moment == moment_of(@logs.in_order())

pub fn Fit.new(span: Size) -> Fit {
  proved require span > 0

  Fit { span, logs: Ring.new(span) }
}

pub inline fn Fit.clear(edit self) {
  @logs.clear()
  (@size, @total, @moment) = (0, 0, 0)
}

pub inline fn Fit.add(edit self, miss: F64) {
  claim never panics

  @size = min(@size + 1, @span)
  if @span > most_samples { return }

  count = @logs.size()
  log = rough_log(miss)
  spec all = @logs.in_order() + [log]
  proof moment_gains(@logs.in_order(), log)
  proof moment_loses(all)
  proof sums_fit(@logs.in_order())
  proof sums_fit(all)
  proof sums_fit(all[1..])
  prove count == 0 or all[1..] == @logs.in_order()[1..] + [log]

  @moment += count * log - @total
  @total += log
  if count == @span {
    oldest = @logs.aged(count - 1)
    @total -= oldest
    @moment += count * oldest - @total
  }

  @logs.push(log)
}

pub type Estimate = iterations(Int) | no_estimate | too_close_to_call

// How long the line takes to fall from the latest residual to the limit.
pub inline fn Fit.estimate(self, log_limit: F64) -> Estimate {
  claim if result is :iterations(needed) { 1 <= needed <= 1 << 53 }

  if log_limit == -F64.infinity() { return :no_estimate }
  if @size < 2 { return :no_estimate }
  if @span > most_samples { return :too_close_to_call }

  // The line falls by `fall / spread` units in each iteration.
  count = F64(@logs.size())
  fall = -F64(@moment)
  spread = count * (count * count - 1.0) * (1.0 / 6.0)
  fall_error = count * count * (log_error / 2.0)
  least_fall = spread * (least_rate / unit)
  if fall + fall_error < least_fall { return :no_estimate }

  distance = F64(@logs.aged(0)) - log_limit * (1.0 / unit)
  guess = (distance * spread / fall).ceil()
  is_sure = fall - fall_error > least_fall
    and 1.0 <= guess < 1e15
    and (guess - 1.0) * (fall + fall_error) < (distance - log_error) * spread
    and (distance + log_error) * spread < guess * (fall - fall_error)
  if is_sure and guess.to_int() is some(whole) { :iterations(whole) } else { :too_close_to_call }
}

// The range from 1 to 2 is cut into 128 intervals, and each has an anchor at its middle.
type Anchor { inverse: F64, log: F64 }

const anchors: [Anchor; 128] = make_anchors()
const log_of_two = 2.0.ln()

fn make_anchors() -> [Anchor; 128] {
  var all = [Anchor { inverse: 0.0, log: 0.0 }; 128]
  for i in 0..128 {
    middle = 1.0 + (F64(i) + 0.5) / 128.0
    all[i] = Anchor { inverse: 1.0 / middle, log: middle.ln() }
  }

  all
}

// Adding this to a logarithm leaves a float whose last 43 bits are its units, with their sign.
const rounder = 1.5.ldexp(20)

// For a positive, finite number.
inline fn rough_log(x: F64) -> RoughLog {
  log = if x >= F64.smallest_normal() { log_from_anchor(x) } else { x.ln() }
  Int.wrap((log + rounder).bits() <<% 21) >> 21
}

// The number is within 2^-8 of an anchor, so three terms of the series are good to 2^-34.
inline fn log_from_anchor(x: F64) -> F64 {
  bits = x.bits()
  exponent = Int(bits >> 52) - 1023
  fraction = bits & ((1 << 52) - 1)
  anchor = anchors[Int(fraction >> 45)]
  excess = F64.from_bits(fraction | 1.0.bits()) * anchor.inverse - 1.0
  (F64(exponent) * log_of_two + anchor.log + excess)
    + excess * excess * (excess * (1.0 / 3.0) - 0.5)
}

// The middle is at (size - 1) / 2.
spec fn moment_of(logs: [RoughLog]) -> Int {
  opaque

  2 * weighted_by_position(logs) - (logs.size - 1) * logs.sum()
}

spec fn weighted_by_position(logs: [RoughLog]) -> Int {
  last = logs.last() else return 0
  weighted_by_position(logs[..logs.size - 1]) + (logs.size - 1) * last
}

proof fn moment_gains(logs: [RoughLog], log: RoughLog) {
  claim moment_of(logs + [log]) == moment_of(logs) + logs.size * log - logs.sum()
}

proof fn moment_loses(logs: [RoughLog]) {
  require logs.size > 0
  claim weighted_by_position(logs[1..]) == weighted_by_position(logs) - logs[1..].sum()
  claim moment_of(logs[1..]) == moment_of(logs) + (logs.size - 1) * logs[0] - logs[1..].sum()

  if logs.size > 1 { moment_loses(logs[..logs.size - 1]) }
}

proof fn sums_fit(logs: [RoughLog]) {
  require logs.size <= most_samples + 1
  claim logs.sum().abs() <= logs.size * largest_log
  claim moment_of(logs).abs() <= logs.size * (logs.size - 1) * largest_log
  claim moment_of(logs).abs() <= (most_samples + 1) * most_samples * largest_log

  if logs.last() is some(last) {
    rest = logs[..logs.size - 1]
    sums_fit(rest)
    moment_gains(rest, last)
    prove logs == rest + [last]
  }
}
