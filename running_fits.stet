// The shortcut for estimates.stet, which works from running sums of rough logarithms. It only
// answers when its error is too small to change the full fit's answer, or in a wide window, to move
// it by more than the leeway.

import ./estimates { exact_size, largest_estimate, least_rate, leeway }
import ./rings { Ring }

// A logarithm in units of 2^-40. Whole numbers can be taken out of a sum without leaving an error.
type RoughLog = Int where -largest_log <= it <= largest_log

// No float has a logarithm beyond 745 either way.
const largest_log = 1024 << 40

const unit = 1.0.ldexp(-40)

// In units. A rough logarithm is off by less than 2. The rest covers the rounding here, and all of
// the full fit's but that of its sums.
const log_error = 4.0

// A residual can fall by a factor of e^16 before the error has to be worked out again.
const spare_reach = 16 << 40

// The sums of this many logarithms fit in an i128. A fit whose span is wider stops answering once
// it has that many, since it then has to drop some that count.
const most_samples = (1 << 36) + 1

// A line through the latest residuals, since it was cleared and up to the size of its span.
pub type RunningFit { sums: Sums, precision: Precision = Precision {}, latest: RoughLog = 0 }

// It has as many residuals as a full fit of this size and span, unless that's more than can be
// summed.
pub spec fn RunningFit.has_last(self, size: Int, span: Int) -> Bool {
  @sums.logs.size() == min(size, most_samples) and @sums.logs.capacity == min(span, most_samples)
}

pub fn RunningFit.new(span: Size) -> RunningFit {
  proved require span > 0

  RunningFit { sums: Sums { logs: Ring.new(min(span, most_samples)) } }
}

pub inline fn RunningFit.clear(edit self) { @sums.clear() }

pub inline fn RunningFit.add(edit self, miss: F64) {
  claim never panics

  log = rough_log(miss)
  is_growing = not @sums.is_full()
  @sums.add(log)
  @latest = log
  if is_growing or not @precision.covers(log) { @precision.update(log, @sums.size()) }
}

pub type Estimate = iterations(Int) | no_estimate | too_close_to_call

// How long the line takes to fall from the latest residual to the limit.
pub inline fn RunningFit.estimate(self, log_limit: F64) -> Estimate {
  claim if result is :iterations(needed) { 1 <= needed <= largest_estimate }

  size = @sums.size()
  if size < 2 { return :no_estimate }
  if size >= most_samples { return :too_close_to_call }

  Precision { spread, moment_error, .. } = @precision
  fall = -to_float(@sums.moment)
  (slowest, fastest) = (fall - moment_error, fall + moment_error)
  level = spread * (least_rate / unit)
  if slowest <= level {
    return if fastest < level { :no_estimate } else { :too_close_to_call }
  }

  // The full fit's answer is at least `fewest`, and it's sure enough if it can't be above `most`.
  distance = F64(@latest) - log_limit * (1.0 / unit)
  fewest = ((distance - log_error) * spread / fastest).ceil()
  most = if size > exact_size { fewest + (fewest * leeway).floor() } else { fewest }
  is_sure = (distance + log_error) * spread < most * slowest
  if is_sure and fewest.to_int(1, largest_estimate) is some(whole) { return :iterations(whole) }
  if log_limit == -F64.infinity() { :no_estimate } else { :too_close_to_call }
}

type Sums {
  logs: Ring<RoughLog>,
  total: i128 = 0,
  moment: i128 = 0,  // Each logarithm is weighted by twice its distance from the middle.
}
  claim @logs.capacity <= most_samples
  // However long a solve runs, the sums are exactly those of the logarithms in the span.
  claim @total == @logs.in_order().sum() and @moment == moment_of(@logs.in_order())

fn Sums.size(self) -> Size { @logs.size() }

fn Sums.is_full(self) -> Bool { @logs.size() == @logs.capacity }

inline fn Sums.clear(edit self) {
  @logs.clear()
  (@total, @moment) = (0, 0)
}

inline fn Sums.add(edit self, log: RoughLog) {
  claim never panics

  count = @logs.size()
  spec all = @logs.in_order() + [log]
  proof moment_gains(@logs.in_order(), log)
  proof moment_loses(all)
  proof sums_fit(@logs.in_order())
  proof sums_fit(all)
  prove count == 0 or all[1..] == @logs.in_order()[1..] + [log]

  // The oldest logarithm leaves the sum as the new one joins it.
  prove count == 0 or all[1..].sum() == @total + log - @logs.in_order()[0]

  if count == @logs.capacity {
    oldest = @logs.aged(count - 1)
    total = @total + (log - oldest)
    @moment += i128(count) * (log + oldest) - @total - total
    @total = total
  } else {
    @moment += i128(count) * log - @total
    @total += log
  }

  @logs.push(log)
}

// How closely the sums give the line's slope. That depends on the number of logarithms and on their
// range, so it seldom has to be worked out again once the span is full.
type Precision {
  // Every logarithm since the fit was cleared is within `reach` of the first.
  first: RoughLog = 0,
  reach: Int = 0,
  // The line rises by `moment / spread` in each iteration, give or take `moment_error / spread`.
  spread: F64 = 0.0,
  moment_error: F64 = 0.0,
}

inline fn Precision.covers(self, log: RoughLog) -> Bool { (log - @first).abs() <= @reach }

// `log` is the latest of `count` logarithms.
inline fn Precision.update(edit self, log: RoughLog, count: Size) {
  if count == 1 { (@first, @reach) = (log, 0) }
  @reach = max(@reach, (log - @first).abs() + spare_reach)

  // The full fit rounds its sums at each sample, so its error grows with their number and range.
  size = F64(count)
  @spread = size * (size * size - 1.0) * (1.0 / 6.0)
  @moment_error = size * size * (log_error / 2.0 + size * F64(@reach) * F64.epsilon())
}

// Converting an i128 is slow, and a narrow window's sums are small enough to do without.
inline fn to_float(sum: i128) -> F64 {
  if Int.of(sum) is some(small) { F64(small) } else { F64(sum) }
}

// The range from 1 to 2 is cut into 128 intervals, and each has an anchor at its middle.
type Anchor { inverse: F64, log: F64 }

const anchors: [Anchor; 128] = make_anchors()
const log_of_two = 2.0.ln()

fn make_anchors() -> [Anchor; 128] {
  var all = [Anchor { inverse: 0.0, log: 0.0 }; 128]
  for i in 0..128 {
    middle = 1.0 + (F64(i) + 0.5) / 128.0
    all[i] = Anchor { inverse: 1.0 / middle, log: middle.ln() }
  }

  all
}

// Adding this to a logarithm leaves a float whose last 51 bits are its units, with their sign.
const rounder = 1.5.ldexp(12)

// For a positive, finite number.
inline fn rough_log(x: F64) -> RoughLog {
  log = if x >= F64.smallest_normal() { log_from_anchor(x) } else { x.ln() }
  Int.wrap((log + rounder).bits() <<% 13) >> 13
}

// The number is within 2^-8 of an anchor, so four terms of the series are good to 2^-42.
inline fn log_from_anchor(x: F64) -> F64 {
  bits = x.bits()
  exponent = Int(bits >> 52) - 1023
  fraction = bits & ((1 << 52) - 1)
  anchor = anchors[Int(fraction >> 45)]
  excess = F64.from_bits(fraction | 1.0.bits()) * anchor.inverse - 1.0
  square = excess * excess
  (F64(exponent) * log_of_two + anchor.log + excess - square * 0.5)
    + square * excess * (1.0 / 3.0 - excess * 0.25)
}

// The middle is at (size - 1) / 2.
spec fn moment_of(logs: [RoughLog]) -> Int {
  opaque

  2 * weighted_by_position(logs) - (logs.size - 1) * logs.sum()
}

spec fn weighted_by_position(logs: [RoughLog]) -> Int {
  last = logs.last() else return 0
  weighted_by_position(logs[..logs.size - 1]) + (logs.size - 1) * last
}

proof fn moment_gains(logs: [RoughLog], log: RoughLog) {
  claim moment_of(logs + [log]) == moment_of(logs) + logs.size * log - logs.sum()
}

proof fn moment_loses(logs: [RoughLog]) {
  require logs.size > 0
  claim weighted_by_position(logs[1..]) == weighted_by_position(logs) - logs[1..].sum()
  claim moment_of(logs[1..]) == moment_of(logs) + (logs.size - 1) * logs[0] - logs[1..].sum()

  if logs.size > 1 { moment_loses(logs[..logs.size - 1]) }
}

proof fn sums_fit(logs: [RoughLog]) {
  require logs.size <= most_samples + 1
  claim logs.sum().abs() <= logs.size * largest_log
  claim moment_of(logs).abs() <= logs.size * (logs.size - 1) * largest_log
  claim moment_of(logs).abs() <= (most_samples + 1) * most_samples * largest_log

  if logs.last() is some(last) {
    rest = logs[..logs.size - 1]
    sums_fit(rest)
    moment_gains(rest, last)
    prove logs == rest + [last]
  }
}
