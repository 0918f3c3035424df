// The plain way to judge a solve, which studies the whole window afresh at every iteration. The
// package takes shortcuts, and has to give exactly these answers, except that in a wide window, an
// estimate above 100,000 may move by one part in 100,000. Don't share code with it.

import convergence {
  Group, GroupReport, Monitor, Norm, Options, Repeat, Report, SetupError, Status,
}
import convergence/norms { Norms }

// A monitor that compares its statuses, estimates and lagging groups with the plain ones.
pub type CheckedMonitor {
  monitor: Monitor,
  groups: List<Group>,
  positions: List<List<Int>>,
  options: Options,
  histories: List<History>,
  firsts: Map<Text, F64> = Map(),  // Each group's first finite residual.
  steps_taken: Int = 0,
}

pub fn CheckedMonitor.new(groups: [Group], options: Options = Options {}) -> CheckedMonitor {
  histories = groups.map(_ => History())
  positions = positions_of(groups)
  CheckedMonitor { monitor: Monitor(groups, options), groups, positions, options, histories }
}

// Each group's positions, lowest first.
pub fn positions_of(groups: [Group]) -> List<List<Int>> fails SetupError {
  size = groups.sum(group => group.size)
  var all = List<List<Int>>(), givers = List.filled(size, List<Text>())
  for group in groups {
    given = given_by(group) else fail :bad_layout(group.name)
    if given.any(position => not 0 <= position < size) { fail :bad_layout(group.name) }
    for position in given { givers[position].push(group.name) }
    all.push(given.sorted())
  }

  for position, names in givers {
    if names is [first, second, ..] { fail :repeated_position(Repeat { position, first, second }) }
  }

  for position, names in givers {
    if names.is_empty() {
      taker = List.filled_by(groups.size, i => i).first_where(i => all[i].size < groups[i].size)
        else panic("a position is left over")
      all[taker].push(position)
    }
  }

  all
}

fn given_by(group: Group) -> List<Int>? {
  var given = List<Int>()
  match group.layout {
    :rest => return given
    :list(positions) => given.extend(positions)
    :pattern(pattern) => {
      if pattern.width < 1 or pattern.stride < pattern.width { return none }
      var start = pattern.first
      while given.size < group.size {
        for position in start..start + pattern.width { given.push(position) }
        start += pattern.stride
      }
    }
  }

  if given.size == group.size { given } else { none }
}

pub fn CheckedMonitor.observe(edit self, answer: [F64], residual: [F64]) -> Report {
  report = @monitor.observe(answer, residual)
  earlier_firsts = copy @firsts
  for at, found in report.groups {
    own_answer = @positions[at].map(position => answer[position])
    own_residual = @positions[at].map(position => residual[position])
    is_finite = (own_answer + own_residual + [found.miss]).all(x => x.is_finite())
    if is_finite and not @firsts.has(found.name) { @firsts[found.name] = found.miss }
    has_blown_up = not is_finite or has_grown(@groups[at], found, earlier_firsts, @options)
    expect (report.iteration, found.status == :blown_up) == (report.iteration, has_blown_up)

    edit history = @histories[at]
    if found.status == :blown_up { history = History() }
    if found.status == :converged { history.last_met = report.iteration }
    if found.status is :blown_up | :converged { continue }

    step = Step {
      iteration: report.iteration,
      miss: found.miss,
      residual_norms: found.residual,
      worst_at: found.residual.worst?.position else panic("an empty group missed its tolerance"),
      answer: own_answer,
      answer_norms: found.answer,
    }

    history.record(step, @options)
    status = history.diagnose(found.answer, @options)
    remaining = if status == :running { history.remaining(found.limit, @options) } else { none }
    expect (report.iteration, found.status) == (report.iteration, status)
    if remaining is some(count) and count > 100_000 and @options.window >= 130 {
      expect found.remaining is some(estimate) and (estimate - count).abs() <= count / 100_000
    } else {
      expect (report.iteration, found.remaining) == (report.iteration, remaining)
    }
  }

  expect report.lagging == lagging_of(report.groups)
  expect (report.iteration, report.status) == (@steps_taken, @whole_status(report))
  @steps_taken += 1
  report
}

fn CheckedMonitor.whole_status(self, report: Report) -> Status {
  if report.groups.any(found => found.status == :blown_up) { return :blown_up }
  lagging = report.groups.first_where(found => report.lagging == found.name) else return :converged
  limit = @options.max_iterations else return lagging.status
  if @steps_taken < limit { lagging.status } else { :out_of_iterations }
}

fn has_grown(group: Group, found: GroupReport, firsts: Map<Text, F64>, options: Options) -> Bool {
  first = firsts.get(group.name) else return false
  ordinary: List<F64> = if group.scale is some(scale) { [scale, first] } else { firsts.values() }
  found.miss > found.limit
    and (ordinary + [group.tolerance.absolute]).all(size => found.miss / options.max_growth > size)
}

fn lagging_of(groups: [GroupReport]) -> Text? {
  var lagging = groups[0]
  for group in groups {
    if is_behind(group, lagging) { lagging = group }
  }

  if lagging.status == :converged { none } else { lagging.name }
}

fn is_behind(a: GroupReport, b: GroupReport) -> Bool {
  if a.status != b.status { return Int(a.status) > Int(b.status) }
  match (a.remaining, b.remaining) {
    (some(mine), some(theirs)) if mine != theirs => mine > theirs
    (none, some(_)) => true
    (some(_), none) => false
    else => if b.miss.is_nan() { false } else { a.miss.is_nan() or times_over(a) > times_over(b) }
  }
}

// The second number is the same ratio scaled down, if the first has overflowed.
fn times_over(group: GroupReport) -> (F64, F64) {
  (miss, limit) = (group.miss, group.limit.abs())  // A tolerance may be -0.
  if miss == F64.infinity() { return (miss, miss) }
  if miss <= limit { return (0.0, 0.0) }
  ratio = miss / limit
  (ratio, if ratio.is_finite() { 0.0 } else { miss.ldexp(-550) / limit.ldexp(550) })
}

// Only iterations that missed their tolerance are sampled, so `log_miss` is finite.
//
// Norms alone can't show an answer that flips its sign or turns in a circle, and a copy of it would
// cost more than measuring it. So each sample follows one variable from its own iteration on, as
// well as the answer's norm. The oldest sample's tracks then cover the whole window.
type Sample {
  iteration: Int,
  log_miss: F64,
  // The residual in each Norm. A sum that's too large to represent is infinite.
  log_norms: [F64; 3],
  position: Size,   // Where the residual was worst.
  variable: Track,  // The answer there.
  answer_norm: Track,
}

type History {
  samples: List<Sample> = [],  // The oldest is first.
  // The lowest residual so far, and how many samples came before and after it.
  lowest_log_miss: F64 = F64.infinity(),
  before_lowest: Int = 0,
  since_lowest: Int = 0,
  last_met: Int = -1,  // The latest iteration that met the tolerance.
}

fn History.new() -> History { History {} }

// An iteration that missed its tolerance. Its entries and its miss are finite.
data Step {
  iteration: Int,
  miss: F64,
  residual_norms: Norms,
  worst_at: Size,
  answer: [F64],
  answer_norms: Norms,
}

fn History.record(edit self, step: Step, options: Options) {
  if @samples.size >= options.window { _ = @samples.remove(0) }

  answer_norm = representable_l2(step.answer_norms)
  for edit sample in @samples {
    sample.variable.add(step.answer[sample.position])
    sample.answer_norm.add(answer_norm)
  }

  log_miss = step.miss.ln()
  @since_lowest += 1
  if @lowest_log_miss - log_miss > log_progress(options) {
    @lowest_log_miss = log_miss
    @before_lowest += @since_lowest
    @since_lowest = 0
  }

  var log_norms = [0.0; 3]
  for norm in Norm.all { log_norms[Int(norm)] = norm.of(step.residual_norms).ln() }

  @samples.push(Sample {
    iteration: step.iteration,
    log_miss,
    log_norms,
    position: step.worst_at,
    variable: Track(step.answer[step.worst_at]),
    answer_norm: Track(answer_norm),
  })
}

fn log_progress(options: Options) -> F64 { -(-options.min_progress).log1p() }

// An infinite norm would make every move look like noise.
fn representable_l2(norms: Norms) -> F64 { min(norms.l2, F64.max_value()) }

// Nothing is held against a solver until it has had a whole window.
fn History.diagnose(self, answer: Norms, options: Options) -> Status {
  claim result is :running | :stalled | :oscillating

  if @samples.size < options.window { return :running }
  residual = trend(@samples, options)

  // A slow solver's jitter can hide its progress for many windows, so the time that it's given to
  // reach a new low grows with the time that it took to reach the last one.
  if residual == :erratic and @since_lowest < @before_lowest / 4 { return :running }

  oldest = @samples[0]
  answer_norm = oldest.answer_norm.motion(options.noise * representable_l2(answer))

  // One variable's wobble doesn't count if the whole answer has drifted by a larger fraction.
  drift = if answer_norm == :drifting {
    oldest.answer_norm.range() / oldest.answer_norm.high
  } else {
    0.0
  }

  variable = oldest.variable.motion(max(options.noise, drift) * answer.max)
  verdict(residual, answer_norm, variable)
}

table verdict(residual: Trend, answer_norm: Motion, variable: Motion) -> Status {
  :falling | _         | _         => :running
  // A Krylov method's residual and single variables jitter, while its answer heads steadily on.
  :erratic | :drifting | _         => :running
  _        | :swinging | _         => :oscillating
  _        | _         | :swinging => :oscillating
  :level   | _         | _         => :stalled
  :erratic | :still    | :still    => :stalled  // The residual is down to its rounding errors.
  :erratic | :still    | :drifting => :running
  :rising  | _         | _         => :running  // It will turn, level off or blow up.
}

type Trend = falling | level | erratic | rising

// Any norm can show progress, since one may stay level while a healthy solve spreads its residual
// out. The other trends are those of the norm that the tolerance names.
fn trend(samples: [Sample], options: Options) -> Trend {
  step = log_progress(options)
  if Norm.all.any(norm => is_falling(samples, norm, step)) { return :falling }

  (older, newer) = track_halves(samples, sample => sample.log_miss)

  // The match has to be close, or the two halves of a jittery plateau would sometimes pass for one.
  gap = max(options.noise, step / 1e5)
  repeats = newer.low.is_near(older.low, gap) and newer.high.is_near(older.high, gap)
  match track_of(samples, sample => sample.log_miss).motion(2.0 * step) {
    :still => :level
    :swinging => if repeats { :level } else { :erratic }
    :drifting => :rising  // This includes a hump that has only just passed its top.
  }
}

// Compares the window's two halves. Many good solvers fall irregularly, so it's progress if either
// the lowest or the highest value has fallen. A norm that overflows in either half shows nothing.
fn is_falling(samples: [Sample], norm: Norm, step: F64) -> Bool {
  (older, newer) = track_halves(samples, sample => sample.log_norms[Int(norm)])
  older.high.is_finite()
    and newer.high.is_finite()
    and (older.low - newer.low > step or older.high - newer.high > step)
}

fn track_halves(samples: [Sample], value: fn(Sample) -> F64) -> (Track, Track) {
  (track_of(samples[..samples.size / 2], value), track_of(samples[samples.size / 2..], value))
}

fn track_of(samples: [Sample], value: fn(Sample) -> F64) -> Track {
  require not samples.is_empty()

  var track = Track(value(samples[0]))
  for sample in samples[1..] { track.add(value(sample)) }
  track
}

// How many more iterations would bring the residual down to `limit`, if it kept its recent rate.
// There's no estimate if it falls by less than one part in 10^12 an iteration, or would never get
// there.
fn History.remaining(self, limit: F64, options: Options) -> Int? {
  since_met = @samples.filter(sample => sample.iteration > @last_met)
  recent = since_met.last_items(options.window / 2)
  if recent.size < 2 { return none }
  slope = fitted_slope(recent)
  if not slope < -1e-12 { return none }

  iterations = (limit.ln() - recent[recent.size - 1].log_miss) / slope

  // Two close numbers can have the same logarithm, but a miss always needs another iteration.
  max(try iterations.ceil().to_int(), 1)
}

// The least-squares slope, which a zigzag disturbs less than it does the slope between two samples.
fn fitted_slope(samples: [Sample]) -> F64 {
  require samples.size >= 2

  // Measuring from the first sample makes the slope of a constant residual exactly zero.
  origin = samples[0]
  var total_time = 0.0
  for sample in samples { total_time += F64(sample.iteration) }
  mean_time = total_time / F64(samples.size)

  var covariance = 0.0, variance = 0.0
  for sample in samples {
    time = F64(sample.iteration) - mean_time
    covariance += time * (sample.log_miss - origin.log_miss)
    variance += time * time
  }

  covariance / variance
}

// The distance is also kept in huge units, where it can't overflow.
type Track { low: F64, high: F64, last: F64, distance: F64, huge_units: F64 = 0.0 }

const huge_unit = 1.0.ldexp(100)

fn Track.new(first: F64) -> Track {
  Track { low: first, high: first, last: first, distance: 0.0 }
}

fn Track.add(edit self, next: F64) {
  @distance += (next - @last).abs()
  @huge_units += (next / huge_unit - @last / huge_unit).abs()
  @last = next
  if next < @low { @low = next }
  if next > @high { @high = next }
}

fn Track.range(self) -> F64 { @high - @low }

type Motion = still | drifting | swinging

// A number is still if its range is no wider than `noise`. It swings if it has traveled that range
// more than three times, which a single overshoot and return can't do.
fn Track.motion(self, noise: F64) -> Motion {
  swings = if @range() < 1e300 {
    @distance > 3.0 * @range()
  } else {
    @huge_units > 3.0 * (@high / huge_unit - @low / huge_unit)
  }

  if @range() <= noise { :still } else if swings { :swinging } else { :drifting }
}
