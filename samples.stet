// Keeps the norms of a group's latest window. Only iterations that missed their tolerance are
// sampled.

import ./groups { Norm }
import ./norms { Norms }
import ./options { Window }
import ./progress { log_in, logs_in }
import ./rings { Ring }
import ./tracks { Track }

part samples_proofs

type Sample {
  norms: [F64; 3],  // The residual in each Norm.
  floor: F64,       // No sample in the window that ends here has a lower `max` norm.
  answer_norm: F64,
}

pub type Samples {
  ring: Ring<Sample>,
  pub readonly count: Size = 0,  // This includes those that have left the ring.
  // Every sample's residual, for claims to refer to.
  pub readonly residuals: ProofOnly<List<Norms>> = proof_only([]),
  lows: LapLows = LapLows {},
  cache: LogCache = LogCache {},
}
  claim @residuals.size == @count
  claim are_latest(@ring.in_order(), @residuals, @ring.capacity)
  claim are_floors(@ring.in_order(), @residuals, @ring.capacity)
  claim is_floor(@lows.this_lap, @residuals, @count - @ring.next, @count)
  claim is_floor(
    @lows.last_lap,
    @residuals,
    @count - @ring.next - @ring.capacity,
    @count - @ring.next,
  )
  claim are_logs_until(@cache.logs, @residuals, @cache.count)
    and @cache.logs.size == min(@cache.count, @ring.capacity)

// The lowest `max` norm in each of two laps of the ring, which between them cover a whole window.
type LapLows { this_lap: F64 = F64.infinity(), last_lap: F64 = F64.infinity() }

// The window's logarithms when they were last updated, and how many samples there had been then.
type LogCache { logs: List<LogSample> = [], count: Size = 0 }

// A residual's logarithm in each Norm. It's infinite for a sum that's too large to represent, but
// never in the norm that the tolerance names.
pub data LogSample { log_norms: [F64; 3] }

pub fn LogSample.log(self, norm: Norm) -> F64 { @log_norms[Int(norm)] }

pub spec fn logs_of(samples: [LogSample], norm: Norm) -> [F64] {
  samples.map(sample => sample.log_norms[Int(norm)])
}

pub fn Samples.new(window: Window) -> Samples { Samples { ring: Ring.new(window) } }

pub spec fn Samples.window(self) -> Int { @ring.capacity }

pub inline fn Samples.add(edit self, residual: Norms, answer: Norms) {
  proved require residual.max >= 0.0
  claim never panics except [next_count]
  claim identical(@residuals, old @residuals + [residual]) and @window() == (old self).window()

  floor = @lows.add(residual.max, @ring.has_finished_lap())

  // An infinite norm would make every move look like noise.
  answer_norm = lower(answer.l2, F64.max_value())
  @ring.push(Sample { norms: [residual.l1, residual.l2, residual.max], floor, answer_norm })
  @count = next_count(@count)
  @residuals = proof_only(@residuals + [residual])
}

// Returns the new sample's floor.
inline fn LapLows.add(edit self, largest: F64, begins_lap: Bool) -> F64 {
  if begins_lap { (@last_lap, @this_lap) = (@this_lap, F64.infinity()) }
  @this_lap = lower(largest, @this_lap)
  lower(@this_lap, @last_lap)
}

// This panics after 2^56 iterations. It has a name so that claims can allow just that panic.
pub inline fn next_count(count: Size) -> Size { count + 1 }

// Unlike `min`, this doesn't pay for a test for NaN.
fn lower(a: F64, b: F64) -> F64 {
  if a < b { a } else { b }
}

// The floor of the window that ended `age` samples ago.
pub inline fn Samples.floor(self, age: Size) -> F64 {
  proved require age < @count and age < @window()
  claim never panics
  claim is_floor(result, @residuals, @count - age - @window(), @count - age)

  @ring.aged(age).floor
}

// How the answer's Euclidean norm has moved in the window.
pub inline fn Samples.answer_track(self) -> Track {
  proved require @count > 0

  oldest = @ring.size() - 1
  var track = Track(@ring.aged(oldest).answer_norm)
  for age in reverse 0..oldest { track.add(@ring.aged(age).answer_norm) }
  track
}

// Logarithms are slow, so each is taken at most once, and only if it's needed.
pub fn Samples.update_logs(edit self) {
  claim never panics
  claim identical(self, Samples { ..old self, cache: @cache }) and @has_fresh_logs()

  size = @ring.size()
  missing = min(@count - @cache.count, size)
  @cache.logs.remove_range(0, @cache.logs.size + missing - size)
  for age in reverse 0..missing {
    invariant @cache.logs.size == size - age
      and are_logs_until(@cache.logs, @residuals, @count - age)

    norms = @ring.aged(age).norms
    @cache.logs.push(LogSample { log_norms: [norms[0].ln(), norms[1].ln(), norms[2].ln()] })
  }

  @cache.count = @count
}

pub spec fn Samples.has_fresh_logs(self) -> Bool { @cache.count == @count }

// The window's logarithms, oldest first.
pub inline fn Samples.logs(self) -> [LogSample] {
  proved require @has_fresh_logs()

  spec window = @residuals[@count - @ring.size()..]
  claim identical(logs_of(result, :l1), logs_in(window, :l1))
  claim identical(logs_of(result, :l2), logs_in(window, :l2))
  claim identical(logs_of(result, :max), logs_in(window, :max))

  @cache.logs
}
