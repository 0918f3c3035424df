// Times the monitor on one large flow solve, or on many small solves: `jobs flow|small REPEATS`.
// The digest covers every number in every report, so two builds that agree print the same one.

import convergence { Group, Monitor, Norm, Report, Status, Tolerance }
import random
import convergence/norms { Norms }

// How a group's error changes. It shrinks by `rate` until `turn`, and by `later_rate` from then on.
data Decay { rate: F64, turn: Int = 0, later_rate: F64 }

// Stands in for a solver. Each equation misses by a multiple of its group's error.
type Field { decay: Decay, solution: List<F64>, shape: List<F64>, error: F64 = 1.0 }

fn Field.new(size: Size, decay: Decay, edit rng: random.Rng) -> Field {
  solution = List.filled_by(size, _ => 4.0 * rng.float() - 2.0)
  Field { decay, solution, shape: List.filled_by(size, _ => 2.0 * rng.float() - 1.0) }
}

simd fn Field.write(self, jitter: [F64], edit answer: [F64], edit residual: [F64]) {
  require answer.size == jitter.size, residual.size == jitter.size
  require @solution.size == jitter.size, @shape.size == jitter.size

  for i in 0..jitter.size {
    answer[i] = @solution[i] + @error * @shape[i]
    residual[i] = @error * @shape[i] * jitter[i]
  }
}

type Tally { spent: Duration = 0s, calls: Int = 0, endings: [Int; 6] = [0; 6], digest: u64 = 0 }

fn Tally.mix(edit self, bits: u64) {
  @digest = (@digest.rotate_left(23) ^ bits) *% 0x9e37_79b9_7f4a_7c15
}

fn Tally.mix_norms(edit self, norms: Norms) {
  for x in [norms.l1, norms.l2, norms.max, norms.worst?.value else 0.0] { @mix(x.bits()) }
  @mix(u64.wrap(norms.worst?.position else -1))
}

fn Tally.add(edit self, report: Report) {
  @calls += 1
  @mix(u64.wrap(report.remaining else -1))
  if report.lagging is some(name) {
    for byte in name.bytes { @mix(byte) }
  }

  for group in report.groups {
    @mix(u64(Int(group.status)))
    @mix(u64.wrap(group.remaining else -1))
    @mix(group.miss.bits())
    @mix(group.limit.bits())
    @mix_norms(group.answer)
    @mix_norms(group.residual)
  }
}

// Each iteration reads the jitter from a different offset.
const offsets = 4096

fn jitter_for(size: Size, edit rng: random.Rng) -> List<F64> {
  List.filled_by(size + offsets, _ => 0.9 + 0.2 * rng.float())
}

fn solve(groups: [Group], decays: [Decay], jitter: [F64], edit rng: random.Rng, edit tally: Tally) {
  size = groups.sum(group => group.size)
  var fields = List.filled_by(groups.size, i => Field(groups[i].size, decays[i], edit rng))
  var answer = List.filled(size, 0.0), residual = List.filled(size, 0.0)

  created = Clock.monotonic()
  var monitor = Monitor(groups)
  tally.spent += Clock.monotonic() - created

  for iteration in 0..4000 {
    var start = 0
    for edit field in fields {
      end = start + field.shape.size
      noise = jitter[rng.below(offsets)..][..end - start]
      field.write(noise, edit answer[start..end], edit residual[start..end])
      field.error *= if iteration < field.decay.turn {
        field.decay.rate * (0.99 + 0.02 * rng.float())
      } else {
        field.decay.later_rate
      }

      start = end
    }

    called = Clock.monotonic()
    report = monitor.observe(answer, residual)
    tally.spent += Clock.monotonic() - called

    tally.add(report)
    if report.status != :running {
      tally.endings[Int(report.status)] += 1
      return
    }
  }
}

// The groups take the three norms in turn.
fn groups_of(sizes: [(Str, Size)]) -> List<Group> {
  List.filled_by(sizes.size, i => {
    (name, size) = sizes[i]
    Group { name, size, tolerance: Tolerance { relative: 1e-10, norm: Norm.all[i % 3] } }
  })
}

fn converging_in(iterations: Int) -> Decay {
  rate = 1e-10.pow(1.0 / F64(iterations))
  Decay { rate, turn: Int.max_value(), later_rate: rate }
}

fn flow_job(edit rng: random.Rng, edit tally: Tally) {
  groups = groups_of([
    ("x velocity", 250_000),
    ("y velocity", 250_000),
    ("z velocity", 250_000),
    ("pressure", 250_000),
    ("temperature", 250_000),
    ("inlet", 2000),
    ("outlet", 2000),
    ("wall", 2000),
  ])

  decays = [2800, 2850, 2700, 3000, 2900, 2000, 2300, 2600].map(converging_in)
  jitter = jitter_for(250_000, edit rng)
  solve(groups, decays, jitter, edit rng, edit tally)
}

fn small_job(edit rng: random.Rng, edit tally: Tally) {
  groups = groups_of([("controls", 3), ("joints", 12), ("contacts", 50), ("displacements", 200)])
  jitter = jitter_for(200, edit rng)
  for count in 0..20_000 {
    var decays = groups.map(_ => converging_in(120 + rng.below(40)))

    // In one solve of ten, a group stalls, oscillates or blows up.
    if count % 10 == 9 {
      edit troubled = decays[rng.below(groups.size)]
      troubled.turn = 60 + rng.below(40)
      troubled.later_rate = [1.0, -1.0, 1.8][rng.below(3)]
    }

    solve(groups, decays, jitter, edit rng, edit tally)
  }
}

fn main() -> u8 {
  [job, count] = Env.args() else return usage()
  repeats = count.to_int() else return usage()
  if job != "flow" and job != "small" { return usage() }

  var rng = random.new(1), tally = Tally {}
  started = Clock.monotonic()
  for _ in 0..repeats {
    if job == "flow" { flow_job(edit rng, edit tally) } else { small_job(edit rng, edit tally) }
  }

  endings = Status.all.map(status => "{tally.endings[Int(status)]} {status}").join(", ")
  Console.print("{tally.calls} calls, {endings}, digest {tally.digest}")
  Log.line("{tally.spent} in the package, of {Clock.monotonic() - started}")
  0
}

fn usage() -> u8 {
  Log.line("usage: jobs flow|small REPEATS")
  2
}
