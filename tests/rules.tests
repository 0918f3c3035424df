// The rules in NOTES.md, tried on generated solves. The model shares nothing with the package.

import convergence { Group, Monitor, Norm, Options, Tolerance }
import random
import sim

// Three-four-five triangles and zeros make exact ties with the tolerances common.
const ordinary = [0.0, 0.0, 0.0, -0.0, 0.25, -1.0, 3.0, -4.0]

fn any_value() -> F64 {
  if Sim.below(40) > 0 { return sim.one_of(ordinary) }
  sim.one_of([F64.nan(), F64.infinity(), -F64.infinity()])
}

fn any_group(name: Str) -> Group {
  absolute = sim.one_of([0.0, 1.0, 5.0, 7.0])
  tolerance = Tolerance {
    absolute,
    relative: sim.one_of([0.0, 0.5, 1.0]),
    norm: sim.one_of(Norm.all),
  }

  Group { name, size: Sim.below(4), tolerance }
}

fn plain_norm(norm: Norm, xs: [F64]) -> F64 {
  var total = 0.0
  for x in xs {
    total = match norm {
      :l1 => total + x.abs()
      :l2 => total + x * x
      :max => max(total, x.abs())
    }
  }

  if norm == :l2 { total.sqrt() } else { total }
}

test "the monitor agrees with a plain test for convergence" (group_count: u8) {
  groups = List.filled_by(1 + Int(group_count) % 3, i => any_group("group {i}"))
  size = groups.sum(group => group.size)
  var monitor = Monitor(groups, Options { window: 5 }), firsts = Map<Text, F64>()
  for _ in 0..20 {
    answer = List.filled_by(size, _ => any_value())
    residual = List.filled_by(size, _ => any_value())

    var missing = List<Text>(), end = 0
    for group in groups {
      start = end
      end += group.size
      values = answer[start..end] + residual[start..end]
      if values.all(x => x.is_finite()) {
        miss = plain_norm(group.tolerance.norm, residual[start..end])
        first = firsts.get_or_insert(group.name, miss)
        if miss <= group.tolerance.absolute or miss <= group.tolerance.relative * first { continue }
      }

      missing.push(group.name)
    }

    report = monitor.observe(answer, residual)
    expect (report.status == :converged) == missing.is_empty()
    expect if report.lagging is some(name) { missing.has(name) } else { missing.is_empty() }
    if (answer + residual).any(x => not x.is_finite()) { expect report.status == :blown_up }
  }
}

test "any floats get a report, which only says converged if they're finite" (
  points: List<(F64, F64, F64)>,
) {
  tolerance = Tolerance { absolute: 1e-300, relative: 1e-9 }
  var monitor = Monitor([Group { name: "x", size: 2, tolerance }], Options { window: 5 })
  for (a, b, c) in points {
    report = monitor.observe([a, b], [b, c])
    expect report.status == :blown_up or [a, b, c].all(x => x.is_finite())
    expect (report.remaining == 0) == (report.status == :converged)
  }
}

// A group of one variable, whose limit and finite miss are whole numbers times powers of two.
data Standing { answer: F64, miss: F64, limit: F64 }

fn any_standing(spread: Int) -> Standing {
  miss = if Sim.below(5) == 0 {
    sim.one_of([F64.nan(), F64.infinity()])
  } else {
    F64(Sim.below(13))
  }

  Standing {
    answer: sim.one_of([1.0, F64.nan()]),
    miss: miss.ldexp(spread),
    limit: F64(Sim.below(7)).ldexp(-spread),
  }
}

// Only in the middle rank are groups told apart by how many times over their limits they are.
fn Standing.rank(self) -> (Bool, Int) {
  has_blown_up = not (@answer.is_finite() and @miss.is_finite())
  if @miss.is_nan() { return (has_blown_up, 3) }
  if @miss <= @limit { return (has_blown_up, 0) }
  (has_blown_up, if @miss == F64.infinity() or @limit == 0.0 { 2 } else { 1 })
}

// These products are exact, unlike the ratios.
fn Standing.is_worse_than(self, other: Standing) -> Bool {
  if @rank() != other.rank() { return @rank() > other.rank() }
  @rank().1 == 1 and @miss * other.limit > other.miss * @limit
}

test "with no estimates, the lagging group is the first than which none is worse off" (extra: u8) {
  spread = sim.one_of([0, 0, 20, 511, 1000])
  all = List.filled_by(2 + Int(extra) % 4, _ => any_standing(spread))
  groups = List.filled_by(all.size, i => {
    Group { name: "{i}", size: 1, tolerance: Tolerance { absolute: all[i].limit } }
  })

  report = Monitor(groups).observe(all.map(one => one.answer), all.map(one => one.miss))
  worst = all.find_where(one => not all.any(other => other.is_worse_than(one))) else panic("none")
  expect report.lagging == if all[worst].rank() == (false, 0) { none } else { groups[worst].name }
}

test "a residual that keeps falling is never stopped, whatever the answer does" (extra: u8) {
  group = Group { name: "x", size: 1, tolerance: Tolerance {} }
  var monitor = Monitor([group], Options { window: 5 + Int(extra) % 60 }), miss = 1e100
  for _ in 0..100 {
    expect monitor.observe([sim.one_of(ordinary)], [miss]).status == :running
    miss *= sim.one_of([0.999, -0.999, 0.9, -0.01])
  }
}

// Draws residuals of small whole numbers, so that a norm is often exactly level and never within a
// rounding of `min_progress`. They're shown times `scale`, and at the largest the sums may
// overflow.
type Solve { norm: Norm, options: Options, scale: F64, entries: List<F64> }

const whole_numbers = [0.0, 1.0, -1.0, 2.0, -3.0, 4.0, -4.0]

fn any_solve() -> Solve {
  Solve {
    norm: sim.one_of(Norm.all),
    options: Options { window: 5 + Sim.below(9), min_progress: sim.one_of([0.0, 0.001, 0.15]) },
    scale: 1.0.ldexp(sim.one_of([0, -1000, 1021])),
    entries: List.filled_by(2 + Sim.below(4), _ => sim.one_of(whole_numbers)),
  }
}

fn Solve.monitor(self) -> Monitor {
  tolerance = Tolerance { absolute: @scale, norm: @norm }
  Monitor([Group { name: "x", size: @entries.size, tolerance }], @options)
}

fn Solve.change_one_entry(edit self) {
  @entries[Sim.below(@entries.size)] = sim.one_of(whole_numbers)
}

fn Solve.residual(self) -> List<F64> { @entries.map(x => x * @scale) }

fn Solve.size_in(self, norm: Norm) -> F64 { plain_norm(norm, @entries) * @scale }

// The same miss, all in the worst equation, so that the three norms are equal.
fn Solve.gathered_residual(self) -> List<F64> {
  var residual = List.filled(@entries.size, 0.0)
  residual[@entries.find_max_by(x => x.abs()) else panic("no entries")] = @size_in(@norm)
  residual
}

fn has_falling_norm(window: [Solve], options: Options) -> Bool {
  kept = 1.0 - options.min_progress
  Norm.all.any(norm => {
    sizes = window.map(past => past.size_in(norm))
    (older, newer) = (sizes[..sizes.size / 2].sorted(), sizes[sizes.size / 2..].sorted())
    sizes.all(size => size.is_finite())
      and (newer[0] < kept * older[0] or newer[newer.size - 1] < kept * older[older.size - 1])
  })
}

test "a group runs while any norm falls, and is otherwise judged by its own norm" (pace: u8) {
  var solve = any_solve(), missed = List<Solve>()
  var monitor = solve.monitor(), twin = solve.monitor()
  for _ in 0..80 {
    if Sim.below(1 + Int(pace) % 4) == 0 { solve.change_one_entry() }
    answer = solve.entries.map(_ => if pace % 3 == 0 { sim.one_of(ordinary) } else { 1.0 })
    found = monitor.observe(answer, solve.residual())
    gathered = twin.observe(answer, solve.gathered_residual())

    if gathered.status == :blown_up {
      missed.clear()
    } else if gathered.status != :converged {
      missed.push(solve)
    }

    is_stopped = gathered.status is :stalled | :oscillating
    if is_stopped and has_falling_norm(missed.last_items(solve.options.window), solve.options) {
      expect found.status == :running
    } else {
      expect (found.status, found.remaining) == (gathered.status, gathered.remaining)
    }
  }
}

// Scaling by a power of two is exact, and three whole numbers' Euclidean norm still fits.
test "the answer's units change no status, as long as its norm can be represented" (pace: u8) {
  var solve = any_solve()
  solve.entries.truncate(3)
  var monitor = solve.monitor(), twin = solve.monitor(), answer = copy solve.entries
  unit = 1.0.ldexp(sim.one_of([1021, 1020, 1019, 500, -960]))
  for _ in 0..80 {
    if Sim.below(1 + Int(pace) % 4) == 0 { solve.change_one_entry() }
    answer[Sim.below(answer.size)] = sim.one_of(whole_numbers)
    scaled = twin.observe(answer.map(x => x * unit), solve.residual())
    expect scaled.status == monitor.observe(answer, solve.residual()).status
  }
}

test "a residual that only repeats is reported within a window, whatever came before" (lead: u8) {
  var solve = any_solve()
  var monitor = solve.monitor()
  for _ in 0..Int(lead) % 30 {
    solve.change_one_entry()
    _ = monitor.observe(solve.entries, solve.residual())
  }

  // The cycle is shorter than half the window, and neither converges nor blows up.
  window = solve.options.window
  period = 1 + Sim.below((window - 1) / 2)
  var cycle = List<List<F64>>()
  for _ in 0..period {
    solve.change_one_entry()
    if not solve.scale < solve.size_in(solve.norm) < F64.infinity() {
      solve.entries = List.filled_by(solve.entries.size, i => if i == 0 { 2.0 } else { 1.0 })
    }

    cycle.push(solve.residual())
  }

  for k in 0..3 * window {
    report = monitor.observe(solve.entries.map(_ => sim.one_of(ordinary)), cycle[k % period])
    if k >= window - 1 { expect report.status is :stalled | :oscillating }
  }
}

// A residual is a difference of much larger terms, so it may have lost half of its digits.
test "a cycle with rounding errors is reported within a window, wherever the answer goes" (
  seed: u32,
) {
  var rng = random.new(Int(seed))
  window = 5 + Sim.below(60)
  tolerance = Tolerance { norm: sim.one_of(Norm.all) }
  var monitor = Monitor([Group { name: "x", size: 3, tolerance }], Options { window })
  cycle = List.filled_by(1 + Sim.below((window - 1) / 2), _ => {
    List.filled_by(3, _ => 0.5 + rng.float())
  })

  rounding = 1.0.ldexp(-27 - Sim.below(26))
  (speed, wobble) = (sim.one_of([0.0, 1e-6, 1.0]), sim.one_of([0.0, 1e-9, 1.0]))
  for k in 0..3 * window {
    answer = List.filled_by(3, _ => 1.0 + speed * F64(k) + wobble * rng.float())
    residual = cycle[k % cycle.size].map(x => x * (1.0 + rounding * rng.float()))
    status = monitor.observe(answer, residual).status
    if k >= window - 1 { expect status is :stalled | :oscillating }
  }
}

test "a residual that's only noise is reported, though its norms often happen to fall" (seed: u8) {
  tolerance = Tolerance { norm: sim.one_of(Norm.all) }
  var monitor = Monitor([Group { name: "x", size: 20, tolerance }]), rng = random.new(Int(seed))
  statuses = List.filled_by(1000, _ => {
    monitor.observe([1.0; 20], List.filled_by(20, _ => 1e-16 * (rng.float() - 0.5))).status
  })

  expect statuses.has(:stalled)
}

test "every window that's accepted reports a cycle of two, and noise" (seed: u8) {
  var rng = random.new(Int(seed))
  group = Group { name: "x", size: 1, tolerance: Tolerance { norm: sim.one_of(Norm.all) } }
  for window in List.filled_by(12, i => i) + [12 + rng.below(60)] {
    var cycling = Monitor([group], Options { window }) catch :bad_option(_) { continue }
    var noisy = Monitor([group], Options { window })
    cycle = [1.0 + rng.float(), 1.0 + rng.float()]
    statuses = List.filled_by(window, k => cycling.observe([1.0], [cycle[k % 2]]).status)
    expect (window, statuses[window - 1]) == (window, :stalled)

    var waited = 0
    while noisy.observe([1.0], [1.0 + rng.float()]).status != :stalled {
      waited += 1
      expect waited < 5000
    }
  }
}
