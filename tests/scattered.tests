// Drawn layouts, compared with the plain ones and with copying each group's entries together.

import convergence { Group, Layout, Monitor, Norm, Options, Pattern, Report, Tolerance }
import random
import sim
import ../test/checks { check_same }
import ./plain { CheckedMonitor, positions_of }

fn group_of(at: Int, size: Size, take layout: Layout) -> Group {
  tolerance = Tolerance { absolute: sim.one_of([0.0, 1.0]), norm: sim.one_of(Norm.all) }
  Group { name: "group {at}", size, tolerance, layout }
}

// Most of these are refused.
fn any_layout(size: Size, vector_size: Size) -> Layout {
  match Sim.below(3) {
    0 => :rest
    1 => :pattern(Pattern {
      first: Sim.below(5) - Int(Sim.below(9) == 0),
      width: sim.one_of([1, 1, 1, 1, 2, 2, 3, 0]),
      stride: sim.one_of([1, 2, 2, 3, 3, 4, 0]),
    })
    else => :list(List.filled_by(size + Int(Sim.below(9) == 0), _ => {
      Sim.below(vector_size + 1) - Int(Sim.below(30) == 0)
    }))
  }
}

test "a layout is refused just as the plain one is, and otherwise has its positions" (extra: u8) {
  sizes = List.filled_by(1 + Int(extra) % 4, _ => Sim.below(5))
  size = sizes.sum()
  groups = List.filled_by(sizes.size, i => group_of(i, sizes[i], any_layout(sizes[i], size)))
  positions = positions_of(groups) catch expected {
    _ = Monitor(groups) catch found {
      expect found == expected
      return
    }

    panic("a bad layout was accepted")
  }

  // The sum of a group's powers of two says which positions it has.
  powers = List.filled_by(size, position => 1.0.ldexp(position))
  found = Monitor(groups).observe(powers, powers).groups.map(group => group.residual.l1)
  expect found == positions.map(own => F64(own.sum(position => 1 << position)))
}

// Each field has some neighbors in every cell. Those that don't give them as a pattern trade their
// positions at random, and either list them or leave them to be found.
fn any_groups(cells: Size, edit rng: random.Rng) -> List<Group> {
  widths = List.filled_by(1 + Sim.below(4), _ => sim.one_of([1, 1, 2, 3, 7, 8, 17]))
  var groups = List<Group>(), traded = List<Int>()
  for at, width in widths {
    pattern = Pattern { first: widths[..at].sum(), width, stride: widths.sum() }
    layout = sim.one_of([Layout.pattern(pattern), :pattern(pattern), :list([]), :rest])
    groups.push(group_of(at, width * cells, layout))
    if layout is :pattern(_) { continue }
    for cell in 0..cells {
      for k in 0..width { traded.push(pattern.first + cell * pattern.stride + k) }
    }
  }

  rng.shuffle(edit traded)
  for edit group in groups {
    if group.layout is :list(_) {
      group.layout = :list(traded.split_off(traded.size - group.size))
    }
  }

  rng.shuffle(edit groups)
  groups
}

fn gathered(vector: [F64], positions: [List<Int>]) -> List<F64> {
  positions.flat_map(own => own.map(position => vector[position]))
}

fn without_layouts(groups: [Group]) -> List<Group> {
  groups.map(group => Group { ..group, layout: :rest })
}

fn expect_same(found: Report, copied: Report, positions: [List<Int>]) {
  var expected = copy copied
  for at, edit group in expected.groups {
    group.answer_worst_at = group.answer.worst.map(worst => Size(positions[at][worst.position]))
    group.residual_worst_at = group.residual.worst.map(worst => Size(positions[at][worst.position]))
  }

  check_same(found, expected)
}

// Some variables flip their signs, which no norm shows, so a status depends on which is followed.
test "a solve gets the same reports as if its groups had been copied together" (seed: u32) {
  var rng = random.new(Int(seed))
  groups = any_groups(Sim.below(4), edit rng)
  (positions, options) = (positions_of(groups), Options { window: 5 + Sim.below(8) })
  var monitor = CheckedMonitor(groups, options), twin = Monitor(without_layouts(groups), options)
  size = groups.sum(group => group.size)
  swings = List.filled_by(size, _ => if rng.chance(0.5) { -1.0 } else { 1.0 })
  var residual = List.filled_by(size, _ => F64(rng.below(7) - 3))
  for k in 0..30 {
    answer = swings.map(swing => if rng.below(30 * size) == 0 { F64.nan() } else { swing.powi(k) })
    if size > 0 and rng.chance(0.2) { residual[rng.below(size)] = F64(rng.below(9) - 4) }
    copied = twin.observe(gathered(answer, positions), gathered(residual, positions))
    expect_same(monitor.observe(answer, residual), copied, positions)
  }
}

test "the entry at a reported position is the group's worst" (seed: u32, values: List<F64>) {
  var rng = random.new(Int(seed))
  groups = any_groups(1 + Sim.below(4), edit rng)
  size = groups.sum(group => group.size)
  answer = List.filled_by(size, _ => rng.choice(values) else 0.0)
  residual = List.filled_by(size, _ => rng.choice(values) else 0.0)
  for found in Monitor(groups).observe(answer, residual).groups {
    expect found.answer_worst_at.map(at => answer[at].bits()) == found.answer.worst?.value.bits()
    expect found.residual_worst_at.map(at => residual[at].bits())
      == found.residual.worst?.value.bits()
  }
}
