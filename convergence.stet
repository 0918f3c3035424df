// Watches an iterative calculation, and says when to stop. README.md has an example.

pub module

import parallel
import ./groups
import ./layouts { are_apart, are_placed, are_well_formed, covers, lay_out }
import ./norms { measure_at }
import ./options as option { Thresholds }
import ./patterns
import ./reports { summarize }
import ./samples { next_count }
import ./watches { Context, Measured, Watch }

pub type Group = groups.Group
pub type Layout = groups.Layout
pub type Pattern = patterns.Pattern
pub type Tolerance = groups.Tolerance
pub type Norm = groups.Norm
pub type Options = option.Options
pub type Report = reports.Report
pub type GroupReport = reports.GroupReport
pub type Status = reports.Status
pub type Repeat = layouts.Repeat

pub type SetupError =
  | no_groups
  | repeated_name(Text)
  | bad_tolerance(Text)
  | too_many_variables
  | bad_option(Text)
  | bad_scale(Text)
  | bad_layout(Text)
  | repeated_position(Repeat)

SetupError is Shown {
  fn text(self) -> Text {
    match self {
      :no_groups => "a monitor needs at least one group"
      :repeated_name(name) => "two groups are named {name}"
      :bad_tolerance(name) => "the tolerance of {name} must be finite and not negative"
      :too_many_variables => "the groups have more variables than a list can hold"
      :bad_option(name) => "the option {name} is out of range"
      :bad_scale(name) => "the scale of {name} must be finite and not negative"
      :bad_layout(name) => "the pattern or list of {name} doesn't fit its size or the vectors"
      :repeated_position(repeat) =>
        "position {repeat.position} is given by {repeat.first}, and again by {repeat.second}"
    }
  }
}

pub data WrongSize { expected: Int, answer: Int, residual: Int }

WrongSize is Shown {
  fn text(self) -> Text {
    "the groups have {@expected} variables, the answer {@answer} and the residual {@residual}"
  }
}

// Follows one solve. It keeps no copy of the vectors that it's shown.
pub type Monitor {
  watches: List<Watch>,
  size: Size,
  thresholds: Thresholds,
  max_iterations: Int?,  // It isn't one of the thresholds, so that no group is judged by it.
  iteration: Size = 0,
}
  // No variable escapes being checked.
  claim covers(@watches.map(watch => watch.place), @size)
  claim every watch in @watches {
    watch.place.vector_size == @size and watch.goes_by(@thresholds)
  }

// The groups divide up the variables as their layouts say, and each has to be in exactly one.
pub fn Monitor.new(groups_in_order: [Group], options: Options = Options {}) -> Monitor
    fails SetupError {
  claim never panics
  claim if succeeds {
    result.watches.size == groups_in_order.size and every i, watch in result.watches {
      identical(watch.group, groups_in_order[i]) and watch.is_new()
    }
  }

  claim if succeeds { result.thresholds.follows(options) and result.iteration == 0 }
  claim if succeeds { result.max_iterations == options.max_iterations }
  claim if succeeds {
    result.size == groups_in_order.sum(group => group.size)
      and are_placed(result.watches.map(watch => watch.place), groups_in_order, result.size)
  }

  claim succeeds
    == (are_in_range(options)
      and are_usable(groups_in_order)
      and are_well_formed(groups_in_order, groups_in_order.sum(group => group.size))
      and are_apart(groups_in_order))

  if options.first_invalid() is some(name) { fail :bad_option(name) }
  if groups_in_order.is_empty() { fail :no_groups }

  var names = Set<Text>(), size: Size = 0
  for at, group in groups_in_order {
    invariant every name: Text {
      names.has(name) == any earlier in groups_in_order[..at] { earlier.name == name }
    }

    invariant every i in 0..at {
      every j in 0..i { groups_in_order[j].name != groups_in_order[i].name }
    }

    if names.has(group.name) { fail :repeated_name(group.name) }
    if not group.tolerance.is_valid() { fail :bad_tolerance(group.name) }
    if not group.has_valid_scale() { fail :bad_scale(group.name) }
    size = Size.of(size + group.size) else fail :too_many_variables
    names.add(group.name)
  }

  for group in groups_in_order {
    if not group.fits(size) { fail :bad_layout(group.name) }
  }

  places = lay_out(groups_in_order, size) catch repeat { fail :repeated_position(repeat) }
  thresholds = Thresholds(options)
  var watches = List<Watch>()
  spec laid_out = places
  for at, place in take places {
    invariant watches.size == at and every i, watch in watches {
      identical(watch.place, laid_out[i])
        and identical(watch.group, groups_in_order[i])
        and watch.is_new()
        and watch.goes_by(thresholds)
    }

    watches.push(Watch(groups_in_order[at], place, options.window))
  }

  prove identical(watches.map(watch => watch.place), laid_out)
  Monitor { watches, size, thresholds, max_iterations: options.max_iterations }
}

spec fn are_in_range(options: Options) -> Bool {
  options.window >= 5
    and 0.0 <= options.min_progress < 1.0
    and 0.0 <= options.noise < 1.0
    and options.max_growth >= 1.0
    and (options.max_iterations else 0) >= 0
}

spec fn are_usable(all: [Group]) -> Bool {
  all.size > 0 and all.sum(group => group.size) <= 1 << 56 and every i, group in all {
    0.0 <= group.tolerance.absolute < F64.infinity()
      and 0.0 <= group.tolerance.relative < F64.infinity()
      and 0.0 <= (group.scale else 0.0) < F64.infinity()
      and every j in 0..i { all[j].name != group.name }
  }
}

// Call this once for each iteration, starting with the first guess. A failure changes nothing.
// It's `simd` because the compiler doesn't always make its faster AVX2 copy unasked.
pub simd fn Monitor.observe(edit self, answer: [F64], residual: [F64]) -> Report fails WrongSize {
  claim never panics except [next_count]
  claim terminates

  // Only a vector of the wrong size is refused, and every other call counts as an iteration.
  claim fails == (answer.size != @size or residual.size != @size)
  claim if fails { identical(self, old self) }
  claim @size == old @size and @watches.size == (old @watches).size
  claim identical(@thresholds, old @thresholds) and @max_iterations == old @max_iterations
  claim if succeeds {
    result.iteration == old @iteration and @iteration == old @iteration + 1
  }

  // Each group's report follows from its own entries and history, in the terms of watches.stet.
  claim if succeeds {
    result.groups.size == @watches.size and every i, watch in @watches {
      is_judged(watch, (old @watches)[i], result.groups[i], answer, residual, (old self).context())
    }
  }

  claim if succeeds {
    every group in result.groups { group.status != :out_of_iterations }
  }

  // The rest are about the whole solve. It follows from the groups, in the terms of reports.stet.
  claim if succeeds {
    result.is_consistent() and result.ends_rightly(@max_iterations)
  }

  claim if succeeds { (result.remaining == 0) == (result.status == :converged) }

  // Convergence is declared exactly when every group is finite and meets its own tolerance.
  claim if succeeds {
    (result.status == :converged) == every watch in @watches {
      watch.is_satisfied_by(watch.place.entries_of(answer), watch.place.entries_of(residual))
    }
  }

  // No progress elsewhere hides a value that isn't finite.
  claim if succeeds and result.status != :blown_up {
    every watch in @watches {
      watch.finds_finite(watch.place.entries_of(answer), watch.place.entries_of(residual))
    }
  }

  if answer.size != @size or residual.size != @size {
    fail WrongSize { expected: @size, answer: answer.size, residual: residual.size }
  }

  context = @context()

  // A small solve measures each group as it goes, which saves making a list.
  is_large = @size >= parallel_solve_size
  ahead: List<Measured> = if is_large {
    measure_in_parallel(@watches, answer, residual)
  } else {
    []
  }

  var found = List<GroupReport>()
  found.reserve_exact(@watches.size)
  for at, edit watch in @watches {
    invariant found.size == at and @watches.size == (old @watches).size
    invariant every i in 0..at {
      is_judged(@watches[i], (old @watches)[i], found[i], answer, residual, context)
    }

    measured = if is_large { ahead[at] } else { Measured(answer, residual, watch.place) }
    found.push(watch.observe(answer, residual, measured, context))
  }

  iteration = @iteration
  @iteration = next_count(iteration)
  summarize(iteration, found, @max_iterations)
}

// `observe`'s claims call this too, so they only say as much about growth as these do.
fn Monitor.context(self) -> Context {
  claim identical(result.thresholds, @thresholds)
  claim every watch in @watches { (watch.first_miss else 0.0) <= result.baseline }
  claim result.baseline == 0.0 or any watch in @watches { watch.first_miss == result.baseline }

  Context { baseline: largest_first_miss(@watches), thresholds: @thresholds }
}

// With fewer variables, waking the threads costs about as much as they save.
const parallel_solve_size = 1 << 17

fn measure_in_parallel(all: [Watch], answer: [F64], residual: [F64]) -> List<Measured> {
  proved require residual.size == answer.size
    and every watch in all { watch.place.vector_size == answer.size }
  claim result.size == all.size
  claim every i, watch in all {
    result[i].is_of(watch.place.entries_of(answer), watch.place.entries_of(residual))
  }

  // A task for each vector, and not each group, shares the work out more evenly.
  found = parallel.filled_by(2 * all.size, i => {
    measure_at(if i % 2 == 0 { answer } else { residual }, all[i / 2].place)
  })

  List.filled_by(all.size, at => Measured { answer: found[2 * at], residual: found[2 * at + 1] })
}

spec fn is_judged(
  watch: Watch,
  before: Watch,
  report: GroupReport,
  answer: [F64],
  residual: [F64],
  context: Context,
) -> Bool {
  place = watch.place
  if answer.size != place.vector_size or residual.size != place.vector_size { return false }
  (own_answer, own_residual) = (place.entries_of(answer), place.entries_of(residual))
  watch.continues(before, own_answer, own_residual)
    and watch.is_reported_by(report, own_answer, own_residual)
    and watch.tells_of_blow_up(before, report, own_answer, own_residual, context)
    and watch.points_to(report.answer_worst_at, report.answer, answer)
    and watch.points_to(report.residual_worst_at, report.residual, residual)
    and watch.tells_of_trend(before, report, context.thresholds)
    and watch.goes_by(context.thresholds)
}

// A group with no scale measures growth from this and not from its own start, since it may begin
// almost exact, and only be disturbed when the others move.
fn largest_first_miss(all: [Watch]) -> F64 {
  claim every watch in all { (watch.first_miss else 0.0) <= result }
  claim result == 0.0 or any watch in all { watch.first_miss == result }

  var largest = 0.0
  for watch in all {
    if watch.first_miss is some(miss) and miss > largest { largest = miss }
  }

  largest
}
