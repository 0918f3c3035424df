// Watches an iterative calculation, and says when to stop. README.md has an example.

pub module

import ./groups
import ./options as option
import ./reports { summarize }
import ./watches { Context, Watch }

pub type Group = groups.Group
pub type Tolerance = groups.Tolerance
pub type Norm = groups.Norm
pub type Options = option.Options
pub type Report = reports.Report
pub type GroupReport = reports.GroupReport
pub type Status = reports.Status

pub type SetupError =
  | no_groups
  | repeated_name(Text)
  | bad_tolerance(Text)
  | too_many_variables
  | bad_option(Text)

SetupError is Shown {
  fn text(self) -> Text {
    match self {
      :no_groups => "a monitor needs at least one group"
      :repeated_name(name) => "two groups are named {name}"
      :bad_tolerance(name) => "the tolerance of {name} must be finite and not negative"
      :too_many_variables => "the groups have more variables than a list can hold"
      :bad_option(name) => "the option {name} is out of range"
    }
  }
}

pub data WrongSize { expected: Int, answer: Int, residual: Int }

WrongSize is Shown {
  fn text(self) -> Text {
    "the groups have {@expected} variables, the answer {@answer} and the residual {@residual}"
  }
}

// Follows one solve. It keeps no copy of the vectors that it's shown.
pub type Monitor { watches: List<Watch>, size: Size, options: Options, iteration: Int = 0 }

// The groups divide up the variables in order, so each variable is in exactly one.
pub fn Monitor.new(groups_in_order: [Group], options: Options = Options {}) -> Monitor
    fails SetupError {
  if options.first_invalid() is some(name) { fail :bad_option(name) }
  if groups_in_order.is_empty() { fail :no_groups }

  var watches = List<Watch>(), names = Set<Text>(), size: Size = 0
  for group in groups_in_order {
    if names.has(group.name) { fail :repeated_name(group.name) }
    if not group.tolerance.is_valid() { fail :bad_tolerance(group.name) }
    end = Size.of(size + group.size) else fail :too_many_variables
    names.add(group.name)
    watches.push(Watch(group, size, end))
    size = end
  }

  Monitor { watches, size, options }
}

// Call this once for each iteration, starting with the first guess. A failure changes nothing.
pub fn Monitor.observe(edit self, answer: [F64], residual: [F64]) -> Report fails WrongSize {
  if answer.size != @size or residual.size != @size {
    fail WrongSize { expected: @size, answer: answer.size, residual: residual.size }
  }

  context = Context {
    iteration: @iteration,
    baseline: largest_first_miss(@watches),
    options: @options,
  }

  var found = List<GroupReport>()
  for edit watch in @watches {
    (start, end) = (watch.start, watch.end)
    found.push(watch.observe(answer[start..end], residual[start..end], context))
  }

  @iteration += 1
  summarize(context.iteration, found)
}

// Growth is measured from this and not from a group's own start, since a group may begin almost
// exact, and only be disturbed when the others move.
fn largest_first_miss(all: [Watch]) -> F64 {
  var largest = 0.0
  for watch in all {
    if watch.first_miss is some(miss) and miss > largest { largest = miss }
  }

  largest
}
