// Watches an iterative calculation, and says when to stop. README.md has an example.

pub module

import ./groups
import ./norms { measure }
import ./reports { summarize }

pub type Group = groups.Group
pub type Tolerance = groups.Tolerance
pub type Norm = groups.Norm
pub type Report = reports.Report
pub type GroupReport = reports.GroupReport
pub type Status = reports.Status

pub type SetupError = no_groups | repeated_name(Text) | bad_tolerance(Text) | too_many_variables

SetupError is Shown {
  fn text(self) -> Text {
    match self {
      :no_groups => "a monitor needs at least one group"
      :repeated_name(name) => "two groups are named {name}"
      :bad_tolerance(name) => "the tolerance of {name} must be finite and not negative"
      :too_many_variables => "the groups have more variables than a list can hold"
    }
  }
}

pub data WrongSize { expected: Int, answer: Int, residual: Int }

WrongSize is Shown {
  fn text(self) -> Text {
    "the groups have {@expected} variables, the answer {@answer} and the residual {@residual}"
  }
}

// Follows one solve. It keeps no copy of the vectors that it's shown.
pub type Monitor { watches: List<Watch>, size: Size, iteration: Int = 0 }

// The groups divide up the variables in order, so each variable is in exactly one.
pub fn Monitor.new(groups_in_order: [Group]) -> Monitor fails SetupError {
  if groups_in_order.is_empty() { fail :no_groups }

  var watches = List<Watch>(), names = Set<Text>(), size: Size = 0
  for group in groups_in_order {
    if names.has(group.name) { fail :repeated_name(group.name) }
    if not group.tolerance.is_valid() { fail :bad_tolerance(group.name) }
    end = Size.of(size + group.size) else fail :too_many_variables
    names.add(group.name)
    watches.push(Watch { group, start: size, end })
    size = end
  }

  Monitor { watches, size }
}

// Call this once for each iteration, starting with the first guess. A failure changes nothing.
pub fn Monitor.observe(edit self, answer: [F64], residual: [F64]) -> Report fails WrongSize {
  if answer.size != @size or residual.size != @size {
    fail WrongSize { expected: @size, answer: answer.size, residual: residual.size }
  }

  var found = List<GroupReport>()
  for edit watch in @watches {
    found.push(watch.observe(answer[watch.start..watch.end], residual[watch.start..watch.end]))
  }

  @iteration += 1
  summarize(@iteration - 1, found)
}

// One group, where its variables are, and what's remembered about it.
type Watch { group: Group, start: Size, end: Size, first_miss: F64? = none }

fn Watch.observe(edit self, answer: [F64], residual: [F64]) -> GroupReport {
  answer_norms = measure(answer)
  residual_norms = measure(residual)
  miss = @group.tolerance.norm.of(residual_norms)
  is_finite =
    answer_norms.has_finite_entries() and residual_norms.has_finite_entries() and miss.is_finite()

  // An infinite first residual would make any later one look small enough.
  if is_finite and @first_miss is none { @first_miss = miss }
  limit = @group.tolerance.limit(@first_miss)

  GroupReport {
    name: @group.name,
    status: if not is_finite { :blown_up } else if miss <= limit { :converged } else { :running },
    answer: answer_norms,
    residual: residual_norms,
    miss,
    limit,
  }
}
