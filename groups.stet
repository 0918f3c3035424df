// What a caller says about its variables.

import ./norms { Norms }
import ./patterns { Pattern }

pub type Norm = l1 | l2 | max

// A residual is small enough when its norm is at most `absolute`, or at most `relative` times the
// group's first residual.
pub data Tolerance { absolute: F64 = 0.0, relative: F64 = 0.0, norm: Norm = :l2 }

// Where a group's variables are. Positions count from 0, and a list may be in any order. Patterns
// and lists get their positions first, and then each `rest` in turn takes the lowest that are left.
pub type Layout = rest | pattern(Pattern) | list(List<Int>)

// `size` variables, and their equations.
pub data Group {
  name: Text,
  size: Size,
  tolerance: Tolerance,
  // The size of a residual that's ordinary for this group, in its own units and in the norm that
  // its tolerance names. It's finite and not negative, and only used to judge growth. Without
  // one, the group goes by the first residuals of all groups, whatever their units.
  scale: F64? = none,
  layout: Layout = :rest,
}

pub fn Group.has_valid_scale(self) -> Bool {
  scale = @scale else return true
  scale.is_finite() and scale >= 0.0
}

// Whether the layout has the group's size, and stays inside vectors of this size.
pub fn Group.fits(self, vector_size: Size) -> Bool {
  claim never panics
  claim result == @is_well_formed(vector_size)

  match @layout {
    :rest => true
    :pattern(pattern) => pattern.fits(@size, vector_size)
    :list(positions) => positions.size == @size and positions.all(at => 0 <= at < vector_size)
  }
}

// The positions that the group's pattern or list gives.
pub spec fn Group.given(self) -> [Int] {
  match @layout {
    :rest => []
    :pattern(pattern) => pattern.positions(@size)
    :list(positions) => positions
  }
}

pub spec fn Group.is_well_formed(self, vector_size: Int) -> Bool {
  match @layout {
    :rest => true
    :pattern(pattern) => pattern.is_well_formed(@size, vector_size)
    :list(positions) => positions.size == @size and every at in positions { 0 <= at < vector_size }
  }
}

pub fn Group.given_count(self) -> Size {
  if @layout is :rest { 0 } else { @size }
}

pub fn Group.given_position(self, at: Size) -> Int {
  proved require @is_well_formed(1 << 56) and at < @given().size
  claim never panics
  claim result == @given()[at]

  match @layout {
    :rest => panic("a group with no pattern or list gives no positions")
    :pattern(pattern) => pattern.position(at)
    :list(positions) => positions[at]
  }
}

pub fn Norm.of(self, norms: Norms) -> F64 {
  match self {
    :l1 => norms.l1
    :l2 => norms.l2
    :max => norms.max
  }
}

pub fn Tolerance.is_valid(self) -> Bool {
  @absolute.is_finite() and @absolute >= 0.0 and @relative.is_finite() and @relative >= 0.0
}

// The largest norm that's small enough.
pub fn Tolerance.limit(self, first_residual: F64?) -> F64 {
  claim if @is_valid() {
    every miss: F64 {
      (miss <= result)
        == (miss <= @absolute or (first_residual is some(first) and miss <= @relative * first))
    }
  }

  first = first_residual else return @absolute
  if @relative * first > @absolute { @relative * first } else { @absolute }
}
