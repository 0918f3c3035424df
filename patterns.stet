// Positions that repeat at a fixed distance, as a field's do when it's stored cell by cell.

import cpu/simd

// `width` neighboring entries from `first`, as many again `stride` further on, and so on.
pub data Pattern { first: Int, width: Int = 1, stride: Int }

// The position of entry number `at`.
pub spec fn Pattern.nth(self, at: Int) -> Int {
  if @width < 1 { @first } else { @first + at / @width * @stride + at % @width }
}

pub spec fn Pattern.positions(self, count: Int) -> [Int] {
  claim result.size == max(count, 0) and every at, position in result { position == @nth(at) }

  range_list(0, count).map(at => @nth(at))
}

pub spec fn Pattern.is_well_formed(self, size: Int, vector_size: Int) -> Bool {
  1 <= @width <= @stride
    and size % @width == 0
    and every position in @positions(size) { 0 <= position < vector_size }
}

pub fn Pattern.position(self, at: Size) -> Int {
  proved require 1 <= @width <= @stride and @first >= 0 and @nth(at) <= Int.max_value()
  claim result == @nth(at) and result >= @first

  @first + at / @width * @stride + at % @width
}

pub fn Pattern.fits(self, size: Size, vector_size: Size) -> Bool {
  claim never panics
  claim result == @is_well_formed(size, vector_size)

  if @width < 1 or @stride < @width or size % @width != 0 { return false }
  end = i128(@first) + i128(size / @width - 1) * @stride + @width
  prove size == 0 or (@positions(size)[0] == @first and @positions(size)[size - 1] == end - 1)
  size == 0 or (@first >= 0 and end <= vector_size)
}

const lanes = 8

// Fills `out` with the pattern's entries from number `start` on. Dividing is slow, so after the
// first row, each lane finds its next position by adding.
pub simd fn Pattern.gather(self, vector: [F64], start: Size, edit out: [F64]) {
  proved require 1 <= @width <= @stride <= vector.size and 0 <= @first <= vector.size
  proved require every at in start..start + out.size { 0 <= @nth(at) < vector.size }
  proved require start + out.size <= vector.size
  claim never panics
  claim every at, x in out { identical(x, vector[@nth(start + at)]) }

  simd.enable_gathers()
  var done: Size = 0
  if out.size >= lanes {
    var positions = [0; lanes], offsets = [0; lanes]
    for k in 0..lanes {
      (positions[k], offsets[k]) = (@position(start + k), (start + k) % @width)
    }

    proof step_is_small(self)
    (step, shift, gap) = (@position(lanes) - @first, lanes % @width, @stride - @width)
    while done + lanes <= out.size {
      invariant every k in 0..lanes {
        positions[k] == @nth(start + done + k) and offsets[k] == (start + done + k) % @width
      }

      prove every k in 0..lanes { @steps_on(start + done + k, lanes) } by {
        steps_add_up(self, start + done + k, lanes)
      }

      var row = [0.0; lanes]
      for k in 0..lanes { row[k] = vector[positions[k]] }
      for k in 0..lanes { out[done + k] = row[k] }

      // The invariant shows that nothing wraps, and testing for that would double the instructions.
      for k in 0..lanes {
        offset = offsets[k] +% shift
        positions[k] = positions[k] +% if offset < @width { step } else { step +% gap }
        offsets[k] = if offset < @width { offset } else { offset -% @width }
      }

      done += lanes
    }
  }

  for at in done..out.size { out[at] = vector[@position(start + at)] }
}

// This is what a pattern means to its user.
pub proof fn rows_are_a_stride_apart(pattern: Pattern, row: Int, offset: Int) {
  require row >= 0 and 0 <= offset < pattern.width
  claim pattern.nth(row * pattern.width + offset) == pattern.first + row * pattern.stride + offset
}

// Moving on by `count` entries crosses one more gap if the two offsets add up to a whole width.
spec fn Pattern.steps_on(self, at: Int, count: Int) -> Bool {
  require @width >= 1

  (offset, step) = (at % @width + count % @width, @nth(count) - @first)
  if offset < @width {
    @nth(at + count) == @nth(at) + step and (at + count) % @width == offset
  } else {
    @nth(at + count) == @nth(at) + step + @stride - @width
      and (at + count) % @width == offset - @width
  }
}

proof fn steps_add_up(pattern: Pattern, at: Int, count: Int) {
  require at >= 0 and count >= 0 and pattern.width >= 1
  claim pattern.steps_on(at, count)

  width = pattern.width
  offset = at % width + count % width
  if offset < width {
    division_is_unique(at + count, width, at / width + count / width, offset)
  } else {
    division_is_unique(at + count, width, at / width + count / width + 1, offset - width)
  }
}

proof fn step_is_small(pattern: Pattern) {
  require 1 <= pattern.width <= pattern.stride
  claim 0 <= pattern.nth(lanes) - pattern.first <= lanes * pattern.stride + lanes
}
