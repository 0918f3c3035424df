// Positions that repeat at a fixed distance, as a field's do when it's stored cell by cell.

import cpu/simd

// `width` neighboring entries from `first`, as many again `stride` further on, and so on.
pub data Pattern { first: Int, width: Int = 1, stride: Int }

pub spec fn Pattern.positions(self, count: Int) -> [Int] {
  if @width < 1 { return [] }
  range_list(0, count).map(at => @first + at / @width * @stride + at % @width)
}

pub fn Pattern.position(self, at: Size) -> Int { @first + at / @width * @stride + at % @width }

pub fn Pattern.fits(self, size: Size, vector_size: Size) -> Bool {
  if @width < 1 or @stride < @width or size % @width != 0 { return false }
  end = i128(@first) + i128(size / @width - 1) * @stride + @width
  size == 0 or (@first >= 0 and end <= vector_size)
}

const lanes = 8

// Fills `out` with the pattern's entries from number `start` on. Dividing is slow, so after the
// first row, each lane finds its next position by adding.
pub simd fn Pattern.gather(self, vector: [F64], start: Size, edit out: [F64]) {
  require 1 <= @width <= @stride <= vector.size

  simd.enable_gathers()
  var done: Size = 0
  if out.size >= lanes {
    var positions = [0; lanes], offsets = [0; lanes]
    for k in 0..lanes {
      (positions[k], offsets[k]) = (@position(start + k), (start + k) % @width)
    }

    (step, shift, gap) = (@position(lanes) - @first, lanes % @width, @stride - @width)
    while done + lanes <= out.size {
      var row = [0.0; lanes]
      for k in 0..lanes { row[k] = vector[positions[k]] }
      for k in 0..lanes { out[done + k] = row[k] }
      for k in 0..lanes {
        offset = offsets[k] + shift
        positions[k] += if offset < @width { step } else { step + gap }
        offsets[k] = if offset < @width { offset } else { offset - @width }
      }

      done += lanes
    }
  }

  for at in done..out.size { out[at] = vector[@position(start + at)] }
}
