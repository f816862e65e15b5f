// The kernels multiply deviations from each half's center. This gives what to add to a lag's total
// of products, to get that of deviations from the means. For a half whose mean is its center plus
// an offset d, that's:
//   d * (the sum of the first `lag` and the last `lag` deviations) - d * d * (length + lag)

import ./centered { Centered }
import ./plain_sums { ends_before, lost_before, squared_offsets, weighted_ends }
import ./rows { lanes }

// Lags are worked out this many at a time, as they're asked for.
const batch = 4 * lanes

pub type Shifts {
  halves: [Centered],
  // Each half's mean, less its center.
  offsets: List<F64>,
  known: List<F64> = [],
  // The first term of the next lag's shift.
  ends: F64 = 0.0,
  // What rounding has dropped from it, which would otherwise add up over millions of lags.
  lost: F64 = 0.0,
}
  claim @offsets.size == @halves.size > 0
  claim identical(@ends, ends_before(@halves, @offsets, @known.size))
  claim identical(@lost, lost_before(@halves, @offsets, @known.size))
  claim every lag, shift in @known { identical(shift, plain_shift(@halves, @offsets, lag)) }
  claim every method {
    identical(@halves, old @halves) and identical(@offsets, old @offsets)
  }

spec fn plain_shift(halves: [Centered], offsets: [F64], lag: Int) -> F64 {
  require halves.size == offsets.size > 0

  ends_before(halves, offsets, lag)
    + lost_before(halves, offsets, lag)
    - squared_offsets(offsets, offsets.size) * F64(halves[0].draws.size + lag)
}

pub fn Shifts.new(halves: [Centered], take offsets: List<F64>) -> Shifts {
  require offsets.size == halves.size > 0
  claim identical(result.halves, halves) and identical(result.offsets, offsets)

  Shifts { halves, offsets }
}

pub inline fn Shifts.at(edit self, lag: Size) -> F64 {
  claim identical(result, plain_shift(@halves, @offsets, lag))

  while lag >= @known.size {
    decreases lag - @known.size

    @grow()
  }

  @known[lag]
}

simd fn Shifts.grow(edit self) {
  claim @known.size > old @known.size

  (first, length) = (@known.size, @halves[0].draws.size)
  var steps = [rows.zeros; batch / lanes], squares = 0.0
  for i, half in @halves {
    invariant identical(squares, squared_offsets(@offsets, i))
    invariant every row in 0..batch / lanes {
      every k in 0..lanes {
        identical(steps[row][k], weighted_ends(@halves, @offsets, i, first + row * lanes + k))
      }
    }

    offset = @offsets[i]
    squares += offset * offset
    for row in 0..batch / lanes {
      at = first + row * lanes
      both = rows.sum(half.padded_row(at), half.row_from_end(at))
      steps[row] = rows.mul_add(both, [offset; lanes], steps[row])
    }
  }

  var found = [0.0; batch], ends = @ends, lost = @lost
  for i in 0..batch {
    invariant identical(ends, ends_before(@halves, @offsets, first + i))
    invariant identical(lost, lost_before(@halves, @offsets, first + i))
    invariant every j in 0..i {
      identical(found[j], plain_shift(@halves, @offsets, first + j))
    }

    found[i] = ends + lost - squares * F64(length + first + i)
    step = steps[i / lanes][i % lanes]
    lost += rounding_error(ends, step)
    ends += step
  }

  @known.extend(found)
  (@ends, @lost) = (ends, lost)
}

// Exactly what `a + b` drops, by Knuth's two-sum.
inline fn rounding_error(a: F64, b: F64) -> F64 {
  sum = a + b
  kept_of_b = sum - a
  (a - (sum - kept_of_b)) + (b - kept_of_b)
}
