// The kernels multiply deviations from each half's center. This gives what to add to a lag's total
// of products, to get that of deviations from the means. If a half's deviations have a mean of m,
// that's m * (the sum of the first `lag` and the last `lag` of them) - m * m * (length + lag).

import ./centered { Centered }
import ./plain_sums { ends_before, lost_before, squared_means, weighted_ends }
import ./rows { lanes }

// Lags are worked out this many at a time, as they're asked for.
const batch = 4 * lanes

pub type Shifts {
  halves: [Centered],
  means: List<F64>,
  known: List<F64> = [],
  // The first term of the next lag's shift.
  ends: F64 = 0.0,
  // What rounding has dropped from it, which would otherwise add up over millions of lags.
  lost: F64 = 0.0,
}
  claim @means.size == @halves.size > 0
  claim identical(@ends, ends_before(@halves, @means, @known.size))
  claim identical(@lost, lost_before(@halves, @means, @known.size))
  claim every lag, shift in @known { identical(shift, plain_shift(@halves, @means, lag)) }
  claim every method {
    identical(@halves, old @halves) and identical(@means, old @means)
  }

spec fn plain_shift(halves: [Centered], means: [F64], lag: Int) -> F64 {
  require halves.size == means.size > 0

  ends_before(halves, means, lag)
    + lost_before(halves, means, lag)
    - squared_means(means, means.size) * F64(halves[0].draws.size + lag)
}

pub fn Shifts.new(halves: [Centered], take means: List<F64>) -> Shifts {
  require means.size == halves.size > 0
  claim identical(result.halves, halves) and identical(result.means, means)

  Shifts { halves, means }
}

pub inline fn Shifts.at(edit self, lag: Size) -> F64 {
  claim identical(result, plain_shift(@halves, @means, lag))

  while lag >= @known.size {
    decreases lag - @known.size

    @grow()
  }

  @known[lag]
}

simd fn Shifts.grow(edit self) {
  claim @known.size > old @known.size

  (first, length) = (@known.size, @halves[0].draws.size)
  var steps = [rows.zeros; batch / lanes], squares = 0.0
  for i, half in @halves {
    invariant identical(squares, squared_means(@means, i))
    invariant every row in 0..batch / lanes {
      every k in 0..lanes {
        identical(steps[row][k], weighted_ends(@halves, @means, i, first + row * lanes + k))
      }
    }

    mean = @means[i]
    squares += mean * mean
    for row in 0..batch / lanes {
      at = first + row * lanes
      both = rows.sum(half.padded_row(at), half.row_from_end(at))
      steps[row] = rows.mul_add(both, [mean; lanes], steps[row])
    }
  }

  var found = [0.0; batch], ends = @ends, lost = @lost
  for i in 0..batch {
    invariant identical(ends, ends_before(@halves, @means, first + i))
    invariant identical(lost, lost_before(@halves, @means, first + i))
    invariant every j in 0..i { identical(found[j], plain_shift(@halves, @means, first + j)) }

    found[i] = ends + lost - squares * F64(length + first + i)
    step = steps[i / lanes][i % lanes]
    lost += rounding_error(ends, step)
    ends += step
  }

  @known.extend(found)
  (@ends, @lost) = (ends, lost)
}

// Exactly what `a + b` drops, by Knuth's two-sum.
inline fn rounding_error(a: F64, b: F64) -> F64 {
  sum = a + b
  kept_of_b = sum - a
  (a - (sum - kept_of_b)) + (b - kept_of_b)
}
