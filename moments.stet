// The mean and variance of a run of finite draws.

import ./plain_sums {
  deviations_before, deviations_of_blocks, accumulated_lane, totals_of_accumulators,
}
import ./rows { lanes }
import ./tally { block }

// Each sum is kept in this many rows, so that an addition doesn't wait for the one before it. A
// round deals one row of draws to each.
const accumulators = 4
const round_size = accumulators * lanes

// Beyond these, 2^-exponent would overflow or vanish.
const lowest_exponent = -1023
const highest_exponent = 1074

pub type Exponent = Int where lowest_exponent <= it <= highest_exponent

// The floats are in units of 2^exponent, which is close enough to the size of the draws that no
// square overflows or vanishes, whatever units the draws are in.
pub data Moments {
  exponent: Exponent,
  // The mean is center + offset. The offset keeps the digits that don't fit in the center, which
  // matter when the draws are far from zero and close to each other.
  center: F64,
  offset: F64,
  scaled_variance: F64,
}

pub fn Moments.mean(self) -> F64 { (@center + @offset).ldexp(@exponent) }

// The sample variance, which divides by one less than the number of draws.
pub fn Moments.variance(self) -> F64 { @scaled_variance.ldexp(2 * @exponent) }

// What to multiply a draw by, to put it in these units.
pub fn Moments.scale(self) -> F64 { scale_for(@exponent) }

// The exponent of about the size of the draws.
pub fn Moments.natural_exponent(self) -> Exponent {
  nearest_exponent(@exponent + (@center.abs() + @scaled_variance.sqrt()).frexp().1)
}

fn nearest_exponent(wanted: Int) -> Exponent { wanted.clamp(lowest_exponent, highest_exponent) }

// The same moments in units of 2^exponent.
pub fn Moments.in_units(self, exponent: Exponent) -> Moments {
  shift = @exponent - exponent
  if shift == 0 { return self }
  Moments {
    exponent,
    center: @center.ldexp(shift),
    offset: @offset.ldexp(shift),
    scaled_variance: @scaled_variance.ldexp(2 * shift),
  }
}

// The same moments, with the center as near to the mean as a float can be.
pub fn Moments.recentered(self) -> Moments {
  center = @center + @offset
  Moments { ..self, center, offset: @offset - (center - @center) }
}

pub fn Moments.is_wider_than(self, other: Moments) -> Bool {
  @in_units(other.exponent).scaled_variance > other.scaled_variance
}

pub fn scale_for(exponent: Exponent) -> F64 { F64(1).ldexp(-exponent) }

// Uses the corrected two-pass method: a rough mean first, and then deviations from it, whose sum
// says how far off it was. Unlike a tally, it's accurate for any finite draws.
pub fn measure(draws: [F64]) -> Moments {
  require draws.size >= 2

  size = F64(draws.size)
  (unscaled_sum, largest) = sum_and_largest(draws, 1.0)
  exponent = nearest_exponent(largest.frexp().1)
  scale = scale_for(exponent)
  sum = if unscaled_sum.is_finite() {
    unscaled_sum * scale
  } else {
    sum_and_largest(draws, scale).0
  }

  center = draws[0] * scale + sum / size

  (deviations, squares) = sum_in_blocks(draws, scale, center)
  offset = deviations / size
  scaled_variance = (squares - deviations * offset) / (size - 1.0)
  Moments { exponent, center, offset, scaled_variance }
}

// Returns the scaled sum of each draw less the first, and the largest magnitude of a draw.
simd fn sum_and_largest(draws: [F64], scale: F64) -> (F64, F64) {
  require draws.size >= 1

  origin = draws[0] * scale
  var sums = [rows.zeros; accumulators], peaks = [rows.zeros; accumulators], at: Size = 0
  while at + round_size <= draws.size {
    for i in 0..accumulators {
      row = rows.load(draws, at + i * lanes)
      for k in 0..lanes {
        sums[i][k] += row[k].mul_add(scale, -origin)
        peaks[i][k] = larger(row[k].abs(), peaks[i][k])
      }
    }

    at += round_size
  }

  var sum = 0.0, largest = 0.0
  for i in 0..accumulators {
    sum += rows.total(sums[i])
    for k in 0..lanes { largest = larger(peaks[i][k], largest) }
  }

  for draw in draws[at..] {
    sum += draw.mul_add(scale, -origin)
    largest = larger(draw.abs(), largest)
  }

  (sum, largest)
}

// Unlike `max`, this has no case for a NaN, and is one instruction.
inline fn larger(a: F64, b: F64) -> F64 {
  if a > b { a } else { b }
}

// Each block's sums start from zero, as a tally's do, which keeps a long half's errors small.
fn sum_in_blocks(draws: [F64], scale: F64, center: F64) -> (F64, F64) {
  claim deviations_of_blocks(draws, scale, center, draws.size.ceil_div(block))
    .are(result.0, result.1)

  var sum = 0.0, squares = 0.0
  for i in 0..draws.size.ceil_div(block) {
    found = sum_deviations(draws[i * block..].first_items(block), scale, center)
    sum += found.0
    squares += found.1
  }

  (sum, squares)
}

// Returns the sum of the scaled draws' deviations from the center, and the sum of their squares.
simd fn sum_deviations(draws: [F64], scale: F64, center: F64) -> (F64, F64) {
  claim deviations_before(draws, scale, center, draws.size).are(result.0, result.1)

  var sums = [rows.zeros; accumulators], square_sums = [rows.zeros; accumulators], at: Size = 0
  while at + round_size <= draws.size {
    invariant at % round_size == 0 and at <= draws.size
    invariant every i in 0..accumulators {
      every k in 0..lanes {
        accumulated_lane(draws, scale, center, at / round_size, i * lanes + k)
          .are(sums[i][k], square_sums[i][k])
      }
    }

    for i in 0..accumulators {
      row = rows.load(draws, at + i * lanes)
      for k in 0..lanes {
        deviation = row[k].mul_add(scale, -center)
        sums[i][k] += deviation
        square_sums[i][k] = deviation.mul_add(deviation, square_sums[i][k])
      }
    }

    at += round_size
  }

  var sum = 0.0, squares = 0.0
  for i in 0..accumulators {
    invariant totals_of_accumulators(draws, scale, center, i).are(sum, squares)

    sum += rows.total(sums[i])
    squares += rows.total(square_sums[i])
  }

  for draw in draws[at..] {
    deviation = draw.mul_add(scale, -center)
    sum += deviation
    squares = deviation.mul_add(deviation, squares)
  }

  (sum, squares)
}
