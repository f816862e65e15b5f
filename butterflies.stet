// The steps of a Fourier transform that fit in registers.

import math { pi }
import ./rows { Row, lanes }

pub data Complex { re: F64, im: F64 }

// The point that is this many clockwise turns round the unit circle.
pub fn Complex.root(turns: F64) -> Complex {
  angle = -2.0 * pi * turns
  Complex { re: angle.cos(), im: angle.sin() }
}

pub const eighth_turn = Complex.root(0.125)

pub inline fn Complex.times(self, other: Complex) -> Complex {
  Complex { re: @re * other.re - @im * other.im, im: @re * other.im + @im * other.re }
}

pub inline fn Complex.in_every_lane(self) -> ComplexRow {
  ComplexRow { re: [@re; lanes], im: [@im; lanes] }
}

pub data ComplexRow { re: Row = rows.zeros, im: Row = rows.zeros }

pub inline fn ComplexRow.times(self, other: ComplexRow) -> ComplexRow {
  var product = ComplexRow {}
  for k in 0..lanes {
    product.re[k] = @re[k].mul_add(other.re[k], -(@im[k] * other.im[k]))
    product.im[k] = @re[k].mul_add(other.im[k], @im[k] * other.re[k])
  }

  product
}

pub type Eight = [ComplexRow; 8]

pub inline fn transposed(points: Eight) -> Eight {
  var re = [rows.zeros; 8], im = [rows.zeros; 8], turned = [ComplexRow {}; 8]
  for i in 0..8 { (re[i], im[i]) = (points[i].re, points[i].im) }
  (re, im) = (rows.transposed(re), rows.transposed(im))
  for i in 0..8 { turned[i] = ComplexRow { re: re[i], im: im[i] } }
  turned
}

// The roots of unity for three levels of splits: one for the block, one for its first half, and one
// each for its first and third quarters. The part after each of those has -i times its root.
pub type Roots = [ComplexRow; 4]

// Splits a block into 2, 4 or 8, given one point from each of the parts.
pub inline fn split<ways>(edit points: [ComplexRow; ways], roots: Roots) {
  for level in 0..3 {
    gap = ways >> (level + 1)
    for pair in 0..ways / 2 {
      if gap == 0 { continue }
      block = pair / gap
      at = pair + block * gap
      (points[at], points[at + gap]) =
        butterfly(points[at], points[at + gap], roots[level + block / 2], block % 2 == 1)
    }
  }
}

// Splits the whole data into 8. That's block 0, most of whose roots are 1.
pub inline fn split_top(whole: Eight) -> Eight {
  var points = copy whole
  for at in 0..4 {
    (points[at], points[at + 4]) = sum_and_difference(points[at], points[at + 4], false)
  }

  for at in 0..2 {
    (points[at], points[at + 2]) = sum_and_difference(points[at], points[at + 2], false)
    (points[at + 4], points[at + 6]) = sum_and_difference(points[at + 4], points[at + 6], true)
  }

  (points[0], points[1]) = sum_and_difference(points[0], points[1], false)
  (points[2], points[3]) = sum_and_difference(points[2], points[3], true)
  (points[4], points[5]) = butterfly(points[4], points[5], eighth_turn.in_every_lane(), false)
  (points[6], points[7]) = butterfly(points[6], points[7], eighth_turn.in_every_lane(), true)
  points
}

// Undoes `split`, and multiplies by `ways`.
pub inline fn join<ways>(edit points: [ComplexRow; ways], roots: Roots) {
  for level in reverse 0..3 {
    gap = ways >> (level + 1)
    for pair in 0..ways / 2 {
      if gap == 0 { continue }
      block = pair / gap
      at = pair + block * gap
      (points[at], points[at + gap]) =
        inverse_butterfly(points[at], points[at + gap], roots[level + block / 2], block % 2 == 1)
    }
  }
}

// Returns a + root * b and a - root * b, in six instructions. If it's turned, b is -i times as
// much.
inline fn butterfly(
  a: ComplexRow,
  b: ComplexRow,
  root: ComplexRow,
  is_turned: Bool,
) -> (ComplexRow, ComplexRow) {
  var sum = ComplexRow {}, difference = ComplexRow {}
  for k in 0..lanes {
    if is_turned {
      sum.re[k] = root.im[k].mul_add(b.re[k], root.re[k].mul_add(b.im[k], a.re[k]))
      sum.im[k] = root.im[k].mul_add(b.im[k], (-root.re[k]).mul_add(b.re[k], a.im[k]))
    } else {
      sum.re[k] = (-root.im[k]).mul_add(b.im[k], root.re[k].mul_add(b.re[k], a.re[k]))
      sum.im[k] = root.im[k].mul_add(b.re[k], root.re[k].mul_add(b.im[k], a.im[k]))
    }

    difference.re[k] = a.re[k].mul_add(2.0, -sum.re[k])
    difference.im[k] = a.im[k].mul_add(2.0, -sum.im[k])
  }

  (sum, difference)
}

// A butterfly whose root is 1.
inline fn sum_and_difference(
  a: ComplexRow,
  b: ComplexRow,
  is_turned: Bool,
) -> (ComplexRow, ComplexRow) {
  if is_turned {
    return (
      ComplexRow { re: rows.sum(a.re, b.im), im: rows.difference(a.im, b.re) },
      ComplexRow { re: rows.difference(a.re, b.im), im: rows.sum(a.im, b.re) },
    )
  }

  (
    ComplexRow { re: rows.sum(a.re, b.re), im: rows.sum(a.im, b.im) },
    ComplexRow { re: rows.difference(a.re, b.re), im: rows.difference(a.im, b.im) },
  )
}

inline fn inverse_butterfly(
  sum: ComplexRow,
  difference: ComplexRow,
  root: ComplexRow,
  is_turned: Bool,
) -> (ComplexRow, ComplexRow) {
  var a = ComplexRow {}, b = ComplexRow {}
  for k in 0..lanes {
    (a.re[k], a.im[k]) = (sum.re[k] + difference.re[k], sum.im[k] + difference.im[k])
    re = if is_turned { difference.im[k] - sum.im[k] } else { sum.re[k] - difference.re[k] }
    im = if is_turned { sum.re[k] - difference.re[k] } else { sum.im[k] - difference.im[k] }
    b.re[k] = re.mul_add(root.re[k], im * root.im[k])
    b.im[k] = im.mul_add(root.re[k], -(re * root.im[k]))
  }

  (a, b)
}
