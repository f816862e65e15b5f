// The steps of a Fourier transform that fit in registers.

import math { pi }
import ./rows { Row, lanes }

pub data Complex { re: F64, im: F64 }

// The point that is this many clockwise turns round the unit circle.
pub fn Complex.root(turns: F64) -> Complex {
  angle = -2.0 * pi * turns
  Complex { re: angle.cos(), im: angle.sin() }
}

pub inline fn Complex.times(self, other: Complex) -> Complex {
  Complex { re: @re * other.re - @im * other.im, im: @re * other.im + @im * other.re }
}

pub inline fn Complex.in_every_lane(self) -> ComplexRow {
  ComplexRow { re: [@re; lanes], im: [@im; lanes] }
}

pub data ComplexRow { re: Row = rows.zeros, im: Row = rows.zeros }

pub inline fn ComplexRow.times(self, other: ComplexRow) -> ComplexRow {
  var product = ComplexRow {}
  for k in 0..lanes {
    product.re[k] = @re[k].mul_add(other.re[k], -(@im[k] * other.im[k]))
    product.im[k] = @re[k].mul_add(other.im[k], @im[k] * other.re[k])
  }

  product
}

pub type Eight = [ComplexRow; 8]

pub inline fn transposed(points: Eight) -> Eight {
  var re = [rows.zeros; 8], im = [rows.zeros; 8], turned = [ComplexRow {}; 8]
  for i in 0..8 { (re[i], im[i]) = (points[i].re, points[i].im) }
  (re, im) = (rows.transposed(re), rows.transposed(im))
  for i in 0..8 { turned[i] = ComplexRow { re: re[i], im: im[i] } }
  turned
}

// The roots of unity for three levels of splits: one for the block, one for its first half, and one
// each for its first and third quarters. The part after each of those has -i times its root.
pub type Roots = [ComplexRow; 4]

// Splits a block into 2, 4 or 8, given one point from each of the parts.
pub inline fn split<ways>(edit points: [ComplexRow; ways], roots: Roots) {
  for level in 0..3 {
    gap = ways >> (level + 1)
    for pair in 0..ways / 2 {
      if gap == 0 { continue }
      block = pair / gap
      at = pair + block * gap
      (points[at], points[at + gap]) =
        butterfly(points[at], points[at + gap], roots[level + block / 2], block % 2 == 1)
    }
  }
}

// Undoes `split`, and multiplies by `ways`.
pub inline fn join<ways>(edit points: [ComplexRow; ways], roots: Roots) {
  for level in reverse 0..3 {
    gap = ways >> (level + 1)
    for pair in 0..ways / 2 {
      if gap == 0 { continue }
      block = pair / gap
      at = pair + block * gap
      (points[at], points[at + gap]) =
        inverse_butterfly(points[at], points[at + gap], roots[level + block / 2], block % 2 == 1)
    }
  }
}

// Returns a + root * b and a - root * b, in six instructions. If it's turned, b is -i times as
// much.
inline fn butterfly(
  a: ComplexRow,
  b: ComplexRow,
  root: ComplexRow,
  is_turned: Bool,
) -> (ComplexRow, ComplexRow) {
  var sum = ComplexRow {}, difference = ComplexRow {}
  for k in 0..lanes {
    if is_turned {
      sum.re[k] = root.im[k].mul_add(b.re[k], root.re[k].mul_add(b.im[k], a.re[k]))
      sum.im[k] = root.im[k].mul_add(b.im[k], (-root.re[k]).mul_add(b.re[k], a.im[k]))
    } else {
      sum.re[k] = (-root.im[k]).mul_add(b.im[k], root.re[k].mul_add(b.re[k], a.re[k]))
      sum.im[k] = root.im[k].mul_add(b.re[k], root.re[k].mul_add(b.im[k], a.im[k]))
    }

    difference.re[k] = a.re[k].mul_add(2.0, -sum.re[k])
    difference.im[k] = a.im[k].mul_add(2.0, -sum.im[k])
  }

  (sum, difference)
}

inline fn inverse_butterfly(
  sum: ComplexRow,
  difference: ComplexRow,
  root: ComplexRow,
  is_turned: Bool,
) -> (ComplexRow, ComplexRow) {
  var a = ComplexRow {}, b = ComplexRow {}
  for k in 0..lanes {
    (a.re[k], a.im[k]) = (sum.re[k] + difference.re[k], sum.im[k] + difference.im[k])
    re = if is_turned { difference.im[k] - sum.im[k] } else { sum.re[k] - difference.re[k] }
    im = if is_turned { sum.re[k] - difference.re[k] } else { sum.im[k] - difference.im[k] }
    b.re[k] = re.mul_add(root.re[k], im * root.im[k])
    b.im[k] = im.mul_add(root.re[k], -(re * root.im[k]))
  }

  (a, b)
}
