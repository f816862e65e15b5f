// A fast Fourier transform that works on four sequences at once, one in each lane.

import math { pi }
import ./rows { Row, lanes }

pub data Complex { re: F64, im: F64 }

// The point that is this many clockwise turns round the unit circle.
pub fn Complex.root(turns: F64) -> Complex {
  angle = -2.0 * pi * turns
  Complex { re: angle.cos(), im: angle.sin() }
}

inline fn Complex.times(self, other: Complex) -> Complex {
  Complex { re: @re * other.re - @im * other.im, im: @re * other.im + @im * other.re }
}

inline fn Complex.in_every_lane(self) -> ComplexRow {
  ComplexRow { re: [@re; lanes], im: [@im; lanes] }
}

pub data ComplexRow { re: Row = rows.zeros, im: Row = rows.zeros }

pub inline fn ComplexRow.times(self, other: ComplexRow) -> ComplexRow {
  var re = rows.zeros, im = rows.zeros
  for k in 0..lanes {
    re[k] = @re[k].mul_add(other.re[k], -(@im[k] * other.im[k]))
    im[k] = @re[k].mul_add(other.im[k], @im[k] * other.re[k])
  }

  ComplexRow { re, im }
}

inline fn sum_and_difference(a: ComplexRow, b: ComplexRow) -> (ComplexRow, ComplexRow) {
  var sum = ComplexRow {}, difference = ComplexRow {}
  for k in 0..lanes {
    (sum.re[k], difference.re[k]) = (a.re[k] + b.re[k], a.re[k] - b.re[k])
    (sum.im[k], difference.im[k]) = (a.im[k] + b.im[k], a.im[k] - b.im[k])
  }

  (sum, difference)
}

inline fn ComplexRow.times_minus_i(self) -> ComplexRow {
  var im = rows.zeros
  for k in 0..lanes { im[k] = -@re[k] }
  ComplexRow { re: @im, im }
}

// A block of this many rows fits in the nearest cache.
const cached_rows = 256

// A transform of one size. It splits the data into ever smaller blocks, and each block needs just
// one root of unity, which is roots[its number] at any level.
pub type Transform { pub readonly size: Size, roots: List<Complex> }

pub fn Transform.new(size: Size) -> Transform {
  require size >= 4, size.is_power_of_two()

  var roots: List<Complex> = [Complex { re: 1.0, im: 0.0 }]
  while roots.size < size / 4 {
    known = roots.size
    turn = Complex.root(1.0 / F64(8 * known))
    for i in 0..known { roots.push(roots[i].times(turn)) }
  }

  Transform { size, roots }
}

// Replaces each lane with its transform, leaving frequency f at `position(f)`.
pub simd fn Transform.apply(self, edit data: [ComplexRow]) {
  require data.size == @size

  // If the size isn't a power of four, the first split is in two.
  var largest = @size
  if @size.trailing_zeros() % 2 == 1 {
    largest = @size / 2
    for i in 0..largest {
      (data[i], data[largest + i]) = sum_and_difference(data[i], data[largest + i])
    }
  }

  // This goes depth first, so that once a block fits in a cache, all its levels are done there.
  stretch = min(largest, cached_rows)
  for start in 0..@size by stretch {
    var size = largest
    while size >= 4 {
      // At each level, split the blocks that begin in this stretch.
      for number in start.ceil_div(size)..(start + stretch).ceil_div(size) {
        split_in_four(edit data[number * size..(number + 1) * size], @roots[number])
      }

      size /= 4
    }
  }
}

// Reverses the bits of the frequency.
pub inline fn Transform.position(self, frequency: Size) -> Size {
  Int(u64(frequency).reverse_bits() >> (64 - @size.trailing_zeros()))
}

inline fn split_in_four(edit block: [ComplexRow], root: Complex) {
  squared = root.times(root)
  (root1, root2) = (root.in_every_lane(), squared.in_every_lane())
  root3 = squared.times(root).in_every_lane()
  quarter = block.size / 4
  for a in 0..quarter {
    (b, c, d) = (a + quarter, a + 2 * quarter, a + 3 * quarter)
    (even_sum, even_difference) = sum_and_difference(block[a], block[c].times(root2))
    (odd_sum, odd_difference) = sum_and_difference(block[b].times(root1), block[d].times(root3))
    (block[a], block[b]) = sum_and_difference(even_sum, odd_sum)
    (block[c], block[d]) = sum_and_difference(even_difference, odd_difference.times_minus_i())
  }
}
