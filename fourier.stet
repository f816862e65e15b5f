// A fast Fourier transform, for products of spectra. Point p is in lane p % 8 of row p / 8. The
// frequencies come out in an order of their own, which the inverse expects.
//
// It splits the data into ever smaller blocks. Block n's halves are blocks 2n and 2n + 1, and each
// block needs just one root of unity, which depends only on its number.

import ./butterflies { Complex, ComplexRow, Eight, Roots, eighth_turn }
import ./rows { Row, lanes }

// A block of eight rows is a leaf, whose six levels are all done in registers.
const leaf_rows = 8

// After the top split, each eighth has to hold a leaf.
pub const min_points = 8 * leaf_rows * lanes

pub type Transform {
  pub readonly points: Size,
  // Block n's root.
  roots: List<Complex>,
  // Block 32n's root, for leaf n.
  leaf_roots: List<Complex>,
}

pub fn Transform.new(points: Size) -> Transform {
  require points >= min_points, points.is_power_of_two()

  leaves = points / lanes / leaf_rows
  Transform { points, roots: roots_of(4 * leaves, 1), leaf_roots: roots_of(leaves, 32) }
}

// The roots of blocks 0, step, 2 * step and so on. Each bit of a block's number adds its own angle.
fn roots_of(count: Size, step: Size) -> List<Complex> {
  var roots = List.filled(count, Complex { re: 1.0, im: 0.0 }), known = 1
  while known < count {
    turn = Complex.root(1.0 / F64(4 * step * known))
    for i in 0..known { roots[known + i] = roots[i].times(turn) }
    known *= 2
  }

  roots
}

// Block 4k's root in lane k.
const lane_roots = in_lanes(roots_of(lanes, 4))

fn in_lanes(points: [Complex]) -> ComplexRow {
  var row = ComplexRow {}
  for k in 0..lanes { (row.re[k], row.im[k]) = (points[k].re, points[k].im) }
  row
}

inline fn Transform.roots_for(self, number: Size) -> Roots {
  [
    @roots[number].in_every_lane(),
    @roots[2 * number].in_every_lane(),
    @roots[4 * number].in_every_lane(),
    @roots[4 * number + 2].in_every_lane(),
  ]
}

// The roots for splitting a leaf's row k, in lane k.
inline fn Transform.roots_within(self, leaf: Size) -> Roots {
  third = @leaf_roots[leaf].in_every_lane().times(lane_roots)
  second = third.times(third)
  [second.times(second), second, third, third.times(eighth_turn.in_every_lane())]
}

// Adds each frequency's squared magnitude to `power`, and leaves scratch in `data`. The caller has
// done `butterflies.split_top`, as it loaded the data.
pub fn Transform.add_power(self, edit data: [ComplexRow], edit power: [Row]) {
  require data.size * lanes == @points, power.size == data.size

  @descend_eighths(edit data, 0, (leaves, first) => {
    @add_leaves_power(leaves, first, edit power[first * leaf_rows..][..leaves.size])
  })
}

// The same, but it adds each frequency's square.
pub fn Transform.add_squares(self, edit data: [ComplexRow], edit squares: [ComplexRow]) {
  require data.size * lanes == @points, squares.size == data.size

  @descend_eighths(edit data, 0, (leaves, first) => {
    @add_leaves_squares(leaves, first, edit squares[first * leaf_rows..][..leaves.size])
  })
}

// Splits a block down to its leaves, and passes them to `finish` a few at a time, with the number
// of the first. It goes depth first, so that once a block fits in a cache, all its levels are done
// there.
fn Transform.descend(self, edit block: [ComplexRow], number: Size, finish: fn([ComplexRow], Size)) {
  decreases 2 * block.size + 1

  leaves = block.size / leaf_rows
  match leaves {
    1 => {}
    2 => @split<2>(edit block, number)
    4 => @split<4>(edit block, number)
    else => @split<8>(edit block, number)
  }

  if leaves <= 8 {
    finish(block, number * leaves)
  } else {
    // allow(deep-input): each level has an eighth as many rows.
    @descend_eighths(edit block, number, finish)
  }
}

fn Transform.descend_eighths(
  self,
  edit block: [ComplexRow],
  number: Size,
  finish: fn([ComplexRow], Size),
) {
  require block.size >= 8 * leaf_rows
  decreases 2 * block.size

  size = block.size / 8
  for i in 0..8 {
    @descend(edit block[i * size..(i + 1) * size], 8 * number + i, finish)
  }
}

simd fn Transform.split<ways>(self, edit block: [ComplexRow], number: Size) {
  roots = @roots_for(number)
  size = block.size / ways
  for at in 0..size {
    var points = [ComplexRow {}; ways]
    for i in 0..ways { points[i] = block[at + i * size] }
    butterflies.split(edit points, roots)
    for i in 0..ways { block[at + i * size] = points[i] }
  }
}

inline fn Transform.frequencies(self, leaf: [ComplexRow], number: Size) -> Eight {
  require leaf.size == leaf_rows

  var points = [ComplexRow {}; 8]
  for i in 0..8 { points[i] = leaf[i] }
  butterflies.split(edit points, @roots_for(number))
  points = butterflies.transposed(points)
  butterflies.split(edit points, @roots_within(number))
  points
}

simd fn Transform.add_leaves_power(self, leaves: [ComplexRow], first: Size, edit power: [Row]) {
  require power.size == leaves.size

  for leaf in 0..leaves.size / leaf_rows {
    at = leaf * leaf_rows
    points = @frequencies(leaves[at..at + leaf_rows], first + leaf)
    for i in 0..8 {
      var sum = copy power[at + i]
      for k in 0..lanes {
        (re, im) = (points[i].re[k], points[i].im[k])
        sum[k] = re.mul_add(re, im.mul_add(im, sum[k]))
      }

      power[at + i] = sum
    }
  }
}

simd fn Transform.add_leaves_squares(
  self,
  leaves: [ComplexRow],
  first: Size,
  edit squares: [ComplexRow],
) {
  require squares.size == leaves.size

  for leaf in 0..leaves.size / leaf_rows {
    at = leaf * leaf_rows
    points = @frequencies(leaves[at..at + leaf_rows], first + leaf)
    for i in 0..8 {
      var sum = ComplexRow {}
      for k in 0..lanes {
        (re, im) = (points[i].re[k], points[i].im[k])
        sum.re[k] = re.mul_add(re, (-im).mul_add(im, squares[at + i].re[k]))
        sum.im[k] = (re + re).mul_add(im, squares[at + i].im[k])
      }

      squares[at + i] = sum
    }
  }
}

// Turns frequencies back into points, multiplied by the number of them.
pub fn Transform.invert(self, edit data: [ComplexRow]) {
  require data.size * lanes == @points

  @ascend(edit data, 0)
}

fn Transform.ascend(self, edit block: [ComplexRow], number: Size) {
  decreases block.size

  leaves = block.size / leaf_rows
  if leaves <= 8 {
    @join_leaves(edit block, number * leaves)
  } else {
    size = block.size / 8
    for i in 0..8 {
      // allow(deep-input): each level has an eighth as many rows.
      @ascend(edit block[i * size..(i + 1) * size], 8 * number + i)
    }
  }

  match leaves {
    1 => {}
    2 => @join<2>(edit block, number)
    4 => @join<4>(edit block, number)
    else => @join<8>(edit block, number)
  }
}

simd fn Transform.join<ways>(self, edit block: [ComplexRow], number: Size) {
  roots = @roots_for(number)
  size = block.size / ways
  for at in 0..size {
    var points = [ComplexRow {}; ways]
    for i in 0..ways { points[i] = block[at + i * size] }
    butterflies.join(edit points, roots)
    for i in 0..ways { block[at + i * size] = points[i] }
  }
}

simd fn Transform.join_leaves(self, edit leaves: [ComplexRow], first: Size) {
  for leaf in 0..leaves.size / leaf_rows {
    at = leaf * leaf_rows
    var points = [ComplexRow {}; 8]
    for i in 0..8 { points[i] = leaves[at + i] }
    butterflies.join(edit points, @roots_within(first + leaf))
    points = butterflies.transposed(points)
    butterflies.join(edit points, @roots_for(first + leaf))
    for i in 0..8 { leaves[at + i] = points[i] }
  }
}
