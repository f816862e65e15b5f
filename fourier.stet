// A fast Fourier transform, for products of spectra. Point p is in lane p % 8 of row p / 8. The
// frequencies come out in an order of their own, which the inverse expects.
//
// It splits the data into ever smaller blocks. Block n's halves are blocks 2n and 2n + 1, and each
// block needs just one root of unity, which depends only on its number.

import ./butterflies { Complex, ComplexRow, Eight, Roots, eighth_turn }
import ./rows { Row, lanes }

// A block of eight rows is a leaf, whose six levels are all done in registers.
const leaf_rows = 8

// After the top split, each eighth has to hold a leaf.
pub const min_points = 8 * leaf_rows * lanes

pub type Points = Size where it >= min_points and it.is_power_of_two()

pub type Transform {
  pub readonly points: Points,
  // Block n's root.
  roots: List<Complex>,
  // Block 32n's root, for leaf n.
  leaf_roots: List<Complex>,
}
  claim @leaf_roots.size * leaf_rows * lanes == @points and @roots.size == 4 * @leaf_roots.size

pub fn Transform.new(points: Points) -> Transform {
  claim result.points == points

  leaves = points / lanes / leaf_rows
  Transform { points, roots: roots_of(4 * leaves, 1), leaf_roots: roots_of(leaves, 32) }
}

// The roots of blocks 0, step, 2 * step and so on. Each bit of a block's number adds its own angle.
fn roots_of(count: Size, step: Size) -> List<Complex> {
  require count.is_power_of_two(), step <= 32
  claim result.size == count

  var roots = List.filled(count, Complex { re: 1.0, im: 0.0 }), known = 1
  while known < count {
    // The count is a power of two too, so there's room to double the known roots.
    invariant known.is_power_of_two() and roots.size == count

    turn = Complex.root(1.0 / F64(4 * step * known))
    for i in 0..known { roots[known + i] = roots[i].times(turn) }
    known *= 2
  }

  roots
}

// Block 4k's root in lane k.
const lane_roots = in_lanes(roots_of(lanes, 4))

fn in_lanes(points: [Complex]) -> ComplexRow {
  require points.size == lanes

  var row = ComplexRow {}
  for k in 0..lanes { (row.re[k], row.im[k]) = (points[k].re, points[k].im) }
  row
}

inline fn Transform.roots_for(self, number: Size) -> Roots {
  [
    @roots[number].in_every_lane(),
    @roots[2 * number].in_every_lane(),
    @roots[4 * number].in_every_lane(),
    @roots[4 * number + 2].in_every_lane(),
  ]
}

// The roots for splitting a leaf's row k, in lane k.
inline fn Transform.roots_within(self, leaf: Size) -> Roots {
  third = @leaf_roots[leaf].in_every_lane().times(lane_roots)
  second = third.times(third)
  [second.times(second), second, third, third.times(eighth_turn.in_every_lane())]
}

// Adds each frequency's squared magnitude to `power`, and leaves scratch in `data`. The caller has
// done `butterflies.split_top`, as it loaded the data.
pub fn Transform.add_power(self, edit data: [ComplexRow], edit power: [Row]) {
  require data.size * lanes == @points, power.size == data.size

  @descend_eighths(edit data, 0, edit power, plus_power)
}

// The same, but it adds each frequency's square.
pub fn Transform.add_squares(self, edit data: [ComplexRow], edit squares: [ComplexRow]) {
  require data.size * lanes == @points, squares.size == data.size

  @descend_eighths(edit data, 0, edit squares, plus_square)
}

// The block with this number, among those of this many rows, is within the data.
spec fn Transform.has_block(self, number: Int, size: Int) -> Bool {
  size >= leaf_rows and (number + 1) * size * lanes <= @points
}

// Splits a block down to its leaves, and adds their frequencies to the block's `totals`. It goes
// depth first, so that once a block fits in a cache, all its levels are done there.
fn Transform.descend<T: Plain>(
  self,
  edit block: [ComplexRow],
  number: Size,
  edit totals: [T],
  plus: fn(T, ComplexRow) -> T,
) {
  require totals.size == block.size
  proved require @has_block(number, block.size)
  decreases 2 * block.size.bit_width() + 1

  leaves = block.size / leaf_rows
  match leaves {
    1 => {}
    2 => @split<2>(edit block, number)
    4 => @split<4>(edit block, number)
    else => @split<8>(edit block, number)
  }

  if leaves <= 8 {
    @add_leaves(block, number * leaves, edit totals, plus)
  } else {
    // allow(deep-input): each level has an eighth as many rows.
    @descend_eighths(edit block, number, edit totals, plus)
  }
}

fn Transform.descend_eighths<T: Plain>(
  self,
  edit block: [ComplexRow],
  number: Size,
  edit totals: [T],
  plus: fn(T, ComplexRow) -> T,
) {
  require block.size >= 8 * leaf_rows, totals.size == block.size
  proved require @has_block(number, block.size)
  decreases 2 * block.size.bit_width()

  size = block.size / 8
  for i in 0..8 {
    (from, to) = (i * size, (i + 1) * size)
    @descend(edit block[from..to], 8 * number + i, edit totals[from..to], plus)
  }
}

simd fn Transform.split<ways>(self, edit block: [ComplexRow], number: Size) {
  proved require number < @leaf_roots.size

  roots = @roots_for(number)
  size = block.size / ways
  for at in 0..size {
    var points = [ComplexRow {}; ways]
    for i in 0..ways { points[i] = block[at + i * size] }
    butterflies.split(edit points, roots)
    for i in 0..ways { block[at + i * size] = points[i] }
  }
}

inline fn Transform.frequencies(self, leaf: [ComplexRow], number: Size) -> Eight {
  require leaf.size == leaf_rows

  var points = [ComplexRow {}; 8]
  for i in 0..8 { points[i] = leaf[i] }
  butterflies.split(edit points, @roots_for(number))
  points = butterflies.transposed(points)
  butterflies.split(edit points, @roots_within(number))
  points
}

simd fn Transform.add_leaves<T: Plain>(
  self,
  leaves: [ComplexRow],
  first: Size,
  edit totals: [T],
  plus: fn(T, ComplexRow) -> T,
) {
  require totals.size == leaves.size
  proved require first + leaves.size / leaf_rows <= @leaf_roots.size

  for leaf in 0..leaves.size / leaf_rows {
    at = leaf * leaf_rows
    points = @frequencies(leaves[at..at + leaf_rows], first + leaf)
    for i in 0..8 { totals[at + i] = plus(totals[at + i], points[i]) }
  }
}

inline fn plus_power(total: Row, points: ComplexRow) -> Row {
  rows.mul_add(points.re, points.re, rows.mul_add(points.im, points.im, total))
}

inline fn plus_square(total: ComplexRow, points: ComplexRow) -> ComplexRow {
  var sum = ComplexRow {}
  for k in 0..lanes {
    (re, im) = (points.re[k], points.im[k])
    sum.re[k] = re.mul_add(re, (-im).mul_add(im, total.re[k]))
    sum.im[k] = (re + re).mul_add(im, total.im[k])
  }

  sum
}

// Turns frequencies back into points, multiplied by the number of them.
pub fn Transform.invert(self, edit data: [ComplexRow]) {
  require data.size * lanes == @points

  @ascend(edit data, 0)
}

fn Transform.ascend(self, edit block: [ComplexRow], number: Size) {
  proved require @has_block(number, block.size)
  decreases block.size.bit_width()

  leaves = block.size / leaf_rows
  if leaves <= 8 {
    @join_leaves(edit block, number * leaves)
  } else {
    size = block.size / 8
    for i in 0..8 {
      // allow(deep-input): each level has an eighth as many rows.
      @ascend(edit block[i * size..(i + 1) * size], 8 * number + i)
    }
  }

  match leaves {
    1 => {}
    2 => @join<2>(edit block, number)
    4 => @join<4>(edit block, number)
    else => @join<8>(edit block, number)
  }
}

simd fn Transform.join<ways>(self, edit block: [ComplexRow], number: Size) {
  proved require number < @leaf_roots.size

  roots = @roots_for(number)
  size = block.size / ways
  for at in 0..size {
    var points = [ComplexRow {}; ways]
    for i in 0..ways { points[i] = block[at + i * size] }
    butterflies.join(edit points, roots)
    for i in 0..ways { block[at + i * size] = points[i] }
  }
}

simd fn Transform.join_leaves(self, edit leaves: [ComplexRow], first: Size) {
  proved require first + leaves.size / leaf_rows <= @leaf_roots.size

  for leaf in 0..leaves.size / leaf_rows {
    at = leaf * leaf_rows
    var points = [ComplexRow {}; 8]
    for i in 0..8 { points[i] = leaves[at + i] }
    butterflies.join(edit points, @roots_within(first + leaf))
    points = butterflies.transposed(points)
    butterflies.join(edit points, @roots_for(first + leaf))
    for i in 0..8 { leaves[at + i] = points[i] }
  }
}
