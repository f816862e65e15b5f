// What the loaders leave in a transform's data.

part of spectrum

// The rows at one position in each eighth of the data, which the top split mixes.
spec fn column(data: [ComplexRow], row: Int) -> Eight {
  require 0 <= row < data.size / 8

  eight_of(i => data[i * (data.size / 8) + row])
}

spec fn is_split_of(split: Eight, points: Eight) -> Bool {
  opaque

  identical(split, butterflies.split_top(points))
}

// Point p of a block is the two halves' deviations at start + p. This says that the first few
// columns have the top split of those points.
spec fn has_block(
  data: [ComplexRow],
  first: Centered,
  second: Centered,
  start: Int,
  columns: Int,
) -> Bool {
  columns <= data.size / 8 and every row in 0..columns {
    is_split_of(column(data, row), block_column(first, second, start, data.size / 8, row))
  }
}

spec fn block_column(first: Centered, second: Centered, start: Int, size: Int, row: Int) -> Eight {
  opaque

  eight_of(i => block_row(first, second, start + (i * size + row) * lanes))
}

spec fn block_row(first: Centered, second: Centered, at: Int) -> ComplexRow {
  ComplexRow { re: first.plain_row(at), im: second.plain_row(at) }
}

spec fn has_rows(points: ComplexRow, first: Centered, second: Centered, at: Int) -> Bool {
  first.has_row(at, points.re) and second.has_row(at, points.im)
}

proof fn is_block_column(
  points: Eight,
  first: Centered,
  second: Centered,
  start: Int,
  size: Int,
  row: Int,
) {
  require every i in 0..8 {
    has_rows(points[i], first, second, start + (i * size + row) * lanes)
  }

  claim identical(points, block_column(first, second, start, size, row))

  prove every i in 0..8 {
    identical(points[i], block_row(first, second, start + (i * size + row) * lanes))
  }
}

// Point p of a seam has the draw that's p + 1 before it, and the one that's p after it less the one
// that's p after the block's start. The second half of the points are zeros.
spec fn has_seam(
  data: [ComplexRow],
  half: Centered,
  start: Int,
  spacing: Int,
  columns: Int,
) -> Bool {
  columns <= data.size / 8 and every row in 0..columns {
    is_split_of(column(data, row), seam_column(half, start, spacing, data.size / 8, row))
  }
}

spec fn seam_column(half: Centered, start: Int, spacing: Int, size: Int, row: Int) -> Eight {
  opaque

  eight_of(i => if i < 4 {
    seam_row(half, start, spacing, (i * size + row) * lanes)
  } else {
    ComplexRow {}
  })
}

spec fn seam_row(half: Centered, start: Int, spacing: Int, at: Int) -> ComplexRow {
  ComplexRow {
    re: eight_of(k => half.padded(start + spacing - 1 - at - k)),
    im: eight_of(k => half.padded(start + spacing + at + k) - half.padded(start + at + k)),
  }
}
