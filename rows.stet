// The vector that the kernels work on.

// Eight F64s fill one AVX-512 register, or two of AVX2's. The width is the same on every processor,
// so that sums are added in the same order, and round the same way, everywhere.
pub const lanes = 8

pub type Row = [F64; lanes]

pub const zeros: Row = [0.0; lanes]

pub inline fn load(values: [F64], at: Size) -> Row {
  require at + lanes <= values.size
  claim every k in 0..lanes { identical(result[k], values[at + k]) }

  var row = zeros
  for k in 0..lanes { row[k] = values[at + k] }
  row
}

pub inline fn sum(a: Row, b: Row) -> Row {
  claim every k in 0..lanes { identical(result[k], a[k] + b[k]) }

  var row = zeros
  for k in 0..lanes { row[k] = a[k] + b[k] }
  row
}

pub inline fn difference(a: Row, b: Row) -> Row {
  claim every k in 0..lanes { identical(result[k], a[k] - b[k]) }

  var row = zeros
  for k in 0..lanes { row[k] = a[k] - b[k] }
  row
}

pub inline fn mul_add(a: Row, b: Row, plus: Row) -> Row {
  claim every k in 0..lanes { identical(result[k], a[k].mul_add(b[k], plus[k])) }

  var row = zeros
  for k in 0..lanes { row[k] = a[k].mul_add(b[k], plus[k]) }
  row
}

pub inline fn total(row: Row) -> F64 {
  ((row[0] + row[4]) + (row[2] + row[6])) + ((row[1] + row[5]) + (row[3] + row[7]))
}

pub inline fn reversed(row: Row) -> Row {
  [row[7], row[6], row[5], row[4], row[3], row[2], row[1], row[0]]
}

// Drops the first `count` lanes, and fills the end with zeros, without going through memory.
pub inline fn shifted_down(row: Row, count: Size) -> Row {
  require count < lanes

  var r = copy row
  if count & 4 != 0 { r = [r[4], r[5], r[6], r[7], 0.0, 0.0, 0.0, 0.0] }
  if count & 2 != 0 { r = [r[2], r[3], r[4], r[5], r[6], r[7], 0.0, 0.0] }
  if count & 1 != 0 { r = [r[1], r[2], r[3], r[4], r[5], r[6], r[7], 0.0] }
  r
}

// Puts a zero first, and drops the last lane.
pub inline fn shifted_up(row: Row) -> Row {
  [0.0, row[0], row[1], row[2], row[3], row[4], row[5], row[6]]
}

// Each row that's built here is one shuffle instruction.
pub inline fn transposed(square: [Row; lanes]) -> [Row; lanes] {
  var woven = [zeros; lanes]
  for i in 0..4 {
    (a, b) = (square[2 * i], square[2 * i + 1])
    woven[i] = [a[0], b[0], a[2], b[2], a[4], b[4], a[6], b[6]]
    woven[i + 4] = [a[1], b[1], a[3], b[3], a[5], b[5], a[7], b[7]]
  }

  deal_pairs(deal_pairs(woven))
}

inline fn deal_pairs(square: [Row; lanes]) -> [Row; lanes] {
  var dealt = [zeros; lanes]
  for i in 0..4 {
    (a, b) = (square[2 * i], square[2 * i + 1])
    dealt[i] = [a[0], a[1], a[4], a[5], b[0], b[1], b[4], b[5]]
    dealt[i + 4] = [a[2], a[3], a[6], a[7], b[2], b[3], b[6], b[7]]
  }

  dealt
}

pub spec fn eight_of<T: Exact>(item: fn(Int) -> T) -> [T; 8] {
  [item(0), item(1), item(2), item(3), item(4), item(5), item(6), item(7)]
}
