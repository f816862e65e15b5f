// The vector that the kernels work on.

// Four F64s fill an AVX2 register. The width is the same on every processor, so that sums are added
// in the same order, and round the same way, everywhere.
pub const lanes = 4

pub type Row = [F64; lanes]

pub const zeros: Row = [0.0; lanes]

pub inline fn load(values: [F64], at: Size) -> Row {
  require at + lanes <= values.size

  var row = zeros
  for k in 0..lanes { row[k] = values[at + k] }
  row
}

pub inline fn total(row: Row) -> F64 { (row[0] + row[1]) + (row[2] + row[3]) }
