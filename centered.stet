// A half's draws as the kernels read them.

import ./rows { Row, lanes }

// A draw's deviation is draw * scale - center. The center only has to be near the scaled mean,
// since sums of products are corrected afterward for the difference.
pub data Centered { draws: [F64], scale: F64, center: F64 }

pub inline fn Centered.deviation(self, at: Size) -> F64 { @draws[at].mul_add(@scale, -@center) }

pub inline fn Centered.row(self, at: Size) -> Row {
  require at + lanes <= @draws.size

  var row = rows.load(@draws, at)
  for k in 0..lanes { row[k] = row[k].mul_add(@scale, -@center) }
  row
}

// Positions before the first draw or after the last get 0, which adds nothing to a sum of products.
pub inline fn Centered.padded_row(self, at: Int) -> Row {
  if 0 <= at <= @draws.size - lanes { return @row(at) }
  var row = rows.zeros
  for k in 0..lanes {
    if 0 <= at + k < @draws.size { row[k] = @deviation(at + k) }
  }

  row
}
