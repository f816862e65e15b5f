// A half's draws as the kernels read them.

import ./rows { Row, lanes }

// A draw's deviation is draw * scale - center. The center only has to be near the scaled mean,
// since sums of products are corrected afterward for the difference.
pub data Centered { draws: [F64], scale: F64, center: F64 }

pub inline fn Centered.deviation(self, at: Size) -> F64 { @draws[at].mul_add(@scale, -@center) }

pub inline fn Centered.row(self, at: Size) -> Row {
  require at + lanes <= @draws.size

  var row = rows.load(@draws, at)
  for k in 0..lanes { row[k] = row[k].mul_add(@scale, -@center) }
  row
}

// Positions after the last draw get 0, which adds nothing to a sum of products.
pub inline fn Centered.padded_row(self, at: Size) -> Row {
  last = @draws.size - lanes
  if at <= last { return @row(at) }
  if at >= @draws.size { return rows.zeros }
  if last >= 0 { return rows.shifted_down(@row(last), at - last) }
  var row = rows.zeros
  for k in 0..@draws.size - at { row[k] = @deviation(at + k) }
  row
}

// A padded row of the draws in reverse.
pub inline fn Centered.row_from_end(self, at: Size) -> Row {
  if at + lanes <= @draws.size { return rows.reversed(@row(@draws.size - lanes - at)) }
  var row = rows.zeros
  for k in 0..@draws.size - at { row[k] = @deviation(@draws.size - 1 - at - k) }
  row
}
