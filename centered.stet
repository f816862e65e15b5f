// A half's draws as the kernels read them.

import ./rows { Row, lanes }

// A draw's deviation is draw * scale - center. The center only has to be near the scaled mean,
// since sums of products are corrected afterward for the difference.
//
// The scale is a power of two, so `mul_add` would round no better. It isn't used, because the
// prover can't follow a NaN or an infinity through it.
pub data Centered { draws: [F64], scale: F64, center: F64 }

pub inline fn Centered.deviation(self, at: Size) -> F64 { @draws[at] * @scale - @center }

// The deviation at any position, as if there were zeros before the first and after the last.
pub spec fn Centered.padded(self, at: Int) -> F64 {
  if 0 <= at < @draws.size { @draws[at] * @scale - @center } else { 0.0 }
}

// The row holds the deviations from this position on.
pub spec fn Centered.has_row(self, at: Int, row: Row) -> Bool {
  every k in 0..lanes { identical(row[k], @padded(at + k)) }
}

pub inline fn Centered.row(self, at: Size) -> Row {
  require at + lanes <= @draws.size
  claim @has_row(at, result)

  var row = rows.load(@draws, at)
  for k in 0..lanes { row[k] = row[k] * @scale - @center }
  row
}

// The same row in one operation, for the usual scale of 1.
pub inline fn Centered.unscaled_row(self, at: Size) -> Row {
  require at + lanes <= @draws.size
  claim if @scale == 1.0 { @has_row(at, result) }

  prove every k in 0..lanes { identical(@draws[at + k] * 1.0, @draws[at + k]) }
  prove if @scale == 1.0 { identical(@scale, 1.0) }
  rows.difference(rows.load(@draws, at), [@center; lanes])
}

// Positions after the last draw get 0, which adds nothing to a sum of products.
pub inline fn Centered.padded_row(self, at: Size) -> Row {
  claim @has_row(at, result)

  last = @draws.size - lanes
  if at <= last { return @row(at) }
  if at >= @draws.size { return rows.zeros }
  if last >= 0 { return rows.shifted_down(@row(last), at - last) }
  var row = rows.zeros
  for k in 0..@draws.size - at { row[k] = @deviation(at + k) }
  row
}

// A padded row of the draws in reverse.
pub inline fn Centered.row_from_end(self, at: Size) -> Row {
  if at + lanes <= @draws.size { return rows.reversed(@row(@draws.size - lanes - at)) }
  var row = rows.zeros
  for k in 0..@draws.size - at { row[k] = @deviation(@draws.size - 1 - at - k) }
  row
}
