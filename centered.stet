// A half's draws as the kernels read them.

import ./rows { Row, lanes }

// A draw's deviation is draw * scale - center. The center only has to be near the scaled mean,
// since sums of products are corrected afterward for the difference.
//
// The scale is a power of two, so `mul_add` would round no better. It isn't used, because the
// prover can't follow a NaN or an infinity through it.
pub data Centered { draws: [F64], scale: F64, center: F64 }

pub inline fn Centered.deviation(self, at: Size) -> F64 { @draws[at] * @scale - @center }

// The deviation at any position, as if there were zeros before the first and after the last.
pub spec fn Centered.padded(self, at: Int) -> F64 {
  if 0 <= at < @draws.size { @draws[at] * @scale - @center } else { 0.0 }
}

pub spec fn Centered.plain_row(self, at: Int) -> Row { rows.eight_of(k => @padded(at + k)) }

// The row holds the deviations from this position on.
pub spec fn Centered.has_row(self, at: Int, row: Row) -> Bool {
  every k in 0..lanes { identical(row[k], @padded(at + k)) }
}

// A kernel can save the multiplication where it knows that the scale is 1, as it usually is.
internal inline fn Centered.row(self, at: Size, is_scaled: Bool = true) -> Row {
  require at + lanes <= @draws.size
  proved require is_scaled or @scale == 1.0
  claim @has_row(at, result)

  var row = rows.load(@draws, at)
  prove every k in 0..lanes { identical(row[k] * 1.0, row[k]) }
  for k in 0..lanes {
    row[k] = if is_scaled { row[k] * @scale - @center } else { row[k] - @center }
  }

  row
}

// Positions after the last draw get 0, which adds nothing to a sum of products.
pub inline fn Centered.padded_row(self, at: Size) -> Row {
  claim @has_row(at, result)

  last = @draws.size - lanes
  if at <= last { return @row(at) }
  if at >= @draws.size { return rows.zeros }
  if last >= 0 { return rows.shifted_down(@row(last), at - last) }
  var row = rows.zeros
  for k in 0..@draws.size - at { row[k] = @deviation(at + k) }
  row
}

// A padded row of the draws in reverse.
pub inline fn Centered.row_from_end(self, at: Size) -> Row {
  claim every k in 0..lanes { identical(result[k], @padded(@draws.size - 1 - at - k)) }

  if at + lanes <= @draws.size { return rows.reversed(@row(@draws.size - lanes - at)) }
  var row = rows.zeros
  for k in 0..@draws.size - at { row[k] = @deviation(@draws.size - 1 - at - k) }
  row
}

// These are the halves of one or more chains, and all have one length.
pub spec fn are_halves(halves: [Centered]) -> Bool {
  halves.size >= 2
    and halves.size % 2 == 0
    and every half in halves { half.draws.size == halves[0].draws.size }
}
