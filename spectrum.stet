// Sums of lagged products for every lag at once, in n log n time. They're the inverse transform of
// the power spectrum, once the draws are padded with enough zeros that no lag wraps round.
//
// Only their total over all halves is needed. So a chain's two halves go through one transform, as
// its real and imaginary parts, and the chains' spectra are added before one inverse transform.

import ./butterflies { ComplexRow }
import ./centered { Centered }
import ./fourier { Transform, min_points }
import ./rows { lanes }

// Returns the halves' total of lagged products, for each lag that they have.
pub fn all_products(halves: [Centered]) -> List<F64> {
  length = halves[0].draws.size
  var points = min_points
  while points < 2 * length { points *= 2 }
  transform = Transform.new(points)

  var data = List.filled(points / lanes, ComplexRow {}), power = List.filled(data.size, rows.zeros)
  for pair in halves.chunks(2) {
    load(pair[0], pair[1], edit data)
    transform.add_power(edit data, edit power)
  }

  for at, edit row in data { row = ComplexRow { re: power[at] } }
  transform.invert(edit data)
  List.filled_by(length, lag => data[lag / lanes].re[lag % lanes] / F64(points))
}

simd fn load(first: Centered, second: Centered, edit data: [ComplexRow]) {
  filled = min(first.draws.size.ceil_div(lanes), data.size)
  for at in 0..filled {
    data[at] = ComplexRow { re: first.padded_row(at * lanes), im: second.padded_row(at * lanes) }
  }

  data[filled..].fill(ComplexRow {})
}
