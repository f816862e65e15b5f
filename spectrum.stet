// Sums of lagged products for every lag at once, in n log n time. They're the inverse transform of
// the power spectrum, once the draws are padded with enough zeros that no lag wraps round.
//
// Only their total over all halves is needed. So a chain's two halves go through one transform, as
// its real and imaginary parts, and the chains' spectra are added before one inverse transform.

import ./butterflies { ComplexRow }
import ./fourier { Transform, min_points }
import ./halves { Pool, first_half, second_half }
import ./rows { lanes }

// Returns the halves' total of lagged products of scaled deviations, for each lag that they have.
pub fn all_products(chains: [[F64]], pool: Pool) -> List<F64> {
  require pool.halves.size == 2 * chains.size

  var points = min_points
  while points < 2 * pool.half_length { points *= 2 }
  transform = Transform.new(points)

  var data = List.filled(points / lanes, ComplexRow {}), power = List.filled(data.size, rows.zeros)
  for i, chain in chains {
    for at, edit row in data {
      pool.halves[2 * i].write_deviations(first_half(chain), at * lanes, edit row.re)
      pool.halves[2 * i + 1].write_deviations(second_half(chain), at * lanes, edit row.im)
    }

    transform.add_power(edit data, edit power)
  }

  for at, edit row in data { row = ComplexRow { re: power[at] } }
  transform.invert(edit data)
  List.filled_by(pool.half_length, lag => data[lag / lanes].re[lag % lanes] / F64(points))
}
