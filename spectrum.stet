// Sums of lagged products for every lag at once, in n log n time. They're the transform of the
// power spectrum, once the draws are padded with enough zeros that no lag wraps round.
//
// Only their total over all halves is needed. So a chain's two halves go through one transform, as
// its real and imaginary parts, and the chains' spectra are added before one last transform.
//
// A transform of 4 * size points is done as four of `size` points, one in each lane: lane k gets
// the frequencies that leave k when divided by 4.

import ./fourier { Complex, ComplexRow, Transform }
import ./halves { Pool, first_half, second_half }
import ./moments { Moments }
import ./rows { Row, lanes }

// Rows are made in batches of this many.
const batch = 64

// (-i)^k in lane k.
const quarter_turns = ComplexRow { re: [1.0, 0.0, -1.0, 0.0], im: [0.0, -1.0, 0.0, 1.0] }

// Returns the halves' total of lagged products of scaled deviations, for each lag that they have.
pub fn all_products(chains: [[F64]], pool: Pool) -> List<F64> {
  require pool.halves.size == 2 * chains.size

  var size = batch
  while lanes * size < 2 * pool.half_length { size *= 2 }
  transform = Transform.new(size)
  twiddles = Twiddles.new(size)

  var data = List.filled(size, ComplexRow {}), power = List.filled(size, rows.zeros)
  for i, chain in chains {
    spread_over_lanes(chain, pool.halves[2 * i], pool.halves[2 * i + 1], twiddles, edit data)
    transform.apply(edit data)
    add_power(data, edit power)
  }

  for i, edit row in data { row = ComplexRow { re: power[transform.position(i)] } }
  transform.apply(edit data)
  join_lanes(data, transform, twiddles, pool.half_length)
}

// Point j's factor in lane k is the root of j * k / (4 * size) turns. It's kept as the product of
// two short tables, since one long one would take as much memory as the data.
type Twiddles { of_batch: List<ComplexRow>, within_batch: List<ComplexRow> }

fn Twiddles.new(size: Size) -> Twiddles {
  Twiddles {
    of_batch: List.filled_by(2 * size / batch, i => twiddle(i * batch, size)),
    within_batch: List.filled_by(batch, i => twiddle(i, size)),
  }
}

fn twiddle(point: Size, size: Size) -> ComplexRow {
  var row = ComplexRow {}
  for k in 0..lanes {
    root = Complex.root(F64(point * k) / F64(lanes * size))
    (row.re[k], row.im[k]) = (root.re, root.im)
  }

  row
}

inline fn Twiddles.at(self, point: Size) -> ComplexRow {
  @of_batch[point / batch].times(@within_batch[point % batch])
}

// Does the first step of the long transform. Of the four points that go into each row, the last two
// are always padding.
simd fn spread_over_lanes(
  chain: [F64],
  first: Moments,
  second: Moments,
  twiddles: Twiddles,
  edit data: [ComplexRow],
) {
  var near_re = [0.0; batch], near_im = [0.0; batch], far_re = [0.0; batch], far_im = [0.0; batch]
  for start in 0..data.size by batch {
    first.write_deviations(first_half(chain), start, edit near_re)
    second.write_deviations(second_half(chain), start, edit near_im)
    first.write_deviations(first_half(chain), start + data.size, edit far_re)
    second.write_deviations(second_half(chain), start + data.size, edit far_im)
    for i in 0..batch {
      var row = ComplexRow { re: [far_re[i]; lanes], im: [far_im[i]; lanes] }.times(quarter_turns)
      for k in 0..lanes {
        row.re[k] += near_re[i]
        row.im[k] += near_im[i]
      }

      data[start + i] = row.times(twiddles.at(start + i))
    }
  }
}

simd fn add_power(data: [ComplexRow], edit power: [Row]) {
  require power.size == data.size

  for i, row in data {
    var sum = power[i]
    for k in 0..lanes {
      sum[k] += row.re[k].mul_add(row.re[k], row.im[k] * row.im[k])
    }

    power[i] = sum
  }
}

// Does the last step of the long transform, for just the real parts of its first `count` points.
simd fn join_lanes(
  data: [ComplexRow],
  transform: Transform,
  twiddles: Twiddles,
  count: Size,
) -> List<F64> {
  per_point = 1.0 / F64(lanes * data.size)
  var products = List.filled(count, 0.0)
  for lag in 0..count {
    row = data[transform.position(lag & (data.size - 1))].times(twiddles.at(lag))
    products[lag] = rows.total(row.re) * per_point
  }

  products
}
