// Geyer's initial monotone sequence, which adds up correlations in pairs of lags. It's given the
// halves' lagged products, and doesn't know where they come from.

import ./centered { Centered }
import ./halves { Comparison }
import ./shifts { Shifts }

// The sum ends at the first pair of correlations that's no more than this. Values with many ties
// can have a pair that's exactly 0, and if rounding carried the sum past it, a size could be wrong
// by a tenth. The longest plain sums, in a half of two blocks, can be off by about 1e-10. No sum's
// error may grow much past that with the size of a run, which test/zero_pairs.stet checks.
const negligible = 1e-9

// The sum over the pairs before `lag`. When it ends, it gives the *time*, which is the number of
// draws that is worth one independent draw.
pub type Sum {
  pub readonly half_length: Size,
  shifts: Shifts,
  // A lag's correlation is base + per_product * its shifted total of products. Differences between
  // the halves' means count as correlation at every lag.
  pub readonly base: F64,
  per_product: F64,
  pub readonly lag: Size = 0,
  pub readonly time: F64 = -1.0,
  pub readonly smallest_pair: F64 = F64.infinity(),
}
  claim @lag <= @half_length <= 1 << 48
  claim every method { @half_length == old @half_length and @lag >= old @lag }

// The products will be taken around these halves' centers, which have to be the comparison's.
internal fn Sum.new(halves: [Centered], comparison: Comparison) -> Sum {
  proved require halves.size == comparison.halves.size > 0
  proved require halves[0].draws.size == comparison.half_length
  claim result.half_length == comparison.half_length and result.lag == 0

  draws = F64(comparison.halves.size) * F64(comparison.half_length)
  Sum {
    half_length: comparison.half_length,
    shifts: Shifts(halves, comparison.halves.map(half => half.offset)),
    base: 1.0 - comparison.within / comparison.total_variance(),
    per_product: 1.0 / (draws * comparison.total_variance()),
  }
}

pub fn Sum.is_out_of_lags(self) -> Bool { @lag + 1 >= @half_length }

// The correlations of a lag and the next, added together, given their total of products.
inline fn Sum.pair(edit self, lag: Size, products: F64) -> F64 {
  proved require lag < @half_length
  claim @lag == old @lag

  pair = 2.0 * @base + @per_product * (products + @shifts.at(lag) + @shifts.at(lag + 1))

  // Lag 0's correlation counts as 1, which the formula falls just short of.
  if lag == 0 { pair + (1.0 - @base) / F64(@half_length) } else { pair }
}

// Takes the next two lags' total of products. Returns false, and adds nothing, if they end the sum.
internal inline fn Sum.add(edit self, products: F64) -> Bool {
  proved require @lag + 1 < @half_length
  claim if result { @lag == old @lag + 2 }

  pair = @pair(@lag, products)
  if pair <= negligible { return false }
  if pair < @smallest_pair { @smallest_pair = pair }
  @time += 2.0 * @smallest_pair
  @lag += 2
  true
}

// Returns the time, given the products of the first lag of the pair that ended the sum.
pub fn Sum.end(edit self, products: F64) -> F64 {
  even = if @lag == 0 { 1.0 } else { @base + @per_product * (products + @shifts.at(@lag)) }
  @time + max(even, 0.0)
}

// Takes each lag's total of products, from lag 0, and adds the pairs that it hasn't yet. Returns
// the time if the sum ends among them, or has no lags left.
internal fn Sum.add_lags(edit self, products: [F64]) -> F64? {
  proved require products.size <= @half_length
  claim if result is none { products.size <= @lag + 1 < @half_length }

  while @lag + 1 < products.size {
    even = products[@lag]
    if not @add(even + products[@lag + 1]) { return @end(even) }
  }

  if @is_out_of_lags() { @time } else { none }
}

// Where the sum would end with these products, which needn't be exact. It adds nothing.
internal fn Sum.likely_end(edit self, products: [F64]) -> Size? {
  proved require products.size <= @half_length
  claim @lag == old @lag
  claim if result is some(end) { @lag <= end < products.size - 1 }

  for lag in @lag..products.size - 1 by 2 {
    if @pair(lag, products[lag] + products[lag + 1]) <= negligible { return lag }
  }

  none
}
