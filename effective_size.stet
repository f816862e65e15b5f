// How many independent draws a parameter's chains are worth.
//
// This is the estimate in Vehtari and others (2021), section 3.2, on the draws themselves and not
// their ranks. It adds up correlations in pairs of lags, by Geyer's initial monotone sequence.

import ./centered { Centered }
import ./halves { Pool }
import ./lagged { Pairs, lags_per_pass }
import ./spectrum { Products, points_for }
import ./survey { Survey }
import ./tally { block }

// These limits only affect the time that it takes. The spectrum costs about as much as two or three
// direct passes, so it's used past this lag, or sooner if a lag times its correlation is `lasting`.
const max_direct_lags = 5 * lags_per_pass
const lasting = 9.0

// If this much of the variance is between the halves, the sum is likely to need every lag.
const apart = 0.05

pub fn estimate(take survey: Survey, pool: Pool) -> F64 {
  require pool.halves.size == survey.halves.size

  draws = F64(pool.halves.size) * F64(pool.half_length)

  // Draws that alternate can make the time 0 or less. The floor is the one that Stan uses.
  draws / max(correlation_time(in_terms_of(pool, survey), pool), 1.0 / draws.log10())
}

// A survey's products are of use only if its guesses were good, and the pool has kept them.
fn in_terms_of(pool: Pool, take survey: Survey) -> Survey {
  scale = pool.halves[0].scale()
  for i, half in survey.halves {
    if half.scale != scale or half.center != pool.halves[i].center {
      return Survey.new(List.filled_by(pool.halves.size, k => {
        Centered { draws: survey.halves[k].draws, scale, center: pool.halves[k].center }
      }))
    }
  }

  survey
}

// The number of draws that is worth one independent draw. Most sums end within a few lags, so
// products are only worked out as they're needed.
fn correlation_time(take survey: Survey, pool: Pool) -> F64 {
  Survey { halves, start, .. } = take survey
  var sum = Sum.new(pool), points = min(points_for(pool.half_length), block)
  match take start {
    :pairs(first) => {
      if sum.try_pairs(first, halves, pool) is some(time) { return time }
      while sum.may_end_soon() {
        if sum.try_pairs(lagged.pairs(halves, sum.lag), halves, pool) is some(time) { return time }
      }

      points = max(points, points_for(8 * sum.lag))
    }
    :spectrum(products) => {
      if sum.try_spectrum(products, halves, pool) is some(time) { return time }
      points = 8 * block
    }
  }

  for_every_lag = points_for(2 * pool.half_length)
  if sum.base > apart { points = for_every_lag }
  loop {
    products = Products.new(halves, min(points, for_every_lag))
    if sum.try_spectrum(products, halves, pool) is some(time) { return time }
    points *= 8
  }
}

// Geyer's sum, over the pairs before `lag`.
type Sum {
  half_length: Size,
  // A lag's correlation is base + per_product * its total of products. Differences between the
  // halves' means count as correlation at every lag.
  base: F64,
  per_product: F64,
  lag: Size = 0,
  time: F64 = -1.0,
  smallest_pair: F64 = F64.infinity(),
}

fn Sum.new(pool: Pool) -> Sum {
  Sum {
    half_length: pool.half_length,
    base: 1.0 - pool.within / pool.total_variance(),
    per_product: 1.0 / (F64(pool.halves.size) * F64(pool.half_length) * pool.total_variance()),
  }
}

fn Sum.is_out_of_lags(self) -> Bool { @lag + 1 >= @half_length }

fn Sum.may_end_soon(self) -> Bool {
  @lag < max_direct_lags and @smallest_pair / 2.0 * F64(@lag) < lasting
}

// Takes the next two lags' total of products. Returns false, and adds nothing, if they end the sum.
inline fn Sum.add(edit self, products: F64) -> Bool {
  var pair = 2.0 * @base + @per_product * products

  // Lag 0's correlation counts as 1, which the formula falls just short of.
  if @lag == 0 { pair += (1.0 - @base) / F64(@half_length) }
  if pair <= 0.0 { return false }
  @smallest_pair = min(@smallest_pair, pair)
  @time += 2.0 * @smallest_pair
  @lag += 2
  true
}

// Returns the time, given the products of the first lag of the pair that ended the sum.
fn Sum.end(self, products: F64) -> F64 {
  @time + if @lag == 0 { 1.0 } else { max(@base + @per_product * products, 0.0) }
}

// Adds the next pairs, and returns the time if the sum ends among them.
fn Sum.try_pairs(edit self, pairs: Pairs, halves: [Centered], pool: Pool) -> F64? {
  shifts = shifts_to_means(halves, pool, @lag + lags_per_pass)
  for pair in pairs {
    if @is_out_of_lags() { return @time }
    if not @add(pair + shifts[@lag] + shifts[@lag + 1]) {
      return @end(lagged.products(halves, @lag) + shifts[@lag])
    }
  }

  none
}

// Returns the time, or none if that seems to need more lags than these.
fn Sum.try_spectrum(edit self, take products: Products, halves: [Centered], pool: Pool) -> F64? {
  known = products.sums.size
  while not @is_out_of_lags() {
    end = @likely_end(products.sums, pool)
    if end is none and known < @half_length { return none }

    // The margin is for what mending will change.
    wanted = min((end else known) * 9 / 8 + 2, known)
    products.mend(halves, wanted)
    shifts = shifts_to_means(halves, pool, wanted)
    while @lag + 1 < wanted {
      even = products.sums[@lag] + shifts[@lag]
      if not @add(even + products.sums[@lag + 1] + shifts[@lag + 1]) { return @end(even) }
    }
  }

  @time
}

// Where the sum would end if the sums had no seams, and needed only the larger part of their shift.
fn Sum.likely_end(self, sums: [F64], pool: Pool) -> Size? {
  squares = pool.halves.sum(half => half.offset * half.offset)
  for lag in @lag..sums.size - 1 by 2 {
    products = sums[lag] + sums[lag + 1] - 2.0 * squares * F64(@half_length + lag)
    if 2.0 * @base + @per_product * products <= 0.0 { return lag }
  }

  none
}

// What to add to each lag's products of deviations from the centers, to get those from the means.
// With a mean of m, that's m * (the first and last `lag` deviations) - m * m * (length + lag).
simd fn shifts_to_means(halves: [Centered], pool: Pool, lags: Size) -> List<F64> {
  length = pool.half_length
  var shifts = List.filled(min(lags, length), 0.0), squares = 0.0
  for i, half in halves {
    mean = pool.halves[i].offset
    squares += mean * mean
    for at in 0..shifts.size {
      shifts[at] += mean * (half.deviation(at) + half.deviation(length - 1 - at))
    }
  }

  var ends = 0.0
  for lag, edit shift in shifts {
    (shift, ends) = (ends - squares * F64(length + lag), ends + shift)
  }

  shifts
}
