// How many independent draws a parameter's chains are worth.
//
// This is the estimate in Vehtari and others (2021), section 3.2, on the draws or whatever stands
// in for them. It adds up correlations in pairs of lags, by Geyer's initial monotone sequence.

import math
import ./centered { Centered, are_halves }
import ./fourier { min_points }
import ./halves { Comparison }
import ./lagged { Pairs, lags_per_pass }
import ./shifts { Shifts }
import ./spectrum { Products, points_for }
import ./survey { Survey }
import ./tally { block }

// These limits only affect the time that it takes. The spectrum costs about as much as two or three
// direct passes, so it's used past this lag, or sooner if the correlation is lasting. That's when a
// lag times its correlation is high, or when half a pass has hardly lowered it.
const max_direct_lags = 5 * lags_per_pass
const lasting_product = 9.0
const lasting_ratio = 0.95

// If this much of the variance is between the halves, the sum is likely to need every lag.
const apart = 0.05

// The sum ends at the first pair of correlations that's no more than this. Values with many ties
// can have a pair that's exactly 0, and if rounding carried the sum past it, a size could be wrong
// by a tenth. The longest plain sums, in a half of two blocks, can be off by about 1e-10. No sum's
// error may grow much past that with the size of a run, which test/zero_pairs.stet checks.
const negligible = 1e-9

// Lagged products are taken around the halves' centers, and added up one half after another. That
// can put a pair of correlations off by 2e-16 times the total of the centers' squared offsets, in
// variances. Past this total, which takes over 30,000 chains, the centers move to the means.
const max_squared_offsets = 2e6

// For halves that have been surveyed. That's done again if its guesses were poor, or if the centers
// have to move.
internal fn of_survey(take survey: Survey, take comparison: Comparison) -> F64 {
  proved require survey.is_shaped_like(comparison), comparison.half_length > 0

  settled = with_near_centers(comparison)
  estimate(survey.moved_to(settled), settled)
}

// For halves that haven't been.
internal fn of_halves(take halves: List<[F64]>, take comparison: Comparison) -> F64 {
  proved require comparison.is_shaped_like(halves), comparison.half_length > 0

  settled = with_near_centers(comparison)
  estimate(Survey.around(settled, halves), settled)
}

fn with_near_centers(take comparison: Comparison) -> Comparison {
  claim result.halves.size == (old comparison).halves.size
  claim result.half_length == (old comparison).half_length

  squared_offsets = math.sum_of(comparison.halves, half => half.offset * half.offset)
  are_far = squared_offsets > max_squared_offsets * comparison.within
  if are_far { comparison.recentered() } else { comparison }
}

// The survey has to be in the comparison's units, and around its centers.
fn estimate(take survey: Survey, comparison: Comparison) -> F64 {
  proved require survey.is_shaped_like(comparison), comparison.half_length > 0

  draws = F64(comparison.halves.size) * F64(comparison.half_length)

  // Draws that alternate can make the time 0 or less. The floor is the one that Stan uses.
  draws / max(correlation_time(survey, comparison), 1.0 / draws.log10())
}

// The number of draws that is worth one independent draw. Most sums end within a few lags, so
// products are only worked out as they're needed.
fn correlation_time(take survey: Survey, comparison: Comparison) -> F64 {
  proved require survey.is_shaped_like(comparison), comparison.half_length > 0

  Survey { halves, start, .. } = take survey
  var sum = Sum.new(halves, comparison), points = min(points_for(comparison.half_length), block)
  match take start {
    :pairs(first) => {
      if sum.try_pairs(first) is some(time) { return time }
      while sum.may_end_soon() {
        decreases sum.half_length - sum.lag

        if sum.try_pairs(lagged.pairs(halves, sum.lag)) is some(time) { return time }
      }

      points = max(points, points_for(8 * sum.lag))
    }
    :spectrum(products) => {
      if sum.try_spectrum(products) is some(time) { return time }
      points = 4 * block
    }
  }

  for_every_lag = points_for(2 * comparison.half_length)
  if sum.base > apart { points = for_every_lag }
  loop {
    invariant points >= min_points and points.is_power_of_two()
    decreases max(for_every_lag - points, 0)

    products = Products.new(halves, min(points, for_every_lag))
    if sum.try_spectrum(products) is some(time) { return time }
    points *= 4
  }
}

// Geyer's sum, over the pairs before `lag`.
type Sum {
  halves: [Centered],
  half_length: Size,
  shifts: Shifts,
  // A lag's correlation is base + per_product * its shifted total of products. Differences between
  // the halves' means count as correlation at every lag.
  base: F64,
  per_product: F64,
  lag: Size = 0,
  time: F64 = -1.0,
  smallest_pair: F64 = F64.infinity(),
  // What that was halfway through the last direct pass.
  earlier_pair: F64 = F64.infinity(),
}
  claim are_halves(@halves) and @lag <= @half_length == @halves[0].draws.size
  claim every method { @half_length == old @half_length and @lag >= old @lag }

fn Sum.new(halves: [Centered], comparison: Comparison) -> Sum {
  proved require are_halves(halves),
    halves.size == comparison.halves.size,
    halves[0].draws.size == comparison.half_length
  claim result.half_length == comparison.half_length

  Sum {
    halves,
    half_length: comparison.half_length,
    shifts: Shifts(halves, comparison.halves.map(half => half.offset)),
    base: 1.0 - comparison.within / comparison.total_variance(),
    per_product: 1.0
      / (F64(comparison.halves.size) * F64(comparison.half_length) * comparison.total_variance()),
  }
}

fn Sum.is_out_of_lags(self) -> Bool { @lag + 1 >= @half_length }

fn Sum.may_end_soon(self) -> Bool {
  is_lasting = @smallest_pair / 2.0 * F64(@lag) > lasting_product
    or @smallest_pair > lasting_ratio * @earlier_pair
  @half_length <= max_direct_lags or (@lag < max_direct_lags and not is_lasting)
}

// The correlations of a lag and the next, added together, given their total of products.
inline fn Sum.pair(edit self, lag: Size, products: F64) -> F64 {
  proved require lag < @half_length
  claim @lag == old @lag

  pair = 2.0 * @base + @per_product * (products + @shifts.at(lag) + @shifts.at(lag + 1))

  // Lag 0's correlation counts as 1, which the formula falls just short of.
  if lag == 0 { pair + (1.0 - @base) / F64(@half_length) } else { pair }
}

// Takes the next two lags' total of products. Returns false, and adds nothing, if they end the sum.
inline fn Sum.add(edit self, products: F64) -> Bool {
  proved require @lag + 1 < @half_length
  claim if result { @lag == old @lag + 2 }

  pair = @pair(@lag, products)
  if pair <= negligible { return false }
  if pair < @smallest_pair { @smallest_pair = pair }
  @time += 2.0 * @smallest_pair
  @lag += 2
  true
}

// Returns the time, given the products of the first lag of the pair that ended the sum.
fn Sum.end(edit self, products: F64) -> F64 {
  even = if @lag == 0 { 1.0 } else { @base + @per_product * (products + @shifts.at(@lag)) }
  @time + max(even, 0.0)
}

// Adds the next pairs, and returns the time if the sum ends among them.
fn Sum.try_pairs(edit self, pairs: Pairs) -> F64? {
  claim if result is none { @lag > old @lag }
  claim @lag <= old @lag + lags_per_pass

  for i, products in pairs {
    if @is_out_of_lags() { return @time }
    if not @add(products) { return @end(lagged.products(@halves, @lag)) }
    if i + 1 == pairs.size / 2 { @earlier_pair = @smallest_pair }
  }

  none
}

// Returns the time, or none if that seems to need more lags than these.
fn Sum.try_spectrum(edit self, take products: Products) -> F64? {
  proved require products.sums.size <= @half_length
  claim if (old products).exact == @half_length { result is not none }

  loop {
    decreases products.sums.size - products.exact

    while @lag + 1 < products.exact {
      even = products.sums[@lag]
      if not @add(even + products.sums[@lag + 1]) { return @end(even) }
    }

    if @is_out_of_lags() { return @time }

    // The margin is for what mending will change.
    end = try @likely_end(products.sums)
    products.mend(@halves, min(end * 9 / 8 + 2, products.sums.size))
  }
}

// Where the sum would end if the seams made no difference.
fn Sum.likely_end(edit self, sums: [F64]) -> Size? {
  proved require sums.size <= @half_length
  claim @lag == old @lag
  claim if result is some(end) { @lag <= end < sums.size - 1 }

  for lag in @lag..sums.size - 1 by 2 {
    if @pair(lag, sums[lag] + sums[lag + 1]) <= negligible { return lag }
  }

  none
}
