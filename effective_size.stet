// How many independent draws a parameter's chains are worth.
//
// This is the estimate in Vehtari and others (2021), section 3.2, on the draws or whatever stands
// in for them. geyer.stet has its sum, and this file chooses where the lagged products come from.

import math
import ./centered { Centered, are_halves }
import ./fourier { Points, min_points }
import ./geyer { Sum }
import ./halves { Comparison }
import ./lagged { Pairs, lags_per_pass }
import ./spectrum { Products, points_for }
import ./survey { Survey }
import ./tally { block }

// These limits only affect the time that it takes. The spectrum costs about as much as two or three
// direct passes, so it's used past this lag, or sooner if the correlation is lasting. That's when a
// lag times its correlation is high, or when half a pass has hardly lowered it.
const max_direct_lags = 5 * lags_per_pass
const lasting_product = 9.0
const lasting_ratio = 0.95

// If this much of the variance is between the halves, the sum is likely to need every lag.
const apart = 0.05

// Each try at a spectrum reaches this many times as many lags as the try before it, whether that
// was direct or not. Every spectrum reads all the draws again, which favors a few large steps, but
// a transform that's larger than it needs to be takes more time and memory.
const growth = 4

// Lagged products are taken around the halves' centers, and added up one half after another. That
// can put a pair of correlations off by 2e-16 times the total of the centers' squared offsets, in
// variances. Past this total, which takes over 30,000 chains, the centers move to the means.
const max_squared_offsets = 2e6

// For halves that have been surveyed. That's done again if its guesses were poor, or if the centers
// have to move.
internal fn of_survey(take survey: Survey, take comparison: Comparison) -> F64 {
  proved require survey.is_shaped_like(comparison), comparison.half_length > 0

  settled = with_near_centers(comparison)
  estimate(survey.moved_to(settled), settled)
}

// For halves that haven't been.
internal fn of_halves(take halves: List<[F64]>, take comparison: Comparison) -> F64 {
  proved require comparison.is_shaped_like(halves), comparison.half_length > 0

  settled = with_near_centers(comparison)
  estimate(Survey.around(settled, halves), settled)
}

fn with_near_centers(take comparison: Comparison) -> Comparison {
  claim result.halves.size == (old comparison).halves.size
  claim result.half_length == (old comparison).half_length

  squared_offsets = math.sum_of(comparison.halves, half => half.offset * half.offset)
  are_far = squared_offsets > max_squared_offsets * comparison.within
  if are_far { comparison.recentered() } else { comparison }
}

// The survey has to be in the comparison's units, and around its centers.
fn estimate(take survey: Survey, comparison: Comparison) -> F64 {
  proved require survey.is_shaped_like(comparison), comparison.half_length > 0

  draws = F64(comparison.halves.size) * F64(comparison.half_length)

  // Draws that alternate can make the time 0 or less. The floor is the one that Stan uses.
  draws / max(correlation_time(survey, comparison), 1.0 / draws.log10())
}

// Most sums end within a few lags, so this starts with the survey's products, and only works out
// more as they're needed.
fn correlation_time(take survey: Survey, comparison: Comparison) -> F64 {
  proved require survey.is_shaped_like(comparison), comparison.half_length > 0

  Survey { halves, start, .. } = take survey
  var sum = Sum.new(halves, comparison)
  points = match take start {
    :pairs(first) => {
      if try_direct_passes(edit sum, halves, first) is some(time) { return time }

      // A transform has two points for each lag that it reaches. Smaller ones than a half, or a
      // block, would only add seams.
      max(points_for(2 * growth * sum.lag), min(points_for(sum.half_length), block))
    }
    :spectrum(products) => {
      if try_spectrum(edit sum, halves, products) is some(time) { return time }

      // The survey's transform was the size of a block.
      growth * block
    }
  }

  finish_by_spectra(edit sum, halves, points)
}

// Returns the time, or none if a spectrum would be the faster way on.
fn try_direct_passes(edit sum: Sum, halves: [Centered], first: Pairs) -> F64? {
  proved require sum.lag == 0
  claim sum.half_length == old sum.half_length and sum.lag <= max_direct_lags + lags_per_pass

  var pairs = first
  loop {
    invariant sum.lag <= max_direct_lags
    decreases sum.half_length - sum.lag

    spec first_lag = sum.lag
    var halfway_pair = F64.infinity()
    for i, products in pairs {
      invariant sum.lag == first_lag + 2 * i

      if sum.is_out_of_lags() { return sum.time }
      if not sum.add(products) { return sum.end(lagged.products(halves, sum.lag)) }
      if i + 1 == pairs.size / 2 { halfway_pair = sum.smallest_pair }
    }

    if not may_end_soon(sum, halfway_pair) { return none }
    pairs = lagged.pairs(halves, sum.lag)
  }
}

// `halfway_pair` is what the smallest pair was halfway through the last pass.
fn may_end_soon(sum: Sum, halfway_pair: F64) -> Bool {
  is_lasting = sum.smallest_pair / 2.0 * F64(sum.lag) > lasting_product
    or sum.smallest_pair > lasting_ratio * halfway_pair
  sum.half_length <= max_direct_lags or (sum.lag < max_direct_lags and not is_lasting)
}

// Tries ever larger transforms, up to one that has every lag, and returns the time.
fn finish_by_spectra(edit sum: Sum, halves: [Centered], first_points: Points) -> F64 {
  proved require are_halves(halves), halves[0].draws.size == sum.half_length > 0

  for_every_lag = points_for(2 * sum.half_length)
  var points: Int = if sum.base > apart { for_every_lag } else { first_points }
  loop {
    invariant points >= min_points and points.is_power_of_two()
    decreases max(for_every_lag - points, 0)

    products = Products.new(halves, min(points, for_every_lag))
    if try_spectrum(edit sum, halves, products) is some(time) { return time }
    points *= growth
  }
}

// Returns the time, or none if that seems to need more lags than these.
fn try_spectrum(edit sum: Sum, halves: [Centered], take products: Products) -> F64? {
  proved require are_halves(halves), products.sums.size <= sum.half_length
  claim sum.half_length == old sum.half_length
  claim if (old products).exact == sum.half_length { result is not none }

  loop {
    decreases products.sums.size - products.exact

    if sum.add_lags(products.sums[..products.exact]) is some(time) { return time }

    // The later lags are still off by the seams. The margin is for what mending them will change.
    end = try sum.likely_end(products.sums)
    products.mend(halves, min(end * 9 / 8 + 2, products.sums.size))
  }
}
