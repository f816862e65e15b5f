// How many independent draws a parameter's chains are worth.
//
// This is the estimate in Vehtari and others (2021), section 3.2, on the draws themselves and not
// their ranks. It adds up correlations in pairs of lags, by Geyer's initial monotone sequence.

import ./halves { Pool, first_half, second_half }
import ./lagged { lags_per_pass, max_lags }
import ./spectrum

// If the correlation is still this high after the first pass, the sum is likely to run past
// max_lags. This only affects the time that it takes.
const lasting_correlation = 0.8

pub fn estimate(chains: [[F64]], pool: Pool) -> F64 {
  require pool.halves.size == 2 * chains.size

  draws = F64(pool.halves.size) * F64(pool.half_length)

  // Draws that alternate can make the time 0 or less. The floor is the one that Stan uses.
  draws / max(correlation_time(chains, pool), 1.0 / draws.log10())
}

// The number of draws that is worth one independent draw.
fn correlation_time(chains: [[F64]], pool: Pool) -> F64 {
  // Most sums end within a few lags, so products are only worked out as they're needed.
  var products = List<F64>(), time = -1.0, smallest_pair = F64.infinity()
  for lag in 0..pool.half_length - 1 by 2 {
    if lag + 1 >= products.size { add_more_lags(chains, pool, edit products) }
    even = correlation(pool, products, lag)
    pair = even + correlation(pool, products, lag + 1)
    if pair <= 0.0 { return time + max(even, 0.0) }
    smallest_pair = min(smallest_pair, pair)
    time += 2.0 * smallest_pair
  }

  time
}

// Differences between the halves' means count as correlation at every lag.
fn correlation(pool: Pool, products: [F64], lag: Size) -> F64 {
  if lag == 0 { return 1.0 }
  covariance = products[lag] / (F64(pool.halves.size) * F64(pool.half_length))
  1.0 - (pool.within - covariance) / pool.total_variance()
}

// Doubles the number of lags whose products are known, or gets them all.
fn add_more_lags(chains: [[F64]], pool: Pool, edit products: List<F64>) {
  known = products.size
  is_lasting = known > 0
    and pool.half_length > max_lags
    and correlation(pool, products, known - 1) > lasting_correlation
  if known >= max_lags or is_lasting {
    products = spectrum.all_products(chains, pool)
    return
  }

  products.grow_to(max(2 * known, lags_per_pass), 0.0)
  for i, chain in chains {
    lagged.add_products(first_half(chain), pool.halves[2 * i], known, edit products[known..])
    lagged.add_products(second_half(chain), pool.halves[2 * i + 1], known, edit products[known..])
  }
}
