// Cuts each chain in two, and compares the halves. A chain that's still drifting then disagrees
// with itself.

import math
import ./moments { Moments }

// If a chain's length is odd, its middle draw is in neither half.
pub fn first_half(chain: [F64]) -> [F64] { chain[..chain.size / 2] }

pub fn second_half(chain: [F64]) -> [F64] { chain[chain.size - chain.size / 2..] }

// Each chain's first half comes just before its second.
pub fn half_of(chains: [[F64]], number: Size) -> [F64] {
  require number < 2 * chains.size

  chain = chains[number / 2]
  if number % 2 == 0 { first_half(chain) } else { second_half(chain) }
}

// There's a chain, and they all have one length.
pub spec fn are_chains(chains: [[F64]]) -> Bool {
  chains.size > 0 and every chain in chains { chain.size == chains[0].size }
}

// The moments of all the halves of one parameter, in the same units, and how they differ.
pub type Comparison {
  pub readonly half_length: Size,
  // Each chain's first half and then its second.
  pub readonly halves: List<Moments>,
  // The mean of the halves' variances.
  pub readonly within: F64,
  // The variance of the halves' means.
  between: F64,
  // The widest half's standard deviation over the narrowest's. R-hat only compares means, so it
  // misses a chain that barely moves from the middle, and a few wild draws at the start.
  pub readonly spread_ratio: F64,
}

// The values have to be finite and not all equal, or the scores mean nothing. Nor does the spread
// ratio if a half is constant.
pub fn Comparison.new(measured: [Moments], half_length: Size) -> Comparison {
  require measured.size >= 2, half_length >= 2
  claim result.halves.size == measured.size and result.half_length == half_length

  var exponent = measured[0].exponent
  if measured.any(half => half.exponent != exponent) {
    exponent = measured[0].natural_exponent()
    for half in measured { exponent = max(exponent, half.natural_exponent()) }
  }

  halves = measured.map(half => half.in_units(exponent))

  // Subtracting the first center keeps the digits in which the means differ.
  means = halves.map(half => (half.center - halves[0].center) + half.offset)
  count = F64(halves.size)
  grand_mean = math.sum(means) / count
  between = math.sum_of(means, mean => (mean - grand_mean) * (mean - grand_mean)) / (count - 1.0)
  within = math.sum_of(halves, half => half.scaled_variance) / count
  Comparison { half_length, halves, within, between, spread_ratio: spread_ratio_of(measured) }
}

// The same comparison, with each half's center moved to its mean.
pub fn Comparison.recentered(self) -> Comparison {
  claim result.halves.size == @halves.size and result.half_length == @half_length

  Comparison { ..self, halves: @halves.map(half => half.recentered()) }
}

// Estimates the variance of the distribution, from both kinds of variation.
pub fn Comparison.total_variance(self) -> F64 {
  @within * F64(@half_length - 1) / F64(@half_length) + @between
}

// Split R-hat, from Gelman and others, Bayesian Data Analysis, third edition, section 11.4.
pub fn Comparison.rhat(self) -> F64 { (@total_variance() / @within).sqrt() }

// Each half is left in its own units, since a narrow one's variance could vanish in shared ones.
fn spread_ratio_of(measured: [Moments]) -> F64 {
  require measured.size > 0

  var widest = measured[0], narrowest = measured[0]
  for half in measured {
    if half.is_wider_than(widest) { widest = half }
    if narrowest.is_wider_than(half) { narrowest = half }
  }

  // The roots come first, since the ratio may fit in a float when its square doesn't.
  ratio = widest.scaled_variance.sqrt() / narrowest.scaled_variance.sqrt()
  ratio.ldexp(widest.exponent - narrowest.exponent)
}

// These are whole chains' halves, as many and as long as those that it compares.
pub spec fn Comparison.is_shaped_like(self, halves: [[F64]]) -> Bool {
  halves.size == @halves.size >= 2
    and halves.size % 2 == 0
    and every half in halves { half.size == @half_length }
}
