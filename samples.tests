// Chains for the tests to look at.

import random
import ./centered { Centered }
import ./chaincheck { Scores }
import ./halves { Pool }
import ./moments
import ./plain

// A walk with mean 0 and variance 1, whose draws have this correlation with their neighbors. Its n
// draws are worth n * (1 - correlation) / (1 + correlation) independent ones.
pub fn walk(seed: Int, length: Size, correlation: F64 = 0.0) -> List<F64> {
  var rng = random.new(seed), draws = List<F64>()
  var position = rng.normal()
  for _ in 0..length {
    draws.push(position)
    position = correlation * position + (1.0 - correlation * correlation).sqrt() * rng.normal()
  }

  draws
}

pub fn walks(seed: Int, count: Size, length: Size, correlation: F64 = 0.0) -> List<List<F64>> {
  List.filled_by(count, chain => walk(seed * 1000 + chain, length, correlation))
}

// Whether two answers differ only by rounding.
pub fn is_close(actual: F64, expected: F64) -> Bool {
  (actual - expected).abs() <= 1e-10 * max(expected.abs(), 1.0)
}

// R-hat, the spread ratio, the effective size and the tail size, rounded.
pub fn rounded(scores: Scores?) -> Text {
  found = scores else return "none"
  sizes = "{found.effective_size.to_fixed(4)} {found.tail_size?.to_fixed(4) else "none"}"
  "{found.rhat.to_fixed(7)} {found.spread_ratio.to_fixed(7)} {sizes}"
}

pub fn borrowed(chains: [List<F64>]) -> List<[F64]> { chains.map(chain => chain[..]) }

pub fn pool_of(chains: [List<F64>]) -> Pool {
  Pool.new(plain.split(chains).map(half => moments.measure(half)), chains[0].size / 2)
}

pub fn centered_on_mean(draws: [F64]) -> Centered {
  Centered { draws, scale: 1.0, center: plain.mean(draws) }
}

// A walk in which about half of the draws repeat the one before.
pub fn sticky(seed: Int, length: Size, correlation: F64 = 0.0) -> List<F64> {
  var rng = random.new(-seed), draws = walk(seed, length, correlation)
  for i in 1..length {
    if rng.chance(0.5) { draws[i] = draws[i - 1] }
  }

  draws
}

// Four chains of whole numbers that mix well. No draw of the first 1,000 repeats.
pub fn cubes(length: Size = 1000) -> List<List<F64>> {
  List.filled_by(
    4,
    chain => List.filled_by(length, i => F64((1000 * (chain + 1) + i).pow(3) % 10_007)),
  )
}

// Four chains of 1,260 draws that are 0 or `unit`, whose correlations at lags 2 and 3 add up to
// exactly 0. Each half ends on the rarer value.
pub fn marked(unit: F64) -> List<List<F64>> {
  var draws = List.filled(8 * 630, 0.0)
  for half, marks in [20, 32, 22, 33, 23, 32, 31, 36] {
    start = 630 * half
    draws[start + 629] = unit
    for i in 0..marks { draws[start + 10 + half + 17 * i] = unit }
    for i in 0..(if half < 4 { 4 } else { 3 }) { draws[start + 12 + half + 17 * i] = unit }
  }

  draws[2 * 630 + 2] = unit
  plain.unpooled(draws, 4)
}
