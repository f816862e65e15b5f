// Chains for the tests to look at.

import random
import ./centered { Centered }
import ./halves { Comparison }
import ./moments
import ./plain

// A walk with mean 0 and variance 1, whose draws have this correlation with their neighbors. Its n
// draws are worth n * (1 - correlation) / (1 + correlation) independent ones.
pub fn walk(seed: Int, length: Size, correlation: F64 = 0.0) -> List<F64> {
  var rng = random.new(seed), draws = List<F64>()
  var position = rng.normal()
  for _ in 0..length {
    draws.push(position)
    position = correlation * position + (1.0 - correlation * correlation).sqrt() * rng.normal()
  }

  draws
}

pub fn walks(seed: Int, count: Size, length: Size, correlation: F64 = 0.0) -> List<List<F64>> {
  List.filled_by(count, chain => walk(seed * 1000 + chain, length, correlation))
}

// Four chains of 1,000 independent normal draws.
pub fn noise() -> List<List<F64>> { walks(1, 4, 1000) }

// Whether two answers differ only by rounding.
pub fn is_close(actual: F64, expected: F64) -> Bool {
  (actual - expected).abs() <= 1e-10 * max(expected.abs(), 1.0)
}

pub fn borrowed(chains: [List<F64>]) -> List<[F64]> { chains.map(chain => chain[..]) }

pub fn compare_halves(chains: [List<F64>]) -> Comparison {
  Comparison.new(plain.split(chains).map(half => moments.measure(half)), chains[0].size / 2)
}

pub fn centered_on_mean(draws: [F64]) -> Centered {
  Centered { draws, scale: 1.0, center: plain.mean(draws) }
}

// A walk in which about half of the draws repeat the one before.
pub fn sticky(seed: Int, length: Size, correlation: F64 = 0.0) -> List<F64> {
  var rng = random.new(-seed), draws = walk(seed, length, correlation)
  for i in 1..length {
    if rng.chance(0.5) { draws[i] = draws[i - 1] }
  }

  draws
}

// Four chains of whole numbers that mix well. No draw of the first 1,000 repeats.
pub fn cubes(length: Size = 1000) -> List<List<F64>> {
  List.filled_by(
    4,
    chain => List.filled_by(length, i => F64((1000 * (chain + 1) + i).pow(3) % 10_007)),
  )
}

// The cubes, with chain 0 a fifth narrower than the others.
pub fn cubes_with_a_narrow_chain() -> List<List<F64>> {
  var chains = cubes()
  chains[0] = chains[0].map(draw => (1000.0 + 4.0 * draw / 5.0).floor())
  chains
}

pub fn lift(edit draws: [F64], amount: F64) {
  for edit draw in draws { draw += amount }
}

// Adds the amount to `count` draws of every chain. At the start, that makes a warm-up.
pub fn lifted(
  take chains: List<List<F64>>,
  amount: F64,
  count: Size = 100,
  from: Size = 0,
) -> List<List<F64>> {
  for edit chain in chains { lift(edit chain[from..from + count], amount) }
  chains
}

// The cubes, with their first 150 draws far too high.
pub fn late_cubes() -> List<List<F64>> { lifted(cubes(), 2e4, count: 150) }

// Holds draws 0, `count`, 2 * `count` and so on for `count` draws each, which slows the chains.
pub fn held(chains: [List<F64>], count: Size) -> List<List<F64>> {
  chains.map(chain => List.filled_by(chain.size, i => chain[i - i % count]))
}

// Four chains of 1,260 draws that are 0 or `unit`, whose correlations at lags 2 and 3 add up to
// exactly 0. Each half ends on the rarer value.
pub fn marked(unit: F64) -> List<List<F64>> {
  var draws = List.filled(8 * 630, 0.0)
  for half, marks in [20, 32, 22, 33, 23, 32, 31, 36] {
    start = 630 * half
    draws[start + 629] = unit
    for i in 0..marks { draws[start + 10 + half + 17 * i] = unit }
    for i in 0..(if half < 4 { 4 } else { 3 }) { draws[start + 12 + half + 17 * i] = unit }
  }

  draws[2 * 630 + 2] = unit
  plain.unpooled(draws, 4)
}

// Short runs of 0s and 1s in which a pair of correlations adds up to exactly 0, each with its
// effective size. The correlation times were worked out in exact fractions.
pub fn zero_pair_runs() -> List<(List<List<F64>>, F64)> {
  runs = [
    ("000000111110101110", 149.0 / 90.0),
    ("011011101110100000", 31.0 / 18.0),
    ("010001001011111100", 119.0 / 90.0),
    ("010000101001 010111100111", 29.0 / 38.0),
  ]

  runs.map(((digits, time)) => {
    chains = digits.words().map(word => word.bytes.map(digit => F64(digit - '0')))
    size = F64(chains.size * chains[0].size) / time
    (chains, size)
  })
}
