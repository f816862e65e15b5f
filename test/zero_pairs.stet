// Checks that a pair of correlations that's 0 ends the size's sum in any units. Random draws never
// have such a pair, so these runs are tuned until exact sums show one. They have few values, which
// round the same way again and again, so that their errors add up.

import chaincheck { Scoring, diagnose }
import math
import parallel
import random
import ./checks { Wrong, check, check_close, from_buffer, scores_in }

// The draws are those of all the halves, one after another.
fn check_in_units(
  name: Str,
  draws: [F64],
  half_length: Size,
  expected: F64,
  edit rng: random.Rng,
  scoring: Scoring = :moments,
) {
  drawn = List.filled_by(3, _ => rng.normal().ldexp(rng.below(1800) - 900))
  for unit in drawn + [1.0, 0.1, 9.81] {
    in_units = draws.map(draw => draw * unit)
    what = "{name}, by {scoring} in units of {unit}"
    found = diagnose([from_buffer(what, in_units, 2 * half_length, scoring)]).parameters[0]
    scores = scores_in(found)
    check_close(scores.effective_size, expected, 1e-9, "{what}, the size")
    if scores.tail_size is some(size) { check_close(size, expected, 1e-9, "{what}, the tail size") }
  }
}

fn mean(values: [F64]) -> F64 { math.exact_sum(values) / F64(values.size) }

// The correlations at these lags, from sums that are only rounded once.
fn correlations(draws: [F64], n: Size, lags: [Int]) -> List<F64> {
  halves = draws.chunks(n).list()
  means = parallel.map(halves, half => mean(half))
  deviations = parallel.filled_by(draws.size, i => draws[i] - means[i / n])
  covariances = parallel.map([0] + lags, lag => {
    var total = math.ExactSum.new()
    for half in deviations.chunks(n) { total.add_dot(half[lag..], half[..n - lag]) }
    total.value() / F64(draws.size)
  })

  grand_mean = mean(means)
  between =
    math.exact_sum(means.map(of_half => (of_half - grand_mean).powi(2))) / F64(means.size - 1)
  within = covariances[0] * F64(n) / F64(n - 1)
  covariances[1..].map(covariance => 1.0 - (within - covariance) / (covariances[0] + between))
}

// The draws are 0, except for short stays at 1 that each have an echo `lag` draws after they start.
// The echo's value sets the pair at that lag.
data Run {
  chains: Size,
  half_length: Size,
  lag: Size = 2,
  // One draw in this many is 1.
  rarity: Size = 30,
  // Each half's last draw. Sums are first centered on it, and taken again if it's too far out.
  last: F64 = 1.0,
}

fn Run.draws(self, echo: F64) -> List<F64> {
  stay = @lag - 1
  spacing = stay * @rarity
  var rng = random.new(@half_length), draws = List.filled(2 * @chains * @half_length, 0.0)
  for half in 0..2 * @chains {
    (start, end) = (half * @half_length, (half + 1) * @half_length)
    for slot in 0..@half_length / spacing - 1 {
      at = start + slot * spacing + rng.below(spacing - 4 * @lag)
      draws[at..at + stay].fill(1.0)
      draws[at + @lag] = echo
    }

    draws[end - 1] = @last

    // This keeps short chains from being copies.
    draws[end - 2] = 1e-20 * F64(half)
  }

  draws
}

fn Run.pair(self, echo: F64) -> F64 {
  correlations(@draws(echo), @half_length, [@lag, @lag + 1]).sum()
}

// Finds the echo by the secant method.
fn Run.tuned_draws(self) -> List<F64> {
  var earlier = (0.0, @pair(0.0)), echo = F64(@lag) / F64(@rarity)
  for _ in 0..20 {
    pair = @pair(echo)
    if pair.abs() < 1e-15 { return @draws(echo) }
    (earlier, echo) = ((echo, pair), echo - pair * (echo - earlier.0) / (pair - earlier.1))
  }

  fail Wrong { what: "{self}: no echo makes the pair 0" }
}

fn Run.check(self, edit rng: random.Rng) {
  draws = @tuned_draws()
  by_lag = [1.0] + correlations(draws, @half_length, List.filled_by(@lag, i => i + 1))
  var time = by_lag[@lag] - 1.0, smallest = F64.infinity()
  for pair in by_lag[..@lag].chunks(2) {
    smallest = min(smallest, pair.sum())
    time += 2.0 * smallest
  }

  // Otherwise the size wouldn't show where the sum ended.
  check(smallest >= 1e-3 and by_lag[@lag] >= 1e-3, "{self}: the tuning")
  check_in_units("{self}", draws, @half_length, F64(draws.size) / time, edit rng)
}

// Ranks can't be tuned like that. These 0s and 1s were found by a search, and their size is from
// exact fractions, in which the pair at lag 2 is 0.
fn check_two_values(edit rng: random.Rng) {
  n = 200_145
  var draws = List.filled(8 * n, 0.0)
  for half, marks in [7378, 7079, 7002, 7204, 7177, 6994, 7610, 7149] {
    start = n * half
    draws[start + n - 1] = 1.0
    for i in 0..marks { draws[start + 10 + half + 26 * i] = 1.0 }
    for i in 0..(if half < 4 { 610 } else { 609 }) { draws[start + 12 + half + 26 * i] = 1.0 }
    if half is not 3 | 6 { draws[start + 2] = 1.0 }
  }

  for scoring in Scoring.all {
    check_in_units("two values", draws, n, 1_668_932.049_693_494, edit rng, scoring)
  }
}

fn main() {
  // slow/zero_pairs.sh asks for this, and optimizes it. The gate's build would take minutes.
  scale = if Env.args().is_empty() { 1 } else { 10 }
  var rng = random.new(1)
  for _ in 0..20 * scale {
    lag = 2 + 2 * rng.below(if rng.chance(0.5) { 3 } else { 90 })
    rarity = 12 + rng.below(30)
    shortest = 10 * lag * rarity
    half_length = shortest + rng.below(1 << (8 + rng.below(11)))
    last = if rng.chance(0.8) { 1.0 } else { 3.0 * rng.float() }
    Run { chains: 1 + rng.below(4), half_length, lag, rarity, last }.check(edit rng)
  }

  check_two_values(edit rng)

  // These have the longest sums: within a half, over its blocks, and over the halves.
  Run { chains: 4, half_length: 65_536 }.check(edit rng)
  Run { chains: 1, half_length: 400_000 * scale }.check(edit rng)
  Run { chains: 50_000 * scale, half_length: 60 }.check(edit rng)
}
