// Compares long chains' answers with a plain version's, on sums that run to thousands of lags.
// That's too slow for a plain test. It takes about half a minute in the gate's unoptimized build.

import chaincheck { Diagnosis, Parameter, diagnose, summarize }
import math
import parallel
import random
import ./checks { check, check_close, scores_in }

fn mean(values: [F64]) -> F64 { math.sum(values) / F64(values.size) }

fn deviations(values: [F64]) -> List<F64> {
  center = mean(values)
  values.map(value => value - center)
}

fn variance(values: [F64]) -> F64 {
  around = deviations(values)
  math.dot(around, around) / F64(values.size - 1)
}

// Returns R-hat and the effective size, for this many copies of each chain.
fn plain_scores(chains: [List<F64>], copies: Size = 1) -> (F64, F64) {
  n = chains[0].size / 2
  halves = chains.flat_map(chain => [copy chain.first_items(n), copy chain.last_items(n)])
  within = mean(halves.map(half => variance(half)))
  total = within * F64(n - 1) / F64(n)
    + variance(halves.flat_map(half => List.filled(copies, mean(half))))
  around = halves.map(half => deviations(half))

  var time = -1.0, smallest = F64.infinity()
  for lag in 0..n - 1 by 2 {
    even = if lag == 0 { 1.0 } else { 1.0 - (within - covariance(around, lag)) / total }
    pair = even + 1.0 - (within - covariance(around, lag + 1)) / total
    if pair <= 1e-9 {
      time += max(even, 0.0)
      break
    }

    smallest = min(smallest, pair)
    time += 2.0 * smallest
  }

  ((total / within).sqrt(), F64(n * halves.size * copies) / time)
}

fn covariance(halves: [List<F64>], lag: Size) -> F64 {
  mean(halves.map(half => math.dot(half[lag..], half[..half.size - lag]) / F64(half.size)))
}

fn check_scores(found: Diagnosis, expected: (F64, F64)) {
  (rhat, size) = expected
  check_close(scores_in(found).rhat, rhat, 1e-10, "{found.name}, R-hat")
  check_close(scores_in(found).effective_size, size, 1e-10, "{found.name}, the size")
}

// Draws with few values round the same way again and again, so their errors add up.
fn check_many_chains() {
  var rng = random.new(1), position = 0.1
  var chain = List.filled_by(100_000, _ => {
    if rng.chance(0.3) {
      position = if rng.chance(0.1) { 0.7 } else { 0.1 }
    }

    position
  })

  // Each half ends on the rarer value, which makes its deviations large.
  (chain[49_999], chain[99_999]) = (0.7, 0.7)
  copies = 2000

  // Exact copies get no scores, so each has the last bit of a different draw changed. That moves
  // the scores by far less than the tolerance, but the chains take 1.6 GB.
  var chains = List.filled(copies, chain)
  for i, edit draws in chains { draws[50_000 + i] = draws[50_000 + i].nextafter(1.0) }

  found = diagnose([Parameter("many chains", chains)]).parameters[0]
  check_scores(found, plain_scores([chain], copies))
}

data Case {
  name: Str,
  chains: Size = 1,
  length: Size,
  correlation: F64 = 0.5,
  // A wave of this period is added, which ends the sum at about a quarter of it.
  period: F64 = F64.infinity(),
  // What's added to the second half, and to the last draw.
  step: F64 = 0.0,
  last: F64 = 0.0,
  unit: F64 = 1.0,
}

fn Case.check(self) {
  var rng = random.new(@length)
  chains = List.filled_by(@chains, _ => {
    var position = 20.0
    List.filled_by(@length, i => {
      position = @correlation * position + (1.0 - @correlation.powi(2)).sqrt() * rng.normal()
      position
        + 3.0 * (math.tau * F64(i) / @period).sin()
        + (if 2 * i >= @length { @step } else { 0.0 })
        + (if i == @length - 1 { @last } else { 0.0 })
    })
  })

  in_units = chains.map(chain => chain.map(draw => draw * @unit))
  found = diagnose([Parameter(@name, in_units)]).parameters[0]
  check_scores(found, plain_scores(chains))
  check(found.chains == in_units.map(chain => summarize(chain)), "{@name}: the summaries")
}

fn main() {
  cases = [
    Case { name: "a few lags", chains: 4, length: 1_000_001 },
    Case { name: "wide seams", chains: 3, length: 400_000, correlation: 0.999 },
    Case { name: "short halves in two blocks", chains: 2, length: 100_000, correlation: 0.999 },
    Case { name: "more lags than a block has", length: 280_000, period: 70_000.0 },
    Case { name: "more lags than a short half's blocks have", length: 130_000, period: 90_000.0 },
    Case { name: "every lag", length: 131_074, step: 5.0 },
    Case { name: "a poor guess", chains: 2, length: 200_000, correlation: 0.99, last: 100.0 },
    Case { name: "huge units", length: 200_000, correlation: 0.99, unit: 1e300 },
    Case { name: "tiny units", length: 200_000, correlation: 0.99, unit: 1e-300 },
  ]

  _ = parallel.map(cases, case => case.check())
  check_many_chains()
}
