// Slow and obvious versions of what the package computes. They call none of its code.

pub fn repeats(draws: [F64]) -> Int {
  var total = 0, previous: F64? = none
  for draw in draws {
    if previous is some(value) and value == draw { total += 1 }
    previous = draw
  }

  total
}

// The most equal draws that there are in a row.
pub fn longest_stay(draws: [F64]) -> Int {
  var longest = 0, stay = 0
  for i, draw in draws {
    stay = if i > 0 and draw == draws[i - 1] { stay + 1 } else { 1 }
    longest = max(longest, stay)
  }

  longest
}

// For a finite chain of four draws or more.
pub fn is_frozen(chain: [F64]) -> Bool {
  (longest, stays) = (longest_stay(chain), chain.size - repeats(chain))
  if longest >= chain.size / 2 { return true }
  10 * longest >= chain.size and longest * stays >= 30 * chain.size
}

pub fn nonfinite(draws: [F64]) -> Int {
  draws.count(draw => draw.is_nan() or draw.abs() == F64.infinity())
}

pub fn mean(draws: [F64]) -> F64 {
  var total = 0.0
  for draw in draws { total += draw }
  total / F64(draws.size)
}

pub fn variance(draws: [F64]) -> F64 {
  center = mean(draws)
  var total = 0.0
  for draw in draws { total += (draw - center) * (draw - center) }
  total / F64(draws.size - 1)
}

pub fn split(chains: [List<F64>]) -> List<List<F64>> {
  var halves = List<List<F64>>()
  for chain in chains {
    halves.push(copy chain.first_items(chain.size / 2))
    halves.push(copy chain.last_items(chain.size / 2))
  }

  halves
}

// Compares every two chains' second halves, and returns the numbers of the first that are equal.
pub fn first_copies(chains: [List<F64>]) -> (Int, Int)? {
  halves = chains.map(chain => chain.last_items(chain.size / 2))
  for later, half in halves {
    for earlier in 0..later {
      var equal = 0
      while equal < half.size and half[equal] == halves[earlier][equal] { equal += 1 }
      if equal == half.size { return (earlier, later) }
    }
  }

  none
}

fn within(halves: [List<F64>]) -> F64 { mean(halves.map(half => variance(half))) }

fn total_variance(halves: [List<F64>]) -> F64 {
  n = F64(halves[0].size)
  between = n * variance(halves.map(half => mean(half)))
  (n - 1.0) / n * within(halves) + between / n
}

pub fn rhat(chains: [List<F64>]) -> F64 {
  halves = split(chains)
  (total_variance(halves) / within(halves)).sqrt()
}

pub fn spread_ratio(chains: [List<F64>]) -> F64 {
  deviations = split(chains).map(half => variance(half).sqrt()).sorted_by(deviation => deviation)
  deviations[deviations.size - 1] / deviations[0]
}

// The sum of the products of deviations from the mean that are `lag` apart.
pub fn lagged_products(draws: [F64], lag: Size) -> F64 { products_around(draws, mean(draws), lag) }

pub fn products_around(draws: [F64], center: F64, lag: Size) -> F64 {
  var total = 0.0
  for i in lag..draws.size { total += (draws[i - lag] - center) * (draws[i] - center) }
  total
}

pub fn effective_size(chains: [List<F64>]) -> F64 {
  halves = split(chains)
  n = halves[0].size
  (w, total) = (within(halves), total_variance(halves))
  var pairs = List<F64>(), leftover = 0.0
  while 2 * pairs.size + 1 < n {
    lag = 2 * pairs.size
    even = if lag == 0 { 1.0 } else { 1.0 - (w - covariance(halves, lag)) / total }
    odd = 1.0 - (w - covariance(halves, lag + 1)) / total
    if even + odd <= 1e-9 {
      leftover = max(even, 0.0)
      break
    }

    pairs.push(even + odd)
  }

  for i in 1..pairs.size { pairs[i] = min(pairs[i], pairs[i - 1]) }
  draws = F64(n * halves.size)
  min(draws * draws.log10(), draws / max(2.0 * pairs.sum() - 1.0 + leftover, 0.0))
}

fn covariance(halves: [List<F64>], lag: Size) -> F64 {
  mean(halves.map(half => lagged_products(half, lag) / F64(half.size)))
}

// Each value's rank, from 1. Equal values share the average of theirs.
pub fn ranks(values: [F64]) -> List<F64> {
  values.map(value => {
    smaller = values.count(other => other < value)
    F64(smaller) + F64(values.count(other => other == value) + 1) / 2.0
  })
}

pub fn normal_scores(values: [F64]) -> List<F64> {
  ranks(values).map(rank => normal_quantile((rank - 0.375) / (F64(values.size) + 0.25)))
}

// Finds it by bisection.
fn normal_quantile(chance: F64) -> F64 {
  var low = -10.0, high = 10.0
  for _ in 0..60 {
    middle = (low + high) / 2.0
    if (-middle / F64(2).sqrt()).erfc() / 2.0 < chance { low = middle } else { high = middle }
  }

  high
}

// The draws of all the halves, in one list.
pub fn pooled(chains: [List<F64>]) -> List<F64> { split(chains).flat_map(half => half) }

// Cuts a value for each pooled draw back into this many chains.
pub fn unpooled(values: [F64], count: Size) -> List<List<F64>> {
  values.chunks(values.size / count).map(chain => copy chain)
}

pub fn folded_rhat(chains: [List<F64>]) -> F64? {
  draws = pooled(chains)
  distances = ranks(draws).map(rank => (rank - F64(draws.size + 1) / 2.0).abs())
  if is_constant(distances) { return none }
  if split(unpooled(distances, chains.size)).all(half => is_constant(half)) {
    return F64.infinity()
  }

  rhat(unpooled(normal_scores(distances), chains.size))
}

fn is_constant(values: [F64]) -> Bool { longest_stay(values) == values.size }

// The low point, the median and the high point.
pub fn points(draws: [F64]) -> (F64, F64, F64) {
  rising = draws.sorted_by(draw => draw)
  var k = 1
  while 20 * k < draws.size { k += 1 }
  (rising[k - 1], rising[draws.size / 2 - 1], rising.reversed()[k - 1])
}

pub fn tail_size(chains: [List<F64>]) -> F64 {
  (low, _, high) = points(pooled(chains))
  tails = [
    chains.map(chain => chain.map(draw => if draw <= low { 1.0 } else { 0.0 })),
    chains.map(chain => chain.map(draw => if draw >= high { 1.0 } else { 0.0 })),
  ]

  sizes = tails.filter(tail => pooled(tail).has(0.0)).map(tail => effective_size(tail))
  sizes.sorted_by(size => size)[0]
}
