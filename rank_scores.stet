// Scores a parameter by the ranks of its draws. Each list here has an item for every pooled draw:
// each chain's first half, and then its second.

part of chaincheck

// Values with many ties, such as a tail's, can have a pair of correlations that's exactly 0, which
// ends their sum. If rounding carried the sum past it, a size could be wrong by a tenth.
const rounding_noise = 1e-13

// The central 90% of the pooled draws. If there are S of them, and k is S / 20 rounded up, these
// are the kth smallest, the (S / 2)th smallest and the kth largest.
pub data Interval { low: F64, median: F64, high: F64 }

// The chains have to be healthy, or the scores mean nothing.
fn score_by_ranks(chains: [[F64]]) -> (Scores, Interval) {
  ranking = Ranking(pooled_draws(chains))
  layout = Layout { chains: chains.size, half_length: chains[0].size / 2 }
  (score_ranks(ranking.ranks, layout), interval_of(ranking))
}

fn interval_of(ranking: Ranking) -> Interval {
  count = ranking.ranks.size
  Interval {
    low: ranking.smallest(tail_count(count)),
    median: ranking.smallest(count / 2),
    high: ranking.smallest(count + 1 - tail_count(count)),
  }
}

// How many of the pooled draws are in each tail, if none ties with its point.
fn tail_count(count: Size) -> Size { count.ceil_div(20) }

fn pooled_draws(chains: [[F64]]) -> List<F64> {
  var pooled = List<F64>()
  for half in 0..2 * chains.size { pooled.extend(half_of(chains, half)) }
  pooled
}

// This isn't given the draws, so only their order can matter.
fn score_ranks(pooled: [Rank], layout: Layout) -> Scores {
  folded = folded_rhat(pooled, layout)
  tail_size = smaller_tail_size(pooled, layout)
  bulk = normal_scores(pooled)
  pool = layout.pool(bulk)
  Scores {
    rhat: if folded is some(rhat) { max(pool.rhat(), rhat) } else { pool.rhat() },
    spread_ratio: pool.spread_ratio,
    effective_size: layout.effective_size(bulk, pool),
    tail_size,
  }
}

fn normal_scores(pooled: [Rank]) -> List<F64> {
  parallel.map(pooled, rank => rank.normal_score(pooled.size))
}

// This catches a chain that's too narrow or too wide. It's none if the distances are all equal. If
// they only differ between halves, every half's variance is exactly 0, and so it's infinite.
fn folded_rhat(pooled: [Rank], layout: Layout) -> F64? {
  if pooled.all(rank => rank.distance() == pooled[0].distance()) { return none }
  layout.pool(ranks.folded_scores(pooled)).rhat()
}

// A draw is at or below the kth smallest exactly when fewer than k are smaller.
fn smaller_tail_size(pooled: [Rank], layout: Layout) -> F64 {
  count = tail_count(pooled.size)
  low = size_of_tail(parallel.map(pooled, rank => F64(Int(rank.below < count))), layout)
  high = size_of_tail(parallel.map(pooled, rank => F64(Int(rank.above < count))), layout)
  min(low, high)
}

// A tail that's all 1s is left out, by a size that's never the smaller. Both tails are only like
// that if every draw is equal, and then the chains are frozen.
fn size_of_tail(marks: [F64], layout: Layout) -> F64 {
  if marks.all(mark => mark == 1.0) { return F64.infinity() }
  layout.effective_size(marks, layout.pool(marks))
}

// How a pooled list divides into halves.
data Layout { chains: Size, half_length: Size }

fn Layout.half(self, pooled: [F64], number: Size) -> [F64] {
  pooled[number * @half_length..(number + 1) * @half_length]
}

fn Layout.pool(self, pooled: [F64]) -> Pool {
  Pool.new(List.filled_by(2 * @chains, i => moments.measure(@half(pooled, i))), @half_length)
}

fn Layout.effective_size(self, pooled: [F64], pool: Pool) -> F64 {
  survey = Survey.new(List.filled_by(pool.halves.size, i => {
    Centered {
      draws: @half(pooled, i),
      scale: pool.halves[i].scale(),
      center: pool.halves[i].center,
    }
  }))

  effective_size.estimate(survey, pool, rounding_noise)
}
