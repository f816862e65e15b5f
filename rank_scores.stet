// Scores a parameter by the ranks of its draws. Each list here has an item for every pooled draw:
// each chain's first half, and then its second.

part of chaincheck

// The central 90% of the pooled draws. If there are S of them, and k is S / 20 rounded up, these
// are the kth smallest, the (S / 2)th smallest and the kth largest.
pub data Interval { low: F64, median: F64, high: F64 }

// No chain may be frozen, or the scores mean nothing.
fn score_by_ranks(chains: [[F64]]) -> (Scores, Interval) {
  proved require can_be_ranked(chains)
  claim result.0.tail_size is not none
  claim result.1.is_of(plain_pool(chains))

  proof pool_can_be_ranked(chains)
  ranking = Ranking(pooled_draws(chains))
  layout = Layout { chains: chains.size, half_length: chains[0].size / 2 }
  (score_ranks(ranking.ranks, layout), interval_of(ranking))
}

fn interval_of(ranking: Ranking) -> Interval {
  require ranking.ranks.size >= 2

  count = ranking.ranks.size
  Interval {
    low: ranking.smallest(tail_count(count)),
    median: ranking.smallest(count / 2),
    high: ranking.smallest(count + 1 - tail_count(count)),
  }
}

// How many of the pooled draws are in each tail, if none ties with its point.
fn tail_count(count: Size) -> Size { count.ceil_div(20) }

fn pooled_draws(chains: [[F64]]) -> List<F64> {
  claim identical(result, plain_pool(chains))

  var pooled = List<F64>()
  for chain in chains {
    pooled.extend(first_half(chain))
    pooled.extend(second_half(chain))
  }

  pooled
}

// This isn't given the draws, so only their order can matter.
fn score_ranks(pooled: [Rank], layout: Layout) -> Scores {
  proved require layout.fits(pooled.size), ranks.are_in_range(pooled)
  claim result.tail_size is not none

  folded = folded_rhat(pooled, layout)
  tail_size = smaller_tail_size(pooled, layout)
  bulk = normal_scores(pooled)
  comparison = layout.compare_halves(bulk)
  Scores {
    rhat: if folded is some(rhat) { max(comparison.rhat(), rhat) } else { comparison.rhat() },
    spread_ratio: comparison.spread_ratio,
    effective_size: effective_size.of_halves(layout.halves(bulk), comparison),
    tail_size,
  }
}

fn normal_scores(pooled: [Rank]) -> List<F64> {
  parallel.map(pooled, rank => rank.normal_score(pooled.size))
}

// This catches a chain that's too narrow or too wide. It's none if the distances are all equal. If
// they only differ between halves, every half's variance is exactly 0, and so it's infinite.
fn folded_rhat(pooled: [Rank], layout: Layout) -> F64? {
  proved require layout.fits(pooled.size), ranks.are_in_range(pooled)

  if pooled.all(rank => rank.distance() == pooled[0].distance()) { return none }
  layout.compare_halves(ranks.folded_scores(pooled)).rhat()
}

// A draw is at or below the kth smallest exactly when fewer than k are smaller.
fn smaller_tail_size(pooled: [Rank], layout: Layout) -> F64 {
  proved require layout.fits(pooled.size)

  count = tail_count(pooled.size)
  low = size_of_tail(parallel.map(pooled, rank => F64(Int(rank.below < count))), layout)
  high = size_of_tail(parallel.map(pooled, rank => F64(Int(rank.above < count))), layout)
  min(low, high)
}

// A tail that's all 1s is left out, by a size that's never the smaller. Both tails are only like
// that if every draw is equal, and then the chains are frozen.
fn size_of_tail(marks: [F64], layout: Layout) -> F64 {
  proved require layout.fits(marks.size)

  if marks.all(mark => mark == 1.0) { return F64.infinity() }
  effective_size.of_halves(layout.halves(marks), layout.compare_halves(marks))
}

// How a pooled list divides into halves.
data Layout { chains: Size, half_length: Size }

fn Layout.half(self, pooled: [F64], number: Size) -> [F64] {
  proved require @fits(pooled.size), number < 2 * @chains
  claim result.size == @half_length

  pooled[number * @half_length..(number + 1) * @half_length]
}

fn Layout.halves(self, pooled: [F64]) -> List<[F64]> {
  proved require @fits(pooled.size)
  claim result.size == 2 * @chains and every half in result { half.size == @half_length }

  List.filled_by(2 * @chains, i => @half(pooled, i))
}

fn Layout.compare_halves(self, pooled: [F64]) -> Comparison {
  proved require @fits(pooled.size)
  claim result.halves.size == 2 * @chains and result.half_length == @half_length

  Comparison.new(List.filled_by(2 * @chains, i => moments.measure(@half(pooled, i))), @half_length)
}

spec fn Layout.fits(self, count: Int) -> Bool {
  @chains > 0 and @half_length >= 2 and count == 2 * @chains * @half_length
}

spec fn can_be_ranked(chains: [[F64]]) -> Bool {
  are_chains(chains) and chains[0].size >= min_draws and every chain in chains {
    every draw in chain { draw.is_finite() }
  }
}

// Every draw but the middle ones of chains of odd length.
spec fn plain_pool(chains: [[F64]]) -> [F64] {
  last = chains.last() else return []
  plain_pool(chains[..chains.size - 1]) + last[..last.size / 2] + last[last.size - last.size / 2..]
}

spec fn Interval.is_of(self, draws: [F64]) -> Bool {
  k = (draws.size + 19) / 20
  is_nth_smallest(@low, draws, k)
    and is_nth_smallest(@median, draws, draws.size / 2)
    and is_nth_smallest(@high, draws, draws.size + 1 - k)
}

proof fn pool_can_be_ranked(chains: [[F64]]) {
  require can_be_ranked(chains)
  claim plain_pool(chains).size == 2 * chains.size * (chains[0].size / 2)
  claim every draw in plain_pool(chains) { draw.is_finite() }

  if chains.size > 1 { pool_can_be_ranked(chains[..chains.size - 1]) }
}
