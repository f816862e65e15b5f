// Ranks finite values, and turns their ranks into normal scores.

part proofs/ranks

import parallel
import ./normal

// How many of the values are smaller than this one, and how many are larger. Among n values, its
// ties have the ranks from below + 1 to n - above, and they share the average of those.
pub data Rank { below: Size, above: Size }

// Twice the rank's distance from the middle rank, (n + 1) / 2.
pub fn Rank.distance(self) -> Size { (@below - @above).abs() }

// The standard normal quantile of (rank - 3/8) / (count + 1/4).
pub fn Rank.normal_score(self, count: Size) -> F64 {
  width = F64(count) + 0.25
  lower = normal.lower_quantile((width - F64(@distance())) / (2.0 * width))
  if @below > @above { -lower } else { lower }
}

// Ranks the distances of all these ranks, and returns their normal scores. Distances are small
// whole numbers, so counting them is far faster than another sort.
internal fn folded_scores(ranks: [Rank]) -> List<F64> {
  proved require are_in_range(ranks)
  claim result.size == ranks.size

  var ties = List.filled(ranks.size, 0)
  for i, rank in ranks {
    invariant ties.sum() == i and every count in ties { 0 <= count <= i }

    ties[rank.distance()] += 1
  }

  var by_distance = List.filled(ranks.size, 0.0), below = 0
  for distance, count in ties {
    invariant 0 <= below == ties[..distance].sum()

    prove below + count <= ties.sum()
    if count == 0 { continue }
    rank = Rank { below, above: ranks.size - below - count }
    by_distance[distance] = rank.normal_score(ranks.size)
    below += count
  }

  parallel.map(ranks, rank => by_distance[rank.distance()])
}

// A value, and where it was before the sort.
data Entry { value: F64, at: Size }

// The ranks are in the order that the values were given.
pub type Ranking { pub readonly ranks: List<Rank>, sorted: List<Entry> }
  claim @sorted.size == @ranks.size

internal fn Ranking.new(values: [F64]) -> Ranking {
  proved require every value in values { value.is_finite() }
  claim are_ranks_of(result.ranks, values) and are_in_range(result.ranks)
  claim every nth in 1..=values.size { is_nth_smallest(result.smallest(nth), values, nth) }

  var sorted = parallel.filled_by(values.size, at => Entry { value: values[at], at })
  spec unsorted = sorted
  parallel.sort_with(edit sorted, (a, b) => a.value < b.value)
  prove is_rising(sorted)
  proof sorting_keeps_entries(sorted, unsorted, values)

  // The current entry and its ties are sorted[start..end].
  var ranks = List.filled(values.size, Rank { below: 0, above: 0 }), start: Size = 0, end: Size = 0
  for i, entry in sorted {
    invariant start <= i <= end <= sorted.size and (end == 0 or are_ties(sorted, start, end))
    invariant every k in 0..i { ranks[sorted[k].at].is_of(values[sorted[k].at], values) }

    if i == end { (start, end) = (i, end_of_ties(sorted, i)) }
    proof rank_of_ties(sorted, values, start, end, i)
    ranks[entry.at] = Rank { below: start, above: sorted.size - end }
  }

  Ranking { ranks, sorted }
}

// The nth smallest value, counting from 1.
internal fn Ranking.smallest(self, nth: Size) -> F64 {
  require 1 <= nth <= @ranks.size

  @sorted[nth - 1].value
}

fn end_of_ties(sorted: [Entry], start: Size) -> Size {
  require start < sorted.size
  claim start < result <= sorted.size
  claim result == sorted.size or sorted[start].value < sorted[result].value
  claim not (sorted[start].value < sorted[result - 1].value)

  for end in start + 1..sorted.size {
    if sorted[start].value < sorted[end].value { return end }
  }

  sorted.size
}

pub spec fn count_below(values: [F64], value: F64) -> Int { values.count(other => other < value) }

pub spec fn count_above(values: [F64], value: F64) -> Int { values.count(other => other > value) }

pub spec fn Rank.is_of(self, value: F64, values: [F64]) -> Bool {
  @below == count_below(values, value) and @above == count_above(values, value)
}

pub spec fn are_ranks_of(ranks: [Rank], values: [F64]) -> Bool {
  ranks.size == values.size and every i, value in values { ranks[i].is_of(value, values) }
}

pub spec fn are_in_range(ranks: [Rank]) -> Bool {
  every rank in ranks { rank.below < ranks.size and rank.above < ranks.size }
}

pub spec fn is_nth_smallest(value: F64, values: [F64], nth: Int) -> Bool {
  value.is_finite() and count_below(values, value) < nth <= values.size - count_above(values, value)
}
