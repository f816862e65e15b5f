// Ranks finite values, and turns their ranks into normal scores.

import parallel
import ./normal

// How many of the values are smaller than this one, and how many are larger. Among n values, its
// ties have the ranks from below + 1 to n - above, and they share the average of those.
pub data Rank { below: Size, above: Size }

// Twice the rank's distance from the middle rank, (n + 1) / 2.
pub fn Rank.distance(self) -> Size { (@below - @above).abs() }

// The standard normal quantile of (rank - 3/8) / (count + 1/4).
pub fn Rank.normal_score(self, count: Size) -> F64 {
  width = F64(count) + 0.25
  lower = normal.lower_quantile((width - F64(@distance())) / (2.0 * width))
  if @below > @above { -lower } else { lower }
}

// Ranks the distances of all these ranks, and returns their normal scores. Distances are small
// whole numbers, so counting them is far faster than another sort.
internal fn folded_scores(ranks: [Rank]) -> List<F64> {
  var ties = List.filled(ranks.size, 0)
  for rank in ranks { ties[rank.distance()] += 1 }

  var by_distance = List.filled(ranks.size, 0.0), below = 0
  for distance, count in ties {
    if count == 0 { continue }
    rank = Rank { below, above: ranks.size - below - count }
    by_distance[distance] = rank.normal_score(ranks.size)
    below += count
  }

  parallel.map(ranks, rank => by_distance[rank.distance()])
}

// A value, and where it was before the sort.
data Entry { value: F64, at: Size }

// The ranks are in the order that the values were given.
pub type Ranking { pub readonly ranks: List<Rank>, sorted: List<Entry> }

internal fn Ranking.new(values: [F64]) -> Ranking {
  var sorted = parallel.filled_by(values.size, at => Entry { value: values[at], at })
  parallel.sort_with(edit sorted, (a, b) => a.value < b.value)

  // The current entry and its ties are sorted[start..end].
  var ranks = List.filled(values.size, Rank { below: 0, above: 0 }), start: Size = 0, end: Size = 0
  for i, entry in sorted {
    if i == end { (start, end) = (i, end_of_ties(sorted, i)) }
    ranks[entry.at] = Rank { below: start, above: sorted.size - end }
  }

  Ranking { ranks, sorted }
}

// The nth smallest value, counting from 1.
internal fn Ranking.smallest(self, nth: Size) -> F64 { @sorted[nth - 1].value }

fn end_of_ties(sorted: [Entry], start: Size) -> Size {
  for end in start + 1..sorted.size {
    if sorted[start].value < sorted[end].value { return end }
  }

  sorted.size
}
