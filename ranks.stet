// Ranks finite values, and turns their ranks into normal scores.

import parallel
import ./normal

// How many of the values are smaller than this one, and how many are larger. Among n values, its
// ties have the ranks from below + 1 to n - above, and they share the average of those.
pub data Rank { below: Size, above: Size }

// Twice the rank's distance from the middle rank, (n + 1) / 2.
pub fn Rank.distance(self) -> F64 { F64((@below - @above).abs()) }

// The standard normal quantile of (rank - 3/8) / (count + 1/4).
pub fn Rank.normal_score(self, count: Size) -> F64 {
  width = F64(count) + 0.25
  lower = normal.lower_quantile((width - @distance()) / (2.0 * width))
  if @below > @above { -lower } else { lower }
}

// A value, and where it was before the sort.
data Entry { value: F64, at: Size }

// The ranks are in the order that the values were given.
pub type Ranking { pub readonly ranks: List<Rank>, sorted: List<Entry> }

internal fn Ranking.new(values: [F64]) -> Ranking {
  var sorted = parallel.filled_by(values.size, at => Entry { value: values[at], at })
  parallel.sort_with(edit sorted, (a, b) => a.value < b.value)

  // The current entry and its ties are sorted[start..end].
  var ranks = List.filled(values.size, Rank { below: 0, above: 0 }), start: Size = 0, end: Size = 0
  for i, entry in sorted {
    if i == end { (start, end) = (i, end_of_ties(sorted, i)) }
    ranks[entry.at] = Rank { below: start, above: sorted.size - end }
  }

  Ranking { ranks, sorted }
}

// The nth smallest value, counting from 1.
internal fn Ranking.smallest(self, nth: Size) -> F64 { @sorted[nth - 1].value }

fn end_of_ties(sorted: [Entry], start: Size) -> Size {
  for end in start + 1..sorted.size {
    if sorted[start].value < sorted[end].value { return end }
  }

  sorted.size
}
