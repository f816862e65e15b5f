// Why a value's place among the sorted entries gives its rank.

part of ranks

spec fn is_rising(entries: [Entry]) -> Bool {
  every later in 0..entries.size {
    every earlier in 0..=later { entries[earlier].value <= entries[later].value }
  }
}

// Entries start..end are equal, and no others equal them.
spec fn are_ties(sorted: [Entry], start: Int, end: Int) -> Bool {
  0 <= start < end <= sorted.size
    and sorted[start].value == sorted[end - 1].value
    and (start == 0 or sorted[start - 1].value < sorted[start].value)
    and (end == sorted.size or sorted[end - 1].value < sorted[end].value)
}

spec fn hold_values(entries: [Entry], values: [F64]) -> Bool {
  opaque

  entries.size == values.size and is_permutation(entries.map(entry => entry.value), values)
}

proof fn sorting_keeps_entries(sorted: [Entry], unsorted: [Entry], values: [F64]) {
  require is_permutation(sorted, unsorted), unsorted.size == values.size
  require every at, entry in unsorted { entry.at == at and identical(entry.value, values[at]) }
  claim every entry in sorted {
    entry.at < values.size and identical(entry.value, values[entry.at])
  }

  claim every at in 0..values.size {
    any entry in sorted { entry.at == at }
  }

  claim hold_values(sorted, values)
}

proof fn rank_of_ties(sorted: [Entry], values: [F64], start: Int, end: Int, i: Int) {
  require is_rising(sorted), hold_values(sorted, values)
  require are_ties(sorted, start, end), start <= i < end
  claim count_below(values, sorted[i].value) == start
  claim count_above(values, sorted[i].value) == sorted.size - end

  rising = sorted.map(entry => entry.value)
  value = sorted[i].value
  prove every k in 0..rising.size { (rising[k] < value) == (k < start) }
  prove every k in 0..rising.size { (rising[k] > value) == (k >= end) }
  prove every n in 0..=rising.size { count_below(rising[..n], value) == min(n, start) }
  prove every n in 0..=rising.size { count_above(rising[..n], value) == max(n - end, 0) }
}
