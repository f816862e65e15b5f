// Sums of lagged products, worked out directly. This is the fastest way to get the first few.
//
// The effective size needs the lags in pairs, 2k and 2k + 1. A pair's total is the sum of each
// deviation times the sum of two earlier neighbors, so it costs no more than one lag.

import ./centered { Centered }
import ./counts { repeats_in }
import ./plain_sums { Walk, rest_totals, rows_for }
import ./rows { Row, lanes }
import ./tally { Running, Tally, are_finite, lookahead }

// Each step multiplies four early rows, which are a whole row apart, by four late ones, which are
// two draws apart.
const side = 4
pub const pairs_per_pass = side * side
pub const lags_per_pass = 2 * pairs_per_pass

// How far a step reads, from the start of its first late row.
const reach = 2 * (side - 1) + lanes

pub type Pairs = [F64; pairs_per_pass]

type Sums = [Row; pairs_per_pass]

// What a pass over one half keeps in registers. Each half starts from zero, so that rounding errors
// don't grow with the number of chains.
type Pass { early: [Row; side] = [rows.zeros; side], sums: Sums = [rows.zeros; pairs_per_pass] }

// Returns the halves' total of products for lags first_lag + 2k and first_lag + 2k + 1, for each k.
pub simd fn pairs(halves: [Centered], first_lag: Size) -> Pairs {
  require first_lag <= 1 << 48

  var sums = [rows.zeros; pairs_per_pass]
  for half in halves { _ = add_half(edit sums, half, first_lag, none) }

  totals(sums)
}

// Returns the pairs from lag 0, and each half's tally.
pub simd fn first_pairs(halves: [Centered]) -> (Pairs, List<Tally>) {
  proved require every half in halves { half.draws.size <= 2 * tally.block }
  claim tally.cover_halves(result.1, halves)

  var sums = [rows.zeros; pairs_per_pass], tallies = List.filled(halves.size, Tally {})
  for i, half in halves {
    invariant tallies.size == halves.size
    invariant every j in 0..i { tallies[j].is_of(halves[j]) }

    tallies[i] = add_half(edit sums, half, 0, halves[min(i + 1, halves.size - 1)].draws)
  }

  (totals(sums), tallies)
}

// The pass from lag 0 is the one that waits for memory, so it's told which draws come `next`. Only
// that pass tallies the half.
inline fn add_half(edit sums: Sums, half: Centered, first_lag: Size, next: [F64]?) -> Tally {
  claim if next is not none and first_lag == 0 {
    result.covers(half.draws, 0, half.draws.size) and result.has(rest_totals(half, 0))
  }

  draws = half.draws
  var pass = Pass {}, running = Running.new()
  first = half.padded_row(0)
  running.add(first)
  pass.step(rows.shifted_up(first), first, ahead => half.padded_row(first_lag + ahead))

  var at = if half.scale == 1.0 {
    pass.whole_steps(edit running, half, first_lag, next, is_scaled: false)
  } else {
    pass.whole_steps(edit running, half, first_lag, next, is_scaled: true)
  }

  uncounted = min(at - 1, draws.size)
  spec counted = running.repeats
  while at + first_lag < draws.size {
    invariant at % lanes == 0 and at / lanes <= rows_for(draws.size - first_lag)
    invariant if next is not none { running.has_walked(half, Walk.straight(0), at / lanes) }
    invariant running.repeats == counted
    invariant if next is not none and running.is_finite() { are_finite(draws, 0, at) }

    row = half.padded_row(at)
    proof tally.finite_row(half, at, row)
    running.add(row)
    pass.step(half.padded_row(at - 1), row, ahead => half.padded_row(at + first_lag + ahead))
    at += lanes
  }

  for i in 0..pairs_per_pass { sums[i] = rows.sum(sums[i], pass.sums[i]) }
  if next is none { return Tally {} }
  (head, tail) = (draws.first_items(lanes), draws[uncounted..])
  proof counts.repeats_of_slice(draws, 0, head.size)
  proof counts.repeats_of_slice(draws, uncounted, draws.size)
  running.finish(counts.count(head).repeats + counts.count(tail).repeats)
}

// Takes the steps that need no padding, from the second row on, and returns where they end.
inline fn Pass.whole_steps(
  edit self,
  edit running: Running,
  half: Centered,
  first_lag: Size,
  next: [F64]?,
  is_scaled: Bool,
) -> Size {
  proved require is_scaled or half.scale == 1.0
  spec is_tallied = next is not none
  proved require running.has_walked(half, Walk.straight(0), 1)
  claim result % lanes == 0 and (result == lanes or lanes < result < half.draws.size - first_lag)
  claim if is_tallied { running.has_walked(half, Walk.straight(0), result / lanes) }
  claim if is_tallied {
    running.repeats == old running.repeats + repeats_in(half.draws, lanes - 1, result - 1)
  }

  claim if is_tallied and running.is_finite() {
    (old running).is_finite() and are_finite(half.draws, lanes, result)
  }

  draws = half.draws
  var at: Size = lanes
  while at + first_lag + reach <= draws.size {
    invariant at % lanes == 0
    invariant if is_tallied { running.has_walked(half, Walk.straight(0), at / lanes) }
    invariant if is_tallied {
      running.repeats == old running.repeats + repeats_in(draws, lanes - 1, at - 1)
    }

    invariant if is_tallied and running.is_finite() {
      (old running).is_finite() and are_finite(draws, lanes, at)
    }

    row = half.row(at, is_scaled)
    if next is some(later) {
      running.add(row)
      running.add_repeats(draws, at - 1)
      wanted = at + lookahead
      if wanted < draws.size { draws.prefetch(wanted) } else { later.prefetch(wanted - draws.size) }
    }

    @step(half.row(at - 1, is_scaled), row, ahead => half.row(at + first_lag + ahead, is_scaled))
    at += lanes
  }

  at
}

inline fn totals(sums: Sums) -> Pairs {
  var found = [0.0; pairs_per_pass]
  for i in 0..pairs_per_pass { found[i] = rows.total(sums[i]) }
  found
}

inline fn Pass.step(edit self, before: Row, row: Row, late_row: fn(Size) -> Row) {
  for behind in reverse 1..side { @early[behind] = @early[behind - 1] }
  @early[0] = rows.sum(before, row)
  for ahead in 0..side {
    late = late_row(2 * ahead)
    for behind in 0..side {
      pair = behind * side + ahead
      @sums[pair] = rows.mul_add(@early[behind], late, @sums[pair])
    }
  }
}

// Returns the halves' total of products for one lag.
pub simd fn products(halves: [Centered], lag: Size) -> F64 {
  var total = rows.zeros
  for half in halves {
    // An addition to one of these doesn't wait for the others.
    var sums = [rows.zeros; 4], at: Size = 0
    while at + lag + 4 * lanes <= half.draws.size {
      for i in 0..4 {
        sums[i] = rows.mul_add(half.row(at + i * lanes), half.row(at + i * lanes + lag), sums[i])
      }

      at += 4 * lanes
    }

    while at + lag < half.draws.size {
      sums[0] = rows.mul_add(half.padded_row(at), half.padded_row(at + lag), sums[0])
      at += lanes
    }

    for i in 0..4 { total = rows.sum(total, sums[i]) }
  }

  rows.total(total)
}
