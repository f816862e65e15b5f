// Sums of lagged products, worked out directly. This is the fastest way to get the first few.
//
// The effective size needs the lags in pairs, 2k and 2k + 1. A pair's total is the sum of each
// deviation times the sum of two earlier neighbors, so it costs no more than one lag.

part proofs/lagged

import ./centered { Centered }
import ./counts { repeats_in }
import ./plain_sums {
  Walk, across_lanes, half_pairs, half_products, lane_pairs, pairs_of_halves, products_of_halves,
  rest_totals, rows_for, slot_products,
}
import ./rows { Row, lanes }
import ./tally { Running, Tally, are_finite, lookahead }

// Each step multiplies four early rows, which are a whole row apart, by four late ones, which are
// two draws apart.
const side = 4
pub const pairs_per_pass = side * side
pub const lags_per_pass = 2 * pairs_per_pass

// How far a step reads, from the start of its first late row.
const reach = 2 * (side - 1) + lanes

pub type Pairs = [F64; pairs_per_pass]

type Sums = [Row; pairs_per_pass]

// What a pass over one half keeps in registers. Each half starts from zero, so that rounding errors
// don't grow with the number of chains.
type Pass { early: [Row; side] = [rows.zeros; side], sums: Sums = [rows.zeros; pairs_per_pass] }

// Returns the halves' total of products for lags first_lag + 2k and first_lag + 2k + 1, for each k.
pub simd fn pairs(halves: [Centered], first_lag: Size) -> Pairs {
  require first_lag <= 1 << 48
  claim are_pairs_of(result, halves, first_lag)

  var sums = [rows.zeros; pairs_per_pass]
  for i, half in halves {
    invariant has_halves(sums, halves, i, first_lag)

    _ = add_half(edit sums, half, first_lag, none)
  }

  totals(sums)
}

// Returns the pairs from lag 0, and each half's tally.
internal simd fn first_pairs(halves: [Centered]) -> (Pairs, List<Tally>) {
  proved require every half in halves { half.draws.size <= 2 * tally.block }
  claim are_pairs_of(result.0, halves, 0)
  claim tally.cover_halves(result.1, halves)

  var sums = [rows.zeros; pairs_per_pass], tallies = List.filled(halves.size, Tally {})
  for i, half in halves {
    invariant has_halves(sums, halves, i, 0)

    tallies[i] = add_half(edit sums, half, 0, halves[min(i + 1, halves.size - 1)].draws)
  }

  (totals(sums), tallies)
}

spec fn are_pairs_of(found: Pairs, halves: [Centered], first_lag: Int) -> Bool {
  every pair in 0..pairs_per_pass {
    identical(
      found[pair],
      across_lanes(k => pairs_of_halves(halves, halves.size, first_lag, pair, k)),
    )
  }
}

spec fn has_halves(sums: Sums, halves: [Centered], count: Int, first_lag: Int) -> Bool {
  count <= halves.size and every pair in 0..pairs_per_pass {
    every k in 0..lanes {
      identical(sums[pair][k], pairs_of_halves(halves, count, first_lag, pair, k))
    }
  }
}

// The pass from lag 0 is the one that waits for memory, so it's told which draws come `next`. Only
// that pass tallies the half.
inline fn add_half(edit sums: Sums, half: Centered, first_lag: Size, next: [F64]?) -> Tally {
  claim every pair in 0..pairs_per_pass {
    every k in 0..lanes {
      identical(sums[pair][k], (old sums)[pair][k] + half_pairs(half, first_lag, pair, k))
    }
  }

  claim if next is not none and first_lag == 0 {
    result.covers(half.draws, 0, half.draws.size) and result.has(rest_totals(half, 0))
  }

  draws = half.draws
  var pass = Pass {}, running = Running.new()
  first = half.padded_row(0)
  running.add(first)
  pass.padded_step(half, first_lag, 0, rows.shifted_up(first), first)

  var at = if half.scale == 1.0 {
    pass.whole_steps(edit running, half, first_lag, next, is_scaled: false)
  } else {
    pass.whole_steps(edit running, half, first_lag, next, is_scaled: true)
  }

  uncounted = min(at - 1, draws.size)
  spec counted = running.repeats
  while at + first_lag < draws.size {
    invariant at % lanes == 0 and at / lanes <= rows_for(draws.size - first_lag)
    invariant pass.has_stepped(half, first_lag, at / lanes)
    invariant if next is not none { running.has_walked(half, Walk.straight(0), at / lanes) }
    invariant running.repeats == counted
    invariant if next is not none and running.is_finite() { are_finite(draws, 0, at) }

    row = half.padded_row(at)
    proof tally.finite_row(half, at, row)
    running.add(row)
    pass.padded_step(half, first_lag, at, half.padded_row(at - 1), row)
    at += lanes
  }

  for i in 0..pairs_per_pass { sums[i] = rows.sum(sums[i], pass.sums[i]) }
  if next is none { return Tally {} }
  (head, tail) = (draws.first_items(lanes), draws[uncounted..])
  proof counts.repeats_of_slice(draws, 0, head.size)
  proof counts.repeats_of_slice(draws, uncounted, draws.size)
  running.finish(counts.count(head).repeats + counts.count(tail).repeats)
}

// Takes the steps that need no padding, from the second row on, and returns where they end. This is
// the hottest loop, so it's built both with and without the scale's multiplication.
inline fn Pass.whole_steps(
  edit self,
  edit running: Running,
  half: Centered,
  first_lag: Size,
  next: [F64]?,
  is_scaled: Bool,
) -> Size {
  proved require is_scaled or half.scale == 1.0
  spec is_tallied = next is not none
  proved require running.has_walked(half, Walk.straight(0), 1), @has_stepped(half, first_lag, 1)
  claim result % lanes == 0 and (result == lanes or lanes < result < half.draws.size - first_lag)
  claim @has_stepped(half, first_lag, result / lanes)
  claim if is_tallied { running.has_walked(half, Walk.straight(0), result / lanes) }
  claim if is_tallied {
    running.repeats == old running.repeats + repeats_in(half.draws, lanes - 1, result - 1)
  }

  claim if is_tallied and running.is_finite() {
    (old running).is_finite() and are_finite(half.draws, lanes, result)
  }

  draws = half.draws
  var at: Size = lanes
  while at + first_lag + reach <= draws.size {
    invariant at % lanes == 0 and @has_stepped(half, first_lag, at / lanes)
    invariant if is_tallied { running.has_walked(half, Walk.straight(0), at / lanes) }
    invariant if is_tallied {
      running.repeats == old running.repeats + repeats_in(draws, lanes - 1, at - 1)
    }

    invariant if is_tallied and running.is_finite() {
      (old running).is_finite() and are_finite(draws, lanes, at)
    }

    row = half.row(at, is_scaled)
    if next is some(later) {
      running.add(row)
      running.add_repeats(draws, at - 1)
      wanted = at + lookahead
      if wanted < draws.size { draws.prefetch(wanted) } else { later.prefetch(wanted - draws.size) }
    }

    spec earlier = self
    @step(half.row(at - 1, is_scaled), row, ahead => half.row(at + first_lag + ahead, is_scaled))
    proof one_more_step(earlier, self, half, first_lag, at / lanes)
    at += lanes
  }

  at
}

inline fn totals(sums: Sums) -> Pairs {
  claim every pair in 0..pairs_per_pass {
    identical(result[pair], across_lanes(k => sums[pair][k]))
  }

  var found = [0.0; pairs_per_pass]
  for i in 0..pairs_per_pass { found[i] = rows.total(sums[i]) }
  found
}

inline fn Pass.padded_step(
  edit self,
  half: Centered,
  first_lag: Size,
  at: Size,
  before: Row,
  row: Row,
) {
  proved require at % lanes == 0, @has_stepped(half, first_lag, at / lanes)
  proved require half.has_row(at - 1, before), half.has_row(at, row)
  claim @has_stepped(half, first_lag, at / lanes + 1)

  @step(before, row, ahead => half.padded_row(at + first_lag + ahead))
}

inline fn Pass.step(edit self, before: Row, row: Row, late_row: fn(Size) -> Row) {
  for behind in reverse 1..side { @early[behind] = @early[behind - 1] }
  @early[0] = rows.sum(before, row)
  for ahead in 0..side {
    late = late_row(2 * ahead)
    for behind in 0..side {
      pair = behind * side + ahead
      @sums[pair] = rows.mul_add(@early[behind], late, @sums[pair])
    }
  }
}

// Returns the halves' total of products for one lag.
pub simd fn products(halves: [Centered], lag: Size) -> F64 {
  claim identical(result, across_lanes(k => products_of_halves(halves, halves.size, lag, k)))

  var total = rows.zeros
  for done, half in halves {
    invariant every k in 0..lanes {
      identical(total[k], products_of_halves(halves, done, lag, k))
    }

    sums = products_in_slots(half, lag)
    total = rows.sum(rows.sum(rows.sum(rows.sum(total, sums[0]), sums[1]), sums[2]), sums[3])
  }

  rows.total(total)
}

// An addition to one slot doesn't wait for the others.
inline fn products_in_slots(half: Centered, lag: Size) -> [Row; 4] {
  claim every slot in 0..4 {
    every k in 0..lanes {
      identical(result[slot][k], half_products(half, lag, slot, k))
    }
  }

  spec dealt = max(half.draws.size - lag, 0) / (4 * lanes) * 4
  var sums = [rows.zeros; 4], at: Size = 0
  while at + lag + 4 * lanes <= half.draws.size {
    invariant at % (4 * lanes) == 0 and at <= dealt * lanes
    invariant has_slots(sums, half, lag, dealt, at / lanes)

    for i in 0..4 {
      invariant has_slots(sums, half, lag, dealt, at / lanes + i)

      sums[i] = rows.mul_add(half.row(at + i * lanes), half.row(at + i * lanes + lag), sums[i])
    }

    at += 4 * lanes
  }

  while at + lag < half.draws.size {
    invariant at % lanes == 0 and dealt * lanes <= at < max(half.draws.size - lag, 0) + lanes
    invariant has_slots(sums, half, lag, dealt, at / lanes)

    sums[0] = rows.mul_add(half.padded_row(at), half.padded_row(at + lag), sums[0])
    at += lanes
  }

  sums
}
