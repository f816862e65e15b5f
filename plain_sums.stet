// What the kernels' sums are, to the last bit, as plain recursions that take one term at a time.
// Only claims use this.
//
// Rounding depends on the order, so each sum follows its kernel's: a total for each lane, which are
// added at the end. A position outside a half has a deviation of 0.
//
// After the terms that they share, each section describes the kernel that it names.

import ./centered { Centered }
import ./rows { lanes }
import ./tally { block, stream_rows, streams }

pub spec fn across_lanes(lane: fn(Int) -> F64) -> F64 {
  ((lane(0) + lane(4)) + (lane(2) + lane(6))) + ((lane(1) + lane(5)) + (lane(3) + lane(7)))
}

// How many rows it takes to reach past this many draws. A kernel always takes one.
pub spec fn rows_for(draws: Int) -> Int {
  claim result >= 1 and result * lanes >= draws

  max((draws + lanes - 1) / lanes, 1)
}

// The sum of some deviations, and of their squares.
pub spec data Totals { sum: F64, squares: F64 }

pub spec fn Totals.are(self, sum: F64, squares: F64) -> Bool {
  identical(@sum, sum) and identical(@squares, squares)
}

spec fn Totals.with_deviation(self, deviation: F64) -> Totals {
  Totals { sum: @sum + deviation, squares: deviation.mul_add(deviation, @squares) }
}

// ---- tally.stet: a half's deviations and their squares, as it's first read ----

// The order in which a tally takes its rows: one after another, or one from each stream in turn.
pub spec type Walk = straight(Int) | streamed(Int)

pub spec fn Walk.row_start(self, step: Int) -> Int {
  match self {
    :straight(start) => start + step * lanes
    :streamed(start) => start + (step % streams * stream_rows + step / streams) * lanes
  }
}

// Each draw of a block is in the row of exactly one step, and no draw outside it is in any.
pub proof fn streams_take_each_draw_once(start: Int, at: Int) {
  spec row = (at - start) / lanes
  spec its_step = row % stream_rows * streams + row / stream_rows
  spec is_inside = start <= at < start + block

  claim if is_inside { 0 <= its_step < block / lanes }
  claim every step in 0..block / lanes {
    (0 <= at - Walk.streamed(start).row_start(step) < lanes) == (is_inside and step == its_step)
  }
}

pub spec fn lane_totals(half: Centered, walk: Walk, steps: Int, lane: Int) -> Totals {
  if steps <= 0 { return Totals { sum: 0.0, squares: 0.0 } }
  before = lane_totals(half, walk, steps - 1, lane)
  before.with_deviation(half.padded(walk.row_start(steps - 1) + lane))
}

pub spec fn walk_totals(half: Centered, walk: Walk, steps: Int) -> Totals {
  Totals {
    sum: across_lanes(lane => lane_totals(half, walk, steps, lane).sum),
    squares: across_lanes(lane => lane_totals(half, walk, steps, lane).squares),
  }
}

// The totals of every draw from `start` on.
pub spec fn rest_totals(half: Centered, start: Int) -> Totals {
  opaque

  walk_totals(half, Walk.straight(start), rows_for(half.draws.size - start))
}

// The totals of a block, or of what's left if it's the last.
pub spec fn block_totals(half: Centered, start: Int) -> Totals {
  opaque

  if start + block >= half.draws.size { return rest_totals(half, start) }
  walk_totals(half, Walk.streamed(start), block / lanes)
}

pub spec fn totals_of_blocks(half: Centered, count: Int) -> Totals {
  if count <= 0 { return Totals { sum: 0.0, squares: 0.0 } }
  (before, last) = (totals_of_blocks(half, count - 1), block_totals(half, (count - 1) * block))
  Totals { sum: before.sum + last.sum, squares: before.squares + last.squares }
}

pub spec fn half_totals(half: Centered) -> Totals {
  size = half.draws.size
  if size > 2 * block { totals_of_blocks(half, size.ceil_div(block)) } else { rest_totals(half, 0) }
}

// ---- `pairs` and `first_pairs` in lagged.stet: the products for two lags at a time ----

// One lane's products for `lag` and `lag + 1`. Each step multiplies one late draw, starting from
// the row at `from`, by the two draws that are those lags before it.
pub spec fn lane_pairs(half: Centered, lag: Int, from: Int, steps: Int, lane: Int) -> F64 {
  if steps <= 0 { return 0.0 }
  late = from + (steps - 1) * lanes + lane
  early = half.padded(late - lag - 1) + half.padded(late - lag)
  early.mul_add(half.padded(late), lane_pairs(half, lag, from, steps - 1, lane))
}

// Where a pass from `first_lag` starts its late draws for a pair of lags. That's soon enough, and
// it goes on far enough, to take every draw that has another at least that far before it.
pub spec fn first_late(first_lag: Int, pair: Int, size: Int) -> Int {
  claim if pair >= 0 {
    result <= first_lag + 2 * pair and result + rows_for(size - first_lag) * lanes >= size
  }

  first_lag + 2 * (pair % 4)
}

pub spec fn half_pairs(half: Centered, first_lag: Int, pair: Int, lane: Int) -> F64 {
  size = half.draws.size
  lane_pairs(
    half,
    first_lag + 2 * pair,
    first_late(first_lag, pair, size),
    rows_for(size - first_lag),
    lane,
  )
}

// One lane's total over the first `count` halves.
pub spec fn pairs_of_halves(
  halves: [Centered],
  count: Int,
  first_lag: Int,
  pair: Int,
  lane: Int,
) -> F64 {
  require count <= halves.size

  if count <= 0 { return 0.0 }
  pairs_of_halves(halves, count - 1, first_lag, pair, lane)
    + half_pairs(halves[count - 1], first_lag, pair, lane)
}

// ---- `products` in lagged.stet: the products for one lag ----

// One lag's products are shared among four slots. The first `dealt` rows go to each in turn, and
// the rest to the first, so each row is in just one.
pub spec fn slot_products(
  half: Centered,
  lag: Int,
  dealt: Int,
  steps: Int,
  slot: Int,
  lane: Int,
) -> F64 {
  if steps <= 0 { return 0.0 }
  (row, before) = (steps - 1, slot_products(half, lag, dealt, steps - 1, slot, lane))
  if slot != (if row < dealt { row % 4 } else { 0 }) { return before }
  early = row * lanes + lane
  half.padded(early).mul_add(half.padded(early + lag), before)
}

// Takes enough rows for every draw that has another `lag` after it.
pub spec fn half_products(half: Centered, lag: Int, slot: Int, lane: Int) -> F64 {
  count = max(half.draws.size - lag, 0)
  slot_products(half, lag, count / (4 * lanes) * 4, count.ceil_div(lanes), slot, lane)
}

pub spec fn products_of_halves(halves: [Centered], count: Int, lag: Int, lane: Int) -> F64 {
  require count <= halves.size

  if count <= 0 { return 0.0 }
  half = halves[count - 1]
  products_of_halves(halves, count - 1, lag, lane)
    + half_products(half, lag, 0, lane)
    + half_products(half, lag, 1, lane)
    + half_products(half, lag, 2, lane)
    + half_products(half, lag, 3, lane)
}

// ---- shifts.stet: the correction from the halves' centers to their means ----

// The draw that's `at` from each end of the first `count` halves, times that half's offset.
pub spec fn weighted_ends(halves: [Centered], offsets: [F64], count: Int, at: Int) -> F64 {
  require count <= halves.size, count <= offsets.size

  if count <= 0 { return 0.0 }
  half = halves[count - 1]
  both = half.padded(at) + half.padded(half.draws.size - 1 - at)
  both.mul_add(offsets[count - 1], weighted_ends(halves, offsets, count - 1, at))
}

// The total of those for the first and the last `lag` draws of every half.
pub spec fn ends_before(halves: [Centered], offsets: [F64], lag: Int) -> F64 {
  require halves.size == offsets.size

  if lag <= 0 { return 0.0 }
  ends_before(halves, offsets, lag - 1) + weighted_ends(halves, offsets, halves.size, lag - 1)
}

// What the additions in that total have dropped.
pub spec fn lost_before(halves: [Centered], offsets: [F64], lag: Int) -> F64 {
  require halves.size == offsets.size

  if lag <= 0 { return 0.0 }
  (before, after) = (ends_before(halves, offsets, lag - 1), ends_before(halves, offsets, lag))
  (step, added) = (weighted_ends(halves, offsets, halves.size, lag - 1), after - before)
  lost_before(halves, offsets, lag - 1) + ((before - (after - added)) + (step - added))
}

pub spec fn squared_offsets(offsets: [F64], count: Int) -> F64 {
  require count <= offsets.size

  if count <= 0 {
    0.0
  } else {
    squared_offsets(offsets, count - 1) + offsets[count - 1] * offsets[count - 1]
  }
}

// ---- moments.stet: a half's deviations and their squares, if it's read again ----

// Each block is dealt to this many rows of totals, for as many whole rounds as it has. These repeat
// the kernel's numbers, so that a change to those doesn't pass unnoticed.
const accumulators = 4
const round_size = accumulators * lanes

// One lane of one accumulator, which takes the draw at this place in each round.
pub spec fn accumulated_lane(
  draws: [F64],
  scale: F64,
  center: F64,
  rounds: Int,
  place: Int,
) -> Totals {
  require rounds * round_size <= draws.size, 0 <= place < round_size

  if rounds <= 0 { return Totals { sum: 0.0, squares: 0.0 } }
  before = accumulated_lane(draws, scale, center, rounds - 1, place)
  before.with_deviation(draws[(rounds - 1) * round_size + place].mul_add(scale, -center))
}

// The totals of the first `count` accumulators.
pub spec fn totals_of_accumulators(draws: [F64], scale: F64, center: F64, count: Int) -> Totals {
  require count <= accumulators

  if count <= 0 { return Totals { sum: 0.0, squares: 0.0 } }
  (before, rounds, first) = (
    totals_of_accumulators(draws, scale, center, count - 1),
    draws.size / round_size,
    (count - 1) * lanes,
  )
  Totals {
    sum: before.sum
      + across_lanes(k => accumulated_lane(draws, scale, center, rounds, first + k).sum),
    squares: before.squares
      + across_lanes(k => accumulated_lane(draws, scale, center, rounds, first + k).squares),
  }
}

// The draws that are left over are then added one by one, up to `end`.
pub spec fn deviations_before(draws: [F64], scale: F64, center: F64, end: Int) -> Totals {
  require end <= draws.size

  if end <= draws.size / round_size * round_size {
    return totals_of_accumulators(draws, scale, center, accumulators)
  }

  deviations_before(draws, scale, center, end - 1)
    .with_deviation(draws[end - 1].mul_add(scale, -center))
}

// The totals of that half's first `count` blocks, of which the last may be short.
pub spec fn deviations_of_blocks(draws: [F64], scale: F64, center: F64, count: Int) -> Totals {
  require (count - 1) * block < draws.size

  if count <= 0 { return Totals { sum: 0.0, squares: 0.0 } }
  before = deviations_of_blocks(draws, scale, center, count - 1)
  last_draws = draws[(count - 1) * block..min(count * block, draws.size)]
  last = deviations_before(last_draws, scale, center, last_draws.size)
  Totals { sum: before.sum + last.sum, squares: before.squares + last.squares }
}
