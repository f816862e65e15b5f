// What can be said of one chain by itself.

part of chaincheck

// Each half needs two draws to have a variance.
pub const min_draws = 4

// The first of these that applies. A healthy chain may still disagree with the others.
pub type Health =
  // It has a NaN or an infinity.
  | nonfinite
  // It has fewer than min_draws draws.
  | too_short
  // Some stay, which is a run of equal draws, is as long as a half. Or one is at least a tenth of
  // the chain, and at least 30 times as long as the chain's average stay.
  | frozen
  | healthy

// The variance divides by one less than the number of draws. It's infinite if it's too large for an
// F64, and 0 if it's too small, but the scores aren't affected by that.
pub type Half { pub readonly mean: F64, pub readonly variance: F64, measured: Moments }

pub Half is Equal

pub data ChainSummary {
  draws: Size,
  // Draws that equal the one just before them.
  repeats: Size,
  // NaNs and infinities.
  nonfinite: Size,
  health: Health,
  // The first half and the second, or neither if the chain is nonfinite or too short. If its length
  // is odd, the middle draw is in neither.
  halves: List<Half>,
}

pub fn summarize(chain: [F64]) -> ChainSummary {
  claim is_summary_of(result, chain)
  claim (result.health is :healthy) == is_sound(chain)

  // The harm: however the halves are cut, a chain that stood still for half of its draws or more
  // isn't healthy. That includes one that never moved.
  claim every from in 0..chain.size {
    every to in from..=chain.size {
      if 2 * (to - from) >= chain.size and stands_still(chain, from, to) {
        result.health is not :healthy
      }
    }
  }

  // Nor is a chain that moves freely, with 300 stays or more, and yet stood still for a tenth.
  claim every from in 0..chain.size {
    every to in from..=chain.size {
      if stay_count(chain) >= 300
          and 10 * (to - from) >= chain.size
          and stands_still(chain, from, to) {
        result.health is not :healthy
      }
    }
  }

  summary_from(chain, tally.read(first_half(chain)), tally.read(second_half(chain)))
}

// A half that has no reading is read again, the slow way.
fn summary_from(chain: [F64], first: Reading?, second: Reading?) -> ChainSummary {
  proved require is_reading_of(first, first_half(chain)), is_reading_of(second, second_half(chain))
  claim is_summary_of(result, chain)

  proof counts.repeats_of_slice(chain, 0, chain.size / 2)
  proof counts.repeats_of_slice(chain, chain.size - chain.size / 2, chain.size)
  found = if first is some(before) and second is some(after) and chain.size >= min_draws {
    // This runs from the first half's last draw to the second's first.
    proof counts.repeats_of_slice(chain, chain.size / 2 - 1, chain.size - chain.size / 2 + 1)
    middle = counts.count(chain[chain.size / 2 - 1..chain.size - chain.size / 2 + 1])
    Counts { ..middle, draws: chain.size, repeats: before.repeats + middle.repeats + after.repeats }
  } else {
    counts.count(chain)
  }

  health: Health = if found.nonfinite > 0 {
    :nonfinite
  } else if chain.size < min_draws {
    :too_short
  } else if is_frozen(chain, found.draws - found.repeats) {
    :frozen
  } else {
    :healthy
  }

  measured: List<Half> = match health {
    :nonfinite | :too_short => []
    :frozen | :healthy => [
      measure_half(first_half(chain), first),
      measure_half(second_half(chain), second),
    ]
  }

  ChainSummary {
    draws: found.draws,
    repeats: found.repeats,
    nonfinite: found.nonfinite,
    health,
    halves: measured,
  }
}

// A stay of some length can't fit between draws that are that far apart. So this looks in at most
// ten places, and a chain that's moving is cleared after a few draws at each.
fn is_frozen(chain: [F64], stays: Size) -> Bool {
  proved require chain.size >= min_draws, every draw in chain { draw.is_finite() }
  proved require stays == stay_count(chain)
  claim result != is_moving(chain)

  length = shortest_frozen_stay(chain.size, stays)

  // A chain with too few repeats for such a stay needn't be read again at all.
  prove every from in 0..chain.size {
    if stands_still(chain, from, from + length) { chain.size - stays >= length - 1 }
  } by {
    counts.repeats_of_stay(chain, from, from + length)
  }

  if chain.size - stays < length - 1 { return false }

  for at in length - 1..chain.size by length {
    invariant every from in 0..=at - length { not stands_still(chain, from, from + length) }

    if is_in_stay(chain, at, length) { return true }
  }

  false
}

// A stay is a whole number of draws, so rounding a limit up doesn't change which stays reach it.
fn shortest_frozen_stay(draws: Size, stays: Size) -> Size {
  require draws >= min_draws, stays > 0
  claim result > 0
  claim every stay in 0..=draws { (stay >= result) == is_too_long(stay, draws, stays) }

  min(draws / 2, max(draws.ceil_div(10), (30 * draws).ceil_div(stays)))
}

// Whether this draw is one of at least `length` equal draws in a row.
fn is_in_stay(chain: [F64], at: Size, length: Size) -> Bool {
  proved require at < chain.size, chain[at].is_finite(), length > 0
  claim result == any from in at - length + 1..=at { stands_still(chain, from, from + length) }

  start = (chain[..at].find_last_where(draw => draw != chain[at]) else -1) + 1
  start + length <= chain.size and chain[start..start + length].all(draw => draw == chain[at])
}

fn measure_half(draws: [F64], reading: Reading?) -> Half {
  require draws.size >= 2

  measured = reading?.moments else moments.measure(draws)
  Half { mean: measured.mean(), variance: measured.variance(), measured }
}

spec fn is_summary_of(summary: ChainSummary, chain: [F64]) -> Bool {
  has_exact_counts(summary, chain)
    and summary.health == health_of(chain)
    and summary.halves.size == if summary.health is :frozen | :healthy { 2 } else { 0 }
}

spec fn has_exact_counts(summary: ChainSummary, chain: [F64]) -> Bool {
  summary.draws == chain.size
    and summary.repeats == counts.plain_repeats(chain, chain.size)
    and summary.nonfinite == chain.count(draw => not draw.is_finite())
}

spec fn health_of(chain: [F64]) -> Health {
  if any draw in chain { not draw.is_finite() } { return :nonfinite }
  if chain.size < 4 { return :too_short }
  if is_moving(chain) { :healthy } else { :frozen }
}

spec fn is_sound(chain: [F64]) -> Bool {
  is_moving(chain) and every draw in chain { draw.is_finite() }
}

// The chain never stands still for too long.
spec fn is_moving(chain: [F64]) -> Bool {
  chain.size >= 4 and every from in 0..chain.size {
    every to in from..=chain.size {
      if stands_still(chain, from, to) { not is_too_long(to - from, chain.size, stay_count(chain)) }
    }
  }
}

// The stay is as long as a half, or is at least a tenth of the draws and 30 times the average stay.
spec fn is_too_long(stay: Int, draws: Int, stays: Int) -> Bool {
  stay >= draws / 2 or (10 * stay >= draws and stay * stays >= 30 * draws)
}

spec fn stay_count(chain: [F64]) -> Int { chain.size - counts.plain_repeats(chain, chain.size) }

spec fn stands_still(chain: [F64], from: Int, to: Int) -> Bool {
  0 <= from < to <= chain.size and every i in from..to { chain[i] == chain[from] }
}
