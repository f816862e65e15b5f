// One chain's counts and health.

import chaincheck { Health, Parameter, diagnose, summarize }
import random
import ../plain
import ../samples { walk }

test "a chain's summary has its counts, and each half's moments" {
  summary = summarize([1.0, 1.0, 4.0, 4.0, 7.0, 5.0, 3.0])
  expect (summary.draws, summary.repeats, summary.nonfinite) == (7, 2, 0)
  expect summary.health == :healthy
  expect summary.halves.map(half => (half.mean, half.variance)) == [(2.0, 3.0), (5.0, 4.0)]
}

test "so does a frozen chain's" {
  summary = summarize([1.0, 3.0, 3.0, 3.0, 7.0])
  expect (summary.draws, summary.repeats, summary.nonfinite) == (5, 2, 0)
  expect summary.health == :frozen
  expect summary.halves.map(half => (half.mean, half.variance)) == [(2.0, 2.0), (5.0, 8.0)]
}

test "a chain needs four draws" {
  length = each(0..6)
  expect summarize(walk(1, length)).health == if length < 4 { :too_short } else { :healthy }
}

test "a nonfinite draw is found anywhere, even in the middle, which is in neither half" {
  var chain = walk(1, 37)
  chain[each(0..37)] = each(F64.nan(), F64.infinity(), -F64.infinity())
  summary = summarize(chain)
  expect summary.health == :nonfinite and summary.nonfinite == 1 and summary.halves.is_empty()
}

test "a chain is frozen if either half is" {
  stuck = List.filled(50, 0.1)
  expect summarize(stuck + stuck).health == :frozen
  expect summarize(stuck + walk(1, 50)).health == :frozen
  expect summarize(walk(1, 50) + stuck).health == :frozen
  expect summarize(stuck + [9.0] + stuck).health == :frozen
  expect summarize(stuck + List.filled(50, 0.2)).health == :frozen
  expect summarize([0.0, -0.0, 0.0, -0.0]).health == :frozen
}

test "a chain is frozen if it holds one value for half its length, wherever that is" {
  length = each(20, 21)
  stay = each(1..=length)
  start = each(0..=length - stay)
  var chain = walk(1, length)
  chain[start..start + stay].fill(0.1)
  expect summarize(chain).health == if stay >= 10 { :frozen } else { :healthy }
}

test "a stay is frozen from a tenth of the chain and 30 times the average, with no rounding" {
  (length, limit) = each((1000, 100), (1001, 101), (200, 37))
  stay = each(limit - 1, limit)
  start = each(0, 57, length - stay)
  var chain = List.filled_by(length, i => F64(i))
  chain[start..start + stay].fill(-1.0)
  expect summarize(chain).health == if stay == limit { :frozen } else { :healthy }
}

test "a stay of exactly 30 times the average is frozen" {
  (threes, fours, repeats) = each((296, 3, 700), (292, 6, 701))
  stays = List.filled(threes, 3) + [100] + List.filled(fours, 4)
  summary =
    summarize(List.filled_by(stays.size, i => List.filled(stays[i], F64(i))).flat_map(stay => stay))
  expect (summary.draws, summary.repeats) == (1000, repeats)
  expect summary.health == if stays.size == 300 { :frozen } else { :healthy }
}

test "an indicator that seldom changes isn't frozen" {
  var chain = List.filled(1000, 0.0)
  for at in [100, 400, 700, 900] { chain[at] = 1.0 }
  expect plain.longest_stay(chain) == 299
  expect summarize(chain).health == :healthy and summarize(chain).repeats == 991
}

// A stay grows from a random place until the plain version calls the chain frozen, so the two
// chains that are compared lie on either side of the limit.
test "a chain freezes just when the plain version does, however often it moves" {
  var rng = random.new(each(0..200))
  var chain = walk(1, 4 + rng.below(800))
  repeat_chance = 0.95 * rng.float()
  for i in 1..chain.size {
    if rng.chance(repeat_chance) { chain[i] = chain[i - 1] }
  }

  var from = rng.below(chain.size), to = from, previous = chain
  while not plain.is_frozen(chain) {
    previous = chain
    zero = if rng.chance(0.5) { 0.0 } else { -0.0 }
    if to < chain.size {
      chain[to] = zero
      to += 1
    } else {
      from -= 1
      chain[from] = zero
    }
  }

  for draws in [previous, chain] {
    expected: Health = if plain.is_frozen(draws) { :frozen } else { :healthy }
    expect summarize(draws).health == expected

    // These discarded draws would lengthen the chain and its first stay.
    report = diagnose([Parameter("x", [List.filled(50, draws[0]) + draws])], discard: 50)
    expect report.parameters[0].chains[0].health == expected
  }
}

test "a sampler that rejects most proposals isn't frozen" {
  chain = walk(1, 20).flat_map(draw => List.filled(10, draw))
  expect summarize(chain).health == :healthy and summarize(chain).repeats == 180
}

test "any floats at all are counted exactly" (chain: List<F64>) {
  summary = summarize(chain)
  expect summary.draws == chain.size
  expect summary.repeats == plain.repeats(chain) and summary.nonfinite == plain.nonfinite(chain)
  expect summary.halves.all(half => half.mean.is_finite() and half.variance >= 0.0)
}
