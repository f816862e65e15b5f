// The moments and their scores are the plain version's, for draws of any size.

import chaincheck { Parameter, diagnose, summarize }
import ../plain
import ../samples { is_close, sticky, walk, walks }
import ./reports { scores_of }

test "the scores are the plain version's, whatever the units and the origin" {
  // These draws have few digits, so that moving them far from zero doesn't round them.
  chains = walks(5, 3, 601, 0.9).map(chain => chain.map(draw => (draw * 64.0).round()))
  (unit, origin) = each((1.0, 0.0), (5e305, 0.0), (-1e-300, 0.0), (5e-324, 0.0), (1.0, 4e15))
  found = scores_of(chains.map(chain => chain.map(draw => draw * unit + origin)))
  expect is_close(found.rhat, plain.rhat(chains))
  expect is_close(found.spread_ratio, plain.spread_ratio(chains))
  expect is_close(found.effective_size, plain.effective_size(chains))
}

test "a report is the plain version's" (seed: u16, count: u8, more_draws: u8, pull: i8, start: i8) {
  var chains = List.filled_by(1 + count % 4, chain => {
    sticky(Int(seed) + chain, 4 + 3 * Int(more_draws), F64(pull) / 129.0)
  })

  chains[0][0] += F64(start)
  found = diagnose([Parameter("x", chains)]).parameters[0]
  halves = plain.split(chains)
  for i, summary in found.chains {
    expect summary.repeats == plain.repeats(chains[i]) and summary.nonfinite == 0
    for k, half in summary.halves {
      expect is_close(half.mean, plain.mean(halves[2 * i + k]))
      expect is_close(half.variance, plain.variance(halves[2 * i + k]))
    }
  }

  expect (found.scores is none)
    == (chains.any(chain => plain.is_frozen(chain)) or plain.first_copies(chains) is not none)
  if found.scores is some(scores) {
    expect is_close(scores.rhat, plain.rhat(chains))
    expect is_close(scores.spread_ratio, plain.spread_ratio(chains))
    expect is_close(scores.effective_size, plain.effective_size(chains))
  }
}

test "the scores are the plain version's when a half ends on a wild draw" {
  var chains = walks(6, 2, 601, 0.9)
  chains[each(0, 1)][each(299, 600)] = each(30.0, 1e-200, 1e100)
  found = diagnose([Parameter("x", chains)]).parameters[0]
  expect found.chains == chains.map(chain => summarize(chain))
  expect found.scores is some(scores)
    and is_close(scores.rhat, plain.rhat(chains))
    and is_close(scores.spread_ratio, plain.spread_ratio(chains))
    and is_close(scores.effective_size, plain.effective_size(chains))
}

test "any floats at all give scores that are numbers" (rows: List<(F64, F64)>, discard: u8) {
  chains: List<List<F64>> = [rows.map(row => row.0), rows.map(row => row.1)]
  report = diagnose([Parameter("x", chains)], discard: discard % 4)
  if report.parameters[0].scores is some(found) {
    expect found.rhat.is_finite() and found.rhat > 0.7 and found.spread_ratio >= 1.0
    expect found.effective_size.is_finite() and found.effective_size > 0.0
  }
}

test "a variance that doesn't fit in a float is infinite or 0, and the run can still stop" {
  (unit, variance) = each((1e200, F64.infinity()), (1e-200, 0.0))
  chains = walks(1, 4, 1000).map(chain => chain.map(draw => draw * unit))
  report = diagnose([Parameter("x", chains)])
  expect report.advice == :stop
  expect report.parameters[0].chains.all(
    chain => chain.halves.all(half => half.variance == variance)
  )
}

test "a half whose variance doesn't fit in a float still has its spread ratio" {
  expect is_close(scores_of([[0.0, 1.0, 0.0, 1e160]]).spread_ratio, 1e160)
}

// Each half is scaled by its own power of two, from 2^-896 to 2^889. One that ends on 0 is read in
// units of 1 if it can be.
test "the scores are right whatever the size of each half" (powers: [i8; 4], ends_on_zero: Bool) {
  halves = walks(1, 4, 19, 0.5).map(half => half + [if ends_on_zero { 0.0 } else { 1.0 }])
  exponents = powers.map(power => 7 * Int(power))
  found = scores_of(scaled_chains(halves, exponents))

  deviations = List
    .filled_by(4, i => plain.variance(halves[i]).sqrt().ldexp(exponents[i]))
    .sorted_by(deviation => deviation)
  ratio = deviations[3] / deviations[0]
  expect found.spread_ratio == ratio or is_close(found.spread_ratio / ratio, 1.0)

  // The plain versions need units in which the largest squares don't overflow.
  largest = exponents.sorted()[3]
  tame = scaled_chains(halves, exponents.map(exponent => exponent - largest))
  expect is_close(found.rhat, plain.rhat(tame))
  expect is_close(found.effective_size, plain.effective_size(tame))
}

// A half that ends on 0 is first read in units of 1, where its squares may only just fit.
test "the scores are right in all units when the halves end on 0" {
  halves = walks(1, 2, 199, 0.99).map(half => half + [0.0])
  exponent = each(-560..560)
  found = scores_of(scaled_chains(halves, [exponent, exponent]))
  tame = scaled_chains(halves, [0, 0])
  expect is_close(found.rhat, plain.rhat(tame))
  expect is_close(found.spread_ratio, plain.spread_ratio(tame))
  expect is_close(found.effective_size, plain.effective_size(tame))
}

test "a wide half that ends near 0 doesn't overflow in the units that the halves share" {
  chains: List<List<F64>> = [[1e100, 1e-70, 0.0, 1e-100]]
  expect is_close(scores_of(chains).rhat, plain.rhat(chains))
}

fn scaled_chains(halves: [List<F64>], exponents: [Int]) -> List<List<F64>> {
  scaled = List.filled_by(halves.size, i => halves[i].map(draw => draw.ldexp(exponents[i])))
  scaled.chunks(2).map(both => both[0] + both[1])
}

// Each half takes its units from its last draw, in which the other draws here overflow or vanish.
test "draws of every size in one half are finite, and have their plain moments" {
  length = each(40, 140_000)
  (last, unit) = each((1e-300, 1e100), (1e100, 1e-300))
  chain =
    List.filled(2, walk(1, length / 2 - 1).map(draw => draw * unit) + [last]).flat_map(half => half)
  summary = diagnose([Parameter("x", [chain])]).parameters[0].chains[0]
  expect summary.health == :healthy and summary == summarize(chain)
  expect is_close(summary.halves[0].mean / plain.mean(chain), 1.0)
  expect is_close(summary.halves[0].variance / plain.variance(chain[..length / 2]), 1.0)
}
