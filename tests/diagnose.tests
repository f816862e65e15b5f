import chaincheck { Mismatch, Parameter, Problem, Targets, Verdict, diagnose, summarize }
import ../plain
import ../samples { cubes, is_close, marked, sticky, walk, walks, zero_pair_runs }
import ./reports { scores_in, scores_of }

test "chains that mix well can stop" {
  report = diagnose([Parameter("a", walks(1, 4, 1000)), Parameter("b", walks(2, 4, 1000, 0.5))])
  expect report.advice == :stop
  expect report.parameters.map(found => (found.name, found.verdict))
    == [("a", :ready), ("b", :ready)]
}

// The claims hold for any targets, so they wouldn't notice a change in these.
test "the defaults are those in the README" {
  expect Targets {} == Targets { max_rhat: 1.01, max_spread_ratio: 2.0, min_effective_size: 400.0 }
  expect Parameter { name: "x", chains: [] }.is_watched
  expect Parameter { name: "x", chains: [] }.scoring == :moments
}

test "each target is met at its limit, and missed just past it" {
  chains = walks(2, 4, 300, 0.8)
  found = scores_of(chains)
  exact = Targets {
    max_rhat: found.rhat,
    max_spread_ratio: found.spread_ratio,
    min_effective_size: found.effective_size,
  }

  (targets, verdict) = each<(Targets, Verdict)>(
    (exact, :ready),
    (Targets { ..exact, max_rhat: found.rhat.nextafter(0.0) }, :disagrees),
    (Targets { ..exact, max_spread_ratio: found.spread_ratio.nextafter(0.0) }, :disagrees),
    (Targets { ..exact, min_effective_size: found.effective_size.nextafter(1e9) }, :needs_draws),
  )

  report = diagnose([Parameter("x", chains)], targets)
  expect report.parameters[0].verdict == verdict
  expect (report.advice is :stop) == (verdict is :ready)
}

test "one bad chain of one parameter holds up the run, unless that parameter isn't watched" {
  good = walks(1, 4, 500)
  var bad = walks(2, 4, 500)
  bad[2] = each(
    List.filled(500, 0.0),
    walk(3, 499) + [F64.nan()],
    walk(3, 500).map(draw => draw + 1.0),
    walk(3, 500).map(draw => draw * 0.001),
  )

  expect diagnose([Parameter("good", good), Parameter("bad", bad)]).advice == :keep_sampling
  report = diagnose([Parameter("bad", bad, is_watched: false), Parameter("good", good)])
  expect report.advice == :stop and report.parameters[0].verdict != :ready
}

// Its halves agree, and its three values seem to be worth 505 independent draws.
test "a chain that only moves at its ends doesn't stop the run" {
  report = diagnose([Parameter("x", [[1.0] + List.filled(998, 0.3) + [-0.5]])])
  expect report.advice == :keep_sampling
  expect report.parameters[0].chains[0].health == :frozen
}

test "a chain that's stuck for its last 300 of 1,000 draws doesn't stop the run" {
  var chains = cubes()
  sound = diagnose([Parameter("x", chains)])
  expect sound.advice == :stop and sound.parameters[0].verdict == :ready

  chains[0][700..].fill(5000.0)
  report = diagnose([Parameter("x", chains)])
  expect report.advice == :keep_sampling and report.parameters[0].verdict == :unhealthy
  stuck = report.parameters[0].chains[0]
  expect stuck.health == :frozen and stuck.repeats == 299
}

test "discarded draws are left out of everything" {
  chains = walks(1, 4, 500)
  warmed = chains.map(chain => [F64.nan(), 1e9, 1e9] + chain)
  expect diagnose([Parameter("x", warmed)], discard: 3) == diagnose([Parameter("x", chains)])
}

test "a run that has barely begun keeps sampling" {
  report = diagnose([Parameter("x", walks(1, 4, each(0, 3, 13)))], discard: 10)
  expect report.advice == :keep_sampling
  expect report.parameters[0].chains.all(chain => chain.health is :too_short)
}

test "the scores are the plain version's, whatever the units and the origin" {
  // These draws have few digits, so that moving them far from zero doesn't round them.
  chains = walks(5, 3, 601, 0.9).map(chain => chain.map(draw => (draw * 64.0).round()))
  (unit, origin) = each((1.0, 0.0), (5e305, 0.0), (-1e-300, 0.0), (5e-324, 0.0), (1.0, 4e15))
  found = scores_of(chains.map(chain => chain.map(draw => draw * unit + origin)))
  expect is_close(found.rhat, plain.rhat(chains))
  expect is_close(found.spread_ratio, plain.spread_ratio(chains))
  expect is_close(found.effective_size, plain.effective_size(chains))
}

test "a report is the plain version's" (seed: u16, count: u8, more_draws: u8, pull: i8, start: i8) {
  var chains = List.filled_by(1 + count % 4, chain => {
    sticky(Int(seed) + chain, 4 + 3 * Int(more_draws), F64(pull) / 129.0)
  })

  chains[0][0] += F64(start)
  found = diagnose([Parameter("x", chains)]).parameters[0]
  halves = plain.split(chains)
  for i, summary in found.chains {
    expect summary.repeats == plain.repeats(chains[i]) and summary.nonfinite == 0
    for k, half in summary.halves {
      expect is_close(half.mean, plain.mean(halves[2 * i + k]))
      expect is_close(half.variance, plain.variance(halves[2 * i + k]))
    }
  }

  expect (found.scores is none)
    == (chains.any(chain => plain.is_frozen(chain)) or plain.first_copies(chains) is not none)
  if found.scores is some(scores) {
    expect is_close(scores.rhat, plain.rhat(chains))
    expect is_close(scores.spread_ratio, plain.spread_ratio(chains))
    expect is_close(scores.effective_size, plain.effective_size(chains))
  }
}

test "a short chain of 0s and 1s has the size that exact arithmetic gives" {
  found = scores_of(["011011101110100000".bytes.map(digit => F64(digit - '0'))])
  expect found.rhat.to_fixed(7) == "1.0540926" and is_close(found.spread_ratio, 1.0)
  expect found.effective_size.to_fixed(4) == "10.4516"
}

test "a pair of correlations that's exactly 0 ends the sum, whatever the units and the origin" {
  (ones, size) = each(zero_pair_runs())
  (unit, origin) = each((1.0, 0.0), (0.6, 0.1), (-3e300, 0.0), (7e-300, 0.0), (1.0, 4e15))
  chains = ones.map(chain => chain.map(draw => draw * unit + origin))
  expect is_close(scores_of(chains).effective_size, size)
}

test "a pair that's exactly 0 ends the sum in any units, when the halves end on a rare value" {
  chains = marked(each(1.0, 0.1, 0.2, 9.81, -0.1, 1e-300, 1e290))
  report = diagnose([Parameter("x", chains)], Targets { min_effective_size: 5500.0 })
  expect scores_in(report) == "1.0000252 1.2491319 5336.1558 none"
  expect report.parameters[0].verdict == :needs_draws and report.advice == :keep_sampling
}

test "a nonfinite draw is found anywhere in a run" {
  length = each(61, 200_001)
  at = if length == 61 { each(0..61) } else { each(0, 32_768, 99_999, 100_000, 150_000) }
  var chain = walk(1, length)
  chain[at] = each(F64.nan(), F64.infinity())
  report = diagnose([Parameter("x", [chain])])
  expect report.advice is not :stop and report.parameters[0].chains[0].nonfinite == 1
}

test "the scores are the plain version's when a half ends on a wild draw" {
  var chains = walks(6, 2, 601, 0.9)
  chains[each(0, 1)][each(299, 600)] = each(30.0, 1e-200, 1e100)
  found = diagnose([Parameter("x", chains)]).parameters[0]
  expect found.chains == chains.map(chain => summarize(chain))
  expect found.scores is some(scores)
    and is_close(scores.rhat, plain.rhat(chains))
    and is_close(scores.spread_ratio, plain.spread_ratio(chains))
    and is_close(scores.effective_size, plain.effective_size(chains))
}

test "any floats at all give scores that are numbers" (rows: List<(F64, F64)>, discard: u8) {
  chains: List<List<F64>> = [rows.map(row => row.0), rows.map(row => row.1)]
  report = diagnose([Parameter("x", chains)], discard: discard % 4)
  if report.parameters[0].scores is some(found) {
    expect found.rhat.is_finite() and found.rhat > 0.7 and found.spread_ratio >= 1.0
    expect found.effective_size.is_finite() and found.effective_size > 0.0
  }
}

test "what isn't one run is refused" {
  chains = walks(1, 2, 10)
  expect diagnose([]) fails :nothing_watched
  expect diagnose([Parameter("x", chains, is_watched: false)]) fails :nothing_watched
  expect diagnose([Parameter("x", chains), Parameter("y", [])]) fails :no_chains("y")
  expect diagnose([
    Parameter("x", chains),
    Parameter("y", [walk(1, 10), walk(2, 9)]),
  ]) fails :unequal_lengths(Mismatch { parameter: "y", chain: 1, length: 9, expected: 10 })
}

test "a problem says where it is" {
  mismatch = Mismatch { parameter: "y", chain: 1, length: 9, expected: 10 }
  expect "{Problem.nothing_watched}" == "no parameter is watched"
  expect "{Problem.no_chains("y")}" == "y has no chains"
  expect "{Problem.unequal_lengths(mismatch)}" == "chain 1 of y has 9 draws, not 10"
}

test "parameters may have different numbers of chains, and one chain is enough" {
  (one, three) = (walks(1, 1, 4000), walks(2, 3, 4000))
  report = diagnose([Parameter("one", one), Parameter("three", three)])
  expect report.advice == :stop
  expect report.parameters.map(found => found.scores)
    == [some(scores_of(one)), some(scores_of(three))]
}

test "a variance that doesn't fit in a float is infinite or 0, and the run can still stop" {
  (unit, variance) = each((1e200, F64.infinity()), (1e-200, 0.0))
  chains = walks(1, 4, 1000).map(chain => chain.map(draw => draw * unit))
  report = diagnose([Parameter("x", chains)])
  expect report.advice == :stop
  expect report.parameters[0].chains.all(
    chain => chain.halves.all(half => half.variance == variance)
  )
}

test "a half whose variance doesn't fit in a float still has its spread ratio" {
  expect is_close(scores_of([[0.0, 1.0, 0.0, 1e160]]).spread_ratio, 1e160)
}

// Each half is scaled by its own power of two, from 2^-896 to 2^889. One that ends on 0 is read in
// units of 1 if it can be.
test "the scores are right whatever the size of each half" (powers: [i8; 4], ends_on_zero: Bool) {
  halves = walks(1, 4, 19, 0.5).map(half => half + [if ends_on_zero { 0.0 } else { 1.0 }])
  exponents = powers.map(power => 7 * Int(power))
  found = scores_of(scaled_chains(halves, exponents))

  deviations = List
    .filled_by(4, i => plain.variance(halves[i]).sqrt().ldexp(exponents[i]))
    .sorted_by(deviation => deviation)
  ratio = deviations[3] / deviations[0]
  expect found.spread_ratio == ratio or is_close(found.spread_ratio / ratio, 1.0)

  // The plain versions need units in which the largest squares don't overflow.
  largest = exponents.sorted()[3]
  tame = scaled_chains(halves, exponents.map(exponent => exponent - largest))
  expect is_close(found.rhat, plain.rhat(tame))
  expect is_close(found.effective_size, plain.effective_size(tame))
}

// A half that ends on 0 is first read in units of 1, where its squares may only just fit.
test "the scores are right in all units when the halves end on 0" {
  halves = walks(1, 2, 199, 0.99).map(half => half + [0.0])
  exponent = each(-560..560)
  found = scores_of(scaled_chains(halves, [exponent, exponent]))
  tame = scaled_chains(halves, [0, 0])
  expect is_close(found.rhat, plain.rhat(tame))
  expect is_close(found.spread_ratio, plain.spread_ratio(tame))
  expect is_close(found.effective_size, plain.effective_size(tame))
}

test "a wide half that ends near 0 doesn't overflow in the units that the halves share" {
  chains: List<List<F64>> = [[1e100, 1e-70, 0.0, 1e-100]]
  expect is_close(scores_of(chains).rhat, plain.rhat(chains))
}

fn scaled_chains(halves: [List<F64>], exponents: [Int]) -> List<List<F64>> {
  scaled = List.filled_by(halves.size, i => halves[i].map(draw => draw.ldexp(exponents[i])))
  scaled.chunks(2).map(both => both[0] + both[1])
}

// Each half takes its units from its last draw, in which the other draws here overflow or vanish.
test "draws of every size in one half are finite, and have their plain moments" {
  length = each(40, 140_000)
  (last, unit) = each((1e-300, 1e100), (1e100, 1e-300))
  chain =
    List.filled(2, walk(1, length / 2 - 1).map(draw => draw * unit) + [last]).flat_map(half => half)
  summary = diagnose([Parameter("x", [chain])]).parameters[0].chains[0]
  expect summary.health == :healthy and summary == summarize(chain)
  expect is_close(summary.halves[0].mean / plain.mean(chain), 1.0)
  expect is_close(summary.halves[0].variance / plain.variance(chain[..length / 2]), 1.0)
}
