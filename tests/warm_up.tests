// Which discard is advised. gain.tests has what it must gain, and blocks.tests how it's rounded.

import chaincheck { Parameter, Targets, diagnose }
import random
import ../samples { cubes, lift, lifted, noise, walks }
import ./plain_advice
import ./reports { loosest, report_on, scores_in }

test "a drift at the start is discarded, and then the run can stop" {
  chains = lifted(noise(), 3.0, count: 290)
  expect report_on(chains).advice == :discard(300)
  expect report_on(chains, discard: 300).advice == :stop
}

test "the advice includes what was already discarded" {
  // A tenth of the 800 that are kept leaves ten moved draws, which only matter if they're far out.
  expect report_on(lifted(noise(), 3.0, count: 290), discard: 200).advice == :discard(280)
  expect report_on(lifted(noise(), 30.0, count: 290), discard: 200).advice == :discard(360)
}

test "half is the most that's discarded" {
  expect report_on(lifted(noise(), 9.0, count: 500)).advice == :discard(500)
  expect report_on(lifted(noise(), 9.0, count: 520)).advice == :keep_sampling
}

test "discards may add up to more than half" {
  expect report_on(lifted(noise(), 9.0, count: 700), discard: 500).advice == :discard(700)
}

test "a NaN or a frozen stretch at the start is discarded" {
  expect report_on(lifted(noise(), F64.nan(), count: 1)).advice == :discard(100)
  var chains = noise()
  chains[0][..500].fill(5.0)
  expect report_on(chains).advice == :discard(500)
}

test "a single draw is discarded from a very short run, if that leaves enough" {
  var chains = cubes(5)
  chains[0][0] = F64.nan()
  expect report_on(chains, targets: loosest).advice == :discard(1)
  after = report_on(chains, targets: loosest, discard: 1)
  expect scores_in(after) == "1.0966291 19.0000000 17.3693 none" and after.advice == :stop

  shorter = chains.map(chain => copy chain[..4])
  expect report_on(shorter, targets: loosest).advice == :keep_sampling
}

test "a chain that's stuck for its first tenth has that discarded, and is then healthy" {
  var chains = cubes()
  chains[0][..100].fill(5000.0)
  report = diagnose([Parameter("x", chains)])
  expect report.advice == :discard(100) and report.parameters[0].chains[0].health == :frozen
  expect report_on(chains, discard: 100).advice == :stop
}

test "a discard is judged by ranks, although the moments would still disagree" {
  chains = lifted(noise(), 3.0, count: 290).map(chain => chain.map(draw => (5.0 * draw).exp()))
  expect report_on(chains).advice == :keep_sampling
  parameters = [Parameter("x", chains, scoring: :ranks)]
  expect diagnose(parameters).advice == :discard(300)
  expect diagnose(parameters, discard: 300).advice == :stop
}

test "nothing is discarded if another watched parameter would still disagree" {
  drifting = lifted(noise(), 3.0, count: 290)
  var apart = walks(2, 4, 1000)
  apart[0] = apart[0].map(draw => draw + 5.0)
  is_watched = each(true, false)
  report = diagnose([Parameter("x", drifting), Parameter("y", apart, is_watched)])
  expect report.advice == if is_watched { :keep_sampling } else { :discard(300) }
}

test "after a discard that was advised, the chains agree" (count: u8, shift: i8, discard: u8) {
  chains = lifted(noise(), F64(shift), 2 * Int(count))
  if report_on(chains, discard: discard).advice is :discard(total) {
    again = diagnose([Parameter("x", chains)], discard: total)
    expect again.parameters[0].verdict is :ready | :needs_draws
  }
}

// Two chains of 203 draws, of which the first may start in the wrong place, with NaNs or stuck.
fn troubled_start(edit rng: random.Rng) -> List<List<F64>> {
  var chains = walks(rng.below(1_000_000), 2, 203, 0.8 * rng.float())
  (shift, trouble) = (4.0 * rng.float(), rng.below(6))
  edit start = chains[0][..rng.below(120)]
  match trouble {
    0 => start.fill(F64.nan())
    1 => start.fill(shift)
    2 | 3 => lift(edit start, shift)
    else => {}
  }

  chains
}

test "the advice is the plain version's" {
  var rng = random.new(each(0..300))
  may_rank = each(false, true)
  runs = List.filled_by(1 + rng.below(3), _ => troubled_start(edit rng))
  parameters = List.filled_by(runs.size, i => {
    is_watched = i == runs.size / 2 or rng.chance(0.5)
    Parameter(
      "x",
      runs[i],
      is_watched,
      if may_rank and rng.chance(0.7) { :ranks } else { :moments },
    )
  })

  targets = Targets {
    max_rhat: 1.0 + 0.1 * rng.float(),
    max_spread_ratio: 1.0 + 2.0 * rng.float(),
    min_effective_size: 300.0 * rng.float(),
  }

  discard = rng.below(40)
  report = diagnose(parameters, targets, discard)
  expect report.advice == plain_advice.without_blocks(parameters, targets, discard)
  expect diagnose(parameters, targets, discard, 1) == report

  block_size = 2 + rng.below(60)
  in_blocks = diagnose(parameters, targets, discard, block_size)
  expect in_blocks.advice == plain_advice.in_blocks(parameters, targets, discard, block_size)
  expect in_blocks.parameters == report.parameters
}
