// Runs very long chains, and very many, through a built program, and checks the answers against
// theory.

import chaincheck { Copies, Parameter, diagnose, summarize }
import random

const length = 1_000_001

data Wrong { what: Text }

fn check(holds: Bool, what: Str) {
  if not holds { fail Wrong { what } }
}

// Comparing every two of these would take far too long. They differ only in their last 20 draws,
// which are the bits of the chain's number.
fn check_many_chains() {
  var chains = List.filled_by(500_000, chain => {
    List.filled_by(80, i => F64(if i < 60 { i % 2 } else { (chain >> (i - 60)) % 2 }))
  })

  check(diagnose([Parameter("x", chains)]).parameters[0].scores is not none, "many chains' scores")

  chains[499_999] = chains[123_456]
  found = diagnose([Parameter("x", chains)]).parameters[0]
  check(found.copies == Copies { earlier: 123_456, later: 499_999 }, "the copies among many chains")
}

// A tenth of the draws is 100,000, which is rounded up to 25 blocks.
fn check_blocks(take draws: List<F64>) {
  draws[10] = F64.nan()
  parameters = [Parameter { name: "x", chains: draws.chunks(length).list() }]
  check(diagnose(parameters, block_size: 4096).advice == :discard(102_400), "the advice in blocks")
}

// Each draw repeats the last with a chance of 0.99, or else is new. So draws that are t apart have
// a correlation of 0.99^t, and 199 of them are worth one.
fn main() {
  var rng = random.new(1), draws = List<F64>(), repeats = [0; 4]
  for chain in 0..4 {
    draws.push(rng.normal())
    for _ in 1..length {
      is_repeat = rng.chance(0.99)
      draws.push(if is_repeat { draws[draws.size - 1] } else { rng.normal() })
      repeats[chain] += Int(is_repeat)
    }
  }

  report = diagnose([Parameter { name: "x", chains: draws.chunks(length).list() }])
  check(report.advice is :stop, "the advice")
  for i, chain in report.parameters[0].chains {
    check(chain.draws == length and chain.repeats == repeats[i], "the counts")
    check(chain.halves.all(half => half.mean.abs() < 0.1), "the means")
    check(chain.halves.all(half => (half.variance - 1.0).abs() < 0.1), "the variances")
  }

  scores = report.parameters[0].scores else fail Wrong { what: "the health" }
  check((scores.effective_size * 199.0 / F64(draws.size) - 1.0).abs() < 0.1, "the size")

  check_blocks(draws)

  // A chain that's apart from the others needs every lag, which would take minutes one by one.
  for edit draw in draws[..length] { draw += 10.0 }
  apart = diagnose([Parameter { name: "x", chains: draws.chunks(length).list() }])
  check(apart.advice is :keep_sampling, "the advice for a chain that's apart")
  check(apart.parameters[0].scores is some(found) and found.effective_size < 8.0, "its size")

  draws[123_456..223_456].fill(0.0)
  check(summarize(draws[..length]).health is :healthy, "a stay of just under a tenth")
  draws[223_456] = 0.0
  check(summarize(draws[..length]).health is :frozen, "a stay of just over a tenth")

  check_many_chains()
}
