// Runs very long chains, and very many, through a built program, and checks the answers against
// theory. A check that changes the draws has its own copy, so their order doesn't matter.

import chaincheck { Copies, Parameter, diagnose, summarize }
import random
import ./checks { check, check_close, from_buffer, scores_in }

const length = 1_000_001

// Four chains in one buffer, and how many repeats each was given.
data Run { draws: List<F64>, repeats: [Int; 4] }

// Each draw repeats the last with a chance of 0.99, or else is new. So draws that are t apart have
// a correlation of 0.99^t, and 199 of them are worth one.
fn sticky_run() -> Run {
  var rng = random.new(1), draws = List<F64>(), repeats = [0; 4]
  for chain in 0..4 {
    draws.push(rng.normal())
    for _ in 1..length {
      is_repeat = rng.chance(0.99)
      draws.push(if is_repeat { draws[draws.size - 1] } else { rng.normal() })
      repeats[chain] += Int(is_repeat)
    }
  }

  Run { draws, repeats }
}

fn check_against_theory(run: Run) {
  report = diagnose([from_buffer("sticky", run.draws, length)])
  check(report.advice is :stop, "the advice")
  for i, chain in report.parameters[0].chains {
    check(chain.draws == length and chain.repeats == run.repeats[i], "the counts")
    for half in chain.halves {
      check(half.mean.abs() < 0.1, "a mean")
      check_close(half.variance, 1.0, 0.1, "a variance")
    }
  }

  size = scores_in(report.parameters[0]).effective_size
  check_close(size, F64(run.draws.size) / 199.0, 0.1, "the size")
}

// A tenth of the draws is 100,000, which is rounded up to 25 blocks.
fn check_blocks(run: Run) {
  var draws = copy run.draws
  draws[10] = F64.nan()
  report = diagnose([from_buffer("an early NaN", draws, length)], block_size: 4096)
  check(report.advice == :discard(102_400), "the advice in blocks")
}

// This needs every lag, which would take minutes one by one.
fn check_chain_apart(run: Run) {
  var draws = copy run.draws
  for edit draw in draws[..length] { draw += 10.0 }
  report = diagnose([from_buffer("a chain apart", draws, length)])
  check(report.advice is :keep_sampling, "the advice for a chain that's apart")
  check(scores_in(report.parameters[0]).effective_size < 8.0, "the size with a chain apart")
}

fn check_long_stay(run: Run) {
  var chain = copy run.draws[..length]
  chain[123_456..223_456].fill(0.0)
  check(summarize(chain).health is :healthy, "a stay of just under a tenth")
  chain[223_456] = 0.0
  check(summarize(chain).health is :frozen, "a stay of just over a tenth")
}

// Comparing every two of these would take far too long. They differ only in their last 20 draws,
// which are the bits of the chain's number.
fn check_many_chains() {
  var chains = List.filled_by(500_000, chain => {
    List.filled_by(80, i => F64(if i < 60 { i % 2 } else { (chain >> (i - 60)) % 2 }))
  })

  check(diagnose([Parameter("x", chains)]).parameters[0].scores is not none, "many chains' scores")

  chains[499_999] = chains[123_456]
  found = diagnose([Parameter("x", chains)]).parameters[0]
  check(found.copies == Copies { earlier: 123_456, later: 499_999 }, "the copies among many chains")
}

fn main() {
  run = sticky_run()
  check_against_theory(run)
  check_blocks(run)
  check_chain_apart(run)
  check_long_stay(run)
  check_many_chains()
}
