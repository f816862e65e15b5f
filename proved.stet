// Rules that compare two calls of `diagnose`. Their conclusions only use what a user can see. Some
// of their conditions are internal terms, which live beside the lemmas that need them too:
// - `only_adds_ready`, in proofs/ready.stet: a run also watches some parameters that are ready.
// - `is_like`, in proofs/order.stet: a parameter is the same, or is ranked and has the same order.
// - `can_try_cuts`, in proofs/warm_up.stet: there's enough memory to try any discard.
//
// A call at the end of a rule is the lemma that proves it, and is no part of what it says.

// These cover every module that chaincheck.stet imports. If they stood in that file, each user's
// release would have to prove the package again.
must not panic
must terminate
must be proved

import ./chaincheck { BlockSize, Diagnosis, Parameter, Targets, diagnose }

// If I take the advice to discard, each parameter that I watch then has healthy chains, and scores
// that meet both of my agreement targets.
pub proof fn chains_agree_after_an_advised_discard(
  parameters: [Parameter],
  targets: Targets,
  discard: Size,
  block_size: BlockSize,
  total: Size,
) {
  require diagnose(parameters, targets, discard, block_size) returns before
    and before.advice == :discard(total)
  claim if diagnose(parameters, targets, total, block_size) returns after {
    every i, parameter in parameters {
      if parameter.is_watched { shows_agreement(after.parameters[i], targets) }
    }
  }
}

spec fn shows_agreement(diagnosis: Diagnosis, targets: Targets) -> Bool {
  diagnosis.verdict is :ready | :needs_draws
    and (every chain in diagnosis.chains { chain.health is :healthy })
    and diagnosis.scores is some(scores)
    and scores.rhat <= targets.max_rhat
    and scores.spread_ratio <= targets.max_spread_ratio
}

// If I'm advised a discard, and also watch parameters that are ready both with and without it, I'm
// still advised it, or a smaller one. This supposes enough memory to try any cut.
pub proof fn ready_parameters_block_no_discard(
  given: [Parameter],
  more: [Parameter],
  targets: Targets,
  discard: Size,
  total: Size,
) {
  require chaincheck.can_try_cuts(given, targets), chaincheck.can_try_cuts(more, targets)
  claim if diagnose(given, targets, discard) returns alone
      and alone.advice == :discard(total)
      and diagnose(more, targets, discard) returns before
      and diagnose(more, targets, total) returns after
      and chaincheck.only_adds_ready(given, more, before.parameters, after.parameters) {
    before.advice is :discard(advised) and advised <= total
  }

  chaincheck.still_advised(given, more, targets, discard, total)
}

// By ranks, only order matters. If I replace the finite draws of any ranked parameters with others
// that have the same order and ties, all the scores and verdicts are exactly the same.
pub proof fn only_order_matters(
  given: [Parameter],
  replaced: [Parameter],
  targets: Targets,
  discard: Size,
  block_size: BlockSize,
) {
  require given.size == replaced.size,
    every i, parameter in given { parameter.is_like(replaced[i]) }
  claim if diagnose(given, targets, discard, block_size) returns before
      and diagnose(replaced, targets, discard, block_size) returns after {
    every i, diagnosis in before.parameters {
      identical(diagnosis.scores, after.parameters[i].scores)
        and diagnosis.verdict == after.parameters[i].verdict
    }
  }

  chaincheck.same_diagnoses(given, replaced, targets, discard, block_size)
}

// So is the advice, unless trying a cut would run out of memory.
pub proof fn only_order_affects_advice(
  given: [Parameter],
  replaced: [Parameter],
  targets: Targets,
  discard: Size,
  block_size: BlockSize,
) {
  require given.size == replaced.size,
    every i, parameter in given { parameter.is_like(replaced[i]) }
  require chaincheck.can_try_cuts(given, targets), chaincheck.can_try_cuts(replaced, targets)
  claim if diagnose(given, targets, discard, block_size) returns before
      and diagnose(replaced, targets, discard, block_size) returns after {
    before.advice == after.advice
  }

  chaincheck.same_advice(given, replaced, targets, discard, block_size)
}

// The block size changes nothing in a report but the advice, and never whether I'm told to stop.
pub proof fn blocks_only_affect_advice(
  parameters: [Parameter],
  targets: Targets,
  discard: Size,
  block_size: BlockSize,
) {
  claim if diagnose(parameters, targets, discard) returns without
      and diagnose(parameters, targets, discard, block_size) returns in_blocks {
    identical(in_blocks.parameters, without.parameters)
      and (in_blocks.advice is :stop) == (without.advice is :stop)
  }
}

// A discard in blocks is the one that I'd get without them, and less than a block more. If that one
// is whole blocks already, I still get it. Both suppose enough memory to try any cut.
pub proof fn blocks_round_the_discard_up(
  parameters: [Parameter],
  targets: Targets,
  discard: Size,
  block_size: BlockSize,
) {
  require chaincheck.can_try_cuts(parameters, targets)
  claim if diagnose(parameters, targets, discard) returns without
      and diagnose(parameters, targets, discard, block_size) returns in_blocks
      and in_blocks.advice is :discard(total) {
    without.advice is :discard(chosen) and chosen <= total < chosen + block_size
  }

  claim if diagnose(parameters, targets, discard) returns without
      and diagnose(parameters, targets, discard, block_size) returns in_blocks
      and without.advice is :discard(chosen)
      and chosen % block_size == 0 {
    in_blocks.advice == without.advice
  }

  blocks_only_affect_advice(parameters, targets, discard, block_size)
  chaincheck.only_one_choice(parameters, targets, discard)
}
