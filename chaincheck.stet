// Says whether several sampling chains agree, and how many independent draws they are worth.

pub module

part chains, copies, parameters, rank_scores, warm_up
part proofs/blocks, proofs/order, proofs/ready, proofs/report, proofs/warm_up

import parallel
import cpu/simd512
import ./counts { Counts }
import ./effective_size
import ./halves { Comparison, are_chains, first_half, second_half }
import ./moments { Moments }
import ./ranks { Rank, Ranking, is_nth_smallest }
import ./rows { lanes }
import ./survey { Survey }
import ./tally { Reading, is_reading_of }

pub type Advice =
  // Every watched parameter meets every target.
  | stop
  // The watched chains agree without this many draws at their start. It includes those that were
  // already discarded, so pass it as `discard` from now on. It's a whole number of blocks.
  | discard(Size)
  | keep_sampling

pub data Report {
  advice: Advice,
  // One for each parameter, watched or not, in the order that they were given.
  parameters: List<Diagnosis>,
}

pub type Problem =
  // Every target would be met at once, whatever the chains held.
  | nothing_watched
  | no_chains(Text)
  // The scores need chains of one length, and trimming the others could hide their trouble.
  | unequal_lengths(Mismatch)

pub data Mismatch { parameter: Text, chain: Size, length: Size, expected: Size }

Problem is Shown {
  fn text(self) -> Text {
    match self {
      :nothing_watched => "no parameter is watched"
      :no_chains(name) => "{name} has no chains"
      :unequal_lengths(found) =>
        "chain {found.chain} of {found.parameter} has {found.length} draws, not {found.expected}"
    }
  }
}

// How many draws a sampler saves at a time. Blocks are counted from each chain's very first draw.
pub type BlockSize = Int where it >= 1

// Diagnoses each parameter, leaving out the first `discard` draws of every chain, and says what to
// do next. A discard that it advises is a multiple of `block_size`, which `discard` needn't be.
pub fn diagnose(
  parameters: [Parameter],
  targets: Targets = Targets {},
  discard: Size = 0,
  block_size: BlockSize = 1,
) -> Report fails Problem {
  claim succeeds == is_one_run(parameters)
  claim if fails problem { problem.is_true_of(parameters) }

  // Each parameter's counts, health, copies, interval and verdict are right.
  claim if succeeds {
    result.parameters.size == parameters.size and every i, parameter in parameters {
      describes(result.parameters[i], parameter, targets, discard)
    }
  }

  // The advice is to stop exactly when every watched parameter meets every target.
  claim if succeeds {
    (result.advice is :stop) == every i, parameter in parameters {
      if parameter.is_watched { meets_every_target(result.parameters[i].scores, targets) }
    }
  }

  // The harm: a run never ends on a watched chain that is frozen, nonfinite or a copy of another.
  claim if succeeds and result.advice is :stop { are_watched_sound(parameters, discard) }

  // An advised discard is whole blocks, drops at most half, and leaves sound chains that agree.
  claim if succeeds and result.advice is :discard(total) {
    total % block_size == 0
      and is_fair_cut(total, discard, parameters[0].chains[0].size)
      and watched_agree_after(parameters, total, targets)
  }

  // This one isn't for users. It's the stepping stone for all the rules in proved.stet.
  claim if succeeds {
    result.is_exactly_for(parameters, targets, discard, block_size)
  }

  length = chain_length(parameters)
  diagnoses = parallel.filled_by(parameters.size, i => parameters[i].diagnose(targets, discard))
  is_done = diagnoses.all(diagnosis => not diagnosis.is_watched or diagnosis.verdict is :ready)
  advice: Advice = if is_done {
    :stop
  } else {
    Search { parameters, diagnoses, targets, discard, length }.advice(block_size)
  }

  Report { advice, parameters: diagnoses }
}

// Checks that the parameters can be diagnosed, and returns the length that all their chains have.
fn chain_length(parameters: [Parameter]) -> Size fails Problem {
  claim succeeds == is_one_run(parameters)
  claim if succeeds { result == parameters[0].chains[0].size }
  claim if fails problem { problem.is_true_of(parameters) }

  if not parameters.any(parameter => parameter.is_watched) { fail :nothing_watched }
  if parameters.first_where(parameter => parameter.chains.is_empty()) is some(empty) {
    fail :no_chains(empty.name)
  }

  expected = parameters[0].chains[0].size
  for parameter in parameters {
    if parameter.chains.find_where(draws => draws.size != expected) is some(chain) {
      length = parameter.chains[chain].size
      fail :unequal_lengths(Mismatch { parameter: parameter.name, chain, length, expected })
    }
  }

  expected
}

spec fn is_one_run(parameters: [Parameter]) -> Bool {
  (any parameter in parameters { parameter.is_watched })
    and (every parameter in parameters { parameter.chains.size > 0 })
    and every parameter in parameters {
      every chain in parameter.chains { chain.size == parameters[0].chains[0].size }
    }
}

spec fn Problem.is_true_of(self, parameters: [Parameter]) -> Bool {
  match self {
    :nothing_watched => every parameter in parameters { not parameter.is_watched }
    :no_chains(name) => any parameter in parameters {
      parameter.name == name and parameter.chains.size == 0
    }
    :unequal_lengths(found) => found.is_true_of(parameters)
  }
}

spec fn Mismatch.is_true_of(self, parameters: [Parameter]) -> Bool {
  @length != @expected
    and parameters.first()?.chains.first()?.size == @expected
    and any parameter in parameters {
      parameter.name == @parameter and parameter.chains.get(@chain)?.size == @length
    }
}
