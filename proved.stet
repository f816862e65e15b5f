// Rules about the whole package, stated with only what its users can see.

// These cover every module that chaincheck.stet imports. If they stood in that file, each user's
// release would have to prove the package again.
must not panic
must terminate
must be proved

import ./chaincheck { Diagnosis, Parameter, Targets, diagnose }

// If I take the advice to discard, each parameter that I watch then has healthy chains, and scores
// that meet both of my agreement targets.
pub proof fn chains_agree_after_an_advised_discard(
  parameters: [Parameter],
  targets: Targets,
  discard: Size,
  total: Size,
) {
  require diagnose(parameters, targets, discard) returns before and before.advice == :discard(total)
  claim if diagnose(parameters, targets, total) returns after {
    every i, parameter in parameters {
      if parameter.is_watched { shows_agreement(after.parameters[i], targets) }
    }
  }
}

spec fn shows_agreement(diagnosis: Diagnosis, targets: Targets) -> Bool {
  diagnosis.verdict is :ready | :needs_draws
    and (every chain in diagnosis.chains { chain.health is :healthy })
    and diagnosis.scores is some(scores)
    and scores.rhat <= targets.max_rhat
    and scores.spread_ratio <= targets.max_spread_ratio
}
