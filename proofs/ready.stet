// Why watching parameters that are ready never costs a discard. They can only lower the bar, and
// they pass the discard's trial themselves.

part of chaincheck

// A tally's sums are fixed to the last bit, so a half reads the same by itself as in a survey.
proof fn same_reading(chains: [[F64]], number: Size) {
  require are_chains(chains), number < 2 * chains.size
  claim if Survey.of_chains(chains) returns survey
      and tally.read(halves.half_of(chains, number)) returns alone {
    identical(survey.reading(number), alone)
  }
}

proof fn same_summaries(parameter: Parameter, discard: Size) {
  require are_chains(parameter.chains), parameter.examine(discard) returns _
  claim every i, chain in parameter.chains {
    identical(parameter.examine(discard).chains[i], summarize(kept(chain, discard)))
  }

  chains = parameter.kept_chains(discard)
  prove every i in 0..chains.size {
    identical(parameter.examine(discard).chains[i], summarize(chains[i]))
  } by {
    same_reading(chains, 2 * i)
    same_reading(chains, 2 * i + 1)
  }
}

// The quick look only dismisses a discard that a whole diagnosis would.
proof fn agreement_is_not_dismissed(
  parameter: Parameter,
  targets: Targets,
  discard: Size,
  scores: Scores?,
) {
  require parameter.has_scores(discard, scores), agree(scores, targets)
  claim not parameter.is_dismissed_early(targets, discard)

  same_summaries(parameter, discard)
  if parameter.is_dismissed_early(targets, discard) {
    prove identical(parameter.examine(discard).chains, parameter.summaries(discard))
  }
}

spec fn is_watched_in(diagnosis: Diagnosis, diagnoses: [Diagnosis]) -> Bool {
  any other in diagnoses {
    other.is_watched and identical(other.scores, diagnosis.scores)
  }
}

proof fn bar_is_no_higher(given: [Diagnosis], more: [Diagnosis], targets: Targets) {
  require every found in given { not found.is_watched or is_watched_in(found, more) }
  require every found in more {
    not found.is_watched or is_watched_in(found, given) or meets(found.scores, targets)
  }

  claim trusted_size(given, targets).is_nan()
    or min_gain * trusted_size(more, targets) <= min_gain * trusted_size(given, targets)

  prove trusted_size(given, targets).is_nan()
    or trusted_size(more, targets) <= trusted_size(given, targets)
}

proof fn passes_a_lower_size(
  parameter: Parameter,
  targets: Targets,
  high: F64,
  low: F64,
  total: Size,
) {
  require parameter.answers(true, targets, high, total)
  claim not high.is_nan()
  claim if low <= high { not parameter.answers(false, targets, low, total) }
}

proof fn ready_passes(
  parameter: Parameter,
  targets: Targets,
  min_size: F64,
  total: Size,
  scores: Scores?,
) {
  require parameter.has_scores(total, scores), meets(scores, targets)
  require min_size <= targets.min_effective_size
  claim not parameter.answers(false, targets, min_size, total)

  agreement_is_not_dismissed(parameter, targets, total, scores)
}

spec fn are_diagnoses_of(
  diagnoses: [Diagnosis],
  parameters: [Parameter],
  targets: Targets,
  discard: Size,
) -> Bool {
  diagnoses.size == parameters.size and every i, parameter in parameters {
    diagnoses[i].is_watched == parameter.is_watched
      and parameter.has_scores(discard, diagnoses[i].scores)
      and (diagnoses[i].verdict is :ready) == meets(diagnoses[i].scores, targets)
  }
}

// The run with more parameters can't stop either, and none of them rules the discard out.
internal proof fn still_passes(
  given: [Parameter],
  more: [Parameter],
  targets: Targets,
  discard: Size,
  total: Size,
  alone: [Diagnosis],
  before: [Diagnosis],
  after: [Diagnosis],
) {
  require are_diagnoses_of(alone, given, targets, discard),
    are_diagnoses_of(before, more, targets, discard),
    are_diagnoses_of(after, more, targets, total)
  require only_adds_ready(given, more, before, after)
  require any found in alone { found.is_watched and found.verdict is not :ready }
  require sizes_to_reach(alone, targets) returns _, sizes_to_reach(before, targets) returns _
  require passes(given, targets, sizes_to_reach(alone, targets), total)
  claim any found in before { found.is_watched and found.verdict is not :ready }
  claim not is_ruled_out(more, targets, sizes_to_reach(before, targets), total)

  (high, low) = (sizes_to_reach(alone, targets), sizes_to_reach(before, targets))

  bar_is_no_higher(alone, before, targets)

  prove every i in 0..given.size {
    every j in 0..more.size {
      if given[i].is_watched and identical(given[i], more[j]) {
        not more[j].answers(false, targets, low[j], total)
      }
    }
  } by {
    passes_a_lower_size(given[i], targets, high[i], low[j], total)
  }

  prove every j in 0..more.size {
    if before[j].verdict is :ready and after[j].verdict is :ready {
      not more[j].answers(false, targets, low[j], total)
    }
  } by {
    ready_passes(more[j], targets, low[j], total, after[j].scores)
  }
}
