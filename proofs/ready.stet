// Why watching parameters that are ready never costs a discard. They can only lower the bar, and
// they accept the cut themselves.

part of chaincheck

// `more` watches all that `given` does, and any others are ready in both of its reports.
internal spec fn only_adds_ready(
  given: [Parameter],
  more: [Parameter],
  before: [Diagnosis],
  after: [Diagnosis],
) -> Bool {
  require before.size == more.size, after.size == more.size

  (every parameter in given { not parameter.is_watched or is_among(parameter, more) })
    and every i, parameter in more {
      not parameter.is_watched
        or is_among(parameter, given)
        or (before[i].verdict is :ready and after[i].verdict is :ready)
    }
}

spec fn is_among(parameter: Parameter, parameters: [Parameter]) -> Bool {
  any other in parameters { identical(other, parameter) }
}

// A tally's sums are fixed to the last bit, so a half reads the same by itself as in a survey.
proof fn same_reading(chains: [[F64]], number: Size) {
  require are_chains(chains), number < 2 * chains.size
  claim if Survey.of_chains(chains) returns survey
      and tally.read(halves.half_of(chains, number)) returns alone {
    identical(survey.reading(number), alone)
  }
}

proof fn same_summaries(parameter: Parameter, discard: Size) {
  require are_chains(parameter.chains), parameter.examine(discard) returns _
  claim every i, chain in parameter.chains {
    identical(parameter.examine(discard).chains[i], summarize(kept(chain, discard)))
  }

  chains = parameter.kept_chains(discard)
  prove every i in 0..chains.size {
    identical(parameter.examine(discard).chains[i], summarize(chains[i]))
  } by {
    same_reading(chains, 2 * i)
    same_reading(chains, 2 * i + 1)
  }
}

// The quick look only rejects a cut that a whole diagnosis would.
proof fn agreement_is_not_rejected_early(
  parameter: Parameter,
  cut: Size,
  targets: Targets,
  scores: Scores?,
) {
  require parameter.has_scores(cut, scores), meets_agreement_targets(scores, targets)
  claim not parameter.rejects_early(cut, targets)

  same_summaries(parameter, cut)
  if parameter.rejects_early(cut, targets) {
    prove identical(parameter.examine(cut).chains, parameter.summaries(cut))
  }
}

spec fn is_watched_in(diagnosis: Diagnosis, diagnoses: [Diagnosis]) -> Bool {
  any other in diagnoses {
    other.is_watched and identical(other.scores, diagnosis.scores)
  }
}

proof fn bar_is_no_higher(given: [Diagnosis], more: [Diagnosis], targets: Targets) {
  require every found in given { not found.is_watched or is_watched_in(found, more) }
  require every found in more {
    not found.is_watched or is_watched_in(found, given) or meets_every_target(found.scores, targets)
  }

  claim bar_for(given, targets).is_nan() or bar_for(more, targets) <= bar_for(given, targets)

  prove needs_gain(given, targets) == needs_gain(more, targets)
  prove smallest_watched_size(given).is_nan()
    or smallest_watched_size(more) <= smallest_watched_size(given)
}

proof fn accepts_with_a_lower_size(
  parameter: Parameter,
  cut: Size,
  high: F64,
  low: F64,
  targets: Targets,
) {
  require parameter.has_answer(true, cut, high, targets)
  claim not high.is_nan()
  claim if low <= high { not parameter.has_answer(false, cut, low, targets) }
}

proof fn ready_accepts(
  parameter: Parameter,
  cut: Size,
  min_size: F64,
  targets: Targets,
  scores: Scores?,
) {
  require parameter.has_scores(cut, scores), meets_every_target(scores, targets)
  require min_size <= targets.min_effective_size
  claim not parameter.has_answer(false, cut, min_size, targets)

  agreement_is_not_rejected_early(parameter, cut, targets, scores)
}

spec fn are_diagnoses_of(
  diagnoses: [Diagnosis],
  parameters: [Parameter],
  targets: Targets,
  discard: Size,
) -> Bool {
  diagnoses.size == parameters.size and every i, parameter in parameters {
    diagnoses[i].is_watched == parameter.is_watched
      and parameter.has_scores(discard, diagnoses[i].scores)
      and (diagnoses[i].verdict is :ready) == meets_every_target(diagnoses[i].scores, targets)
  }
}

// The run with more parameters can't stop either, and none of them rejects the cut.
proof fn still_accepted(
  given: [Parameter],
  more: [Parameter],
  targets: Targets,
  discard: Size,
  cut: Size,
  alone: [Diagnosis],
  before: [Diagnosis],
  after: [Diagnosis],
) {
  require is_one_run(given), is_one_run(more)
  require are_diagnoses_of(alone, given, targets, discard),
    are_diagnoses_of(before, more, targets, discard),
    are_diagnoses_of(after, more, targets, cut)
  require only_adds_ready(given, more, before, after)
  require any found in alone { found.is_watched and found.verdict is not :ready }
  require search_for(given, alone, targets, discard).is_accepted(cut, bar_for(alone, targets))
  claim any found in before { found.is_watched and found.verdict is not :ready }
  claim not search_for(more, before, targets, discard).is_rejected(cut, bar_for(before, targets))

  (high, low) = (bar_for(alone, targets), bar_for(before, targets))
  search = search_for(more, before, targets, discard)
  bar_is_no_higher(alone, before, targets)

  prove every i in 0..given.size {
    every j in 0..more.size {
      if given[i].is_watched and identical(given[i], more[j]) {
        not search.has_answer(j, false, cut, low)
      }
    }
  } by {
    high_size = search_for(given, alone, targets, discard).size_to_reach(i, high)
    accepts_with_a_lower_size(given[i], cut, high_size, search.size_to_reach(j, low), targets)
  }

  prove every j in 0..more.size {
    if before[j].verdict is :ready and after[j].verdict is :ready {
      not search.has_answer(j, false, cut, low)
    }
  } by {
    ready_accepts(more[j], cut, search.size_to_reach(j, low), targets, after[j].scores)
  }
}

proof fn advised_cut_is_first(search: Search, advice: Advice, cut: Size) {
  require search.leads_to(advice, 1), advice == :discard(cut)
  claim search.is_first_accepted(cut)
}

// One search's choice is among the cuts that the other tries.
proof fn goes_no_further(given: Search, more: Search, cut: Size, advice: Advice) {
  require given.discard == more.discard, given.length == more.length, given.is_first_accepted(cut)
  require more.leads_to(advice, 1), not more.is_rejected(cut, bar_for(more.diagnoses, more.targets))
  claim advice is :discard(advised) and advised <= cut
}

internal proof fn still_advised(
  given: [Parameter],
  more: [Parameter],
  targets: Targets,
  discard: Size,
  cut: Size,
) {
  require can_try_cuts(given, targets), can_try_cuts(more, targets)
  claim if diagnose(given, targets, discard) returns alone
      and alone.advice == :discard(cut)
      and diagnose(more, targets, discard) returns before
      and diagnose(more, targets, cut) returns after
      and only_adds_ready(given, more, before.parameters, after.parameters) {
    before.advice is :discard(advised) and advised <= cut
  }

  if diagnose(given, targets, discard) returns alone
      and alone.advice == :discard(cut)
      and diagnose(more, targets, discard) returns before
      and diagnose(more, targets, cut) returns after
      and only_adds_ready(given, more, before.parameters, after.parameters) {
    prove given[0].chains[0].size == more[0].chains[0].size
    of_given = search_for(given, alone.parameters, targets, discard)
    of_more = search_for(more, before.parameters, targets, discard)
    advised_cut_is_first(of_given, alone.advice, cut)
    still_accepted(
      given, more, targets, discard, cut, alone.parameters, before.parameters, after.parameters,
    )
    goes_no_further(of_given, of_more, cut, before.advice)
  }
}
