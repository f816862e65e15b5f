// Looks for a beginning that the chains would be better without.

part of chaincheck

// Tries leaving out one tenth of the kept draws, then two, and so on up to half. Returns the first
// total to discard after which every watched parameter agrees, if that's a real gain.
fn helpful_discard(
  parameters: [Parameter],
  diagnoses: [Diagnosis],
  targets: Targets,
  discard: Size,
  length: Size,
) -> Size? {
  claim if result is some(total) { is_fair_discard(parameters, targets, discard, length, total) }

  if not diagnoses.any(found => found.is_watched and found.verdict is :unhealthy | :disagrees) {
    return none
  }

  watched = parameters.filter(parameter => parameter.is_watched)
  size_now = trusted_size(diagnoses, targets)
  for tenths in 1..=5 {
    total = discard + (length - discard) * tenths / 10
    if total <= discard { continue }
    if not watched.all(parameter => parameter.agrees(targets, total)) { continue }

    // R-hat is noisy in a short run, so some cut often passes by luck. But a lucky cut leaves draws
    // that are worth less than before, and one that removes a real drift leaves them worth more.
    if watched.all(parameter => parameter.is_worth_more(size_now, total)) { return total }
  }

  none
}

// The smallest watched size. It's none if a chain is unhealthy or the spreads differ, since a few
// wild draws make a parameter seem to be worth far more than it is.
fn trusted_size(diagnoses: [Diagnosis], targets: Targets) -> F64? {
  var smallest = F64.infinity()
  for diagnosis in diagnoses {
    if not diagnosis.is_watched { continue }
    scores = try diagnosis.scores
    if scores.spread_ratio > targets.max_spread_ratio { return none }
    smallest = min(smallest, scores.effective_size)
  }

  smallest
}

// This needs no lagged products, so it costs far less than a diagnosis.
fn Parameter.agrees(self, targets: Targets, discard: Size) -> Bool {
  claim if result {
    every chain in @chains { is_sound(kept(chain, discard)) }
  }

  summaries = @chains.map(chain => summarize(kept(chain, discard)))
  if not summaries.all(summary => summary.health is :healthy) { return false }
  pool = pool_of(summaries)
  targets.are_agreed(pool.rhat(), pool.spread_ratio())
}

fn Parameter.is_worth_more(self, size_now: F64?, discard: Size) -> Bool {
  size = size_now else return true
  @diagnose(Targets {}, discard).scores is some(scores) and scores.effective_size > size
}

spec fn is_fair_discard(
  parameters: [Parameter],
  targets: Targets,
  discard: Size,
  length: Size,
  total: Size,
) -> Bool {
  discard < total and 2 * (total - discard) <= length - discard and every parameter in parameters {
    if parameter.is_watched { parameter.agrees(targets, total) }
  }
}
