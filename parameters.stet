// Scores one parameter's chains, and holds the scores up to the targets.

part of chaincheck

// What a parameter's scores are worked out from.
pub type Scoring =
  // The draws themselves.
  | moments
  // Only their order, which suits skewed draws, and takes far longer.
  | ranks

// One parameter's draws, which it borrows. Only a watched parameter affects the advice.
pub data Parameter {
  name: Str,
  chains: List<[F64]>,
  is_watched: Bool = true,
  scoring: Scoring = :moments,
}

pub fn Parameter.new(
  name: Str,
  chains: [List<F64>],
  is_watched: Bool = true,
  scoring: Scoring = :moments,
) -> Parameter {
  claim result.name == name
    and result.is_watched == is_watched
    and result.scoring == scoring
    and result.chains.size == chains.size
  claim every i, chain in chains { identical(result.chains[i], chain[..]) }

  Parameter { name, chains: chains.map(chain => chain[..]), is_watched, scoring }
}

// The defaults for R-hat and the size are those that Vehtari and others (2021) give for four
// chains.
pub data Targets {
  max_rhat: F64 where it >= 1.0 = 1.01,
  max_spread_ratio: F64 where it >= 1.0 = 2.0,
  min_effective_size: F64 where it >= 0.0 = 400.0,
}

// By ranks, the first three describe the normal scores of the draws' ranks, in place of the draws.
pub data Scores {
  // Split R-hat, which is near 1 if the halves' means agree, and grows as they differ. By ranks,
  // it's the folded R-hat if that's larger.
  rhat: F64,
  // The widest half's standard deviation over the narrowest's.
  spread_ratio: F64,
  // How many independent draws would estimate the mean as well as all these chains do.
  effective_size: F64,
  // The same for the end of the interval that's less well known. Scores by moments have none.
  tail_size: F64? = none,
}

// The size that has to meet the target, and that a discard has to raise.
fn Scores.smaller_size(self) -> F64 {
  if @tail_size is some(tail_size) { min(@effective_size, tail_size) } else { @effective_size }
}

// The first of these that applies.
pub type Verdict =
  // Some chain isn't healthy, and its summary says why.
  | unhealthy
  // Two chains have equal second halves, and the diagnosis says which.
  | copied
  // R-hat or the spread ratio is over its target.
  | disagrees
  // The effective size or the tail size is under the size target.
  | needs_draws
  | ready

pub data Diagnosis {
  name: Text,
  is_watched: Bool,
  verdict: Verdict,
  // There are scores only if every chain is healthy, and no two are copies.
  scores: Scores?,
  // There's an interval only if there are scores, and they're by ranks.
  interval: Interval? = none,
  // If the verdict is :copied, the first chain that copies an earlier one, with that earlier one.
  copies: Copies?,
  chains: List<ChainSummary>,
}

// What the draws show, whatever the targets are.
data Findings {
  scores: Scores? = none,
  interval: Interval? = none,
  copies: Copies?,
  chains: List<ChainSummary>,
}

fn Parameter.diagnose(self, targets: Targets, discard: Size) -> Diagnosis {
  proved require are_chains(@chains)
  claim describes(result, self, targets, discard)
  claim @has_scores(discard, result.scores)

  Findings { scores, interval, copies, chains } = @examine(discard)
  Diagnosis {
    name: @name,
    is_watched: @is_watched,
    verdict: if copies is none { judge(scores, targets) } else { :copied },
    scores,
    interval,
    copies,
    chains,
  }
}

fn Parameter.examine(self, discard: Size) -> Findings {
  proved require are_chains(@chains)
  claim (result.scores is not none) == @is_sound(discard)
  claim @has_rank_numbers(discard, result.scores, result.interval)
  claim @has_first_copies(discard, result.copies)
  claim result.chains.size == @chains.size
  claim every i, chain in @chains { is_summary_of(result.chains[i], kept(chain, discard)) }

  chains = @chains.map(chain => kept(chain, discard))
  survey = Survey.of_chains(chains)
  summaries = summaries_from(chains, survey)
  are_healthy = summaries.all(summary => summary.health is :healthy)
  copies = if are_healthy { first_copies(chains) } else { none }
  if not are_healthy or copies is not none { return Findings { copies, chains: summaries } }

  match @scoring {
    :moments => Findings {
      scores: score(survey, compare_halves(summaries)),
      copies,
      chains: summaries,
    }
    :ranks => {
      (scores, interval) = score_by_ranks(chains)
      Findings { scores, interval, copies, chains: summaries }
    }
  }
}

fn summaries_from(chains: [[F64]], survey: Survey) -> List<ChainSummary> {
  proved require survey.is_of(chains)
  claim result.size == chains.size
  claim every i, chain in chains { is_summary_of(result[i], chain) }

  List.filled_by(chains.size, i => {
    summary_from(chains[i], survey.reading(2 * i), survey.reading(2 * i + 1))
  })
}

// A chain that's still within its warm-up has no draws to keep.
fn kept(chain: [F64], discard: Size) -> [F64] {
  claim identical(result, if discard <= chain.size { chain[discard..] } else { [] })

  chain[min(discard, chain.size)..]
}

fn compare_halves(summaries: [ChainSummary]) -> Comparison {
  proved require summaries.size > 0, summaries[0].draws >= min_draws
  proved require every summary in summaries { summary.halves.size == 2 }
  claim result.halves.size == 2 * summaries.size and result.half_length == summaries[0].draws / 2

  measured = summaries.flat_map(summary => summary.halves.map(half => half.measured))
  Comparison.new(measured, summaries[0].draws / 2)
}

fn score(take survey: Survey, take comparison: Comparison) -> Scores {
  proved require survey.is_shaped_like(comparison), comparison.half_length > 0

  Scores {
    rhat: comparison.rhat(),
    spread_ratio: comparison.spread_ratio,
    effective_size: effective_size.of_survey(survey, comparison),
  }
}

// Each test asks whether a target is met, so that a NaN would meet none.
fn judge(scores: Scores?, targets: Targets) -> Verdict {
  found = scores else return :unhealthy
  if not targets.are_agreed(found.rhat, found.spread_ratio) { return :disagrees }
  if found.smaller_size() >= targets.min_effective_size { :ready } else { :needs_draws }
}

fn Targets.are_agreed(self, rhat: F64, spread_ratio: F64) -> Bool {
  rhat <= @max_rhat and spread_ratio <= @max_spread_ratio
}

// There are scores, and neither R-hat nor the spread ratio is over its target.
spec fn meets_agreement_targets(scores: Scores?, targets: Targets) -> Bool {
  scores is some(found)
    and found.rhat <= targets.max_rhat
    and found.spread_ratio <= targets.max_spread_ratio
}

// Nor is either size under the size target.
spec fn meets_every_target(scores: Scores?, targets: Targets) -> Bool {
  meets_agreement_targets(scores, targets)
    and scores is some(found)
    and found.effective_size >= targets.min_effective_size
    and if found.tail_size is some(size) { size >= targets.min_effective_size } else { true }
}

spec fn describes(
  diagnosis: Diagnosis,
  parameter: Parameter,
  targets: Targets,
  discard: Size,
) -> Bool {
  diagnosis.name == parameter.name
    and diagnosis.is_watched == parameter.is_watched
    and has_right_verdict(diagnosis, targets)
    and (diagnosis.scores is not none) == parameter.is_sound(discard)
    and parameter.has_rank_numbers(discard, diagnosis.scores, diagnosis.interval)
    and parameter.has_first_copies(discard, diagnosis.copies)
    and diagnosis.chains.size == parameter.chains.size
    and every i, chain in parameter.chains {
      is_summary_of(diagnosis.chains[i], kept(chain, discard))
    }
}

spec fn has_right_verdict(diagnosis: Diagnosis, targets: Targets) -> Bool {
  match diagnosis.verdict {
    :unhealthy => diagnosis.scores is none and diagnosis.copies is none
    :copied => diagnosis.scores is none and diagnosis.copies is not none
    :disagrees =>
      diagnosis.scores is not none and not meets_agreement_targets(diagnosis.scores, targets)
    :needs_draws => meets_agreement_targets(diagnosis.scores, targets)
      and not meets_every_target(diagnosis.scores, targets)
    :ready => meets_every_target(diagnosis.scores, targets)
  }
}

// These are the scores of its draws without the first `discard`.
spec fn Parameter.has_scores(self, discard: Size, scores: Scores?) -> Bool {
  opaque

  are_chains(@chains)
    and @examine(discard) returns _
    and identical(@examine(discard).scores, scores)
}

// There's a tail size and an interval just when there are scores by ranks, and the interval is that
// of the kept draws.
spec fn Parameter.has_rank_numbers(
  self,
  discard: Size,
  scores: Scores?,
  interval: Interval?,
) -> Bool {
  if @scoring is :moments or scores is none {
    return scores?.tail_size is none and interval is none
  }

  scores?.tail_size is not none
    and interval is some(found)
    and found.is_of(plain_pool(@kept_chains(discard)))
}

// Without the first `discard` draws, its chains are sound and its scores meet the agreement
// targets.
spec fn Parameter.agrees_after(self, discard: Size, targets: Targets) -> Bool {
  @is_sound(discard) and every scores: Scores? {
    if @has_scores(discard, scores) { meets_agreement_targets(scores, targets) }
  }
}

spec fn Parameter.kept_chains(self, discard: Size) -> [[F64]] {
  @chains.map(chain => kept(chain, discard))
}

spec fn Parameter.is_sound(self, discard: Size) -> Bool {
  @has_sound_chains(discard) and @has_no_copies(discard, @chains.size)
}

spec fn Parameter.has_sound_chains(self, discard: Size) -> Bool {
  every chain in @chains { is_sound(kept(chain, discard)) }
}

// Copies are named just when its chains are sound and have some, and are the first that it has.
spec fn Parameter.has_first_copies(self, discard: Size, copies: Copies?) -> Bool {
  found = copies else return not @has_sound_chains(discard) or @has_no_copies(discard, @chains.size)
  @has_sound_chains(discard)
    and @has_copies_at(discard, found.earlier, found.later)
    and @has_no_copies(discard, found.later)
}

// No two of its first `count` chains are copies.
spec fn Parameter.has_no_copies(self, discard: Size, count: Int) -> Bool {
  every later in 0..count {
    every earlier in 0..later { not @has_copies_at(discard, earlier, later) }
  }
}

spec fn Parameter.has_copies_at(self, discard: Size, earlier: Int, later: Int) -> Bool {
  0 <= earlier < later < @chains.size
    and are_copies(kept(@chains[earlier], discard), kept(@chains[later], discard))
}

spec fn are_watched_sound(parameters: [Parameter], discard: Size) -> Bool {
  every parameter in parameters {
    if parameter.is_watched { parameter.is_sound(discard) }
  }
}

spec fn watched_agree_after(parameters: [Parameter], discard: Size, targets: Targets) -> Bool {
  every parameter in parameters {
    if parameter.is_watched { parameter.agrees_after(discard, targets) }
  }
}
