// Looks for a beginning that the chains would be better without.

part of chaincheck

// The scores of a short run are noisy, so some cut often passes by luck. But a lucky cut leaves
// draws that are worth about the same or less, and one that removes a real drift leaves them worth
// more. So the bar for a cut is the smallest effective size times this factor.
const min_gain = 1.25

// Tries leaving out one tenth of the kept draws, then two, and so on up to half. Returns the first
// total to discard after which every watched parameter agrees, if that's a real gain.
fn helpful_discard(
  parameters: [Parameter],
  diagnoses: [Diagnosis],
  targets: Targets,
  discard: Size,
  length: Size,
) -> Size? {
  require diagnoses.size == parameters.size
  proved require is_one_run(parameters)
  claim if result is some(total) { is_fair_discard(discard, length, total) }
  claim if result is some(total) { all_agree(parameters, targets, total) }
  claim if trials_return(parameters, targets) {
    needed = sizes_to_reach(diagnoses, targets)
    is_first_to_pass(result, parameters, targets, needed, discard, length)
  }

  // The parameters that are likeliest to rule a cut out are tried first.
  order = watched_in(parameters)
    .sorted_by(i => (diagnoses[i].verdict is :ready, diagnoses[i].scores?.smaller_size() else 0.0))
  prove every i, parameter in parameters {
    if parameter.is_watched { order.has(i) }
  }

  min_sizes = sizes_to_reach(diagnoses, targets)

  for tenths in 1..=5 {
    total = discard + (length - discard) * tenths / 10
    if total > discard and all_would_meet(parameters, order, targets, min_sizes, total) {
      return total
    }
  }

  none
}

// Rounds the chosen total up to a multiple of the block size. It's none if that would drop more
// than half of the kept draws, or leave chains that don't agree. The gain isn't judged again.
fn in_whole_blocks(
  chosen: Size,
  block_size: BlockSize,
  parameters: [Parameter],
  targets: Targets,
  discard: Size,
  length: Size,
) -> Size? {
  proved require is_one_run(parameters), is_fair_discard(discard, length, chosen)
  claim if result is some(total) {
    total % block_size == 0
      and is_fair_discard(discard, length, total)
      and (total == chosen or all_agree(parameters, targets, total))
  }

  claim if trials_return(parameters, targets) {
    is_rounding_of(result, chosen, block_size, parameters, targets, discard, length)
  }

  total = chosen.round_up(block_size)
  if total == chosen { return chosen }
  if total - discard > (length - discard) / 2 { return none }
  (watched, min_sizes) = (watched_in(parameters), List.filled(parameters.size, 0.0))
  if all_would_meet(parameters, watched, targets, min_sizes, total) { total } else { none }
}

fn watched_in(parameters: [Parameter]) -> List<Int> {
  claim every i in result { 0 <= i < parameters.size and parameters[i].is_watched }
  claim every i, parameter in parameters {
    if parameter.is_watched { result.has(i) }
  }

  List.filled_by(parameters.size, i => i).filter(i => parameters[i].is_watched)
}

// The first parameter usually rules a cut out, so the others only go to the cores if it doesn't.
fn all_would_meet(
  parameters: [Parameter],
  order: [Int],
  targets: Targets,
  min_sizes: [F64],
  discard: Size,
) -> Bool {
  proved require is_one_run(parameters), min_sizes.size == parameters.size
  proved require order.size > 0, every i in order { 0 <= i < parameters.size }
  claim if result {
    every i, parameter in parameters {
      if order.has(i) { parameter.agrees(targets, discard) }
    }
  }

  claim if result {
    every i in order { parameters[i].answers(true, targets, min_sizes[i], discard) }
  }

  claim if not result and trials_return(parameters, targets) {
    any i in order { parameters[i].answers(false, targets, min_sizes[i], discard) }
  }

  // Between them, the two checks cover the whole order.
  prove every i in 0..parameters.size { order.has(i) == (i == order[0] or order[1..].has(i)) }
  parameters[order[0]].would_meet(targets, min_sizes[order[0]], discard)
    and rest_would_meet(parameters, order[1..], targets, min_sizes, discard)
}

fn rest_would_meet(
  parameters: [Parameter],
  rest: [Int],
  targets: Targets,
  min_sizes: [F64],
  discard: Size,
) -> Bool {
  proved require is_one_run(parameters), min_sizes.size == parameters.size
  proved require every i in rest { 0 <= i < parameters.size }
  claim if result {
    every i in rest { parameters[i].agrees(targets, discard) }
  }

  claim if result {
    every i in rest { parameters[i].answers(true, targets, min_sizes[i], discard) }
  }

  claim if not result and trials_return(parameters, targets) {
    any i in rest { parameters[i].answers(false, targets, min_sizes[i], discard) }
  }

  missed =
    parallel.find_where(rest, i => not parameters[i].would_meet(targets, min_sizes[i], discard))
  prove every at in 0..rest.size {
    if missed == at and trials_return(parameters, targets) {
      parameters[rest[at]].answers(false, targets, min_sizes[rest[at]], discard)
    }
  } by {
    trial_gives_its_answer(parameters[rest[at]], targets, min_sizes[rest[at]], discard)
  }

  // Without this, the claims about a discard that passes take a long search.
  prove every at in 0..rest.size {
    if missed is none {
      parameters[rest[at]].answers(true, targets, min_sizes[rest[at]], discard)
        and parameters[rest[at]].agrees(targets, discard)
    }
  } by {
    prove parameters[rest[at]].would_meet(targets, min_sizes[rest[at]], discard)
  }

  missed is none
}

// What each parameter has to be worth after a discard. One that's ready is excused from the gain if
// it stays ready, so for it either size will do.
fn sizes_to_reach(diagnoses: [Diagnosis], targets: Targets) -> List<F64> {
  bar = min_gain * trusted_size(diagnoses, targets)
  diagnoses.map(diagnosis => {
    if diagnosis.verdict is :ready { min(bar, targets.min_effective_size) } else { bar }
  })
}

// The smallest watched size. It's 0 if a parameter has no scores or its spreads differ, since a few
// wild draws make a parameter seem to be worth far more than it is.
fn trusted_size(diagnoses: [Diagnosis], targets: Targets) -> F64 {
  spec are_trusted = every diagnosis in diagnoses {
    not diagnosis.is_watched or is_trusted(diagnosis.scores, targets)
  }

  claim are_trusted or result == 0.0
  claim if are_trusted {
    every diagnosis in diagnoses {
      if diagnosis.is_watched and diagnosis.scores is some(scores) {
        result.is_nan() or result <= scores.smaller_size()
      }
    }
  }

  claim if are_trusted {
    result == F64.infinity() or any diagnosis in diagnoses {
      diagnosis.is_watched
        and diagnosis.scores is some(scores)
        and (result == scores.smaller_size()
          or (result.is_nan() and scores.smaller_size().is_nan()))
    }
  }

  var smallest = F64.infinity()
  for diagnosis in diagnoses {
    if not diagnosis.is_watched { continue }
    scores = diagnosis.scores else return 0.0
    if scores.spread_ratio > targets.max_spread_ratio { return 0.0 }
    smallest = min(smallest, scores.smaller_size())
  }

  smallest
}

// Whether the report without these draws would have chains that agree, and are worth this many.
fn Parameter.would_meet(self, targets: Targets, min_size: F64, discard: Size) -> Bool {
  proved require are_chains(@chains)
  claim if result { @agrees(targets, discard) }
  claim @answers(result, targets, min_size, discard)

  if @scoring is :moments and not @seems_to_agree(targets, discard) { return false }
  found = @examine(discard).scores else return false
  targets.are_agreed(found.rhat, found.spread_ratio) and found.smaller_size() >= min_size
}

// This needs no lagged products, so it rules out most cuts for far less than a diagnosis costs.
// It says nothing about scores by ranks, whose cost is mostly in the ranking anyway.
fn Parameter.seems_to_agree(self, targets: Targets, discard: Size) -> Bool {
  proved require @chains.size > 0

  summaries = @summaries(discard)
  if not summaries.all(summary => summary.health is :healthy) { return false }
  pool = pool_of(summaries)
  targets.are_agreed(pool.rhat(), pool.spread_ratio)
}

fn Parameter.summaries(self, discard: Size) -> List<ChainSummary> {
  claim result.size == @chains.size
  claim every i, chain in @chains { identical(result[i], summarize(kept(chain, discard))) }

  @chains.map(chain => summarize(kept(chain, discard)))
}

// It drops at least one more draw, and at most half of those that are kept.
spec fn is_fair_discard(discard: Size, length: Size, total: Size) -> Bool {
  discard < total and 2 * (total - discard) <= length - discard
}

spec fn is_trusted(scores: Scores?, targets: Targets) -> Bool {
  scores is some(found) and not (found.spread_ratio > targets.max_spread_ratio)
}

// `more` watches all that `given` does, and any others are ready in both of its reports.
internal spec fn only_adds_ready(
  given: [Parameter],
  more: [Parameter],
  before: [Diagnosis],
  after: [Diagnosis],
) -> Bool {
  require before.size == more.size, after.size == more.size

  (every parameter in given { not parameter.is_watched or is_among(parameter, more) })
    and every i, parameter in more {
      not parameter.is_watched
        or is_among(parameter, given)
        or (before[i].verdict is :ready and after[i].verdict is :ready)
    }
}

spec fn is_among(parameter: Parameter, parameters: [Parameter]) -> Bool {
  any other in parameters { identical(other, parameter) }
}

spec fn all_agree(parameters: [Parameter], targets: Targets, total: Size) -> Bool {
  every parameter in parameters {
    if parameter.is_watched { parameter.agrees(targets, total) }
  }
}

// No discard that's tried runs out of memory, which is the only way for one not to return. Some
// claims have to suppose it, since `parallel.find_where` doesn't say that the test that matched
// returned.
internal spec fn trials_return(parameters: [Parameter], targets: Targets) -> Bool {
  every parameter in parameters { parameter.can_be_tried(targets) }
}

spec fn Parameter.can_be_tried(self, targets: Targets) -> Bool {
  opaque

  are_chains(@chains) and every min_size: F64 {
    every total: Size { @would_meet(targets, min_size, total) returns _ }
  }
}

proof fn trial_gives_its_answer(
  parameter: Parameter,
  targets: Targets,
  min_size: F64,
  discard: Size,
) {
  require are_chains(parameter.chains), parameter.can_be_tried(targets)
  claim parameter.would_meet(targets, min_size, discard) returns _
  claim if parameter.would_meet(targets, min_size, discard) returns answer {
    parameter.answers(answer, targets, min_size, discard)
  }
}

// This is what `would_meet` returns.
spec fn Parameter.answers(
  self,
  answer: Bool,
  targets: Targets,
  min_size: F64,
  discard: Int,
) -> Bool {
  opaque

  if not (0 <= discard <= 1 << 56) { return false }
  if @is_dismissed_early(targets, discard) { return not answer }
  any scores: Scores? {
    @has_scores(discard, scores) and answer == suffice(scores, targets, min_size)
  }
}

spec fn Parameter.is_dismissed_early(self, targets: Targets, discard: Size) -> Bool {
  opaque

  @scoring is :moments
    and are_chains(@chains)
    and @seems_to_agree(targets, discard) returns _
    and not @seems_to_agree(targets, discard)
}

spec fn suffice(scores: Scores?, targets: Targets, min_size: F64) -> Bool {
  agree(scores, targets) and scores is some(found) and found.smaller_size() >= min_size
}

// It's the first discard that's tried and that no watched parameter rules out.
spec fn is_first_to_pass(
  found: Size?,
  parameters: [Parameter],
  targets: Targets,
  min_sizes: [F64],
  discard: Size,
  length: Size,
) -> Bool {
  require min_sizes.size == parameters.size

  (if found is some(total) {
    total > discard
      and (any tenths in 1..=5 { total == cut_at(tenths, discard, length) })
      and passes(parameters, targets, min_sizes, total)
  } else {
    true
  })
    and every tenths in 1..=5 {
      cut = cut_at(tenths, discard, length)
      if discard < cut < (found else length) { is_ruled_out(parameters, targets, min_sizes, cut) }
    }
}

// It's the chosen total rounded up, unless that's another total, and is unfair or is ruled out.
spec fn is_rounding_of(
  found: Size?,
  chosen: Size?,
  block_size: BlockSize,
  parameters: [Parameter],
  targets: Targets,
  discard: Size,
  length: Size,
) -> Bool {
  exact = chosen else return found is none
  total = next_multiple(exact, block_size)
  if total == exact { return found == chosen }
  if 2 * (total - discard) > length - discard { return found is none }
  advised = found else return is_ruled_out(parameters, targets, no_sizes(parameters), total)
  advised == total and passes(parameters, targets, no_sizes(parameters), total)
}

spec fn next_multiple(total: Size, block_size: BlockSize) -> Int {
  if total % block_size == 0 { total } else { total + block_size - total % block_size }
}

spec fn cut_at(tenths: Int, discard: Int, length: Int) -> Int {
  discard + (length - discard) * tenths / 10
}

spec fn no_sizes(parameters: [Parameter]) -> [F64] { parameters.map(_ => 0.0) }

spec fn passes(parameters: [Parameter], targets: Targets, min_sizes: [F64], total: Int) -> Bool {
  require min_sizes.size == parameters.size

  every i, parameter in parameters {
    if parameter.is_watched { parameter.answers(true, targets, min_sizes[i], total) }
  }
}

spec fn is_ruled_out(
  parameters: [Parameter],
  targets: Targets,
  min_sizes: [F64],
  total: Int,
) -> Bool {
  require min_sizes.size == parameters.size

  any i, parameter in parameters {
    parameter.is_watched and parameter.answers(false, targets, min_sizes[i], total)
  }
}
