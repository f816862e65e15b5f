// Says exactly which cut a search advises, for the proofs that compare two runs.

part of chaincheck

// Trying a cut never runs out of memory, which is the only way for it not to return. Some claims
// have to suppose this, since `parallel.find_where` doesn't say that the test that matched
// returned.
internal spec fn can_try_cuts(parameters: [Parameter], targets: Targets) -> Bool {
  every parameter in parameters { parameter.can_try_cuts(targets) }
}

spec fn Parameter.can_try_cuts(self, targets: Targets) -> Bool {
  opaque

  are_chains(@chains) and every min_size: F64 {
    every cut: Size { @accepts(cut, min_size, targets) returns _ }
  }
}

proof fn gives_its_answer(parameter: Parameter, cut: Size, min_size: F64, targets: Targets) {
  require are_chains(parameter.chains), parameter.can_try_cuts(targets)
  claim parameter.accepts(cut, min_size, targets) returns _
  claim if parameter.accepts(cut, min_size, targets) returns answer {
    parameter.has_answer(answer, cut, min_size, targets)
  }
}

// This is what `accepts` returns.
spec fn Parameter.has_answer(
  self,
  answer: Bool,
  cut: Int,
  min_size: F64,
  targets: Targets,
) -> Bool {
  opaque

  if not (0 <= cut <= 1 << 56) { return false }
  if @rejects_early(cut, targets) { return not answer }
  any scores: Scores? {
    @has_scores(cut, scores)
      and answer
        == (meets_agreement_targets(scores, targets)
          and scores is some(found)
          and found.smaller_size() >= min_size)
  }
}

spec fn Parameter.rejects_early(self, cut: Size, targets: Targets) -> Bool {
  opaque

  @scoring is :moments
    and are_chains(@chains)
    and @seems_to_agree(cut, targets) returns _
    and not @seems_to_agree(cut, targets)
}

// The same for parameter i, with the size that the bar sets for it.
spec fn Search.has_answer(self, i: Int, answer: Bool, cut: Int, bar: F64) -> Bool {
  require 0 <= i < @parameters.size

  @parameters[i].has_answer(answer, cut, @size_to_reach(i, bar), @targets)
}

// Every watched parameter accepts the cut.
spec fn Search.is_accepted(self, cut: Int, bar: F64) -> Bool {
  every i, parameter in @parameters {
    if parameter.is_watched { @has_answer(i, true, cut, bar) }
  }
}

// Some watched parameter rejects it. This says more than that it isn't accepted, since a parameter
// whose call doesn't return has neither answer.
spec fn Search.is_rejected(self, cut: Int, bar: F64) -> Bool {
  any i, parameter in @parameters { parameter.is_watched and @has_answer(i, false, cut, bar) }
}

spec fn Search.cut_at(self, tenths: Int) -> Int { @discard + (@length - @discard) * tenths / 10 }

// It's one of the five cuts and is accepted, and all those before it are rejected. If it's none,
// all five are.
spec fn Search.is_first_accepted(self, chosen: Size?) -> Bool {
  bar = bar_for(@diagnoses, @targets)
  (if chosen is some(cut) {
    cut > @discard and (any tenths in 1..=5 { cut == @cut_at(tenths) }) and @is_accepted(cut, bar)
  } else {
    true
  })
    and every tenths in 1..=5 {
      if @discard < @cut_at(tenths) < (chosen else @length) { @is_rejected(@cut_at(tenths), bar) }
    }
}

// It's the chosen cut rounded up, unless that's another cut, and is unfair or is rejected.
spec fn Search.is_rounding_of(self, found: Size?, chosen: Size?, block_size: BlockSize) -> Bool {
  exact = chosen else return found is none
  cut = next_multiple(exact, block_size)
  if cut == exact { return found == chosen }
  if 2 * (cut - @discard) > @length - @discard { return found is none }
  advised = found else return @is_rejected(cut, no_bar)
  advised == cut and @is_accepted(cut, no_bar)
}

spec fn next_multiple(cut: Size, block_size: BlockSize) -> Int {
  if cut % block_size == 0 { cut } else { cut + block_size - cut % block_size }
}

// The advice is to discard the first accepted cut, rounded up, if there is one.
spec fn Search.leads_to(self, advice: Advice, block_size: BlockSize) -> Bool {
  found: Size? = if advice is :discard(cut) { cut } else { none }
  any chosen: Size? {
    @is_first_accepted(chosen) and @is_rounding_of(found, chosen, block_size)
  }
}

// The search that `diagnose` makes if it can't stop.
spec fn search_for(
  parameters: [Parameter],
  diagnoses: [Diagnosis],
  targets: Targets,
  discard: Size,
) -> Search {
  require is_one_run(parameters), diagnoses.size == parameters.size

  Search { parameters, diagnoses, targets, discard, length: parameters[0].chains[0].size }
}

// These are the numbers of the watched parameters, in any order.
spec fn Search.lists_watched(self, order: [Int]) -> Bool {
  (every i in order { 0 <= i < @parameters.size and @parameters[i].is_watched })
    and every i, parameter in @parameters {
      if parameter.is_watched { order.has(i) }
    }
}

spec fn is_at_most_every_watched_size(size: F64, diagnoses: [Diagnosis]) -> Bool {
  every diagnosis in diagnoses {
    if diagnosis.is_watched and diagnosis.scores is some(scores) {
      size.is_nan() or size <= scores.smaller_size()
    }
  }
}

spec fn is_a_watched_size(size: F64, diagnoses: [Diagnosis]) -> Bool {
  any diagnosis in diagnoses {
    diagnosis.is_watched
      and diagnosis.scores is some(scores)
      and (size == scores.smaller_size() or (size.is_nan() and scores.smaller_size().is_nan()))
  }
}

// Every watched parameter has scores, and none misses the spread target.
spec fn needs_gain(diagnoses: [Diagnosis], targets: Targets) -> Bool {
  every diagnosis in diagnoses {
    if diagnosis.is_watched {
      diagnosis.scores is some(scores) and not (scores.spread_ratio > targets.max_spread_ratio)
    }
  }
}
