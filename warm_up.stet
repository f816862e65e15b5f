// Looks for a beginning that the chains would be better without.
//
// The *discard* is what the caller has already left out. A *cut* is a candidate for the next one,
// and also counts from each chain's very first draw. A parameter *accepts* a cut if the draws after
// it agree, and are worth enough. How much that is depends on the *bar*.
//
// The terms that only serve the proofs are in proofs/warm_up.stet.

part of chaincheck

// A run that can't stop yet, and its diagnoses after the discard.
type Search {
  parameters: [Parameter],
  diagnoses: [Diagnosis],
  targets: Targets,
  discard: Size,
  // Each chain's length, with the discard.
  length: Size,
}
  claim is_one_run(@parameters) and @diagnoses.size == @parameters.size

fn Search.advice(self, block_size: BlockSize) -> Advice {
  claim result is not :stop
  claim if result is :discard(cut) { @is_safe(cut) and cut % block_size == 0 }
  claim if can_try_cuts(@parameters, @targets) { @leads_to(result, block_size) }

  chosen = @first_accepted_cut() else return :keep_sampling
  cut = @in_whole_blocks(chosen, block_size) else return :keep_sampling
  :discard(cut)
}

// Tries leaving out one tenth of the kept draws, then two, and so on up to half.
fn Search.first_accepted_cut(self) -> Size? {
  claim if result is some(cut) { @is_safe(cut) }
  claim if can_try_cuts(@parameters, @targets) { @is_first_accepted(result) }

  // The parameters that are likeliest to reject a cut are asked first.
  order = @watched().sorted_by(i => {
    (@diagnoses[i].verdict is :ready, @diagnoses[i].scores?.smaller_size() else 0.0)
  })

  bar = bar_for(@diagnoses, @targets)
  for tenths in 1..=5 {
    cut = @discard + (@length - @discard) * tenths / 10
    if cut > @discard and @all_accept(cut, bar, order) { return cut }
  }

  none
}

// Rounds the chosen cut up to a multiple of the block size, and returns none if that isn't safe.
// The gain isn't judged again.
fn Search.in_whole_blocks(self, chosen: Size, block_size: BlockSize) -> Size? {
  proved require is_fair_cut(chosen, @discard, @length)
  claim if result is some(cut) { cut % block_size == 0 and (cut == chosen or @is_safe(cut)) }
  claim if can_try_cuts(@parameters, @targets) { @is_rounding_of(result, chosen, block_size) }

  cut = chosen.round_up(block_size)
  if cut == chosen { return chosen }
  if cut - @discard > (@length - @discard) / 2 { return none }
  if @all_accept(cut, no_bar, @watched()) { cut } else { none }
}

// The scores of a short run are noisy, so the draws after some cut often agree by luck. But a lucky
// cut leaves them worth about the same or less, and one that removes a real drift leaves them worth
// more. So the bar is this factor times the smallest size of a watched parameter, tail sizes
// included. `size_to_reach` excuses a parameter that's ready both with and without the cut.
const min_gain = 1.25

// The bar when no gain is needed, which every size clears.
const no_bar = 0.0

// No gain is needed if a watched parameter has no scores or its spreads differ, since a few wild
// draws make a parameter seem to be worth far more than it is.
fn bar_for(diagnoses: [Diagnosis], targets: Targets) -> F64 {
  claim needs_gain(diagnoses, targets) or result == 0.0
  claim if needs_gain(diagnoses, targets) {
    identical(result, min_gain * smallest_watched_size(diagnoses))
  }

  is_trusted = diagnoses.all(diagnosis => {
    not diagnosis.is_watched
      or (diagnosis.scores is some(scores) and not (scores.spread_ratio > targets.max_spread_ratio))
  })

  if is_trusted { min_gain * smallest_watched_size(diagnoses) } else { no_bar }
}

fn smallest_watched_size(diagnoses: [Diagnosis]) -> F64 {
  claim is_at_most_every_watched_size(result, diagnoses)
  claim result == F64.infinity() or is_a_watched_size(result, diagnoses)

  var smallest = F64.infinity()
  for diagnosis in diagnoses {
    if diagnosis.is_watched and diagnosis.scores is some(scores) {
      smallest = min(smallest, scores.smaller_size())
    }
  }

  smallest
}

// What parameter i has to be worth after a cut. One that's ready is excused from the bar if it
// stays ready, so for it either size will do.
fn Search.size_to_reach(self, i: Int, bar: F64) -> F64 {
  proved require 0 <= i < @parameters.size

  if @diagnoses[i].verdict is :ready { min(bar, @targets.min_effective_size) } else { bar }
}

// Asks the watched parameters, in this order. The first usually rejects the cut, so the others only
// go to the cores if it doesn't.
fn Search.all_accept(self, cut: Size, bar: F64, order: [Int]) -> Bool {
  proved require @lists_watched(order)
  claim if result {
    watched_agree_after(@parameters, cut, @targets) and @is_accepted(cut, bar)
  }

  claim if not result and can_try_cuts(@parameters, @targets) { @is_rejected(cut, bar) }

  (first, rest) = (order[0], order[1..])
  if not @parameters[first].accepts(cut, @size_to_reach(first, bar), @targets) { return false }
  rejecter = parallel.find_where(
    rest,
    i => not @parameters[i].accepts(cut, @size_to_reach(i, bar), @targets),
  )
  prove every at in 0..rest.size {
    if rejecter == at and can_try_cuts(@parameters, @targets) {
      @has_answer(rest[at], false, cut, bar)
    }
  } by {
    gives_its_answer(@parameters[rest[at]], cut, @size_to_reach(rest[at], bar), @targets)
  }

  // Without these, the claim about a cut that's accepted takes a long search.
  prove every at in 0..rest.size {
    if rejecter is none {
      @has_answer(rest[at], true, cut, bar) and @parameters[rest[at]].agrees_after(cut, @targets)
    }
  } by {
    prove @parameters[rest[at]].accepts(cut, @size_to_reach(rest[at], bar), @targets)
  }

  prove every i in 0..@parameters.size { order.has(i) == (i == first or rest.has(i)) }
  rejecter is none
}

fn Search.watched(self) -> List<Int> {
  claim @lists_watched(result)

  List.filled_by(@parameters.size, i => i).filter(i => @parameters[i].is_watched)
}

// Whether its draws after the cut agree, and are worth this many.
fn Parameter.accepts(self, cut: Size, min_size: F64, targets: Targets) -> Bool {
  proved require are_chains(@chains)
  claim if result { @agrees_after(cut, targets) }
  claim @has_answer(result, cut, min_size, targets)

  if @scoring is :moments and not @seems_to_agree(cut, targets) { return false }
  found = @examine(cut).scores else return false
  targets.are_agreed(found.rhat, found.spread_ratio) and found.smaller_size() >= min_size
}

// This needs no lagged products, so it rejects most cuts for far less than a diagnosis costs. It
// says nothing about scores by ranks, whose cost is mostly in the ranking anyway.
fn Parameter.seems_to_agree(self, cut: Size, targets: Targets) -> Bool {
  proved require @chains.size > 0

  summaries = @summaries(cut)
  if not summaries.all(summary => summary.health is :healthy) { return false }
  comparison = compare_halves(summaries)
  targets.are_agreed(comparison.rhat(), comparison.spread_ratio)
}

fn Parameter.summaries(self, cut: Size) -> List<ChainSummary> {
  claim result.size == @chains.size
  claim every i, chain in @chains { identical(result[i], summarize(kept(chain, cut))) }

  @chains.map(chain => summarize(kept(chain, cut)))
}

spec fn Search.is_safe(self, cut: Size) -> Bool {
  is_fair_cut(cut, @discard, @length) and watched_agree_after(@parameters, cut, @targets)
}

// It drops at least one more draw, and at most half of those that are kept.
spec fn is_fair_cut(cut: Size, discard: Size, length: Size) -> Bool {
  discard < cut and 2 * (cut - discard) <= length - discard
}
