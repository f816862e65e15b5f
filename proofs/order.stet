// Why only the order of a ranked parameter's draws matters. Each lemma compares two runs, and they
// follow the calls from the ranks up to the advice.

part of chaincheck

// It's the same parameter, or both are scored by ranks and their finite draws have the same order.
internal spec fn Parameter.is_like(self, other: Parameter) -> Bool {
  identical(self, other)
    or (@scoring is :ranks
      and other.scoring is :ranks
      and @is_watched == other.is_watched
      and have_one_order(@chains, other.chains))
}

spec fn have_one_order(a: [[F64]], b: [[F64]]) -> Bool {
  a.size == b.size
    and (every c in 0..a.size { are_finite_alike(a[c], b[c]) })
    and every c in 0..a.size {
      every d in 0..a.size { compare_alike(a[c], a[d], b[c], b[d]) }
    }
}

spec fn are_finite_alike(a: [F64], b: [F64]) -> Bool {
  a.size == b.size and every i in 0..a.size { a[i].is_finite() == b[i].is_finite() }
}

// The finite draws of the first two chains compare as those of the last two do.
spec fn compare_alike(a: [F64], other_a: [F64], b: [F64], other_b: [F64]) -> Bool {
  a.size == b.size and other_a.size == other_b.size and every i in 0..a.size {
    every j in 0..other_a.size {
      if a[i].is_finite() and other_a[j].is_finite() {
        (a[i] < other_a[j]) == (b[i] < other_b[j]) and (a[i] == other_a[j]) == (b[i] == other_b[j])
      }
    }
  }
}

// Where a pooled draw came from: its chain's number, and its place there.
spec fn source_of(chains: [[F64]], at: Int) -> (Int, Int) {
  last = chains.last() else return (0, 0)
  place = at - plain_pool(chains[..chains.size - 1]).size
  if place < 0 { return source_of(chains[..chains.size - 1], at) }
  (chains.size - 1, if place < last.size / 2 { place } else { place + last.size % 2 })
}

proof fn pools_line_up(a: [[F64]], b: [[F64]], at: Int) {
  require a.size == b.size, every c in 0..a.size { a[c].size == b[c].size }

  spec c = source_of(a, at).0
  spec i = source_of(a, at).1
  claim plain_pool(a).size == plain_pool(b).size
  claim if 0 <= at < plain_pool(a).size {
    0 <= c < a.size
      and 0 <= i < a[c].size
      and identical(plain_pool(a)[at], a[c][i])
      and identical(plain_pool(b)[at], b[c][i])
  }

  if a.size > 0 { pools_line_up(a[..a.size - 1], b[..b.size - 1], at) }
}

proof fn same_counts(a: [F64], b: [F64], x: F64, y: F64) {
  require a.size == b.size
  require every i in 0..a.size { (a[i] < x) == (b[i] < y) and (a[i] > x) == (b[i] > y) }
  claim ranks.count_below(a, x) == ranks.count_below(b, y)
  claim ranks.count_above(a, x) == ranks.count_above(b, y)
}

proof fn same_ranks(a: [[F64]], b: [[F64]], of_a: [Rank], of_b: [Rank]) {
  require have_one_order(a, b), can_be_ranked(a)
  require ranks.are_ranks_of(of_a, plain_pool(a)), ranks.are_ranks_of(of_b, plain_pool(b))
  claim identical(of_a, of_b)

  (x, y) = (plain_pool(a), plain_pool(b))
  pools_line_up(a, b, 0)
  prove every i in 0..x.size {
    every j in 0..x.size { (x[i] < x[j]) == (y[i] < y[j]) }
  } by {
    pools_line_up(a, b, i)
    pools_line_up(a, b, j)
  }

  prove every i in 0..x.size { identical(of_a[i], of_b[i]) } by { same_counts(x, y, x[i], y[i]) }
}

proof fn same_rank_scores(a: [[F64]], b: [[F64]]) {
  require have_one_order(a, b), can_be_ranked(a), can_be_ranked(b)
  require score_by_ranks(a) returns _, score_by_ranks(b) returns _
  claim identical(score_by_ranks(a).0, score_by_ranks(b).0)

  pool_can_be_ranked(a)
  pool_can_be_ranked(b)
  same_ranks(a, b, Ranking(pooled_draws(a)).ranks, Ranking(pooled_draws(b)).ranks)
}

proof fn same_soundness(a: [F64], b: [F64]) {
  require are_finite_alike(a, b), compare_alike(a, a, b, b)
  claim is_sound(a) == is_sound(b)

  if every draw in a { draw.is_finite() } {
    prove every i in 0..a.size {
      every j in 0..a.size { (a[i] == a[j]) == (b[i] == b[j]) }
    }

    prove every end in 0..=a.size { counts.plain_repeats(a, end) == counts.plain_repeats(b, end) }
  }
}

proof fn same_order_when_kept(a: Parameter, b: Parameter, discard: Size) {
  require have_one_order(a.chains, b.chains)
  claim have_one_order(a.kept_chains(discard), b.kept_chains(discard))
}

proof fn same_copies(a: [[F64]], b: [[F64]], earlier: Int, later: Int) {
  require have_one_order(a, b), 0 <= earlier < later < a.size
  require every chain in a {
    every draw in chain { draw.is_finite() }
  }

  claim are_copies(a[earlier], a[later]) == are_copies(b[earlier], b[later])
}

proof fn same_health(a: Parameter, b: Parameter, discard: Size) {
  require have_one_order(a.chains, b.chains)
  claim a.has_sound_chains(discard) == b.has_sound_chains(discard)
  claim a.is_sound(discard) == b.is_sound(discard)

  (x, y) = (a.kept_chains(discard), b.kept_chains(discard))
  same_order_when_kept(a, b, discard)
  prove every c in 0..x.size {
    is_sound(kept(a.chains[c], discard)) == is_sound(kept(b.chains[c], discard))
  } by {
    same_soundness(x[c], y[c])
  }

  if a.has_sound_chains(discard) {
    prove every later in 0..x.size {
      every earlier in 0..later {
        a.has_copies_at(discard, earlier, later) == b.has_copies_at(discard, earlier, later)
      }
    } by {
      same_copies(x, y, earlier, later)
    }
  }
}

proof fn same_scores(a: Parameter, b: Parameter, discard: Size, of_a: Scores?, of_b: Scores?) {
  require a.is_like(b), a.has_scores(discard, of_a), b.has_scores(discard, of_b)
  claim identical(of_a, of_b)

  if not identical(a, b) {
    same_health(a, b, discard)
    if a.is_sound(discard) {
      same_order_when_kept(a, b, discard)
      same_rank_scores(a.kept_chains(discard), b.kept_chains(discard))
    }
  }
}

internal proof fn same_diagnoses(
  a: [Parameter],
  b: [Parameter],
  targets: Targets,
  discard: Size,
  block_size: BlockSize,
) {
  require a.size == b.size, every i, parameter in a { parameter.is_like(b[i]) }
  claim if diagnose(a, targets, discard, block_size) returns x
      and diagnose(b, targets, discard, block_size) returns y {
    every i in 0..a.size {
      identical(x.parameters[i].scores, y.parameters[i].scores)
        and x.parameters[i].verdict == y.parameters[i].verdict
    }
  }

  if diagnose(a, targets, discard, block_size) returns x
      and diagnose(b, targets, discard, block_size) returns y {
    prove every i in 0..a.size {
      identical(x.parameters[i].scores, y.parameters[i].scores)
        and x.parameters[i].verdict == y.parameters[i].verdict
    } by {
      same_scores(a[i], b[i], discard, x.parameters[i].scores, y.parameters[i].scores)
      same_verdict(a[i], b[i], targets, discard, x.parameters[i], y.parameters[i])
    }
  }
}

proof fn same_verdict(
  a: Parameter,
  b: Parameter,
  targets: Targets,
  discard: Size,
  x: Diagnosis,
  y: Diagnosis,
) {
  require a.is_like(b), identical(x.scores, y.scores)
  require describes(x, a, targets, discard), describes(y, b, targets, discard)
  claim x.verdict == y.verdict

  if not identical(a, b) { same_health(a, b, discard) }
}

proof fn same_answer(
  a: Parameter,
  b: Parameter,
  answer: Bool,
  cut: Int,
  min_size: F64,
  targets: Targets,
) {
  require a.is_like(b)
  claim not (a.has_answer(answer, cut, min_size, targets)
    and b.has_answer(not answer, cut, min_size, targets))

  if 0 <= cut <= 1 << 56 {
    prove every x: Scores? {
      every y: Scores? {
        if a.has_scores(cut, x) and b.has_scores(cut, y) { identical(x, y) }
      }
    } by {
      same_scores(a, b, cut, x, y)
    }
  }
}

// Their parameters are alike, and have the same scores and verdicts.
spec fn Search.is_like(self, other: Search) -> Bool {
  identical(@targets, other.targets)
    and @discard == other.discard
    and @length == other.length
    and @parameters.size == other.parameters.size
    and every i in 0..@parameters.size {
      @parameters[i].is_like(other.parameters[i])
        and @diagnoses[i].is_watched == other.diagnoses[i].is_watched
        and @diagnoses[i].verdict == other.diagnoses[i].verdict
        and identical(@diagnoses[i].scores, other.diagnoses[i].scores)
    }
}

spec fn differ_on(a: Search, b: Search, cut: Int, bar: F64) -> Bool {
  (a.is_accepted(cut, bar) and b.is_rejected(cut, bar))
    or (b.is_accepted(cut, bar) and a.is_rejected(cut, bar))
}

proof fn same_acceptance(a: Search, b: Search, cut: Int, bar: F64) {
  require a.is_like(b)
  claim not differ_on(a, b, cut, bar)

  prove every i in 0..a.parameters.size {
    not (a.has_answer(i, true, cut, bar) and b.has_answer(i, false, cut, bar))
      and not (a.has_answer(i, false, cut, bar) and b.has_answer(i, true, cut, bar))
  } by {
    min_size = a.size_to_reach(i, bar)
    same_answer(a.parameters[i], b.parameters[i], true, cut, min_size, a.targets)
    same_answer(a.parameters[i], b.parameters[i], false, cut, min_size, a.targets)
  }
}

proof fn same_bar(x: [Diagnosis], y: [Diagnosis], targets: Targets) {
  require x.size == y.size
  require every i in 0..x.size {
    x[i].is_watched == y[i].is_watched and identical(x[i].scores, y[i].scores)
  }

  claim identical(bar_for(x, targets), bar_for(y, targets))

  prove every n in 0..=x.size {
    identical(
      smallest_watched_size.given(x).after(n).smallest,
      smallest_watched_size.given(y).after(n).smallest,
    )
  }
}

proof fn same_choice(a: Search, b: Search) {
  require a.is_like(b)
  claim every x: Size? {
    every y: Size? {
      if a.is_first_accepted(x) and b.is_first_accepted(y) { x == y }
    }
  }

  bar = bar_for(a.diagnoses, a.targets)
  same_bar(a.diagnoses, b.diagnoses, a.targets)
  prove every tenths in 1..=5 { not differ_on(a, b, a.cut_at(tenths), bar) } by {
    same_acceptance(a, b, a.cut_at(tenths), bar)
  }
}

proof fn same_rounding(a: Search, b: Search, block_size: BlockSize) {
  require a.is_like(b)
  claim every chosen: Size {
    not differ_on(a, b, next_multiple(chosen, block_size), no_bar)
  } by {
    same_acceptance(a, b, next_multiple(chosen, block_size), no_bar)
  }
}

internal proof fn same_advice(
  a: [Parameter],
  b: [Parameter],
  targets: Targets,
  discard: Size,
  block_size: BlockSize,
) {
  require a.size == b.size, every i, parameter in a { parameter.is_like(b[i]) }
  require can_try_cuts(a, targets), can_try_cuts(b, targets)
  claim if diagnose(a, targets, discard, block_size) returns x
      and diagnose(b, targets, discard, block_size) returns y {
    x.advice == y.advice
  }

  if diagnose(a, targets, discard, block_size) returns x
      and diagnose(b, targets, discard, block_size) returns y {
    same_diagnoses(a, b, targets, discard, block_size)
    of_a = search_for(a, x.parameters, targets, discard)
    of_b = search_for(b, y.parameters, targets, discard)
    prove a[0].chains[0].size == b[0].chains[0].size
    same_choice(of_a, of_b)
    same_rounding(of_a, of_b, block_size)
  }
}
