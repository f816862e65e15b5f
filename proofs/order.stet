// Why only the order of a ranked parameter's draws matters. Each lemma compares two runs, and they
// follow the calls from the ranks up to the advice.

part of chaincheck

// Where a pooled draw came from: its chain's number, and its place there.
spec fn source_of(chains: [[F64]], at: Int) -> (Int, Int) {
  last = chains.last() else return (0, 0)
  place = at - plain_pool(chains[..chains.size - 1]).size
  if place < 0 { return source_of(chains[..chains.size - 1], at) }
  (chains.size - 1, if place < last.size / 2 { place } else { place + last.size % 2 })
}

proof fn pools_line_up(a: [[F64]], b: [[F64]], at: Int) {
  require a.size == b.size, every c in 0..a.size { a[c].size == b[c].size }

  spec c = source_of(a, at).0
  spec i = source_of(a, at).1
  claim plain_pool(a).size == plain_pool(b).size
  claim if 0 <= at < plain_pool(a).size {
    0 <= c < a.size
      and 0 <= i < a[c].size
      and identical(plain_pool(a)[at], a[c][i])
      and identical(plain_pool(b)[at], b[c][i])
  }

  if a.size > 0 { pools_line_up(a[..a.size - 1], b[..b.size - 1], at) }
}

proof fn same_counts(a: [F64], b: [F64], x: F64, y: F64) {
  require a.size == b.size
  require every i in 0..a.size { (a[i] < x) == (b[i] < y) and (a[i] > x) == (b[i] > y) }
  claim ranks.count_below(a, x) == ranks.count_below(b, y)
  claim ranks.count_above(a, x) == ranks.count_above(b, y)
}

proof fn same_ranks(a: [[F64]], b: [[F64]], of_a: [Rank], of_b: [Rank]) {
  require have_one_order(a, b), can_be_ranked(a)
  require ranks.are_ranks_of(of_a, plain_pool(a)), ranks.are_ranks_of(of_b, plain_pool(b))
  claim identical(of_a, of_b)

  (x, y) = (plain_pool(a), plain_pool(b))
  pools_line_up(a, b, 0)
  prove every i in 0..x.size {
    every j in 0..x.size { (x[i] < x[j]) == (y[i] < y[j]) }
  } by {
    pools_line_up(a, b, i)
    pools_line_up(a, b, j)
  }

  prove every i in 0..x.size { identical(of_a[i], of_b[i]) } by { same_counts(x, y, x[i], y[i]) }
}

proof fn same_rank_scores(a: [[F64]], b: [[F64]]) {
  require have_one_order(a, b), can_be_ranked(a), can_be_ranked(b)
  require score_by_ranks(a) returns _, score_by_ranks(b) returns _
  claim identical(score_by_ranks(a).0, score_by_ranks(b).0)

  pool_can_be_ranked(a)
  pool_can_be_ranked(b)
  same_ranks(a, b, Ranking(pooled_draws(a)).ranks, Ranking(pooled_draws(b)).ranks)
}

proof fn same_soundness(a: [F64], b: [F64]) {
  require are_finite_alike(a, b), compare_alike(a, a, b, b)
  claim is_sound(a) == is_sound(b)

  if every draw in a { draw.is_finite() } {
    prove every i in 0..a.size {
      every j in 0..a.size { (a[i] == a[j]) == (b[i] == b[j]) }
    }

    prove every end in 0..=a.size { counts.plain_repeats(a, end) == counts.plain_repeats(b, end) }
  }
}

proof fn same_order_when_kept(a: Parameter, b: Parameter, discard: Size) {
  require have_one_order(a.chains, b.chains)
  claim have_one_order(a.kept_chains(discard), b.kept_chains(discard))
}

proof fn same_copies(a: [[F64]], b: [[F64]], earlier: Int, later: Int) {
  require have_one_order(a, b), 0 <= earlier < later < a.size
  require every chain in a {
    every draw in chain { draw.is_finite() }
  }

  claim are_copies(a[earlier], a[later]) == are_copies(b[earlier], b[later])
}

proof fn same_health(a: Parameter, b: Parameter, discard: Size) {
  require have_one_order(a.chains, b.chains)
  claim a.has_sound_chains(discard) == b.has_sound_chains(discard)
  claim a.is_sound(discard) == b.is_sound(discard)

  (x, y) = (a.kept_chains(discard), b.kept_chains(discard))
  same_order_when_kept(a, b, discard)
  prove every c in 0..x.size {
    is_sound(kept(a.chains[c], discard)) == is_sound(kept(b.chains[c], discard))
  } by {
    same_soundness(x[c], y[c])
  }

  if a.has_sound_chains(discard) {
    prove every later in 0..x.size {
      every earlier in 0..later {
        a.has_copies_at(discard, earlier, later) == b.has_copies_at(discard, earlier, later)
      }
    } by {
      same_copies(x, y, earlier, later)
    }
  }
}

proof fn same_scores(a: Parameter, b: Parameter, discard: Size, of_a: Scores?, of_b: Scores?) {
  require a.is_like(b), a.has_scores(discard, of_a), b.has_scores(discard, of_b)
  claim identical(of_a, of_b)

  if not identical(a, b) {
    same_health(a, b, discard)
    if a.is_sound(discard) {
      same_order_when_kept(a, b, discard)
      same_rank_scores(a.kept_chains(discard), b.kept_chains(discard))
    }
  }
}

internal proof fn same_diagnoses(
  a: [Parameter],
  b: [Parameter],
  targets: Targets,
  discard: Size,
  block_size: BlockSize,
) {
  require a.size == b.size, every i, parameter in a { parameter.is_like(b[i]) }
  claim if diagnose(a, targets, discard, block_size) returns x
      and diagnose(b, targets, discard, block_size) returns y {
    every i in 0..a.size {
      identical(x.parameters[i].scores, y.parameters[i].scores)
        and x.parameters[i].verdict == y.parameters[i].verdict
    }
  }

  if diagnose(a, targets, discard, block_size) returns x
      and diagnose(b, targets, discard, block_size) returns y {
    prove every i in 0..a.size {
      identical(x.parameters[i].scores, y.parameters[i].scores)
        and x.parameters[i].verdict == y.parameters[i].verdict
    } by {
      same_scores(a[i], b[i], discard, x.parameters[i].scores, y.parameters[i].scores)
      same_verdict(a[i], b[i], targets, discard, x.parameters[i], y.parameters[i])
    }
  }
}

proof fn same_verdict(
  a: Parameter,
  b: Parameter,
  targets: Targets,
  discard: Size,
  x: Diagnosis,
  y: Diagnosis,
) {
  require a.is_like(b), identical(x.scores, y.scores)
  require describes(x, a, targets, discard), describes(y, b, targets, discard)
  claim x.verdict == y.verdict

  if not identical(a, b) { same_health(a, b, discard) }
}

proof fn same_answer(
  a: Parameter,
  b: Parameter,
  answer: Bool,
  targets: Targets,
  min_size: F64,
  discard: Int,
) {
  require a.is_like(b)
  claim not (a.answers(answer, targets, min_size, discard)
    and b.answers(not answer, targets, min_size, discard))

  if 0 <= discard <= 1 << 56 {
    prove every x: Scores? {
      every y: Scores? {
        if a.has_scores(discard, x) and b.has_scores(discard, y) { identical(x, y) }
      }
    } by {
      same_scores(a, b, discard, x, y)
    }
  }
}

proof fn same_trial(
  a: [Parameter],
  b: [Parameter],
  targets: Targets,
  min_sizes: [F64],
  total: Int,
) {
  require a.size == b.size, every i, parameter in a { parameter.is_like(b[i]) }
  require min_sizes.size == a.size
  claim if passes(a, targets, min_sizes, total) { not is_ruled_out(b, targets, min_sizes, total) }
  claim if passes(b, targets, min_sizes, total) { not is_ruled_out(a, targets, min_sizes, total) }

  prove every i in 0..a.size {
    not (a[i].answers(true, targets, min_sizes[i], total)
        and b[i].answers(false, targets, min_sizes[i], total))
      and not (a[i].answers(false, targets, min_sizes[i], total)
        and b[i].answers(true, targets, min_sizes[i], total))
  } by {
    same_answer(a[i], b[i], true, targets, min_sizes[i], total)
    same_answer(a[i], b[i], false, targets, min_sizes[i], total)
  }
}

proof fn same_trusted_size(x: [Diagnosis], y: [Diagnosis], targets: Targets) {
  require x.size == y.size
  require every i in 0..x.size {
    x[i].is_watched == y[i].is_watched and identical(x[i].scores, y[i].scores)
  }

  claim identical(trusted_size(x, targets), trusted_size(y, targets))

  prove every n in 0..=x.size {
    trusted_size.given(x, targets).reaches(n) == trusted_size.given(y, targets).reaches(n)
      and if trusted_size.given(x, targets).reaches(n) {
        identical(
          trusted_size.given(x, targets).after(n).smallest,
          trusted_size.given(y, targets).after(n).smallest,
        )
      } else {
        true
      }
  }
}

proof fn same_choice(
  a: [Parameter],
  b: [Parameter],
  targets: Targets,
  min_sizes: [F64],
  discard: Size,
  length: Size,
) {
  require a.size == b.size, every i, parameter in a { parameter.is_like(b[i]) }
  require min_sizes.size == a.size
  claim every x: Size? {
    every y: Size? {
      if is_first_to_pass(x, a, targets, min_sizes, discard, length)
          and is_first_to_pass(y, b, targets, min_sizes, discard, length) {
        x == y
      }
    }
  }

  prove every tenths in 1..=5 {
    cut = cut_at(tenths, discard, length)
    not (passes(a, targets, min_sizes, cut) and is_ruled_out(b, targets, min_sizes, cut))
      and not (passes(b, targets, min_sizes, cut) and is_ruled_out(a, targets, min_sizes, cut))
  } by {
    same_trial(a, b, targets, min_sizes, cut_at(tenths, discard, length))
  }
}

internal proof fn same_advice(
  a: [Parameter],
  b: [Parameter],
  targets: Targets,
  discard: Size,
  block_size: BlockSize,
) {
  require a.size == b.size, every i, parameter in a { parameter.is_like(b[i]) }
  require trials_return(a, targets), trials_return(b, targets)
  claim if diagnose(a, targets, discard, block_size) returns x
      and diagnose(b, targets, discard, block_size) returns y {
    x.advice == y.advice
  }

  if diagnose(a, targets, discard, block_size) returns x
      and diagnose(b, targets, discard, block_size) returns y {
    same_diagnoses(a, b, targets, discard, block_size)
    same_trusted_size(x.parameters, y.parameters, targets)
    prove identical(sizes_to_reach(x.parameters, targets), sizes_to_reach(y.parameters, targets))
    prove identical(no_sizes(a), no_sizes(b))
    length = a[0].chains[0].size
    prove length == b[0].chains[0].size
    same_choice(a, b, targets, sizes_to_reach(x.parameters, targets), discard, length)
    prove every chosen: Size {
      total = next_multiple(chosen, block_size)
      not (passes(a, targets, no_sizes(a), total) and is_ruled_out(b, targets, no_sizes(a), total))
        and not (passes(b, targets, no_sizes(a), total)
          and is_ruled_out(a, targets, no_sizes(a), total))
    } by {
      same_trial(a, b, targets, no_sizes(a), next_multiple(chosen, block_size))
    }
  }
}

// A run is like itself, so only one discard can be the first to pass.
internal proof fn only_one_choice(parameters: [Parameter], targets: Targets, discard: Size) {
  claim if diagnose(parameters, targets, discard) returns report {
    min_sizes = sizes_to_reach(report.parameters, targets)
    length = parameters[0].chains[0].size
    every x: Size? {
      every y: Size? {
        if is_first_to_pass(x, parameters, targets, min_sizes, discard, length)
            and is_first_to_pass(y, parameters, targets, min_sizes, discard, length) {
          x == y
        }
      }
    }
  }

  if diagnose(parameters, targets, discard) returns report {
    min_sizes = sizes_to_reach(report.parameters, targets)
    same_choice(parameters, parameters, targets, min_sizes, discard, parameters[0].chains[0].size)
  }
}
