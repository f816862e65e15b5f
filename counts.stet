// Exact counts over a run of draws.

pub data Counts {
  draws: Size,
  // Draws that equal the one just before them. 0.0 equals -0.0, and a NaN equals nothing.
  repeats: Size,
  // NaNs and infinities.
  nonfinite: Size,
}

pub simd fn count(draws: [F64]) -> Counts {
  claim result.draws == draws.size
  claim result.repeats == plain_repeats(draws, draws.size)
  claim result.nonfinite == draws.count(draw => not draw.is_finite())

  first = draws.first() else return Counts { draws: 0, repeats: 0, nonfinite: 0 }
  var repeats = 0, nonfinite = Int(not first.is_finite())
  for i in 1..draws.size {
    invariant repeats == plain_repeats(draws, i)

    repeats += Int(draws[i] == draws[i - 1])
    nonfinite += Int(not draws[i].is_finite())
  }

  Counts { draws: draws.size, repeats, nonfinite }
}

// How many of the draws before `end` equal the one just before them.
pub spec fn plain_repeats(draws: [F64], end: Int) -> Int {
  require end <= draws.size
  claim 0 <= result <= max(end - 1, 0)
  claim (result == max(end - 1, 0)) == every i in 1..end { draws[i] == draws[i - 1] }
  decreases max(end, 0)

  if end <= 1 { return 0 }
  plain_repeats(draws, end - 1) + if draws[end - 1] == draws[end - 2] { 1 } else { 0 }
}
