// Exact counts over a run of draws.

pub data Counts {
  draws: Size,
  // Draws that equal the one just before them. 0.0 equals -0.0, and a NaN equals nothing.
  repeats: Size,
  // NaNs and infinities.
  nonfinite: Size,
}

pub simd fn count(draws: [F64]) -> Counts {
  claim result.draws == draws.size
  claim result.repeats == plain_repeats(draws, draws.size)
  claim result.nonfinite == draws.count(draw => not draw.is_finite())

  first = draws.first() else return Counts { draws: 0, repeats: 0, nonfinite: 0 }
  var repeats = 0, nonfinite = Int(not first.is_finite())
  for i in 1..draws.size {
    repeats += Int(draws[i] == draws[i - 1])
    nonfinite += Int(not draws[i].is_finite())
  }

  Counts { draws: draws.size, repeats, nonfinite }
}

// How many of the draws before `end` equal the one just before them.
pub spec fn plain_repeats(draws: [F64], end: Int) -> Int {
  require end <= draws.size
  claim 0 <= result <= max(end - 1, 0)
  claim (result == max(end - 1, 0)) == every i in 1..end { draws[i] == draws[i - 1] }
  decreases max(end, 0)

  if end <= 1 { return 0 }
  plain_repeats(draws, end - 1) + if draws[end - 1] == draws[end - 2] { 1 } else { 0 }
}

// How many of the draws in from..to the next one repeats. The range may run past the last draw.
pub spec fn repeats_in(draws: [F64], from: Int, to: Int) -> Int {
  claim result <= draws.size

  plain_repeats(draws, min(to + 1, draws.size)) - plain_repeats(draws, min(from + 1, draws.size))
}

// A slice has the repeats of all its draws but the last.
pub proof fn repeats_of_slice(draws: [F64], from: Int, to: Int) {
  require 0 <= from <= to <= draws.size
  claim plain_repeats(draws[from..to], to - from) == repeats_in(draws, from, max(to - 1, from))
}

// All but the first of a run of equal draws are repeats.
pub proof fn repeats_of_stay(draws: [F64], from: Int, to: Int) {
  require 0 <= from < to <= draws.size, every i in from..to { draws[i] == draws[from] }
  claim plain_repeats(draws, draws.size) >= to - from - 1

  prove every end in 0..=draws.size { plain_repeats(draws, end) >= min(end, to) - from - 1 }
}
