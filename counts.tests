import ./plain

expect count([]) == Counts { draws: 0, repeats: 0, nonfinite: 0 }
expect count([1.0, 1.0, 2.0, 1.0, 1.0, 1.0]) == Counts { draws: 6, repeats: 3, nonfinite: 0 }
expect count([0.0, -0.0]).repeats == 1
expect count([F64.nan(), F64.nan()]) == Counts { draws: 2, repeats: 0, nonfinite: 2 }
expect count([F64.infinity(), F64.infinity()]) == Counts { draws: 2, repeats: 1, nonfinite: 2 }

const odd_values = [0.0, -0.0, 1.0, F64.max_value(), F64.nan(), F64.infinity(), -F64.infinity()]

test "the counts are the plain version's" (picks: List<u8>) {
  draws = picks.map(pick => odd_values[Int(pick) % odd_values.size])
  expect count(draws) == Counts {
    draws: draws.size,
    repeats: plain.repeats(draws),
    nonfinite: plain.nonfinite(draws),
  }
}
