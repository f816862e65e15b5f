import ./plain
import ./samples { is_close, compare_halves, walks }

expect first_half([1.0, 2.0, 3.0, 4.0, 5.0]) == [1.0, 2.0]
expect second_half([1.0, 2.0, 3.0, 4.0, 5.0]) == [4.0, 5.0]
expect second_half([1.0, 2.0, 3.0, 4.0]) == [3.0, 4.0]

test "an example that was worked by hand" {
  // The halves have means 1 and 7, and variances 2 and 18, so W = 10 and var+ = 10 / 2 + 18.
  comparison = compare_halves([[0.0, 2.0, 4.0, 10.0]])
  expect is_close(comparison.rhat(), F64(2.3).sqrt())
  expect is_close(comparison.spread_ratio, 3.0)
}

test "the scores are the plain version's" (seed: u16, more_chains: u8, more_draws: u8, shift: i8) {
  var chains = walks(seed, 1 + more_chains % 5, 4 + Int(more_draws), 0.5)
  chains[0] = chains[0].map(draw => draw * 3.0 + F64(shift))
  comparison = compare_halves(chains)
  expect is_close(comparison.rhat(), plain.rhat(chains))
  expect is_close(comparison.spread_ratio, plain.spread_ratio(chains))
}

test "halves of wildly different sizes disagree" {
  var chains = walks(1, 2, 100)
  chains[0] = chains[0].map(draw => draw * 1e300)
  chains[1] = chains[1].map(draw => draw * 1e-300)
  expect compare_halves(chains).spread_ratio == F64.infinity()
}
