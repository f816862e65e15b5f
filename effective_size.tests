import ./plain
import ./samples { borrowed, is_close, compare_halves, walks }

fn size_of(chains: [List<F64>]) -> F64 {
  of_survey(Survey.of_chains(borrowed(chains)), compare_halves(chains))
}

test "the size is the plain version's" (seed: u16, more_chains: u8, more_draws: u8, pull: i8) {
  chains = walks(seed, 1 + more_chains % 3, 4 + Int(more_draws), F64(pull) / 129.0)
  expect is_close(size_of(chains), plain.effective_size(chains))
}

// A small shift keeps the sum going for several passes, and a large one sends it to the spectrum at
// once.
test "the size is the plain version's when the sum runs to long lags" {
  var chains = walks(7, 2, each(384, 387, 1001), 0.3)
  shift = each(1.0, 10.0)
  chains[0] = chains[0].map(draw => draw + shift)
  expect is_close(size_of(chains), plain.effective_size(chains))
}

test "a walk is worth what theory says, to within a tenth" {
  correlation = each(-0.3, 0.0, 0.5, 0.9)
  expected = 80_000.0 * (1.0 - correlation) / (1.0 + correlation)
  expect (size_of(walks(1, 4, 20_000, correlation)) / expected - 1.0).abs() < 0.1
}

test "chains that never meet are worth about a draw each" {
  var chains = walks(1, 4, 2000)
  for i, edit chain in chains { chain = chain.map(draw => draw + 100.0 * F64(i)) }
  expect 2.0 < size_of(chains) < 8.0
}

test "draws that alternate have a finite size" {
  expect is_close(size_of([List.filled_by(1000, i => F64(i % 2))]), 3000.0)
}
