import ./plain
import ./samples { centered_on_mean, is_close, walks }

fn expect_plain_products(length: Size, first_lag: Size) {
  runs = walks(length, 2, length, 0.5).map(run => run.map(draw => draw + 3.0))
  halves = runs.map(run => centered_on_mean(run))
  expected = List.filled_by(lags_per_pass, i => {
    runs.sum(run => plain.lagged_products(run, first_lag + i))
  })

  for i, pair in pairs(halves, first_lag) {
    expect is_close(pair, expected[2 * i] + expected[2 * i + 1])
  }

  expect first_pairs(halves).0 == pairs(halves, 0)
  for i, sum in expected { expect is_close(products(halves, first_lag + i), sum) }
}

test "short runs, where some lags are past the end" {
  expect_plain_products(each(2..80), each(0, lags_per_pass))
}

test "no product is lost or doubled in the last rows of a long run" {
  expect_plain_products(1024 + each(-13..6), each(0, 6 * lags_per_pass))
}
