import ./plain
import ./samples { is_close, walk }

fn expect_plain_products(length: Size, first_lag: Size, count: Size) {
  draws = walk(length, length, 0.5).map(draw => draw + 3.0)
  half = moments.measure(draws)
  var sums = List.filled(count, 0.0)
  add_products(draws, half, first_lag, edit sums)
  for i, sum in sums {
    expect is_close(sum.ldexp(2 * half.exponent), plain.lagged_products(draws, first_lag + i))
  }
}

test "short runs, where some lags are past the end" {
  expect_plain_products(each(2..40), each(0, 24), 48)
}

test "no product is lost or doubled at the edge of a tile" {
  expect_plain_products(tile + each(-13..6), each(0, max_lags - lags_per_pass), lags_per_pass)
}

test "every lag, over several tiles" { expect_plain_products(2 * tile + 301, 0, max_lags) }
