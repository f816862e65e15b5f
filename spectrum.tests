import ./plain
import ./samples { borrowed, is_close, pool_of, walks }

// The halves of 128 and 256 draws exactly fill their transforms, where a lag could wrap round.
test "every lag's total is the plain version's" {
  length = each(4, 7, 130, 256, 259, 512, 515, 2101)
  chains = walks(length, each(1, 3), length, 0.9)
  pool = pool_of(chains)
  halves = plain.split(chains)
  products = all_products(borrowed(chains), pool)
  expect products.size == length / 2
  for lag, sum in products {
    expected = halves.sum(half => plain.lagged_products(half, lag))
    expect is_close(sum.ldexp(2 * pool.halves[0].exponent), expected)
  }
}
