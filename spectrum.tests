import ./plain
import ./samples { centered_on_mean, is_close, walks }

fn expect_plain_sums(products: Products, runs: [List<F64>], step: Size = 1) {
  for lag in 0..products.exact by step {
    expect is_close(products.sums[lag], runs.sum(run => plain.lagged_products(run, lag)))
  }
}

// The halves of 256 and 512 draws exactly fill their transforms, where a lag could wrap round.
test "every lag's total is the plain version's" {
  length = each(4, 7, 130, 256, 259, 512, 515, 1024, 1027, 2101)
  runs = plain.split(walks(length, each(1, 3), length, 0.9))
  products = Products.new(runs.map(run => centered_on_mean(run)), points_for(2 * runs[0].size))
  expect products.sums.size == length / 2 and products.exact == length / 2
  expect_plain_sums(products, runs)
}

test "the seams are mended, wherever the last block ends" {
  length = each(
    129,
    255,
    256,
    257,
    513,
    768,
    769,
    770,
    1023,
    1024,
    1025,
    1028,
    1792,
    1793,
    2047,
    2048,
    2049,
    3333,
  )
  runs = walks(length, each(2, 4), length, 0.9)
  halves = runs.map(run => centered_on_mean(run))
  var products = Products.new(halves, each(512, 1024))
  expect_plain_sums(products, runs, 17)
  for lags in [2, 33, products.sums.size] {
    products.mend(halves, lags)
    expect products.exact >= lags
  }

  expect_plain_sums(products, runs)
}

test "a job that's split into parts loses no block and no seam" {
  runs = walks(1, 6, 360_001, 0.9)
  halves = runs.map(run => centered_on_mean(run))
  var products = Products.new(halves, 1024)
  products.mend(halves, 512)
  expect_plain_sums(products, runs, 511)
}
