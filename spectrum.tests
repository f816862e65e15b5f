import ./plain
import ./samples { centered_on_mean, is_close, walks }

// The halves of 128 and 256 draws exactly fill their transforms, where a lag could wrap round.
test "every lag's total is the plain version's" {
  length = each(4, 7, 130, 256, 259, 512, 515, 2101)
  halves = plain.split(walks(length, each(1, 3), length, 0.9))
  products = all_products(halves.map(half => centered_on_mean(half)))
  expect products.size == length / 2
  for lag, sum in products {
    expect is_close(sum, halves.sum(half => plain.lagged_products(half, lag)))
  }
}
