import ./plain
import ./samples { is_close, walks }

test "a shift moves a lag's products from the centers to the means" {
  length = each(2..70)
  runs = walks(length, 2, length, 0.5)
  halves = runs.map(run => Centered { draws: run, scale: 1.0, center: run[0] })
  var shifts = Shifts(halves, runs.map(run => plain.mean(run) - run[0]))
  for lag in 0..length {
    around_centers = runs.sum(run => plain.products_around(run, run[0], lag))
    expect is_close(
      around_centers + shifts.at(lag),
      runs.sum(run => plain.lagged_products(run, lag)),
    )
  }
}
