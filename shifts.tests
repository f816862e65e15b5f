import ./plain
import ./samples { is_close, walks }

test "a shift moves a lag's products from the centers to the means" {
  length = each(2..70)
  runs = walks(length, 2, length, 0.5)
  halves = runs.map(run => Centered { draws: run, scale: 1.0, center: run[0] })
  var shifts = Shifts(halves, runs.map(run => plain.mean(run) - run[0]))
  for lag in 0..length {
    around_centers = runs.sum(run => plain.products_around(run, run[0], lag))
    expect is_close(
      around_centers + shifts.at(lag),
      runs.sum(run => plain.lagged_products(run, lag)),
    )
  }
}

// Equal draws round the same way at every lag, and their products around their mean are all 0.
test "a shift is as accurate at the millionth lag as at the first" {
  (length, draw) = (1_000_000, each(0.1, 0.3, 9.81))
  draws = List.filled(length, draw)
  var shifts = Shifts([Centered { draws, scale: 1.0, center: 0.0 }], [draw])
  for lag in 0..length by 999 {
    around_center = F64(length - lag) * draw * draw
    expect (around_center + shifts.at(lag)).abs() < 1e-14 * F64(length) * draw * draw
  }
}
