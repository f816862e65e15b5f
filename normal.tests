import math

expect lower_quantile(0.5) == 0.0
expect (lower_quantile(0.025) + 1.959963984540054).abs() < 1e-15

test "the quantile undoes the normal distribution, in each of its three ranges" {
  chance = 0.5 * F64(0.97).powi(each(0..1300))
  found = lower_quantile(chance)
  density = (-found * found / 2.0).exp() / math.tau.sqrt()
  error = ((-found / F64(2).sqrt()).erfc() / 2.0 - chance) / density
  expect error.abs() < 1e-14
}
