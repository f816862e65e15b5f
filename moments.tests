import ./plain
import ./samples { is_close, walk }

test "a small example" {
  found = measure([2.0, 4.0, 4.0, 6.0, 9.0])
  expect found.mean() == 5.0 and found.variance() == 7.0
}

test "the moments are the plain version's, however many draws are left after the last row" {
  length = each(2..70)
  draws = walk(length, length).map(draw => 3.0 * draw + 5.0)
  found = measure(draws)
  expect is_close(found.mean(), plain.mean(draws))
  expect is_close(found.variance(), plain.variance(draws))
}

test "a constant has no variance at all" {
  value = each(0.0, 0.1, -1e300, 5e-324, F64.max_value())
  found = measure(List.filled(1001, value))
  expect found.mean() == value and found.variance() == 0.0
}

test "draws that differ in their last bit keep their variance" {
  found = measure(List.filled_by(1000, i => 1e15 + F64(i % 2) / 8.0))
  expect is_close(found.variance(), 1000.0 / 999.0 / 256.0)
}

test "the largest and smallest floats don't overflow or vanish" {
  size = each(F64.max_value(), 5e-324)
  found = measure(List.filled_by(40, i => if i % 2 == 0 { size } else { -size }))
  scaled_size = size * found.scale()
  expect found.mean().abs() <= size * 1e-15
  expect is_close(found.scaled_variance / (scaled_size * scaled_size), 40.0 / 39.0)
}

test "one huge draw sets the units, wherever it is" {
  var draws = walk(1, 37)
  draws[each(0..37)] = -1e300
  found = measure(draws)
  expect is_close(found.mean(), -1e300 / 37.0)
  expect is_close(found.scaled_variance.sqrt() / found.scale(), 1e300 / F64(37).sqrt())
}

// A short cycle gives each lane equal draws, which round the same way every time.
test "the moments of millions of draws are right to thirteen digits" {
  unit = each(1.0, 0.1, 9.81)
  cycle = [0.0, 0.15, 0.7, 1.0].map(draw => draw * unit)
  length = 4_000_004
  found = measure(List.filled_by(length, i => cycle[i % 4]))
  variance = plain.variance(cycle) * 0.75 * F64(length) / F64(length - 1)
  expect (found.mean() / plain.mean(cycle) - 1.0).abs() < 1e-13
  expect (found.variance() / variance - 1.0).abs() < 1e-13
}
