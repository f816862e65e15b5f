import ./plain
import ./samples { is_close, sticky, walk }

fn expect_plain_reading(draws: [F64]) {
  found = read(draws) else panic("the guess is good")
  expect found.repeats == plain.repeats(draws)
  expect is_close(found.moments.mean(), plain.mean(draws))
  expect is_close(found.moments.variance(), plain.variance(draws))
}

test "a reading is the plain version's, however many draws are left after the last row" {
  length = each(2..70)
  expect_plain_reading(sticky(length, length).map(draw => 3.0 * draw + 5.0))
}

test "no draw is lost or doubled at the edge of a block" {
  expect_plain_reading(sticky(1, 3 * block + each(-1, 0, 1, 2, 9)))
}

test "every repeat is counted, even between streams and blocks" {
  length = each(2, 8, 9, 17, 3 * block, 3 * block + 1)
  expect read(List.filled(length, 0.1))?.repeats == length - 1
}

test "a constant has no variance at all" {
  value = each(0.0, 0.1, -1e300, 5e-324, F64.max_value())
  expect read(List.filled(1001, value)) is some(found)
    and found.moments.mean() == value
    and found.moments.variance() == 0.0
}

test "there's no reading if a draw is nonfinite or would overflow" {
  var draws = walk(1, 21)
  draws[each(0..20)] = each(F64.nan(), F64.infinity(), -F64.infinity(), 1e200)
  expect read(draws) is none
  expect read(List.filled(21, F64.infinity())) is none
}

test "there's no reading if the last draw is a poor guess at the center or the units" {
  expect read(walk(1, 1000) + [each(20.0, F64.nan())]) is none
  expect read(walk(1, 1000).map(draw => draw * 1e-200) + [0.0]) is none
}
