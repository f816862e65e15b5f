import ./plain
import ./samples { is_close }

fn average_ranks(values: [F64]) -> List<F64> {
  Ranking(values).ranks.map(rank => F64(rank.below + 1 + values.size - rank.above) / 2.0)
}

test "equal values share the average of their ranks, and 0.0 equals -0.0" {
  expect average_ranks([0.0, 3.0, 1.0, 7.0, 5.0, -0.0, 3.0, 2.0])
    == [1.5, 5.5, 3.0, 8.0, 7.0, 1.5, 5.5, 4.0]
}

test "any finite floats have the plain version's ranks and order" (floats: List<F64>) {
  values = floats.filter(value => value.is_finite())
  expect average_ranks(values) == plain.ranks(values)
  ranking = Ranking(values)
  for i, value in values.sorted_by(value => value) { expect ranking.smallest(i + 1) == value }
}

test "values with many ties have the plain version's normal scores" (numbers: List<i8>) {
  values = numbers.map(number => F64(number / 16))
  expected = plain.normal_scores(values)
  for i, rank in Ranking(values).ranks {
    expect is_close(rank.normal_score(values.size), expected[i])
  }
}
