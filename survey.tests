import ./plain
import ./samples { borrowed, is_close, sticky }
import ./tally { block }

fn expect_readings_alone(survey: Survey) {
  for i, half in survey.halves {
    expect survey.reading(i) == tally.read(half.draws)
    expect survey.tallies[i].repeats == plain.repeats(half.draws)
  }
}

test "a short half reads the same, to the last bit, as it does by itself" {
  length = each(0..90)
  chains = List.filled_by(2, chain => sticky(length + chain, length))
  expect_readings_alone(Survey.of_chains(borrowed(chains)))
}

test "so does a long one, and its products are the plain version's" {
  set_time_limit(120s)

  (count, half_length) = each((1, 3 * block), (1, 3 * block + 1), (3, 10 * block + 77))
  chains = List.filled_by(count, chain => sticky(chain, 2 * half_length + 1, 0.9))
  var survey = Survey.of_chains(borrowed(chains))
  expect_readings_alone(survey)

  :spectrum(products) = edit survey.start else panic("the halves are long")
  products.mend(survey.halves, 40)
  for lag in [1, 39] {
    expected = survey.halves.sum(half => plain.products_around(half.draws, half.center, lag))
    expect is_close(products.sums[lag], expected)
  }
}
