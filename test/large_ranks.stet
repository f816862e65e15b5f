// Scores four million draws by their ranks in a built program. The expected answers came from a
// separate program, in Python, with exact sums.

import chaincheck { Interval, diagnose }
import ./checks { Wrong, check, check_close, from_buffer, scores_in }

const length = 1_000_000
const modulus = 2_147_483_647

data Expected {
  rhat: F64,
  spread_ratio: F64,
  // The effective size and the tail size, if they're known.
  sizes: (F64, F64)?,
  interval: Interval,
}

fn check_run(name: Str, draws: [F64], chain_length: Size, expected: Expected) {
  require chain_length > 0

  found = diagnose([from_buffer(name, draws, chain_length, :ranks)]).parameters[0]
  scores = scores_in(found)
  tail_size = scores.tail_size else fail Wrong { what: "{name}: no tail size" }
  check_close(scores.rhat, expected.rhat, 1e-9, "{name}, R-hat")
  check_close(scores.spread_ratio, expected.spread_ratio, 1e-9, "{name}, the spread ratio")
  if expected.sizes is some(sizes) {
    check_close(scores.effective_size, sizes.0, 1e-9, "{name}, the size")
    check_close(tail_size, sizes.1, 1e-9, "{name}, the tail size")
  }

  check(found.interval == expected.interval, "{name}: the interval")
}

fn main() {
  var state = 1
  draws = List.filled_by(4 * length, _ => {
    state = state * 48_271 % modulus
    F64(state)
  })

  interval = Interval { low: 107_454_161.0, median: 1_073_240_589.0, high: 2_039_861_837.0 }
  check_run("distinct", draws, length, Expected {
    rhat: 0.999999517376,
    spread_ratio: 1.00189574225,
    sizes: (4001642.17553, 3999510.50774),
    interval,
  })

  // Three quarters of these are 0.
  tied = draws.map(draw => (F64(modulus) / (4.0 * draw)).floor())
  check_run("mostly tied", tied, length, Expected {
    rhat: 0.99999969565,
    spread_ratio: 1.00315189008,
    sizes: (4006271.04787, 3999146.2457),
    interval: Interval { low: 0.0, median: 0.0, high: 4.0 },
  })

  // These sizes need every lag, which was too slow for the other program. All five discards are
  // tried.
  rising = draws.chunks(length).list().flat_map(chain => chain.sorted_by(draw => draw))
  check_run("sorted", rising, length, Expected {
    rhat: 1.73269188259,
    spread_ratio: 1.00372510699,
    sizes: none,
    interval,
  })

  // Each half has four neighboring ranks, whose normal scores hardly differ.
  check_run("500,000 sorted chains", draws.sorted_by(draw => draw), 8, Expected {
    rhat: 4336.59516654,
    spread_ratio: 184222.400996,
    sizes: (571428.600729, 571428.571429),
    interval,
  })
}
