// Scores four million draws by their ranks in a built program. The expected answers came from a
// separate program, in Python, with exact sums.

import chaincheck { Parameter, diagnose }

const length = 1_000_000
const modulus = 2_147_483_647

data Wrong { what: Text }

// `expected` has R-hat and the spread ratio, and then the effective size and the tail size if those
// are known.
fn check(name: Str, draws: [F64], chain_length: Size, expected: [F64], points: [F64; 3]) {
  require chain_length > 0

  parameter = Parameter { name, chains: draws.chunks(chain_length).list(), scoring: :ranks }
  found = diagnose([parameter]).parameters[0]
  scores = found.scores else fail Wrong { what: "{name}: no scores" }
  tail_size = scores.tail_size else fail Wrong { what: "{name}: no tail size" }
  actual = [scores.rhat, scores.spread_ratio, scores.effective_size, tail_size]
  for i, score in expected {
    is_close = (actual[i] / score - 1.0).abs() < 1e-9
    if not is_close { fail Wrong { what: "{name}: {actual[i]}, not {score}" } }
  }

  interval = found.interval else fail Wrong { what: "{name}: no interval" }
  if [interval.low, interval.median, interval.high] != points {
    fail Wrong { what: "{name}: the points" }
  }
}

fn main() {
  var state = 1
  draws = List.filled_by(4 * length, _ => {
    state = state * 48_271 % modulus
    F64(state)
  })

  points = [107_454_161.0, 1_073_240_589.0, 2_039_861_837.0]
  check(
    "distinct",
    draws,
    length,
    [0.999999517376, 1.00189574225, 4001642.17553, 3999510.50774],
    points,
  )

  // Three quarters of these are 0.
  tied = draws.map(draw => (F64(modulus) / (4.0 * draw)).floor())
  check(
    "mostly tied",
    tied,
    length,
    [0.99999969565, 1.00315189008, 4006271.04787, 3999146.2457],
    [0.0, 0.0, 4.0],
  )

  // These sizes need every lag, which was too slow for the other program. All five discards are
  // tried.
  rising = draws.chunks(length).list().flat_map(chain => chain.sorted_by(draw => draw))
  check("sorted", rising, length, [1.73269188259, 1.00372510699], points)

  // Each half has four neighboring ranks, whose normal scores hardly differ.
  check(
    "500,000 sorted chains",
    draws.sorted_by(draw => draw),
    8,
    [4336.59516654, 184222.400996, 571428.600729, 571428.571429],
    points,
  )
}
