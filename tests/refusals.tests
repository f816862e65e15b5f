// What `diagnose` fails on, and what it says.

import chaincheck { Mismatch, Parameter, Problem, diagnose }
import ../samples { cubes, walk, walks }

test "what isn't one run is refused" {
  chains = walks(1, 2, 10)
  expect diagnose([]) fails :nothing_watched
  expect diagnose([Parameter("x", chains, is_watched: false)]) fails :nothing_watched
  expect diagnose([Parameter("x", chains), Parameter("y", [])]) fails :no_chains("y")
  expect diagnose([
    Parameter("x", chains),
    Parameter("y", [walk(1, 10), walk(2, 9)]),
  ]) fails :unequal_lengths(Mismatch { parameter: "y", chain: 1, length: 9, expected: 10 })
}

test "a problem says where it is" {
  mismatch = Mismatch { parameter: "y", chain: 1, length: 9, expected: 10 }
  expect "{Problem.nothing_watched}" == "no parameter is watched"
  expect "{Problem.no_chains("y")}" == "y has no chains"
  expect "{Problem.unequal_lengths(mismatch)}" == "chain 1 of y has 9 draws, not 10"
}

fn refusal_of(parameters: [Parameter]) -> Text {
  _ = diagnose(parameters) catch problem { return "{problem}" }
  "none"
}

test "nothing watched is reported first, then no chains, and then the first unequal length" {
  ragged = [1000, 998, 999].map(length => cubes(length)[0])
  a = Parameter("a", ragged)
  b = Parameter("b", [], is_watched: false)
  expect refusal_of([a]) == "chain 1 of a has 998 draws, not 1000"
  expect refusal_of([a, b]) == "b has no chains"
  expect refusal_of([Parameter("a", ragged, is_watched: false), b]) == "no parameter is watched"
}

test "the first parameter sets the length, even if it isn't watched" {
  expect refusal_of([Parameter("a", cubes(999), is_watched: false), Parameter("b", cubes())])
    == "chain 0 of b has 1000 draws, not 999"
}
