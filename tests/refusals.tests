// What `diagnose` fails on, and what it says.

import chaincheck { Mismatch, Parameter, Problem, diagnose }
import ../samples { walk, walks }

test "what isn't one run is refused" {
  chains = walks(1, 2, 10)
  expect diagnose([]) fails :nothing_watched
  expect diagnose([Parameter("x", chains, is_watched: false)]) fails :nothing_watched
  expect diagnose([Parameter("x", chains), Parameter("y", [])]) fails :no_chains("y")
  expect diagnose([
    Parameter("x", chains),
    Parameter("y", [walk(1, 10), walk(2, 9)]),
  ]) fails :unequal_lengths(Mismatch { parameter: "y", chain: 1, length: 9, expected: 10 })
}

test "a problem says where it is" {
  mismatch = Mismatch { parameter: "y", chain: 1, length: 9, expected: 10 }
  expect "{Problem.nothing_watched}" == "no parameter is watched"
  expect "{Problem.no_chains("y")}" == "y has no chains"
  expect "{Problem.unequal_lengths(mismatch)}" == "chain 1 of y has 9 draws, not 10"
}
