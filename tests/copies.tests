// Chains that are copies of one another.

import chaincheck { Copies, Parameter, diagnose, summarize }
import random
import ../plain
import ../samples { cubes, late_cubes }
import ./reports { verdicts_in }

// Chain 1 takes chain 0's draws from here on.
fn merged(take chains: List<List<F64>>, from: Size) -> List<List<F64>> {
  chains[1] = chains[1][..from] + chains[0][from..]
  chains
}

test "one chain that's given four times isn't worth four" {
  chains = List.filled(4, copy cubes()[0][..250])
  report = diagnose([Parameter("x", chains)])
  found = report.parameters[0]
  expect report.advice == :keep_sampling
  expect found.scores is none and found.chains.all(chain => chain.health is :healthy)
  expect found.verdict == :copied and found.copies == Copies { earlier: 0, later: 1 }
  expect found.chains == chains.map(chain => summarize(chain))
}

test "the first chain that copies an earlier one is named" {
  chains = [0, 1, 1, 0].map(i => cubes()[i])
  expect diagnose([Parameter("x", chains)]).parameters[0].copies == Copies { earlier: 1, later: 2 }
}

test "an unhealthy chain comes before copies" {
  (stuck, moving) = (List.filled(1000, 1.0), cubes()[0])
  chains = each<List<List<F64>>>([stuck, stuck], [moving, moving, stuck])
  found = diagnose([Parameter("x", chains)]).parameters[0]
  expect found.verdict == :unhealthy and found.copies is none
  expect found.chains.last()?.health == :frozen
}

test "chains that have merged are copies once their whole second halves are equal" {
  report = diagnose([Parameter("x", merged(cubes(), 500))])
  expect report.advice == :keep_sampling and report.parameters[0].verdict == :copied
  expect report.parameters[0].copies == Copies { earlier: 0, later: 1 }

  later = diagnose([Parameter("x", merged(cubes(), 501))])
  expect later.advice == :stop and later.parameters[0].verdict == :ready
}

// The two parameters share three chains, which doesn't make copies.
test "an unwatched parameter is called copied, and doesn't hold up the run" {
  report =
    diagnose([Parameter("y", merged(cubes(), 500), is_watched: false), Parameter("x", cubes())])
  expect verdicts_in(report) == [:copied, :ready]
  expect report.advice == :stop
}

test "no discard is advised that would leave copies" {
  drifting = late_cubes()
  before = diagnose([Parameter("x", drifting)])
  expect before.advice == :discard(200) and before.parameters[0].verdict == :disagrees

  after = diagnose([Parameter("x", merged(drifting, 600))])
  expect after.advice == :keep_sampling and after.parameters[0].verdict == :disagrees
}

// Each chain counts 0, 1, 2 over and over, with zeros of either sign, but for a few draws. So two
// of them may first differ anywhere, or nowhere.
test "the copies are the plain version's, among chains that are nearly alike" {
  var rng = random.new(each(0..400))
  (length, discard) = (20 + rng.below(300), rng.below(10))
  chains = List.filled_by(1 + rng.below(20), _ => {
    var chain =
      List.filled_by(length, i => if i % 3 == 0 and rng.chance(0.5) { -0.0 } else { F64(i % 3) })
    for change in 0..3 { chain[rng.below(length)] = F64(3 + change) }
    chain
  })

  report = diagnose([Parameter("x", chains)], discard: discard)
  expected = plain.first_copies(chains.map(chain => copy chain[discard..]))
  expect report.parameters[0].copies.map(found => (found.earlier, found.later)) == expected
  expect (report.parameters[0].verdict is :copied) == (expected is not none)
  if expected is not none { expect report.advice == :keep_sampling }
}
