import chaincheck { Parameter, diagnose }
import ../samples { cubes }

// Chain 1 takes chain 0's draws from here on.
fn merged(take chains: List<List<F64>>, from: Size) -> List<List<F64>> {
  chains[1] = chains[1][..from] + chains[0][from..]
  chains
}

test "one chain that's given four times isn't worth four" {
  report = diagnose([Parameter("x", List.filled(4, copy cubes()[0][..250]))])
  found = report.parameters[0]
  expect report.advice == :keep_sampling
  expect found.scores is none and found.chains.all(chain => chain.health is :healthy)
}

test "chains that have merged are copies once their whole second halves are equal" {
  report = diagnose([Parameter("x", merged(cubes(), 500))])
  expect report.advice == :keep_sampling

  later = diagnose([Parameter("x", merged(cubes(), 501))])
  expect later.advice == :stop and later.parameters[0].verdict == :ready
}

test "no discard is advised that would leave copies" {
  drifting = cubes().map(chain => chain[..150].map(draw => draw + 20_000.0) + chain[150..])
  before = diagnose([Parameter("x", drifting)])
  expect before.advice == :discard(200) and before.parameters[0].verdict == :disagrees

  after = diagnose([Parameter("x", merged(drifting, 600))])
  expect after.advice == :keep_sampling and after.parameters[0].verdict == :disagrees
}
