// The answers that README.md warns of, and what it says to do about them.

import chaincheck { Parameter, Scoring, Targets, diagnose }
import random
import ../samples { cubes, lifted, walks }
import ./reports { scores_in }

test "a run can stop with its warm-up in it, which a discard or a higher target shows" {
  chains = lifted(cubes(100_000), 30_000.0, count: 1000)
  parameters = [Parameter("x", chains)]
  report = diagnose(parameters)
  expect scores_in(report) == "1.0029783 1.7693133 774.8065 none"
  expect report.advice == :stop
  expect diagnose([Parameter("x", chains, scoring: :ranks)]).advice == :stop

  after = diagnose(parameters, discard: 1000).parameters[0]
  expect after.scores?.effective_size.to_fixed(4) == "398945.6567"
  expect diagnose(parameters, Targets { min_effective_size: 10_000.0 }).advice == :discard(10_000)
}

test "one shifted chain of 64 can pass, but not in groups of four, or with a tighter target" {
  var chains = walks(1, 64, 4000)
  scoring = each(Scoring.all)
  tighter = Targets { max_rhat: 1.0 + 0.04 / 64.0 }
  expect diagnose([Parameter("x", chains, scoring: scoring)], tighter).advice == :stop

  chains[0] = chains[0].map(draw => draw + 1.0)
  together = [Parameter("x", chains, scoring: scoring)]
  expect diagnose(together).advice == :stop
  expect diagnose(together, tighter).advice == :keep_sampling
  groups = chains.chunks(4).map(group => Parameter("x", group, scoring: scoring))
  expect diagnose(groups).advice == :keep_sampling
}

test "skewed draws with no warm-up are often told to discard by moments, but not by ranks" {
  var rng = random.new(1), by_moments = 0
  for _ in 0..60 {
    chains = List.filled_by(4, _ => List.filled_by(1000, _ => (1.5 * rng.normal() - 1.125).exp()))
    by_moments += Int(diagnose([Parameter("x", chains)]).advice is :discard(_))
    expect diagnose([Parameter("x", chains, scoring: :ranks)]).advice == :stop
  }

  expect by_moments >= 6
}
