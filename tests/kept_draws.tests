// Which draws are scored: neither those that are discarded, nor the middle one of an odd number.

import chaincheck { Parameter, Scoring, diagnose }
import ../samples { cubes, walks }
import ./reports { points_in, report_on, scores_in, sizes_in }

test "discarded draws are left out of everything" {
  chains = walks(1, 4, 500)
  warmed = chains.map(chain => [F64.nan(), 1e9, 1e9] + chain)
  expect diagnose([Parameter("x", warmed)], discard: 3) == diagnose([Parameter("x", chains)])
}

test "discarded draws aren't ranked" {
  chains = walks(1, 4, 501)
  warmed = chains.map(chain => [F64.nan(), 1e9, 0.0] + chain)
  expect report_on(warmed, :ranks, discard: 3) == report_on(chains, :ranks)
}

test "a run that has barely begun keeps sampling" {
  report = diagnose([Parameter("x", walks(1, 4, each(0, 3, 13)))], discard: 10)
  expect report.advice == :keep_sampling
  expect report.parameters[0].chains.all(chain => chain.health is :too_short)
}

test "middle draws aren't ranked, and the summaries still describe the draws" {
  chains: List<List<F64>> = [[0.0, 3.0, 99.0, 1.0, 7.0], [5.0, -0.0, -99.0, 3.0, 2.0]]
  report = report_on(chains, :ranks)
  expect scores_in(report) == "1.1712517 4.2268384 7.2247 7.2247"
  expect points_in(report) == (0.0, 2.0, 7.0)
  expect sizes_in(report, places: 7) == "7.2247199 7.2247199"
  found = report.parameters[0]
  expect found.verdict == :disagrees and found.chains[0].halves[0].mean == 1.5
  expect found.chains == report_on(chains).parameters[0].chains
}

test "a wild middle draw changes no score" {
  (scoring, scores) = each(
    (Scoring.moments, "0.9994784 1.0404411 4188.8913 none"),
    (Scoring.ranks, "0.9994760 1.0553670 4108.9967 3678.9187"),
  )

  var chains = cubes(1001)
  chains[0][500] = each(chains[0][500], 1e300)
  report = report_on(chains, scoring)
  expect scores_in(report) == scores and report.advice == :stop
}
