// Each parameter's verdict, and when a run is told to stop.

import chaincheck { Parameter, Scoring, Targets, Verdict, diagnose }
import ../samples { cubes, lift, walk, walks }
import ./reports { loosest, outcome, report_on, scores_of }

test "chains that mix well can stop" {
  report = diagnose([Parameter("a", walks(1, 4, 1000)), Parameter("b", walks(2, 4, 1000, 0.5))])
  expect report.advice == :stop
  expect report.parameters.map(found => (found.name, found.verdict))
    == [("a", :ready), ("b", :ready)]
}

// The claims hold for any targets, so they wouldn't notice a change in these.
test "the defaults are those in the README" {
  expect Targets {} == Targets { max_rhat: 1.01, max_spread_ratio: 2.0, min_effective_size: 400.0 }
  expect Parameter { name: "x", chains: [] }.is_watched
  expect Parameter { name: "x", chains: [] }.scoring == :moments
}

test "each target is met at its limit, and missed just past it" {
  chains = walks(2, 4, 300, 0.8)
  found = scores_of(chains)
  exact = Targets {
    max_rhat: found.rhat,
    max_spread_ratio: found.spread_ratio,
    min_effective_size: found.effective_size,
  }

  (targets, verdict) = each<(Targets, Verdict)>(
    (exact, :ready),
    (Targets { ..exact, max_rhat: found.rhat.nextafter(0.0) }, :disagrees),
    (Targets { ..exact, max_spread_ratio: found.spread_ratio.nextafter(0.0) }, :disagrees),
    (Targets { ..exact, min_effective_size: found.effective_size.nextafter(1e9) }, :needs_draws),
  )

  report = diagnose([Parameter("x", chains)], targets)
  expect report.parameters[0].verdict == verdict
  expect (report.advice is :stop) == (verdict is :ready)
}

test "one bad chain of one parameter holds up the run, unless that parameter isn't watched" {
  good = walks(1, 4, 500)
  var bad = walks(2, 4, 500)
  bad[2] = each(
    List.filled(500, 0.0),
    walk(3, 499) + [F64.nan()],
    walk(3, 500).map(draw => draw + 1.0),
    walk(3, 500).map(draw => draw * 0.001),
  )

  expect diagnose([Parameter("good", good), Parameter("bad", bad)]).advice == :keep_sampling
  report = diagnose([Parameter("bad", bad, is_watched: false), Parameter("good", good)])
  expect report.advice == :stop and report.parameters[0].verdict != :ready
}

// Its halves agree, and its three values seem to be worth 505 independent draws.
test "a chain that only moves at its ends doesn't stop the run" {
  report = diagnose([Parameter("x", [[1.0] + List.filled(998, 0.3) + [-0.5]])])
  expect report.advice == :keep_sampling
  expect report.parameters[0].chains[0].health == :frozen
}

test "a chain that's stuck for its last 300 of 1,000 draws doesn't stop the run" {
  var chains = cubes()
  sound = diagnose([Parameter("x", chains)])
  expect sound.advice == :stop and sound.parameters[0].verdict == :ready

  chains[0][700..].fill(5000.0)
  report = diagnose([Parameter("x", chains)])
  expect report.advice == :keep_sampling and report.parameters[0].verdict == :unhealthy
  stuck = report.parameters[0].chains[0]
  expect stuck.health == :frozen and stuck.repeats == 299
}

test "the loosest targets pass a chain that's far away, but not one that's frozen or copied" {
  scoring = each(Scoring.all)
  var apart = cubes(), frozen = cubes()
  lift(edit apart[0], 1e6)
  frozen[0][700..].fill(5000.0)
  copied = List.filled(2, cubes()[0])
  expect outcome(report_on(apart, scoring, loosest)) == (:ready, :stop)
  expect outcome(report_on(frozen, scoring, loosest)) == (:unhealthy, :keep_sampling)
  expect outcome(report_on(copied, scoring, loosest)) == (:copied, :keep_sampling)
}

test "a nonfinite draw is found anywhere in a run" {
  length = each(61, 200_001)
  at = if length == 61 { each(0..61) } else { each(0, 32_768, 99_999, 100_000, 150_000) }
  var chain = walk(1, length)
  chain[at] = each(F64.nan(), F64.infinity())
  report = diagnose([Parameter("x", [chain])])
  expect report.advice is not :stop and report.parameters[0].chains[0].nonfinite == 1
}

test "parameters may have different numbers of chains, and one chain is enough" {
  (one, three) = (walks(1, 1, 4000), walks(2, 3, 4000))
  report = diagnose([Parameter("one", one), Parameter("three", three)])
  expect report.advice == :stop
  expect report.parameters.map(found => found.scores)
    == [some(scores_of(one)), some(scores_of(three))]
}
