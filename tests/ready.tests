// How a parameter that's already ready affects a discard that another needs.

import chaincheck { Advice, Parameter, Report, Targets, diagnose }
import ../samples { cubes, rounded }

fn drifting(shift: F64 = 3400.0) -> List<List<F64>> {
  cubes().map(chain => List.filled_by(1000, i => chain[i] + if i < 100 { shift } else { 0.0 }))
}

// Every seventh draw is held for seven.
fn slow() -> List<List<F64>> {
  cubes().map(chain => List.filled_by(1000, i => chain[i - i % 7]))
}

// Each parameter's effective size and tail size, rounded.
fn sizes_in(report: Report) -> List<Text> {
  report.parameters.map(found => rounded(found.scores).words().list().last_items(2).join(" "))
}

test "a parameter that's ready with and without a discard doesn't block it" {
  (early, held) = (drifting(), slow())
  both = [Parameter("drifting", early), Parameter("slow", held)]
  expect diagnose(both[..1]).advice == :discard(100)

  before = diagnose(both)
  expect before.parameters.map(found => rounded(found.scores))
    == ["1.0064267 1.1281578 365.6185 none", "1.0034340 1.0620930 440.3178 none"]
  expect before.parameters.map(found => found.verdict) == [:needs_draws, :ready]
  expect before.advice == :discard(100) and diagnose(both.reversed()).advice == :discard(100)

  after = diagnose(both, discard: 100)
  expect sizes_in(after) == ["3803.0456 none", "436.2886 none"] and after.advice == :stop
}

test "it doesn't block a discard in whole blocks" {
  (early, held) = (drifting(), slow())
  both = [Parameter("drifting", early), Parameter("slow", held)]
  expect diagnose(both, block_size: 64).advice == :discard(128)
  after = diagnose(both, discard: 128)
  expect sizes_in(after) == ["3705.6745 none", "427.8779 none"] and after.advice == :stop
}

test "it doesn't block a discard by ranks" {
  (early, held) = (drifting(2400.0), slow())
  both = [Parameter("drifting", early, scoring: :ranks), Parameter("slow", held, scoring: :ranks)]
  before = diagnose(both)
  expect sizes_in(before) == ["572.5525 398.4479", "435.4838 528.6927"]
  expect before.parameters.map(found => found.verdict) == [:needs_draws, :ready]
  expect before.advice == :discard(100)

  after = diagnose(both, discard: 100)
  expect sizes_in(after)[1] == "455.8289 497.9510" and after.advice == :stop
}

// The slow one is worth 436 after a discard of 100, and the bars are 457 and 325.
test "one that's only ready before a discard has to clear the bar" {
  (shift, size, advice) = each<(F64, Str, Advice)>(
    (3400.0, "365.6185 none", :keep_sampling),
    (4000.0, "259.8267 none", :discard(100)),
  )

  (early, held, targets) = (drifting(shift), slow(), Targets { min_effective_size: 438.0 })
  both = [Parameter("drifting", early), Parameter("slow", held)]
  before = diagnose(both, targets)
  expect sizes_in(before)[0] == size and before.parameters[1].verdict == :ready
  expect diagnose(both, targets, 100).parameters[1].verdict == :needs_draws
  expect before.advice == advice
}

test "so does one that's only ready after it, even beside one that's excused" {
  (held, base, targets) = (slow(), cubes(), Targets { min_effective_size: 450.0 })
  both = [Parameter("slow", held, scoring: :ranks), Parameter("base", base, scoring: :ranks)]
  expect diagnose(both, targets).parameters.map(found => found.verdict) == [:needs_draws, :ready]
  expect diagnose(both, targets, 100).advice == :stop
  expect diagnose(both[..each(1, 2)], targets).advice == :keep_sampling
}
