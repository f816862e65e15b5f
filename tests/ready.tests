// How a parameter that's already ready affects a discard that another needs.

import chaincheck { Advice, Parameter, Targets, diagnose }
import ../samples { cubes, held, lifted }
import ./reports { scores_in, sizes_in, verdicts_in }

test "a parameter that's ready with and without a discard doesn't block it" {
  (early, slow) = (lifted(cubes(), 3400.0), held(cubes(), 7))
  both = [Parameter("drifting", early), Parameter("slow", slow)]
  expect diagnose(both[..1]).advice == :discard(100)

  before = diagnose(both)
  expect scores_in(before, 0) == "1.0064267 1.1281578 365.6185 none"
  expect scores_in(before, 1) == "1.0034340 1.0620930 440.3178 none"
  expect verdicts_in(before) == [:needs_draws, :ready]
  expect before.advice == :discard(100) and diagnose(both.reversed()).advice == :discard(100)

  after = diagnose(both, discard: 100)
  expect sizes_in(after, 0) == "3803.0456 none" and sizes_in(after, 1) == "436.2886 none"
  expect after.advice == :stop
}

test "it doesn't block a discard in whole blocks" {
  (early, slow) = (lifted(cubes(), 3400.0), held(cubes(), 7))
  both = [Parameter("drifting", early), Parameter("slow", slow)]
  expect diagnose(both, block_size: 64).advice == :discard(128)
  after = diagnose(both, discard: 128)
  expect sizes_in(after, 0) == "3705.6745 none" and sizes_in(after, 1) == "427.8779 none"
  expect after.advice == :stop
}

test "it doesn't block a discard by ranks" {
  (early, slow) = (lifted(cubes(), 2400.0), held(cubes(), 7))
  both = [Parameter("drifting", early, scoring: :ranks), Parameter("slow", slow, scoring: :ranks)]
  before = diagnose(both)
  expect sizes_in(before, 0) == "572.5525 398.4479" and sizes_in(before, 1) == "435.4838 528.6927"
  expect verdicts_in(before) == [:needs_draws, :ready]
  expect before.advice == :discard(100)

  after = diagnose(both, discard: 100)
  expect sizes_in(after, 1) == "455.8289 497.9510" and after.advice == :stop
}

// The slow one is worth 436 after a discard of 100, and the bars are 457 and 325.
test "one that's only ready before a discard has to clear the bar" {
  (shift, size, advice) = each<(F64, Str, Advice)>(
    (3400.0, "365.6185 none", :keep_sampling),
    (4000.0, "259.8267 none", :discard(100)),
  )

  (early, slow, targets) =
    (lifted(cubes(), shift), held(cubes(), 7), Targets { min_effective_size: 438.0 })
  both = [Parameter("drifting", early), Parameter("slow", slow)]
  before = diagnose(both, targets)
  expect sizes_in(before, 0) == size and before.parameters[1].verdict == :ready
  expect diagnose(both, targets, 100).parameters[1].verdict == :needs_draws
  expect before.advice == advice
}

test "so does one that's only ready after it, even beside one that's excused" {
  (slow, base, targets) = (held(cubes(), 7), cubes(), Targets { min_effective_size: 450.0 })
  both = [Parameter("slow", slow, scoring: :ranks), Parameter("base", base, scoring: :ranks)]
  expect verdicts_in(diagnose(both, targets)) == [:needs_draws, :ready]
  expect diagnose(both, targets, 100).advice == :stop
  expect diagnose(both[..each(1, 2)], targets).advice == :keep_sampling
}
