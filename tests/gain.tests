// The gain that a discard has to bring, and how a parameter that's ready is excused from it.

import chaincheck { Advice, Parameter, Scoring, Targets, diagnose }
import random
import ../samples { cubes, held, lifted, noise, walks }
import ./plain_advice
import ./reports { report_on, scores_in, sizes_in, verdicts_in }

test "chains that agree and are only short keep all their draws" {
  report = diagnose([Parameter("x", noise())], Targets { min_effective_size: 1e4 })
  expect report.advice == :keep_sampling and report.parameters[0].verdict == :needs_draws
}

test "slow chains with no drift are seldom told to discard" {
  advice = List.filled_by(40, seed => report_on(walks(seed, 4, 400, 0.7)).advice)
  expect advice.count(given => given is :keep_sampling) >= 10
  expect advice.count(given => given is :discard(_)) <= 1
}

test "a drift that R-hat lets through is discarded if it costs many effective draws" {
  (drifting, slower) = (lifted(noise(), 1.3, count: 100), walks(3, 4, 1000, 0.6))
  parameters = [Parameter("slower", slower), Parameter("drifting", drifting)]
  report = diagnose(parameters)
  expect verdicts_in(report) == [:ready, :needs_draws]
  expect report.advice == :discard(100)
  expect diagnose(parameters, discard: 100).advice == :stop
}

// Once the drift is gone, the slower parameter has the smallest size, and so limits the gain. It
// misses the size target, or it would be excused.
test "a discard has to raise the smallest watched size by a quarter" {
  (correlation, is_worth_it) = each((0.81, true), (0.82, false))
  (drifting, slower) = (lifted(noise(), 1.3, count: 100), walks(3, 4, 1000, correlation))
  parameters = [Parameter("slower", slower), Parameter("drifting", drifting)]
  targets = Targets { max_rhat: 1.1, min_effective_size: 1000.0 }
  before = diagnose(parameters, targets)
  after = diagnose(parameters, targets, 100)
  gain = (after.parameters[0].scores?.effective_size else 0.0)
    / (before.parameters[1].scores?.effective_size else 0.0)
  expect if is_worth_it { 1.25 < gain < 1.3 } else { 1.2 < gain < 1.25 }
  expect before.advice == if is_worth_it { :discard(100) } else { :keep_sampling }
  expect diagnose(parameters, Targets { max_rhat: 1.1 }).advice == :discard(100)
}

test "a discard has to raise the smaller of the two sizes by a quarter" {
  (count, sizes, advice) = each<(Size, Str, Advice)>(
    (5, "3595.5832 2840.8273", :keep_sampling),
    (6, "3343.3997 2469.2802", :discard(100)),
  )

  (chains, targets) = (lifted(cubes(), -2e4, count), Targets { min_effective_size: 3000.0 })
  report = report_on(chains, :ranks, targets)
  expect sizes_in(report) == sizes and report.advice == advice
  expect sizes_in(report_on(chains, :ranks, targets, 100)) == "3746.6632 3377.6755"
}

test "a wild first draw is discarded, although R-hat and the size look fine" {
  report = diagnose([Parameter("x", lifted(noise(), 1e6, count: 1))])
  expect report.parameters[0].scores is some(found)
    and found.rhat < 1.01
    and found.effective_size > 400.0
  expect report.advice == :discard(100)
}

test "a parameter that's ready with and without a discard doesn't block it" {
  (early, slow) = (lifted(cubes(), 3400.0), held(cubes(), 7))
  both = [Parameter("drifting", early), Parameter("slow", slow)]
  expect diagnose(both[..1]).advice == :discard(100)

  before = diagnose(both)
  expect scores_in(before, 0) == "1.0064267 1.1281578 365.6185 none"
  expect scores_in(before, 1) == "1.0034340 1.0620930 440.3178 none"
  expect verdicts_in(before) == [:needs_draws, :ready]
  expect before.advice == :discard(100) and diagnose(both.reversed()).advice == :discard(100)

  after = diagnose(both, discard: 100)
  expect sizes_in(after, 0) == "3803.0456 none" and sizes_in(after, 1) == "436.2886 none"
  expect after.advice == :stop
}

test "it doesn't block a discard in whole blocks" {
  (early, slow) = (lifted(cubes(), 3400.0), held(cubes(), 7))
  both = [Parameter("drifting", early), Parameter("slow", slow)]
  expect diagnose(both, block_size: 64).advice == :discard(128)
  after = diagnose(both, discard: 128)
  expect sizes_in(after, 0) == "3705.6745 none" and sizes_in(after, 1) == "427.8779 none"
  expect after.advice == :stop
}

test "it doesn't block a discard by ranks" {
  (early, slow) = (lifted(cubes(), 2400.0), held(cubes(), 7))
  both = [Parameter("drifting", early, scoring: :ranks), Parameter("slow", slow, scoring: :ranks)]
  before = diagnose(both)
  expect sizes_in(before, 0) == "572.5525 398.4479" and sizes_in(before, 1) == "435.4838 528.6927"
  expect verdicts_in(before) == [:needs_draws, :ready]
  expect before.advice == :discard(100)

  after = diagnose(both, discard: 100)
  expect sizes_in(after, 1) == "455.8289 497.9510" and after.advice == :stop
}

test "it doesn't block a discard in whole blocks when only it is scored by ranks" {
  (early, slow) = (lifted(cubes(), 3400.0), held(cubes(), 7))
  both = [Parameter("drifting", early), Parameter("slow", slow, scoring: :ranks)]
  before = diagnose(both, block_size: 64)
  expect verdicts_in(before) == [:needs_draws, :ready] and before.advice == :discard(128)

  after = diagnose(both, discard: 128, block_size: 64)
  expect sizes_in(after, 0) == "3705.6745 none" and sizes_in(after, 1) == "447.7366 475.1125"
  expect after.advice == :stop
}

// The slow one is worth 436 after a discard of 100, and the bars are 457 and 325.
test "one that's only ready before a discard has to clear the bar" {
  (shift, size, advice) = each<(F64, Str, Advice)>(
    (3400.0, "365.6185 none", :keep_sampling),
    (4000.0, "259.8267 none", :discard(100)),
  )

  (early, slow, targets) =
    (lifted(cubes(), shift), held(cubes(), 7), Targets { min_effective_size: 438.0 })
  both = [Parameter("drifting", early), Parameter("slow", slow)]
  before = diagnose(both, targets)
  expect sizes_in(before, 0) == size and before.parameters[1].verdict == :ready
  expect diagnose(both, targets, 100).parameters[1].verdict == :needs_draws
  expect before.advice == advice
}

test "so does one that's only ready after it, even beside one that's excused" {
  (slow, base, targets) = (held(cubes(), 7), cubes(), Targets { min_effective_size: 450.0 })
  both = [Parameter("slow", slow, scoring: :ranks), Parameter("base", base, scoring: :ranks)]
  expect verdicts_in(diagnose(both, targets)) == [:needs_draws, :ready]
  expect diagnose(both, targets, 100).advice == :stop
  expect diagnose(both[..each(1, 2)], targets).advice == :keep_sampling
}

test "a parameter that's ready still lowers the bar" {
  (early, slow) = (lifted(held(cubes(), 4), 2800.0), held(cubes(), 7))
  both = [Parameter("drifting", early), Parameter("slow", slow)]
  targets = Targets { max_rhat: 1.005 }
  expect diagnose(both[..1], targets).advice == :keep_sampling

  before = diagnose(both, targets)
  expect scores_in(before, 0) == "1.0064687 1.1659680 751.6568 none"
  expect sizes_in(before, 1) == "440.3178 none"
  expect verdicts_in(before) == [:disagrees, :ready] and before.advice == :discard(100)

  after = diagnose(both, targets, 100)
  expect sizes_in(after, 0) == "867.5084 none" and sizes_in(after, 1) == "436.2886 none"
  expect after.advice == :stop
}

test "only a watched parameter lowers the bar, by a small size or by having no scores" {
  var with_nan = cubes()
  with_nan[0][0] = F64.nan()
  (other, size) = each((lifted(cubes(), 4000.0), "259.8267 none"), (with_nan, "none"))
  (slow, is_watched) = (held(cubes(), 7), each(true, false))
  both = [Parameter("slow", slow, scoring: :ranks), Parameter("other", other, is_watched)]
  report = diagnose(both, Targets { min_effective_size: 450.0 })
  expect scores_in(report, 0) == "1.0045823 1.1383965 435.4838 528.6927"
  expect report.parameters[0].verdict == :needs_draws and sizes_in(report, 1) == size
  expect report.advice == if is_watched { :discard(100) } else { :keep_sampling }
}

// The size target is drawn near the second parameter's size, so that it's often only just ready.
test "also watching a parameter that's ready throughout never costs me a discard" {
  var rng = random.new(each(0..4)), tried = 0
  for _ in 0..100 {
    (count, shift) = (rng.below(200), 0.5 + 1.5 * rng.float())
    first = lifted(noise(), shift, count)
    second = walks(rng.below(1_000_000), 1 + rng.below(4), 1000, 0.5 + 0.4 * rng.float())
    both = [first, second].map(chains => Parameter("x", chains, scoring: Scoring.all[rng.below(2)]))
    size = plain_advice.smallest_size(diagnose(both[1..]).parameters)
    targets = Targets { max_rhat: 1.05, min_effective_size: size * (0.7 + 0.35 * rng.float()) }
    parameters = if rng.chance(0.5) { both.reversed() } else { copy both }
    advice = diagnose(parameters, targets).advice
    expect advice == plain_advice.without_blocks(parameters, targets, 0)

    :discard(total) = diagnose(both[..1], targets).advice else continue
    if [0, total].all(discard => diagnose(both[1..], targets, discard).advice is :stop) {
      expect advice is :discard(advised) and advised <= total
      tried += 1
    }
  }

  expect tried >= 10
}
