// How a discard is rounded up to whole blocks.

import chaincheck { Advice, BlockSize, Parameter, Report, Scoring, Targets, diagnose }
import ../samples { cubes, cubes_with_a_narrow_chain, late_cubes, lifted }
import ./reports { report_on, scores_in }

fn keeps(report: Report, draws: Size) -> Bool {
  report.parameters[0].chains.all(chain => chain.draws == draws)
}

test "a discard is rounded up to whole blocks, and nothing else changes" {
  without = report_on(late_cubes())
  expect without.advice == :discard(200) and without.parameters[0].verdict == :disagrees
  expect scores_in(without) == "1.0955019 3.4109195 26.6291 none"

  (block_size, total) = each((1, 200), (50, 200), (200, 200), (7, 203), (64, 256), (250, 250))
  expect report_on(late_cubes(), block_size: block_size)
    == Report { ..without, advice: :discard(total) }
}

test "the discard that's passed in is used as given, in whole blocks or not" {
  (discard, draws, scores) = each(
    (256, 744, "0.9997344 1.0377197 3185.4058 none"),
    (200, 800, "0.9997821 1.0514564 3427.3403 none"),
  )

  report = report_on(late_cubes(), discard: discard, block_size: 64)
  expect keeps(report, draws) and scores_in(report) == scores and report.advice == :stop
}

test "blocks are counted from the very first draw, and not from the first that's kept" {
  without = report_on(late_cubes(), discard: 130)
  expect without.advice == :discard(217)
  expect keeps(without, 870) and without.parameters[0].verdict == :needs_draws
  expect report_on(late_cubes(), discard: 130, block_size: 64)
    == Report { ..without, advice: :discard(256) }
}

test "a discard is chosen before it's rounded, although one block would have done" {
  expect report_on(late_cubes(), :ranks, block_size: 150).advice == :discard(300)
  after = report_on(late_cubes(), :ranks, discard: 300, block_size: 150)
  expect scores_in(after) == "0.9994062 1.1263047 3000.1636 2530.5291" and after.advice == :stop
}

test "an early NaN is discarded in whole blocks" {
  var chains = cubes()
  chains[2][10] = F64.nan()
  without = diagnose([Parameter("x", chains)])
  expect without.advice == :discard(100) and without.parameters[0].verdict == :unhealthy
  expect report_on(chains, block_size: 32) == Report { ..without, advice: :discard(128) }
  after = report_on(chains, discard: 128, block_size: 32)
  expect scores_in(after) == "0.9993494 1.0363123 3705.6745 none" and after.advice == :stop
}

test "blocks don't change the advice to stop or to keep sampling" {
  expect report_on(cubes(), block_size: 64).advice == :stop

  chains = cubes_with_a_narrow_chain()
  without = diagnose([Parameter("x", chains, scoring: :ranks)])
  expect without.advice == :keep_sampling and without.parameters[0].verdict == :disagrees
  expect report_on(chains, :ranks, block_size: 64) == without
}

test "a block size below 1 is refused" {
  expect BlockSize.of(each(0, -1, Int.min_value())) is none
  expect BlockSize.of(1) == 1
}

test "rounding up never drops more than half of the kept draws" {
  (drift, discard, block_size, advice) = each<(Size, Size, BlockSize, Advice)>(
    (450, 0, 1, :discard(500)),
    (450, 0, 64, :keep_sampling),
    (150, 0, 500, :discard(500)),
    (150, 0, 501, :keep_sampling),
    // Half of the 899 that are kept is 449 and a half.
    (250, 101, 550, :discard(550)),
    (250, 101, 551, :keep_sampling),
    (150, 0, 2000, :keep_sampling),
    (150, 0, Int.max_value(), :keep_sampling),
  )

  expect report_on(lifted(cubes(), 2e4, drift), discard: discard, block_size: block_size).advice
    == advice
}

// Its stay of 78 is under a tenth of 800 draws, but not of 744.
test "rounding up never leaves a watched chain frozen" {
  var sticky = cubes()
  sticky[1][500..578].fill(5000.0)
  (chains, is_watched, scoring) = (late_cubes(), each(true, false), each(Scoring.all))
  parameters = [Parameter("x", chains), Parameter("y", sticky, is_watched, scoring)]
  targets = Targets { max_rhat: 1.05 }
  expect diagnose(parameters, targets).advice == :discard(200)
  expect diagnose(parameters, targets, 256).parameters[1].verdict == :unhealthy
  expect diagnose(parameters, targets, block_size: 64).advice
    == if is_watched { :keep_sampling } else { :discard(256) }
}

// They're equal from draw 610 on, which covers the second half of 744 draws, but not of 800.
test "rounding up never leaves two chains copies" {
  var chains = late_cubes()
  for i in 610..1000 { chains[1][i] = chains[0][i] }
  expect report_on(chains).advice == :discard(200)
  expect report_on(chains, discard: 256).parameters[0].verdict == :copied
  expect report_on(chains, block_size: 64).advice == :keep_sampling
}

test "rounding up never leaves scores that miss an agreement target" {
  chains = late_cubes()
  parameters = [Parameter("x", chains, scoring: :ranks)]
  targets = Targets { max_spread_ratio: 1.1 }
  expect diagnose(parameters, targets).advice == :discard(200)
  expect diagnose(parameters, targets, 300).parameters[0].verdict == :disagrees
  expect diagnose(parameters, targets, block_size: 150).advice == :keep_sampling
}

test "a rounded discard needn't raise the size, as the chosen one did" {
  chains = lifted(cubes(), -2e4, count: 6)
  parameters = [Parameter("x", chains, scoring: :ranks)]
  targets = Targets { min_effective_size: 3000.0 }
  before = diagnose(parameters, targets, block_size: 500)
  expect before.advice == :discard(500)
  expect diagnose(parameters, targets, 500).parameters[0].scores is some(after)
    and before.parameters[0].scores?.tail_size is some(size)
    and after.effective_size < size
}
