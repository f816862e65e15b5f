import chaincheck { Advice, Diagnosis, Parameter, Scoring, Targets, diagnose }
import random
import ../samples { cubes, lift, lifted, noise, walks }
import ./reports { report_on, verdicts_in }

test "a drift at the start is discarded, and then the run can stop" {
  chains = lifted(noise(), 3.0, count: 290)
  expect report_on(chains).advice == :discard(300)
  expect report_on(chains, discard: 300).advice == :stop
}

test "the advice includes what was already discarded" {
  // A tenth of the 800 that are kept leaves ten moved draws, which only matter if they're far out.
  expect report_on(lifted(noise(), 3.0, count: 290), discard: 200).advice == :discard(280)
  expect report_on(lifted(noise(), 30.0, count: 290), discard: 200).advice == :discard(360)
}

test "half is the most that's discarded" {
  expect report_on(lifted(noise(), 9.0, count: 500)).advice == :discard(500)
  expect report_on(lifted(noise(), 9.0, count: 520)).advice == :keep_sampling
}

test "discards may add up to more than half" {
  expect report_on(lifted(noise(), 9.0, count: 700), discard: 500).advice == :discard(700)
}

test "a wild first draw is discarded, although R-hat and the size look fine" {
  report = diagnose([Parameter("x", lifted(noise(), 1e6, count: 1))])
  expect report.parameters[0].scores is some(found)
    and found.rhat < 1.01
    and found.effective_size > 400.0
  expect report.advice == :discard(100)
}

test "a NaN or a frozen stretch at the start is discarded" {
  expect report_on(lifted(noise(), F64.nan(), count: 1)).advice == :discard(100)
  var chains = noise()
  chains[0][..500].fill(5.0)
  expect report_on(chains).advice == :discard(500)
}

test "a chain that's stuck for its first tenth has that discarded, and is then healthy" {
  var chains = cubes()
  chains[0][..100].fill(5000.0)
  report = diagnose([Parameter("x", chains)])
  expect report.advice == :discard(100) and report.parameters[0].chains[0].health == :frozen
  expect report_on(chains, discard: 100).advice == :stop
}

test "a discard is judged by ranks, although the moments would still disagree" {
  chains = lifted(noise(), 3.0, count: 290).map(chain => chain.map(draw => (5.0 * draw).exp()))
  expect report_on(chains).advice == :keep_sampling
  parameters = [Parameter("x", chains, scoring: :ranks)]
  expect diagnose(parameters).advice == :discard(300)
  expect diagnose(parameters, discard: 300).advice == :stop
}

test "nothing is discarded if another watched parameter would still disagree" {
  drifting = lifted(noise(), 3.0, count: 290)
  var apart = walks(2, 4, 1000)
  apart[0] = apart[0].map(draw => draw + 5.0)
  is_watched = each(true, false)
  report = diagnose([Parameter("x", drifting), Parameter("y", apart, is_watched)])
  expect report.advice == if is_watched { :keep_sampling } else { :discard(300) }
}

test "chains that agree and are only short keep all their draws" {
  report = diagnose([Parameter("x", noise())], Targets { min_effective_size: 1e4 })
  expect report.advice == :keep_sampling and report.parameters[0].verdict == :needs_draws
}

test "slow chains with no drift are seldom told to discard" {
  advice = List.filled_by(40, seed => report_on(walks(seed, 4, 400, 0.7)).advice)
  expect advice.count(given => given is :keep_sampling) >= 10
  expect advice.count(given => given is :discard(_)) <= 1
}

test "after a discard that was advised, the chains agree" (count: u8, shift: i8, discard: u8) {
  chains = lifted(noise(), F64(shift), 2 * Int(count))
  if report_on(chains, discard: discard).advice is :discard(total) {
    again = diagnose([Parameter("x", chains)], discard: total)
    expect again.parameters[0].verdict is :ready | :needs_draws
  }
}

test "a drift that R-hat lets through is discarded if it costs many effective draws" {
  (drifting, slower) = (lifted(noise(), 1.3, count: 100), walks(3, 4, 1000, 0.6))
  parameters = [Parameter("slower", slower), Parameter("drifting", drifting)]
  report = diagnose(parameters)
  expect verdicts_in(report) == [:ready, :needs_draws]
  expect report.advice == :discard(100)
  expect diagnose(parameters, discard: 100).advice == :stop
}

// Once the drift is gone, the slower parameter has the smallest size, and so limits the gain. It
// misses the size target, or it would be excused.
test "a discard has to raise the smallest watched size by a quarter" {
  (correlation, is_worth_it) = each((0.81, true), (0.82, false))
  (drifting, slower) = (lifted(noise(), 1.3, count: 100), walks(3, 4, 1000, correlation))
  parameters = [Parameter("slower", slower), Parameter("drifting", drifting)]
  targets = Targets { max_rhat: 1.1, min_effective_size: 1000.0 }
  before = diagnose(parameters, targets)
  after = diagnose(parameters, targets, 100)
  gain = (after.parameters[0].scores?.effective_size else 0.0)
    / (before.parameters[1].scores?.effective_size else 0.0)
  expect if is_worth_it { 1.25 < gain < 1.3 } else { 1.2 < gain < 1.25 }
  expect before.advice == if is_worth_it { :discard(100) } else { :keep_sampling }
  expect diagnose(parameters, Targets { max_rhat: 1.1 }).advice == :discard(100)
}

fn watched(parameters: [Parameter], targets: Targets, discard: Size) -> List<Diagnosis> {
  diagnose(parameters, targets, discard).parameters.filter(found => found.is_watched)
}

// The rules in README.md and NOTES.md, from a whole report for each cut.
fn plain_advice(parameters: [Parameter], targets: Targets, discard: Size) -> Advice {
  before = watched(parameters, targets, discard)
  if before.all(found => found.verdict is :ready) { return :stop }
  needs_gain = before.all(found => {
    found.scores is some(scores) and scores.spread_ratio <= targets.max_spread_ratio
  })

  kept = max(parameters[0].chains[0].size - discard, 0)
  for tenths in 1..=5 {
    total = discard + kept * tenths / 10
    after = watched(parameters, targets, total)
    if not after.all(found => found.verdict is :ready | :needs_draws) { continue }
    if not needs_gain { return :discard(total) }
    var unexcused = List<Diagnosis>()
    for i, found in after {
      if not (before[i].verdict is :ready and found.verdict is :ready) { unexcused.push(found) }
    }

    if smallest_size(unexcused) >= 1.25 * smallest_size(before) { return :discard(total) }
  }

  :keep_sampling
}

// The advice without blocks is rounded up, unless that would break NOTES.md's "Safe discards".
fn plain_advice_in_blocks(
  parameters: [Parameter],
  targets: Targets,
  discard: Size,
  block_size: Int,
) -> Advice {
  advice = plain_advice(parameters, targets, discard)
  :discard(chosen) = advice else return advice
  var total = 0
  while total < chosen { total += block_size }
  is_over_half = 2 * (total - discard) > parameters[0].chains[0].size - discard
  agree = watched(parameters, targets, total).all(found => found.verdict is :ready | :needs_draws)
  if agree and not is_over_half { :discard(total) } else { :keep_sampling }
}

fn smallest_size(diagnoses: [Diagnosis]) -> F64 {
  sizes = diagnoses.filter_map(found => found.scores?.effective_size)
    + diagnoses.filter_map(found => found.scores?.tail_size)
  sizes.sorted_by(size => size)[0]
}

// Two chains of 203 draws, of which the first may start in the wrong place, with NaNs or stuck.
fn troubled_start(edit rng: random.Rng) -> List<List<F64>> {
  var chains = walks(rng.below(1_000_000), 2, 203, 0.8 * rng.float())
  (shift, trouble) = (4.0 * rng.float(), rng.below(6))
  edit start = chains[0][..rng.below(120)]
  match trouble {
    0 => start.fill(F64.nan())
    1 => start.fill(shift)
    2 | 3 => lift(edit start, shift)
    else => {}
  }

  chains
}

test "the advice is the plain version's" {
  var rng = random.new(each(0..300))
  may_rank = each(false, true)
  runs = List.filled_by(1 + rng.below(3), _ => troubled_start(edit rng))
  parameters = List.filled_by(runs.size, i => {
    is_watched = i == runs.size / 2 or rng.chance(0.5)
    Parameter(
      "x",
      runs[i],
      is_watched,
      if may_rank and rng.chance(0.7) { :ranks } else { :moments },
    )
  })

  targets = Targets {
    max_rhat: 1.0 + 0.1 * rng.float(),
    max_spread_ratio: 1.0 + 2.0 * rng.float(),
    min_effective_size: 300.0 * rng.float(),
  }

  discard = rng.below(40)
  report = diagnose(parameters, targets, discard)
  expect report.advice == plain_advice(parameters, targets, discard)
  expect diagnose(parameters, targets, discard, 1) == report

  block_size = 2 + rng.below(60)
  in_blocks = diagnose(parameters, targets, discard, block_size)
  expect in_blocks.advice == plain_advice_in_blocks(parameters, targets, discard, block_size)
  expect in_blocks.parameters == report.parameters
}

// The size target is drawn near the second parameter's size, so that it's often only just ready.
test "also watching a parameter that's ready throughout never costs me a discard" {
  var rng = random.new(each(0..4)), tried = 0
  for _ in 0..100 {
    (count, shift) = (rng.below(200), 0.5 + 1.5 * rng.float())
    first = lifted(noise(), shift, count)
    second = walks(rng.below(1_000_000), 1 + rng.below(4), 1000, 0.5 + 0.4 * rng.float())
    both = [first, second].map(chains => Parameter("x", chains, scoring: Scoring.all[rng.below(2)]))
    size = smallest_size(diagnose(both[1..]).parameters)
    targets = Targets { max_rhat: 1.05, min_effective_size: size * (0.7 + 0.35 * rng.float()) }
    parameters = if rng.chance(0.5) { both.reversed() } else { copy both }
    advice = diagnose(parameters, targets).advice
    expect advice == plain_advice(parameters, targets, 0)

    :discard(total) = diagnose(both[..1], targets).advice else continue
    if [0, total].all(discard => diagnose(both[1..], targets, discard).advice is :stop) {
      expect advice is :discard(advised) and advised <= total
      tried += 1
    }
  }

  expect tried >= 10
}
