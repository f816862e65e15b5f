// Scoring by ranks, and the interval and tail size that come with it.

import chaincheck { Parameter, Targets, Verdict, diagnose }
import random
import ../plain
import ../samples { cubes, cubes_with_a_narrow_chain, is_close, late_cubes, lift, lifted, walks }
import ./reports { outcome, points_in, report_on, scores_in, scores_of, verdicts_in }

fn reciprocals() -> List<List<F64>> {
  cubes().map(chain => chain.map(draw => 1.0 / (10_007.0 - draw)))
}

test "chains that mix well can stop by ranks, as they can by moments" {
  report = report_on(cubes(), :ranks)
  expect scores_in(report) == "0.9994637 1.0554539 4100.7102 3669.1060"
  expect points_in(report) == (535.0, 5053.0, 9506.0)
  expect outcome(report) == (:ready, :stop)
  expect scores_in(report_on(cubes())) == "0.9994407 1.0404411 4173.8569 none"
  expect points_in(report_on(cubes())) is none
}

test "skewed draws can stop by ranks, although their moments disagree" {
  expect outcome(report_on(reciprocals())) == (:disagrees, :keep_sampling)
  report = report_on(reciprocals(), :ranks)
  expect report.parameters[0].scores == report_on(cubes(), :ranks).parameters[0].scores
  expect points_in(report) == (1.0 / 9472.0, 1.0 / 4954.0, 1.0 / 501.0)
  expect outcome(report) == (:ready, :stop)
}

test "an unhealthy or copied parameter isn't ranked" {
  var infinite = reciprocals()
  infinite[0][999] = F64.infinity()
  copied = [0, 1, 1, 0].map(chain => cubes()[chain])
  (chains, verdict) = each((infinite, Verdict.unhealthy), (copied, Verdict.copied))
  found = report_on(chains, :ranks).parameters[0]
  expect found.verdict == verdict and found.scores is none and found.interval is none
  expect found == report_on(chains).parameters[0]
}

test "the folded R-hat catches a narrow chain that moments let through" {
  expect outcome(report_on(cubes_with_a_narrow_chain())) == (:ready, :stop)
  report = report_on(cubes_with_a_narrow_chain(), :ranks)
  expect scores_in(report) == "1.0162343 1.5689974 4070.9138 2891.5930"
  expect outcome(report) == (:disagrees, :keep_sampling)
}

test "a parameter whose lowest draws come in clumps needs draws" {
  report = report_on(
    lifted(lifted(cubes(), -2e4, count: 25, from: 475), -2e4, count: 25, from: 975),
    :ranks,
  )
  expect scores_in(report) == "0.9993495 1.0452608 622.5637 161.0865"
  expect outcome(report) == (:needs_draws, :keep_sampling)
}

test "the smaller size meets the target at its limit, and misses it just past that" {
  (chains, is_tail_smaller) = each((cubes(), true), (walks(1, 4, 1000, 0.6), false))
  found = scores_of(chains, :ranks)
  tail_size = found.tail_size else panic("the scores are by ranks")
  expect (tail_size < found.effective_size) == is_tail_smaller

  limit = min(tail_size, found.effective_size)
  expect outcome(report_on(chains, :ranks, Targets { min_effective_size: limit }))
    == (:ready, :stop)
  expect outcome(report_on(chains, :ranks, Targets { min_effective_size: limit.nextafter(1e9) }))
    == (:needs_draws, :keep_sampling)
}

test "a tail in which every half is constant still counts" {
  var chains = walks(1, 10, 40)
  lift(edit chains[3][..20], -100.0)
  found = report_on(chains, :ranks).parameters[0]
  expect found.scores?.tail_size is some(size) and is_close(size, 400.0 / 39.0)
}

test "a rare indicator's tail that's all 1s is left out" {
  sign = each(1.0, -1.0)
  report = report_on(cubes().map(chain => chain.map(draw => sign * F64(Int(draw < 300.0)))), :ranks)
  expect scores_in(report) == "0.9992396 1.2171924 4030.9671 4030.9671"
  expect points_in(report) == (0.0, 0.0, 0.0)
  expect outcome(report) == (:ready, :stop)
}

test "the folded R-hat is left out if the distances are all equal" {
  found = report_on([[0.0, 1.0, 0.0, 1.0]], :ranks).parameters[0]
  expect found.scores?.rhat.to_fixed(7) == "0.7071068" and found.verdict == :needs_draws
}

test "the folded R-hat is infinite if the distances only differ between halves" {
  pairs = each(1, 3, 501)
  chain = [[1.0, 4.0], [2.0, 3.0]].flat_map(pair => List.filled_by(2 * pairs, i => pair[i % 2]))
  found = report_on([chain], :ranks).parameters[0]
  expect found.scores?.rhat == F64.infinity() and found.verdict == :disagrees
}

test "one run may mix ranks and moments" {
  (skewed, drifting, narrow) = (reciprocals(), late_cubes(), cubes_with_a_narrow_chain())
  parameters = [
    Parameter("skewed", skewed, scoring: :ranks),
    Parameter("drifting", drifting),
    Parameter("narrow", narrow, is_watched: false, scoring: :ranks),
  ]

  before = diagnose(parameters)
  expect verdicts_in(before) == [:ready, :disagrees, :disagrees]
  expect before.advice == :discard(200)

  after = diagnose(parameters, discard: 200)
  expect verdicts_in(after) == [:ready, :ready, :disagrees]
  expect after.advice == :stop
  expect scores_in(after) == "0.9996984 1.0937827 3383.4031 2939.6420"
}

// A few short chains of whole numbers, which may be nearly all tied or hardly at all. The first may
// start in the wrong place.
fn rounded_walks(edit rng: random.Rng) -> List<List<F64>> {
  length = 4 + rng.below(if rng.chance(0.5) { 20 } else { 120 })
  var chains = walks(rng.below(1_000_000), 1 + rng.below(4), length, 1.4 * rng.float() - 0.5)
  shift = if rng.chance(0.5) { 3.0 * rng.normal() } else { 0.0 }
  lift(edit chains[0][..rng.below(length / 2)], shift)
  steps = 0.4 * F64(200).pow(rng.float())
  chains.map(chain => chain.map(draw => (draw * steps).round()))
}

test "scores by ranks are the plain version's" {
  var rng = random.new(each(0..300))
  chains = rounded_walks(edit rng)
  report = report_on(chains, :ranks)
  found = report.parameters[0]
  expect (found.scores is none)
    == (chains.any(chain => plain.is_frozen(chain)) or plain.first_copies(chains) is not none)
  scores = found.scores else return

  bulk = plain.unpooled(plain.normal_scores(plain.pooled(chains)), chains.size)
  rhat = max(plain.rhat(bulk), plain.folded_rhat(chains) else 0.0)
  expect if rhat.is_finite() { is_close(scores.rhat, rhat) } else { scores.rhat == rhat }
  expect is_close(scores.spread_ratio, plain.spread_ratio(bulk))
  expect is_close(scores.effective_size, plain.effective_size(bulk))
  expect scores.tail_size is some(size) and is_close(size, plain.tail_size(chains))
  expect points_in(report) == plain.points(plain.pooled(chains))
}

// Each of these keeps the order and the ties of small whole numbers.
type Stretch = skewed | huge | tiny | crowded

fn Stretch.of(self, draw: F64) -> F64 {
  match self {
    :skewed => F64(1.3).pow(draw)
    :huge => draw * 1e305
    :tiny => draw * 5e-324
    :crowded => 1.0 + draw * F64.epsilon()
  }
}

test "only the order of the finite draws matters" {
  var rng = random.new(each(0..200))
  var chains = rounded_walks(edit rng)
  if rng.chance(0.2) { chains[0][0] = F64.nan() }
  targets = Targets { max_rhat: 1.0 + 0.2 * rng.float(), min_effective_size: 100.0 * rng.float() }
  expected = report_on(chains, :ranks, targets)
  for stretch in Stretch.all {
    report = report_on(chains.map(chain => chain.map(draw => stretch.of(draw))), :ranks, targets)
    expect report.parameters[0].scores == expected.parameters[0].scores
    expect outcome(report) == outcome(expected)
  }
}
