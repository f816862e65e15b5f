// A pair of correlations that adds up to exactly 0 ends a size's sum. test/zero_pairs.stet tries
// far larger runs.

import chaincheck { Parameter, Targets, diagnose }
import ../samples { is_close, marked, zero_pair_runs }
import ./reports { outcome, report_on, scores_in, scores_of, sizes_in }

test "a short chain of 0s and 1s has the size that exact arithmetic gives" {
  found = scores_of(["011011101110100000".bytes.map(digit => F64(digit - '0'))])
  expect found.rhat.to_fixed(7) == "1.0540926" and is_close(found.spread_ratio, 1.0)
  expect found.effective_size.to_fixed(4) == "10.4516"
}

test "a pair of correlations that's exactly 0 ends the sum, whatever the units and the origin" {
  (ones, size) = each(zero_pair_runs())
  (unit, origin) = each((1.0, 0.0), (0.6, 0.1), (-3e300, 0.0), (7e-300, 0.0), (1.0, 4e15))
  chains = ones.map(chain => chain.map(draw => draw * unit + origin))
  expect is_close(scores_of(chains).effective_size, size)
}

test "a pair that's exactly 0 ends the sum in any units, when the halves end on a rare value" {
  chains = marked(each(1.0, 0.1, 0.2, 9.81, -0.1, 1e-300, 1e290))
  report = diagnose([Parameter("x", chains)], Targets { min_effective_size: 5500.0 })
  expect scores_in(report) == "1.0000252 1.2491319 5336.1558 none"
  expect report.parameters[0].verdict == :needs_draws and report.advice == :keep_sampling
}

test "by ranks, a pair of correlations that's exactly 0 ends the sum, however it rounds" {
  (chains, expected) = each(zero_pair_runs())
  found = scores_of(chains, :ranks)
  expect is_close(found.effective_size, expected)
  expect found.tail_size is some(size) and is_close(size, expected)
}

test "by ranks, a pair that's exactly 0 ends both sums when the halves end on a rare value" {
  report = report_on(marked(0.1), :ranks, Targets { min_effective_size: 5500.0 })
  expect sizes_in(report) == "5336.1558 5336.1558"
  expect outcome(report) == (:needs_draws, :keep_sampling)
}
