// Helpers that ask for a report, and read it.

import chaincheck {
  Advice, BlockSize, Parameter, Report, Scores, Scoring, Targets, Verdict, diagnose,
}

// Any scores at all meet these.
pub const loosest = Targets {
  max_rhat: F64.infinity(),
  max_spread_ratio: F64.infinity(),
  min_effective_size: 0.0,
}

// The report on a run of one parameter.
pub fn report_on(
  chains: [List<F64>],
  scoring: Scoring = :moments,
  targets: Targets = Targets {},
  discard: Size = 0,
  block_size: BlockSize = 1,
) -> Report {
  diagnose([Parameter("x", chains, scoring: scoring)], targets, discard, block_size)
}

pub fn scores_of(chains: [List<F64>], scoring: Scoring = :moments) -> Scores {
  report_on(chains, scoring).parameters[0].scores else panic("the chains are healthy")
}

// The first parameter's verdict, and the advice.
pub fn outcome(report: Report) -> (Verdict, Advice) {
  (report.parameters[0].verdict, report.advice)
}

pub fn verdicts_in(report: Report) -> List<Verdict> {
  report.parameters.map(found => found.verdict)
}

// A parameter's R-hat, spread ratio, effective size and tail size, rounded.
pub fn scores_in(report: Report, parameter: Size = 0) -> Text {
  found = report.parameters[parameter].scores else return "none"
  "{found.rhat.to_fixed(7)} {found.spread_ratio.to_fixed(7)} {sizes_in(report, parameter)}"
}

// Just the two sizes.
pub fn sizes_in(report: Report, parameter: Size = 0, places: Size = 4) -> Text {
  found = report.parameters[parameter].scores else return "none"
  "{found.effective_size.to_fixed(places)} {found.tail_size?.to_fixed(places) else "none"}"
}

// The first parameter's low point, median and high point.
pub fn points_in(report: Report) -> (F64, F64, F64)? {
  report.parameters[0].interval.map(found => (found.low, found.median, found.high))
}
