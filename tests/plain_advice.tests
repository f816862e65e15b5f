// A slow and obvious version of the advice. It reads a whole report for each cut, and so shares
// nothing with the package's search.

import chaincheck { Advice, Diagnosis, Parameter, Targets, diagnose }

// The rules in README.md and NOTES.md.
pub fn without_blocks(parameters: [Parameter], targets: Targets, discard: Size) -> Advice {
  before = watched(parameters, targets, discard)
  if before.all(found => found.verdict is :ready) { return :stop }
  needs_gain = before.all(found => {
    found.scores is some(scores) and scores.spread_ratio <= targets.max_spread_ratio
  })

  kept = max(parameters[0].chains[0].size - discard, 0)
  for tenths in 1..=5 {
    total = discard + kept * tenths / 10
    after = watched(parameters, targets, total)
    if not after.all(found => found.verdict is :ready | :needs_draws) { continue }
    if not needs_gain { return :discard(total) }
    var unexcused = List<Diagnosis>()
    for i, found in after {
      if not (before[i].verdict is :ready and found.verdict is :ready) { unexcused.push(found) }
    }

    if smallest_size(unexcused) >= 1.25 * smallest_size(before) { return :discard(total) }
  }

  :keep_sampling
}

// The advice without blocks is rounded up, unless that would break NOTES.md's "Safe discards".
pub fn in_blocks(
  parameters: [Parameter],
  targets: Targets,
  discard: Size,
  block_size: Int,
) -> Advice {
  advice = without_blocks(parameters, targets, discard)
  :discard(chosen) = advice else return advice
  var total = 0
  while total < chosen { total += block_size }
  is_over_half = 2 * (total - discard) > parameters[0].chains[0].size - discard
  agree = watched(parameters, targets, total).all(found => found.verdict is :ready | :needs_draws)
  if agree and not is_over_half { :discard(total) } else { :keep_sampling }
}

fn watched(parameters: [Parameter], targets: Targets, discard: Size) -> List<Diagnosis> {
  diagnose(parameters, targets, discard).parameters.filter(found => found.is_watched)
}

pub fn smallest_size(diagnoses: [Diagnosis]) -> F64 {
  sizes = diagnoses.filter_map(found => found.scores?.effective_size)
    + diagnoses.filter_map(found => found.scores?.tail_size)
  sizes.sorted_by(size => size)[0]
}
