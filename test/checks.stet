// What the scripts here share. `stet test --scripts` runs each as a development build, which isn't
// optimized, and takes about ten times as long as one from `stet build`.

import chaincheck { Diagnosis, Parameter, Scores, Scoring }

pub data Wrong { what: Text }

pub fn check(holds: Bool, what: Str) {
  if not holds { fail Wrong { what } }
}

// The tolerance is a fraction of what's expected.
pub fn check_close(actual: F64, expected: F64, tolerance: F64, what: Str) {
  check((actual / expected - 1.0).abs() < tolerance, "{what}: {actual}, not {expected}")
}

pub fn scores_in(found: Diagnosis) -> Scores {
  found.scores else fail Wrong { what: "{found.name}: no scores, as it's {found.verdict}" }
}

// A parameter whose chains have this length, and lie one after another in one buffer.
pub fn from_buffer(
  name: Str,
  draws: [F64],
  length: Size,
  scoring: Scoring = :moments,
) -> Parameter {
  require length > 0

  Parameter { name, chains: draws.chunks(length).list(), scoring }
}
