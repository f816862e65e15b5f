// Times `diagnose` by ranks. Only an optimized build gives useful times.

import chaincheck { Parameter, Targets, diagnose }
import random

type Kind = skewed | sorted | mostly_tied

fn Kind.chain(self, length: Size, edit rng: random.Rng) -> List<F64> {
  draws = List.filled_by(length, _ => rng.normal().exp())
  match self {
    :skewed => draws
    :sorted => draws.sorted_by(draw => draw)
    :mostly_tied => draws.map(draw => (draw / 5.0).floor())
  }
}

// Returns the best of three times.
fn time(chains: [List<F64>], targets: Targets) -> Text {
  runs = List.filled_by(3, _ => {
    start = Clock.monotonic()
    advice = diagnose([Parameter("x", chains, scoring: :ranks)], targets).advice
    (Clock.monotonic() - start, advice)
  })

  (best, given) = runs.sorted_by(run => run.0)[0]
  "{best} for {given}"
}

fn main() {
  var rng = random.new(1)

  // A run can't stop with this, so all five discards are tried.
  unreachable = Targets { min_effective_size: 1e9 }
  for length in [1000, 1_000_000] {
    for kind in Kind.all {
      chains = List.filled_by(4, _ => kind.chain(length, edit rng))
      Console.print("4 x {length}, {kind}: {time(chains, Targets {})}, {time(chains, unreachable)}")
    }
  }
}
