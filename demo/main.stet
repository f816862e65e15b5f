// Fits a normal distribution with four Metropolis chains that start far from the answer, and asks
// after each batch of draws what to do next.

import chaincheck { Diagnosis, Parameter, diagnose }
import random

const observations = [9.1, 10.4, 11.2, 8.7, 10.0, 9.6, 10.9, 9.8, 10.3, 11.5, 8.9, 10.1]
const batch = 1000

type Walker { mean: F64, log_scale: F64 }

fn Walker.log_density(self) -> F64 {
  variance = (2.0 * @log_scale).exp()
  observations.sum(x => -@log_scale - (x - @mean) * (x - @mean) / (2.0 * variance))
}

fn Walker.step(edit self, edit rng: random.Rng) {
  proposal = Walker { mean: @mean + 0.4 * rng.normal(), log_scale: @log_scale + 0.3 * rng.normal() }
  if rng.float().ln() < proposal.log_density() - @log_density() { self = proposal }
}

fn describe(found: Diagnosis) -> Text {
  scores = found.scores else return "{found.name}: {found.chains.map(chain => chain.health)}"
  agreement = "R-hat {scores.rhat.to_fixed(3)}, spread ratio {scores.spread_ratio.to_fixed(2)}"
  "{found.name}: {agreement}, worth {scores.effective_size.round()} draws ({found.verdict})"
}

fn main() {
  var rng = random.new(1), discard: Size = 0
  var walkers = [-5.0, 0.0, 20.0, 25.0].map(mean => Walker { mean, log_scale: 0.0 })
  var means = walkers.map(_ => List<F64>()), scales = walkers.map(_ => List<F64>())
  loop {
    report = diagnose([Parameter("mean", means), Parameter("scale", scales)], discard: discard)
    Console.print("{means[0].size} draws a chain, less the first {discard}: {report.advice}")
    for found in report.parameters { Console.print("  {describe(found)}") }

    match report.advice {
      :stop => return
      :discard(total) => discard = total
      :keep_sampling => for chain, edit walker in walkers {
        for _ in 0..batch {
          walker.step(edit rng)
          means[chain].push(walker.mean)
          scales[chain].push(walker.log_scale.exp())
        }
      }
    }
  }
}
