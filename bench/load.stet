// Times the asking in two samplers that want advice on all their draws after each batch.
// Its argument is the number of rounds. It prints the advice, and logs the times.

import chaincheck { Parameter, diagnose }
import random

const batches = 20

// In standard deviations from the answer.
const starts = [-20.0, -10.0, 10.0, 20.0]

// How often a Metropolis parameter repeats its draw.
const rejection_rate = 0.7

// One parameter's chains. Each draw repeats the last, or else is pulled toward it.
type Sampler { rng: random.Rng, repeat_chance: F64, pull: F64, chains: List<List<F64>> }

// Neighboring draws have this correlation, or the repeat chance if that's more.
fn Sampler.new(seed: Int, correlation: F64, repeat_chance: F64) -> Sampler {
  Sampler {
    rng: random.new(seed),
    repeat_chance,
    pull: max(correlation - repeat_chance, 0.0) / (1.0 - repeat_chance),
    chains: starts.map(_ => List<F64>()),
  }
}

fn Sampler.add_batch(edit self, count: Size) {
  step = (1.0 - @pull * @pull).sqrt()
  for i, edit chain in @chains {
    var position = chain.last() else starts[i]
    for _ in 0..count {
      if not @rng.chance(@repeat_chance) { position = @pull * position + step * @rng.normal() }
      chain.push(position)
    }
  }
}

fn wide_model(seed: Int) -> List<Sampler> {
  List.filled_by(2000, i => {
    Sampler(seed + i, 0.99 * F64(i) / 1999.0, if i % 3 == 0 { rejection_rate } else { 0.0 })
  })
}

fn long_model(seed: Int) -> List<Sampler> {
  List.filled_by(10, i => Sampler(seed + i, 1.0 - 0.1 * F64(0.01).pow(F64(i) / 9.0), 0.0))
}

// Returns the time that was spent asking.
fn run(name: Str, take model: List<Sampler>, length: Size) -> Duration {
  var samplers = model, discard: Size = 0, asking = 0s
  for batch in 1..=batches {
    samplers.parallel_each((_, edit sampler) => sampler.add_batch(length / batches))

    start = Clock.monotonic()
    report = diagnose(samplers.map(sampler => Parameter("x", sampler.chains)), discard: discard)
    asking += Clock.monotonic() - start

    if report.advice is :discard(total) { discard = total }
    size = report.parameters.sum(found => found.scores?.effective_size else 0.0)
    Console.print("{name}, batch {batch}: {report.advice}, worth {size.to_fixed(3)} in all")
  }

  asking
}

fn main() {
  rounds = Env.args().first()?.to_int() else 5
  var wide = 0s, long = 0s
  for round in 0..rounds {
    wide += run("wide", wide_model(10_000 * round), 10_000)
    long += run("long", long_model(10_000 * round + 5000), 2_000_000)
  }

  Log.line("{rounds} rounds of asking: {wide.ms()} ms wide and {long.ms()} ms long")
}
