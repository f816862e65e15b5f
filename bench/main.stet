// Times `diagnose` on runs of several shapes. Only an optimized build gives useful times.

import chaincheck { Parameter, diagnose }
import random
import extra/timing

data Shape {
  name: Str,
  parameters: Size = 1,
  chains: Size = 4,
  length: Size,
  correlation: F64 = 0.5,
  // How far apart the last parameter's chains are. Chains that never meet need every lag.
  gap: F64 = 0.0,
  // What's added to each chain's last draw. A wild one makes the package read the chain again.
  last: F64 = 0.0,
  // This makes an indicator, which is 1 when the walk is above it and otherwise 0.
  threshold: F64? = none,
}

fn chains_of(shape: Shape, parameter: Size, edit rng: random.Rng) -> List<List<F64>> {
  gap = if parameter == shape.parameters - 1 { shape.gap } else { 0.0 }
  step = (1.0 - shape.correlation * shape.correlation).sqrt()
  List.filled_by(shape.chains, chain => {
    var position = rng.normal()
    List.filled_by(shape.length, i => {
      position = shape.correlation * position + step * rng.normal()
      if shape.threshold is some(threshold) { return F64(Int(position > threshold)) }
      position + gap * F64(chain) + if i == shape.length - 1 { shape.last } else { 0.0 }
    })
  })
}

fn main() {
  shapes = [
    Shape { name: "4 x 10", length: 10 },
    Shape { name: "4 x 1,000, mixing well", length: 1000 },
    Shape { name: "4 x 1,000, never meeting", length: 1000, gap: 5.0 },
    Shape { name: "4 x 1,000, ending wildly", length: 1000, last: 30.0 },
    Shape { name: "4 x 1,000, 1,000 parameters", parameters: 1000, length: 1000 },
    Shape { name: "the same, with one that's apart", parameters: 1000, length: 1000, gap: 5.0 },
    Shape { name: "4 x 1,000,000, mixing well", length: 1_000_000 },
    Shape { name: "4 x 1,000,000, mixing slowly", length: 1_000_000, correlation: 0.95 },
    Shape { name: "4 x 1,000,000, never meeting", length: 1_000_000, gap: 5.0 },
    Shape { name: "4 x 1,000,000, ending wildly", length: 1_000_000, last: 30.0 },
    Shape { name: "4 x 1,000,000, a rare indicator", length: 1_000_000, threshold: 3.5 },
    Shape { name: "4,000 x 200, mixing well", chains: 4000, length: 200, correlation: 0.0 },
    Shape { name: "4,000 x 200, an indicator", chains: 4000, length: 200, threshold: 0.0 },
    Shape { name: "4,000 x 2,000, a rare indicator", chains: 4000, length: 2000, threshold: 1.5 },
  ]

  var rng = random.new(1)
  runs = shapes.map(shape => List.filled_by(shape.parameters, i => chains_of(shape, i, edit rng)))
  report = timing.run(timing.Options { rounds: 20 }, (edit bench) => {
    for i, shape in shapes {
      parameters = runs[i].map(chains => Parameter("x", chains))
      bench.time(shape.name, timing.inputs([0]), discard => {
        diagnose(parameters, discard: discard).advice
      })
    }
  })

  Console.print(report.text())
}
