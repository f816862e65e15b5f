// Slow and obvious versions of what the package computes. They call none of its code.

pub fn repeats(draws: [F64]) -> Int {
  var total = 0, previous: F64? = none
  for draw in draws {
    if previous is some(value) and value == draw { total += 1 }
    previous = draw
  }

  total
}

pub fn nonfinite(draws: [F64]) -> Int {
  draws.count(draw => draw.is_nan() or draw.abs() == F64.infinity())
}

pub fn mean(draws: [F64]) -> F64 {
  var total = 0.0
  for draw in draws { total += draw }
  total / F64(draws.size)
}

pub fn variance(draws: [F64]) -> F64 {
  center = mean(draws)
  var total = 0.0
  for draw in draws { total += (draw - center) * (draw - center) }
  total / F64(draws.size - 1)
}
