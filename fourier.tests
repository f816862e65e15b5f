import math { pi }
import ./samples { is_close, walk }

fn noise(points: Size) -> List<ComplexRow> {
  values = walk(points, 2 * points)
  List.filled_by(points / lanes, i => ComplexRow {
    re: rows.load(values, 2 * lanes * i),
    im: rows.load(values, 2 * lanes * i + lanes),
  })
}

fn point(data: [ComplexRow], at: Size) -> Complex {
  Complex { re: data[at / lanes].re[at % lanes], im: data[at / lanes].im[at % lanes] }
}

// Where a frequency ends up: its bits are reversed, and then each leaf is transposed.
fn position(frequency: Size, points: Size) -> Size {
  reversed = Int(u64(frequency).reverse_bits() >> (64 - points.trailing_zeros()))
  reversed / 64 * 64 + reversed % 8 * 8 + reversed / 8 % 8
}

fn by_definition(data: [ComplexRow], frequency: Int) -> Complex {
  points = data.size * lanes
  var re = 0.0, im = 0.0
  for i in 0..points {
    angle = 2.0 * pi * F64(i * frequency % points) / F64(points)
    re += point(data, i).re * angle.cos() + point(data, i).im * angle.sin()
    im += point(data, i).im * angle.cos() - point(data, i).re * angle.sin()
  }

  Complex { re, im }
}

fn split_top(edit data: [ComplexRow]) {
  size = data.size / 8
  for row in 0..size {
    var points = [ComplexRow {}; 8]
    for i in 0..8 { points[i] = data[i * size + row] }
    points = butterflies.split_top(points)
    for i in 0..8 { data[i * size + row] = points[i] }
  }
}

// The definition is slow, so these try a spread of frequencies or points.
test "the power is what the definition gives" {
  points = 1 << each(9..16)
  input = noise(points)
  var data = copy input, power = List.filled(input.size, [1.0; lanes])
  split_top(edit data)
  Transform.new(points).add_power(edit data, edit power)
  for frequency in 0..points by points / 32 + 1 {
    expected = by_definition(input, frequency)
    at = position(frequency, points)
    found = power[at / lanes][at % lanes]
    expect is_close(found, 1.0 + expected.re * expected.re + expected.im * expected.im)
  }
}

test "the inverse is what the definition gives" {
  points = 1 << each(9..16)
  input = noise(points)
  var data = copy input
  for frequency in 0..points {
    at = position(frequency, points)
    data[at / lanes].re[at % lanes] = point(input, frequency).re
    data[at / lanes].im[at % lanes] = point(input, frequency).im
  }

  Transform.new(points).invert(edit data)
  for at in 0..points by points / 32 + 1 {
    expected = by_definition(input, -at)
    expect is_close(point(data, at).re, expected.re) and is_close(point(data, at).im, expected.im)
  }
}

test "the squares are what the definition gives" {
  points = 1 << each(9..14)
  input = noise(points)
  var data = copy input
  var squares = List.filled(input.size, Complex { re: 1.0, im: 2.0 }.in_every_lane())
  split_top(edit data)
  Transform.new(points).add_squares(edit data, edit squares)
  for frequency in 0..points by points / 32 + 1 {
    expected = by_definition(input, frequency)
    found = point(squares, position(frequency, points))
    expect is_close(found.re, 1.0 + expected.re * expected.re - expected.im * expected.im)
    expect is_close(found.im, 2.0 + 2.0 * expected.re * expected.im)
  }
}
