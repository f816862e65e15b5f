import ./samples { is_close, walk }

test "each lane gets the transform that the definition gives" {
  size = 1 << each(2..12)
  noise = walk(size, size * 2 * lanes)
  input = List.filled_by(size, i => ComplexRow {
    re: rows.load(noise, 2 * lanes * i),
    im: rows.load(noise, 2 * lanes * i + lanes),
  })

  var output = copy input
  transform = Transform.new(size)
  transform.apply(edit output)

  // The definition is slow, so large sizes are tried at a spread of frequencies.
  for frequency in 0..size by size / 32 + 1 {
    lane = frequency % lanes
    var re = 0.0, im = 0.0
    for i, row in input {
      angle = 2.0 * pi * F64(i * frequency % size) / F64(size)
      re += row.re[lane] * angle.cos() + row.im[lane] * angle.sin()
      im += row.im[lane] * angle.cos() - row.re[lane] * angle.sin()
    }

    found = output[transform.position(frequency)]
    expect is_close(found.re[lane], re) and is_close(found.im[lane], im)
  }
}
