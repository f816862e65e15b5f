// Sums of lagged products for many lags at once. They're the inverse transform of the power
// spectrum.
//
// Only their total over all halves is needed. So a chain's two halves go through one transform, as
// its real and imaginary parts, and all the spectra are added before one inverse transform.
//
// Long halves are cut into blocks that fit in a cache, with no padding. A block's transform then
// pairs its last draws with its own first ones, where it should have the next block's. Those seams
// are mended afterward, and only for the lags that turn out to be needed.

part proofs/spectrum

import parallel
import ./butterflies { ComplexRow, Eight }
import ./centered { Centered, are_halves }
import ./fourier { Points, Transform, min_points }
import ./jobs { Job }
import ./plain_sums { Walk }
import ./rows { Row, eight_of, lanes }
import ./tally { Running, Tally, block, stream_rows, streams }

// No slice has more than 2^48 draws, and a transform for every lag has twice as many points.
pub const max_points = 1 << 49

// The halves' total of products at each lag. Those from `exact` on are off by the seams.
pub type Products {
  pub readonly points: Points,
  pub readonly sums: List<F64>,
  pub readonly exact: Size,
}
  claim 1 <= @exact <= @sums.size <= @points / 2 and @points <= max_points

// The smallest transform that holds this many draws.
pub fn points_for(draws: Size) -> Points {
  require draws <= max_points
  claim draws <= result <= max_points
  claim result == min_points or result < 2 * draws

  max(min_points, 1 << max(draws - 1, 0).bit_width())
}

// Has sums for up to half as many lags as a block has points.
internal fn Products.new(halves: [Centered], points: Points) -> Products {
  proved require are_halves(halves), halves[0].draws.size > 0, points <= max_points
  spec size = halves[0].draws.size
  claim result.sums.size <= size
  claim if points >= 2 * size { result.exact == size }

  length = halves[0].draws.size
  transform = Transform.new(points)
  blocks = jobs.list(halves.size / 2, length.ceil_div(points), points)
  runs = jobs.in_parts(blocks, points)
  parts = parallel.filled_by(runs.size, i => power_of(halves, runs[i], transform))
  Products.from_power(parts, transform, length)
}

fn power_of(halves: [Centered], blocks: [Job], transform: Transform) -> List<Row> {
  proved require are_halves(halves), are_within(blocks, halves)
  claim result.size * lanes == transform.points

  var data = List.filled(transform.points / lanes, ComplexRow {})
  var power = List.filled(data.size, rows.zeros)
  for job in blocks {
    load(halves[2 * job.source], halves[2 * job.source + 1], job.start, edit data)
    transform.add_power(edit data, edit power)
  }

  power
}

// Has blocks of the tally's size, and tallies each half as it loads it.
internal fn Products.with_tallies(halves: [Centered]) -> (Products, List<Tally>) {
  proved require are_halves(halves), halves[0].draws.size > 2 * block
  claim result.0.sums.size <= halves[0].draws.size
  claim tally.cover_halves(result.1, halves)

  length = halves[0].draws.size
  count = length.ceil_div(block)
  transform = Transform.new(block)
  blocks = jobs.list(halves.size / 2, count, block)
  runs = jobs.in_parts(blocks, block)
  parts = parallel.filled_by(runs.size, i => power_and_tallies(halves, runs[i], transform))

  var powers = List<List<Row>>(), of_blocks = List<(Tally, Tally)>()
  for i, (power, found) in take parts {
    invariant cover_blocks(of_blocks, halves, runs[..i].flat_map(run => run))

    powers.push(power)
    of_blocks.extend(found)
  }

  var tallies = List<Tally>()
  for chain in 0..halves.size / 2 {
    (first, second) = (halves[2 * chain], halves[2 * chain + 1])
    of_chain = of_blocks[chain * count..][..count]
    prove every i in 0..count {
      blocks[chain * count + i].source == chain and blocks[chain * count + i].start == i * block
    }

    prove every i, both in of_chain { both.1.is_of_block(second, i * block) }
    tallies.push(tally.total(of_chain.map(both => both.0), proof_only(first)))
    tallies.push(tally.total(of_chain.map(both => both.1), proof_only(second)))
  }

  (Products.from_power(powers, transform, length), tallies)
}

// Each block gets a tally for its chain's first half, and one for the second.
fn power_and_tallies(
  halves: [Centered],
  blocks: [Job],
  transform: Transform,
) -> (List<Row>, List<(Tally, Tally)>) {
  proved require are_halves(halves), are_within(blocks, halves), transform.points == block
  claim result.0.size * lanes == block
  claim cover_blocks(result.1, halves, blocks)

  var data = List.filled(block / lanes, ComplexRow {}), power = List.filled(data.size, rows.zeros)
  var tallies = List<(Tally, Tally)>()
  for done, job in blocks {
    invariant cover_blocks(tallies, halves, blocks[..done])

    (first, second) = (halves[2 * job.source], halves[2 * job.source + 1])
    if tally.is_whole_block(first, job.start) {
      tallies.push(load_and_tally(first, second, job.start, edit data))
    } else {
      tallies.push((tally.of_rest(first, job.start), tally.of_rest(second, job.start)))
      load(first, second, job.start, edit data)
    }

    transform.add_power(edit data, edit power)
  }

  (power, tallies)
}

// Each job starts within a chain's halves.
spec fn are_within(blocks: [Job], halves: [Centered]) -> Bool {
  every job in blocks {
    2 * job.source + 1 < halves.size and job.start < halves[0].draws.size and job.start % lanes == 0
  }
}

spec fn cover_blocks(tallies: [(Tally, Tally)], halves: [Centered], blocks: [Job]) -> Bool {
  tallies.size == blocks.size and every i, job in blocks {
    2 * job.source + 1 < halves.size
      and tallies[i].0.is_of_block(halves[2 * job.source], job.start)
      and tallies[i].1.is_of_block(halves[2 * job.source + 1], job.start)
  }
}

fn Products.from_power(parts: [List<Row>], transform: Transform, length: Size) -> Products {
  proved require length > 0, transform.points <= max_points
  proved require parts.size > 0, every part in parts { part.size * lanes == transform.points }
  claim result.sums.size <= length
  claim if transform.points >= 2 * length { result.exact == length }

  points = transform.points
  var data = total_power(parts)
  transform.invert(edit data)
  sums = unpack(data, min(length, points / 2), 1.0 / F64(points), row => row.re)

  // Lags that reach only into a lone block's padding don't wrap round.
  Products { points, sums, exact: (points - length + 1).clamp(1, sums.size) }
}

// Makes at least this many lags exact.
internal fn Products.mend(edit self, halves: [Centered], lags: Size) {
  require lags <= @sums.size
  proved require are_halves(halves)
  claim @exact >= lags and @sums.size == old @sums.size

  if lags <= @exact { return }
  points = points_for(2 * lags)
  seams = seam_products(halves, @points, points)
  end = min(points / 2, @sums.size)
  for lag in @exact..end { @sums[lag] += seams[lag - 1] }
  @exact = end
}

// What each lag from 1 on lacks. At a seam, that's the convolution of the block's last draws,
// backward, with the next block's first draws less its own. With those as the real and imaginary
// parts of a sequence, it's half the imaginary part of that sequence's convolution with itself.
fn seam_products(halves: [Centered], spacing: Points, points: Points) -> List<F64> {
  proved require are_halves(halves), points / 2 <= spacing <= max_points
  claim result.size == points / 2

  reach = points / 2
  transform = Transform.new(points)
  seams = jobs.list(halves.size, (halves[0].draws.size + reach - 1) / spacing, spacing)
  runs = jobs.in_parts(seams, points)
  parts = parallel.filled_by(runs.size, i => squares_of(halves, runs[i], spacing, transform))
  var data = total_squares(parts)
  transform.invert(edit data)
  unpack(data, reach, 0.5 / F64(points), row => row.im)
}

fn squares_of(
  halves: [Centered],
  seams: [Job],
  spacing: Size,
  transform: Transform,
) -> List<ComplexRow> {
  proved require transform.points / 2 <= spacing <= max_points
  proved require every job in seams { job.source < halves.size and job.start <= 2 * max_points }
  claim result.size * lanes == transform.points

  var data = List.filled(transform.points / lanes, ComplexRow {})
  var squares = List.filled(data.size, ComplexRow {})
  for job in seams {
    load_seam(halves[job.source], job.start, spacing, edit data)
    transform.add_squares(edit data, edit squares)
  }

  squares
}

// Each of the loaders also does the transform's top split, which saves it a pass over the data.
simd fn load(first: Centered, second: Centered, start: Size, edit data: [ComplexRow]) {
  require first.draws.size == second.draws.size
  proved require start % lanes == 0
  claim has_block(data, first, second, start, data.size / 8)

  end = first.draws.size / lanes * lanes
  last = ComplexRow { re: first.padded_row(end), im: second.padded_row(end) }
  size = data.size / 8
  for row in 0..size {
    // Each pass fills one column, and leaves the earlier ones alone.
    invariant has_block(data, first, second, start, row)

    var points = [ComplexRow {}; 8]
    for i in 0..8 {
      at = start + (i * size + row) * lanes
      if at + lanes <= end {
        points[i] = ComplexRow { re: first.row(at), im: second.row(at) }
      } else if at == end {
        points[i] = last
      }
    }

    proof is_block_column(points, first, second, start, size, row)
    store(edit data, row, points)
  }
}

// Takes one row from each eighth of the data, and stores their top split in the same places.
inline fn store(edit data: [ComplexRow], row: Size, points: Eight) {
  require row < data.size / 8
  claim is_split_of(column(data, row), points)
  claim every other in 0..data.size / 8 {
    other == row or identical(column(data, other), column(old data, other))
  }

  split = butterflies.split_top(points)
  for i in 0..8 { data[i * (data.size / 8) + row] = split[i] }
}

simd fn load_and_tally(
  first: Centered,
  second: Centered,
  start: Size,
  edit data: [ComplexRow],
) -> (Tally, Tally) {
  require start + block < first.draws.size, start + block < second.draws.size
  require data.size == block / lanes
  claim has_block(data, first, second, start, stream_rows)
  claim result.0.is_of_block(first, start) and result.1.is_of_block(second, start)

  spec walk = Walk.streamed(start)
  var of_first = Running.new(), of_second = Running.new()
  for row in 0..stream_rows {
    invariant has_block(data, first, second, start, row)
    invariant of_first.covers_streams(first.draws, start, row)
    invariant of_second.covers_streams(second.draws, start, row)
    invariant of_first.has_walked(first, walk, row * streams)
    invariant of_second.has_walked(second, walk, row * streams)

    re = of_first.add_streams(first, start, row)
    im = of_second.add_streams(second, start, row)
    var points = [ComplexRow {}; streams]
    for stream in 0..streams {
      points[stream] = ComplexRow { re: re[stream], im: im[stream] }
    }

    proof is_block_column(points, first, second, start, stream_rows, row)
    store(edit data, row, points)
  }

  proof tally.streams_fill_block(of_first, first.draws, start)
  proof tally.streams_fill_block(of_second, second.draws, start)
  (of_first.finish(), of_second.finish())
}

// The second half of a seam's points are zeros. Only a seam near the end needs padded rows.
simd fn load_seam(half: Centered, start: Size, spacing: Size, edit data: [ComplexRow]) {
  require data.size / 2 * lanes <= spacing <= max_points, start <= 2 * max_points
  claim has_seam(data, half, start, spacing, data.size / 8)

  if start + spacing + data.size / 2 * lanes <= half.draws.size {
    split_seam(half, start, spacing, edit data, is_padded: false)
  } else {
    split_seam(half, start, spacing, edit data, is_padded: true)
  }
}

inline fn split_seam(
  half: Centered,
  start: Size,
  spacing: Size,
  edit data: [ComplexRow],
  is_padded: Bool,
) {
  claim has_seam(data, half, start, spacing, data.size / 8)

  (size, seam) = (data.size / 8, start + spacing)
  for row in 0..size {
    invariant has_seam(data, half, start, spacing, row)

    var points = [ComplexRow {}; 8]
    for i in 0..4 {
      invariant every j in 0..i {
        identical(points[j], seam_row(half, start, spacing, (j * size + row) * lanes))
      }

      invariant every j in i..8 { identical(points[j], ComplexRow {}) }

      at = (i * size + row) * lanes
      half.draws.prefetch(seam + spacing - lanes - at)
      half.draws.prefetch(seam + spacing + at)
      points[i] = ComplexRow {
        re: rows.reversed(row_at(half, seam - lanes - at, is_padded)),
        im: rows.difference(
          row_at(half, seam + at, is_padded),
          row_at(half, start + at, is_padded),
        ),
      }
    }

    prove identical(points, seam_column(half, start, spacing, size, row))
    store(edit data, row, points)
  }
}

inline fn row_at(half: Centered, at: Size, is_padded: Bool) -> Row {
  claim half.has_row(at, result)

  if is_padded { half.padded_row(at) } else { half.row(at) }
}

simd fn total_power(parts: [List<Row>]) -> List<ComplexRow> {
  proved require parts.size > 0, every part in parts { part.size == parts[0].size }
  claim result.size == parts[0].size

  List.filled_by(parts[0].size, i => {
    var total = rows.zeros
    for part in parts { total = rows.sum(total, part[i]) }
    ComplexRow { re: total }
  })
}

simd fn total_squares(take parts: List<List<ComplexRow>>) -> List<ComplexRow> {
  proved require parts.size > 0, every part in parts { part.size == parts[0].size }
  claim result.size == (old parts)[0].size

  var total = parts.remove(0)
  for part in parts {
    for i, row in part {
      total[i] = ComplexRow { re: rows.sum(total[i].re, row.re), im: rows.sum(total[i].im, row.im) }
    }
  }

  total
}

simd fn unpack(
  data: [ComplexRow],
  count: Size,
  scale: F64,
  part: fn(ComplexRow) -> Row,
) -> List<F64> {
  require count <= data.size * lanes
  claim result.size == count

  var values = List.filled(count.round_up(lanes), 0.0)
  for i in 0..values.size / lanes {
    row = part(data[i])
    for k in 0..lanes { values[i * lanes + k] = row[k] * scale }
  }

  values.truncate(count)
  values
}
