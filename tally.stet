// Gets a half's repeats and moments from one pass over it, around a guess at its mean. The kernels
// for lagged products can make that pass as they go. If the guess was poor, or a draw isn't finite,
// the totals show it, and counts.stet and moments.stet do the job in several passes.

part proofs/tally

import parallel
import ./centered { Centered }
import ./counts { repeats_in }
import ./moments { Moments }
import ./plain_sums { Totals, Walk, block_totals, half_totals, lane_totals, rest_totals }
import ./rows { Row, lanes }

// A half that's longer than two blocks is read a block at a time, in eight streams, which is how
// the Fourier transform wants it. A block's transform and its power take 768 KB, which fits in a
// cache. Every kernel adds in the same order, so they all round alike.
pub const block = 32_768
pub const streams = 8
pub const stream_rows = block / streams / lanes

pub fn is_long(length: Size) -> Bool { length > 2 * block }

// How far ahead a kernel asks for draws from memory, if it reads one stream and if it reads eight.
pub const lookahead = 512
const stream_lookahead = 32

// The variance is a difference that's smaller than the sum of squares, by more as the guess gets
// worse. This allows a guess within about six standard deviations, which costs five bits.
const max_cancellation = 32.0

// A sum of squares within this range has lost nothing to underflow, and its transform won't
// overflow.
const min_squares = F64(1).ldexp(-800)
const max_squares = F64(1).ldexp(800)

// Centers a half on its last draw, which is the furthest from where the chain started.
pub fn guess(draws: [F64]) -> Centered {
  claim identical(result.draws, draws)

  last = draws.last() else 0.0
  scale = moments.scale_for(rough_exponent(last))
  Centered { draws, scale, center: last * scale }
}

// This is coarse, so that a parameter's halves nearly always share their units.
fn rough_exponent(draw: F64) -> Int { (draw.frexp().1 / 256 * 256).clamp(-1000, 1000) }

// Totals over some deviations.
pub data Tally { sum: F64 = 0.0, squares: F64 = 0.0, repeats: Size = 0 }

// The tally has exactly the repeats of the draws in from..to, and shows if one of them isn't
// finite.
pub spec fn Tally.covers(self, draws: [F64], from: Int, to: Int) -> Bool {
  @repeats == repeats_in(draws, from, to)
    and if @sum.is_finite() { are_finite(draws, from, to) } else { true }
}

pub spec fn Tally.has(self, totals: Totals) -> Bool { totals.are(@sum, @squares) }

pub spec fn Tally.is_of_block(self, half: Centered, start: Int) -> Bool {
  @covers(half.draws, start, start + block) and @has(block_totals(half, start))
}

pub spec fn Tally.is_of(self, half: Centered) -> Bool {
  @covers(half.draws, 0, half.draws.size) and @has(half_totals(half))
}

// Each half has its own tally.
pub spec fn cover_halves(tallies: [Tally], halves: [Centered]) -> Bool {
  tallies.size == halves.size and every i, half in halves { tallies[i].is_of(half) }
}

pub spec fn are_finite(draws: [F64], from: Int, to: Int) -> Bool {
  every i in max(from, 0)..min(to, draws.size) { draws[i].is_finite() }
}

// What's known of a half whose draws are all finite.
pub data Reading { repeats: Size, moments: Moments }

pub spec fn is_reading_of(reading: Reading?, draws: [F64]) -> Bool {
  if reading is some(found) {
    found.repeats == counts.plain_repeats(draws, draws.size)
      and every draw in draws { draw.is_finite() }
  } else {
    true
  }
}

// Returns none if a draw isn't finite, or the totals for this guess can't be trusted.
pub fn Tally.reading(self, half: Centered) -> Reading? {
  claim if @covers(half.draws, 0, half.draws.size) { is_reading_of(result, half.draws) }

  if half.draws.size < 2 or not @sum.is_finite() { return none }
  size = F64(half.draws.size)
  offset = @sum / size
  spread = @squares - @sum * offset
  is_constant = @squares == 0.0 and @repeats == half.draws.size - 1
  is_accurate = min_squares <= @squares <= max_squares and @squares <= max_cancellation * spread
  if not (is_constant or is_accurate) { return none }

  exponent = rough_exponent(half.draws[half.draws.size - 1])
  scaled_variance = spread / (size - 1.0)
  Reading {
    repeats: @repeats,
    moments: Moments { exponent, center: half.center, offset, scaled_variance },
  }
}

// Adds up the tallies of a half's blocks. Only the claims read the half.
internal fn total(parts: [Tally], half: ProofOnly<Centered>) -> Tally {
  proved require 2 * block < half.draws.size <= 1 << 48,
    parts.size == half.draws.size.ceil_div(block)
  proved require every i, part in parts { part.is_of_block(half, i * block) }
  claim result.is_of(half)

  var found = Tally {}
  for i, part in parts {
    invariant found.covers(half.draws, 0, i * block)

    found.sum += part.sum
    found.squares += part.squares
    found.repeats += part.repeats
  }

  found
}

// A tally that a kernel keeps in registers.
pub type Running {
  pub readonly sums: Row = rows.zeros,
  pub readonly squares: Row = rows.zeros,
  pub readonly repeats: Size = 0,
}

pub spec fn Running.is_finite(self) -> Bool {
  every k in 0..lanes { @sums[k].is_finite() }
}

// It has added the rows of this many steps of the walk.
pub spec fn Running.has_walked(self, half: Centered, walk: Walk, steps: Int) -> Bool {
  every k in 0..lanes {
    identical(@sums[k], lane_totals(half, walk, steps, k).sum)
      and identical(@squares[k], lane_totals(half, walk, steps, k).squares)
  }
}

pub inline fn Running.new() -> Running { Running {} }

pub inline fn Running.add(edit self, deviations: Row) {
  claim @repeats == old @repeats
  claim every k in 0..lanes {
    identical(@sums[k], (old @sums)[k] + deviations[k])
      and identical(@squares[k], deviations[k].mul_add(deviations[k], (old @squares)[k]))
  }

  claim if @is_finite() {
    (old self).is_finite() and every k in 0..lanes { deviations[k].is_finite() }
  }

  @sums = rows.sum(@sums, deviations)
  @squares = rows.mul_add(deviations, deviations, @squares)
}

// Counts the draws in this row that the next one repeats.
pub inline fn Running.add_repeats(edit self, draws: [F64], at: Size) {
  require at + lanes < draws.size
  claim @repeats == old @repeats + repeats_in(draws, at, at + lanes)
  claim identical(@sums, old @sums) and identical(@squares, old @squares)

  var found: u8 = 0
  for k in 0..lanes {
    found |= if draws[at + k] == draws[at + k + 1] { u8(1) << k } else { 0 }
  }

  @repeats += found.count_ones()
}

spec fn row_start(start: Int, stream: Int, row: Int) -> Int {
  start + (stream * stream_rows + row) * lanes
}

// The repeats in the first few rows of each of a block's streams.
pub spec fn repeats_in_streams(draws: [F64], start: Int, row_count: Int) -> Int {
  range_list(0, streams).sum(
    stream => repeats_in(draws, row_start(start, stream, 0), row_start(start, stream, row_count))
  )
}

pub spec fn Running.covers_streams(self, draws: [F64], start: Int, row_count: Int) -> Bool {
  @repeats == repeats_in_streams(draws, start, row_count)
    and if @is_finite() {
      every stream in 0..streams {
        are_finite(draws, row_start(start, stream, 0), row_start(start, stream, row_count))
      }
    } else {
      true
    }
}

// Adds and counts one row of each of a block's streams, and returns their deviations.
internal inline fn Running.add_streams(
  edit self,
  half: Centered,
  start: Size,
  row: Size,
) -> [Row; streams] {
  require start + block < half.draws.size, row < stream_rows
  spec walk = Walk.streamed(start)
  proved require @has_walked(half, walk, row * streams)
  claim @has_walked(half, walk, (row + 1) * streams)
  claim every stream in 0..streams { half.has_row(row_start(start, stream, row), result[stream]) }
  claim @repeats - repeats_in_streams(half.draws, start, row + 1)
    == old @repeats - repeats_in_streams(half.draws, start, row)
  claim if @is_finite() {
    (old self).is_finite() and every stream in 0..streams {
      are_finite(half.draws, row_start(start, stream, row), row_start(start, stream, row + 1))
    }
  }

  var found = [rows.zeros; streams]
  for stream in 0..streams {
    invariant @has_walked(half, walk, row * streams + stream)

    at = start + (stream * stream_rows + row) * lanes
    half.draws.prefetch(at + stream_lookahead)
    found[stream] = half.row(at)
    @add(found[stream])
    @add_repeats(half.draws, at)
  }

  found
}

// Adds the repeats that weren't counted by rows.
internal inline fn Running.finish(self, other_repeats: Size = 0) -> Tally {
  proved require @repeats + other_repeats <= 1 << 48
  claim result.repeats == @repeats + other_repeats
  claim identical(result.sum, plain_sums.across_lanes(k => @sums[k]))
  claim identical(result.squares, plain_sums.across_lanes(k => @squares[k]))
  claim if result.sum.is_finite() { @is_finite() }

  Tally { sum: rows.total(@sums), squares: rows.total(@squares), repeats: @repeats + other_repeats }
}

// Reads a half by itself.
pub fn read(draws: [F64]) -> Reading? {
  claim is_reading_of(result, draws)

  half = guess(draws)
  of_half(half).reading(half)
}

fn of_half(half: Centered) -> Tally {
  claim result.is_of(half)

  if not is_long(half.draws.size) { return of_rest(half, 0) }
  blocks = parallel.filled_by(half.draws.size.ceil_div(block), i => {
    if is_whole_block(half, i * block) {
      of_block(half, i * block)
    } else {
      of_rest(half, i * block)
    }
  })

  total(blocks, proof_only(half))
}

// A block's tally covers a repeat of its last draw, so there has to be one more.
pub fn is_whole_block(half: Centered, start: Size) -> Bool { start + block < half.draws.size }

simd fn of_block(half: Centered, start: Size) -> Tally {
  require start + block < half.draws.size
  claim result.is_of_block(half, start)

  var running = Running.new()
  for row in 0..stream_rows { _ = running.add_streams(half, start, row) }

  proof streams_fill_block(running, half.draws, start)
  running.finish()
}

pub simd fn of_rest(half: Centered, start: Size) -> Tally {
  require start <= half.draws.size
  claim result.covers(half.draws, start, half.draws.size) and result.has(rest_totals(half, start))

  spec walk = Walk.straight(start)
  var running = Running.new(), at = start
  while at + lanes < half.draws.size {
    invariant (at - start) % lanes == 0 and running.has_walked(half, walk, (at - start) / lanes)

    // The count so far is that of the rows before `at`.
    invariant running.repeats == repeats_in(half.draws, start, at)
    invariant if running.is_finite() { are_finite(half.draws, start, at) }

    half.draws.prefetch(at + lookahead)
    running.add(half.row(at))
    running.add_repeats(half.draws, at)
    at += lanes
  }

  // The padded row is the walk's last step.
  prove plain_sums.rows_for(half.draws.size - start) == (at - start) / lanes + 1

  // That step starts where the loop ended.
  prove walk.row_start((at - start) / lanes) == at
  last = half.padded_row(at)
  proof finite_row(half, at, last)
  running.add(last)
  prove running.has_walked(half, walk, (at - start) / lanes + 1)

  // A finite total now vouches for the last row's draws too.
  prove if running.is_finite() { are_finite(half.draws, start, at + lanes) }
  proof counts.repeats_of_slice(half.draws, at, half.draws.size)
  running.finish(counts.count(half.draws[at..]).repeats)
}
