// Gets a half's repeats and moments from one pass over it, around a guess at its mean. The kernels
// for lagged products can make that pass as they go. If the guess was poor, or a draw isn't finite,
// the totals show it, and counts.stet and moments.stet do the job in several passes.

import parallel
import ./centered { Centered }
import ./counts
import ./moments { Moments }
import ./rows { Row, lanes }

// A half that's longer than two blocks is read a block at a time, in eight streams, which is how
// the Fourier transform wants it. A block's transform and its power take 768 KB, which fits in a
// cache. Every kernel adds in the same order, so they all round alike.
pub const block = 32_768
pub const streams = 8
pub const stream_rows = block / streams / lanes

pub fn is_long(length: Size) -> Bool { length > 2 * block }

// How far ahead a kernel asks for draws from memory, if it reads one stream and if it reads eight.
pub const lookahead = 512
const stream_lookahead = 32

// The variance is a difference that's smaller than the sum of squares, by more as the guess gets
// worse. This allows a guess within about six standard deviations, which costs five bits.
const max_cancellation = 32.0

// A sum of squares within this range has lost nothing to underflow, and its transform won't
// overflow.
const min_squares = F64(1).ldexp(-800)
const max_squares = F64(1).ldexp(800)

// Centers a half on its last draw, which is the furthest from where the chain started.
pub fn guess(draws: [F64]) -> Centered {
  last = draws.last() else 0.0
  scale = moments.scale_for(rough_exponent(last))
  Centered { draws, scale, center: last * scale }
}

// This is coarse, so that a parameter's halves nearly always share their units.
fn rough_exponent(draw: F64) -> Int { (draw.frexp().1 / 256 * 256).clamp(-1000, 1000) }

// Totals over some deviations.
pub data Tally { sum: F64 = 0.0, squares: F64 = 0.0, repeats: Size = 0 }

// What's known of a half whose draws are all finite.
pub data Reading { repeats: Size, moments: Moments }

// Returns none if a draw isn't finite, or the totals for this guess can't be trusted.
pub fn Tally.reading(self, half: Centered) -> Reading? {
  if half.draws.size < 2 or not @sum.is_finite() { return none }
  size = F64(half.draws.size)
  offset = @sum / size
  spread = @squares - @sum * offset
  is_constant = @squares == 0.0 and @repeats == half.draws.size - 1
  is_accurate = min_squares <= @squares <= max_squares and @squares <= max_cancellation * spread
  if not (is_constant or is_accurate) { return none }

  exponent = rough_exponent(half.draws[half.draws.size - 1])
  scaled_variance = spread / (size - 1.0)
  Reading {
    repeats: @repeats,
    moments: Moments { exponent, center: half.center, offset, scaled_variance },
  }
}

// Adds up the tallies of a half's blocks.
pub fn total(parts: [Tally]) -> Tally {
  Tally {
    sum: parts.sum(part => part.sum),
    squares: parts.sum(part => part.squares),
    repeats: parts.sum(part => part.repeats),
  }
}

// A tally that a kernel keeps in registers.
pub type Running { sums: Row = rows.zeros, squares: Row = rows.zeros, repeats: Size = 0 }

pub inline fn Running.new() -> Running { Running {} }

pub inline fn Running.add(edit self, deviations: Row) {
  @sums = rows.sum(@sums, deviations)
  @squares = rows.mul_add(deviations, deviations, @squares)
}

// Counts the draws in this row that the next one repeats.
pub inline fn Running.add_repeats(edit self, draws: [F64], at: Size) {
  require at + lanes < draws.size

  var found: u8 = 0
  for k in 0..lanes {
    found |= if draws[at + k] == draws[at + k + 1] { u8(1) << k } else { 0 }
  }

  @repeats += found.count_ones()
}

// Adds and counts one row of each of a block's streams, and returns their deviations.
pub inline fn Running.add_streams(
  edit self,
  half: Centered,
  start: Size,
  row: Size,
) -> [Row; streams] {
  require start + block < half.draws.size, row < stream_rows

  var found = [rows.zeros; streams]
  for stream in 0..streams {
    at = start + (stream * stream_rows + row) * lanes
    half.draws.prefetch(at + stream_lookahead)
    found[stream] = half.row(at)
    @add(found[stream])
    @add_repeats(half.draws, at)
  }

  found
}

// Adds the repeats that weren't counted by rows.
pub inline fn Running.finish(self, other_repeats: Size = 0) -> Tally {
  Tally { sum: rows.total(@sums), squares: rows.total(@squares), repeats: @repeats + other_repeats }
}

// Reads a half by itself.
pub fn read(draws: [F64]) -> Reading? {
  half = guess(draws)
  if not is_long(draws.size) { return of_rest(half, 0).reading(half) }
  blocks = parallel.filled_by(draws.size.ceil_div(block), i => {
    if is_whole_block(half, i * block) {
      of_block(half, i * block)
    } else {
      of_rest(half, i * block)
    }
  })

  total(blocks).reading(half)
}

// A block's tally covers a repeat of its last draw, so there has to be one more.
pub fn is_whole_block(half: Centered, start: Size) -> Bool { start + block < half.draws.size }

simd fn of_block(half: Centered, start: Size) -> Tally {
  require start + block < half.draws.size

  var running = Running.new()
  for row in 0..stream_rows { _ = running.add_streams(half, start, row) }
  running.finish()
}

pub simd fn of_rest(half: Centered, start: Size) -> Tally {
  var running = Running.new(), at = start
  while at + lanes < half.draws.size {
    half.draws.prefetch(at + lookahead)
    running.add(half.row(at))
    running.add_repeats(half.draws, at)
    at += lanes
  }

  running.add(half.padded_row(at))
  running.finish(counts.count(half.draws[at..]).repeats)
}
