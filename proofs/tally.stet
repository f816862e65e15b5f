// Lemmas about tallies.

part of tally

// A finite deviation comes from a finite draw.
pub proof fn finite_row(half: Centered, at: Int, row: Row) {
  require half.has_row(at, row)
  claim if every k in 0..lanes { row[k].is_finite() } { are_finite(half.draws, at, at + lanes) }
}

// Each stream ends where the next begins.
pub proof fn streams_fill_block(running: Running, draws: [F64], start: Int) {
  require running.covers_streams(draws, start, stream_rows)
  claim running.repeats == repeats_in(draws, start, start + block)
  claim if running.is_finite() { are_finite(draws, start, start + block) }

  prove every count in 0..streams + 1 {
    range_list(0, count).sum(
      stream => repeats_in(
        draws,
        row_start(start, stream, 0),
        row_start(start, stream, stream_rows),
      )
    ) == repeats_in(draws, start, row_start(start, count, 0))
  }
}
