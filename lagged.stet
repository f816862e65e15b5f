// Sums of lagged products, worked out directly. This is the fastest way to get the first few.

import ./moments { Moments }
import ./rows { lanes }

// One pass keeps a row of sums for each of its lags. Twenty-four, and the rows that feed them, fill
// the vector registers.
const early_rows = 3
pub const lags_per_pass = early_rows * lanes

// Past about this lag, it's quicker to get all the rest from spectrum.stet.
pub const max_lags = 8 * lags_per_pass

// The draws are centered a tile at a time, into a buffer that stays in the nearest cache.
const tile = 1024

// How far the first of a pass's early rows is behind the last.
const lead = lags_per_pass - lanes

// Adds to sums[i] the products of all pairs of scaled deviations that are first_lag + i apart.
pub simd fn add_products(draws: [F64], half: Moments, first_lag: Size, edit sums: [F64]) {
  require sums.size % lags_per_pass == 0, first_lag + sums.size <= max_lags

  var buffer = [0.0; tile + max_lags]
  for start in -lead..draws.size by tile {
    width = min(tile, (draws.size - start).round_up(lanes))
    edit deviations = buffer[..width + first_lag + sums.size]
    half.write_deviations(draws, start, edit deviations)
    for at in 0..sums.size by lags_per_pass {
      add_pass(deviations, width, first_lag + at, edit sums[at..at + lags_per_pass])
    }
  }
}

// Multiplies each of three early rows by each of eight late ones, which gives 24 lags for eleven
// loads. The early rows are a whole row apart, and the late ones a single draw.
inline fn add_pass(deviations: [F64], width: Size, first_lag: Size, edit sums: [F64]) {
  require sums.size == lags_per_pass

  early = deviations[..width + lead]
  late = deviations[first_lag + lead..first_lag + lead + width + lanes]
  var products = [rows.zeros; lags_per_pass], at: Size = 0
  while at + lanes <= width {
    for ahead in 0..lanes {
      late_row = rows.load(late, at + ahead)
      for behind in 0..early_rows {
        early_row = rows.load(early, at + lead - behind * lanes)
        lag = behind * lanes + ahead
        for k in 0..lanes {
          products[lag][k] = early_row[k].mul_add(late_row[k], products[lag][k])
        }
      }
    }

    at += lanes
  }

  for lag in 0..lags_per_pass { sums[lag] += rows.total(products[lag]) }
}
