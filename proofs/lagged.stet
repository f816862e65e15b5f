// What a pass holds between its steps.

part of lagged

// The pass is one step on from `earlier`, given these rows.
spec fn Pass.follows(self, earlier: Pass, before: Row, row: Row, late: [Row; side]) -> Bool {
  (every k in 0..lanes { identical(@early[0][k], before[k] + row[k]) })
    and (every behind in 1..side { identical(@early[behind], earlier.early[behind - 1]) })
    and every pair in 0..pairs_per_pass {
      every k in 0..lanes {
        identical(
          @sums[pair][k],
          @early[pair / side][k].mul_add(late[pair % side][k], earlier.sums[pair][k]),
        )
      }
    }
}

spec fn Pass.has_stepped(self, half: Centered, first_lag: Int, steps: Int) -> Bool {
  opaque

  (every behind in 0..side {
    every k in 0..lanes {
      identical(@early[behind][k], neighbors(half, (steps - 1 - behind) * lanes + k))
    }
  })
    and every pair in 0..pairs_per_pass {
      every k in 0..lanes {
        identical(
          @sums[pair][k],
          lane_pairs(half, first_lag + 2 * pair, first_lag + 2 * (pair % side), steps, k),
        )
      }
    }
}

spec fn neighbors(half: Centered, at: Int) -> F64 { half.padded(at - 1) + half.padded(at) }

proof fn one_more_step(
  earlier: Pass,
  pass: Pass,
  half: Centered,
  first_lag: Int,
  steps: Int,
  before: Row,
  row: Row,
  late: [Row; side],
) {
  require steps >= 0,
    earlier.has_stepped(half, first_lag, steps),
    pass.follows(earlier, before, row, late)
  require half.has_row(steps * lanes - 1, before), half.has_row(steps * lanes, row)
  require every ahead in 0..side {
    half.has_row(steps * lanes + first_lag + 2 * ahead, late[ahead])
  }

  claim pass.has_stepped(half, first_lag, steps + 1)

  prove every behind in 0..side {
    every k in 0..lanes {
      identical(pass.early[behind][k], neighbors(half, (steps - behind) * lanes + k))
    }
  }
}

spec fn has_slots(sums: [Row; 4], half: Centered, lag: Int, dealt: Int, steps: Int) -> Bool {
  every slot in 0..4 {
    every k in 0..lanes {
      identical(sums[slot][k], slot_products(half, lag, dealt, steps, slot, k))
    }
  }
}
