// What a pass holds between its steps.

part of lagged

spec fn Pass.has_stepped(self, half: Centered, first_lag: Int, steps: Int) -> Bool {
  opaque

  (every behind in 0..side {
    every k in 0..lanes {
      identical(@early[behind][k], neighbors(half, (steps - 1 - behind) * lanes + k))
    }
  })
    and every pair in 0..pairs_per_pass {
      every k in 0..lanes {
        identical(
          @sums[pair][k],
          lane_pairs(half, first_lag + 2 * pair, first_lag + 2 * (pair % side), steps, k),
        )
      }
    }
}

spec fn neighbors(half: Centered, at: Int) -> F64 { half.padded(at - 1) + half.padded(at) }

proof fn one_more_step(earlier: Pass, pass: Pass, half: Centered, first_lag: Int, steps: Int) {
  require steps >= 0, earlier.has_stepped(half, first_lag, steps)
  require every k in 0..lanes {
    identical(pass.early[0][k], neighbors(half, steps * lanes + k))
  }

  require every behind in 1..side { identical(pass.early[behind], earlier.early[behind - 1]) }
  require every pair in 0..pairs_per_pass {
    every k in 0..lanes {
      identical(
        pass.sums[pair][k],
        pass.early[pair / side][k].mul_add(
          half.padded(steps * lanes + first_lag + 2 * (pair % side) + k),
          earlier.sums[pair][k],
        ),
      )
    }
  }

  claim pass.has_stepped(half, first_lag, steps + 1)
}

spec fn has_slots(sums: [Row; 4], half: Centered, lag: Int, dealt: Int, steps: Int) -> Bool {
  every slot in 0..4 {
    every k in 0..lanes {
      identical(sums[slot][k], slot_products(half, lag, dealt, steps, slot, k))
    }
  }
}
