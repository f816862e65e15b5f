// The first pass over a parameter's draws, and usually the only one that waits for memory. It
// tallies each half, and makes a start on the lagged products, in case the chains are healthy.

import ./centered { Centered, are_halves }
import ./halves { Comparison, are_chains, first_half, half_of, second_half }
import ./lagged { Pairs }
import ./spectrum { Products }
import ./tally { Reading, Tally }

// Short halves stay in a cache for more passes, so they start with the few lags that usually
// suffice. Long ones go straight to the spectrum.
pub type Start = pairs(Pairs) | spectrum(Products)

pub data Survey { halves: List<Centered>, tallies: List<Tally>, start: Start }

internal fn Survey.of_chains(chains: [[F64]]) -> Survey {
  proved require are_chains(chains)
  claim result.is_of(chains) and result.fits(chains[0].size / 2)
  claim every i, half in result.halves { identical(half, tally.guess(half_of(chains, i))) }

  // The guesses would otherwise wait for memory one after another.
  for chain in chains {
    for at in [0, chain.size / 2 - 1, chain.size - 1] { chain.prefetch(at) }
  }

  Survey.new(List.filled_by(2 * chains.size, i => tally.guess(half_of(chains, i))))
}

// Surveys halves whose moments are known, in the comparison's units and around its centers.
internal fn Survey.around(comparison: Comparison, take halves: List<[F64]>) -> Survey {
  proved require comparison.is_shaped_like(halves)
  claim result.is_shaped_like(comparison)

  scale = comparison.halves[0].scale()
  Survey.new(List.filled_by(halves.size, i => {
    Centered { draws: halves[i], scale, center: comparison.halves[i].center }
  }))
}

// Returns this survey if its guesses are the comparison's units and centers, or else a new one.
internal fn Survey.moved_to(take self, comparison: Comparison) -> Survey {
  proved require @is_shaped_like(comparison)
  claim result.is_shaped_like(comparison)

  scale = comparison.halves[0].scale()
  for i, half in @halves {
    if half.scale != scale or half.center != comparison.halves[i].center {
      return Survey.around(comparison, @halves.map(other => other.draws))
    }
  }

  self
}

fn Survey.new(take halves: List<Centered>) -> Survey {
  proved require are_halves(halves)
  claim identical(result.halves, halves) and tally.cover_halves(result.tallies, halves)
  claim result.fits(halves[0].draws.size)

  if tally.is_long(halves[0].draws.size) {
    (products, tallies) = Products.with_tallies(halves)
    Survey { halves, tallies, start: :spectrum(products) }
  } else {
    (pairs, tallies) = lagged.first_pairs(halves)
    Survey { halves, tallies, start: :pairs(pairs) }
  }
}

internal fn Survey.reading(self, half: Size) -> Reading? {
  proved require half < @halves.size, half < @tallies.size

  @tallies[half].reading(@halves[half])
}

// Its halves have this length, and it has no sums for a longer lag.
pub spec fn Survey.fits(self, length: Int) -> Bool {
  are_halves(@halves) and @halves[0].draws.size == length and match @start {
    :pairs(_) => true
    :spectrum(products) => products.sums.size <= length
  }
}

// It has as many halves as the comparison, and they're as long.
pub spec fn Survey.is_shaped_like(self, comparison: Comparison) -> Bool {
  @fits(comparison.half_length) and @halves.size == comparison.halves.size
}

pub spec fn Survey.is_of(self, chains: [[F64]]) -> Bool {
  @halves.size == 2 * chains.size
    and tally.cover_halves(@tallies, @halves)
    and every i, chain in chains {
      identical(@halves[2 * i].draws, first_half(chain))
        and identical(@halves[2 * i + 1].draws, second_half(chain))
    }
}
