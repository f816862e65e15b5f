// The first pass over a parameter's draws, and usually the only one that waits for memory. It
// tallies each half, and makes a start on the lagged products, in case the chains are healthy.

import ./centered { Centered }
import ./halves { half_of }
import ./lagged { Pairs }
import ./spectrum { Products }
import ./tally { Reading, Tally }

// Short halves stay in a cache for more passes, so they start with the few lags that usually
// suffice. Long ones go straight to the spectrum.
pub type Start = pairs(Pairs) | spectrum(Products)

pub data Survey { halves: List<Centered>, tallies: List<Tally>, start: Start }

pub fn Survey.of_chains(chains: [[F64]]) -> Survey {
  // The guesses would otherwise wait for memory one after another.
  for chain in chains {
    for at in [0, chain.size / 2 - 1, chain.size - 1] { chain.prefetch(at) }
  }

  Survey.new(List.filled_by(2 * chains.size, i => tally.guess(half_of(chains, i))))
}

pub fn Survey.new(take halves: List<Centered>) -> Survey {
  if tally.is_long(halves[0].draws.size) {
    (products, tallies) = Products.with_tallies(halves)
    Survey { halves, tallies, start: :spectrum(products) }
  } else {
    (pairs, tallies) = lagged.first_pairs(halves)
    Survey { halves, tallies, start: :pairs(pairs) }
  }
}

pub fn Survey.reading(self, half: Size) -> Reading? { @tallies[half].reading(@halves[half]) }
