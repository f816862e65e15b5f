// Finds chains of one parameter that are copies, as those that share a seed are or become.

part of chaincheck

// Two chains whose second halves are equal, draw for draw. Chains are numbered from 0.
pub data Copies { earlier: Size, later: Size }

// These only affect the time that it takes: how many of each chain's draws are hashed at first, and
// the most that are asked for from memory ahead of time.
const first_width = 4
const max_prefetch = 256

// Returns the first chain that copies an earlier one, with that earlier one.
//
// Comparing every two chains would be slow if there are thousands, and hashing whole halves would
// be if they're long. So this hashes the start of each second half, and takes in more draws
// whenever that fails to tell two chains apart.
fn first_copies(chains: [[F64]]) -> Copies? {
  proved require are_chains(chains)
  claim every later in 0..(result?.later else chains.size) {
    every earlier in 0..later { not are_copies(chains[earlier], chains[later]) }
  }

  claim if result is some(found) {
    found.earlier < found.later < chains.size
      and are_copies(chains[found.earlier], chains[found.later])
  }

  var width: Size = first_width, seen = Set<u64>()
  seen.reserve(chains.size)
  for later, chain in chains {
    invariant every earlier in 0..later { seen.has(fingerprint(sample(chains[earlier], width))) }

    if chains.get(later + 2) is some(coming) {
      for at in 0..min(width, max_prefetch) by lanes { second_half(coming).prefetch(at) }
    }

    // A chain with a new fingerprint can't be a copy.
    prove every earlier in 0..later {
      if are_copies(chains[earlier], chain) { seen.has(fingerprint(sample(chain, width))) }
    } by {
      equal_draws_share_fingerprint(sample(chains[earlier], width), sample(chain, width))
    }

    if seen.add(fingerprint(sample(chain, width))) { continue }

    if chains[..later].find_where(other => have_one_second_half(other, chain)) is some(earlier) {
      return Copies { earlier, later }
    }

    width = min(2 * width, chain.size)
    seen.clear()
    for i in 0..later + 1 {
      invariant every earlier in 0..i { seen.has(fingerprint(sample(chains[earlier], width))) }

      seen.add(fingerprint(sample(chains[i], width)))
    }
  }

  none
}

fn have_one_second_half(a: [F64], b: [F64]) -> Bool {
  claim if a.size == b.size { result == are_copies(a, b) }

  second_half(a) == second_half(b)
}

fn sample(chain: [F64], width: Size) -> [F64] { second_half(chain).first_items(width) }

simd fn fingerprint(draws: [F64]) -> u64 {
  simd512.enable()
  var hash: u64 = 0, salt: u64 = 0
  for draw in draws {
    // 0.0 and -0.0 are equal, but their bits differ.
    bits = if draw == 0.0 { 0 } else { draw.bits() }
    hash = hash +% mix(bits +% salt)
    salt = salt +% 0x9e37_79b9_7f4a_7c15
  }

  hash
}

// These are SplitMix64's steps. Small whole numbers differ only in their floats' top bits, so a
// weaker mix would give many discrete chains one fingerprint.
inline fn mix(bits: u64) -> u64 {
  var hash = (bits ^ (bits >> 30)) *% 0xbf58_476d_1ce4_e5b9
  hash = (hash ^ (hash >> 27)) *% 0x94d0_49bb_1331_11eb
  hash ^ (hash >> 31)
}

proof fn equal_draws_share_fingerprint(a: [F64], b: [F64]) {
  require a.size == b.size, every i in 0..a.size { a[i] == b[i] }
  claim fingerprint(a) == fingerprint(b)
}

// Their second halves are equal, draw for draw.
spec fn are_copies(a: [F64], b: [F64]) -> Bool {
  a.size == b.size and every i in a.size - a.size / 2..a.size { a[i] == b[i] }
}
