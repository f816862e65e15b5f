// Finds chains of one parameter that are copies, as those that share a seed are or become.

part of chaincheck

// Two chains whose second halves are equal, draw for draw. Chains are numbered from 0.
pub data Copies { earlier: Size, later: Size }

// Returns the first chain that copies an earlier one, with that earlier one.
fn first_copies(chains: [[F64]]) -> Copies? {
  proved require are_chains(chains)
  claim every later in 0..(result?.later else chains.size) {
    every earlier in 0..later { not are_copies(chains[earlier], chains[later]) }
  }

  claim if result is some(found) {
    found.earlier < found.later < chains.size
      and are_copies(chains[found.earlier], chains[found.later])
  }

  for later, chain in chains {
    if chains[..later].find_where(other => have_one_second_half(other, chain)) is some(earlier) {
      return Copies { earlier, later }
    }
  }

  none
}

fn have_one_second_half(a: [F64], b: [F64]) -> Bool {
  claim if a.size == b.size { result == are_copies(a, b) }

  second_half(a) == second_half(b)
}

// Their second halves are equal, draw for draw.
spec fn are_copies(a: [F64], b: [F64]) -> Bool {
  a.size == b.size and every i in a.size - a.size / 2..a.size { a[i] == b[i] }
}
