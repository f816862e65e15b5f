// Finds chains of one parameter that are copies, as those that share a seed are or become.

part of chaincheck

// Their second halves are equal, draw for draw.
spec fn are_copies(a: [F64], b: [F64]) -> Bool {
  a.size == b.size and every i in a.size - a.size / 2..a.size { a[i] == b[i] }
}
