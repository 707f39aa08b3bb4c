// A fact about permutations that the prover is slow to find by itself.

// Reordering a part of a list reorders the list.
pub proof fn in_part<T: Exact>(items: [T], before: [T], from: Int, to: Int) {
  require 0 <= from <= to <= items.size, items.size == before.size
  require is_permutation(items[from..to], before[from..to])
  require identical(items[..from], before[..from]), identical(items[to..], before[to..])
  claim is_permutation(items, before)
}
