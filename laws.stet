// The rules that take several calls to state.

part of pedigree

// Two trees never get the same new id, and the older one stays the older.
pub proof fn survivors_stay_in_order(before: Pedigree, threads: ThreadCount?, a: Tree, b: Tree) {
  claim if before.collected(threads) returns (after, renumbering)
      and renumbering.get(a) returns some(new_a)
      and renumbering.get(b) returns some(new_b) {
    (new_a == new_b) == (a == b)
      and (new_a.number < new_b.number) == (a.number < b.number)
      and after.label(new_a) == before.label(a)
  }
}
