// Why the keys lead to each line once, and two stable sorts put a block in order.

part of sorter

spec fn are_in_one_block<S: Spot>(all: [Packed<S>]) -> Bool {
  all.size == 0 or are_in_block(all, block_of(tree_of(all[0].start)))
}

// The lines that the keys lead to.
spec fn picks<S: Spot>(unsorted: [Packed<S>], keys: [u32], index_mask: Int) -> [Packed<S>] {
  keys.map(key => pick(unsorted, key, index_mask))
}

spec fn pick<S: Spot>(unsorted: [Packed<S>], key: u32, index_mask: Int) -> Packed<S> {
  at = Int(key) & index_mask
  if 0 <= at < unsorted.size { unsorted[at] } else { Packed { start: 0, far: 0 } }
}

proof fn picks_each_once<S: Spot>(
  unsorted: [Packed<S>],
  in_turn: [u32],
  keys: [u32],
  index_mask: Int,
) {
  require in_turn.size == unsorted.size, is_permutation(keys, in_turn)
  require every at, key in in_turn { Int(key) & index_mask == at }
  claim is_permutation(picks(unsorted, keys, index_mask), unsorted)

  prove picks(unsorted, in_turn, index_mask) == unsorted
}

proof fn sorts_by_place_and_position<S: Spot>(all: [Packed<S>]) {
  require are_in_one_block(all)
  require every j in 0..all.size {
    every i in 0..j {
      place_of(all[i].start.tree()) < place_of(all[j].start.tree())
        or (place_of(all[i].start.tree()) == place_of(all[j].start.tree())
          and all[i].start.position() <= all[j].start.position())
    }
  }

  claim every j in 0..all.size {
    every i in 0..j { all[i].start <= all[j].start }
  }
}

proof fn chains<S: Spot>(a: [Packed<S>], b: [Packed<S>], c: [Packed<S>]) {
  require is_permutation(a, b), is_permutation(b, c)
  claim is_permutation(a, c)
}
