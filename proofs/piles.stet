// How the pages hold the piles.

part of piles

// Which of a block's pages this is. A free page has the block -1, and its index in the free list.
spec data Home { block: Int, index: Int }

spec fn are_free(free: [Size], homes: [Home]) -> Bool {
  every index, page in free {
    0 < page < homes.size and homes[page].block == -1 and homes[page].index == index
  }
}

// The top of a pile that has this many lines.
spec fn slot_after(chain: [Int], count: Int) -> Int {
  if 0 < count <= chain.size * page_size {
    chain[(count - 1) / page_size] * page_size + (count - 1) % page_size + 1
  } else {
    0
  }
}

spec fn is_chained<S: Spot>(
  chain: [Int],
  all: [Packed<S>],
  block: Int,
  top: Int,
  homes: [Home],
  below: [Size],
) -> Bool {
  chain.size == (all.size + page_size - 1) / page_size
    and top == slot_after(chain, all.size)
    and every index, page in chain {
      0 < page < min(homes.size, below.size)
        and homes[page].block == block
        and homes[page].index == index
        and below[page] == if index == 0 { 0 } else { (chain[index - 1] + 1) * page_size }
    }
}

spec fn are_on_pages<S: Spot>(all: [Packed<S>], chain: [Int], pages: [Page<S>]) -> Bool {
  every at, line in all {
    at / page_size < chain.size
      and 0 <= chain[at / page_size] < pages.size
      and pages[chain[at / page_size]][at % page_size] == line
  }
}
