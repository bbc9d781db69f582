// Why pages stay in order, and hold what they were given.

part of mutations

spec fn are_pages(pages: [List<Held>]) -> Bool {
  pages.size > 0
    and (every index in 0..pages.size - 1 { pages[index].size > 0 })
    and (every page in pages { are_in_order(page) })
    and every j in 0..pages.size {
      every i in 0..j {
        every a in pages[i] {
          every b in pages[j] { precedes(a, b.tree, b.mutation.position) }
        }
      }
    }
}

spec fn has(pages: [List<Held>], held: Held) -> Bool {
  any page in pages { page.has(held) }
}

// Whether just the mutations ahead of this place are before a tree and a position.
spec fn is_place(pages: [List<Held>], index: Int, at: Int, tree: Int, position: Int) -> Bool {
  0 <= index < pages.size
    and 0 <= at <= pages[index].size
    and (at < pages[index].size or index == pages.size - 1)
    and every i, page in pages {
      every j, held in page {
        precedes(held, tree, position) == (i < index or (i == index and j < at))
      }
    }
}

spec fn is_put(before: [List<Held>], after: [List<Held>], held: Held) -> Bool {
  has(after, held)
    and (every page in after {
      every each in page { each == held or has(before, each) }
    })
    and every page in before {
      every each in page {
        has(after, each)
          or (each.tree == held.tree and each.mutation.position == held.mutation.position)
      }
    }
}

spec fn is_split(before: [List<Held>], after: [List<Held>], index: Int, size: Int) -> Bool {
  0 <= index < before.size
    and 0 <= size <= before[index].size
    and after.size == before.size + 1
    and after[index] == before[index][..size]
    and after[index + 1] == before[index][size..]
    and every i, page in before { i == index or after[i + Int(i > index)] == page }
}

proof fn splits(before: [List<Held>], after: [List<Held>], index: Int, size: Int) {
  require are_pages(before), is_split(before, after, index, size), size > 0
  require size < before[index].size or index == before.size - 1
  claim are_pages(after)
  claim every page in after {
    every each in page { has(before, each) }
  }

  claim every page in before {
    every each in page { has(after, each) }
  }

  prove every i, page in after {
    i == index or i == index + 1 or page == before[i - Int(i > index)]
  }
}

proof fn puts(before: Mutations, after: Mutations, held: Held) {
  require is_put(before.pages, after.pages, held), after.count == before.count + 1
  claim after.follows(before, held)
}

// Whether a list has just the mutations of the first few pages, in order.
spec fn lists(all: [Held], pages: [List<Held>], count: Int) -> Bool {
  0 <= count <= pages.size
    and are_in_order(all)
    and (every held in all {
      any index in 0..count { pages[index].has(held) }
    })
    and every index in 0..count {
      every held in pages[index] { all.has(held) }
    }
}
