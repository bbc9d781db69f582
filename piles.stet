// A pile of lines for each block of trees.
//
// A pile is a chain of small pages from one pool, so it grows without being moved, and a page
// that's just been emptied is used again while it's still in the cache.

part proofs/piles

import ./lines { Buffer, Packed, Spot, are_in_block, are_valid, block_of, place_of, tree_of }

const page_size = 32

// Loops of a fixed length are quickest, so a page is read either this far or to its end.
const few_lines = 8

// Slot n is the line at n % page_size in page n / page_size. A pile's `top` is the slot after its
// last line, or 0 if it's empty, so the first page is never used.
data Pile { top: Size = 0, places: u64 = 0 }

type Page<S: Spot> = [Packed<S>; page_size]

pub type Piles<S: Spot> {
  piles: List<Pile>,
  pages: List<Page<S>>,
  // For each page, the top that its pile had before it.
  below: List<Size> = [0],
  free: List<Size> = [],
  // For proofs: each block's lines and pages, and where each page is.
  pub readonly contents: ProofOnly<List<List<Packed<S>>>>,
  chains: ProofOnly<List<List<Int>>>,
  homes: ProofOnly<List<Home>> = proof_only([Home { block: -1, index: -1 }]),
}
  claim @contents.size == @piles.size and @chains.size == @piles.size
  claim @pages.size > 0 and @below.size == @pages.size and @homes.size == @pages.size
  claim are_free(@free, @homes)
  claim every block, chain in @chains {
    is_chained(chain, @contents[block], block, @piles[block].top, @homes, @below)
  }
  claim every block, chain in @chains { are_on_pages(@contents[block], chain, @pages) }
  claim every block, all in @contents {
    are_in_block(all, block)
      and every line in all { has_bit(@piles[block].places, place_of(tree_of(line.start))) }
  }

inline fn blank_page<S: Spot>() -> Page<S> { [Packed { start: 0, far: 0 }; page_size] }

pub fn Piles.new(block_count: Size) -> Piles<S> {
  claim result.contents.size == block_count and every all in result.contents { all.size == 0 }

  Piles {
    piles: List.filled(block_count, Pile {}),
    pages: [blank_page()],
    contents: proof_only(range_list(0, block_count).map(_ => List<Packed<S>>())),
    chains: proof_only(range_list(0, block_count).map(_ => List<Int>())),
  }
}

pub fn Piles.reserve(edit self, line_count: Size) { @pages.reserve_exact(line_count / page_size) }

// Returns the places of the trees that a block's lines are in.
pub inline fn Piles.places(self, block: Int) -> u64 {
  claim 0 <= block < @contents.size and result == @places_in(block)

  @piles[block].places
}

pub spec fn Piles.places_in(self, block: Int) -> u64 {
  if 0 <= block < @piles.size { @piles[block].places } else { 0 }
}

// Puts each line on the pile of the tree that it's in.
pub simd fn Piles.add(edit self, added: [Packed<S>]) {
  proved require are_valid(added)
  claim @contents.size == old @contents.size
  claim every line in added { block_in(line) < @contents.size }
  claim every block, now in @contents { now == (old @contents)[block] + of_block(added, block) }

  for line in added { @add_one(line) }
}

inline fn Piles.add_one(edit self, line: Packed<S>) {
  proved require line.is_valid()
  claim block_in(line) < old @contents.size
  claim @contents
    == (old @contents).with_item_at(block_in(line), (old @contents)[block_in(line)] + [line])

  tree = line.start.tree()
  block = block_of(tree)
  var slot = @piles[block].top
  prove (slot % page_size == 0) == (@contents[block].size % page_size == 0)
  if slot % page_size == 0 {
    page = new_page(edit @pages, edit @below, edit @free, slot)
    spec home = Home { block, index: @chains[block].size }
    @homes =
      proof_only(if page < @homes.size { @homes.with_item_at(page, home) } else { @homes + [home] })
    @chains = proof_only(@chains.with_item_at(block, @chains[block] + [page]))
    slot = page * page_size
  }

  @piles[block] = Pile { top: slot + 1, places: @piles[block].places | (u64(1) << place_of(tree)) }
  @pages[slot / page_size][slot % page_size] = line
  @contents = proof_only(@contents.with_item_at(block, @contents[block] + [line]))
  prove is_chained(@chains[block], @contents[block], block, @piles[block].top, @homes, @below)
  prove every other, chain in @chains {
    is_chained(chain, @contents[other], other, @piles[other].top, @homes, @below)
  }

  prove are_on_pages(@contents[block], @chains[block], @pages)
}

fn new_page<S: Spot>(
  edit pages: List<Page<S>>,
  edit below: List<Size>,
  edit free: List<Size>,
  top: Size,
) -> Size {
  if free.pop() is some(page) {
    below[page] = top
    return page
  }

  pages.push(blank_page())
  below.push(top)
  pages.size - 1
}

// The page that has the line before this slot.
inline fn page_under(top: Size) -> Size { (top - 1) / page_size }

// Adds a block's lines to a buffer, in no particular order.
pub simd fn Piles.copy_to(self, block: Int, edit buffer: Buffer<Packed<S>>) {
  claim 0 <= block < @contents.size
  claim is_permutation(buffer.items(), (old buffer).items() + @contents[block])

  var top = @piles[block].top
  spec all = @contents[block]
  spec var left = all.size
  while top != 0 {
    invariant 0 <= left <= all.size
      and top == slot_after(@chains[block], left)
      and (top == 0) == (left == 0)
    invariant is_permutation(buffer.items(), (old buffer).items() + all[left..])

    page = page_under(top)
    count = top - page * page_size
    prove @pages[page][..count] == all[left - count..left]
    copy_page(@pages[page], count, edit buffer)
    top = @below[page]
    spec left -= count
  }
}

inline fn copy_page<S: Spot>(page: Page<S>, count: Int, edit buffer: Buffer<Packed<S>>) {
  proved require 0 <= count <= page_size
  claim buffer.items() == (old buffer).items() + page[..count]

  buffer.make_room(buffer.size + page_size)
  edit room = buffer.room[buffer.size..buffer.size + page_size]
  for at in 0..few_lines { room[at] = page[at] }
  if count > few_lines {
    for at in few_lines..page_size { room[at] = page[at] }
  }

  buffer.size += count
}

pub fn Piles.clear(edit self, block: Int) {
  claim 0 <= block < old @contents.size and @contents == (old @contents).with_item_at(block, [])

  var top = replace(edit @piles[block], Pile {}).top
  spec chain = @chains[block]
  spec var left = @contents[block].size
  while top != 0 {
    spec first_freed = (left + page_size - 1) / page_size

    invariant 0 <= left <= @contents[block].size
      and top == slot_after(chain, left)
      and (top == 0) == (left == 0)
    invariant @homes.size == old @homes.size and are_free(@free, @homes)
    invariant every page, home in old @homes {
      home.block < 0 or (home.block == block and home.index >= first_freed) or @homes[page] == home
    }

    page = page_under(top)
    prove page == chain[(left - 1) / page_size]
    @homes = proof_only(@homes.with_item_at(page, Home { block: -1, index: @free.size }))
    @free.push(page)
    top = @below[page]
    spec left = (left - 1) / page_size * page_size
  }

  @chains = proof_only(@chains.with_item_at(block, []))
  @contents = proof_only(@contents.with_item_at(block, []))
}

// Starts loading a block's lines into the cache.
pub fn Piles.prefetch(self, block: Int) {
  var top = @piles[block].top
  while top != 0 {
    page = page_under(top)
    for at in 0..few_lines by 4 { @pages[page].prefetch(at) }
    if top - page * page_size > few_lines {
      for at in few_lines..page_size by 4 { @pages[page].prefetch(at) }
    }

    top = @below[page]
  }
}

pub spec fn block_in<S: Spot>(line: Packed<S>) -> Int { tree_of(line.start) / lines.block_size }

pub spec fn of_block<S: Spot>(all: [Packed<S>], block: Int) -> [Packed<S>] {
  all.filter(line => block_in(line) == block)
}
