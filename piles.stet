// A pile of lines for each block of trees.
//
// A pile is a chain of small pages from one pool, so it grows without being moved, and a page
// that's just been emptied is used again while it's still in the cache.

import ./lines { Buffer, Packed, Spot, block_of, place_of }

const page_size = 32

// Loops of a fixed length are quickest, so a page is read either this far or to its end.
const few_lines = 8

// Slot n is the line at n % page_size in page n / page_size. A pile's `top` is the slot after its
// last line, or 0 if it's empty, so the first page is never used.
data Pile { top: Size = 0, places: u64 = 0 }

pub type Piles<S: Spot> {
  piles: List<Pile>,
  pages: List<[Packed<S>; page_size]>,
  // For each page, the top that its pile had before it.
  below: List<Size> = [0],
  free: List<Size> = [],
}

inline fn blank_page<S: Spot>() -> [Packed<S>; page_size] {
  [Packed { start: 0, far: 0 }; page_size]
}

pub fn Piles.new(block_count: Size) -> Piles<S> {
  Piles { piles: List.filled(block_count, Pile {}), pages: [blank_page()] }
}

pub fn Piles.reserve(edit self, line_count: Size) { @pages.reserve_exact(line_count / page_size) }

// Returns the places of the trees that a block's lines are in.
pub inline fn Piles.places(self, block: Int) -> u64 { @piles[block].places }

// Puts each line on the pile of the tree that it's in.
pub simd fn Piles.add(edit self, lines: [Packed<S>]) {
  for line in lines {
    tree = line.start.tree()
    block = block_of(tree)
    var slot = @piles[block].top
    if slot % page_size == 0 { slot = @new_page(slot) * page_size }
    @piles[block] = Pile {
      top: slot + 1,
      places: @piles[block].places | (u64(1) << place_of(tree)),
    }

    @pages[slot / page_size][slot % page_size] = line
  }
}

fn Piles.new_page(edit self, top: Size) -> Size {
  if @free.pop() is some(page) {
    @below[page] = top
    return page
  }

  @pages.push(blank_page())
  @below.push(top)
  @pages.size - 1
}

// Visits each page of a pile, with the number of lines in it.
inline fn each_page(below: [Size], pile: Pile, visit: fn(Size, Int)) {
  var top = pile.top
  while top != 0 {
    page = (top - 1) / page_size
    visit(page, top - page * page_size)
    top = below[page]
  }
}

// Adds a block's lines to a buffer, in no particular order.
pub simd fn Piles.copy_to(self, block: Int, edit buffer: Buffer<Packed<S>>) {
  each_page(@below, @piles[block], (page, count) => {
    buffer.make_room(buffer.size + page_size)
    edit room = buffer.room[buffer.size..buffer.size + page_size]
    lines = @pages[page]
    for at in 0..few_lines { room[at] = lines[at] }
    if count > few_lines {
      for at in few_lines..page_size { room[at] = lines[at] }
    }

    buffer.size += count
  })
}

pub fn Piles.clear(edit self, block: Int) {
  each_page(@below, replace(edit @piles[block], Pile {}), (page, _) => @free.push(page))
}

// Starts loading a block's lines into the cache.
pub fn Piles.prefetch(self, block: Int) {
  each_page(@below, @piles[block], (page, count) => {
    for at in 0..few_lines by 4 { @pages[page].prefetch(at) }
    if count > few_lines {
      for at in few_lines..page_size by 4 { @pages[page].prefetch(at) }
    }
  })
}
