// The walk back in time through one window of the genome, from the youngest tree to the oldest.
//
// Each tree receives the lines that its children passed up, merges them, and passes the result to
// its own parents. Trees do so in batches, in which none is another's parent. The links of a tree
// that no line reaches are never read.

import masks
import ./inheritance { Inheritance }
import ./lines { Buffer, Line, Place, Sorter, Spot, block_of, block_size, place_of, tree_at }
import ./overlaps { Part }

// What a walk found.
pub data Window<S: Spot> {
  // For each block, its trees' links in the collected pedigree. They're in no order, may be in
  // several pieces, and have the trees' numbers from before the collection.
  links: List<List<Line<S>>>,
  // For each block, the places of the trees that those links lead to.
  parents: List<u64>,
}

// Finds the links that join the sampled trees to each other and to the ancestors where their lines
// meet, in the positions from start up to end. `sampled` has their places, for each block.
pub fn trace_lines<S: Spot>(table: Inheritance, sampled: [u64], start: Int, end: Int) -> Window<S> {
  blocks = sampled.size
  var walk = Walk<S> {
    start,
    end,
    found: Window { links: List.filled(blocks, []), parents: List.filled(blocks, 0) },
    piles: Piles { of_block: List.filled(blocks, []) },
    sorter: Sorter.new(table.genome_length),
  }

  for block in reverse 0..blocks {
    walk.add_own_lines(block, sampled[block])
    while not walk.piles.of_block[block].is_empty() { walk.pass_batch(table, block) }
  }

  walk.found
}

type Walk<S: Spot> {
  start: Int,
  end: Int,
  found: Window<S>,
  piles: Piles<S>,
  // The rest is scratch space for a batch.
  sorter: Sorter<S>,
  batch: List<Line<S>> = [],
  links: List<Line<S>> = [],
  onward: Buffer<S> = Buffer {},
  ended: Buffer<S> = Buffer {},
  parts: List<Part<S>> = [],
}

// The lines that are waiting for each block's turn.
type Piles<S: Spot> { of_block: List<List<Line<S>>>, spare: List<List<Line<S>>> = [] }

inline fn Piles.push(edit self, block: Size, line: Line<S>) {
  edit pile = @of_block[block]
  if pile.is_empty() and @spare.pop() is some(spare) { pile = spare }
  pile.push(line)
}

fn Piles.discard(edit self, block: Size) {
  @of_block[block].clear()
  @spare.push(@of_block[block].take())
}

// Every line ends at a sampled tree, and the tree's own goes on for the whole window. That's just
// what happens where two lines meet, so it's sent two lines from itself.
fn Walk.add_own_lines(edit self, block: Size, sampled: u64) {
  var left = sampled
  while left != 0 {
    place = masks.first_set_bit(left)
    left = masks.clear_first_set_bit(left)
    tree = tree_at(block, place)
    line = Line { start: S.at(place, @start), end: S.at(place, @end), tree }
    for _ in 0..2 { @piles.push(block, line) }
  }
}

simd fn Walk.pass_batch(edit self, table: Inheritance, block: Size) {
  var waiting: u64 = 0
  for line in @piles.of_block[block] { waiting |= u64(1) << (line.start.place() & 63) }
  limit = @read_links(table, block, waiting)
  if limit >= block_size {
    @sorter.sort(@piles.of_block[block])
    @piles.discard(block)
  } else {
    @take_batch(block, S.at(limit, 0))
    @sorter.sort(@batch)
  }

  overlaps.merge(@sorter.sorted(), block, edit @onward, edit @ended)
  var parents: u64 = 0
  for line in @ended.lines() {
    parent = tree_at(block, line.start.place())
    if line.tree == parent { continue }
    parents |= u64(1) << (line.start.place() & 63)
    @found.links[block_of(line.tree)].push(line.moved(place_of(line.tree), parent))
  }

  @found.parents[block] |= parents
  count = overlaps.split(@onward.lines(), @links, edit @parts)
  for Part { line, parent } in @parts[..count] {
    @piles.push(block_of(parent), line.moved(place_of(parent), line.tree))
  }
}

// Reads the links of the waiting trees, youngest first, until it comes to one that may still get
// lines from those. Returns the place where the batch ends, which may be past the block.
inline fn Walk.read_links(edit self, table: Inheritance, block: Size, waiting: u64) -> Int {
  @links.clear()
  var left = waiting, youngest_parent = -1
  while left != 0 {
    place = masks.first_set_bit(left)
    left = masks.clear_first_set_bit(left)
    tree = tree_at(block, place)
    if tree <= youngest_parent { return place }
    table.each_link_in(tree, @start, @end, link => {
      @links.push(Line {
        start: S.at(place, link.start),
        end: S.at(place, link.end),
        tree: link.parent,
      })

      youngest_parent = max(youngest_parent, link.parent)
    })
  }

  block_size
}

// Moves the lines that start before the limit from a pile to the batch.
inline fn Walk.take_batch(edit self, block: Size, limit: S) {
  edit pile = @piles.of_block[block]
  @batch.clear()
  @batch.extend(pile)
  var taken = 0, left = 0
  for at in 0..pile.size {
    line = pile[at]
    @batch[taken] = line
    pile[left] = line
    taken += Int(line.start < limit)
    left += Int(line.start >= limit)
  }

  @batch.truncate(taken)
  pile.truncate(left)
}
