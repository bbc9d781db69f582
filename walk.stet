// The walk back in time through one window of the genome, from the youngest tree to the oldest.
//
// Each tree receives the lines that its children passed up, merges them, and passes the result to
// its own parents. Trees do so in batches, in which none is another's parent. The links of a tree
// that no line reaches are never read.

import masks
import ./bundles { Bundles }
import ./chunk { Range }
import ./inheritance { Inheritance }
import ./lines { Buffer, Line, Packed, Spot, each_place, place_of, tree_at }
import ./overlaps
import ./piles { Piles }
import ./sorter { Sorter }

// Bundles are only worth making where no more than one line in this many ends.
const lines_per_end = 20

// Enough that their misses of the cache overlap.
const links_to_untie = 256

// A list for held lines is only used again if it's no longer than this.
const most_room_to_hold = 1024

// What a walk found.
pub data Window<S: Spot> {
  // The links of the collected pedigree. They may be in several pieces, and have the trees' numbers
  // from before the collection.
  links: Piles<S>,
  // For each block, the places of the trees that those links lead to.
  parents: List<u64>,
}

// Finds the links that join the sampled trees to each other and to the ancestors where their lines
// meet, in the positions from start up to end. `sampled` has their places, for each block.
pub fn trace_lines<S: Spot>(table: Inheritance, sampled: [u64], start: Int, end: Int) -> Window<S> {
  proved require sampled.size * lines.block_size - 1 <= S.last_tree()
  proved require end <= table.genome_length <= S.last_position()

  proof lines.spots_are_exact<S>(0, 0, 0, 0)
  blocks = sampled.size
  var walk = Walk<S> {
    range: table.range(start, end),
    found: Window { links: Piles.new(blocks), parents: List.filled(blocks, 0) },
    waiting: Piles.new(blocks),
    bundles: Bundles.new(blocks * lines.block_size),
    sorter: Sorter.new(table.genome_length),
  }

  // Growing would copy the links, whereas room that isn't used costs nothing. A collection seldom
  // finds more than one for every ten bytes of the table.
  walk.found.links.reserve(table.bytes_in(walk.range) / 10)
  for block in reverse 0..blocks {
    if block > 0 { walk.prefetch(table, block - 1, sampled[block - 1]) }
    if sampled[block] != 0 { walk.add_own_lines(block, sampled[block]) }
    while walk.places(block) != 0 { walk.pass_batch(table, block, sampled[block] != 0) }
    if walk.tied.size >= links_to_untie or block == 0 { walk.untie() }
  }

  walk.found
}

type Walk<S: Spot> {
  range: Range,
  found: Window<S>,
  // The lines that have reached each block.
  waiting: Piles<S>,
  // The lines for each place that a batch of this block has left for a later one.
  held: List<List<Packed<S>>> = [],
  held_places: u64 = 0,
  bundles: Bundles<S>,
  // The links from bundles that have been found.
  tied: Buffer<Packed<S>> = lines.packed_buffer(),
  // The rest is scratch space for a batch.
  sorter: Sorter<S>,
  batch: Buffer<Packed<S>> = lines.packed_buffer(),
  links: Buffer<Line<S>> = lines.line_buffer(),
  onward: Buffer<Line<S>> = lines.line_buffer(),
  ended: Buffer<Packed<S>> = lines.packed_buffer(),
  parts: Buffer<Packed<S>> = lines.packed_buffer(),
}

// Returns the places of the trees that lines have reached, in the block that's being walked.
inline fn Walk.places(self, block: Size) -> u64 { @waiting.places(block) | @held_places }

simd fn Walk.prefetch(self, table: Inheritance, block: Size, sampled: u64) {
  @waiting.prefetch(block)
  each_place(
    @waiting.places(block) | sampled,
    place => table.prefetch(tree_at(block, place), @range),
  )
}

// Every line ends at a sampled tree, and the tree's own goes on for the whole window. That's just
// what happens where two lines meet, so it's sent two lines from itself.
fn Walk.add_own_lines(edit self, block: Size, sampled: u64) {
  each_place(sampled, place => {
    tree = tree_at(block, place)
    @waiting.add([Packed { start: S.at(tree, @range.start), far: S.at(tree, @range.end) }; 2])
  })
}

// This isn't `simd`, so that the loops that it calls stay apart. Inlined, they run out of
// registers.
fn Walk.pass_batch(edit self, table: Inheritance, block: Size, has_sampled: Bool) {
  proved require @range.end <= table.genome_length

  later = @read_links(table, block)
  @batch.size = 0
  @waiting.copy_to(block, edit @batch)
  @waiting.clear(block)
  if later != 0 or @held_places != 0 { @exchange_held(later) }

  @sorter.sort(@batch.items())
  overlaps.merge(@sorter.sorted(), edit @onward, edit @ended)
  if @ended.size * lines_per_end <= @batch.size { @bundles.tie(edit @onward) }
  if @ended.size > 0 { @record_links(block, has_sampled) }
  _ = overlaps.pass_up(@onward.items(), @links.items(), edit @parts)
  @waiting.add(@parts.items())
}

// Reads the links of a block's waiting trees, youngest first, until it comes to one that may still
// get lines from those. Returns the places that it didn't read.
simd fn Walk.read_links(edit self, table: Inheritance, block: Size) -> u64 {
  proved require @range.end <= table.genome_length

  var left = @places(block), youngest_parent = -1, count = 0
  while left != 0 {
    tree = tree_at(block, masks.first_set_bit(left))
    if tree <= youngest_parent { break }
    left = masks.clear_first_set_bit(left)
    @links.make_room(count + table.link_count_of(tree))
    edit links = @links.room[..]
    table.each_link_in(tree, @range, link => {
      (start, end) = (S.at(tree, link.start), S.at(tree, link.end))
      links[count] = Line { start, end, hop: start.hop_to_tree_of(S.at(link.parent, 0)) }
      count += 1
      youngest_parent = max(youngest_parent, link.parent)
    })
  }

  @links.size = count
  left
}

// Takes the lines for the later places out of the batch, and puts in those that were held for it.
// They're held by place, so that a block of many batches doesn't go through them again and again.
fn Walk.exchange_held(edit self, later: u64) {
  @held.grow_to(lines.block_size, [])
  @batch.partition(edit @parts, line => (later >> place_of(line.start.tree())) & 1 == 1)
  for line in @parts.items() { @held[place_of(line.start.tree())].push(line) }

  each_place(@held_places & ~later, place => {
    edit held = @held[place]
    for line in held { @batch.push(line) }
    if held.size <= most_room_to_hold { held.clear() } else { held = [] }
  })

  @held_places = later
}

// Keeps the links that the batch's merge found.
simd fn Walk.record_links(edit self, block: Size, has_sampled: Bool) {
  var parents: u64 = 0, has_bundle = false
  for link in @ended.items() {
    parents |= u64(1) << place_of(link.far.tree())
    has_bundle |= @bundles.has(link.start)
  }

  @found.parents[block] |= parents
  if has_bundle {
    @ended.partition(edit @parts, link => @bundles.has(link.start))
    for link in @parts.items() { @tied.push(link) }
  }

  // A sampled tree's own lines have ended too, but it isn't its own parent.
  if has_sampled { @ended.partition(edit @parts, link => link.line().hop == 0) }
  @found.links.add(@ended.items())
}

// Traces the links from bundles back to real trees. A bundle may hold parts of older ones.
fn Walk.untie(edit self) {
  while @tied.size > 0 {
    @bundles.open(@tied.items(), edit @parts)
    @parts.partition(edit @tied, link => @bundles.has(link.start))
    @found.links.add(@parts.items())
  }
}
