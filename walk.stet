// The walk back in time through one window of the genome, from the youngest tree to the oldest.
//
// Each tree receives the lines that its children passed up, merges them, and passes the result to
// its own parents. Trees do so in batches, in which none is another's parent. The links of a tree
// that no line reaches are never read.

part proofs/walk

import masks
import ./bundles { Bundles }
import ./chunk { Link, Range }
import ./heirs { Batch, Heirs }
import ./history {
  History, carried_line_waits, has_one_carrier, lines_are_from_heirs, needed_trees_are_reached,
  sampled_trees_are_needed, two_lines_meet, waiting_lines_join,
}
import ./inheritance { Inheritance }
import ./lines {
  Buffer, Line, Packed, Spot, Strand, are_in_block, are_in_order, are_valid, block_size, each_place,
  is_marked, place_of, tree_at, tree_of,
}
import ./mutations { Held }
import ./overlaps { depth, leads }
import ./piles { Piles }
import ./sorter { Sorter }

// Bundles are only worth making where no more than one line in this many ends.
const lines_per_end = 20

// Enough that their misses of the cache overlap.
const links_to_untie = 256

// A list for held lines is only used again if it's no longer than this.
const most_room_to_hold = 1024

// What a walk found.
pub data Window<S: Spot> {
  // The links of the collected pedigree. They may be in several pieces, and have the trees' numbers
  // from before the collection.
  links: Piles<S>,
  // For each block, the places of the trees that those links lead to.
  parents: List<u64>,
  // Where the window's mutations move to.
  heirs: Heirs,
}

// Whether the window has just the links and the trees that are needed from start up to end.
pub spec fn Window.is_right(self, history: History, start: Int, end: Int) -> Bool {
  opaque

  (every tree: Int {
    every parent: Int {
      every position: Int {
        leads(pile_of(@links.contents, tree), tree, parent, position)
          == (start <= position < end and history.joins(tree, parent, position))
      }
    }
  })
    and every tree: Int {
      is_marked(@parents, tree) == any position in start..end { history.needs(tree, position) }
    }
}

pub spec fn pile_of<S: Spot>(piles: [List<Packed<S>>], tree: Int) -> [Packed<S>] {
  if 0 <= tree < piles.size * block_size { piles[tree / block_size] } else { [] }
}

// Whether the places are those of a history's sampled trees, and spots have room for all its trees
// and positions.
pub spec fn can_walk<S: Spot>(history: History, table: Inheritance, sampled: [u64]) -> Bool {
  history.table == table
    and table.tree_count() <= sampled.size * block_size <= S.last_tree() + 1
    and table.genome_length <= S.last_position()
    and every tree in 0..sampled.size * block_size {
      is_marked(sampled, tree) == history.is_sampled(tree)
    }
}

// Finds the links that join the sampled trees to each other and to the ancestors where their lines
// meet, in the positions from start up to end. `sampled` has their places, for each block.
pub fn trace_lines<S: Spot>(
  table: Inheritance,
  sampled: [u64],
  mutations: [Held],
  start: Int,
  end: Int,
  history: ProofOnly<History>,
) -> Window<S> {
  proved require can_walk<S>(history, table, sampled) and end <= table.genome_length
  proved require heirs.can_move(history, mutations)
  claim result.is_right(history, start, end) and result.parents.size == sampled.size
  claim result.heirs.are_right(history, mutations, start, end, 0)

  blocks = sampled.size
  var walk = Walk<S> {
    range: table.range(start, end),
    found: Window {
      links: Piles.new(blocks),
      parents: List.filled(blocks, 0),
      heirs: Heirs.new(mutations.size),
    },
    waiting: Piles.new(blocks),
    bundles: Bundles.new(blocks * block_size),
    sorter: Sorter.new(table.genome_length),
    front: proof_only(
      Front { history, start, end, blocks, block: blocks, limit: blocks * block_size }
    ),
  }

  // Growing would copy the links, whereas room that isn't used costs nothing. A collection seldom
  // finds more than one for every ten bytes of the table.
  walk.found.links.reserve(table.bytes_in(walk.range) / 10)
  proof starts_walk(walk)
  for block in reverse 0..blocks {
    invariant walk.is_right() and walk.held_places == 0 and (block > 0 or walk.tied.size == 0)
    invariant walk.front == Front { history, start, end, blocks, block, limit: block * block_size }
    invariant walk.has_heirs(mutations)

    if block > 0 { walk.prefetch(table, block - 1, sampled[block - 1]) }
    walk.pass_block(table, mutations, block, sampled[block])
    if walk.tied.size >= links_to_untie or block == 0 { walk.untie() }
  }

  proof ends_walk(walk)
  walk.found
}

type Walk<S: Spot> {
  range: Range,
  found: Window<S>,
  // The lines that have reached each block.
  waiting: Piles<S>,
  // The lines for each place that a batch of this block has left for a later one.
  held: List<List<Packed<S>>> = [],
  held_places: u64 = 0,
  bundles: Bundles<S>,
  // The links from bundles that have been found.
  tied: Buffer<Packed<S>> = lines.packed_buffer(),
  // How far the walk has got.
  front: ProofOnly<Front>,
  // The rest is scratch space for a batch.
  sorter: Sorter<S>,
  batch: Buffer<Packed<S>> = lines.packed_buffer(),
  links: Buffer<Line<S>> = lines.line_buffer(),
  onward: Buffer<Line<S>> = lines.line_buffer(),
  ended: Buffer<Packed<S>> = lines.packed_buffer(),
  parts: Buffer<Packed<S>> = lines.packed_buffer(),
}

// Returns the places of the trees that lines have reached, in the block that's being walked.
inline fn Walk.places(self, block: Size) -> u64 { @waiting.places(block) | @held_places }

simd fn Walk.prefetch(self, table: Inheritance, block: Size, sampled: u64) {
  @waiting.prefetch(block)
  each_place(
    @waiting.places(block) | sampled,
    place => table.prefetch(tree_at(block, place), @range),
  )
}

inline fn Walk.pass_block(
  edit self,
  table: Inheritance,
  mutations: [Held],
  block: Size,
  sampled: u64,
) {
  spec front = old @front
  proved require @is_right() and @held_places == 0 and front.history.table == table
  proved require front.block == block + 1 and front.limit == front.block * block_size
  proved require every place in 0..block_size {
    has_bit(sampled, place) == front.history.is_sampled(tree_in(block, place))
  }

  proved require @has_heirs(mutations)
  claim @has_heirs(mutations)
  claim @is_right()
    and @held_places == 0
    and @front == Front { ..front, block, limit: block * block_size }

  spec before = self
  if sampled != 0 { add_own_lines(edit @waiting, block, sampled, @range) }
  @front = proof_only(Front { ..@front, block })
  proof starts_block(self, before, sampled)
  while @places(block) != 0 {
    invariant @is_right() and @front == Front { ..front, block, limit: @front.limit }
    invariant @has_heirs(mutations)

    @pass_batch(table, mutations, block, sampled != 0)
  }

  proof ends_block(self)
  proof skips_heirs(self, mutations)
  @front = proof_only(Front { ..@front, limit: block * block_size })
}

// Every line ends at a sampled tree, and the tree's own goes on for the whole window. That's just
// what happens where two lines meet, so it's sent two lines from itself.
fn add_own_lines<S: Spot>(edit waiting: Piles<S>, block: Size, sampled: u64, range: Range) {
  proved require block < waiting.contents.size and lines.fits<S>(tree_in(block, 0), range.end)
  claim waiting.contents == (old waiting.contents).with_item_at(
    block,
    (old waiting.contents)[block] + own_lines<S>(block, sampled, range, block_size),
  )

  var left = sampled
  spec var from = 0
  proof skips_places<S>(block, sampled, range, 0, 0)
  while left != 0 {
    invariant lines.is_rest_of(left, sampled, from)
    invariant waiting.contents == (old waiting.contents).with_item_at(
      block,
      (old waiting.contents)[block] + own_lines<S>(block, sampled, range, from),
    )

    place = masks.first_set_bit(left)
    tree = tree_at(block, place)
    line = Packed { start: S.at(tree, range.start), far: S.at(tree, range.end) }
    proof {
      skips_places<S>(block, sampled, range, from, place)
      makes_own_lines<S>(block, sampled, range, place)
    }

    waiting.add([line; 2])
    left = masks.clear_first_set_bit(left)
    spec from = place + 1
  }

  proof skips_places<S>(block, sampled, range, from, block_size)
}

// This isn't `simd`, so that the loops that it calls stay apart. Inlined, they run out of
// registers.
fn Walk.pass_batch(
  edit self,
  table: Inheritance,
  mutations: [Held],
  block: Size,
  has_sampled: Bool,
) {
  proved require @is_right()
    and @front.history.table == table
    and @front.block == block
    and block < @front.blocks
  proved require has_sampled or every tree in block * block_size..(block + 1) * block_size {
    not @front.history.is_sampled(tree)
  }

  proved require @has_heirs(mutations)
  claim @is_right() and @front == Front { ..old @front, limit: @front.limit }
  claim @has_heirs(mutations)

  spec front = @front
  (later, last_read) = read_links(table, block, @places(block), @range, edit @links)
  spec low = min(last_read, front.limit)
  proof reads_batch(self, later, last_read)
  @take_batch(block, later, proof_only(low))
  spec before = @bundles

  @sorter.sort(@batch.items())

  // Sorting changes no count of lines, so these are still just the ones that are due.
  prove front.is_batch(low, @sorter.sorted(), @bundles)
  overlaps.merge(@sorter.sorted(), edit @onward, edit @ended)
  proof {
    merges_onward(front, low, @sorter.sorted(), @onward.items(), @bundles)
    merges_ended(front, low, @sorter.sorted(), @ended.items(), @bundles)
  }

  spec passing = Batch { history: front.history, low, limit: front.limit }
  if not @found.heirs.are_found() {
    proof sends_heirs(front, low, @range, @onward.items(), @bundles)
    @found.heirs.follow(mutations, @range, @onward.items(), @bundles, proof_only(passing))
  }

  spec merged = @onward.items()
  if @ended.size * lines_per_end <= @batch.size { @bundles.tie(edit @onward) }
  proof ties(front, low, self, merged, before)

  spec unrecorded = self
  if @ended.size > 0 { @record_links(block, has_sampled) }
  proof records(front, low, self, unrecorded)

  sources = overlaps.pass_up(@onward.items(), @links.items(), edit @parts)
  spec unpassed = @waiting.contents
  @waiting.add(@parts.items())
  @front = proof_only(Front { ..front, limit: low })
  proof passes_up(front, low, self, unpassed, sources)
}

// Reads the links of a block's waiting trees, youngest first, until it comes to one that may still
// get lines from those. Returns the places that it didn't read, and the last tree that it did.
simd fn read_links<S: Spot>(
  table: Inheritance,
  block: Size,
  places: u64,
  range: Range,
  edit links: Buffer<Line<S>>,
) -> (u64, ProofOnly<Int>) {
  proved require range.end <= table.genome_length
    and lines.fits<S>(tree_in(block, 0), table.genome_length)
  claim are_read(links.items(), table, range, block, places, result.1, result.1)
  claim block * block_size <= result.1
    and lines.is_rest_of(result.0, places, tree_in(block, 0) + 1 - result.1)

  var left = places, youngest_parent = -1, count = 0
  spec var low = tree_in(block, 0) + 1
  while left != 0 {
    invariant 0 <= count <= links.room.size
      and -1 <= youngest_parent < low
      and lines.is_rest_of(left, places, tree_in(block, 0) + 1 - low)
    invariant are_read(links.room[..count], table, range, block, places, low, youngest_parent + 1)

    tree = tree_at(block, masks.first_set_bit(left))
    if tree <= youngest_parent { break }
    left = masks.clear_first_set_bit(left)
    spec before = links.room[..count]
    spec older = youngest_parent + 1
    links.make_room(count + table.link_count_of(tree))
    added = read_tree(table, tree, range, edit links.room[count..], edit youngest_parent)
    proof reads_next(
      before,
      links.room[count..][..added],
      table,
      range,
      block,
      places,
      low,
      older,
      tree,
      youngest_parent + 1,
    )
    count += added
    spec low = tree
  }

  links.size = count
  (left, proof_only(low))
}

// Reads a tree's links that overlap a range, and returns how many there are.
inline fn read_tree<S: Spot>(
  table: Inheritance,
  tree: Size,
  range: Range,
  edit room: [Line<S>],
  edit youngest_parent: Int,
) -> Int {
  proved require range.end <= table.genome_length
    and lines.fits<S>(tree, table.genome_length)
    and youngest_parent < tree
  claim 0 <= result <= room.size and old youngest_parent <= youngest_parent < tree
  claim are_links_of(room[..result], table, range, tree, youngest_parent + 1)

  spec all = table.links(tree)
  spec first = chunk.first_after(all, range.start)
  var count = 0
  table.each_link_in(tree, range, link => {
    invariant 0 <= count <= room.size
      and first + count <= all.size
      and old youngest_parent <= youngest_parent < tree
    invariant every at in 0..count {
      room[at] == line_of<S>(tree, all[first + at]) and all[first + at].parent <= youngest_parent
    }

    prove link == all[first + count]
    room[count] = line_of(tree, link)
    count += 1
    youngest_parent = max(youngest_parent, link.parent)
  })

  proof reads_tree(room[..count], table, range, tree, youngest_parent + 1)
  count
}

inline fn line_of<S: Spot>(tree: Int, link: Link) -> Line<S> {
  (start, end) = (S.at(tree, link.start), S.at(tree, link.end))
  Line { start, end, hop: start.hop_to_tree_of(S.at(link.parent, 0)) }
}

// Moves a block's lines to the batch, but for those in the later places.
inline fn Walk.take_batch(edit self, block: Size, later: u64, low: ProofOnly<Int>) {
  proved require @is_right() and @front.block == block and @front.leaves_for_later(later, low)
  claim @is_sized()
    and @front.is_batch(low, @batch.items(), @bundles)
    and are_in_block(@batch.items(), block)
  claim @front.waits_below(low, @waiting.contents, @held, @bundles)
    and are_held(@held, @held_places, block)

  @batch.size = 0
  @waiting.copy_to(block, edit @batch)
  @waiting.clear(block)
  spec taken = @batch.items()
  prove is_permutation(taken, (old @waiting.contents)[block])
  if later != 0 or @held_places != 0 { @exchange_held(later, proof_only(block)) }
  proof takes_batch(old self, self, taken, later, low)
}

// Takes the lines for the later places out of the batch, and puts in those that were held for it.
// They're held by place, so that a block of many batches doesn't go through them again and again.
fn Walk.exchange_held(edit self, later: u64, block: ProofOnly<Int>) {
  proved require are_held(@held, @held_places, block) and are_in_block(@batch.items(), block)
  claim are_held(@held, @held_places, block) and are_in_block(@batch.items(), block)
  claim are_exchanged(@batch.items(), @held, (old @batch).items(), old @held, later)

  @held.grow_to(block_size, [])
  @batch.partition(edit @parts, line => (later >> place_of(line.start.tree())) & 1 == 1)
  spec (kept, grown) = (@batch.items(), @held)
  proof splits_places((old @batch).items(), kept, @parts.items(), later)
  hold(edit @held, @parts.items())
  spec fuller = @held
  proof holds_more(fuller, grown, @parts.items(), @held_places, later, block)
  release(edit @held, @held_places & ~later, edit @batch, block)
  proof exchanges(self, old self, kept, fuller, @parts.items(), later, block)
  @held_places = later
}

inline fn hold<S: Spot>(edit held: [List<Packed<S>>], later: [Packed<S>]) {
  proved require are_valid(later)
  claim every place, now in held { now == (old held)[place] + of_place(later, place) }

  for done, line in later {
    invariant every place, now in held { now == (old held)[place] + of_place(later[..done], place) }

    held[place_of(line.start.tree())].push(line)
  }
}

inline fn release<S: Spot>(
  edit held: [List<Packed<S>>],
  places: u64,
  edit batch: Buffer<Packed<S>>,
  block: ProofOnly<Int>,
) {
  proved require held.size == block_size
    and are_held(held, u64.max_value(), block)
    and are_in_block(batch.items(), block)
  claim are_released(batch.items(), held, (old batch).items(), old held, places, block_size)
    and are_in_block(batch.items(), block)

  var left = places
  spec var from = 0
  while left != 0 {
    invariant lines.is_rest_of(left, places, from) and are_in_block(batch.items(), block)
    invariant are_released(batch.items(), held, (old batch).items(), old held, places, from)

    place = masks.first_set_bit(left)
    spec before = batch.items()
    prove held[place] == (old held)[place]
    proof has_one_place(before, held[place], place)
    edit list = held[place]
    for done, line in list {
      invariant batch.items() == before + list[..done]

      batch.push(line)
    }

    if list.size <= most_room_to_hold { list.clear() } else { list = [] }
    left = masks.clear_first_set_bit(left)
    spec from = place + 1
  }
}

// Keeps the links that the batch's merge found.
simd fn Walk.record_links(edit self, block: Size, has_sampled: Bool) {
  spec all = (old @ended).items()
  proved require @is_sized() and @front.blocks > 0 and are_valid(all) and are_valid(@tied.items())
  proved require every link in all {
    link.strand().other / block_size == block
      and (has_sampled or link.strand().tree != link.strand().other)
  }

  claim @is_sized() and are_valid(@tied.items()) and @has_recorded(old self, all)

  var parents: u64 = 0, has_bundle = false
  for done, link in @ended.items() {
    invariant every place in 0..block_size {
      has_bit(parents, place) == any each in all[..done] { place_of(each.strand().other) == place }
    }

    invariant has_bundle or every each in all[..done] { each.strand().tree < @bundles.first }

    proof lines.sets_place(parents, place_of(link.far.tree()))
    parents |= u64(1) << place_of(link.far.tree())
    has_bundle |= @bundles.has(link.start)
  }

  @found.parents[block] |= parents
  proof marks_parents(@found.parents, old @found.parents, block, parents, all)
  if has_bundle {
    @ended.partition(edit @parts, link => @bundles.has(link.start))
    for done, link in @parts.items() {
      invariant @tied.items() == (old @tied).items() + @parts.items()[..done]

      @tied.push(link)
    }
  }

  prove @tied.items()
    == (old @tied).items() + all.filter(link => link.strand().tree >= @bundles.first)
  prove @ended.items() == all.filter(link => link.strand().tree < @bundles.first)

  // A sampled tree's own lines have ended too, but it isn't its own parent.
  prove every link in all {
    (link.line().hop == 0) == (link.strand().tree == link.strand().other)
  } by {
    lines.hops_between(link.start, link.far)
  }

  if has_sampled { @ended.partition(edit @parts, link => link.line().hop == 0) }
  prove every link in @ended.items() {
    all.has(link)
      and link.strand().tree < @bundles.first
      and link.strand().tree != link.strand().other
  }

  prove every link in all {
    link.strand().tree >= @bundles.first
      or link.strand().tree == link.strand().other
      or @ended.items().has(link)
  }

  @found.links.add(@ended.items())
  proof sorts_out_links(self, old self, all, @ended.items())
}

// Traces the links from bundles back to real trees. A bundle may hold parts of older ones.
fn Walk.untie(edit self) {
  proved require @is_right() and @front.blocks > 0
  claim @is_right() and @tied.size == 0

  while @tied.size > 0 {
    invariant @is_right()

    spec before = self
    @bundles.open(@tied.items(), edit @parts)
    spec opened = @parts.items()
    proof unfold @bundles.opens_to(@tied.items(), opened)
    @parts.partition(edit @tied, link => @bundles.has(link.start))
    prove @tied.items() == opened.filter(link => link.strand().tree >= @bundles.first)
    prove @parts.items() == opened.filter(link => link.strand().tree < @bundles.first)
    @found.links.add(@parts.items())
    proof unties(self, before, opened, @parts.items())
  }
}
