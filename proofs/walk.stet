// What's true of a walk between its batches, and why each step of a batch keeps it true.

part of walk

// The walk has done the trees from `limit` on. Those of `block` have been given their own lines.
spec data Front { history: History, start: Int, end: Int, blocks: Int, block: Int, limit: Int }

// Stands for the tree that a sampled tree's own lines are from.
const own = -2

spec fn tree_in(block: Int, place: Int) -> Int { (block + 1) * block_size - 1 - place }

spec fn Walk.is_right(self) -> Bool {
  @is_sized()
    and are_held(@held, @held_places, @front.block)
    and @front.waits_below(@front.limit, @waiting.contents, @held, @bundles)
    and are_valid(@tied.items())
    and @front.has_links(@front.limit, @found.links.contents, @tied.items(), @bundles)
    and @front.has_parents(@front.limit, @found.parents)
}

spec fn Walk.is_sized(self) -> Bool {
  Front { history, start, end, blocks, block, limit } = @front
  (start == @range.start
      and end == @range.end
      and end <= history.table.genome_length <= S.last_position())
    and history.table.tree_count() <= blocks * block_size <= S.last_tree() + 1
    and (0 <= block <= blocks
      and block * block_size <= limit <= min(block + 1, blocks) * block_size)
    and @bundles.first == blocks * block_size
    and (@waiting.contents.size == blocks
      and @found.links.contents.size == blocks
      and @found.parents.size == blocks)
}

// The lines that wait.

spec fn source_of<S: Spot>(strand: Strand, position: Int, bundles: Bundles<S>) -> Int {
  if strand.other == strand.tree { own } else { bundles.origin(strand.other, position) }
}

// How many of the lines are in a tree at a position, and are from this source.
spec fn tally<S: Spot>(
  all: [Packed<S>],
  bundles: Bundles<S>,
  tree: Int,
  source: Int,
  position: Int,
) -> Int {
  all.count(
    line => line.strand().is_at(tree, position)
      and source_of(line.strand(), position, bundles) == source
  )
}

// How many there should be, once the trees from `limit` on are done.
spec fn Front.due(self, limit: Int, tree: Int, source: Int, position: Int) -> Int {
  if not @start <= position < @end { return 0 }
  if source == own {
    2 * Int(@block * block_size <= tree < limit and @history.is_sampled(tree))
  } else {
    Int(@history.waits(source, tree, limit, position))
  }
}

spec fn held_at<S: Spot>(held: [List<Packed<S>>], place: Int) -> [Packed<S>] {
  if 0 <= place < held.size { held[place] } else { [] }
}

spec fn pending<S: Spot>(
  waiting: [List<Packed<S>>],
  held: [List<Packed<S>>],
  bundles: Bundles<S>,
  tree: Int,
  source: Int,
  position: Int,
) -> Int {
  tally(pile_of(waiting, tree), bundles, tree, source, position)
    + tally(held_at(held, place_of_number(tree)), bundles, tree, source, position)
}

spec fn place_of_number(tree: Int) -> Int { block_size - 1 - tree.floor_mod(block_size) }

// Whether the lines that wait are just those that are due at the trees before `low`.
spec fn Front.waits_below<S: Spot>(
  self,
  low: Int,
  waiting: [List<Packed<S>>],
  held: [List<Packed<S>>],
  bundles: Bundles<S>,
) -> Bool {
  opaque

  every tree: Int {
    every source: Int {
      every position: Int {
        pending(waiting, held, bundles, tree, source, position)
          == if tree < low { @due(@limit, tree, source, position) } else { 0 }
      }
    }
  }
}

// Whether these are just the lines that are due at the other trees, and those can go together.
spec fn Front.is_batch<S: Spot>(self, low: Int, batch: [Packed<S>], bundles: Bundles<S>) -> Bool {
  opaque

  every tree: Int {
    every source: Int {
      every position: Int {
        tally(batch, bundles, tree, source, position)
          == if tree < low { 0 } else { @due(@limit, tree, source, position) }
      }
    }
  }
}

spec fn Front.can_pass(self, low: Int) -> Bool {
  0 <= @block * block_size <= low <= @limit <= Int.max_value() + 1
    and 0 <= @start < @end <= Int.max_value()
    and every position in @start..@end { @history.is_batch(low, @limit, position) }
}

spec fn are_held<S: Spot>(held: [List<Packed<S>>], places: u64, block: Int) -> Bool {
  held.size <= block_size and every place, list in held {
    every line in list {
      line.is_valid() and line.strand().tree == tree_in(block, place) and has_bit(places, place)
    }
  }
}

// The links that are found.

spec fn is_recorded<S: Spot>(
  found: [List<Packed<S>>],
  tied: [Packed<S>],
  bundles: Bundles<S>,
  tree: Int,
  parent: Int,
  position: Int,
) -> Bool {
  leads(pile_of(found, tree), tree, parent, position) or bundles.gives(tied, tree, parent, position)
}

spec fn Front.has_links<S: Spot>(
  self,
  limit: Int,
  found: [List<Packed<S>>],
  tied: [Packed<S>],
  bundles: Bundles<S>,
) -> Bool {
  opaque

  every tree: Int {
    every parent: Int {
      every position: Int {
        is_recorded(found, tied, bundles, tree, parent, position)
          == (parent >= limit and @joins(tree, parent, position))
      }
    }
  }
}

spec fn Front.has_parents(self, limit: Int, parents: [u64]) -> Bool {
  opaque

  every tree: Int { is_marked(parents, tree) == (tree >= limit and @needs(tree)) }
}

spec fn Front.joins(self, tree: Int, parent: Int, position: Int) -> Bool {
  @start <= position < @end and @history.joins(tree, parent, position)
}

spec fn Front.needs(self, tree: Int) -> Bool {
  any position in @start..@end { @history.needs(tree, position) }
}

// The start and the end.

proof fn starts_walk<S: Spot>(walk: Walk<S>) {
  spec front = walk.front

  require walk.is_sized(), front.block == front.blocks, walk.held.size == 0, walk.tied.size == 0
  require every pile in walk.waiting.contents { pile.size == 0 }
  require every pile in walk.found.links.contents { pile.size == 0 }
  require every places in walk.found.parents { places == 0 }

  claim walk.is_right()
}

proof fn ends_walk<S: Spot>(walk: Walk<S>) {
  spec front = walk.front

  require walk.is_right(), front.limit == 0, walk.tied.size == 0

  claim walk.found.is_right(front.history, front.start, front.end)
}

// The start and the end of a block.

spec fn own_line<S: Spot>(tree: Int, range: Range) -> Packed<S> {
  if lines.fits<S>(tree, range.end) {
    Packed { start: S.at(tree, range.start), far: S.at(tree, range.end) }
  } else {
    Packed { start: 0, far: 0 }
  }
}

// The own lines of the sampled trees in the first few places.
spec fn own_lines<S: Spot>(block: Int, sampled: u64, range: Range, count: Int) -> [Packed<S>] {
  opaque

  if count <= 0 { return [] }
  line = own_line<S>(tree_in(block, count - 1), range)
  earlier = own_lines<S>(block, sampled, range, count - 1)
  if has_bit(sampled, count - 1) { earlier + [line, line] } else { earlier }
}

proof fn skips_places<S: Spot>(block: Int, sampled: u64, range: Range, from: Int, to: Int) {
  require 0 <= from <= to, every place in from..to { not has_bit(sampled, place) }
  decreases to
  claim own_lines<S>(block, sampled, range, to) == own_lines<S>(block, sampled, range, from)
  claim own_lines<S>(block, sampled, range, 0).size == 0

  if from < to { skips_places<S>(block, sampled, range, from, to - 1) }
}

proof fn makes_own_lines<S: Spot>(block: Int, sampled: u64, range: Range, place: Int) {
  spec tree = tree_in(block, place)
  spec line = own_line<S>(tree, range)

  require 0 <= place < block_size, block >= 0, lines.fits<S>(tree, range.end)

  claim line.is_valid()
    and line.strand() == Strand { tree, other: tree, start: range.start, end: range.end }
  claim piles.block_in(line) == block
  claim own_lines<S>(block, sampled, range, place + 1)
    == own_lines<S>(block, sampled, range, place)
      + if has_bit(sampled, place) { [line, line] } else { [] }

  lines.makes_spot<S>(tree, range.start)
  lines.makes_spot<S>(tree, range.end)
}

proof fn counts_own_lines<S: Spot>(
  block: Int,
  sampled: u64,
  range: Range,
  count: Int,
  bundles: Bundles<S>,
  tree: Int,
  source: Int,
  position: Int,
) {
  spec place = tree_in(block, 0) - tree

  require 0 <= count <= block_size, block >= 0, lines.fits<S>(tree_in(block, 0), range.end)
  decreases count

  claim tally(own_lines<S>(block, sampled, range, count), bundles, tree, source, position)
    == 2 * Int(
      source == own
        and range.start <= position < range.end
        and 0 <= place < count
        and has_bit(sampled, place)
    )

  skips_places<S>(block, sampled, range, 0, 0)
  if count > 0 {
    counts_own_lines(block, sampled, range, count - 1, bundles, tree, source, position)
    makes_own_lines<S>(block, sampled, range, count - 1)
  }
}

proof fn starts_block<S: Spot>(walk: Walk<S>, before: Walk<S>, sampled: u64) {
  spec front = walk.front
  spec block = front.block
  spec piled = before.waiting.contents

  require before.is_right(),
    before.held_places == 0,
    block >= 0,
    front.limit == (block + 1) * block_size
  require before.front == Front { ..front, block: block + 1 }
  require identical(walk, Walk { ..before, waiting: walk.waiting, front: walk.front })
  require every place in 0..block_size {
    has_bit(sampled, place) == front.history.is_sampled(tree_in(block, place))
  }

  require walk.waiting.contents
    == if sampled == 0 {
      piled
    } else {
      piled.with_item_at(block, piled[block] + own_lines<S>(block, sampled, walk.range, block_size))
    }

  claim walk.is_right()

  unfold before.front.waits_below(front.limit, piled, walk.held, walk.bundles)
  prove every tree: Int {
    every source: Int {
      every position: Int {
        pending(walk.waiting.contents, walk.held, walk.bundles, tree, source, position)
          == if tree < front.limit { front.due(front.limit, tree, source, position) } else { 0 }
      }
    }
  } by {
    prove pending(piled, walk.held, walk.bundles, tree, source, position)
      == if tree < front.limit { before.front.due(front.limit, tree, source, position) } else { 0 }
    if block * block_size <= tree < front.limit {
      counts_own_lines(block, sampled, walk.range, block_size, walk.bundles, tree, source, position)
    }
  }
}

// A tree of the block that any line is due at has its place set.
proof fn has_place<S: Spot>(walk: Walk<S>, tree: Int, position: Int) {
  spec front = walk.front

  require walk.is_right(),
    front.block * block_size <= tree < front.limit,
    front.start <= position < front.end
  require front.history.is_reached(tree, front.limit, position)

  claim has_bit(
    walk.waiting.places_in(front.block) | walk.held_places,
    tree_in(front.block, 0) - tree,
  )

  unfold front.waits_below(front.limit, walk.waiting.contents, walk.held, walk.bundles)
  source = if front.history.is_sampled(tree) {
    own
  } else {
    front.history.some_source(tree, front.limit, position)
  }

  prove pending(walk.waiting.contents, walk.held, walk.bundles, tree, source, position) > 0
  lines.places_are_in_order(tree)
  prove has_bit(walk.waiting.places_in(front.block), place_of(tree))
    or has_bit(walk.held_places, place_of(tree))
}

// The rest of a block's trees are a batch that has no lines.
proof fn ends_block<S: Spot>(walk: Walk<S>) {
  spec front = walk.front
  spec low = front.block * block_size
  spec next = Front { ..front, limit: low }

  require walk.is_right(), walk.waiting.places_in(front.block) | walk.held_places == 0

  claim front.can_pass(low) and every position in front.start..front.end {
    every tree in low..front.limit { not front.history.is_reached(tree, front.limit, position) }
  }

  claim next.waits_below(low, walk.waiting.contents, walk.held, walk.bundles)
  claim next.has_links(low, walk.found.links.contents, walk.tied.items(), walk.bundles)
    and next.has_parents(low, walk.found.parents)

  Front { history, start, end, limit, .. } = front
  prove every position in start..end {
    every tree in low..limit { not history.is_reached(tree, limit, position) }
  } by {
    if history.is_reached(tree, limit, position) { has_place(walk, tree, position) }
  }

  prove front.can_pass(low)
  prove every position in start..end {
    every tree in low..limit { not history.needs(tree, position) }
  } by {
    if history.needs(tree, position) {
      needed_trees_are_reached(history, tree, low, limit, position)
    }
  }

  prove every tree: Int {
    every source: Int {
      every position: Int {
        pending(walk.waiting.contents, walk.held, walk.bundles, tree, source, position)
          == if tree < low { next.due(low, tree, source, position) } else { 0 }
      }
    }
  } by {
    if start <= position < end and tree < low {
      if history.waits(source, tree, limit, position) {} else {
        if history.waits(source, tree, low, position) {
          prove history.is_reached(
            history.carrier(source, tree, low, limit, position),
            limit,
            position,
          )
        }
      }
    }
  }
}

// Reading links.

// Whether these are links of the table, whose parents are all before `older`.
spec fn are_true<S: Spot>(links: [Line<S>], table: Inheritance, older: Int) -> Bool {
  are_in_order(links) and every link in links {
    link.strand().other < older and every position in link.strand().start..link.strand().end {
      table.parent(link.strand().tree, position) == link.strand().other
    }
  }
}

// Whether the links have each position of a range that a tree has a parent at.
spec fn covers<S: Spot>(
  links: [Line<S>],
  table: Inheritance,
  start: Int,
  end: Int,
  tree: Int,
) -> Bool {
  every position in start..end {
    table.parent(tree, position) is none
      or any link in links { link.strand().is_at(tree, position) }
  }
}

spec fn are_links_of<S: Spot>(
  links: [Line<S>],
  table: Inheritance,
  range: Range,
  tree: Int,
  older: Int,
) -> Bool {
  opaque

  are_true(links, table, older)
    and covers(links, table, range.start, range.end, tree)
    and every link in links { link.strand().tree == tree }
}

// Whether these are the links of the trees at some places, from `low` on.
spec fn are_read<S: Spot>(
  links: [Line<S>],
  table: Inheritance,
  range: Range,
  block: Int,
  places: u64,
  low: Int,
  older: Int,
) -> Bool {
  opaque

  are_true(links, table, older)
    and (every link in links { link.strand().tree >= low })
    and every tree in low..=tree_in(block, 0) {
      if has_bit(places, tree_in(block, 0) - tree) {
        covers(links, table, range.start, range.end, tree)
      }
    }
}

proof fn makes_line<S: Spot>(tree: Int, link: Link) {
  require lines.fits<S>(tree, link.end), 0 <= link.start < link.end, 0 <= link.parent < tree

  spec line = line_of<S>(tree, link)
  claim line.is_valid()
    and line.strand() == Strand { tree, other: link.parent, start: link.start, end: link.end }

  lines.makes_spot<S>(tree, link.start)
  lines.makes_spot<S>(tree, link.end)
  lines.hops_between(line.start, S.at(link.parent, 0))
}

proof fn reads_tree<S: Spot>(
  links: [Line<S>],
  table: Inheritance,
  range: Range,
  tree: Int,
  older: Int,
) {
  spec all = table.links(tree)
  spec first = chunk.first_after(all, range.start)

  require lines.fits<S>(tree, table.genome_length), first + links.size <= all.size
  require first + links.size == all.size or all[first + links.size].start >= range.end
  require every at, line in links {
    line == line_of<S>(tree, all[first + at]) and all[first + at].parent < older
  }

  claim are_links_of(links, table, range, tree, older)

  prove every at, line in links {
    line.is_valid()
      and line.strand() == Strand {
        tree,
        other: all[first + at].parent,
        start: all[first + at].start,
        end: all[first + at].end,
      }
  } by {
    makes_line<S>(tree, all[first + at])
  }

  prove every j in 0..links.size {
    every i in 0..j { links[i].end <= links[j].start }
  } by {
    lines.spots_are_in_order(links[j].start, links[i].end)
  }
}

proof fn reads_next<S: Spot>(
  links: [Line<S>],
  more: [Line<S>],
  table: Inheritance,
  range: Range,
  block: Int,
  places: u64,
  low: Int,
  was_older: Int,
  tree: Int,
  older: Int,
) {
  require are_read(links, table, range, block, places, low, was_older),
    are_links_of(more, table, range, tree, older)
  require tree < low,
    was_older <= older,
    every between in tree + 1..low { not has_bit(places, tree_in(block, 0) - between) }
  claim are_read(links + more, table, range, block, places, tree, older)

  prove every a in links {
    every b in more { a.end <= b.start }
  }

  prove are_true(links + more, table, older)
}

// Whether a tree that lines have reached is in the later places just if it's before `low`.
spec fn Front.leaves_for_later(self, later: u64, low: Int) -> Bool {
  opaque

  @block * block_size <= low <= @limit
    and @block < @blocks
    and every tree in @block * block_size..@limit {
      every position in @start..@end {
        if @history.is_reached(tree, @limit, position) {
          has_bit(later, tree_in(@block, 0) - tree) == (tree < low)
        }
      }
    }
}

// Whether these are the links that a batch's lines go up by.
spec fn Front.has_read<S: Spot>(self, low: Int, links: [Line<S>]) -> Bool {
  opaque

  (every link in links {
    every position in link.strand().start..link.strand().end {
      @history.table.parent(link.strand().tree, position) == link.strand().other
    }
  })
    and every tree in low..@limit {
      every position in @start..@end {
        if @history.is_reached(tree, @limit, position)
            and @history.table.parent(tree, position) is not none {
          any link in links { link.strand().is_at(tree, position) }
        }
      }
    }
}

proof fn reads_batch<S: Spot>(walk: Walk<S>, later: u64, last_read: Int) {
  spec front = walk.front
  spec low = min(last_read, front.limit)
  spec places = walk.waiting.places_in(front.block) | walk.held_places
  spec links = walk.links.items()

  require walk.is_right(), front.block < front.blocks, front.block * block_size <= last_read
  require lines.is_rest_of(later, places, tree_in(front.block, 0) + 1 - last_read)
  require are_read(
    links, front.history.table, walk.range, front.block, places, last_read, last_read,
  )

  claim front.can_pass(low)
    and front.leaves_for_later(later, low)
    and front.has_read(low, links)
    and are_in_order(links)

  prove every tree in front.block * block_size..front.limit {
    every position in front.start..front.end {
      if front.history.is_reached(tree, front.limit, position) {
        has_bit(places, tree_in(front.block, 0) - tree)
      }
    }
  } by {
    if front.history.is_reached(tree, front.limit, position) { has_place(walk, tree, position) }
  }

  prove front.has_read(low, links)
}

// Taking a batch.

spec fn of_place<S: Spot>(all: [Packed<S>], place: Int) -> [Packed<S>] {
  all.filter(line => place_of(tree_of(line.start)) == place)
}

// Whether each place's lines are now all held if it's a later one, and all in the batch if not.
spec fn are_exchanged<S: Spot>(
  batch: [Packed<S>],
  held: [List<Packed<S>>],
  old_batch: [Packed<S>],
  old_held: [List<Packed<S>>],
  later: u64,
) -> Bool {
  every place in 0..block_size {
    if has_bit(later, place) {
      of_place(batch, place).size == 0
        and held_at(held, place) == held_at(old_held, place) + of_place(old_batch, place)
    } else {
      held_at(held, place).size == 0
        and of_place(batch, place) == of_place(old_batch, place) + held_at(old_held, place)
    }
  }
}

// Whether the lines for some places have gone to the batch, as far as `limit`.
spec fn are_released<S: Spot>(
  batch: [Packed<S>],
  held: [List<Packed<S>>],
  old_batch: [Packed<S>],
  old_held: [List<Packed<S>>],
  places: u64,
  limit: Int,
) -> Bool {
  held.size == old_held.size and every place, list in old_held {
    if place < limit and has_bit(places, place) {
      held[place].size == 0 and of_place(batch, place) == of_place(old_batch, place) + list
    } else {
      held[place] == list and of_place(batch, place) == of_place(old_batch, place)
    }
  }
}

proof fn splits_places<S: Spot>(
  all: [Packed<S>],
  kept: [Packed<S>],
  moved: [Packed<S>],
  later: u64,
) {
  require kept == of_places(all, later, false), moved == of_places(all, later, true)
  claim are_split(all, kept, moved, later)

  prove every place in 0..block_size {
    if has_bit(later, place) {
      of_place(kept, place).size == 0 and of_place(moved, place) == of_place(all, place)
    } else {
      of_place(moved, place).size == 0 and of_place(kept, place) == of_place(all, place)
    }
  } by {
    keeps_place(all, later, false, place)
    keeps_place(all, later, true, place)
  }
}

spec fn of_places<S: Spot>(all: [Packed<S>], places: u64, is_set: Bool) -> [Packed<S>] {
  all.filter(line => has_bit(places, place_of(tree_of(line.start))) == is_set)
}

proof fn keeps_place<S: Spot>(all: [Packed<S>], places: u64, is_set: Bool, place: Int) {
  decreases all.size
  claim of_place(of_places(all, places, is_set), place)
    == if has_bit(places, place) == is_set { of_place(all, place) } else { [] }

  if all.size == 0 { return }
  (rest, last) = (all[..all.size - 1], all[all.size - 1])
  keeps_place(rest, places, is_set, place)
}

proof fn moves_tally<S: Spot>(
  batch: [Packed<S>],
  held: [List<Packed<S>>],
  old_batch: [Packed<S>],
  old_held: [List<Packed<S>>],
  later: u64,
  bundles: Bundles<S>,
  tree: Int,
  source: Int,
  position: Int,
) {
  require 0 <= tree <= Int.max_value(), are_exchanged(batch, held, old_batch, old_held, later)

  spec place = place_of(tree)
  spec all = tally(old_batch, bundles, tree, source, position)
    + tally(held_at(old_held, place), bundles, tree, source, position)
  claim tally(batch, bundles, tree, source, position) == if has_bit(later, place) { 0 } else { all }
  claim tally(held_at(held, place), bundles, tree, source, position)
    == if has_bit(later, place) { all } else { 0 }

  tallies_place(batch, bundles, tree, source, position)
  tallies_place(old_batch, bundles, tree, source, position)
  if has_bit(later, place) {} else {
    prove held_at(held, place).size == 0
      and of_place(batch, place) == of_place(old_batch, place) + held_at(old_held, place)
  }
}

proof fn holds_more<S: Spot>(
  held: [List<Packed<S>>],
  before: [List<Packed<S>>],
  moved: [Packed<S>],
  places: u64,
  later: u64,
  block: Int,
) {
  require are_held(before, places, block), are_in_block(moved, block), held.size == before.size
  require every line in moved { has_bit(later, place_of(tree_of(line.start))) }
  require every place, list in held { list == before[place] + of_place(moved, place) }
  claim are_held(held, places | later, block) and are_held(held, u64.max_value(), block)

  prove every place, list in held {
    every line in list {
      before[place].has(line) or (moved.has(line) and place_of(tree_of(line.start)) == place)
    }
  }
}

proof fn exchanges<S: Spot>(
  walk: Walk<S>,
  before: Walk<S>,
  kept: [Packed<S>],
  fuller: [List<Packed<S>>],
  moved: [Packed<S>],
  later: u64,
  block: Int,
) {
  spec (batch, all, places) = (walk.batch.items(), before.batch.items(), before.held_places)

  require are_held(before.held, places, block),
    are_held(fuller, places | later, block),
    fuller.size == block_size
  require are_split(all, kept, moved, later),
    are_released(batch, walk.held, kept, fuller, places & ~later, block_size)
  require every place, list in fuller {
    list == held_at(before.held, place) + of_place(moved, place)
  }

  claim are_held(walk.held, later, block)
    and are_exchanged(batch, walk.held, all, before.held, later)

  prove every place in 0..block_size {
    has_bit(places, place) or held_at(before.held, place).size == 0
  }
}

spec fn are_split<S: Spot>(
  all: [Packed<S>],
  kept: [Packed<S>],
  moved: [Packed<S>],
  later: u64,
) -> Bool {
  every place in 0..block_size {
    if has_bit(later, place) {
      of_place(kept, place).size == 0 and of_place(moved, place) == of_place(all, place)
    } else {
      of_place(moved, place).size == 0 and of_place(kept, place) == of_place(all, place)
    }
  }
}

proof fn has_one_place<S: Spot>(batch: [Packed<S>], list: [Packed<S>], place: Int) {
  require every line in list { place_of(tree_of(line.start)) == place }
  claim every each in 0..block_size {
    of_place(batch + list, each)
      == if each == place { of_place(batch, each) + list } else { of_place(batch, each) }
  }
}

proof fn tallies_place<S: Spot>(
  all: [Packed<S>],
  bundles: Bundles<S>,
  tree: Int,
  source: Int,
  position: Int,
) {
  require 0 <= tree <= Int.max_value()
  claim tally(of_place(all, place_of(tree)), bundles, tree, source, position)
    == tally(all, bundles, tree, source, position)
}

proof fn takes_batch<S: Spot>(
  before: Walk<S>,
  walk: Walk<S>,
  taken: [Packed<S>],
  later: u64,
  low: Int,
) {
  spec front = before.front
  spec block = front.block
  spec batch = walk.batch.items()

  require before.is_right(), front.leaves_for_later(later, low), block < front.blocks
  require is_permutation(taken, before.waiting.contents[block]),
    walk.waiting.contents == before.waiting.contents.with_item_at(block, [])
  require are_in_block(batch, block), are_held(walk.held, walk.held_places, block)
  require are_exchanged(batch, walk.held, taken, before.held, later)

  claim front.is_batch(low, batch, before.bundles)
    and front.waits_below(low, walk.waiting.contents, walk.held, before.bundles)

  bundles = before.bundles
  prove every tree: Int {
    every source: Int {
      every position: Int {
        tally(batch, bundles, tree, source, position)
            == (if tree < low { 0 } else { front.due(front.limit, tree, source, position) })
          and pending(walk.waiting.contents, walk.held, bundles, tree, source, position)
            == if tree < low { front.due(front.limit, tree, source, position) } else { 0 }
      }
    }
  } by {
    due = front.due(front.limit, tree, source, position)
    prove pending(before.waiting.contents, before.held, bundles, tree, source, position) == due
    if block * block_size <= tree <= tree_in(block, 0) {
      lines.places_are_in_order(tree)
      moves_tally(batch, walk.held, taken, before.held, later, bundles, tree, source, position)
      was_held = tally(held_at(before.held, place_of(tree)), bundles, tree, source, position)
      prove tally(before.waiting.contents[block], bundles, tree, source, position) + was_held == due
      prove tally(batch, bundles, tree, source, position)
        == if has_bit(later, place_of(tree)) { 0 } else { due }
      prove tally(held_at(walk.held, place_of(tree)), bundles, tree, source, position)
        == if has_bit(later, place_of(tree)) { due } else { 0 }
      prove due == 0 or front.history.is_reached(tree, front.limit, position)
    } else {
      prove tally(batch, bundles, tree, source, position) == 0
      prove tally(held_at(walk.held, place_of_number(tree)), bundles, tree, source, position) == 0
      prove tally(held_at(before.held, place_of_number(tree)), bundles, tree, source, position) == 0
    }
  }
}

// Merging.

// Each line of a batch is one that's due.
proof fn is_due<S: Spot>(
  front: Front,
  low: Int,
  batch: [Packed<S>],
  bundles: Bundles<S>,
  tree: Int,
  other: Int,
  position: Int,
) {
  spec source = bundles.origin(other, position)

  require front.is_batch(low, batch, bundles), leads(batch, tree, other, position)

  claim low <= tree < front.limit and front.start <= position < front.end
  claim if other == tree {
    front.history.is_sampled(tree)
  } else {
    front.history.waits(source, tree, front.limit, position)
  }

  prove tally(batch, bundles, tree, if other == tree { own } else { source }, position) > 0
}

// A line of a batch that's from this source.
spec fn line_from<S: Spot>(
  front: Front,
  low: Int,
  batch: [Packed<S>],
  bundles: Bundles<S>,
  tree: Int,
  source: Int,
  position: Int,
) -> Packed<S> {
  opaque

  require front.can_pass(low),
    front.is_batch(low, batch, bundles),
    tree >= low,
    front.due(front.limit, tree, source, position) > 0
  claim batch.has(result)
    and result.strand().is_at(tree, position)
    and source_of(result.strand(), position, bundles) == source

  unfold front.is_batch(low, batch, bundles)
  prove tally(batch, bundles, tree, source, position) > 0
  batch[
    batch.find_where(
      line => line.strand().is_at(tree, position)
        and source_of(line.strand(), position, bundles) == source
    ) else never
  ]
}

proof fn meets_where_needed<S: Spot>(
  front: Front,
  low: Int,
  batch: [Packed<S>],
  bundles: Bundles<S>,
  tree: Int,
  position: Int,
) {
  require front.can_pass(low), front.is_batch(low, batch, bundles)
  claim (depth(batch, tree, position) > 1)
    == (low <= tree < front.limit
      and front.start <= position < front.end
      and front.history.needs(tree, position))

  Front { history, limit, .. } = front
  unfold front.is_batch(low, batch, bundles)
  if low <= tree < limit and front.start <= position < front.end and history.needs(tree, position) {
    if history.is_sampled(tree) {
      prove tally(batch, bundles, tree, own, position) == 2
    } else {
      (a, b) = history.two_sources(tree, low, limit, position)
      prove tally(batch, bundles, tree, a, position) + tally(batch, bundles, tree, b, position)
        <= depth(batch, tree, position)
    }
  } else {
    if batch.first_where(each => each.strand().is_at(tree, position)) is some(first) {
      source = source_of(first.strand(), position, bundles)
      is_due(front, low, batch, bundles, tree, first.strand().other, position)
      if history.is_sampled(tree) { sampled_trees_are_needed(history, tree, position) }
      prove every line in batch {
        if line.strand().is_at(tree, position) {
          source_of(line.strand(), position, bundles) == source
        }
      } by {
        is_due(front, low, batch, bundles, tree, line.strand().other, position)
        other = source_of(line.strand(), position, bundles)
        if other != source {
          two_lines_meet(history, source, other, tree, limit, position)
        }
      }

      prove tally(batch, bundles, tree, source, position) == 1
      prove depth(batch, tree, position) <= tally(batch, bundles, tree, source, position)
    }
  }
}

// Whether these are just the lines that should leave the trees of a batch.
spec fn Front.sends<S: Spot>(self, low: Int, onward: [Line<S>], bundles: Bundles<S>) -> Bool {
  opaque

  every tree: Int {
    every source: Int {
      every position: Int {
        bundles.flows(onward, tree, source, position) == @carries(low, tree, source, position)
      }
    }
  }
}

spec fn Front.carries(self, low: Int, tree: Int, source: Int, position: Int) -> Bool {
  low <= tree < @limit
    and @start <= position < @end
    and @history.carries(tree, source, @limit, position)
}

proof fn is_carried<S: Spot>(
  front: Front,
  low: Int,
  batch: [Packed<S>],
  onward: [Line<S>],
  bundles: Bundles<S>,
  line: Line<S>,
  position: Int,
) {
  spec strand = line.strand()

  require front.can_pass(low), front.is_batch(low, batch, bundles), front.limit <= bundles.first
  require overlaps.are_onward(onward, batch), onward.has(line), strand.has(position)

  claim front.carries(low, strand.tree, bundles.origin(strand.other, position), position)

  meets_where_needed(front, low, batch, bundles, strand.tree, position)
  if depth(batch, strand.tree, position) <= 1 {
    is_due(front, low, batch, bundles, strand.tree, strand.other, position)
    if front.history.is_sampled(strand.tree) {
      sampled_trees_are_needed(front.history, strand.tree, position)
    }
  }
}

proof fn merges_onward<S: Spot>(
  front: Front,
  low: Int,
  batch: [Packed<S>],
  onward: [Line<S>],
  bundles: Bundles<S>,
) {
  require front.can_pass(low),
    front.is_batch(low, batch, bundles),
    front.limit <= bundles.first,
    overlaps.are_onward(onward, batch)
  claim front.sends(low, onward, bundles) and are_in_order(onward) and bundles.knows(onward)

  Front { history, limit, .. } = front
  unfold overlaps.are_onward(onward, batch)
  prove every line in onward { line.strand().other < bundles.next() } by {
    lines.spots_are_in_order(line.start, line.end)
    is_carried(front, low, batch, onward, bundles, line, line.strand().start)
  }

  prove every tree: Int {
    every source: Int {
      every position: Int {
        bundles.flows(onward, tree, source, position) == front.carries(low, tree, source, position)
      }
    }
  } by {
    if onward.first_where(
      each => each.strand().is_at(tree, position)
        and bundles.origin(each.strand().other, position) == source
    ) is some(line) {
      is_carried(front, low, batch, onward, bundles, line, position)
    }

    if front.carries(low, tree, source, position) {
      if history.needs(tree, position) {
        needed_trees_are_reached(history, tree, low, limit, position)
      }

      any_source = if history.is_sampled(tree) {
        own
      } else {
        history.some_source(tree, limit, position)
      }

      arrival = line_from(front, low, batch, bundles, tree, any_source, position)
      prove arrival.strand().has(position)
        and any each in onward { each.strand().is_at(tree, position) }
      if onward.first_where(each => each.strand().is_at(tree, position)) is some(line) {
        is_carried(front, low, batch, onward, bundles, line, position)
        other = bundles.origin(line.strand().other, position)
        if other != source {
          two_lines_meet(history, source, other, tree, limit, position)
        }
      }
    }
  }

  unfold front.sends(low, onward, bundles)
}

// Whether one of the links gives this real tree a parent, and isn't from a tree's own line.
spec fn ends_in<S: Spot>(
  ended: [Packed<S>],
  bundles: Bundles<S>,
  tree: Int,
  parent: Int,
  position: Int,
) -> Bool {
  any link in ended {
    link.strand().has(position)
      and link.strand().other == parent
      and link.strand().tree != parent
      and bundles.origin(link.strand().tree, position) == tree
  }
}

// Whether these are just the links to the trees of a batch, and any of their own lines.
spec fn Front.finds<S: Spot>(self, low: Int, ended: [Packed<S>], bundles: Bundles<S>) -> Bool {
  opaque

  (every tree: Int {
    every parent: Int {
      every position: Int {
        ends_in(ended, bundles, tree, parent, position)
          == (low <= parent < @limit and @joins(tree, parent, position))
      }
    }
  })
    and every tree: Int {
      (any link in ended { link.strand().other == tree }) == (low <= tree < @limit and @needs(tree))
    }
}

spec fn Front.ends_in_batch<S: Spot>(self, low: Int, ended: [Packed<S>]) -> Bool {
  every link in ended {
    link.is_valid()
      and low <= link.strand().other < @limit
      and (link.strand().tree != link.strand().other or @history.is_sampled(link.strand().other))
  }
}

proof fn has_ended<S: Spot>(
  front: Front,
  low: Int,
  batch: [Packed<S>],
  ended: [Packed<S>],
  bundles: Bundles<S>,
  link: Packed<S>,
  position: Int,
) {
  spec strand = link.strand()

  require front.can_pass(low),
    front.is_batch(low, batch, bundles),
    overlaps.are_ended(ended, batch),
    ended.has(link),
    strand.has(position)

  claim low <= strand.other < front.limit
    and front.start <= position < front.end
    and front.history.needs(strand.other, position)
  claim if strand.tree == strand.other {
    front.history.is_sampled(strand.other)
  } else {
    front.history.joins(bundles.origin(strand.tree, position), strand.other, position)
  }

  meets_where_needed(front, low, batch, bundles, strand.other, position)
  is_due(front, low, batch, bundles, strand.other, strand.tree, position)
}

proof fn merges_ended<S: Spot>(
  front: Front,
  low: Int,
  batch: [Packed<S>],
  ended: [Packed<S>],
  bundles: Bundles<S>,
) {
  require front.can_pass(low), front.is_batch(low, batch, bundles), overlaps.are_ended(ended, batch)
  claim front.finds(low, ended, bundles) and front.ends_in_batch(low, ended)

  Front { history, limit, .. } = front
  prove every link in ended {
    low <= link.strand().other < limit
      and front.needs(link.strand().other)
      and (link.strand().tree != link.strand().other or history.is_sampled(link.strand().other))
  } by {
    has_ended(front, low, batch, ended, bundles, link, link.strand().start)
  }

  prove every tree: Int {
    every parent: Int {
      every position: Int {
        ends_in(ended, bundles, tree, parent, position)
          == (low <= parent < limit and front.joins(tree, parent, position))
      }
    }
  } by {
    if ended.first_where(
      each => each.strand().has(position)
        and each.strand().other == parent
        and each.strand().tree != parent
        and bundles.origin(each.strand().tree, position) == tree
    ) is some(link) {
      has_ended(front, low, batch, ended, bundles, link, position)
    }

    if low <= parent < limit and front.joins(tree, parent, position) {
      waiting_lines_join(history, tree, parent, low, limit, position)
      meets_where_needed(front, low, batch, bundles, parent, position)
      prove leads(
        ended,
        line_from(front, low, batch, bundles, parent, tree, position).strand().other,
        parent,
        position,
      )
    }
  }

  prove every tree in low..limit {
    every position in front.start..front.end {
      if history.needs(tree, position) {
        any link in ended { link.strand().other == tree }
      }
    }
  } by {
    if history.needs(tree, position) {
      meets_where_needed(front, low, batch, bundles, tree, position)
      if batch.first_where(each => each.strand().is_at(tree, position)) is some(line) {
        prove leads(ended, line.strand().other, tree, position)
      }
    }
  }
}

// Tying, which changes what none of the lines and links mean.

proof fn keeps_tally<S: Spot>(
  all: [Packed<S>],
  bundles: Bundles<S>,
  before: Bundles<S>,
  tree: Int,
  source: Int,
  position: Int,
) {
  require bundles.extends(before), tally(all, before, tree, -1, position) == 0
  claim tally(all, bundles, tree, source, position) == tally(all, before, tree, source, position)
}

proof fn ties<S: Spot>(
  front: Front,
  low: Int,
  walk: Walk<S>,
  merged: [Line<S>],
  before: Bundles<S>,
) {
  spec bundles = walk.bundles
  spec onward = walk.onward.items()
  spec found = walk.found.links.contents
  spec tied = walk.tied.items()
  spec ended = walk.ended.items()

  require bundles.extends(before), before.knows(merged)
  require onward == merged or bundles.flow_alike(onward, merged)
  require front.sends(low, merged, before), front.finds(low, ended, before)
  require front.waits_below(low, walk.waiting.contents, walk.held, before),
    front.has_links(front.limit, found, tied, before)

  claim front.sends(low, onward, bundles) by {
    prove every tree: Int {
      every source: Int {
        every position: Int {
          bundles.flows(onward, tree, source, position)
            == before.flows(merged, tree, source, position)
        }
      }
    }
  }

  claim front.finds(low, ended, bundles) by {
    prove every tree: Int {
      every parent: Int {
        every position: Int {
          ends_in(ended, bundles, tree, parent, position)
            == ends_in(ended, before, tree, parent, position)
        }
      }
    } by {
      prove not ends_in(ended, before, -1, parent, position)
    }
  }

  claim front.has_links(front.limit, found, tied, bundles) by {
    prove every tree: Int {
      every parent: Int {
        every position: Int {
          bundles.gives(tied, tree, parent, position) == before.gives(tied, tree, parent, position)
        }
      }
    } by {
      prove not is_recorded(found, tied, before, -1, parent, position)
    }
  }

  claim front.waits_below(low, walk.waiting.contents, walk.held, bundles) by {
    prove every tree: Int {
      every source: Int {
        every position: Int {
          pending(walk.waiting.contents, walk.held, bundles, tree, source, position)
            == pending(walk.waiting.contents, walk.held, before, tree, source, position)
        }
      }
    } by {
      prove pending(walk.waiting.contents, walk.held, before, tree, -1, position) == 0
      keeps_tally(pile_of(walk.waiting.contents, tree), bundles, before, tree, source, position)
      keeps_tally(
        held_at(walk.held, place_of_number(tree)),
        bundles,
        before,
        tree,
        source,
        position,
      )
    }
  }
}

// Recording links.

// Whether the walk has found what it had before, and these links.
spec fn Walk.has_recorded(self, before: Walk<S>, ended: [Packed<S>]) -> Bool {
  (every tree: Int {
    every parent: Int {
      every position: Int {
        is_recorded(@found.links.contents, @tied.items(), @bundles, tree, parent, position)
          == (is_recorded(
            before.found.links.contents,
            before.tied.items(),
            @bundles,
            tree,
            parent,
            position,
          ) or ends_in(ended, @bundles, tree, parent, position))
      }
    }
  }) and has_marked(@found.parents, before.found.parents, ended)
}

spec fn has_marked<S: Spot>(parents: [u64], before: [u64], ended: [Packed<S>]) -> Bool {
  every tree: Int {
    is_marked(parents, tree)
      == (is_marked(before, tree) or any link in ended { link.strand().other == tree })
  }
}

proof fn marks_parents<S: Spot>(
  parents: [u64],
  before: [u64],
  block: Int,
  places: u64,
  ended: [Packed<S>],
) {
  require 0 <= block < before.size, parents == before.with_item_at(block, before[block] | places)
  require every link in ended { link.strand().other / block_size == block }
  require every place in 0..block_size {
    has_bit(places, place) == any link in ended { place_of(link.strand().other) == place }
  }

  claim every tree: Int {
    is_marked(parents, tree)
      == (is_marked(before, tree) or any link in ended { link.strand().other == tree })
  }
}

spec fn are_added<S: Spot>(
  now: [List<Packed<S>>],
  before: [List<Packed<S>>],
  added: [Packed<S>],
) -> Bool {
  now.size == before.size
    and (every line in added { piles.block_in(line) < now.size })
    and every block, pile in now { pile == before[block] + piles.of_block(added, block) }
}

proof fn adds_links<S: Spot>(
  now: [List<Packed<S>>],
  before: [List<Packed<S>>],
  added: [Packed<S>],
  tree: Int,
  parent: Int,
  position: Int,
) {
  require are_added(now, before, added)
  claim leads(pile_of(now, tree), tree, parent, position)
    == (leads(pile_of(before, tree), tree, parent, position)
      or leads(added, tree, parent, position))
}

proof fn sorts_out_links<S: Spot>(
  walk: Walk<S>,
  before: Walk<S>,
  ended: [Packed<S>],
  real: [Packed<S>],
) {
  spec bundles = walk.bundles
  spec from_bundles = ended.filter(link => link.strand().tree >= bundles.first)

  require walk.tied.items() == before.tied.items() + from_bundles,
    are_added(walk.found.links.contents, before.found.links.contents, real)
  require every link in ended { link.strand().other < bundles.first }
  require every link in real {
    ended.has(link)
      and link.strand().tree < bundles.first
      and link.strand().tree != link.strand().other
  }

  require every link in ended {
    link.strand().tree >= bundles.first
      or link.strand().tree == link.strand().other
      or real.has(link)
  }

  claim every tree: Int {
    every parent: Int {
      every position: Int {
        is_recorded(walk.found.links.contents, walk.tied.items(), bundles, tree, parent, position)
          == (is_recorded(
            before.found.links.contents,
            before.tied.items(),
            bundles,
            tree,
            parent,
            position,
          ) or ends_in(ended, bundles, tree, parent, position))
      }
    }
  } by {
    adds_links(walk.found.links.contents, before.found.links.contents, real, tree, parent, position)
    prove ends_in(ended, bundles, tree, parent, position)
      == (bundles.gives(from_bundles, tree, parent, position)
        or leads(real, tree, parent, position))
  }
}

proof fn records<S: Spot>(front: Front, low: Int, walk: Walk<S>, before: Walk<S>) {
  spec ended = before.ended.items()

  require low <= front.limit,
    front.finds(low, ended, walk.bundles),
    walk.has_recorded(before, ended)
  require front.has_links(
    front.limit,
    before.found.links.contents,
    before.tied.items(),
    walk.bundles,
  ),
    front.has_parents(front.limit, before.found.parents)

  spec next = Front { ..front, limit: low }
  claim next.has_links(low, walk.found.links.contents, walk.tied.items(), walk.bundles)
    and next.has_parents(low, walk.found.parents)
}

proof fn unties<S: Spot>(walk: Walk<S>, before: Walk<S>, opened: [Packed<S>], real: [Packed<S>]) {
  spec (front, bundles, tied) = (before.front, before.bundles, walk.tied.items())

  require front.has_links(front.limit, before.found.links.contents, before.tied.items(), bundles),
    bundles.opens_to(before.tied.items(), opened)
  require tied == opened.filter(link => link.strand().tree >= bundles.first),
    real == opened.filter(link => link.strand().tree < bundles.first)
  require are_added(walk.found.links.contents, before.found.links.contents, real)

  claim front.has_links(front.limit, walk.found.links.contents, tied, bundles)

  prove every tree: Int {
    every parent: Int {
      every position: Int {
        is_recorded(walk.found.links.contents, tied, bundles, tree, parent, position)
          == is_recorded(
            before.found.links.contents,
            before.tied.items(),
            bundles,
            tree,
            parent,
            position,
          )
      }
    }
  } by {
    adds_links(walk.found.links.contents, before.found.links.contents, real, tree, parent, position)
    prove bundles.gives(opened, tree, parent, position)
      == (bundles.gives(tied, tree, parent, position) or leads(real, tree, parent, position))
  }
}

// Passing up.

spec fn Front.has_passed<S: Spot>(self, low: Int, walk: Walk<S>, sources: [(Int, Int)]) -> Bool {
  (onward, links) = (walk.onward.items(), walk.links.items())
  @can_pass(low)
    and @sends(low, onward, walk.bundles)
    and @has_read(low, links)
    and @limit <= walk.bundles.first
    and are_in_order(onward)
    and are_in_order(links)
    and overlaps.are_parts(walk.parts.items(), sources, onward, links)
}

// A part is a line that's now due at a parent, and wasn't before.
proof fn is_new<S: Spot>(
  front: Front,
  low: Int,
  walk: Walk<S>,
  sources: [(Int, Int)],
  at: Int,
  position: Int,
) {
  require front.has_passed(low, walk, sources), 0 <= at < sources.size

  spec part = walk.parts.items()[at].strand()
  spec line = walk.onward.items()[sources[at].0].strand()
  spec link = walk.links.items()[sources[at].1].strand()
  spec source = source_of(part, position, walk.bundles)

  require part.has(position)

  claim front.start <= position < front.end
    and line.has(position)
    and link.is_at(line.tree, position)
  claim front.history.waits(source, part.tree, low, position)
    and not front.history.waits(source, part.tree, front.limit, position)
  claim front.history.table.descends(source, line.tree, position)
    and front.history.table.parent(line.tree, position) == part.tree

  unfold front.has_read(low, walk.links.items())
  origin = walk.bundles.origin(line.other, position)
  prove walk.bundles.flows(walk.onward.items(), line.tree, origin, position)
  carried_line_waits(front.history, line.tree, origin, part.tree, low, front.limit, position)
}

proof fn overlap_nowhere<S: Spot>(all: [Line<S>], i: Int, j: Int, position: Int) {
  require are_in_order(all), 0 <= i < all.size, 0 <= j < all.size
  require all[i].strand().has(position), all[j].strand().is_at(all[i].strand().tree, position)
  claim i == j

  lines.spots_are_in_order(all[i].start, all[j].end)
}

proof fn counts_parts<S: Spot>(
  front: Front,
  low: Int,
  walk: Walk<S>,
  sources: [(Int, Int)],
  tree: Int,
  source: Int,
  position: Int,
) {
  spec (history, parts, bundles) = (front.history, walk.parts.items(), walk.bundles)

  require front.has_passed(low, walk, sources)

  claim tally(parts, bundles, tree, source, position) == Int(
    front.start <= position < front.end
      and history.waits(source, tree, low, position)
      and not history.waits(source, tree, front.limit, position)
  )

  (onward, links) = (walk.onward.items(), walk.links.items())
  if parts.find_where(
    each => each.strand().is_at(tree, position)
      and source_of(each.strand(), position, bundles) == source
  ) is some(first) {
    is_new(front, low, walk, sources, first, position)
    prove every at, part in parts {
      if part.strand().is_at(tree, position)
          and source_of(part.strand(), position, bundles) == source {
        at == first
      }
    } by {
      is_new(front, low, walk, sources, at, position)
      has_one_carrier(
        history,
        source,
        onward[sources[at].0].strand().tree,
        onward[sources[first].0].strand().tree,
        tree,
        position,
      )
      overlap_nowhere(onward, sources[at].0, sources[first].0, position)
      overlap_nowhere(links, sources[at].1, sources[first].1, position)
    }

    return
  }

  if front.start <= position < front.end
      and history.waits(source, tree, low, position)
      and not history.waits(source, tree, front.limit, position) {
    child = history.carrier(source, tree, low, front.limit, position)
    unfold front.sends(low, onward, bundles)
    prove bundles.flows(onward, child, source, position)
    i = onward.find_where(
      line => line.strand().is_at(child, position)
        and bundles.origin(line.strand().other, position) == source
    ) else 0
    j = links.find_where(link => link.strand().is_at(child, position)) else 0
    prove j < links.size and links[j].strand().is_at(child, position) and sources.has((i, j))
    found = sources.find((i, j)) else 0
    prove parts[found].strand().is_at(tree, position)
      and source_of(parts[found].strand(), position, bundles) == source
  }
}

proof fn passes_up<S: Spot>(
  front: Front,
  low: Int,
  walk: Walk<S>,
  before: [List<Packed<S>>],
  sources: [(Int, Int)],
) {
  spec (next, parts, bundles) = (Front { ..front, limit: low }, walk.parts.items(), walk.bundles)

  require front.has_passed(low, walk, sources),
    front.waits_below(low, before, walk.held, bundles),
    are_added(walk.waiting.contents, before, parts)

  claim next.waits_below(low, walk.waiting.contents, walk.held, bundles)

  prove every tree: Int {
    every source: Int {
      every position: Int {
        pending(walk.waiting.contents, walk.held, bundles, tree, source, position)
          == if tree < low { next.due(low, tree, source, position) } else { 0 }
      }
    }
  } by {
    counts_parts(front, low, walk, sources, tree, source, position)
    adds_tally(walk.waiting.contents, before, parts, bundles, tree, source, position)
  }
}

proof fn adds_tally<S: Spot>(
  now: [List<Packed<S>>],
  before: [List<Packed<S>>],
  added: [Packed<S>],
  bundles: Bundles<S>,
  tree: Int,
  source: Int,
  position: Int,
) {
  require are_added(now, before, added)
  claim tally(pile_of(now, tree), bundles, tree, source, position)
    == tally(pile_of(before, tree), bundles, tree, source, position)
      + tally(added, bundles, tree, source, position)
}

// The heirs of mutations.

spec fn Walk.has_heirs(self, mutations: [Held]) -> Bool {
  @found.heirs.are_right(@front.history, mutations, @front.start, @front.end, @front.limit)
}

proof fn sends_heirs<S: Spot>(
  front: Front,
  low: Int,
  range: Range,
  onward: [Line<S>],
  bundles: Bundles<S>,
) {
  require front.can_pass(low),
    front.sends(low, onward, bundles),
    range.start == front.start,
    range.end == front.end
  claim Batch { history: front.history, low, limit: front.limit }.sends(range, onward, bundles)

  prove every tree in low..front.limit {
    every heir: Int {
      every position in front.start..front.end {
        front.history.is_heir(heir, tree, position)
          == front.history.carries(tree, heir, front.limit, position)
      }
    }
  } by {
    lines_are_from_heirs(front.history, heir, tree, low, front.limit, position)
  }
}

// The trees of a block that no line reached have no heirs.
proof fn skips_heirs<S: Spot>(walk: Walk<S>, mutations: [Held]) {
  spec front = walk.front
  spec low = front.block * block_size

  require walk.has_heirs(mutations), front.can_pass(low)
  require every position in front.start..front.end {
    every tree in low..front.limit { not front.history.is_reached(tree, front.limit, position) }
  }

  claim walk.found.heirs.are_right(front.history, mutations, front.start, front.end, low)

  Front { history, start, end, limit, .. } = front
  prove every tree in low..limit {
    every position in start..end {
      every heir: Int { not history.is_heir(heir, tree, position) }
    }
  } by {
    lines_are_from_heirs(history, heir, tree, low, limit, position)
  }
}
