// Why the new table has each survivor's links, under its new number.

part of rebuild

// New numbers.

proof fn counts_bit(places: u64, place: Int) {
  require 0 <= place < block_size
  claim (places >> place).count_ones()
    == (places >> place >> 1).count_ones() + Int(has_bit(places, place))
  claim places >> place >> 1 == if place == block_size - 1 { 0 } else { places >> (place + 1) }
}

proof fn counts_places(here: Survivors, history: History, block: Int, place: Int) {
  require block >= 0, here.are_of(history, block), 0 <= place < block_size
  decreases block_size - place
  claim here.before + (here.places >> place >> 1).count_ones()
    == history.new_number(tree_in(block, place))
  claim here.before + (here.places >> place).count_ones()
    == history.new_number(tree_in(block, place) + 1)

  counts_bit(here.places, place)
  if place + 1 < block_size { counts_places(here, history, block, place + 1) }
}

pub proof fn numbers_tree(survivors: [Survivors], history: History, tree: Int) {
  require are_survivors(survivors, history), 0 <= tree < history.table.tree_count()

  spec here = survivors[tree / block_size]
  claim here.before + (here.places >> place_of(tree) >> 1).count_ones() == history.new_number(tree)

  counts_places(here, history, tree / block_size, place_of(tree))
}

proof fn keeps_none(history: History, from: Int, to: Int) {
  require 0 <= from <= to, every tree in from..to { not history.keeps(tree) }
  decreases to
  claim history.new_number(from) == history.new_number(to)

  if from < to { keeps_none(history, from, to - 1) }
}

proof fn skips_places(here: Survivors, history: History, block: Int, from: Int, to: Int) {
  require block >= 0, here.are_of(history, block), 0 <= from <= to <= block_size
  require every place in from..to { not has_bit(here.places, place) }
  claim history.new_number(tree_in(block, to - 1)) == history.new_number(tree_in(block, from - 1))

  prove every tree in tree_in(block, to - 1)..tree_in(block, from - 1) {
    has_bit(here.places, tree_in(block, 0) - tree) == history.keeps(tree)
  }

  keeps_none(history, tree_in(block, to - 1), tree_in(block, from - 1))
}

spec fn total(history: History) -> Int { history.new_number(history.table.tree_count()) }

proof fn counts_all(survivors: [Survivors], history: History) {
  require are_survivors(survivors, history)
  claim total(history) == history.new_number(survivors.size * block_size)
  claim total(history)
    == if survivors.last() is some(last) { last.before + last.places.count_ones() } else { 0 }

  if survivors.last() is some(last) { counts_places(last, history, survivors.size - 1, 0) }
}

proof fn takes_last_place(places: u64) {
  require places != 0

  spec last = places.bit_width() - 1
  claim has_bit(places, last) and every place in last + 1..block_size { not has_bit(places, place) }
  claim every place in 0..block_size {
    has_bit(places ^ (u64(1) << last), place) == (place != last and has_bit(places, place))
  }
}

// Gathering a block's links.

spec fn are_gathered<S: Spot>(all: [Packed<S>], windows: [Window<S>], block: Int) -> Bool {
  are_in_block(all, block)
    and (every line in all {
      any window in windows {
        block < window.links.contents.size and window.links.contents[block].has(line)
      }
    })
    and every window in windows {
      0 <= block < window.links.contents.size
        and every line in window.links.contents[block] { all.has(line) }
    }
}

// Whether these are just the links that a block's trees should be left with, in any pieces.
spec fn are_found<S: Spot>(all: [Packed<S>], history: History, block: Int) -> Bool {
  block >= 0
    and are_in_block(all, block)
    and (every line in all { is_true(line.strand(), history) })
    and every tree in block * block_size..(block + 1) * block_size {
      every position in 0..history.table.genome_length {
        every parent in 0..tree {
          if history.joins(tree, parent, position) {
            any line in all { line.strand().is_at(tree, position) }
          }
        }
      }
    }
}

spec fn is_true(strand: Strand, history: History) -> Bool {
  strand.start < strand.end
    and history.keeps(strand.other)
    and every position in strand.start..strand.end {
      history.joins(strand.tree, strand.other, position)
    }
}

proof fn gathers_all<S: Spot>(
  all: [Packed<S>],
  windows: [Window<S>],
  history: History,
  block: Int,
) {
  require block >= 0, are_gathered(all, windows, block), have_found(windows, history)
  claim are_found(all, history, block)

  unfold have_found(windows, history)
  prove every line in all {
    every position in line.strand().start..line.strand().end {
      position < history.table.genome_length
        and history.joins(line.strand().tree, line.strand().other, position)
    }
  } by {
    Strand { tree, other, .. } = line.strand()
    lines.places_are_in_order(tree)
    prove any window in windows {
      leads(pile_of(window.links.contents, tree), tree, other, position)
    }
  }

  prove every line in all { history.keeps(line.strand().other) } by {
    prove history.joins(line.strand().tree, line.strand().other, line.strand().start)
  }

  prove every tree in block * block_size..(block + 1) * block_size {
    every position in 0..history.table.genome_length {
      every parent in 0..tree {
        if history.joins(tree, parent, position) {
          any line in all { line.strand().is_at(tree, position) }
        }
      }
    }
  } by {
    prove any window in windows {
      leads(pile_of(window.links.contents, tree), tree, parent, position)
    }
  }
}

proof fn sorts_links<S: Spot>(sorted: [Packed<S>], all: [Packed<S>], history: History, block: Int) {
  require are_found(all, history, block), is_permutation(sorted, all)
  claim are_found(sorted, history, block)
}

// Joining.

spec fn continues(joined: [Strand], next: Strand) -> Bool {
  joined.last() is some(last)
    and last.tree == next.tree
    and last.other == next.other
    and last.end == next.start
}

spec fn with_strand(joined: [Strand], next: Strand) -> [Strand] {
  if continues(joined, next) {
    joined[..joined.size - 1] + [Strand { ..next, start: joined[joined.size - 1].start }]
  } else {
    joined + [next]
  }
}

spec fn place_in(strand: Strand) -> Int { block_size - 1 - strand.tree.floor_mod(block_size) }

// Whether these strands are the first few lines, joined.
spec fn have_joined<S: Spot>(
  joined: [Strand],
  sorted: [Packed<S>],
  count: Int,
  history: History,
  block: Int,
) -> Bool {
  opaque

  0 <= count <= sorted.size
    and (every strand in joined {
      is_true(strand, history) and strand.tree == tree_in(block, place_in(strand))
    })
    and (every strand in joined { count > 0 and strand.tree >= sorted[count - 1].strand().tree })
    and (every j in 0..joined.size {
      every i in 0..j { joined[i].tree >= joined[j].tree }
    })
    and (every at in 1..joined.size { not continues([joined[at - 1]], joined[at]) })
    and every line in sorted[..count] {
      every position in line.strand().start..line.strand().end {
        any strand in joined { strand.is_at(line.strand().tree, position) }
      }
    }
}

proof fn joins_next<S: Spot>(
  joined: [Strand],
  sorted: [Packed<S>],
  count: Int,
  history: History,
  block: Int,
) {
  require have_joined(joined, sorted, count, history, block),
    0 <= count < sorted.size,
    are_found(sorted, history, block),
    are_sorted(sorted)

  spec next = sorted[count].strand()
  claim have_joined(with_strand(joined, next), sorted, count + 1, history, block)
  claim next.other < history.table.tree_count()

  unfold have_joined(joined, sorted, count, history, block)
  lines.places_are_in_order(next.tree)
  if count > 0 {
    lines.spots_are_in_order(sorted[count].start, sorted[count - 1].start)
  }

  now = with_strand(joined, next)

  prove now[now.size - 1].tree == next.tree
    and now[now.size - 1].start <= next.start
    and now[now.size - 1].end == next.end
  unfold have_joined(now, sorted, count + 1, history, block)
}

spec fn are_numbered(links: [Link], joined: [Strand], history: History) -> Bool {
  links.size == joined.size and every at, link in links {
    link.start == joined[at].start
      and link.end == joined[at].end
      and link.parent == history.new_number(joined[at].other)
  }
}

// Whether each place that has strands has noted where the last of them ends.
spec fn note_ends(ends: Ends, joined: [Strand]) -> Bool {
  ends[0] == 0
    and (every place in 0..block_size {
      ends[place + 1] == 0
        or (0 < ends[place + 1] <= joined.size and place_in(joined[ends[place + 1] - 1]) == place)
    })
    and every at, strand in joined { at < ends[place_in(strand) + 1] }
}

proof fn notes_end(ends: Ends, before: Ends, joined: [Strand], next: Strand) {
  spec now = with_strand(joined, next)

  require note_ends(before, joined)
  require every at in 0..=block_size {
    ends[at] == if at == place_in(next) + 1 { now.size } else { before[at] }
  }

  claim note_ends(ends, now)
}

spec fn are_in_place_order(joined: [Strand]) -> Bool {
  every j in 0..joined.size {
    every i in 0..j { place_in(joined[i]) <= place_in(joined[j]) }
  }
}

proof fn are_by_place<S: Spot>(
  joined: [Strand],
  sorted: [Packed<S>],
  history: History,
  block: Int,
) {
  require have_joined(joined, sorted, sorted.size, history, block)
  claim are_in_place_order(joined)
}

// Whether the strands before a bound are just those before a place.
spec fn is_bound(bound: Int, joined: [Strand], place: Int) -> Bool {
  0 <= bound <= joined.size
    and every at, strand in joined { (at < bound) == (place_in(strand) < place) }
}

// Whether the links between each place's ends are those that its tree should be left with.
spec fn are_left(links: [Link], ends: Ends, history: History, block: Int) -> Bool {
  every place in 0..block_size {
    0 <= ends[place] <= ends[place + 1] <= links.size
      and history.leaves(tree_in(block, place), links[ends[place]..ends[place + 1]])
  }
}

proof fn leaves_links<S: Spot>(
  links: [Link],
  ends: Ends,
  joined: [Strand],
  sorted: [Packed<S>],
  history: History,
  block: Int,
) {
  require have_joined(joined, sorted, sorted.size, history, block),
    are_found(sorted, history, block)
  require joined.size <= links.size, are_numbered(links[..joined.size], joined, history)
  require every place in 0..=block_size { is_bound(ends[place], joined, place) }
  claim every place in 0..block_size {
    0 <= ends[place] <= ends[place + 1] <= links.size
      and history.leaves(tree_in(block, place), links[ends[place]..ends[place + 1]])
  } by {
    (tree, from, to) = (tree_in(block, place), ends[place], ends[place + 1])
    prove from <= to

    prove every position in 0..history.table.genome_length {
      every parent in 0..tree {
        if history.joins(tree, parent, position) {
          any strand in joined[from..to] { strand.has(position) }
        }
      }
    } by {
      if joined.find_where(each => each.is_at(tree, position)) is some(at) {
        prove joined[from..to][at - from].has(position)
      }
    }

    leaves_tree(links[from..to], joined[from..to], history, tree)
  }
}

proof fn leaves_tree(links: [Link], joined: [Strand], history: History, tree: Int) {
  require are_numbered(links, joined, history),
    every strand in joined { strand.tree == tree and is_true(strand, history) }
  require every at in 1..joined.size { not continues([joined[at - 1]], joined[at]) }
  require every position in 0..history.table.genome_length {
    every parent in 0..tree {
      if history.joins(tree, parent, position) {
        any strand in joined { strand.has(position) }
      }
    }
  }

  claim history.leaves(tree, links)
}

// Chunks.

// Whether a chunk has those of its trees whose new numbers are less than `number`.
spec fn has_built(chunk: Chunk, history: History, index: Int, number: Int) -> Bool {
  first = index * trees_per_chunk
  chunk.genome_length == history.table.genome_length
    and chunk.first_tree == first
    and chunk.last_tree == first + trees_per_chunk - 1
    and chunk.record_count() == max(0, min(number - first, trees_per_chunk))
    and every tree in 0..history.table.tree_count() {
      at = history.new_number(tree) - first
      if history.keeps(tree) and 0 <= at < chunk.record_count() {
        history.leaves(tree, chunk.links(at))
      }
    }
}

spec fn is_built(chunk: Chunk, history: History, index: Int) -> Bool {
  opaque

  has_built(chunk, history, index, total(history))
}

spec fn is_share(chunks: [Chunk], history: History, worker: Int, workers: Int) -> Bool {
  every turn, each in chunks { is_built(each, history, worker + turn * workers) }
}

proof fn finishes_chunk(chunk: Chunk, history: History, index: Int, done: Int) {
  spec number = history.new_number(done)

  require has_built(chunk, history, index, number), number <= total(history)
  require number == total(history) or number > chunk.last_tree

  claim is_built(chunk, history, index)
}

spec fn are_built(chunks: [Chunk], history: History) -> Bool {
  chunks.size == total(history) / trees_per_chunk + 1
    and every index, each in chunks { is_built(each, history, index) }
}

proof fn places_chunks(chunks: [Chunk], history: History) {
  require are_built(chunks, history)
  claim every index, each in chunks {
    inheritance.is_placed(each, history.table.genome_length, index, chunks.size)
  }
}

proof fn makes_table(table: Inheritance, chunks: [Chunk], history: History) {
  require are_built(chunks, history),
    table.is_made_of(chunks),
    table.genome_length == history.table.genome_length
  claim history.collects_to(table)

  unfold is_built(chunks[chunks.size - 1], history, chunks.size - 1)
}
