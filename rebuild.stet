// Turns the links that the walks found into a compact table.

part proofs/rebuild

import parallel
import ./chunk { Chunk, Link }
import ./history { History }
import ./inheritance { Inheritance, trees_per_chunk }
import ./lines {
  Buffer, Packed, Spot, Strand, are_in_block, are_sorted, block_of, block_size, is_marked, is_spot,
  place_of, position_of, tree_of,
}
import ./overlaps { leads }
import ./sorter { Sorter }
import ./walk { Window, pile_of }

// A block's trees that stay, and how many stay in the blocks before it.
pub data Survivors { places: u64, before: Int }

pub fn count_survivors(places: [u64], history: ProofOnly<History>) -> List<Survivors> {
  proved require history.table.tree_count() <= places.size * block_size
  proved require every tree in 0..places.size * block_size {
    is_marked(places, tree) == history.keeps(tree)
  }

  claim are_survivors(result, history)

  var survivors = List<Survivors>(), total = 0
  survivors.reserve_exact(places.size)
  for block, each in places {
    invariant survivors.size == block and total == history.new_number(block * block_size)

    counted = Survivors { places: each, before: total }

    proof counts_places(counted, history, block, 0)
    survivors.push(counted)
    total += each.count_ones()
  }

  survivors
}

pub inline fn Survivors.has(self, place: Int) -> Bool { (@places >> place) & 1 == 1 }

// The older trees of a block have the later places.
pub inline fn Survivors.new_number(self, place: Int) -> Int {
  @before + (@places >> place >> 1).count_ones()
}

// The table is the same whatever order and pieces the links come in, which a second collection
// depends on.
pub fn table_of<S: Spot>(
  windows: [Window<S>],
  survivors: [Survivors],
  genome_length: Int,
  threads: Int,
  history: ProofOnly<History>,
) -> Inheritance {
  proved require have_found(windows, history) and are_survivors(survivors, history)
  proved require genome_length == history.table.genome_length and threads > 0
  claim history.collects_to(result)

  tree_count = survivors.last().map(last => last.before + last.places.count_ones()) else 0
  proof counts_all(survivors, history)
  chunk_count = tree_count / trees_per_chunk + 1

  // Young trees have more links than old ones, so the threads take the chunks in turn.
  workers = min(threads, chunk_count)
  built = parallel.filled_by(workers, worker => {
    build_in_turn(windows, survivors, genome_length, worker, workers, chunk_count, history)
  })

  table_from(built, chunk_count, genome_length, history)
}

// Puts the threads' chunks in order.
fn table_from(
  take built: List<List<Chunk>>,
  chunk_count: Size,
  genome_length: Int,
  history: ProofOnly<History>,
) -> Inheritance {
  proved require chunk_count == total(history) / trees_per_chunk + 1
    and genome_length == history.table.genome_length
  proved require every worker, list in built { is_share(list, history, worker, built.size) }

  claim history.collects_to(result)

  workers = built.size
  var chunks = List.filled_by(chunk_count, index => inheritance.new_chunk(genome_length, index))
  for index in 0..chunk_count {
    // The chunks so far are in place, and the rest are still where they were built.
    invariant chunks.size == chunk_count
      and every done in 0..index { is_built(chunks[done], history, done) }
    invariant every worker, list in built {
      every turn, each in list {
        worker + turn * workers < index or is_built(each, history, worker + turn * workers)
      }
    }

    (worker, turn) = (index % workers, index / workers)
    swap(edit chunks[index], edit built[worker][turn])
  }

  spec all = chunks
  proof places_chunks(all, history)
  table = Inheritance.of_chunks(genome_length, chunks)
  proof makes_table(table, all, history)
  table
}

// Builds one thread's share of the chunks.
fn build_in_turn<S: Spot>(
  windows: [Window<S>],
  survivors: [Survivors],
  genome_length: Int,
  worker: Size,
  workers: Size,
  chunk_count: Size,
  history: ProofOnly<History>,
) -> List<Chunk> {
  proved require have_found(windows, history) and are_survivors(survivors, history)
  proved require genome_length == history.table.genome_length
  claim is_share(result, history, worker, workers)

  var builder = Builder<S> {
    chunk: inheritance.new_chunk(genome_length, 0),
    sorter: Sorter.new(genome_length),
  }

  var built = List<Chunk>()
  for turn in 0..(chunk_count - worker).ceil_div(workers) {
    invariant built.size == turn and builder.chunk.genome_length == genome_length

    built.push(builder.build(windows, survivors, worker + turn * workers, history))
  }

  built
}

// Scratch space for a block.
type Builder<S: Spot> {
  chunk: Chunk,
  sorter: Sorter<S>,
  gathered: Buffer<Packed<S>> = lines.packed_buffer(),
  // The links of the tree at a place end at ends[place + 1].
  links: List<Link> = [],
  ends: Ends = [0; block_size + 1],
}

type Ends = [Int; block_size + 1]

fn Builder.build(
  edit self,
  windows: [Window<S>],
  survivors: [Survivors],
  index: Size,
  history: ProofOnly<History>,
) -> Chunk {
  proved require have_found(windows, history) and are_survivors(survivors, history)
  proved require @chunk.genome_length == history.table.genome_length
  claim is_built(result, history, index) and @chunk.genome_length == old @chunk.genome_length

  (first, limit) = (index * trees_per_chunk, (index + 1) * trees_per_chunk)
  @chunk.restart(first, limit - 1)
  from = max(0, survivors.partition_point(each => each.before <= first) - 1)
  proof counts_all(survivors, history)
  spec var done = from * block_size
  for block in from..survivors.size {
    invariant done == block * block_size
      and has_built(@chunk, history, index, history.new_number(done))

    here = survivors[block]
    if here.before >= limit { break }
    proof counts_places(here, history, block, 0)
    spec done += block_size
    if here.places == 0 { continue }

    gather(windows, block, edit @gathered, history)
    if block + 1 < survivors.size {
      for window in windows { window.links.prefetch(block + 1) }
    }

    @sorter.sort(@gathered.items())
    proof sorts_links(@sorter.sorted(), @gathered.items(), history, block)
    join(@sorter.sorted(), survivors, edit @links, edit @ends, proof_only(block), history)
    add_trees(edit @chunk, here, @links, @ends, proof_only(index), proof_only(block), history)
  }

  proof finishes_chunk(@chunk, history, index, done)
  copy @chunk
}

inline fn gather<S: Spot>(
  windows: [Window<S>],
  block: Size,
  edit gathered: Buffer<Packed<S>>,
  history: ProofOnly<History>,
) {
  proved require have_found(windows, history)
  claim are_found(gathered.items(), history, block)

  gathered.size = 0
  for done, window in windows {
    invariant are_gathered(gathered.items(), windows[..done], block)

    window.links.copy_to(block, edit gathered)
  }

  proof gathers_all(gathered.items(), windows, history, block)
}

// Turns a block's sorted lines into links, and joins neighbors that have the same parent.
simd fn join<S: Spot>(
  sorted: [Packed<S>],
  survivors: [Survivors],
  edit room: List<Link>,
  edit ends: Ends,
  block: ProofOnly<Int>,
  history: ProofOnly<History>,
) {
  proved require are_found(sorted, history, block)
    and are_sorted(sorted)
    and are_survivors(survivors, history)
  claim are_left(room, ends, history, block)

  room.grow_to(sorted.size, Link { start: 0, end: 0, parent: 0 })
  ends = [0; block_size + 1]
  edit links = room[..]
  var count = 0, start = 0, last_end: S = 0, last_parent = -1
  spec var joined: [Strand] = []
  for done, line in sorted {
    invariant count == joined.size
      and count <= links.size
      and have_joined(joined, sorted, done, history, block)
    invariant are_numbered(links[..count], joined, history) and note_ends(ends, joined)
    invariant if joined.last() is some(last) {
      start == last.start
        and last_parent == last.other
        and is_spot(last_end)
        and tree_of(last_end) == last.tree
        and position_of(last_end) == last.end
    } else {
      last_parent == -1
    }

    proof {
      joins_next(joined, sorted, done, history, block)
      numbers_tree(survivors, history, line.strand().other)
    }

    parent = line.far.tree()
    is_new = (line.start != last_end) | (parent != last_parent)
    proof if count > 0 { lines.spots_are_in_order(line.start, last_end) }
    prove is_new == not continues(joined, line.strand())
    spec (was_joined, was_ends) = (joined, ends)
    spec joined = with_strand(joined, line.strand())
    (last_end, last_parent) = (line.line().end, parent)
    start = if is_new { line.start.position() } else { start }
    count += Int(is_new)
    links[count - 1] = Link {
      start,
      end: line.far.position(),
      parent: survivors[block_of(parent)].new_number(place_of(parent)),
    }

    ends[place_of(line.start.tree()) + 1] = count
    proof notes_end(ends, was_ends, was_joined, line.strand())
  }

  proof are_by_place(joined, sorted, history, block)
  for place in 0..block_size {
    invariant every done in 0..=place { is_bound(ends[done], joined, done) }

    ends[place + 1] = max(ends[place + 1], ends[place])
  }

  proof leaves_links(room, ends, joined, sorted, history, block)
}

// Adds those of a block's survivors that belong in the chunk.
inline fn add_trees(
  edit chunk: Chunk,
  here: Survivors,
  all: [Link],
  ends: Ends,
  index: ProofOnly<Int>,
  block: ProofOnly<Int>,
  history: ProofOnly<History>,
) {
  proved require block >= 0 and here.are_of(history, block) and are_left(all, ends, history, block)
  proved require has_built(chunk, history, index, here.before)
  claim has_built(chunk, history, index, history.new_number((block + 1) * block_size))

  var left = here.places, number = here.before
  spec var limit = block_size
  while left != 0 {
    invariant 0 <= limit <= block_size and every place in 0..block_size {
      has_bit(left, place) == (place < limit and has_bit(here.places, place))
    }

    invariant number == history.new_number(tree_in(block, limit - 1))
      and has_built(chunk, history, index, number)

    place = left.bit_width() - 1
    proof {
      takes_last_place(left)
      skips_places(here, history, block, place + 1, limit)
    }

    left ^= u64(1) << place
    if chunk.first_tree <= number <= chunk.last_tree {
      links = all[ends[place]..ends[place + 1]]
      if not chunk.accepts(links) { panic("a collection found links that overlap") }
      chunk.add(links.size, at => links[at], proof_only(links))
    }

    number += 1
    spec limit = place
  }

  proof skips_places(here, history, block, 0, limit)
}

// The claims are written in these terms.

// Whether these are just the trees that a history keeps, and their new numbers.
pub spec fn are_survivors(survivors: [Survivors], history: History) -> Bool {
  history.table.tree_count() <= survivors.size * block_size
    and every block, each in survivors { each.are_of(history, block) }
}

spec fn Survivors.are_of(self, history: History, block: Int) -> Bool {
  @before == history.new_number(block * block_size) and every place in 0..block_size {
    has_bit(@places, place) == history.keeps(tree_in(block, place))
  }
}

spec fn tree_in(block: Int, place: Int) -> Int { (block + 1) * block_size - 1 - place }

// Whether the windows have just the links that a history should be left with, between them.
pub spec fn have_found<S: Spot>(windows: [Window<S>], history: History) -> Bool {
  opaque

  every tree: Int {
    every parent: Int {
      every position: Int {
        (any window in windows {
          leads(pile_of(window.links.contents, tree), tree, parent, position)
        })
          == (0 <= position < history.table.genome_length and history.joins(tree, parent, position))
      }
    }
  }
}
