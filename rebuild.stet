// Turns the links that the walks found into a compact table.

import parallel
import ./chunk { Chunk, Link }
import ./inheritance { Inheritance, trees_per_chunk }
import ./lines { Buffer, Packed, Spot, block_of, block_size, place_of }
import ./sorter { Sorter }
import ./walk { Window }

// A block's trees that stay, and how many stay in the blocks before it.
pub data Survivors { places: u64, before: Int }

pub fn count_survivors(places: [u64]) -> List<Survivors> {
  var total = 0
  places.map(each => Survivors {
    places: each,
    before: replace(edit total, total + each.count_ones()),
  })
}

// The older trees of a block have the later places.
inline fn Survivors.new_number(self, place: Int) -> Int {
  @before + (@places >> place >> 1).count_ones()
}

// The table is the same whatever order and pieces the links come in, which a second collection
// depends on.
pub fn table_of<S: Spot>(
  windows: [Window<S>],
  survivors: [Survivors],
  genome_length: Int,
  threads: Int,
) -> Inheritance {
  claim result.genome_length == genome_length

  tree_count = survivors.last().map(last => last.before + last.places.count_ones()) else 0
  chunk_count = tree_count / trees_per_chunk + 1
  var chunks = List.filled_by(chunk_count, index => inheritance.new_chunk(genome_length, index))

  // Young trees have more links than old ones, so the threads take the chunks in turn.
  workers = min(threads, chunk_count)
  var built = parallel.filled_by(workers, worker => {
    var builder = Builder<S> {
      chunk: inheritance.new_chunk(genome_length, 0),
      sorter: Sorter.new(genome_length),
    }

    List.filled_by((chunk_count - worker).ceil_div(workers), turn => {
      builder.build(windows, survivors, worker + turn * workers)
    })
  })

  for index, edit each in chunks {
    swap(edit each, edit built[index % workers][index / workers])
  }

  Inheritance.of_chunks(genome_length, chunks)
}

// Scratch space for a block.
type Builder<S: Spot> {
  chunk: Chunk,
  sorter: Sorter<S>,
  gathered: Buffer<Packed<S>> = lines.packed_buffer(),
  // The links of the tree at a place end at ends[place + 1].
  links: List<Link> = [],
  ends: [Int; block_size + 1] = [0; block_size + 1],
}

fn Builder.build(edit self, windows: [Window<S>], survivors: [Survivors], index: Int) -> Chunk {
  (first, limit) = (index * trees_per_chunk, (index + 1) * trees_per_chunk)
  @chunk.restart(first, limit - 1)
  for block in max(0, survivors.partition_point(each => each.before <= first) - 1)..survivors.size {
    here = survivors[block]
    if here.before >= limit { break }
    if here.places == 0 { continue }

    @gathered.size = 0
    for window in windows { window.links.copy_to(block, edit @gathered) }
    if block + 1 < survivors.size {
      for window in windows { window.links.prefetch(block + 1) }
    }

    @sorter.sort(@gathered.items())
    @join(survivors)

    var left = here.places, number = here.before
    while left != 0 {
      place = left.bit_width() - 1
      left ^= u64(1) << place
      if first <= number < limit {
        links = @links[@ends[place]..@ends[place + 1]]
        if not @chunk.accepts(links) { panic("a collection found links that can't be right") }
        @chunk.add(links.size, at => links[at], proof_only(links))
      }

      number += 1
    }
  }

  copy @chunk
}

// Turns the sorted lines into links, and joins neighbors that have the same parent.
simd fn Builder.join(edit self, survivors: [Survivors]) {
  sorted = @sorter.sorted()
  @links.grow_to(sorted.size, Link { start: 0, end: 0, parent: 0 })
  @ends = [0; block_size + 1]
  edit links = @links[..]
  var count = 0, start = 0, last_end: S = 0, last_parent = -1
  for line in sorted {
    parent = line.far.tree()
    is_new = (line.start != last_end) | (parent != last_parent)
    (last_end, last_parent) = (line.line().end, parent)
    start = if is_new { line.start.position() } else { start }
    count += Int(is_new)
    links[count - 1] = Link {
      start,
      end: line.far.position(),
      parent: survivors[block_of(parent)].new_number(place_of(parent)),
    }

    @ends[place_of(line.start.tree()) + 1] = count
  }

  for place in 0..block_size { @ends[place + 1] = max(@ends[place + 1], @ends[place]) }
}
