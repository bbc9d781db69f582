// What the bytes of a record mean. The code that writes them and the code that reads them are both
// proved against this.

part of chunk

// Whether the links are in order and inside the genome, and none is empty or overlaps another. Each
// has to come from a tree that's older than this one.
pub spec fn are_sound(links: [Link], genome_length: Int, tree: Int) -> Bool {
  (every link in links {
    0 <= link.start < link.end <= genome_length and 0 <= link.parent < tree
  })
    and every j in 0..links.size {
      every i in 0..j { links[i].end <= links[j].start }
    }
}

// The index of the first link that ends after a position, or the number of links if none does.
pub spec fn first_after(links: [Link], position: Int) -> Int {
  opaque

  claim 0 <= result <= links.size
  claim every index in 0..result { links[index].end <= position }
  claim result == links.size or links[result].end > position

  links.find_where(link => link.end > position) else links.size
}

pub spec fn Chunk.record_count(self) -> Int { @bounds.size - 1 }

// The links of the nth tree in the chunk.
pub spec fn Chunk.links(self, tree: Int) -> [Link] {
  decoded(record_of(@bytes, @bounds, tree), @position.bytes, @parent.bytes, @usual_ends)
}

// Whether the next tree may have these links.
pub spec fn Chunk.can_take(self, links: [Link]) -> Bool {
  tree = @first_tree + @bounds.size - 1
  tree <= @last_tree and are_sound(links, @genome_length, tree)
}

// Whether this is `before` with one more tree, which has these links.
pub spec fn Chunk.follows(self, before: Chunk, links: [Link]) -> Bool {
  @genome_length == before.genome_length
    and @first_tree == before.first_tree
    and @last_tree == before.last_tree
    and @link_count == before.link_count + links.size
    and @bounds.size == before.bounds.size + 1
    and @links(@bounds.size - 2) == links
    and every tree in 0..@bounds.size - 2 { @links(tree) == before.links(tree) }
}

// Whether the links cover the genome in order, with the parents and the ends that `cross` says.
pub spec fn Chunk.describes(self, cross: Cross, links: [Link]) -> Bool {
  1 <= links.size <= most_crossed_links
    and links.size == cross.count
    and links[0].start == 0
    and links[0].parent == cross.first
    and (any link in links { link.parent == cross.second })
    and (every index in 0..links.size { @describes_link(cross, links, index) })
    and cross.has_no_spare_bits()
}

spec fn Chunk.describes_link(self, cross: Cross, links: [Link], index: Int) -> Bool {
  require 0 <= index < links.size <= most_crossed_links

  link = links[index]
  link.start < link.end
    and link.end == (if index + 1 < links.size { links[index + 1].start } else { @genome_length })
    and link.parent == (if has_bit(cross.sides, index) { cross.second } else { cross.first })
    and has_bit(cross.stored, index) == (link.end != @usual_ends[index])
}

spec fn Cross.has_no_spare_bits(self) -> Bool {
  every bit in @count..64 { not has_bit(@sides, bit) and not has_bit(@stored, bit) }
}

// Whether the records follow each other, and then there are only zeros.
spec fn is_laid_out(bytes: [u8], bounds: [Int]) -> Bool {
  bounds.last() is some(limit)
    and (every bound in bounds { 0 <= bound <= limit })
    and (bounds.size == 1 or limit + padding <= bytes.size)
    and is_blank_from(bytes, limit)
}

// Whether a record has all the bytes that it should, and no more.
spec fn Chunk.is_whole(self, record: [u8]) -> Bool {
  (position, parent) = (@position.bytes, @parent.bytes)
  if record.size == 0 { return false }
  if record[0] == 0 { return (record.size - 1) % (2 * position + parent) == 0 }
  record[0] <= most_crossed_links
    and @usual_ends[0] != 0
    and record.size
      == header_size(record, parent) + bits_below(stored_of(record, parent), 64) * position
    and crossed_end(record, record[0] - 1, position, parent, @usual_ends) == @genome_length
}

spec fn record_of(bytes: [u8], bounds: [Int], tree: Int) -> [u8] {
  if 0 <= tree < bounds.size - 1 and 0 <= bounds[tree] <= bounds[tree + 1] <= bytes.size {
    bytes[bounds[tree]..bounds[tree + 1]]
  } else {
    []
  }
}

spec fn decoded(record: [u8], position: ByteCount, parent: ByteCount, usual_ends: Ends) -> [Link] {
  opaque

  if record.size == 0 { return [] }
  if record[0] == 0 {
    size = 2 * position + parent
    range_list(0, (record.size - 1) / size)
      .map(index => { listed_link(record, 1 + index * size, position, parent) })
  } else {
    range_list(0, Int(record[0]))
      .map(index => { crossed_link(record, index, position, parent, usual_ends) })
  }
}

spec fn listed_link(record: [u8], at: Int, position: ByteCount, parent: ByteCount) -> Link {
  Link {
    start: number_at(record, at, position),
    end: number_at(record, at + position, position),
    parent: number_at(record, at + 2 * position, parent),
  }
}

spec fn crossed_link(
  record: [u8],
  index: Int,
  position: ByteCount,
  parent: ByteCount,
  usual_ends: Ends,
) -> Link {
  Link {
    start: crossed_end(record, index - 1, position, parent, usual_ends),
    end: crossed_end(record, index, position, parent, usual_ends),
    parent: number_at(
      record,
      if has_bit(sides_of(record, parent), index) { 1 + parent } else { 1 },
      parent,
    ),
  }
}

spec fn crossed_end(
  record: [u8],
  index: Int,
  position: ByteCount,
  parent: ByteCount,
  usual_ends: Ends,
) -> Int {
  claim Int.min_value() <= result <= Int.max_value()

  if not 0 <= index < most_crossed_links { return 0 }
  stored = stored_of(record, parent)
  if not has_bit(stored, index) { return usual_ends[index] }
  number_at(record, header_size(record, parent) + bits_below(stored, index) * position, position)
}

spec fn mask_size(record: [u8]) -> Int {
  if record.size == 0 { 0 } else { (record[0] + 7) / 8 }
}

spec fn header_size(record: [u8], parent: ByteCount) -> Int {
  1 + 2 * parent + 2 * mask_size(record)
}

spec fn sides_of(record: [u8], parent: ByteCount) -> u64 {
  word_at(record, 1 + 2 * parent, mask_size(record))
}

spec fn stored_of(record: [u8], parent: ByteCount) -> u64 {
  word_at(record, 1 + 2 * parent + mask_size(record), mask_size(record))
}

// How many of a mask's bits are set below this one.
spec fn bits_below(mask: u64, index: Int) -> Int {
  opaque

  claim 0 <= result <= 64

  if index <= 0 { return 0 }
  if index >= 64 { mask.count_ones() } else { (mask & ((u64(1) << index) - 1)).count_ones() }
}

spec fn number_at(bytes: [u8], at: Int, size: Int) -> Int {
  claim 0 <= result <= Int.max_value()

  Int(word_at(bytes, at, size)) % (1 << 63)
}

spec fn word_at(bytes: [u8], at: Int, size: Int) -> u64 {
  if 0 <= at <= at + size <= bytes.size { word_of(bytes[at..at + size]) } else { 0 }
}

spec fn word_of(bytes: [u8]) -> u64 {
  opaque

  u64(little_endian(bytes).floor_mod(1 << 64))
}

// The largest word that fits in this many bytes.
spec fn full_word(size: ByteCount) -> u64 { u64.max_value() >> (64 - 8 * size) }

spec fn is_blank_from(bytes: [u8], from: Int) -> Bool {
  every at in max(0, from)..bytes.size { bytes[at] == 0 }
}
