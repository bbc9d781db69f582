// Why the records are read back as they were written.

part of chunk

proof fn loads_word(bytes: [u8], at: Int, size: ByteCount) {
  require 0 <= at, at + 8 <= bytes.size
  claim bytes.load_le64(at) & full_word(size) == word_at(bytes, at, size)
}

spec fn links_fit(links: [Link], position: ByteCount, parent: ByteCount) -> Bool {
  every link in links {
    0 <= link.start <= full_word(position)
      and 0 <= link.end <= full_word(position)
      and 0 <= link.parent <= full_word(parent)
  }
}

proof fn keeps_records(before: [u8], bounds: [Int], after: [u8], limit: Int) {
  require is_laid_out(before, bounds), before.size <= after.size
  require every at in 0..min(before.size, bounds[bounds.size - 1]) { after[at] == before[at] }
  claim every tree in 0..bounds.size - 1 {
    record_of(after, bounds + [limit], tree) == record_of(before, bounds, tree)
  }
}

// Listed records.

spec fn is_listing(record: [u8], position: ByteCount, parent: ByteCount, links: [Link]) -> Bool {
  size = 2 * position + parent
  record.size == 1 + links.size * size and record[0] == 0 and every index in 0..links.size {
    listed_link(record, 1 + index * size, position, parent) == links[index]
  }
}

proof fn extends_listing(
  before: [u8],
  record: [u8],
  position: ByteCount,
  parent: ByteCount,
  links: [Link],
) {
  spec size = 2 * position + parent

  require is_listing(before, position, parent, links)
  require before.size + size <= record.size, record[..before.size] == before

  claim is_listing(
    record[..before.size + size],
    position,
    parent,
    links + [listed_link(record, before.size, position, parent)],
  )
}

proof fn lists_links(
  record: [u8],
  position: ByteCount,
  parent: ByteCount,
  usual_ends: Ends,
  links: [Link],
) {
  require is_listing(record, position, parent, links)
  claim decoded(record, position, parent, usual_ends) == links
  claim (record.size - 1) % (2 * position + parent) == 0
}

proof fn listing_needs_no_ends(
  record: [u8],
  position: ByteCount,
  parent: ByteCount,
  a: Ends,
  b: Ends,
) {
  claim if record.size > 0 and record[0] == 0 {
    decoded(record, position, parent, a) == decoded(record, position, parent, b)
  }
}

// Crossed records.

spec fn Cross.fits(self, parent: ByteCount) -> Bool {
  1 <= @count <= most_crossed_links
    and 0 <= @first <= full_word(parent)
    and 0 <= @second <= full_word(parent)
    and @has_no_spare_bits()
}

spec fn has_header(record: [u8], parent: ByteCount, cross: Cross) -> Bool {
  record.size >= header_size(record, parent)
    and record[0] == cross.count
    and number_at(record, 1, parent) == cross.first
    and number_at(record, 1 + parent, parent) == cross.second
    and sides_of(record, parent) == cross.sides
    and stored_of(record, parent) == cross.stored
}

proof fn keeps_header(before: [u8], record: [u8], parent: ByteCount, cross: Cross) {
  require has_header(before, parent, cross), before.is_prefix_of(record)
  claim has_header(record, parent, cross)
}

// Whether the ends that are stored are all there, for the links before this one.
spec fn has_ends(
  record: [u8],
  header: Int,
  position: ByteCount,
  stored: u64,
  links: [Link],
  limit: Int,
) -> Bool {
  every index in 0..min(limit, links.size) {
    at = header + bits_below(stored, index) * position
    if has_bit(stored, index) {
      at + position <= record.size and number_at(record, at, position) == links[index].end
    }
  }
}

proof fn extends_ends(
  before: [u8],
  record: [u8],
  header: Int,
  position: ByteCount,
  stored: u64,
  links: [Link],
  from: Int,
  index: Int,
) {
  require has_ends(before, header, position, stored, links, from), before.is_prefix_of(record)
  require 0 <= from <= index < links.size, every bit in from..index { not has_bit(stored, bit) }
  require before.size == header + bits_below(stored, index) * position,
    record.size == before.size + position
  require number_at(record, before.size, position) == links[index].end
  claim has_ends(record, header, position, stored, links, index + 1)
}

proof fn counts_bit(mask: u64, index: Int) {
  require 0 <= index < 64
  claim bits_below(mask, index + 1) == bits_below(mask, index) + Int(has_bit(mask, index))
}

proof fn counts_bits(mask: u64, from: Int, to: Int) {
  require 0 <= from <= to <= 64
  decreases to - from
  claim bits_below(mask, 0) == 0 and bits_below(mask, 64) == mask.count_ones()
  claim bits_below(mask, from) <= bits_below(mask, to)
  claim if from < to and has_bit(mask, from) { bits_below(mask, from) < bits_below(mask, to) }
  claim if to == from + 1 { bits_below(mask, to) <= bits_below(mask, from) + 1 }
  claim if every bit in from..to { not has_bit(mask, bit) } {
    bits_below(mask, from) == bits_below(mask, to)
  }

  if from < to {
    counts_bit(mask, from)
    counts_bits(mask, from + 1, to)
  }
}

proof fn crosses_links(
  record: [u8],
  position: ByteCount,
  parent: ByteCount,
  usual_ends: Ends,
  cross: Cross,
  links: [Link],
) {
  require 1 <= links.size <= most_crossed_links,
    links.size == cross.count,
    has_header(record, parent, cross)
  require has_ends(record, header_size(record, parent), position, cross.stored, links, 64)
  require every index, link in links {
    link.start == (if index == 0 { 0 } else { links[index - 1].end })
      and link.parent == (if has_bit(cross.sides, index) { cross.second } else { cross.first })
      and (has_bit(cross.stored, index) or link.end == usual_ends[index])
  }

  claim every index, link in links {
    crossed_end(record, index, position, parent, usual_ends) == link.end
  }

  claim decoded(record, position, parent, usual_ends) == links

  unfold decoded(record, position, parent, usual_ends)
}

pub proof fn crossed_links_are_sound(chunk: Chunk, cross: Cross, links: [Link], tree: Int) {
  require chunk.describes(cross, links), every link in links { 0 <= link.parent < tree }
  claim are_sound(links, chunk.genome_length, tree)

  chained_links_are_in_order(links)
}

proof fn chained_links_are_in_order(links: [Link]) {
  require every link in links { link.start < link.end }
  require every index in 1..links.size { links[index - 1].end <= links[index].start }
  claim every j in 0..links.size {
    every i in 0..j { links[i].end <= links[j].start }
  }
}

// Reading. The code's records have some of the bytes after them too.

spec fn are_in_order(links: [Link]) -> Bool {
  (every link in links { link.start < link.end }) and every j in 0..links.size {
    every i in 0..j { links[i].end <= links[j].start }
  }
}

spec fn Chunk.lists(self, record: [u8], links: [Link]) -> Bool {
  (position, parent) = (@position.bytes, @parent.bytes)
  are_in_order(links)
    and record.size - padding == 1 + links.size * (2 * position + parent)
    and every index in 0..links.size {
      listed_link(record, 1 + index * (2 * position + parent), position, parent) == links[index]
    }
}

spec fn Chunk.crosses(self, record: [u8], links: [Link]) -> Bool {
  (position, parent) = (@position.bytes, @parent.bytes)
  are_in_order(links)
    and 1 <= links.size <= most_crossed_links
    and record.size >= header_size(record, parent) + padding
    and record[0] == links.size
    and links[links.size - 1].end == @genome_length
    and every index in 0..links.size {
      crossed_link(record, index, position, parent, @usual_ends) == links[index]
    }
}

spec fn Chunk.unpacks(self, header: Header, ends: [u8], links: [Link]) -> Bool {
  are_in_order(links)
    and 1 <= links.size <= most_crossed_links
    and header.count == links.size
    and links[0].start == 0
    and every index, link in links {
      link.end == @end_in(ends, header.stored, index)
        and link.end
          == (if index + 1 < links.size { links[index + 1].start } else { @genome_length })
        and link.parent == header.parents[Int(has_bit(header.sides, index))]
    }
}

spec fn Chunk.end_in(self, ends: [u8], stored: u64, index: Int) -> Int {
  require 0 <= index < most_crossed_links

  at = bits_below(stored, index) * @position.bytes
  if has_bit(stored, index) { number_at(ends, at, @position.bytes) } else { @usual_ends[index] }
}

proof fn reads_record(chunk: Chunk, tree: Int) {
  require 0 <= tree < chunk.bounds.size - 1

  spec record = chunk.bytes[chunk.bounds[tree]..chunk.bounds[tree + 1] + padding]
  claim chunk.bounds[tree] < chunk.bounds[tree + 1]
  claim if record[0] == 0 {
    chunk.lists(record, chunk.links(tree))
  } else {
    chunk.crosses(record, chunk.links(tree))
  }

  exact = record_of(chunk.bytes, chunk.bounds, tree)
  if record[0] == 0 {
    reads_listed(chunk, exact, record)
  } else {
    reads_crossed(chunk, exact, record)
  }
}

proof fn reads_listed(chunk: Chunk, exact: [u8], record: [u8]) {
  spec links = decoded(exact, chunk.position.bytes, chunk.parent.bytes, chunk.usual_ends)

  require record.size == exact.size + padding, exact == record[..exact.size]
  require chunk.is_whole(exact), exact[0] == 0, are_in_order(links)

  claim chunk.lists(record, links)

  unfold decoded(exact, chunk.position.bytes, chunk.parent.bytes, chunk.usual_ends)
}

proof fn reads_crossed(chunk: Chunk, exact: [u8], record: [u8]) {
  spec position = chunk.position.bytes
  spec parent = chunk.parent.bytes
  spec links = decoded(exact, position, parent, chunk.usual_ends)

  require record.size == exact.size + padding, exact == record[..exact.size]
  require chunk.is_whole(exact), exact[0] != 0, are_in_order(links)

  claim chunk.crosses(record, links)

  unfold decoded(exact, position, parent, chunk.usual_ends)
  stored = stored_of(exact, parent)
  prove stored_of(record, parent) == stored and sides_of(record, parent) == sides_of(exact, parent)
  prove every index in 0..most_crossed_links {
    crossed_end(record, index, position, parent, chunk.usual_ends)
      == crossed_end(exact, index, position, parent, chunk.usual_ends)
  } by {
    counts_bits(stored, index, 64)
  }
}

// A whole word can be loaded for a mask, since the bits above its own are never looked at.
proof fn loads_mask(record: [u8], at: Int, count: Int) {
  require 1 <= count <= 64, 0 <= at, at + 8 <= record.size

  spec word = record.load_le64(at)
  spec mask = word_at(record, at, (count + 7) / 8)
  claim every index in 0..count { has_bit(word, index) == has_bit(mask, index) }
  claim every index in 0..count { bits_below(word, index) == bits_below(mask, index) }

  loads_word(record, at, (count + 7) / 8)
  counts_same_bits(word, mask, count)
}

proof fn counts_same_bits(a: u64, b: u64, count: Int) {
  require 0 <= count <= 64, every index in 0..count { has_bit(a, index) == has_bit(b, index) }
  decreases count
  claim every index in 0..=count { bits_below(a, index) == bits_below(b, index) }

  if count > 0 {
    counts_same_bits(a, b, count - 1)
    counts_bit(a, count - 1)
    counts_bit(b, count - 1)
  }
}

proof fn multiples_are_in_order(a: Int, b: Int, size: Int) {
  require size > 0
  claim (a * size < b * size) == (a < b)
}
