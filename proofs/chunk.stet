// Why the records are read back as they were written.

part of chunk

proof fn loads_word(bytes: [u8], at: Int, size: ByteCount) {
  require 0 <= at, at + 8 <= bytes.size
  claim bytes.load_le64(at) & full_word(size) == word_at(bytes, at, size) by {
    unfold word_of(bytes[at..at + size])
    cases size
  }
}

spec fn links_fit(links: [Link], position: ByteCount, parent: ByteCount) -> Bool {
  every link in links {
    0 <= link.start <= full_word(position)
      and 0 <= link.end <= full_word(position)
      and 0 <= link.parent <= full_word(parent)
  }
}

proof fn keeps_records(before: [u8], bounds: [Int], after: [u8], limit: Int) {
  require is_laid_out(before, bounds), before.size <= after.size
  require every at in 0..min(before.size, bounds[bounds.size - 1]) { after[at] == before[at] }
  claim every tree in 0..bounds.size - 1 {
    record_of(after, bounds + [limit], tree) == record_of(before, bounds, tree)
  }
}

// Listed records.

spec fn is_listing(record: [u8], position: ByteCount, parent: ByteCount, links: [Link]) -> Bool {
  size = 2 * position + parent
  record.size == 1 + links.size * size and record[0] == 0 and every index in 0..links.size {
    listed_link(record, 1 + index * size, position, parent) == links[index]
  }
}

proof fn extends_listing(
  before: [u8],
  record: [u8],
  position: ByteCount,
  parent: ByteCount,
  links: [Link],
) {
  spec size = 2 * position + parent

  require is_listing(before, position, parent, links)
  require before.size + size <= record.size, record[..before.size] == before

  claim is_listing(
    record[..before.size + size],
    position,
    parent,
    links + [listed_link(record, before.size, position, parent)],
  )
}

proof fn lists_links(
  record: [u8],
  position: ByteCount,
  parent: ByteCount,
  usual_ends: Ends,
  links: [Link],
) {
  require is_listing(record, position, parent, links)
  claim decoded(record, position, parent, usual_ends) == links
  claim (record.size - 1) % (2 * position + parent) == 0

  unfold decoded(record, position, parent, usual_ends)
}

proof fn listing_needs_no_ends(
  record: [u8],
  position: ByteCount,
  parent: ByteCount,
  a: Ends,
  b: Ends,
) {
  claim if record.size > 0 and record[0] == 0 {
    decoded(record, position, parent, a) == decoded(record, position, parent, b)
  }

  unfold decoded(record, position, parent, a)
  unfold decoded(record, position, parent, b)
}

// Crossed records.

spec fn Cross.fits(self, parent: ByteCount) -> Bool {
  1 <= @count <= most_crossed_links
    and 0 <= @first <= full_word(parent)
    and 0 <= @second <= full_word(parent)
    and @has_no_spare_bits()
}

proof fn mask_fits(mask: u64, count: Int) {
  require 1 <= count <= 64, every bit in count..64 { not has_bit(mask, bit) }
  claim mask <= full_word((count + 7) / 8)
}

spec fn has_header(record: [u8], parent: ByteCount, cross: Cross) -> Bool {
  record.size >= header_size(record, parent)
    and record[0] == cross.count
    and number_at(record, 1, parent) == cross.first
    and number_at(record, 1 + parent, parent) == cross.second
    and sides_of(record, parent) == cross.sides
    and stored_of(record, parent) == cross.stored
}

proof fn keeps_header(before: [u8], record: [u8], parent: ByteCount, cross: Cross) {
  require has_header(before, parent, cross), before.is_prefix_of(record)
  claim has_header(record, parent, cross)
}

// Whether the ends that are stored are all there, for the links before this one.
spec fn has_ends(
  record: [u8],
  header: Int,
  position: ByteCount,
  stored: u64,
  links: [Link],
  limit: Int,
) -> Bool {
  every index in 0..min(limit, links.size) {
    at = header + bits_below(stored, index) * position
    if has_bit(stored, index) {
      at + position <= record.size and number_at(record, at, position) == links[index].end
    }
  }
}

proof fn extends_ends(
  before: [u8],
  record: [u8],
  header: Int,
  position: ByteCount,
  stored: u64,
  links: [Link],
  from: Int,
  index: Int,
) {
  require has_ends(before, header, position, stored, links, from), before.is_prefix_of(record)
  require 0 <= from <= index < links.size, every bit in from..index { not has_bit(stored, bit) }
  require before.size == header + bits_below(stored, index) * position,
    record.size == before.size + position
  require number_at(record, before.size, position) == links[index].end
  claim has_ends(record, header, position, stored, links, index + 1)
}

proof fn counts_bit(mask: u64, index: Int) {
  require 0 <= index < 64
  claim bits_below(mask, index + 1) == bits_below(mask, index) + Int(has_bit(mask, index))

  unfold bits_below(mask, index)
  unfold bits_below(mask, index + 1)
}

proof fn counts_bits(mask: u64, from: Int, to: Int) {
  require 0 <= from <= to <= 64
  decreases to - from
  claim bits_below(mask, 0) == 0 and bits_below(mask, 64) == mask.count_ones()
  claim bits_below(mask, from) <= bits_below(mask, to)
  claim if from < to and has_bit(mask, from) { bits_below(mask, from) < bits_below(mask, to) }
  claim if to == from + 1 { bits_below(mask, to) <= bits_below(mask, from) + 1 }
  claim if every bit in from..to { not has_bit(mask, bit) } {
    bits_below(mask, from) == bits_below(mask, to)
  }

  unfold bits_below(mask, 0)
  unfold bits_below(mask, 64)
  if from < to {
    counts_bit(mask, from)
    counts_bits(mask, from + 1, to)
  }
}

proof fn crosses_links(
  record: [u8],
  position: ByteCount,
  parent: ByteCount,
  usual_ends: Ends,
  cross: Cross,
  links: [Link],
) {
  require 1 <= links.size <= most_crossed_links,
    links.size == cross.count,
    has_header(record, parent, cross)
  require has_ends(record, header_size(record, parent), position, cross.stored, links, 64)
  require every index, link in links {
    link.start == (if index == 0 { 0 } else { links[index - 1].end })
      and link.parent == (if has_bit(cross.sides, index) { cross.second } else { cross.first })
      and (has_bit(cross.stored, index) or link.end == usual_ends[index])
  }

  claim every index, link in links {
    crossed_end(record, index, position, parent, usual_ends) == link.end
  }

  claim decoded(record, position, parent, usual_ends) == links

  unfold decoded(record, position, parent, usual_ends)
}

pub proof fn crossed_links_are_sound(chunk: Chunk, cross: Cross, links: [Link], tree: Int) {
  require chunk.describes(cross, links), every link in links { 0 <= link.parent < tree }
  claim are_sound(links, chunk.genome_length, tree)

  chained_links_are_in_order(links)
}

proof fn chained_links_are_in_order(links: [Link]) {
  require every link in links { link.start < link.end }
  require every index in 1..links.size { links[index - 1].end <= links[index].start }
  claim every j in 0..links.size {
    every i in 0..j { links[i].end <= links[j].start }
  }
}
