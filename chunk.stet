// The links of a run of trees, packed into bytes.
//
// The bytes depend only on the links, and not on whether a birth or a collection wrote them. That's
// what lets `==` compare pedigrees.

part records, proofs/chunk

import masks

// The positions from start up to, but not including, end came from this parent.
pub data Link { start: Int, end: Int, parent: Int }

// For proofs, all the links that a function such as `link_at` gives one at a time.
pub type Listing = ProofOnly<List<Link>>

// The positions from start up to end, which is a part of the genome and isn't empty. A tree's links
// tend to be spread over the genome, so the share of the way along that it lies says where to look
// first.
pub type Range {
  pub readonly start: Int,
  pub readonly end: Int,
  start_share: Share,
  end_share: Share,
} where 0 <= start < end

// In 65,536ths.
type Share = Int where 0 <= it <= 1 << 16

pub fn Range.new(start: Int, end: Int, genome_length: Int) -> Range {
  dropped = max(0, u64(genome_length).bit_width() - 32)
  length = genome_length >> dropped
  Range {
    start,
    end,
    start_share: (start >> dropped << 16) / length,
    end_share: (end >> dropped << 16) / length,
  }
}

inline fn share_of(size: Int, share: Share) -> Int { (size * share) >> 16 }

// A number is stored in as few bytes as the largest of its kind needs.
type Width { bytes: ByteCount, mask: u64 where it < 1 << 63 }
  claim @mask == full_word(@bytes) % (1 << 63)

Width is Equal

type ByteCount = Int where 1 <= it <= 8

fn Width.for_up_to(largest: Int) -> Width {
  claim largest <= result.mask

  bytes = max(1, u64(largest).bit_width().ceil_div(8))
  Width { bytes, mask: u64.max_value() >> max(1, 64 - 8 * bytes) }
}

inline fn Width.read(self, bytes: [u8], at: Int) -> Int {
  claim result == number_at(bytes, at, @bytes)

  word = bytes.load_le64(at)
  proof loads_word(bytes, at, @bytes)
  Int(word & @mask)
}

// This zeroes the bytes after the number too, so numbers have to be written in order.
inline fn write(edit bytes: [u8], at: Int, size: ByteCount, word: u64) {
  proved require word <= full_word(size)
  claim 0 <= at and at + 8 <= bytes.size and word_at(bytes, at, size) == word
  claim bytes[..at] == (old bytes)[..at]
  claim if is_blank_from(old bytes, at) { is_blank_from(bytes, at + size) }
  claim bytes[at + 8..] == (old bytes)[at + 8..]

  bytes.store_le64(at, word)
}

// At least this many zeros follow the last record, so that a link can be read or written as three
// whole words. They're added a few hundred at a time.
const padding = 24
const growth = 512

const most_crossed_links = 64
type Ends = [Int; most_crossed_links]

const cache_line = 64

// How many links away from its guess a search looks first.
const near = 8

// Each tree has a record of its links, which are in order, and none is empty or overlaps another.
//
// If they cover the genome and have no more than two parents, as a gamete's do, the record is
// *crossed*. That's their count in one byte, the two parents, a bit for each link that says which
// is its parent, a bit for each that says whether its end is stored, and then those ends. An end
// isn't stored if it's the same as that link's in the chunk's first crossed record, as the end of a
// chromosome tends to be.
//
// Any other record is *listed*. That's a zero byte, and each link's start, end and parent.
pub type Chunk {
  pub readonly genome_length: Int,
  // The numbers of the trees that it has room for.
  pub readonly first_tree: Int,
  pub readonly last_tree: Int,
  position: Width,
  parent: Width,
  bytes: List<u8> = [],
  // Record n is from bounds[n] up to bounds[n + 1].
  bounds: List<Int> = [0],
  // The ends in the first crossed record, and then zeros.
  usual_ends: Ends = [0; most_crossed_links],
  pub readonly link_count: Size = 0,
}
  claim @genome_length <= @position.mask and @last_tree <= @parent.mask
  claim is_laid_out(@bytes, @bounds)
  claim every tree in 0..@bounds.size - 1 {
    @is_whole(record_of(@bytes, @bounds, tree))
      and are_sound(@links(tree), @genome_length, @first_tree + tree)
  }

Chunk is Equal

pub fn Chunk.new(genome_length: Int, first_tree: Int, last_tree: Int) -> Chunk {
  position = Width.for_up_to(genome_length)
  Chunk { genome_length, first_tree, last_tree, position, parent: Width.for_up_to(last_tree) }
}

pub inline fn Chunk.tree_count(self) -> Size { @bounds.size - 1 }

// Roughly how many of the chunk's bytes are about a range.
pub fn Chunk.bytes_in(self, range: Range) -> Int {
  share_of(@bytes.size, range.end_share) - share_of(@bytes.size, range.start_share)
}

inline fn Chunk.link_bytes(self) -> Int { 2 * @position.bytes + @parent.bytes }

// Empties the chunk, and keeps its memory.
pub fn Chunk.restart(edit self, first_tree: Int, last_tree: Int) {
  @bytes.clear()
  @bounds.truncate(1)
  self = Chunk {
    ..Chunk.new(@genome_length, first_tree, last_tree),
    bytes: @bytes.take(),
    bounds: @bounds.take(),
  }
}

// Makes room for about as much as another chunk holds.
pub fn Chunk.reserve_like(edit self, other: Chunk) {
  @bytes.reserve_exact(other.bytes.size + other.bytes.size / 32)
  @bounds.reserve_exact(other.tree_count())
}

// How a crossed record would describe some links. A link's bit in `sides` is set if it has the
// second parent, and its bit in `stored` is set if its end isn't the usual one.
pub data Cross { first: Int, second: Int, count: Size, sides: u64 = 0, stored: u64 = 0 }

// Returns none unless these links suit a crossed record. They needn't have been checked, and
// `link_at` may return none to refuse one.
pub inline fn Chunk.cross_of(
  self,
  count: Size,
  link_at: pure fn(Int) -> Link?,
  links: Listing,
) -> Cross? {
  proved require links.size == count
  proved require every index in 0..count {
    link_at(index) is none or link_at(index) == links[index]
  }

  claim if result is some(cross) { @describes(cross, links) }
  claim if result is not none {
    every index in 0..count { link_at(index) is not none }
  }

  if not 1 <= count <= most_crossed_links { return none }
  first = (try link_at(0)).parent
  var other = 0
  while other < count - 1 and (try link_at(other)).parent == first { other += 1 }
  parents = [first, (try link_at(other)).parent]

  var sides: u64 = 0, stored: u64 = 0, reach = @genome_length
  for index in reverse 0..count {
    invariant reach == if index == count { @genome_length } else { links[index].start }
    invariant every bit in 0..64 {
      index <= bit < count or not (has_bit(sides, bit) or has_bit(stored, bit))
    }

    invariant every done in index..count {
      link_at(done) is not none
        and @describes_link(Cross { first, second: parents[1], count, sides, stored }, links, done)
    }

    link = try link_at(index)
    side = Int(link.parent != first)
    if link.end != reach or link.start >= reach or link.parent != parents[side] { return none }
    sides |= u64(side) << index
    stored |= u64(reach != @usual_ends[index]) << index
    reach = link.start
  }

  if reach != 0 { return none }
  Cross { first, second: parents[1], count, sides, stored }
}

// Whether the next tree may have these links.
pub inline fn Chunk.accepts(self, links: [Link]) -> Bool {
  claim result == @can_take(links)

  tree = @first_tree + @tree_count()
  var reach = 0
  for index, link in links {
    invariant reach == if index == 0 { 0 } else { links[index - 1].end }

    if not (reach <= link.start < link.end <= @genome_length and 0 <= link.parent < tree) {
      return false
    }

    reach = link.end
  }

  tree <= @last_tree
}

// Adds a tree that has this many links.
pub inline fn Chunk.add(edit self, count: Size, link_at: pure fn(Int) -> Link, links: Listing) {
  proved require links.size == count and every index in 0..count { link_at(index) == links[index] }
  proved require @can_take(links)
  claim @follows(old self, links)

  match @cross_of(count, index => link_at(index), links) {
    some(cross) => @add_crossed(cross, index => link_at(index).end, links)
    none => @add_listed(count, link_at, links)
  }
}

// Adds a record of zeros, and returns where it starts.
inline fn add_record(edit bytes: List<u8>, edit bounds: List<Int>, size: Int) -> Int {
  first = bounds[bounds.size - 1]
  limit = first + size
  if bytes.size < limit + padding { bytes.grow_to((limit + padding).round_up(growth), 0) }
  bounds.push(limit)
  first
}

inline fn Chunk.add_listed(edit self, count: Size, link_at: pure fn(Int) -> Link, links: Listing) {
  proved require links.size == count and every index in 0..count { link_at(index) == links[index] }
  proved require @can_take(links)
  claim @follows(old self, links)

  size = 1 + count * @link_bytes()
  first = add_record(edit @bytes, edit @bounds, size)
  write_listed(edit @bytes[first..], @position.bytes, @parent.bytes, count, link_at, links)
  @link_count += count
  proof lists_links(@bytes[first..][..size], @position.bytes, @parent.bytes, @usual_ends, links)
  proof keeps_records(old @bytes, old @bounds, @bytes, first + size)
}

inline fn write_listed(
  edit record: [u8],
  position: ByteCount,
  parent: ByteCount,
  count: Size,
  link_at: pure fn(Int) -> Link,
  links: Listing,
) {
  spec size = 1 + count * (2 * position + parent)
  proved require links.size == count and every index in 0..count { link_at(index) == links[index] }
  proved require links_fit(links, position, parent), is_blank_from(record, 0), size <= record.size
  claim is_listing(record[..size], position, parent, links) and is_blank_from(record, size)

  link_bytes = 2 * position + parent
  var at = 1
  for index in 0..count {
    spec before = record[..at]
    write_link(edit record, at, position, parent, link_at(index))
    proof extends_listing(before, record, position, parent, links[..index])
    at += link_bytes
  }
}

inline fn write_link(
  edit record: [u8],
  at: Int,
  position: ByteCount,
  parent: ByteCount,
  link: Link,
) {
  proved require links_fit([link], position, parent), is_blank_from(record, at)
  claim 0 <= at <= record.size - padding and record[..at] == (old record)[..at]
  claim listed_link(record, at, position, parent) == link
  claim is_blank_from(record, at + 2 * position + parent)

  edit words = record[at..at + padding]
  write(edit words, 0, position, u64(link.start))
  write(edit words, position, position, u64(link.end))
  write(edit words, 2 * position, parent, u64(link.parent))
}

// Adds the tree that `cross_of` has just described.
pub inline fn Chunk.add_crossed(
  edit self,
  cross: Cross,
  end_at: pure fn(Int) -> Int,
  links: Listing,
) {
  proved require @describes(cross, links) and @can_take(links)
  proved require every index in 0..cross.count { end_at(index) == links[index].end }
  claim @follows(old self, links)

  var stored = cross.stored
  if @usual_ends[0] == 0 {
    for index in 0..cross.count {
      invariant every done in 0..index { @usual_ends[done] == links[done].end }

      @usual_ends[index] = end_at(index)
    }

    stored = 0
  }

  (position, parent) = (@position.bytes, @parent.bytes)
  size = 1 + 2 * parent + 2 * cross.count.ceil_div(8) + stored.count_ones() * position
  first = add_record(edit @bytes, edit @bounds, size)
  write_crossed(edit @bytes[first..], position, parent, Cross { ..cross, stored }, end_at, links)
  @link_count += cross.count
  prove record_of(@bytes, @bounds, @bounds.size - 2) == @bytes[first..][..size]
  proof crosses_links(
    @bytes[first..][..size],
    position,
    parent,
    @usual_ends,
    Cross { ..cross, stored },
    links,
  )
  proof keeps_records(old @bytes, old @bounds, @bytes, first + size)
  prove every tree in 0..old @bounds.size - 1 { @links(tree) == (old self).links(tree) } by {
    listing_needs_no_ends(
      record_of(@bytes, @bounds, tree),
      position,
      parent,
      @usual_ends,
      old @usual_ends,
    )
  }
}

inline fn write_crossed(
  edit record: [u8],
  position: ByteCount,
  parent: ByteCount,
  cross: Cross,
  end_at: pure fn(Int) -> Int,
  links: Listing,
) {
  spec header = 1 + 2 * parent + 2 * ((cross.count + 7) / 8)
  spec size = header + cross.stored.count_ones() * position
  proved require links.size == cross.count
    and every index in 0..cross.count { end_at(index) == links[index].end }
  proved require cross.fits(parent) and links_fit(links, position, parent)
  proved require is_blank_from(record, 0), size <= record.size
  claim has_header(record[..size], parent, cross) and is_blank_from(record, size)
  claim has_ends(record[..size], header, position, cross.stored, links, 64)

  var at = write_header(edit record, parent, cross), left = cross.stored
  spec var from = 0
  while left != 0 {
    invariant 0 <= from <= 64 and every bit in 0..64 {
      has_bit(left, bit) == (bit >= from and has_bit(cross.stored, bit))
    }

    invariant at == header + bits_below(cross.stored, from) * position and header <= at <= size
    invariant has_ends(record[..at], header, position, cross.stored, links, from)

    index = masks.first_set_bit(left)
    spec before = record[..at]
    proof {
      counts_bits(cross.stored, from, index)
      counts_bits(cross.stored, index, index + 1)
      counts_bits(cross.stored, index + 1, 64)
    }

    write(edit record, at, position, u64(end_at(index)))
    proof {
      keeps_header(before, record[..at + position], parent, cross)
      extends_ends(
        before,
        record[..at + position],
        header,
        position,
        cross.stored,
        links,
        from,
        index,
      )
    }

    left = masks.clear_first_set_bit(left)
    at += position
    spec from = index + 1
  }
}

// Returns the size of the header.
inline fn write_header(edit record: [u8], parent: ByteCount, cross: Cross) -> Int {
  proved require cross.fits(parent), is_blank_from(record, 0)
  claim result == 1 + 2 * parent + 2 * ((cross.count + 7) / 8) and result <= record.size
  claim has_header(record[..result], parent, cross) and is_blank_from(record, result)

  (masks_at, mask_bytes) = (1 + 2 * parent, cross.count.ceil_div(8))

  record[0] = u8(cross.count)
  write(edit record, 1, parent, u64(cross.first))
  write(edit record, 1 + parent, parent, u64(cross.second))
  write(edit record, masks_at, mask_bytes, cross.sides)
  write(edit record, masks_at + mask_bytes, mask_bytes, cross.stored)
  masks_at + 2 * mask_bytes
}

// Visits a tree's links that overlap a range, in order.
pub inline fn Chunk.each_link_in(self, tree: Int, range: Range, visit: fn(Link)) {
  proved require range.end <= @genome_length

  record = @bytes[@bounds[tree]..@bounds[tree + 1] + padding]
  proof reads_record(self, tree)
  if record[0] == 0 {
    @each_listed_in(record, range, proof_only(@links(tree)), visit)
  } else {
    @each_crossed_in(record, range, proof_only(@links(tree)), visit)
  }
}

pub inline fn Chunk.link_count_of(self, tree: Int) -> Size {
  claim result == @links(tree).size

  (first, limit) = (@bounds[tree], @bounds[tree + 1])
  proof reads_record(self, tree)
  if @bytes[first] == 0 { (limit - first) / @link_bytes() } else { @bytes[first] }
}

// Starts loading the parts of a tree's record that a range is likely to need into the cache.
pub inline fn Chunk.prefetch(self, tree: Int, range: Range) {
  (first, limit) = (@bounds[tree], @bounds[tree + 1])
  guess = first + share_of(limit - first, range.start_share)
  bytes = @bytes[..]
  bytes.prefetch(first)
  for step in -2..4 {
    bytes.prefetch(max(first, min(limit, guess + step * cache_line)))
  }

  bytes.prefetch(min(limit, first + share_of(limit - first, range.end_share) + cache_line))

  // The walk goes from young trees to old ones, and will want their bounds first.
  @bounds.prefetch(tree - 64)
}

inline fn Chunk.each_listed_in(self, record: [u8], range: Range, links: Listing, visit: fn(Link)) {
  proved require @lists(record, links)

  (position, parent, link_bytes) = (@position, @parent, @link_bytes())
  to = range.end
  var at = @first_listed(record, range, links)
  spec var index = first_after(links, range.start)
  while at < record.size - padding {
    invariant first_after(links, range.start) <= index <= links.size
    invariant at == 1 + index * link_bytes and (at < record.size - padding) == (index < links.size)

    link = read_link(record, at, position, parent)
    prove link == links[index]
    if link.start >= to { break }
    visit(link)
    proof multiples_are_in_order(index + 1, links.size, link_bytes)
    at += link_bytes
    spec index += 1
  }

  prove index == links.size or links[index].start >= range.end
}

inline fn read_link(record: [u8], at: Int, position: Width, parent: Width) -> Link {
  claim result == listed_link(record, at, position.bytes, parent.bytes)

  words = record[at..at + padding]
  Link {
    start: position.read(words, 0),
    end: position.read(words, position.bytes),
    parent: parent.read(words, 2 * position.bytes),
  }
}

// Returns where the first link that ends after the start of a range is in a listed record.
inline fn Chunk.first_listed(self, record: [u8], range: Range, links: Listing) -> Int {
  spec first = first_after(links, range.start)
  proved require @lists(record, links)
  claim result == 1 + first * @link_bytes()
    and (result < record.size - padding) == (first < links.size)

  (position, link_bytes, from) = (@position, @link_bytes(), range.start)
  var at = 1, count = (record.size - padding) / link_bytes
  spec var index = 0

  // A binary search of a long record would miss the cache, so it's narrowed by a guess.
  if count > 2 * near {
    guess = share_of(count, range.start_share)
    low = max(0, guess - near)
    high = min(count - 1, guess + near)
    prove listed_link(record, 1 + high * link_bytes, position.bytes, @parent.bytes) == links[high]
    prove listed_link(record, 1 + low * link_bytes, position.bytes, @parent.bytes) == links[low]
    if position.read(record, at + high * link_bytes + position.bytes) > from { count = high }
    if position.read(record, at + low * link_bytes + position.bytes) <= from {
      at += low * link_bytes
      count -= low
      spec index = low
    }
  }

  while count > 0 {
    invariant 0 <= index <= first <= index + count <= links.size and at == 1 + index * link_bytes

    half = count / 2
    prove listed_link(record, 1 + (index + half) * link_bytes, position.bytes, @parent.bytes)
      == links[index + half]
    is_before = position.read(record, at + half * link_bytes + position.bytes) <= from
    at += if is_before { (count - half) * link_bytes } else { 0 }
    spec index += if is_before { count - half } else { 0 }
    count = half
  }

  at
}

// A crossed record's header, unpacked. The masks have other bytes above their bits.
data Header { count: Size, parents: [Int; 2], sides: u64, stored: u64, size: Int }

inline fn Chunk.each_crossed_in(self, record: [u8], range: Range, links: Listing, visit: fn(Link)) {
  proved require @crosses(record, links) and range.end <= @genome_length

  to = range.end
  header = @read_header(record, links)
  ends = record[header.size..]
  var index = @first_crossed(header, ends, range, links)
  var start = if index == 0 { 0 } else { @end_of(index - 1, header.stored, ends) }
  while start < to {
    invariant first_after(links, range.start) <= index <= links.size
    invariant start == if index < links.size { links[index].start } else { @genome_length }

    end = @end_of(index, header.stored, ends)
    link = Link { start, end, parent: header.parents[Int((header.sides >> index) & 1)] }
    prove link == links[index]
    visit(link)
    start = end
    index += 1
  }
}

inline fn Chunk.read_header(self, record: [u8], links: Listing) -> Header {
  proved require @crosses(record, links)
  claim 0 <= result.size <= record.size and @unpacks(result, record[result.size..], links)

  (parent, count) = (@parent, Int(record[0]))
  mask_bytes = count.ceil_div(8)
  size = 1 + 2 * parent.bytes + 2 * mask_bytes
  header = Header {
    count,
    parents: [parent.read(record, 1), parent.read(record, 1 + parent.bytes)],
    sides: record.load_le64(size - 2 * mask_bytes),
    stored: record.load_le64(size - mask_bytes),
    size,
  }

  proof {
    loads_mask(record, size - 2 * mask_bytes, count)
    loads_mask(record, size - mask_bytes, count)
  }

  header
}

// Returns the index of the link that a range starts in.
inline fn Chunk.first_crossed(
  self,
  header: Header,
  ends: [u8],
  range: Range,
  links: Listing,
) -> Int {
  proved require @unpacks(header, ends, links) and range.start < @genome_length
  claim result == first_after(links, range.start) and result < links.size

  (from, stored) = (range.start, header.stored)

  // Crossovers are spread fairly evenly, so the first link is seldom far from this guess.
  var index = min(share_of(header.count, range.start_share), header.count - 1)
  while index > 0 and @end_of(index - 1, stored, ends) > from { index -= 1 }
  while @end_of(index, stored, ends) <= from { index += 1 }

  index
}

inline fn Chunk.end_of(self, index: Int, stored: u64, ends: [u8]) -> Int {
  claim 0 <= index < most_crossed_links and result == @end_in(ends, stored, index)

  usual = @usual_ends[index]
  own = @position.read(ends, (stored & ((u64(1) << index) - 1)).count_ones() * @position.bytes)
  if (stored >> index) & 1 == 1 { own } else { usual }
}
