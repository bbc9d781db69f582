// The links of a run of trees, packed into bytes.
//
// The bytes depend only on the links, and not on whether a birth or a collection wrote them. That's
// what lets `==` compare pedigrees.

// The positions from start up to, but not including, end came from this parent.
pub data Link { start: Int, end: Int, parent: Int }

// A number is stored in as few bytes as the largest of its kind needs.
data Width { bytes: Int where 1 <= it <= 8, mask: u64 }

fn Width.for_up_to(largest: Int) -> Width {
  bytes = max(1, u64(largest).bit_width().ceil_div(8))
  Width { bytes, mask: u64.max_value() >> (64 - 8 * bytes) }
}

inline fn Width.read(self, bytes: [u8], at: Int) -> Int { Int.wrap(bytes.load_le64(at) & @mask) }

// This zeroes the bytes after the number too, so numbers have to be written in order.
inline fn write(edit bytes: [u8], at: Int, number: Int) { bytes.store_le64(at, u64.wrap(number)) }

// The zeros after the last record, which let a link be read or written as three whole words.
const padding = 24

// Each tree has a record, which is the start, end and parent of each of its links. They're in
// order, and none is empty or overlaps another.
pub type Chunk {
  position: Width,
  parent: Width,
  bytes: List<u8> = List.filled(padding, 0),
  // Record n is from bounds[n] up to bounds[n + 1].
  bounds: List<Int> = [0],
  pub readonly link_count: Size = 0,
}

Chunk is Equal

pub fn Chunk.new(genome_length: Int, last_tree: Int) -> Chunk {
  Chunk { position: Width.for_up_to(genome_length), parent: Width.for_up_to(last_tree) }
}

pub inline fn Chunk.tree_count(self) -> Size { @bounds.size - 1 }

inline fn Chunk.link_bytes(self) -> Int { 2 * @position.bytes + @parent.bytes }

// Makes room for about as much as another chunk holds.
pub fn Chunk.reserve_like(edit self, other: Chunk) {
  @bytes.reserve_exact(other.bytes.size + other.bytes.size / 32)
  @bounds.reserve_exact(other.tree_count())
}

// Adds a tree that has this many links.
pub inline fn Chunk.add(edit self, count: Size, link_at: fn(Int) -> Link) {
  (position, link_bytes) = (@position, @link_bytes())
  var at = @bytes.size - padding
  @bytes.grow_by(count * link_bytes, 0)
  edit bytes = @bytes[..]
  for index in 0..count {
    link = link_at(index)
    edit words = bytes[at..at + padding]
    write(edit words, 0, link.start)
    write(edit words, position.bytes, link.end)
    write(edit words, 2 * position.bytes, link.parent)
    at += link_bytes
  }

  @bounds.push(at)
  @link_count += count
}

// Visits a tree's links that have any of the positions from `from` up to `to`, in order.
pub inline fn Chunk.each_link_in(self, tree: Int, from: Int, to: Int, visit: fn(Link)) {
  (position, parent, link_bytes) = (@position, @parent, @link_bytes())
  (first, limit) = (@bounds[tree], @bounds[tree + 1])
  bytes = @bytes[..]

  var at = first, count = (limit - first) / link_bytes
  while count > 0 {
    half = count / 2
    is_before = position.read(bytes, at + half * link_bytes + position.bytes) <= from
    at += if is_before { (count - half) * link_bytes } else { 0 }
    count = half
  }

  while at < limit {
    words = bytes[at..at + padding]
    start = position.read(words, 0)
    if start >= to { break }
    visit(Link {
      start,
      end: position.read(words, position.bytes),
      parent: parent.read(words, 2 * position.bytes),
    })

    at += link_bytes
  }
}
