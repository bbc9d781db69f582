// Lines of descent, in a form that lets one loop work on those of many trees.
//
// Few lines reach a typical tree, so a loop over them would mostly be paying for its mispredicted
// end. So the trees are grouped in blocks, and the genomes of a block's trees are laid end to end,
// youngest first, with gaps between them. A spot is a point on that long genome.

import hint
import sorted/numbers

// A set of a block's trees fits in a u64.
pub const block_size = 64

// Where a tree comes in its block.
pub type Place = Int where 0 <= it < block_size

pub inline fn block_of(tree: Size) -> Size { tree / block_size }

pub inline fn place_of(tree: Size) -> Place { block_size - 1 - tree % block_size }

pub inline fn tree_at(block: Size, place: Int) -> Int { (block + 1) * block_size - 1 - place }

// Spots are in order of place, and then of position.
pub trait Spot: Number {
  at(place: Place, position: Int) -> Self
  place(self) -> Int
  position(self) -> Int
}

// An Int will do for a spot if the genome is no longer than this.
pub const longest_narrow_genome = (1 << 56) - 1

pub Int is Spot {
  inline fn at(place: Place, position: Int) -> Int { (place << 56) | position }
  inline fn place(self) -> Int { self >> 56 }
  inline fn position(self) -> Int { self & longest_narrow_genome }
}

pub i128 is Spot {
  inline fn at(place: Place, position: Int) -> i128 { (i128(place) << 64) | i128(position) }
  inline fn place(self) -> Int { Int(self >> 64) }
  inline fn position(self) -> Int { Int.wrap(self) }
}

// The spots from start up to end, which are all in one tree, lead to another tree. On the way up
// through the ancestors, that's the descendant that they're passed down to with no line branching
// off. In a link, it's the parent.
pub data Line<S: Spot> { start: S, end: S, tree: Int }

// Returns the same part of the genome in the tree at another place, leading to this tree.
pub inline fn Line.moved(self, place: Place, tree: Int) -> Line<S> {
  Line { start: S.at(place, @start.position()), end: S.at(place, @end.position()), tree }
}

// A list that's used again and again, and never shrinks. A loop can store an item in the room past
// its last one and then decide whether to count it, which needs no branch.
pub type Buffer<S: Spot> { pub room: List<Line<S>> = [], pub size: Size = 0 }

pub inline fn Buffer.lines(self) -> [Line<S>] { @room[..@size] }

pub inline fn Buffer.make_room(edit self, size: Int) {
  if @room.size < size { @room.grow_to(size, Line { start: 0, end: 0, tree: 0 }) }
}

const most_to_sort_roughly = 1 << 13

// Sorts a block's lines by their starts.
pub type Sorter<S: Spot> { position_bits: Int, keys: List<u32> = [], sorted: Buffer<S> = Buffer {} }

pub fn Sorter.new(genome_length: Int) -> Sorter<S> {
  Sorter { position_bits: u64(genome_length).bit_width() }
}

pub inline fn Sorter.sorted(self) -> [Line<S>] { @sorted.lines() }

// Plain u32s sort several times faster than lines do. So each line gets a key that holds its place,
// as much of its position as there's room for, and its index. The few that this leaves out of order
// are then moved back. If they aren't few, an ordinary sort takes over.
pub simd fn Sorter.sort(edit self, lines: [Line<S>]) {
  @sorted.make_room(lines.size)
  @sorted.size = lines.size
  edit sorted = @sorted.room[..lines.size]
  if lines.size <= 2 or lines.size > most_to_sort_roughly {
    sorted.copy_from(lines)
    sorted.sort_by(line => line.start)
    return
  }

  index_bits = u64(lines.size - 1).bit_width()
  dropped_bits = max(0, @position_bits - (26 - index_bits))
  @keys.grow_to(lines.size, 0)
  edit keys = @keys[..lines.size]
  for index, Line { start, .. } in lines {
    keys[index] =
      u32.wrap((start.place() <<% 26) | ((start.position() >> dropped_bits) <<% index_bits) | index)
  }

  numbers.sort_u32s(edit keys)

  index_mask = (1 << index_bits) - 1
  var furthest: S = 0, moves_left = 4 * lines.size
  for at, key in keys {
    line = lines[Int(key) & index_mask]
    sorted[at] = line
    if line.start >= furthest {
      furthest = line.start
    } else if moves_left > 0 {
      hint.cold_path()
      moves_left -= move_last_back(edit sorted[..at + 1])
    }
  }

  if moves_left <= 0 { sorted.sort_by(line => line.start) }
}

// One step of an insertion sort. Returns how far the line went.
fn move_last_back<S: Spot>(edit lines: [Line<S>]) -> Int {
  var at = lines.size - 1
  while at > 0 and lines[at - 1].start > lines[at].start {
    lines.swap(at - 1, at)
    at -= 1
  }

  lines.size - 1 - at
}
