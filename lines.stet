// Lines of descent, in a form that lets one loop work on those of many trees.
//
// Few lines reach a typical tree, so a loop over them would mostly be paying for its mispredicted
// end. So the trees' genomes are laid end to end, youngest first, with gaps between them, and a
// loop works on a block of trees. A spot is a point on that long genome.

part proofs/lines

import masks

// A set of a block's trees fits in a u64.
pub const block_size = 64

// Where a tree comes in its block.
pub type Place = Int where 0 <= it < block_size

pub inline fn block_of(tree: Int) -> Int { tree >> 6 }

pub inline fn place_of(tree: Int) -> Place {
  claim if tree >= 0 { result == block_size - 1 - tree % block_size }

  ~tree & (block_size - 1)
}

pub inline fn tree_at(block: Size, place: Int) -> Int { (block + 1) * block_size - 1 - place }

// Visits a set of places, youngest tree first.
pub inline fn each_place(places: u64, visit: fn(Int)) {
  var left = places
  while left != 0 {
    visit(masks.first_set_bit(left))
    left = masks.clear_first_set_bit(left)
  }
}

// Spots are in order of tree, youngest first, and then of position. A *hop* takes a spot to the
// same position in another tree. It's the bits in which the two differ, so it leads back as well.
pub trait Spot: Number {
  last_tree() -> Int
  last_position() -> Int
  at(tree: Int, position: Int) -> Self
  tree(self) -> Int
  position(self) -> Int
  hop_to_tree_of(self, other: Self) -> Self
  after(self, hop: Self) -> Self
}

// Whether a spot has room for this tree and this position. The end of the genome is a position too.
pub spec fn fits<S: Spot>(tree: Int, position: Int) -> Bool {
  0 <= tree <= S.last_tree() and 0 <= position <= S.last_position()
}

// A u64 will do for a spot if the genome's length and the trees' numbers are no more than these.
pub const last_narrow_position = (1 << 36) - 1
pub const last_narrow_tree = (1 << 28) - 1

// The tree's bits are inverted, and the shift is meant to drop the ones that this sets above them.
pub u64 is Spot {
  inline fn last_tree() -> Int { last_narrow_tree }
  inline fn last_position() -> Int { last_narrow_position }
  inline fn at(tree: Int, position: Int) -> u64 { (u64.wrap(~tree) <<% 36) | u64(position) }
  inline fn tree(self) -> Int { Int(~self >> 36) }
  inline fn position(self) -> Int { Int(self & last_narrow_position) }
  inline fn hop_to_tree_of(self, other: u64) -> u64 { (self ^ other) & ~u64(last_narrow_position) }
  inline fn after(self, hop: u64) -> u64 { self ^ hop }
}

pub i128 is Spot {
  inline fn last_tree() -> Int { Int.max_value() }
  inline fn last_position() -> Int { Int.max_value() }

  inline fn at(tree: Int, position: Int) -> i128 {
    (i128(Int.max_value() - tree) << 64) | i128(position)
  }

  inline fn tree(self) -> Int { Int.max_value() -% high_word(self) }
  inline fn position(self) -> Int { Int.wrap(self) }

  inline fn hop_to_tree_of(self, other: i128) -> i128 {
    i128(high_word(self) ^ high_word(other)) << 64
  }

  inline fn after(self, hop: i128) -> i128 {
    (i128(high_word(self) ^ high_word(hop)) << 64) + i128(u64.wrap(self))
  }
}

// The prover can follow `^` on 64 bits, but not on 128.
inline fn high_word(spot: i128) -> Int { Int(spot >> 64) }

// A stretch of one tree's genome, and the hop to another tree. On the way up through the ancestors,
// that's the descendant that it's passed down to with no line branching off. In a link, it's the
// parent.
pub data Line<S: Spot> { start: S, end: S, hop: S }

// A line in two words. `far` is where it ends, but in the other tree.
pub data Packed<S: Spot> { start: S, far: S }

pub inline fn Packed.line(self) -> Line<S> {
  claim if @is_valid() { result.is_valid() and result.strand() == @strand() }

  proof if @is_valid() { hops_between(@start, @far) }
  hop = @start.hop_to_tree_of(@far)
  Line { start: @start, end: @far.after(hop), hop }
}

// A list that's used again and again, and never shrinks. A loop can store an item in the room past
// its last one and then decide whether to count it, which needs no branch.
pub type Buffer<T: Plain> { pub room: List<T> = [], pub size: Size = 0, blank: T }
  where size <= room.size

pub fn line_buffer<S: Spot>() -> Buffer<Line<S>> {
  Buffer { blank: Line { start: 0, end: 0, hop: 0 } }
}

pub fn packed_buffer<S: Spot>() -> Buffer<Packed<S>> {
  Buffer { blank: Packed { start: 0, far: 0 } }
}

pub inline fn Buffer.items(self) -> [T] { @room[..@size] }

pub inline fn Buffer.make_room(edit self, size: Int) {
  if @room.size < size { @grow(size) }
}

pub inline fn Buffer.push(edit self, item: T) {
  @make_room(@size + 1)
  @room[@size] = item
  @size += 1
}

// Moves the items that pass a test to another buffer, in place of what it had.
pub inline fn Buffer.partition(edit self, edit other: Buffer<T>, test: pure fn(T) -> Bool) {
  claim @items() == (old self).items().filter(item => not test(item))
  claim other.items() == (old self).items().filter(item => test(item))

  spec all = @items()
  other.make_room(@size)
  edit items = @room[..@size]
  edit room = other.room[..@size]
  var kept = 0, moved = 0
  for at in 0..items.size {
    invariant 0 <= kept and 0 <= moved and kept + moved == at and items[at..] == all[at..]
    invariant items[..kept] == all[..at].filter(each => not test(each))
    invariant room[..moved] == all[..at].filter(each => test(each))

    item = items[at]
    is_moved = Int(test(item))
    items[kept] = item
    room[moved] = item
    kept += 1 - is_moved
    moved += is_moved
  }

  (@size, other.size) = (kept, moved)
}

fn Buffer.grow(edit self, size: Int) { @room.grow_to(size, @blank) }

// Claims are about strands, which is what lines mean. The positions from start up to end are in
// `tree`, and the line leads to `other`.
pub spec data Strand { tree: Int, other: Int, start: Int, end: Int }

pub spec fn Strand.has(self, position: Int) -> Bool { @start <= position < @end }

pub spec fn Strand.is_at(self, tree: Int, position: Int) -> Bool {
  @tree == tree and @has(position)
}

pub spec fn Packed.strand(self) -> Strand {
  Strand {
    tree: tree_of(@start),
    other: tree_of(@far),
    start: position_of(@start),
    end: position_of(@far),
  }
}

pub spec fn Line.strand(self) -> Strand {
  Strand {
    tree: tree_of(@start),
    other: tree_of(@start.after(@hop)),
    start: position_of(@start),
    end: position_of(@end),
  }
}

pub spec fn Packed.is_valid(self) -> Bool {
  is_spot(@start) and is_spot(@far) and position_of(@start) < position_of(@far)
}

pub spec fn Line.is_valid(self) -> Bool {
  in_one_tree(@start, @end) and @start < @end and is_hop(@hop)
}

pub spec fn tree_of<S: Spot>(spot: S) -> Int {
  opaque

  claim 0 <= result <= S.last_tree()
  claim if spot >= 0 { result == spot.tree() }

  if spot >= 0 { spot.tree() } else { 0 }
}

pub spec fn position_of<S: Spot>(spot: S) -> Int { spot.position() }

pub spec fn is_spot<S: Spot>(spot: S) -> Bool { spot >= 0 and spot.position() >= 0 }

pub spec fn is_hop<S: Spot>(hop: S) -> Bool { hop >= 0 and hop.position() == 0 }

pub spec fn in_one_tree<S: Spot>(a: S, b: S) -> Bool {
  is_spot(a) and is_spot(b) and tree_of(a) == tree_of(b)
}

// Whether the lines are in order, and none overlaps another.
pub spec fn are_in_order<S: Spot>(lines: [Line<S>]) -> Bool {
  (every line in lines { line.is_valid() }) and every j in 0..lines.size {
    every i in 0..j { lines[i].end <= lines[j].start }
  }
}

pub spec fn are_valid<S: Spot>(lines: [Packed<S>]) -> Bool {
  every line in lines { line.is_valid() }
}

pub spec fn are_in_block<S: Spot>(lines: [Packed<S>], block: Int) -> Bool {
  every line in lines { line.is_valid() and block_of(tree_of(line.start)) == block }
}

// Whether the lines are in order of their starts.
pub spec fn are_sorted<S: Spot>(lines: [Packed<S>]) -> Bool {
  every j in 0..lines.size {
    every i in 0..j { lines[i].start <= lines[j].start }
  }
}

// Whether a tree's place is set, in the places of each block.
pub spec fn is_marked(places: [u64], tree: Int) -> Bool {
  0 <= tree < places.size * block_size
    and has_bit(places[tree / block_size], block_size - 1 - tree % block_size)
}

// Whether these are the places that are left from here on.
pub spec fn is_rest_of(left: u64, places: u64, from: Int) -> Bool {
  0 <= from <= block_size and every place in 0..block_size {
    has_bit(left, place) == (place >= from and has_bit(places, place))
  }
}
