// A set of positions of the genome, which gives up once it has very many.
//
// It's a hash table, with the larger of two positions first where they collide. So its slots depend
// only on what's in it, and a pedigree that holds one can be a key, as it couldn't with a Set.

// With more than this, the table would miss the cache, and slow the recording of every mutation.
pub const most_positions = 1 << 16

const empty = -1

pub type Positions {
  // Their number is a power of two, and no more than half are taken.
  slots: List<Int> = [empty],
  size: Size = 0,
}

Positions is Equal

pub fn Positions.new() -> Positions { Positions {} }

// Returns none if it has given up.
pub fn Positions.count(self) -> Size? {
  if @size > most_positions { none } else { @size }
}

pub fn Positions.add(edit self, position: Int) {
  if @size > most_positions or not insert(edit @slots, position) { return }
  @size += 1
  if @size > most_positions {
    @slots = []
  } else if 2 * @size > @slots.size {
    full = replace(edit @slots, List.filled(2 * @slots.size, empty))
    for each in full { _ = insert(edit @slots, each) }
  }
}

// It mustn't have given up.
pub fn Positions.sorted(self) -> List<Int> {
  require @count() is not none

  var all = @slots.filter(each => each != empty)
  all.sort()
  all
}

// Returns false if it was there already.
inline fn insert(edit slots: [Int], position: Int) -> Bool {
  var at = hash(position), moving = position
  while moving != empty {
    at = (at + 1) & (slots.size - 1)
    if slots[at] == moving { return false }
    if slots[at] < moving { swap(edit slots[at], edit moving) }
  }

  true
}

// This scatters positions however they're spaced.
inline fn hash(position: Int) -> Int {
  golden: u64 = 0x9e37_79b9_7f4a_7c15
  mixed = u64.wrap(position) *% golden
  Int(((mixed ^ (mixed >> 32)) *% golden) >> 32)
}
