// Sorts a block's lines by their starts.
//
// Plain u32s sort several times faster than lines do. So each line gets a key that holds its place,
// as much of its position as there's room for, and its index. The few that this leaves out of order
// are then moved back. If they aren't few, a radix sort takes over.

import sorted/numbers
import ./lines { Buffer, Packed, Spot, place_of }

// The bits of a key that are left after the place.
const free_bits = 26

// Up to this many are sorted by insertion.
const few_lines = 3

// With more lines than this, a key has too little room for the position.
const most_keys = 1 << 14

pub type Sorter<S: Spot> {
  position_bits: Int,
  keys: List<u32> = [],
  sorted: Buffer<Packed<S>> = lines.packed_buffer(),
}

pub fn Sorter.new(genome_length: Int) -> Sorter<S> {
  Sorter { position_bits: u64(genome_length).bit_width() }
}

pub inline fn Sorter.sorted(self) -> [Packed<S>] { @sorted.items() }

pub simd fn Sorter.sort(edit self, unsorted: [Packed<S>]) {
  count = unsorted.size
  @sorted.make_room(count)
  @sorted.size = count
  edit sorted = @sorted.room[..count]
  if count <= few_lines {
    for at, line in unsorted {
      sorted[at] = line
      _ = move_last_back(edit sorted[..at + 1])
    }

    return
  }

  if count > most_keys {
    sorted.copy_from(unsorted)
    sort_exactly(edit sorted)
    return
  }

  index_bits = u64(count - 1).bit_width()
  dropped_bits = max(0, @position_bits - (free_bits - index_bits))
  @keys.grow_to(count, 0)
  edit keys = @keys[..count]

  // A key's three parts add up to 32 bits, so nothing wraps. A guard would keep this loop scalar.
  for index, Packed { start, .. } in unsorted {
    rough_position = start.position() >> dropped_bits
    keys[index] =
      u32.wrap((place_of(start.tree()) << free_bits) | (rough_position <<% index_bits) | index)
  }

  numbers.sort_u32s(edit keys)

  var done = 0, moves_left = 4 * count
  while done < count {
    done = gather(unsorted, keys, (1 << index_bits) - 1, done, edit sorted)
    if moves_left > 0 { moves_left -= move_last_back(edit sorted[..done]) }
  }

  if moves_left <= 0 { sort_exactly(edit sorted) }
}

fn sort_exactly<S: Spot>(edit lines: [Packed<S>]) {
  lines.sort_by_int(line => line.start.position())
  lines.sort_by_int(line => place_of(line.start.tree()))
}

// Copies lines in the order of their keys, from this one on, until it has copied one that's out of
// order. Returns where it got to.
simd fn gather<S: Spot>(
  unsorted: [Packed<S>],
  keys: [u32],
  index_mask: Int,
  from: Size,
  edit sorted: [Packed<S>],
) -> Size {
  require keys.size == sorted.size

  var furthest: S = if from == 0 { 0 } else { sorted[from - 1].start }
  for at in from..keys.size {
    line = unsorted[Int(keys[at]) & index_mask]
    sorted[at] = line
    if line.start < furthest { return at + 1 }
    furthest = line.start
  }

  keys.size
}

// One step of an insertion sort. Returns how far the line went.
fn move_last_back<S: Spot>(edit lines: [Packed<S>]) -> Int {
  var at = lines.size - 1
  while at > 0 and lines[at - 1].start > lines[at].start {
    lines.swap(at - 1, at)
    at -= 1
  }

  lines.size - 1 - at
}
