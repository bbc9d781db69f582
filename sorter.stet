// Sorts a block's lines by their starts.
//
// Plain u32s sort several times faster than lines do. So each line gets a key that holds its place,
// as much of its position as there's room for, and its index. The few that this leaves out of order
// are then moved back. If they aren't few, a radix sort takes over.

part proofs/sorter

import sorted/numbers
import ./lines {
  Buffer, Packed, Place, Spot, are_in_block, are_sorted, block_of, place_of, position_of, tree_of,
}

// The bits of a key that are left after the place.
const free_bits = 26

// Up to this many are sorted by insertion.
const few_lines = 3

// With more lines than this, a key has too little room for the position.
const most_keys = 1 << 14

pub type Sorter<S: Spot> {
  position_bits: Int,
  keys: List<u32> = [],
  sorted: Buffer<Packed<S>> = lines.packed_buffer(),
}

pub fn Sorter.new(genome_length: Int) -> Sorter<S> {
  Sorter { position_bits: u64(genome_length).bit_width() }
}

pub inline fn Sorter.sorted(self) -> [Packed<S>] { @sorted.items() }

pub simd fn Sorter.sort(edit self, unsorted: [Packed<S>]) {
  proved require are_in_one_block(unsorted)
  claim is_permutation(@sorted(), unsorted) and are_sorted(@sorted())

  count = unsorted.size
  @sorted.make_room(count)
  @sorted.size = count
  edit sorted = @sorted.room[..count]
  if count <= few_lines {
    for at, line in unsorted {
      invariant is_permutation(sorted[..at], unsorted[..at]) and are_sorted(sorted[..at])

      spec before = sorted[..at]
      sorted[at] = line
      prove sorted[..at + 1] == before + [line] and unsorted[..at + 1] == unsorted[..at] + [line]
      _ = move_last_back(edit sorted[..at + 1])
    }

    return
  }

  if count > most_keys {
    sorted.copy_from(unsorted)
    sort_exactly(edit sorted)
    return
  }

  index_bits = u64(count - 1).bit_width()
  dropped_bits = max(0, @position_bits - (free_bits - index_bits))
  @keys.grow_to(count, 0)
  edit keys = @keys[..count]

  index_mask = (1 << index_bits) - 1
  prove count - 1 <= index_mask and index_bits <= 14
  for index, Packed { start, .. } in unsorted {
    invariant every done in 0..index { Int(keys[done]) & index_mask == done }

    keys[index] =
      key_of(place_of(start.tree()), start.position() >> dropped_bits, index, index_bits)
  }

  spec in_turn = keys
  numbers.sort_u32s(edit keys)
  spec picked = picks(unsorted, keys, index_mask)
  proof picks_each_once(unsorted, in_turn, keys, index_mask)

  var done = 0, moves_left = 4 * count
  while done < count {
    invariant 0 <= done <= count and is_permutation(sorted[..done], picked[..done])
    invariant moves_left <= 0 or are_sorted(sorted[..done])

    spec before = sorted[..done]
    done = gather(unsorted, keys, index_mask, done, edit sorted)
    prove sorted[..done] == before + picked[before.size..done]
      and picked[..done] == picked[..before.size] + picked[before.size..done]
    spec gathered = sorted[..done]
    prove is_permutation(gathered, picked[..done])
    if moves_left > 0 { moves_left -= move_last_back(edit sorted[..done]) }
  }

  spec gathered = sorted
  proof chains(gathered, picked, unsorted)
  if moves_left <= 0 { sort_exactly(edit sorted) }
}

// The three parts add up to 32 bits, so nothing wraps. A guard would keep the caller's loop scalar.
inline fn key_of(place: Place, rough_position: Int, index: Int, index_bits: Int) -> u32 {
  proved require 0 <= index_bits <= 14 and 0 <= index < 1 << index_bits
  claim Int(result) & ((1 << index_bits) - 1) == index by bits
  claim if 0 <= rough_position < 1 << (free_bits - index_bits) {
    result == (place << free_bits) + (rough_position << index_bits) + index
  } by {
    cases index_bits
  }

  u32.wrap((place << free_bits) | (rough_position <<% index_bits) | index)
}

fn sort_exactly<S: Spot>(edit lines: [Packed<S>]) {
  proved require are_in_one_block(lines)
  claim is_permutation(lines, old lines) and are_sorted(lines)

  lines.sort_by_int(line => line.start.position())
  prove every j in 0..lines.size {
    every i in 0..j { lines[i].start.position() <= lines[j].start.position() }
  }

  lines.sort_by_int(line => place_of(line.start.tree()))
  proof sorts_by_place_and_position(lines)
}

// Copies lines in the order of their keys, from this one on, until it has copied one that's out of
// order. Returns where it got to.
simd fn gather<S: Spot>(
  unsorted: [Packed<S>],
  keys: [u32],
  index_mask: Int,
  from: Size,
  edit sorted: [Packed<S>],
) -> Size {
  require keys.size == sorted.size
  proved require from < keys.size
  claim from < result <= keys.size and sorted[..from] == (old sorted)[..from]
  claim sorted[from..result] == picks(unsorted, keys, index_mask)[from..result]
  claim if are_sorted(sorted[..from]) { are_sorted(sorted[..result - 1]) }

  var furthest: S = if from == 0 { 0 } else { sorted[from - 1].start }
  for at in from..keys.size {
    invariant at == 0 or furthest == sorted[at - 1].start

    line = unsorted[Int(keys[at]) & index_mask]
    sorted[at] = line
    if line.start < furthest { return at + 1 }
    furthest = line.start
  }

  keys.size
}

// One step of an insertion sort. Returns how far the line went.
fn move_last_back<S: Spot>(edit lines: [Packed<S>]) -> Int {
  proved require lines.size > 0 and are_sorted(lines[..lines.size - 1])
  claim is_permutation(lines, old lines) and are_sorted(lines)

  var at = lines.size - 1
  while at > 0 and lines[at - 1].start > lines[at].start {
    invariant every j in 0..lines.size {
      every i in 0..j { j == at or lines[i].start <= lines[j].start }
    }

    lines.swap(at - 1, at)
    at -= 1
  }

  lines.size - 1 - at
}
