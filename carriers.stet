// Works out which trees carry which mutations.

import ./digest
import ./inheritance { Inheritance }
import ./mutations { Held, Mutation, Mutations }

pub fn carried_at(table: Inheritance, held: Mutations, tree: Size, position: Int) -> Mutation? {
  var ancestor: Int = tree
  loop {
    if held.get(ancestor, position) is some(mutation) { return mutation }
    ancestor = try table.parent_at(ancestor, position)
  }
}

// Returns the mutations that some sampled tree carries, given a collected table and those that its
// trees hold. Each of those has a sampled tree in its line, so only another at the same position
// can hide it. That's rare unless they're crowded, and the rest needn't be counted.
pub fn unhidden(
  table: Inheritance,
  tree_count: Size,
  all: [Held],
  is_sampled: pure fn(Int) -> Bool,
) -> Mutations {
  var crowds = Map<Int, Int>()
  for held in all { crowds.increment(held.mutation.position) }
  rivals = all.filter(held => crowds[held.mutation.position] > 1)
  counts = digest.carrier_counts(table, tree_count, rivals, is_sampled)

  var carried = Mutations.new(), next = 0
  for held in all {
    is_rival = rivals.get(next) == held
    if not is_rival or counts[next] > 0 { carried.put(held) }
    next += Int(is_rival)
  }

  carried
}
