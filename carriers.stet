// Works out which trees carry which mutations.

import ./carrying
import ./digest
import ./inheritance { Inheritance }
import ./mutations { Held, Mutations, Stored }

pub data Variant { position: Int, allele: Int, count: Int }

pub fn carried_at(table: Inheritance, held: Mutations, tree: Size, position: Int) -> Stored? {
  proved require tree < table.tree_count() and 0 <= position < table.genome_length
  claim result == carrying.carried(table, held, tree, position)

  var ancestor: Int = tree
  loop {
    invariant carrying.holder(table, held, ancestor, position)
      == carrying.holder(table, held, tree, position)

    if held.get(ancestor, position) is some(mutation) { return mutation }
    ancestor = try table.parent_at(ancestor, position)
  }
}

// The positions from start up to end were inherited from this ancestor.
data Share { ancestor: Int, start: Int, end: Int }

// Returns all that a tree carries, in order of position. Its ancestors are taken youngest first, so
// that shares which were cut apart can be joined again, and the nearest mutation is found first.
pub fn carried(table: Inheritance, held: Mutations, tree: Size) -> List<Stored> {
  var waiting = Heap<Share>(), found = List<Stored>()
  waiting.push(Share { ancestor: tree, start: 0, end: table.genome_length }, comes_first)
  while waiting.pop(comes_first) is some(share) {
    invariant every each in waiting.items() { each.end <= table.genome_length }

    var Share { ancestor, start, end } = share
    while waiting.peek() is some(next) and next.ancestor == ancestor and next.start == end {
      invariant end <= table.genome_length
        and every each in waiting.items() { each.end <= table.genome_length }

      end = next.end
      waiting.pop(comes_first)
    }

    held.copy_to(ancestor, start, end, edit found)
    table.each_link_in(ancestor, table.range(start, end), link => {
      invariant every each in waiting.items() { each.end <= table.genome_length }

      part = Share { ancestor: link.parent, start: max(start, link.start), end: min(end, link.end) }
      waiting.push(part, comes_first)
    })
  }

  found.sort_by_int(mutation => mutation.position)
  found.dedup_by(mutation => mutation.position)
  found
}

fn comes_first(a: Share, b: Share) -> Bool {
  a.ancestor > b.ancestor or (a.ancestor == b.ancestor and a.start < b.start)
}

// Returns each position and allele that a living tree carries, in order, given all the mutations
// that the table's trees hold.
pub fn census(
  table: Inheritance,
  tree_count: Size,
  all: [Held],
  is_living: pure fn(Int) -> Bool,
) -> List<Variant> {
  proved require tree_count == table.tree_count()

  counts = digest.carrier_counts(table, tree_count, all, is_living)
  var parts = List.filled_by(all.size, index => {
    Stored { position, allele, .. } = all[index].mutation
    Variant { position, allele, count: counts[index] }
  })

  parts.sort_by(part => (part.position, part.allele))
  var variants = List<Variant>()
  for part in parts {
    if edit variants.last() is some(last)
        and last.position == part.position
        and last.allele == part.allele {
      last.count += part.count
    } else if part.count > 0 {
      variants.push(part)
    }
  }

  variants
}
