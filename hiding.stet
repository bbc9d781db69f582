// Drops the mutations that no sampled tree carries, because nearer ones hide them. This is the
// last step of the route that moving.stet gives.
//
// An unsampled tree is *shut* at a position if each of its children there holds a mutation, or is
// shut too. Nothing that it carries there gets through to a sampled tree. Few trees are, so a quick
// pass finds those that may be, and then a pass over the links clears those that aren't.

part proofs/hiding

import ./carrying
import ./chunk { Link }
import ./history { History }
import ./inheritance { Inheritance }
import ./mutations { Held, Mutations }
import ./tree_positions { TreePositions }

// The table has to be a collected one, whose trees only hold mutations where they're needed.
pub fn unhidden(
  table: Inheritance,
  tree_count: Size,
  held: Mutations,
  is_sampled: pure fn(Int) -> Bool,
  history: ProofOnly<History>,
) -> Mutations {
  proved require history.table == table
    and tree_count == table.tree_count()
    and carrying.is_lean(history, held)
  proved require every tree in 0..tree_count { is_sampled(tree) == history.is_sampled(tree) }
  claim carrying.are_inside(table, result) and carrying.are_all_carried(history, result)
  claim every tree in 0..tree_count {
    every position in 0..table.genome_length {
      if history.is_sampled(tree) {
        carrying.carried(table, result, tree, position)
          == carrying.carried(table, held, tree, position)
      }
    }
  }

  all = held.list()
  var shut = suspects(table, held, all, is_sampled, history)
  proof suspects_enough(history, held, shut, all)
  if not shut.is_empty() { clear_suspects(edit shut, table, tree_count, held, history) }

  // A copy is quicker than a new store, but it would go on counting any that were replaced.
  if shut.is_empty() and held.count == all.size {
    proof drops_hidden(history, held, shut, held)
    return copy held
  }

  var carried = Mutations.new()
  for done, each in all {
    invariant has_copied(carried, held, shut, all[..done])

    if not shut.has(each.tree, each.mutation.position) { carried.put(each) }
  }

  proof drops_hidden(history, held, shut, carried)
  carried
}

// Lines meet in an unsampled tree, so it takes at least two children to shut it.
fn suspects(
  table: Inheritance,
  held: Mutations,
  all: [Held],
  is_sampled: pure fn(Int) -> Bool,
  history: ProofOnly<History>,
) -> TreePositions {
  proved require history.table == table and carrying.are_inside(table, held)
  proved require every each in all { held.at(each.tree, each.mutation.position) is not none }
  proved require every tree in 0..table.tree_count() {
    is_sampled(tree) == history.is_sampled(tree)
  }

  claim are_suspects(history, held, result, all)

  var once = Set<(Int, Int)>(), twice = TreePositions.new()
  for done, each in all {
    invariant has_counted(history, held, once, twice, all[..done], -1, 0)

    position = each.mutation.position
    var tree = each.tree
    loop {
      invariant has_counted(history, held, once, twice, all[..done + 1], tree, position)

      parent = table.parent_at(tree, position) else break
      if is_sampled(parent) or once.add((parent, position)) or not twice.add(parent, position) {
        break
      }

      // A tree that holds a mutation has a turn of its own.
      if held.get(parent, position) is not none { break }
      tree = parent
    }
  }

  twice
}

// Children come first, so it's known by then where they're shut.
fn clear_suspects(
  edit shut: TreePositions,
  table: Inheritance,
  tree_count: Size,
  held: Mutations,
  history: ProofOnly<History>,
) {
  proved require history.table == table
    and tree_count == table.tree_count()
    and are_enough(history, held, shut)
  claim are_enough(history, held, shut) and are_cleared(table, held, shut, 0)

  var links = List<Link>()
  for child in reverse 0..tree_count {
    table.copy_links(child, edit links)
    for done, link in links {
      invariant are_enough(history, held, shut) and are_cleared(table, held, shut, child + 1)
      invariant every at in 0..done { is_cleared(held, shut, child, links[at]) }

      clear_parent(edit shut, child, link, held, history)
    }
  }
}

inline fn clear_parent(
  edit shut: TreePositions,
  child: Int,
  link: Link,
  held: Mutations,
  history: ProofOnly<History>,
) {
  proved require history.table.links(child).has(link) and are_enough(history, held, shut)
  claim are_enough(history, held, shut)
    and is_cleared(held, shut, child, link)
    and has_only_cleared(shut, old shut, link.parent)

  positions = shut.positions(link.parent, link.start, link.end)
  for done, position in positions {
    invariant are_enough(history, held, shut) and has_only_cleared(shut, old shut, link.parent)
    invariant every each in positions[..done] {
      not shut.contains(link.parent, each) or is_blocked(held, shut, child, each)
    }

    if held.get(child, position) is none and not shut.has(child, position) {
      spec before = shut
      shut.remove(link.parent, position)
      proof clears_one(history, held, before, shut, child, link.parent, position)
    }
  }
}
