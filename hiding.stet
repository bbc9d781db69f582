// Drops the mutations that no sampled tree carries, because nearer ones hide them.
//
// An unsampled tree is *shut* at a position if each of its children there holds a mutation, or is
// shut too. Nothing that it carries there gets through to a sampled tree. Few trees are, so a quick
// pass finds those that may be, and then a pass over the links clears those that aren't.

import sorted { SortedSet }
import ./chunk { Link }
import ./inheritance { Inheritance }
import ./mutations { Mutations }

// A tree and a position.
type Site = (Int, Int)

// The table has to be a collected one, whose trees only hold mutations where they're needed.
pub fn unhidden(
  table: Inheritance,
  tree_count: Size,
  held: Mutations,
  is_sampled: pure fn(Int) -> Bool,
) -> Mutations {
  var shut = suspects(table, held, is_sampled)
  if not shut.is_empty() { clear_suspects(edit shut, table, tree_count, held) }

  var carried = Mutations.new()
  for each in held.list() {
    if not shut.has((each.tree, each.mutation.position)) { carried.put(each) }
  }

  carried
}

// Lines meet in an unsampled tree, so it takes at least two children to shut it.
fn suspects(
  table: Inheritance,
  held: Mutations,
  is_sampled: pure fn(Int) -> Bool,
) -> SortedSet<Site> {
  var found = SortedSet<Site>(), children = Map<Site, Int>()
  for each in held.list() {
    position = each.mutation.position
    var tree = each.tree
    while table.parent_at(tree, position) is some(parent) and not is_sampled(parent) {
      children.increment((parent, position))
      if children[(parent, position)] != 2 { break }
      _ = found.add((parent, position))

      // A tree that holds a mutation has a turn of its own.
      if held.get(parent, position) is not none { break }
      tree = parent
    }
  }

  found
}

// Children come first, so it's known by then where they're shut.
fn clear_suspects(
  edit shut: SortedSet<Site>,
  table: Inheritance,
  tree_count: Size,
  held: Mutations,
) {
  var is_suspect = List.filled(tree_count, false)
  for (tree, _) in shut.iter() { is_suspect[tree] = true }

  genome = table.range(0, table.genome_length)
  for child in reverse 0..tree_count {
    table.each_link_in(child, genome, link => {
      if is_suspect[link.parent] { clear_parent(edit shut, child, link, held) }
    })
  }
}

fn clear_parent(edit shut: SortedSet<Site>, child: Int, link: Link, held: Mutations) {
  Link { start, end, parent } = link
  open = shut.iter().at_least((parent, start)).less_than((parent, end)).filter(((_, position)) => {
    held.get(child, position) is none and not shut.has((child, position))
  })

  for site in open { _ = shut.remove(site) }
}
