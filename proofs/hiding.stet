// Why just the mutations in shut trees are hidden from every sampled tree.

part of hiding

// Whether nothing gets past this tree from its parent.
spec fn is_blocked(held: Mutations, shut: TreePositions, tree: Int, position: Int) -> Bool {
  held.at(tree, position) is not none or shut.contains(tree, position)
}

spec fn are_unsampled(history: History, shut: TreePositions) -> Bool {
  every tree: Int {
    every position: Int {
      not (shut.contains(tree, position) and history.is_sampled(tree))
    }
  }
}

// Finding the suspects.

spec fn is_listed(all: [Held], tree: Int, position: Int) -> Bool {
  any each in all { each.tree == tree and each.mutation.position == position }
}

// Whether a tree counts against its parent, once these mutations have had their turns.
spec fn counts(
  held: Mutations,
  twice: TreePositions,
  done: [Held],
  tree: Int,
  position: Int,
) -> Bool {
  if held.at(tree, position) is none {
    twice.contains(tree, position)
  } else {
    is_listed(done, tree, position)
  }
}

// Whether the trees that count have been counted, but for the one whose turn it is.
spec fn has_counted(
  history: History,
  held: Mutations,
  once: Set<(Int, Int)>,
  twice: TreePositions,
  done: [Held],
  next: Int,
  at: Int,
) -> Bool {
  are_unsampled(history, twice) and every a: Int {
    every position: Int {
      if counts(held, twice, done, a, position)
          and (a != next or position != at)
          and history.table.parent(a, position) is some(parent)
          and not history.is_sampled(parent) {
        once.has((parent, position))
          and (twice.contains(parent, position) or every b: Int {
            b == a
              or (b == next and position == at)
              or history.table.parent(b, position) != parent
              or not counts(held, twice, done, b, position)
          })
      }
    }
  }
}

// Whether each unsampled tree that isn't a suspect has no more than one child that counts.
spec fn are_suspects(history: History, held: Mutations, twice: TreePositions, all: [Held]) -> Bool {
  are_unsampled(history, twice) and every a: Int {
    every b: Int {
      every position: Int {
        if a != b
            and counts(held, twice, all, a, position)
            and counts(held, twice, all, b, position)
            and history.table.parent(a, position) is some(parent)
            and history.table.parent(b, position) == parent {
          history.is_sampled(parent) or twice.contains(parent, position)
        }
      }
    }
  }
}

// Whether something gets through from each needed tree that isn't shut, to itself or to a child.
spec fn are_enough(history: History, held: Mutations, shut: TreePositions) -> Bool {
  opaque

  are_unsampled(history, shut) and every tree in 0..history.table.tree_count() {
    every position in 0..history.table.genome_length {
      if history.needs(tree, position)
          and not history.is_sampled(tree)
          and not shut.contains(tree, position) {
        has_open_child(history.table, held, shut, tree, position)
      }
    }
  }
}

spec fn has_open_child(
  table: Inheritance,
  held: Mutations,
  shut: TreePositions,
  tree: Int,
  position: Int,
) -> Bool {
  any child in 0..table.tree_count() {
    table.parent(child, position) == tree and not is_blocked(held, shut, child, position)
  }
}

proof fn suspects_enough(history: History, held: Mutations, shut: TreePositions, all: [Held]) {
  require are_suspects(history, held, shut, all), held.is_listed_in(all)
  claim are_enough(history, held, shut)

  unfold held.is_listed_in(all)
  unfold are_enough(history, held, shut)
  prove every tree in 0..history.table.tree_count() {
    every position in 0..history.table.genome_length {
      if history.needs(tree, position)
          and not history.is_sampled(tree)
          and not shut.contains(tree, position) {
        has_open_child(history.table, held, shut, tree, position)
      }
    }
  } by {
    (a, b) = history.two_children(tree, position)
    prove not (counts(held, shut, all, a, position) and counts(held, shut, all, b, position))
    prove not (is_blocked(held, shut, a, position) and is_blocked(held, shut, b, position))
  }
}

// Clearing them.

// Whether no tree is shut where it has a child, from this one on, that isn't blocked.
spec fn are_cleared(table: Inheritance, held: Mutations, shut: TreePositions, from: Int) -> Bool {
  every child in from..table.tree_count() {
    every position: Int {
      if table.parent(child, position) is some(parent) and shut.contains(parent, position) {
        is_blocked(held, shut, child, position)
      }
    }
  }
}

spec fn is_cleared(held: Mutations, shut: TreePositions, child: Int, link: Link) -> Bool {
  every position in link.start..link.end {
    not shut.contains(link.parent, position) or is_blocked(held, shut, child, position)
  }
}

spec fn has_only_cleared(shut: TreePositions, before: TreePositions, parent: Int) -> Bool {
  every tree: Int {
    every position: Int {
      if shut.contains(tree, position) {
        before.contains(tree, position)
      } else {
        tree == parent or not before.contains(tree, position)
      }
    }
  }
}

proof fn clears_one(
  history: History,
  held: Mutations,
  before: TreePositions,
  shut: TreePositions,
  child: Int,
  parent: Int,
  position: Int,
) {
  require are_enough(history, held, before),
    history.table.parent(child, position) == parent,
    not is_blocked(held, before, child, position)
  require every tree: Int {
    every at: Int {
      shut.contains(tree, at)
        == (before.contains(tree, at) and not (tree == parent and at == position))
    }
  }

  claim are_enough(history, held, shut)

  unfold are_enough(history, held, before)
  unfold are_enough(history, held, shut)
  prove has_open_child(history.table, held, shut, parent, position)
}

// Dropping what they hold.

spec fn has_copied(carried: Mutations, held: Mutations, shut: TreePositions, done: [Held]) -> Bool {
  every tree: Int {
    every position: Int {
      carried.at(tree, position)
        == if is_listed(done, tree, position) and not shut.contains(tree, position) {
          held.at(tree, position)
        } else {
          none
        }
    }
  }
}

spec fn is_rest(rest: Mutations, held: Mutations, shut: TreePositions) -> Bool {
  every tree: Int {
    every position: Int {
      rest.at(tree, position)
        == if shut.contains(tree, position) { none } else { held.at(tree, position) }
    }
  }
}

// A tree that isn't shut holds a mutation, or has a parent that isn't shut either.
proof fn carries_as_before(
  table: Inheritance,
  held: Mutations,
  shut: TreePositions,
  rest: Mutations,
  tree: Int,
  position: Int,
) {
  require are_cleared(table, held, shut, 0),
    is_rest(rest, held, shut),
    not shut.contains(tree, position)
  decreases tree
  claim carrying.carried(table, rest, tree, position)
    == carrying.carried(table, held, tree, position)

  if held.at(tree, position) is none and table.parent(tree, position) is some(parent) {
    carries_as_before(table, held, shut, rest, parent, position)
  }
}

// A sampled tree that carries whatever this one does.
spec fn carrier_of(
  history: History,
  held: Mutations,
  shut: TreePositions,
  rest: Mutations,
  tree: Int,
  position: Int,
) -> Int {
  opaque

  require are_enough(history, held, shut),
    is_rest(rest, held, shut),
    carrying.is_lean(history, held)
  require history.needs(tree, position),
    not shut.contains(tree, position),
    0 <= position < history.table.genome_length
  decreases history.table.tree_count() - tree
  claim history.is_sampled(result)
  claim carrying.holder(history.table, rest, result, position)
    == carrying.holder(history.table, rest, tree, position)

  if history.is_sampled(tree) { return tree }
  unfold are_enough(history, held, shut)
  all = range_list(0, history.table.tree_count())
  prove every each in 0..history.table.tree_count() {
    if history.table.parent(each, position) == tree { all[each] == each }
  }

  child = all.find_where(
    each => history.table.parent(each, position) == tree
      and not is_blocked(held, shut, each, position)
  ) else never
  unfold carrying.holder(history.table, rest, child, position)
  carrier_of(history, held, shut, rest, child, position)
}

proof fn drops_hidden(history: History, held: Mutations, shut: TreePositions, rest: Mutations) {
  spec table = history.table

  require are_enough(history, held, shut),
    are_cleared(table, held, shut, 0),
    is_rest(rest, held, shut),
    carrying.is_lean(history, held)

  claim every tree in 0..table.tree_count() {
    every position in 0..table.genome_length {
      if history.is_sampled(tree) {
        carrying.carried(table, rest, tree, position)
          == carrying.carried(table, held, tree, position)
      }
    }
  } by {
    carries_as_before(table, held, shut, rest, tree, position)
  }

  claim carrying.are_all_carried(history, rest) by {
    prove every tree: Int {
      every position: Int {
        if rest.at(tree, position) is not none {
          any carrier in 0..table.tree_count() {
            history.is_sampled(carrier) and carrying.holder(table, rest, carrier, position) == tree
          }
        }
      }
    } by {
      prove history.is_sampled(carrier_of(history, held, shut, rest, tree, position))
    }
  }
}
