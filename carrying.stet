// What it means to carry a mutation, in the spec's words. None of this runs.

part proofs/carrying

import ./history {
  History, follows, has_parent, needs_each_link, needs_the_same, sampled_trees_are_needed,
  shares_ancestors,
}
import ./inheritance { Inheritance }
import ./mutations { Mutation, Mutations, Source, Stored }

// The tree itself if it holds a mutation at a position, or else the nearest ancestor that does.
pub spec fn holder(table: Inheritance, held: Mutations, tree: Int, position: Int) -> Int? {
  opaque

  decreases tree

  if held.at(tree, position) is not none { return tree }
  holder(table, held, try table.parent(tree, position), position)
}

// What a tree carries at a position.
pub spec fn carried(table: Inheritance, held: Mutations, tree: Int, position: Int) -> Stored? {
  held.at(try holder(table, held, tree, position), position)
}

// What a caller is told about a mutation, when the trees have these labels.
pub spec fn reported(mutation: Stored?, labels: [Int]) -> Mutation? {
  Stored { position, allele, source } = try mutation
  match source {
    :tree(number) => Mutation { position, allele, origin: try labels.get(number) }
    :removed(origin) => Mutation { position, allele, origin }
  }
}

// Whether each mutation is in one of the table's trees, and inside its genome, and arose in one of
// those trees or in a removed one.
pub spec fn are_inside(table: Inheritance, held: Mutations) -> Bool {
  every tree: Int {
    every position: Int {
      if held.at(tree, position) is some(mutation) {
        0 <= tree < table.tree_count()
          and 0 <= position < table.genome_length
          and if mutation.source is :tree(number) { 0 <= number < table.tree_count() }
      }
    }
  }
}

// A mutation as a collection should leave it. It still names the tree that it arose in, or has that
// tree's label if it's removed.
pub spec fn renumbered(mutation: Stored?, history: History, labels: [Int]) -> Stored? {
  was = try mutation
  if was.source is :tree(number) and labels.get(number) is some(label) {
    source: Source = if history.keeps(number) {
      :tree(history.new_number(number))
    } else {
      :removed(label)
    }

    return Stored { ..was, source }
  }

  was
}

// Whether each sampled tree carries just the same after a collection, at every position.
pub spec fn carry_the_same(
  history: History,
  labels: [Int],
  before: Mutations,
  table: Inheritance,
  after: Mutations,
) -> Bool {
  every tree in 0..history.table.tree_count() {
    every position in 0..history.table.genome_length {
      if history.is_sampled(tree) {
        carried(table, after, history.new_number(tree), position)
          == renumbered(carried(history.table, before, tree, position), history, labels)
      }
    }
  }
}

// Whether each mutation is the one that some sampled tree carries at its position.
pub spec fn are_all_carried(history: History, held: Mutations) -> Bool {
  every tree: Int {
    every position: Int {
      held.at(tree, position) is none or any carrier in 0..history.table.tree_count() {
        history.is_sampled(carrier) and holder(history.table, held, carrier, position) == tree
      }
    }
  }
}
