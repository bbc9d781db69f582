// Gets the ids of trees that a test or a benchmark knows to be there.

import pedigree { Pedigree, Renumbering, Tree }

pub fn tree_numbered(forest: Pedigree, number: Int) -> Tree {
  forest.tree(number) else panic("the pedigree has no tree {number}")
}

// Returns the id that a survivor has after a collection.
pub fn new_id(renumbering: Renumbering, tree: Tree) -> Tree {
  renumbering.get(tree) else panic("tree {tree.number} was removed")
}
