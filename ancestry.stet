// What it means to be an ancestor at a position.

part of inheritance

// Whether a tree inherited a position from an ancestor. A tree counts as its own ancestor.
pub spec fn Inheritance.descends(self, tree: Int, ancestor: Int, position: Int) -> Bool {
  opaque

  decreases tree
  claim if result { tree == ancestor or 0 <= ancestor < tree < @tree_count() }
  claim result or tree != ancestor

  tree == ancestor
    or (@parent(tree, position) is some(parent) and @descends(parent, ancestor, position))
}

// Whether this is the most recent ancestor that two trees have in common at a position.
pub spec fn Inheritance.meet_in(self, a: Int, b: Int, ancestor: Int, position: Int) -> Bool {
  @share(a, b, ancestor, position)
    and every later in ancestor + 1..@tree_count() { not @share(a, b, later, position) }
}

pub spec fn Inheritance.share(self, a: Int, b: Int, ancestor: Int, position: Int) -> Bool {
  @descends(a, ancestor, position) and @descends(b, ancestor, position)
}

// Whether this is two trees' most recent common ancestor at a position, or is none as they have
// none.
pub spec fn Inheritance.is_common_ancestor(
  self,
  found: Int?,
  a: Int,
  b: Int,
  position: Int,
) -> Bool {
  if found is some(ancestor) {
    @meet_in(a, b, ancestor, position)
  } else {
    every tree in 0..@tree_count() { not @share(a, b, tree, position) }
  }
}

pub proof fn descends_through_parent(table: Inheritance, tree: Int, position: Int) {
  claim every ancestor in 0..tree {
    table.descends(tree, ancestor, position)
      == (table.parent(tree, position) is some(parent)
        and table.descends(parent, ancestor, position))
  }
}

// A tree's ancestors are in a single line.
pub proof fn ancestors_are_in_line(
  table: Inheritance,
  tree: Int,
  near: Int,
  far: Int,
  position: Int,
) {
  require table.descends(tree, near, position), 0 <= far <= near
  decreases tree
  claim table.descends(tree, far, position) == table.descends(near, far, position)

  // Both ancestors are reached through the same parent.
  descends_through_parent(table, tree, position)
  if tree != near and table.parent(tree, position) is some(parent) {
    ancestors_are_in_line(table, parent, near, far, position)
  }
}
