// A set of pairs of a tree and a position.

import sorted { SortedMap }

pub type TreePositions {
  map: SortedMap<(Int, Int), ()> = SortedMap.new(),
  // Whether each tree has ever had a position here. Most haven't, and this saves a search for
  // those.
  trees: List<Bool> = [],
}
  claim @map.is_valid()
  claim every entry in @map.entries() { @trees.get(entry.key.0) == true }

pub fn TreePositions.new() -> TreePositions {
  claim every tree: Int {
    every position: Int { not result.contains(tree, position) }
  }

  TreePositions {}
}

pub fn TreePositions.is_empty(self) -> Bool {
  claim if result {
    every tree: Int {
      every position: Int { not @contains(tree, position) }
    }
  }

  @map.is_empty()
}

pub fn TreePositions.has(self, tree: Int, position: Int) -> Bool {
  claim result == @contains(tree, position)

  @map.has((tree, position))
}

// Returns false if it was there already.
pub fn TreePositions.add(edit self, tree: Size, position: Int) -> Bool {
  claim result == not (old self).contains(tree, position)
  claim every each: Int {
    every at: Int {
      @contains(each, at) == ((old self).contains(each, at) or (each == tree and at == position))
    }
  }

  @trees.grow_to(tree + 1, false)
  @trees[tree] = true
  @map.put((tree, position), ()) is none
}

pub fn TreePositions.remove(edit self, tree: Int, position: Int) {
  claim every each: Int {
    every at: Int {
      @contains(each, at)
        == ((old self).contains(each, at) and not (each == tree and at == position))
    }
  }

  _ = @map.remove((tree, position))
}

// Returns a tree's positions from start up to end.
pub fn TreePositions.positions(self, tree: Int, start: Int, end: Int) -> List<Int> {
  claim every position: Int {
    result.has(position) == (start <= position < end and @contains(tree, position))
  }

  var found = List<Int>()
  if @trees.get(tree) != true { return found }
  range = @map.iter().at_least((tree, start)).less_than((tree, end))
  spec all = range.entries()
  for entry in range {
    invariant found.size + _rest.entries().size == all.size
      and _rest.is_valid()
      and not _rest.is_reversed()
    invariant sorted.are_same_entries(_rest.entries(), all[found.size..])
    invariant every at, position in found { position == all[at].key.1 }

    found.push(entry.key.1)
  }

  found
}

pub spec fn TreePositions.contains(self, tree: Int, position: Int) -> Bool {
  opaque

  any entry in @map.entries() { entry.key.0 == tree and entry.key.1 == position }
}
