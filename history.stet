// What a collection should leave, in the spec's words. None of this runs.

part proofs/batches, proofs/history

import ./chunk { Link }
import ./inheritance { Inheritance }

// A pedigree before a collection. A tree is sampled if it's living or kept.
pub spec data History { table: Inheritance, sampled: List<Bool> }

pub spec fn History.is_sampled(self, tree: Int) -> Bool {
  0 <= tree < @table.tree_count() and tree < @sampled.size and @sampled[tree]
}

// Whether a tree is the most recent common ancestor of two sampled trees at a position. They may be
// the same, so a sampled tree is needed everywhere.
pub spec fn History.needs(self, tree: Int, position: Int) -> Bool {
  opaque

  claim if result { 0 <= tree < @table.tree_count() }

  any a in 0..@table.tree_count() {
    @is_sampled(a) and any b in 0..@table.tree_count() {
      @is_sampled(b) and @table.meet_in(a, b, tree, position)
    }
  }
}

// Whether a tree descends from an older one at a position, and none in between is needed there.
pub spec fn History.reaches(self, tree: Int, ancestor: Int, position: Int) -> Bool {
  ancestor < tree
    and @table.descends(tree, ancestor, position)
    and every between in ancestor + 1..tree {
      not (@table.descends(tree, between, position) and @needs(between, position))
    }
}

// Whether a collection should record this ancestor as a tree's parent at a position.
pub spec fn History.joins(self, tree: Int, ancestor: Int, position: Int) -> Bool {
  opaque

  claim if result {
    0 <= ancestor < tree and @needs(tree, position) and @needs(ancestor, position)
  }

  @needs(tree, position) and @needs(ancestor, position) and @reaches(tree, ancestor, position)
}

// Whether a mutation in a tree should move to this heir, which is the nearest needed tree that
// inherited its position, or is the tree itself.
pub spec fn History.is_heir(self, heir: Int, tree: Int, position: Int) -> Bool {
  opaque

  claim if result { tree <= heir and @needs(heir, position) }

  @needs(heir, position)
    and if @needs(tree, position) { heir == tree } else { @reaches(heir, tree, position) }
}

pub spec fn History.keeps(self, tree: Int) -> Bool {
  opaque

  claim if result { 0 <= tree < @table.tree_count() }

  any position in 0..@table.genome_length { @needs(tree, position) }
}

// How many of the trees before this one are kept.
pub spec fn History.new_number(self, tree: Int) -> Int {
  opaque

  claim 0 <= result <= max(0, tree)

  if tree <= 0 { 0 } else { @new_number(tree - 1) + Int(@keeps(tree - 1)) }
}

// Whether a table has just the trees that are needed somewhere, in order, and each has a parent
// just where it's needed and has a needed ancestor. That parent is the nearest one.
pub spec fn History.collects_to(self, after: Inheritance) -> Bool {
  after.genome_length == @table.genome_length
    and after.tree_count() == @new_number(@table.tree_count())
    and every tree in 0..@table.tree_count() {
      if @keeps(tree) { @leaves(tree, after.links(@new_number(tree))) }
    }
}

// Whether these are the links that a tree should be left with.
pub spec fn History.leaves(self, tree: Int, links: [Link]) -> Bool {
  opaque

  are_joined(links)
    and (every link in links {
      every position in link.start..link.end {
        any ancestor in 0..tree {
          @joins(tree, ancestor, position) and link.parent == @new_number(ancestor)
        }
      }
    })
    and every position in 0..@table.genome_length {
      every ancestor in 0..tree {
        if @joins(tree, ancestor, position) {
          any link in links { link.start <= position < link.end }
        }
      }
    }
}

// Whether links that touch always have different parents.
pub spec fn are_joined(links: [Link]) -> Bool {
  every at in 1..links.size {
    links[at - 1].end != links[at].start or links[at - 1].parent != links[at].parent
  }
}
