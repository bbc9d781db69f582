// A slow model, written from the spec's words. It has a parent for every position of every tree,
// forgets nothing, and calls none of the package's code.

// A tree's mutations are each a position and an allele, in the order that they were recorded.
pub data ModelTree {
  label: Int,
  parents: List<Int?>,
  is_living: Bool = true,
  is_kept: Bool = false,
  mutations: List<(Int, Int)> = [],
}

pub data Model { trees: List<ModelTree> = [] }

// The living and kept trees.
pub fn Model.sampled(self) -> List<Int> {
  everyone = List.filled_by(@trees.size, tree => tree)
  everyone.filter(tree => @trees[tree].is_living or @trees[tree].is_kept)
}

// The tree itself, and then its ancestors at a position, most recent first.
fn Model.lineage(self, tree: Int, position: Int) -> List<Int> {
  var lineage: List<Int> = [tree]
  while @trees[lineage[lineage.size - 1]].parents[position] is some(parent) { lineage.push(parent) }
  lineage
}

pub fn Model.common_ancestor(self, a: Int, b: Int, position: Int) -> Int? {
  others = @lineage(b, position)
  try @lineage(a, position).first_where(tree => others.has(tree))
}

// What a collection should leave at a position: the living and kept trees and the ancestors where
// their lines meet, each with the nearest of those that it descends from.
pub fn Model.genealogy(self, position: Int) -> Map<Int, Int?> {
  sampled = @sampled()
  var needed = Set.of(sampled), parents = Map<Int, Int?>()
  for a in sampled {
    for b in sampled {
      if @common_ancestor(a, b, position) is some(ancestor) { needed.add(ancestor) }
    }
  }

  for tree in needed {
    above = @lineage(tree, position)[1..].filter(each => needed.has(each))
    parents[tree] = if above.is_empty() { none } else { above[0] }
  }

  parents
}

// The allele that a tree carries at a position, and the tree that it arose in.
pub fn Model.carried(self, tree: Int, position: Int) -> (Int, Int)? {
  for origin in @lineage(tree, position) {
    if @trees[origin].mutations.last_where(each => each.0 == position) is some(own) {
      return (own.1, origin)
    }
  }

  none
}

// How many different mutations the living and kept trees carry between them.
pub fn Model.carried_mutation_count(self, genome_length: Int) -> Int {
  var carried = Set<(Int, Int)>()
  for tree in @sampled() {
    for position in 0..genome_length {
      if @carried(tree, position) is some((_, origin)) { carried.add((position, origin)) }
    }
  }

  carried.size
}

// How many living trees carry each position and allele.
pub fn Model.census(self, genome_length: Int) -> Map<(Int, Int), Int> {
  var counts = Map<(Int, Int), Int>()
  for number, tree in @trees {
    if not tree.is_living { continue }
    for position in 0..genome_length {
      if @carried(number, position) is some((allele, _)) { counts.increment((position, allele)) }
    }
  }

  counts
}
