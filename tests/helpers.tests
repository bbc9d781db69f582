// Short ways for the worked examples to write a stretch, and what they expect to read back.

import pedigree { Mutation, Pedigree, Stretch, Tree }

pub fn from(parent: Tree, start: Int, end: Int) -> Stretch { Stretch { parent, start, end } }

// Each mutation is a position, an allele and an origin. This also checks that `mutations` agrees
// with `mutation_at` at every position.
pub fn carried(forest: Pedigree, tree: Tree) -> List<(Int, Int, Int)> {
  var found = List<Mutation>()
  for position in 0..forest.genome_length {
    if forest.mutation_at(tree, position) is some(mutation) { found.push(mutation) }
  }

  expect forest.mutations(tree) == found
  found.map(mutation => (mutation.position, mutation.allele, mutation.origin))
}

// Each line is a position, an allele and a count.
pub fn census(forest: Pedigree) -> List<[Int; 3]> {
  forest.census().map(line => [line.position, line.allele, line.count])
}
