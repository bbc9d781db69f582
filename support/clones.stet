// A line of clones, each of which leaves a living seedling with one stretch, leaves the next clone,
// and dies.

import pedigree { Pedigree, Stretch, Tree }

// Clone g is labeled g, as its seedling is.
pub type Clones { pub forest: Pedigree, pub readonly last: Tree }

pub fn Clones.new(genome_length: Int) -> Clones {
  var forest = Pedigree.new(genome_length)
  last = forest.birth(0, [])
  Clones { forest, last }
}

// The last clone leaves a seedling with the positions from start up to end, and the next clone.
pub fn Clones.breed(edit self, start: Int, end: Int) {
  (parent, label) = (@last, @forest.label(@last))
  _ = @forest.birth(label, [Stretch { parent, start, end }])
  @last = @forest.birth(label + 1, [Stretch { parent, start: 0, end: @forest.genome_length }])
  @forest.death(parent)
}
