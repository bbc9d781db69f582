// An orchard of diploid trees, in which each generation replaces the last. It may be tiny, and its
// size may change, as in a breeding program.

import pedigree { Pedigree, Stretch, Tree }
import random
import ./genome { Diploid, add_founders, chromosome_length, draw_gamete, trees_of }
import ./ids { tree_numbered }

pub type Orchard { pub forest: Pedigree, living: List<Diploid>, rng: random.Rng }

pub fn Orchard.new(population: Int, chromosomes: Int) -> Orchard {
  var forest = Pedigree.new(chromosomes * chromosome_length)
  living = add_founders(edit forest, population)
  Orchard { forest, living, rng: random.new(1) }
}

pub fn Orchard.living_trees(self) -> List<Tree> { trees_of(@living) }

pub fn Orchard.keep_all(edit self) {
  for tree in @living_trees() { @forest.keep(tree) }
}

// Gives every tree so far a mutation, at a position that's drawn from the whole genome.
pub fn Orchard.mutate_all(edit self) {
  for number in 0..@forest.tree_count() {
    tree = tree_numbered(@forest, number)
    @forest.mutate(tree, @rng.below(@forest.genome_length), number)
  }
}

// Parents are picked at random, so a lone tree pollinates itself.
pub fn Orchard.breed(edit self, population: Int, generations: Int) {
  for _ in 0..generations {
    seedlings = List.filled_by(population, _ => [@gamete(), @gamete()])
    for tree in @living_trees() { @forest.death(tree) }
    @living = seedlings
  }
}

// Records a gamete of a random living tree.
fn Orchard.gamete(edit self) -> Tree {
  var stretches = List<Stretch>()
  draw_gamete(@living, @forest.genome_length, edit @rng, edit stretches)
  @forest.birth(@forest.tree_count(), stretches)
}
