// A stand of diploid trees whose generations overlap, as a researcher would simulate one.

import pedigree { Pedigree, Renumbering, Stretch, Tree }
import random
import ./genome { Diploid, add_founders, chromosome_length, draw_gamete, trees_of }
import ./ids { new_id, tree_numbered }

// A tree's label is the year of its birth.
pub type Stand {
  pub forest: Pedigree,
  pub readonly living: List<Diploid>,
  year: Int = 0,
  rng: random.Rng,
  // Unless this is 0, each birth has a mutation at one of this many evenly spaced positions.
  sites: Int,
  // Mutations are drawn apart from the rest, so that the trees are the same with or without them.
  mutation_rng: random.Rng = random.new(2),
}

pub fn Stand.new(population: Int, chromosomes: Int, sites: Int = 0) -> Stand {
  var forest = Pedigree.new(chromosomes * chromosome_length)
  living = add_founders(edit forest, population)
  Stand { forest, living, rng: random.new(1), sites }
}

pub fn Stand.living_trees(self) -> List<Tree> { trees_of(@living) }

// A tenth of the trees die, and each is replaced by a seedling of two that are living.
pub fn Stand.grow_a_year(edit self) {
  @year += 1
  var stretches = List<Stretch>()
  for _ in 0..@living.size / 10 {
    seedling = [@gamete(edit stretches), @gamete(edit stretches)]
    for tree in replace(edit @living[@rng.below(@living.size)], seedling) { @forest.death(tree) }
  }
}

// Records a gamete of a random living tree. `stretches` is only there to be used again.
fn Stand.gamete(edit self, edit stretches: List<Stretch>) -> Tree {
  draw_gamete(@living, @forest.genome_length, edit @rng, edit stretches)
  tree = @forest.birth(@year, stretches)
  if @sites > 0 {
    position = @mutation_rng.below(@sites) * (@forest.genome_length / @sites)
    @forest.mutate(tree, position, @mutation_rng.below(4))
  }

  tree
}

pub fn Stand.keep_some(edit self, count: Int) {
  for diploid in @rng.sample(@living, count) {
    for tree in diploid { @forest.keep(tree) }
  }
}

pub fn Stand.renumber(edit self, renumbering: Renumbering) {
  for edit diploid in @living {
    for edit tree in diploid { tree = new_id(renumbering, tree) }
  }
}

// The checksum covers every label and stretch, so that two builds can be compared.
pub fn Stand.summary(self) -> Text {
  var checksum = 0
  for number in 0..@forest.tree_count() {
    tree = tree_numbered(@forest, number)
    checksum = checksum *% 31 +% @forest.label(tree)
    for Stretch { parent, start, end } in @forest.stretches(tree) {
      for value in [parent.number, start, end] { checksum = checksum *% 31 +% value }
    }
  }

  "{@forest.tree_count()} trees, {@forest.stretch_count()} stretches, sum {checksum}"
}
