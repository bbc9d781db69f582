// A randomly mating plot of trees that each have one copy of the genome.

import pedigree { Pedigree, Renumbering, Stretch, Tree }
import random
import ./genome { chromosome_length }
import ./ids { new_id }

// Each generation replaces the last, and every seedling has two parents that are picked at random.
// A tree's label counts the births before it.
pub type Plot {
  pub forest: Pedigree,
  pub readonly living: List<Tree> = [],
  pub readonly births: Int = 0,
  rng: random.Rng,
}

pub fn Plot.new(population: Int, chromosomes: Int) -> Plot {
  Plot.founded_in(Pedigree.new(chromosomes * chromosome_length), population)
}

pub fn Plot.founded_in(take forest: Pedigree, population: Int) -> Plot {
  var plot = Plot { forest, rng: random.new(1) }
  for _ in 0..population { plot.living.push(plot.birth([])) }
  plot
}

fn Plot.birth(edit self, stretches: [Stretch]) -> Tree {
  @births += 1
  @forest.birth(@births - 1, stretches)
}

// Each chromosome has one crossover.
pub fn Plot.breed(edit self, generations: Int) {
  var stretches = List<Stretch>(), seedlings = List<Tree>()
  for _ in 0..generations {
    for _ in 0..@living.size {
      var parents = [@living[@rng.below(@living.size)], @living[@rng.below(@living.size)]]
      stretches.clear()
      for start in 0..@forest.genome_length by chromosome_length {
        crossover = start + @rng.below(chromosome_length)
        parents.swap(0, @rng.below(2))
        stretches.push(Stretch { parent: parents[0], start, end: crossover })
        stretches.push(Stretch {
          parent: parents[1],
          start: crossover,
          end: start + chromosome_length,
        })
      }

      seedlings.push(@birth(stretches))
    }

    for tree in @living { @forest.death(tree) }
    swap(edit @living, edit seedlings)
    seedlings.clear()
  }
}

pub fn Plot.renumber(edit self, renumbering: Renumbering) {
  for edit tree in @living { tree = new_id(renumbering, tree) }
}
