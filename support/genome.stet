// The genome that the simulated trees have, and how a diploid passes it on.

import pedigree { Pedigree, Stretch, Tree }
import random

// About the size of a pine's chromosome, so that a genome of several doesn't fit in 32 bits.
pub const chromosome_length = 2_000_000_000

// The two copies of a tree's genome, which a pedigree records as two trees.
pub type Diploid = [Tree; 2]

// They're all labeled 0.
pub fn add_founders(edit forest: Pedigree, count: Int) -> List<Diploid> {
  List.filled_by(count, _ => [forest.birth(0, []), forest.birth(0, [])])
}

pub fn trees_of(diploids: [Diploid]) -> List<Tree> { diploids.flat_map(diploid => diploid.list()) }

// Draws one of the parents and a crossover in each chromosome, and puts that gamete in `stretches`,
// in place of what it had. The order of the draws fixes every history that the tests check.
pub fn draw_gamete(
  parents: [Diploid],
  genome_length: Int,
  edit rng: random.Rng,
  edit stretches: List<Stretch>,
) {
  parent = parents[rng.below(parents.size)]
  stretches.clear()
  for start in 0..genome_length by chromosome_length {
    (crossover, end) = (start + rng.below(chromosome_length), start + chromosome_length)
    first = rng.below(2)
    stretches.push(Stretch { parent: parent[first], start, end: crossover })
    stretches.push(Stretch { parent: parent[1 - first], start: crossover, end })
  }
}
