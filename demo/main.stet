// Grows a plot of trees for 2,000 years, and collects its pedigree every 400. Each year a tenth of
// the trees are replaced by seedlings, and each of those has a new mutation. One founder is marked
// for keeping, as if for a herbarium, and is given a catalog number at the end.

import pedigree { Pedigree, Renumbering, Stretch, Tree }
import random

const genome_length = 1_000_000
const population = 100
const catalog_number = 90_001

fn main() {
  var rng = random.new(7), forest = Pedigree.new(genome_length)
  var mutation_rng = random.new(8)

  // A tree's label is the year of its birth.
  var living = List.filled_by(population, _ => forest.birth(0, []))
  var specimen = living[0]
  forest.keep(specimen)

  for year in 1..=2000 {
    for _ in 0..population / 10 {
      crossover = rng.below(genome_length)
      seedling = forest.birth(year, [
        Stretch { parent: living[rng.below(population)], start: 0, end: crossover },
        Stretch { parent: living[rng.below(population)], start: crossover, end: genome_length },
      ])

      forest.mutate(seedling, mutation_rng.below(genome_length), allele: 1)
      forest.death(replace(edit living[rng.below(population)], seedling))
    }

    if year % 400 == 0 {
      (trees, mutations) = (forest.tree_count(), forest.mutation_count())
      renumbering = forest.collect()
      Console.print("Year {year}: {trees} trees collected to {forest.tree_count()}")
      Console.print("  and {mutations} mutations to {forest.mutation_count()}")

      // Every id that's still held has to be exchanged for its new one.
      for edit tree in living { tree = new_id(renumbering, tree) }
      specimen = new_id(renumbering, specimen)
    }
  }

  for position in 0..genome_length by 250_000 {
    match forest.common_ancestor(living[0], living[1], position) {
      some(tree) =>
        Console.print("At {position}, two neighbors' lines meet in year {forest.label(tree)}")
      none => Console.print("At {position}, two neighbors descend from different founders")
    }
  }

  print_variants(forest, living[0])
  Console.print("The specimen from year {forest.label(specimen)} is still recorded")

  // This comes last, since the lines above take every label and origin to be a year.
  forest.relabel(specimen, catalog_number)
  Console.print("Its catalog number is {forest.label(specimen)}")
}

fn print_variants(forest: Pedigree, tree: Tree) {
  census = forest.census()
  fixed = census.count(variant => variant.count == population)
  Console.print("The living carry {census.size} variants, and {fixed} have spread to them all")

  carried = forest.mutations(tree)
  if carried.min_by(mutation => mutation.origin) is some(oldest) {
    Console.print("One tree carries {carried.size}, and the oldest arose in year {oldest.origin}")
  }
}

fn new_id(renumbering: Renumbering, tree: Tree) -> Tree {
  renumbering.get(tree) else panic("living and kept trees are never removed")
}
