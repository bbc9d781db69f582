// Carries millions of mutations, on the plot and in the shapes that are hardest.

import pedigree { Mutation, Pedigree, Stretch, Tree, Variant }
import random
import ../support/ids { new_id }
import ../support/orchard { Orchard }
import ../support/simulation { Simulation, usual_summary }
import ../support/timing { Lap, confirm, confirm_quick_once, time_of }

// Each of these takes a few seconds. A quadratic one would take many minutes.
const limit = 60s

const million = 1_000_000

// With this many positions, the stand's mutations often hide each other.
const some_sites = 1000

// The trees are those that the simulation leaves without mutations.
fn diploid_stand(sites: Int) {
  (stand, _) = Simulation { sites }.run()
  confirm(stand.summary() == usual_summary, "stand: mutations changed the trees")
  if sites == some_sites {
    (other, _) = Simulation { sites, years_between_collections: 750 }.run()
    confirm(other.forest == stand.forest, "stand: earlier collections mattered")
  }

  census = stand.forest.census()
  var rng = random.new(3)
  for line in rng.sample(census, 20) {
    count = stand.living_trees().count(tree => {
      stand.forest.mutation_at(tree, line.position)?.allele == line.allele
    })

    confirm(count == line.count, "stand: the census is wrong")
  }
}

// Each tree is a clone of the last, with mutations at 0 and at its label. At first all are living.
fn long_line() {
  var forest = Pedigree.new(2 * million), line = List<Tree>()
  for label in 1..=million {
    stretches = line.last_items(1).map(parent => Stretch { parent, start: 0, end: 2 * million })
    tree = forest.birth(label, stretches)
    for position in [0, label] { forest.mutate(tree, position, 1) }
    line.push(tree)
  }

  census = List.filled_by(million + 1, position => {
    Variant { position, allele: 1, count: min(million, million + 1 - position) }
  })

  confirm(forest.census() == census, "line: the census is wrong")

  for tree in line[..million - 1] { forest.death(tree) }
  expected = List.filled_by(million + 1, position => {
    Mutation { position, allele: 1, origin: if position == 0 { million } else { position } }
  })

  confirm(forest.mutations(line[million - 1]) == expected, "line: wrong before a collection")
  last = new_id(forest.collect(), line[million - 1])
  confirm(forest.tree_count() == 1 and forest.mutation_count() == million + 1, "line: size")
  confirm(forest.mutations(last) == expected, "line: wrong after a collection")
}

// A mother is given a mutation at every position, in no order. Each seedling takes half of her
// genome, and has its own at both ends of that.
fn one_mother() {
  var forest = Pedigree.new(2 * million), rng = random.new(4)
  mother = forest.birth(0, [])
  var positions = List.filled_by(2 * million, position => position)
  rng.shuffle(edit positions)
  for position in positions { forest.mutate(mother, position, 0) }
  for start in 0..=million {
    seedling = forest.birth(1, [Stretch { parent: mother, start, end: start + million }])
    for position in [start, start + million - 1] { forest.mutate(seedling, position, 1) }
  }

  forest.death(mother)
  _ = forest.collect()

  // Only her first and last are hidden from every seedling that has their positions.
  confirm(forest.mutation_count() == 4 * million, "one mother: size")
  carried = forest.census().sum(line => line.count)
  confirm(carried == (million + 1) * million, "one mother: the census is wrong")
}

// A tree's genome is cut in every generation, and reading it is only quick if the parts are joined.
fn selfed_line() {
  var line = Orchard.new(1, 12)
  line.breed(1, 200_000)
  line.mutate_all()
  tree = line.living_trees()[0]
  carried = line.forest.mutations(tree)
  new = new_id(line.forest.collect(), tree)
  confirm(carried.size > 190_000 and line.forest.mutations(new) == carried, "selfed line: changed")
}

fn main() {
  for sites in [24_000_000_000, some_sites, 3] {
    took = time_of(() => diploid_stand(sites))
    confirm_quick_once("stand, {sites} sites", Lap { took, limit })
  }

  confirm_quick_once("long line", Lap { took: time_of(long_line), limit })
  confirm_quick_once("one mother", Lap { took: time_of(one_mother), limit })
  confirm_quick_once("selfed line", Lap { took: time_of(selfed_line), limit })
}
