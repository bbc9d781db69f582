// Reads all that trees carry, which should be about as quick as asking at each position that has a
// mutation.

import pedigree { Mutation, Pedigree, Stretch, Tree }
import random
import ../support/ids { tree_numbered }
import ../support/orchard { Orchard }
import ../support/stand { Stand }
import ../support/timing { Lap, confirm, confirm_quick, time_of }

// Each founding copy gets allele 1 at these positions, and no other tree has a mutation.
fn plot(positions: [Int]) {
  var stand = Stand.new(5000, 12)
  for tree in stand.living_trees() {
    for position in positions { stand.forest.mutate(tree, position, 1) }
  }

  for _ in 0..2000 { stand.grow_a_year() }
  stand.renumber(stand.forest.collect())
  expected = positions.map(position => Mutation { position, allele: 1, origin: 0 })
  confirm_quick("the plot, with {positions.size} positions", () => {
    took = time_of(() => {
      for tree in stand.living_trees() {
        confirm(stand.forest.mutations(tree) == expected, "the plot: wrong mutations")
      }
    })

    Lap { took, limit: if positions.is_empty() { 250ms } else { 2s } }
  })
}

const genome_length = 24_000_000_000

// Ancestries that are long, or wide, or both.
type Shape = stand | collected_stand | clones | selfed | mosaic

// Returns a pedigree, and the trees to read in it.
fn grown(shape: Shape) -> (Pedigree, List<Tree>) {
  match shape {
    :stand | :collected_stand => {
      var stand = Stand.new(500, 12)
      for _ in 0..1000 { stand.grow_a_year() }
      if shape is :collected_stand { stand.renumber(stand.forest.collect()) }
      (
        stand.forest,
        stand.living[..if shape is :stand { 10 } else { 200 }].map(diploid => diploid[0]),
      )
    }
    :selfed => {
      var line = Orchard.new(1, 12)
      line.breed(1, 20_000)
      (line.forest, line.living_trees())
    }
    :clones | :mosaic => {
      // A mosaic has a great many stretches, with gaps between them.
      (generations, pieces) = if shape is :clones { (50_000, 1) } else { (2, 100_000) }
      var forest = Pedigree.new(genome_length)
      var parent = forest.birth(0, []), width = genome_length / pieces
      for label in 1..=generations {
        stretches = List.filled_by(pieces, at => Stretch {
          parent,
          start: at * width,
          end: at * width + width - 1000,
        })

        parent = forest.birth(label, stretches)
      }

      whole = Stretch { parent, start: 0, end: genome_length }
      seedlings = List.filled_by(20, _ => forest.birth(-1, [whole]))
      (forest, seedlings)
    }
  }
}

// Some positions have a mutation in nearly every tree, which hides all the older ones, and some
// have hardly any.
fn drawn(shape: Shape, edit rng: random.Rng) {
  var (forest, trees) = grown(shape)
  var positions = List.filled_by(1 + rng.below(1 << rng.below(8)), _ => rng.below(genome_length))
  positions.sort()
  positions.dedup()
  for position in positions {
    for _ in 0..1 + forest.tree_count() / (1 << rng.below(16)) {
      tree = tree_numbered(forest, rng.below(forest.tree_count()))
      if not forest.status(tree).is_trimmed { forest.mutate(tree, position, rng.below(4)) }
    }
  }

  confirm_quick("{shape.name}, with {positions.size} positions", () => {
    var asked = List<List<Mutation>>(), read_at_once = List<List<Mutation>>()
    usual = time_of(() => {
      asked =
        trees.map(tree => positions.filter_map(position => forest.mutation_at(tree, position)))
    })

    took = time_of(() => { read_at_once = trees.map(tree => forest.mutations(tree)) })
    confirm(read_at_once == asked, "{shape.name}: wrong mutations")
    Lap { took, limit: usual * 3 + 5ms }
  })
}

// Asking at each position would take a thousand million steps here, so reading mustn't do that.
fn many_positions() -> Lap {
  var line = Orchard.new(1, 12)
  line.breed(1, 30_000)
  line.mutate_all()
  took =
    time_of(() => confirm(line.forest.mutations(line.living_trees()[0]).size > 29_000, "too few"))
  Lap { took, limit: 2s }
}

fn main() {
  var rng = random.new(1)
  for shape in Shape.all {
    for _ in 0..4 { drawn(shape, edit rng) }
  }

  confirm_quick("a selfed line, with many positions", many_positions)
  plot([])
  plot(List.filled_by(10, site => 2_400_000_000 * site))
}
