// Reads all that trees carry, which should be about as quick as asking at each position that has a
// mutation.

import pedigree { Mutation }
import ../bench/stand { Stand }
import ../bench/timing { Lap, confirm, confirm_quick, time_of }

// Each founding copy gets allele 1 at these positions, and no other tree has a mutation.
fn plot(positions: [Int]) {
  var stand = Stand.new(5000, 12)
  for tree in stand.living.flat_map(diploid => diploid.list()) {
    for position in positions { stand.forest.mutate(tree, position, 1) }
  }

  for _ in 0..2000 { stand.grow_a_year() }
  stand.renumber(stand.forest.collect())
  expected = positions.map(position => Mutation { position, allele: 1, origin: 0 })
  confirm_quick("the plot, with {positions.size} positions", () => {
    took = time_of(() => {
      for tree in stand.living.flat_map(diploid => diploid.list()) {
        confirm(stand.forest.mutations(tree) == expected, "the plot: wrong mutations")
      }
    })

    Lap { took, limit: if positions.is_empty() { 250ms } else { 2s } }
  })
}

fn main() {
  plot([])
  plot(List.filled_by(10, site => 2_400_000_000 * site))
}
