// Changes many labels while millions of mutations are stored.

import pedigree { Mutation, Pedigree, Tree }
import ../support/stand { Stand }
import ../support/timing { Lap, confirm, confirm_quick_once, time_of }

const time_limit = 5s

// Gives each tree its place in the list, counted from `first`.
fn catalog(edit forest: Pedigree, trees: [Tree], first: Int) {
  took = time_of(() => {
    for at, tree in trees { forest.relabel(tree, first + at) }
  })

  job = "{trees.size} labels, {forest.mutation_count()} mutations"
  confirm_quick_once(job, Lap { took, limit: time_limit })
}

fn many_founders() {
  var forest = Pedigree.new(100)
  founders = List.filled_by(1_000_000, _ => forest.birth(-1, []))
  for tree in founders {
    for position in [0, 99] { forest.mutate(tree, position, 1) }
  }

  catalog(edit forest, founders, 0)
  for origin, tree in founders {
    expected = [0, 99].map(position => Mutation { position, allele: 1, origin })
    confirm(forest.mutations(tree) == expected, "founders: wrong origins")
  }
}

// Returns a stand whose living trees were cataloged before its one collection, or after it.
fn cataloged_stand(is_early: Bool) -> Pedigree {
  var stand = Stand.new(5000, 12, sites: 24_000_000_000)
  for _ in 0..2000 { stand.grow_a_year() }
  if not is_early { stand.renumber(stand.forest.collect()) }
  catalog(edit stand.forest, stand.living_trees(), 90_000)
  if is_early { stand.renumber(stand.forest.collect()) }
  stand.forest
}

fn main() {
  many_founders()
  confirm(cataloged_stand(true) == cataloged_stand(false), "stand: the time of cataloging mattered")
}
