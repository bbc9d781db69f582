// Founders that are given a table of variants, and are then replaced by grafts.

import pedigree { Mutation, Pedigree, Stretch, Tree }
import ./ids { tree_numbered }
import ./timing { confirm, time_of }

const genome_length = 24_000_000_000

// Each founder is labeled with its number, and gets allele 1 at each site.
pub type Nursery {
  pub forest: Pedigree,
  founders: List<Tree>,
  site_count: Int,
  // How far apart the sites are.
  spacing: Int,
}

pub fn Nursery.new(founder_count: Int, site_count: Int, spacing: Int = 1000) -> Nursery {
  var forest = Pedigree.new(genome_length)
  founders = List.filled_by(founder_count, label => forest.birth(label, []))
  Nursery { forest, founders, site_count, spacing }
}

pub fn Nursery.record_by_tree(edit self) {
  for tree in @founders {
    for site in 0..@site_count { @forest.mutate(tree, site * @spacing, 1) }
  }
}

pub fn Nursery.record_by_position(edit self) {
  for site in 0..@site_count {
    for tree in @founders { @forest.mutate(tree, site * @spacing, 1) }
  }
}

// Each entry of the table is a founder and a site.
pub fn Nursery.record(edit self, entries: [(Int, Int)]) {
  for (founder, site) in entries { @forest.mutate(@founders[founder], site * @spacing, 1) }
}

pub fn Nursery.look_up(self, entries: [(Int, Int)]) {
  for (founder, site) in entries {
    found = @forest.mutation_at(@founders[founder], site * @spacing)
    confirm(found?.origin == founder, "a variant is missing")
  }
}

// In a copy, each of these founders in turn leaves a graft that takes everything from it, and dies.
// Returns how long a collection then takes.
pub fn Nursery.time_grafting(self, order: [Int]) -> Duration {
  var grafted = copy self
  for founder in order {
    parent = @founders[founder]
    _ = grafted.forest.birth(-1, [Stretch { parent, start: 0, end: genome_length }])
    grafted.forest.death(parent)
  }

  took = time_of(() => { _ = grafted.forest.collect() })
  grafted.confirm_carriers(order)
  took
}

// Checks that there's just a tree for each of these founders in turn, which carries its variants.
pub fn Nursery.confirm_carriers(self, order: [Int]) {
  confirm(@forest.tree_count() == order.size and @forest.stretch_count() == 0, "wrong trees")
  confirm(@forest.mutation_count() == order.size * @site_count, "wrong count of mutations")
  for number, origin in order {
    tree = tree_numbered(@forest, number)
    expected =
      List.filled_by(@site_count, site => Mutation { position: site * @spacing, allele: 1, origin })
    confirm(@forest.mutations(tree) == expected, "wrong variants")
  }
}
