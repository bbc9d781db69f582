// Founders that are given a table of variants, and are then replaced by grafts.

import pedigree { Mutation, Pedigree, Stretch, Tree }
import ./timing { confirm }

const genome_length = 24_000_000_000

// Each founder is labeled with its number, and gets allele 1 at each site.
pub type Nursery {
  pub forest: Pedigree,
  founders: List<Tree>,
  site_count: Int,
  // How far apart the sites are.
  spacing: Int,
}

pub fn Nursery.new(founder_count: Int, site_count: Int, spacing: Int = 1000) -> Nursery {
  var forest = Pedigree.new(genome_length)
  founders = List.filled_by(founder_count, label => forest.birth(label, []))
  Nursery { forest, founders, site_count, spacing }
}

pub fn Nursery.record_by_tree(edit self) {
  for tree in @founders {
    for site in 0..@site_count { @forest.mutate(tree, site * @spacing, 1) }
  }
}

pub fn Nursery.record_by_position(edit self) {
  for site in 0..@site_count {
    for tree in @founders { @forest.mutate(tree, site * @spacing, 1) }
  }
}

// Each of these founders in turn leaves a graft that takes everything from it, and dies.
pub fn Nursery.graft(edit self, order: [Int]) {
  for founder in order {
    parent = @founders[founder]
    _ = @forest.birth(-1, [Stretch { parent, start: 0, end: genome_length }])
    @forest.death(parent)
  }
}

// Checks that there's just a tree for each of these founders in turn, which carries its variants.
pub fn Nursery.confirm_carriers(self, order: [Int]) {
  confirm(@forest.tree_count() == order.size and @forest.stretch_count() == 0, "wrong trees")
  confirm(@forest.mutation_count() == order.size * @site_count, "wrong count of mutations")
  for number, origin in order {
    tree = @forest.tree(number) else panic("trees are numbered without gaps")
    expected =
      List.filled_by(@site_count, site => Mutation { position: site * @spacing, allele: 1, origin })
    confirm(@forest.mutations(tree) == expected, "wrong variants")
  }
}
