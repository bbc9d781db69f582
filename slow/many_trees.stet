// Collects pedigrees of about 2^28 trees, where narrow spots run out of numbers, first for bundles
// and then for trees. It needs about 7 GB, so the gate leaves it out. To run it:
//
//     stet build slow/many_trees.stet -o tmp/many_trees && tmp/many_trees

import pedigree { Pedigree, Status }
import ../support/genome { chromosome_length }
import ../support/ids { tree_numbered }
import ../support/plot { Plot }

const population = 50
const generations = 400
const bred = population * (generations + 1)

data Changed { tree_count: Int }

// Returns a small plot's collected pedigree. Its trees came after others that left no descendants.
fn collected_plot(tree_count: Int) -> Pedigree {
  var forest = Pedigree.new(4 * chromosome_length)
  for _ in bred..tree_count { forest.death(forest.birth(0, [])) }
  var plot = Plot.founded_in(forest, population)
  plot.breed(generations)
  _ = plot.forest.collect()
  take plot.forest
}

// Each link is a parent's number, a start and an end.
data Record { label: Int, status: Status, links: List<[Int; 3]> }

// The pedigrees have lost different numbers of trees, so they have different ids and aren't equal.
fn records_of(forest: Pedigree) -> List<Record> {
  List.filled_by(forest.tree_count(), number => {
    tree = tree_numbered(forest, number)
    links = forest.stretches(tree).map(each => [Int(each.parent.number), each.start, each.end])
    Record { label: forest.label(tree), status: forest.status(tree), links }
  })
}

fn main() {
  expected = records_of(collected_plot(bred))
  for offset in [-128, -1, 0, 1] {
    tree_count = (1 << 28) + offset
    if records_of(collected_plot(tree_count)) != expected { fail Changed { tree_count } }
    Console.print("{tree_count} trees collect to the same {expected.size}")
  }
}
