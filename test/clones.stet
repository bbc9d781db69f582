// Collects long lines of clones, whose lines of descent are tied together again and again.

import pedigree { Mutation }
import ../support/clones { Clones }
import ../support/ids { tree_numbered }
import ../support/timing { Lap, confirm, confirm_quick, time_of }

const count = 1_000_000

// Each collection takes about a second.
const limit = 5s

// Each seedling takes the next 100 positions, and the clones' mutations go the other way.
fn mutated_line() -> Lap {
  var line = Clones.new(100 * count)
  for g in 0..count {
    line.breed(100 * g, 100 * g + 100)
    line.forest.mutate(line.last, 100 * (count - g - 1), 1)
  }

  line.forest.death(line.last)
  took = time_of(() => { _ = line.forest.collect() })
  forest = line.forest
  confirm(forest.tree_count() == count and forest.stretch_count() == 0, "mutated line: size")
  confirm(forest.mutation_count() == count / 2, "mutated line: count of mutations")
  for g in 0..count {
    expected: List<Mutation> = if g < count / 2 {
      []
    } else {
      [Mutation { position: 100 * g, allele: 1, origin: count - g }]
    }

    confirm(forest.mutations(tree_numbered(forest, g)) == expected, "mutated line: wrong mutations")
  }

  Lap { took, limit }
}

fn scattered_start(g: Int) -> Int { 24_000 * (618_033 * g % count) }

// The last clone lives, so each seedling's line meets its own.
fn short_stretches() -> Lap {
  var line = Clones.new(24_000_000_000)
  for g in 0..count { line.breed(scattered_start(g), scattered_start(g) + 10_000) }
  took = time_of(() => { _ = line.forest.collect() })
  forest = line.forest
  confirm(forest.tree_count() == 2 * count + 1, "short stretches: trees")
  confirm(forest.stretch_count() == 2 * count, "short stretches: stretches")
  for g in 0..count {
    (clone, seedling) = (tree_numbered(forest, 2 * g), tree_numbered(forest, 2 * g + 1))
    start = scattered_start(g)
    confirm(
      forest.common_ancestor(seedling, line.last, start) == clone,
      "short stretches: ancestor",
    )
    confirm(
      forest.common_ancestor(seedling, line.last, start + 10_000) is none,
      "short stretches: end",
    )
  }

  Lap { took, limit }
}

fn main() {
  confirm_quick("mutations in a line of clones", mutated_line)
  confirm_quick("short stretches from a line of clones", short_stretches)
}
