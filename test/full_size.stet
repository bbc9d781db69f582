// Collects millions of births at once, in a realistic shape and in the shapes that are hardest.

import pedigree { Pedigree, Stretch, Tree }
import random
import ../support/ids { new_id }
import ../support/orchard { Orchard }
import ../support/plot { Plot }
import ../support/simulation { Simulation, usual_summary }
import ../support/timing { Lap, confirm, confirm_quick_once, timed }

// Each collection here takes about a second or less. A quadratic one would take hours.
const time_limit = 30s

// Checks the spec's three rules, on a sample of pairs of the living and of positions.
fn collect_and_compare(shape: Str, before: Pedigree, living: [Tree]) -> Pedigree {
  ((after, renumbering), took) = timed(() => before.collected())
  job = "{shape}, {before.tree_count()} trees to {after.tree_count()}"
  confirm_quick_once(job, Lap { took, limit: time_limit })

  confirm(living.all(tree => renumbering.get(tree) is not none), "{shape}: lost a living tree")
  var rng = random.new(2)
  for _ in 0..200 {
    (a, b) = (living[rng.below(living.size)], living[rng.below(living.size)])
    position = rng.below(before.genome_length)
    expected = before.common_ancestor(a, b, position).map(tree => new_id(renumbering, tree))
    found = after.common_ancestor(new_id(renumbering, a), new_id(renumbering, b), position)
    confirm(found == expected, "{shape}: a common ancestor changed")
  }

  confirm(after.collected().0 == after, "{shape}: a second collection changed it")
  confirm(before.collected(threads: 1).0 == after, "{shape}: threads changed the result")
  after
}

fn random_mating() {
  var plot = Plot.new(2000, 2)
  plot.breed(2500)
  _ = collect_and_compare("random mating", plot.forest, plot.living)
}

// With a window for each thread that's asked for, this would run out of memory.
fn many_threads() {
  var plot = Plot.new(100, 12)
  plot.breed(200)
  (after, _) = plot.forest.collected(threads: Int.max_value())
  confirm(after == plot.forest.collected(threads: 1).0, "many threads: changed the result")
}

// Every seedling's stretch overlaps all the others, and no two have the same ends.
fn one_mother() {
  count = 1_000_000
  var forest = Pedigree.new(2 * count)
  mother = forest.birth(0, [])
  seedlings = List.filled_by(count, start => {
    forest.birth(1, [Stretch { parent: mother, start, end: start + count }])
  })

  forest.death(mother)
  after = collect_and_compare("one mother", forest, seedlings)
  confirm(after.tree_count() == count + 1 and after.stretch_count() == count, "one mother: size")
}

// A kept founder, a line of dead clones, and seedlings that each take their own part of the last,
// with a gap of this size after it.
fn clones(generations: Int, seedling_count: Int, gap: Int = 0) {
  var forest = Pedigree.new(seedling_count * (1 + gap))
  founder = forest.birth(0, [])
  var parent = founder
  forest.keep(founder)
  for generation in 1..=generations {
    clone = forest.birth(generation, [Stretch { parent, start: 0, end: forest.genome_length }])
    forest.death(replace(edit parent, clone))
  }

  seedlings = List.filled_by(seedling_count, index => {
    start = index * (1 + gap)
    forest.birth(generations + 1, [Stretch { parent, start, end: start + 1 }])
  })

  forest.death(parent)
  after = collect_and_compare("{generations} clones, gaps of {gap}", forest, seedlings)
  confirm(after.tree_count() == seedling_count + 1, "clones: size")
}

// Nothing dies, and each tree is the last one's seedling, so no two can be walked together.
fn living_line(generations: Int) {
  var forest = Pedigree.new(1000)
  var living: List<Tree> = [forest.birth(0, [])]
  for generation in 1..=generations {
    parent = living[generation - 1]
    living.push(forest.birth(generation, [Stretch { parent, start: 0, end: 1000 }]))
  }

  confirm(collect_and_compare("living line", forest, living) == forest, "living line: changed")
}

// The lines are cut and brought together in every generation, and only end at the kept founder.
fn selfed_line(generations: Int) {
  var line = Orchard.new(1, 12)
  line.keep_all()
  line.breed(1, generations)
  _ = collect_and_compare("selfed line", line.forest, line.living_trees())
}

// The answer is the one that the collector gave before it was tuned, however often it's collected.
fn diploid_stand(years_between_collections: Int) {
  (stand, _) = Simulation { years_between_collections }.run()
  confirm(
    stand.summary() == usual_summary,
    "stand, every {years_between_collections} years: changed",
  )
}

fn main() {
  diploid_stand(2000)
  diploid_stand(100)
  random_mating()
  many_threads()
  one_mother()
  clones(3_000_000, 2)
  clones(5000, 10_000)
  clones(200_000, 200_000)  // This would take 40,000 million steps without bundles.
  clones(5000, 10_000, gap: 1)
  living_line(500_000)
  selfed_line(200_000)
}
