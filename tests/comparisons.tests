// Compares the package with the plain collector, on pedigrees that are too large for the model.

import pedigree { Mutation, Pedigree, Renumbering, Stretch, Tree }
import random
import ../support/clones { Clones }
import ../support/ids { new_id, tree_numbered }
import ../support/orchard { Orchard }
import ../support/stand { Stand }
import ./plain { PlainTree, Span }

fn plain_copy(forest: Pedigree) -> List<PlainTree> {
  List.filled_by(forest.tree_count(), number => {
    tree = tree_numbered(forest, number)
    status = forest.status(tree)
    links = forest.stretches(tree).map(each => {
      Span { start: each.start, end: each.end, tree: each.parent.number }
    })

    PlainTree { label: forest.label(tree), is_sampled: status.is_living or status.is_kept, links }
  })
}

// What each living or kept tree carries. Reading that shares no code with a collection or a census.
fn genotypes(forest: Pedigree) -> List<(Bool, List<Mutation>)> {
  var found = List<(Bool, List<Mutation>)>()
  for number in 0..forest.tree_count() {
    tree = tree_numbered(forest, number)
    status = forest.status(tree)
    if status.is_living or status.is_kept { found.push((status.is_living, forest.mutations(tree))) }
  }

  found
}

// No two mutations may be alike in position, allele and origin.
fn expect_mutations(forest: Pedigree, expected: [(Bool, List<Mutation>)]) {
  expect genotypes(forest) == expected
  var distinct = Set<Mutation>(), counts = Map<(Int, Int), Int>()
  for (is_living, carried) in expected {
    distinct.extend(carried)
    if not is_living { continue }
    for each in carried { counts.increment((each.position, each.allele)) }
  }

  expect forest.mutation_count() == distinct.size
  census = forest.census().map(line => ((line.position, line.allele), line.count))
  expect census == counts.into_list().sorted()
}

fn collect_and_compare(edit forest: Pedigree, threads: Int) -> Renumbering {
  expected = plain.collected(plain_copy(forest), forest.genome_length)
  carried = genotypes(forest)
  (apart, _) = forest.collected()
  renumbering = forest.collect(threads)
  expect plain_copy(forest) == expected
  expect forest.stretch_count() == expected.sum(tree => tree.links.size)
  expect forest == apart
  expect_mutations(forest, carried)
  renumbering
}

test "a stand of diploids agrees with the plain collector" {
  set_time_limit(120s)
  var stand = Stand.new(150, 12, sites: each(0, 1_000_000))
  for year in 1..=160 {
    stand.grow_a_year()
    if year % 25 == 0 { stand.keep_some(2) }
    if year % 40 == 0 {
      stand.renumber(collect_and_compare(edit stand.forest, year / 40))
    }
  }
}

test "a long inbred line with kept founders agrees with the plain collector" {
  set_time_limit(120s)
  var plot = Orchard.new(2, 12)
  plot.keep_all()
  plot.breed(each(1, 2), 1000)
  plot.breed(10, 20)
  plot.mutate_all()
  _ = collect_and_compare(edit plot.forest, each(1, 3))
}

// Its bundles are flattened, and then the lines meet in the kept founder.
test "a long line of clones with mutations agrees with the plain collector" {
  set_time_limit(120s)
  (count, width) = (500, each(100, 1 << 40))
  var line = Clones.new(count * width), rng = random.new(1)
  line.forest.keep(line.last)
  for g in 0..count {
    line.breed(g * width, g * width + width)
    line.forest.mutate(line.last, rng.below(count * width), g)
  }

  line.forest.death(line.last)
  _ = collect_and_compare(edit line.forest, 1)
}

// Genomes of every size, and most often those on either side of a power of two.
fn any_genome_length(edit rng: random.Rng) -> Int {
  if rng.chance(0.1) { return Int.max_value() }
  power = 1 << rng.below(63)
  if rng.chance(0.5) { max(1, power - 1 + rng.below(3)) } else { power + rng.below(power) }
}

// Stretches from a few parents or from many, with or without gaps. Some of their ends are
// landmarks, as the ends of chromosomes are, and some are crowded together.
fn any_stretches(
  parents: [Tree],
  landmarks: [Int],
  length: Int,
  edit rng: random.Rng,
) -> List<Stretch> {
  var ends: List<Int> = if rng.chance(0.7) { copy landmarks } else { [] }
  reach = if rng.chance(0.2) { min(length, 1000) } else { length }
  for _ in 0..rng.below(if rng.chance(0.03) { 100 } else { 4 }) { ends.push(rng.below(reach)) }
  ends.push(length)

  chosen = rng.sample(parents, if rng.chance(0.8) { 2 } else { 5 })
  gap_chance = if rng.chance(0.1) { 0.3 } else { 0.0 }
  var stretches = List<Stretch>(), start = 0
  for end in ends.sorted() {
    parent = chosen[rng.below(chosen.size)]
    if not rng.chance(gap_chance) { stretches.push(Stretch { parent, start, end }) }
    start = end
  }

  stretches
}

// These crowd on a few positions, which are often on either side of where stretches end.
fn any_sites(landmarks: [Int], length: Int, edit rng: random.Rng) -> List<Int> {
  edges = landmarks.flat_map(each => [max(0, each - 1), each].list()) + [0, length - 1]
  edges + List.filled_by(rng.below(1 << rng.below(7)), _ => rng.below(length))
}

test "a history of any shape agrees with the plain collector" (seed: u32) {
  set_time_limit(120s)
  var rng = random.new(seed), forest = Pedigree.new(any_genome_length(edit rng))
  landmarks = List.filled_by(rng.below(4), _ => rng.below(forest.genome_length))
  var living = List.filled_by(5 + rng.below(1 << rng.below(8)), label => forest.birth(label, []))
  (sites, most_mutations) = (any_sites(landmarks, forest.genome_length, edit rng), rng.below(5))
  for _ in 0..3 {
    for label in 0..rng.below(1 << rng.between(3, 10)) {
      var stretches = any_stretches(living, landmarks, forest.genome_length, edit rng)
      recorded = stretches.filter(each => each.start < each.end)
      if rng.chance(0.1) { rng.shuffle(edit stretches) }
      seedling = forest.birth(label, stretches)
      expect forest.stretches(seedling) == recorded
      if rng.choice(recorded) is some(Stretch { parent, start, end }) {
        expect forest.parent_at(seedling, start) == parent
        expect forest.parent_at(seedling, end - 1) == parent
      }

      for _ in 0..rng.below(most_mutations + 1) {
        mutant = if rng.chance(0.8) { seedling } else { living[rng.below(living.size)] }
        forest.mutate(mutant, sites[rng.below(sites.size)], rng.below(Int.max_value()))
      }

      if rng.chance(0.01) { forest.keep(seedling) }
      forest.death(replace(edit living[rng.below(living.size)], seedling))
    }

    for tree in rng.sample(living, 5) {
      asked = Set.of(sites).keys().sorted().filter_map(site => forest.mutation_at(tree, site))
      expect forest.mutations(tree) == asked
    }

    renumbering = collect_and_compare(edit forest, 1 + rng.below(5))
    for edit tree in living { tree = new_id(renumbering, tree) }
  }
}

// How a pedigree is stored mustn't show through `==`.
test "pedigrees with the same trees and ids are equal, whether or not they were collected" (
  seed: u32,
) {
  var rng = random.new(seed), forest = Pedigree.new(any_genome_length(edit rng))
  var living = List.filled_by(5, label => forest.birth(label, []))
  for label in 0..20 {
    living.push(forest.birth(label, any_stretches(living, [], forest.genome_length, edit rng)))
  }

  _ = forest.collect()
  var again = Pedigree.new(forest.genome_length)
  for tree in living { _ = again.birth(forest.label(tree), forest.stretches(tree)) }
  expect again == forest and Set.of([again]).has(forest)
}

test "a collection that ends at or near the end of a chunk stores what births would" {
  set_time_limit(120s)
  var forest = Pedigree.new(10)
  var last = forest.birth(0, [])
  for label in 1..each(1023, 1024, 1025) {
    last = forest.birth(label, [Stretch { parent: last, start: label % 2, end: 10 }])
  }

  var (collected, _) = forest.collected(threads: each(1, 3))
  expect collected == forest
  gamete = [Stretch { parent: last, start: 0, end: 10 }]
  expect collected.birth(0, gamete) == forest.birth(0, gamete)
  expect collected == forest
}
