// Worked examples at the edges: which problem a refusal gives, what's left of a dead tree, and the
// limit on the positions that reading keeps track of.

import pedigree { Mutation, Pedigree, Tree }
import ../support/ids { new_id }
import ./helpers { carried, from }

test "if an id and a position are both wrong, only the calls about mutations blame the id" {
  var forest = Pedigree.new(100)
  (a, b) = (forest.birth(0, []), forest.birth(0, []))
  forest.death(a)
  expect forest.collect().get(a) is none
  expect forest.mutate(b, 100, 1) fails :stale_id(1)
  expect forest.mutation_at(b, 100) fails :stale_id(1)
  expect forest.parent_at(b, 100) fails :bad_position(100)
  expect forest.common_ancestor(b, b, 100) fails :bad_position(100)
}

// A dead founder, a seedling with all of its genome, and another with the first half. A collection
// will trim the founder, and remove nothing.
fn dead_founder() -> (Pedigree, Tree, Tree) {
  var forest = Pedigree.new(100)
  a = forest.birth(0, [])
  b = forest.birth(1, [from(a, 0, 100)])
  _ = forest.birth(2, [from(a, 0, 50)])
  forest.death(a)
  (forest, a, b)
}

test "a trimmed tree is still dead, can be released, and is an ancestor only where it's left" {
  var (forest, a, b) = dead_founder()
  _ = forest.collect()
  expect forest.tree_count() == 3 and forest.status(a).is_trimmed
  before = copy forest
  expect forest.death(a) fails :already_dead(0)
  forest.release(a)
  expect forest == before
  expect forest.common_ancestor(a, b, 49) == a and forest.common_ancestor(a, b, 50) is none
  expect forest.common_ancestor(a, a, 50) == a
}

test "a birth is refused for its first wrong stretch, even an empty one, before any overlap" {
  var (forest, a, b) = dead_founder()
  _ = forest.collect()
  before = copy forest
  expect forest.birth(3, [from(a, 5, 5)]) fails :trimmed(0)
  expect forest.birth(3, [from(b, 7, 3), from(a, 0, 5)]) fails :bad_stretch(7, 3)
  expect forest.birth(3, [from(a, 0, 5), from(b, 7, 3)]) fails :trimmed(0)
  overlapping = [from(b, 0, 60), from(b, 50, 70), from(b, 90, 101)]
  expect forest.birth(3, overlapping) fails :bad_stretch(90, 101)
  expect forest == before
}

test "a renumbering refuses a tree that was born after it, though the ids didn't change" {
  var (forest, _, b) = dead_founder()
  renumbering = forest.collect()
  d = forest.birth(3, [])
  expect renumbering.get(b) == b
  expect renumbering.get(d) fails :unknown_tree(3)
}

test "one release undoes two marks, and a census then removes nothing" {
  var forest = Pedigree.new(100)
  founder = forest.birth(1900, [])
  forest.mutate(founder, 10, 7)
  for _ in 0..2 { forest.keep(founder) }
  forest.death(founder)
  _ = forest.collect()
  expect forest.census().is_empty() and forest.mutation_count() == 1
  expect carried(forest, founder) == [(10, 7, 1900)]

  forest.release(founder)
  expect forest.census().is_empty()
  expect forest.mutation_count() == 1 and forest.label(founder) == 1900
  _ = forest.collect()
  expect forest.tree_count() == 0 and forest.mutation_count() == 0
}

// A dead founder has allele p at each position p from first to last, and leaves a seedling with a
// few positions from 65,534 on.
fn mutated_founder(first: Int, last: Int) -> (Pedigree, Tree) {
  var forest = Pedigree.new(100_000)
  founder = forest.birth(1, [])
  for position in first..=last { forest.mutate(founder, position, position) }
  seedling = forest.birth(2, [from(founder, 65_534, 65_540)])
  forest.death(founder)
  (forest, seedling)
}

test "65,536 mutated positions, or one more, change no answer and leave no trace" {
  set_time_limit(120s)
  last = each(65_535, 65_536)
  var (forest, seedling) = mutated_founder(0, last)
  expected = [65_534, 65_535, 65_536]
    .filter(position => position <= last)
    .map(position => Mutation { position, allele: position, origin: 1 })
  expect forest.mutations(seedling) == expected

  seedling = new_id(forest.collect(), seedling)
  expect forest.mutations(seedling) == expected
  expect forest.tree_count() == 1 and forest.mutation_count() == expected.size

  (few, _) = mutated_founder(65_534, last).0.collected()
  expect forest == few and Set.of([forest]).has(few)
}
