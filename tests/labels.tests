// Worked examples of changing a label.

import pedigree { Pedigree, Stretch, Tree }
import ../support/ids { new_id }
import ./helpers { carried, census, from }

fn whole(parent: Tree) -> List<Stretch> { [from(parent, 0, 100)] }

// A founder, and a seedling that takes everything from it.
fn pair(first: Int = 1900, second: Int = 1950) -> (Pedigree, Tree, Tree) {
  var forest = Pedigree.new(100)
  a = forest.birth(first, [])
  b = forest.birth(second, whole(a))
  (forest, a, b)
}

test "a label can be changed again and again, and the ids stay valid" {
  var (forest, a, b) = pair()
  forest.relabel(a, 7)
  expect forest.label(a) == 7 and forest.label(b) == 1950 and forest.parent_at(b, 10) == a

  label = each(-3, Int.min_value(), Int.max_value())
  forest.relabel(a, label)
  once = copy forest
  forest.relabel(a, label)
  expect forest.label(a) == label and forest == once
}

test "a new label is the origin of a tree's mutations, from before the change and after it" {
  var (forest, a, b) = pair()
  forest.mutate(a, 10, 5)
  forest.mutate(b, 20, 6)
  forest.relabel(a, 7)
  forest.mutate(a, 30, 8)
  expect carried(forest, b) == [(10, 5, 7), (20, 6, 1950), (30, 8, 7)]
  expect forest.mutation_count() == 3 and census(forest) == [[10, 5, 2], [20, 6, 1], [30, 8, 2]]
}

test "another tree with the same label keeps its origins" {
  var (forest, a, b) = pair()
  c = forest.birth(1950, whole(a))
  for tree in [b, c] { forest.mutate(tree, 40, 1) }
  forest.relabel(b, 7)
  expect carried(forest, b) == [(40, 1, 7)] and carried(forest, c) == [(40, 1, 1950)]
  expect census(forest) == [[40, 1, 2]]
}

test "a dead tree's new label outlasts it" {
  var (forest, a, b) = pair()
  forest.mutate(a, 10, 5)
  forest.death(a)
  forest.relabel(a, 7)
  b = new_id(forest.collect(), b)
  expect forest.tree_count() == 1 and forest.mutation_count() == 1
  expect carried(forest, b) == [(10, 5, 7)]
}

test "a new label is refused for an id that's unknown or out of date" {
  var (forest, a, b) = pair()
  var larger = copy forest
  expect forest.relabel(larger.birth(0, []), 9) fails :unknown_tree(2)

  forest.death(a)
  new_b = new_id(forest.collect(), b)
  expect forest.relabel(a, 9) fails :stale_id(0)
  expect forest.relabel(b, 9) fails :stale_id(1)
  expect forest.label(new_b) == 1950
  forest.relabel(new_b, 9)
  expect forest.label(new_b) == 9
}

test "an earlier copy keeps the old label, and it's as if the tree was born with the new one" {
  var (forest, a, b) = pair()
  forest.mutate(a, 10, 5)
  (snapshot, to_snapshot) = forest.collected()
  forest.relabel(a, 7)
  expect snapshot.label(new_id(to_snapshot, a)) == 1900
  expect carried(snapshot, new_id(to_snapshot, b)) == [(10, 5, 1900)]
  expect forest != snapshot

  var (born_so, founder, _) = pair(first: 7)
  born_so.mutate(founder, 10, 5)
  expect forest == born_so and Set.of([forest]).has(born_so)
}

test "what a tree took over from a removed one with the same label keeps its origin" {
  var (forest, a, b) = pair(1950, 1950)
  forest.mutate(a, 10, 5)
  forest.mutate(b, 20, 6)
  forest.death(a)
  b = new_id(forest.collect(), b)
  forest.relabel(b, 7)
  expect carried(forest, b) == [(10, 5, 1950), (20, 6, 7)]
}

test "a trimmed tree's new label reaches the mutations that a collection moved out of it" {
  var (forest, a, b) = pair()
  c = forest.birth(1900, [from(a, 0, 50)])
  for position in [10, 70] { forest.mutate(a, position, 5) }
  forest.death(a)
  _ = forest.collect(threads: each(1, 3))
  forest.relabel(a, 7)
  expect forest.label(a) == 7 and forest.status(a).is_trimmed
  expect carried(forest, b) == [(10, 5, 7), (70, 5, 7)]

  forest.death(c)
  b = new_id(forest.collect(), b)
  forest.relabel(b, 8)
  expect forest.tree_count() == 1 and carried(forest, b) == [(10, 5, 7), (70, 5, 7)]
}

// A line of three trees with one label, of which only the last is left. One was given a mutation.
fn line_with_mutant(mutant: Int) -> Pedigree {
  var (forest, a, b) = pair(1950, 1950)
  c = forest.birth(1950, whole(b))
  forest.mutate([a, b, c][mutant], 10, 5)
  for tree in [a, b] { forest.death(tree) }
  forest.collected().0
}

test "`==` only tells mutations with the same origin apart if a new label could" {
  expect line_with_mutant(0) == line_with_mutant(1)
  expect line_with_mutant(1) != line_with_mutant(2)
}
