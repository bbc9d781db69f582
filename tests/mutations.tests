// Worked examples of mutations. Trees are named by their labels.

import pedigree { Pedigree, Tree }
import ./helpers { carried, census, from }

type Garden { forest: Pedigree = Pedigree.new(100) }

fn Garden.id(self, label: Int) -> Tree {
  for number in 0..@forest.tree_count() {
    if @forest.tree(number) is some(tree) and @forest.label(tree) == label { return tree }
  }

  panic("tree {label} was removed")
}

// Each stretch is a parent, a start and an end.
fn Garden.birth(edit self, label: Int, stretches: [(Int, Int, Int)] = []) {
  _ = @forest.birth(label, stretches.map(((parent, start, end)) => from(@id(parent), start, end)))
}

fn Garden.clone(edit self, label: Int, parent: Int) { @birth(label, [(parent, 0, 100)]) }

fn Garden.mutate(edit self, label: Int, position: Int, allele: Int) {
  @forest.mutate(@id(label), position, allele)
}

fn Garden.deaths(edit self, labels: [Int]) {
  for label in labels { @forest.death(@id(label)) }
}

// Returns how many trees, stretches and mutations are left.
fn Garden.collect(edit self) -> (Int, Int, Int) {
  _ = @forest.collect(threads: each(1, 3))
  (@forest.tree_count(), @forest.stretch_count(), @forest.mutation_count())
}

fn Garden.carried_by(self, label: Int) -> List<(Int, Int, Int)> { carried(@forest, @id(label)) }

test "mutations outlast the trees that they arose in" {
  var garden = Garden {}
  garden.birth(1)
  garden.clone(2, 1)
  garden.clone(3, 2)
  garden.mutate(1, 10, 7)
  garden.mutate(2, 50, -4)
  garden.deaths([1, 2])
  expect garden.carried_by(3) == [(10, 7, 1), (50, -4, 2)]
  expect garden.collect() == (1, 0, 2)
  expect garden.carried_by(3) == [(10, 7, 1), (50, -4, 2)]
}

test "a mutation is inherited at the start of a stretch, and not at its end" {
  var garden = Garden {}
  for founder in [1, 2] { garden.birth(founder) }
  garden.birth(3, [(1, 0, 40), (2, 40, 90)])
  for founder in [1, 2] {
    for position in [39, 40, 90] { garden.mutate(founder, position, founder) }
  }

  garden.deaths([1, 2])
  expect garden.forest.mutation_count() == 6 and garden.carried_by(3) == [(39, 1, 1), (40, 2, 2)]
  expect garden.collect() == (1, 0, 2)
  expect garden.carried_by(3) == [(39, 1, 1), (40, 2, 2)]
}

test "a mutation that's hidden from every living tree goes, unless its own tree is kept" {
  var garden = Garden {}
  garden.birth(1)
  for clone in [2, 3] { garden.clone(clone, 1) }
  for (label, allele) in [(1, 5), (2, 6), (3, 5)] { garden.mutate(label, 20, allele) }
  is_kept = each(false, true)
  if is_kept { garden.forest.keep(garden.id(1)) }
  garden.deaths([1])
  expect garden.collect() == (3, 2, if is_kept { 3 } else { 2 })
  expect garden.carried_by(3) == [(20, 5, 3)]
  expect census(garden.forest) == [[20, 5, 1], [20, 6, 1]]
}

test "of two mutations that move to the same tree and position, only the nearer is counted" {
  var garden = Garden {}
  garden.birth(1)
  garden.clone(2, 1)
  garden.clone(3, 2)
  for label in [1, 2] { garden.mutate(label, 20, label) }
  garden.deaths([1, 2])
  expect garden.collect() == (1, 0, 1)
  expect garden.carried_by(3) == [(20, 2, 2)]
}

test "a late mutation in a kept tree is inherited, unless a nearer one hides it" {
  var garden = Garden {}
  garden.birth(1)
  garden.clone(2, 1)
  garden.clone(3, 2)
  garden.clone(4, 1)
  garden.mutate(2, 30, 8)
  garden.forest.keep(garden.id(1))
  garden.deaths([1, 2])
  _ = garden.collect()
  for position in [30, 31] { garden.mutate(1, position, 9) }
  expect garden.carried_by(3) == [(30, 8, 2), (31, 9, 1)]
  expect census(garden.forest) == [[30, 8, 1], [30, 9, 1], [31, 9, 2]]

  for allele in [0, 2] { garden.mutate(3, 30, allele) }
  expect garden.forest.mutation_count() == 5
  expect garden.collect() == (3, 2, 3)
  expect garden.carried_by(3) == [(30, 2, 3), (31, 9, 1)]
}

test "a trimmed tree holds mutations for its descendants, but is refused" {
  var garden = Garden {}
  garden.birth(1)
  garden.clone(2, 1)
  garden.birth(3, [(1, 0, 50)])
  garden.mutate(1, 10, 1)
  garden.mutate(1, 70, 2)
  garden.deaths([1])
  expect garden.collect() == (3, 2, 2)
  expect census(garden.forest) == [[10, 1, 2], [70, 2, 1]]
  expect garden.mutate(1, 10, 3) fails :trimmed(0)
  expect garden.forest.mutation_at(garden.id(1), 10) fails :trimmed(0)
  expect garden.forest.mutations(garden.id(1)) fails :trimmed(0)

  garden.deaths([2])
  expect garden.collect() == (1, 0, 1)
  expect garden.carried_by(3) == [(10, 1, 1)]
}

test "a census counts like mutations together, and a refused one changes nothing" {
  var garden = Garden {}
  for founder in [1, 2, 3] { garden.birth(founder) }
  for founder in [1, 2] { garden.mutate(founder, 99, 4) }
  garden.mutate(3, 99, -1)
  garden.mutate(3, 0, 4)
  expect census(garden.forest) == [[0, 4, 1], [99, -1, 1], [99, 4, 2]]

  var other = copy garden
  other.birth(4)
  (before, old_id, outside) = (copy garden.forest, garden.id(2), each(-1, 100))
  expect garden.mutate(1, outside, 0) fails :bad_position(outside)
  expect garden.forest.mutation_at(old_id, outside) fails :bad_position(outside)
  expect garden.forest.mutate(other.id(4), 0, 0) fails :unknown_tree(3)
  expect garden.forest.mutation_at(other.id(4), 0) fails :unknown_tree(3)
  expect garden.forest.mutations(other.id(4)) fails :unknown_tree(3)
  expect garden.forest == before and garden.forest.mutation_count() == 4

  garden.deaths([1])
  _ = garden.collect()
  expect garden.forest.mutate(old_id, 0, 0) fails :stale_id(1)
  expect garden.forest.mutation_at(old_id, 0) fails :stale_id(1)
  expect garden.forest.mutations(old_id) fails :stale_id(1)
  expect garden.forest.mutation_count() == 3
}

// Founders 1 and 2 are given mutations, which are each a tree, a position and an allele. Then they
// die, and leave a seedling of both.
fn mutated(given: [(Int, Int, Int)]) -> Pedigree {
  var garden = Garden {}
  for founder in [1, 2] { garden.birth(founder) }
  garden.birth(3, [(1, 0, 50), (2, 50, 100)])
  for (label, position, allele) in given { garden.mutate(label, position, allele) }
  garden.deaths([1, 2])
  garden.forest
}

test "`==` and keys depend on what trees carry, and not on the order that it was recorded in" {
  forest = mutated([(1, 5, 7), (1, 6, 7), (2, 60, 7)])
  expect Set.of([forest]).has(mutated([(2, 60, 7), (1, 6, 7), (1, 5, 7)]))
  other = mutated([each((1, 5, 8), (1, 4, 7), (3, 5, 7)), (1, 6, 7), (2, 60, 7)])
  expect forest != other and forest.collected().0 != other.collected().0
}

test "the longest genome has room for mutations at both ends, with any allele" {
  last = each((1 << 36) - 2, (1 << 36) - 1, Int.max_value() - 1)
  (low, high) = (Int.min_value(), Int.max_value())
  var garden = Garden { forest: Pedigree.new(last + 1) }
  garden.birth(1)
  for clone in [2, 3] { garden.birth(clone, [(1, 0, last + 1)]) }
  for position in [0, last] { garden.mutate(1, position, high) }
  garden.mutate(2, last, low)
  garden.deaths([1])
  expect garden.collect() == (3, 2, 3)
  expect census(garden.forest) == [[0, high, 2], [last, low, 1], [last, high, 1]]
  expect garden.forest.mutations(garden.id(2)).map(each => each.allele) == [high, low]
}
