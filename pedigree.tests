import ./support/ids { new_id }
import ./tests/helpers { from }

test "a seedling has a parent wherever it was given one" {
  var forest = Pedigree.new(10)
  mother = forest.birth(1900, [])
  father = forest.birth(1901, [])
  seedling = forest.birth(1950, [from(mother, 0, 4), from(father, 4, 7), from(mother, 9, 10)])
  expect forest.tree_count() == 3 and forest.stretch_count() == 3
  expect forest.tree(2) == seedling and forest.tree(3) is none and forest.tree(-1) is none
  expect forest.label(seedling) == 1950
  expect forest.parent_at(seedling, each(0, 3, 9)) == mother
  expect forest.parent_at(seedling, each(4, 6)) == father
  expect forest.parent_at(seedling, each(7, 8)) is none
  expect forest.parent_at(mother, 0) is none
}

test "stretches may come in any order, and empty ones are left out" {
  var forest = Pedigree.new(10)
  oak = forest.birth(0, [])
  seedling = forest.birth(1, [from(oak, 6, 10), from(oak, 2, 2), from(oak, 0, 5)])
  expect forest.stretches(seedling) == [from(oak, 0, 5), from(oak, 6, 10)]
}

test "a refused birth changes nothing" {
  var forest = Pedigree.new(10)
  oak = forest.birth(0, [])
  before = copy forest
  expect forest.birth(1, [from(oak, 0, 2), from(oak, 5, 11)]) fails :bad_stretch(5, 11)
  expect forest.birth(1, [from(oak, -1, 2)]) fails :bad_stretch(-1, 2)
  expect forest.birth(1, [from(oak, 3, 2)]) fails :bad_stretch(3, 2)
  expect forest.birth(1, [from(oak, 4, 9), from(oak, 0, 5)]) fails :overlap(4)
  expect forest.birth(1, [from(oak, 0, 9), from(oak, 1, 1), from(oak, 2, 3)]) fails :overlap(2)
  expect forest.birth(1, [from(Tree { ..oak, number: 1 }, 0, 5)]) fails :unknown_tree(1)
  expect forest == before
}

test "the common ancestor depends on the position" {
  var forest = Pedigree.new(10)
  mother = forest.birth(0, [])
  father = forest.birth(0, [])
  a = forest.birth(1, [from(mother, 0, 3), from(father, 3, 10)])
  b = forest.birth(1, [from(mother, 0, 6), from(father, 6, 10)])
  expect forest.common_ancestor(a, b, 2) == mother
  expect forest.common_ancestor(a, b, 3) is none
  expect forest.common_ancestor(b, a, 6) == father
  expect forest.common_ancestor(a, mother, 0) == mother
  expect forest.common_ancestor(a, a, 0) == a
  expect forest.common_ancestor(a, b, 10) fails :bad_position(10)
  expect forest.parent_at(a, -1) fails :bad_position(-1)
}

test "a death and a mark don't affect each other, or another tree" {
  var forest = Pedigree.new(10)
  oak = forest.birth(0, [])
  elm = forest.birth(0, [])
  forest.keep(oak)
  expect forest.status(oak) == Status { is_living: true, is_kept: true }
  forest.death(oak)
  expect forest.status(oak) == Status { is_living: false, is_kept: true }
  forest.release(oak)
  expect forest.status(oak) == Status { is_living: false, is_kept: false }
  expect forest.status(elm) == Status { is_living: true, is_kept: false }
  expect forest.death(oak) fails :already_dead(0)
}

fn labels(forest: Pedigree) -> List<Int> { forest.roster.labels }

test "a collection drops extinct lineages and splices out ancestors where nothing branches" {
  var forest = Pedigree.new(10)
  founder = forest.birth(1, [])
  fork = forest.birth(2, [from(founder, 0, 10)])
  extinct = forest.birth(3, [from(fork, 0, 10)])
  between = forest.birth(4, [from(fork, 0, 10)])
  a = forest.birth(5, [from(between, 0, 10)])
  _ = forest.birth(6, [from(fork, 0, 4), from(fork, 4, 7)])
  for tree in [founder, fork, extinct, between] { forest.death(tree) }

  renumbering = forest.collect()
  expect labels(forest) == [2, 5, 6] and forest.stretch_count() == 2
  expect renumbering.get(each(founder, extinct, between)) is none
  expect forest.stretches(new_id(renumbering, a)) == [from(new_id(renumbering, fork), 0, 7)]
}

test "a mutation names the tree that it arose in for as long as that's recorded" {
  var forest = Pedigree.new(10)
  founder = forest.birth(1, [])
  fork = forest.birth(2, [from(founder, 0, 10)])
  for end in [5, 10] { _ = forest.birth(3, [from(fork, 0, end)]) }
  for (tree, position) in [(founder, 0), (fork, 1), (fork, 7)] { forest.mutate(tree, position, 0) }
  for tree in [founder, fork] { forest.death(tree) }

  _ = forest.collect()
  expect forest.mutations.list().map(held => (held.tree, held.mutation.source))
    == [(0, :removed(1)), (0, :tree(0)), (2, :tree(0))]
}

test "a kept tree stays until it's released, even with no descendants" {
  var forest = Pedigree.new(10)
  var oak = forest.birth(1, [])
  forest.keep(oak)
  forest.death(oak)
  oak = new_id(forest.collect(), oak)
  expect forest.status(oak) == Status { is_living: false, is_kept: true }
  forest.release(oak)
  expect forest.collect().get(oak) is none and forest.tree_count() == 0
  _ = forest.collect()
  expect forest.tree_count() == 0 and forest.stretch_count() == 0
}

test "an id from before a renumbering is refused, though its number is in use" {
  var forest = Pedigree.new(10)
  oak = forest.birth(1, [])
  elm = forest.birth(2, [])
  forest.death(oak)
  renumbering = forest.collect()
  expect forest.label(oak) fails :stale_id(0)
  expect forest.death(oak) fails :stale_id(0)
  expect forest.birth(3, [from(oak, 0, 10)]) fails :stale_id(0)
  expect renumbering.get(new_id(renumbering, elm)) fails :stale_id(0)
}

test "an id isn't mistaken for another tree in a snapshot, or the other way around" {
  var forest = Pedigree.new(10)
  (oak, elm, ash) = (forest.birth(1, []), forest.birth(2, []), forest.birth(3, []))
  _ = forest.birth(4, [])
  forest.death(oak)
  (snapshot, to_snapshot) = forest.collected()
  forest.death(elm)
  renumbering = forest.collect()
  expect snapshot.label(new_id(renumbering, ash)) fails :stale_id(0)
  expect forest.death(new_id(to_snapshot, ash)) fails :stale_id(1)
}

test "a pedigree that was collected twice equals one that was collected once" {
  var twice = Pedigree.new(10)
  (oak, elm) = (twice.birth(1, []), twice.birth(2, []))
  _ = twice.birth(3, [])
  twice.death(oak)
  var once = copy twice
  once.death(elm)
  _ = once.collect()
  twice.death(new_id(twice.collect(), elm))
  _ = twice.collect()
  expect once == twice
}

test "a dead tree can be bred from or kept until a collection trims it" {
  var forest = Pedigree.new(10)
  var oak = forest.birth(1, [])
  forest.death(oak)
  for label in [2, 3] { _ = forest.birth(label, [from(oak, 0, 5)]) }
  oak = new_id(forest.collect(), oak)
  expect forest.status(oak) == Status { is_living: false, is_trimmed: true }
  expect forest.keep(oak) fails :trimmed(0)
  expect forest.birth(4, [from(oak, 0, 5)]) fails :trimmed(0)
}

test "a gamete is refused if any one of its stretches is wrong" {
  var forest = Pedigree.new(10)
  stale = forest.birth(0, [])
  var trimmed = forest.birth(1, [])
  for label in [2, 3] { _ = forest.birth(label, [from(trimmed, 0, 5)]) }
  for tree in [stale, trimmed] { forest.death(tree) }
  trimmed = new_id(forest.collect(), trimmed)
  oak = forest.birth(4, [])
  before = copy forest

  at = each(0..3)
  var gamete = [from(oak, 0, 3), from(oak, 3, 6), from(oak, 6, 10)]
  gamete[at].parent = Tree { ..stale, number: oak.number }
  expect forest.birth(5, gamete) fails :stale_id(3)
  gamete[at].parent = trimmed
  expect forest.birth(5, gamete) fails :trimmed(0)
  gamete[at].parent = Tree { ..oak, number: 4 }
  expect forest.birth(5, gamete) fails :unknown_tree(4)
  expect forest.birth(5, [from(oak, 0, 6), from(oak, 6, 3), from(oak, 3, 10)]) fails :bad_stretch(
    6,
    3,
  )
  expect forest.birth(5, [from(oak, 0, 6), from(oak, 5, 10)]) fails :overlap(5)
  expect forest == before
}

test "the longest genome, and those where spots get wider, have room for all their positions" {
  last = each((1 << 36) - 2, (1 << 36) - 1, 1 << 36, Int.max_value() - 1)
  var forest = Pedigree.new(last + 1)
  oak = forest.birth(1, [])
  a = forest.birth(2, [from(oak, 0, last + 1)])
  b = forest.birth(3, [from(oak, last, last + 1)])
  forest.death(oak)
  _ = forest.collect(threads: each(1, 2, 3))
  expect forest.common_ancestor(a, b, last) == oak and forest.parent_at(a, last - 1) is none
}

test "the windows cover the genome, even if more threads are asked for than it has positions" {
  var forest = Pedigree.new(5)
  oak = forest.birth(1, [])
  seedling = forest.birth(2, [from(oak, 0, 5)])
  _ = forest.collect(threads: each(2, 99))
  expect forest.stretches(seedling) == [from(oak, 0, 5)]
}

test "any number of threads can be asked for, however long the genome is" {
  length = 24_000_000_000
  var forest = Pedigree.new(length)
  oak = forest.birth(1, [])
  seedling = forest.birth(2, [from(oak, 0, length)])
  _ = forest.collect(threads: each(64, 65, 100_000, Int.max_value()))
  expect forest.stretches(seedling) == [from(oak, 0, length)]
}

// The claims would still hold if every birth went the slow way.
test "a gamete is stored the quick way, and anything else is left to the general one" {
  var forest = Pedigree.new(10)
  (oak, elm, ash) = (forest.birth(0, []), forest.birth(0, []), forest.birth(0, []))
  var table = copy forest.inheritance
  expect not add_gamete(edit table, forest.roster, [from(oak, 0, 3), from(elm, 4, 10)])
  expect not add_gamete(edit table, forest.roster, [
    from(oak, 0, 3),
    from(elm, 3, 6),
    from(ash, 6, 10),
  ])
  expect add_gamete(edit table, forest.roster, [from(oak, 0, 3), from(elm, 3, 6), from(oak, 6, 10)])
}
