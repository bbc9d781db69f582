fn from(parent: Tree, start: Int, end: Int) -> Stretch { Stretch { parent, start, end } }

test "a seedling has a parent wherever it was given one" {
  var forest = Pedigree.new(10)
  mother = forest.birth(1900, [])
  father = forest.birth(1901, [])
  seedling = forest.birth(1950, [from(mother, 0, 4), from(father, 4, 7), from(mother, 9, 10)])
  expect forest.tree_count() == 3 and forest.stretch_count() == 3
  expect forest.tree(2) == seedling and forest.tree(3) is none and forest.tree(-1) is none
  expect forest.label(seedling) == 1950
  expect forest.parent_at(seedling, each(0, 3, 9)) == mother
  expect forest.parent_at(seedling, each(4, 6)) == father
  expect forest.parent_at(seedling, each(7, 8)) is none
  expect forest.parent_at(mother, 0) is none
}

test "stretches may come in any order, and empty ones are left out" {
  var forest = Pedigree.new(10)
  oak = forest.birth(0, [])
  seedling = forest.birth(1, [from(oak, 6, 10), from(oak, 2, 2), from(oak, 0, 5)])
  expect forest.stretches(seedling) == [from(oak, 0, 5), from(oak, 6, 10)]
}

test "a refused birth changes nothing" {
  var forest = Pedigree.new(10)
  oak = forest.birth(0, [])
  before = copy forest
  expect forest.birth(1, [from(oak, 0, 2), from(oak, 5, 11)]) fails :bad_stretch(5, 11)
  expect forest.birth(1, [from(oak, -1, 2)]) fails :bad_stretch(-1, 2)
  expect forest.birth(1, [from(oak, 3, 2)]) fails :bad_stretch(3, 2)
  expect forest.birth(1, [from(oak, 4, 9), from(oak, 0, 5)]) fails :overlap(4)
  expect forest.birth(1, [from(oak, 0, 9), from(oak, 1, 1), from(oak, 2, 3)]) fails :overlap(2)
  expect forest.birth(1, [from(Tree { ..oak, number: 1 }, 0, 5)]) fails :unknown_tree(1)
  expect forest == before
}

test "the common ancestor depends on the position" {
  var forest = Pedigree.new(10)
  mother = forest.birth(0, [])
  father = forest.birth(0, [])
  a = forest.birth(1, [from(mother, 0, 3), from(father, 3, 10)])
  b = forest.birth(1, [from(mother, 0, 6), from(father, 6, 10)])
  expect forest.common_ancestor(a, b, 2) == mother
  expect forest.common_ancestor(a, b, 3) is none
  expect forest.common_ancestor(b, a, 6) == father
  expect forest.common_ancestor(a, mother, 0) == mother
  expect forest.common_ancestor(a, a, 0) == a
  expect forest.common_ancestor(a, b, 10) fails :bad_position(10)
  expect forest.parent_at(a, -1) fails :bad_position(-1)
}

test "a death and a mark don't affect each other, or another tree" {
  var forest = Pedigree.new(10)
  oak = forest.birth(0, [])
  elm = forest.birth(0, [])
  forest.keep(oak)
  expect forest.status(oak) == Status { is_living: true, is_kept: true }
  forest.death(oak)
  expect forest.status(oak) == Status { is_living: false, is_kept: true }
  forest.release(oak)
  expect forest.status(oak) == Status { is_living: false, is_kept: false }
  expect forest.status(elm) == Status { is_living: true, is_kept: false }
  expect forest.death(oak) fails :already_dead(0)
}
