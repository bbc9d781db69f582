import random

fn held(tree: Int, position: Int, allele: Int = 0) -> Held {
  Held { tree, mutation: Stored { position, allele, source: :tree(tree) } }
}

fn stored(all: [Held]) -> Mutations {
  var mutations = Mutations.new()
  for each in all { mutations.put(each) }
  mutations
}

test "a tree holds the last mutation that it was given at a position" {
  mutations = stored([held(2, 5, 1), held(1, 9, 2), held(2, 3, 3), held(2, 5, 4)])
  expect mutations.list() == [held(1, 9, 2), held(2, 3, 3), held(2, 5, 4)] and mutations.count == 4
  expect mutations.get(2, 5) == Stored { position: 5, allele: 4, source: :tree(2) }
  expect mutations.get(each(0, 1, 3), 5) is none and mutations.get(2, each(2, 4, 9)) is none
}

test "the pages are the same whatever order the mutations came in" (seed: u32) {
  var rng = random.new(seed), all = List<Held>()
  for tree in 0..30 {
    for position in 0..30 {
      if rng.chance(0.7) { all.push(held(tree, position)) }
    }
  }

  var shuffled = copy all
  rng.shuffle(edit shuffled)
  mutations = stored(shuffled)
  expect mutations == stored(all) and mutations.list() == all
  expect all.all(each => mutations.get(each.tree, each.mutation.position) == each.mutation)
}

test "pages are short, however the trees and positions are spaced" {
  (tree_step, position_step) = each((1, 0), (64, 0), (1, 1), (0, 1), (0, 1000), (0, 1 << 40))
  mutations = stored(List.filled_by(20_000, at => held(at * tree_step, at * position_step)))
  expect 100 < mutations.pages.size < 220 and mutations.pages.all(page => page.size < 1500)
}
