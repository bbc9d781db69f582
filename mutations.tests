import random

fn held(tree: Int, position: Int, allele: Int = 0) -> Held {
  Held { tree, mutation: Stored { position, allele, source: :tree(tree) } }
}

fn stored(all: [Held]) -> Mutations {
  var mutations = Mutations.new()
  for each in all { mutations.put(each) }
  mutations
}

test "a tree holds the last mutation that it was given at a position" {
  mutations = stored([held(2, 5, 1), held(1, 9, 2), held(2, 3, 3), held(2, 5, 4)])
  expect mutations.list() == [held(1, 9, 2), held(2, 3, 3), held(2, 5, 4)] and mutations.count == 4
  expect mutations.get(2, 5) == Stored { position: 5, allele: 4, source: :tree(2) }
  expect mutations.get(each(0, 1, 3), 5) is none and mutations.get(2, each(2, 4, 9)) is none
}

test "the store is the same whatever order the mutations came in" (seed: u32) {
  var rng = random.new(seed), all = List<Held>()
  for tree in 0..30 {
    for position in 0..30 {
      if rng.chance(0.7) { all.push(held(tree, position)) }
    }
  }

  var shuffled = copy all
  rng.shuffle(edit shuffled)
  mutations = stored(shuffled)
  expect mutations == stored(all) and mutations.list() == all
  expect all.all(each => mutations.get(each.tree, each.mutation.position) == each.mutation)
}

// Clusters of every width, anywhere in the longest genome, in trees that may share a trie.
fn clustered(edit rng: random.Rng) -> List<Held> {
  var pairs = Set<(Int, Int)>()
  for _ in 0..1 + rng.below(6) {
    (tree, width) = (rng.below(1 << rng.below(7)), 1 << rng.below(63))
    start = rng.below(min(1 << rng.below(63), Int.max_value() - width))
    for _ in 0..rng.below(300) { pairs.add((tree, start + rng.below(width))) }
  }

  pairs.keys().sorted().map(((tree, position)) => held(tree, position))
}

test "clustered mutations are stored the same in any order, and any range can be read" (seed: u32) {
  set_time_limit(120s)
  var rng = random.new(seed)
  all = clustered(edit rng)
  var shuffled = copy all
  rng.shuffle(edit shuffled)
  mutations = stored(shuffled)
  expect mutations == stored(all) and mutations == stored(all.reversed())
  expect mutations.list() == all
  for Held { tree, mutation } in shuffled.first_items(20) {
    expect mutations.get(tree, mutation.position) == mutation
    other = all[rng.below(all.size)].mutation.position + rng.below(2)
    (start, end) = (min(mutation.position, other), max(mutation.position, other))
    var found = List<Stored>()
    mutations.copy_to(tree, start, end, edit found)
    expected = all.filter(each => each.tree == tree and start <= each.mutation.position < end)
    expect found == expected.map(each => each.mutation)
    expect mutations.first_in(tree, start, end) == found.first()
  }
}

fn leaf_sizes(nodes: [Node]) -> List<Int> {
  nodes.flat_map(node => match node {
    :leaf(leaf) => [Int(leaf.all.size)].list()
    :branch(branch) => leaf_sizes(branch.parts)
  })
}

test "leaves are short and not too many, however the trees and positions are spaced" {
  set_time_limit(120s)
  (tree_step, position_step) = each((1, 0), (64, 0), (1, 1), (0, 1), (0, 1000), (0, 1 << 40))
  mutations = stored(List.filled_by(20_000, at => held(at * tree_step, at * position_step)))
  sizes = leaf_sizes(mutations.tries)
  expect sizes.all(size => size <= 128) and sizes.size <= 20_000 * max(1, tree_step) / 15
}
