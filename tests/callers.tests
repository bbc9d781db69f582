// What a program outside the package can do with its types.

import pedigree { Pedigree, Problem, Tree }

test "a tree's id can be a key" {
  var forest = Pedigree.new(10), heights = Map<Tree, Int>()
  oak = forest.birth(0, [])
  elm = forest.birth(0, [])
  heights[oak] = 30
  expect heights.get(oak) == 30 and heights.get(elm) is none
}

fn message(problem: Problem) -> Text { "{problem}" }

test message {
  :unknown_tree(4)   => "the pedigree has no tree 4"
  :stale_id(4)       => "the id of tree 4 is from another numbering of the trees"
  :trimmed(4)        => "tree 4 was dead and unmarked at a collection"
  :already_dead(4)   => "tree 4 is already dead"
  :bad_stretch(7, 3) => "7..3 isn't a stretch of the genome"
  :overlap(5)        => "position 5 is inherited twice"
  :bad_position(-1)  => "position -1 is outside the genome"
}
