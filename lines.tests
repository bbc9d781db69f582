fn expect_round_trip<S: Spot>(tree: Int, other: Int, position: Int) {
  line = Packed { start: S.at(tree, 0), far: S.at(other, position) }.line()
  expect line.end.tree() == tree and line.end.position() == position
  expect line.start.after(line.hop) == S.at(other, 0)
  expect (S.at(tree, position) < S.at(other, 0)) == (tree > other)
}

test "spots keep their trees and positions, up to the largest" {
  (tree, other) = (each(0, 1, last_narrow_tree), each(0, 64, last_narrow_tree))
  expect_round_trip<u64>(tree, other, each(0, last_narrow_position))
  expect_round_trip<i128>(tree, each(0, Int.max_value()), each(0, Int.max_value()))
}
