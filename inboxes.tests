fn line(tree: Int) -> Line { Line { start: 0, end: 1, tree } }

// A pair of these sends a line from the younger tree to the older, if the two differ.
type Place = Int where 0 <= it < 3 * block_size + 5

test "each tree gets just its own lines, within and across blocks" (sends: List<(Place, Place)>) {
  tree_count = 3 * block_size + 5
  var inboxes = Inboxes.new(tree_count), lines = List<Line>()
  var expected = List.filled(tree_count, List<Line>())
  for tree in reverse 0..tree_count {
    inboxes.visit(tree)
    expect inboxes.is_empty(tree) == expected[tree].is_empty()
    inboxes.receive(tree, edit lines)
    expect lines == expected[tree] and inboxes.is_empty(tree)
    for index, (a, b) in sends {
      if a != b and max(a, b) == tree {
        inboxes.send(min(a, b), line(index))
        expected[min(a, b)].insert(0, line(index))
      }
    }
  }
}

test "memory doesn't grow while lines are only passed along" {
  tree_count = 10 * block_size
  var inboxes = Inboxes.new(tree_count), lines = [line(1), line(2)].list()
  inboxes.visit(tree_count - 1)
  for tree in reverse 0..tree_count - 1 {
    for each in lines { inboxes.send(tree, each) }
    inboxes.visit(tree)
    inboxes.receive(tree, edit lines)
    expect lines.size == 2 and inboxes.entries.size == 2 and inboxes.spare_piles.size <= 1
  }
}
