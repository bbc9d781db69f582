fn line(tree: Int) -> Line { Line { start: 0, end: 1, tree } }

test "each tree gets just its own lines, once" {
  var inboxes = Inboxes.new(3), lines = List<Line>()
  inboxes.send(0, line(10))
  inboxes.send(2, line(11))
  inboxes.send(0, line(12))
  expect inboxes.is_empty(1) and not inboxes.is_empty(0)
  inboxes.receive(0, edit lines)
  expect lines == [line(12), line(10)] and inboxes.is_empty(0)
  inboxes.receive(2, edit lines)
  expect lines == [line(11)]
}

test "the pool doesn't grow while lines are only passed along" {
  var inboxes = Inboxes.new(100), lines = List<Line>()
  inboxes.send(99, line(1))
  inboxes.send(99, line(2))
  for tree in reverse 1..100 {
    inboxes.receive(tree, edit lines)
    for each in lines { inboxes.send(tree - 1, each) }
  }

  expect lines.size == 2 and inboxes.pool.size == 3
}
