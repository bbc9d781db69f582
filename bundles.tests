const tree_count = 64

// A line from a tree that has reached an ancestor.
fn line(ancestor: Int, start: Int, end: Int, tree: Int) -> Line<u64> {
  Packed { start: u64.at(ancestor, start), far: u64.at(tree, end) }.line()
}

fn link(tree: Int, start: Int, end: Int, parent: Int) -> Packed<u64> {
  Packed { start: u64.at(tree, start), far: u64.at(parent, end) }
}

fn tied(edit bundles: Bundles<u64>, onward: [Line<u64>]) -> List<Line<u64>> {
  var buffer = lines.line_buffer<u64>()
  for each in onward { buffer.push(each) }
  bundles.tie(edit buffer)
  buffer.items().list()
}

test "only lines that touch are tied, and a reunited one needs no bundle" {
  var bundles = Bundles<u64>.new(tree_count)
  onward = [
    line(9, 0, 2, 11),
    line(9, 2, 4, 12),
    line(9, 5, 6, 13),
    line(9, 6, 7, 13),
    line(8, 7, 9, 14),
  ]
  expect tied(edit bundles, onward)
    == [line(9, 0, 4, tree_count), line(9, 5, 7, 13), line(8, 7, 9, 14)]
}

test "part of a bundle of bundles is traced back to its trees" {
  var bundles = Bundles<u64>.new(tree_count), opened = lines.packed_buffer<u64>()
  _ = tied(edit bundles, [line(9, 0, 2, 11), line(9, 2, 4, 12), line(9, 4, 6, 13)])
  _ = tied(edit bundles, [line(8, 1, 5, tree_count), line(8, 5, 9, 14)])
  bundles.open([link(tree_count + 1, 2, 7, 0)], edit opened)
  expect opened.items() == [link(tree_count, 2, 5, 0), link(14, 5, 7, 0)]
  bundles.open([link(tree_count, 2, 5, 0)], edit opened)
  expect opened.items() == [link(12, 2, 4, 0), link(13, 4, 5, 0)]
}

test "a bundle that's too deep to be tied with one line is still tied with two" {
  var bundles = Bundles<u64>.new(tree_count), deep = line(9, 0, 2, 11)
  for level in 0..levels_per_line {
    expect tied(edit bundles, [deep, line(9, 2, 4, 12)]) == [line(9, 0, 4, tree_count + level)]
    deep = line(9, 0, 2, tree_count + level)
  }

  next = tree_count + levels_per_line
  pair = [deep, line(9, 2, 4, 12)].list()
  expect tied(edit bundles, pair + [line(9, 5, 6, 13), line(9, 6, 7, 14)])
    == pair + [line(9, 5, 7, next)]
  expect tied(edit bundles, pair + [line(9, 4, 5, 13)]) == [line(9, 0, 5, next + 1)]
}

test "lines go on as they are once the numbers for bundles run out" {
  var bundles = Bundles<u64>.new(lines.last_narrow_tree - each(0, 1, 2))
  onward = [line(9, 0, 2, 11), line(9, 2, 4, 12)]
  expect tied(edit bundles, onward) == onward
}

test "the last numbers are used for bundles, and then no more are made" {
  first = lines.last_narrow_tree - 63
  var bundles = Bundles<u64>.new(first), opened = lines.packed_buffer<u64>()
  for index in 0..100 {
    onward = [line(9, 0, 2, 100 + index), line(9, 2, 4, 12)]
    result = tied(edit bundles, onward)
    if index > 60 {
      expect result == onward
    } else {
      expect result == [line(9, 0, 4, first + index)] and bundles.has(u64.at(first + index, 4))
      bundles.open([link(first + index, 1, 3, 0)], edit opened)
      expect opened.items() == [link(100 + index, 1, 2, 0), link(12, 2, 3, 0)]
    }
  }
}
