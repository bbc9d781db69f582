// The tree at the first place of the first block.
const ancestor = 63

fn line(start: Int, end: Int, tree: Int) -> Line<Int> { Line { start, end, tree } }

// Returns the onward lines and the ended ones.
fn merged(arriving: [Line<Int>]) -> (List<Line<Int>>, List<Line<Int>>) {
  var onward = Buffer<Int> {}, ended = Buffer<Int> {}
  merge(arriving, 0, edit onward, edit ended)
  (onward.lines().list(), ended.lines().sorted_by(each => each.tree))
}

test "the ancestor takes over only where lines overlap" {
  (onward, ended) = merged([line(0, 6, 1), line(2, 4, 2), line(3, 5, 3), line(6, 8, 1)])
  expect onward == [line(0, 2, 1), line(2, 5, ancestor), line(5, 8, 1)]
  expect ended == [line(2, 5, 1), line(2, 4, 2), line(3, 5, 3)]
}

test "lines that only touch don't meet" {
  expect merged([line(0, 3, 1), line(3, 5, 2)]) == ([line(0, 3, 1), line(3, 5, 2)], [])
}

test "lines in different trees don't meet, and each tree takes over its own" {
  next = 1 << 56
  (onward, _) = merged([line(0, 4, 1), line(next, next + 4, 2), line(next, next + 4, 3)])
  expect onward == [line(0, 4, 1), line(next, next + 4, ancestor - 1)]
}

type Small = Int where 0 <= it < 8

fn trees_at(lines: [Line<Int>], position: Int) -> List<Int> {
  lines.filter(each => each.start <= position < each.end).map(each => each.tree).sorted()
}

test "it agrees with counting the lines at each position" (drawn: List<(Small, Small, Small)>) {
  lines = drawn.map(((a, b, tree)) => line(min(a, b), max(a, b) + 1, tree))
  arriving = lines.sorted_by(each => each.start)
  (onward, ended) = merged(arriving)

  expect onward.is_sorted_by(each => each.start)
  expect (onward + ended).all(each => each.start < each.end)
  for position in 0..8 {
    here = trees_at(arriving, position)
    if here.size > 1 {
      expect trees_at(onward, position) == [ancestor] and trees_at(ended, position) == here
    } else {
      expect trees_at(onward, position) == here and trees_at(ended, position).is_empty()
    }
  }
}

test "lines are cut where links end, and dropped in the gaps" {
  var parts = List<Part<Int>>()
  count = split([line(0, 5, 1), line(6, 7, 2)], [line(1, 3, 8), line(3, 6, 9)], edit parts)
  expect parts[..count]
    == [Part { line: line(1, 3, 1), parent: 8 }, Part { line: line(3, 5, 1), parent: 9 }]
}
