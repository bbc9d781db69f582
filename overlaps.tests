const ancestor = 9

// A stretch of the ancestor's genome, and the other tree that it leads to.
data Span { start: Int, end: Int, tree: Int }

fn span(start: Int, end: Int, tree: Int) -> Span { Span { start, end, tree } }

fn Span.in_tree(self, tree: Int) -> Packed<u64> {
  Packed { start: u64.at(tree, @start), far: u64.at(@tree, @end) }
}

// Returns the onward lines, and the ended ones in order of their trees.
fn merged(arriving: [Span]) -> (List<Span>, List<Span>) {
  var onward = lines.line_buffer<u64>(), found = lines.packed_buffer<u64>()
  merge(arriving.map(each => each.in_tree(ancestor)), edit onward, edit found)
  expect found.items().all(link => link.far.tree() == ancestor)
  passing = onward.items().map(line => {
    span(line.start.position(), line.end.position(), line.start.after(line.hop).tree())
  })

  ended =
    found.items().map(link => span(link.start.position(), link.far.position(), link.start.tree()))
  (passing, ended.sorted_by(each => each.tree))
}

test "the ancestor takes over only where lines overlap" {
  (onward, ended) = merged([span(0, 6, 1), span(2, 4, 2), span(3, 5, 3), span(6, 8, 1)])
  expect onward == [span(0, 2, 1), span(2, 5, ancestor), span(5, 8, 1)]
  expect ended == [span(2, 5, 1), span(2, 4, 2), span(3, 5, 3)]
}

test "lines that only touch don't meet" {
  expect merged([span(0, 3, 1), span(3, 5, 2)]) == ([span(0, 3, 1), span(3, 5, 2)], [])
}

test "lines in different trees don't meet, and each tree takes over its own" {
  var onward = lines.line_buffer<u64>(), found = lines.packed_buffer<u64>()
  arriving = [span(0, 4, 11).in_tree(9), span(0, 4, 12).in_tree(8), span(0, 4, 13).in_tree(8)]
  merge(arriving, edit onward, edit found)
  expect onward.items() == [arriving[0].line(), span(0, 4, 8).in_tree(8).line()]
}

type Small = Int where 0 <= it < 8

fn trees_at(spans: [Span], position: Int) -> List<Int> {
  spans.filter(each => each.start <= position < each.end).map(each => each.tree).sorted()
}

test "it agrees with counting the lines at each position" (drawn: List<(Small, Small, Small)>) {
  spans = drawn.map(((a, b, tree)) => span(min(a, b), max(a, b) + 1, tree))
  arriving = spans.sorted_by(each => each.start)
  (onward, ended) = merged(arriving)

  expect onward.is_sorted_by(each => each.start)
  expect (onward + ended).all(each => each.start < each.end)
  for position in 0..8 {
    here = trees_at(arriving, position)
    if here.size > 1 {
      expect trees_at(onward, position) == [ancestor] and trees_at(ended, position) == here
    } else {
      expect trees_at(onward, position) == here and trees_at(ended, position).is_empty()
    }
  }
}

test "lines are cut where links end, and dropped in the gaps" {
  var parts = lines.packed_buffer<u64>()
  onward = [span(0, 5, 11), span(6, 7, 12)].map(each => each.in_tree(ancestor).line())
  links = [span(1, 3, 1), span(3, 6, 2)].map(each => each.in_tree(ancestor).line())
  _ = pass_up(onward, links, edit parts)
  expect parts.items() == [span(1, 3, 11).in_tree(1), span(3, 5, 11).in_tree(2)]
}
