const ancestor = 9

fn line(start: Int, end: Int, tree: Int) -> Line { Line { start, end, tree } }

test "the ancestor takes over only where lines overlap" {
  arriving = [line(0, 6, 1), line(2, 4, 2), line(3, 5, 3), line(6, 8, 1)]
  var onward = List<Line>(), ended = List<Line>()
  expect merge(arriving, ancestor, edit onward)
  expect onward == [line(0, 2, 1), line(2, 5, ancestor), line(5, 8, 1)]
  each_meeting(arriving, ancestor, onward, part => ended.push(part))
  expect ended == [line(2, 5, 1), line(2, 4, 2), line(3, 5, 3)]
}

test "lines that only touch don't meet" {
  var onward = List<Line>()
  expect not merge([line(0, 3, 1), line(3, 5, 2)], ancestor, edit onward)
  expect onward == [line(0, 3, 1), line(3, 5, 2)]
}

type Small = Int where 0 <= it < 8

fn trees_at(lines: [Line], position: Int) -> List<Int> {
  lines.filter(each => each.start <= position < each.end).map(each => each.tree)
}

test "it agrees with counting the lines at each position" (drawn: List<(Small, Small, Small)>) {
  lines = drawn.map(((a, b, tree)) => line(min(a, b), max(a, b) + 1, tree))
  arriving = lines.sorted_by(each => each.start)
  var onward = List<Line>(), ended = List<Line>()
  has_met = merge(arriving, ancestor, edit onward)
  each_meeting(arriving, ancestor, onward, part => ended.push(part))

  expect has_met == not ended.is_empty()
  expect onward.is_sorted_by(each => each.start)
  for position in 0..8 {
    here = trees_at(arriving, position)
    if here.size > 1 {
      expect trees_at(onward, position) == [ancestor] and trees_at(ended, position) == here
    } else {
      expect trees_at(onward, position) == here and trees_at(ended, position).is_empty()
    }
  }
}
