import random

const tree_count = 64

// A line from a tree that has reached an ancestor.
fn line(ancestor: Int, start: Int, end: Int, tree: Int) -> Line<u64> {
  Packed { start: u64.at(ancestor, start), far: u64.at(tree, end) }.line()
}

fn link(tree: Int, start: Int, end: Int, parent: Int) -> Packed<u64> {
  Packed { start: u64.at(tree, start), far: u64.at(parent, end) }
}

fn tied(edit bundles: Bundles<u64>, onward: [Line<u64>]) -> List<Line<u64>> {
  var buffer = lines.line_buffer<u64>()
  for each in onward { buffer.push(each) }
  bundles.tie(edit buffer)
  buffer.items().list()
}

test "only lines that touch are tied, and a reunited one needs no bundle" {
  var bundles = Bundles<u64>.new(tree_count)
  onward = [
    line(9, 0, 2, 11),
    line(9, 2, 4, 12),
    line(9, 5, 6, 13),
    line(9, 6, 7, 13),
    line(8, 7, 9, 14),
  ]
  expect tied(edit bundles, onward)
    == [line(9, 0, 4, tree_count), line(9, 5, 7, 13), line(8, 7, 9, 14)]
}

test "part of a bundle of bundles is traced back to its trees" {
  var bundles = Bundles<u64>.new(tree_count), opened = lines.packed_buffer<u64>()
  _ = tied(edit bundles, [line(9, 0, 2, 11), line(9, 2, 4, 12), line(9, 4, 6, 13)])
  _ = tied(edit bundles, [line(8, 1, 5, tree_count), line(8, 5, 9, 14)])
  bundles.open([link(tree_count + 1, 2, 7, 0)], edit opened)
  expect opened.items() == [link(tree_count, 2, 5, 0), link(14, 5, 7, 0)]
  bundles.open([link(tree_count, 2, 5, 0)], edit opened)
  expect opened.items() == [link(12, 2, 4, 0), link(13, 4, 5, 0)]
}

test "a bundle that's too deep to be tied with one line is still tied with two" {
  var bundles = Bundles<u64>.new(tree_count), deep = line(9, 0, 2, 11)
  for level in 0..levels_per_line {
    expect tied(edit bundles, [deep, line(9, 2, 4, 12)]) == [line(9, 0, 4, tree_count + level)]
    deep = line(9, 0, 2, tree_count + level)
  }

  next = tree_count + levels_per_line
  pair = [deep, line(9, 2, 4, 12)].list()
  expect tied(edit bundles, pair + [line(9, 5, 6, 13), line(9, 6, 7, 14)])
    == pair + [line(9, 5, 7, next)]
  expect tied(edit bundles, pair + [line(9, 4, 5, 13)]) == [line(9, 0, 5, next + 1)]
}

test "at the greatest depth, four lines stay loose, and five are tied and flattened" {
  var bundles = Bundles<u64>.new(tree_count), deep = line(9, 0, 2, 11)
  others = List.filled_by(4, at => line(9, 2 + at, 3 + at, 12 + at))
  for level in 0..most_levels {
    expect tied(edit bundles, [deep].list() + others) == [line(9, 0, 6, tree_count + level)]
    deep = line(9, 0, 2, tree_count + level)
  }

  four = [deep].list() + others[..3]
  expect tied(edit bundles, four) == four
  next = tree_count + most_levels
  expect tied(edit bundles, [deep].list() + others) == [line(9, 0, 6, next)]
  expect levels(bundles, next - 1, 0) == most_levels and levels(bundles, next, 0) == 1
  expect bundles.real_tree(next, 0) == 11
}

test "lines go on as they are once the numbers for bundles run out" {
  var bundles = Bundles<u64>.new(lines.last_narrow_tree - each(0, 1, 2))
  onward = [line(9, 0, 2, 11), line(9, 2, 4, 12)]
  expect tied(edit bundles, onward) == onward
}

test "the last numbers are used for bundles, and then no more are made" {
  first = lines.last_narrow_tree - 63
  var bundles = Bundles<u64>.new(first), opened = lines.packed_buffer<u64>()
  for index in 0..100 {
    onward = [line(9, 0, 2, 100 + index), line(9, 2, 4, 12)]
    result = tied(edit bundles, onward)
    if index > 60 {
      expect result == onward
    } else {
      expect result == [line(9, 0, 4, first + index)] and bundles.has(u64.at(first + index, 4))
      bundles.open([link(first + index, 1, 3, 0)], edit opened)
      expect opened.items() == [link(100 + index, 1, 2, 0), link(12, 2, 3, 0)]
    }
  }
}

// How many bundles a position is traced through.
fn levels(bundles: Bundles<u64>, tree: Int, position: Int) -> Int {
  if tree < bundles.first { return 0 }
  index = tree - bundles.first
  members = bundles.members[bundles.bounds[index]..bundles.bounds[index + 1]]
  member = members[members.partition_point(each => each.position() <= position)]
  1 + levels(bundles, member.tree(), position)
}

fn source(each: Line<u64>) -> Int { each.start.after(each.hop).tree() }

// Puts a tree's line in place of whatever had those positions.
fn overlaid(onward: [Line<u64>], start: Int, end: Int, tree: Int) -> List<Line<u64>> {
  (from, to) = (u64.at(0, start), u64.at(0, end))
  onward.filter(each => each.start < from).map(each => Line { ..each, end: min(each.end, from) })
    + [line(0, start, end, tree)]
    + onward.filter(each => each.end > to).map(each => Line { ..each, start: max(each.start, to) })
}

// Where a new line goes.
type Joining = before | after | at_either_end | inside | anywhere

test "however lines join, few stay loose, and tracing one is quick and leads to its tree" {
  set_time_limit(120s)
  (joining, steps) = (each(Joining.all), 4000)
  var rng = random.new(each(1, 2)), bundles = Bundles<u64>.new(steps + 2)
  var low = 10 * steps, high = 20 * steps, sources = List.filled(30 * steps, 1)
  var onward: List<Line<u64>> = [line(0, low, high, 1)]
  for tree in 2..steps + 2 {
    width = 1 + rng.below(1 << rng.below(4))
    start = match joining {
      :before => low - width
      :after => high
      :at_either_end => if rng.chance(0.5) { low - width } else { high }
      :inside => rng.between(low, high - width)
      :anywhere => [low - width, high, rng.between(low, high)][rng.below(3)]
    }

    (low, high) = (min(low, start), max(high, start + width))
    sources[start..start + width].fill(tree)
    onward = tied(edit bundles, overlaid(onward, start, start + width, tree))
    expect onward.size <= 8
  }

  for part in onward {
    for position in part.start.position()..part.end.position() by 37 {
      expect bundles.real_tree(source(part), position) == sources[position]
      expect levels(bundles, source(part), position) <= 150
    }
  }

  expect bundles.members.size <= 20 * steps
}
