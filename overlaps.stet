// Finds where lines of descent overlap each other, and where they overlap links.
//
// Whether two lines overlap is a coin toss, so these loops store each result that they might need,
// and then count it or not, without a branch.

import ./lines { Buffer, Line, Spot, tree_at }

// Works out which lines go on up from the trees of a block, given those that arrive in order of
// their starts. Where one line arrives it passes through. Where several do, those parts of them are
// `ended`, and the ancestor's own line takes their place. The onward lines are in order and don't
// overlap.
pub simd fn merge<S: Spot>(
  arriving: [Line<S>],
  block: Size,
  edit onward: Buffer<S>,
  edit ended: Buffer<S>,
) {
  onward.make_room(2 * arriving.size + 2)
  ended.make_room(2 * arriving.size + 2)
  edit passing = onward.room[..]
  edit stopping = ended.room[..]
  var passed = 0, stopped = 0

  // Lines have met without a break from `met` up to `settled`. The open line is the one that
  // reaches furthest, and it has been in that meeting since its start.
  var met: S = 0, settled: S = 0, open = Line<S> { start: 0, end: 0, tree: 0 }
  for line in arriving {
    // This keeps a line that's split and reunited from staying in pieces.
    if (line.start == open.end) & (line.tree == open.tree) {
      open.end = line.end
      continue
    }

    is_break = line.start > settled
    passing[passed] = Line { start: met, end: settled, tree: tree_at(block, met.place()) }
    passed += Int(is_break & (met < settled))
    passing[passed] = Line { start: settled, end: min(open.end, line.start), tree: open.tree }
    passed += Int(is_break & (settled < open.end))
    stopping[stopped] = Line { ..open, end: settled }
    stopped += Int(is_break & (open.start < settled))
    met = if is_break { line.start } else { met }
    open_start = if is_break { line.start } else { open.start }

    // Whichever of the two lines is shorter ends here.
    shared_end = min(open.end, line.end)
    is_longer = line.end > open.end
    shorter_start = if is_longer { open_start } else { line.start }
    shorter_tree = if is_longer { open.tree } else { line.tree }
    stopping[stopped] = Line { start: shorter_start, end: shared_end, tree: shorter_tree }
    stopped += Int(shorter_start < shared_end)
    settled = max(max(settled, line.start), shared_end)
    open = Line {
      start: if is_longer { line.start } else { open_start },
      end: max(open.end, line.end),
      tree: if is_longer { line.tree } else { open.tree },
    }
  }

  passing[passed] = Line { start: met, end: settled, tree: tree_at(block, met.place()) }
  passed += Int(met < settled)
  passing[passed] = Line { ..open, start: settled }
  onward.size = passed + Int(settled < open.end)
  stopping[stopped] = Line { ..open, end: settled }
  ended.size = stopped + Int(open.start < settled)
}

// The part of a line that came from one parent.
pub data Part<S: Spot> { line: Line<S>, parent: Int }

// Cuts the lines where the links end, and drops what no link covers. Both have to be in order and
// without overlaps. Stores the parts at the start of `parts`, and returns how many there are.
pub simd fn split<S: Spot>(lines: [Line<S>], links: [Line<S>], edit parts: List<Part<S>>) -> Size {
  if parts.size < lines.size + links.size {
    parts.grow_to(lines.size + links.size, Part {
      line: Line { start: 0, end: 0, tree: 0 },
      parent: 0,
    })
  }

  edit room = parts[..]
  var next_line = 0, next_link = 0, count = 0
  while next_line < lines.size and next_link < links.size {
    (line, link) = (lines[next_line], links[next_link])
    part = Line { ..line, start: max(line.start, link.start), end: min(line.end, link.end) }
    room[count] = Part { line: part, parent: link.tree }
    count += Int(part.start < part.end)
    next_line += Int(line.end <= link.end)
    next_link += Int(line.end >= link.end)
  }

  count
}
