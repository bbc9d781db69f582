// Finds where the lines of descent that reach one ancestor meet in it.

// The positions from start up to end are passed down to this tree, and no line branches off on the
// way. The tree is one that survives the collection.
pub data Line { start: Int, end: Int, tree: Int }

// Works out which lines go on up from an ancestor, given those that arrive at it in order of their
// starts. Where one line arrives it passes through, and where several do, the ancestor's own line
// takes their place. The onward lines are in order and don't overlap. Returns whether any met.
pub fn merge(arriving: [Line], ancestor: Int, edit onward: List<Line>) -> Bool {
  onward.clear()

  // The line that reaches furthest so far, less the part that's been settled.
  var open = Line { start: 0, end: 0, tree: ancestor }, has_met = false
  for line in arriving {
    add(edit onward, Line { ..open, end: min(open.end, line.start) })
    if line.start >= open.end {
      open = line
      continue
    }

    has_met = true
    shared_end = min(open.end, line.end)
    add(edit onward, Line { start: max(open.start, line.start), end: shared_end, tree: ancestor })
    open = if line.end > open.end {
      Line { ..line, start: shared_end }
    } else {
      Line { ..open, start: max(open.start, shared_end) }
    }
  }

  add(edit onward, open)
  has_met
}

// Joining neighbors keeps a line that's split and reunited from staying in pieces.
inline fn add(edit lines: List<Line>, line: Line) {
  if line.start >= line.end { return }
  if edit lines.last() is some(last) and last.end == line.start and last.tree == line.tree {
    last.end = line.end
    return
  }

  lines.push(line)
}

// Visits each part of an arriving line that ends in the ancestor, given what `merge` made of them.
// It takes a step or two for each part, however many lines overlap.
pub inline fn each_meeting(arriving: [Line], ancestor: Int, onward: [Line], visit: fn(Line)) {
  var first = 0
  for line in arriving {
    while onward[first].end <= line.start { first += 1 }
    for part in onward[first..] {
      if part.start >= line.end { break }
      if part.tree == ancestor {
        visit(Line { ..line, start: max(line.start, part.start), end: min(line.end, part.end) })
      }
    }
  }
}
