// Finds where lines of descent overlap each other, and where they overlap links.
//
// Whether two lines overlap is a coin toss, so these loops store each result that they might need,
// and then count it or not, without a branch.

import ./lines { Buffer, Line, Packed, Spot }

// Works out which lines go on up from the trees of a block, given those that arrive in order of
// their starts. Where one line arrives it passes through. Where several do, the ancestor's own line
// takes their place, and those parts of them are `found` as links from their descendants. The
// onward lines are in order and don't overlap.
pub simd fn merge<S: Spot>(
  arriving: [Packed<S>],
  edit onward: Buffer<Line<S>>,
  edit found: Buffer<Packed<S>>,
) {
  onward.make_room(2 * arriving.size + 2)
  found.make_room(2 * arriving.size + 2)
  edit passing = onward.room[..]
  edit links = found.room[..]
  var passed = 0, linked = 0

  // Lines have met without a break from `met` up to `settled`. The open line is the one that
  // reaches furthest, and it has been in that meeting since its start.
  var met: S = 0, settled: S = 0, open = Line<S> { start: 0, end: 0, hop: 0 }
  for packed in arriving {
    line = packed.line()

    // This keeps a line that's split and reunited from staying in pieces.
    if (line.start == open.end) & (line.hop == open.hop) {
      open.end = line.end
      continue
    }

    // If there's a break, what came before it is finished.
    is_break = line.start > settled
    finished: S = if is_break { settled } else { 0 }
    passing[passed] = Line { start: met, end: settled, hop: 0 }
    passed += Int(met < finished)
    links[linked] = Packed { start: open.start.after(open.hop), far: settled }
    linked += Int(open.start < finished)
    alone_until = min(open.end, line.start)
    passing[passed] = Line { start: settled, end: alone_until, hop: open.hop }
    passed += Int(settled < alone_until)
    met = if is_break { line.start } else { met }
    open.start = if is_break { line.start } else { open.start }
    settled = max(settled, line.start)

    // Whichever of the two lines is shorter ends here.
    is_longer = line.end > open.end
    shorter = either(is_longer, open, line)
    open = either(is_longer, line, open)
    links[linked] = Packed { start: shorter.start.after(shorter.hop), far: shorter.end }
    linked += Int(shorter.start < shorter.end)
    settled = max(settled, shorter.end)
  }

  passing[passed] = Line { start: met, end: settled, hop: 0 }
  passed += Int(met < settled)
  passing[passed] = Line { ..open, start: settled }
  onward.size = passed + Int(settled < open.end)
  links[linked] = Packed { start: open.start.after(open.hop), far: settled }
  found.size = linked + Int(open.start < settled)
}

inline fn either<S: Spot>(is_first: Bool, a: Line<S>, b: Line<S>) -> Line<S> {
  Line {
    start: if is_first { a.start } else { b.start },
    end: if is_first { a.end } else { b.end },
    hop: if is_first { a.hop } else { b.hop },
  }
}

// Cuts the lines where the links end, and moves each part to the parent that it came from. What no
// link covers is dropped. Both have to be in order and without overlaps.
pub simd fn pass_up<S: Spot>(lines: [Line<S>], links: [Line<S>], edit parts: Buffer<Packed<S>>) {
  parts.make_room(lines.size + links.size)
  edit room = parts.room[..]
  var next_line = 0, next_link = 0, count = 0
  while next_line < lines.size and next_link < links.size {
    (line, link) = (lines[next_line], links[next_link])
    next_line += Int(line.end <= link.end)
    next_link += Int(line.end >= link.end)
    (start, end) = (max(line.start, link.start), min(line.end, link.end))
    room[count] = Packed { start: start.after(link.hop), far: end.after(line.hop) }
    count += Int(start < end)
  }

  parts.size = count
}
