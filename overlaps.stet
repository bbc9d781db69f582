// Finds where lines of descent overlap each other, and where they overlap links.
//
// Whether two lines overlap is a coin toss, so these loops store each result that they might need,
// and then count it or not, without a branch.

part proofs/overlaps

import ./lines {
  Buffer, Line, Packed, Strand, Spot, are_in_order, are_sorted, are_valid, in_one_tree, is_hop,
  is_spot, position_of, tree_of,
}

// Works out which lines go on up from the trees of a block, given those that arrive in order of
// their starts. Where one line arrives it passes through. Where several do, the ancestor's own line
// takes their place, and those parts of them are `found` as links from their descendants. The
// onward lines are in order and don't overlap.
pub simd fn merge<S: Spot>(
  arriving: [Packed<S>],
  edit onward: Buffer<Line<S>>,
  edit found: Buffer<Packed<S>>,
) {
  proved require are_valid(arriving) and are_sorted(arriving)
  claim are_onward(onward.items(), arriving)
  claim are_ended(found.items(), arriving)

  onward.make_room(2 * arriving.size + 2)
  found.make_room(2 * arriving.size + 2)
  edit passing = onward.room[..]
  edit links = found.room[..]
  var passed = 0, linked = 0

  // Lines have met without a break from `met` up to `settled`. The open line is the one that
  // reaches furthest, and it has been in that meeting since its start.
  var met: S = 0, settled: S = 0, open = Line<S> { start: 0, end: 0, hop: 0 }
  spec all = unpacked(arriving)
  spec var state = Merging<S> { met: 0, settled: 0, open: Line { start: 0, end: 0, hop: 0 } }
  proof starts_merging(arriving, state)
  for done, packed in arriving {
    invariant state.has_merged(all, done)
    invariant state.met == met and state.settled == settled and state.open == open
    invariant passed == state.onward.size
      and passed <= passing.size
      and passing[..passed] == state.onward
    invariant linked == state.ended.size
      and linked <= links.size
      and links[..linked] == reversed(state.ended)

    line = packed.line()
    prove line == all[done]

    // This keeps a line that's split and reunited from staying in pieces.
    if (line.start == open.end) & (line.hop == open.hop) {
      proof reunites(state, all, done)
      open.end = line.end
      spec state = Merging { ..state, open }
      continue
    }

    // If there's a break, what came before it is finished.
    is_break = line.start > settled
    finished: S = if is_break { settled } else { 0 }
    passing[passed] = Line { start: met, end: settled, hop: 0 }
    passed += Int(met < finished)
    links[linked] = Packed { start: open.start.after(open.hop), far: settled }
    linked += Int(open.start < finished)
    alone_until = min(open.end, line.start)
    passing[passed] = Line { start: settled, end: alone_until, hop: open.hop }
    passed += Int(settled < alone_until)
    met = if is_break { line.start } else { met }
    open.start = if is_break { line.start } else { open.start }
    settled = max(settled, line.start)
    proof {
      finishes(state, all, done)
      meets(state.finished_before(line.start), all, done)
    }

    spec state = state.finished_before(line.start)
    prove state.met == met and state.settled == settled and state.open == open
    prove passed == state.onward.size and passing[..passed] == state.onward
    prove linked == state.ended.size and links[..linked] == reversed(state.ended)

    // Whichever of the two lines is shorter ends here.
    is_longer = line.end > open.end
    shorter = either(is_longer, open, line)
    open = either(is_longer, line, open)
    links[linked] = Packed { start: shorter.start.after(shorter.hop), far: shorter.end }
    linked += Int(shorter.start < shorter.end)
    settled = max(settled, shorter.end)
    spec state = state.after_meeting(line)
  }

  passing[passed] = Line { start: met, end: settled, hop: 0 }
  passed += Int(met < settled)
  passing[passed] = Line { ..open, start: settled }
  onward.size = passed + Int(settled < open.end)
  links[linked] = Packed { start: open.start.after(open.hop), far: settled }
  found.size = linked + Int(open.start < settled)
  proof ends_merging(state, arriving)
  prove onward.items() == state.last_onward() and found.items() == reversed(state.last_ended())
}

inline fn either<S: Spot>(is_first: Bool, a: Line<S>, b: Line<S>) -> Line<S> {
  Line {
    start: if is_first { a.start } else { b.start },
    end: if is_first { a.end } else { b.end },
    hop: if is_first { a.hop } else { b.hop },
  }
}

// For proofs, the indexes of the line and the link that each part was cut from.
pub type Sources = ProofOnly<List<(Int, Int)>>

// Cuts the lines where the links end, and moves each part to the parent that it came from. What no
// link covers is dropped. Both have to be in order and without overlaps.
pub simd fn pass_up<S: Spot>(
  lines: [Line<S>],
  links: [Line<S>],
  edit parts: Buffer<Packed<S>>,
) -> Sources {
  proved require are_in_order(lines) and are_in_order(links)
  claim are_valid(parts.items()) and are_parts(parts.items(), result, lines, links)

  parts.make_room(lines.size + links.size)
  edit room = parts.room[..]
  var next_line = 0, next_link = 0, count = 0
  spec var sources: [(Int, Int)] = []
  while next_line < lines.size and next_link < links.size {
    spec sources = with_source(sources, lines, links, next_line, next_link)
    (line, link) = (lines[next_line], links[next_link])
    next_line += Int(line.end <= link.end)
    next_link += Int(line.end >= link.end)
    (start, end) = (max(line.start, link.start), min(line.end, link.end))
    room[count] = Packed { start: start.after(link.hop), far: end.after(line.hop) }
    count += Int(start < end)
  }

  proof passes_up(room[..count], sources, lines, links, next_line, next_link)
  parts.size = count
  proof_only(sources)
}

// The claims are written in these terms.

// How many lines are in a tree at a position.
pub spec fn depth<S: Spot>(arriving: [Packed<S>], tree: Int, position: Int) -> Int {
  arriving.count(line => line.strand().is_at(tree, position))
}

// Whether one of the lines is in a tree at a position, and leads to the other.
pub spec fn leads<S: Spot>(packed: [Packed<S>], tree: Int, other: Int, position: Int) -> Bool {
  any line in packed {
    line.strand().is_at(tree, position) and line.strand().other == other
  }
}

// Whether just one line goes on wherever any arrive. If several do, it's the tree's own.
pub spec fn are_onward<S: Spot>(onward: [Line<S>], arriving: [Packed<S>]) -> Bool {
  opaque

  are_in_order(onward)
    and (every line in onward {
      Strand { tree, other, start, end } = line.strand()
      every position in start..end {
        if depth(arriving, tree, position) > 1 {
          other == tree
        } else {
          leads(arriving, tree, other, position)
        }
      }
    })
    and every line in arriving {
      Strand { tree, start, end, .. } = line.strand()
      every position in start..end {
        any each in onward { each.strand().is_at(tree, position) }
      }
    }
}

// Whether the links are just the parts of the lines that meet others, turned around.
pub spec fn are_ended<S: Spot>(links: [Packed<S>], arriving: [Packed<S>]) -> Bool {
  opaque

  are_valid(links)
    and (every link in links {
      Strand { tree, other, start, end } = link.strand()
      every position in start..end {
        depth(arriving, other, position) > 1 and leads(arriving, other, tree, position)
      }
    })
    and every line in arriving {
      Strand { tree, other, start, end } = line.strand()
      every position in start..end {
        depth(arriving, tree, position) <= 1 or leads(links, other, tree, position)
      }
    }
}

// Whether there's one part for each line and link that overlap. It has the positions that they
// share, is in the link's parent, and leads to the line's descendant.
pub spec fn are_parts<S: Spot>(
  parts: [Packed<S>],
  sources: [(Int, Int)],
  lines: [Line<S>],
  links: [Line<S>],
) -> Bool {
  sources.size == parts.size
    and (every at, source in sources {
      0 <= source.0 < lines.size
        and 0 <= source.1 < links.size
        and overlap(lines[source.0].strand(), links[source.1].strand()) == parts[at].strand()
    })
    and (every j in 0..sources.size {
      every i in 0..j { sources[i] != sources[j] }
    })
    and every i, line in lines {
      every j, link in links {
        overlap(line.strand(), link.strand()) is none or sources.has((i, j))
      }
    }
}

pub spec fn overlap(line: Strand, link: Strand) -> Strand? {
  part = Strand {
    tree: link.other,
    other: line.other,
    start: max(line.start, link.start),
    end: min(line.end, link.end),
  }

  if line.tree == link.tree and part.start < part.end { part } else { none }
}
