// Why merging and passing up lose no position of a line, and make none up.

part of overlaps

spec fn cut<S: Spot>(line: Line<S>, link: Line<S>) -> Packed<S> {
  Packed {
    start: max(line.start, link.start).after(link.hop),
    far: min(line.end, link.end).after(line.hop),
  }
}

spec fn cross<S: Spot>(line: Line<S>, link: Line<S>) -> Bool {
  max(line.start, link.start) < min(line.end, link.end)
}

proof fn cuts<S: Spot>(line: Line<S>, link: Line<S>) {
  require line.is_valid(), link.is_valid()
  claim if cross(line, link) {
    cut(line, link).is_valid() and overlap(line.strand(), link.strand()) == cut(line, link).strand()
  } else {
    overlap(line.strand(), link.strand()) is none
  }

  lines.spots_are_in_order(line.start, link.start)
  lines.spots_are_in_order(line.start, link.end)
  lines.spots_are_in_order(link.start, line.end)
  lines.spots_are_in_order(line.end, link.end)
  lines.spots_are_in_order(line.start, line.end)
  lines.spots_are_in_order(link.start, link.end)
  if cross(line, link) {
    lines.hops_alike(link.start, max(line.start, link.start), link.hop)
    lines.hops_alike(line.start, min(line.end, link.end), line.hop)
  }
}

// Whether these are the pairs of a line and a link that overlap, of those that have been passed.
spec fn are_sources<S: Spot>(
  sources: [(Int, Int)],
  onward: [Line<S>],
  links: [Line<S>],
  next_line: Int,
  next_link: Int,
) -> Bool {
  (every source in sources {
    0 <= source.0 < onward.size
      and 0 <= source.1 < links.size
      and (source.0 < next_line or source.1 < next_link)
      and cross(onward[source.0], links[source.1])
  })
    and (every j in 0..sources.size {
      every i in 0..j { sources[i] != sources[j] }
    })
    and every i, line in onward {
      every j, link in links {
        if (i < next_line or j < next_link) and cross(line, link) { sources.has((i, j)) }
      }
    }
}

spec fn with_source<S: Spot>(
  sources: [(Int, Int)],
  onward: [Line<S>],
  links: [Line<S>],
  i: Int,
  j: Int,
) -> [(Int, Int)] {
  require 0 <= i < onward.size, 0 <= j < links.size

  if cross(onward[i], links[j]) { sources + [(i, j)] } else { sources }
}

proof fn passes_up<S: Spot>(
  parts: [Packed<S>],
  sources: [(Int, Int)],
  onward: [Line<S>],
  links: [Line<S>],
  i: Int,
  j: Int,
) {
  require are_in_order(onward), are_in_order(links), are_sources(sources, onward, links, i, j)
  require i >= onward.size or j >= links.size, parts.size == sources.size
  require every at, source in sources { parts[at] == cut(onward[source.0], links[source.1]) }
  claim are_valid(parts) and are_parts(parts, sources, onward, links)

  prove every at, source in sources {
    parts[at].is_valid()
      and overlap(onward[source.0].strand(), links[source.1].strand()) == parts[at].strand()
  } by {
    cuts(onward[source.0], links[source.1])
  }
}

// The merge is proved in terms of spots and hops, and then of what those mean.

spec fn unpacked<S: Spot>(packed: [Packed<S>]) -> [Line<S>] { packed.map(each => each.line()) }

spec fn turned<S: Spot>(line: Line<S>) -> Packed<S> {
  Packed { start: line.start.after(line.hop), far: line.end }
}

spec fn reversed<S: Spot>(ended: [Line<S>]) -> [Packed<S>] { ended.map(line => turned(line)) }

// How many of the first few lines have a spot.
spec fn height<S: Spot>(all: [Line<S>], count: Int, spot: S) -> Int {
  opaque

  claim result >= 0

  if 0 < count <= all.size {
    height(all, count - 1, spot) + Int(all[count - 1].start <= spot < all[count - 1].end)
  } else {
    0
  }
}

spec fn has<S: Spot>(all: [Line<S>], spot: S, hop: S) -> Bool {
  any line in all { line.start <= spot < line.end and line.hop == hop }
}

spec fn are_arriving<S: Spot>(all: [Line<S>]) -> Bool {
  (every line in all { line.is_valid() }) and every j in 0..all.size {
    every i in 0..j { all[i].start <= all[j].start }
  }
}

// Later lines only add to the height, and not before the first of them starts.
proof fn later_heights<S: Spot>(all: [Line<S>], done: Int) {
  require 0 <= done <= all.size, are_arriving(all)
  decreases all.size - done
  claim every spot: S { height(all, done, spot) <= height(all, all.size, spot) }
  claim every spot: S {
    (done < all.size and spot >= all[done].start)
      or height(all, done, spot) == height(all, all.size, spot)
  }

  if done < all.size { later_heights(all, done + 1) }
}

spec data Merging<S: Spot> {
  met: S,
  settled: S,
  open: Line<S>,
  onward: List<Line<S>> = [],
  ended: List<Line<S>> = [],
}

spec fn plus<S: Spot>(found: [Line<S>], start: S, end: S, hop: S) -> [Line<S>] {
  if start < end { found + [Line { start, end, hop }] } else { found }
}

spec fn Merging.finished_before(self, start: S) -> Merging<S> {
  if start <= @settled { return self }
  Merging {
    met: start,
    settled: start,
    open: Line { ..@open, start },
    onward: plus(plus(@onward, @met, @settled, 0), @settled, min(@open.end, start), @open.hop),
    ended: @last_ended(),
  }
}

spec fn Merging.after_meeting(self, line: Line<S>) -> Merging<S> {
  (shorter, longer) = if line.end > @open.end { (@open, line) } else { (line, @open) }
  Merging {
    ..self,
    settled: max(@settled, shorter.end),
    open: longer,
    ended: plus(@ended, shorter.start, shorter.end, shorter.hop),
  }
}

spec fn Merging.last_onward(self) -> [Line<S>] {
  plus(plus(@onward, @met, @settled, 0), @settled, @open.end, @open.hop)
}

spec fn Merging.last_ended(self) -> [Line<S>] { plus(@ended, @open.start, @settled, @open.hop) }

spec fn Merging.has_merged(self, all: [Line<S>], done: Int) -> Bool {
  opaque

  @is_right(all, done) and @settled <= @open.end and (done == all.size or @met <= all[done].start)
}

// The open line may be over here, if the next one starts after it.
spec fn Merging.is_right(self, all: [Line<S>], done: Int) -> Bool {
  0 <= done <= all.size
    and are_arriving(all)
    and @met <= @open.start <= @settled
    and is_hop(@open.hop)
    and (if @settled <= @open.end { in_one_tree(@met, @open.end) } else { @met == @settled })
    and has_heights(all, done, @met, @settled, @open.end)
    and is_inside(all, @open)
    and passes(all, @onward, @met)
    and are_in_meetings(all, @ended)
    and are_accounted_for(all, done, @ended, @open, @met)
}

spec fn has_heights<S: Spot>(all: [Line<S>], done: Int, met: S, settled: S, end: S) -> Bool {
  every spot: S {
    if met <= spot {
      if spot < settled {
        height(all, done, spot) > 1
      } else {
        height(all, done, spot) == Int(spot < end)
      }
    }
  }
}

spec fn is_inside<S: Spot>(all: [Line<S>], part: Line<S>) -> Bool {
  every spot: S {
    if part.start <= spot < part.end { has(all, spot, part.hop) }
  }
}

// Whether these are the right onward lines, up to a limit.
spec fn passes<S: Spot>(all: [Line<S>], onward: [Line<S>], limit: S) -> Bool {
  opaque

  are_in_order(onward)
    and (every line in onward { line.end <= limit and goes_on(all, line) })
    and every spot: S {
      if spot < limit and height(all, all.size, spot) > 0 {
        any line in onward { line.start <= spot < line.end }
      }
    }
}

spec fn goes_on<S: Spot>(all: [Line<S>], line: Line<S>) -> Bool {
  every spot: S {
    if line.start <= spot < line.end {
      if height(all, all.size, spot) > 1 { line.hop == 0 } else { has(all, spot, line.hop) }
    }
  }
}

spec fn are_in_meetings<S: Spot>(all: [Line<S>], ended: [Line<S>]) -> Bool {
  opaque

  every line in ended { line.is_valid() and is_in_meeting(all, line) }
}

spec fn is_in_meeting<S: Spot>(all: [Line<S>], line: Line<S>) -> Bool {
  every spot: S {
    if line.start <= spot < line.end {
      height(all, all.size, spot) > 1 and has(all, spot, line.hop)
    }
  }
}

// Whether each spot of the lines so far has ended, or is in the open line, or met nothing.
spec fn are_accounted_for<S: Spot>(
  all: [Line<S>],
  done: Int,
  ended: [Line<S>],
  open: Line<S>,
  met: S,
) -> Bool {
  every at in 0..min(done, all.size) {
    every spot: S {
      if all[at].start <= spot < all[at].end {
        has(ended, spot, all[at].hop)
          or (all[at].hop == open.hop and open.start <= spot < open.end)
          or (spot < met and height(all, all.size, spot) <= 1)
      }
    }
  }
}

proof fn passes_more<S: Spot>(
  all: [Line<S>],
  onward: [Line<S>],
  start: S,
  end: S,
  hop: S,
  limit: S,
) {
  require passes(all, onward, start), start <= limit, end <= limit, is_hop(hop)
  require start >= end or (in_one_tree(start, end) and goes_on(all, Line { start, end, hop }))
  require every spot: S {
    if max(start, end) <= spot < limit { height(all, all.size, spot) == 0 }
  }

  claim passes(all, plus(onward, start, end, hop), limit)
}

proof fn ends_more<S: Spot>(all: [Line<S>], ended: [Line<S>], start: S, end: S, hop: S) {
  require are_in_meetings(all, ended), is_hop(hop)
  require start >= end or (in_one_tree(start, end) and is_in_meeting(all, Line { start, end, hop }))
  claim are_in_meetings(all, plus(ended, start, end, hop))
  claim every spot: S {
    if start <= spot < end { has(plus(ended, start, end, hop), spot, hop) }
  }

  claim every spot: S {
    every line in all {
      if has(ended, spot, line.hop) { has(plus(ended, start, end, hop), spot, line.hop) }
    }
  }
}

proof fn starts_merging<S: Spot>(arriving: [Packed<S>], state: Merging<S>) {
  spec all = unpacked(arriving)

  require are_valid(arriving), are_sorted(arriving)
  require state == Merging<S> { met: 0, settled: 0, open: Line { start: 0, end: 0, hop: 0 } }

  claim state.has_merged(all, 0)

  prove every spot: S { height(all, 0, spot) == 0 }
  later_heights(all, 0)
}

proof fn reunites<S: Spot>(state: Merging<S>, all: [Line<S>], done: Int) {
  require 0 <= done < all.size, state.has_merged(all, done)
  require all[done].start == state.open.end, all[done].hop == state.open.hop

  spec next = Merging { ..state, open: Line { ..state.open, end: all[done].end } }
  claim next.has_merged(all, done + 1)
}

// Whether a state is ready for the next line to meet the open one.
spec fn Merging.awaits(self, all: [Line<S>], done: Int) -> Bool {
  opaque

  0 <= done < all.size and @is_right(all, done) and @met <= all[done].start <= @settled
}

proof fn finishes<S: Spot>(state: Merging<S>, all: [Line<S>], done: Int) {
  require 0 <= done < all.size, state.has_merged(all, done)

  spec next = state.finished_before(all[done].start)
  claim next.awaits(all, done)

  unfold state.has_merged(all, done)
  unfold next.awaits(all, done)
  Merging { met, settled, open, onward, ended } = state
  start = all[done].start
  if start <= settled { return }
  later_heights(all, done)
  lines.lies_between(met, settled, open.end)
  lines.lies_between(met, open.start, open.end)
  lines.lies_between(met, min(open.end, start), open.end)
  passes_more(all, onward, met, settled, 0, settled)
  passes_more(all, plus(onward, met, settled, 0), settled, min(open.end, start), open.hop, start)
}

proof fn meets<S: Spot>(state: Merging<S>, all: [Line<S>], done: Int) {
  require 0 <= done < all.size, state.awaits(all, done)

  spec next = state.after_meeting(all[done])
  claim next.has_merged(all, done + 1)

  Merging { met, settled, open, ended, .. } = state
  line = all[done]
  later_heights(all, done + 1)

  prove has_heights(all, done + 1, met, next.settled, next.open.end)
  if line.end > open.end {
    ends_more(all, ended, open.start, open.end, open.hop)
  } else {
    ends_more(all, ended, line.start, line.end, line.hop)
  }
}

proof fn ends_merging<S: Spot>(state: Merging<S>, arriving: [Packed<S>]) {
  spec all = unpacked(arriving)

  require are_valid(arriving), state.has_merged(all, all.size)

  claim are_onward(state.last_onward(), arriving)
    and are_ended(reversed(state.last_ended()), arriving)

  Merging { met, settled, open, onward, ended } = state
  lines.lies_between(met, settled, open.end)
  lines.lies_between(met, open.start, open.end)
  means_onward(arriving, state.last_onward(), open.end)
  means_ended(arriving, state.last_ended())
}

// The spot at a position of a line.
spec fn spot_in<S: Spot>(line: Line<S>, position: Int) -> S {
  opaque

  require line.is_valid(), line.strand().has(position)
  claim is_spot(result)
    and tree_of(result) == tree_of(line.start)
    and position_of(result) == position
  claim line.start <= result < line.end

  spot = S.at(tree_of(line.start), position)
  lines.makes_spot<S>(tree_of(line.start), position)
  lines.spots_are_in_order(line.start, spot)
  lines.spots_are_in_order(spot, line.end)
  spot
}

proof fn has_spot<S: Spot>(line: Line<S>, spot: S) {
  require line.is_valid(), is_spot(spot)
  claim (line.start <= spot < line.end) == line.strand().is_at(tree_of(spot), position_of(spot))
  claim if line.start <= spot < line.end { line.strand().other == tree_of(spot.after(line.hop)) }
}

proof fn means_height<S: Spot>(arriving: [Packed<S>], count: Int, spot: S) {
  require are_valid(arriving), is_spot(spot), 0 <= count <= arriving.size
  decreases count
  claim height(unpacked(arriving), count, spot)
    == depth(arriving[..count], tree_of(spot), position_of(spot))

  if count > 0 {
    means_height(arriving, count - 1, spot)
    has_spot(arriving[count - 1].line(), spot)
  }
}

proof fn means_arrival<S: Spot>(arriving: [Packed<S>], spot: S, hop: S) {
  spec all = unpacked(arriving)

  require are_valid(arriving), is_spot(spot)

  claim height(all, all.size, spot) == depth(arriving, tree_of(spot), position_of(spot))
  claim if has(all, spot, hop) {
    leads(arriving, tree_of(spot), tree_of(spot.after(hop)), position_of(spot))
  }

  means_height(arriving, arriving.size, spot)
  if all.find_where(line => line.start <= spot < line.end and line.hop == hop) is some(at) {
    has_spot(arriving[at].line(), spot)
  }
}

proof fn means_onward<S: Spot>(arriving: [Packed<S>], onward: [Line<S>], limit: S) {
  spec all = unpacked(arriving)

  require are_valid(arriving), passes(all, onward, limit)
  require every spot: S { spot < limit or height(all, all.size, spot) == 0 }

  claim are_onward(onward, arriving)

  prove every line in onward {
    every position in line.strand().start..line.strand().end {
      if depth(arriving, line.strand().tree, position) > 1 {
        line.strand().other == line.strand().tree
      } else {
        leads(arriving, line.strand().tree, line.strand().other, position)
      }
    }
  } by {
    spot = spot_in(line, position)
    has_spot(line, spot)
    lines.hops(spot, line.hop)
    means_arrival(arriving, spot, line.hop)
  }

  prove every line in arriving {
    every position in line.strand().start..line.strand().end {
      any each in onward { each.strand().is_at(line.strand().tree, position) }
    }
  } by {
    spot = spot_in(line.line(), position)
    means_arrival(arriving, spot, 0)
    prove height(all, all.size, spot) > 0
    if onward.first_where(other => other.start <= spot < other.end) is some(found) {
      has_spot(found, spot)
    }
  }
}

proof fn turns<S: Spot>(line: Line<S>) {
  require line.is_valid()

  spec strand = line.strand()
  claim turned(line).is_valid()
    and turned(line).strand() == Strand { ..strand, tree: strand.other, other: strand.tree }
}

proof fn means_ended<S: Spot>(arriving: [Packed<S>], ended: [Line<S>]) {
  spec all = unpacked(arriving)

  require are_valid(arriving), are_in_meetings(all, ended)
  require every line in all {
    every spot: S {
      if line.start <= spot < line.end and height(all, all.size, spot) > 1 {
        has(ended, spot, line.hop)
      }
    }
  }

  claim are_ended(reversed(ended), arriving)

  links = reversed(ended)
  prove every at, link in links { link.is_valid() } by { turns(ended[at]) }
  prove every at, link in links {
    every position in link.strand().start..link.strand().end {
      depth(arriving, link.strand().other, position) > 1
        and leads(arriving, link.strand().other, link.strand().tree, position)
    }
  } by {
    spot = spot_in(ended[at], position)
    means_arrival(arriving, spot, ended[at].hop)
  }

  prove every at, line in arriving {
    every position in line.strand().start..line.strand().end {
      depth(arriving, line.strand().tree, position) <= 1
        or leads(links, line.strand().other, line.strand().tree, position)
    }
  } by {
    spot = spot_in(all[at], position)
    has_spot(all[at], spot)
    means_arrival(arriving, spot, 0)
    if ended.find_where(each => each.start <= spot < each.end and each.hop == all[at].hop)
        is some(index) {
      has_spot(ended[index], spot)
      turns(ended[index])
    }
  }
}
