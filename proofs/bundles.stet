// Why a bundle stands for the trees that its lines came from.

part of bundles

spec fn members_of<S: Spot>(members: [S], bounds: [Int], index: Int) -> [S] {
  if 0 <= index < bounds.size - 1 and 0 <= bounds[index] <= bounds[index + 1] <= members.size {
    members[bounds[index]..bounds[index + 1]]
  } else {
    []
  }
}

// Whether the members are in order, and are all older than their bundle.
spec fn are_members<S: Spot>(members: [S], bundle: Int) -> Bool {
  (every member in members { is_spot(member) and tree_of(member) < bundle })
    and every j in 0..members.size {
      every i in 0..j { position_of(members[i]) < position_of(members[j]) }
    }
}

proof fn leads_to_member<S: Spot>(bundles: Bundles<S>, bundle: Int, at: Int, position: Int) {
  spec members = members_of(bundles.members, bundles.bounds, bundle - bundles.first)

  require bundles.first <= bundle < bundles.next(), 0 <= at <= members.size
  require at == 0 or position_of(members[at - 1]) <= position
  require at == members.size or position < position_of(members[at])

  claim bundles.origin(bundle, position)
    == if at == members.size { -1 } else { bundles.origin(tree_of(members[at]), position) }
}

// Tying.

spec fn touch<S: Spot>(run: [Line<S>]) -> Bool {
  every at in 1..run.size { run[at].start == run[at - 1].end }
}

spec fn ends_of<S: Spot>(run: [Line<S>]) -> [S] { run.map(line => line.end.after(line.hop)) }

// Whether one line has the positions of a run, and stands for the same trees.
spec fn Bundles.stands_for(self, tied: Line<S>, run: [Line<S>]) -> Bool {
  run.size > 0
    and tied.is_valid()
    and tied.start == run[0].start
    and tied.end == run[run.size - 1].end
    and tied.strand().other < @next()
    and every line in run {
      every position in line.strand().start..line.strand().end {
        @origin(tied.strand().other, position) == @origin(line.strand().other, position)
      }
    }
}

proof fn stays_in_one_tree<S: Spot>(run: [Line<S>], count: Int) {
  require are_in_order(run), touch(run), 0 < count <= run.size
  decreases count

  spec whole = Line { ..run[0], end: run[count - 1].end }
  claim whole.is_valid()
  claim every line in run[..count] {
    line.strand().tree == whole.strand().tree
      and whole.strand().start <= line.strand().start < line.strand().end <= whole.strand().end
  }

  claim every position in whole.strand().start..whole.strand().end {
    any line in run { line.strand().is_at(whole.strand().tree, position) }
  }

  if count > 1 { stays_in_one_tree(run, count - 1) }
}

proof fn reunites<S: Spot>(bundles: Bundles<S>, run: [Line<S>], whole: Line<S>) {
  require run.size > 0, are_in_order(run), touch(run), bundles.knows(run)
  require whole == Line { ..run[0], end: run[run.size - 1].end },
    every line in run { line.hop == whole.hop }
  claim bundles.stands_for(whole, run)

  stays_in_one_tree(run, run.size)
  prove every line in run { line.strand().other == whole.strand().other } by {
    lines.hops_alike(line.start, whole.start, whole.hop)
  }
}

proof fn lists_members<S: Spot>(run: [Line<S>], bundle: Int) {
  spec members = ends_of(run)

  require run.size > 0,
    are_in_order(run),
    touch(run),
    every line in run { line.strand().other < bundle }

  claim every at, line in run {
    is_spot(members[at])
      and tree_of(members[at]) == line.strand().other
      and position_of(members[at]) == line.strand().end
  } by {
    lines.hops_alike(line.start, line.end, line.hop)
  }

  claim are_members(members, bundle) by {
    stays_in_one_tree(run, run.size)
    prove every j in 0..run.size {
      every i in 0..j { run[i].strand().end < run[j].strand().end }
    } by {
      lines.spots_are_in_order(run[i].end, run[j].end)
    }
  }
}

spec fn Bundles.has_those_of(self, before: Bundles<S>) -> Bool {
  @first == before.first
    and @bounds.size >= before.bounds.size
    and every index in 0..before.bounds.size - 1 {
      members_of(@members, @bounds, index) == members_of(before.members, before.bounds, index)
    }
}

proof fn keeps_origin<S: Spot>(bundles: Bundles<S>, before: Bundles<S>, tree: Int, position: Int) {
  require bundles.has_those_of(before), 0 <= tree < before.next()
  decreases tree
  claim bundles.origin(tree, position) == before.origin(tree, position)

  if tree < before.first { return }
  members = members_of(before.members, before.bounds, tree - before.first)
  at = members.find_where(each => position < position_of(each)) else members.size
  if at < members.size {
    keeps_origin(bundles, before, tree_of(members[at]), position)
  }
}

proof fn adds_bundle<S: Spot>(
  bundles: Bundles<S>,
  before: Bundles<S>,
  run: [Line<S>],
  tied: Line<S>,
) {
  spec bundle = before.next()
  spec members = members_of(bundles.members, bundles.bounds, bundle - bundles.first)

  require run.size > 0, are_in_order(run), touch(run), before.knows(run), bundle <= S.last_tree()
  require bundles.has_those_of(before), bundles.next() == bundle + 1
  require members == ends_of(run)
    or before.stand_alike(
      members,
      ends_of(run),
      run[0].strand().start,
      run[run.size - 1].strand().end,
    )
  require tied == Line {
    start: run[0].start,
    end: run[run.size - 1].end,
    hop: run[0].start.hop_to_tree_of(S.at(bundle, 0)),
  }

  claim bundles.extends(before) and bundles.stands_for(tied, run)

  prove every tree in 0..bundle {
    every position: Int {
      bundles.origin(tree, position) == before.origin(tree, position)
    }
  } by {
    keeps_origin(bundles, before, tree, position)
  }

  stays_in_one_tree(run, run.size)
  lists_members(run, bundle)
  lines.makes_spot<S>(bundle, 0)
  lines.hops_between(tied.start, S.at(bundle, 0))
  prove every at, line in run {
    every position in line.strand().start..line.strand().end {
      bundles.origin(bundle, position) == bundles.origin(line.strand().other, position)
    }
  } by {
    picks_member(before, ends_of(run), at, position)
    opens_bundle(bundles, bundle, position)
    prove bundles.origin_among(members, position) == before.origin_among(members, position)
  }
}

// Whether these lines stand for the first few of all.
spec fn Bundles.has_tied(self, tied: [Line<S>], all: [Line<S>], count: Int) -> Bool {
  0 <= count <= all.size
    and are_in_order(tied)
    and @knows(tied)
    and (every line in tied { count > 0 and line.end <= all[count - 1].end })
    and @flows_within(tied, all)
    and @flows_within(all[..count], tied)
}

proof fn ties_next<S: Spot>(
  bundles: Bundles<S>,
  before: Bundles<S>,
  tied: [Line<S>],
  line: Line<S>,
  all: [Line<S>],
  from: Int,
  to: Int,
) {
  require 0 <= from < to <= all.size, are_in_order(all), before.knows(all), touch(all[from..to])
  require before.has_tied(tied, all, from),
    bundles.extends(before),
    bundles.stands_for(line, all[from..to])
  claim bundles.has_tied(tied + [line], all, to)

  run = all[from..to]
  keeps_flow(bundles, before, tied, all)
  keeps_flow(bundles, before, all[..from], tied)
  stays_in_one_tree(run, run.size)
  prove bundles.flows_within([line], all)
  prove bundles.flows_within(run, [line])
  prove bundles.flows_within(tied + [line], all)
  prove all[..to] == all[..from] + run
  prove bundles.flows_within(all[..to], tied + [line])
}

pub proof fn keeps_flow<S: Spot>(
  bundles: Bundles<S>,
  before: Bundles<S>,
  a: [Line<S>],
  b: [Line<S>],
) {
  require bundles.extends(before), before.knows(a), before.knows(b), before.flows_within(a, b)
  claim bundles.flows_within(a, b)
}

// Flattening.

// Where the last member ends.
spec fn reach_of<S: Spot>(members: [S]) -> Int {
  if members.size == 0 { 0 } else { position_of(members[members.size - 1]) }
}

// The real tree that a bundle with these members would stand for at a position.
spec fn Bundles.origin_among(self, members: [S], position: Int) -> Int {
  opaque

  at = members.find_where(each => position < position_of(each)) else return -1
  @origin(tree_of(members[at]), position)
}

spec fn Bundles.stand_alike(self, members: [S], others: [S], start: Int, end: Int) -> Bool {
  every position in start..end {
    @origin_among(members, position) == @origin_among(others, position)
  }
}

// Whether `flat` is as it was before, and then goes on as the members do from start up to end.
spec fn Bundles.has_added(
  self,
  flat: [S],
  before: [S],
  members: [S],
  start: Int,
  end: Int,
) -> Bool {
  are_members(flat, @next())
    and flat.size > 0
    and reach_of(flat) == end
    and @stand_alike(flat, before, 0, reach_of(before))
    and @stand_alike(flat, members, start, end)
}

proof fn opens_bundle<S: Spot>(bundles: Bundles<S>, bundle: Int, position: Int) {
  require bundle >= bundles.first
  claim bundles.origin(bundle, position) == bundles.origin_among(
    members_of(bundles.members, bundles.bounds, bundle - bundles.first),
    position,
  )
}

proof fn picks_member<S: Spot>(bundles: Bundles<S>, members: [S], at: Int, position: Int) {
  require are_members(members, bundles.next()), 0 <= at < members.size
  require at == 0 or position_of(members[at - 1]) <= position, position < position_of(members[at])
  claim bundles.origin_among(members, position) == bundles.origin(tree_of(members[at]), position)
}

proof fn adds_member<S: Spot>(
  bundles: Bundles<S>,
  flat: [S],
  before: [S],
  tree: Int,
  start: Int,
  end: Int,
) {
  spec member = S.at(tree, end)

  require are_members(before, bundles.next()), before.size == 0 or reach_of(before) == start
  require lines.fits<S>(tree, end), tree < bundles.next(), 0 <= start < end
  require flat == before + [member]
    or (before.size > 0
      and tree_of(before[before.size - 1]) == tree
      and flat == before[..before.size - 1] + [member])

  claim are_members(flat, bundles.next()) and reach_of(flat) == end
  claim bundles.stand_alike(flat, before, 0, reach_of(before))
  claim every position in start..end {
    bundles.origin_among(flat, position) == bundles.origin(tree, position)
  }

  lines.makes_spot<S>(tree, end)
}

proof fn flattens_next<S: Spot>(
  bundles: Bundles<S>,
  flat: [S],
  before: [S],
  first: [S],
  members: [S],
  at: Int,
  start: Int,
  from: Int,
  stop: Int,
) {
  require are_members(members, bundles.next()), 0 <= at < members.size
  require at == 0 or position_of(members[at - 1]) <= from,
    0 <= start <= from < stop <= position_of(members[at])
  require first.size == 0 or reach_of(first) == start
  require if from == start {
    before == first
  } else {
    bundles.has_added(before, first, members, start, from)
  }

  require are_members(flat, bundles.next()),
    flat.size > 0,
    reach_of(flat) == stop,
    bundles.stand_alike(flat, before, 0, reach_of(before))

  spec tree = tree_of(members[at])

  require (every position in from..stop {
    bundles.origin_among(flat, position) == bundles.origin(tree, position)
  })
    or (tree >= bundles.first
      and bundles.stand_alike(
        flat,
        members_of(bundles.members, bundles.bounds, tree - bundles.first),
        from,
        stop,
      ))

  claim bundles.has_added(flat, first, members, start, stop)

  prove bundles.stand_alike(flat, members, from, stop) by {
    prove every position in from..stop {
      bundles.origin_among(flat, position) == bundles.origin_among(members, position)
    }
  }
}

// Opening.

// Whether these are the pieces of a link, up to a position.
spec fn Bundles.are_pieces(self, pieces: [Packed<S>], link: Strand, reach: Int) -> Bool {
  link.start <= reach <= link.end
    and (every piece in pieces {
      piece.is_valid()
        and piece.strand().other == link.other
        and every position in piece.strand().start..piece.strand().end {
          link.has(position)
            and @origin(piece.strand().tree, position) == @origin(link.tree, position)
        }
    })
    and every position in link.start..reach {
      any piece in pieces { piece.strand().has(position) }
    }
}

proof fn cuts_piece<S: Spot>(
  bundles: Bundles<S>,
  pieces: [Packed<S>],
  link: Packed<S>,
  at: Int,
  start: Int,
  stop: Int,
) {
  spec bundle = tree_of(link.start)
  spec members = members_of(bundles.members, bundles.bounds, bundle - bundles.first)

  require link.is_valid(), 0 <= at < members.size, bundles.are_pieces(pieces, link.strand(), start)
  require at == 0 or position_of(members[at - 1]) <= start
  require start < stop <= min(link.strand().end, position_of(members[at]))

  spec piece = Packed {
    start: S.at(tree_of(members[at]), start),
    far: S.at(tree_of(link.far), stop),
  }

  claim bundles.are_pieces(pieces + [piece], link.strand(), stop)

  lines.makes_spot<S>(tree_of(members[at]), start)
  lines.makes_spot<S>(tree_of(link.far), stop)
  prove every position in start..stop {
    bundles.origin(bundle, position) == bundles.origin(tree_of(members[at]), position)
  }
}

proof fn opens_link<S: Spot>(
  bundles: Bundles<S>,
  pieces: [Packed<S>],
  link: Packed<S>,
  reach: Int,
) {
  spec bundle = tree_of(link.start)
  spec members = members_of(bundles.members, bundles.bounds, bundle - bundles.first)

  require bundles.first <= bundle < bundles.next(), bundles.are_pieces(pieces, link.strand(), reach)
  require reach == link.strand().end
    or members.size == 0
    or position_of(members[members.size - 1]) <= reach

  claim bundles.opens_to([link], pieces)
}

proof fn opens_next<S: Spot>(
  bundles: Bundles<S>,
  links: [Packed<S>],
  opened: [Packed<S>],
  link: Packed<S>,
  pieces: [Packed<S>],
) {
  require bundles.opens_to(links, opened), bundles.opens_to([link], pieces)
  claim bundles.opens_to(links + [link], opened + pieces)
}
