// Lets lines that touch each other travel as one.
//
// Far back in time, lines pass through many ancestors for each one where they meet, and most are
// side by side with others. Until a line meets another, it doesn't matter where it came from. So a
// run of them is replaced by a line from a made-up tree, called a bundle, and only the parts of
// that line that end are traced back to the real trees.
//
// A bundle may hold parts of older ones, and tracing takes a step for each level. In a small
// population, the same few lines are cut and brought together in every generation, and to tie them
// each time would cost far more than it saves. So the deeper a bundle, the more lines it must tie.
// That alone would leave ever more lines loose, so `enough_lines` are always tied. To keep those
// bundles from getting ever deeper, one that's past a certain depth is flattened: it takes the
// members of those that it would have held.

part proofs/bundles

import ./lines {
  Buffer, Line, Packed, Spot, Strand, are_in_order, are_valid, in_one_tree, is_spot, position_of,
  tree_of,
}

// A bundle may be this many levels deep for each line that it saves.
const levels_per_line = 32

// A bundle with more levels than this holds only bundles that are of a larger class than itself.
// There's a class for each power of two of their members, so none is much deeper.
const most_levels = 128

// A run of this many lines, which is five, is tied however deep its bundle would be. It saves
// enough for `most_levels`, and a bundle that would be deeper is flattened.
const enough_lines = most_levels / levels_per_line + 1

pub type Bundles<S: Spot> {
  // Bundles are numbered from here on, after the real trees.
  pub readonly first: Size,
  // Where each line of a bundle ends, in the tree or older bundle that it came from. Those of the
  // nth are from bounds[n] up to bounds[n + 1], and each starts where the one before it ends.
  members: List<S> = [],
  bounds: List<Int> = [0],
  // How many levels of bundles each one has, counting itself.
  depths: List<u32> = [],
}
  claim @bounds.last() == @members.size and every bound in @bounds { 0 <= bound <= @members.size }
  claim every index in 0..@bounds.size - 1 {
    are_members(members_of(@members, @bounds, index), @first + index)
  }

pub fn Bundles.new(tree_count: Size) -> Bundles<S> {
  claim result.first == tree_count and result.next() == tree_count

  Bundles { first: tree_count }
}

// Replaces each run of touching lines with one line, if that's worth it. They have to be in order
// and without overlaps.
pub simd fn Bundles.tie(edit self, edit onward: Buffer<Line<S>>) {
  proved require are_in_order(onward.items()) and @knows(onward.items())
  claim are_in_order(onward.items()) and @knows(onward.items()) and @extends(old self)
  claim @flow_alike(onward.items(), (old onward).items())

  // If there are no numbers left for bundles, the lines can go on as they are.
  if onward.size > S.last_tree() - @first - @bounds.size { return }

  spec all = onward.items()
  edit lines = onward.room[..onward.size]
  var next = 0, count = 0, loose_until = 0
  while next < lines.size {
    invariant 0 <= count <= next <= lines.size and lines[next..] == all[next..]
    invariant @extends(old self) and @next() <= (old self).next() + count
    invariant @has_tied(lines[..count], all, next)

    from = next
    next += 1
    while from >= loose_until and next < lines.size and lines[next].start == lines[next - 1].end {
      invariant from < next <= lines.size and touch(all[from..next])

      next += 1
    }

    // If the bundle would be too deep, the whole run goes on a line at a time.
    if next > from + 1 and @is_too_deep(lines[from..next]) {
      (loose_until, next) = (next, from + 1)
    }

    spec before = self
    spec done = lines[..count]
    prove lines[from..next] == all[from..next]
    line = if next == from + 1 { lines[from] } else { @tie_run(lines[from..next]) }
    proof ties_next(self, before, done, line, all, from, next)
    lines[count] = line
    count += 1
  }

  onward.size = count
}

inline fn Bundles.is_too_deep(self, run: [Line<S>]) -> Bool {
  run.size < enough_lines and @depth_of(run, member_for) > levels_per_line * (run.size - 1)
}

// What a bundle stores for one of its lines.
inline fn member_for<S: Spot>(line: Line<S>) -> S { line.end.after(line.hop) }

// How many levels a bundle would have, with a member for each of these.
inline fn Bundles.depth_of<S: Spot, T>(self, all: [T], member_of: pure fn(T) -> S) -> u32 {
  var deepest: u32 = 0
  for each in all { deepest = max(deepest, @depth_at(member_of(each))) }
  deepest + 1
}

inline fn Bundles.depth_at(self, member: S) -> u32 {
  if member.tree() >= @first { @depths[member.tree() - @first] } else { 0 }
}

fn Bundles.tie_run(edit self, run: [Line<S>]) -> Line<S> {
  proved require run.size > 0 and are_in_order(run) and touch(run) and @knows(run)
  proved require @next() <= S.last_tree()
  claim @extends(old self) and @next() <= (old self).next() + 1 and @stands_for(result, run)

  whole = Line { ..run[0], end: run[run.size - 1].end }

  // A line that was split and is now reunited needs no bundle.
  if run.all(line => line.hop == whole.hop) {
    proof reunites(self, run, whole)
    return whole
  }

  bundle = @first + @bounds.size - 1
  proof lists_members(run, bundle)
  var members = run.map(member_for)
  if @depth_of(members, member => member) > most_levels {
    members = @flattened(members, whole.start.position())
  }

  @add(members)
  tied = Line { ..whole, hop: whole.start.hop_to_tree_of(S.at(bundle, 0)) }
  proof adds_bundle(self, old self, run, tied)
  tied
}

inline fn Bundles.add(edit self, members: [S]) {
  proved require are_members(members, @next())
  claim @has_those_of(old self) and @next() == (old self).next() + 1
  claim members_of(@members, @bounds, @bounds.size - 2) == members

  @depths.push(@depth_of(members, member => member))
  @members.extend(members)
  @bounds.push(@members.size)
}

// Returns members that stand for the same trees from `start` on. Those that are still bundles are
// of a larger class than a bundle of them all. As in a binary counter, most of the members that
// this copies go up a class, so each is only copied a few times.
fn Bundles.flattened(self, given: [S], start: Int) -> List<S> {
  proved require are_members(given, @next()) and 0 <= start < reach_of(given)
  claim are_members(result, @next()) and @stand_alike(result, given, start, reach_of(given))

  var members = copy given, limit = 0
  end = members[members.size - 1].position()
  while members.size >= limit {
    limit = 1 << u64(members.size).bit_width()
    @flatten(replace(edit members, []), start, end, limit, edit members)
  }

  members
}

// Adds the members from start up to end to `flat`, which has to stop at that start. It opens any
// bundle that has fewer than `limit` members.
// allow(may-not-terminate): Each call goes down a level, so it's little deeper than `most_levels`.
fn Bundles.flatten(self, members: [S], start: Int, end: Int, limit: Int, edit flat: List<S>) {
  require end <= members[members.size - 1].position()
  proved require are_members(members, @next()) and are_members(flat, @next())
  proved require 0 <= start < end and (flat.size == 0 or reach_of(flat) == start)
  claim @has_added(flat, old flat, members, start, end)

  var from = start
  var at = members.partition_point(each => each.position() <= start)
  while from < end {
    invariant at == 0 or position_of(members[at - 1]) <= from or from == end
    invariant from == end or (at < members.size and from < position_of(members[at]))

    // What has been added so far stands for the same trees as the members do.
    invariant if from == start {
      flat == old flat
    } else {
      @has_added(flat, old flat, members, start, from)
    }

    (tree, stop) = (members[at].tree(), min(end, members[at].position()))
    spec before = flat
    if tree >= @first and @members_in(tree).size < limit {
      @flatten(@members_in(tree), from, stop, limit, edit flat)
    } else {
      // Parts that were cut apart are joined again.
      if flat.last()?.tree() == tree { flat.pop() }
      flat.push(S.at(tree, stop))
      proof adds_member(self, flat, before, tree, from, stop)
    }

    proof flattens_next(self, flat, before, old flat, members, at, start, from, stop)
    from = stop
    at += 1
  }
}

inline fn Bundles.members_in(self, bundle: Int) -> [S] {
  claim result == members_of(@members, @bounds, bundle - @first) and are_members(result, bundle)
  claim @first <= bundle < @next()

  @members[@bounds[bundle - @first]..@bounds[bundle - @first + 1]]
}

pub inline fn Bundles.has(self, spot: S) -> Bool {
  claim if is_spot(spot) and 0 < @first <= S.last_tree() + 1 { result == (tree_of(spot) >= @first) }

  spot < S.at(@first - 1, 0)
}

// Returns the real tree that a line from a tree or a bundle is from, at one of its positions.
pub fn Bundles.real_tree(self, tree: Int, position: Int) -> Int {
  claim result == @origin(tree, position)

  var source = tree
  while source >= @first {
    invariant @origin(source, position) == @origin(tree, position)

    members = @members_in(source)
    at = members.partition_point(each => each.position() <= position)
    proof leads_to_member(self, source, at, position)
    source = members[at].tree()
  }

  source
}

// Replaces each link from a bundle with links from its members.
pub simd fn Bundles.open(self, links: [Packed<S>], edit opened: Buffer<Packed<S>>) {
  proved require are_valid(links)
  claim @opens_to(links, opened.items())

  for link in links { @bounds.prefetch(link.start.tree() - @first) }
  for link in links { @members.prefetch(@bounds[link.start.tree() - @first]) }

  opened.size = 0
  for done, link in links {
    invariant @opens_to(links[..done], opened.items())

    spec before = opened.items()
    @open_one(link, edit opened)
    proof opens_next(self, links[..done], before, link, opened.items()[before.size..])
  }
}

inline fn Bundles.open_one(self, link: Packed<S>, edit opened: Buffer<Packed<S>>) {
  proved require link.is_valid()
  claim (old opened).items().is_prefix_of(opened.items())
  claim @opens_to([link], opened.items()[old opened.size..])

  members = @members_in(link.start.tree())
  var start = link.start.position()
  (end, parent) = (link.far.position(), link.far.tree())
  skipped = members.partition_point(each => each.position() <= start)
  spec var pieces: [Packed<S>] = []
  spec var reach = start
  for at in skipped..members.size {
    invariant opened.items() == (old opened).items() + pieces and reach == start and start < end
    invariant at == 0 or position_of(members[at - 1]) <= start
    invariant at == members.size or start < position_of(members[at])
    invariant @are_pieces(pieces, link.strand(), start)

    member = members[at]
    stop = min(end, member.position())
    piece = Packed { start: S.at(member.tree(), start), far: S.at(parent, stop) }
    proof cuts_piece(self, pieces, link, at, start, stop)
    opened.push(piece)
    spec pieces = pieces + [piece]
    spec reach = stop
    if stop == end { break }
    start = stop
  }

  proof opens_link(self, pieces, link, reach)
  prove opened.items()[old opened.size..] == pieces
}

// The claims are written in these terms.

// The number that the next bundle will get.
pub spec fn Bundles.next(self) -> Int { @first + @bounds.size - 1 }

// The real tree that a position of a tree or a bundle stands for, or -1 if there isn't one.
pub spec fn Bundles.origin(self, tree: Int, position: Int) -> Int {
  opaque

  decreases tree
  claim if tree < @first { result == tree } else { -1 <= result < @first }
  claim if tree >= @next() { result == -1 }

  if tree < @first { return tree }
  members = members_of(@members, @bounds, tree - @first)
  at = members.find_where(each => position < position_of(each)) else return -1
  @origin(tree_of(members[at]), position)
}

// Whether the bundles of `before` all stand for the same trees here.
pub spec fn Bundles.extends(self, before: Bundles<S>) -> Bool {
  @first == before.first and @next() >= before.next() and every tree in 0..before.next() {
    every position: Int { @origin(tree, position) == before.origin(tree, position) }
  }
}

pub spec fn Bundles.knows(self, onward: [Line<S>]) -> Bool {
  every line in onward { line.strand().other < @next() }
}

// Whether a line from this real tree is in an ancestor at a position.
pub spec fn Bundles.flows(
  self,
  onward: [Line<S>],
  ancestor: Int,
  tree: Int,
  position: Int,
) -> Bool {
  any line in onward {
    line.strand().is_at(ancestor, position) and @origin(line.strand().other, position) == tree
  }
}

pub spec fn Bundles.flow_alike(self, a: [Line<S>], b: [Line<S>]) -> Bool {
  @flows_within(a, b) and @flows_within(b, a)
}

pub spec fn Bundles.flows_within(self, some_lines: [Line<S>], all: [Line<S>]) -> Bool {
  every line in some_lines {
    every position in line.strand().start..line.strand().end {
      @flows(all, line.strand().tree, @origin(line.strand().other, position), position)
    }
  }
}

// Whether one of the links gives this real tree a parent at a position.
pub spec fn Bundles.gives(self, links: [Packed<S>], tree: Int, parent: Int, position: Int) -> Bool {
  any link in links {
    link.strand().has(position)
      and link.strand().other == parent
      and @origin(link.strand().tree, position) == tree
  }
}

// Whether two lists of links give the real trees the same parents.
pub spec fn Bundles.opens_to(self, links: [Packed<S>], opened: [Packed<S>]) -> Bool {
  opaque

  are_valid(opened)
    and (every piece in opened {
      every position in piece.strand().start..piece.strand().end {
        @gives(links, @origin(piece.strand().tree, position), piece.strand().other, position)
      }
    })
    and every link in links {
      every position in link.strand().start..link.strand().end {
        @origin(link.strand().tree, position) < 0
          or @gives(opened, @origin(link.strand().tree, position), link.strand().other, position)
      }
    }
}
