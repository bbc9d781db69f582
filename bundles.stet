// Lets lines that touch each other travel as one.
//
// Far back in time, lines pass through many ancestors for each one where they meet, and most are
// side by side with others. Until a line meets another, it doesn't matter where it came from. So a
// run of them is replaced by a line from a made-up tree, called a bundle, and only the parts of
// that line that end are traced back to the real trees.

import ./lines { Buffer, Line, Packed, Spot }

pub type Bundles<S: Spot> {
  // Bundles are numbered from here on, after the real trees.
  first: Int,
  // Where each line of a bundle ends, in the tree or older bundle that it came from. Those of the
  // nth are from bounds[n] up to bounds[n + 1], and each starts where the one before it ends.
  members: List<S> = [],
  bounds: List<Int> = [0],
}

pub fn Bundles.new(tree_count: Size) -> Bundles<S> { Bundles { first: tree_count } }

// Replaces each run of touching lines with one line. They have to be in order and without overlaps.
pub simd fn Bundles.tie(edit self, edit onward: Buffer<Line<S>>) {
  // If there are no numbers left for bundles, the lines can go on as they are.
  if onward.size > S.last_tree() - @first - @bounds.size { return }

  edit lines = onward.room[..onward.size]
  var next = 0, count = 0
  while next < lines.size {
    from = next
    next += 1
    while next < lines.size and lines[next].start == lines[next - 1].end { next += 1 }
    lines[count] = if next == from + 1 { lines[from] } else { @tie_run(lines[from..next]) }
    count += 1
  }

  onward.size = count
}

fn Bundles.tie_run(edit self, run: [Line<S>]) -> Line<S> {
  whole = Line { ..run[0], end: run[run.size - 1].end }

  // A line that was split and is now reunited needs no bundle.
  if run.all(line => line.hop == whole.hop) { return whole }

  bundle = @first + @bounds.size - 1
  for line in run { @members.push(line.end.after(line.hop)) }
  @bounds.push(@members.size)
  Line { ..whole, hop: whole.start.hop_to_tree_of(S.at(bundle, 0)) }
}

pub inline fn Bundles.has(self, spot: S) -> Bool { spot < S.at(@first - 1, 0) }

// Replaces each link from a bundle with links from its members.
pub simd fn Bundles.open(self, links: [Packed<S>], edit opened: Buffer<Packed<S>>) {
  for link in links { @bounds.prefetch(link.start.tree() - @first) }
  for link in links { @members.prefetch(@bounds[link.start.tree() - @first]) }

  opened.size = 0
  for link in links {
    index = link.start.tree() - @first
    members = @members[@bounds[index]..@bounds[index + 1]]
    var start = link.start.position()
    (end, parent) = (link.far.position(), link.far.tree())
    for member in members[members.partition_point(each => each.position() <= start)..] {
      stop = min(end, member.position())
      opened.push(Packed { start: S.at(member.tree(), start), far: S.at(parent, stop) })
      if stop == end { break }
      start = stop
    }
  }
}
