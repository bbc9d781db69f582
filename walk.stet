// The walk back in time, from the youngest tree to the oldest.
//
// Each tree receives the lines that its children passed up, merges them, and passes the result to
// its own parents. A tree that no line reaches costs one test, and its links are never read.

import parallel
import ./inboxes { Inboxes }
import ./inheritance { Inheritance, Link }
import ./overlaps { Line }

// A link of the collected pedigree, with the trees' numbers from before the collection.
pub data Descent { child: Int, link: Link }

// Returns, for each window and in no particular order, the links that join the sampled trees to
// each other and to the ancestors where their lines meet. A link may be returned in several pieces.
//
// Positions don't affect each other, so the genome is cut into windows that are walked side by
// side.
pub fn trace_lines(
  table: Inheritance,
  genome_length: Int,
  window_count: Int,
  is_sampled: pure fn(Int) -> Bool,
) -> List<List<Descent>> {
  width = genome_length.ceil_div(window_count)
  parallel.filled_by(genome_length.ceil_div(width), window => {
    start = window * width
    trace_window(table, start, start + min(width, genome_length - start), is_sampled)
  })
}

fn trace_window(
  table: Inheritance,
  start: Int,
  end: Int,
  is_sampled: fn(Int) -> Bool,
) -> List<Descent> {
  var inboxes = Inboxes.new(table.tree_count()), found = List<Descent>()
  var arriving = List<Line>(), onward = List<Line>()
  for tree in reverse 0..table.tree_count() {
    inboxes.visit(tree)
    if is_sampled(tree) {
      // Every line ends here, and the tree's own goes on for the whole window.
      inboxes.receive(tree, edit arriving)
      for line in arriving { found.push(descent(line, tree)) }
      pass_up([Line { start, end, tree }], table.links_of(tree), edit inboxes)
    } else if not inboxes.is_empty(tree) {
      inboxes.receive(tree, edit arriving)
      arriving.sort_by(line => line.start)
      if overlaps.merge(arriving, tree, edit onward) {
        overlaps.each_meeting(arriving, tree, onward, line => found.push(descent(line, tree)))
      }

      pass_up(onward, table.links_of(tree), edit inboxes)
    }
  }

  found
}

fn descent(line: Line, parent: Int) -> Descent {
  Descent { child: line.tree, link: Link { start: line.start, end: line.end, parent } }
}

// Sends each part of each line to the parent that it came from. It works from the far end of the
// genome, so that a parent receives them in order.
inline fn pass_up(lines: [Line], links: [Link], edit inboxes: Inboxes) {
  var lines_left = lines.size, links_left = links.size
  while lines_left > 0 and links_left > 0 {
    line = lines[lines_left - 1]
    link = links[links_left - 1]
    part = Line { ..line, start: max(line.start, link.start), end: min(line.end, link.end) }
    if part.start < part.end { inboxes.send(link.parent, part) }
    lines_left -= Int(line.start >= link.start)
    links_left -= Int(line.start <= link.start)
  }
}
