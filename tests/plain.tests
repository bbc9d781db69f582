// The collector as it was before it was tuned, less its cache and thread tricks. Unlike the model,
// it can take thousands of trees and genomes of any length. It calls none of the package's code.

// In a tree's links, `tree` is the parent. In a line of descent, it's the descendant.
pub data Span { start: Int, end: Int, tree: Int }

pub data PlainTree { label: Int, is_sampled: Bool = true, links: List<Span> }

pub fn collected(trees: [PlainTree], genome_length: Int) -> List<PlainTree> {
  var inboxes = List.filled(trees.size, List<Span>()), found = List.filled(trees.size, List<Span>())
  var is_needed = trees.map(tree => tree.is_sampled)
  for number, tree in reverse trees {
    arriving = inboxes[number].take().sorted_by(line => line.start)
    onward: List<Span> = if tree.is_sampled {
      [Span { start: 0, end: genome_length, tree: number }]
    } else {
      merged(arriving, number)
    }

    for line in onward {
      for link in tree.links {
        if shared(line, link) is some(part) { inboxes[link.tree].push(part) }
      }

      if line.tree != number { continue }
      for below in arriving {
        if shared(line, below) is some(part) {
          found[below.tree].push(part)
          is_needed[number] = true
        }
      }
    }
  }

  var survivors = List<PlainTree>(), new_numbers = List<Int>()
  for number, tree in trees {
    new_numbers.push(survivors.size)
    if not is_needed[number] { continue }
    var links = List<Span>()
    for link in found[number].sorted_by(link => link.start) {
      add(edit links, Span { ..link, tree: new_numbers[link.tree] })
    }

    survivors.push(PlainTree { ..tree, links })
  }

  survivors
}

// The part of a that's also in b.
fn shared(a: Span, b: Span) -> Span? {
  part = Span { ..a, start: max(a.start, b.start), end: min(a.end, b.end) }
  if part.start < part.end { part } else { none }
}

// Where one line arrives it passes through, and where several do, the ancestor's takes their place.
fn merged(arriving: [Span], ancestor: Int) -> List<Span> {
  var onward = List<Span>(), open = Span { start: 0, end: 0, tree: ancestor }
  for line in arriving {
    add(edit onward, Span { ..open, end: min(open.end, line.start) })
    if line.start >= open.end {
      open = line
      continue
    }

    shared_end = min(open.end, line.end)
    add(edit onward, Span { start: max(open.start, line.start), end: shared_end, tree: ancestor })
    open = if line.end > open.end {
      Span { ..line, start: shared_end }
    } else {
      Span { ..open, start: max(open.start, shared_end) }
    }
  }

  add(edit onward, open)
  onward
}

fn add(edit spans: List<Span>, span: Span) {
  if span.start >= span.end { return }
  if edit spans.last() is some(last) and last.end == span.start and last.tree == span.tree {
    last.end = span.end
    return
  }

  spans.push(span)
}
