// Turns the links that the walk found into a compact table.

import ./inheritance { Inheritance, Link }
import ./walk { Descent }

// Groups the links by child with a counting sort, and gives each tree its new number. The table is
// the same whatever order and pieces the links come in, which a second collection depends on.
pub fn table_of(
  windows: [List<Descent>],
  tree_count: Size,
  new_number: fn(Int) -> Int,
) -> Inheritance {
  var bounds = List.filled(tree_count + 1, 0)
  for window in windows {
    for descent in window { bounds[new_number(descent.child)] += 1 }
  }

  for tree in 1..=tree_count { bounds[tree] += bounds[tree - 1] }

  // Each tree's part is filled from its end, which leaves its bound at its start.
  var links = List.filled(bounds[tree_count], Link { start: 0, end: 0, parent: 0 })
  for window in reverse windows {
    for Descent { child, link } in window {
      edit bound = bounds[new_number(child)]
      bound -= 1
      links[bound] = Link { ..link, parent: new_number(link.parent) }
    }
  }

  sort_and_join(edit links, edit bounds)
  Inheritance { links, bounds }
}

// Puts each tree's links in order, and joins neighbors that have the same parent.
fn sort_and_join(edit links: List<Link>, edit bounds: [Int]) {
  var size = 0
  for tree in 0..bounds.size - 1 {
    (from, to) = (bounds[tree], bounds[tree + 1])
    links[from..to].sort_by(link => link.start)
    bounds[tree] = size
    for at in from..to {
      link = links[at]
      if at > from and links[size - 1].end == link.start and links[size - 1].parent == link.parent {
        links[size - 1].end = link.end
      } else {
        links[size] = link
        size += 1
      }
    }
  }

  bounds[bounds.size - 1] = size
  links.truncate(size)
}
