// The table of who took which stretch of genome from whom. Trees are numbered from 0 in order of
// birth, so a parent always has a lower number than its child.

// The positions from start up to, but not including, end came from this parent.
pub data Link { start: Int, end: Int, parent: Int }

// All the trees' links are in one list, so that a birth allocates nothing of its own. Those of tree
// n are from bounds[n] up to bounds[n + 1]. They're in order, and none is empty or overlaps
// another.
pub data Inheritance { links: List<Link> = [], bounds: List<Int> = [0] }

pub fn Inheritance.tree_count(self) -> Size { @bounds.size - 1 }

pub fn Inheritance.links_of(self, tree: Int) -> [Link] { @links[@bounds[tree]..@bounds[tree + 1]] }

// Visits a tree's links that have any of the positions from `from` up to `to`, in order.
pub inline fn Inheritance.each_link_in(self, tree: Int, from: Int, to: Int, visit: fn(Link)) {
  links = @links_of(tree)
  for link in links[links.partition_point(each => each.end <= from)..] {
    if link.start >= to { break }
    visit(link)
  }
}

pub fn Inheritance.parent_at(self, tree: Int, position: Int) -> Int? {
  links = @links_of(tree)
  link = try links.get(links.partition_point(each => each.end <= position))
  if link.start <= position { link.parent } else { none }
}

pub fn Inheritance.common_ancestor(self, a: Int, b: Int, position: Int) -> Int? {
  var older = min(a, b), younger = max(a, b)
  while older != younger {
    parent = try @parent_at(younger, position)
    (older, younger) = (min(older, parent), max(older, parent))
  }

  older
}
