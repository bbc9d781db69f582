fn link(start: Int, end: Int, parent: Int) -> Link { Link { start, end, parent } }

fn table_of(trees: [List<Link>]) -> Inheritance {
  var table = Inheritance.new(10)
  for links in trees { table.add(links.size, at => links[at], proof_only(links)) }
  table
}

// Returns each link that's found in a window of a one-block table, after its child, in order.
fn found(table: Inheritance, sampled: [Size], start: Int, end: Int) -> List<(Int, Link)> {
  places = sampled.sum(tree => u64(1) << place_of(tree))
  var buffer = lines.packed_buffer<u64>()
  trace_lines<u64>(table, [places], start, end, proof_only(History { table, sampled: [] })).links
    .copy_to(0, edit buffer)
  links = buffer.items().map(each => {
    (each.start.tree(), link(each.start.position(), each.far.position(), each.far.tree()))
  })

  links.sorted_by(((child, each)) => (child, each.start))
}

test "lines pass through an ancestor where they don't overlap, and meet further up" {
  table = table_of([
    [],
    [link(0, 10, 0)],
    [link(0, 6, 1), link(6, 10, 0)],
    [link(0, 4, 0), link(4, 10, 1)],
    [link(0, 10, 1)],  // This one's lineage is extinct.
  ])

  links = [link(0, 4, 0), link(4, 6, 1), link(6, 10, 0)]
  expect found(table, [2, 3], 0, 10) == links.map(each => (2, each)) + links.map(each => (3, each))
}

test "a line ends at a sampled ancestor even if it meets no other" {
  table = table_of([[], [link(0, 10, 0)], [link(0, 10, 1)], [link(2, 5, 2)]])
  expect found(table, [1, 3], 0, 10) == [(3, link(2, 5, 1))]
}

test "a window has just its own part of each link" {
  table = table_of([[], [link(0, 5, 0)]])
  expect found(table, [0, 1], 0, 3) == [(1, link(0, 3, 0))]
  expect found(table, [0, 1], 3, 5) == [(1, link(3, 5, 0))]
}
