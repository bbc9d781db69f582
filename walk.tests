import ./mutations { Stored }

fn link(start: Int, end: Int, parent: Int) -> Link { Link { start, end, parent } }

fn table_of(trees: [List<Link>]) -> Inheritance {
  var table = Inheritance.new(10)
  for links in trees { table.add(links.size, at => links[at], proof_only(links)) }
  table
}

// Returns each link that's found in a window of a one-block table, after its child, in order.
fn found(table: Inheritance, sampled: [Size], start: Int, end: Int) -> List<(Int, Link)> {
  places = sampled.sum(tree => u64(1) << place_of(tree))
  var buffer = lines.packed_buffer<u64>()
  trace_lines<u64>(
    table,
    [places],
    [],
    start,
    end,
    proof_only(History { table, sampled: [] }),
  ).links.copy_to(0, edit buffer)
  links = buffer.items().map(each => {
    (each.start.tree(), link(each.start.position(), each.far.position(), each.far.tree()))
  })

  links.sorted_by(((child, each)) => (child, each.start))
}

test "lines pass through an ancestor where they don't overlap, and meet further up" {
  table = table_of([
    [],
    [link(0, 10, 0)],
    [link(0, 6, 1), link(6, 10, 0)],
    [link(0, 4, 0), link(4, 10, 1)],
    [link(0, 10, 1)],  // This one's lineage is extinct.
  ])

  links = [link(0, 4, 0), link(4, 6, 1), link(6, 10, 0)]
  expect found(table, [2, 3], 0, 10) == links.map(each => (2, each)) + links.map(each => (3, each))
}

test "a line ends at a sampled ancestor even if it meets no other" {
  table = table_of([[], [link(0, 10, 0)], [link(0, 10, 1)], [link(2, 5, 2)]])
  expect found(table, [1, 3], 0, 10) == [(3, link(2, 5, 1))]
}

test "a window has just its own part of each link" {
  table = table_of([[], [link(0, 5, 0)]])
  expect found(table, [0, 1], 0, 3) == [(1, link(0, 3, 0))]
  expect found(table, [0, 1], 3, 5) == [(1, link(3, 5, 0))]
}

// Returns the tree that a mutation moves to in a window of a one-block table, if any.
fn heir(table: Inheritance, sampled: [Size], tree: Int, position: Int, end: Int = 10) -> Int? {
  places = sampled.sum(each => u64(1) << place_of(each))
  held = Held { tree, mutation: Stored { position, allele: 0, source: :tree(tree) } }
  window =
    trace_lines<u64>(table, [places], [held], 0, end, proof_only(History { table, sampled: [] }))
  (try window.heirs.found.first()).tree
}

test "a mutation stays where its tree is needed, and elsewhere goes down the one line, if any" {
  table = table_of([[], [link(0, 6, 0)], [link(4, 8, 0)], [link(0, 10, 2)], [link(0, 10, 0)]])
  expect heir(table, [1, 3], 0, each(0, 3)) == 1
  expect heir(table, [1, 3], 0, each(4, 5)) == 0
  expect heir(table, [1, 3], 0, each(6, 7)) == 3
  expect heir(table, [1, 3], 0, 8) is none and heir(table, [1, 3], 4, 5) is none
  expect heir(table, [1, 3], 1, 9) == 1 and heir(table, [1, 3], 1, 9, end: 9) is none
}

test "a mutation is traced through a bundle to the right tree" {
  table = table_of([[], [link(0, 10, 0)], [link(0, 3, 1)], [link(3, 7, 1)]])
  expect heir(table, [2, 3], 0, 2) == 2 and heir(table, [2, 3], 0, 3) == 3
}
