fn link(start: Int, end: Int, parent: Int) -> Link { Link { start, end, parent } }

fn table_of(trees: [List<Link>]) -> Inheritance {
  var table = Inheritance {}
  for links in trees {
    table.links.extend(links)
    table.bounds.push(table.links.size)
  }

  table
}

test "lines pass through an ancestor where they don't overlap, and meet further up" {
  table = table_of([
    [],
    [link(0, 10, 0)],
    [link(0, 6, 1), link(6, 10, 0)],
    [link(0, 4, 0), link(4, 10, 1)],
    [link(0, 10, 1)],  // This one's lineage is extinct.
  ])

  found = trace_window(table, 0, 10, tree => tree == 2 or tree == 3)
  for child in [2, 3] {
    links = found.filter(each => each.child == child).map(each => each.link)
    expect links.sorted_by(each => each.start) == [link(0, 4, 0), link(4, 6, 1), link(6, 10, 0)]
  }

  expect found.size == 6
}

test "a line ends at a sampled ancestor even if it meets no other" {
  table = table_of([[], [link(0, 10, 0)], [link(0, 10, 1)], [link(2, 5, 2)]])
  found = trace_window(table, 0, 10, tree => tree == 1 or tree == 3)
  expect found == [Descent { child: 3, link: link(2, 5, 1) }]
}

test "the windows cover the genome, even if more are asked for than it has positions" {
  table = table_of([[], [link(0, 5, 0)]])
  windows = trace_lines(table, 5, 2, _ => true).flatten().map(each => each.link)
  expect windows == [link(0, 3, 0), link(3, 5, 0)]
  expect trace_lines(table, 5, 99, _ => true).size == 5
}
