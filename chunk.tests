fn links_in(chunk: Chunk, tree: Int, from: Int, to: Int) -> List<Link> {
  var found = List<Link>()
  chunk.each_link_in(tree, from, to, link => found.push(link))
  found
}

test "the largest numbers of each width are read back" {
  largest = Int.max_value() >> each(0, 7, 8, 30, 31, 54, 55, 62)
  links = [Link { start: largest - 1, end: largest, parent: largest }]
  var chunk = Chunk.new(largest, largest)
  for _ in 0..2 { chunk.add(1, at => links[at]) }
  expect links_in(chunk, each(0, 1), 0, largest) == links
}

// Each link is a gap, a length and a parent.
type Drawn = List<(Bool, u8, Parent)> where it.size < 70
type Parent = Int where 0 <= it < 3

fn links_of(drawn: Drawn) -> List<Link> {
  var end = 0
  drawn.map(((has_gap, length, parent)) => {
    start = end + Int(has_gap)
    end = start + 1 + length
    Link { start, end, parent }
  })
}

test "a range has just the links that overlap it" (trees: List<Drawn>, from: u8, length: u16) {
  var chunk = Chunk.new(20_000, 1000)
  records = trees.map(drawn => links_of(drawn))
  for links in records { chunk.add(links.size, at => links[at]) }
  to = Int(from) + 1 + length
  for tree, links in records {
    expect links_in(chunk, tree, from, to)
      == links.filter(link => link.end > from and link.start < to)
  }
}
