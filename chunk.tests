fn add(edit chunk: Chunk, links: [Link]) {
  chunk.add(links.size, at => links[at], proof_only(links))
}

fn links_in(chunk: Chunk, tree: Int, from: Int, to: Int) -> List<Link> {
  var found = List<Link>()
  chunk.each_link_in(tree, Range.new(from, to, chunk.genome_length), link => found.push(link))
  found
}

test "the largest numbers of each width are read back" {
  largest = Int.max_value() >> each(0, 7, 8, 30, 31, 54, 55, 62)
  links = [Link { start: largest - 1, end: largest, parent: largest }]
  var chunk = Chunk.new(largest, largest, largest)
  for _ in 0..2 { add(edit chunk, links) }
  expect links_in(chunk, each(0, 1), 0, largest) == links
}

// Each link is a gap, a length and a parent.
type Drawn = List<(Bool, u8, Parent)> where it.size < 70
type Parent = Int where 0 <= it < 3

fn links_of(drawn: Drawn) -> List<Link> {
  var end = 0
  drawn.map(((has_gap, length, parent)) => {
    start = end + Int(has_gap)
    end = start + 1 + length
    Link { start, end, parent }
  })
}

test "a range has just the links that overlap it" (trees: List<Drawn>, from: u8, length: u16) {
  var chunk = Chunk.new(20_000, 100, 1000)
  records = trees.map(drawn => links_of(drawn))
  for links in records { add(edit chunk, links) }
  to = min(20_000, Int(from) + 1 + length)
  for tree, links in records {
    expect links_in(chunk, tree, from, to)
      == links.filter(link => link.end > from and link.start < to)
  }
}

// Links that cover the genome, from parents 7 and 8 as the cuts say.
fn gamete(cuts: [(u8, Bool)]) -> List<Link> {
  var links = List<Link>(), start = 0
  for (cut, side) in cuts.sorted() + [(u8(255), true)] {
    end = 1000 * (Int(cut) + 1)
    if start < end { links.push(Link { start, end, parent: 7 + Int(side) }) }
    start = end
  }

  links
}

test "a range of a gamete has just the links that overlap it" (
  trees: List<List<(u8, Bool)>>,
  a: u8,
  b: u8,
) {
  var chunk = Chunk.new(256_000, 100, 1000)
  records = trees.map(cuts => gamete(cuts))
  for links in records { add(edit chunk, links) }
  (from, to) = (1000 * Int(min(a, b)) + each(0, 999), 1000 * (Int(max(a, b)) + 1))
  for tree, links in records {
    expect links_in(chunk, tree, from, to)
      == links.filter(link => link.end > from and link.start < to)
  }
}

test "gametes with about as many links as a crossed record can have are read back" {
  count = each(63, 64, 65)
  var chunk = Chunk.new(256_000, 100, 1000)
  for shift in 0..2 {
    links = gamete(List.filled_by(count - 1, at => (u8(2 * at + shift), at % 3 == 0)))
    add(edit chunk, links)
    expect links_in(chunk, shift, 0, 256_000) == links
  }
}

test "a gamete stores only its crossovers" {
  var chunk = Chunk.new(256_000, 100, 1000)
  for crossover in [10, 20] {
    links = gamete([(u8(crossover), true), (127, false), (u8(128 + crossover), true)])
    add(edit chunk, links)
  }

  expect chunk.bounds == [0, 7, 7 + 7 + 2 * 3]
}

test "links are only accepted if they're in order, inside the genome and from older trees" {
  chunk = Chunk.new(10, 5, 1000)
  sound = Link { start: 0, end: 4, parent: 4 }
  expect chunk.accepts([]) and chunk.accepts([sound, Link { start: 4, end: 10, parent: 0 }])
  (start, end, parent) = each((3, 10, 0), (4, 4, 0), (4, 11, 0), (4, 10, 5), (4, 10, -1))
  expect not chunk.accepts([sound, Link { start, end, parent }])
}
