// The table of who took which stretch of genome from whom. Trees are numbered from 0 in order of
// birth, so a parent always has a lower number than its child.

import ./chunk { Chunk, Cross, Link, Listing, Range }

pub const trees_per_chunk = 1024

// The table is in chunks, so that it grows without being moved, and threads can each build their
// own. All are full but the last, which never is.
pub type Inheritance {
  pub readonly genome_length: Int,
  chunks: List<Chunk>,
  pub readonly link_count: Size = 0,
}

Inheritance is Equal

pub fn Inheritance.new(genome_length: Int) -> Inheritance {
  Inheritance { genome_length, chunks: [new_chunk(genome_length, 0)] }
}

// Starts the chunk that will have this index.
pub fn new_chunk(genome_length: Int, index: Int) -> Chunk {
  Chunk.new(genome_length, index * trees_per_chunk, (index + 1) * trees_per_chunk - 1)
}

pub fn Inheritance.of_chunks(genome_length: Int, take chunks: List<Chunk>) -> Inheritance {
  link_count = chunks.sum(each => each.link_count)
  Inheritance { genome_length, chunks, link_count }
}

// Adds a tree that has this many links. They have to be in order, and none may be empty or overlap
// another.
pub inline fn Inheritance.add(
  edit self,
  count: Size,
  link_at: pure fn(Int) -> Link,
  links: Listing,
) {
  @chunks[@chunks.size - 1].add(count, link_at, links)
  @finish_tree(count)
}

// These two are `add` for a gamete's links, in two steps so that the caller can check the parents
// in between. The links may be anything.
pub inline fn Inheritance.cross_of(
  self,
  count: Size,
  link_at: pure fn(Int) -> Link?,
  links: Listing,
) -> Cross? {
  @chunks[@chunks.size - 1].cross_of(count, link_at, links)
}

pub inline fn Inheritance.add_crossed(
  edit self,
  cross: Cross,
  end_at: pure fn(Int) -> Int,
  links: Listing,
) {
  @chunks[@chunks.size - 1].add_crossed(cross, end_at, links)
  @finish_tree(cross.count)
}

inline fn Inheritance.finish_tree(edit self, link_count: Size) {
  @link_count += link_count
  if @chunks[@chunks.size - 1].tree_count() == trees_per_chunk { @start_chunk() }
}

fn Inheritance.start_chunk(edit self) {
  var next = new_chunk(@genome_length, @chunks.size)
  next.reserve_like(@chunks[@chunks.size - 1])
  @chunks.push(next)
}

// Visits a tree's links that overlap a range, in order.
pub inline fn Inheritance.each_link_in(self, tree: Size, range: Range, visit: fn(Link)) {
  @chunks[tree / trees_per_chunk].each_link_in(tree % trees_per_chunk, range, visit)
}

pub inline fn Inheritance.link_count_of(self, tree: Size) -> Size {
  @chunks[tree / trees_per_chunk].link_count_of(tree % trees_per_chunk)
}

pub inline fn Inheritance.prefetch(self, tree: Size, range: Range) {
  @chunks[tree / trees_per_chunk].prefetch(tree % trees_per_chunk, range)
}

// Roughly how many of the table's bytes are about a range.
pub fn Inheritance.bytes_in(self, range: Range) -> Int { @chunks.sum(each => each.bytes_in(range)) }

pub fn Inheritance.range(self, start: Int, end: Int) -> Range {
  Range.new(start, end, @genome_length)
}

pub fn Inheritance.parent_at(self, tree: Size, position: Int) -> Int? {
  @parent_in(tree, @range(position, position + 1))
}

fn Inheritance.parent_in(self, tree: Size, range: Range) -> Int? {
  var parent: Int? = none
  @each_link_in(tree, range, link => { parent = link.parent })
  parent
}

pub fn Inheritance.common_ancestor(self, a: Int, b: Int, position: Int) -> Int? {
  range = @range(position, position + 1)
  var older = min(a, b), younger = max(a, b)
  while older != younger {
    parent = try @parent_in(younger, range)
    (older, younger) = (min(older, parent), max(older, parent))
  }

  older
}
