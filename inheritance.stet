// The table of who took which stretch of genome from whom. Trees are numbered from 0 in order of
// birth, so a parent always has a lower number than its child.

part ancestry

import ./chunk { Chunk, Cross, Link, Listing, Range, are_sound }

pub const trees_per_chunk = 1024

// The table is in chunks, so that it grows without being moved, and threads can each build their
// own. All are full but the last, which never is.
pub type Inheritance {
  pub readonly genome_length: Int,
  chunks: List<Chunk>,
  pub readonly link_count: Size = 0,
}
  claim @chunks.size > 0
    and every index, each in @chunks { is_placed(each, @genome_length, index, @chunks.size) }

Inheritance is Equal

pub fn Inheritance.new(genome_length: Int) -> Inheritance {
  claim result.genome_length == genome_length and result.tree_count() == 0

  Inheritance { genome_length, chunks: [new_chunk(genome_length, 0)] }
}

// Starts the chunk that will have this index.
pub fn new_chunk(genome_length: Int, index: Int) -> Chunk {
  Chunk.new(genome_length, index * trees_per_chunk, (index + 1) * trees_per_chunk - 1)
}

pub fn Inheritance.of_chunks(genome_length: Int, take chunks: List<Chunk>) -> Inheritance {
  proved require chunks.size > 0
  proved require every index, each in chunks { is_placed(each, genome_length, index, chunks.size) }
  claim result.genome_length == genome_length and result.is_made_of(chunks)

  link_count = chunks.sum(each => each.link_count)
  Inheritance { genome_length, chunks, link_count }
}

// Whether a chunk suits this index in a table of `count` chunks.
pub spec fn is_placed(each: Chunk, genome_length: Int, index: Int, count: Int) -> Bool {
  each.genome_length == genome_length
    and each.first_tree == index * trees_per_chunk
    and each.last_tree == each.first_tree + trees_per_chunk - 1
    and if index < count - 1 {
      each.record_count() == trees_per_chunk
    } else {
      each.record_count() < trees_per_chunk
    }
}

pub spec fn Inheritance.tree_count(self) -> Int {
  (@chunks.size - 1) * trees_per_chunk + @chunks[@chunks.size - 1].record_count()
}

// Adds a tree that has this many links.
pub inline fn Inheritance.add(
  edit self,
  count: Size,
  link_at: pure fn(Int) -> Link,
  links: Listing,
) {
  proved require links.size == count and every index in 0..count { link_at(index) == links[index] }
  proved require are_sound(links, @genome_length, @tree_count())
  claim @follows(old self, links)

  @chunks[@chunks.size - 1].add(count, link_at, links)
  @link_count += count
  make_room(edit @chunks)
}

// These two are `add` for a gamete's links, in two steps so that the caller can check the parents
// in between. The links may be anything.
pub inline fn Inheritance.cross_of(
  self,
  count: Size,
  link_at: pure fn(Int) -> Link?,
  links: Listing,
) -> Cross? {
  proved require links.size == count
  proved require every index in 0..count {
    link_at(index) is none or link_at(index) == links[index]
  }

  @chunks[@chunks.size - 1].cross_of(count, link_at, links)
}

pub inline fn Inheritance.add_crossed(
  edit self,
  cross: Cross,
  end_at: pure fn(Int) -> Int,
  links: Listing,
) {
  proved require @chunks[@chunks.size - 1].describes(cross, links)
  proved require every index in 0..cross.count { end_at(index) == links[index].end }
  proved require every link in links { 0 <= link.parent < @tree_count() }
  claim @follows(old self, links) and are_sound(links, @genome_length, old @tree_count())

  proof chunk.crossed_links_are_sound(@chunks[@chunks.size - 1], cross, links, @tree_count())
  @chunks[@chunks.size - 1].add_crossed(cross, end_at, links)
  @link_count += cross.count
  make_room(edit @chunks)
}

inline fn make_room(edit chunks: List<Chunk>) {
  if chunks[chunks.size - 1].tree_count() == trees_per_chunk { start_chunk(edit chunks) }
}

fn start_chunk(edit chunks: List<Chunk>) {
  full = chunks[chunks.size - 1]
  var next = new_chunk(full.genome_length, chunks.size)
  next.reserve_like(full)
  chunks.push(next)
}

// Visits a tree's links that overlap a range, in order.
pub inline fn Inheritance.each_link_in(self, tree: Size, range: Range, visit: fn(Link)) {
  proved require range.end <= @genome_length

  @chunks[tree / trees_per_chunk].each_link_in(tree % trees_per_chunk, range, visit)
}

// Puts all of a tree's links in a list, in place of what it had.
pub fn Inheritance.copy_links(self, tree: Size, edit links: List<Link>) {
  proved require tree < @tree_count()
  claim links == @links(tree)

  spec all = @links(tree)
  prove chunk.first_after(all, 0) == 0
  links.clear()
  @each_link_in(tree, @range(0, @genome_length), link => {
    invariant links.size <= all.size and every at, each in links { each == all[at] }

    links.push(link)
  })
}

pub inline fn Inheritance.link_count_of(self, tree: Size) -> Size {
  @chunks[tree / trees_per_chunk].link_count_of(tree % trees_per_chunk)
}

pub inline fn Inheritance.prefetch(self, tree: Size, range: Range) {
  @chunks[tree / trees_per_chunk].prefetch(tree % trees_per_chunk, range)
}

// Roughly how many of the table's bytes are about a range.
pub fn Inheritance.bytes_in(self, range: Range) -> Int { @chunks.sum(each => each.bytes_in(range)) }

pub fn Inheritance.range(self, start: Int, end: Int) -> Range {
  Range.new(start, end, @genome_length)
}

// Returns the link that a tree inherited a position by, if there is one.
pub inline fn Inheritance.link_at(self, tree: Size, position: Int) -> Link? {
  require position < @genome_length

  var found: Link? = none
  @each_link_in(tree, @range(position, position + 1), link => { found = link })
  found
}

pub fn Inheritance.parent_at(self, tree: Size, position: Int) -> Int? {
  proved require tree < @tree_count() and 0 <= position < @genome_length
  claim result == @parent(tree, position)

  @parent_in(tree, @range(position, position + 1))
}

fn Inheritance.parent_in(self, tree: Size, range: Range) -> Int? {
  proved require tree < @tree_count()
    and range.start < @genome_length
    and range.end == range.start + 1
  claim result == @parent(tree, range.start)

  spec links = @links(tree)
  spec first = chunk.first_after(links, range.start)
  var parent = 0, count = 0
  @each_link_in(tree, range, link => {
    invariant count == 0 or (links[first].start <= range.start and parent == links[first].parent)

    parent = link.parent
    count += 1
  })

  if count == 0 { none } else { parent }
}

pub fn Inheritance.common_ancestor(self, a: Int, b: Int, position: Int) -> Int? {
  proved require 0 <= a < @tree_count()
    and 0 <= b < @tree_count()
    and 0 <= position < @genome_length
  claim @is_common_ancestor(result, a, b, position)

  range = @range(position, position + 1)
  var older = min(a, b), younger = max(a, b)
  while older != younger {
    invariant 0 <= older <= younger < @tree_count()
    invariant every tree in 0..@tree_count() {
      @share(a, b, tree, position) == @share(older, younger, tree, position)
    }

    proof descends_through_parent(self, younger, position)
    parent = try @parent_in(younger, range)
    (older, younger) = (min(older, parent), max(older, parent))
  }

  older
}

// What a tree inherited, in order of position.
pub spec fn Inheritance.links(self, tree: Int) -> [Link] {
  claim are_sound(result, @genome_length, tree)

  if not 0 <= tree < @tree_count() { return [] }
  @chunks[tree / trees_per_chunk].links(tree % trees_per_chunk)
}

// The tree that this one inherited a position from.
pub spec fn Inheritance.parent(self, tree: Int, position: Int) -> Int? {
  opaque

  claim if result is some(parent) {
    0 <= parent < tree < @tree_count() and 0 <= position < @genome_length
  }

  claim every link in @links(tree) {
    if link.start <= position < link.end { result == link.parent }
  }

  claim result is none or any link in @links(tree) { link.start <= position < link.end }

  links = @links(tree)
  links[try links.find_where(link => link.start <= position < link.end)].parent
}

pub spec fn Inheritance.is_made_of(self, chunks: [Chunk]) -> Bool { @chunks == chunks }

// Whether this is `before` with one more tree, which has these links.
pub spec fn Inheritance.follows(self, before: Inheritance, links: [Link]) -> Bool {
  @genome_length == before.genome_length
    and @tree_count() == before.tree_count() + 1
    and @link_count == before.link_count + links.size
    and @links(before.tree_count()) == links
    and every tree in 0..before.tree_count() { @links(tree) == before.links(tree) }
}
