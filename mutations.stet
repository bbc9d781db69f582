// The mutations that trees hold. A tree holds its own, and after a collection, those that it
// inherited from ancestors that were spliced out.

part proofs/mutations

// The origin is the label of the tree that it arose in.
pub data Mutation { position: Int, allele: Int, origin: Int }

// The number of the tree that a mutation arose in, or its last label if it has been removed. That
// needn't be the tree that holds it, even if it's still recorded, since it may have been trimmed.
pub type Source = tree(Int) | removed(Int)

// The origin is looked up when a mutation is read, so a new label needn't touch what's stored.
pub data Stored { position: Int, allele: Int, source: Source }

pub data Held { tree: Int, mutation: Stored }

pub fn Stored.labeled(self, labels: [Int]) -> Mutation {
  origin = match @source {
    :tree(number) => labels[number]
    :removed(label) => label
  }

  Mutation { position: @position, allele: @allele, origin }
}

// A page has about 2^page_bits mutations.
const page_bits = 7

// The mutations are in order of tree and then position, and a tree holds no more than one at each.
// They're cut into pages, so that adding one moves few others. Where a page ends depends only on
// the trees and positions, and not on the order that they came in. That's what lets `==` compare
// pedigrees. The last page is never ended, and may be empty.
pub type Mutations {
  pages: List<List<Held>> = [[]],
  // This includes any that have been replaced.
  pub readonly count: Size = 0,
}
  claim are_pages(@pages)

Mutations is Equal

pub fn Mutations.new() -> Mutations {
  claim result.count == 0 and every tree: Int {
    every position: Int { result.at(tree, position) is none }
  }

  Mutations {}
}

// Replaces any mutation that the tree holds at the same position.
pub fn Mutations.put(edit self, held: Held) {
  claim @follows(old self, held)

  (tree, position) = (held.tree, held.mutation.position)
  (index, at) = @search(tree, position)
  @count += 1
  edit page = @pages[index]
  if at < page.size and page[at].is_at(tree, position) {
    page[at] = held
  } else {
    page.insert(at, held)
    spec whole = @pages
    if ends_page(tree, position) {
      end_page(edit @pages, index, at + 1)
      proof splits(whole, @pages, index, at + 1)
    }
  }

  proof puts(old self, self, held)
}

fn end_page(edit pages: List<List<Held>>, index: Int, size: Int) {
  proved require 0 <= index < pages.size and 0 <= size <= pages[index].size
  claim is_split(old pages, pages, index, size)

  rest = pages[index].split_off(size)
  pages[index].shrink_to_fit()
  pages.insert(index + 1, rest)
}

pub fn Mutations.get(self, tree: Int, position: Int) -> Stored? {
  claim result == @at(tree, position)

  (index, at) = @search(tree, position)
  held = try @pages[index].get(at)
  if held.is_at(tree, position) { held.mutation } else { none }
}

// Adds those that a tree holds from start up to end.
pub fn Mutations.copy_to(self, tree: Int, start: Int, end: Int, edit found: List<Stored>) {
  var (index, at) = @search(tree, start)
  for page in @pages[index..] {
    for held in page[at..] {
      if not held.is_before(tree, end) { return }
      found.push(held.mutation)
    }

    at = 0
  }
}

pub fn Mutations.list(self) -> List<Held> {
  claim @is_listed_in(result)

  var all = List<Held>()
  all.reserve_exact(@pages.sum(page => page.size))
  for done, page in @pages {
    invariant lists(all, @pages, done)

    all.extend(page)
  }

  all
}

// Returns the page where a tree's mutation at a position belongs, and its place there.
fn Mutations.search(self, tree: Int, position: Int) -> (Int, Int) {
  claim is_place(@pages, result.0, result.1, tree, position)

  ended = @pages[..@pages.size - 1]
  index = ended.partition_point(page => page[page.size - 1].is_before(tree, position))
  (index, @pages[index].partition_point(held => held.is_before(tree, position)))
}

inline fn Held.is_at(self, tree: Int, position: Int) -> Bool {
  @tree == tree and @mutation.position == position
}

inline fn Held.is_before(self, tree: Int, position: Int) -> Bool {
  @tree < tree or (@tree == tree and @mutation.position < position)
}

// This is a hash, so that pages stay short however the trees and positions are spaced.
fn ends_page(tree: Int, position: Int) -> Bool {
  golden: u64 = 0x9e37_79b9_7f4a_7c15
  mixed = (u64.wrap(tree) *% golden +% u64.wrap(position)) *% golden
  ((mixed ^ (mixed >> 32)) *% golden) >> (64 - page_bits) == 0
}

// The claims are written in these terms.

// The mutation that a tree holds at a position.
pub spec fn Mutations.at(self, tree: Int, position: Int) -> Stored? {
  opaque

  claim if result is some(mutation) {
    mutation.position == position and any page in @pages {
      any held in page { held.tree == tree and held.mutation == mutation }
    }
  }

  claim every page in @pages {
    every held in page {
      if held.tree == tree and held.mutation.position == position { result == held.mutation }
    }
  }

  page = @pages[
    try @pages.find_where(
      each => each.any(held => held.tree == tree and held.mutation.position == position)
    )
  ]
  page[
    try page.find_where(held => held.tree == tree and held.mutation.position == position)
  ].mutation
}

// Whether this is `before` with one more mutation, in place of any at the same tree and position.
pub spec fn Mutations.follows(self, before: Mutations, held: Held) -> Bool {
  @count == before.count + 1 and every tree: Int {
    every position: Int {
      @at(tree, position)
        == if tree == held.tree and position == held.mutation.position {
          some(held.mutation)
        } else {
          before.at(tree, position)
        }
    }
  }
}

// Whether a list has just these mutations, in order.
pub spec fn Mutations.is_listed_in(self, all: [Held]) -> Bool {
  opaque

  are_in_order(all)
    and (every held in all { @at(held.tree, held.mutation.position) == held.mutation })
    and every tree: Int {
      every position: Int {
        @at(tree, position) is none
          or any held in all { held.tree == tree and held.mutation.position == position }
      }
    }
}

pub spec fn are_in_order(all: [Held]) -> Bool {
  every j in 0..all.size {
    every i in 0..j { precedes(all[i], all[j].tree, all[j].mutation.position) }
  }
}

pub spec fn precedes(held: Held, tree: Int, position: Int) -> Bool {
  held.tree < tree or (held.tree == tree and held.mutation.position < position)
}
