// The mutations that trees hold. A tree holds its own, and after a collection, those that it
// inherited from ancestors that were spliced out.

// The origin is the label of the tree that it arose in.
pub data Mutation { position: Int, allele: Int, origin: Int }

pub data Held { tree: Int, mutation: Mutation }

// A page has about 2^page_bits mutations.
const page_bits = 7

// The mutations are in order of tree and then position, and a tree holds no more than one at each.
// They're cut into pages, so that adding one moves few others. Where a page ends depends only on
// the trees and positions, and not on the order that they came in. That's what lets `==` compare
// pedigrees. The last page is never ended, and may be empty.
pub type Mutations {
  pages: List<List<Held>> = [[]],
  // This includes any that have been replaced.
  pub readonly count: Size = 0,
}

Mutations is Equal

pub fn Mutations.new() -> Mutations { Mutations {} }

// Replaces any mutation that the tree holds at the same position.
pub fn Mutations.put(edit self, held: Held) {
  (tree, position) = (held.tree, held.mutation.position)
  (index, at) = @search(tree, position)
  @count += 1
  edit page = @pages[index]
  if at < page.size and page[at].is_at(tree, position) {
    page[at] = held
    return
  }

  page.insert(at, held)
  if ends_page(tree, position) {
    rest = page.split_off(at + 1)
    page.shrink_to_fit()
    @pages.insert(index + 1, rest)
  }
}

pub fn Mutations.get(self, tree: Int, position: Int) -> Mutation? {
  (index, at) = @search(tree, position)
  held = try @pages[index].get(at)
  if held.is_at(tree, position) { held.mutation } else { none }
}

// Adds those that a tree holds from start up to end.
pub fn Mutations.copy_to(self, tree: Int, start: Int, end: Int, edit found: List<Mutation>) {
  var (index, at) = @search(tree, start)
  for page in @pages[index..] {
    for held in page[at..] {
      if not held.is_before(tree, end) { return }
      found.push(held.mutation)
    }

    at = 0
  }
}

pub fn Mutations.list(self) -> List<Held> {
  var all = List<Held>()
  all.reserve_exact(@pages.sum(page => page.size))
  for page in @pages { all.extend(page) }
  all
}

// Returns the page where a tree's mutation at a position belongs, and its place there.
fn Mutations.search(self, tree: Int, position: Int) -> (Int, Int) {
  ended = @pages[..@pages.size - 1]
  index = ended.partition_point(page => page[page.size - 1].is_before(tree, position))
  (index, @pages[index].partition_point(held => held.is_before(tree, position)))
}

inline fn Held.is_at(self, tree: Int, position: Int) -> Bool {
  @tree == tree and @mutation.position == position
}

inline fn Held.is_before(self, tree: Int, position: Int) -> Bool {
  @tree < tree or (@tree == tree and @mutation.position < position)
}

// This is a hash, so that pages stay short however the trees and positions are spaced.
fn ends_page(tree: Int, position: Int) -> Bool {
  golden: u64 = 0x9e37_79b9_7f4a_7c15
  mixed = (u64.wrap(tree) *% golden +% u64.wrap(position)) *% golden
  ((mixed ^ (mixed >> 32)) *% golden) >> (64 - page_bits) == 0
}
