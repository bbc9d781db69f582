// Holds the lines that have reached each tree, until the walk back in time comes to it.
//
// A linked list for every tree would miss the cache at each step in a large population. So the
// trees are grouped in blocks, and a line is only appended to its block's pile. When the walk
// reaches a block, its pile is linked into a list for each tree, and is small enough to stay in the
// cache.

import ./overlaps { Line }

const block_size = 256
const end_of_list = -1

// Until its block is opened, an entry's `next` is its tree's place in the block.
type Entry { line: Line, next: Int }

pub type Inboxes {
  piles: List<List<Entry>>,
  spare_piles: List<List<Entry>> = [],
  // The rest is about the open block.
  first_tree: Size,
  entries: List<Entry> = [],
  heads: [Int; block_size] = [end_of_list; block_size],
  free: Int = end_of_list,
}

pub fn Inboxes.new(tree_count: Size) -> Inboxes {
  block_count = tree_count.ceil_div(block_size)
  Inboxes { piles: List.filled(block_count, []), first_tree: block_count * block_size }
}

// Moves on to a tree. Every tree has to be visited, from the last to the first, and have its lines
// received before the next.
pub inline fn Inboxes.visit(edit self, tree: Size) {
  if tree < @first_tree { @open_block(tree / block_size) }
}

fn Inboxes.open_block(edit self, block: Size) {
  if not @entries.is_empty() {
    @entries.clear()
    @spare_piles.push(@entries.take())
  }

  @entries = @piles[block].take()
  @first_tree = block * block_size
  @free = end_of_list
  for at, edit entry in @entries { entry.next = replace(edit @heads[entry.next], at) }
}

pub fn Inboxes.is_empty(self, tree: Size) -> Bool { @heads[tree % block_size] == end_of_list }

// Sends a line to a tree that hasn't been visited yet.
pub inline fn Inboxes.send(edit self, tree: Size, line: Line) {
  place = tree % block_size
  if tree < @first_tree {
    edit pile = @piles[tree / block_size]
    if pile.is_empty() { pile = @spare_piles.pop() else [] }
    pile.push(Entry { line, next: place })
  } else if @free == end_of_list {
    @entries.push(Entry { line, next: replace(edit @heads[place], @entries.size) })
  } else {
    at = replace(edit @free, @entries[@free].next)
    @entries[at] = Entry { line, next: replace(edit @heads[place], at) }
  }
}

// Empties the visited tree's inbox into a list, with the line that was sent last at the front.
pub inline fn Inboxes.receive(edit self, tree: Size, edit lines: List<Line>) {
  lines.clear()
  var at = replace(edit @heads[tree % block_size], end_of_list)
  while at != end_of_list {
    edit entry = @entries[at]
    lines.push(entry.line)
    next = replace(edit entry.next, @free)
    @free = at
    at = next
  }
}
