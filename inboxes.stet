// Holds the lines that have reached each tree, until the walk back in time comes to it.
//
// Each inbox is a linked list in one pool. Entries are reused as soon as they're read, so the pool
// only grows to the number of lines that are alive at one time, and tends to stay in the cache.

import ./overlaps { Line }

// The pool's first entry is never used, so that its index can end a list.
const end_of_list = 0

type Entry { line: Line, next: Int }

pub type Inboxes { heads: List<Int>, pool: List<Entry>, free: Int = end_of_list }

pub fn Inboxes.new(tree_count: Size) -> Inboxes {
  unused = Entry { line: Line { start: 0, end: 0, tree: 0 }, next: end_of_list }
  Inboxes { heads: List.filled(tree_count, end_of_list), pool: [unused] }
}

pub fn Inboxes.is_empty(self, tree: Int) -> Bool { @heads[tree] == end_of_list }

pub inline fn Inboxes.send(edit self, tree: Int, line: Line) {
  entry = Entry { line, next: @heads[tree] }
  if @free == end_of_list {
    @heads[tree] = @pool.size
    @pool.push(entry)
  } else {
    at = @free
    @free = @pool[at].next
    @pool[at] = entry
    @heads[tree] = at
  }
}

// Empties a tree's inbox into a list, with the line that was sent last at the front.
pub inline fn Inboxes.receive(edit self, tree: Int, edit lines: List<Line>) {
  lines.clear()
  var at = replace(edit @heads[tree], end_of_list)
  while at != end_of_list {
    edit entry = @pool[at]
    lines.push(entry.line)
    next = replace(edit entry.next, @free)
    @free = at
    at = next
  }
}
