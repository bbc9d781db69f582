// Reads what one tree carries, by going back through its ancestors.

import ./carrying
import ./inheritance { Inheritance }
import ./mutations { Mutations, Stored }

pub fn carried_at(table: Inheritance, held: Mutations, tree: Size, position: Int) -> Stored? {
  proved require tree < table.tree_count() and 0 <= position < table.genome_length
  claim result == carrying.carried(table, held, tree, position)

  var ancestor: Int = tree
  loop {
    invariant carrying.holder(table, held, ancestor, position)
      == carrying.holder(table, held, tree, position)

    if held.get(ancestor, position) is some(mutation) { return mutation }
    ancestor = try table.parent_at(ancestor, position)
  }
}

// The positions from start up to end were inherited from this ancestor.
data Share { ancestor: Int, start: Int, end: Int }

// Following a share costs about as much as copying this many mutations.
const mutations_per_step = 4

// Returns all that a tree carries, in order of position. Its ancestors are taken youngest first, so
// that shares which were cut apart can be joined again, and the nearest mutation is found first.
//
// At first every share is followed. Once that has taken a step for each position where a mutation
// is stored, it's worth listing those, and following only the shares that may still lead to one.
pub fn carried(table: Inheritance, held: Mutations, tree: Size) -> List<Stored> {
  var waiting = Heap<Share>(), found = List<Stored>()
  var steps_left = held.positions.count() else Int.max_value()
  waiting.push(Share { ancestor: tree, start: 0, end: table.genome_length }, comes_first)
  while waiting.peek() is some(first) {
    invariant every each in waiting.items() { each.end <= table.genome_length }

    if table.link_count_of(first.ancestor) + found.size / mutations_per_step >= steps_left {
      find_rest(table, held, waiting.unordered(), edit found)
      break
    }

    var Share { ancestor, start, end } = first
    waiting.pop(comes_first)
    while waiting.peek() is some(next) and next.ancestor == ancestor and next.start == end {
      invariant end <= table.genome_length
        and every each in waiting.items() { each.end <= table.genome_length }

      end = next.end
      waiting.pop(comes_first)
    }

    // The next ancestor's links can be loaded while this one's are read.
    if waiting.peek() is some(next) {
      table.prefetch(next.ancestor, table.range(next.start, next.end))
    }

    held.copy_to(ancestor, start, end, edit found)
    table.each_link_in(ancestor, table.range(start, end), link => {
      invariant every each in waiting.items() { each.end <= table.genome_length }

      part = Share { ancestor: link.parent, start: max(start, link.start), end: min(end, link.end) }
      waiting.push(part, comes_first)
      steps_left -= 1
    })
  }

  found.sort_by_int(mutation => mutation.position)
  found.dedup_by(mutation => mutation.position)
  found
}

// Goes on from these shares, but only for the positions where a mutation is stored and none has
// been found. Each step is one that asking at such a position would take too. The shares that wait
// here start and end at indexes of those positions.
fn find_rest(table: Inheritance, held: Mutations, shares: [Share], edit found: List<Stored>) {
  positions = held.positions.sorted()
  var wanted = Wanted.new(positions.size), waiting = Heap<Share>()
  for mutation in found { wanted.cross_off(count_before(positions, mutation.position)) }
  for share in shares {
    (start, end) = (count_before(positions, share.start), count_before(positions, share.end))
    if start < end { waiting.push(Share { ..share, start, end }, comes_first) }
  }

  while waiting.pop(comes_first) is some(share) {
    var Share { ancestor, start, end } = share
    while waiting.peek() is some(next)
        and next.ancestor == ancestor
        and next.start <= wanted.first_from(end) {
      end = max(end, next.end)
      waiting.pop(comes_first)
    }

    var at = wanted.first_from(start)
    while at < end {
      mutation = held.first_in(ancestor, positions[at], positions[end - 1] + 1) else break
      found.push(mutation)
      at += count_before(positions[at..end], mutation.position)
      wanted.cross_off(at)
      at = wanted.first_from(at)
    }

    at = wanted.first_from(start)
    while at < end {
      var stop = at + 1
      if table.link_at(ancestor, positions[at]) is some(link) {
        stop = at + count_before(positions[at..end], link.end)
        waiting.push(Share { ancestor: link.parent, start: at, end: stop }, comes_first)
      }

      at = wanted.first_from(stop)
    }
  }
}

inline fn count_before(positions: [Int], position: Int) -> Int {
  positions.partition_point(each => each < position)
}

// The indexes that haven't been crossed off. Each that has leads to a later one, and the one past
// the end never is.
type Wanted { next: List<Int> }

fn Wanted.new(count: Size) -> Wanted { Wanted { next: List.filled_by(count + 1, index => index) } }

fn Wanted.cross_off(edit self, index: Int) { @next[index] = max(@next[index], index + 1) }

// This shortens the way for next time.
inline fn Wanted.first_from(edit self, index: Int) -> Int {
  var at = index
  while @next[at] != at {
    @next[at] = @next[@next[at]]
    at = @next[at]
  }

  at
}

fn comes_first(a: Share, b: Share) -> Bool {
  a.ancestor > b.ancestor or (a.ancestor == b.ancestor and a.start < b.start)
}
