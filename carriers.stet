// Reads what one tree carries, by going back through its ancestors.

import ./carrying
import ./inheritance { Inheritance }
import ./mutations { Mutations, Stored }

pub fn carried_at(table: Inheritance, held: Mutations, tree: Size, position: Int) -> Stored? {
  proved require tree < table.tree_count() and 0 <= position < table.genome_length
  claim result == carrying.carried(table, held, tree, position)

  var ancestor: Int = tree
  loop {
    invariant carrying.holder(table, held, ancestor, position)
      == carrying.holder(table, held, tree, position)

    if held.get(ancestor, position) is some(mutation) { return mutation }
    ancestor = try table.parent_at(ancestor, position)
  }
}

// Returns all that a tree carries, in order of position. Its ancestors are taken youngest first, so
// that segments which were cut apart can be joined again, and the nearest mutation is found first.
//
// At first every segment is followed. Once that has spent its budget, a Search takes over, which
// only follows what may still lead to a mutation.
pub fn carried(table: Inheritance, held: Mutations, tree: Size) -> List<Stored> {
  position_count = held.positions.count()
  if position_count == 0 { return [] }

  var waiting = Heap<Segment>(), found = List<Stored>(), budget = Budget { position_count }
  waiting.push(Segment { ancestor: tree, start: 0, end: table.genome_length }, Segment.precedes)
  while waiting.peek() is some(first) {
    invariant are_in_genome(waiting, table)

    if budget.is_spent(table, first, found.size) {
      find_rest(table, held, waiting.unordered(), edit found)
      break
    }

    segment = pop_joined(first, edit waiting, proof_only(table))
    prefetch_next(table, waiting)
    held.copy_to(segment.ancestor, segment.start, segment.end, edit found)
    budget.steps += pass_to_parents(table, segment, edit waiting)
  }

  found.sort_by_int(mutation => mutation.position)
  found.dedup_by(mutation => mutation.position)
  found
}

// A search starts by listing the positions where a mutation is stored, which takes a step for each.
// So it's only worth starting one after as many steps without it.
type Budget {
  // This is none if there are too many positions to list. The whole ancestry is then read.
  position_count: Size?,
  // Following a segment is one step.
  steps: Int = 0,
}

// A step costs about as much as copying this many mutations.
const mutations_per_step = 4

// This counts the mutations that have been found, and the most steps that the next segment can add.
inline fn Budget.is_spent(self, table: Inheritance, next: Segment, found_count: Size) -> Bool {
  limit = @position_count else return false
  table.link_count_of(next.ancestor) + found_count / mutations_per_step >= limit - @steps
}

// The positions of the genome from start up to end were inherited from this ancestor.
data Segment { ancestor: Int, start: Int, end: Int }

fn Segment.precedes(self, other: Segment) -> Bool {
  @ancestor > other.ancestor or (@ancestor == other.ancestor and @start < other.start)
}

// Takes the first segment, joined with any that carry on from it in the same ancestor.
inline fn pop_joined(
  first: Segment,
  edit waiting: Heap<Segment>,
  table: ProofOnly<Inheritance>,
) -> Segment {
  proved require are_in_genome(waiting, table) and first.end <= table.genome_length
  claim are_in_genome(waiting, table) and result.end <= table.genome_length

  var joined = first
  waiting.pop(Segment.precedes)
  while waiting.peek() is some(next)
      and next.ancestor == joined.ancestor
      and next.start == joined.end {
    joined.end = next.end
    waiting.pop(Segment.precedes)
  }

  joined
}

// The next ancestor's links can be loaded while this one's are read.
inline fn prefetch_next(table: Inheritance, waiting: Heap<Segment>) {
  next = waiting.peek() else return
  table.prefetch(next.ancestor, table.range(next.start, next.end))
}

// Adds the part of a segment that came by each link, and returns how many there were.
inline fn pass_to_parents(
  table: Inheritance,
  segment: Segment,
  edit waiting: Heap<Segment>,
) -> Int {
  proved require are_in_genome(waiting, table) and segment.end <= table.genome_length
  claim are_in_genome(waiting, table)

  Segment { ancestor, start, end } = segment
  before = waiting.size
  table.each_link_in(ancestor, table.range(start, end), link => {
    part = Segment { ancestor: link.parent, start: max(start, link.start), end: min(end, link.end) }
    waiting.push(part, Segment.precedes)
  })

  waiting.size - before
}

spec fn are_in_genome(segments: Heap<Segment>, table: Inheritance) -> Bool {
  every segment in segments.items() { segment.end <= table.genome_length }
}

// Goes on from these segments, but only for the positions where a mutation is stored and none has
// been found. Each step is one that asking at such a position would take too.
fn find_rest(table: Inheritance, held: Mutations, segments: [Segment], edit found: List<Stored>) {
  var search = Search.new(held.positions.sorted(), segments, found)
  while search.pop_joined() is some(query) {
    search.look_in_ancestor(held, query, edit found)
    search.pass_to_parents(table, query)
  }
}

type Search {
  // Where any tree holds a mutation, in order.
  positions: List<Int>,
  // The indexes of those where none has been found yet.
  wanted: Wanted,
  waiting: Heap<Query>,
}

// Asks what an ancestor carries at some of a search's positions, which are given by their indexes.
data Query { ancestor: Int, start_index: Int, end_index: Int }

fn Query.precedes(self, other: Query) -> Bool {
  @ancestor > other.ancestor or (@ancestor == other.ancestor and @start_index < other.start_index)
}

inline fn Search.new(take positions: List<Int>, segments: [Segment], found: [Stored]) -> Search {
  var wanted = Wanted.new(positions.size), waiting = Heap<Query>()
  for mutation in found { wanted.cross_off(count_before(positions, mutation.position)) }
  for Segment { ancestor, start, end } in segments {
    (start_index, end_index) = (count_before(positions, start), count_before(positions, end))
    if start_index < end_index {
      waiting.push(Query { ancestor, start_index, end_index }, Query.precedes)
    }
  }

  Search { positions, wanted, waiting }
}

// Takes the first query, joined with any of the same ancestor that leave nothing wanted between.
inline fn Search.pop_joined(edit self) -> Query? {
  var joined = try @waiting.pop(Query.precedes)
  while @waiting.peek() is some(next)
      and next.ancestor == joined.ancestor
      and next.start_index <= @wanted.first_from(joined.end_index) {
    joined.end_index = max(joined.end_index, next.end_index)
    @waiting.pop(Query.precedes)
  }

  joined
}

// Adds the mutations that the ancestor itself holds, and crosses off their positions.
inline fn Search.look_in_ancestor(
  edit self,
  held: Mutations,
  query: Query,
  edit found: List<Stored>,
) {
  Query { ancestor, start_index, end_index } = query
  var at = @wanted.first_from(start_index)
  while at < end_index {
    mutation = held.first_in(ancestor, @positions[at], @positions[end_index - 1] + 1) else break
    found.push(mutation)
    at += count_before(@positions[at..end_index], mutation.position)
    @wanted.cross_off(at)
    at = @wanted.first_from(at)
  }
}

// Asks the ancestor's parents about the positions that are still wanted.
inline fn Search.pass_to_parents(edit self, table: Inheritance, query: Query) {
  Query { ancestor, start_index, end_index } = query
  var at = @wanted.first_from(start_index)
  while at < end_index {
    var stop = at + 1
    if table.link_at(ancestor, @positions[at]) is some(link) {
      stop = at + count_before(@positions[at..end_index], link.end)
      @waiting.push(
        Query { ancestor: link.parent, start_index: at, end_index: stop },
        Query.precedes,
      )
    }

    at = @wanted.first_from(stop)
  }
}

inline fn count_before(positions: [Int], position: Int) -> Int {
  positions.partition_point(each => each < position)
}

// The indexes that haven't been crossed off. Each that has leads to a later one, and the one past
// the end never is.
type Wanted { next: List<Int> }

fn Wanted.new(count: Size) -> Wanted { Wanted { next: List.filled_by(count + 1, index => index) } }

fn Wanted.cross_off(edit self, index: Int) { @next[index] = max(@next[index], index + 1) }

// This shortens the way for next time.
inline fn Wanted.first_from(edit self, index: Int) -> Int {
  var at = index
  while @next[at] != at {
    @next[at] = @next[@next[at]]
    at = @next[at]
  }

  at
}
