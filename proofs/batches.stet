// Why a walk back in time, a batch of trees at a time, finds the trees that are needed.
//
// The walk has done the trees from `limit` on, and its next batch is those from `low` up to there.

part of history

// Whether the line from a needed tree has got as far as an ancestor that the walk hasn't done.
pub spec fn History.waits(self, tree: Int, ancestor: Int, limit: Int, position: Int) -> Bool {
  opaque

  claim if result {
    0 <= ancestor < limit <= tree < @table.tree_count() and @needs(tree, position)
  }

  @needs(tree, position)
    and ancestor < limit <= tree
    and @reaches(tree, ancestor, position)
    and every between in ancestor + 1..limit { not @table.descends(tree, between, position) }
}

// Whether any line has arrived at a tree. A sampled tree has its own.
pub spec fn History.is_reached(self, tree: Int, limit: Int, position: Int) -> Bool {
  @is_sampled(tree)
    or any other in limit..@table.tree_count() { @waits(other, tree, limit, position) }
}

// Whether no tree of the batch passes a line to another.
pub spec fn History.is_batch(self, low: Int, limit: Int, position: Int) -> Bool {
  0 <= low <= limit and every tree in low..limit {
    if @is_reached(tree, limit, position) and @table.parent(tree, position) is some(parent) {
      parent < low
    }
  }
}

// Whether the line that leaves a tree of the batch is from this needed tree.
pub spec fn History.carries(self, tree: Int, source: Int, limit: Int, position: Int) -> Bool {
  if @needs(tree, position) { source == tree } else { @waits(source, tree, limit, position) }
}

// The tree that one of the lines at an unsampled tree is from.
pub spec fn History.some_source(self, tree: Int, limit: Int, position: Int) -> Int {
  opaque

  require @is_reached(tree, limit, position), not @is_sampled(tree)
  claim @waits(result, tree, limit, position)

  all = range_list(0, @table.tree_count())
  prove every other in limit..@table.tree_count() {
    if @waits(other, tree, limit, position) { all[other] == other }
  }

  all.find_where(other => @waits(other, tree, limit, position)) else 0
}

// The last needed tree on the way to an ancestor, if none is before `from`.
spec fn History.last_needed(self, tree: Int, ancestor: Int, from: Int, position: Int) -> Int {
  opaque

  require 0 <= ancestor < from <= tree,
    @needs(tree, position),
    @table.descends(tree, ancestor, position)
  require every between in ancestor + 1..from {
    not (@table.descends(tree, between, position) and @needs(between, position))
  }

  decreases tree - from
  claim @needs(result, position)
    and @table.descends(tree, result, position)
    and @reaches(result, ancestor, position)

  if not (@table.descends(tree, from, position) and @needs(from, position)) {
    return @last_needed(tree, ancestor, from + 1, position)
  }

  shares_ancestors(self, tree, from, position)
  from
}

// The first tree before `limit` on the way to an ancestor.
spec fn History.first_before(self, tree: Int, ancestor: Int, limit: Int, position: Int) -> Int {
  opaque

  require ancestor < limit, @table.descends(tree, ancestor, position)
  decreases limit - ancestor
  claim ancestor <= result < limit and @table.descends(tree, result, position)
  claim every later in result + 1..limit { not @table.descends(tree, later, position) }

  if @table.descends(tree, limit - 1, position) {
    limit - 1
  } else {
    @first_before(tree, ancestor, limit - 1, position)
  }
}

// The last tree on the way to an ancestor, which is its child.
spec fn History.last_before(self, tree: Int, ancestor: Int, position: Int) -> Int {
  opaque

  require 0 <= ancestor < tree, @table.descends(tree, ancestor, position)
  decreases tree
  claim @table.descends(tree, result, position) and @table.parent(result, position) == ancestor

  inheritance.descends_through_parent(@table, tree, position)
  parent = @table.parent(tree, position) else never
  if parent == ancestor { tree } else { @last_before(parent, ancestor, position) }
}

pub proof fn shares_ancestors(history: History, tree: Int, near: Int, position: Int) {
  require history.table.descends(tree, near, position)
  claim every far in 0..=near {
    history.table.descends(tree, far, position) == history.table.descends(near, far, position)
  }
}

// Every line that will ever reach a tree of the batch has done so.
proof fn has_arrived(
  history: History,
  tree: Int,
  ancestor: Int,
  low: Int,
  limit: Int,
  position: Int,
) {
  require history.is_batch(low, limit, position), low <= ancestor < limit
  require history.needs(tree, position), history.table.descends(tree, ancestor, position)
  claim history.is_reached(ancestor, limit, position)
  claim every between in ancestor + 1..limit { not history.table.descends(tree, between, position) }

  sample = history.pair_for(tree, position).0
  shares_ancestors(history, sample, tree, position)
  first = history.first_before(sample, ancestor, limit, position)
  if first != sample {
    sampled_trees_are_needed(history, sample, position)
    source = history.last_needed(sample, first, first + 1, position)
    shares_ancestors(history, sample, source, position)
    unfold history.waits(source, first, limit, position)
    prove history.waits(source, first, limit, position)
  }

  prove history.is_reached(first, limit, position)
  shares_ancestors(history, sample, first, position)
  inheritance.descends_through_parent(history.table, first, position)
  prove first == ancestor
}

pub proof fn needed_trees_are_reached(
  history: History,
  tree: Int,
  low: Int,
  limit: Int,
  position: Int,
) {
  require history.is_batch(low, limit, position), low <= tree < limit, history.needs(tree, position)
  claim history.is_reached(tree, limit, position)

  has_arrived(history, tree, tree, low, limit, position)
}

pub proof fn waiting_lines_join(
  history: History,
  tree: Int,
  ancestor: Int,
  low: Int,
  limit: Int,
  position: Int,
) {
  require history.is_batch(low, limit, position), low <= ancestor < limit
  claim history.waits(tree, ancestor, limit, position)
    == (history.needs(tree, position) and history.reaches(tree, ancestor, position))
  claim history.joins(tree, ancestor, position)
    == (history.needs(ancestor, position) and history.waits(tree, ancestor, limit, position))

  if history.needs(tree, position) and history.reaches(tree, ancestor, position) {
    has_arrived(history, tree, ancestor, low, limit, position)
  }
}

// The trees that two of the lines that meet in this one are from.
pub spec fn History.two_sources(
  self,
  tree: Int,
  low: Int,
  limit: Int,
  position: Int,
) -> (Int, Int) {
  opaque

  require @is_batch(low, limit, position),
    low <= tree < limit,
    @needs(tree, position),
    not @is_sampled(tree)
  claim result.0 != result.1
    and @waits(result.0, tree, limit, position)
    and @waits(result.1, tree, limit, position)

  (a, b) = @pair_for(tree, position)
  sampled_trees_are_needed(self, a, position)
  sampled_trees_are_needed(self, b, position)
  (first, second) =
    (@last_needed(a, tree, tree + 1, position), @last_needed(b, tree, tree + 1, position))
  waiting_lines_join(self, first, tree, low, limit, position)
  waiting_lines_join(self, second, tree, low, limit, position)
  (first, second)
}

pub proof fn two_lines_meet(
  history: History,
  first: Int,
  second: Int,
  tree: Int,
  limit: Int,
  position: Int,
) {
  require first != second,
    history.waits(first, tree, limit, position),
    history.waits(second, tree, limit, position)
  claim history.needs(tree, position)

  unfold history.waits(first, tree, limit, position)
  unfold history.waits(second, tree, limit, position)
  (a, b) = (history.pair_for(first, position).0, history.pair_for(second, position).0)
  shares_ancestors(history, a, first, position)
  shares_ancestors(history, b, second, position)
  latest = history.latest_shared(a, b, tree, history.table.tree_count(), position)
  meetings_are_needed(history, a, b, latest, position)
  shares_ancestors(history, a, latest, position)
  shares_ancestors(history, b, latest, position)
  if latest > tree {
    prove latest >= first and latest >= second
    prove history.table.descends(first, second, position)
      or history.table.descends(second, first, position)
  }
}

// A line that leaves the batch waits at its tree's parent, and wasn't there before.
pub proof fn carried_line_waits(
  history: History,
  tree: Int,
  source: Int,
  parent: Int,
  low: Int,
  limit: Int,
  position: Int,
) {
  require history.is_batch(low, limit, position), low <= tree < limit
  require history.carries(tree, source, limit, position),
    history.table.parent(tree, position) == parent
  claim history.waits(source, parent, low, position)
    and not history.waits(source, parent, limit, position)
  claim history.table.descends(source, tree, position)

  if history.needs(tree, position) {
    needed_trees_are_reached(history, tree, low, limit, position)
  }

  shares_ancestors(history, source, tree, position)
  inheritance.descends_through_parent(history.table, tree, position)
}

pub proof fn has_one_carrier(
  history: History,
  source: Int,
  a: Int,
  b: Int,
  parent: Int,
  position: Int,
) {
  require history.table.descends(source, a, position), history.table.descends(source, b, position)
  require history.table.parent(a, position) == parent, history.table.parent(b, position) == parent
  claim a == b

  shares_ancestors(history, source, max(a, b), position)
  inheritance.descends_through_parent(history.table, max(a, b), position)
}

pub proof fn goes_on_waiting(
  history: History,
  source: Int,
  ancestor: Int,
  low: Int,
  limit: Int,
  position: Int,
) {
  require ancestor < low <= limit, history.waits(source, ancestor, limit, position)
  claim history.waits(source, ancestor, low, position)
}

// The tree of the batch that a line which has begun to wait came through.
pub spec fn History.carrier(
  self,
  source: Int,
  ancestor: Int,
  low: Int,
  limit: Int,
  position: Int,
) -> Int {
  opaque

  require @is_batch(low, limit, position),
    @waits(source, ancestor, low, position),
    not @waits(source, ancestor, limit, position)
  claim low <= result < limit
    and @carries(result, source, limit, position)
    and @table.parent(result, position) == ancestor
  claim @is_reached(result, limit, position)

  unfold @waits(source, ancestor, low, position)
  unfold @waits(source, ancestor, limit, position)
  child = @last_before(source, ancestor, position)
  shares_ancestors(self, source, child, position)
  inheritance.descends_through_parent(@table, child, position)
  prove low <= child < limit
  waiting_lines_join(self, source, child, low, limit, position)
  has_arrived(self, source, child, low, limit, position)
  child
}

// The line that leaves a tree of the batch is from its heir.
pub proof fn lines_are_from_heirs(
  history: History,
  heir: Int,
  tree: Int,
  low: Int,
  limit: Int,
  position: Int,
) {
  require history.is_batch(low, limit, position), low <= tree < limit
  claim history.is_heir(heir, tree, position) == history.carries(tree, heir, limit, position)
  claim if history.is_heir(heir, tree, position) { history.is_reached(tree, limit, position) }

  waiting_lines_join(history, heir, tree, low, limit, position)
  if history.needs(tree, position) {
    needed_trees_are_reached(history, tree, low, limit, position)
  }
}

pub proof fn has_one_heir(history: History, a: Int, b: Int, tree: Int, position: Int) {
  require history.is_heir(a, tree, position), history.is_heir(b, tree, position)
  claim a == b

  if a != b { two_lines_meet(history, a, b, tree, tree + 1, position) }
}

// Two of the children through which lines reach an unsampled tree that's needed.
pub spec fn History.two_children(self, tree: Int, position: Int) -> (Int, Int) {
  opaque

  require @needs(tree, position), not @is_sampled(tree)
  claim result.0 != result.1
    and @table.parent(result.0, position) == tree
    and @table.parent(result.1, position) == tree

  (a, b) = @pair_for(tree, position)
  (first, second) = (@last_before(a, tree, position), @last_before(b, tree, position))
  prove not @table.share(a, b, first, position)
  (first, second)
}
