// Why a table that a history collects to has the same common ancestors, and collects to itself.

part of history

// Numbers.

pub proof fn counts_next(history: History, tree: Int) {
  require tree >= 0
  claim history.new_number(tree + 1) == history.new_number(tree) + Int(history.keeps(tree))
}

pub proof fn numbers_are_in_order(history: History, a: Int, b: Int) {
  require 0 <= a <= b
  decreases b

  about history.new_number(a), history.new_number(b)
  claim history.new_number(a) + Int(a < b and history.keeps(a)) <= history.new_number(b)

  if a < b { numbers_are_in_order(history, a, b - 1) }
}

// The tree before `limit` that gets this number.
pub spec fn History.old_number(self, number: Int, limit: Int) -> Int {
  opaque

  require 0 <= number < @new_number(limit)
  decreases limit
  claim 0 <= result < limit and @keeps(result) and @new_number(result) == number

  counts_next(self, limit - 1)
  if number < @new_number(limit - 1) { @old_number(number, limit - 1) } else { limit - 1 }
}

pub proof fn needed_trees_are_kept(history: History, tree: Int, position: Int) {
  require 0 <= position < history.table.genome_length

  about history.needs(tree, position)
  claim if history.needs(tree, position) { history.keeps(tree) }
}

// Needed trees.

pub proof fn sampled_trees_are_needed(history: History, tree: Int, position: Int) {
  require history.is_sampled(tree)
  claim history.needs(tree, position)
}

pub proof fn meetings_are_needed(history: History, a: Int, b: Int, tree: Int, position: Int) {
  require history.is_sampled(a), history.is_sampled(b), history.table.meet_in(a, b, tree, position)
  claim history.needs(tree, position)
}

// Two sampled trees whose lines meet in this one.
pub spec fn History.pair_for(self, tree: Int, position: Int) -> (Int, Int) {
  opaque

  require @needs(tree, position)
  claim @is_sampled(result.0)
    and @is_sampled(result.1)
    and @table.meet_in(result.0, result.1, tree, position)

  unfold @needs(tree, position)
  all = range_list(0, @table.tree_count())
  a = all.find_where(
    first => @is_sampled(first) and any second in 0..@table.tree_count() {
      @is_sampled(second) and @table.meet_in(first, second, tree, position)
    }
  ) else 0
  b = all.find_where(second => @is_sampled(second) and @table.meet_in(a, second, tree, position))
    else 0
  (a, b)
}

// The nearest needed ancestor of a tree that has this one, and none from `limit` on.
pub spec fn History.nearest(self, tree: Int, ancestor: Int, limit: Int, position: Int) -> Int {
  opaque

  require ancestor < limit <= tree,
    @table.descends(tree, ancestor, position),
    @needs(ancestor, position)
  require every between in limit..tree {
    not (@table.descends(tree, between, position) and @needs(between, position))
  }

  decreases limit - ancestor
  claim ancestor <= result and @needs(result, position) and @reaches(tree, result, position)

  next = limit - 1
  if @table.descends(tree, next, position) and @needs(next, position) {
    next
  } else {
    @nearest(tree, ancestor, next, position)
  }
}

proof fn joins_one(history: History, tree: Int, a: Int, b: Int, position: Int) {
  require history.joins(tree, a, position), history.joins(tree, b, position)

  about history.joins(tree, a, position), history.joins(tree, b, position)
  claim a == b
}

// The collected table.

pub proof fn has_parent(
  history: History,
  after: Inheritance,
  tree: Int,
  ancestor: Int,
  position: Int,
) {
  require history.collects_to(after), history.keeps(tree), history.keeps(ancestor)
  require 0 <= position < after.genome_length
  claim (after.parent(history.new_number(tree), position) == history.new_number(ancestor))
    == history.joins(tree, ancestor, position)

  links = after.links(history.new_number(tree))
  prove history.leaves(tree, links)
  unfold history.leaves(tree, links)
}

proof fn keeps_descent(
  history: History,
  after: Inheritance,
  tree: Int,
  ancestor: Int,
  position: Int,
) {
  require history.collects_to(after), history.needs(tree, position), history.keeps(ancestor)
  require 0 <= position < after.genome_length
  decreases tree
  claim after.descends(history.new_number(tree), history.new_number(ancestor), position)
    == (history.needs(ancestor, position) and history.table.descends(tree, ancestor, position))

  new = history.new_number(tree)
  if ancestor >= tree { return }
  if history.needs(ancestor, position) and history.table.descends(tree, ancestor, position) {
    next = history.nearest(tree, ancestor, tree, position)
    has_parent(history, after, tree, next, position)
    inheritance.ancestors_are_in_line(history.table, tree, next, ancestor, position)
    keeps_descent(history, after, next, ancestor, position)
  } else {
    if after.parent(new, position) is some(parent) {
      next = history.old_number(parent, tree)
      keeps_descent(history, after, next, ancestor, position)
    }
  }
}

// The most recent ancestor that two trees share, if they share this one and none from `limit` on.
pub spec fn History.latest_shared(
  self,
  a: Int,
  b: Int,
  ancestor: Int,
  limit: Int,
  position: Int,
) -> Int {
  opaque

  require ancestor < limit, @table.share(a, b, ancestor, position)
  require every later in limit..@table.tree_count() { not @table.share(a, b, later, position) }
  decreases limit - ancestor
  claim ancestor <= result and @table.meet_in(a, b, result, position)

  if @table.share(a, b, limit - 1, position) {
    limit - 1
  } else {
    @latest_shared(a, b, ancestor, limit - 1, position)
  }
}

pub proof fn keeps_meeting(
  history: History,
  after: Inheritance,
  a: Int,
  b: Int,
  tree: Int,
  position: Int,
) {
  require history.collects_to(after),
    history.is_sampled(a),
    history.is_sampled(b),
    history.keeps(tree)
  require 0 <= position < after.genome_length

  spec new_a = history.new_number(a)
  spec new_b = history.new_number(b)
  claim after.meet_in(new_a, new_b, history.new_number(tree), position)
    == history.table.meet_in(a, b, tree, position)
  claim if after.share(new_a, new_b, history.new_number(tree), position) {
    history.table.share(a, b, tree, position)
  }

  count = history.table.tree_count()
  sampled_trees_are_needed(history, a, position)
  keeps_descent(history, after, a, tree, position)
  keeps_descent(history, after, b, tree, position)
  if not history.table.share(a, b, tree, position) { return }
  latest = history.latest_shared(a, b, tree, count, position)
  meetings_are_needed(history, a, b, latest, position)
  keeps_descent(history, after, a, latest, position)
  keeps_descent(history, after, b, latest, position)
  prove every later in history.new_number(latest) + 1..after.tree_count() {
    not after.share(new_a, new_b, later, position)
  } by {
    other = history.old_number(later, count)
    keeps_descent(history, after, a, other, position)
    keeps_descent(history, after, b, other, position)
  }
}

pub proof fn keeps_common_ancestor(
  history: History,
  after: Inheritance,
  a: Int,
  b: Int,
  was: Int?,
  now: Int?,
  position: Int,
) {
  require history.collects_to(after), history.is_sampled(a), history.is_sampled(b)
  require 0 <= position < after.genome_length
  require history.table.is_common_ancestor(was, a, b, position)
  require after.is_common_ancestor(now, history.new_number(a), history.new_number(b), position)
  claim if was is some(tree) {
    history.keeps(tree) and now == history.new_number(tree)
  } else {
    now is none
  }

  sampled_trees_are_needed(history, a, position)
  if was is some(tree) {
    meetings_are_needed(history, a, b, tree, position)
    keeps_meeting(history, after, a, b, tree, position)
  } else {
    if now is some(number) {
      keeps_meeting(
        history,
        after,
        a,
        b,
        history.old_number(number, history.table.tree_count()),
        position,
      )
    }
  }
}

// A second collection.

// Whether `second` is what a collection of `first` leaves.
pub spec fn follows(second: History, first: History) -> Bool {
  first.table.genome_length > 0
    and first.collects_to(second.table)
    and every tree in 0..first.table.tree_count() {
      if first.keeps(tree) {
        second.is_sampled(first.new_number(tree)) == first.is_sampled(tree)
      }
    }
}

pub proof fn needs_the_same(second: History, first: History, tree: Int, position: Int) {
  require follows(second, first), first.keeps(tree), 0 <= position < first.table.genome_length
  claim second.needs(first.new_number(tree), position) == first.needs(tree, position)

  new = first.new_number(tree)
  if first.needs(tree, position) {
    (a, b) = first.pair_for(tree, position)
    sampled_trees_are_needed(first, a, position)
    sampled_trees_are_needed(first, b, position)
    keeps_meeting(first, second.table, a, b, tree, position)
  }

  if second.needs(new, position) {
    (new_a, new_b) = second.pair_for(new, position)
    a = first.old_number(new_a, first.table.tree_count())
    b = first.old_number(new_b, first.table.tree_count())
    keeps_meeting(first, second.table, a, b, tree, position)
  }
}

// A tree that's left only has a parent where both are needed.
pub proof fn needs_each_link(second: History, first: History, tree: Int, position: Int) {
  require follows(second, first)
  claim if second.table.parent(tree, position) is some(parent) {
    second.joins(tree, parent, position)
  }

  if second.table.parent(tree, position) is some(parent) {
    child = first.old_number(tree, first.table.tree_count())
    ancestor = first.old_number(parent, first.table.tree_count())
    has_parent(first, second.table, child, ancestor, position)
    needs_the_same(second, first, child, position)
    inheritance.descends_through_parent(second.table, tree, position)
  }
}

pub proof fn keeps_each_tree(second: History, first: History, number: Int) {
  require follows(second, first), 0 <= number <= second.table.tree_count()
  decreases number
  claim second.new_number(number) == number
  claim every tree in 0..number { second.keeps(tree) }

  if number == 0 { return }
  keeps_each_tree(second, first, number - 1)
  tree = first.old_number(number - 1, first.table.tree_count())
  prove every position in 0..first.table.genome_length {
    if first.needs(tree, position) { second.keeps(number - 1) }
  } by {
    needs_the_same(second, first, tree, position)
  }
}

pub proof fn collects_to_itself(second: History, first: History, third: Inheritance, tree: Int) {
  require follows(second, first), second.collects_to(third), 0 <= tree < second.table.tree_count()
  claim third.links(tree) == second.table.links(tree)

  count = second.table.tree_count()
  keeps_each_tree(second, first, count)
  keeps_each_tree(second, first, tree)
  prove every position in 0..third.genome_length {
    third.parent(tree, position) == second.table.parent(tree, position)
  } by {
    needs_each_link(second, first, tree, position)
    if second.table.parent(tree, position) is some(parent) {
      keeps_each_tree(second, first, parent)
      has_parent(second, third, tree, parent, position)
    } else {
      if third.parent(tree, position) is some(parent) {
        keeps_each_tree(second, first, parent)
        has_parent(second, third, tree, parent, position)
        unfold second.joins(tree, parent, position)
        inheritance.descends_through_parent(second.table, tree, position)
      }
    }
  }

  child = first.old_number(tree, first.table.tree_count())
  unfold first.leaves(child, second.table.links(tree))
  unfold second.leaves(tree, third.links(tree))
  joined_links_are_unique(
    third,
    second.table,
    tree,
    max(third.links(tree).size, second.table.links(tree).size),
  )
}

pub proof fn collects_one_way(history: History, a: Inheritance, b: Inheritance, tree: Int) {
  spec number = history.new_number(tree)

  require history.collects_to(a), history.collects_to(b), history.keeps(tree)

  claim a.links(number) == b.links(number)

  prove every position in 0..a.genome_length {
    a.parent(number, position) == b.parent(number, position)
  } by {
    if (a.parent(number, position) else b.parent(number, position)) is some(parent) {
      has_parent(history, a, tree, history.old_number(parent, tree), position)
    }
  }

  joined_links_are_unique(a, b, number, max(a.links(number).size, b.links(number).size))
}

// Parents can only be written as joined links in one way. This is about the first `count` links.
proof fn joined_links_are_unique(a: Inheritance, b: Inheritance, tree: Int, count: Int) {
  spec ours = a.links(tree)
  spec theirs = b.links(tree)

  require a.genome_length == b.genome_length, are_joined(ours), are_joined(theirs)
  require every position in 0..a.genome_length {
    a.parent(tree, position) == b.parent(tree, position)
  }

  decreases count

  claim every at in 0..count { ours.get(at) == theirs.get(at) }

  if count <= 0 { return }
  joined_links_are_unique(a, b, tree, count - 1)
  starts_no_later(a, b, tree, count - 1)
  starts_no_later(b, a, tree, count - 1)
  if count <= ours.size {
    ends_no_later(a, b, tree, count - 1)
    ends_no_later(b, a, tree, count - 1)
  }
}

proof fn starts_no_later(a: Inheritance, b: Inheritance, tree: Int, at: Int) {
  spec ours = a.links(tree)
  spec theirs = b.links(tree)

  require every position in 0..a.genome_length {
    a.parent(tree, position) == b.parent(tree, position)
  }

  require at == 0 or (at > 0 and ours.get(at - 1) == theirs.get(at - 1))

  claim if at < ours.size { at < theirs.size and theirs[at].start <= ours[at].start }

  if at < ours.size { prove b.parent(tree, ours[at].start) == ours[at].parent }
}

proof fn ends_no_later(a: Inheritance, b: Inheritance, tree: Int, at: Int) {
  spec ours = a.links(tree)
  spec theirs = b.links(tree)

  require every position in 0..a.genome_length {
    a.parent(tree, position) == b.parent(tree, position)
  }

  require 0 <= at < ours.size,
    at < theirs.size,
    ours[at].start == theirs[at].start,
    are_joined(theirs)

  claim ours[at].parent == theirs[at].parent and ours[at].end <= theirs[at].end

  prove b.parent(tree, ours[at].start) == ours[at].parent
  end = theirs[at].end
  if end < ours[at].end { prove b.parent(tree, end) == ours[at].parent }
}
