// The trees' ids, labels and statuses, and what a collection does to them.

part of pedigree

// Stands for the new number of a tree that a collection removed.
const removed = -1

type Roster {
  // Counts the trees that have been removed, which says what the numbers mean. A count of the
  // collections wouldn't, since a snapshot's first collection isn't the same as the original's.
  numbering: Int = 0,
  labels: List<Int> = [],
  statuses: List<Status> = [],
}
  claim @labels.size == @statuses.size

Roster is Equal

fn Roster.tree_count(self) -> Size { @labels.size }

fn Roster.id(self, number: Int) -> Tree { Tree { number, numbering: @numbering } }

fn Roster.number_of(self, tree: Tree) -> Size fails Problem {
  claim succeeds == @is_current(tree)

  tree.check(@numbering, @tree_count())
  tree.number
}

// Part of a trimmed tree's ancestry is gone, so keeping it or breeding from it would give wrong
// common ancestors, and what it carries isn't known.
fn Roster.untrimmed_number_of(self, tree: Tree) -> Size fails Problem {
  if @statuses[@number_of(tree)].is_trimmed { fail :trimmed(tree.number) }
  tree.number
}

fn Tree.check(self, numbering: Int, tree_count: Size) fails Problem {
  if @numbering != numbering { fail :stale_id(@number) }
  if @number >= tree_count { fail :unknown_tree(@number) }
}

inline fn Roster.can_breed(self, number: Int) -> Bool {
  @statuses.get(number) is some(status) and not status.is_trimmed
}

// Returns the trees that survive a collection.
fn Roster.renumbered(self, found: Survey) -> (Roster, Renumbering) {
  proved require found.history.table.tree_count() == @labels.size
    and found.history.table.genome_length > 0
  proved require every number, status in @statuses {
    found.history.is_sampled(number) == status.is_sampled()
  }

  claim result.0.has_survivors(self, found.history, result.1)
  claim result.0.carries_over(self, result.1)
  claim result.0.outdates_ids(self, result.1)

  var compact = Roster {}, new_numbers = List.filled(@tree_count(), removed)
  for number, status in @statuses {
    invariant every done in 0..number {
      if @statuses[done].is_sampled() { compact.has_same_tree(new_numbers[done], self, done) }
    }

    invariant if compact.tree_count() == number {
      every done in 0..number { new_numbers[done] == done }
    }

    invariant every done in 0..number { compact.has_survivor(self, new_numbers, done) }
    invariant every later in number..new_numbers.size { new_numbers[later] == removed }

    invariant compact.tree_count() == found.history.new_number(number)
    invariant every done in 0..number {
      new_numbers[done]
        == if found.history.keeps(done) { found.history.new_number(done) } else { removed }
    }

    proof history.counts_next(found.history, number)
    proof if status.is_sampled() { history.sampled_trees_are_needed(found.history, number, 0) }
    if found.needs(number) {
      new_numbers[number] = compact.tree_count()
      compact.labels.push(@labels[number])
      compact.statuses.push(Status { ..status, is_trimmed: not status.is_sampled() })
    }
  }

  compact.numbering = @numbering + (@tree_count() - compact.tree_count())
  renumbering = Renumbering { from: @numbering, to: compact.numbering, new_numbers }
  (compact, renumbering)
}

// The claims are written in these terms.

spec fn Roster.is_current(self, tree: Tree) -> Bool {
  tree.numbering == @numbering and tree.number < @statuses.size
}

// Whether the id is current, and all of its tree's genome is still recorded.
spec fn Roster.is_untrimmed(self, tree: Tree) -> Bool {
  @is_current(tree) and not @statuses[tree.number].is_trimmed
}

spec fn Roster.is_sampled(self, tree: Tree) -> Bool {
  @is_current(tree) and (@statuses[tree.number].is_living or @statuses[tree.number].is_kept)
}

// Whether this is the current id of the tree that has this number, or both are none.
spec fn Roster.names(self, id: Tree?, number: Int?) -> Bool {
  if id is some(tree) { @is_current(tree) and number == tree.number } else { number is none }
}

// Whether the renumbering leads from each living or kept tree of `before` to the same tree here.
spec fn Roster.carries_over(self, before: Roster, renumbering: Renumbering) -> Bool {
  renumbering.from == before.numbering
    and renumbering.to == @numbering
    and renumbering.new_numbers.size == before.statuses.size
    and every number, status in before.statuses {
      if status.is_living or status.is_kept {
        @has_same_tree(renumbering.new_numbers[number], before, number)
      }
    }
}

spec fn Roster.has_same_tree(self, number: Int, before: Roster, old_number: Int) -> Bool {
  0 <= number < @statuses.size
    and 0 <= old_number < before.statuses.size
    and @labels[number] == before.labels[old_number]
    and @statuses[number] == Status { ..before.statuses[old_number], is_trimmed: false }
}

// Whether the ids from `before` are out of date here, unless every tree has kept its number.
spec fn Roster.outdates_ids(self, before: Roster, renumbering: Renumbering) -> Bool {
  @numbering > before.numbering
    or (@numbering == before.numbering
      and renumbering.new_numbers == range_list(0, before.statuses.size))
}

// Whether the trees here are those that a history keeps, in order of birth, and the renumbering
// leads to them. The ids only change if a tree has gone.
spec fn Roster.has_survivors(self, before: Roster, was: History, renumbering: Renumbering) -> Bool {
  @keeps_order(before, renumbering)
    and @statuses.size == was.new_number(before.statuses.size)
    and renumbering.from == before.numbering
    and renumbering.to == @numbering
    and @numbering == before.numbering + (before.statuses.size - @statuses.size)
    and every tree, number in renumbering.new_numbers {
      number == if was.keeps(tree) { was.new_number(tree) } else { removed }
    }
}

// Whether the trees here are the survivors of `before`, numbered from 0 in order of birth.
spec fn Roster.keeps_order(self, before: Roster, renumbering: Renumbering) -> Bool {
  numbers = renumbering.new_numbers
  numbers.size == before.statuses.size
    and @statuses.size == survivors_before(numbers, numbers.size)
    and every number in 0..numbers.size { @has_survivor(before, numbers, number) }
}

// Whether a tree of `before` was removed, or is here in its turn. It's trimmed unless it's living
// or kept.
spec fn Roster.has_survivor(self, before: Roster, numbers: [Int], number: Int) -> Bool {
  require 0 <= number < numbers.size, numbers.size == before.statuses.size

  (new, status) = (numbers[number], before.statuses[number])
  new == removed
    or (new == survivors_before(numbers, number)
      and 0 <= new < @statuses.size
      and @labels[new] == before.labels[number]
      and @statuses[new]
        == Status { ..status, is_trimmed: not (status.is_living or status.is_kept) })
}

spec fn survivors_before(numbers: [Int], number: Int) -> Int {
  require 0 <= number <= numbers.size

  numbers[..number].count(each => each != removed)
}
