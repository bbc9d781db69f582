// Records who inherited which stretch of genome from whom in a breeding simulation, and collects
// the garbage: extinct lineages, and ancestors where nothing branches.

pub module

part laws

import ./chunk { Link }
import ./inheritance { Inheritance }
import ./survey { Survey, most_threads }

// Stands for the new number of a tree that a collection removed.
const removed = -1

// With fewer stretches than this, threads cost a collection more than they save.
const stretches_for_threads = 20_000
const usual_threads = 4

pub type GenomeLength = Int where it >= 1
pub type ThreadCount = Int where it >= 1

// Names a tree. Trees are numbered from 0 in order of birth. Once a collection has renumbered them,
// the ids from before it are refused, and its Renumbering gives the new ones. Nothing ties an id to
// one pedigree, so use it only with the pedigree that it came from.
pub type Tree { pub readonly number: Size, numbering: Int }

Tree is Equal

// The positions from start up to, but not including, end were inherited from this parent.
pub data Stretch { parent: Tree, start: Int, end: Int }

// A tree is trimmed if it was dead and unmarked at a collection. It's then recorded only at the
// positions where lines meet in it.
pub data Status { is_living: Bool = true, is_kept: Bool = false, is_trimmed: Bool = false }

// Whether a collection has to keep all of this tree's genome.
fn Status.is_sampled(self) -> Bool { @is_living or @is_kept }

pub type Problem =
  | unknown_tree(Int)
  | stale_id(Int)
  | trimmed(Int)
  | already_dead(Int)
  | bad_stretch(Int, Int)
  | overlap(Int)
  | bad_position(Int)

Problem is Shown {
  fn text(self) -> Text {
    match self {
      :unknown_tree(number) => "the pedigree has no tree {number}"
      :stale_id(number) => "the id of tree {number} is from another numbering of the trees"
      :trimmed(number) => "tree {number} was dead and unmarked at a collection"
      :already_dead(number) => "tree {number} is already dead"
      :bad_stretch(start, end) => "{start}..{end} isn't a stretch of the genome"
      :overlap(position) => "position {position} is inherited twice"
      :bad_position(position) => "position {position} is outside the genome"
    }
  }
}

pub type Pedigree {
  pub readonly genome_length: GenomeLength,
  // Counts the collections that have removed a tree, and so changed what the numbers mean.
  numbering: Int = 0,
  labels: List<Int> = [],
  statuses: List<Status> = [],
  inheritance: Inheritance,
}
  claim @labels.size == @statuses.size

Pedigree is Equal

// Starts an empty pedigree, whose genome has the positions from 0 to genome_length - 1.
pub fn Pedigree.new(genome_length: GenomeLength) -> Pedigree {
  Pedigree { genome_length, inheritance: Inheritance.new(genome_length) }
}

// Records a birth. The label is any number that you want to read back, such as the year. The
// stretches may be in any order, and may leave gaps. A founder has none.
pub fn Pedigree.birth(edit self, label: Int, stretches: [Stretch]) -> Tree fails Problem {
  claim if fails { identical(self, old self) }
  claim if succeeds {
    @is_current(result)
      and result.number == old @tree_count()
      and @labels == old @labels + [label]
      and @statuses
        == old @statuses + [Status { is_living: true, is_kept: false, is_trimmed: false }]
      and @numbering == old @numbering
  }

  claim if succeeds {
    every stretch in stretches {
      (old self).is_current(stretch.parent)
        and not (old @statuses)[stretch.parent.number].is_trimmed
    }
  }

  if not @add_gamete(stretches) { @add_any(stretches) }
  @labels.push(label)
  @statuses.push(Status {})
  @id(@labels.size - 1)
}

// The quick way to check and store stretches that cover the genome in order, from one or two
// parents. Returns false, and changes nothing, if they aren't like that or anything is wrong.
simd fn Pedigree.add_gamete(edit self, stretches: [Stretch]) -> Bool {
  numbering = @numbering
  cross = @inheritance.cross_of(stretches.size, at => {
    Stretch { parent, start, end } = stretches[at]
    if parent.numbering == numbering { Link { start, end, parent: parent.number } } else { none }
  }, proof_only(links_of(stretches))) else return false

  if not (@can_breed(cross.first) and @can_breed(cross.second)) { return false }
  @inheritance.add_crossed(cross, at => stretches[at].end, proof_only(links_of(stretches)))
  true
}

inline fn Pedigree.can_breed(self, number: Int) -> Bool {
  @statuses.get(number) is some(status) and not status.is_trimmed
}

fn Pedigree.add_any(edit self, stretches: [Stretch]) fails Problem {
  for stretch in stretches {
    _ = @untrimmed_number_of(stretch.parent)
    if not 0 <= stretch.start <= stretch.end <= @genome_length {
      fail :bad_stretch(stretch.start, stretch.end)
    }
  }

  if first_overlap(stretches) is none {
    @add_in_order(stretches)
  } else {
    // They may only be out of order.
    in_order = stretches.sorted_by(stretch => stretch.start)
    if first_overlap(in_order) is some(position) { fail :overlap(position) }
    @add_in_order(in_order)
  }
}

// Returns the start of the first stretch that begins before the one ahead of it has ended.
fn first_overlap(stretches: [Stretch]) -> Int? {
  var reach = 0
  for stretch in stretches {
    if stretch.start == stretch.end { continue }
    if stretch.start < reach { return stretch.start }
    reach = stretch.end
  }

  none
}

fn Pedigree.add_in_order(edit self, in_order: [Stretch]) {
  if in_order.all(stretch => stretch.start < stretch.end) {
    @add_links(in_order)
  } else {
    @add_links(in_order.filter(stretch => stretch.start < stretch.end))
  }
}

fn Pedigree.add_links(edit self, stretches: [Stretch]) {
  @inheritance.add(stretches.size, at => {
    Stretch { parent, start, end } = stretches[at]
    Link { start, end, parent: parent.number }
  }, proof_only(links_of(stretches)))
}

// Records a death. A second one is refused, since the tree that was meant would otherwise stay
// alive.
pub fn Pedigree.death(edit self, tree: Tree) fails Problem {
  claim succeeds == ((old self).is_current(tree) and (old @statuses)[tree.number].is_living)
  claim if fails {
    identical(self, old self)
  } else {
    @differs_only_by(old self, tree, Status { ..(old @statuses)[tree.number], is_living: false })
  }

  number = @number_of(tree)
  if not @statuses[number].is_living { fail :already_dead(number) }
  @statuses[number].is_living = false
}

// Marks a tree for keeping, so that no collection removes or trims it after its death.
pub fn Pedigree.keep(edit self, tree: Tree) fails Problem {
  claim succeeds == ((old self).is_current(tree) and not (old @statuses)[tree.number].is_trimmed)
  claim if fails {
    identical(self, old self)
  } else {
    @differs_only_by(old self, tree, Status { ..(old @statuses)[tree.number], is_kept: true })
  }

  number = @untrimmed_number_of(tree)
  @statuses[number].is_kept = true
}

// Takes away a tree's mark, if it has one.
pub fn Pedigree.release(edit self, tree: Tree) fails Problem {
  claim succeeds == (old self).is_current(tree)
  claim if fails {
    identical(self, old self)
  } else {
    @differs_only_by(old self, tree, Status { ..(old @statuses)[tree.number], is_kept: false })
  }

  number = @number_of(tree)
  @statuses[number].is_kept = false
}

// Replaces the pedigree with what `collected` returns.
pub fn Pedigree.collect(edit self, threads: ThreadCount? = none) -> Renumbering {
  claim @carries_over(old self, result)
  claim @outdates_ids(old self, result)
  claim @keeps_order(old self, result)

  found = @survey(threads)

  // The old table is freed first, so that the new one can have its memory.
  @inheritance = Inheritance.new(@genome_length)
  (compact, renumbering) = @renumbered(found)
  self = compact
  @inheritance = found.table()
  renumbering
}

// Returns a pedigree of just the living and kept trees, and the ancestors where their lines meet.
// They stay in order of birth, and are numbered from 0 without gaps. The result is the same for any
// number of threads. Unless you give one, a large pedigree gets up to four, if cores are idle. Each
// makes its own pass over the trees, so ask for no more than you have idle cores. A number above 64
// counts as 64.
pub fn Pedigree.collected(self, threads: ThreadCount? = none) -> (Pedigree, Renumbering) {
  claim result.0.carries_over(self, result.1)
  claim result.0.outdates_ids(self, result.1)
  claim result.0.keeps_order(self, result.1)

  found = @survey(threads)
  var (compact, renumbering) = @renumbered(found)
  compact.inheritance = found.table()
  (compact, renumbering)
}

fn Pedigree.survey(self, threads: ThreadCount?) -> Survey {
  wanted = threads else if @stretch_count() < stretches_for_threads { 1 } else { usual_threads }
  chosen = min(wanted, most_threads)
  Survey.new(@inheritance, @tree_count(), chosen, tree => @statuses[tree].is_sampled())
}

// Returns the trees that survive a collection, as yet without their stretches.
fn Pedigree.renumbered(self, found: Survey) -> (Pedigree, Renumbering) {
  claim result.0.carries_over(self, result.1)
  claim result.0.outdates_ids(self, result.1)
  claim result.0.keeps_order(self, result.1)

  var compact = Pedigree.new(@genome_length), new_numbers = List.filled(@tree_count(), removed)
  for number, status in @statuses {
    invariant every done in 0..number {
      if @statuses[done].is_sampled() { compact.has_same_tree(new_numbers[done], self, done) }
    }

    invariant if compact.tree_count() == number {
      every done in 0..number { new_numbers[done] == done }
    }

    invariant compact.tree_count() == survivors_before(new_numbers, number)
    invariant every done in 0..number { compact.has_survivor(self, new_numbers, done) }
    invariant every later in number..new_numbers.size { new_numbers[later] == removed }

    if status.is_sampled() or found.needs(number) {
      new_numbers[number] = compact.tree_count()
      compact.labels.push(@labels[number])
      compact.statuses.push(Status { ..status, is_trimmed: not status.is_sampled() })
    }
  }

  compact.numbering = @numbering + Int(compact.tree_count() < @tree_count())
  renumbering = Renumbering { from: @numbering, to: compact.numbering, new_numbers }
  (compact, renumbering)
}

pub fn Pedigree.tree_count(self) -> Size { @labels.size }

pub fn Pedigree.stretch_count(self) -> Size { @inheritance.link_count }

// Returns the tree that has this number, if there is one.
pub fn Pedigree.tree(self, number: Int) -> Tree? {
  if 0 <= number < @tree_count() { @id(number) } else { none }
}

pub fn Pedigree.label(self, tree: Tree) -> Int fails Problem { @labels[@number_of(tree)] }

pub fn Pedigree.status(self, tree: Tree) -> Status fails Problem { @statuses[@number_of(tree)] }

// Returns what a tree inherited, in order of position.
pub fn Pedigree.stretches(self, tree: Tree) -> List<Stretch> fails Problem {
  number = @number_of(tree)
  var found = List<Stretch>()
  found.reserve_exact(@inheritance.link_count_of(number))
  @inheritance.each_link_in(number, @inheritance.range(0, @genome_length), link => {
    found.push(Stretch { parent: @id(link.parent), start: link.start, end: link.end })
  })

  found
}

// Returns the tree that this one inherited a position from, if that's recorded.
pub fn Pedigree.parent_at(self, tree: Tree, position: Int) -> Tree? fails Problem {
  @check_position(position)
  @id(try @inheritance.parent_at(@number_of(tree), position))
}

// Returns the most recent common ancestor of two trees at a position, or none if their lines never
// meet there. If one of them descends from the other, it's the older of the two.
pub fn Pedigree.common_ancestor(self, a: Tree, b: Tree, position: Int) -> Tree? fails Problem {
  @check_position(position)
  @id(try @inheritance.common_ancestor(@number_of(a), @number_of(b), position))
}

fn Pedigree.id(self, number: Int) -> Tree { Tree { number, numbering: @numbering } }

fn Pedigree.number_of(self, tree: Tree) -> Size fails Problem {
  claim succeeds == @is_current(tree)

  tree.check(@numbering, @tree_count())
  tree.number
}

// Part of a trimmed tree's ancestry is gone, so keeping it or breeding from it would give wrong
// common ancestors.
fn Pedigree.untrimmed_number_of(self, tree: Tree) -> Size fails Problem {
  if @status(tree).is_trimmed { fail :trimmed(tree.number) }
  tree.number
}

fn Tree.check(self, numbering: Int, tree_count: Size) fails Problem {
  if @numbering != numbering { fail :stale_id(@number) }
  if @number >= tree_count { fail :unknown_tree(@number) }
}

fn Pedigree.check_position(self, position: Int) fails Problem {
  if not 0 <= position < @genome_length { fail :bad_position(position) }
}

// Turns the ids from just before a collection into the ones to use after it.
pub type Renumbering { from: Int, to: Int, new_numbers: List<Int> }

// Returns a tree's new id, or none if the collection removed it.
pub fn Renumbering.get(self, tree: Tree) -> Tree? fails Problem {
  claim succeeds == (tree.numbering == @from and tree.number < @new_numbers.size)
  claim if succeeds and @new_numbers[tree.number] >= 0 {
    result is some(new) and new.number == @new_numbers[tree.number] and new.numbering == @to
  }

  claim if succeeds { (result is none) == (@new_numbers[tree.number] == removed) }

  tree.check(@from, @new_numbers.size)
  number = @new_numbers[tree.number]
  if number == removed { none } else { Tree { number, numbering: @to } }
}

// The claims above are written in these terms.

spec fn Pedigree.is_current(self, tree: Tree) -> Bool {
  tree.numbering == @numbering and tree.number < @statuses.size
}

// Whether the only change since `before` is that this tree has this status.
spec fn Pedigree.differs_only_by(self, before: Pedigree, tree: Tree, status: Status) -> Bool {
  identical(self, Pedigree { ..before, statuses: @statuses })
    and @statuses == before.statuses[..tree.number] + [status] + before.statuses[tree.number + 1..]
}

// Whether the renumbering leads from each living or kept tree of `before` to the same tree here.
spec fn Pedigree.carries_over(self, before: Pedigree, renumbering: Renumbering) -> Bool {
  renumbering.from == before.numbering
    and renumbering.to == @numbering
    and renumbering.new_numbers.size == before.statuses.size
    and every number, status in before.statuses {
      if status.is_living or status.is_kept {
        @has_same_tree(renumbering.new_numbers[number], before, number)
      }
    }
}

spec fn Pedigree.has_same_tree(self, number: Int, before: Pedigree, old_number: Int) -> Bool {
  0 <= number < @statuses.size
    and 0 <= old_number < before.statuses.size
    and @labels[number] == before.labels[old_number]
    and @statuses[number] == Status { ..before.statuses[old_number], is_trimmed: false }
}

// Whether the ids from `before` are out of date here, unless every tree has kept its number.
spec fn Pedigree.outdates_ids(self, before: Pedigree, renumbering: Renumbering) -> Bool {
  @numbering > before.numbering
    or (@numbering == before.numbering
      and renumbering.new_numbers == range_list(0, before.statuses.size))
}

// Whether the trees here are the survivors of `before`, numbered from 0 in order of birth.
spec fn Pedigree.keeps_order(self, before: Pedigree, renumbering: Renumbering) -> Bool {
  numbers = renumbering.new_numbers
  numbers.size == before.statuses.size
    and @statuses.size == survivors_before(numbers, numbers.size)
    and every number in 0..numbers.size { @has_survivor(before, numbers, number) }
}

// Whether a tree of `before` was removed, or is here in its turn. It's trimmed unless it's living
// or kept.
spec fn Pedigree.has_survivor(self, before: Pedigree, numbers: [Int], number: Int) -> Bool {
  require 0 <= number < numbers.size, numbers.size == before.statuses.size

  (new, status) = (numbers[number], before.statuses[number])
  new == removed
    or (new == survivors_before(numbers, number)
      and 0 <= new < @statuses.size
      and @labels[new] == before.labels[number]
      and @statuses[new]
        == Status { ..status, is_trimmed: not (status.is_living or status.is_kept) })
}

spec fn survivors_before(numbers: [Int], number: Int) -> Int {
  require 0 <= number <= numbers.size

  numbers[..number].count(each => each != removed)
}

spec fn links_of(stretches: [Stretch]) -> [Link] {
  stretches.map(each => Link { start: each.start, end: each.end, parent: each.parent.number })
}
