// Records who inherited which stretch of genome from whom in a breeding simulation.

pub module

import ./inheritance { Inheritance, Link }

pub type GenomeLength = Int where it >= 1

// Names a tree. Trees are numbered from 0 in order of birth. Nothing ties an id to one pedigree, so
// use it only with the pedigree that it came from.
pub type Tree { pub readonly number: Size }

Tree is Equal

// The positions from start up to, but not including, end were inherited from this parent.
pub data Stretch { parent: Tree, start: Int, end: Int }

pub data Status { is_living: Bool = true, is_kept: Bool = false }

pub type Problem =
  | unknown_tree(Int)
  | already_dead(Int)
  | bad_stretch(Int, Int)
  | overlap(Int)
  | bad_position(Int)

Problem is Shown {
  fn text(self) -> Text {
    match self {
      :unknown_tree(number) => "the pedigree has no tree {number}"
      :already_dead(number) => "tree {number} is already dead"
      :bad_stretch(start, end) => "{start}..{end} isn't a stretch of the genome"
      :overlap(position) => "position {position} is inherited twice"
      :bad_position(position) => "position {position} is outside the genome"
    }
  }
}

pub type Pedigree {
  pub readonly genome_length: GenomeLength,
  labels: List<Int> = [],
  statuses: List<Status> = [],
  inheritance: Inheritance = Inheritance {},
}

Pedigree is Equal

// Starts an empty pedigree, whose genome has the positions from 0 to genome_length - 1.
pub fn Pedigree.new(genome_length: GenomeLength) -> Pedigree { Pedigree { genome_length } }

// Records a birth. The label is any number that you want to read back, such as the year. The
// stretches may be in any order, and may leave gaps. A founder has none.
pub fn Pedigree.birth(edit self, label: Int, stretches: [Stretch]) -> Tree fails Problem {
  for stretch in stretches {
    _ = @number_of(stretch.parent)
    if not 0 <= stretch.start <= stretch.end <= @genome_length {
      fail :bad_stretch(stretch.start, stretch.end)
    }
  }

  if first_overlap(stretches) is none {
    @add_tree(label, stretches)
  } else {
    // They may only be out of order.
    in_order = stretches.sorted_by(stretch => stretch.start)
    if first_overlap(in_order) is some(position) { fail :overlap(position) }
    @add_tree(label, in_order)
  }
}

// Returns the start of the first stretch that begins before the one ahead of it has ended.
fn first_overlap(stretches: [Stretch]) -> Int? {
  var reach = 0
  for stretch in stretches {
    if stretch.start == stretch.end { continue }
    if stretch.start < reach { return stretch.start }
    reach = stretch.end
  }

  none
}

fn Pedigree.add_tree(edit self, label: Int, in_order: [Stretch]) -> Tree {
  for Stretch { parent, start, end } in in_order {
    if start < end {
      @inheritance.links.push(Link { start, end, parent: parent.number })
    }
  }

  @inheritance.bounds.push(@inheritance.links.size)
  @labels.push(label)
  @statuses.push(Status {})
  @id(@labels.size - 1)
}

// Records a death. A second one is refused, since the tree that was meant would otherwise stay
// alive.
pub fn Pedigree.death(edit self, tree: Tree) fails Problem {
  number = @number_of(tree)
  if not @statuses[number].is_living { fail :already_dead(number) }
  @statuses[number].is_living = false
}

// Marks a tree for keeping, so that it stays after its death.
pub fn Pedigree.keep(edit self, tree: Tree) fails Problem {
  number = @number_of(tree)
  @statuses[number].is_kept = true
}

// Takes away a tree's mark, if it has one.
pub fn Pedigree.release(edit self, tree: Tree) fails Problem {
  number = @number_of(tree)
  @statuses[number].is_kept = false
}

pub fn Pedigree.tree_count(self) -> Size { @labels.size }

pub fn Pedigree.stretch_count(self) -> Size { @inheritance.links.size }

// Returns the tree that has this number, if there is one.
pub fn Pedigree.tree(self, number: Int) -> Tree? {
  if 0 <= number < @tree_count() { @id(number) } else { none }
}

pub fn Pedigree.label(self, tree: Tree) -> Int fails Problem { @labels[@number_of(tree)] }

pub fn Pedigree.status(self, tree: Tree) -> Status fails Problem { @statuses[@number_of(tree)] }

// Returns what a tree inherited, in order of position.
pub fn Pedigree.stretches(self, tree: Tree) -> List<Stretch> fails Problem {
  links = @inheritance.links_of(@number_of(tree))
  links.map(link => Stretch { parent: @id(link.parent), start: link.start, end: link.end })
}

// Returns the tree that this one inherited a position from, if that's recorded.
pub fn Pedigree.parent_at(self, tree: Tree, position: Int) -> Tree? fails Problem {
  @check_position(position)
  @id(try @inheritance.parent_at(@number_of(tree), position))
}

// Returns the most recent common ancestor of two trees at a position, or none if their lines never
// meet there. If one of them descends from the other, it's the older of the two.
pub fn Pedigree.common_ancestor(self, a: Tree, b: Tree, position: Int) -> Tree? fails Problem {
  @check_position(position)
  @id(try @inheritance.common_ancestor(@number_of(a), @number_of(b), position))
}

fn Pedigree.id(self, number: Int) -> Tree { Tree { number } }

fn Pedigree.number_of(self, tree: Tree) -> Size fails Problem {
  if tree.number >= @tree_count() { fail :unknown_tree(tree.number) }
  tree.number
}

fn Pedigree.check_position(self, position: Int) fails Problem {
  if not 0 <= position < @genome_length { fail :bad_position(position) }
}
