// Records who inherited which stretch of genome from whom in a breeding simulation, and collects
// the garbage: extinct lineages, and ancestors where nothing branches.

pub module

part births, laws, roster

import ./carriers
import ./carrying
import ./census
import ./chunk { Link, are_sound }
import ./history { History }
import ./inheritance { Inheritance }
import ./moving { Moved }
import ./mutations { Held, Mutations, Stored }
import ./survey { Survey, most_threads }

// With fewer stretches than this, threads cost a collection more than they save.
const stretches_for_threads = 20_000
const usual_threads = 4

pub type GenomeLength = Int where it >= 1
pub type ThreadCount = Int where it >= 1

// Names a tree. Trees are numbered from 0 in order of birth. Once a collection has renumbered them,
// the ids from before it are refused, and its Renumbering gives the new ones. Nothing ties an id to
// one pedigree, so use it only with the pedigree that it came from.
pub type Tree { pub readonly number: Size, numbering: Int }

Tree is Equal

// The positions from start up to, but not including, end were inherited from this parent.
pub data Stretch { parent: Tree, start: Int, end: Int }

// A tree is trimmed if it was dead and unmarked at a collection. It's then recorded only at the
// positions where lines meet in it.
pub data Status { is_living: Bool = true, is_kept: Bool = false, is_trimmed: Bool = false }

// Whether a collection has to keep all of this tree's genome.
fn Status.is_sampled(self) -> Bool { @is_living or @is_kept }

// A position, an allele and an origin, which is the label of the tree that it arose in.
pub type Mutation = mutations.Mutation

// A line of a census: a position, an allele, and a count of the living trees that carry it.
pub type Variant = census.Variant

pub type Problem =
  | unknown_tree(Int)
  | stale_id(Int)
  | trimmed(Int)
  | already_dead(Int)
  | bad_stretch(Int, Int)
  | overlap(Int)
  | bad_position(Int)

Problem is Shown {
  fn text(self) -> Text {
    match self {
      :unknown_tree(number) => "the pedigree has no tree {number}"
      :stale_id(number) => "the id of tree {number} is from another numbering of the trees"
      :trimmed(number) => "tree {number} was dead and unmarked at a collection"
      :already_dead(number) => "tree {number} is already dead"
      :bad_stretch(start, end) => "{start}..{end} isn't a stretch of the genome"
      :overlap(position) => "position {position} is inherited twice"
      :bad_position(position) => "position {position} is outside the genome"
    }
  }
}

pub type Pedigree {
  pub readonly genome_length: GenomeLength,
  roster: Roster = Roster {},
  inheritance: Inheritance,
  mutations: Mutations = Mutations.new(),
}
  claim @inheritance.genome_length == @genome_length
  claim @inheritance.tree_count() == @roster.labels.size
  claim carrying.are_inside(@inheritance, @mutations)

Pedigree is Equal

// Starts an empty pedigree, whose genome has the positions from 0 to genome_length - 1.
pub fn Pedigree.new(genome_length: GenomeLength) -> Pedigree {
  claim result.genome_length == genome_length and result.tree_count() == 0
  claim result.mutation_count() == 0

  Pedigree { genome_length, inheritance: Inheritance.new(genome_length) }
}

// Records a birth. The label is any number that you want to read back, such as the year. The
// stretches may be in any order, and may leave gaps. A founder has none.
pub fn Pedigree.birth(edit self, label: Int, stretches: [Stretch]) -> Tree fails Problem {
  claim if fails { identical(self, old self) }
  claim if succeeds {
    @roster.is_current(result)
      and result.number == old @tree_count()
      and @roster.labels == old @roster.labels + [label]
      and @roster.statuses
        == old @roster.statuses + [Status { is_living: true, is_kept: false, is_trimmed: false }]
      and @roster.numbering == old @roster.numbering
  }

  // Just the valid births are accepted. The stretches are stored, and no other tree's change.
  claim succeeds == are_valid(stretches, old @roster, @genome_length)
  claim if succeeds { records(@inheritance, old @inheritance, stretches) }
  claim identical(@mutations, old @mutations)

  if not add_gamete(edit @inheritance, @roster, stretches) {
    add_any(edit @inheritance, @roster, stretches)
  }

  @roster.labels.push(label)
  @roster.statuses.push(Status {})
  @roster.id(@roster.labels.size - 1)
}

// Records a death. A second one is refused, since the tree that was meant would otherwise stay
// alive.
pub fn Pedigree.death(edit self, tree: Tree) fails Problem {
  claim succeeds
    == ((old @roster).is_current(tree) and (old @roster.statuses)[tree.number].is_living)
  claim if fails {
    identical(self, old self)
  } else {
    @differs_only_by(old self, tree, Status {
      ..(old @roster.statuses)[tree.number],
      is_living: false,
    })
  }

  number = @roster.number_of(tree)
  if not @roster.statuses[number].is_living { fail :already_dead(number) }
  @roster.statuses[number].is_living = false
}

// Marks a tree for keeping, so that no collection removes or trims it after its death.
pub fn Pedigree.keep(edit self, tree: Tree) fails Problem {
  claim succeeds == (old @roster).is_untrimmed(tree)
  claim if fails {
    identical(self, old self)
  } else {
    @differs_only_by(old self, tree, Status {
      ..(old @roster.statuses)[tree.number],
      is_kept: true,
    })
  }

  number = @roster.untrimmed_number_of(tree)
  @roster.statuses[number].is_kept = true
}

// Takes away a tree's mark, if it has one.
pub fn Pedigree.release(edit self, tree: Tree) fails Problem {
  claim succeeds == (old @roster).is_current(tree)
  claim if fails {
    identical(self, old self)
  } else {
    @differs_only_by(old self, tree, Status {
      ..(old @roster.statuses)[tree.number],
      is_kept: false,
    })
  }

  number = @roster.number_of(tree)
  @roster.statuses[number].is_kept = false
}

// Gives a tree a new label, as if it had been born with it. That's also the origin of the mutations
// that arose in it, whoever carries them. The tree may be dead, or even trimmed.
pub fn Pedigree.relabel(edit self, tree: Tree, label: Int) fails Problem {
  claim succeeds == (old @roster).is_current(tree)
  claim if fails { identical(self, old self) } else { @is_relabeled_from(old self, tree, label) }

  number = @roster.number_of(tree)
  @roster.labels[number] = label
}

// Records a mutation. It counts from the tree's birth, so seedlings that are already recorded
// inherit it too. It takes the place of whatever the tree carried at this position.
pub fn Pedigree.mutate(edit self, tree: Tree, position: Int, allele: Int) fails Problem {
  claim succeeds == ((old @roster).is_untrimmed(tree) and (old self).has_position(position))
  claim if fails {
    identical(self, old self)
  } else {
    @genome_length == old @genome_length
      and identical(@roster, old @roster)
      and identical(@inheritance, old @inheritance)
      and @mutations.follows(old @mutations, Held {
        tree: tree.number,
        mutation: Stored { position, allele, source: :tree(tree.number) },
      })
  }

  number = @roster.untrimmed_number_of(tree)
  @check_position(position)
  mutation = Stored { position, allele, source: :tree(number) }
  @mutations.put(Held { tree: number, mutation })
}

// Replaces the pedigree with what `collected` returns.
pub fn Pedigree.collect(edit self, threads: ThreadCount? = none) -> Renumbering {
  claim @is_collected_from(old self, result)
  claim @roster.carries_over(old @roster, result)
  claim @roster.outdates_ids(old @roster, result)
  claim @has_mutations_of(old self)

  listed = @mutations.list()
  found = @survey(listed, threads)
  moved = Moved.new(found, listed, @roster.labels, proof_only(@mutations))

  // The old table and mutations are freed first, so that the new ones can have their memory.
  @inheritance = Inheritance.new(@genome_length)
  @mutations = Mutations.new()
  (roster, renumbering) = @roster.renumbered(found)
  @roster = roster
  @inheritance = found.table()
  @mutations = moved.carried(
    @inheritance,
    @roster.tree_count(),
    tree => @roster.statuses[tree].is_sampled(),
    proof_only(history_of(@inheritance, @roster)),
  )

  renumbering
}

// Returns a pedigree of just the living and kept trees, and the ancestors where their lines meet.
// They stay in order of birth, and are numbered from 0 without gaps. The result is the same for any
// number of threads. Unless you give one, a large pedigree gets up to four, if cores are idle. Each
// makes its own pass over the trees, so ask for no more than you have idle cores. A number above 64
// counts as 64.
pub fn Pedigree.collected(self, threads: ThreadCount? = none) -> (Pedigree, Renumbering) {
  claim result.0.is_collected_from(self, result.1)
  claim result.0.roster.carries_over(@roster, result.1)
  claim result.0.roster.outdates_ids(@roster, result.1)
  claim result.0.has_mutations_of(self)

  listed = @mutations.list()
  found = @survey(listed, threads)
  moved = Moved.new(found, listed, @roster.labels, proof_only(@mutations))
  (roster, renumbering) = @roster.renumbered(found)
  table = found.table()
  carried = moved.carried(
    table,
    roster.tree_count(),
    tree => roster.statuses[tree].is_sampled(),
    proof_only(history_of(table, roster)),
  )

  (
    Pedigree { genome_length: @genome_length, roster, inheritance: table, mutations: carried },
    renumbering,
  )
}

fn Pedigree.survey(self, listed: [Held], threads: ThreadCount?) -> Survey {
  proved require @mutations.is_listed_in(listed)
  claim result.history == @history() and result.has_heirs(listed)

  wanted = threads else if @stretch_count() < stretches_for_threads { 1 } else { usual_threads }
  chosen = min(wanted, most_threads)
  Survey.new(
    @inheritance,
    @tree_count(),
    listed,
    chosen,
    tree => @roster.statuses[tree].is_sampled(),
    proof_only(@history()),
  )
}

pub fn Pedigree.tree_count(self) -> Size { @roster.tree_count() }

pub fn Pedigree.stretch_count(self) -> Size { @inheritance.link_count }

// Each mutation that's recorded adds one, and only a collection lowers it.
pub fn Pedigree.mutation_count(self) -> Size { @mutations.count }

// Returns the tree that has this number, if there is one.
pub fn Pedigree.tree(self, number: Int) -> Tree? {
  claim @roster.names(result, if 0 <= number < @tree_count() { some(number) } else { none })

  if 0 <= number < @tree_count() { @roster.id(number) } else { none }
}

pub fn Pedigree.label(self, tree: Tree) -> Int fails Problem {
  claim succeeds == @roster.is_current(tree)
  claim if succeeds { result == @roster.labels[tree.number] }

  @roster.labels[@roster.number_of(tree)]
}

pub fn Pedigree.status(self, tree: Tree) -> Status fails Problem {
  claim succeeds == @roster.is_current(tree)
  claim if succeeds { result == @roster.statuses[tree.number] }

  @roster.statuses[@roster.number_of(tree)]
}

// Returns what a tree inherited, in order of position.
pub fn Pedigree.stretches(self, tree: Tree) -> List<Stretch> fails Problem {
  claim succeeds == @roster.is_current(tree)
  claim if succeeds { links_of(result) == @inheritance.links(tree.number) }
  claim if succeeds {
    every stretch in result { @roster.is_current(stretch.parent) }
  }

  number = @roster.number_of(tree)
  spec links = @inheritance.links(number)
  prove chunk.first_after(links, 0) == 0
  var found = List<Stretch>()
  found.reserve_exact(@inheritance.link_count_of(number))
  @inheritance.each_link_in(number, @inheritance.range(0, @genome_length), link => {
    invariant found.size <= links.size and every at, stretch in found {
      link_of(stretch) == links[at] and stretch.parent.numbering == @roster.numbering
    }

    found.push(Stretch { parent: @roster.id(link.parent), start: link.start, end: link.end })
  })

  found
}

// Returns the tree that this one inherited a position from, if that's recorded.
pub fn Pedigree.parent_at(self, tree: Tree, position: Int) -> Tree? fails Problem {
  claim succeeds == (@roster.is_current(tree) and @has_position(position))
  claim if succeeds {
    @roster.names(result, @inheritance.parent(tree.number, position))
  }

  @check_position(position)
  @roster.id(try @inheritance.parent_at(@roster.number_of(tree), position))
}

// Returns the most recent common ancestor of two trees at a position, or none if their lines never
// meet there. If one of them descends from the other, it's the older of the two. It's also none
// where one of them has been trimmed away.
pub fn Pedigree.common_ancestor(self, a: Tree, b: Tree, position: Int) -> Tree? fails Problem {
  claim succeeds == (@roster.is_current(a) and @roster.is_current(b) and @has_position(position))
  claim if succeeds {
    @inheritance.is_common_ancestor(number_in(result), a.number, b.number, position)
  }

  claim if succeeds and result is some(tree) { @roster.is_current(tree) }

  @check_position(position)
  @roster.id(try @inheritance.common_ancestor(@roster.number_of(a), @roster.number_of(b), position))
}

// Returns what a tree carries at a position: its own mutation, or else what its parent there
// carries.
pub fn Pedigree.mutation_at(self, tree: Tree, position: Int) -> Mutation? fails Problem {
  claim succeeds == (@roster.is_untrimmed(tree) and @has_position(position))
  claim if succeeds {
    result == carrying.reported(@carried(tree.number, position), @roster.labels)
  }

  number = @roster.untrimmed_number_of(tree)
  @check_position(position)
  found = try carriers.carried_at(@inheritance, @mutations, number, position)
  found.labeled(@roster.labels)
}

// Returns all that a tree carries, in order of position.
pub fn Pedigree.mutations(self, tree: Tree) -> List<Mutation> fails Problem {
  claim succeeds == @roster.is_untrimmed(tree)

  found = carriers.carried(@inheritance, @mutations, @roster.untrimmed_number_of(tree))
  found.map(mutation => mutation.labeled(@roster.labels))
}

// Returns each position and allele that some living tree carries, in order of position and then
// allele. It counts in a collected copy, so it takes at least as long as a collection.
pub fn Pedigree.census(self) -> List<Variant> {
  if @mutation_count() == 0 { return [] }
  var (compact, _) = @collected()

  // The copy's mutations are freed once they're listed, since counting needs the most memory.
  all = replace(edit compact.mutations, Mutations.new()).list()
  census.variants(
    compact.inheritance,
    compact.tree_count(),
    all,
    tree => compact.roster.statuses[tree].is_living,
  )
}

fn Pedigree.check_position(self, position: Int) fails Problem {
  if not 0 <= position < @genome_length { fail :bad_position(position) }
}

// Turns the ids from just before a collection into the ones to use after it.
pub type Renumbering { from: Int, to: Int, new_numbers: List<Int> }

// Returns a tree's new id, or none if the collection removed it.
pub fn Renumbering.get(self, tree: Tree) -> Tree? fails Problem {
  claim succeeds == (tree.numbering == @from and tree.number < @new_numbers.size)
  claim if succeeds and @new_numbers[tree.number] >= 0 {
    result is some(new) and new.number == @new_numbers[tree.number] and new.numbering == @to
  }

  claim if succeeds { (result is none) == (@new_numbers[tree.number] == removed) }

  tree.check(@from, @new_numbers.size)
  number = @new_numbers[tree.number]
  if number == removed { none } else { Tree { number, numbering: @to } }
}

// The claims above are written in these terms.

spec fn Pedigree.history(self) -> History { history_of(@inheritance, @roster) }

spec fn history_of(table: Inheritance, roster: Roster) -> History {
  History { table, sampled: roster.statuses.map(status => status.is_living or status.is_kept) }
}

// Whether this is just what a collection of `before` should leave. laws.stet has what follows from
// that.
spec fn Pedigree.is_collected_from(self, before: Pedigree, renumbering: Renumbering) -> Bool {
  before.history().collects_to(@inheritance)
    and @roster.has_survivors(before.roster, before.history(), renumbering)
}

// Whether each living or kept tree carries what it did before a collection, and each mutation
// that's left is carried by one of them.
spec fn Pedigree.has_mutations_of(self, before: Pedigree) -> Bool {
  carrying.carry_the_same(
    before.history(),
    before.roster.labels,
    before.mutations,
    @inheritance,
    @mutations,
  ) and carrying.are_all_carried(@history(), @mutations)
}

spec fn Pedigree.carried(self, tree: Int, position: Int) -> Stored? {
  carrying.carried(@inheritance, @mutations, tree, position)
}

// The tree in which the mutation that this one carries at a position arose, if that's recorded.
spec fn Pedigree.arose_in(self, tree: Tree, position: Int) -> Int? {
  if (try @carried(tree.number, position)).source is :tree(number) { number } else { none }
}

spec fn Pedigree.has_position(self, position: Int) -> Bool { 0 <= position < @genome_length }

// Whether the only change since `before` is that this tree has this status.
spec fn Pedigree.differs_only_by(self, before: Pedigree, tree: Tree, status: Status) -> Bool {
  statuses = before.roster.statuses
  @genome_length == before.genome_length
    and identical(@inheritance, before.inheritance)
    and identical(@mutations, before.mutations)
    and identical(@roster, Roster { ..before.roster, statuses: @roster.statuses })
    and @roster.statuses == statuses[..tree.number] + [status] + statuses[tree.number + 1..]
}

// Whether the only change since `before` is that this tree has this label. laws.stet has what
// follows from that.
spec fn Pedigree.is_relabeled_from(self, before: Pedigree, tree: Tree, label: Int) -> Bool {
  labels = before.roster.labels
  before.roster.is_current(tree)
    and @genome_length == before.genome_length
    and identical(@inheritance, before.inheritance)
    and identical(@mutations, before.mutations)
    and identical(@roster, Roster { ..before.roster, labels: @roster.labels })
    and @roster.labels == labels[..tree.number] + [label] + labels[tree.number + 1..]
}

spec fn number_in(id: Tree?) -> Int? { Int((try id).number) }
