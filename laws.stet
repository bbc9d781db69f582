// The rules about a collection and a new label, in terms of the calls that a user makes. Those
// about a collection hold for `collect` and for `collected`, since both claim `is_collected_from`
// and `has_mutations_of`.

part of pedigree

// Two living or kept trees have the same most recent common ancestor after a collection, at every
// position, or still have none.
pub proof fn keeps_common_ancestors(
  before: Pedigree,
  after: Pedigree,
  renumbering: Renumbering,
  a: Tree,
  b: Tree,
  position: Int,
) {
  require after.is_collected_from(before, renumbering)
  require before.roster.is_sampled(a),
    before.roster.is_sampled(b),
    0 <= position < before.genome_length
  claim renumbering.get(a) is some(new_a) and after.roster.is_sampled(new_a)
  claim if renumbering.get(a) returns some(new_a)
      and renumbering.get(b) returns some(new_b)
      and before.common_ancestor(a, b, position) returns was
      and after.common_ancestor(new_a, new_b, position) returns now {
    if was is some(ancestor) {
      renumbering.get(ancestor) is some(new) and now == new
    } else {
      now is none
    }
  }

  history.sampled_trees_are_needed(before.history(), a.number, position)
  if renumbering.get(a) returns some(new_a)
      and renumbering.get(b) returns some(new_b)
      and before.common_ancestor(a, b, position) returns was
      and after.common_ancestor(new_a, new_b, position) returns now {
    history.keeps_common_ancestor(
      before.history(),
      after.inheritance,
      a.number,
      b.number,
      number_in(was),
      number_in(now),
      position,
    )
  }
}

// Every tree that's left is the most recent common ancestor of two living or kept trees somewhere,
// and it only has a parent where both it and the parent are. A living or kept tree counts, as the
// ancestor of itself.
pub proof fn leaves_nothing_useless(
  before: Pedigree,
  after: Pedigree,
  renumbering: Renumbering,
  tree: Tree,
  position: Int,
) {
  spec now = after.history()

  require after.is_collected_from(before, renumbering),
    after.roster.is_current(tree),
    0 <= position < after.genome_length

  claim any somewhere in 0..after.genome_length { now.needs(tree.number, somewhere) }
  claim if after.parent_at(tree, position) returns some(parent) {
    now.needs(tree.number, position) and now.needs(parent.number, position)
  }

  history.keeps_each_tree(now, before.history(), after.tree_count())
  unfold now.keeps(tree.number)
  history.needs_each_link(now, before.history(), tree.number, position)
}

// A second collection keeps every tree, with the same id, label, status and stretches.
pub proof fn collecting_again_changes_nothing(
  before: Pedigree,
  once: Pedigree,
  first: Renumbering,
  twice: Pedigree,
  second: Renumbering,
  tree: Tree,
) {
  require once.is_collected_from(before, first),
    twice.is_collected_from(once, second),
    once.roster.is_current(tree)
  claim twice.tree_count() == once.tree_count() and second.get(tree) == tree
  claim twice.label(tree) == once.label(tree) and twice.status(tree) == once.status(tree)
  claim if once.stretches(tree) returns earlier and twice.stretches(tree) returns later {
    later == earlier
  }

  (was, now) = (before.history(), once.history())
  samples_the_same(before, once, first)
  history.keeps_each_tree(now, was, once.tree_count())
  history.keeps_each_tree(now, was, tree.number)
  history.collects_to_itself(now, was, twice.inheritance, tree.number)
  prove twice.roster.has_survivor(once.roster, second.new_numbers, tree.number)
  prove once.roster.has_survivor(
    before.roster,
    first.new_numbers,
    was.old_number(tree.number, before.tree_count()),
  )
}

// There's only one way to collect a pedigree, so the number of threads makes no difference.
pub proof fn collections_agree(
  before: Pedigree,
  one: Pedigree,
  first: Renumbering,
  other: Pedigree,
  second: Renumbering,
  tree: Tree,
) {
  require one.is_collected_from(before, first),
    other.is_collected_from(before, second),
    one.roster.is_current(tree)
  claim one.tree_count() == other.tree_count() and first.new_numbers == second.new_numbers
  claim one.label(tree) == other.label(tree) and one.status(tree) == other.status(tree)
  claim if one.stretches(tree) returns ours and other.stretches(tree) returns theirs {
    ours == theirs
  }

  was = before.history()
  old_number = was.old_number(tree.number, before.tree_count())
  history.collects_one_way(was, one.inheritance, other.inheritance, old_number)
}

// A living or kept tree carries the same after a collection, at every position.
pub proof fn keeps_mutations(
  before: Pedigree,
  after: Pedigree,
  renumbering: Renumbering,
  tree: Tree,
  position: Int,
) {
  require after.is_collected_from(before, renumbering),
    after.has_mutations_of(before),
    before.roster.is_sampled(tree)
  claim renumbering.get(tree) is some(new) and after.roster.is_untrimmed(new)
  claim if renumbering.get(tree) returns some(new)
      and before.mutation_at(tree, position) returns was
      and after.mutation_at(new, position) returns now {
    now == was
  }

  history.sampled_trees_are_needed(before.history(), tree.number, 0)
}

// What a living or kept tree carries still counts as arising in the same tree, if that survives,
// and otherwise in none. So a later label reaches just the mutations that it should.
pub proof fn keeps_where_mutations_arose(
  before: Pedigree,
  after: Pedigree,
  renumbering: Renumbering,
  tree: Tree,
  position: Int,
) {
  require after.is_collected_from(before, renumbering),
    after.has_mutations_of(before),
    before.roster.is_sampled(tree),
    0 <= position < before.genome_length
  claim if renumbering.get(tree) returns some(new) {
    after.arose_in(new, position)
      == if before.arose_in(tree, position) is some(mutant)
          and renumbering.new_numbers[mutant] != removed {
            some(renumbering.new_numbers[mutant])
          } else {
            none
          }
  }

  history.sampled_trees_are_needed(before.history(), tree.number, 0)
}

// A new label changes that tree's label and the origins of the mutations that arose in it, and
// nothing else about any tree.
pub proof fn relabels_one_tree(
  before: Pedigree,
  after: Pedigree,
  relabeled: Tree,
  label: Int,
  tree: Tree,
  position: Int,
) {
  require after.is_relabeled_from(before, relabeled, label), before.roster.is_current(tree)
  claim after.roster.is_current(tree) and after.status(tree) == before.status(tree)
  claim after.tree_count() == before.tree_count()
    and after.mutation_count() == before.mutation_count()
  claim after.label(tree) == if tree == relabeled { label } else { before.label(tree) }
  claim if before.stretches(tree) returns earlier and after.stretches(tree) returns later {
    later == earlier
  }

  claim if before.mutation_at(tree, position) returns was
      and after.mutation_at(tree, position) returns now {
    if before.arose_in(tree, position) == relabeled.number {
      was is some(mutation) and now == Mutation { ..mutation, origin: label }
    } else {
      now == was
    }
  }
}

// Pedigrees that differ only in their labels are left with the same trees, stretches and ids.
pub proof fn labels_change_no_tree(
  plain: Pedigree,
  relabeled: Pedigree,
  one: Pedigree,
  first: Renumbering,
  other: Pedigree,
  second: Renumbering,
  tree: Tree,
) {
  require plain.roster.numbering == relabeled.roster.numbering,
    plain.roster.statuses == relabeled.roster.statuses,
    identical(plain.inheritance, relabeled.inheritance)
  require one.is_collected_from(plain, first),
    other.is_collected_from(relabeled, second),
    one.roster.is_current(tree)
  claim one.tree_count() == other.tree_count() and identical(first, second)
  claim one.status(tree) == other.status(tree)
  claim if one.stretches(tree) returns ours and other.stretches(tree) returns theirs {
    ours == theirs
  }

  was = plain.history()
  old_number = was.old_number(tree.number, plain.tree_count())
  history.collects_one_way(was, one.inheritance, other.inheritance, old_number)
}

// Pedigrees that differ only in their mutations are left with the same trees, stretches and ids.
pub proof fn mutations_change_no_tree(
  plain: Pedigree,
  mutated: Pedigree,
  one: Pedigree,
  first: Renumbering,
  other: Pedigree,
  second: Renumbering,
  tree: Tree,
) {
  require identical(plain.roster, mutated.roster), identical(plain.inheritance, mutated.inheritance)
  require one.is_collected_from(plain, first),
    other.is_collected_from(mutated, second),
    one.roster.is_current(tree)
  claim one.tree_count() == other.tree_count() and identical(first, second)
  claim one.label(tree) == other.label(tree) and one.status(tree) == other.status(tree)
  claim if one.stretches(tree) returns ours and other.stretches(tree) returns theirs {
    ours == theirs
  }

  collections_agree(plain, one, first, other, second, tree)
}

// Two trees never get the same new id, and the older one stays the older.
pub proof fn survivors_stay_in_order(
  before: Pedigree,
  after: Pedigree,
  renumbering: Renumbering,
  a: Tree,
  b: Tree,
) {
  require after.is_collected_from(before, renumbering)
  claim if renumbering.get(a) returns some(new_a) and renumbering.get(b) returns some(new_b) {
    (new_a == new_b) == (a == b)
      and (new_a.number < new_b.number) == (a.number < b.number)
      and after.label(new_a) == before.label(a)
  }
}

// In any pedigree, a tree's stretches are in order and inside the genome, and are from older trees.
pub proof fn stretches_are_sound(forest: Pedigree, tree: Tree) {
  claim if forest.stretches(tree) returns stretches {
    every at, stretch in stretches {
      stretch.parent.number < tree.number
        and 0 <= stretch.start < stretch.end <= forest.genome_length
        and (at == 0 or stretches[at - 1].end <= stretch.start)
    }
  }
}

proof fn samples_the_same(before: Pedigree, after: Pedigree, renumbering: Renumbering) {
  require after.is_collected_from(before, renumbering)
  claim history.follows(after.history(), before.history())
}
