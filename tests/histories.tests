// Runs whole histories through the package and the model, and compares them at each collection.

import pedigree { Mutation, Pedigree, Stretch, Tree }
import random
import ./model { Model, ModelTree }

// A tree is named by its index in the model, which is also its label until it's given another.
type Trial { forest: Pedigree, ids: Map<Int, Tree> = Map(), model: Model = Model {} }

fn Trial.new(genome_length: Int) -> Trial { Trial { forest: Pedigree.new(genome_length) } }

fn Trial.id(self, index: Int) -> Tree { @ids.get(index) else panic("tree {index} was removed") }

fn Trial.index(self, found: Tree?) -> Int? {
  wanted = try found
  for index, id in @ids {
    if id == wanted { return index }
  }

  panic("tree {wanted.number} has no index")
}

fn Trial.birth(edit self, parents: [Int?]) {
  var stretches = List<Stretch>()
  for position, each in parents {
    parent = @id(each else continue)
    if edit stretches.last() is some(last) and last.parent == parent and last.end == position {
      last.end += 1
    } else {
      stretches.push(Stretch { parent, start: position, end: position + 1 })
    }
  }

  index = @model.trees.size
  if index % 3 == 0 { stretches.reverse() }
  @ids[index] = @forest.birth(index, stretches)
  @model.trees.push(ModelTree { label: index, parents: copy parents })
}

fn Trial.death(edit self, index: Int) {
  if not @model.trees[index].is_living { return }
  @forest.death(@id(index))
  @model.trees[index].is_living = false
}

fn Trial.mark(edit self, index: Int, is_kept: Bool) {
  if is_kept { @forest.keep(@id(index)) } else { @forest.release(@id(index)) }
  @model.trees[index].is_kept = is_kept
}

fn Trial.mutate(edit self, index: Int, position: Int, allele: Int) {
  count = @forest.mutation_count()
  @forest.mutate(@id(index), position, allele)
  @model.trees[index].mutations.push((position, allele))
  expect @forest.mutation_count() == count + 1
}

fn Trial.relabel(edit self, index: Int, label: Int) {
  count = @forest.mutation_count()
  @forest.relabel(@id(index), label)
  @model.trees[index].label = label
  expect @forest.label(@id(index)) == label and @forest.mutation_count() == count
}

fn Trial.collect(edit self) {
  @expect_true_common_ancestors()
  @expect_true_mutations()
  (by_threads, _) = @forest.collected(threads: 2 + @model.trees.size % 5)
  renumbering = @forest.collect()
  expect @forest == by_threads
  for index, old_id in replace(edit @ids, Map()) {
    if renumbering.get(old_id) is some(new_id) { @ids[index] = new_id }
  }

  for index, id in @ids {
    status = @forest.status(id)
    expect @forest.label(id) == @model.trees[index].label
    expect status.is_living == @model.trees[index].is_living
    expect status.is_kept == @model.trees[index].is_kept
    expect status.is_trimmed == not (status.is_living or status.is_kept)
  }

  @expect_true_common_ancestors()
  @expect_true_mutations()
  expect @forest.mutation_count() == @model.carried_mutation_count(@forest.genome_length)
  @expect_nothing_useless()
  @expect_second_collection_changes_nothing()
}

// This also fails if a living or kept tree was removed.
fn Trial.expect_true_common_ancestors(self) {
  sampled = @model.sampled()
  for position in 0..@forest.genome_length {
    for at, a in sampled {
      for b in sampled[at..] {
        found = @forest.common_ancestor(@id(a), @id(b), position)
        expect @index(found) == @model.common_ancestor(a, b, position)
      }
    }
  }
}

// This covers the dead too, until they're trimmed.
fn Trial.expect_true_mutations(self) {
  for index, id in @ids {
    if @forest.status(id).is_trimmed { continue }
    var all = List<Mutation>()
    for position in 0..@forest.genome_length {
      expected = @model.carried(index, position).map(((allele, mutant)) => Mutation {
        position,
        allele,
        origin: @model.trees[mutant].label,
      })

      expect @forest.mutation_at(id, position) == expected
      if expected is some(mutation) { all.push(mutation) }
    }

    expect @forest.mutations(id) == all
  }

  census = @forest.census().map(line => ((line.position, line.allele), line.count))
  expect census == @model.census(@forest.genome_length).into_list().sorted()
}

fn Trial.expect_nothing_useless(self) {
  var needed = Set<Int>()
  for position in 0..@forest.genome_length {
    genealogy = @model.genealogy(position)
    needed.extend(genealogy.keys())
    for index, id in @ids {
      expect @index(@forest.parent_at(id, position)) == (genealogy.get(index) else none)
    }
  }

  expect @forest.tree_count() == needed.size
  for number, index in needed.keys().sorted() {
    expect @id(index).number == number
    stretches = @forest.stretches(@id(index))
    for at in 1..stretches.size {
      (a, b) = (stretches[at - 1], stretches[at])
      expect a.end < b.start or (a.end == b.start and a.parent != b.parent)
    }
  }
}

fn Trial.expect_second_collection_changes_nothing(self) {
  (again, renumbering) = @forest.collected()
  expect again == @forest
  for _, id in @ids { expect renumbering.get(id) == id }
}

// A number picks one of the living or kept trees, or for a new label, any that's still recorded.
type Step =
  | birth([u8?; 4])
  | cross(u8, u8, u8)
  | death(u8)
  | keep(u8)
  | release(u8)
  | mutate(u8, u8, Int)
  | relabel(u8, Int)
  | collect

type Steps = List<Step> where it.size <= 40

test "any history agrees with the model" (steps: Steps) {
  var trial = Trial.new(4)
  for step in steps {
    sampled = trial.model.sampled()
    match step {
      :birth(picks) => trial.birth(picks.map(pick => picked(sampled, try pick)))
      :cross(mother, father, at) => trial.birth(List.filled_by(4, position => {
        picked(sampled, if position < at % 5 { mother } else { father })
      }))
      :death(pick) => if picked(sampled, pick) is some(tree) { trial.death(tree) }
      :keep(pick) => if picked(sampled, pick) is some(tree) { trial.mark(tree, true) }
      :release(pick) => if picked(sampled, pick) is some(tree) { trial.mark(tree, false) }
      :mutate(pick, at, allele) => if picked(sampled, pick) is some(tree) {
        trial.mutate(tree, Int(at) % 4, allele)
      }
      :relabel(pick, label) => if picked(trial.ids.keys(), pick) is some(tree) {
        trial.relabel(tree, label)
      }
      :collect => trial.collect()
    }
  }

  trial.collect()
}

fn picked(trees: [Int], pick: u8) -> Int? {
  if trees.is_empty() { none } else { trees[Int(pick) % trees.size] }
}

// Generated steps seldom build deep pedigrees of the dead, which is where the work is.
test "a forest with overlapping generations agrees with the model" (seed: u32) {
  set_time_limit(120s)
  var rng = random.new(seed), trial = Trial.new(12), living = List<Int>()
  for index in 0..1 + rng.below(7) {
    trial.birth(List.filled(12, none))
    living.push(index)
  }

  most_mutations = rng.below(10)
  for _ in 0..120 {
    sampled = trial.model.sampled()
    seedling = trial.model.trees.size
    trial.birth(mosaic(sampled, 12, edit rng))
    trial.death(replace(edit living[rng.below(living.size)], seedling))
    if rng.chance(0.03) { trial.mark(seedling, true) }
    if rng.chance(0.1) { trial.mark(sampled[rng.below(sampled.size)], false) }
    for _ in 0..rng.below(most_mutations + 1) {
      trial.mutate(
        if rng.chance(0.7) { seedling } else { sampled[rng.below(sampled.size)] },
        rng.below(12),
        rng.below(3),
      )
    }

    // The new labels are few, so that trees often share one.
    if rng.chance(0.3) and rng.choice(trial.ids.keys()) is some(tree) {
      trial.relabel(tree, rng.below(3))
    }

    if rng.chance(0.02) { trial.collect() }
  }

  trial.collect()
  for tree in trial.ids.keys() { trial.relabel(tree, -1 - tree) }
  trial.expect_true_mutations()
}

// A parent for each position, in runs, with the odd gap.
fn mosaic(candidates: [Int], genome_length: Size, edit rng: random.Rng) -> List<Int?> {
  var parents = List<Int?>(), parent = rng.choice(candidates)
  for _ in 0..genome_length {
    if rng.chance(0.2) {
      parent = if rng.chance(0.05) { none } else { rng.choice(candidates) }
    }

    parents.push(parent)
  }

  parents
}

test "every way to breed five trees with two positions agrees with the model" {
  // The oldest three are dead, and the youngest two are living.
  var trial = Trial.new(2)
  trial.birth([none, none])
  trial.birth([0, each(some(0), none)])
  for older in 2..5 { trial.birth([each(0..older), each(0..older)]) }
  trial.mark(each(1, 2, 4), true)
  for tree in 0..3 { trial.death(tree) }
  trial.collect()
}
