// Takes the mutations through a collection. This is a mutation's whole route:
//
// 1. The pedigree lists it with the others, in order of tree, and gives that list to the survey.
// 2. As a walk passes its tree, heirs.stet notes its heir, which is the nearest needed tree that
//    inherited it, or its own tree if that's needed there.
// 3. `Moved.new` stores it under the heir's new number, and renumbers the tree that it arose in.
//    It's dropped here if it has no heir, or if a nearer one reaches that heir at its position.
// 4. Once the new table is built, `Moved.carried` has hiding.stet drop it if nearer mutations hide
//    it from every sampled tree.

part proofs/moving

import ./carrying
import ./heirs
import ./hiding
import ./history { History, follows, has_one_heir }
import ./inheritance { Inheritance }
import ./lines { Spot }
import ./mutations { Held, Mutations, Stored }
import ./survey { Survey, have_heirs }
import ./walk { Window }

// Stands for the number of an heir, where no sampled tree inherited a mutation.
const no_heir = -1

// The mutations that the needed trees are left holding, with the trees' new numbers. Some may be
// hidden from every sampled tree by nearer ones.
pub type Moved {
  held: Mutations,
  // The pedigree that they came from.
  pub readonly history: ProofOnly<History>,
  pub readonly labels: ProofOnly<List<Int>>,
  pub readonly before: ProofOnly<Mutations>,
}
  claim carrying.are_moved(@history, @labels, @before, @held)
  claim carrying.are_inside(@history.table, @before) and @labels.size == @history.table.tree_count()

// This takes the list that the survey was given, so that it's freed before the new table is built.
pub fn Moved.new(
  found: Survey,
  take mutations: List<Held>,
  labels: [Int],
  before: ProofOnly<Mutations>,
) -> Moved {
  proved require before.is_listed_in(mutations) and found.has_heirs(mutations)
  proved require carrying.are_inside(found.history.table, before)
    and labels.size == found.history.table.tree_count()
  claim result.history == found.history and result.labels == labels
  claim identical(result.before, before)

  numbers = match found.windows {
    :narrow(windows) => heir_numbers(found, windows, mutations)
    :wide(windows) => heir_numbers(found, windows, mutations)
  }

  held = move_mutations(found, mutations, numbers, labels)
  proof moves_all(found.history, labels, before, mutations, numbers, held)
  Moved { held, history: found.history, labels: proof_only(labels.list()), before }
}

// Returns just those that a sampled tree carries. The trees are those of the collected pedigree.
pub fn Moved.carried(
  self,
  table: Inheritance,
  tree_count: Size,
  is_sampled: pure fn(Int) -> Bool,
  now: ProofOnly<History>,
) -> Mutations {
  proved require follows(now, @history)
  proved require now.table == table and tree_count == table.tree_count()
  proved require every tree in 0..tree_count { is_sampled(tree) == now.is_sampled(tree) }
  claim carrying.carry_the_same(@history, @labels, @before, table, result)
  claim carrying.are_inside(table, result) and carrying.are_all_carried(now, result)

  proof carrying.moves_keep_all(now, @history, @labels, @before, @held)
  hiding.unhidden(table, tree_count, @held, is_sampled, now)
}

// Returns the new number of each mutation's heir.
fn heir_numbers<S: Spot>(found: Survey, windows: [Window<S>], mutations: [Held]) -> List<Int> {
  proved require have_heirs(windows, mutations, found.history)
  claim are_heir_numbers(result, mutations, found.history)

  var numbers = List.filled(mutations.size, no_heir)
  for done, window in windows {
    invariant are_true_numbers(numbers, mutations, found.history)
    invariant every each in windows[..done] {
      every heir in each.heirs.found { numbers[heir.index] != no_heir }
    }

    for at, heir in window.heirs.found {
      invariant every each in windows[..done] {
        every other in each.heirs.found { numbers[other.index] != no_heir }
      }

      invariant every other in window.heirs.found[..at] { numbers[other.index] != no_heir }

      numbers[heir.index] = found.new_number(heir.tree)
    }
  }

  numbers
}

// They move heir by heir, which fills the store in its own order however the heirs were born. An
// heir's oldest move first, so that if several reach it at one position, the nearest is left.
fn move_mutations(found: Survey, mutations: [Held], numbers: [Int], labels: [Int]) -> Mutations {
  proved require numbers.size == mutations.size and labels.size == found.history.table.tree_count()
  claim has_moved(result, found.history, labels, mutations, numbers, mutations.size)

  order = by_heir(numbers)
  spec (in_turn, their_numbers) =
    (order.map(index => mutations[index]), order.map(index => numbers[index]))
  var moved = Mutations.new()
  for done, index in order {
    // Each tree holds the last mutation that has reached it at each position.
    invariant has_moved(moved, found.history, labels, in_turn, their_numbers, done)

    mutation = renumbered(found, mutations[index].mutation, labels)
    moved.put(Held { tree: numbers[index], mutation })
  }

  proof moves_by_heir(moved, found.history, labels, mutations, numbers, order)
  moved
}

// Returns the indexes of the mutations that have an heir, in order of that.
fn by_heir(numbers: [Int]) -> List<Int> {
  claim are_by_heir(result, numbers)

  var order = List<Int>()
  for index, number in numbers {
    if number != no_heir { order.push(index) }
  }

  order.sort_by_int(index => numbers[index])
  order
}

// Gives a mutation the new number of the tree that it arose in, or its label if that tree goes.
inline fn renumbered(found: Survey, mutation: Stored, labels: [Int]) -> Stored {
  proved require labels.size == found.history.table.tree_count()
  claim carrying.renumbered(mutation, found.history, labels) == result

  :tree(number) = mutation.source else return mutation
  label = labels[number]
  Stored {
    ..mutation,
    source: if found.needs(number) { :tree(found.new_number(number)) } else { :removed(label) },
  }
}
