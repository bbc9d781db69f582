// What a collection finds out about a pedigree, before it changes anything.

part proofs/survey

import parallel
import ./carrying
import ./heirs
import ./history as needs { History }
import ./inheritance { Inheritance }
import ./lines { Spot, block_of, block_size, is_marked, place_of }
import ./mutations as store { Held, Mutations, Stored }
import ./overlaps { leads }
import ./rebuild { Survivors, are_survivors, have_found }
import ./walk { Window, can_walk, pile_of }

// Each thread has its own window, which costs memory for every tree, whether or not it has a core.
pub const most_threads = 64

pub type Threads = Int where 1 <= it <= most_threads

// Stands for the number of an heir, where no sampled tree inherited a mutation.
const no_heir = -1

type Windows = narrow(List<Window<u64>>) | wide(List<Window<i128>>)

pub type Survey {
  genome_length: Int,
  threads: Threads,
  windows: Windows,
  survivors: List<Survivors>,
  // The mutations that the needed trees are left holding, with the trees' new numbers. Some may be
  // hidden from every sampled tree by nearer ones.
  pub readonly mutations: Mutations,
  pub readonly history: ProofOnly<History>,
}
  claim @genome_length == @history.table.genome_length and are_survivors(@survivors, @history)
  claim match @windows {
    :narrow(windows) => have_found(windows, @history)
    :wide(windows) => have_found(windows, @history)
  }

// Finds the links that join the sampled trees to each other and to the ancestors where their lines
// meet.
pub fn Survey.new(
  table: Inheritance,
  labels: [Int],
  held: Mutations,
  threads: Threads,
  is_sampled: pure fn(Int) -> Bool,
  history: ProofOnly<History>,
) -> Survey {
  proved require history.table == table
    and table.genome_length > 0
    and labels.size == table.tree_count()
  proved require every tree in 0..labels.size { is_sampled(tree) == history.is_sampled(tree) }
  proved require carrying.are_inside(table, held)

  claim result.history == history and carrying.are_moved(history, labels, held, result.mutations)

  tree_count = labels.size
  mutations = held.list()
  var places = List.filled(tree_count.ceil_div(block_size), u64(0))
  for tree in 0..tree_count {
    invariant every each in 0..places.size * block_size {
      is_marked(places, each) == (each < tree and history.is_sampled(each))
    }

    proof set_bit_if(places[tree / block_size], place_of(tree), history.is_sampled(tree))
    places[block_of(tree)] |= u64(is_sampled(tree)) << place_of(tree)
  }

  is_narrow =
    table.genome_length <= lines.last_narrow_position and tree_count <= lines.last_narrow_tree
  windows: Windows = if is_narrow {
    :narrow(walk_windows(table, mutations, edit places, threads, history))
  } else {
    :wide(walk_windows(table, mutations, edit places, threads, history))
  }

  survivors = rebuild.count_survivors(places, history)
  numbers = match windows {
    :narrow(narrow) => heir_numbers(narrow, mutations, survivors, history)
    :wide(wide) => heir_numbers(wide, mutations, survivors, history)
  }

  moved = move_mutations(mutations, numbers, survivors, labels, history)
  proof moves_all(history, labels, held, mutations, numbers, moved)
  Survey {
    genome_length: table.genome_length,
    threads,
    windows,
    survivors,
    mutations: moved,
    history,
  }
}

// Returns the new number of each mutation's heir.
fn heir_numbers<S: Spot>(
  windows: [Window<S>],
  mutations: [Held],
  survivors: [Survivors],
  history: ProofOnly<History>,
) -> List<Int> {
  proved require have_heirs(windows, mutations, history) and are_survivors(survivors, history)
  claim are_heir_numbers(result, mutations, history)

  var numbers = List.filled(mutations.size, no_heir)
  for done, window in windows {
    invariant are_true_numbers(numbers, mutations, history)
    invariant every each in windows[..done] {
      every heir in each.heirs.found { numbers[heir.index] != no_heir }
    }

    for at, heir in window.heirs.found {
      invariant every each in windows[..done] {
        every other in each.heirs.found { numbers[other.index] != no_heir }
      }

      invariant every other in window.heirs.found[..at] { numbers[other.index] != no_heir }

      proof rebuild.numbers_tree(survivors, history, heir.tree)
      numbers[heir.index] = survivors[block_of(heir.tree)].new_number(place_of(heir.tree))
    }
  }

  numbers
}

// They move heir by heir, which fills the store in its own order however the heirs were born. An
// heir's oldest move first, so that if several reach it at one position, the nearest is left.
fn move_mutations(
  mutations: [Held],
  numbers: [Int],
  survivors: [Survivors],
  labels: [Int],
  history: ProofOnly<History>,
) -> Mutations {
  proved require numbers.size == mutations.size and are_survivors(survivors, history)
  proved require labels.size == history.table.tree_count()
  claim has_moved(result, history, labels, mutations, numbers, mutations.size)

  order = by_heir(numbers)
  spec (in_turn, their_numbers) =
    (order.map(index => mutations[index]), order.map(index => numbers[index]))
  var moved = Mutations.new()
  for done, index in order {
    // Each tree holds the last mutation that has reached it at each position.
    invariant has_moved(moved, history, labels, in_turn, their_numbers, done)

    mutation = renumbered(mutations[index].mutation, survivors, labels, history)
    moved.put(Held { tree: numbers[index], mutation })
  }

  proof moves_by_heir(moved, history, labels, mutations, numbers, order)
  moved
}

// Returns the indexes of the mutations that have an heir, in order of that.
fn by_heir(numbers: [Int]) -> List<Int> {
  claim are_by_heir(result, numbers)

  var order = List<Int>()
  for index, number in numbers {
    if number != no_heir { order.push(index) }
  }

  order.sort_by_int(index => numbers[index])
  order
}

// Gives a mutation the new number of the tree that it arose in, or its label if that tree goes.
inline fn renumbered(
  mutation: Stored,
  survivors: [Survivors],
  labels: [Int],
  history: ProofOnly<History>,
) -> Stored {
  proved require are_survivors(survivors, history) and labels.size == history.table.tree_count()
  claim carrying.renumbered(mutation, history, labels) == result

  :tree(number) = mutation.source else return mutation
  (label, block, place) = (labels[number], survivors[block_of(number)], place_of(number))
  proof rebuild.numbers_tree(survivors, history, number)
  Stored {
    ..mutation,
    source: if block.has(place) { :tree(block.new_number(place)) } else { :removed(label) },
  }
}

// Positions don't affect each other, so the genome is cut into windows that are walked side by
// side. `places` starts with the sampled trees, and gains the ancestors where their lines meet.
fn walk_windows<S: Spot>(
  table: Inheritance,
  mutations: [Held],
  edit places: [u64],
  threads: Threads,
  history: ProofOnly<History>,
) -> List<Window<S>> {
  proved require can_walk<S>(history, table, places) and table.genome_length > 0
  proved require heirs.can_move(history, mutations)
  claim result.size <= threads and have_found(result, history)
  claim have_heirs(result, mutations, history)
  claim every tree in 0..places.size * block_size { is_marked(places, tree) == history.keeps(tree) }

  length = table.genome_length
  width = length.ceil_div(threads)
  windows = parallel.filled_by(length.ceil_div(width), window => {
    start = window * width
    walk.trace_lines<S>(
      table,
      places,
      mutations,
      start,
      start + min(width, length - start),
      history,
    )
  })

  for done, window in windows {
    invariant every tree in 0..places.size * block_size {
      is_marked(places, tree)
        == (history.is_sampled(tree)
          or any each in windows[..done] { is_marked(each.parents, tree) })
    }

    add_places(edit places, window.parents)
  }

  proof cover_genome(windows, history, width)
  proof cover_mutations(windows, mutations, history, width)
  windows
}

inline fn add_places(edit places: [u64], more: [u64]) {
  proved require more.size == places.size
  claim every tree in 0..places.size * block_size {
    is_marked(places, tree) == (is_marked(old places, tree) or is_marked(more, tree))
  }

  for block, each in more { places[block] |= each }
}

// Whether the tree is sampled, or lines meet in it.
pub inline fn Survey.needs(self, tree: Size) -> Bool {
  claim result == @history.keeps(tree)

  @survivors[block_of(tree)].has(place_of(tree))
}

// Returns the table of the trees that are needed, with their new numbers.
pub fn Survey.table(self) -> Inheritance {
  claim @history.collects_to(result)

  match @windows {
    :narrow(windows) => rebuild.table_of(windows, @survivors, @genome_length, @threads, @history)
    :wide(windows) => rebuild.table_of(windows, @survivors, @genome_length, @threads, @history)
  }
}
