// What a collection finds out about a pedigree, before it changes anything.

part proofs/survey

import parallel
import ./heirs
import ./history { History }
import ./inheritance { Inheritance }
import ./lines { Spot, block_of, block_size, is_marked, place_of }
import ./mutations { Held }
import ./overlaps { leads }
import ./rebuild { Survivors, are_survivors, have_found }
import ./walk { Window, can_walk, pile_of }

// Each thread has its own window, which costs memory for every tree, whether or not it has a core.
pub const most_threads = 64

pub type Threads = Int where 1 <= it <= most_threads

pub type Windows = narrow(List<Window<u64>>) | wide(List<Window<i128>>)

pub type Survey {
  genome_length: Int,
  threads: Threads,
  pub readonly windows: Windows,
  survivors: List<Survivors>,
  pub readonly history: ProofOnly<History>,
}
  claim @genome_length == @history.table.genome_length and are_survivors(@survivors, @history)
  claim match @windows {
    :narrow(windows) => have_found(windows, @history)
    :wide(windows) => have_found(windows, @history)
  }

// Finds the links that join the sampled trees to each other and to the ancestors where their lines
// meet. The walks also note the heir of each mutation, for moving.stet.
pub fn Survey.new(
  table: Inheritance,
  tree_count: Size,
  mutations: [Held],
  threads: Threads,
  is_sampled: pure fn(Int) -> Bool,
  history: ProofOnly<History>,
) -> Survey {
  proved require history.table == table
    and table.genome_length > 0
    and tree_count == table.tree_count()
  proved require every tree in 0..tree_count { is_sampled(tree) == history.is_sampled(tree) }
  proved require heirs.can_move(history, mutations)

  claim result.history == history and result.has_heirs(mutations)

  var places = List.filled(tree_count.ceil_div(block_size), u64(0))
  for tree in 0..tree_count {
    invariant every each in 0..places.size * block_size {
      is_marked(places, each) == (each < tree and history.is_sampled(each))
    }

    proof set_bit_if(places[tree / block_size], place_of(tree), history.is_sampled(tree))
    places[block_of(tree)] |= u64(is_sampled(tree)) << place_of(tree)
  }

  is_narrow =
    table.genome_length <= lines.last_narrow_position and tree_count <= lines.last_narrow_tree
  windows: Windows = if is_narrow {
    :narrow(walk_windows(table, mutations, edit places, threads, history))
  } else {
    :wide(walk_windows(table, mutations, edit places, threads, history))
  }

  survivors = rebuild.count_survivors(places, history)
  Survey { genome_length: table.genome_length, threads, windows, survivors, history }
}

// Positions don't affect each other, so the genome is cut into windows that are walked side by
// side. `places` starts with the sampled trees, and gains the ancestors where their lines meet.
fn walk_windows<S: Spot>(
  table: Inheritance,
  mutations: [Held],
  edit places: [u64],
  threads: Threads,
  history: ProofOnly<History>,
) -> List<Window<S>> {
  proved require can_walk<S>(history, table, places) and table.genome_length > 0
  proved require heirs.can_move(history, mutations)
  claim result.size <= threads and have_found(result, history)
  claim have_heirs(result, mutations, history)
  claim every tree in 0..places.size * block_size { is_marked(places, tree) == history.keeps(tree) }

  length = table.genome_length
  width = length.ceil_div(threads)
  windows = parallel.filled_by(length.ceil_div(width), window => {
    start = window * width
    walk.trace_lines<S>(
      table,
      places,
      mutations,
      start,
      start + min(width, length - start),
      history,
    )
  })

  for done, window in windows {
    invariant every tree in 0..places.size * block_size {
      is_marked(places, tree)
        == (history.is_sampled(tree)
          or any each in windows[..done] { is_marked(each.parents, tree) })
    }

    add_places(edit places, window.parents)
  }

  proof cover_genome(windows, history, width)
  proof cover_mutations(windows, mutations, history, width)
  windows
}

inline fn add_places(edit places: [u64], more: [u64]) {
  proved require more.size == places.size
  claim every tree in 0..places.size * block_size {
    is_marked(places, tree) == (is_marked(old places, tree) or is_marked(more, tree))
  }

  for block, each in more { places[block] |= each }
}

// Whether the tree is sampled, or lines meet in it.
pub inline fn Survey.needs(self, tree: Size) -> Bool {
  claim result == @history.keeps(tree)

  @survivors[block_of(tree)].has(place_of(tree))
}

// The number that a needed tree gets.
pub inline fn Survey.new_number(self, tree: Size) -> Int {
  proved require tree < @history.table.tree_count()
  claim result == @history.new_number(tree)

  proof rebuild.numbers_tree(@survivors, @history, tree)
  @survivors[block_of(tree)].new_number(place_of(tree))
}

// Returns the table of the trees that are needed, with their new numbers.
pub fn Survey.table(self) -> Inheritance {
  claim @history.collects_to(result)

  match @windows {
    :narrow(windows) => rebuild.table_of(windows, @survivors, @genome_length, @threads, @history)
    :wide(windows) => rebuild.table_of(windows, @survivors, @genome_length, @threads, @history)
  }
}
