// What a collection finds out about a pedigree, before it changes anything.

import parallel
import ./history { History }
import ./inheritance { Inheritance }
import ./lines { Spot, block_of, place_of }
import ./rebuild { Survivors }
import ./walk { Window }

// Each thread has its own window, which costs memory for every tree, whether or not it has a core.
pub const most_threads = 64

pub type Threads = Int where 1 <= it <= most_threads

type Windows = narrow(List<Window<u64>>) | wide(List<Window<i128>>)

pub type Survey {
  pub readonly genome_length: Int,
  threads: Threads,
  windows: Windows,
  survivors: List<Survivors>,
}

// Finds the links that join the sampled trees to each other and to the ancestors where their lines
// meet.
pub fn Survey.new(
  table: Inheritance,
  tree_count: Size,
  threads: Threads,
  is_sampled: fn(Int) -> Bool,
) -> Survey {
  claim result.genome_length == table.genome_length

  var places = List.filled(tree_count.ceil_div(lines.block_size), u64(0))
  for tree in 0..tree_count {
    places[block_of(tree)] |= u64(is_sampled(tree)) << place_of(tree)
  }

  is_narrow =
    table.genome_length <= lines.last_narrow_position and tree_count <= lines.last_narrow_tree
  windows: Windows = if is_narrow {
    :narrow(walk_windows(table, edit places, threads))
  } else {
    :wide(walk_windows(table, edit places, threads))
  }

  survivors = rebuild.count_survivors(places)
  Survey { genome_length: table.genome_length, threads, windows, survivors }
}

// Positions don't affect each other, so the genome is cut into windows that are walked side by
// side. `places` starts with the sampled trees, and gains the ancestors where their lines meet.
fn walk_windows<S: Spot>(
  table: Inheritance,
  edit places: [u64],
  threads: Threads,
) -> List<Window<S>> {
  proved require places.size * lines.block_size - 1 <= S.last_tree()
  proved require table.genome_length <= S.last_position()
  claim result.size <= threads

  history: ProofOnly<History> = proof_only(History { table, sampled: [] })
  length = table.genome_length
  width = length.ceil_div(threads)
  windows = parallel.filled_by(length.ceil_div(width), window => {
    start = window * width
    walk.trace_lines<S>(table, places, start, start + min(width, length - start), history)
  })

  for window in windows {
    for block, parents in window.parents { places[block] |= parents }
  }

  windows
}

// Whether the tree is sampled, or lines meet in it.
pub inline fn Survey.needs(self, tree: Size) -> Bool {
  (@survivors[block_of(tree)].places >> place_of(tree)) & 1 == 1
}

// Returns the table of the trees that are needed, with their new numbers.
pub fn Survey.table(self, tree_count: Size) -> Inheritance {
  claim result.tree_count() == tree_count and result.genome_length == @genome_length

  table = match @windows {
    :narrow(windows) => rebuild.table_of(windows, @survivors, @genome_length, @threads)
    :wide(windows) => rebuild.table_of(windows, @survivors, @genome_length, @threads)
  }

  if table.tree_count() != tree_count { panic("a collection lost count of its trees") }
  table
}
