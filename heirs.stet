// Finds the tree that each mutation should move to, as a walk passes the tree that holds it.
//
// That's the tree itself, if it's needed at the mutation's position. Otherwise no more than one
// line leaves it there, and it's the needed tree which that line is from. If no line does, nobody
// inherited the mutation. Mutations only watch the lines go by, so they can't change a walk.
//
// moving.stet gives the rest of a mutation's route through a collection.

part proofs/heirs

import ./bundles { Bundles }
import ./chunk { Range }
import ./history { History }
import ./lines { Line, Spot, Strand, are_in_order }
import ./mutations as store { Held }

// The mutation at this index moves to this tree.
pub data Heir { index: Size, tree: Int }

pub type Heirs {
  // The walk hasn't passed the trees of the mutations before this index.
  left: Size,
  pub readonly found: List<Heir> = [],
}

pub fn Heirs.new(mutation_count: Size) -> Heirs { Heirs { left: mutation_count } }

pub inline fn Heirs.are_found(self) -> Bool { @left == 0 }

// Takes the lines that leave a batch of trees. The mutations are in order of tree.
pub fn Heirs.follow<S: Spot>(
  edit self,
  mutations: [Held],
  range: Range,
  onward: [Line<S>],
  bundles: Bundles<S>,
  batch: ProofOnly<Batch>,
) {
  proved require @are_right(batch.history, mutations, range.start, range.end, batch.limit)
  proved require batch.sends(range, onward, bundles) and are_in_order(onward)
  proved require batch.history.table.tree_count() <= S.last_tree() + 1
    and range.end <= S.last_position()
  claim @are_right(batch.history, mutations, range.start, range.end, batch.low)

  proof starts_batch(self, batch, mutations, range, onward, bundles)
  oldest = (onward.last() else return).start.tree()
  while @left > 0 and mutations[@left - 1].tree >= oldest {
    invariant @are_right_so_far(batch, mutations, range)

    @left -= 1
    Held { tree, mutation } = mutations[@left]
    if not range.start <= mutation.position < range.end { continue }
    if heir_at(tree, mutation.position, onward, bundles) is some(heir) {
      @found.push(Heir { index: @left, tree: heir })
    }
  }
}

inline fn heir_at<S: Spot>(
  tree: Int,
  position: Int,
  onward: [Line<S>],
  bundles: Bundles<S>,
) -> Int? {
  proved require are_in_order(onward) and lines.fits<S>(tree, position)
  claim every heir: Int {
    bundles.flows(onward, tree, heir, position) == (result == heir)
  }

  spot = S.at(tree, position)
  at = onward.partition_point(each => each.end <= spot)
  proof finds_line(onward, at, tree, position)
  line = try onward.get(at)
  if spot < line.start { return none }
  bundles.real_tree(line.start.after(line.hop).tree(), position)
}

// The claims are written in these terms.

// The walk has done the trees from `limit` on, and is passing those from `low` up to there.
pub spec data Batch { history: History, low: Int, limit: Int }

// Whether the lines that leave the batch are just those from its trees' heirs.
pub spec fn Batch.sends<S: Spot>(
  self,
  range: Range,
  onward: [Line<S>],
  bundles: Bundles<S>,
) -> Bool {
  0 <= @low <= @limit and every tree: Int {
    every heir: Int {
      every position: Int {
        bundles.flows(onward, tree, heir, position)
          == (@low <= tree < @limit
            and range.start <= position < range.end
            and @history.is_heir(heir, tree, position))
      }
    }
  }
}

// Whether every heir from start up to end has been found, for the trees from `limit` on.
pub spec fn Heirs.are_right(
  self,
  history: History,
  mutations: [Held],
  start: Int,
  end: Int,
  limit: Int,
) -> Bool {
  opaque

  can_move(history, mutations)
    and @left <= mutations.size
    and (every index in @left..mutations.size { mutations[index].tree >= limit })
    and @are_true(history, mutations)
    and every index, held in mutations {
      if held.tree >= limit { @has_heir(history, index, held, start, end) }
    }
}

// Whether the mutations are in order, and are in the history's trees and genome.
pub spec fn can_move(history: History, mutations: [Held]) -> Bool {
  store.are_in_order(mutations) and every held in mutations {
    0 <= held.tree < history.table.tree_count()
      and 0 <= held.mutation.position < history.table.genome_length
  }
}

pub spec fn Heirs.are_true(self, history: History, mutations: [Held]) -> Bool {
  every heir in @found {
    heir.index < mutations.size
      and history.is_heir(
        heir.tree,
        mutations[heir.index].tree,
        mutations[heir.index].mutation.position,
      )
  }
}

// Whether a mutation's heir has been found, if it's from start up to end and has one.
pub spec fn Heirs.has_heir(
  self,
  history: History,
  index: Int,
  held: Held,
  start: Int,
  end: Int,
) -> Bool {
  not start <= held.mutation.position < end
    or (any heir in @found { heir.index == index })
    or every heir in 0..history.table.tree_count() {
      not history.is_heir(heir, held.tree, held.mutation.position)
    }
}
