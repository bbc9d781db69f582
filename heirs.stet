// Finds the tree that each mutation should move to, as a walk passes the tree that holds it.
//
// That's the tree itself, if it's needed at the mutation's position. Otherwise no more than one
// line leaves it there, and it's the needed tree which that line is from. If no line does, nobody
// inherited the mutation. Mutations only watch the lines go by, so they can't change a walk.

import ./bundles { Bundles }
import ./chunk { Range }
import ./lines { Line, Spot }
import ./mutations { Held }

// The mutation at this index moves to this tree.
pub data Heir { index: Size, tree: Int }

pub type Heirs {
  // The walk hasn't passed the trees of the mutations before this index.
  left: Size,
  // The last mutation comes first.
  pub readonly found: List<Heir> = [],
}

pub fn Heirs.new(mutation_count: Size) -> Heirs { Heirs { left: mutation_count } }

pub inline fn Heirs.are_found(self) -> Bool { @left == 0 }

// Takes the lines that leave a batch of trees. The mutations are in order of tree.
pub fn Heirs.follow<S: Spot>(
  edit self,
  mutations: [Held],
  range: Range,
  onward: [Line<S>],
  bundles: Bundles<S>,
) {
  oldest = (onward.last() else return).start.tree()
  while @left > 0 and mutations[@left - 1].tree >= oldest {
    @left -= 1
    Held { tree, mutation } = mutations[@left]
    if not range.start <= mutation.position < range.end { continue }
    if heir_at(tree, mutation.position, onward, bundles) is some(heir) {
      @found.push(Heir { index: @left, tree: heir })
    }
  }
}

inline fn heir_at<S: Spot>(
  tree: Int,
  position: Int,
  onward: [Line<S>],
  bundles: Bundles<S>,
) -> Int? {
  spot = S.at(tree, position)
  line = try onward.get(onward.partition_point(each => each.end <= spot))
  if spot < line.start { return none }
  bundles.real_tree(line.start.after(line.hop).tree(), position)
}
