// The mutations that trees hold. A tree holds its own, and after a collection, those that it
// inherited from ancestors that were spliced out.

part trie, proofs/mutations

import ./positions { Positions }

// The origin is the label of the tree that it arose in.
pub data Mutation { position: Int, allele: Int, origin: Int }

// The number of the tree that a mutation arose in, or its last label if it has been removed. That
// needn't be the tree that holds it, even if it's still recorded, since it may have been trimmed.
pub type Source = tree(Int) | removed(Int)

// The origin is looked up when a mutation is read, so a new label needn't touch what's stored.
pub data Stored { position: Int, allele: Int, source: Source }

pub data Held { tree: Int, mutation: Stored }

pub fn Stored.labeled(self, labels: [Int]) -> Mutation {
  origin = match @source {
    :tree(number) => labels[number]
    :removed(label) => label
  }

  Mutation { position: @position, allele: @allele, origin }
}

// Each trie is for 2^trie_bits trees. With a mutation or two in each, it's just a leaf.
const trie_bits = 4

// The mutations are in order of tree and then position, and a tree holds no more than one at each.
// How they're stored depends only on what they are, and not on the order that they came in. That's
// what lets `==` compare pedigrees, and lets one be a key.
pub type Mutations {
  tries: List<Node> = [],
  // Where any tree holds one.
  pub readonly positions: Positions = Positions.new(),
  // This includes any that have been replaced.
  pub readonly count: Size = 0,
}
  claim are_parts(@tries, 64 + trie_bits, 0)

Mutations is Equal

pub fn Mutations.new() -> Mutations {
  claim result.count == 0 and every tree: Int {
    every position: Int { result.at(tree, position) is none }
  }

  Mutations {}
}

// Replaces any mutation that the tree holds at the same position.
pub fn Mutations.put(edit self, held: Held) {
  claim @follows(old self, held)

  @count += 1
  index = held.tree >> trie_bits
  @tries.grow_to(index + 1, :leaf(Leaf {}))
  put_in(edit @tries, index, held)
  @positions.add(held.mutation.position)
}

pub fn Mutations.get(self, tree: Int, position: Int) -> Stored? {
  claim result == @at(tree, position)

  trie = try @tries.get(tree >> trie_bits)
  (try trie.get(key_of(tree, position))).mutation
}

// Adds those that a tree holds from start up to end.
pub fn Mutations.copy_to(self, tree: Int, start: Int, end: Int, edit found: List<Stored>) {
  trie = @tries.get(tree >> trie_bits) else return
  var key = key_of(tree, start)
  loop {
    run = trie.run_from(key)
    for held in run {
      if held.key() >= key_of(tree, end) { return }
      found.push(held.mutation)
    }

    key = (run.last() else return).key() + 1
  }
}

// Returns the first that a tree holds from start up to end.
pub fn Mutations.first_in(self, tree: Int, start: Int, end: Int) -> Stored? {
  trie = try @tries.get(tree >> trie_bits)
  held = try trie.run_from(key_of(tree, start)).first()
  if held.key() < key_of(tree, end) { held.mutation } else { none }
}

pub fn Mutations.list(self) -> List<Held> {
  claim @is_listed_in(result)

  var all = List<Held>()
  all.reserve_exact(@tries.sum(trie => trie.size()))
  list_to(@tries, edit all, proof_only(64 + trie_bits), proof_only(0))
  all
}

// The claims are written in these terms.

// The mutation that a tree holds at a position.
pub spec fn Mutations.at(self, tree: Int, position: Int) -> Stored? {
  opaque

  claim if result is some(mutation) { mutation.position == position }

  trie = try @tries.get(tree >> trie_bits)
  held = try trie.at(exact_key_of(tree, position))
  if held.tree == tree and held.mutation.position == position { held.mutation } else { none }
}

// Whether this is `before` with one more mutation, in place of any at the same tree and position.
pub spec fn Mutations.follows(self, before: Mutations, held: Held) -> Bool {
  @count == before.count + 1 and every tree: Int {
    every position: Int {
      @at(tree, position)
        == if tree == held.tree and position == held.mutation.position {
          some(held.mutation)
        } else {
          before.at(tree, position)
        }
    }
  }
}

// Whether a list has just these mutations, in order.
pub spec fn Mutations.is_listed_in(self, all: [Held]) -> Bool {
  opaque

  are_in_order(all)
    and (every held in all { @at(held.tree, held.mutation.position) == held.mutation })
    and every tree: Int {
      every position: Int {
        @at(tree, position) is none
          or any held in all { held.tree == tree and held.mutation.position == position }
      }
    }
}

pub spec fn are_in_order(all: [Held]) -> Bool {
  every j in 0..all.size {
    every i in 0..j { precedes(all[i], all[j].tree, all[j].mutation.position) }
  }
}

pub spec fn precedes(held: Held, tree: Int, position: Int) -> Bool {
  held.tree < tree or (held.tree == tree and held.mutation.position < position)
}
