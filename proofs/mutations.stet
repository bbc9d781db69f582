// Why the trie stays in order, and holds what it was given.

part of mutations

// A key in the trie, worked out exactly. `key_of` is proved to give the same.
spec fn exact_key_of(tree: Int, position: Int) -> Int { tree * (1 << 64) + position + (1 << 63) }

spec fn Held.exact_key(self) -> Int { exact_key_of(@tree, @mutation.position) }

spec fn rise(all: [Held]) -> Bool {
  every j in 0..all.size {
    every i in 0..j { all[i].exact_key() < all[j].exact_key() }
  }
}

spec fn find(all: [Held], key: Int) -> Held? {
  opaque

  claim if result is some(held) { held.exact_key() == key and all.has(held) }
  claim result is not none or every held in all { held.exact_key() != key }

  all[try all.find_where(held => held.exact_key() == key)]
}

// The mutation that has a key.
spec fn Node.at(self, key: Int) -> Held? {
  claim if result is some(held) { held.exact_key() == key }

  match self {
    :leaf(leaf) => find(leaf.all, key)
    :branch(branch) => (try branch.parts.get((key >> branch.shift) - branch.first)).at(key)
  }
}

spec fn is_put(before: Node, after: Node, held: Held) -> Bool {
  every key: i128 {
    after.at(key) == if key == held.exact_key() { some(held) } else { before.at(key) }
  }
}

// Whether a list has just the mutations of some nodes, in order.
spec fn lists(all: [Held], nodes: [Node]) -> Bool {
  rise(all)
    and (every held in all {
      any node in nodes { node.at(held.exact_key()) == held }
    })
    and every node in nodes {
      every key: i128 {
        if node.at(key) is some(held) { all.has(held) }
      }
    }
}

// Whether each node has just keys that give its own digits when they're shifted, from `first` on.
spec fn are_parts(nodes: [Node], shift: Int, first: Int) -> Bool {
  0 <= shift < 128 and every index, node in nodes {
    every key: i128 { node.at(key) is none or key >> shift == first + index }
  }
}

proof fn drops_digit(shift: Int) {
  require 0 <= shift < 128
  claim every key: i128 { key >> (shift + digit_bits) == key >> shift >> digit_bits }
}

proof fn lists_next(all: [Held], more: [Held], nodes: [Node], index: Int, shift: Int, first: Int) {
  require are_parts(nodes, shift, first), 0 <= index < nodes.size
  require lists(all, nodes[..index]), lists(more, [nodes[index]])
  claim lists(all + more, nodes[..index + 1])
}
