// A trie of mutations, by the digits of their keys.
//
// A node is a leaf until it has too many mutations, and then it branches at the first digit in
// which they differ. So its shape doesn't depend on the order that they came in, and no list in it
// is long, so adding one moves few others.

part of mutations

const most_in_leaf = 128
const digit_bits = 4
const digit_count = 1 << digit_bits

type Node = leaf(Leaf) | branch(Branch)

type Leaf { all: List<Held> = [] }
  claim rise(@all)

// It has a part for each value of `key >> shift` from `first` on, which differ in one digit.
type Branch { first: i128, shift: Shift, parts: List<Node> }
  claim @first % digit_count == 0 and @parts.size == digit_count
  claim are_parts(@parts, @shift, @first)

type Shift = Int where 0 <= it < 128

Leaf is Equal
Branch is Equal

// Keys are in order of tree and then position, even a negative one. The sum wraps to add 2^63 to
// that.
inline fn key_of(tree: Int, position: Int) -> i128 {
  claim result == exact_key_of(tree, position)

  (i128(tree) << 64) + (u64.wrap(position) +% (1 << 63))
}

inline fn Held.key(self) -> i128 { key_of(@tree, @mutation.position) }

fn Node.put(edit self, held: Held) {
  claim is_put(old self, self, held)

  match edit self {
    :branch(branch) => branch.put(held)
    :leaf(leaf) => {
      leaf.put(held)
      if leaf.all.size > most_in_leaf { self = :branch(leaf.branched()) }
    }
  }
}

inline fn Leaf.put(edit self, held: Held) {
  claim is_put(:leaf(old self), :leaf(self), held)

  key = held.key()
  if @all.is_empty() or @all[@all.size - 1].key() < key {
    @all.push(held)
    return
  }

  // Without this, a search of a leaf that isn't in the cache would wait for memory at each step.
  for at in 0..@all.size { @all.prefetch(at) }
  at = @place_of(key)
  if @all[at].key() == key { @all[at] = held } else { @all.insert(at, held) }
}

inline fn Leaf.place_of(self, key: i128) -> Int { @all.partition_point(held => held.key() < key) }

fn Leaf.branched(self) -> Branch {
  claim every key: i128 { Node.branch(result).at(key) == Node.leaf(self).at(key) }

  var (branch, _) = Branch.around(@all[0].key(), 0, @all[@all.size - 1].key())
  for done, held in @all {
    invariant every key: i128 { Node.branch(branch).at(key) == find(@all[..done], key) }

    branch.put(held)
  }

  branch
}

// Returns the narrowest empty branch that has room for a key, and for every other key where
// `other >> shift` is `digits`. It also returns the part that those others belong in.
fn Branch.around(digits: i128, shift: Shift, key: i128) -> (Branch, Int) {
  spec branch = result.0
  spec part = result.1
  claim 0 <= part < digit_count
    and every each in branch.parts { each is :leaf(leaf) and leaf.all.size == 0 }
  claim every other: i128 {
    if other >> shift == digits { other >> branch.shift == branch.first + part }
  }

  var rest = digits, dropped = shift
  while key >> dropped >> digit_bits != rest >> digit_bits {
    invariant every other: i128 {
      if other >> shift == digits { other >> dropped == rest }
    }

    rest >>= digit_bits
    dropped += digit_bits
  }

  parts = List.filled(digit_count, Node.leaf(Leaf {}))
  digit = Int(rest.floor_mod(digit_count))
  (Branch { first: rest - digit, shift: dropped, parts }, digit)
}

// The part that a key belongs in. It's outside the parts if the key's earlier digits differ.
inline fn Branch.digit_of(self, key: i128) -> i128 { (key >> @shift) - @first }

inline fn Branch.put(edit self, held: Held) {
  claim is_put(:branch(old self), :branch(self), held)

  var digit = @digit_of(held.key())
  if not 0 <= digit < digit_count {
    @widen(held.key())
    digit = @digit_of(held.key())
  }

  put_in(edit @parts, Int(digit), held)
}

inline fn put_in(edit nodes: [Node], index: Int, held: Held) {
  claim 0 <= index < nodes.size and is_put((old nodes)[index], nodes[index], held)
  claim every other, node in nodes { other == index or identical(node, (old nodes)[other]) }

  // Most mutations come in order, so once a leaf is started, the one before it is likely finished.
  if index > 0
      and nodes[index] is :leaf(next)
      and next.all.is_empty()
      and edit nodes[index - 1] is :leaf(last) {
    last.all.shrink_to_fit()
  }

  // allow(may-not-terminate): Each call goes down a level, and a key has only 32 digits.
  nodes[index].put(held)
}

// Replaces this with a branch that has room for a key, and has this as one of its parts.
fn Branch.widen(edit self, key: i128) {
  claim every each: i128 { Node.branch(self).at(each) == Node.branch(old self).at(each) }

  proof drops_digit(@shift)
  (wider, digit) = Branch.around(@first >> digit_bits, @shift + digit_bits, key)
  narrow = replace(edit self, wider)
  @parts[digit] = :branch(narrow)
}

fn Node.get(self, key: i128) -> Held? {
  claim result == @at(key)

  match self {
    :branch(branch) => {
      digit = branch.digit_of(key)
      if 0 <= digit < digit_count { branch.parts[Int(digit)].get(key) } else { none }
    }
    :leaf(leaf) => {
      held = try leaf.all.get(leaf.place_of(key))
      if held.key() == key { held } else { none }
    }
  }
}

// Returns the mutations from a key on, as far as the end of the first one's leaf.
fn Node.run_from(self, key: i128) -> [Held] {
  match self {
    :branch(branch) => {
      for part in branch.parts[Int(max(0, min(branch.digit_of(key), digit_count)))..] {
        run = part.run_from(key)
        if not run.is_empty() { return run }
      }

      []
    }
    :leaf(leaf) => leaf.all[leaf.place_of(key)..]
  }
}

fn Node.size(self) -> Int {
  match self {
    :branch(branch) => branch.parts.sum(part => part.size())
    :leaf(leaf) => leaf.all.size
  }
}

// Adds all the mutations of a branch's parts, or of all the tries, to a list.
fn list_to(nodes: [Node], edit all: List<Held>, shift: ProofOnly<Int>, first: ProofOnly<i128>) {
  proved require are_parts(nodes, shift, first)
  claim (old all).is_prefix_of(all) and lists(all[old all.size..], nodes)

  for index, node in nodes {
    spec before = all
    match node {
      :branch(branch) =>
        list_to(branch.parts, edit all, proof_only(branch.shift), proof_only(branch.first))
      :leaf(leaf) => all.extend(leaf.all)
    }

    proof lists_next(before[old all.size..], all[before.size..], nodes, index, shift, first)
  }
}
