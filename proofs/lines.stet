// What the other proofs need to know about the bits of a spot.

part of lines

pub proof fn spots_are_in_order<S: Spot>(a: S, b: S) {
  require is_spot(a), is_spot(b)
  claim (a < b)
    == (tree_of(a) > tree_of(b) or (tree_of(a) == tree_of(b) and position_of(a) < position_of(b)))
  claim (a == b) == (tree_of(a) == tree_of(b) and position_of(a) == position_of(b))
}

pub proof fn makes_spot<S: Spot>(tree: Int, position: Int) {
  require fits<S>(tree, position)
  claim is_spot(S.at(tree, position))
    and tree_of(S.at(tree, position)) == tree
    and position_of(S.at(tree, position)) == position
}

pub proof fn hops<S: Spot>(spot: S, hop: S) {
  require is_spot(spot), is_hop(hop)
  claim is_spot(spot.after(hop)) and position_of(spot.after(hop)) == position_of(spot)
  claim (tree_of(spot.after(hop)) == tree_of(spot)) == (hop == 0)

  xor_undoes_itself(S.last_tree() - tree_of(spot), S.last_tree() - tree_of(hop))
}

pub proof fn hops_alike<S: Spot>(a: S, b: S, hop: S) {
  require in_one_tree(a, b), is_hop(hop)
  claim in_one_tree(a.after(hop), b.after(hop))
  claim position_of(a.after(hop)) == position_of(a) and position_of(b.after(hop)) == position_of(b)
}

pub proof fn hops_between<S: Spot>(a: S, b: S) {
  require is_spot(a), is_spot(b)

  spec hop = a.hop_to_tree_of(b)
  claim is_hop(hop) and (hop == 0) == (tree_of(a) == tree_of(b))
  claim in_one_tree(a.after(hop), b) and position_of(a.after(hop)) == position_of(a)
  claim in_one_tree(b.after(hop), a) and position_of(b.after(hop)) == position_of(b)

  xor_undoes_itself(S.last_tree() - tree_of(a), S.last_tree() - tree_of(b))
}

proof fn xor_undoes_itself(a: Int, b: Int) {
  require 0 <= a <= Int.max_value(), 0 <= b <= Int.max_value()
  claim a ^ (a ^ b) == b and b ^ (a ^ b) == a and (a ^ b == 0) == (a == b) and a ^ b >= 0 by bits
  claim (a ^ b == a) == (b == 0) by bits
}

// A spot that's between two in one tree is in it too.
pub proof fn lies_between<S: Spot>(a: S, spot: S, b: S) {
  require in_one_tree(a, b), a <= spot <= b
  claim in_one_tree(a, spot)
}

pub proof fn places_are_in_order(tree: Int) {
  require 0 <= tree <= Int.max_value()
  claim block_of(tree) == tree / block_size and place_of(tree) == block_size - 1 - tree % block_size
}

pub proof fn sets_place(places: u64, place: Place) {
  claim every each in 0..block_size {
    has_bit(places | (u64(1) << place), each) == (each == place or has_bit(places, each))
  }
}
