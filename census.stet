// The census, which counts the living carriers of every mutation at once.
//
// To go through the pedigree for each position would take too long. But over a short enough range,
// most trees have just one parent and no mutation, so they carry whatever that parent does, and can
// be counted with it. That leaves a smaller pedigree, which is halved again and again, until each
// range is one position, and only the trees with a mutation there are left. A link or a mutation
// costs a step or two for each halving, whatever the shape of the pedigree.

import ./chunk { Link }
import ./inheritance { Inheritance }
import ./mutations { Held, Stored }

pub data Variant { position: Int, allele: Int, count: Int }

// Returns each position and allele that a living tree carries, in order, given all the mutations
// that the table's trees hold.
pub fn variants(
  table: Inheritance,
  tree_count: Size,
  all: [Held],
  is_living: pure fn(Int) -> Bool,
) -> List<Variant> {
  proved require tree_count == table.tree_count()

  counts = carrier_counts(table, tree_count, all, is_living)
  var parts = List.filled_by(all.size, index => {
    Stored { position, allele, .. } = all[index].mutation
    Variant { position, allele, count: counts[index] }
  })

  parts.sort_by(part => (part.position, part.allele))
  var merged = List<Variant>()
  for part in parts {
    if edit merged.last() is some(last)
        and last.position == part.position
        and last.allele == part.allele {
      last.count += part.count
    } else if part.count > 0 {
      merged.push(part)
    }
  }

  merged
}

// Stands for the group of a tree that carries none of the mutations.
const no_group = -1

// The mutation at this index is held by this group's oldest tree.
data Mark { group: Int, position: Int, index: Int }

// A pedigree of groups of trees. From `first` to `last`, which are the outermost positions of the
// marks, all the trees of a group carry the same.
type Digest {
  first: Int,
  last: Int,
  // In order of group.
  marks: List<Mark> = [],
  // How many trees are counted in each group.
  weights: List<Int> = [],
  // The links of group n are from bounds[n] up to bounds[n + 1].
  links: List<Link> = [],
  bounds: List<Int> = [0],
}

// Returns how many of the counted trees carry each mutation. Those have to be in order of tree, and
// to include all that are held at their positions.
fn carrier_counts(
  table: Inheritance,
  tree_count: Size,
  mutations: [Held],
  is_counted: pure fn(Int) -> Bool,
) -> List<Int> {
  proved require tree_count == table.tree_count()

  var counts = List.filled(mutations.size, 0)
  if mutations.is_empty() { return counts }

  marks = List.filled_by(mutations.size, index => {
    Mark { group: mutations[index].tree, position: mutations[index].mutation.position, index }
  })

  var grouping = Grouping.new(marks), links = List<Link>()
  for tree in 0..tree_count {
    table.copy_links(tree, edit links)
    grouping.add(Int(is_counted(tree)), links, marks)
  }

  grouping.digest.count(edit counts)
  counts
}

// allow(may-not-terminate): Each call halves the range of positions, so it's at most 63 deep.
fn Digest.count(self, edit counts: [Int]) {
  if @first == @last {
    for mark in @marks { counts[mark.index] = @weights[mark.group] }
    return
  }

  middle = @first + (@last - @first) / 2
  @narrowed(@marks.filter(mark => mark.position <= middle)).count(edit counts)
  @narrowed(@marks.filter(mark => mark.position > middle)).count(edit counts)
}

fn Digest.narrowed(self, marks: [Mark]) -> Digest {
  var grouping = Grouping.new(marks)
  grouping.groups.reserve_exact(@weights.size)
  for group, weight in @weights {
    grouping.add(weight, @links[@bounds[group]..@bounds[group + 1]], marks)
  }

  take grouping.digest
}

// Makes a digest from a larger one, or from the table, taking its members in order of birth.
type Grouping {
  digest: Digest,
  // The group that each member has been put in.
  groups: List<Int> = [],
}

fn Grouping.new(marks: [Mark]) -> Grouping {
  var first = marks[0].position, last = first
  for mark in marks {
    (first, last) = (min(first, mark.position), max(last, mark.position))
  }

  Grouping { digest: Digest { first, last } }
}

inline fn Grouping.add(edit self, weight: Int, links: [Link], marks: [Mark]) {
  edit digest = @digest
  (member, group) = (@groups.size, digest.weights.size)
  (link_count, mark_count) = (digest.links.size, digest.marks.size)
  while marks.get(digest.marks.size) is some(mark) and mark.group == member {
    digest.marks.push(Mark { ..mark, group })
  }

  for link in links {
    if link.start <= digest.last and link.end > digest.first and @groups[link.parent] != no_group {
      digest.links.push(Link { ..link, parent: @groups[link.parent] })
    }
  }

  if digest.marks.size == mark_count {
    if digest.links.size == link_count {
      @groups.push(no_group)
      return
    }

    Link { start, end, parent } = digest.links[link_count]
    if start <= digest.first and end > digest.last {
      digest.links.truncate(link_count)
      digest.weights[parent] += weight
      @groups.push(parent)
      return
    }
  }

  digest.weights.push(weight)
  digest.bounds.push(digest.links.size)
  @groups.push(group)
}
