// Checks a seedling's stretches, and adds them to the table.

part of pedigree

// The quick way to check and store stretches that cover the genome in order, from one or two
// parents. Returns false, and changes nothing, if they aren't like that or anything is wrong.
simd fn add_gamete(edit table: Inheritance, roster: Roster, stretches: [Stretch]) -> Bool {
  proved require table.tree_count() == roster.labels.size
  claim result or identical(table, old table)
  claim if result {
    are_valid(stretches, roster, table.genome_length) and records(table, old table, stretches)
  }

  numbering = roster.numbering
  cross = table.cross_of(stretches.size, at => {
    Stretch { parent, start, end } = stretches[at]
    if parent.numbering == numbering { Link { start, end, parent: parent.number } } else { none }
  }, proof_only(links_of(stretches))) else return false

  if not (roster.can_breed(cross.first) and roster.can_breed(cross.second)) { return false }
  table.add_crossed(cross, at => stretches[at].end, proof_only(links_of(stretches)))
  true
}

fn add_any(edit table: Inheritance, roster: Roster, stretches: [Stretch]) fails Problem {
  proved require table.tree_count() == roster.labels.size
  claim succeeds == are_valid(stretches, roster, old table.genome_length)
  claim if succeeds { records(table, old table, stretches) } else { identical(table, old table) }

  for stretch in stretches {
    _ = roster.untrimmed_number_of(stretch.parent)
    if not 0 <= stretch.start <= stretch.end <= table.genome_length {
      fail :bad_stretch(stretch.start, stretch.end)
    }
  }

  if first_overlap(stretches) is none {
    add_in_order(edit table, stretches)
  } else {
    // They may only be out of order.
    in_order = stretches.sorted_by(stretch => stretch.start)
    if first_overlap(in_order) is some(position) { fail :overlap(position) }
    add_in_order(edit table, in_order)
  }
}

// Returns the start of the first stretch that begins before the one ahead of it has ended.
fn first_overlap(stretches: [Stretch]) -> Int? {
  proved require every stretch in stretches { 0 <= stretch.start <= stretch.end }
  claim (result is none) == are_in_order(stretches)

  var reach = 0
  for at, stretch in stretches {
    // `reach` is as far as the stretches so far go, and they're in order.
    invariant are_in_order(stretches[..at])
    invariant every done in stretches[..at] { done.start == done.end or done.end <= reach }

    if stretch.start == stretch.end { continue }
    if stretch.start < reach { return stretch.start }
    reach = stretch.end
  }

  none
}

fn add_in_order(edit table: Inheritance, in_order: [Stretch]) {
  proved require are_in_order(in_order)
  proved require every stretch in in_order {
    0 <= stretch.start <= stretch.end <= table.genome_length
      and stretch.parent.number < table.tree_count()
  }

  claim records(table, old table, in_order)

  if in_order.all(stretch => stretch.start < stretch.end) {
    add_links(edit table, in_order)
  } else {
    add_links(edit table, in_order.filter(stretch => stretch.start < stretch.end))
  }
}

fn add_links(edit table: Inheritance, stretches: [Stretch]) {
  proved require are_sound(links_of(stretches), table.genome_length, table.tree_count())
  claim table.follows(old table, links_of(stretches))

  table.add(stretches.size, at => {
    Stretch { parent, start, end } = stretches[at]
    Link { start, end, parent: parent.number }
  }, proof_only(links_of(stretches)))
}

// The claims are written in these terms.

// Whether each stretch is inside the genome, and is from a current tree that isn't trimmed, and no
// two have a position in common.
spec fn are_valid(stretches: [Stretch], roster: Roster, genome_length: Int) -> Bool {
  (every stretch in stretches {
    Stretch { parent, start, end } = stretch
    roster.is_untrimmed(parent) and 0 <= start <= end <= genome_length
  }) and are_apart(stretches)
}

spec fn are_apart(stretches: [Stretch]) -> Bool {
  every j, b in stretches {
    every i, a in stretches { i == j or min(a.end, b.end) <= max(a.start, b.start) }
  }
}

// Whether each stretch ends before the later ones start. Empty ones may be anywhere.
spec fn are_in_order(stretches: [Stretch]) -> Bool {
  every j, b in stretches {
    every a in stretches[..j] { a.start == a.end or b.start == b.end or a.end <= b.start }
  }
}

// Whether the table is `before` with one more tree, whose links are just the stretches that aren't
// empty.
spec fn records(table: Inheritance, before: Inheritance, stretches: [Stretch]) -> Bool {
  links = table.links(before.tree_count())
  table.follows(before, links)
    and (every stretch in stretches { stretch.start == stretch.end or links.has(link_of(stretch)) })
    and every link in links {
      any stretch in stretches { link == link_of(stretch) }
    }
}

spec fn link_of(stretch: Stretch) -> Link {
  Link { start: stretch.start, end: stretch.end, parent: stretch.parent.number }
}

spec fn links_of(stretches: [Stretch]) -> [Link] { stretches.map(each => link_of(each)) }
