// Checks a seedling's stretches, and adds them to the table.

part of pedigree

// The quick way to check and store stretches that cover the genome in order, from one or two
// parents. Returns false, and changes nothing, if they aren't like that or anything is wrong.
simd fn add_gamete(edit table: Inheritance, roster: Roster, stretches: [Stretch]) -> Bool {
  numbering = roster.numbering
  cross = table.cross_of(stretches.size, at => {
    Stretch { parent, start, end } = stretches[at]
    if parent.numbering == numbering { Link { start, end, parent: parent.number } } else { none }
  }, proof_only(links_of(stretches))) else return false

  if not (roster.can_breed(cross.first) and roster.can_breed(cross.second)) { return false }
  table.add_crossed(cross, at => stretches[at].end, proof_only(links_of(stretches)))
  true
}

fn add_any(edit table: Inheritance, roster: Roster, stretches: [Stretch]) fails Problem {
  for stretch in stretches {
    _ = roster.untrimmed_number_of(stretch.parent)
    if not 0 <= stretch.start <= stretch.end <= table.genome_length {
      fail :bad_stretch(stretch.start, stretch.end)
    }
  }

  if first_overlap(stretches) is none {
    add_in_order(edit table, stretches)
  } else {
    // They may only be out of order.
    in_order = stretches.sorted_by(stretch => stretch.start)
    if first_overlap(in_order) is some(position) { fail :overlap(position) }
    add_in_order(edit table, in_order)
  }
}

// Returns the start of the first stretch that begins before the one ahead of it has ended.
fn first_overlap(stretches: [Stretch]) -> Int? {
  var reach = 0
  for stretch in stretches {
    if stretch.start == stretch.end { continue }
    if stretch.start < reach { return stretch.start }
    reach = stretch.end
  }

  none
}

fn add_in_order(edit table: Inheritance, in_order: [Stretch]) {
  if in_order.all(stretch => stretch.start < stretch.end) {
    add_links(edit table, in_order)
  } else {
    add_links(edit table, in_order.filter(stretch => stretch.start < stretch.end))
  }
}

fn add_links(edit table: Inheritance, stretches: [Stretch]) {
  table.add(stretches.size, at => {
    Stretch { parent, start, end } = stretches[at]
    Link { start, end, parent: parent.number }
  }, proof_only(links_of(stretches)))
}

spec fn links_of(stretches: [Stretch]) -> [Link] {
  stretches.map(each => Link { start: each.start, end: each.end, parent: each.parent.number })
}
