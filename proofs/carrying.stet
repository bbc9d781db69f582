// Why moving each mutation to its heir changes nothing that a needed tree carries.

part of carrying

// Whether each needed tree holds the nearest of the mutations that it's the heir to, under its new
// number, and nothing else is held.
pub spec fn are_moved(
  history: History,
  labels: [Int],
  before: Mutations,
  moved: Mutations,
) -> Bool {
  opaque

  (every heir in 0..history.table.tree_count() {
    every position in 0..history.table.genome_length {
      if history.needs(heir, position) {
        moved.at(history.new_number(heir), position)
          == renumbered(bequest(history, before, heir, position), history, labels)
      }
    }
  })
    and every number: Int {
      every position: Int {
        moved.at(number, position) is none
          or (0 <= position < history.table.genome_length
            and any heir in 0..history.table.tree_count() {
              history.needs(heir, position) and history.new_number(heir) == number
            })
      }
    }
}

pub spec fn bequest(history: History, held: Mutations, heir: Int, position: Int) -> Stored? {
  tree = try holder(history.table, held, heir, position)
  if history.is_heir(heir, tree, position) { held.at(tree, position) } else { none }
}

pub proof fn holder_is_nearest(table: Inheritance, held: Mutations, tree: Int, position: Int) {
  spec found = holder(table, held, tree, position)

  decreases tree

  claim if found is some(nearest) {
    table.descends(tree, nearest, position) and held.at(nearest, position) is not none
  }

  claim every ancestor in 0..=tree {
    if table.descends(tree, ancestor, position) and held.at(ancestor, position) is not none {
      found is some(nearest) and ancestor <= nearest
    }
  }

  if table.parent(tree, position) is some(parent) {
    holder_is_nearest(table, held, parent, position)
  }
}

// A needed tree is the heir of the ancestors between it and any that it's the heir of.
pub proof fn is_heir_between(history: History, heir: Int, near: Int, far: Int, position: Int) {
  require history.is_heir(heir, far, position),
    history.table.descends(heir, near, position),
    far <= near
  claim history.is_heir(heir, near, position) and history.table.descends(heir, far, position)
}

pub proof fn keeps_carried(
  history: History,
  labels: [Int],
  before: Mutations,
  table: Inheritance,
  moved: Mutations,
  tree: Int,
  position: Int,
) {
  require history.collects_to(table), are_moved(history, labels, before, moved)
  require history.needs(tree, position), 0 <= position < table.genome_length
  decreases tree
  claim carried(table, moved, history.new_number(tree), position)
    == renumbered(carried(history.table, before, tree, position), history, labels)

  number = history.new_number(tree)
  unfold are_moved(history, labels, before, moved)
  prove moved.at(number, position)
    == renumbered(bequest(history, before, tree, position), history, labels)
  unfold holder(table, moved, number, position)
  holder_is_nearest(history.table, before, tree, position)
  if moved.at(number, position) is not none { return }

  found = holder(history.table, before, tree, position)
  if found is some(nearest) { unfold history.is_heir(tree, nearest, position) }
  if table.parent(number, position) is some(parent) {
    ancestor = history.old_number(parent, tree)
    has_parent(history, table, tree, ancestor, position)
    shares_ancestors(history, tree, ancestor, position)
    holder_is_nearest(history.table, before, ancestor, position)
    keeps_carried(history, labels, before, table, moved, ancestor, position)
  } else if found is some(nearest) {
    between = range_list(nearest, tree).first_where(
      each => history.table.descends(tree, each, position) and history.needs(each, position)
    )
    prove every each in nearest..tree { range_list(nearest, tree)[each - nearest] == each }
    if between is some(ancestor) {
      next = history.nearest(tree, ancestor, tree, position)
      unfold history.joins(tree, next, position)
    }
  }
}

// Whether the table only has links and mutations where their trees are needed, as a collected one
// does.
pub spec fn is_lean(history: History, held: Mutations) -> Bool {
  are_inside(history.table, held) and every tree in 0..history.table.tree_count() {
    every position in 0..history.table.genome_length {
      if held.at(tree, position) is not none or history.table.parent(tree, position) is not none {
        history.needs(tree, position)
      }
    }
  }
}

pub proof fn moves_keep_all(
  now: History,
  was: History,
  labels: [Int],
  before: Mutations,
  moved: Mutations,
) {
  require follows(now, was), are_moved(was, labels, before, moved)
  require are_inside(was.table, before), labels.size == was.table.tree_count()

  claim carry_the_same(was, labels, before, now.table, moved) by {
    prove every tree in 0..was.table.tree_count() {
      every position in 0..was.table.genome_length {
        if was.is_sampled(tree) {
          carried(now.table, moved, was.new_number(tree), position)
            == renumbered(carried(was.table, before, tree, position), was, labels)
        }
      }
    } by {
      sampled_trees_are_needed(was, tree, position)
      keeps_carried(was, labels, before, now.table, moved, tree, position)
    }
  }

  claim is_lean(now, moved) by {
    prove every tree in 0..was.table.tree_count() {
      every position in 0..was.table.genome_length {
        if was.needs(tree, position) { now.needs(was.new_number(tree), position) }
      }
    } by {
      needs_the_same(now, was, tree, position)
    }

    prove every tree in 0..now.table.tree_count() {
      every position in 0..now.table.genome_length {
        if now.table.parent(tree, position) is not none { now.needs(tree, position) }
      }
    } by {
      needs_each_link(now, was, tree, position)
    }
  }
}
