// Why windows that are side by side find all that one walk of the whole genome would.

part of survey

spec fn tile<S: Spot>(windows: [Window<S>], history: History, width: Int) -> Bool {
  length = history.table.genome_length
  width > 0 and 0 < length <= windows.size * width and every at, window in windows {
    window.is_right(history, at * width, min(at * width + width, length))
  }
}

// The window that has a position.
spec fn window_at<S: Spot>(
  windows: [Window<S>],
  history: History,
  width: Int,
  position: Int,
) -> Int {
  opaque

  require tile(windows, history, width), 0 <= position < history.table.genome_length
  claim 0 <= result < windows.size and result * width <= position < result * width + width

  position / width
}

proof fn cover_genome<S: Spot>(windows: [Window<S>], history: History, width: Int) {
  spec length = history.table.genome_length

  require tile(windows, history, width)

  claim have_found(windows, history) by {
    prove every tree: Int {
      every parent: Int {
        every position: Int {
          (any window in windows {
            leads(pile_of(window.links.contents, tree), tree, parent, position)
          }) == (0 <= position < length and history.joins(tree, parent, position))
        }
      }
    } by {
      if 0 <= position < length and history.joins(tree, parent, position) {
        at = window_at(windows, history, width, position)
        unfold windows[at].is_right(history, at * width, min(at * width + width, length))
      }

      if windows.find_where(
        each => leads(pile_of(each.links.contents, tree), tree, parent, position)
      ) is some(at) {
        unfold windows[at].is_right(history, at * width, min(at * width + width, length))
      }
    }
  }

  claim every tree: Int {
    history.keeps(tree)
      == (history.is_sampled(tree) or any window in windows { is_marked(window.parents, tree) })
  } by {
    prove every position in 0..length {
      if history.needs(tree, position) {
        any window in windows { is_marked(window.parents, tree) }
      }
    } by {
      at = window_at(windows, history, width, position)
      unfold windows[at].is_right(history, at * width, min(at * width + width, length))
    }
  }
}

// Mutations.

// Whether the windows have found just the true heirs, between them.
spec fn have_heirs<S: Spot>(windows: [Window<S>], mutations: [Held], history: History) -> Bool {
  (every window in windows { window.heirs.are_true(history, mutations) })
    and every index, held in mutations {
      any window in windows {
        window.heirs.has_heir(
          history,
          index,
          held,
          held.mutation.position,
          held.mutation.position + 1,
        )
      }
    }
}

proof fn cover_mutations<S: Spot>(
  windows: [Window<S>],
  mutations: [Held],
  history: History,
  width: Int,
) {
  spec length = history.table.genome_length

  require tile(windows, history, width), heirs.can_move(history, mutations)
  require every at, window in windows {
    window.heirs.are_right(history, mutations, at * width, min(at * width + width, length), 0)
  }

  claim have_heirs(windows, mutations, history)

  prove every at, window in windows { window.heirs.are_true(history, mutations) } by {
    unfold window.heirs.are_right(
      history,
      mutations,
      at * width,
      min(at * width + width, length),
      0,
    )
  }

  prove every index, held in mutations {
    any window in windows {
      window.heirs.has_heir(
        history,
        index,
        held,
        held.mutation.position,
        held.mutation.position + 1,
      )
    }
  } by {
    position = held.mutation.position
    at = window_at(windows, history, width, position)
    unfold windows[at].heirs.are_right(
      history,
      mutations,
      at * width,
      min(at * width + width, length),
      0,
    )
  }
}

spec fn are_true_numbers(numbers: [Int], mutations: [Held], history: History) -> Bool {
  numbers.size == mutations.size and every index, held in mutations {
    numbers[index] == no_heir or any heir in 0..history.table.tree_count() {
      history.is_heir(heir, held.tree, held.mutation.position)
        and numbers[index] == history.new_number(heir)
    }
  }
}

spec fn are_heir_numbers(numbers: [Int], mutations: [Held], history: History) -> Bool {
  are_true_numbers(numbers, mutations, history) and every index, held in mutations {
    numbers[index] != no_heir or every heir in 0..history.table.tree_count() {
      not history.is_heir(heir, held.tree, held.mutation.position)
    }
  }
}

// The last of the first few mutations that moves to a tree's new number at a position.
spec fn last_moved(
  mutations: [Held],
  numbers: [Int],
  count: Int,
  number: Int,
  position: Int,
) -> Int? {
  require count <= mutations.size, mutations.size == numbers.size
  claim if result is some(index) {
    0 <= index < count
      and numbers[index] == number
      and number != no_heir
      and mutations[index].mutation.position == position
  }

  claim every index in 0..count {
    if numbers[index] == number
        and number != no_heir
        and mutations[index].mutation.position == position {
      result is some(last) and index <= last
    }
  }

  if count <= 0 { return none }
  if numbers[count - 1] == number
      and number != no_heir
      and mutations[count - 1].mutation.position == position {
    return count - 1
  }

  last_moved(mutations, numbers, count - 1, number, position)
}

spec fn has_moved(
  moved: Mutations,
  history: History,
  labels: [Int],
  mutations: [Held],
  numbers: [Int],
  count: Int,
) -> Bool {
  count <= mutations.size and mutations.size == numbers.size and every number: Int {
    every position: Int {
      moved.at(number, position)
        == if last_moved(mutations, numbers, count, number, position) is some(index) {
          carrying.renumbered(mutations[index].mutation, history, labels)
        } else {
          none
        }
    }
  }
}

// Whether these are just the indexes that have an heir, and each heir's are in order.
spec fn are_by_heir(order: [Int], numbers: [Int]) -> Bool {
  (every index in order { 0 <= index < numbers.size and numbers[index] != no_heir })
    and (every index, number in numbers { number == no_heir or order.has(index) })
    and every j in 0..order.size {
      every i in 0..j {
        numbers[order[i]] != numbers[order[j]] or order[i] < order[j]
      }
    }
}

// It makes no difference which heir gets its mutations first.
proof fn moves_by_heir(
  moved: Mutations,
  history: History,
  labels: [Int],
  mutations: [Held],
  numbers: [Int],
  order: [Int],
) {
  require numbers.size == mutations.size, are_by_heir(order, numbers)

  spec in_turn = order.map(index => mutations[index])
  spec their_numbers = order.map(index => numbers[index])

  require has_moved(moved, history, labels, in_turn, their_numbers, order.size)

  claim has_moved(moved, history, labels, mutations, numbers, mutations.size)

  prove every number: Int {
    every position: Int {
      last_moved(mutations, numbers, mutations.size, number, position)
        == if last_moved(in_turn, their_numbers, order.size, number, position) is some(turn) {
          some(order[turn])
        } else {
          none
        }
    }
  }
}

// Just the mutations that a needed tree is the heir to get its number.
proof fn has_number(history: History, mutations: [Held], numbers: [Int], index: Int, heir: Int) {
  require are_heir_numbers(numbers, mutations, history),
    heirs.can_move(history, mutations),
    0 <= index < mutations.size
  require history.needs(heir, mutations[index].mutation.position)

  spec held = mutations[index]
  claim (numbers[index] == history.new_number(heir))
    == history.is_heir(heir, held.tree, held.mutation.position)

  prove every other in 0..history.table.tree_count() {
    if history.is_heir(other, held.tree, held.mutation.position) {
      (history.new_number(other) == history.new_number(heir))
        == history.is_heir(heir, held.tree, held.mutation.position)
    }
  } by {
    if history.is_heir(heir, held.tree, held.mutation.position) {
      needs.has_one_heir(history, heir, other, held.tree, held.mutation.position)
    }
  }
}

proof fn moves_nearest(
  history: History,
  labels: [Int],
  before: Mutations,
  mutations: [Held],
  numbers: [Int],
  moved: Mutations,
  heir: Int,
  position: Int,
) {
  require before.is_listed_in(mutations),
    heirs.can_move(history, mutations),
    are_heir_numbers(numbers, mutations, history)
  require has_moved(moved, history, labels, mutations, numbers, mutations.size),
    history.needs(heir, position),
    0 <= position < history.table.genome_length
  claim moved.at(history.new_number(heir), position)
    == carrying.renumbered(carrying.bequest(history, before, heir, position), history, labels)

  carrying.holder_is_nearest(history.table, before, heir, position)
  last = last_moved(mutations, numbers, mutations.size, history.new_number(heir), position)
  if last is some(index) { has_number(history, mutations, numbers, index, heir) }

  if carrying.holder(history.table, before, heir, position) is some(nearest) {
    at = mutations.find_where(held => held.tree == nearest and held.mutation.position == position)
      else never
    has_number(history, mutations, numbers, at, heir)
    if last is some(index) {
      carrying.is_heir_between(history, heir, nearest, mutations[index].tree, position)
      prove at == index
    }
  }
}

proof fn moves_all(
  history: History,
  labels: [Int],
  before: Mutations,
  mutations: [Held],
  numbers: [Int],
  moved: Mutations,
) {
  require before.is_listed_in(mutations),
    heirs.can_move(history, mutations),
    are_heir_numbers(numbers, mutations, history)
  require has_moved(moved, history, labels, mutations, numbers, mutations.size)
  claim carrying.are_moved(history, labels, before, moved)

  prove every heir in 0..history.table.tree_count() {
    every position in 0..history.table.genome_length {
      if history.needs(heir, position) {
        moved.at(history.new_number(heir), position)
          == carrying.renumbered(carrying.bequest(history, before, heir, position), history, labels)
      }
    }
  } by {
    moves_nearest(history, labels, before, mutations, numbers, moved, heir, position)
  }
}
