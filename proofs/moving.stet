// Why each heir is left with the nearest of its mutations, whatever order the heirs are taken in.

part of moving

spec fn are_true_numbers(numbers: [Int], mutations: [Held], history: History) -> Bool {
  numbers.size == mutations.size and every index, held in mutations {
    numbers[index] == no_heir or any heir in 0..history.table.tree_count() {
      history.is_heir(heir, held.tree, held.mutation.position)
        and numbers[index] == history.new_number(heir)
    }
  }
}

spec fn are_heir_numbers(numbers: [Int], mutations: [Held], history: History) -> Bool {
  are_true_numbers(numbers, mutations, history) and every index, held in mutations {
    numbers[index] != no_heir or every heir in 0..history.table.tree_count() {
      not history.is_heir(heir, held.tree, held.mutation.position)
    }
  }
}

// The last of the first few mutations that moves to a tree's new number at a position.
spec fn last_moved(
  mutations: [Held],
  numbers: [Int],
  count: Int,
  number: Int,
  position: Int,
) -> Int? {
  require count <= mutations.size, mutations.size == numbers.size
  claim if result is some(index) {
    0 <= index < count
      and numbers[index] == number
      and number != no_heir
      and mutations[index].mutation.position == position
  }

  claim every index in 0..count {
    if numbers[index] == number
        and number != no_heir
        and mutations[index].mutation.position == position {
      result is some(last) and index <= last
    }
  }

  if count <= 0 { return none }
  if numbers[count - 1] == number
      and number != no_heir
      and mutations[count - 1].mutation.position == position {
    return count - 1
  }

  last_moved(mutations, numbers, count - 1, number, position)
}

spec fn has_moved(
  moved: Mutations,
  history: History,
  labels: [Int],
  mutations: [Held],
  numbers: [Int],
  count: Int,
) -> Bool {
  count <= mutations.size and mutations.size == numbers.size and every number: Int {
    every position: Int {
      moved.at(number, position)
        == if last_moved(mutations, numbers, count, number, position) is some(index) {
          carrying.renumbered(mutations[index].mutation, history, labels)
        } else {
          none
        }
    }
  }
}

// Whether these are just the indexes that have an heir, and each heir's are in order.
spec fn are_by_heir(order: [Int], numbers: [Int]) -> Bool {
  (every index in order { 0 <= index < numbers.size and numbers[index] != no_heir })
    and (every index, number in numbers { number == no_heir or order.has(index) })
    and every j in 0..order.size {
      every i in 0..j {
        numbers[order[i]] != numbers[order[j]] or order[i] < order[j]
      }
    }
}

// It makes no difference which heir gets its mutations first.
proof fn moves_by_heir(
  moved: Mutations,
  history: History,
  labels: [Int],
  mutations: [Held],
  numbers: [Int],
  order: [Int],
) {
  require numbers.size == mutations.size, are_by_heir(order, numbers)

  spec in_turn = order.map(index => mutations[index])
  spec their_numbers = order.map(index => numbers[index])

  require has_moved(moved, history, labels, in_turn, their_numbers, order.size)

  claim has_moved(moved, history, labels, mutations, numbers, mutations.size)

  prove every number: Int {
    every position: Int {
      last_moved(mutations, numbers, mutations.size, number, position)
        == if last_moved(in_turn, their_numbers, order.size, number, position) is some(turn) {
          some(order[turn])
        } else {
          none
        }
    }
  }
}

// Just the mutations that a needed tree is the heir to get its number.
proof fn has_number(history: History, mutations: [Held], numbers: [Int], index: Int, heir: Int) {
  require are_heir_numbers(numbers, mutations, history),
    heirs.can_move(history, mutations),
    0 <= index < mutations.size
  require history.needs(heir, mutations[index].mutation.position)

  spec held = mutations[index]
  claim (numbers[index] == history.new_number(heir))
    == history.is_heir(heir, held.tree, held.mutation.position)

  prove every other in 0..history.table.tree_count() {
    if history.is_heir(other, held.tree, held.mutation.position) {
      (history.new_number(other) == history.new_number(heir))
        == history.is_heir(heir, held.tree, held.mutation.position)
    }
  } by {
    if history.is_heir(heir, held.tree, held.mutation.position) {
      has_one_heir(history, heir, other, held.tree, held.mutation.position)
    }
  }
}

proof fn moves_nearest(
  history: History,
  labels: [Int],
  before: Mutations,
  mutations: [Held],
  numbers: [Int],
  moved: Mutations,
  heir: Int,
  position: Int,
) {
  require before.is_listed_in(mutations),
    heirs.can_move(history, mutations),
    are_heir_numbers(numbers, mutations, history)
  require has_moved(moved, history, labels, mutations, numbers, mutations.size),
    history.needs(heir, position),
    0 <= position < history.table.genome_length
  claim moved.at(history.new_number(heir), position)
    == carrying.renumbered(carrying.bequest(history, before, heir, position), history, labels)

  carrying.holder_is_nearest(history.table, before, heir, position)
  last = last_moved(mutations, numbers, mutations.size, history.new_number(heir), position)
  if last is some(index) { has_number(history, mutations, numbers, index, heir) }

  if carrying.holder(history.table, before, heir, position) is some(nearest) {
    at = mutations.find_where(held => held.tree == nearest and held.mutation.position == position)
      else never
    has_number(history, mutations, numbers, at, heir)
    if last is some(index) {
      carrying.is_heir_between(history, heir, nearest, mutations[index].tree, position)
      prove at == index
    }
  }
}

proof fn moves_all(
  history: History,
  labels: [Int],
  before: Mutations,
  mutations: [Held],
  numbers: [Int],
  moved: Mutations,
) {
  require before.is_listed_in(mutations),
    heirs.can_move(history, mutations),
    are_heir_numbers(numbers, mutations, history)
  require has_moved(moved, history, labels, mutations, numbers, mutations.size)
  claim carrying.are_moved(history, labels, before, moved)

  prove every heir in 0..history.table.tree_count() {
    every position in 0..history.table.genome_length {
      if history.needs(heir, position) {
        moved.at(history.new_number(heir), position)
          == carrying.renumbered(carrying.bequest(history, before, heir, position), history, labels)
      }
    }
  } by {
    moves_nearest(history, labels, before, mutations, numbers, moved, heir, position)
  }
}
