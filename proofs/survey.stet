// Why windows that are side by side find all that one walk of the whole genome would.

part of survey

spec fn tile<S: Spot>(windows: [Window<S>], history: History, width: Int) -> Bool {
  length = history.table.genome_length
  width > 0 and 0 < length <= windows.size * width and every at, window in windows {
    window.is_right(history, at * width, min(at * width + width, length))
  }
}

// The window that has a position.
spec fn window_at<S: Spot>(
  windows: [Window<S>],
  history: History,
  width: Int,
  position: Int,
) -> Int {
  opaque

  require tile(windows, history, width), 0 <= position < history.table.genome_length
  claim 0 <= result < windows.size and result * width <= position < result * width + width

  position / width
}

proof fn cover_genome<S: Spot>(windows: [Window<S>], history: History, width: Int) {
  spec length = history.table.genome_length

  require tile(windows, history, width)

  claim have_found(windows, history) by {
    prove every tree: Int {
      every parent: Int {
        every position: Int {
          (any window in windows {
            leads(pile_of(window.links.contents, tree), tree, parent, position)
          }) == (0 <= position < length and history.joins(tree, parent, position))
        }
      }
    } by {
      if 0 <= position < length and history.joins(tree, parent, position) {
        at = window_at(windows, history, width, position)
        unfold windows[at].is_right(history, at * width, min(at * width + width, length))
      }

      if windows.find_where(
        each => leads(pile_of(each.links.contents, tree), tree, parent, position)
      ) is some(at) {
        unfold windows[at].is_right(history, at * width, min(at * width + width, length))
      }
    }
  }

  claim every tree: Int {
    history.keeps(tree)
      == (history.is_sampled(tree) or any window in windows { is_marked(window.parents, tree) })
  } by {
    prove every position in 0..length {
      if history.needs(tree, position) {
        any window in windows { is_marked(window.parents, tree) }
      }
    } by {
      at = window_at(windows, history, width, position)
      unfold windows[at].is_right(history, at * width, min(at * width + width, length))
    }
  }
}

// Mutations.

pub spec fn Survey.has_heirs(self, mutations: [Held]) -> Bool {
  match @windows {
    :narrow(windows) => have_heirs(windows, mutations, @history)
    :wide(windows) => have_heirs(windows, mutations, @history)
  }
}

// Whether the windows have found just the true heirs, between them.
pub spec fn have_heirs<S: Spot>(windows: [Window<S>], mutations: [Held], history: History) -> Bool {
  (every window in windows { window.heirs.are_true(history, mutations) })
    and every index, held in mutations {
      any window in windows {
        window.heirs.has_heir(
          history,
          index,
          held,
          held.mutation.position,
          held.mutation.position + 1,
        )
      }
    }
}

proof fn cover_mutations<S: Spot>(
  windows: [Window<S>],
  mutations: [Held],
  history: History,
  width: Int,
) {
  spec length = history.table.genome_length

  require tile(windows, history, width), heirs.can_move(history, mutations)
  require every at, window in windows {
    window.heirs.are_right(history, mutations, at * width, min(at * width + width, length), 0)
  }

  claim have_heirs(windows, mutations, history)

  prove every at, window in windows { window.heirs.are_true(history, mutations) } by {
    unfold window.heirs.are_right(
      history,
      mutations,
      at * width,
      min(at * width + width, length),
      0,
    )
  }

  prove every index, held in mutations {
    any window in windows {
      window.heirs.has_heir(
        history,
        index,
        held,
        held.mutation.position,
        held.mutation.position + 1,
      )
    }
  } by {
    position = held.mutation.position
    at = window_at(windows, history, width, position)
    unfold windows[at].heirs.are_right(
      history,
      mutations,
      at * width,
      min(at * width + width, length),
      0,
    )
  }
}
