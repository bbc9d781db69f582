// Why following the lines that leave each batch finds every heir.

part of heirs

spec fn Heirs.are_right_so_far(self, batch: Batch, mutations: [Held], range: Range) -> Bool {
  @left <= mutations.size
    and (every index in @left..mutations.size { mutations[index].tree >= batch.low })
    and @are_true(batch.history, mutations)
    and every index, held in mutations {
      if held.tree >= batch.limit or index >= @left {
        @has_heir(batch.history, index, held, range.start, range.end)
      }
    }
}

proof fn starts_batch<S: Spot>(
  heirs: Heirs,
  batch: Batch,
  mutations: [Held],
  range: Range,
  onward: [Line<S>],
  bundles: Bundles<S>,
) {
  require heirs.are_right(batch.history, mutations, range.start, range.end, batch.limit)
  require batch.sends(range, onward, bundles), are_in_order(onward)
  claim heirs.are_right_so_far(batch, mutations, range) and can_move(batch.history, mutations)
  claim if onward.last() is some(last) {
    last.strand().tree >= batch.low
      and every line in onward { line.strand().tree >= last.strand().tree }
  }

  unfold heirs.are_right(batch.history, mutations, range.start, range.end, batch.limit)
  if onward.last() is some(last) {
    Strand { tree, other, start, .. } = last.strand()
    lines.spots_are_in_order(last.start, last.end)
    prove bundles.flows(onward, tree, bundles.origin(other, start), start)
    prove every line in onward { line.strand().tree >= tree } by {
      lines.spots_are_in_order(line.start, last.start)
    }
  }
}

// Only the first line that ends after a spot can have it.
proof fn finds_line<S: Spot>(onward: [Line<S>], at: Int, tree: Int, position: Int) {
  spec spot = S.at(tree, position)

  require are_in_order(onward), lines.fits<S>(tree, position), 0 <= at <= onward.size
  require at == 0 or onward[at - 1].end <= spot, at == onward.size or onward[at].end > spot

  claim every index, line in onward {
    line.strand().is_at(tree, position) == (index == at and line.start <= spot)
  } by {
    lines.makes_spot<S>(tree, position)
    lines.spots_are_in_order(line.start, spot)
    lines.spots_are_in_order(spot, line.end)
  }

  claim at == onward.size or lines.is_spot(onward[at].start.after(onward[at].hop)) by {
    if at < onward.size { lines.hops(onward[at].start, onward[at].hop) }
  }
}

pub proof fn starts(
  heirs: Heirs,
  history: History,
  mutations: [Held],
  start: Int,
  end: Int,
  limit: Int,
) {
  require can_move(history, mutations),
    heirs.left == mutations.size,
    heirs.found.size == 0,
    limit >= history.table.tree_count()
  claim heirs.are_right(history, mutations, start, end, limit)
}

// There's nothing to do if the heirs have all been found, or the batch's trees have none.
pub proof fn skips(heirs: Heirs, batch: Batch, mutations: [Held], start: Int, end: Int) {
  require heirs.are_right(batch.history, mutations, start, end, batch.limit),
    batch.low <= batch.limit
  require heirs.are_found() or every tree in batch.low..batch.limit {
    every position in start..end {
      every heir: Int { not batch.history.is_heir(heir, tree, position) }
    }
  }

  claim heirs.are_right(batch.history, mutations, start, end, batch.low)

  unfold heirs.are_right(batch.history, mutations, start, end, batch.limit)
}
