// Why following the lines that leave each batch finds every heir.

part of heirs

spec fn Heirs.are_right_so_far(self, batch: Batch, mutations: [Held], range: Range) -> Bool {
  @left <= mutations.size
    and (every index in @left..mutations.size { mutations[index].tree >= batch.low })
    and @are_true(batch.history, mutations)
    and every index, held in mutations {
      if held.tree >= batch.limit or index >= @left {
        @has_heir(batch.history, index, held, range.start, range.end)
      }
    }
}

proof fn starts_batch<S: Spot>(
  heirs: Heirs,
  batch: Batch,
  mutations: [Held],
  range: Range,
  onward: [Line<S>],
  bundles: Bundles<S>,
) {
  require heirs.are_right(batch.history, mutations, range.start, range.end, batch.limit)
  require batch.sends(range, onward, bundles), are_in_order(onward)
  claim heirs.are_right_so_far(batch, mutations, range) and can_move(batch.history, mutations)
  claim if onward.last() is some(last) {
    last.strand().tree >= batch.low
      and every line in onward { line.strand().tree >= last.strand().tree }
  }

  if onward.last() is some(last) {
    Strand { tree, other, start, .. } = last.strand()
    prove bundles.flows(onward, tree, bundles.origin(other, start), start)
  }
}

// Only the first line that ends after a spot can have it.
proof fn finds_line<S: Spot>(onward: [Line<S>], at: Int, tree: Int, position: Int) {
  spec spot = S.at(tree, position)

  require are_in_order(onward), lines.fits<S>(tree, position), 0 <= at <= onward.size
  require at == 0 or onward[at - 1].end <= spot, at == onward.size or onward[at].end > spot

  claim every index, line in onward {
    line.strand().is_at(tree, position) == (index == at and line.start <= spot)
  } by {
    lines.makes_spot<S>(tree, position)
  }

  claim at == onward.size or lines.is_spot(onward[at].start.after(onward[at].hop))
}
