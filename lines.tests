import random

test "lines are sorted, however many there are and however crowded" (seed: u32) {
  var rng = random.new(seed), sorter = Sorter<Int>.new(1 << 40)
  for _ in 0..3 {
    (places, reach) = (1 + rng.below(64), 1 << rng.below(41))
    lines = List.filled_by(rng.below(1 << rng.below(15)), tree => {
      start = rng.below(places) << 56 | rng.below(reach)
      Line { start, end: start + 1, tree }
    })

    sorter.sort(lines)
    expect sorter.sorted().is_sorted_by(line => line.start)
    expect sorter.sorted().sorted_by(line => line.tree) == lines
  }
}
