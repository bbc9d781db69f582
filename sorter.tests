import random

test "lines are sorted, however many there are and however crowded" (seed: u32) {
  set_time_limit(120s)
  var rng = random.new(seed), sorter = Sorter<u64>.new(1 << 35)
  for _ in 0..3 {
    (trees, reach) = (1 + rng.below(64), 1 << rng.below(36))
    unsorted = List.filled_by(rng.below(1 << rng.below(16)), index => {
      Packed { start: u64.at(128 + rng.below(trees), rng.below(reach)), far: u64(index) }
    })

    sorter.sort(unsorted)
    expect sorter.sorted().is_sorted_by(line => line.start)
    expect sorter.sorted().sorted_by(line => line.far) == unsorted
  }
}
