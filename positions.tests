import random

fn set_of(all: [Int]) -> Positions {
  var positions = Positions.new()
  for each in all { positions.add(each) }
  positions
}

test "a set has each position once, and is the same whatever order they came in" (seed: u32) {
  var rng = random.new(seed)
  limit = 1 << rng.below(63)
  var all = List.filled_by(rng.below(200), _ => rng.below(limit))
  positions = set_of(all)
  all.sort()
  all.dedup()
  expect positions.count() == all.size and positions.sorted() == all
  expect positions == set_of(all)
}

test "it gives up just past its limit, and is then the same whatever it had" {
  set_time_limit(120s)
  var positions = set_of(List.filled_by(most_positions, at => at * 1000))
  positions.add(0)
  expect positions.count() == most_positions and positions.sorted().size == most_positions
  positions.add(Int.max_value() - 1)
  expect positions.count() is none
  expect positions == set_of(List.filled_by(most_positions + 9, at => at))
}
