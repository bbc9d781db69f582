fn line(tree: Int, index: Int) -> Packed<u64> { Packed { start: u64.at(tree, 0), far: u64(index) } }

test "each block gets just its own lines" (trees: List<u8>) {
  var piles = Piles<u64>.new(4)
  sent = List.filled_by(20 * trees.size, index => line(trees[index % trees.size], index))
  piles.add(sent)
  for block in 0..4 {
    var buffer = lines.packed_buffer<u64>()
    piles.copy_to(block, edit buffer)
    expected = sent.filter(each => each.start.tree() / 64 == block)
    expect buffer.items().sorted_by(each => each.far) == expected
    expect piles.places(block).count_ones() == Set.of(expected.map(each => each.start)).size
    piles.clear(block)
    expect piles.places(block) == 0
  }
}

test "memory doesn't grow while lines are only passed along" {
  var piles = Piles<u64>.new(10)
  for block in reverse 0..10 {
    piles.add([line(64 * block, 0); 2 * page_size])
    piles.clear(block)
    expect piles.pages.size == 3
  }
}
