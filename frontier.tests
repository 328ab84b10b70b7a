import random

fn set_of(blocks: [Int], block_count: Size) -> BlockSet {
  BlockSet(blocks.map(n => Group { word: n / 64, blocks: u64(1) << (n % 64) }), block_count)
}

fn members(group: Group) -> List<Int> {
  List.filled_by(64, k => 64 * group.word + k).filter(n => (group.blocks >> (n % 64)) & 1 == 1)
}

// Past 4,096 blocks, words share lanes.
test "each block that's added is taken just once, whichever form its sets have" (seed: u32) {
  block_count = each(1, 64, 65, 4096, 4097, 9000)
  var rng = random.new(seed), frontier = Frontier(block_count)
  var added = Set<Int>(), taken = List<Int>()
  for _ in 0..6 {
    blocks = List.filled_by(rng.below(1 << rng.below(7)), _ => rng.below(block_count))
    added.extend(blocks)
    frontier.add(set_of(blocks, block_count))
    for _ in 0..rng.below(8) {
      if frontier.take_group() is some(group) { taken.append(members(group)) }
    }
  }

  while frontier.take_group() is some(group) { taken.append(members(group)) }
  expect taken.sorted() == added.keys().sorted()
}
