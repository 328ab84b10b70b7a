import random
import ./shader { Block }
import ./test/load/thickets { Reach, Thicket }

fn set_of(ranks: [Int], rank_count: Size) -> RankSet {
  RankSet(ranks.map(n => Group { word: n / 64, ranks: u64(1) << (n % 64) }), rank_count)
}

fn members(group: Group) -> List<Int> {
  List.filled_by(64, k => 64 * group.word + k).filter(n => (group.ranks >> (n % 64)) & 1 == 1)
}

// Past 4,096 ranks, words share lanes.
test "each rank that's added is taken just once, whichever form its sets have" (seed: u32) {
  rank_count = each(1, 64, 65, 4096, 4097, 9000)
  var rng = random.new(seed), frontier = Frontier(rank_count)
  var added = Set<Int>(), taken = List<Int>()
  for _ in 0..6 {
    ranks = List.filled_by(rng.below(1 << rng.below(7)), _ => rng.below(rank_count))
    added.extend(ranks)
    frontier.add(set_of(ranks, rank_count))
    for _ in 0..rng.below(8) {
      if frontier.take_group() is some(group) { taken.append(members(group)) }
    }
  }

  while frontier.take_group() is some(group) { taken.append(members(group)) }
  expect taken.sorted() == added.keys().sorted()
}

fn plainly_reached(start: Size, stops: [u64], graph: Graph, blocks: [Block]) -> List<Int> {
  var leading_to = List.filled(blocks.size, List<Int>())
  for from, block in blocks {
    block.exit.each_successor(to => leading_to[graph.ranks[Int(to)]].push(graph.ranks[from]))
  }

  var reached = Set<Int>(), unexplored = copy leading_to[start]
  while unexplored.pop() is some(rank) {
    if reached.add(rank) and not word_sets.has(stops, rank) { unexplored.extend(leading_to[rank]) }
  }

  reached.keys().sorted()
}

test "it reaches just what a plain search does, and gives each stop once" (
  seed: u32,
  reach: Reach,
) {
  var rng = random.new(seed)
  size = 400
  thicket = Thicket { ..Thicket.draw(:relay, reach, edit rng), cases: 1 + rng.below(3) }
  blocks = thicket.build(size, edit rng).blocks
  var stops = word_sets.empty(size)
  for _ in 0..rng.below(1 << rng.below(9)) { word_sets.add(edit stops, rng.below(size)) }

  graph = Graph(blocks)
  predecessors = Predecessors(graph)
  start = rng.below(size)
  var frontier = Frontier(size), stopped = List<Int>()
  frontier.add_predecessors(start, graph, predecessors)
  while frontier.advance(stops, graph, predecessors) is some(group) {
    stopped.append(members(group))
  }

  expected = plainly_reached(start, stops, graph, blocks)
  expect List.filled_by(size, n => n).filter(n => frontier.has(n)) == expected
  expect stopped.sorted() == expected.filter(n => word_sets.has(stops, n))
}
