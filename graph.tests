import ./samples/samples { empty_block }
import ./shader { BlockId }

fn graph_of(size: Size, edges: [(u32, u32)]) -> Graph {
  var successors = List.filled(size, List<BlockId>())
  for (from, to) in edges { successors[from].push(BlockId(to)) }
  Graph(successors.map(empty_block))
}

fn Graph.postorder(self) -> List<u32> { @nodes.map(node => node.block) }

// Edges join only a few nodes, so that they often meet, but those are in several words of ranks.
type Pick = u32 where it < 8

const spacing: u32 = 25
const node_count = 200

fn spaced_graph(pairs: [(Pick, Pick)]) -> Graph {
  graph_of(node_count, pairs.map(((from, to)) => (spacing * from, spacing * to)))
}

test "each node has just the edges that it was given" (pairs: List<(Pick, Pick)>, node: Pick) {
  var expected = Set.of(pairs.filter(pair => pair.0 == node).map(pair => spacing * pair.1))
  if expected.is_empty() { expected.add(node_count) }

  graph = spaced_graph(pairs)
  rank = try graph.postorder().find(spacing * node)
  Successors { first, second, cases } = graph.nodes[rank].successors
  expect Set.of(graph.numbers_in(cases).list() + [first, second]) == expected
}

test "a node's predecessors are those with an edge to it" (pairs: List<(Pick, Pick)>, node: Pick) {
  graph = spaced_graph(pairs)
  rank = try graph.postorder().find(spacing * node)
  var found = Set<u32>()
  for far in graph.numbers_in(graph.nodes[rank].far_predecessors) {
    found.add(graph.postorder()[far])
  }

  for bit in 0..64 {
    if (graph.nodes[rank].near_predecessors >> bit) & 1 == 1 {
      found.add(graph.postorder()[rank / 64 * 64 + bit])
    }
  }

  expect found == Set.of(pairs.filter(pair => pair.1 == node).map(pair => spacing * pair.0))
}

test "the postorder lists each node once" (pairs: List<(Pick, Pick)>) {
  expect spaced_graph(pairs).postorder().sorted() == List.filled_by(node_count, n => u32(n))
}

test "a node comes after those that it leads to, unless the edge closes a loop" {
  graph = graph_of(6, [(0, 1), (0, 2), (1, 3), (2, 3), (3, 0), (4, 2), (5, 4)])
  expect graph.postorder() == [3, 1, 2, 0, 4, 5]
}

test "a long path doesn't overflow the stack" {
  graph = graph_of(100_001, List.filled_by(100_000, n => (u32(n), u32(n + 1))))
  expect graph.postorder() == List.filled_by(100_001, n => u32(100_000 - n))
}
