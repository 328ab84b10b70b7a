type Node = u32 where it < 8

fn graph_of(pairs: [(Node, Node)]) -> Graph {
  Graph(8, pairs.map(((from, to)) => Edge { from, to }))
}

test "each node has just the edges that it was given" (pairs: List<(Node, Node)>, node: Node) {
  expected: List<u32> = pairs.filter(pair => pair.0 == node).map(pair => u32(pair.1))
  expect graph_of(pairs).neighbors(node) == expected
}

test "a search from every node lists each one once" (pairs: List<(Node, Node)>) {
  nodes = List.filled_by(8, n => u32(n))
  expect graph_of(pairs).postorder(nodes).sorted() == nodes
}

test "a node comes after those that it leads to, unless the edge closes a loop" {
  graph = graph_of([(0, 1), (0, 2), (1, 3), (2, 3), (3, 0), (4, 2), (5, 4)])
  expect graph.postorder([0, 4]) == [3, 1, 2, 0, 4]
}

test "a long path doesn't overflow the stack" {
  graph = Graph(100_001, List.filled_by(100_000, n => Edge { from: u32(n), to: u32(n + 1) }))
  expect graph.postorder([0]) == List.filled_by(100_001, n => u32(100_000 - n))
}
