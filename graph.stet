// A directed graph on numbered nodes, with all of its edges in one list.

import ./bit_set { BitSet }

// The edges from node n lead to targets[starts[n]..starts[n + 1]].
pub type Graph { starts: List<Size>, targets: List<u32> } where starts.size >= 1

pub data Edge { from: u32, to: u32 }

// Each node keeps its edges in the order that they're given.
pub fn Graph.new(node_count: Size, edges: [Edge]) -> Graph {
  // This is a counting sort. Each entry first says where its node's edges end, and then moves back.
  var starts = List.filled(node_count + 1, Size(0))
  for edge in edges { starts[edge.from] += 1 }
  for node in 0..node_count { starts[node + 1] += starts[node] }

  var targets = List.filled(edges.size, u32(0))
  for edge in reverse edges {
    starts[edge.from] -= 1
    targets[starts[edge.from]] = edge.to
  }

  Graph { starts, targets }
}

pub fn Graph.node_count(self) -> Size { @starts.size - 1 }

pub fn Graph.neighbors(self, node: u32) -> [u32] { @targets[@starts[node]..@starts[Int(node) + 1]] }

// Searches depth first from each root in turn, and lists each node once, as the search leaves it.
// It keeps its own stack, since a path can be as long as the graph.
pub fn Graph.postorder(self, roots: [u32]) -> List<u32> {
  var order = List<u32>(), seen = BitSet(@node_count()), path = List<Visit>()
  for root in roots {
    if seen.add(root) { path.push(Visit { node: root }) }
    while path.pop() is some(visit) {
      if @neighbors(visit.node).get(visit.edges_tried) is some(next) {
        path.push(Visit { ..visit, edges_tried: visit.edges_tried + 1 })
        if seen.add(next) { path.push(Visit { node: next }) }
      } else {
        order.push(visit.node)
      }
    }
  }

  order
}

type Visit { node: u32, edges_tried: Size = 0 }
