// What holds while a graph is being built.

part of graph

// Whether the links are the earlier ones and some more, so each earlier chain is as it was.
spec fn extends(links: [Link], earlier: [Link]) -> Bool {
  are_chains(links)
    and earlier.size <= links.size
    and (every at in 0..earlier.size { links[at] == earlier[at] })
    and every chain in 0..earlier.size {
      every n: Int {
        is_in_chain(links, chain, n) == is_in_chain(earlier, chain, n)
      }
    }
}

// Each block that has been seen is the current one, or is at its depth in the path, or is ranked.
spec fn is_partly_ranked(
  exits: [Successors],
  ranks: [u32],
  nodes: [Node],
  path: [Visit],
  depth: Int,
  depths: [Int],
  current: Int,
) -> Bool {
  ranks.size == exits.size + 1
    and depths.size == exits.size
    and ranks[exits.size] == 0
    and 0 <= depth <= path.size
    and -1 <= current < exits.size
    and (current == -1 or ranks[current] != unseen)
    and (every rank, node in nodes {
      node.block < exits.size
        and node.block != current
        and ranks[node.block] == rank
        and rank != unseen
        and node.successors == exits[node.block]
        and node.near_predecessors == 0
        and node.far_predecessors == no_links
    })
    and (every at in 0..depth {
      block = path[at].block
      block < exits.size
        and block != current
        and ranks[block] != unseen
        and depths[block] == at
        and not is_ranked(nodes, ranks, block)
    })
    and (every block in 0..exits.size {
      ranks[block] == unseen
        or block == current
        or is_ranked(nodes, ranks, block)
        or (0 <= depths[block] < depth and path[depths[block]].block == block)
    })
}

spec fn is_ranked(nodes: [Node], ranks: [u32], block: Int) -> Bool {
  0 <= block < ranks.size and ranks[block] < nodes.size and nodes[ranks[block]].block == block
}

// Whether the nodes are the earlier ones, but for some more predecessors.
spec fn adds_edges(nodes: [Node], links: [Link], earlier: [Node], earlier_links: [Link]) -> Bool {
  extends(links, earlier_links) and nodes.size == earlier.size and every to, node in nodes {
    node.block == earlier[to].block
      and node.successors == earlier[to].successors
      and node.far_predecessors < links.size
      and every from in 0..nodes.size {
        if has_predecessor(earlier[to], to, earlier_links, from) {
          has_predecessor(node, to, links, from)
        }
      }
  }
}

spec fn has_edge(nodes: [Node], links: [Link], from: Int, ranks: [u32], next: Int) -> Bool {
  0 <= next < ranks.size
    and ranks[next] < nodes.size
    and has_predecessor(nodes[ranks[next]], ranks[next], links, from)
}

pub proof fn Graph.near_are_exact(self, to: Int) {
  require 0 <= to < @nodes.size
  claim every from: Int {
    if from >= 0 and from / 64 == to / 64 {
      has_bit(@nodes[to].near_predecessors, from % 64) == @leads(from, to)
    }
  }
}

// Whether each near predecessor is a node whose successors name this one.
spec fn are_near_named(nodes: [Node], links: [Link]) -> Bool {
  every to, node in nodes {
    every from: Int {
      if from >= 0 and from / 64 == to / 64 and has_bit(node.near_predecessors, from % 64) {
        from < nodes.size and names(nodes[from].successors, links, node.block)
      }
    }
  }
}
