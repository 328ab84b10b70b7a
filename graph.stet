// A shader's control flow, in the compact form that the worklist runs on.

import ./shader { Block }

// The nodes are in postorder, and a node's position among them is its rank.
pub type Graph { pub readonly nodes: List<Node>, links: List<Link> }

// The number after the last block's stands for the end of a run.
pub data Node {
  block: u32,
  successors: Successors,

  // Most predecessors are in the same word of ranks as their successor, and those are kept as that
  // word's bits. The ranks of the others are in a chain.
  near_predecessors: u64 = 0,
  far_predecessors: Chain = no_links,
}

// A jump names its block twice, so that only a switch's cases need a loop.
pub data Successors { first: u32, second: u32, cases: Chain = no_links }

// A list of numbers, given by the position of its first link.
pub type Chain = Size

type Link { number: u32, rest: Chain }

const no_links: Chain = 0

pub fn Graph.new(blocks: [Block]) -> Graph {
  end = u32(blocks.size)
  var links: List<Link> = [Link { number: 0, rest: no_links }]
  exits = blocks.map(block => match block.exit {
    :jump(next) => Successors { first: u32(next), second: u32(next) }
    :branch(_, then, otherwise) => Successors { first: u32(then), second: u32(otherwise) }
    :switch(_, choices, otherwise) => {
      var cases = no_links
      for next in choices { prepend(edit links, edit cases, u32(next)) }
      Successors { first: u32(otherwise), second: u32(otherwise), cases }
    }
    :finish | :discard => Successors { first: end, second: end }
  })

  var ranks = List.filled(blocks.size + 1, unseen)
  var nodes = search(exits, links, edit ranks)
  link_predecessors(edit nodes, edit links, ranks[..blocks.size])
  Graph { nodes, links }
}

fn prepend(edit links: List<Link>, edit chain: Chain, number: u32) {
  if chain != no_links and links[chain].number == number { return }
  links.push(Link { number, rest: chain })
  chain = links.size - 1
}

const unseen = u32.max_value()

// Searches depth first from the entry, and then from each block that's left, and ranks each block
// as the search leaves it. It keeps its own stack, since a path can be as long as the graph.
fn search(exits: [Successors], links: [Link], edit ranks: [u32]) -> List<Node> {
  require ranks.size == exits.size + 1

  var nodes = List<Node>(), path = List.filled(exits.size, Visit { block: 0, untried: no_links })
  nodes.reserve_exact(exits.size)
  ranks[exits.size] = 0
  for root in 0..exits.size {
    if nodes.size == exits.size { break }
    if ranks[root] != unseen { continue }

    var visit = Visit { block: u32(root), untried: exits[root].cases }, depth = 0
    ranks[root] = 0
    loop {
      successors = exits[visit.block]
      var next = successors.first
      if ranks[next] != unseen { next = successors.second }
      while visit.untried != no_links and ranks[next] != unseen {
        next = links[visit.untried].number
        visit.untried = links[visit.untried].rest
      }

      if ranks[next] == unseen {
        ranks[next] = 0
        path[depth] = visit
        depth += 1
        visit = Visit { block: next, untried: exits[next].cases }
      } else {
        ranks[visit.block] = u32(nodes.size)
        nodes.push(Node { block: visit.block, successors })
        if depth == 0 { break }
        depth -= 1
        visit = path[depth]
      }
    }
  }

  nodes
}

type Visit { block: u32, untried: Chain }

simd fn link_predecessors(edit nodes: [Node], edit links: List<Link>, ranks: [u32]) {
  for from in 0..nodes.size {
    Successors { first, second, cases } = nodes[from].successors
    add_edge(edit nodes, edit links, from, ranks.get(first))
    add_edge(edit nodes, edit links, from, ranks.get(second))
    var rest = cases
    while rest != no_links {
      add_edge(edit nodes, edit links, from, ranks.get(links[rest].number))
      rest = links[rest].rest
    }
  }
}

inline fn add_edge(edit nodes: [Node], edit links: List<Link>, from: Size, successor: u32?) {
  to = successor else return
  if to / 64 == from / 64 {
    nodes[to].near_predecessors |= u64(1) << (from % 64)
  } else {
    prepend(edit links, edit nodes[to].far_predecessors, u32(from))
  }
}

pub inline fn Graph.each_in(self, chain: Chain, visit: fn(u32)) {
  var rest = chain
  while rest != no_links {
    visit(@links[rest].number)
    rest = @links[rest].rest
  }
}

// Calls visit at least once with each block that may come after the node's.
pub inline fn Graph.each_successor(self, node: Node, visit: fn(u32)) {
  visit(node.successors.first)
  visit(node.successors.second)
  @each_in(node.successors.cases, visit)
}
