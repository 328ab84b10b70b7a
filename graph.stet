// A shader's control flow in a compact form, for everything that goes through its blocks in order.
// A block has two numbers here. "block" is always the one that it was declared with, and "rank" is
// its position in postorder. Successors are given as blocks, and predecessors as ranks.

part proofs/graph

import ./meaning { leads_to }
import ./shader { Block, Exit }

// There's a node for each rank, and ranks has the rank of each block.
pub type Graph {
  pub readonly nodes: List<Node>,
  pub readonly links: List<Link>,
  pub readonly ranks: List<u32>,
  pub readonly blocks: ProofOnly<List<Block>>,
}
  claim are_chains(@links)
  // Each block has one node, which has just the block's successors, and all of its predecessors.
  claim @blocks.size == @nodes.size and are_ranked(@nodes, @ranks)
  claim every node in @nodes {
    stands_for(node.successors, @links, @blocks[node.block].exit, @nodes.size)
  }
  claim every from in 0..@nodes.size {
    every to in 0..@nodes.size {
      if leads_to(@blocks[@nodes[from].block].exit, @nodes[to].block) {
        has_predecessor(@nodes[to], to, @links, from)
      }
    }
  }
  claim has_no_false_near(@nodes, @blocks)

// The number after the last block's stands for the end of a run.
pub data Node {
  block: u32,
  successors: Successors,

  // Most predecessors are in the same word of ranks as their successor, and those are kept as that
  // word's bits. The ranks of the others are in a chain. Every analysis builds these for the
  // worklist, so the chains share one list. predecessors.stet says why a search has its own.
  near_predecessors: u64 = 0,
  far_predecessors: Chain = no_links,
}

// A jump names its block twice, so that only a switch's cases need a loop.
pub data Successors { first: u32, second: u32, cases: Chain = no_links }

// A list of numbers, given by the position of its first link.
pub type Chain = Size

pub data Link { number: u32, rest: Chain }

const no_links: Chain = 0

pub spec fn is_in_chain(links: [Link], chain: Int, n: Int) -> Bool {
  decreases max(chain, 0)

  if not (0 < chain < links.size) { return false }
  links[chain].number == n
    or (links[chain].rest < chain and is_in_chain(links, links[chain].rest, n))
}

// Each link leads to an earlier one, so every chain ends.
pub spec fn are_chains(links: [Link]) -> Bool {
  links.size > 0 and every at in 1..links.size { links[at].rest < at }
}

// Whether each block has one node, at the position that its rank gives.
pub spec fn are_ranked(nodes: [Node], ranks: [u32]) -> Bool {
  ranks.size == nodes.size
    and (every rank, node in nodes { node.block < ranks.size and ranks[node.block] == rank })
    and (every block, rank in ranks { rank < nodes.size and nodes[rank].block == block })
}

// Whether this is one of the successors.
pub spec fn names(successors: Successors, links: [Link], next: Int) -> Bool {
  successors.first == next
    or successors.second == next
    or is_in_chain(links, successors.cases, next)
}

// Whether the successors are the exit's, apart from the end of a run.
pub spec fn stands_for(
  successors: Successors,
  links: [Link],
  exit: Exit,
  block_count: Int,
) -> Bool {
  successors.cases < links.size
    and every next in 0..block_count { names(successors, links, next) == leads_to(exit, next) }
}

// Whether the node, whose rank is to, lists the rank from.
pub spec fn has_predecessor(node: Node, to: Int, links: [Link], from: Int) -> Bool {
  if to / 64 == from / 64 {
    has_bit(node.near_predecessors, from % 64)
  } else {
    is_in_chain(links, node.far_predecessors, from)
  }
}

// Whether each near predecessor does lead to its node.
pub spec fn has_no_false_near(nodes: [Node], blocks: [Block]) -> Bool {
  opaque
  every to, node in nodes {
    every from: Int {
      if from >= 0 and from / 64 == to / 64 and has_bit(node.near_predecessors, from % 64) {
        from < nodes.size
          and nodes[from].block < blocks.size
          and leads_to(blocks[nodes[from].block].exit, node.block)
      }
    }
  }
}

pub spec fn Graph.has(self, node: Node) -> Bool {
  node.block < @nodes.size and @nodes[@ranks[node.block]] == node
}

// Whether the block with one rank leads to the block with another.
pub spec fn Graph.leads(self, from: Int, to: Int) -> Bool {
  opaque
  0 <= from < @nodes.size
    and 0 <= to < @nodes.size
    and leads_to(@blocks[@nodes[from].block].exit, @nodes[to].block)
}

pub fn Graph.new(blocks: [Block]) -> Graph {
  claim identical(result.blocks, blocks)
  claim terminates

  end = u32(blocks.size)
  var links: List<Link> = [Link { number: 0, rest: no_links }]
  var exits = List.filled(blocks.size, Successors { first: end, second: end })
  for at, block in blocks { exits[at] = successors_of(block.exit, end, edit links) }

  var ranks = List.filled(blocks.size + 1, unseen)
  var nodes = rank_in_postorder(exits, links, edit ranks)
  ranks.truncate(blocks.size)
  link_predecessors(edit nodes, edit links, ranks)
  Graph { nodes, links, ranks, blocks: proof_only(blocks) }
}

inline fn successors_of(exit: Exit, end: u32, edit links: List<Link>) -> Successors {
  proved require are_chains(links)
  claim extends(links, old links)
  claim stands_for(result, links, exit, end)

  match exit {
    :jump(next) => Successors { first: u32(next), second: u32(next) }
    :branch(_, then, otherwise) => Successors { first: u32(then), second: u32(otherwise) }
    :switch(_, choices, otherwise) => {
      var cases = no_links
      for next in choices { prepend(edit links, edit cases, u32(next)) }

      Successors { first: u32(otherwise), second: u32(otherwise), cases }
    }
    :finish | :discard => Successors { first: end, second: end }
  }
}

fn prepend(edit links: List<Link>, edit chain: Chain, number: u32) {
  proved require are_chains(links), chain < links.size
  claim extends(links, old links) and chain < links.size
  claim every n: Int {
    is_in_chain(links, chain, n) == (n == number or is_in_chain(old links, old chain, n))
  }

  if chain != no_links and links[chain].number == number { return }
  links.push(Link { number, rest: chain })
  chain = links.size - 1
}

const unseen = u32.max_value()

// Walks depth first from the entry, and then from each block that's left, and ranks each block as
// the walk leaves it. It keeps its own stack, since a path can be as long as the graph.
fn rank_in_postorder(exits: [Successors], links: [Link], edit ranks: [u32]) -> List<Node> {
  require ranks.size == exits.size + 1
  proved require exits.size <= unseen, are_chains(links), every rank in ranks { rank == unseen }
  claim are_ranked(result, ranks[..exits.size])
  claim every node in result {
    node.successors == exits[node.block]
      and node.near_predecessors == 0
      and node.far_predecessors == no_links
  }

  var nodes = List<Node>(), path = List.filled(exits.size, Visit { block: 0, untried: no_links })
  nodes.reserve_exact(exits.size)
  ranks[exits.size] = 0
  spec var depths = range_list(0, exits.size)
  for root in 0..exits.size {
    invariant is_partly_ranked(exits, ranks, nodes, path, 0, depths, -1)
    invariant ranks.count_of(unseen) + nodes.size == exits.size
    invariant every block in 0..root { ranks[block] != unseen }

    if nodes.size == exits.size { break }
    if ranks[root] != unseen { continue }

    var visit = Visit { block: u32(root), untried: exits[root].cases }, depth = 0
    ranks[root] = 0
    loop {
      invariant is_partly_ranked(exits, ranks, nodes, path, depth, depths, visit.block)
      invariant ranks.count_of(unseen) + nodes.size + depth + 1 == exits.size
      decreases 2 * ranks.count_of(unseen) + depth

      successors = exits[visit.block]
      var next = successors.first
      if ranks[next] != unseen { next = successors.second }
      while visit.untried != no_links and ranks[next] != unseen {
        decreases visit.untried

        next = links[visit.untried].number
        visit.untried = links[visit.untried].rest
      }

      if ranks[next] == unseen {
        ranks[next] = 0
        path[depth] = visit
        spec depths = depths.with_item_at(visit.block, depth)
        depth += 1
        visit = Visit { block: next, untried: exits[next].cases }
      } else {
        ranks[visit.block] = u32(nodes.size)
        nodes.push(Node { block: visit.block, successors })
        if depth == 0 { break }
        depth -= 1
        visit = path[depth]
      }
    }
  }

  nodes
}

type Visit { block: u32, untried: Chain }

simd fn link_predecessors(edit nodes: [Node], edit links: List<Link>, ranks: [u32]) {
  proved require are_chains(links), are_ranked(nodes, ranks)
  proved require every node in nodes {
    node.near_predecessors == 0
      and node.far_predecessors == no_links
      and node.successors.cases < links.size
  }

  claim adds_edges(nodes, links, old nodes, old links) and are_near_named(nodes, old links)
  claim every from in 0..nodes.size {
    every next in 0..ranks.size {
      if names((old nodes)[from].successors, old links, next) {
        has_edge(nodes, links, from, ranks, next)
      }
    }
  }

  for from in 0..nodes.size {
    Successors { first, second, cases } = nodes[from].successors
    spec (nodes_before, links_before) = (nodes, links)
    link_predecessor(edit nodes, edit links, from, ranks.get(first))
    link_predecessor(edit nodes, edit links, from, ranks.get(second))
    var rest = cases
    while rest != no_links {
      invariant adds_edges(nodes, links, nodes_before, links_before) and rest < links_before.size
      invariant are_near_named(nodes, old links) and rest < (old links).size
      invariant every next: Int {
        if is_in_chain(old links, rest, next) { is_in_chain(old links, cases, next) }
      }

      invariant every next in 0..ranks.size {
        if names((old nodes)[from].successors, old links, next) {
          has_edge(nodes, links, from, ranks, next) or is_in_chain(links_before, rest, next)
        }
      }

      decreases rest

      link_predecessor(edit nodes, edit links, from, ranks.get(links[rest].number))
      rest = links[rest].rest
    }
  }
}

inline fn link_predecessor(
  edit nodes: [Node],
  edit links: List<Link>,
  from: Size,
  successor: u32?,
) {
  proved require are_chains(links), every node in nodes { node.far_predecessors < links.size }
  claim adds_edges(nodes, links, old nodes, old links)
  claim if successor is some(to) {
    to < nodes.size and has_predecessor(nodes[to], to, links, from)
  }

  claim every to, node in nodes {
    every bit in 0..64 {
      if has_bit(node.near_predecessors, bit)
          and not has_bit((old nodes)[to].near_predecessors, bit) {
        successor is some(rank) and rank == to and from == to / 64 * 64 + bit
      }
    }
  }

  to = successor else return
  if to / 64 == from / 64 {
    nodes[to].near_predecessors |= u64(1) << (from % 64)
  } else {
    prepend(edit links, edit nodes[to].far_predecessors, u32(from))
  }
}

// Visits a chain's numbers.
pub inline fn Graph.numbers_in(self, chain: Chain) -> Numbers {
  Numbers { links: @links, rest: chain }
}

pub type Numbers { pub readonly links: [Link], pub readonly rest: Chain }

pub Numbers is Iterator {
  inline fn next(edit self) -> u32? {
    if @rest == no_links { return none }
    link = @links[@rest]
    @rest = link.rest
    link.number
  }
}
